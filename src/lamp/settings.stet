// What a caller says of a lamp.

import vectors { Vec3 }

pub type Vector = Vec3<F64>

// `side` is the number of rays along a face's edge.
pub data Settings { position: Vector, near: F64, side: Int, shape: Shape = :bulb }

pub type Shape = bulb | spot(Beam)

// `degrees` is the whole angle across the beam.
pub data Beam { aim: Vector, degrees: F64 }

pub type RayCount = Int where 16 <= it <= 65_536

pub type BadSetting = position | near | side | aim | degrees

BadSetting is Shown {
  fn text(self) -> Text {
    match self {
      :position => "a lamp's position has to be finite"
      :near => "a lamp's near distance has to be finite, and above 0"
      :side => "a lamp has to have 16 to 65,536 rays a side"
      :aim => "a spot's aim has to be finite, and not zero"
      :degrees => "a spot's beam has to be 1 to 150 degrees across"
    }
  }
}

pub fn Settings.check(self) fails BadSetting {
  if not @position.is_finite() { fail :position }
  if not (@near.is_finite() and @near > 0.0) { fail :near }
  if RayCount.of(@side) is none { fail :side }
  :spot(Beam { aim, degrees }) = @shape else return
  if not is_direction(aim) { fail :aim }
  if not (1.0 <= degrees <= 150.0) { fail :degrees }
}

pub fn is_direction(vector: Vector) -> Bool { vector.is_finite() and vector != Vec3.zero() }

// Divides a direction by a power of two, so that its length is about 1, and returns the exponent
// too. Unlike normalizing, that keeps a right angle exact, and no length is too large or too small.
pub fn rescaled(direction: Vector) -> (Vector, Int) {
  (_, exponent) = direction.max_abs_component().frexp()
  (direction.map(part => part.ldexp(-exponent)), exponent)
}
