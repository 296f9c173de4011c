// Bakes a whole lamp that stands in the world, and says how much of its light reaches a point.
//
// A lamp is one shadow map, and this does its projection, slopes and bias. src/lamp/header.stet
// describes the bytes.

pub module

import ./shadowpack { BackwardRay, ShadowMap }
import ./src/lamp/depths { infinite_depth }
import ./src/lamp/faces { Faces }
import ./src/lamp/header
import ./src/lamp/settings

// A `vectors.Vec3<F64>`.
pub type Vector = settings.Vector

// `Settings { position, near, side, shape }` describes a lamp. No solid may be nearer than `near`,
// which is above 0. `side` is the rays along a face's edge, from 16 to 65,536. The shape is a
// bulb if it's left out.
pub type Settings = settings.Settings

// `:bulb`, which shines all round, or `:spot(beam)`.
pub type Shape = settings.Shape

// `Beam { aim, degrees }` is round, and 1 to 150 degrees across. Its aim can have any length but 0.
pub type Beam = settings.Beam

// `Passage { enter, leave }` has the distances at which a ray enters and leaves the first solid
// that it meets. It may leave at infinity.
pub type Passage = depths.Passage

// The setting that was refused: `:position`, `:near`, `:side`, `:aim` or `:degrees`.
pub type BadSetting = settings.BadSetting

// The failure for a passage that can't be right. It has the ray's `direction` and its `fault`.
pub type BadRay = depths.BadRay

// `:not_a_number`, `:too_near` or `:backward`.
pub type RayFault = depths.RayFault

// Bakes a lamp, using every core. `cast(direction)` is given a direction of length 1, and returns
// the ray's passage, or none if it hits nothing. A solid that's entered beyond 10,000 times the
// near distance counts as nothing. The rays are never all in memory together.
pub fn bake<E>(lamp: Settings, cast: pure fn(Vector) -> Passage? fails E) -> List<u8>
    fails E | BadSetting | BadRay {
  lamp.check()
  faces = Faces.of(lamp)
  scale = infinite_depth / faces.longest_ray()
  map = shadowpack.pack(faces.map_width(), faces.map_height(), (x, y) => {
    ray = faces.ray(x, y)
    length = ray.length()
    direction = ray.scale(1.0 / length)
    passage = try cast(direction)
    if passage.fault(lamp.near) is some(fault) { fail BadRay { direction, fault } }
    passage.hit(lamp.near, scale * length)
  }) catch BackwardRay {
    panic("there are always depths between a ray's margins")
  }

  header.write(lamp) + map
}

pub type OpenError = not_a_lamp | wrong_size | damaged

OpenError is Shown {
  fn text(self) -> Text {
    match self {
      :not_a_lamp => "the bytes don't begin with a lamp's header"
      :wrong_size => "the lamp is cut short, or has other bytes after it"
      :damaged => "the lamp is damaged"
    }
  }
}

// A baked lamp. It borrows its bytes, and reads them where they are.
pub type Lamp { position: Vector, near: F64, faces: Faces, scale: F64, map: ShadowMap }

// Checks the bytes, in a time that grows with their size, so open a lamp once and keep it. There's
// no checksum: damage that leaves it well formed gives the wrong light, though never a panic.
pub fn open(bytes: [u8]) -> Lamp fails OpenError {
  lamp = header.read(bytes) else fail :not_a_lamp
  lamp.check() catch _ { fail :damaged }
  faces = Faces.of(lamp)
  map = shadowpack.open(bytes[header.size..]) catch problem {
    fail if problem is :wrong_size { :wrong_size } else { :damaged }
  }

  if map.width() != faces.map_width() or map.height() != faces.map_height() { fail :damaged }
  Lamp {
    position: lamp.position,
    near: lamp.near,
    faces,
    scale: infinite_depth / faces.longest_ray(),
    map,
  }
}
