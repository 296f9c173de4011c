// Bakes a whole lamp that stands in the world, and says how much of its light reaches a point.
//
// A lamp is one shadow map, and this does its projection, slopes and bias. src/lamp/header.stet
// describes the bytes.

pub module

import ./shadowpack { PatchSide, ShadowMap }
import ./src/grid
import ./src/lamp/casting
import ./src/lamp/depths
import ./src/lamp/faces { Block, Faces }
import ./src/lamp/header
import ./src/lamp/settings { is_direction, rescaled }

// A `vectors.Vec3<F64>`.
pub type Vector = settings.Vector

// `Settings { position, near, side, shape }` describes a lamp. No solid may be nearer than `near`,
// which is above 0. `side` is the rays along a face's edge, from 16 to 65,536. The shape is a
// bulb if it's left out.
pub type Settings = settings.Settings

// `:bulb`, which shines all round, or `:spot(beam)`.
pub type Shape = settings.Shape

// `Beam { aim, degrees }` is round, and 1 to 150 degrees across. Its aim can have any length but 0.
pub type Beam = settings.Beam

// `Passage { enter, leave }` has the distances at which a ray enters and leaves the first solid
// that it meets. It may leave at infinity.
pub type Passage = depths.Passage

// The setting that was refused: `:position`, `:near`, `:side`, `:aim` or `:degrees`.
pub type BadSetting = settings.BadSetting

// The failure for a passage that can't be right. It has the ray's `direction` and its `fault`.
pub type BadRay = depths.BadRay

// `:not_a_number`, `:too_near` or `:backward`.
pub type RayFault = depths.RayFault

// Bakes a lamp, using every core. `cast(direction)` is given a direction of length 1, and returns
// the ray's passage, or none if it hits nothing. A solid that's entered beyond 10,000 times the
// near distance counts as nothing. The rays are never all in memory together.
//
// Outside a spot's beam, no passage can fail the bake, and only the rays beside the rim are cast.
pub fn bake<E>(lamp: Settings, cast: pure fn(Vector) -> Passage? fails E) -> List<u8>
    fails E | BadSetting | BadRay {
  lamp.check()
  header.write(lamp) + casting.packed_map(lamp, cast)
}

pub type OpenError = not_a_lamp | wrong_size | damaged

OpenError is Shown {
  fn text(self) -> Text {
    match self {
      :not_a_lamp => "the bytes don't begin with a lamp's header"
      :wrong_size => "the lamp is cut short, or has other bytes after it"
      :damaged => "the lamp is damaged"
    }
  }
}

// A baked lamp. It borrows its bytes, and reads them where they are.
pub type Lamp { position: Vector, near: F64, faces: Faces, scale: F64, map: ShadowMap }

// Checks the bytes, in a time that grows with their size, so open a lamp once and keep it. There's
// no checksum: damage that leaves it well formed gives the wrong light, though never a panic.
pub fn open(bytes: [u8]) -> Lamp fails OpenError {
  claim if succeeds { appears_at(bytes, "LMP1", 0) }

  // The recursions are those of a plain map's `open`.
  claim never panics except ["deep recursion"]
  claim terminates
  claim never allocates

  lamp = header.read(bytes) else fail :not_a_lamp
  lamp.check() catch _ { fail :damaged }
  faces = Faces.of(lamp)
  map = shadowpack.open(bytes[header.size..]) catch problem {
    fail if problem is :wrong_size { :wrong_size } else { :damaged }
  }

  if map.width() != faces.map_width() or map.height() != faces.map_height() { fail :damaged }
  Lamp { position: lamp.position, near: lamp.near, faces, scale: depths.scale_of(faces), map }
}

// Returns the share, from 0 to 1, of the width by width rays nearest to a point that reach its
// surface, which is taken as an endless plane. The normal can have any length. Without one, the
// point faces the lamp.
//
// It's 0 outside a spot's beam, at the lamp's own position, on a surface that's edge-on or faces
// away, for a zero normal, and for a number that isn't finite.
pub fn Lamp.light(self, point: Vector, normal: Vector?, width: PatchSide) -> F64 {
  claim 0.0 <= result <= 1.0
  claim if is_meaningless(point, normal) { result == 0.0 }
  claim never panics
  claim terminates
  claim never allocates

  offset = point - @position
  outward = normal else -offset
  if not (is_moderate(offset) and is_moderate(outward)) {
    return @rescaled_light(point, normal, width)
  }

  @light_at(offset, outward, @near, width)
}

// Whether a number isn't finite, or the normal is zero.
spec fn is_meaningless(point: Vector, normal: Vector?) -> Bool {
  not point.is_finite() or (normal is some(given) and not is_direction(given))
}

// Products of such vectors are far from overflowing or underflowing.
inline fn is_moderate(vector: Vector) -> Bool { 1e-60 < vector.length_squared() < 1e60 }

// The light is the same if the offset and the near distance are scaled together.
fn Lamp.rescaled_light(self, point: Vector, normal: Vector?, width: PatchSide) -> F64 {
  claim 0.0 <= result <= 1.0
  claim if is_meaningless(point, normal) { result == 0.0 }

  var offset = point - @position, halvings = 0
  if not offset.is_finite() {
    (offset, halvings) = (point.scale(0.5) - @position.scale(0.5), 1)
  }

  outward = normal else -offset
  if not (is_direction(offset) and is_direction(outward)) { return 0.0 }
  (scaled, exponent) = rescaled(offset)
  @light_at(scaled, rescaled(outward).0, @near.ldexp(-exponent - halvings), width)
}

inline fn Lamp.light_at(self, offset: Vector, normal: Vector, near: F64, width: PatchSide) -> F64 {
  claim 0.0 <= result <= 1.0

  // An edge-on surface's dot product may be a rounding error away from 0.
  facing = normal.dot(offset)
  if not (facing < -1e-15 * normal.abs().dot(offset.abs())) { return 0.0 }

  block = @faces.block(offset, normal, width) else return 0.0
  shadows = if depths.patch_on(block, @scale * (near / facing), width) is some(patch) {
    @map.shadows(patch)
  } else {
    @shadows_one_by_one(block, normal, facing, near, width)
  }

  lit_share(shadows, width)
}

inline fn lit_share(shadows: u64, width: PatchSide) -> F64 {
  claim 0.0 <= result <= 1.0 by { cases width }

  rays = grid.block(width, width)
  F64((rays & ~shadows).count_ones()) / F64(width * width)
}

// For a plane that passes so near to the lamp that a patch can't hold its depths.
fn Lamp.shadows_one_by_one(
  self,
  block: Block,
  normal: Vector,
  facing: F64,
  near: F64,
  width: PatchSide,
) -> u64 {
  var found = u64(0)
  for row in 0..width {
    for column in 0..width {
      (x, y) = (block.x + column, block.y + row)
      depth = depths.depth_at(@scale * (near * (normal.dot(@faces.ray(x, y)) / facing)))
      found |= u64(@map.is_shadowed(x, y, depth)) << (8 * row + column)
    }
  }

  found
}
