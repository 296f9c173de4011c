// Where a lamp's rays point, and where each is in its map.
//
// A spot has one face. A bulb has six, in two rows of three. A face is a square at a distance of 1
// from the lamp, and has a margin of extra rays, so that a test never needs a second face.
//
// This is part of a lamp's format: saved lamps rely on the faces' order and on their axes.

import vectors { Vec2, vec2, vec3 }
import ../patch { PatchSide }
import ../plane { Coordinate }
import ./settings { Beam, RayCount, Settings, Vector, rescaled }

// Half of the widest test.
const margin = 4

// These are at right angles, and have a length of 1.
data Axes { right: Vector, down: Vector, forward: Vector }

const cube: [Axes; 6] = [
  Axes { right: vec3(0.0, 1.0, 0.0), down: vec3(0.0, 0.0, 1.0), forward: vec3(1.0, 0.0, 0.0) },
  Axes { right: vec3(0.0, 0.0, 1.0), down: vec3(1.0, 0.0, 0.0), forward: vec3(0.0, 1.0, 0.0) },
  Axes { right: vec3(1.0, 0.0, 0.0), down: vec3(0.0, 1.0, 0.0), forward: vec3(0.0, 0.0, 1.0) },
  Axes { right: vec3(0.0, 1.0, 0.0), down: vec3(0.0, 0.0, 1.0), forward: vec3(-1.0, 0.0, 0.0) },
  Axes { right: vec3(0.0, 0.0, 1.0), down: vec3(1.0, 0.0, 0.0), forward: vec3(0.0, -1.0, 0.0) },
  Axes { right: vec3(1.0, 0.0, 0.0), down: vec3(0.0, 1.0, 0.0), forward: vec3(0.0, 0.0, -1.0) },
]

fn Axes.along(aim: Vector) -> Axes {
  forward = unit(rescaled(aim).0)
  other = if forward.y.abs() < 0.9 { vec3(0.0, 1.0, 0.0) } else { vec3(0.0, 0.0, 1.0) }
  right = unit(forward.cross(other))
  Axes { right, down: forward.cross(right), forward }
}

fn unit(vector: Vector) -> Vector { vector.scale(1.0 / vector.length()) }

inline fn Axes.measure(self, vector: Vector) -> Vector {
  vec3(vector.dot(@right), vector.dot(@down), vector.dot(@forward))
}

pub type Faces {
  side: RayCount,
  spot: Axes?,
  pub readonly step: F64,  // From one ray to the next, on a face.
  rays_per_unit: F64,
  rim_squared: F64,  // From the middle of a spot's face to the rim of its beam.
}

// Without this, rounding could put a point on a beam's rim outside it.
const rim_allowance = 1.0 + 1e-12

// The settings have passed their check.
pub fn Faces.of(lamp: Settings) -> Faces {
  require 16 <= lamp.side <= 65_536

  (spot, half): (Axes?, F64) = match lamp.shape {
    :bulb => (none, 1.0)
    :spot(Beam { aim, degrees }) => (Axes.along(aim), (degrees / 2.0).to_radians().tan())
  }

  Faces {
    side: lamp.side,
    spot,
    step: 2.0 * half / F64(lamp.side),
    rays_per_unit: F64(lamp.side) / (2.0 * half),
    rim_squared: half * half * rim_allowance,
  }
}

// The rays across a face and its margins.
fn Faces.stride(self) -> Int { @side + 2 * margin }

pub fn Faces.map_width(self) -> Int {
  @stride() * if @spot is none { 3 } else { 1 }
}

pub fn Faces.map_height(self) -> Int {
  @stride() * if @spot is none { 2 } else { 1 }
}

// How far a column or a row of rays is from the middle of its face.
inline fn Faces.from_middle(self, index: Int) -> F64 {
  F64(2 * index + 1 - @stride()) * (@step / 2.0)
}

// Returns the vector from the lamp to where one of the map's rays crosses its face.
pub inline fn Faces.ray(self, x: Coordinate, y: Coordinate) -> Vector {
  stride = @stride()
  (across, down) = (Int(x >= stride) + Int(x >= 2 * stride), Int(y >= stride))
  axes = @spot else cube[3 * down + across]
  axes.forward
    + axes.right.scale(@from_middle(x - across * stride))
    + axes.down.scale(@from_middle(y - down * stride))
}

// The length of the longest of those vectors.
pub fn Faces.longest_ray(self) -> F64 { @ray(0, 0).length() }

// Some columns of a row of rays. If there are none, the last is before the first.
pub data Span { first: i32, last: i32 }

pub const no_span = Span { first: 0, last: -1 }

// The compiler takes a negative number to be rare. If these were plain comparisons, it wouldn't
// vectorize the caller's casting, and the demo would take 40% longer to bake.
pub inline fn Span.lacks(self, x: Coordinate) -> Bool { x - Int(@first) < 0 or Int(@last) - x < 0 }

// Whether a ray is in the beam, or on its rim. A spot's face just holds its beam, and a bulb has no
// outside.
pub spec fn Faces.is_in_beam(self, x: Int, y: Int) -> Bool {
  (across, down) = (2 * (x - margin) + 1 - @side, 2 * (y - margin) + 1 - @side)
  @spot is none or across * across + down * down <= @side * @side
}

pub fn Faces.beam_span(self, y: Coordinate) -> Span {
  claim every x in 0..@map_width() { result.lacks(x) == not @is_in_beam(x, y) }

  @span_near_beam(y, 0)
}

// Returns a row's rays that a test can read, which are in the block of some point in the beam.
pub fn Faces.readable_span(self, y: Coordinate) -> Span { @span_near_beam(y, margin) }

// The rays are within some steps of a point in the beam, both across and down.
fn Faces.span_near_beam(self, y: Coordinate, steps: Int) -> Span {
  claim every x in 0..@map_width() {
    if steps == 0 { result.lacks(x) == not @is_in_beam(x, y) }
  }

  if @spot is none { return Span { first: 0, last: i32(@map_width() - 1) } }

  // In halves of a step, the beam's radius is the face's side, and so this is exact.
  down = max((2 * y + 1 - @stride()).abs() - 2 * steps, 0)
  if down > @side { return no_span }
  half = (@side * @side - down * down).isqrt()
  prove every x in 0..@stride() {
    across = 2 * (x - margin) + 1 - @side
    (across * across + down * down <= @side * @side) == (-half <= across <= half)
  }

  first = (@stride() - half) / 2 - steps
  Span { first: i32(first), last: i32(@stride() - 1 - first) }
}

// Where one of a spot's rays crosses its face, measured from the middle.
pub fn Faces.place(self, x: Int, y: Int) -> Vec2<F64> { vec2(@from_middle(x), @from_middle(y)) }

// Returns a ray in a spot's beam that's about the nearest to a place on its face.
pub fn Faces.beam_ray_near(self, place: Vec2<F64>) -> (Int, Int) {
  steps = place.scale(min(@rays_per_unit, (F64(@side) / 2.0 - 1.0) / place.length()))
  (middle, last) = (F64(@stride()) / 2.0, @stride() - 1)
  ((middle + steps.x).to_int_clamped(0, last), (middle + steps.y).to_int_clamped(0, last))
}

// A square of rays that starts at (x, y) on the map, and how they meet a plane. `facing` is the dot
// product of the plane's normal with the first ray's vector. It changes by `across` for each
// column, and by `down` for each row.
pub data Block { x: Coordinate, y: Coordinate, facing: F64, across: F64, down: F64 }

// Whether a square of rays is whole: all of it is on the map, among one face's rays.
pub spec fn Faces.is_on_one_face(self, x: Int, y: Int, width: Int) -> Bool {
  x + width <= @map_width()
    and y + width <= @map_height()
    and x % @stride() + width <= @stride()
    and y % @stride() + width <= @stride()
}

// Returns the rays that are nearest to a point, or none if it's outside a spot's beam. `offset`
// goes from the lamp to the point.
pub inline fn Faces.block(self, offset: Vector, normal: Vector, width: PatchSide) -> Block? {
  claim if result is some(block) { @is_on_one_face(block.x, block.y, width) }
  claim if @spot is none { result is not none }

  if @spot is some(axes) {
    seen = axes.measure(offset)
    if not (seen.z > 0.0 and seen.xy().length_squared() <= @rim_squared * seen.z * seen.z) {
      return none
    }

    return @block_on_face(0, 0, seen, axes.measure(normal), width)
  }

  axis = offset.dominant_axis()
  down = Int(offset.component(axis) < 0.0)
  axes = cube[3 * down + axis]
  @block_on_face(axis, down, axes.measure(offset), axes.measure(normal), width)
}

// The vectors are measured along the face's axes.
inline fn Faces.block_on_face(
  self,
  across: Int,
  down: Int,
  offset: Vector,
  normal: Vector,
  width: PatchSide,
) -> Block {
  // The point is on the face, so the margin has room for the block, and nothing is clamped.
  last = @stride() - width
  (scale, middle) = (@rays_per_unit / offset.z, F64(last + 1) / 2.0)
  column = (middle + offset.x * scale).to_int_clamped(0, last)
  row = (middle + offset.y * scale).to_int_clamped(0, last)
  Block {
    x: across * @stride() + column,
    y: down * @stride() + row,
    facing: normal.dot(vec3(@from_middle(column), @from_middle(row), 1.0)),
    across: normal.x * @step,
    down: normal.y * @step,
  }
}
