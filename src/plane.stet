// Planes of depth over a map.
//
// A plane's values are levels, which are depths with `fraction_bits` more bits.

pub const fraction_bits = 12

// The level of a depth of 1.
pub const unit = 1 << fraction_bits

// With these limits, a plane's level anywhere on a map fits in an Int with room to spare.
pub const max_side = 1 << 20
pub const max_slope = (1 << 39) - 1
pub const max_base = 1 << 61

pub type Coordinate = Int where 0 <= it < max_side
pub type Slope = Int where -max_slope - 1 <= it <= max_slope
pub type Base = Int where -max_base <= it < max_base

pub data Plane { base: Base, slope_x: Slope = 0, slope_y: Slope = 0 }

// The depth of a ray that hit nothing. It's far beyond any that a lookup can test.
pub const sky_depth = 1 << 40
pub const sky = Plane { base: sky_depth * unit }

pub spec fn Plane.level_at(self, x: Int, y: Int) -> Int {
  opaque
  @base + @slope_x * x + @slope_y * y
}

pub fn Plane.level(self, x: Coordinate, y: Coordinate) -> Int {
  claim result == @level_at(x, y)

  @base + @slope_x * x + @slope_y * y
}

// The levels, from low to high inclusive, that a plane may have at one place.
pub data Sample { x: Coordinate, y: Coordinate, low: Int, high: Int }

// Whether one of its levels rounds down to some depth.
pub spec fn Sample.allows(self, depth: Int) -> Bool {
  @low >> fraction_bits <= depth <= @high >> fraction_bits
}

pub fn Plane.fits(self, sample: Sample) -> Bool {
  sample.low <= @level(sample.x, sample.y) <= sample.high
}

pub spec fn Plane.room_at(self, sample: Sample) -> Int {
  min(@level_at(sample.x, sample.y) - sample.low, sample.high - @level_at(sample.x, sample.y))
}

// How far the plane could move either way and still fit. It's negative if the plane doesn't fit.
pub fn Plane.room(self, sample: Sample) -> Int {
  claim result == @room_at(sample)

  level = @level(sample.x, sample.y)
  min(level - sample.low, sample.high - level)
}

pub proof fn is_between_ends(slope: Int, steps: Int, last: Int) {
  require 0 <= steps <= last
  claim min(slope * last, 0) <= slope * steps <= max(slope * last, 0)
}

pub fn Plane.raised(self, lift: Int) -> Plane {
  claim every x: Coordinate {
    every y: Coordinate { result.level_at(x, y) == @level_at(x, y) + lift }
  }

  Plane { ..self, base: @base + lift }
}
