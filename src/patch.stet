// A block of neighboring points to test.

pub type PatchSide = Int where 1 <= it <= 8

// Wider than a stored depth, since a sloping surface can pass either end of those within a patch.
// Fifteen of these add up to less than `plane.sky_depth`, so the sky never shadows a patch.
pub type PatchDepth = Int where -(1 << 35) <= it <= 1 << 35

// A block of points on a flat surface. The point in some column and row is on the ray
// (x + column, y + row), at `depth + slope_x * column + slope_y * row`.
pub data Patch {
  x: Int,
  y: Int,
  width: PatchSide,
  height: PatchSide,
  depth: PatchDepth,
  slope_x: PatchDepth = 0,
  slope_y: PatchDepth = 0,
}

// Whether a bit of an answer stands for one of the patch's points.
pub spec fn Patch.has(self, bit: Int) -> Bool { bit % 8 < @width and bit / 8 < @height }

pub spec fn Patch.depth_at(self, bit: Int) -> Int {
  opaque

  claim if 0 <= bit < 64 { -(1 << 39) < result < 1 << 39 }

  @depth + @slope_x * (bit % 8) + @slope_y * (bit / 8)
}
