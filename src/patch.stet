// A block of neighboring points to test.

pub type PatchSide = Int where 1 <= it <= 8

// Wider than a stored depth, since a sloping surface can pass either end of those within a patch.
// Fifteen of these add up to less than `plane.sky_depth`, so the sky never shadows a patch.
pub type PatchDepth = Int where -(1 << 35) <= it <= 1 << 35

// A block of points on a flat surface. The point in some column and row is on the ray
// (x + column, y + row), at `depth + slope_x * column + slope_y * row`.
pub data Patch {
  x: Int,
  y: Int,
  width: PatchSide,
  height: PatchSide,
  depth: PatchDepth,
  slope_x: PatchDepth = 0,
  slope_y: PatchDepth = 0,
}
