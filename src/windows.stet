// Tests up to 4 by 4 neighboring points a surface at a time, in vectors.

import hint
import ./brick { PackedPart, relief_kind, split_kind }
import ./grid { block }
import ./patch { PatchDepth }
import ./plane { Coordinate, unit }
import ./records { Records }
import ./surface { Relief }
import ./tree { Link, Tree }

// The depth of a point of a patch.
type PointDepth = Int where -(1 << 39) <= it <= 1 << 39

// A flat surface's points, from one on the ray (x, y). Sets of them count from that one too.
pub data Points {
  x: Coordinate,
  y: Coordinate,
  depth: PointDepth,
  slope_x: PatchDepth,
  slope_y: PatchDepth,
}

// Returns those of a set of points that are in shadow. They're all on the map.
pub simd fn shadows(map: Tree, points: Points, rays: u64) -> u64 {
  points.by_cell(map, rays, (x, y) => map.leaf(x, y))
}

// The same, for points that are all in the part of the map that has a shortcut to each leaf.
pub simd fn direct_shadows(map: Tree, points: Points, rays: u64) -> u64 {
  points.by_cell(map, rays, (x, y) => map.direct_leaf(x, y))
}

// A ray's place in a cell, where it may be up to three rays before the cell's first.
type Offset = Int where -8 <= it < 8

const near_columns: [u64; 8] = [
  block(8, 8),
  block(7, 8),
  block(6, 8),
  block(5, 8),
  block(4, 8),
  block(3, 8),
  block(2, 8),
  block(1, 8),
]

inline fn Points.by_cell(
  self,
  map: Tree,
  rays: u64,
  leaf_at: fn(Coordinate, Coordinate) -> Link,
) -> u64 {
  (column, row) = (@x & 7, @y & 7)
  upper = rays & (u64.max_value() >> (8 * row))
  var found = @in_row(map, upper, @y, column, row, (x, y) => leaf_at(x, y))
  if upper != rays {
    found |= @in_row(map, rays ^ upper, @y + 8 - row, column, row - 8, (x, y) => leaf_at(x, y))
  }

  found
}

inline fn Points.in_row(
  self,
  map: Tree,
  rays: u64,
  y: Coordinate,
  column: Offset,
  row: Offset,
  leaf_at: fn(Coordinate, Coordinate) -> Link,
) -> u64 {
  left = rays & near_columns[column]
  var found = @in_cell(map, leaf_at(@x, y), @x, y, column, row, left)
  if left != rays {
    x = @x + 8 - column
    found |= @in_cell(map, leaf_at(x, y), x, y, column - 8, row, rays ^ left)
  }

  found
}

// Tests the points that are in the same cell as (x, y). The first of all is at a column and a row
// of that cell.
inline fn Points.in_cell(
  self,
  map: Tree,
  leaf: Link,
  x: Coordinate,
  y: Coordinate,
  column: Offset,
  row: Offset,
  rays: u64,
) -> u64 {
  var start = leaf.start()
  if not leaf.is_plane() {
    part = map.cell_part(leaf, x, y)
    start = part.start()
    if part.kind() == split_kind { return @in_split(map, leaf, part, column, row, rays) }
    if part.kind() == relief_kind {
      return rays & under_relief(map.records, self, start, column, row)
    }
  }

  rays & @under_plane(map.records, start)
}

inline fn Points.in_split(
  self,
  map: Tree,
  leaf: Link,
  split: PackedPart,
  column: Offset,
  row: Offset,
  rays: u64,
) -> u64 {
  // Cells and windows both have eight bits to a row, so a rotation lines up the rays that they
  // share.
  inside = rays & map.mask(split).rotate_right((8 * row + column) & 63)
  var found = u64(0)
  if inside != 0 {
    found = @in_part(map, leaf, map.part(leaf, split.inside()), column, row, inside)
  }

  if inside != rays {
    found |= @in_part(map, leaf, map.part(leaf, split.outside()), column, row, rays ^ inside)
  }

  found
}

inline fn Points.in_part(
  self,
  map: Tree,
  leaf: Link,
  part: PackedPart,
  column: Offset,
  row: Offset,
  rays: u64,
) -> u64 {
  if part.kind() == brick.plane_kind { return rays & @under_plane(map.records, part.start()) }
  if part.kind() == relief_kind {
    return rays & under_relief(map.records, self, part.start(), column, row)
  }

  in_later_split(map, self, leaf, part, column, row, rays)
}

simd fn in_later_split(
  map: Tree,
  points: Points,
  leaf: Link,
  split: PackedPart,
  column: Offset,
  row: Offset,
  rays: u64,
) -> u64 {
  hint.no_inline()

  points.in_split(map, leaf, split, column, row, rays)
}

const is_odd = [false, true, false, true]
const is_high = [false, false, true, true]

// Four numbers in a row. It takes no multiplication, which is slow in 64-bit lanes.
inline fn ramp(first: Int, step: Int) -> [Int; 4] {
  var lanes = [0; 4]
  for k in 0..4 {
    lanes[k] = first + (if is_odd[k] { step } else { 0 }) + (if is_high[k] { 2 * step } else { 0 })
  }

  lanes
}

inline fn negatives(number: fn(Int) -> Int) -> u64 {
  var found = u64(0)
  for k in 0..4 {
    found |= if number(k) < 0 { u64(1) << k } else { 0 }
  }

  found
}

// Returns which of 4 by 4 points are beyond the plane that starts at `at`.
inline fn Points.under_plane(self, map: Records, at: Size) -> u64 {
  stored = surface.plane_at(map, at)
  gaps = ramp(stored.level(@x, @y) - @depth * unit, stored.slope_x - @slope_x * unit)
  down = stored.slope_y - @slope_y * unit
  negatives(k => gaps[k])
    | (negatives(k => gaps[k] + down) << 8)
    | (negatives(k => gaps[k] + down + down) << 16)
    | (negatives(k => gaps[k] + down + down + down) << 24)
}

// Returns which of 4 by 4 points are beyond the relief that starts at `at`. The first is at a
// column and a row of its cell, and the bits of any outside that mean nothing.
simd fn under_relief(map: Records, points: Points, at: Size, column: Offset, row: Offset) -> u64 {
  hint.no_inline()

  relief = Relief.at(map, at)
  first = relief.base + relief.slope_x * column + relief.slope_y * row - points.depth
  (across, down) = (relief.slope_x - points.slope_x, relief.slope_y - points.slope_y)
  rise_mask = relief.rise_mask()

  // Most points are either on a sheet or far behind it.
  if first + rise_mask < 0 and first + rise_mask + 3 * (max(across, 0) + max(down, 0)) < 0 {
    return block(4, 4)
  }

  if relief.bits > 14 { return under_wide_relief(map, points, at, column, row) }

  bits = Int(relief.bits)
  first_bit = (8 * (row - relief.top) + column) * bits
  start = at + surface.relief_header_size + (first_bit >> 3)
  rows = map.at(start)
  gaps = ramp(first, across)
  var shifts = [u64(0); 4]
  for k in 0..4 { shifts[k] = (u64(first_bit & 7) + multiples[bits][k]) & 63 }
  (a, b, c, d) =
    (rows.load_le64(0), rows.load_le64(bits), rows.load_le64(2 * bits), rows.load_le64(3 * bits))
  negatives(k => gaps[k] + Int(((a >> shifts[k]) <<% relief.shift) & rise_mask))
    | (negatives(k => gaps[k] + down + Int(((b >> shifts[k]) <<% relief.shift) & rise_mask)) << 8)
    | (negatives(k => gaps[k] + down + down + Int(((c >> shifts[k]) <<% relief.shift) & rise_mask))
      << 16)
    | (negatives(
      k => gaps[k] + down + down + down + Int(((d >> shifts[k]) <<% relief.shift) & rise_mask)
    ) << 24)
}

const multiples: [[u8; 4]; 15] = multiples_table()

fn multiples_table() -> [[u8; 4]; 15] {
  var rows = [[u8(0); 4]; 15]
  for bits in 0..15 {
    for k in 0..4 { rows[bits][k] = u8(k * bits) }
  }

  rows
}

simd fn under_wide_relief(
  map: Records,
  points: Points,
  at: Size,
  column: Offset,
  row: Offset,
) -> u64 {
  hint.no_inline()

  relief = Relief.at(map, at)
  first = relief.base + relief.slope_x * column + relief.slope_y * row - points.depth
  (across, down) = (relief.slope_x - points.slope_x, relief.slope_y - points.slope_y)
  rise_mask = relief.rise_mask()
  bits = Int(relief.bits)
  left = (8 * (row - relief.top) + column) * bits
  right = left + 2 * bits
  start = at + surface.relief_header_size
  shifts = [left & 7, ((left & 7) + bits) & 63, right & 7, ((right & 7) + bits) & 63]
  gaps = ramp(first, across)
  var found = u64(0)
  for i in 0..4 {
    (a, b) = (
      map.at(start + i * bits + (left >> 3)).load_le64(0),
      map.at(start + i * bits + (right >> 3)).load_le64(0),
    )
    words = [a, a, b, b]
    found |= negatives(
      k => gaps[k] + down * i + Int(((words[k] >> shifts[k]) <<% relief.shift) & rise_mask)
    ) << (8 * i)
  }

  found
}
