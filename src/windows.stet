// Tests a window of up to 4 by 4 neighboring points a surface at a time, in vectors.

import ./brick { PackedPart, split_kind }
import ./grid { block }
import ./patch { PatchDepth }
import ./plane { Coordinate, unit }
import ./records { Records }
import ./surface { Relief, relief_header_size }
import ./tree { Link, Tree }

// The depth of a point of a patch.
type PointDepth = Int where -(1 << 39) <= it <= 1 << 39

// A flat surface's points, from one on the ray (x, y). Sets of them count from that one too.
pub data Points {
  x: Coordinate,
  y: Coordinate,
  depth: PointDepth,
  slope_x: PatchDepth,
  slope_y: PatchDepth,
}

// Returns those of a set of points that are in shadow. They're all on the map, and `leaf` has the
// first.
pub inline fn shadows(map: Tree, points: Points, leaf: Link, rays: u64) -> u64 {
  if not leaf.is_plane() and ((points.x & 63) + 3) | ((points.y & 63) + 3) < 64 {
    in_brick(map, points, leaf, rays)
  } else {
    in_leaves(map, points, leaf, rays)
  }
}

// For each place in a cell, the points of a window that starts there which are in that cell, in the
// one to its right, in the one below it, and in the one below and to the right.
const quarters: [[u32; 4]; 64] = quarters_table()

fn quarters_table() -> [[u32; 4]; 64] {
  var table = [[u32(0); 4]; 64]
  for place, edit sets in table {
    (left, upper) = (block(min(8 - place % 8, 4), 4), block(4, min(8 - place / 8, 4)))
    (right, lower) = (block(4, 4) ^ left, block(4, 4) ^ upper)
    sets = [u32(left & upper), u32(right & upper), u32(left & lower), u32(right & lower)]
  }

  table
}

simd fn in_leaves(map: Tree, points: Points, first: Link, rays: u64) -> u64 {
  // Only a window that starts in a brick's last cells can reach the next brick.
  (column, row) = (max((points.x & 63) - 56, 0), max((points.y & 63) - 56, 0))
  sets = quarters[8 * row + column]
  var found = points.in_leaf(map, first, rays & sets[0])
  for i in 1..4 {
    if rays & sets[i] == 0 { continue }
    leaf = map.leaf(points.x + i % 2 * (8 - column), points.y + i / 2 * (8 - row))
    found |= points.in_leaf(map, leaf, rays & sets[i])
  }

  found
}

inline fn Points.in_leaf(self, map: Tree, leaf: Link, rays: u64) -> u64 {
  if not leaf.is_plane() { return in_brick(map, self, leaf, rays) }
  rays & @under_plane(map.records, leaf.start())
}

// The first point's column or row in a cell, which is negative if it's in the cell before.
type Offset = Int where -8 <= it < 8

// The points that are in `rays` are all in the brick.
simd fn in_brick(map: Tree, points: Points, leaf: Link, rays: u64) -> u64 {
  sets = quarters[8 * (points.y & 7) + (points.x & 7)]
  found = points.in_cell(map, leaf, 0, 0, rays & sets[0])
    | points.in_cell(map, leaf, 8, 0, rays & sets[1])
  if sets[2] == 0 { return found }
  found
    | points.in_cell(map, leaf, 0, 8, rays & sets[2])
    | points.in_cell(map, leaf, 8, 8, rays & sets[3])
}

// Tests points in the cell that's some rays across and down from the first point's.
inline fn Points.in_cell(self, map: Tree, leaf: Link, across: Int, down: Int, rays: u64) -> u64 {
  if rays == 0 { return 0 }
  (column, row) = ((@x & 7) - across, (@y & 7) - down)
  part = map.cell_part(leaf, @x + across, @y + down)
  if part.kind() == split_kind { return in_split(map, self, leaf, part, column, row, rays) }
  rays & @under(map, part, column, row)
}

simd fn in_split(
  map: Tree,
  points: Points,
  leaf: Link,
  part: PackedPart,
  column: Offset,
  row: Offset,
  rays: u64,
) -> u64 {
  // This ends, since `open` checked that a split only leads on to a later one.
  var next = part, rest = rays, found = u64(0)
  loop {
    // Cells and windows both have eight bits to a row, so a rotation lines up the rays that they
    // share.
    split = next.split(map.index_bits)
    inside = rest & map.mask(split).rotate_right((8 * row + column) & 63)
    if inside != 0 {
      found |= inside & points.under(map, map.part(leaf, split.inside), column, row)
    }

    rest ^= inside
    if rest == 0 { return found }
    next = map.part(leaf, split.outside)
    if next.kind() != split_kind { return found | (rest & points.under(map, next, column, row)) }
  }
}

// Returns which of 4 by 4 points are beyond a part that's a plane or a relief.
inline fn Points.under(self, map: Tree, part: PackedPart, column: Offset, row: Offset) -> u64 {
  if part.kind() == brick.plane_kind { return @under_plane(map.records, part.start()) }
  under_relief(map.records, self, part.start(), column, row)
}

const is_odd = [false, true, false, true]
const is_high = [false, false, true, true]

// Returns the set of the points where a number is negative. It's `first` at the first point,
// changes steadily across and down, and has `rise(row, column)` added.
inline fn negatives(first: Int, across: Int, down: Int, rise: fn(Int, Int) -> u32) -> u64 {
  // This takes no multiplication, which is slow in 64-bit lanes.
  var top = [0; 4]
  for k in 0..4 {
    top[k] =
      first + (if is_odd[k] { across } else { 0 }) + (if is_high[k] { 2 * across } else { 0 })
  }

  in_row(k => top[k] + rise(0, k))
    | (in_row(k => top[k] + down + rise(1, k)) << 8)
    | (in_row(k => top[k] + down + down + rise(2, k)) << 16)
    | (in_row(k => top[k] + down + down + down + rise(3, k)) << 24)
}

inline fn in_row(number: fn(Int) -> Int) -> u64 {
  var found = u64(0)
  for k in 0..4 {
    found |= if number(k) < 0 { u64(1) << k } else { 0 }
  }

  found
}

// Returns which of 4 by 4 points are beyond the plane that starts at `at`.
inline fn Points.under_plane(self, map: Records, at: Int) -> u64 {
  stored = surface.plane_at(map, at)
  first = stored.level(@x, @y) - @depth * unit
  negatives(first, stored.slope_x - @slope_x * unit, stored.slope_y - @slope_y * unit, (_, _) => 0)
}

// Four heights of up to this many bits are in one word, whichever bit of a byte they start at.
const narrow_bits = 14

// For each number of bits, where each of four heights starts.
const height_starts: [[u8; 4]; narrow_bits + 1] = height_starts_table()

fn height_starts_table() -> [[u8; 4]; narrow_bits + 1] {
  var table = [[u8(0); 4]; narrow_bits + 1]
  for bits, edit starts in table { starts = [0, u8(bits), u8(2 * bits), u8(3 * bits)] }
  table
}

// Returns which of 4 by 4 points are beyond the relief that starts at `at`. The first is at a
// column and a row of its cell, and the bits of any outside that mean nothing.
inline fn under_relief(map: Records, points: Points, at: Int, column: Offset, row: Offset) -> u64 {
  relief = Relief.at(map, at)
  first = relief.base + relief.slope_x * column + relief.slope_y * row - points.depth
  (across, down) = (relief.slope_x - points.slope_x, relief.slope_y - points.slope_y)

  // Most points are either on a sheet or far behind it.
  highest = first + relief.rise_mask()
  if highest < 0 and highest + 3 * (max(across, 0) + max(down, 0)) < 0 { return block(4, 4) }

  bits = relief.bits
  first_bit = (8 * (row - relief.top) + column) * bits
  start = at + relief_header_size + (first_bit >> 3)
  if bits <= narrow_bits {
    rows = map.at(start)
    words = [
      rows.load_le64(0),
      rows.load_le64(bits),
      rows.load_le64(2 * bits),
      rows.load_le64(3 * bits),
    ]
    var shifts = [0; 4]
    for k in 0..4 { shifts[k] = (first_bit & 7) + height_starts[bits][k] }
    return negatives(first, across, down, (i, k) => relief.rise(words[i] >> shifts[k]))
  }

  // Wider heights come two to a word.
  (left, right) = (first_bit & 7, (first_bit & 7) + 2 * bits)
  shifts = [left, left + bits, right & 7, (right & 7) + bits]
  var words = [[u64(0); 4]; 4]
  for i in 0..4 {
    (a, b) =
      (map.at(start + i * bits).load_le64(0), map.at(start + i * bits + (right >> 3)).load_le64(0))
    words[i] = [a, a, b, b]
  }

  negatives(first, across, down, (i, k) => relief.rise(words[i][k] >> shifts[k]))
}
