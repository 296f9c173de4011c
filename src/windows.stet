// Tests a window of up to 4 by 4 neighboring points a surface at a time, in vectors.

part proofs/windows

import ./brick { PackedPart, split_kind }
import ./format
import ./grid { block, has_bit }
import ./patch { PatchDepth }
import ./plane { Coordinate, unit }
import ./records { Records }
import ./surface { Relief, relief_header_size }
import ./tree { Link, Tree }

// The depth of a point of a patch.
type PointDepth = Int where -(1 << 39) <= it <= 1 << 39

// A flat surface's points, from one on the ray (x, y). Sets of them count from that one too.
pub data Points {
  x: Coordinate,
  y: Coordinate,
  depth: PointDepth,
  slope_x: PatchDepth,
  slope_y: PatchDepth,
}

pub spec fn Points.depth_at(self, bit: Int) -> Int {
  opaque
  @depth + @slope_x * (bit % 8) + @slope_y * (bit / 8)
}

// Whether `found` has just those of a set of points that are beyond their rays' stored depths.
pub spec fn Points.are_shadows(self, map: Tree, rays: u64, found: u64) -> Bool {
  every bit in 0..64 {
    stored = format.depth(map.records.bytes, @x + bit % 8, @y + bit / 8)
    has_bit(found, bit) == (has_bit(rays, bit) and @depth_at(bit) > stored)
  }
}

spec fn is_in_window(bit: Int) -> Bool { bit % 8 < 4 and bit / 8 < 4 }

pub spec fn Points.are_on_map(self, map: Tree, rays: u64) -> Bool {
  every bit in 0..64 {
    if has_bit(rays, bit) {
      is_in_window(bit) and @x + bit % 8 < map.width and @y + bit / 8 < map.height
    }
  }
}

spec fn Points.are_in_leaf(self, map: Tree, leaf: Int, rays: u64) -> Bool {
  every bit in 0..64 {
    if has_bit(rays, bit) {
      is_in_window(bit) and format.leaf(map.records.bytes, @x + bit % 8, @y + bit / 8) == leaf
    }
  }
}

// Whether a point is in a cell, given the first point's column and row there.
spec fn is_in_cell(column: Int, row: Int, bit: Int) -> Bool {
  is_in_window(bit) and 0 <= column + bit % 8 < 8 and 0 <= row + bit / 8 < 8
}

// Whether the first point has some column and row in a cell that the window reaches.
spec fn Points.is_at(self, column: Int, row: Int) -> Bool {
  column >= -3 and row >= -3 and (@x - column) % 8 == 0 and (@y - row) % 8 == 0
}

// Returns those of a set of points that are in shadow. They're all on the map, and `leaf` has the
// first.
pub inline fn shadows(map: Tree, points: Points, leaf: Link, rays: u64) -> u64 {
  proved require map.is_readable() and points.are_on_map(map, rays)
  proved require points.x < map.width and points.y < map.height
  proved require leaf.is_leaf_at(map.records.bytes, points.x, points.y)
  claim points.are_shadows(map, rays, result)
  claim never panics
  claim terminates

  if not leaf.is_plane() and grid.is_in_one_brick(points.x, points.y, 4, 4) {
    in_brick(map, points, leaf, rays)
  } else {
    in_leaves(map, points, leaf, rays)
  }
}

// For each place in a cell, the points of a window that starts there which are in that cell, in the
// one to its right, in the one below it, and in the one below and to the right.
const quarters: [[u32; 4]; 64] = quarters_table()

fn quarters_table() -> [[u32; 4]; 64] {
  var table = [[u32(0); 4]; 64]
  for place, edit sets in table {
    (left, upper) = (block(min(8 - place % 8, 4), 4), block(4, min(8 - place / 8, 4)))
    (right, lower) = (block(4, 4) ^ left, block(4, 4) ^ upper)
    sets = [u32(left & upper), u32(right & upper), u32(left & lower), u32(right & lower)]
  }

  table
}

inline fn quarters_at(column: grid.Place, row: grid.Place) -> [u32; 4] {
  claim every i in 0..4 {
    every bit in 0..64 {
      has_bit(result[i], bit) == is_in_cell(column - i % 2 * 8, row - i / 2 * 8, bit)
    }
  } by {
    cases column, row
  }

  quarters[8 * row + column]
}

simd fn in_leaves(map: Tree, points: Points, first: Link, rays: u64) -> u64 {
  proved require map.is_readable() and points.are_on_map(map, rays)
  proved require points.x < map.width and points.y < map.height
  proved require first.is_leaf_at(map.records.bytes, points.x, points.y)
  claim points.are_shadows(map, rays, result)
  claim never panics
  claim terminates

  // Only a window that starts in a brick's last cells can reach the next brick.
  (column, row) = (max((points.x & 63) - 56, 0), max((points.y & 63) - 56, 0))
  sets = quarters_at(column, row)
  var found = points.in_leaf(map, first, rays & sets[0])
  spec var done = rays & sets[0]
  for i in 1..4 {
    invariant points.are_shadows(map, done, found)
    invariant done
      == rays
        & (sets[0]
          | (if i > 1 { sets[1] } else { 0 })
          | (if i > 2 { sets[2] } else { 0 })
          | (if i > 3 { sets[3] } else { 0 }))

    if rays & sets[i] == 0 { continue }
    proof quarter_has_one_leaf(map, points, rays, sets[i], i)
    leaf = map.leaf(points.x + i % 2 * (8 - column), points.y + i / 2 * (8 - row))
    found |= points.in_leaf(map, leaf, rays & sets[i])
    spec done |= rays & sets[i]
  }

  found
}

inline fn Points.in_leaf(self, map: Tree, leaf: Link, rays: u64) -> u64 {
  spec link = leaf.number & ~tree.wide_kind
  proved require map.has_header()
    and format.has_leaf(map.records.bytes, link)
    and leaf.kind() != tree.node_kind
  proved require @are_in_leaf(map, link, rays)
  claim @are_shadows(map, rays, result)
  claim never panics
  claim terminates

  if not leaf.is_plane() { return in_brick(map, self, leaf, rays) }
  rays & @under_plane(map.records, leaf.start())
}

// The first point's column or row in a cell, which is negative if it's in the cell before.
type Offset = Int where -8 <= it < 8

// The points that are in `rays` are all in the brick.
simd fn in_brick(map: Tree, points: Points, leaf: Link, rays: u64) -> u64 {
  proved require map.has_header()
    and format.is_brick(leaf.number)
    and format.has_brick(map.records.bytes, leaf.number)
  proved require points.are_in_leaf(map, leaf.number, rays)
  claim points.are_shadows(map, rays, result)
  claim never panics
  claim terminates

  sets = quarters_at(points.x & 7, points.y & 7)
  found = points.in_cell(map, leaf, 0, 0, rays & sets[0])
    | points.in_cell(map, leaf, 8, 0, rays & sets[1])
  prove if sets[2] == 0 { points.y & 7 < 5 } by { prove not has_bit(sets[2], 24) }
  if sets[2] == 0 { return found }
  found
    | points.in_cell(map, leaf, 0, 8, rays & sets[2])
    | points.in_cell(map, leaf, 8, 8, rays & sets[3])
}

// Tests points in the cell that's some rays across and down from the first point's.
inline fn Points.in_cell(self, map: Tree, leaf: Link, across: Int, down: Int, rays: u64) -> u64 {
  spec bytes = map.records.bytes
  proved require map.has_header()
    and format.is_brick(leaf.number)
    and format.has_brick(bytes, leaf.number)
  proved require @are_in_leaf(map, leaf.number, rays) and across is 0 | 8 and down is 0 | 8
  proved require every bit in 0..64 {
    if has_bit(rays, bit) { is_in_cell((@x & 7) - across, (@y & 7) - down, bit) }
  }

  claim @are_shadows(map, rays, result)
  claim never panics
  claim terminates

  if rays == 0 { return 0 }
  (column, row) = ((@x & 7) - across, (@y & 7) - down)
  part = map.cell_part(leaf, @x + across, @y + down)
  prove @is_at(column, row)
  prove @are_in_part(bytes, leaf.number, part.number, format.max_parts, rays)
  if part.kind() == split_kind { return in_split(map, self, leaf, part, column, row, rays) }
  @in_surface(map, part, column, row, rays)
}

// Whether a part leads each of a set of points to its ray's depth, within some number of splits.
spec fn Points.are_in_part(
  self,
  bytes: [u8],
  leaf: Int,
  part: u64,
  splits: Int,
  rays: u64,
) -> Bool {
  format.has_part(bytes, leaf, part, splits) and every bit in 0..64 {
    (x, y) = (@x + bit % 8, @y + bit / 8)
    found = format.surface(bytes, leaf, part, splits, x, y)
    if has_bit(rays, bit) {
      format.depth(bytes, x, y) == format.surface_depth(bytes, found, x, y)
    }
  }
}

simd fn in_split(
  map: Tree,
  points: Points,
  leaf: Link,
  part: PackedPart,
  column: Offset,
  row: Offset,
  rays: u64,
) -> u64 {
  spec bytes = map.records.bytes
  proved require map.has_header() and part.kind() == split_kind and points.is_at(column, row)
  proved require points.are_in_part(bytes, leaf.number, part.number, format.max_parts, rays)
  proved require every bit in 0..64 {
    if has_bit(rays, bit) { is_in_cell(column, row, bit) }
  }

  claim points.are_shadows(map, rays, result)
  claim never panics
  claim terminates

  var next = part, rest = rays, found = u64(0)
  spec var splits = format.max_parts
  loop {
    invariant next.kind() == split_kind
      and points.are_in_part(bytes, leaf.number, next.number, splits, rest)
    invariant every bit in 0..64 {
      if has_bit(rest, bit) { has_bit(rays, bit) }
    }

    invariant points.are_shadows(map, rays & ~rest, found)
    decreases splits

    split = map.split(next)
    inside = rest & points.lined_up(map.mask(split), column, row)
    if inside != 0 {
      found |= points.in_surface(map, map.part(leaf, split.inside), column, row, inside)
    }

    rest ^= inside
    prove points.are_shadows(map, rays & ~rest, found)
    if rest == 0 { return found }
    next = map.part(leaf, split.outside)
    spec splits -= 1
    prove points.are_in_part(bytes, leaf.number, next.number, splits, rest)
    if next.kind() != split_kind {
      return found | points.in_surface(map, next, column, row, rest)
    }
  }
}

// Cells and windows both have eight bits to a row, so a rotation lines up the rays that they share.
inline fn Points.lined_up(self, mask: u64, column: Offset, row: Offset) -> u64 {
  proved require @is_at(column, row)
  claim every bit in 0..64 {
    if is_in_cell(column, row, bit) {
      has_bit(result, bit) == has_bit(mask, 8 * ((@y + bit / 8) & 7) + ((@x + bit % 8) & 7))
    }
  } by bits

  mask.rotate_right((8 * row + column) & 63)
}

// Tests points whose rays all have one part, which is a plane or a relief.
inline fn Points.in_surface(
  self,
  map: Tree,
  part: PackedPart,
  column: Offset,
  row: Offset,
  rays: u64,
) -> u64 {
  spec bytes = map.records.bytes
  proved require format.has_surface(bytes, part.number) and @is_at(column, row)
  proved require every bit in 0..64 {
    (x, y) = (@x + bit % 8, @y + bit / 8)
    if has_bit(rays, bit) {
      is_in_cell(column, row, bit)
        and format.depth(bytes, x, y) == format.surface_depth(bytes, part.number, x, y)
    }
  }

  claim @are_shadows(map, rays, result)
  claim never panics

  if part.kind() == brick.plane_kind { return rays & @under_plane(map.records, part.start()) }
  rays & under_relief(map.records, self, part.start(), column, row)
}

const is_odd = [false, true, false, true]
const is_high = [false, false, true, true]

spec fn ramp(first: Int, across: Int, down: Int, bit: Int) -> Int {
  opaque
  first + across * (bit % 8) + down * (bit / 8)
}

inline fn is_all_negative(first: Int, across: Int, down: Int, rise: u32) -> Bool {
  claim every bit in 0..64 {
    if result and is_in_window(bit) { ramp(first, across, down, bit) + rise < 0 }
  }

  highest = first + rise
  highest < 0 and highest + 3 * (max(across, 0) + max(down, 0)) < 0
}

// Returns the set of the points where a number is negative. It's `first` at the first point,
// changes steadily across and down, and has `rise(row, column)` added.
inline fn negatives(first: Int, across: Int, down: Int, rise: fn(Int, Int) -> u32) -> u64 {
  claim every bit in 0..64 {
    if is_in_window(bit) {
      has_bit(result, bit) == (ramp(first, across, down, bit) + rise(bit / 8, bit % 8) < 0)
    }
  } by {
    cases bit
  }

  // This takes no multiplication, which is slow in 64-bit lanes.
  var top = [0; 4]
  for k in 0..4 {
    top[k] =
      first + (if is_odd[k] { across } else { 0 }) + (if is_high[k] { 2 * across } else { 0 })
  }

  in_row(k => top[k] + rise(0, k))
    | (in_row(k => top[k] + down + rise(1, k)) << 8)
    | (in_row(k => top[k] + down + down + rise(2, k)) << 16)
    | (in_row(k => top[k] + down + down + down + rise(3, k)) << 24)
}

inline fn in_row(number: fn(Int) -> Int) -> u64 {
  claim result < 16 and every k in 0..4 { has_bit(result, k) == (number(k) < 0) }

  var found = u64(0)
  for k in 0..4 {
    found |= if number(k) < 0 { u64(1) << k } else { 0 }
  }

  found
}

// Returns which of 4 by 4 points are beyond the plane that starts at `at`.
inline fn Points.under_plane(self, map: Records, at: Int) -> u64 {
  proved require map.has(at)
  claim every bit in 0..64 {
    stored = format.plane_level(map.bytes, at, @x + bit % 8, @y + bit / 8) >> 12
    if is_in_window(bit) { has_bit(result, bit) == (@depth_at(bit) > stored) }
  }

  claim never panics

  stored = surface.plane_at(map, at)
  first = stored.level(@x, @y) - @depth * unit
  negatives(first, stored.slope_x - @slope_x * unit, stored.slope_y - @slope_y * unit, (_, _) => 0)
}

// Four heights of up to this many bits are in one word, whichever bit of a byte they start at.
const narrow_bits = 14

// For each number of bits, where each of four heights starts.
const height_starts: [[u8; 4]; narrow_bits + 1] = height_starts_table()

fn height_starts_table() -> [[u8; 4]; narrow_bits + 1] {
  var table = [[u8(0); 4]; narrow_bits + 1]
  for bits, edit starts in table { starts = [0, u8(bits), u8(2 * bits), u8(3 * bits)] }
  table
}

// Returns which of 4 by 4 points are beyond the relief that starts at `at`. The first is at a
// column and a row of its cell, and the bits of any outside that mean nothing.
inline fn under_relief(map: Records, points: Points, at: Int, column: Offset, row: Offset) -> u64 {
  proved require format.has_relief(map.bytes, at) and column >= -3 and row >= -3
  claim every bit in 0..64 {
    stored = format.relief_depth(map.bytes, at, column + bit % 8, row + bit / 8)
    if is_in_window(bit) { has_bit(result, bit) == (points.depth_at(bit) > stored) }
  }

  claim never panics

  relief = Relief.at(map, at)
  first = relief.base + relief.slope_x * column + relief.slope_y * row - points.depth
  (across, down) = (relief.slope_x - points.slope_x, relief.slope_y - points.slope_y)

  prove every bit in 0..64 {
    (k, i) = (bit % 8, bit / 8)
    rise = relief.rise_of(relief.height_at(map.bytes, at, column + k, row + i))
    rise <= relief.rise_mask()
      and format.relief_depth(map.bytes, at, column + k, row + i) - points.depth_at(bit)
        == ramp(first, across, down, bit) + rise
  } by {
    surface.relief_is_tilt_and_rise(map.bytes, at, relief, column + bit % 8, row + bit / 8)
  }

  // Most points are either on a sheet or far behind it.
  if is_all_negative(first, across, down, relief.rise_mask()) { return block(4, 4) }

  bits = relief.bits
  first_bit = (8 * (row - relief.top) + column) * bits
  start = at + relief_header_size + (first_bit >> 3)
  if bits <= narrow_bits {
    rows = map.at(start)
    words = [
      rows.load_le64(0),
      rows.load_le64(bits),
      rows.load_le64(2 * bits),
      rows.load_le64(3 * bits),
    ]
    shifts = narrow_shifts(first_bit & 7, bits)
    prove every i in 0..4 {
      every k in 0..4 {
        relief.rise(words[i] >> shifts[k])
          == relief.rise_of(relief.height_at(map.bytes, at, column + k, row + i))
      }
    } by {
      format.bits_are_in_word(map.bytes, start + i * bits, shifts[k], bits)
    }

    return negatives(first, across, down, (i, k) => relief.rise(words[i] >> shifts[k]))
  }

  // Wider heights come two to a word.
  (left, right) = (first_bit & 7, (first_bit & 7) + 2 * bits)
  shifts = [left, left + bits, right & 7, (right & 7) + bits]
  var words = [[u64(0); 4]; 4]
  for i in 0..4 {
    invariant every done in 0..i {
      every k in 0..4 {
        words[done][k]
          == format.word(map.bytes, start + done * bits + if k < 2 { 0 } else { right >> 3 })
      }
    }

    (a, b) =
      (map.at(start + i * bits).load_le64(0), map.at(start + i * bits + (right >> 3)).load_le64(0))
    words[i] = [a, a, b, b]
  }

  prove every i in 0..4 {
    every k in 0..4 {
      relief.rise(words[i][k] >> shifts[k])
        == relief.rise_of(relief.height_at(map.bytes, at, column + k, row + i))
    }
  } by {
    skipped = if k < 2 { 0 } else { right >> 3 }
    prove 8 * skipped + shifts[k] == left + k * bits by { cases k }
    format.bits_are_in_word(map.bytes, start + i * bits + skipped, shifts[k], bits)
  }

  negatives(first, across, down, (i, k) => relief.rise(words[i][k] >> shifts[k]))
}

inline fn narrow_shifts(first: grid.Place, bits: Size) -> [Int; 4] {
  proved require bits <= narrow_bits
  claim every k in 0..4 { result[k] == first + k * bits }

  var shifts = [0; 4]
  for k in 0..4 { shifts[k] = first + height_starts[bits][k] }
  shifts
}
