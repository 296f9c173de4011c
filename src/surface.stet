// A surface gives a depth to each ray that uses it. Most are planes, and any 18 bytes are one:
//
//   8 bytes   four times its base
//   5 bytes   its slope in x
//   5 bytes   its slope in y
//
// For a cell that's too thin and rough for planes, a relief adds a height for each ray to a tilt,
// which is in whole depths and starts from the cell's first ray:
//
//   5 bytes   the tilt's base
//   4 bytes   its slope in x
//   4 bytes   its slope in y
//   1 byte    the bits in a height, from 0 to 28, or 32
//   1 byte    32 times the first row that's stored, plus the shift: a height of 1 adds 2^shift
//   the rest  eight heights, lowest bit first, for each row from the first that's used to the last

import ./format
import ./numbers
import ./plane { Plane }
import ./records { Records }

pub const plane_size = 18

pub fn write_plane(written: Plane, edit out: List<u8>) {
  out.put_le64(u64.wrap(4 * written.base))
  numbers.put(edit out, written.slope_x, 5)
  numbers.put(edit out, written.slope_y, 5)
}

pub spec fn is_plane_at(bytes: [u8], at: Int, found: Plane) -> Bool {
  found.base == Int.wrap(format.word(bytes, at)) >> 2
    and found.slope_x == Int.wrap(format.word(bytes, at + 5)) >> 24
    and found.slope_y == Int.wrap(format.word(bytes, at + 10)) >> 24
}

pub inline fn plane_at(map: Records, at: Int) -> Plane {
  claim is_plane_at(map.bytes, at, result)

  // Each number is loaded as the top of a word, so that the shift extends its sign.
  record = map.at(at)
  Plane {
    base: Int.wrap(record.load_le64(0)) >> 2,
    slope_x: Int.wrap(record.load_le64(5)) >> 24,
    slope_y: Int.wrap(record.load_le64(10)) >> 24,
  }
}

pub type Row = Int where 0 <= it < 8
pub type HeightBits = Int where 0 <= it <= 32
pub type Shift = Int where 0 <= it < 32
pub type TiltBase = Int where -(1 << 39) <= it < 1 << 39

pub data Relief {
  base: TiltBase,
  slope_x: i32,
  slope_y: i32,
  bits: HeightBits,
  shift: Shift,
  top: Row,
}

pub const relief_header_size = 15

// Patches load two heights at once, from any bit of a byte, so 29 to 31 bits would be too many.
pub fn stored_bits(needed: Size) -> HeightBits {
  if needed > 28 { 32 } else { needed }
}

// A patch may read the heights of rays that aren't stored, and then ignores them. So a map that has
// reliefs has this many more zeros on each side of its tree.
pub const relief_padding = 11 * 32

// Writes the heights of the rows from `top` to `bottom`.
pub fn Relief.write(self, heights: [u32; 64], bottom: Row, edit out: List<u8>) {
  (start, bits) = (out.size, @bits)
  end = start + relief_header_size + (bottom + 1 - @top) * bits
  out.grow_to(end + 8, 0)
  edit record = out[start..]
  record.store_le64(0, u64.wrap(@base))
  record.store_le32(5, u32.wrap(@slope_x))
  record.store_le32(9, u32.wrap(@slope_y))
  (record[13], record[14]) = (u8(bits), u8(32 * @top + @shift))

  // Fewer than eight bits are left waiting after each pair of heights.
  var at = relief_header_size, waiting = u64(0), count = 0
  for ray in 8 * @top..8 * bottom + 8 by 2 {
    waiting |= (u64(heights[ray]) | (u64(heights[ray + 1]) << bits)) << count
    count += 2 * bits
    record.store_le64(at, waiting)
    waiting = if count == 64 { 0 } else { waiting >> (count & ~7) }
    (at, count) = (at + (count >> 3), count & 7)
  }

  out.truncate(end)
}

pub spec fn Relief.is_at(self, bytes: [u8], at: Int) -> Bool {
  @base == Int.wrap(format.word(bytes, at) <<% 24) >> 24
    and @slope_x == i32.wrap(format.word(bytes, at + 5))
    and @slope_y == i32.wrap(format.word(bytes, at + 9))
    and @bits == format.byte(bytes, at + 13)
    and @shift == format.byte(bytes, at + 14) & 31
    and @top == format.byte(bytes, at + 14) >> 5
}

pub inline fn Relief.at(map: Records, at: Int) -> Relief {
  claim result.is_at(map.bytes, at)

  record = map.at(at)
  Relief {
    base: Int.wrap(record.load_le64(0) <<% 24) >> 24,
    slope_x: i32.wrap(record.load_le32(5)),
    slope_y: i32.wrap(record.load_le32(9)),
    bits: record[13],
    shift: record[14] & 31,
    top: record[14] >> 5,
  }
}

pub spec fn Relief.height_at(self, bytes: [u8], at: Int, column: Int, row: Int) -> u64 {
  opaque
  format.bits_at(bytes, 8 * (at + relief_header_size) + (8 * (row - @top) + column) * @bits, @bits)
}

// Where a row's heights are, or would be, for the relief that starts at `at`.
pub inline fn Relief.row_start(self, at: Int, row: Int) -> Int {
  require -4 <= row <= 12

  at + relief_header_size + (row - @top) * @bits
}

// The bits that a height has once it's shifted. A rise is a u32, so it has none above those.
pub inline fn Relief.rise_mask(self) -> u32 { u32.wrap(((u64(1) << @bits) - 1) << @shift) }

pub spec fn Relief.rise_of(self, height: u64) -> u32 {
  opaque
  u32.wrap(height <<% @shift)
}

pub proof fn relief_is_tilt_and_rise(bytes: [u8], at: Int, relief: Relief, column: Int, row: Int) {
  require relief.is_at(bytes, at)

  spec rise = relief.rise_of(relief.height_at(bytes, at, column, row))
  claim format.relief_depth(bytes, at, column, row)
    == relief.base + relief.slope_x * column + relief.slope_y * row + rise
  claim rise <= relief.rise_mask()
}

// Returns what the height in a word's lowest bits adds to the tilt.
pub inline fn Relief.rise(self, word: u64) -> u32 {
  claim result == @rise_of(format.low_bits(word, @bits))

  u32((word <<% @shift) & @rise_mask())
}

// Whether a relief starts at `at`, and all that a lookup may read of it is in the bytes.
pub fn is_relief_at(map: Records, at: Int) -> Bool {
  claim result == format.has_relief(map.bytes, at)
  claim never panics

  if not map.has(at) or stored_bits(map.at(at)[13]) != map.at(at)[13] { return false }
  relief = Relief.at(map, at)
  map.has(relief.row_start(at, -4)) and map.has(relief.row_start(at, 12))
}

// Returns the depth that the relief which starts at `at` gives a ray of its cell.
pub inline fn relief_depth(map: Records, at: Int, column: Row, row: Row) -> Int {
  proved require format.has_relief(map.bytes, at)
  claim result == format.relief_depth(map.bytes, at, column, row)
  claim never panics

  map.bytes.prefetch(at + 64)
  relief = Relief.at(map, at)
  first = column * relief.bits
  heights = map.at(relief.row_start(at, row) + (first >> 3)).load_le64(0) >> (first & 7)
  relief.base + relief.slope_x * column + relief.slope_y * row + relief.rise(heights)
}
