// A surface gives a depth to each ray that uses it. Most are planes, and any 18 bytes are one:
//
//   8 bytes   four times its base
//   5 bytes   its slope in x
//   5 bytes   its slope in y
//
// For a cell that's too thin and rough for planes, a relief adds a height for each ray to a tilt,
// which is in whole depths and starts from the cell's first ray:
//
//   5 bytes   the tilt's base
//   4 bytes   its slope in x
//   4 bytes   its slope in y
//   1 byte    the bits in a height, from 0 to 28, or 32
//   1 byte    32 times the first row that's stored, plus the shift: a height of 1 adds 2^shift
//   the rest  eight heights, lowest bit first, for each row from the first that's used to the last

part proofs/surface

import ./bit_fields { bit_at, bit_of, holds, store }
import ./format
import ./numbers
import ./plane { Plane }
import ./records { Records }

pub const plane_size = 18

pub fn write_plane(written: Plane, edit out: List<u8>) {
  spec start = (old out).size
  claim (old out).is_prefix_of(out) and out.size == start + plane_size
  claim every map: List<u8> {
    if numbers.agree_from(start, out, map) { is_plane_at(map, start, written) }
  }

  numbers.put(edit out, 4 * written.base, 8)
  numbers.put(edit out, written.slope_x, 5)
  numbers.put(edit out, written.slope_y, 5)
  prove every map: List<u8> {
    if numbers.agree_from(start, out, map) { is_plane_at(map, start, written) }
  } by {
    plane_is_read(map, start, written)
  }
}

pub spec fn is_plane_at(bytes: [u8], at: Int, found: Plane) -> Bool {
  found.base == Int.wrap(format.word(bytes, at)) >> 2
    and found.slope_x == Int.wrap(format.word(bytes, at + 5)) >> 24
    and found.slope_y == Int.wrap(format.word(bytes, at + 10)) >> 24
}

pub inline fn plane_at(map: Records, at: Int) -> Plane {
  claim is_plane_at(map.bytes, at, result)

  // Each number is loaded as the top of a word, so that the shift extends its sign.
  record = map.at(at)
  Plane {
    base: Int.wrap(record.load_le64(0)) >> 2,
    slope_x: Int.wrap(record.load_le64(5)) >> 24,
    slope_y: Int.wrap(record.load_le64(10)) >> 24,
  }
}

pub type Row = Int where 0 <= it < 8
pub type HeightBits = Int where 0 <= it <= 32
pub type Shift = Int where 0 <= it < 32
pub type TiltBase = Int where -(1 << 39) <= it < 1 << 39

pub data Relief {
  base: TiltBase,
  slope_x: i32,
  slope_y: i32,
  bits: HeightBits,
  shift: Shift,
  top: Row,
}

pub const relief_header_size = 15

// Patches load two heights at once, from any bit of a byte, so 29 to 31 bits would be too many.
pub fn stored_bits(needed: Size) -> HeightBits {
  if needed > 28 { 32 } else { needed }
}

// A patch may read the heights of rays that aren't stored, and then ignores them. So a map that has
// reliefs has this many more zeros on each side of its tree.
pub const relief_padding = 11 * 32

// Whether a height is one that the relief can store.
pub spec fn Relief.can_hold(self, height: Int) -> Bool {
  (@bits <= 28 or @bits == 32) and 0 <= height < 1 << @bits and height << @shift < 1 << 32
}

pub spec fn Relief.depth_at(self, bit: Int, height: Int) -> Int {
  opaque
  @base + @slope_x * (bit % 8) + @slope_y * (bit / 8) + (height << @shift)
}

// Whether a relief that starts at `at` gives a ray some depth, in any map that has those bytes.
pub spec fn gives_depth(written: [u8], at: Int, bit: Int, depth: Int) -> Bool {
  opaque
  every bytes: List<u8> {
    every offset: Size {
      if appears_at(bytes, written, offset) and offset + written.size + 8 <= bytes.size {
        format.relief_depth(bytes, offset + at, bit % 8, bit / 8) == depth
      }
    }
  }
}

spec fn Relief.has_header_at(self, bytes: [u8], at: Int) -> Bool {
  holds(bytes, 8 * at, 40, u64.wrap(@base))
    and holds(bytes, 8 * (at + 5), 32, u64.wrap(@slope_x))
    and holds(bytes, 8 * (at + 9), 32, u64.wrap(@slope_y))
    and holds(bytes, 8 * (at + 13), 16, u64(@bits + 256 * (32 * @top + @shift)))
}

// Where a ray's height is, counted in bits.
spec fn Relief.place(self, at: Int, bit: Int) -> Int {
  opaque
  8 * (at + relief_header_size) + (bit - 8 * @top) * @bits
}

inline fn Relief.write_header(self, edit bytes: [u8], at: Int) {
  claim @has_header_at(bytes, at)

  store(edit bytes, at, u64.wrap(@base))
  store(edit bytes, at + 5, u64.wrap(@slope_x))
  store(edit bytes, at + 9, u64.wrap(@slope_y))
  store(edit bytes, at + 13, u64(@bits + 256 * (32 * @top + @shift)))
}

// The end of the heights so far, with the bits that they have in its byte.
data Pen { at: Size, count: Int where 0 <= it < 8, waiting: u64 }

spec fn Pen.place(self) -> Int { 8 * @at + @count }

spec fn Pen.is_on(self, bytes: [u8]) -> Bool {
  @waiting >> @count == 0 and every place in 8 * @at..@place() {
    bit_at(bytes, place) == bit_of(@waiting, place - 8 * @at)
  }
}

inline fn Pen.write_pair(edit self, edit bytes: [u8], first: u32, second: u32, bits: HeightBits) {
  spec start = (old self).place()
  proved require @is_on(bytes) and max(first, second) < 1 << bits and @count + 2 * bits <= 64
  claim @is_on(bytes) and @place() == start + 2 * bits
  claim holds(bytes, start, bits, first) and holds(bytes, start + bits, bits, second)
  claim every place in 0..start { bit_at(bytes, place) == bit_at(old bytes, place) }

  word = joined(joined(@waiting, @count, first, bits), @count + bits, second, bits)
  count = @count + 2 * bits
  store(edit bytes, @at, word)
  self = Pen { at: @at + (count >> 3), count: count & 7, waiting: last_byte(word, count) }
}

inline fn joined(low: u64, low_bits: Size, high: u32, high_bits: HeightBits) -> u64 {
  proved require low_bits < 64
    and low >> low_bits == 0
    and high < 1 << high_bits
    and low_bits + high_bits <= 64
  claim low_bits + high_bits == 64 or result >> (low_bits + high_bits) == 0
  claim every bit in 0..64 {
    bit_of(result, bit)
      == if bit < low_bits { bit_of(low, bit) } else { bit_of(high, bit - low_bits) }
  }

  low | (u64(high) << low_bits)
}

// Returns the bits of a word that come after the whole bytes among some number of them.
inline fn last_byte(word: u64, count: Size) -> u64 {
  proved require count == 64 or (count < 64 and word >> count == 0)
  claim result >> (count & 7) == 0
  claim every bit in 0..count & 7 { bit_of(result, bit) == bit_of(word, 8 * (count >> 3) + bit) }

  if count == 64 { 0 } else { word >> (count & ~7) }
}

// Writes the heights of the rows from `top` to `bottom`.
pub fn Relief.write(self, heights: [u32; 64], bottom: Row, edit out: List<u8>) {
  proved require @top <= bottom and every height in heights { @can_hold(height) }
  claim (old out).is_prefix_of(out)
  claim every bit in 8 * @top..8 * bottom + 8 {
    gives_depth(out, (old out).size, bit, @depth_at(bit, heights[bit]))
  }

  start = out.size
  out.grow_by(relief_header_size + (bottom + 1 - @top) * @bits + 8, 0)
  size = @fill(heights, bottom, edit out[start..])
  out.truncate(start + size)
}

// Returns the relief's size. The record needs eight bytes more.
inline fn Relief.fill(self, heights: [u32; 64], bottom: Row, edit record: [u8]) -> Size {
  proved require @top <= bottom and every height in heights { @can_hold(height) }
  claim result <= record.size and every bit in 8 * @top..8 * bottom + 8 {
    gives_depth(record[..result], 0, bit, @depth_at(bit, heights[bit]))
  }

  @write_header(edit record, 0)
  var pen = Pen { at: relief_header_size, count: 0, waiting: 0 }
  for pair in 4 * @top..4 * bottom + 4 {
    invariant @has_header_at(record, 0) and pen.is_on(record) and pen.place() == @place(0, 2 * pair)
    invariant pen.at >= relief_header_size and (@bits <= 28 or pen.count == 0)
    invariant every bit in 8 * @top..2 * pair {
      holds(record, @place(0, bit), @bits, heights[bit]) and @place(0, bit) + @bits <= pen.place()
    }

    pen.write_pair(edit record, heights[2 * pair], heights[2 * pair + 1], @bits)
  }

  prove pen.count == 0
  written = record[..pen.at]
  prove every place in 0..pen.place() { bit_at(written, place) == bit_at(record, place) }
  prove every bit in 8 * @top..8 * bottom + 8 {
    gives_depth(written, 0, bit, @depth_at(bit, heights[bit]))
  } by {
    relief_is_read(self, written, 0, bit, heights[bit])
  }

  written.size
}

pub spec fn Relief.is_at(self, bytes: [u8], at: Int) -> Bool {
  @base == Int.wrap(format.word(bytes, at) <<% 24) >> 24
    and @slope_x == i32.wrap(format.word(bytes, at + 5))
    and @slope_y == i32.wrap(format.word(bytes, at + 9))
    and @bits == format.byte(bytes, at + 13)
    and @shift == format.byte(bytes, at + 14) & 31
    and @top == format.byte(bytes, at + 14) >> 5
}

pub inline fn Relief.at(map: Records, at: Int) -> Relief {
  claim result.is_at(map.bytes, at)

  record = map.at(at)
  Relief {
    base: Int.wrap(record.load_le64(0) <<% 24) >> 24,
    slope_x: i32.wrap(record.load_le32(5)),
    slope_y: i32.wrap(record.load_le32(9)),
    bits: record[13],
    shift: record[14] & 31,
    top: record[14] >> 5,
  }
}

pub spec fn Relief.height_at(self, bytes: [u8], at: Int, column: Int, row: Int) -> u64 {
  opaque
  format.bits_at(bytes, 8 * (at + relief_header_size) + (8 * (row - @top) + column) * @bits, @bits)
}

// Where a row's heights are, or would be, for the relief that starts at `at`.
pub inline fn Relief.row_start(self, at: Int, row: Int) -> Int {
  require -4 <= row <= 12

  at + relief_header_size + (row - @top) * @bits
}

// The bits that a height has once it's shifted. A rise is a u32, so it has none above those.
pub inline fn Relief.rise_mask(self) -> u32 { u32.wrap(((u64(1) << @bits) - 1) << @shift) }

pub spec fn Relief.rise_of(self, height: u64) -> u32 {
  opaque
  u32.wrap(height <<% @shift)
}

// Returns what the height in a word's lowest bits adds to the tilt.
pub inline fn Relief.rise(self, word: u64) -> u32 {
  claim result == @rise_of(format.low_bits(word, @bits))

  u32((word <<% @shift) & @rise_mask())
}

// Whether a relief starts at `at`, and all that a lookup may read of it is in the bytes.
pub fn is_relief_at(map: Records, at: Int) -> Bool {
  claim result == format.has_relief(map.bytes, at)
  claim never panics

  if not map.has(at) or stored_bits(map.at(at)[13]) != map.at(at)[13] { return false }
  relief = Relief.at(map, at)
  map.has(relief.row_start(at, -4)) and map.has(relief.row_start(at, 12))
}

// Returns the depth that the relief which starts at `at` gives a ray of its cell.
pub inline fn relief_depth(map: Records, at: Int, column: Row, row: Row) -> Int {
  proved require format.has_relief(map.bytes, at)
  claim result == format.relief_depth(map.bytes, at, column, row)
  claim never panics

  map.bytes.prefetch(at + 64)
  relief = Relief.at(map, at)
  first = column * relief.bits
  heights = map.at(relief.row_start(at, row) + (first >> 3)).load_le64(0) >> (first & 7)
  relief.base + relief.slope_x * column + relief.slope_y * row + relief.rise(heights)
}
