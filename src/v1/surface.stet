// A surface gives a depth to each ray that uses it. Nearly all are planes. For a cell that's too
// thin and rough for planes, a relief adds a small height to a plane for each of its rays.
//
//   8 bytes   the plane's base
//   5 bytes   its slope in x
//   5 bytes   its slope in y
//   1 byte    the bits in a height, from 1 to 32, or 0 for a plane, which ends here
//   1 byte    the shift: a height of 1 adds 2^shift to the depth
//   the rest  64 heights, lowest bit first

import ../format as second { word }
import ./format
import ../grid { Bit, ray_bit }
import ../numbers
import ../plane { Base, Coordinate, Plane, fraction_bits }

pub const plane_size = 19
pub const max_bits = 32
const max_rise_bits = 40

pub fn record_size(bits: u8) -> Int {
  if bits == 0 { plane_size } else { plane_size + 1 + 8 * Int(bits) }
}

// Whether a whole surface starts at `at`, with numbers that a lookup can add up.
pub fn is_valid_at(bytes: [u8], at: Int) -> Bool {
  proved require at >= 0
  claim result == format.has_surface(bytes, at)
  claim never panics

  end = bytes.size - numbers.padding
  if at > end - plane_size or Base.of(Int.wrap(bytes.load_le64(at))) is none { return false }
  bits = bytes[at + plane_size - 1]
  if bits > max_bits or at > end - record_size(bits) { return false }
  bits == 0 or bytes[at + plane_size] <= max_rise_bits - bits
}

pub inline fn plane_at(bytes: [u8], at: Int) -> Plane {
  claim result.base == Int.wrap(word(bytes, at))
  claim result.slope_x == Int.wrap(word(bytes, at + 5)) >> 24
  claim result.slope_y == Int.wrap(word(bytes, at + 10)) >> 24

  // Each slope is loaded as the top five bytes of a word, so that the shift extends its sign.
  record = bytes[at..at + plane_size]
  Plane {
    base: Int.wrap(record.load_le64(0)),
    slope_x: Int.wrap(record.load_le64(5)) >> 24,
    slope_y: Int.wrap(record.load_le64(10)) >> 24,
  }
}

pub inline fn is_relief(bytes: [u8], at: Int) -> Bool { bytes[at + plane_size - 1] != 0 }

// Returns the depth that the surface which starts at `at` gives a ray.
pub inline fn depth_at(bytes: [u8], at: Int, x: Coordinate, y: Coordinate) -> Int {
  proved require format.has_surface(bytes, at)
  claim result == format.surface_depth(bytes, at, x, y)
  claim never panics

  depth = plane_at(bytes, at).level(x, y) >> fraction_bits
  if is_relief(bytes, at) { depth + rise_at(bytes, at, ray_bit(x, y)) } else { depth }
}

fn rise_at(bytes: [u8], at: Int, ray: Bit) -> Int {
  proved require format.has_surface(bytes, at) and second.byte(bytes, at + plane_size - 1) != 0
  claim result == format.rise(bytes, at, ray) and 0 <= result < 1 << max_rise_bits
  claim never panics

  bits = Int(bytes[at + plane_size - 1])
  heights = bytes.load_le64(at + plane_size + 1 + ray * bits / 8)
  height = (heights >> (ray * bits % 8)) & ((u64(1) << bits) - 1)
  Int(height) << Int(bytes[at + plane_size])
}
