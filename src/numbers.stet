// Little-endian numbers that take only as many bytes as they need.

import ./format
import ./records { Records }

pub type Width = Int where 1 <= it <= 8

// `load` always reads eight bytes, so this many have to follow the last number.
pub const padding = 7

pub fn width_for(largest: Int) -> Width {
  claim if largest < 1 << 56 { result < 8 }

  max(1, u64(largest).bit_width().ceil_div(8))
}

// Appends a number's lowest bytes, in two's complement.
pub fn put(edit out: List<u8>, number: Int, width: Width) {
  out.put_le64(u64.wrap(number))
  out.truncate(out.size - 8 + width)
}

pub inline fn load(bytes: [u8], at: Int, width: Width) -> Size {
  require width < 8
  proved require 0 <= at <= bytes.size - 8
  claim never panics
  claim result == format.number(bytes, at, width) and result < 1 << (8 * width)

  Int(bytes.load_le64(at) & ((u64(1) << (8 * width)) - 1))
}

// A width, with the mask for it worked out once.
pub type Packing { pub readonly width: Width, mask: u64 }
  claim @mask == format.low_bits(u64.max_value(), 8 * @width)

pub fn Packing.of(width: Width) -> Packing {
  Packing { width, mask: u64.max_value() >> (64 - 8 * width) }
}

pub inline fn Packing.load(self, map: Records, at: Int) -> u64 {
  claim result == format.number(map.bytes, at, @width)
  claim if @width <= 6 { result < 1 << 48 }

  map.at(at).load_le64(0) & @mask
}
