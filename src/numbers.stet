// Little-endian numbers that take only as many bytes as they need.

import ./format
import ./records { Records }

pub type Width = Int where 1 <= it <= 8

// `load` always reads eight bytes, so this many have to follow the last number.
pub const padding = 7

pub fn width_for(largest: Int) -> Width {
  claim if largest < 1 << 56 { result < 8 }

  max(1, u64(largest).bit_width().ceil_div(8))
}

// Whether a map has the bytes that were written from some place on, and a word more.
pub spec fn agree_from(start: Int, written: [u8], map: [u8]) -> Bool {
  written.size + 8 <= map.size
    and every at in max(start, 0)..written.size { map[at] == written[at] }
}

// Appends a number's lowest bytes, in two's complement.
pub fn put(edit out: List<u8>, number: Int, width: Width) {
  spec start = (old out).size
  claim (old out).is_prefix_of(out) and out.size == start + width
  claim every map: List<u8> {
    if agree_from(start, out, map) {
      format.number(map, start, width) == format.low_bits(u64.wrap(number), 8 * width)
    }
  }

  out.put_le64(u64.wrap(number))
  out.truncate(out.size - 8 + width)
  prove every map: List<u8> {
    if agree_from(start, out, map) {
      format.number(map, start, width) == format.low_bits(u64.wrap(number), 8 * width)
    }
  } by {
    bytes_make_number(map, start, width, u64.wrap(number))
  }
}

proof fn bytes_make_number(map: [u8], start: Int, width: Width, word: u64) {
  require 0 <= start <= map.size - 8,
    every k in 0..width { map[start + k] == u8.wrap(word >> (8 * k)) }
  claim format.number(map, start, width) == format.low_bits(word, 8 * width)
}

pub inline fn load(bytes: [u8], at: Int, width: Width) -> Size {
  require width < 8
  proved require 0 <= at <= bytes.size - 8
  claim never panics
  claim result == format.number(bytes, at, width) and result < 1 << (8 * width)

  Int(bytes.load_le64(at) & ((u64(1) << (8 * width)) - 1))
}

// A width, with the mask for it worked out once.
pub type Packing { pub readonly width: Width, mask: u64 }
  claim @mask == format.low_bits(u64.max_value(), 8 * @width)

pub fn Packing.of(width: Width) -> Packing {
  Packing { width, mask: u64.max_value() >> (64 - 8 * width) }
}

pub inline fn Packing.load(self, map: Records, at: Int) -> u64 {
  claim result == format.number(map.bytes, at, @width)
  claim if @width <= 6 { result < 1 << 48 }

  map.at(at).load_le64(0) & @mask
}
