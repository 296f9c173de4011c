part of surface

proof fn plane_is_read(map: [u8], at: Int, written: Plane) {
  require 0 <= at <= map.size - plane_size - 8
  require format.number(map, at, 8) == u64.wrap(4 * written.base)
  require format.number(map, at + 8, 5) == format.low_bits(u64.wrap(written.slope_x), 40)
  require format.number(map, at + 13, 5) == format.low_bits(u64.wrap(written.slope_y), 40)
  claim is_plane_at(map, at, written)
}

pub proof fn depths_stay(before: [u8], after: [u8]) {
  require before.is_prefix_of(after)
  claim every at: Int {
    every bit in 0..64 {
      every depth: Int {
        if gives_depth(before, at, bit, depth) { gives_depth(after, at, bit, depth) }
      }
    }
  }
}

proof fn relief_is_read(relief: Relief, written: [u8], at: Int, bit: Int, height: u32) {
  require relief.has_header_at(written, at), 0 <= bit < 64, relief.can_hold(height)
  require holds(written, relief.place(at, bit), relief.bits, height)
  claim gives_depth(written, at, bit, relief.depth_at(bit, height))

  prove every bytes: List<u8> {
    every offset: Size {
      if appears_at(bytes, written, offset) and offset + written.size + 8 <= bytes.size {
        format.relief_depth(bytes, offset + at, bit % 8, bit / 8) == relief.depth_at(bit, height)
      }
    }
  } by {
    bit_fields.copies_hold(written, bytes, offset, 8 * at, 40, u64.wrap(relief.base))
    bit_fields.copies_hold(written, bytes, offset, 8 * (at + 5), 32, u64.wrap(relief.slope_x))
    bit_fields.copies_hold(written, bytes, offset, 8 * (at + 9), 32, u64.wrap(relief.slope_y))
    bit_fields.copies_hold(
      written,
      bytes,
      offset,
      8 * (at + 13),
      16,
      u64(relief.bits + 256 * (32 * relief.top + relief.shift)),
    )
    bit_fields.copies_hold(written, bytes, offset, relief.place(at, bit), relief.bits, height)
    header_is_read(relief, bytes, offset + at)
    bit_fields.held_bits_are_read(bytes, 8 * offset + relief.place(at, bit), relief.bits, height)
    prove relief.height_at(bytes, offset + at, bit % 8, bit / 8) == height
    prove relief.rise_of(height) == Int(height) << relief.shift
    relief_is_tilt_and_rise(bytes, offset + at, relief, bit % 8, bit / 8)
  }
}

proof fn header_is_read(relief: Relief, bytes: [u8], at: Int) {
  require relief.has_header_at(bytes, at), at + relief_header_size + 8 <= bytes.size
  claim relief.is_at(bytes, at)

  bit_fields.held_bytes_are_read(bytes, at, 5, u64.wrap(relief.base))
  bit_fields.held_bytes_are_read(bytes, at + 5, 4, u64.wrap(relief.slope_x))
  bit_fields.held_bytes_are_read(bytes, at + 9, 4, u64.wrap(relief.slope_y))
  bit_fields.held_bytes_are_read(
    bytes,
    at + 13,
    2,
    u64(relief.bits + 256 * (32 * relief.top + relief.shift)),
  )
}

pub proof fn relief_is_tilt_and_rise(bytes: [u8], at: Int, relief: Relief, column: Int, row: Int) {
  require relief.is_at(bytes, at)

  spec rise = relief.rise_of(relief.height_at(bytes, at, column, row))
  claim format.relief_depth(bytes, at, column, row)
    == relief.base + relief.slope_x * column + relief.slope_y * row + rise
  claim rise <= relief.rise_mask()
}
