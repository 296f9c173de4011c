import random

test "a plane is read back as it was written" (written: Plane) {
  var bytes = List<u8>()
  write_plane(written, edit bytes)
  expect bytes.size == plane_size
  bytes.grow_by(records.record_size, 0xff)
  expect plane_at(try Records.of(bytes), 0) == written
}

test "a relief of any width is read back as it was written" (
  base: TiltBase,
  slopes: (i32, i32),
  rows: (Row, Row),
  seed: u32,
) {
  var rng = random.new(seed)
  (top, bottom) = (min(rows.0, rows.1), max(rows.0, rows.1))
  for needed in 0..=32 {
    (bits, shift) = (stored_bits(needed), rng.below(min(33 - needed, 32)))
    relief = Relief { base, slope_x: slopes.0, slope_y: slopes.1, bits, shift, top }
    var heights = [u32(0); 64], bytes = List.filled(relief_padding, u8(0xff))
    for edit height in heights { height = u32(rng.below(1 << needed)) }
    relief.write(heights, bottom, edit bytes)
    expect bytes.size == relief_padding + relief_header_size + (bottom - top + 1) * bits
    bytes.grow_by(relief_padding + records.record_size, 0xff)
    map = try Records.of(bytes)

    expect is_relief_at(map, relief_padding)
    for ray in 8 * top..8 * bottom + 8 {
      tilt = base + slopes.0 * (ray % 8) + slopes.1 * (ray / 8)
      expect relief_depth(map, relief_padding, ray % 8, ray / 8)
        == tilt + (Int(heights[ray]) << shift)
    }
  }
}
