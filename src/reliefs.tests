import ./grid { Area, all_rays, for_each_bit }
import ./hits { Hit }
import ./plane { Slope }
import ./records { Records, record_size }

// Returns the bits that the relief takes for each ray.
fn expect_fits(set: u64, trend: Plane, cast: fn(Int) -> (Int, Int)) -> Int {
  var loaded = Rays.new(), bytes = List.filled(surface.relief_padding, u8(0xff))
  loaded.load(Area { x: 0, y: 0, width: 8, height: 8 }, (x, y) => {
    (nearest, farthest) = cast(8 * y + x)
    Hit { enter: u32(nearest), leave: u32(if farthest > nearest { farthest + 1 } else { nearest }) }
  })

  fitted = fit(loaded, Square { x: 0, y: 0, side: 8 }, set, trend)
  fitted.write(edit bytes)
  expect bytes.size == surface.relief_padding + fitted.size()
  bytes.grow_by(surface.relief_padding + record_size, 0xff)
  map = Records.of(bytes) else panic("the bytes are padded")
  expect surface.is_relief_at(map, surface.relief_padding)
  for_each_bit(set, ray => {
    expect cast(ray).0
      <= surface.relief_depth(map, surface.relief_padding, ray % 8, ray / 8)
      <= cast(ray).1
  })

  fitted.relief.bits
}

test "a relief fits any rays, whatever its trend" (
  first: Bit,
  others: List<(Bit, u32, u32)>,
  slopes: (Slope, Slope),
) {
  var set = u64(1) << first, depths = [(0, 0); 64]
  for (bit, a, b) in others {
    set |= u64(1) << bit
    depths[bit] = (min(a, b), max(Int(min(a, b)), Int(max(a, b)) - 1))
  }

  _ = expect_fits(set, Plane { base: 0, slope_x: slopes.0, slope_y: slopes.1 }, ray => depths[ray])
}

test "a relief can span every depth" {
  depths = List.filled_by(64, bit => if bit % 3 == 0 { 0 } else { (1 << 32) - 1 - bit % 2 })
  expect expect_fits(
    all_rays,
    Plane { base: 0, slope_x: 9 * unit },
    ray => (depths[ray], depths[ray]),
  ) == 32
}

test "a relief pays for neither a slope nor more detail than the slack needs" {
  depths = List.filled_by(64, bit => 1_000_000 * (bit % 8) + bit * bit * 37 % 200)
  trend = Plane { base: 0, slope_x: 1_000_000 * unit }
  expect expect_fits(all_rays, trend, ray => (depths[ray], depths[ray])) == 8
  expect expect_fits(all_rays, trend, ray => (depths[ray], depths[ray] + 63)) == 2
}
