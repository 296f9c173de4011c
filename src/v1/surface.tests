import ../../tests/plain/surfaces { Surface, relief }
import ../plane { Sample, max_side, unit }

fn written(surface: Surface) -> List<u8> {
  var bytes = List<u8>()
  surface.write(edit bytes)
  expect bytes.size == surface.size()
  bytes.grow_by(numbers.padding, 0)
  bytes
}

// The rays are those of the map's last cell, where a plane's levels are largest.
fn ray(bit: Bit, nearest: Int, farthest: Int) -> Sample {
  (x, y) = (max_side - 8 + bit % 8, max_side - 8 + bit / 8)
  Sample { x, y, low: nearest * unit, high: farthest * unit + unit - 1 }
}

// Returns the bits that the relief takes for each ray.
fn expect_relief_fits(samples: [Sample]) -> u8 {
  surface = relief(samples)
  bytes = written(surface)
  for sample in samples {
    expect sample.low <= depth_at(bytes, 0, sample.x, sample.y) * unit <= sample.high
  }

  surface.bits
}

test "a plane is read back as it was written" (plane: Plane) {
  bytes = written(Surface { plane })
  expect plane_at(bytes, 0) == plane and not is_relief(bytes, 0)
}

test "a relief fits any rays" (first: u32, others: List<(Bit, u32, u32)>) {
  var rays = Map.of_pairs([(0, ray(0, first, first))])
  for (bit, a, b) in others { rays[bit] = ray(bit, min(a, b), max(a, b)) }
  _ = expect_relief_fits(rays.values())
}

test "a relief can span every depth" {
  depths = List.filled_by(64, bit => if bit % 3 == 0 { 0 } else { (1 << 32) - 1 - bit % 2 })
  expect expect_relief_fits(List.filled_by(64, bit => ray(bit, depths[bit], depths[bit]))) == 32
}

test "a relief pays for neither a slope nor more detail than the slack needs" {
  depths = List.filled_by(64, bit => 1_000_000 * (bit % 8) + bit * bit * 37 % 200)
  expect expect_relief_fits(List.filled_by(64, bit => ray(bit, depths[bit], depths[bit]))) <= 9
  expect expect_relief_fits(List.filled_by(64, bit => ray(bit, depths[bit], depths[bit] + 63))) <= 3
}
