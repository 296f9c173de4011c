// Testing neighbors together, in maps of both formats.

import shadowpack { Patch, open, pack }
import ./maps {
  SmallSide, Version, expect_patches_agree_in, one_by_one, pack_as, sample_map, solid,
}
import ./scenes { random_scene }

test "a patch has a bit for each point" {
  bytes = pack(16, 16, (x, y) => if x >= 8 and y >= 8 { solid(100, 0) } else { none })
  map = open(bytes)
  expect map.shadows(Patch { x: 7, y: 7, width: 3, height: 2, depth: 101 }) == 0b110 << 8
  expect map.shadows(Patch { x: 8, y: 8, width: 4, height: 1, depth: 99, slope_x: 1 }) == 0b1100
  expect map.shadows(Patch { x: 8, y: 8, width: 8, height: 8, depth: 101 }) == u64.max_value()
  for far in [Int.min_value(), -8, 16, Int.max_value()] {
    expect map.shadows(Patch { x: far, y: 8, width: 8, height: 8, depth: 101 }) == 0
    expect map.shadows(Patch { x: 8, y: far, width: 8, height: 8, depth: 101 }) == 0
  }
}

fn expect_patches_agree(version: Version, seed: Int, width: Int, height: Int) {
  scene = random_scene(seed, width, height)
  expect_patches_agree_in(pack_as(version, width, height, (x, y) => scene.cast(x, y)), seed)
}

test "patches agree with single tests" (seed: u32, width: SmallSide, height: SmallSide) {
  expect_patches_agree(each(Version.all), seed, width, height)
}

test "patches agree with single tests where the tree goes deeper than its shortcuts" {
  (width, height) = each((9000, 12), (12, 9000))
  expect_patches_agree(each(Version.all), each(0..4), width, height)
}

test "patches agree with single tests at every place, and at the ends of their depths" {
  bytes = sample_map(each(Version.all))
  map = open(bytes)
  (depth, slope) = each((500, 0), (20, 40), (1 << 35, 1 << 35), (-(1 << 35), -(1 << 35)))
  for y in -8..17 {
    for x in -8..137 {
      patch = Patch { x, y, width: 8, height: 8, depth, slope_x: slope, slope_y: slope }
      expect map.shadows(patch) == one_by_one(map, patch)
    }
  }
}
