// How few planes a map of flat things takes, within a tile and between tiles.

import random
import shadowpack { pack }
import ../src/brick
import ../src/opening
import ./maps { expect_round_trip, one_plane_size, sky_size, solid }
import ./scramble { scramble }

test "a rough wall that's many tiles wide is one plane" {
  size = expect_round_trip(1100, 300, (x, y) => solid(1000 + 30 * x + 7 * y + (x * y) % 90, 400))
  expect size == one_plane_size
}

test "a level wall is one plane, though its thickness varies widely from ray to ray" {
  set_time_limit(120s)
  for k in 1..=1000 {
    bytes = pack(256, 256, (x, y) => {
      solid(1_000_000, 1000 + (1_000_000_000 >> (scramble(x, y, k) % 32)))
    })

    expect bytes.size == one_plane_size
  }
}

test "a sheet with no thickness is one plane" {
  expect expect_round_trip(600, 300, (x, y) => solid(5000 + 30 * x - 7 * y, 0)) == one_plane_size
}

test "an empty map is only the sky" {
  expect expect_round_trip(600, 300, (_, _) => none) == sky_size
}

test "a floor that's seen through bars shares its plane between tiles, and so do the bars" {
  bytes = pack(1024, 40, (x, y) => solid(if x % 50 < 20 { 100 + y } else { 9000 + 5 * x }, 40))
  map = opening.open(bytes)
  var planes = Set<Int>()
  for x in 0..1024 {
    leaf = map.leaf(x, 0)
    for index in 0..=Int(try bytes[leaf.start()..leaf.start() + 64].map(cell => cell & 63).max()) {
      part = map.part(leaf, index)
      expect part.kind() != brick.relief_kind
      if part.kind() == brick.plane_kind { planes.add(part.start()) }
    }
  }

  expect planes.size == 2
}

// Each tile has a plane that's a little off the others, and the slack may or may not cover that.
test "tiles share a plane only where it fits them" (seed: u32) {
  var rng = random.new(seed)
  tiles = List.filled_by(6, _ => (rng.below(12), rng.below(3), rng.below(40), rng.chance(0.3)))
  _ = expect_round_trip(6 * 256, 9, (x, y) => {
    (offset, slope, thickness, has_hole) = tiles[x / 256]
    if has_hole and x % 256 == 3 * y { return none }
    solid(1000 + 3 * x + offset + slope * (y + x % 256 / 50), thickness - x * y % 3 + 2)
  })
}
