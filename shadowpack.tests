// Packing, opening and single tests, and how packing fails. The other topics have files in tests/.

import random
import ./tests/maps { SmallSide, expect_faithful, expect_round_trip, solid }
import ./tests/plain/packing as plain
import ./tests/scenes { random_scene }
import ./tests/scramble { scramble }

test "depths stay in their intervals, and the same surfaces are lit" (
  seed: u32,
  width: SmallSide,
  height: SmallSide,
) {
  scene = random_scene(seed, width, height)
  _ = expect_round_trip(width, height, (x, y) => scene.cast(x, y))
}

// Only a point that's strictly inside its ray's object may get different answers.
test "the plain packer's maps still open, and cast the same shadows" (
  seed: u32,
  width: SmallSide,
  height: SmallSide,
) {
  scene = random_scene(seed, width, height)
  (old_bytes, bytes) = (
    plain.pack(width, height, (x, y) => scene.cast(x, y)),
    pack(width, height, (x, y) => scene.cast(x, y)),
  )
  expect_faithful(old_bytes, width, height, (x, y) => scene.cast(x, y))
  (old_map, map) = (open(old_bytes), open(bytes))
  for y in -1..=height {
    for x in -1..=width {
      hit = scene.cast(x, y) else solid(0, 0)
      for depth in [Int(hit.enter) - 1, Int(hit.enter), Int(hit.leave), Int(hit.leave) + 1] {
        expect map.is_shadowed(x, y, depth) == old_map.is_shadowed(x, y, depth)
      }
    }
  }
}

test "maps that end at, before and after the edges of cells, bricks and tiles" {
  (width, height) =
    each((1, 1), (8, 9), (63, 64), (65, 7), (256, 3), (257, 258), (2, 4400), (4400, 9))
  scene = random_scene(width + height, width, height)
  _ = expect_round_trip(width, height, (x, y) => scene.cast(x, y))
}

test "every 2 by 2 map of extreme rays" {
  top = u32.max_value()
  kinds: List<Hit?> = [
    none,
    solid(0, 0),
    solid(0, 1),
    solid(0, top),
    solid(top - 1, 1),
    solid(top, 0),
  ]
  for number in 0..kinds.size.pow(4) {
    _ = expect_round_trip(2, 2, (x, y) => kinds[number / kinds.size.pow(x + 2 * y) % kinds.size])
  }
}

// These give a brick hundreds of parts, and some cells more leaves than they can have shares.
test "leaves that are far smaller than a cell" {
  (across, down, bend) = each((3, 2, 0), (5, 4, 0), (4, 4, 7), (8, 3, 1))
  _ = expect_round_trip(128, 64, (x, y) => {
    leaf = scramble((x + y / 3) / across, y / down)
    if leaf % 5 == 0 { none } else { solid(4000 * leaf + x * (leaf % 9) + bend * x * y, 0) }
  })
}

test "noise with no slack takes little more than its four bytes a ray" {
  var rng = random.new(1)
  hits: List<Hit?> = List.filled_by(128 * 128, _ => if rng.chance(0.1) {
    none
  } else {
    solid(rng.below(1 << 32), 0)
  })

  // Each cell has a relief of 271 bytes, a mask of 8, and 9 bytes of its brick.
  expect expect_round_trip(128, 128, (x, y) => hits[y * 128 + x]) <= 16 * 16 * 292
}

test "off the map, everything is lit" {
  bytes = pack(10, 20, (_, _) => solid(5, 0))
  map = open(bytes)
  (x, y) = each((-1, 0), (0, -1), (10, 0), (0, 20), (Int.min_value(), Int.max_value()))
  expect map.depth(x, y) is none and not map.is_shadowed(x, y, 6)
  expect map.is_shadowed(9, 19, 6) and not map.is_shadowed(9, 19, Int.min_value())
}

test "a ray that leaves before it enters is refused" {
  expect pack(300, 9, (x, y) => Hit {
    enter: 7,
    leave: if x == 290 and y == 4 { 6 } else { 7 },
  }) fails BackwardRay { x: 290, y: 4 }
}

test "of several backward rays, the one that's reported is in the first tile that has any" {
  (width, height, backward, first) = each(
    (600, 300, [(300, 0), (10, 200), (5, 260)], "(10, 200)"),
    (2048, 2304, [(2047, 0), (1030, 255), (0, 256)], "(1030, 255)"),
  )

  _ = pack(width, height, (x, y) => {
    Hit { enter: 7, leave: if backward.has((x, y)) { 6 } else { 7 } }
  }) catch failure {
    expect "{failure}" == "the ray at {first} leaves its object before it enters it"
    return
  }

  panic("packing should have failed")
}

type Unreadable {}

test "the caller's own failure is passed on" {
  expect pack(9, 9, (x, _) => if x == 8 { fail Unreadable {} } else { none }) fails Unreadable {}
  expect pack_tiles(9, 9, (_, edit _) => { fail Unreadable {} }) fails Unreadable {}
}
