// The room that particular meshes and specks take. mixes.tests has generated ones.

import random
import shadowpack { Hit, pack, pack_tiles }
import ./maps { expect_faithful, expect_patches_agree_in, expect_round_trip, solid }
import ./mixes { FewSurfaces }
import ./scramble { scramble }

table Mesh           | max_size: Int {
  diamonds           | 12_000
  grille             | 12_000
  checks             | 12_000
  against_the_sky    | 14_000
  before_a_screen    | 21_000
  receding           | 62_000
  specks             | 81_920
  two_kinds_of_speck | 163_840
}

// Where a ray would meet a wire, a screen and a floor.
fn layers(x: Int, y: Int) -> [Hit; 3] {
  [
    solid(1_000_000 + 300 * x + 70 * y, 5000),
    solid(400_000_000 - 800 * x + 20 * y, 5000),
    solid(900_000_000 + 50 * x - 9000 * y, 1_000_000),
  ]
}

fn Mesh.cast(self, x: Int, y: Int) -> Hit? {
  [wire, screen, floor] = layers(x, y)
  is_diamond = (x + y) % 6 == 0 or (x - y) % 6 == 0
  is_grille = x % 3 == 0 or y % 3 == 0
  hash = scramble(x, y)
  match self {
    :diamonds | :against_the_sky | :before_a_screen if is_diamond => wire
    :grille if is_grille => wire
    :checks if (x + y) % 2 == 0 => wire
    :against_the_sky if y < 100 + x / 2 => none
    :before_a_screen if is_grille => screen
    :receding if [x + y, x - y + 512].any(s => s * (s + 2000) % 16_000 < 4000) => wire
    :specks if hash % 2 == 0 => wire
    :two_kinds_of_speck if hash % 3 == 0 => wire
    :two_kinds_of_speck if hash % 3 == 1 => screen
    else => floor
  }
}

test "a fine mesh and what's behind it take little room" {
  mesh = each(Mesh.all)
  bytes = pack(512, 512, (x, y) => mesh.cast(x, y))
  expect bytes.size <= mesh.max_size
  expect_faithful(bytes, 512, 512, (x, y) => mesh.cast(x, y))
  expect_patches_agree_in(bytes, 1)
  expect bytes == pack_tiles(512, 512, (area, edit hits) => {
    for i, edit hit in hits {
      hit = mesh.cast(area.x + i % area.width, area.y + i / area.width)
    }
  })
}

test "a mesh that repeats is small, though its rough back reaches into the floor" {
  (mesh, roughness): (Mesh, Int) =
    each((:diamonds, 3), (:diamonds, 2), (:diamonds, 10), (:grille, 3), (:checks, 3))
  size = expect_round_trip(512, 512, (x, y) => {
    front = 1_000_000 + 300 * x + 70 * y
    is_wire = mesh.cast(x, y) == layers(x, y)[0]
    if not is_wire { return solid(front + 1_000_000, 1_000_000) }
    solid(front, 5000 + roughness * scramble(x, y))
  })

  expect size <= 16_384
}

test "a large mesh takes the same room with a rough back as with a smooth one" {
  roughness = each(0, 3)
  size = expect_round_trip(2048, 2048, (x, y) => {
    front = 1_000_000 + 300 * x + 70 * y
    if (x + y) % 6 != 0 and (x - y) % 6 != 0 { return solid(front + 1_000_000, 1_000_000) }
    solid(front, 5000 + roughness * scramble(x, y))
  })

  expect size == 103_650
}

// A plane through the middle of the ground misses a few of its thinnest rays in each brick.
test "specks before ground of very uneven thickness keep to their size" {
  size = expect_round_trip(257, 257, (x, y) => {
    hash = scramble(x, y, 11)
    if hash % 15 == 0 { return solid(100_000_000 + 300 * x + 70 * y, 1000) }
    solid(1_000_000_000 + 50 * x - 900 * y, 1000 + 1000 * hash)
  })

  expect F64(8 * size) / (257.0 * 257.0) <= 2.5
}

// That's 2.5 bits for each of 256 by 256 rays.
const max_specks_size = 20_480

fn speck_in_sky(x: Int, y: Int, k: Int) -> Hit? {
  n = scramble(x, y, k)
  if n % 6 != 0 { return none }
  solid(1_000_000_000 + 7000 * x - 3000 * y, 1000 + n / 6 % 6001)
}

test "specks against the sky keep to their size in each of 4,000 draws" {
  set_time_limit(120s)
  for k in 1..=4000 {
    expect pack(256, 256, (x, y) => speck_in_sky(x, y, k)).size <= max_specks_size
  }
}

test "the draws of specks that were once largest keep to their size, and keep their depths" {
  k = each(1923, 1965, 2371, 2839, 3467)
  expect expect_round_trip(256, 256, (x, y) => speck_in_sky(x, y, k)) <= max_specks_size
}

test "specks of a sloping, uneven surface against the sky take at most 2.5 bits a ray" {
  var rng = random.new(468)
  hits: List<Hit?> = List.filled_by(256 * 256, i => {
    if rng.below(6) != 0 { return none }
    solid(1_000_000_000 + 7000 * (i % 256) - 3000 * (i / 256), 1000 + rng.below(6001))
  })

  expect expect_round_trip(256, 256, (x, y) => hits[256 * y + x]) <= max_specks_size
}

// Any two neighboring columns are on one plane, but here that's too steep to be stored.
test "parallel surfaces are told apart in a strip that's two rays wide" {
  bytes = pack(2, 2048, (x, y) => {
    is_near = (y % 4 == 0) == (x == 0)
    solid(9 * y + if is_near { 5000 } else { 1 << 30 }, 1000)
  })

  // Each cell has eight bytes of its brick, and a relief would be over 100 more.
  expect bytes.size <= 2048 / 8 * 16
}

test "a mesh is parted from what's behind it, though one of them is too thin to be polled" {
  (wire_thickness, bend, max_size) = each((0, 0, 3000), (5000, 100, 110_000))
  size = expect_round_trip(256, 256, (x, y) => {
    if x % 3 == 0 or y % 3 == 0 {
      return solid(1_000_000 + (3001 * x + 707 * y) / 10, wire_thickness)
    }

    solid(900_000_000 + bend * (x * x + y * y), 5000 - wire_thickness)
  })

  expect size <= max_size
}

type MotifSide = Int where 1 <= it <= 6

// The repeating mixes in mixes.tests don't cover this. Most of those favor one surface, and none
// has a surface this near to the lamp.
test "an even mix that repeats takes at most 0.5 bits a ray for each layer after the first" (
  seed: u32,
  across: MotifSide,
  down: MotifSide,
  count: FewSurfaces,
) {
  var rng = random.new(seed)
  motif = List.filled_by(across * down, _ => rng.below(count))
  bytes = pack(256, 256, (x, y) => layers(x, y)[motif[y % down * across + x % across]])
  expect F64(8 * bytes.size) / (256.0 * 256.0) <= 0.5 * F64(count - 1)
}

// A line of rays enters both at the same depth, so those can't be told apart by their fronts.
test "a repeating pattern keeps to 0.5 bits a ray where two surfaces cross at many rays" (
  seed: u32,
) {
  var rng = random.new(seed)
  motif = List.filled_by(5 * 5, _ => rng.below(2))
  (across, down) = each((5, 4), (7, -5), (-5, 3))
  bytes = pack(258, 258, (x, y) => {
    gap = 200 * (across * (x - 128) + down * (y - 128))
    solid(1_000_000_000 + 300 * x + 70 * y + motif[y % 5 * 5 + x % 5] * gap, 1000)
  })

  expect F64(8 * bytes.size) / (258.0 * 258.0) <= 0.5
}
