// Packing, opening and single tests, and how packing fails. The other topics have files in tests/.

import random
import ./tests/maps {
  SmallSide, expect_faithful, expect_patches_agree_in, expect_round_trip, solid,
}
import ./tests/mixes { Backing, Mix, Placing, Slab, Style, Weave, random_mix }
import ./tests/plain/packing as plain
import ./tests/scenes { random_scene }
import ./tests/scramble { scramble }

test "depths stay in their intervals, and the same surfaces are lit" (
  seed: u32,
  width: SmallSide,
  height: SmallSide,
) {
  scene = random_scene(seed, width, height)
  _ = expect_round_trip(width, height, (x, y) => scene.cast(x, y))
}

// Only a point that's strictly inside its ray's object may get different answers.
test "the plain packer's maps still open, and cast the same shadows" (
  seed: u32,
  width: SmallSide,
  height: SmallSide,
) {
  scene = random_scene(seed, width, height)
  (old_bytes, bytes) = (
    plain.pack(width, height, (x, y) => scene.cast(x, y)),
    pack(width, height, (x, y) => scene.cast(x, y)),
  )
  expect_faithful(old_bytes, width, height, (x, y) => scene.cast(x, y))
  (old_map, map) = (open(old_bytes), open(bytes))
  for y in -1..=height {
    for x in -1..=width {
      hit = scene.cast(x, y) else solid(0, 0)
      for depth in [Int(hit.enter) - 1, Int(hit.enter), Int(hit.leave), Int(hit.leave) + 1] {
        expect map.is_shadowed(x, y, depth) == old_map.is_shadowed(x, y, depth)
      }
    }
  }
}

test "maps that end at, before and after the edges of cells, bricks and tiles" {
  (width, height) =
    each((1, 1), (8, 9), (63, 64), (65, 7), (256, 3), (257, 258), (2, 4400), (4400, 9))
  scene = random_scene(width + height, width, height)
  _ = expect_round_trip(width, height, (x, y) => scene.cast(x, y))
}

test "every 2 by 2 map of extreme rays" {
  top = u32.max_value()
  kinds: List<Hit?> = [
    none,
    solid(0, 0),
    solid(0, 1),
    solid(0, top),
    solid(top - 1, 1),
    solid(top, 0),
  ]
  for number in 0..kinds.size.pow(4) {
    _ = expect_round_trip(2, 2, (x, y) => kinds[number / kinds.size.pow(x + 2 * y) % kinds.size])
  }
}

// These give a brick hundreds of parts, and some cells more leaves than they can have shares.
test "leaves that are far smaller than a cell" {
  (across, down, bend) = each((3, 2, 0), (5, 4, 0), (4, 4, 7), (8, 3, 1))
  _ = expect_round_trip(128, 64, (x, y) => {
    leaf = scramble((x + y / 3) / across, y / down)
    if leaf % 5 == 0 { none } else { solid(4000 * leaf + x * (leaf % 9) + bend * x * y, 0) }
  })
}

test "noise with no slack takes little more than its four bytes a ray" {
  var rng = random.new(1)
  hits: List<Hit?> = List.filled_by(128 * 128, _ => if rng.chance(0.1) {
    none
  } else {
    solid(rng.below(1 << 32), 0)
  })

  // Each cell has a relief of 271 bytes, a mask of 8, and 9 bytes of its brick.
  expect expect_round_trip(128, 128, (x, y) => hits[y * 128 + x]) <= 16 * 16 * 292
}

table Mesh           | max_size: Int {
  diamonds           | 12_000
  grille             | 12_000
  checks             | 12_000
  against_the_sky    | 14_000
  before_a_screen    | 21_000
  receding           | 62_000
  specks             | 81_920
  two_kinds_of_speck | 163_840
}

// Where a ray would meet a wire, a screen and a floor.
fn layers(x: Int, y: Int) -> [Hit; 3] {
  [
    solid(1_000_000 + 300 * x + 70 * y, 5000),
    solid(400_000_000 - 800 * x + 20 * y, 5000),
    solid(900_000_000 + 50 * x - 9000 * y, 1_000_000),
  ]
}

fn Mesh.cast(self, x: Int, y: Int) -> Hit? {
  [wire, screen, floor] = layers(x, y)
  is_diamond = (x + y) % 6 == 0 or (x - y) % 6 == 0
  is_grille = x % 3 == 0 or y % 3 == 0
  hash = scramble(x, y)
  match self {
    :diamonds | :against_the_sky | :before_a_screen if is_diamond => wire
    :grille if is_grille => wire
    :checks if (x + y) % 2 == 0 => wire
    :against_the_sky if y < 100 + x / 2 => none
    :before_a_screen if is_grille => screen
    :receding if [x + y, x - y + 512].any(s => s * (s + 2000) % 16_000 < 4000) => wire
    :specks if hash % 2 == 0 => wire
    :two_kinds_of_speck if hash % 3 == 0 => wire
    :two_kinds_of_speck if hash % 3 == 1 => screen
    else => floor
  }
}

test "a fine mesh and what's behind it take little room" {
  mesh = each(Mesh.all)
  bytes = pack(512, 512, (x, y) => mesh.cast(x, y))
  expect bytes.size <= mesh.max_size
  expect_faithful(bytes, 512, 512, (x, y) => mesh.cast(x, y))
  expect_patches_agree_in(bytes, 1)
  expect bytes == pack_tiles(512, 512, (area, edit hits) => {
    for i, edit hit in hits {
      hit = mesh.cast(area.x + i % area.width, area.y + i / area.width)
    }
  })
}

test "a mesh that repeats is small, though its rough back reaches into the floor" {
  (mesh, roughness): (Mesh, Int) =
    each((:diamonds, 3), (:diamonds, 2), (:diamonds, 10), (:grille, 3), (:checks, 3))
  size = expect_round_trip(512, 512, (x, y) => {
    front = 1_000_000 + 300 * x + 70 * y
    is_wire = mesh.cast(x, y) == layers(x, y)[0]
    if not is_wire { return solid(front + 1_000_000, 1_000_000) }
    solid(front, 5000 + roughness * scramble(x, y))
  })

  expect size <= 16_384
}

type FewSurfaces = Int where 2 <= it <= 3

// A little over a tile is the hardest size, since it leaves cells that are mostly off the map.
type MixSide = Int where 256 <= it <= 270

// The limit is in bits a ray, for each surface after the first.
fn expect_compact(mix: Mix, limit: F64 = 2.5) {
  bits = 8 * pack(mix.width, mix.height, (x, y) => mix.cast(x, y)).size
  expect F64(bits) / F64(mix.width * mix.height) <= limit * F64(mix.surfaces.size - 1)
}

test "flat surfaces take at most 2.5 bits a ray for each after the first, however they're mixed" (
  seed: u32,
  width: MixSide,
  height: MixSide,
  count: FewSurfaces,
  style: Style,
) {
  expect_compact(random_mix(seed, width, height, count, style))
}

test "surfaces that nearly touch don't get a plane for each cell that an edge crosses" {
  mix = random_mix(1, 256, 256, 2, Style { weave: :shards, placing: :close, backing: :even })
  front = Slab { depth: 16 << 30, slope_x: 333, slope_y: -77, thickness: 1000, extra: 0 }
  back = Slab { ..front, depth: front.depth + 16 * each(1000, 1050, 1100, 1200) }
  expect_compact(Mix { ..mix, surfaces: [front, back] })
}

// A plane through the middle of the ground misses a few of its thinnest rays in each brick.
test "specks before ground of very uneven thickness keep to their size" {
  size = expect_round_trip(257, 257, (x, y) => {
    hash = scramble(x, y, 11)
    if hash % 15 == 0 { return solid(100_000_000 + 300 * x + 70 * y, 1000) }
    solid(1_000_000_000 + 50 * x - 900 * y, 1000 + 1000 * hash)
  })

  expect F64(8 * size) / (257.0 * 257.0) <= 2.5
}

fn speck_in_sky(x: Int, y: Int, k: Int) -> Hit? {
  n = scramble(x, y, k)
  if n % 6 != 0 { return none }
  solid(1_000_000_000 + 7000 * x - 3000 * y, 1000 + n / 6 % 6001)
}

test "specks against the sky keep to their size in each of 4,000 draws" {
  set_time_limit(120s)
  for k in 1..=4000 {
    expect pack(256, 256, (x, y) => speck_in_sky(x, y, k)).size <= 20_480
  }
}

test "so do the draws that were worst, and they keep their depths" {
  k = each(1923, 1965, 2371, 2839, 3467)
  expect expect_round_trip(256, 256, (x, y) => speck_in_sky(x, y, k)) <= 20_480
}

test "so do the specks that a review found" {
  var rng = random.new(468)
  hits: List<Hit?> = List.filled_by(256 * 256, i => {
    if rng.below(6) != 0 { return none }
    solid(1_000_000_000 + 7000 * (i % 256) - 3000 * (i / 256), 1000 + rng.below(6001))
  })

  expect expect_round_trip(256, 256, (x, y) => hits[256 * y + x]) <= 20_480

  slab = Slab { depth: 16 << 30, slope_x: 118_023, slope_y: -47_205, thickness: 1000, extra: 3535 }
  expect_compact(Mix {
    width: 256,
    height: 256,
    surfaces: [none, slab],
    style: Style { weave: :rare_specks, placing: :crossing, backing: :ragged },
    period: 2,
    lean: 37,
    salt: 326_762,
  })
}

// A size that depends on the backs may be within the limit in all but one draw of a thousand.
test "specks take at most a hundredth more room for having thicker rays, however uneven" (
  seed: u32,
  count: FewSurfaces,
  backing: Backing,
) {
  weave: Weave = each(:specks, :rare_specks)
  drawn = random_mix(seed, 256, 256, count, Style { weave, placing: :anywhere, backing })
  mix = Mix { ..drawn, period: 2 }
  thinnest = pack(256, 256, (x, y) => mix.cast(x, y).map(hit => solid(hit.enter, 1000)))
  expect pack(256, 256, (x, y) => mix.cast(x, y)).size <= thinnest.size + thinnest.size / 100
}

// Any two neighboring columns are on one plane, but here that's too steep to be stored.
test "parallel surfaces are told apart in a strip that's two rays wide" {
  bytes = pack(2, 2048, (x, y) => {
    is_near = (y % 4 == 0) == (x == 0)
    solid(9 * y + if is_near { 5000 } else { 1 << 30 }, 1000)
  })

  // Each cell has eight bytes of its brick, and a relief would be over 100 more.
  expect bytes.size <= 2048 / 8 * 16
}

test "a mesh is parted from what's behind it, though one of them is too thin to be polled" {
  (wire_thickness, bend, max_size) = each((0, 0, 3000), (5000, 100, 110_000))
  size = expect_round_trip(256, 256, (x, y) => {
    if x % 3 == 0 or y % 3 == 0 {
      return solid(1_000_000 + (3001 * x + 707 * y) / 10, wire_thickness)
    }

    solid(900_000_000 + bend * (x * x + y * y), 5000 - wire_thickness)
  })

  expect size <= max_size
}

type MotifSide = Int where 1 <= it <= 6

test "a pattern that repeats every few rays takes a fifth of that" (
  seed: u32,
  across: MotifSide,
  down: MotifSide,
  count: FewSurfaces,
) {
  var rng = random.new(seed)
  motif = List.filled_by(across * down, _ => rng.below(count))
  bytes = pack(256, 256, (x, y) => layers(x, y)[motif[y % down * across + x % across]])
  expect F64(8 * bytes.size) / (256.0 * 256.0) <= 0.5 * F64(count - 1)
}

test "it takes a fifth wherever the surfaces are, and whatever their backs are like" (
  seed: u32,
  width: MixSide,
  height: MixSide,
  count: FewSurfaces,
  placing: Placing,
) {
  style = Style { weave: :motif, placing, backing: each(Backing.all) }
  expect_compact(random_mix(seed, width, height, count, style), limit: 0.5)
}

// A line of rays enters both at the same depth, so those can't be told apart by their fronts.
test "it takes a fifth where two surfaces cross at many of their rays" (seed: u32) {
  var rng = random.new(seed)
  motif = List.filled_by(5 * 5, _ => rng.below(2))
  (across, down) = each((5, 4), (7, -5), (-5, 3))
  bytes = pack(258, 258, (x, y) => {
    gap = 200 * (across * (x - 128) + down * (y - 128))
    solid(1_000_000_000 + 300 * x + 70 * y + motif[y % 5 * 5 + x % 5] * gap, 1000)
  })

  expect F64(8 * bytes.size) / (258.0 * 258.0) <= 0.5
}

type ManySurfaces = Int where 1 <= it <= 10

test "any number of mixed surfaces keep their depths, and patches agree" (
  seed: u32,
  width: SmallSide,
  height: SmallSide,
  count: ManySurfaces,
  style: Style,
) {
  mix = random_mix(seed, width, height, count, style)
  bytes = pack(width, height, (x, y) => mix.cast(x, y))
  expect_faithful(bytes, width, height, (x, y) => mix.cast(x, y))
  expect_patches_agree_in(bytes, seed)
}

test "off the map, everything is lit" {
  bytes = pack(10, 20, (_, _) => solid(5, 0))
  map = open(bytes)
  (x, y) = each((-1, 0), (0, -1), (10, 0), (0, 20), (Int.min_value(), Int.max_value()))
  expect map.depth(x, y) is none and not map.is_shadowed(x, y, 6)
  expect map.is_shadowed(9, 19, 6) and not map.is_shadowed(9, 19, Int.min_value())
}

test "a ray that leaves before it enters is refused" {
  expect pack(300, 9, (x, y) => Hit {
    enter: 7,
    leave: if x == 290 and y == 4 { 6 } else { 7 },
  }) fails BackwardRay { x: 290, y: 4 }
}

type Unreadable {}

test "the caller's own failure is passed on" {
  expect pack(9, 9, (x, _) => if x == 8 { fail Unreadable {} } else { none }) fails Unreadable {}
  expect pack_tiles(9, 9, (_, edit _) => { fail Unreadable {} }) fails Unreadable {}
}
