import random
import tasks
import ./src/brick
import ./tests/maps {
  SmallSide, Version, expect_faithful, expect_patches_agree_in, expect_round_trip, one_by_one,
  pack_as, sample_map, solid,
}
import ./tests/mixes { Backing, Mix, Placing, Slab, Style, Weave, random_mix }
import ./tests/plain/packing as plain
import ./tests/plain/writing as plain_writing
import ./tests/scenes { Scene, random_scene }
import ./tests/scramble { scramble }

fn packed(scene: Scene) -> List<u8> { pack(scene.width, scene.height, (x, y) => scene.cast(x, y)) }

test "depths stay in their intervals, and the same surfaces are lit" (
  seed: u32,
  width: SmallSide,
  height: SmallSide,
) {
  scene = random_scene(seed, width, height)
  _ = expect_round_trip(width, height, (x, y) => scene.cast(x, y))
}

// Only a point that's strictly inside its ray's object may get different answers.
test "the plain packer's maps still open, and cast the same shadows" (
  seed: u32,
  width: SmallSide,
  height: SmallSide,
) {
  scene = random_scene(seed, width, height)
  (old_bytes, bytes) = (plain.pack(width, height, (x, y) => scene.cast(x, y)), packed(scene))
  expect_faithful(old_bytes, width, height, (x, y) => scene.cast(x, y))
  (old_map, map) = (open(old_bytes), open(bytes))
  for y in -1..=height {
    for x in -1..=width {
      hit = scene.cast(x, y) else solid(0, 0)
      for depth in [Int(hit.enter) - 1, Int(hit.enter), Int(hit.leave), Int(hit.leave) + 1] {
        expect map.is_shadowed(x, y, depth) == old_map.is_shadowed(x, y, depth)
      }
    }
  }
}

test "maps that end at, before and after the edges of cells, bricks and tiles" {
  (width, height) =
    each((1, 1), (8, 9), (63, 64), (65, 7), (256, 3), (257, 258), (2, 4400), (4400, 9))
  scene = random_scene(width + height, width, height)
  _ = expect_round_trip(width, height, (x, y) => scene.cast(x, y))
}

test "every 2 by 2 map of extreme rays" {
  top = u32.max_value()
  kinds: List<Hit?> = [
    none,
    solid(0, 0),
    solid(0, 1),
    solid(0, top),
    solid(top - 1, 1),
    solid(top, 0),
  ]
  for number in 0..kinds.size.pow(4) {
    _ = expect_round_trip(2, 2, (x, y) => kinds[number / kinds.size.pow(x + 2 * y) % kinds.size])
  }
}

// These give a brick hundreds of parts, and some cells more leaves than they can have shares.
test "leaves that are far smaller than a cell" {
  (across, down, bend) = each((3, 2, 0), (5, 4, 0), (4, 4, 7), (8, 3, 1))
  _ = expect_round_trip(128, 64, (x, y) => {
    leaf = scramble((x + y / 3) / across, y / down)
    if leaf % 5 == 0 { none } else { solid(4000 * leaf + x * (leaf % 9) + bend * x * y, 0) }
  })
}

test "noise with no slack takes little more than its four bytes a ray" {
  var rng = random.new(1)
  hits: List<Hit?> = List.filled_by(128 * 128, _ => if rng.chance(0.1) {
    none
  } else {
    solid(rng.below(1 << 32), 0)
  })

  // Each cell has a relief of 271 bytes, a mask of 8, and 9 bytes of its brick.
  expect expect_round_trip(128, 128, (x, y) => hits[y * 128 + x]) <= 16 * 16 * 292
}

test "rays that come in tiles give the same bytes" {
  scene = random_scene(each(0..4), 530, 270)
  var areas = List<(Int, Int, Int, Int)>()
  bytes = pack_tiles(530, 270, (area, edit hits) => {
    areas.push((area.x, area.y, area.width, area.height))
    for i, edit hit in hits {
      if scene.cast(area.x + i % area.width, area.y + i / area.width) is some(found) { hit = found }
    }
  })

  expect bytes == packed(scene)
  expect areas[1..4] == [(256, 0, 256, 256), (512, 0, 18, 256), (0, 256, 256, 14)]
  expect areas.size == 6
}

test "tiles are asked for in order over several turns, and start as none each time" {
  var next = 0
  bytes = pack_tiles(256 * 20 - 3, 260, (area, edit hits) => {
    expect (area.x, area.y) == (next % 20 * 256, next / 20 * 256)
    expect hits.size == area.width * area.height and hits.all(hit => hit is none)
    if next % 3 > 0 { hits[area.width + 1] = solid(next, 0) }
    next += 1
  })

  map = open(bytes)
  expect next == 40
  for tile in 0..40 {
    depth = map.depth(tile % 20 * 256 + 1, tile / 20 * 256 + 1)
    expect depth == if tile % 3 > 0 { u32(tile) } else { none }
  }
}

// A header, the sky, one more plane and the padding.
const one_plane_size = 40 + 18 + 18 + 64

test "a rough wall that's many tiles wide is one plane" {
  size = expect_round_trip(1100, 300, (x, y) => solid(1000 + 30 * x + 7 * y + (x * y) % 90, 400))
  expect size == one_plane_size
}

test "a level wall is one plane, though its thickness varies widely from ray to ray" {
  set_time_limit(120s)
  for k in 1..=1000 {
    bytes = pack(256, 256, (x, y) => {
      solid(1_000_000, 1000 + (1_000_000_000 >> (scramble(x, y, k) % 32)))
    })

    expect bytes.size == one_plane_size
  }
}

test "a sheet with no thickness is one plane" {
  expect expect_round_trip(600, 300, (x, y) => solid(5000 + 30 * x - 7 * y, 0)) == one_plane_size
}

test "an empty map is only the sky" {
  expect expect_round_trip(600, 300, (_, _) => none) == one_plane_size - 18
}

test "a floor that's seen through bars shares its plane between tiles, and so do the bars" {
  bytes = pack(1024, 40, (x, y) => solid(if x % 50 < 20 { 100 + y } else { 9000 + 5 * x }, 40))
  map = opening.open(bytes)
  var planes = Set<Int>()
  for x in 0..1024 {
    leaf = map.leaf(x, 0)
    for index in 0..=Int(try bytes[leaf.start()..leaf.start() + 64].map(cell => cell & 63).max()) {
      part = map.part(leaf, index)
      expect part.kind() != brick.relief_kind
      if part.kind() == brick.plane_kind { planes.add(part.start()) }
    }
  }

  expect planes.size == 2
}

table Mesh           | max_size: Int {
  diamonds           | 12_000
  grille             | 12_000
  checks             | 12_000
  against_the_sky    | 14_000
  before_a_screen    | 21_000
  receding           | 62_000
  specks             | 81_920
  two_kinds_of_speck | 163_840
}

// Where a ray would meet a wire, a screen and a floor.
fn layers(x: Int, y: Int) -> [Hit; 3] {
  [
    solid(1_000_000 + 300 * x + 70 * y, 5000),
    solid(400_000_000 - 800 * x + 20 * y, 5000),
    solid(900_000_000 + 50 * x - 9000 * y, 1_000_000),
  ]
}

fn Mesh.cast(self, x: Int, y: Int) -> Hit? {
  [wire, screen, floor] = layers(x, y)
  is_diamond = (x + y) % 6 == 0 or (x - y) % 6 == 0
  is_grille = x % 3 == 0 or y % 3 == 0
  hash = scramble(x, y)
  match self {
    :diamonds | :against_the_sky | :before_a_screen if is_diamond => wire
    :grille if is_grille => wire
    :checks if (x + y) % 2 == 0 => wire
    :against_the_sky if y < 100 + x / 2 => none
    :before_a_screen if is_grille => screen
    :receding if [x + y, x - y + 512].any(s => s * (s + 2000) % 16_000 < 4000) => wire
    :specks if hash % 2 == 0 => wire
    :two_kinds_of_speck if hash % 3 == 0 => wire
    :two_kinds_of_speck if hash % 3 == 1 => screen
    else => floor
  }
}

test "a fine mesh and what's behind it take little room" {
  mesh = each(Mesh.all)
  bytes = pack(512, 512, (x, y) => mesh.cast(x, y))
  expect bytes.size <= mesh.max_size
  expect_faithful(bytes, 512, 512, (x, y) => mesh.cast(x, y))
  expect_patches_agree_in(bytes, 1)
  expect bytes == pack_tiles(512, 512, (area, edit hits) => {
    for i, edit hit in hits {
      hit = mesh.cast(area.x + i % area.width, area.y + i / area.width)
    }
  })
}

test "a mesh that repeats is small, though its rough back reaches into the floor" {
  (mesh, roughness): (Mesh, Int) =
    each((:diamonds, 3), (:diamonds, 2), (:diamonds, 10), (:grille, 3), (:checks, 3))
  size = expect_round_trip(512, 512, (x, y) => {
    front = 1_000_000 + 300 * x + 70 * y
    is_wire = mesh.cast(x, y) == layers(x, y)[0]
    if not is_wire { return solid(front + 1_000_000, 1_000_000) }
    solid(front, 5000 + roughness * scramble(x, y))
  })

  expect size <= 16_384
}

type FewSurfaces = Int where 2 <= it <= 3

// A little over a tile is the hardest size, since it leaves cells that are mostly off the map.
type MixSide = Int where 256 <= it <= 270

// The limit is in bits a ray, for each surface after the first.
fn expect_compact(mix: Mix, limit: F64 = 2.5) {
  bits = 8 * pack(mix.width, mix.height, (x, y) => mix.cast(x, y)).size
  expect F64(bits) / F64(mix.width * mix.height) <= limit * F64(mix.surfaces.size - 1)
}

test "flat surfaces take at most 2.5 bits a ray for each after the first, however they're mixed" (
  seed: u32,
  width: MixSide,
  height: MixSide,
  count: FewSurfaces,
  style: Style,
) {
  expect_compact(random_mix(seed, width, height, count, style))
}

test "surfaces that nearly touch don't get a plane for each cell that an edge crosses" {
  mix = random_mix(1, 256, 256, 2, Style { weave: :shards, placing: :close, backing: :even })
  front = Slab { depth: 16 << 30, slope_x: 333, slope_y: -77, thickness: 1000, extra: 0 }
  back = Slab { ..front, depth: front.depth + 16 * each(1000, 1050, 1100, 1200) }
  expect_compact(Mix { ..mix, surfaces: [front, back] })
}

// A plane through the middle of the ground misses a few of its thinnest rays in each brick.
test "specks before ground of very uneven thickness keep to their size" {
  size = expect_round_trip(257, 257, (x, y) => {
    hash = scramble(x, y, 11)
    if hash % 15 == 0 { return solid(100_000_000 + 300 * x + 70 * y, 1000) }
    solid(1_000_000_000 + 50 * x - 900 * y, 1000 + 1000 * hash)
  })

  expect F64(8 * size) / (257.0 * 257.0) <= 2.5
}

fn speck_in_sky(x: Int, y: Int, k: Int) -> Hit? {
  n = scramble(x, y, k)
  if n % 6 != 0 { return none }
  solid(1_000_000_000 + 7000 * x - 3000 * y, 1000 + n / 6 % 6001)
}

test "specks against the sky keep to their size in each of 4,000 draws" {
  set_time_limit(120s)
  for k in 1..=4000 {
    expect pack(256, 256, (x, y) => speck_in_sky(x, y, k)).size <= 20_480
  }
}

test "so do the draws that were worst, and they keep their depths" {
  k = each(1923, 1965, 2371, 2839, 3467)
  expect expect_round_trip(256, 256, (x, y) => speck_in_sky(x, y, k)) <= 20_480
}

test "so do the specks that a review found" {
  var rng = random.new(468)
  hits: List<Hit?> = List.filled_by(256 * 256, i => {
    if rng.below(6) != 0 { return none }
    solid(1_000_000_000 + 7000 * (i % 256) - 3000 * (i / 256), 1000 + rng.below(6001))
  })

  expect expect_round_trip(256, 256, (x, y) => hits[256 * y + x]) <= 20_480

  slab = Slab { depth: 16 << 30, slope_x: 118_023, slope_y: -47_205, thickness: 1000, extra: 3535 }
  expect_compact(Mix {
    width: 256,
    height: 256,
    surfaces: [none, slab],
    style: Style { weave: :rare_specks, placing: :crossing, backing: :ragged },
    period: 2,
    lean: 37,
    salt: 326_762,
  })
}

// A size that depends on the backs may be within the limit in all but one draw of a thousand.
test "specks take at most a hundredth more room for having thicker rays, however uneven" (
  seed: u32,
  count: FewSurfaces,
  backing: Backing,
) {
  weave: Weave = each(:specks, :rare_specks)
  drawn = random_mix(seed, 256, 256, count, Style { weave, placing: :anywhere, backing })
  mix = Mix { ..drawn, period: 2 }
  thinnest = pack(256, 256, (x, y) => mix.cast(x, y).map(hit => solid(hit.enter, 1000)))
  expect pack(256, 256, (x, y) => mix.cast(x, y)).size <= thinnest.size + thinnest.size / 100
}

// Any two neighboring columns are on one plane, but here that's too steep to be stored.
test "parallel surfaces are told apart in a strip that's two rays wide" {
  bytes = pack(2, 2048, (x, y) => {
    is_near = (y % 4 == 0) == (x == 0)
    solid(9 * y + if is_near { 5000 } else { 1 << 30 }, 1000)
  })

  // Each cell has eight bytes of its brick, and a relief would be over 100 more.
  expect bytes.size <= 2048 / 8 * 16
}

test "a mesh is parted from what's behind it, though one of them is too thin to be polled" {
  (wire_thickness, bend, max_size) = each((0, 0, 3000), (5000, 100, 110_000))
  size = expect_round_trip(256, 256, (x, y) => {
    if x % 3 == 0 or y % 3 == 0 {
      return solid(1_000_000 + (3001 * x + 707 * y) / 10, wire_thickness)
    }

    solid(900_000_000 + bend * (x * x + y * y), 5000 - wire_thickness)
  })

  expect size <= max_size
}

type MotifSide = Int where 1 <= it <= 6

test "a pattern that repeats every few rays takes a fifth of that" (
  seed: u32,
  across: MotifSide,
  down: MotifSide,
  count: FewSurfaces,
) {
  var rng = random.new(seed)
  motif = List.filled_by(across * down, _ => rng.below(count))
  bytes = pack(256, 256, (x, y) => layers(x, y)[motif[y % down * across + x % across]])
  expect F64(8 * bytes.size) / (256.0 * 256.0) <= 0.5 * F64(count - 1)
}

test "it takes a fifth wherever the surfaces are, and whatever their backs are like" (
  seed: u32,
  width: MixSide,
  height: MixSide,
  count: FewSurfaces,
  placing: Placing,
) {
  style = Style { weave: :motif, placing, backing: each(Backing.all) }
  expect_compact(random_mix(seed, width, height, count, style), limit: 0.5)
}

// A line of rays enters both at the same depth, so those can't be told apart by their fronts.
test "it takes a fifth where two surfaces cross at many of their rays" (seed: u32) {
  var rng = random.new(seed)
  motif = List.filled_by(5 * 5, _ => rng.below(2))
  (across, down) = each((5, 4), (7, -5), (-5, 3))
  bytes = pack(258, 258, (x, y) => {
    gap = 200 * (across * (x - 128) + down * (y - 128))
    solid(1_000_000_000 + 300 * x + 70 * y + motif[y % 5 * 5 + x % 5] * gap, 1000)
  })

  expect F64(8 * bytes.size) / (258.0 * 258.0) <= 0.5
}

type ManySurfaces = Int where 1 <= it <= 10

test "any number of mixed surfaces keep their depths, and patches agree" (
  seed: u32,
  width: SmallSide,
  height: SmallSide,
  count: ManySurfaces,
  style: Style,
) {
  mix = random_mix(seed, width, height, count, style)
  bytes = pack(width, height, (x, y) => mix.cast(x, y))
  expect_faithful(bytes, width, height, (x, y) => mix.cast(x, y))
  expect_patches_agree_in(bytes, seed)
}

// Each tile has a plane that's a little off the others, and the slack may or may not cover that.
test "tiles share a plane only where it fits them" (seed: u32) {
  var rng = random.new(seed)
  tiles = List.filled_by(6, _ => (rng.below(12), rng.below(3), rng.below(40), rng.chance(0.3)))
  _ = expect_round_trip(6 * 256, 9, (x, y) => {
    (offset, slope, thickness, has_hole) = tiles[x / 256]
    if has_hole and x % 256 == 3 * y { return none }
    solid(1000 + 3 * x + offset + slope * (y + x % 256 / 50), thickness - x * y % 3 + 2)
  })
}

test "off the map, everything is lit" {
  bytes = pack(10, 20, (_, _) => solid(5, 0))
  map = open(bytes)
  (x, y) = each((-1, 0), (0, -1), (10, 0), (0, 20), (Int.min_value(), Int.max_value()))
  expect map.depth(x, y) is none and not map.is_shadowed(x, y, 6)
  expect map.is_shadowed(9, 19, 6) and not map.is_shadowed(9, 19, Int.min_value())
}

test "a ray that leaves before it enters is refused" {
  expect pack(300, 9, (x, y) => Hit {
    enter: 7,
    leave: if x == 290 and y == 4 { 6 } else { 7 },
  }) fails BackwardRay { x: 290, y: 4 }
}

type Unreadable {}

test "the caller's own failure is passed on" {
  expect pack(9, 9, (x, _) => if x == 8 { fail Unreadable {} } else { none }) fails Unreadable {}
  expect pack_tiles(9, 9, (_, edit _) => { fail Unreadable {} }) fails Unreadable {}
}

test "rendering a tile may wait, as it does for a file or a GPU" {
  bytes = pack_tiles(300, 1, (_, edit hits) => {
    _ = tasks.sleep(1s)
    hits[0] = solid(5, 0)
  })

  expect open(bytes).depth(256, 0) == 5
}

test "of several failures in tiles, the first is reported" {
  expect pack_tiles(1000, 2, (area, edit hits) => {
    if area.x == 768 { fail Unreadable {} }
    if area.x >= 256 { hits[5] = Hit { enter: 7, leave: 6 } }
  }) fails BackwardRay { x: 261, y: 0 }
}

test "a patch has a bit for each point" {
  bytes = pack(16, 16, (x, y) => if x >= 8 and y >= 8 { solid(100, 0) } else { none })
  map = open(bytes)
  expect map.shadows(Patch { x: 7, y: 7, width: 3, height: 2, depth: 101 }) == 0b110 << 8
  expect map.shadows(Patch { x: 8, y: 8, width: 4, height: 1, depth: 99, slope_x: 1 }) == 0b1100
  expect map.shadows(Patch { x: 8, y: 8, width: 8, height: 8, depth: 101 }) == u64.max_value()
  for far in [Int.min_value(), -8, 16, Int.max_value()] {
    expect map.shadows(Patch { x: far, y: 8, width: 8, height: 8, depth: 101 }) == 0
    expect map.shadows(Patch { x: 8, y: far, width: 8, height: 8, depth: 101 }) == 0
  }
}

fn expect_patches_agree(version: Version, seed: Int, width: Int, height: Int) {
  scene = random_scene(seed, width, height)
  expect_patches_agree_in(pack_as(version, width, height, (x, y) => scene.cast(x, y)), seed)
}

test "patches agree with single tests" (seed: u32, width: SmallSide, height: SmallSide) {
  expect_patches_agree(each(Version.all), seed, width, height)
}

test "patches agree with single tests where the tree goes deeper than its shortcuts" {
  (width, height) = each((9000, 12), (12, 9000))
  expect_patches_agree(each(Version.all), each(0..4), width, height)
}

test "patches agree with single tests at every place, and at the ends of their depths" {
  bytes = sample_map(each(Version.all))
  map = open(bytes)
  (depth, slope) = each((500, 0), (20, 40), (1 << 35, 1 << 35), (-(1 << 35), -(1 << 35)))
  for y in -8..17 {
    for x in -8..137 {
      patch = Patch { x, y, width: 8, height: 8, depth, slope_x: slope, slope_y: slope }
      expect map.shadows(patch) == one_by_one(map, patch)
    }
  }
}

test "damaged bytes are refused, or else read without a panic" {
  good = sample_map(each(Version.all))
  var refused = 0
  for at in 0..good.size {
    for flip in [u8(1), 2, 8, 0x40, 0x80, 0xff] {
      var bytes = copy good
      bytes[at] ^= flip
      map = open(bytes) catch _ {
        refused += 1
        continue
      }

      for y in [0, 8] {
        for x in 0..140 by 8 {
          patch = Patch { x, y, width: 8, height: 8, depth: 500 }
          expect map.shadows(patch) == one_by_one(map, patch)
        }
      }
    }
  }

  expect 0 < refused < 6 * good.size
}

// Flipping bits in a header only ever gives the wrong size, so these keep the sizes adding up.
test "a map of the first format whose sections end too soon is refused" {
  good = sample_map(:first)
  header = try v1_layout.Header.read(good)
  links_size = v1_layout.Layout.of(header).bricks - v1_layout.header_size
  var wrong: List<v1_layout.Header> = [
    v1_layout.Header { ..header, link_count: 0, bricks_size: header.bricks_size + links_size },
  ]

  for moved in 1..=header.bricks_size {
    wrong.push(v1_layout.Header {
      ..header,
      bricks_size: header.bricks_size - moved,
      surfaces_size: header.surfaces_size + moved,
    })
  }

  for changed in wrong {
    var bytes = List<u8>()
    plain_writing.write_header(changed, edit bytes)
    bytes.extend(good[bytes.size..])
    expect open(bytes) fails :damaged
  }
}
