import random
import ../tests/mixes { Backing, FewSurfaces, Placing, Style, Weave, random_mix }
import ../tests/scenes { random_scene }
import ./hits { Hit }

type TileSide = Int where 1 <= it <= 100

// Returns the fitter, which still has the squares that it tried and the planes that it found.
fn fitted(width: Int, height: Int, cast: fn(Int, Int) -> Hit?) -> (Fitter, Tile) {
  var loaded = Rays.new(), fitter = Fitter.new()
  loaded.load(Area { x: 0, y: 0, width, height }, (x, y) => cast(x, y))
  tile = fitter.fit(loaded)
  (fitter, tile)
}

fn slab(depth: Int) -> Hit { Hit { enter: u32(depth), leave: u32(depth + 20) } }

test "a square that has a plane is never subdivided" (
  seed: u32,
  width: TileSide,
  height: TileSide,
) {
  expect_flat_squares_whole(seed, width, height)
}

test "a square that has a plane stays whole in a strip, where planes can cut across surfaces" {
  expect_flat_squares_whole(each(0..200), each(1..=4), 46)
}

fn expect_flat_squares_whole(seed: Int, width: Int, height: Int) {
  scene = random_scene(seed, width, height)
  (fitter, _) = fitted(width, height, (x, y) => scene.cast(x, y))
  for square in fitter.squares {
    side = 2 * square.side
    expect not scene.has_known_plane(Square {
      x: square.x / side * side,
      y: square.y / side * side,
      side,
    })

    if square.side == cell_side
        and fitter.cells.numbers[cells.cell_index(square.x, square.y)] == divided {
      expect not scene.has_known_plane(square)
    }
  }
}

// Here a plane that's tried in tilting a neighbor's fits the square, and a new search misses it.
test "a square isn't subdivided if a tilt that failed had a plane for it" {
  (slope, x, y) = each((3828, 0, 32), (5480, 32, 32), (6957, 32, 0), (7356, 32, 0))
  (fitter, _) = fitted(64, 64, (column, row) => {
    depth = u32((1_000_000 + slope * column + 1259 * row) / 1000)
    Hit { enter: depth, leave: depth }
  })

  expect fitter.squares.has(Square { x, y, side: 32 })
  expect not fitter.squares.has(Square { x, y, side: 16 })
}

test "one plane passes through a rough wall's slack" {
  expect fitted(256, 256, (x, y) => slab(1000 + 30 * x + 7 * y + (x * y) % 18)).1 is :whole(_)
}

// The front is flat or bumpy, and a plane fits with at least half a unit to spare each way.
test "a tile that one plane fits is left whole, however its rays' thickness varies" (seed: u32) {
  var rng = random.new(seed)
  for _ in 0..4 {
    steepness = (1 << rng.below(20)) - 1
    (slope_x, slope_y) = (rng.between(-steepness, steepness), rng.between(-steepness, steepness))
    (thinnest, bump) = (1 + (1 << rng.below(14)), (1 << 14) >> rng.below(40))
    (thickest, halvings) = (1 << rng.between(16, 31), rng.between(16, 40))
    var hits = List<Hit>()
    for i in 0..256 * 256 {
      depth = 100_000_000 + (slope_x * (i % 256) + slope_y * (i / 256)).floor_div(16)
      leave = depth + thinnest + (thickest >> rng.below(halvings))
      hits.push(Hit { enter: u32(depth - rng.below(1 + bump)), leave: u32(leave) })
    }

    expect fitted(256, 256, (x, y) => hits[256 * y + x]).1 is :whole(_)
  }
}

// In each of these, the floats' errors once kept the search exchanging a limit for itself.
test "a tile is left whole though some of its rays are a million times thicker than others" {
  (salt, slope_x, slope_y, thinnest, thickest, halvings) = each(
    (49_717, 0, 0, 65, 1 << 31, 34),
    (143_278, 20, -22, 129, 1 << 31, 33),
    (723_425, 899_738, 746_606, 257, 1 << 27, 38),
    (822_517, 4_035_033, -6_257_834, 257, 1 << 31, 33),
  )

  (_, tile) = fitted(256, 256, (x, y) => {
    depth = 1_000_000_000 + (slope_x * x + slope_y * y).floor_div(16)
    extra = thickest >> (mixes.hash(x, y, salt) % halvings)
    Hit { enter: u32(depth), leave: u32(depth + thinnest + extra) }
  })

  expect tile is :whole(_)
}

test "a floor that's seen through bars has one plane, and so do the bars" {
  (fitter, _) = fitted(256, 256, (x, y) => slab(if x % 50 < 20 { 100 + y } else { 9000 + 5 * x }))
  expect fitter.planes.known.size == 2
}

test "a flat leaf with no thickness has one plane, though no cell of it shows its slopes" {
  (fitter, _) = fitted(32, 32, (x, y) => {
    depth = u32((1_000_000 + 3317 * x + 1259 * y) / 1000)
    if (x - 13).pow(2) + (y - 13).pow(2) > 90 { none } else { Hit { enter: depth, leave: depth } }
  })

  expect fitter.planes.known.size == 1
}

// One large relief takes the room of many split cells, so a mix's size has little to spare for
// them.
test "at most one cell in 64 of a flat mix takes a byte a ray, whatever its backs are like" (
  seed: u32,
  count: FewSurfaces,
  weave: Weave,
  placing: Placing,
) {
  mix = random_mix(seed, 256, 256, count, Style { weave, placing, backing: each(Backing.all) })
  :divided(division) = fitted(256, 256, (x, y) => mix.cast(x, y)).1 else return
  var large = 0
  for leaf in division.leaves {
    if leaf is some(:brick(made)) { large += relief_sizes(made).count(size => size > 64) }
  }

  expect large <= 32 * 32 / 64
}

fn relief_sizes(made: Brick) -> List<Int> {
  var bounds: List<Int> = [made.reliefs.size]
  for part in made.parts {
    if part is :relief(start) { bounds.push(start) }
  }

  bounds.sort()
  List.filled_by(bounds.size - 1, i => bounds[i + 1] - bounds[i])
}

// `pack` uses them again for the next tile, and `pack_tiles` doesn't.
test "a tile doesn't depend on what its rays and its fitter were last used for" (
  seeds: (u32, u32),
  width: TileSide,
  height: TileSide,
) {
  (earlier, scene) = (random_scene(seeds.0, 104, 104), random_scene(seeds.1, width, height))
  var loaded = Rays.new(), fitter = Fitter.new()
  loaded.load(Area { x: 256, y: 0, width: 104, height: 104 }, (x, y) => earlier.cast(x, y))
  _ = fitter.fit(loaded)
  loaded.load(Area { x: 0, y: 0, width, height }, (x, y) => scene.cast(x, y))
  expect fitter.fit(loaded) == fitted(width, height, (x, y) => scene.cast(x, y)).1
}
