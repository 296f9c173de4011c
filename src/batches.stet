// Fits tiles to the caller's rays, on every core. `fit_all` is for rays that any core can cast, and
// `fit_rendered` for those that come a tile at a time.

import parallel
import ./fitting { Fitter, Tile }
import ./grid { Area }
import ./hits { BackwardRay, Hit, limits }
import ./plane { Coordinate, Sample }
import ./rays { Rays }

// Tiles in a batch share their scratch space, and one core.
type BatchSize = Int where it == 1 or it == 4

// Batches of four save about 5%, but leave cores idle on a small map. So they begin at 64 tiles,
// where there are still enough of them for 16 cores.
fn batch_size(tiles: Size) -> BatchSize {
  claim tiles.ceil_div(result) >= min(tiles, 16)

  if tiles < 64 { 1 } else { 4 }
}

// The index of a batch's first tile. Hiding the product keeps the proofs below quick.
spec fn first_of(batch: Int, tiles_per_batch: BatchSize) -> Int {
  opaque
  batch * tiles_per_batch
}

// Whether a ray is kept by each tile whose area has it. The tiles' areas start at some index.
//
// The claims below call `cast` themselves, since the prover loses track of one that's passed here.
spec fn are_keeping(tiles: [Tile], areas: [Area], first: Int, ray: Sample) -> Bool {
  every i, tile in tiles {
    if areas.get(first + i) is some(area) and area.has(ray.x, ray.y) { tile.keeps(ray) }
  }
}

pub fn fit_all<E>(areas: [Area], cast: pure fn(Int, Int) -> Hit? fails E) -> List<Tile>
    fails E | BackwardRay {
  claim if succeeds { result.size == areas.size }
  claim every x: Coordinate {
    every y: Coordinate {
      if succeeds and cast(x, y) returns hit { are_keeping(result, areas, 0, limits(hit, x, y)) }
    }
  }

  tiles_per_batch = batch_size(areas.size)
  batches = parallel.filled_by(areas.size.ceil_div(tiles_per_batch), batch => {
    fit_batch(areas, batch, tiles_per_batch, cast)
  })

  prove every at, batch in batches {
    every x: Coordinate {
      every y: Coordinate {
        if cast(x, y) returns hit {
          are_keeping(batch, areas, first_of(at, tiles_per_batch), limits(hit, x, y))
        }
      }
    }
  }

  joined(batches, areas.size, tiles_per_batch)
}

fn joined(take batches: List<List<Tile>>, count: Int, tiles_per_batch: BatchSize) -> List<Tile> {
  spec all = old batches
  proved require all.size == (count + tiles_per_batch - 1) / tiles_per_batch and count >= 0
  proved require every at, batch in all {
    batch.size == min(count - at * tiles_per_batch, tiles_per_batch)
  }

  claim result.size == count and every i, tile in result {
    (at, place) = (i / tiles_per_batch, i % tiles_per_batch)
    tile == all[at][place] and i == first_of(at, tiles_per_batch) + place
  }

  var tiles = List<Tile>()
  tiles.reserve(count)
  for at, batch in take batches {
    invariant tiles.size == min(at * tiles_per_batch, count)

    tiles.append(batch)
  }

  tiles
}

fn fit_batch<E>(
  areas: [Area],
  batch: Size,
  tiles_per_batch: BatchSize,
  cast: pure fn(Int, Int) -> Hit? fails E,
) -> List<Tile> fails E | BackwardRay {
  require batch * tiles_per_batch <= areas.size
  claim if succeeds {
    result.size == min(areas.size - batch * tiles_per_batch, tiles_per_batch)
  }

  claim every x: Coordinate {
    every y: Coordinate {
      if succeeds and cast(x, y) returns hit {
        are_keeping(result, areas, first_of(batch, tiles_per_batch), limits(hit, x, y))
      }
    }
  }

  first = batch * tiles_per_batch
  var loaded = Rays.new(), fitter = Fitter.new(), tiles = List<Tile>()
  for at in 0..min(areas.size - first, tiles_per_batch) {
    invariant tiles.size == at

    area = areas[first + at]
    loaded.load(area, (column, row) => cast(area.x + column, area.y + row))
    tiles.push(fitter.fit(loaded))
  }

  tiles
}

// Enough tiles to keep several cores busy, though some take twenty times as long as others.
const tiles_per_turn = 16

data Rendered { hits: List<Hit?>, tile: Tile }

// `render` may wait, so nothing can run beside it. It takes turns with the cores instead.
pub fn fit_rendered<E>(areas: [Area], render: fn(Area, edit [Hit?]) fails E) -> List<Tile>
    fails E | BackwardRay {
  var rendered = List<Rendered>(), tiles = List<Tile>()
  for turn in areas.chunks(tiles_per_turn) {
    rendered.grow_to(turn.size, Rendered { hits: [], tile: :sky })
    for i, area in turn {
      edit given = rendered[i].hits
      given.grow_to(area.width * area.height, none)
      render(area, edit given[..area.width * area.height]) catch failure {
        // An earlier tile's backward ray comes first.
        fit_turn(turn[..i], edit rendered[..i])
        fail failure
      }
    }

    fit_turn(turn, edit rendered[..turn.size])
    for edit done in rendered[..turn.size] { tiles.push(replace(edit done.tile, :sky)) }
  }

  tiles
}

// Leaves the hits as none, ready for other tiles.
fn fit_turn(areas: [Area], edit rendered: [Rendered]) fails BackwardRay {
  rendered.parallel_each((i, edit next) => {
    edit given = next.hits[..areas[i].width * areas[i].height]
    next.tile = fit_hits(areas[i], edit given)
  })
}

// The hits are in reading order. It leaves them as none.
fn fit_hits(area: Area, edit given: [Hit?]) -> Tile fails BackwardRay {
  claim every x in area.x..area.x + area.width {
    every y in area.y..area.y + area.height {
      if succeeds and (old given).get((y - area.y) * area.width + (x - area.x)) is some(hit) {
        result.keeps(limits(hit, x, y))
      }
    }
  }

  var loaded = Rays.new(), fitter = Fitter.new()
  width = area.width
  loaded.load(area, (column, row) => {
    // These were last in another core's cache.
    given.prefetch(row * width + column + 512)
    given[row * width + column]
  })

  // This is quicker now, while they're still in the cache.
  if loaded.misses < given.size { given.fill(none) }
  fitter.fit(loaded)
}
