// Covers a tile's rays with as few surfaces as it readily can.

import ../../src/grid { Area, Square, all_rays, block, cell_side, for_each_bit, has_bit, ray_bit }
import ../../src/hits { Hit }
import ../../src/plane { Plane, Sample }
import ../../src/slack { Slack }
import ../../src/v1/surface { plane_size }
import ../scenes { random_scene }
import ./bricks { Piece }
import ./rays { Rays, tile_side }
import ./search
import ./surfaces { Surface }

pub type Tile = sky | whole(Slack) | divided(Division)

// Each piece's surface is an index into `surfaces`, where the sky is always first. `slacks` has an
// entry for each other surface that's a plane.
pub data Division { surfaces: List<Surface>, slacks: Map<Int, Slack>, pieces: List<Piece> }

pub const sky_index = 0

// How many of the planes that were used last are tested before a new one is looked for.
const max_recent = 48

// A known plane that fits fewer of a cell's rays than this, and not all that are left, probably
// fits them by chance. Using it would only make the cell's masks less like any others.
const min_shared_rays = 4

// A cell that needs more new planes than this gets a relief.
const max_new_planes = 6

type Fitter {
  tile: Division,
  recent: List<Int>,  // Indexes of planes, the last used first.
}

pub fn fit_tile(rays: Rays) -> Tile {
  division = divide_tile(rays)
  if division.pieces.size == 1 and division.pieces[0].surface == sky_index { return :sky }
  if division.pieces.size == 1 and division.slacks.get(1) is some(slack) { return :whole(slack) }
  :divided(division)
}

// Works from the largest squares down. Their planes are the best placed, so the smaller squares
// around them can often share them.
fn divide_tile(rays: Rays) -> Division {
  var fitter = Fitter {
    tile: Division { surfaces: [Surface { plane: plane.sky }], slacks: Map(), pieces: [] },
    recent: [sky_index],
  }

  var squares: List<Square> = [Square { x: rays.area.x, y: rays.area.y, side: tile_side }]
  var next = 0

  // This ends, since a square only adds smaller ones, and a cell adds none.
  while next < squares.size {
    square = squares[next]
    next += 1
    area = square.within(rays.area) else continue
    if fitter.plane_for(rays, area) is some((index, room)) {
      fitter.add_piece(Piece { square, surface: index }, area, room)
    } else if square.side > cell_side {
      for index in 0..4 { squares.push(square.quarter(index)) }
    } else {
      fitter.divide_cell(rays, square, area)
    }
  }

  fitter.tile
}

// Returns the index of a plane that fits a whole area, which is a known one if possible, and its
// least room there.
fn Fitter.plane_for(edit self, rays: Rays, area: Area) -> (Int, Int)? {
  // A few rays are enough to rule out most planes. Each ray that rules out another joins them.
  var probes = List<Sample>()
  for y in [0, area.height - 1, area.height / 2] {
    for x in [0, area.width - 1, area.width / 2] {
      probes.push(rays.sample(area.x + x, area.y + y))
    }
  }

  for index in @recent {
    known = @tile.surfaces[index].plane
    if not probes.all(probe => known.fits(probe)) { continue }
    tightest = rays.tightest(known, area)
    if known.fits(tightest) { return (index, known.room(tightest)) }
    probes.push(tightest)
  }

  (found, room) = try search.fit_many(probes, trial => rays.tightest(trial, area))
  (@add_surface(Surface { plane: found }), room)
}

// Shares out the rays of a cell that no one plane fits.
fn Fitter.divide_cell(edit self, rays: Rays, cell: Square, area: Area) {
  on_map = block(area.width, area.height)
  misses = rays.cell_fit(plane.sky, cell) & on_map
  var parts = List<(u64, Int)>(), rest = on_map & ~misses
  if misses != 0 { parts.push((misses, sky_index)) }

  known = @recent.map(index => (rays.cell_fit(@tile.surfaces[index].plane, cell), index))

  // This ends, since each pass takes at least one ray from `rest`.
  while rest != 0 {
    (fitted, index) = known.min_by(((set, _)) => -(set & rest).count_ones()) else break
    if (fitted & rest).count_ones() < min(min_shared_rays, rest.count_ones()) { break }
    parts.push((fitted & rest, index))
    rest &= ~fitted
  }

  if rest != 0 {
    for (set, added) in new_surfaces(rays.cell_samples(cell, rest)) {
      parts.push((set, @add_surface(added)))
    }
  }

  // Giving the rays that are off the map to one part keeps the cell's masks to those of an edge.
  parts[0].0 |= ~on_map
  for (set, index) in parts {
    fitted = @tile.surfaces[index].plane
    var room = Int.max_value()
    for_each_bit(set & on_map, ray => {
      room = min(room, fitted.room(rays.sample(cell.x + ray % 8, cell.y + ray / 8)))
    })

    @add_piece(Piece { square: cell, rays: set, surface: index }, area, room)
  }
}

// Returns surfaces for some hits in one cell, each with the rays that it's for.
fn new_surfaces(take samples: List<Sample>) -> List<(u64, Surface)> {
  samples.sort_by(sample => sample.low + sample.high)
  var planes = List<(u64, Surface)>()
  is_covered = cover(samples, max_new_planes, edit planes)
  if is_covered and planes.size <= 2 { return planes }

  relief = surfaces.relief(samples)
  if is_covered and planes.size * plane_size <= relief.size() { return planes }
  [(set_of(samples), relief)]
}

// Covers samples that are in order of depth, parting them at the widest gap until planes fit, since
// that's most often where one object ends. Returns false if `planes` would grow past the limit.
fn cover(samples: [Sample], limit: Int, edit planes: List<(u64, Surface)>) -> Bool {
  decreases samples.size

  if planes.size >= limit { return false }
  if search.fit(samples) is some(found) {
    planes.push((set_of(samples), Surface { plane: found }))
    return true
  }

  if samples.size < 2 { return false }
  var cut = 1
  for i in 2..samples.size {
    if gap_before(samples, i) > gap_before(samples, cut) { cut = i }
  }

  // allow(deep-input): each call has fewer samples, and a cell has only 64.
  cover(samples[..cut], limit - 1, edit planes) and cover(samples[cut..], limit, edit planes)
}

fn gap_before(samples: [Sample], i: Int) -> Int {
  samples[i].low + samples[i].high - samples[i - 1].low - samples[i - 1].high
}

fn set_of(samples: [Sample]) -> u64 {
  var set = u64(0)
  for sample in samples { set |= u64(1) << ray_bit(sample.x, sample.y) }
  set
}

fn Fitter.add_surface(edit self, take added: Surface) -> Int {
  @tile.surfaces.push(added)
  @tile.surfaces.size - 1
}

fn Fitter.add_piece(edit self, piece: Piece, area: Area, room: Int) {
  @tile.pieces.push(piece)
  index = piece.surface
  if @tile.surfaces[index].bits > 0 { return }
  if index != sky_index {
    first = Slack { plane: @tile.surfaces[index].plane, area, room }
    @tile.slacks.get_or_insert(index, first).extend(area, room)
  }

  if @recent.find(index) is some(at) { _ = @recent.remove(at) }
  @recent.insert(0, index)
  @recent.truncate(max_recent)
}

type TileSide = Int where 1 <= it <= 100

fn fitted(width: Int, height: Int, cast: fn(Int, Int) -> Hit?) -> Division {
  var loaded = Rays.new()
  loaded.load(Area { x: 0, y: 0, width, height }, (x, y) => cast(x, y))
  divide_tile(loaded)
}

fn slab(depth: Int) -> Hit { Hit { enter: u32(depth), leave: u32(depth + 20) } }

test "each ray is in one piece, whose surface is inside its interval" (
  seed: u32,
  width: TileSide,
  height: TileSide,
) {
  scene = random_scene(seed, width, height)
  tile = fitted(width, height, (x, y) => scene.cast(x, y))
  var counts = List.filled(width * height, 0)
  for Piece { square, rays: set, surface: index } in tile.pieces {
    var bytes = List<u8>()
    tile.surfaces[index].write(edit bytes)
    bytes.grow_by(7, 0)
    for y in square.y..min(square.y + square.side, height) {
      for x in square.x..min(square.x + square.side, width) {
        if not has_bit(set, y % 8 * 8 + x % 8) { continue }
        counts[y * width + x] += 1
        depth = surface.depth_at(bytes, 0, x, y)
        expect match scene.cast(x, y) {
          some(hit) => hit.enter <= depth <= hit.leave
          none => depth == plane.sky_depth
        }
      }
    }
  }

  expect counts.all(count => count == 1)
}

test "a square that has a plane is never subdivided" (
  seed: u32,
  width: TileSide,
  height: TileSide,
) {
  scene = random_scene(seed, width, height)
  for piece in fitted(width, height, (x, y) => scene.cast(x, y)).pieces {
    side = if piece.rays == all_rays { 2 * piece.square.side } else { cell_side }
    divided = Square { x: piece.square.x / side * side, y: piece.square.y / side * side, side }
    expect side > tile_side or not scene.has_known_plane(divided)
  }
}

test "one plane passes through a rough wall's slack" {
  tile = fitted(256, 256, (x, y) => slab(1000 + 30 * x + 7 * y + (x * y) % 18))
  expect tile.pieces.size == 1
}

test "a floor that's seen through bars has one plane, and so do the bars" {
  tile = fitted(256, 256, (x, y) => slab(if x % 50 < 20 { 100 + y } else { 9000 + 5 * x }))
  expect tile.surfaces.size == 3
}
