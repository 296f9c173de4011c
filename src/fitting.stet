// Covers a tile's rays with as few surfaces as it readily can.

import ./brick { Brick }
import ./covering { Piece, Planes, have_all_failed }
import ./dividing { Divider, sky_number }
import ./flats { Flats }
import ./grid { Area, Square, brick_side, cell_side }
import ./plane { Plane }
import ./rays { Rays, tile_side }
import ./slack { Slack }

pub type Tile = sky | whole(Slack) | divided(Division)

// A tile's planes are numbered from 1, after the sky. It has a leaf for each brick's square that's
// on the map, in reading order.
pub data Division { planes: List<TilePlane>, slacks: List<Slack>, leaves: List<Leaf?> }
pub type Leaf = plane(Int) | brick(Brick)

// Replaces each plane's number with another.
pub fn Leaf.renumber(edit self, new_number: fn(Int) -> Int) {
  match edit self {
    :plane(number) => number = new_number(number)
    :brick(made) => for edit part in made.parts {
      if edit part is :plane(number) { number = new_number(number) }
    }
  }
}

// A plane that's large enough to be worth sharing with other tiles has the index of its slack.
pub type TilePlane = own(Plane) | shared(Int)

const min_shared_cells = 12

pub const bricks_across = tile_side / brick_side
const cells_across = tile_side / cell_side

// In place of a plane's number, a cell that's to be divided has this.
const divided = u16.max_value()

// Space that's used again for each tile.
pub type Fitter {
  planes: Planes,
  divider: Divider,
  squares: List<Square>,
  misses: [u64; cells_across * cells_across],
  numbers: [u16; cells_across * cells_across],
}

pub fn Fitter.new() -> Fitter {
  Fitter {
    planes: Planes.new(),
    divider: Divider.new(),
    squares: [],
    misses: [0; cells_across * cells_across],
    numbers: [0; cells_across * cells_across],
  }
}

pub fn Fitter.fit(edit self, rays: Rays) -> Tile {
  claim before Fitter.fit_parts { have_all_failed() }

  @fit_whole(rays) else @fit_parts(rays)
}

// Returns none if the tile has to be divided.
fn Fitter.fit_whole(edit self, rays: Rays) -> Tile? {
  if rays.misses == rays.area.width * rays.area.height { return :sky }
  if rays.misses > 0 { return none }
  @planes.clear()
  index = try @planes.for_square(rays, square_of(rays), rays.area)
  :whole(@planes.known[index].slack)
}

fn square_of(rays: Rays) -> Square { Square { x: rays.area.x, y: rays.area.y, side: tile_side } }

// Fits a tile that `fit_whole` couldn't.
fn Fitter.fit_parts(edit self, rays: Rays) -> Tile {
  @planes.clear()
  @find_misses(rays)
  @fit_squares(rays)

  var division = Division { planes: [], slacks: [], leaves: [] }
  division.leaves.reserve(bricks_across * bricks_across)
  for i in 0..bricks_across * bricks_across {
    (x, y) =
      (rays.area.x + i % bricks_across * brick_side, rays.area.y + i / bricks_across * brick_side)
    division.leaves.push(@leaf(rays, Square { x, y, side: brick_side }))
  }

  division.planes.reserve(@planes.known.size)
  for known in @planes.known {
    if known.cells < min_shared_cells {
      division.planes.push(:own(known.slack.plane))
    } else {
      division.planes.push(:shared(division.slacks.size))
      division.slacks.push(known.slack)
    }
  }

  :divided(division)
}

inline fn cell_index(x: Int, y: Int) -> Int {
  (y & (tile_side - 1)) / cell_side * cells_across + (x & (tile_side - 1)) / cell_side
}

fn Fitter.find_misses(edit self, rays: Rays) {
  if rays.misses == 0 { return @misses.fill(0) }
  area = rays.area
  for y in area.y..area.y + area.height by cell_side {
    for x in area.x..area.x + area.width by cell_side {
      @misses[cell_index(x, y)] =
        rays.misses_in(Square { x, y, side: cell_side }) & rays.on_map(x, y)
    }
  }
}

// Works from the largest squares down. Their planes are the best placed, so the smaller squares
// around them can often share them.
fn Fitter.fit_squares(edit self, rays: Rays) {
  @set_number(rays.area, divided)
  @squares.clear()
  @subdivide(square_of(rays))
  var next = 0, flats: Flats? = none

  // This ends, since a square only adds smaller ones, and a cell adds none.
  while next < @squares.size {
    square = @squares[next]
    next += 1
    area = square.within(rays.area) else continue
    if flats is none and square.side == cell_side and @has_many_planes(rays.area) {
      flats = Flats.new(rays, @planes, @cell_hits(rays))
    }

    if edit flats is some(found) {
      @fit_among_flats(rays, square, area, edit found)
    } else {
      _ = @fit_square(rays, square, area, true)
    }
  }
}

fn Fitter.fit_among_flats(edit self, rays: Rays, cell: Square, area: Area, edit flats: Flats) {
  // Where two surfaces nearly touch, cell after cell can bridge them with a plane of its own. A
  // split between their two planes is smaller.
  at = place_in(rays.area, cell)
  is_bridge = flats.meet_in(rays, at)
  if @fit_square(rays, cell, area, not is_bridge) or @misses[cell_index(cell.x, cell.y)] != 0 {
    return
  }

  // The flats have been tested on the cell too, and the search may have missed one that fits.
  if flats.take_whole(rays, edit @planes, at) is some(index) { @set_number(area, index + 1) }
}

// Gives a square a plane, or else subdivides it and returns false.
fn Fitter.fit_square(edit self, rays: Rays, square: Square, area: Area, may_search: Bool) -> Bool {
  claim before Fitter.subdivide { have_all_failed() }

  if @number_for(rays, square, area, may_search) is some(number) {
    @set_number(area, number)
    return true
  }

  @subdivide(square)
  false
}

// A cell stays marked as divided, and its rays are shared out later.
inline fn Fitter.subdivide(edit self, square: Square) {
  if square.side <= cell_side { return }
  for index in 0..4 { @squares.push(square.quarter(index)) }
}

inline fn Fitter.set_number(edit self, area: Area, number: Int) {
  for y in area.y..area.y + area.height by cell_side {
    first = cell_index(area.x, y)
    @numbers[first..first + area.width.ceil_div(cell_side)].fill(u16(number))
  }
}

// Whether a tile has more than a plane for every four cells.
fn Fitter.has_many_planes(self, tile: Area) -> Bool {
  4 * cell_side * cell_side * @planes.known.size > tile.width * tile.height
}

// Returns the rays that hit something in each of a tile's cells, in reading order.
fn Fitter.cell_hits(self, rays: Rays) -> List<Piece> {
  var pieces = List<Piece>()
  area = rays.area
  for y in area.y..area.y + area.height by cell_side {
    for x in area.x..area.x + area.width by cell_side {
      hits = rays.on_map(x, y) & ~@misses[cell_index(x, y)]
      pieces.push(Piece { square: Square { x, y, side: cell_side }, rays: hits })
    }
  }

  pieces
}

// A cell's index in that order.
fn place_in(tile: Area, cell: Square) -> Int {
  (cell.y - tile.y) / cell_side * tile.width.ceil_div(cell_side) + (cell.x - tile.x) / cell_side
}

// Returns the number of a plane that fits a whole square.
fn Fitter.number_for(edit self, rays: Rays, square: Square, area: Area, may_search: Bool) -> Int? {
  if rays.misses > 0 {
    var misses = 0
    for y in area.y..area.y + area.height by cell_side {
      first = cell_index(area.x, y)
      for set in @misses[first..first + area.width.ceil_div(cell_side)] {
        misses += set.count_ones()
      }
    }

    if misses == area.width * area.height { return sky_number }
    if misses > 0 { return none }
  }

  (try @planes.for_square(rays, square, area, may_search)) + 1
}

// Returns none if the square is off the map.
fn Fitter.leaf(edit self, rays: Rays, square: Square) -> Leaf? {
  area = try square.within(rays.area)
  number = @numbers[cell_index(area.x, area.y)]
  var is_whole = number != divided
  for y in area.y..area.y + area.height by cell_side {
    first = cell_index(area.x, y)
    is_whole = is_whole
      and @numbers[first..first + area.width.ceil_div(cell_side)].all(other => other == number)
  }

  if is_whole { return :plane(number) }
  :brick(
    @divider.brick(
      rays,
      edit @planes,
      square,
      (x, y) => if @numbers[cell_index(x, y)] == divided {
        none
      } else {
        Int(@numbers[cell_index(x, y)])
      },
      (x, y) => @misses[cell_index(x, y)],
    )
  )
}
