// Covers a tile's rays with as few surfaces as it readily can.

part proofs/fitting

import ./approach { Approach }
import ./brick { Brick, Source }
import ./cells { Cells, divided, is_square_of, sky_number, suits }
import ./covering { Choice, Planes, have_all_failed }
import ./dividing { Divider }
import ./flats { Flats }
import ./fronts
import ./grid { Area, Square, brick_side, cell_side }
import ./plane { Coordinate, Plane, Sample }
import ./rays { Rays, tile_side }
import ./slack { Slack }

pub type Tile = sky | whole(Slack) | divided(Division)

// A tile's planes are numbered from 1, after the sky. It has a leaf for each brick's square that's
// on the map, in reading order.
pub data Division { planes: List<TilePlane>, slacks: List<Slack>, leaves: List<Leaf?> }
pub type Leaf = plane(Int) | brick(Brick)

// A plane that's large enough to be worth sharing with other tiles has the index of its slack.
pub type TilePlane = own(Plane) | shared(Int)

pub inline fn leaf_index(x: Coordinate, y: Coordinate) -> Int {
  y % tile_side / brick_side * bricks_across + x % tile_side / brick_side
}

pub spec fn Leaf.gives(self, x: Coordinate, y: Coordinate, source: Source) -> Bool {
  match self {
    :plane(number) => source == :plane(number)
    :brick(made) => made.gives(grid.cell_bit(x, y), grid.ray_bit(x, y), source)
  }
}

pub spec fn Division.source_keeps(self, source: Source, ray: Sample) -> Bool {
  opaque
  match source {
    :depth(depth) => ray.allows(depth)
    :plane(cells.sky_number) => plane.sky.room_at(ray) >= 0
    :plane(number) => match @planes.get(number - 1) {
      some(:own(own)) => own.room_at(ray) >= 0
      some(:shared(at)) => @slacks.get(at) is some(found) and found.keeps(ray)
      none => false
    }
  }
}

pub spec fn Division.leaf_keeps(self, leaf: Leaf, ray: Sample) -> Bool {
  any source: Source {
    leaf.gives(ray.x, ray.y, source) and @source_keeps(source, ray)
  }
}

// Whether a tile keeps a ray within its limits, with any planes that its slacks allow.
pub spec fn Tile.keeps(self, ray: Sample) -> Bool {
  opaque
  match self {
    :sky => plane.sky.room_at(ray) >= 0
    :whole(found) => found.keeps(ray)
    :divided(division) => division.leaves.get(leaf_index(ray.x, ray.y)) is some(some(leaf))
      and division.leaf_keeps(leaf, ray)
  }
}

pub spec fn Tile.keeps_all(self, rays: Rays) -> Bool {
  every x: Coordinate {
    every y: Coordinate {
      if rays.area.has(x, y) { @keeps(rays.limits(x, y)) }
    }
  }
}

const min_shared_cells = 12

pub const bricks_across = tile_side / brick_side

// Space that's used again for each tile.
pub type Fitter {
  planes: Planes = Planes.new(),
  divider: Divider = Divider.new(),
  cells: Cells = Cells {},

  // The squares on the map that need a plane, largest first, and how many have had their turn.
  squares: List<Square> = [],
  tried: Size = 0,
}

pub fn Fitter.new() -> Fitter { Fitter {} }

pub fn Fitter.fit(edit self, rays: Rays) -> Tile {
  proved require rays.is_tile() and rays.is_loaded()
  claim result.keeps_all(rays)
  claim before Fitter.fit_parts { have_all_failed() }

  @fit_whole(rays) else @fit_parts(rays)
}

// Returns none if the tile has to be divided.
fn Fitter.fit_whole(edit self, rays: Rays) -> Tile? {
  proved require rays.is_tile() and rays.is_loaded()
  claim if result is some(tile) { tile.keeps_all(rays) }
  claim result is not none or have_all_failed()

  if rays.misses == rays.area.width * rays.area.height { return :sky }
  if rays.misses > 0 { return none }
  @planes.clear()
  index = try @planes.for_square(rays, square_of(rays), rays.area, :any_plane)
  :whole(@planes.known[index].slack)
}

fn square_of(rays: Rays) -> Square { Square { x: rays.area.x, y: rays.area.y, side: tile_side } }

// Fits a tile that `fit_whole` couldn't.
fn Fitter.fit_parts(edit self, rays: Rays) -> Tile {
  proved require rays.is_tile() and rays.is_loaded()
  claim result.keeps_all(rays)

  @planes.clear()
  @cells.find_misses(rays)
  approach = Approach.choose(rays, @cells, edit @planes)
  @start_squares(rays)
  match approach {
    :by_fronts(_) => @fit_by_fronts(rays)
    :by_search => @fit_by_search(rays)
  }

  leaves = @leaves(rays, approach)
  division = Division.of(@planes, leaves)
  prove every x: Coordinate {
    every y: Coordinate {
      every source: Source {
        if suits(source, @planes, rays, x, y) { division.source_keeps(source, rays.limits(x, y)) }
      }
    }
  } by {
    suitable_source_keeps(division, @planes, rays, source, x, y)
  }

  :divided(division)
}

spec fn Division.has_plane(self, index: Int, own: Slack) -> Bool {
  match @planes.get(index) {
    some(:own(found)) => found == own.plane
    some(:shared(at)) => @slacks.get(at) == own
    none => false
  }
}

fn Division.of(planes: Planes, take leaves: List<Leaf?>) -> Division {
  claim result.leaves == leaves
    and every index, known in planes.known { result.has_plane(index, known.slack) }

  var division = Division { planes: [], slacks: [], leaves }
  division.planes.reserve(planes.known.size)
  for known in planes.known {
    if known.cells < min_shared_cells {
      division.planes.push(:own(known.slack.plane))
    } else {
      division.planes.push(:shared(division.slacks.size))
      division.slacks.push(known.slack)
    }
  }

  division
}

// Whether all that's been found so far is right.
spec fn Fitter.is_right(self, rays: Rays) -> Bool {
  @planes.all_fit(rays)
    and @cells.have_misses(rays)
    and @cells.have_planes(@planes, rays)
    and every square in @squares { is_square_of(rays, square) }
}

// Either approach works from the largest squares down. Their planes are the best placed, so the
// smaller squares around them can often share them.
fn Fitter.start_squares(edit self, rays: Rays) {
  proved require rays.is_tile() and @planes.all_fit(rays) and @cells.have_misses(rays)
  claim @is_right(rays)

  proof cells.area_has_own_cells(rays, square_of(rays), rays.area)
  @cells.set_number(rays.area, divided)
  @squares.clear()
  @tried = 0
  subdivide(square_of(rays), rays.area, edit @squares)
}

// Returns a square and its part of the map. They run out, since a square only adds smaller ones,
// and a cell adds none.
inline fn Fitter.next_square(edit self, rays: Rays) -> (Square, Area)? {
  square = try @squares.get(@tried)
  @tried += 1
  (square, square.within(rays.area) else panic("a square that needs a plane is on the map"))
}

fn Fitter.fit_by_fronts(edit self, rays: Rays) {
  proved require @is_right(rays)
  claim @is_right(rays)

  while @next_square(rays) is some((square, area)) {
    // A plane that bridged two solids would fit little else, and a split is smaller.
    choice: Choice = if fronts.is_flat(rays, area) { :any_plane } else { :known_planes }
    _ = @fit_square(rays, square, area, choice)
  }
}

fn Fitter.fit_by_search(edit self, rays: Rays) {
  proved require @is_right(rays)
  claim @is_right(rays)

  while @next_square(rays) is some((square, area)) {
    _ = @fit_square(rays, square, area, :any_plane)
    if @has_crowded_cells(rays.area) { return @fit_among_flats(rays) }
  }
}

// Whether only cells are left to try, in a tile that has more than a plane for every four cells.
fn Fitter.has_crowded_cells(self, tile: Area) -> Bool {
  @squares.get(@tried)?.side == cell_side
    and 4 * cell_side * cell_side * @planes.known.size > tile.width * tile.height
}

// Where two surfaces nearly touch, cell after cell can bridge them with a plane of its own. A split
// between their two planes is smaller, so this finishes a search by polling for those.
fn Fitter.fit_among_flats(edit self, rays: Rays) {
  proved require @is_right(rays)
  claim @is_right(rays)

  var flats = Flats.by_fit(rays, @planes, @cells.all_hits(rays))
  while @next_square(rays) is some((cell, area)) {
    at = cells.place_in(rays.area, cell)
    choice: Choice = if flats.meet_in(rays, at) { :known_planes } else { :any_plane }
    if @fit_square(rays, cell, area, choice) or @cells.have_a_miss(area) { continue }

    // The flats have been tested on the cell too, and the search may have missed one that fits.
    if flats.take_whole(rays, edit @planes, at, cell) is some(index) {
      @give(rays, cell, area, index + 1)
    }
  }
}

// Gives a square a plane, or else subdivides it and returns false.
fn Fitter.fit_square(edit self, rays: Rays, square: Square, area: Area, choice: Choice) -> Bool {
  proved require @is_right(rays) and is_square_of(rays, square) and square.within(rays.area) == area
  claim @is_right(rays)
  claim before subdivide { have_all_failed() }

  if @number_for(rays, square, area, choice) is some(number) {
    @give(rays, square, area, number)
    return true
  }

  subdivide(square, rays.area, edit @squares)
  false
}

// A cell stays marked as divided, and its rays are shared out later.
inline fn subdivide(square: Square, tile: Area, edit squares: List<Square>) {
  if square.side <= cell_side { return }
  for quarter in [square.quarter(0), square.quarter(1), square.quarter(2), square.quarter(3)] {
    if quarter.within(tile) is not none { squares.push(quarter) }
  }
}

spec fn suits_area(number: Int, planes: Planes, rays: Rays, area: Area) -> Bool {
  every x: Coordinate {
    every y: Coordinate {
      if area.has(x, y) { suits(:plane(number), planes, rays, x, y) }
    }
  }
}

inline fn Fitter.give(edit self, rays: Rays, square: Square, area: Area, number: Int) {
  proved require @is_right(rays) and is_square_of(rays, square) and square.within(rays.area) == area
  proved require suits_area(number, @planes, rays, area)
  claim @is_right(rays)

  proof cells.area_has_own_cells(rays, square, area)
  @cells.set_number(area, u16(number))
}

// Returns the number of a plane that fits a whole square.
fn Fitter.number_for(edit self, rays: Rays, square: Square, area: Area, choice: Choice) -> Int? {
  proved require @is_right(rays) and is_square_of(rays, square) and square.within(rays.area) == area
  claim @is_right(rays)
  claim if result is some(number) { suits_area(number, @planes, rays, area) }
  claim result is not none or have_all_failed()

  if rays.misses > 0 and @cells.have_a_miss(area) {
    return if @cells.are_all_sky(rays, area) { sky_number } else { none }
  }

  (try @planes.for_square(rays, square, area, choice)) + 1
}

spec fn leaf_suits(leaf: Leaf?, planes: Planes, rays: Rays, x: Coordinate, y: Coordinate) -> Bool {
  leaf is some(found) and any source: Source {
    found.gives(x, y, source) and suits(source, planes, rays, x, y)
  }
}

spec fn leaves_suit(leaves: [Leaf?], planes: Planes, rays: Rays) -> Bool {
  every x: Coordinate {
    every y: Coordinate {
      if rays.area.has(x, y) and leaf_index(x, y) < leaves.size {
        leaf_suits(leaves[leaf_index(x, y)], planes, rays, x, y)
      }
    }
  }
}

fn Fitter.leaves(edit self, rays: Rays, approach: Approach) -> List<Leaf?> {
  proved require @is_right(rays) and rays.is_tile() and rays.is_loaded()
  claim @planes.all_fit(rays)
    and result.size == bricks_across * bricks_across
    and leaves_suit(result, @planes, rays)

  var leaves = List<Leaf?>()
  leaves.reserve(bricks_across * bricks_across)
  for i in 0..bricks_across * bricks_across {
    invariant @is_right(rays) and leaves.size == i and leaves_suit(leaves, @planes, rays)

    (x, y) =
      (rays.area.x + i % bricks_across * brick_side, rays.area.y + i / bricks_across * brick_side)
    leaves.push(@leaf(rays, Square { x, y, side: brick_side }, approach))
  }

  leaves
}

// Returns none if the square is off the map.
fn Fitter.leaf(edit self, rays: Rays, square: Square, approach: Approach) -> Leaf? {
  proved require @is_right(rays) and rays.is_loaded() and dividing.is_brick_of(rays, square)
  claim @is_right(rays) and @planes.extends(old @planes, rays)
  claim every x: Coordinate {
    every y: Coordinate {
      if rays.area.has(x, y) and square.has(x, y) { leaf_suits(result, @planes, rays, x, y) }
    }
  }

  area = try square.within(rays.area)
  proof cells.area_has_own_cells(rays, square, area)
  if @cells.common_number(area) is some(number) { return :plane(number) }
  :brick(@divider.brick(rays, edit @planes, square, @cells, approach))
}
