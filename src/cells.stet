// What's known of each of a tile's cells: its rays that hit nothing, and any plane that has it all.

import ./brick { Source }
import ./covering { Piece, Planes }
import ./grid { Area, Square, cell_side, has_bit }
import ./plane { Coordinate }
import ./rays { Rays, tile_side }

// A tile's planes are numbered from 1, after the sky.
pub const sky_number = 0

// In place of a plane's number, a cell that's to be divided has this.
pub const divided = u16.max_value()

const cells_across = tile_side / cell_side

pub data Cells {
  misses: [u64; cells_across * cells_across] = [0; cells_across * cells_across],
  numbers: [u16; cells_across * cells_across] = [0; cells_across * cells_across],
}

pub inline fn cell_index(x: Coordinate, y: Coordinate) -> Int {
  y % tile_side / cell_side * cells_across + x % tile_side / cell_side
}

// Whether a ray may get its depth from some source.
pub spec fn suits(source: Source, planes: Planes, rays: Rays, x: Int, y: Int) -> Bool {
  match source {
    :plane(number) => if number == sky_number {
      rays.is_miss(x, y)
    } else {
      planes.covers(rays, number - 1, x, y)
    }
    :depth(depth) => rays.allows(x, y, depth)
  }
}

pub spec fn Cells.have_misses(self, rays: Rays) -> Bool {
  every x: Coordinate {
    every y: Coordinate {
      if rays.area.has(x, y) {
        has_bit(@misses[cell_index(x, y)], 8 * (y % 8) + x % 8) == rays.is_miss(x, y)
      }
    }
  }
}

pub spec fn Cells.have_planes(self, planes: Planes, rays: Rays) -> Bool {
  every x: Coordinate {
    every y: Coordinate {
      number = @numbers[cell_index(x, y)]
      if rays.area.has(x, y) and number != divided { suits(:plane(number), planes, rays, x, y) }
    }
  }
}

// Whether an area starts at a cell, and stays in one tile.
pub spec fn is_in_tile(area: Area) -> Bool {
  area.x % 8 == 0
    and area.y % 8 == 0
    and area.x % tile_side + area.width <= tile_side
    and area.y % tile_side + area.height <= tile_side
}

pub fn Cells.find_misses(edit self, rays: Rays) {
  proved require rays.is_tile() and rays.is_loaded()
  claim @have_misses(rays)

  if rays.misses == 0 { return @misses.fill(0) }
  area = rays.area
  for row in 0..area.height.ceil_div(cell_side) {
    invariant @have_misses_before(rays, 0, row)

    for column in 0..area.width.ceil_div(cell_side) {
      invariant @have_misses_before(rays, column, row)

      cell = Square { x: area.x + cell_side * column, y: area.y + cell_side * row, side: cell_side }
      @misses[row * cells_across + column] = misses_on_map(rays, cell)
    }
  }
}

spec fn Cells.have_misses_before(self, rays: Rays, column: Int, row: Int) -> Bool {
  every x: Coordinate {
    every y: Coordinate {
      if rays.area.has(x, y) and cell_index(x, y) < row * cells_across + column {
        has_bit(@misses[cell_index(x, y)], 8 * (y % 8) + x % 8) == rays.is_miss(x, y)
      }
    }
  }
}

inline fn misses_on_map(rays: Rays, cell: Square) -> u64 {
  proved require cell.is_of_cells()
  claim every x in cell.x..cell.x + 8 {
    every y in cell.y..cell.y + 8 {
      if rays.area.has(x, y) { has_bit(result, 8 * (y % 8) + x % 8) == rays.is_miss(x, y) }
    }
  }

  rays.misses_in(cell) & rays.on_map(cell.x, cell.y)
}

// Returns a cell's rays that hit something.
pub inline fn Cells.hits(self, rays: Rays, cell: Square) -> Piece {
  Piece { square: cell, rays: rays.on_map(cell.x, cell.y) & ~@misses[cell_index(cell.x, cell.y)] }
}

// The same for each of a tile's cells, in reading order.
pub fn Cells.all_hits(self, rays: Rays) -> List<Piece> {
  var pieces = List<Piece>()
  area = rays.area
  for y in area.y..area.y + area.height by cell_side {
    for x in area.x..area.x + area.width by cell_side {
      pieces.push(@hits(rays, Square { x, y, side: cell_side }))
    }
  }

  pieces
}

// A cell's index in that order.
pub fn place_in(tile: Area, cell: Square) -> Int {
  (cell.y - tile.y) / cell_side * tile.width.ceil_div(cell_side) + (cell.x - tile.x) / cell_side
}

pub fn Cells.have_a_miss(self, area: Area) -> Bool {
  var found = u64(0)
  for y in area.y..area.y + area.height by cell_side {
    first = cell_index(area.x, y)
    for set in @misses[first..first + area.width.ceil_div(cell_side)] { found |= set }
  }

  found != 0
}

pub fn Cells.are_all_sky(self, rays: Rays, area: Area) -> Bool {
  proved require @have_misses(rays) and is_in_tile(area)
  claim if result { is_sky_before(rays, area, 0, cells_across) }

  for row in 0..area.height.ceil_div(cell_side) {
    for column in 0..area.width.ceil_div(cell_side) {
      invariant is_sky_before(rays, area, column, row)

      cell = Square { x: area.x + cell_side * column, y: area.y + cell_side * row, side: cell_side }
      if not @is_sky(rays, cell) { return false }
    }
  }

  true
}

inline fn Cells.is_sky(self, rays: Rays, cell: Square) -> Bool {
  proved require @have_misses(rays) and cell.is_of_cells()
  claim every x in cell.x..cell.x + 8 {
    every y in cell.y..cell.y + 8 {
      if result and rays.area.has(x, y) { rays.is_miss(x, y) }
    }
  }

  @hits(rays, cell).rays == 0
}

// Whether every ray misses, in the cells of an area that come before some column and row of them.
pub spec fn is_sky_before(rays: Rays, area: Area, column: Int, row: Int) -> Bool {
  every x: Coordinate {
    every y: Coordinate {
      is_before = y < area.y + 8 * row or (y < area.y + 8 * row + 8 and x < area.x + 8 * column)
      if rays.area.has(x, y) and area.has(x, y) and is_before { rays.is_miss(x, y) }
    }
  }
}

// Whether the cell at some index is in the first rows of an area's cells.
pub spec fn is_among(area: Area, rows: Int, index: Int) -> Bool {
  (left, top) = (area.x % tile_side / cell_side, area.y % tile_side / cell_side)
  left <= index % cells_across < left + (area.width + 7) / 8
    and top <= index / cells_across < top + rows
}

pub inline fn Cells.set_number(edit self, area: Area, number: u16) {
  proved require is_in_tile(area)
  claim @misses == old @misses
  claim every index, own in @numbers {
    own == if is_among(area, (area.height + 7) / 8, index) { number } else { (old @numbers)[index] }
  }

  for row in 0..area.height.ceil_div(cell_side) {
    first = cell_index(area.x, area.y) + row * cells_across
    @numbers[first..first + area.width.ceil_div(cell_side)].fill(number)
  }
}

// Returns the number of a plane that has all of an area's cells.
pub fn Cells.common_number(self, area: Area) -> u16? {
  proved require is_in_tile(area)
  claim if result is some(number) {
    number != divided and every index, own in @numbers {
      if is_among(area, (area.height + 7) / 8, index) { own == number }
    }
  }

  number = @numbers[cell_index(area.x, area.y)]
  if number == divided { return none }
  for row in 0..area.height.ceil_div(cell_side) {
    first = cell_index(area.x, area.y) + row * cells_across
    if @numbers[first..first + area.width.ceil_div(cell_side)].any(other => other != number) {
      return none
    }
  }

  number
}

pub proof fn area_has_own_cells(rays: Rays, square: Square, area: Area) {
  require is_square_of(rays, square), square.within(rays.area) == area
  claim is_in_tile(area)
  claim every x: Coordinate {
    every y: Coordinate {
      if rays.area.has(x, y) {
        is_among(area, (area.height + 7) / 8, cell_index(x, y)) == area.has(x, y)
      }
    }
  } by {
    prove cell_index(x, y) % cells_across == x % tile_side / cell_side
    prove cell_index(x, y) / cells_across == y % tile_side / cell_side
  }
}

pub spec fn is_square_of(rays: Rays, square: Square) -> Bool {
  rays.is_tile()
    and square.is_of_cells()
    and square.side is 8 | 16 | 32 | 64 | 128 | 256
    and square.x >= rays.area.x
    and square.y >= rays.area.y
}
