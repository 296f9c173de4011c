// The squares that a map is divided into.

import ./plane { Coordinate, max_side }

// A cell is the smallest square. A set of its rays is a u64, with the bit `8 * row + column` for
// each.
pub const cell_side = 8
pub const all_rays = u64.max_value()

pub type Bit = Int where 0 <= it < 64

// The bit that a ray has in its cell.
pub fn ray_bit(x: Coordinate, y: Coordinate) -> Bit { (y & 7) * 8 + (x & 7) }

// A brick is 8 by 8 cells, and a set of its cells is a u64 too.
pub const brick_side = 64

// The bit that a ray's cell has in its brick.
pub fn cell_bit(x: Coordinate, y: Coordinate) -> Bit { ray_bit(x >> 3, y >> 3) }

// Whether a block of up to 8 by 8 rays is all in one brick's square.
pub inline fn is_in_one_brick(x: Coordinate, y: Coordinate, width: Int, height: Int) -> Bool {
  require 1 <= width <= 8, 1 <= height <= 8
  claim result == (x % 64 + width <= 64 and y % 64 + height <= 64)

  ((x & 63) + width - 1) | ((y & 63) + height - 1) < 64
}

pub fn has_bit(set: u64, bit: Bit) -> Bool { (set >> bit) & 1 == 1 }

pub proof fn first_bit_is_set(set: u64) {
  require set != 0
  claim set.trailing_zeros() < 64 and has_bit(set, set.trailing_zeros())
}

pub inline fn take_first(edit set: u64) -> Bit {
  require set != 0
  claim has_bit(old set, result) and set < old set
  claim every bit in 0..64 {
    has_bit(set, bit) == (has_bit(old set, bit) and bit != result)
  } by bits

  first = set.trailing_zeros()
  set &= set - 1
  first
}

pub inline fn for_each_bit(set: u64, visit: fn(Bit)) {
  var rest = set
  while rest != 0 {
    visit(rest.trailing_zeros())
    rest &= rest - 1
  }
}

// A row or a column of a cell.
pub type Place = Int where 0 <= it < 8

// Returns the set of the rays of a cell that pass a test.
pub inline fn set_where(passes: fn(Place, Place) -> Bool) -> u64 {
  claim every bit in 0..64 { has_bit(result, bit) == passes(bit / 8, bit % 8) }

  var found = u64(0)
  for row in 0..8 {
    invariant every bit in 0..64 {
      has_bit(found, bit) == (bit < 8 * row and passes(bit / 8, bit % 8))
    }

    var in_row = u64(0)
    for k in 0..8 {
      invariant in_row < 256
        and every bit in 0..8 { has_bit(in_row, bit) == (bit < k and passes(row, bit)) }

      in_row |= if passes(row, k) { u64(1) << k } else { 0 }
    }

    prove every bit in 0..64 {
      has_bit(found | (in_row <<% (8 * row)), bit)
        == (has_bit(found, bit) or (bit / 8 == row and has_bit(in_row, bit % 8)))
    } by bits

    found |= in_row << (8 * row)
  }

  found
}

// The set of the first columns of the first rows.
pub fn block(columns: Int, rows: Int) -> u64 {
  require 1 <= columns <= 8, 1 <= rows <= 8
  claim every bit in 0..64 {
    has_bit(result, bit) == (bit % 8 < columns and bit / 8 < rows)
  }

  (u64(0xff) >> (8 - columns)) * (u64(0x0101_0101_0101_0101) >> (64 - 8 * rows))
}

// Moves a set across and down. It has to stay in the cell.
pub inline fn moved(set: u64, across: Place, down: Place) -> u64 {
  proved require every bit in 0..64 {
    if has_bit(set, bit) { bit % 8 + across < 8 and bit / 8 + down < 8 }
  }

  claim every bit in 0..64 {
    has_bit(result, bit)
      == (bit % 8 >= across and bit / 8 >= down and has_bit(set, bit - (8 * down + across)))
  } by bits

  claim never panics

  set << (8 * down + across)
}

// Its side is a power of two, and x and y are multiples of that.
pub data Square { x: Coordinate, y: Coordinate, side: Int }

pub spec fn Square.is_of_cells(self) -> Bool {
  @x % 8 == 0 and @y % 8 == 0 and @side % 8 == 0 and @side > 0
}

pub proof fn ray_is_at_bit(cell: Square, x: Int, y: Int) {
  require cell.is_of_cells(), cell.x <= x < cell.x + 8, cell.y <= y < cell.y + 8

  spec bit = 8 * (y % 8) + x % 8
  claim 0 <= bit < 64 and cell.x + bit % 8 == x and cell.y + bit / 8 == y
}

pub proof fn ray_is_in_brick(square: Square, x: Coordinate, y: Coordinate) {
  require square.x % 64 == 0,
    square.y % 64 == 0,
    square.x <= x < square.x + 64,
    square.y <= y < square.y + 64
  claim square.x + 8 * (cell_bit(x, y) % 8) + ray_bit(x, y) % 8 == x
  claim square.y + 8 * (cell_bit(x, y) / 8) + ray_bit(x, y) / 8 == y
}

// Quarters are numbered in reading order.
pub fn Square.quarter(self, index: Int) -> Square {
  half = @side / 2
  Square { x: @x + index % 2 * half, y: @y + index / 2 * half, side: half }
}

pub fn Square.has(self, x: Int, y: Int) -> Bool { @x <= x < @x + @side and @y <= y < @y + @side }

pub type Side = Int where 1 <= it <= max_side

pub fn root_bits(width: Side, height: Side) -> Int {
  claim 6 <= result <= 20 and max(width, height) <= 1 << result

  u64(max(max(width, height), brick_side) - 1).bit_width()
}

// The square at the top of a map's tree. It may reach past the map.
pub fn root_square(width: Side, height: Side) -> Square {
  Square { x: 0, y: 0, side: 1 << root_bits(width, height) }
}

// A rectangle of rays on a map.
pub data Area { x: Coordinate, y: Coordinate, width: Int, height: Int } where width > 0, height > 0

pub spec fn Area.has(self, x: Int, y: Int) -> Bool {
  @x <= x < @x + @width and @y <= y < @y + @height
}

// Returns the part of a square that's in an area, given that it doesn't start before the area does.
pub fn Square.within(self, area: Area) -> Area? {
  (width, height) = (area.x + area.width - @x, area.y + area.height - @y)
  if width <= 0 or height <= 0 { return none }
  Area { x: @x, y: @y, width: min(width, @side), height: min(height, @side) }
}
