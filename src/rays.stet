// The rays of one tile, and the vector loops that test a cell of them at once. Only a few tiles of
// rays are in memory at a time, so a map can be far larger than memory.

part proofs/rays

import ./grid { Area, Bit, Place, Square, all_rays, block, cell_side, has_bit, set_where }
import ./hits { BackwardRay, Hit, allowed_depths }
import ./plane { Coordinate, Plane, Sample, Slope, sky_depth, unit }

pub const tile_side = 256

// The spare rays keep a cell's rows from competing for the same places in a cache.
const stride = tile_side + cell_side

// A ray has the nearest depth that may be stored for it in its low half, and the farthest in its
// high half. This one hit nothing, and allows no depth at all.
const miss = u64(1)

pub type Rays { pub readonly area: Area, pub readonly misses: Int, rays: List<u64> }

pub fn Rays.new() -> Rays {
  Rays { area: Area { x: 0, y: 0, width: 1, height: 1 }, misses: 0, rays: [] }
}

spec fn Rays.at(self, x: Int, y: Int) -> u64 {
  opaque
  @rays.get(y % tile_side * stride + x % tile_side) else miss
}

pub spec fn Rays.is_miss(self, x: Int, y: Int) -> Bool { @at(x, y) == miss }
pub spec fn Rays.nearest(self, x: Int, y: Int) -> Int { @at(x, y) & 0xffff_ffff }
pub spec fn Rays.farthest(self, x: Int, y: Int) -> Int { @at(x, y) >> 32 }

// Whether a depth may be stored for a ray.
pub spec fn Rays.allows(self, x: Int, y: Int, depth: Int) -> Bool {
  if @is_miss(x, y) { depth == sky_depth } else { @nearest(x, y) <= depth <= @farthest(x, y) }
}

// The same depths, as levels.
pub spec fn Rays.limits(self, x: Coordinate, y: Coordinate) -> Sample {
  (low, high) = if @is_miss(x, y) {
    (sky_depth, sky_depth)
  } else {
    (@nearest(x, y), @farthest(x, y))
  }

  Sample { x, y, low: low * unit, high: high * unit + unit - 1 }
}

// How far a plane could move either way and still fit a ray. It's negative if it doesn't fit.
pub spec fn Rays.room(self, tested: Plane, x: Int, y: Int) -> Int {
  opaque
  level = tested.level_at(x, y)
  min(level - @nearest(x, y) * unit, @farthest(x, y) * unit + unit - 1 - level)
}

pub spec fn Rays.is_tile(self) -> Bool {
  @area.x % tile_side == 0
    and @area.y % tile_side == 0
    and max(@area.width, @area.height) <= tile_side
}

// Whether no ray is backward, and `misses` is right when it says that none or all of them miss.
pub spec fn Rays.is_loaded(self) -> Bool {
  opaque
  every x in @area.x..@area.x + @area.width {
    every y in @area.y..@area.y + @area.height {
      if @is_miss(x, y) {
        @misses > 0
      } else {
        @misses < @area.width * @area.height and @nearest(x, y) <= @farthest(x, y)
      }
    }
  }
}

// Replaces the rays with those of another area, and asks for each once, by its column and row.
pub inline fn Rays.load<E>(edit self, area: Area, cast: fn(Int, Int) -> Hit? fails E)
    fails E | BackwardRay {
  require area.x % tile_side == 0, area.y % tile_side == 0
  require area.width <= tile_side, area.height <= tile_side
  claim if succeeds { @area == area and @is_loaded() }
  claim if succeeds {
    every x in area.x..area.x + area.width {
      every y in area.y..area.y + area.height {
        if cast(x - area.x, y - area.y) returns hit { @limits(x, y) == hits.limits(hit, x, y) }
      }
    }
  }

  @area = area
  @rays.grow_to(stride * area.height.round_up(cell_side), 0)
  var misses = 0
  for row in 0..area.height {
    invariant 0 <= misses <= row * area.width
    invariant every at in 0..row * stride {
      if at % stride < area.width {
        is_counted(@rays[at], misses, row * area.width)
          and if cast(at % stride, at / stride) returns hit { stands_for(@rays[at], hit) }
      }
    }

    edit line = @rays[row * stride..row * stride + area.width]
    misses += load_row(edit line, area.x, area.y + row, column => cast(column, row))
  }

  @misses = misses
  prove every x in area.x..area.x + area.width {
    every y in area.y..area.y + area.height {
      is_counted(@at(x, y), misses, area.height * area.width)
        and if cast(x - area.x, y - area.y) returns hit { stands_for(@at(x, y), hit) }
    }
  } by {
    at = y % tile_side * stride + x % tile_side
    prove at % stride == x - area.x and at / stride == y - area.y and @at(x, y) == @rays[at]
  }
}

// Whether a ray is in order, and agrees with how many missed out of some number.
spec fn is_counted(ray: u64, misses: Int, count: Int) -> Bool {
  if ray == miss { misses > 0 } else { misses < count and nearest_of(ray) <= farthest_of(ray) }
}

spec fn stands_for(ray: u64, hit: Hit?) -> Bool {
  opaque
  Hit { enter, leave } = hit else return ray == miss
  ray != miss
    and enter <= leave
    and nearest_of(ray) == enter
    and farthest_of(ray) == max(Int(enter), Int(leave) - 1)
}

// Loads a row whose first ray is at (x, y), and returns how many missed.
inline fn load_row<E>(edit line: [u64], x: Int, y: Int, cast: fn(Int) -> Hit? fails E) -> Int
    fails E | BackwardRay {
  claim if succeeds {
    0 <= result <= line.size and every column, ray in line {
      is_counted(ray, result, line.size) and if cast(column) returns hit { stands_for(ray, hit) }
    }
  }

  var misses = 0
  for column in 0..line.size {
    invariant 0 <= misses <= column
    invariant every done in 0..column {
      is_counted(line[done], misses, column)
        and if cast(done) returns hit { stands_for(line[done], hit) }
    }

    if cast(column) is some(hit) {
      if hit.enter > hit.leave { fail BackwardRay { x: x + column, y } }
      line[column] = packed(hit)
    } else {
      line[column] = miss
      misses += 1
    }
  }

  misses
}

inline fn packed(hit: Hit) -> u64 {
  claim stands_for(result, hit)

  (nearest, farthest) = allowed_depths(hit)
  u64(nearest) | (u64(farthest) << 32)
}

inline fn nearest_of(ray: u64) -> Int { Int(ray & 0xffff_ffff) }
inline fn farthest_of(ray: u64) -> Int { Int(ray >> 32) }

inline fn Rays.index(self, x: Coordinate, y: Coordinate) -> Int {
  y % tile_side * stride + x % tile_side
}

// Returns the levels that a plane may have at a ray that hit something.
pub inline fn Rays.sample(self, x: Coordinate, y: Coordinate) -> Sample {
  claim result.x == x and result.y == y
  claim result.low == @nearest(x, y) * unit and result.high == @farthest(x, y) * unit + unit - 1

  ray = @rays[@index(x, y)]
  Sample { x, y, low: nearest_of(ray) * unit, high: farthest_of(ray) * unit + unit - 1 }
}

pub inline fn Rays.sample_in(self, cell: Square, ray: Bit) -> Sample {
  @sample(cell.x + (ray & 7), cell.y + (ray >> 3))
}

// A cell's rays, each at `8 * row + column`, with more of the tile between its rows.
pub data Cell { rays: [u64] } where rays.size == 7 * stride + 8

pub spec fn Cell.at(self, bit: Int) -> u64 { @rays.get(bit / 8 * stride + bit % 8) else miss }

pub spec fn Cell.is_at(self, rays: Rays, x: Int, y: Int) -> Bool {
  every bit in 0..64 { @at(bit) == rays.at(x + bit % 8, y + bit / 8) }
}

pub inline fn Rays.cell(self, x: Coordinate, y: Coordinate) -> Cell {
  claim if x % 8 == 0 and y % 8 == 0 { result.is_at(self, x, y) }

  first = @index(x, y)
  Cell { rays: @rays[first..first + 7 * stride + 8] }
}

pub inline fn Cell.nearest(self, row: Place, column: Place) -> Int {
  nearest_of(@rays[row * stride + column])
}

pub inline fn Cell.farthest(self, row: Place, column: Place) -> Int {
  farthest_of(@rays[row * stride + column])
}

pub inline fn is_in(set: u64, row: Place, column: Place) -> Bool {
  claim result == has_bit(set, 8 * row + column) by bits

  (set >> (8 * row)) & (u64(1) << column) != 0
}

// Returns the least of a number that each ray of a set has.
pub inline fn least_in(set: u64, number: fn(Place, Place) -> Int) -> Int {
  claim every bit in 0..64 {
    if has_bit(set, bit) { result <= number(bit / 8, bit % 8) }
  }

  claim result == Int.max_value()
    or any bit in 0..64 { has_bit(set, bit) and result == number(bit / 8, bit % 8) }

  var lanes = [Int.max_value(); 8], least = Int.max_value()
  spec var rows = [0; 8]
  for row in 0..8 {
    invariant every bit in 0..8 * row {
      if has_bit(set, bit) { lanes[bit % 8] <= number(bit / 8, bit % 8) }
    }

    invariant every lane in 0..8 {
      0 <= rows[lane] < 8
        and (lanes[lane] == Int.max_value()
          or (has_bit(set, 8 * rows[lane] + lane) and lanes[lane] == number(rows[lane], lane)))
    }

    for k in 0..8 {
      invariant every bit in 0..8 * row + k {
        if has_bit(set, bit) { lanes[bit % 8] <= number(bit / 8, bit % 8) }
      }

      invariant every lane in 0..8 {
        0 <= rows[lane] < 8
          and (lanes[lane] == Int.max_value()
            or (has_bit(set, 8 * rows[lane] + lane) and lanes[lane] == number(rows[lane], lane)))
      }

      lower = min(lanes[k], number(row, k))
      spec rows[k] = if is_in(set, row, k) and lower < lanes[k] { row } else { rows[k] }
      lanes[k] = if is_in(set, row, k) { lower } else { lanes[k] }
    }
  }

  for k in 0..8 { least = min(least, lanes[k]) }
  prove every lane in 0..8 {
    (8 * rows[lane] + lane) / 8 == rows[lane] and (8 * rows[lane] + lane) % 8 == lane
  }

  least
}

// Returns the rays of a cell that are on the map.
pub inline fn Rays.on_map(self, x: Coordinate, y: Coordinate) -> u64 {
  claim every bit in 0..64 {
    has_bit(result, bit)
      == (x + bit % 8 < @area.x + @area.width and y + bit / 8 < @area.y + @area.height)
  }

  block(min(@area.x + @area.width - x, 8), min(@area.y + @area.height - y, 8))
}

// The bits of any rays that are off the map mean nothing.
pub simd fn Rays.misses_in(self, square: Square) -> u64 {
  claim if square.is_of_cells() {
    every bit in 0..64 {
      has_bit(result, bit) == @is_miss(square.x + bit % 8, square.y + bit / 8)
    }
  }

  cell = @cell(square.x, square.y)
  set_where((row, k) => cell.rays[row * stride + k] == miss)
}

// A plane's levels in one cell. Each of a tile's planes passes through one of its rays, so they're
// far smaller than a level on the whole map can be.
data Levels { first: Int where -(1 << 52) <= it <= 1 << 52, slope_x: Slope, slope_y: Slope }

spec fn Levels.at(self, bit: Int) -> Int {
  opaque
  @first + @slope_x * (bit % 8) + @slope_y * (bit / 8)
}

inline fn Levels.of(plane: Plane, x: Coordinate, y: Coordinate) -> Levels {
  claim every bit in 0..64 { result.at(bit) == plane.level_at(x + bit % 8, y + bit / 8) }

  Levels { first: plane.level(x, y), slope_x: plane.slope_x, slope_y: plane.slope_y }
}

// Returns the rays of a cell that a plane fits. The bits of any that are off the map mean nothing.
pub simd fn Rays.fitted_by(self, plane: Plane, square: Square) -> u64 {
  claim if square.is_of_cells() {
    every bit in 0..64 {
      has_bit(result, bit) == (@room(plane, square.x + bit % 8, square.y + bit / 8) >= 0)
    }
  }

  (cell, levels) = (@cell(square.x, square.y), Levels.of(plane, square.x, square.y))
  set_where((row, k) => cell.fits(levels, row, k))
}

// Returns the rays of a cell that enter within some distance of a plane. The bits of any that miss,
// or are off the map, mean nothing.
pub simd fn Rays.entering_near(self, plane: Plane, square: Square, distance: u32) -> u64 {
  (cell, levels) = (@cell(square.x, square.y), Levels.of(plane, square.x, square.y))
  set_where((row, k) => {
    gap = levels.first + levels.slope_x * k + levels.slope_y * row - cell.nearest(row, k) * unit
    neither_is_negative(distance + gap, distance - gap)
  })
}

inline fn Cell.fits(self, levels: Levels, row: Place, k: Place) -> Bool {
  claim result == (@room(levels, 8 * row + k) >= 0)
  claim never panics

  level = levels.first + levels.slope_x * k + levels.slope_y * row
  neither_is_negative(level - @nearest(row, k) * unit, @farthest(row, k) * unit + unit - 1 - level)
}

inline fn neither_is_negative(a: Int, b: Int) -> Bool {
  claim result == (a >= 0 and b >= 0) by bits

  a | b >= 0
}

spec fn Cell.room(self, levels: Levels, bit: Int) -> Int {
  opaque
  min(
    levels.at(bit) - Int(@at(bit) & 0xffff_ffff) * unit,
    Int(@at(bit) >> 32) * unit + unit - 1 - levels.at(bit),
  )
}

// Returns 64 times a plane's least room in a set, plus the bit of a ray where it has that.
inline fn Cell.tightest(self, levels: Levels, set: u64) -> Int {
  claim every bit in 0..64 {
    if has_bit(set, bit) {
      result < Int.max_value() and result >> 6 <= @room(levels, bit)
    }
  }

  claim result == Int.max_value()
    or (has_bit(set, result & 63) and result >> 6 == @room(levels, result & 63))

  least_in(set, (row, k) => @room_and_bit(levels, row, k))
}

inline fn Cell.room_and_bit(self, levels: Levels, row: Place, k: Place) -> Int {
  claim result == 64 * @room(levels, 8 * row + k) + 8 * row + k and result < Int.max_value()
  claim never panics

  level = 64 * levels.first + 64 * levels.slope_x * k
  down = 64 * levels.slope_y * row
  above = (level + k) + (down + 8 * row) - @nearest(row, k) * (64 * unit)
  below = (64 * (unit - 1) + k - level) + (8 * row - down) + @farthest(row, k) * (64 * unit)
  min(above, below)
}

// Whether a ray is on the map, in a square, and in `set` in its cell.
pub spec fn Rays.has(self, square: Square, set: u64, x: Int, y: Int) -> Bool {
  square.x <= x < min(square.x + square.side, @area.x + @area.width)
    and square.y <= y < min(square.y + square.side, @area.y + @area.height)
    and has_bit(set, 8 * (y % 8) + x % 8)
}

// Returns a ray that a plane doesn't fit, or else the one that leaves it the least room, out of a
// square's rays that are in `set` in their cells.
pub simd fn Rays.tightest(self, plane: Plane, square: Square, set: u64) -> Sample {
  claim every x: Coordinate {
    every y: Coordinate {
      if square.is_of_cells() and @has(square, set, x, y) and plane.fits(result) {
        plane.room_at(result) <= @room(plane, x, y)
      }
    }
  }

  // No other ray can count against the plane.
  claim every x: Coordinate {
    every y: Coordinate {
      if square.is_of_cells() and @has(square, set, x, y) {
        @has(square, set, result.x, result.y)
          and plane.room_at(result) == @room(plane, result.x, result.y)
      }
    }
  }

  right = min(square.x + square.side, @area.x + @area.width)
  bottom = min(square.y + square.side, @area.y + @area.height)
  var least = Least { number: Int.max_value(), x: square.x, y: square.y }, y: Int = square.y
  while y < bottom and least.number >= 0 {
    invariant (y - square.y) % 8 == 0 and y >= square.y
    invariant if square.is_of_cells() {
      least.is_least_before(self, plane, square, set, square.x, y)
    }

    var x: Int = square.x
    while x < right {
      invariant (x - square.x) % 8 == 0 and x >= square.x
      invariant if square.is_of_cells() { least.is_least_before(self, plane, square, set, x, y) }

      is_whole = (set == all_rays) & (x + 8 <= right) & (y + 8 <= bottom)
      number = if is_whole {
        @tightest_in_cell(plane, x, y, all_rays)
      } else {
        @tightest_in_cell(plane, x, y, set & @on_map(x, y))
      }

      if number < least.number { least = Least { number, x, y } }
      x += cell_side
    }

    y += cell_side
  }

  @sample(least.x + (least.number & 7), least.y + ((least.number >> 3) & 7))
}

// What `Cell.tightest` returned for the cell at (x, y).
data Least { number: Int, x: Int, y: Int }

spec fn Least.is_of(self, rays: Rays, plane: Plane) -> Bool {
  @number == Int.max_value()
    or @number >> 6 == rays.room(plane, @x + (@number & 7), @y + ((@number >> 3) & 7))
}

spec fn Least.is_among(self, rays: Rays, square: Square, set: u64) -> Bool {
  @number == Int.max_value() or rays.has(square, set, @x + (@number & 7), @y + ((@number >> 3) & 7))
}

// Whether it's the least for the cells that come before the one at (left, top).
spec fn Least.is_least_before(
  self,
  rays: Rays,
  plane: Plane,
  square: Square,
  set: u64,
  left: Int,
  top: Int,
) -> Bool {
  @is_of(rays, plane) and @is_among(rays, square, set) and every x: Coordinate {
    every y: Coordinate {
      if rays.has(square, set, x, y) and (y < top or (y < top + 8 and x < left)) {
        @number < Int.max_value() and @number >> 6 <= rays.room(plane, x, y)
      }
    }
  }
}

inline fn Rays.tightest_in_cell(
  self,
  plane: Plane,
  left: Coordinate,
  top: Coordinate,
  set: u64,
) -> Int {
  claim if left % 8 == 0 and top % 8 == 0 {
    Least { number: result, x: left, y: top }.is_of(self, plane) and every x in left..left + 8 {
      every y in top..top + 8 {
        if has_bit(set, 8 * (y % 8) + x % 8) {
          result < Int.max_value() and result >> 6 <= @room(plane, x, y)
        }
      }
    }
  }

  claim result == Int.max_value() or has_bit(set, result & 63)

  (cell, levels) = (@cell(left, top), Levels.of(plane, left, top))
  proof cell_has_rays(self, plane, left, top, cell, levels)
  cell.tightest(levels, set)
}

// Returns the least and the most that a plane could be raised, and fit a set of a cell's rays. If
// the least is the greater, the plane has the wrong slopes.
pub simd fn Rays.lift_range(self, plane: Plane, square: Square, set: u64) -> (Int, Int) {
  claim every x in square.x..square.x + 8 {
    every y in square.y..square.y + 8 {
      if square.is_of_cells() and has_bit(set, 8 * (y % 8) + x % 8) {
        @nearest(x, y) * unit <= plane.level_at(x, y) + result.0
          and plane.level_at(x, y) + result.1 < (@farthest(x, y) + 1) * unit
      }
    }
  }

  (cell, levels) = (@cell(square.x, square.y), Levels.of(plane, square.x, square.y))
  above = least_in(set, (row, k) => {
    levels.first + levels.slope_x * k + levels.slope_y * row - cell.nearest(row, k) * unit
  })

  below = least_in(set, (row, k) => {
    cell.farthest(row, k) * unit - (levels.first + levels.slope_x * k + levels.slope_y * row)
  })

  proof cell_has_rays(self, plane, square.x, square.y, cell, levels)
  (-above, below + unit - 1)
}
