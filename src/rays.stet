// The rays of one tile, and the vector loops that test a cell of them at once. Only a few tiles of
// rays are in memory at a time, so a map can be far larger than memory.

import ./grid { Area, Bit, Place, Square, all_rays, block, cell_side, set_where }
import ./hits { BackwardRay, Hit, allowed_depths }
import ./plane { Coordinate, Plane, Sample, Slope, unit }

pub const tile_side = 256

// The spare rays keep a cell's rows from competing for the same places in a cache.
const stride = tile_side + cell_side

// A ray has the nearest depth that may be stored for it in its low half, and the farthest in its
// high half. This one hit nothing, and allows no depth at all.
const miss = u64(1)

pub type Rays { pub readonly area: Area, pub readonly misses: Int, rays: List<u64> }

pub fn Rays.new() -> Rays {
  Rays { area: Area { x: 0, y: 0, width: 1, height: 1 }, misses: 0, rays: [] }
}

// Replaces the rays with those of another area, and asks for each once, by its column and row.
pub inline fn Rays.load<E>(edit self, area: Area, cast: fn(Int, Int) -> Hit? fails E)
    fails E | BackwardRay {
  require area.width <= tile_side, area.height <= tile_side

  @area = area
  @rays.grow_to(stride * area.height.round_up(cell_side), 0)
  var misses = 0
  for row in 0..area.height {
    for column, edit ray in @rays[row * stride..row * stride + area.width] {
      if cast(column, row) is some(hit) {
        if hit.enter > hit.leave { fail BackwardRay { x: area.x + column, y: area.y + row } }
        (nearest, farthest) = allowed_depths(hit)
        ray = u64(nearest) | (u64(farthest) << 32)
      } else {
        ray = miss
        misses += 1
      }
    }
  }

  @misses = misses
}

inline fn nearest_of(ray: u64) -> Int { Int(ray & 0xffff_ffff) }
inline fn farthest_of(ray: u64) -> Int { Int(ray >> 32) }

inline fn Rays.index(self, x: Coordinate, y: Coordinate) -> Int {
  y % tile_side * stride + x % tile_side
}

// Returns the levels that a plane may have at a ray that hit something.
pub inline fn Rays.sample(self, x: Coordinate, y: Coordinate) -> Sample {
  ray = @rays[@index(x, y)]
  Sample { x, y, low: nearest_of(ray) * unit, high: farthest_of(ray) * unit + unit - 1 }
}

pub inline fn Rays.sample_in(self, cell: Square, ray: Bit) -> Sample {
  @sample(cell.x + (ray & 7), cell.y + (ray >> 3))
}

// A cell's rays, each at `8 * row + column`, with more of the tile between its rows.
pub data Cell { rays: [u64] } where rays.size == 7 * stride + 8

pub inline fn Rays.cell(self, x: Coordinate, y: Coordinate) -> Cell {
  first = @index(x, y)
  Cell { rays: @rays[first..first + 7 * stride + 8] }
}

pub inline fn Cell.nearest(self, row: Place, column: Place) -> Int {
  nearest_of(@rays[row * stride + column])
}

pub inline fn Cell.farthest(self, row: Place, column: Place) -> Int {
  farthest_of(@rays[row * stride + column])
}

pub inline fn is_in(set: u64, row: Place, column: Place) -> Bool {
  (set >> (8 * row)) & (u64(1) << column) != 0
}

// Returns the least of a number that each ray of a set has.
pub inline fn least_in(set: u64, number: fn(Place, Place) -> Int) -> Int {
  var lanes = [Int.max_value(); 8], least = Int.max_value()
  for row in 0..8 {
    for k in 0..8 {
      lower = min(lanes[k], number(row, k))
      lanes[k] = if is_in(set, row, k) { lower } else { lanes[k] }
    }
  }

  for k in 0..8 { least = min(least, lanes[k]) }
  least
}

// Returns the rays of a cell that are on the map.
pub inline fn Rays.on_map(self, x: Coordinate, y: Coordinate) -> u64 {
  block(min(@area.x + @area.width - x, 8), min(@area.y + @area.height - y, 8))
}

// The bits of any rays that are off the map mean nothing.
pub simd fn Rays.misses_in(self, square: Square) -> u64 {
  cell = @cell(square.x, square.y)
  set_where((row, k) => cell.rays[row * stride + k] == miss)
}

// A plane's levels in one cell. Each of a tile's planes passes through one of its rays, so they're
// far smaller than a level on the whole map can be.
data Levels { first: Int where -(1 << 52) <= it <= 1 << 52, slope_x: Slope, slope_y: Slope }

inline fn Levels.of(plane: Plane, x: Coordinate, y: Coordinate) -> Levels {
  Levels { first: plane.level(x, y), slope_x: plane.slope_x, slope_y: plane.slope_y }
}

// Returns the rays of a cell that a plane fits. The bits of any that are off the map mean nothing.
pub simd fn Rays.fitted_by(self, plane: Plane, square: Square) -> u64 {
  (cell, levels) = (@cell(square.x, square.y), Levels.of(plane, square.x, square.y))
  set_where((row, k) => {
    level = levels.first + levels.slope_x * k + levels.slope_y * row
    ((level - cell.nearest(row, k) * unit) | (cell.farthest(row, k) * unit + unit - 1 - level)) >= 0
  })
}

// Returns 64 times a plane's least room in a set, plus the bit of a ray where it has that.
inline fn Cell.tightest(self, levels: Levels, set: u64) -> Int {
  least_in(set, (row, k) => {
    level = 64 * levels.first + 64 * levels.slope_x * k
    down = 64 * levels.slope_y * row
    above = (level + k) + (down + 8 * row) - @nearest(row, k) * (64 * unit)
    below = (64 * (unit - 1) + k - level) + (8 * row - down) + @farthest(row, k) * (64 * unit)
    min(above, below)
  })
}

// Returns a ray that a plane doesn't fit, or else the one that leaves it the least room, out of a
// square's rays that are in `set` in their cells.
pub simd fn Rays.tightest(self, plane: Plane, square: Square, set: u64) -> Sample {
  right = min(square.x + square.side, @area.x + @area.width)
  bottom = min(square.y + square.side, @area.y + @area.height)
  var least = Int.max_value(), found_x: Int = square.x, found_y: Int = square.y
  for y in square.y..bottom by cell_side {
    for x in square.x..right by cell_side {
      (cell, levels) = (@cell(x, y), Levels.of(plane, x, y))
      tightest = if (set == all_rays) & (x + 8 <= right) & (y + 8 <= bottom) {
        cell.tightest(levels, all_rays)
      } else {
        cell.tightest(levels, set & @on_map(x, y))
      }

      if tightest < least { (least, found_x, found_y) = (tightest, x, y) }
    }

    if least < 0 { break }
  }

  @sample(found_x + (least & 7), found_y + ((least >> 3) & 7))
}

// Returns the least and the most that a plane could be raised, and fit a set of a cell's rays. If
// the least is the greater, the plane has the wrong slopes.
pub simd fn Rays.lift_range(self, plane: Plane, square: Square, set: u64) -> (Int, Int) {
  (cell, levels) = (@cell(square.x, square.y), Levels.of(plane, square.x, square.y))
  above = least_in(set, (row, k) => {
    levels.first + levels.slope_x * k + levels.slope_y * row - cell.nearest(row, k) * unit
  })

  below = least_in(set, (row, k) => {
    cell.farthest(row, k) * unit - (levels.first + levels.slope_x * k + levels.slope_y * row)
  })

  (-above, below + unit - 1)
}
