// The rays of one tile, as the levels that a plane may have at each. Only one tile of rays is in
// memory at a time, on each core, so a map can be far larger than memory.

import ../../src/grid { Area, Square, cell_side, for_each_bit }
import ../../src/hits { BackwardRay, Hit, allowed_depths }
import ../../src/plane { Coordinate, Plane, Sample, unit }

pub const tile_side = 256

pub type Rays { pub readonly area: Area, low: List<Int>, high: List<Int> }

pub fn Rays.new() -> Rays {
  Rays { area: Area { x: 0, y: 0, width: 1, height: 1 }, low: [0], high: [0] }
}

// Replaces the rays with those of another area, and asks for each once.
pub inline fn Rays.load<E>(edit self, area: Area, cast: fn(Int, Int) -> Hit? fails E)
    fails E | BackwardRay {
  @area = area

  // The spare items let `cell_fit` read whole cells at the map's edges.
  @low.grow_to(area.width * area.height.round_up(cell_side) + cell_side, 0)
  @high.grow_to(@low.size, 0)
  for row in 0..area.height {
    for column in 0..area.width {
      (x, y) = (area.x + column, area.y + row)
      hit = cast(x, y)
      if hit is some(solid) and solid.enter > solid.leave { fail BackwardRay { x, y } }
      (nearest, farthest) = allowed_depths(hit)
      @low[row * area.width + column] = nearest * unit
      @high[row * area.width + column] = farthest * unit + unit - 1
    }
  }
}

fn Rays.index(self, x: Coordinate, y: Coordinate) -> Int {
  (y - @area.y) * @area.width + x - @area.x
}

pub fn Rays.sample(self, x: Coordinate, y: Coordinate) -> Sample {
  Sample { x, y, low: @low[@index(x, y)], high: @high[@index(x, y)] }
}

pub fn Rays.cell_samples(self, cell: Square, rays: u64) -> List<Sample> {
  var samples = List<Sample>()
  for_each_bit(rays, ray => samples.push(@sample(cell.x + ray % 8, cell.y + ray / 8)))
  samples
}

// Returns the ray of an area that leaves a plane the least room.
pub fn Rays.tightest(self, plane: Plane, area: Area) -> Sample {
  var tightest_y = area.y, least = Int.max_value()
  for y in area.y..area.y + area.height {
    (first, end) = (@index(area.x, y), @index(area.x, y) + area.width)
    room = least_room(@low[first..end], @high[first..end], plane.level(area.x, y), plane.slope_x)
    if room < least { (tightest_y, least) = (y, room) }
  }

  for x in area.x..area.x + area.width {
    if plane.room(@sample(x, tightest_y)) == least { return @sample(x, tightest_y) }
  }

  panic("the row has the ray that it was chosen for")
}

fn least_room(low: [Int], high: [Int], first_level: Int, slope: Int) -> Int {
  require low.size == high.size

  var level = first_level, least = Int.max_value()
  for i in 0..low.size {
    least = min(least, min(level - low[i], high[i] - level))
    level = level + slope
  }

  least
}

// Returns the rays of a cell that a plane fits. The bits of any that are off the map mean nothing.
pub fn Rays.cell_fit(self, plane: Plane, cell: Square) -> u64 {
  var found = u64(0), row_level = plane.level(cell.x, cell.y)
  for row in 0..8 {
    first = @index(cell.x, cell.y) + row * @area.width
    (low, high) = (@low[first..first + 8], @high[first..first + 8])
    var in_row = u64(0)
    for i in 0..8 {
      level = row_level + plane.slope_x * i
      in_row |= if (low[i] <= level) & (level <= high[i]) { u64(1) << i } else { 0 }
    }

    found |= in_row << (8 * row)
    row_level += plane.slope_y
  }

  found
}
