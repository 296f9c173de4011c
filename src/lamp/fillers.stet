// What a spot packs in place of the rays that it doesn't cast.
//
// No test reads those, so anything is right. But the map is smallest, and quickest to test, if the
// sky or the plane that's at the rim can carry on across them. `sketch` finds out what that is.

import vectors { Vec2 }
import ../grid { brick_side }
import ../hits { Hit }
import ../plane { Coordinate }
import ./faces { Faces }

// A sloping filler reaches this part of its nearness to each side of its surface. A plane may be
// off a ray's middle by a hundredth of that, which has to be within the margins of a thin sheet, or
// the planes at its rim couldn't be shared.
const reach_divisor = 64

// There's one for each brick's square, in reading order. One that's none is the sky.
pub type Fillers { across: Int, squares: List<Filler?> }

// The hit is that of the square's first ray. The others' follow the slopes, and stay in range.
pub type Filler { first: Hit, slope_x: i32 = 0, slope_y: i32 = 0 }

// `filler_at` is given the first ray of each square of a spot's map.
pub fn Fillers.by_square(faces: Faces, filler_at: fn(Int, Int) -> Filler?) -> Fillers {
  across = faces.map_width().ceil_div(brick_side)
  squares = List.filled_by(across * across, i => {
    filler_at(i % across * brick_side, i / across * brick_side)
  })

  Fillers { across, squares }
}

// From half as far to infinitely far. An interval that's wider on the near side would tilt the
// planes at the rim, and none could be shared.
pub fn Filler.around(depth: u32) -> Filler {
  Filler {
    first: Hit { enter: depth.saturating_sub(u32.max_value() - depth), leave: u32.max_value() },
  }
}

// Carries a flat surface across the square at (x, y), whose first ray has some depth. Returns none
// if it would leave the range of depths, as it does at a horizon.
pub fn Filler.sloping(depth: F64, slopes: Vec2<F64>, faces: Faces, x: Int, y: Int) -> Filler? {
  first = try depth.round().to_int(0, u32.max_value())
  slope_x = try i32.of(try (slopes.x * faces.step).round().to_int())
  slope_y = try i32.of(try (slopes.y * faces.step).round().to_int())
  across = Int(slope_x) * (min(faces.map_width() - x, brick_side) - 1)
  down = Int(slope_y) * (min(faces.map_height() - y, brick_side) - 1)
  nearest = try u32.of(first + min(across, 0) + min(down, 0))
  farthest = try u32.of(first + max(across, 0) + max(down, 0))
  reach = min(nearest, (u32.max_value() - farthest) / reach_divisor)
  Filler { first: Hit { enter: u32(first - reach), leave: u32(first + reach) }, slope_x, slope_y }
}

pub inline fn Fillers.at(self, x: Coordinate, y: Coordinate) -> Hit? {
  Filler { first, slope_x, slope_y } = try @squares[y / brick_side * @across + x / brick_side]
  rise = Int(slope_x) * (x % brick_side) + Int(slope_y) * (y % brick_side)
  Hit { enter: u32(first.enter + rise), leave: u32(first.leave + rise) }
}
