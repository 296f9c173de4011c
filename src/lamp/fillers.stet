// What a spot packs in place of the rays that it doesn't cast.
//
// No test reads those, so anything is right. But the map is smallest, and quickest to test, if the
// sky or the plane that's at the rim can carry on across them. So each square of them loosely
// follows the nearest rays of a sketch, which is the same beam with far fewer rays.

import vectors { Vec2, vec2 }
import ../../shadowpack { ShadowMap }
import ../grid { brick_side }
import ../hits { Hit }
import ../plane { Coordinate }
import ./faces { Faces }

// There's one for each brick's square, in reading order.
pub type Fillers { across: Int, squares: List<Filler?> }

// The hit is that of the square's first ray. The others' follow the slopes, and stay in range.
data Filler { first: Hit, slope_x: i32 = 0, slope_y: i32 = 0 }

pub fn Fillers.sky(faces: Faces) -> Fillers {
  across = faces.map_width().ceil_div(brick_side)
  Fillers { across, squares: List<Filler?>.filled(across * across, none) }
}

// For a bulb, which casts all of its rays.
pub fn Fillers.empty() -> Fillers { Fillers { across: 0, squares: [] } }

// A sketch has about one ray for each square. Its side is even, so that it has no ray exactly along
// the aim, which the caller may never have had to cast.
pub fn sketch_side(side: Int) -> Int { max(16, (side / brick_side).round_up(2)) }

// A plane is drawn toward the middles of its rays' intervals, so a sketch keeps little but those.
pub const sketch_thickness = u32(4)

pub fn Fillers.following(sketch: ShadowMap, sketch_faces: Faces, faces: Faces) -> Fillers {
  across = faces.map_width().ceil_div(brick_side)
  squares = List.filled_by(across * across, i => {
    (x, y) = (i % across * brick_side, i / across * brick_side)
    (column, row) = sketch_faces.beam_ray_near(faces.place(x + brick_side / 2, y + brick_side / 2))
    depth = sketch.depth(column, row) else return none
    slopes = slopes_at(sketch, sketch_faces, column, row) else return Filler.around(depth)
    first = F64(depth) + slopes.dot(faces.place(x, y) - sketch_faces.place(column, row))
    Filler.sloping(first, slopes, faces, x, y) else Filler.around(depth)
  })

  Fillers { across, squares }
}

// Returns how a sketch's depth changes for each unit across and down its face, unless it bends or
// has an edge near a ray. That's measured toward the aim, where it has more rays.
fn slopes_at(sketch: ShadowMap, faces: Faces, x: Int, y: Int) -> Vec2<F64>? {
  place = faces.place(x, y)
  (across, down) = (if place.x > 0.0 { -1 } else { 1 }, if place.y > 0.0 { -1 } else { 1 })
  steps = vec2(
    F64(across) * try even_step(k => sketch.depth(x + k * across, y)),
    F64(down) * try even_step(k => sketch.depth(x, y + k * down)),
  )

  steps.scale(1.0 / faces.step)
}

// Returns the step from each of three depths to the next, if those are the same but for rounding.
// That includes a caller's, who may measure in 32-bit floats.
fn even_step(depth: fn(Int) -> u32?) -> F64? {
  (a, b, c) = (Int(try depth(0)), Int(try depth(1)), Int(try depth(2)))
  rounding = 2 * Int(sketch_thickness) + (u32.max_value() - a) / 4096
  if (a - 2 * b + c).abs() > rounding { none } else { F64(c - a) / 2.0 }
}

// From half as far to infinitely far. An interval that's wider on the near side would tilt the
// planes at the rim, and none could be shared.
fn Filler.around(depth: u32) -> Filler {
  Filler {
    first: Hit { enter: depth.saturating_sub(u32.max_value() - depth), leave: u32.max_value() },
  }
}

// Carries a flat surface across the square at (x, y), whose first ray has some depth. Returns none
// if it would leave the range of depths, as it does at a horizon.
fn Filler.sloping(depth: F64, slopes: Vec2<F64>, faces: Faces, x: Int, y: Int) -> Filler? {
  first = try depth.round().to_int(0, u32.max_value())
  slope_x = try i32.of(try (slopes.x * faces.step).round().to_int())
  slope_y = try i32.of(try (slopes.y * faces.step).round().to_int())
  across = Int(slope_x) * (min(faces.map_width() - x, brick_side) - 1)
  down = Int(slope_y) * (min(faces.map_height() - y, brick_side) - 1)
  nearest = try u32.of(first + min(across, 0) + min(down, 0))
  farthest = try u32.of(first + max(across, 0) + max(down, 0))

  // A plane may be off a ray's middle by a hundredth of this. That has to be within the margins of
  // a thin sheet, or the planes at its rim couldn't be shared.
  reach = min(nearest, (u32.max_value() - farthest) / 64)
  Filler { first: Hit { enter: u32(first - reach), leave: u32(first + reach) }, slope_x, slope_y }
}

pub inline fn Fillers.at(self, x: Coordinate, y: Coordinate) -> Hit? {
  Filler { first, slope_x, slope_y } = try @squares[y / brick_side * @across + x / brick_side]
  rise = Int(slope_x) * (x % brick_side) + Int(slope_y) * (y % brick_side)
  Hit { enter: u32(first.enter + rise), leave: u32(first.leave + rise) }
}
