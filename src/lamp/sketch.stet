// A spot's sketch is the same beam with far fewer rays. It's packed before the spot itself, just to
// choose the fillers: each square of those loosely follows the sketch's nearest rays.

import vectors { Vec2, vec2 }
import ../../shadowpack { ShadowMap }
import ../grid { brick_side }
import ../hits { Hit }
import ./casting { Plan }
import ./depths { BadRay, Passage }
import ./faces { Faces }
import ./fillers { Filler, Fillers }
import ./settings { Settings, Vector }

// A plane is drawn toward the middles of its rays' intervals, so a sketch keeps little but those.
const max_thickness = u32(4)

// A caller may measure in 32-bit floats, so a flat surface can seem to bend by this part of its
// nearness.
const float_noise_divisor = 4096

type Sketch { faces: Faces, map: ShadowMap }

// `faces` are the spot's own.
pub fn fillers_for<E>(
  spot: Settings,
  faces: Faces,
  cast: pure fn(Vector) -> Passage? fails E,
) -> Fillers fails E | BadRay {
  few = Faces.of(Settings { ..spot, side: side_for(spot.side) })

  // Its rays aren't the spot's own, so they can't fail the bake. Its depths have the spot's scale,
  // since the fillers copy them.
  bytes = Plan.unchecked(few, spot.near, depths.scale_of(faces)).pack(:sketch, cast)
  map = shadowpack.open(bytes) catch _ { panic("a map that's just been packed opens") }
  sketch = Sketch { faces: few, map }
  Fillers.by_square(faces, (x, y) => sketch.filler(faces, x, y))
}

// A sketch has about one ray for each square. Its side is even, so that it has no ray exactly along
// the aim, which the caller may never have had to cast.
fn side_for(spot_side: Int) -> Int { max(16, (spot_side / brick_side).round_up(2)) }

// Returns the middle of a hit, which is all that a sketch keeps.
pub inline fn trimmed(hit: Hit) -> Hit {
  claim if hit.enter <= hit.leave { hit.enter <= result.enter <= result.leave <= hit.leave }

  Hit { enter, leave } = hit
  if leave - enter <= max_thickness { return hit }
  trim = (leave - enter - max_thickness) / 2
  Hit { enter: enter + trim, leave: leave - trim }
}

// Returns the filler for the square at (x, y) on the spot's map, or none for the sky.
fn Sketch.filler(self, spot: Faces, x: Int, y: Int) -> Filler? {
  (column, row) = @faces.beam_ray_near(spot.place(x + brick_side / 2, y + brick_side / 2))
  depth = try @map.depth(column, row)
  slopes = @slopes_at(column, row) else return Filler.around(depth)
  first = F64(depth) + slopes.dot(spot.place(x, y) - @faces.place(column, row))
  Filler.sloping(first, slopes, spot, x, y) else Filler.around(depth)
}

// Returns how the depth changes for each unit across and down the face, unless it bends or has an
// edge near a ray. That's measured toward the aim, where there are more rays.
fn Sketch.slopes_at(self, x: Int, y: Int) -> Vec2<F64>? {
  place = @faces.place(x, y)
  (across, down) = (if place.x > 0.0 { -1 } else { 1 }, if place.y > 0.0 { -1 } else { 1 })
  steps = vec2(
    F64(across) * try even_step(k => @map.depth(x + k * across, y)),
    F64(down) * try even_step(k => @map.depth(x, y + k * down)),
  )

  steps.scale(1.0 / @faces.step)
}

// Returns the step from each of three depths to the next, if those are the same but for rounding.
fn even_step(depth: fn(Int) -> u32?) -> F64? {
  (a, b, c) = (Int(try depth(0)), Int(try depth(1)), Int(try depth(2)))
  rounding = 2 * Int(max_thickness) + (u32.max_value() - a) / float_noise_divisor
  if (a - 2 * b + c).abs() > rounding { none } else { F64(c - a) / 2.0 }
}
