// What a spot packs in place of the rays that it doesn't cast.
//
// No test reads those, so anything is right. But the map is smallest, and quickest to test, if the
// sky or the plane that's at the rim can carry on across them. So each square of them loosely
// follows the nearest ray of a sketch, which is the same beam with far fewer rays.

import ../../shadowpack { ShadowMap }
import ../grid { brick_side }
import ../hits { Hit }
import ../plane { Coordinate }
import ./faces { Faces }

// There's one for each brick's square, in reading order.
pub type Fillers { across: Int, squares: List<Hit?> }

pub fn Fillers.sky(faces: Faces) -> Fillers {
  across = faces.map_width().ceil_div(brick_side)
  Fillers { across, squares: List<Hit?>.filled(across * across, none) }
}

// For a bulb, which casts all of its rays.
pub fn Fillers.empty() -> Fillers { Fillers { across: 0, squares: [] } }

// A sketch has about one ray for each square. Its side is even, so that it has no ray exactly along
// the aim, which the caller may never have had to cast.
pub fn sketch_side(side: Int) -> Int { max(16, (side / brick_side).round_up(2)) }

pub fn Fillers.following(sketch: ShadowMap, sketch_faces: Faces, faces: Faces) -> Fillers {
  across = faces.map_width().ceil_div(brick_side)
  squares = List.filled_by(across * across, i => {
    (x, y) = (i % across * brick_side + brick_side / 2, i / across * brick_side + brick_side / 2)
    (column, row) = sketch_faces.beam_ray_near(faces.place(x, y))
    sketch.depth(column, row).map(around)
  })

  Fillers { across, squares }
}

// From half as far to infinitely far. A plane is drawn toward the middles of its rays' intervals,
// so one that's wider on the near side would tilt the planes at the rim, and none could be shared.
fn around(depth: u32) -> Hit {
  Hit { enter: depth.saturating_sub(u32.max_value() - depth), leave: u32.max_value() }
}

pub inline fn Fillers.at(self, x: Coordinate, y: Coordinate) -> Hit? {
  @squares[y / brick_side * @across + x / brick_side]
}
