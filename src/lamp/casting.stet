// Casts a lamp's rays, and packs them as a plain map.

import ../../shadowpack
import ../hits { BackwardRay, Hit }
import ../plane { Coordinate }
import ./depths { BadRay, Passage }
import ./faces { Faces, Span, no_span }
import ./fillers { Fillers }
import ./settings { Settings, Vector }

// The settings have passed their check.
pub fn packed_map<E>(lamp: Settings, cast: pure fn(Vector) -> Passage? fails E) -> List<u8>
    fails E | BadRay {
  faces = Faces.of(lamp)
  scale = depths.scale_of(faces)
  var filled = Fillers.empty()
  if lamp.shape is :spot(_) {
    few = Faces.of(Settings { ..lamp, side: fillers.sketch_side(lamp.side) })
    bytes = Plan.of_sketch(few, lamp.near, scale).pack(cast)
    sketch = shadowpack.open(bytes) catch _ { panic("a map that's just been packed opens") }
    filled = Fillers.following(sketch, few, faces)
  }

  Plan.of(faces, lamp.near, scale, filled).pack(cast)
}

// Which of a map's rays are cast, which of those can fail the bake, and what the rest get.
type Plan {
  faces: Faces,
  near: F64,
  scale: F64,
  rows: List<Row>,
  fillers: Fillers,
  max_thickness: u32 = u32.max_value(),  // A hit is trimmed to this much of its middle.
}
  claim @near > 0.0
  claim every y, row in @rows {
    every x in 0..@faces.map_width() { row.checked.lacks(x) or @faces.is_in_beam(x, y) }
  }

data Row { cast: Span, checked: Span }

fn Plan.of(faces: Faces, near: F64, scale: F64, take filled: Fillers) -> Plan {
  require near > 0.0
  claim result.rows.size == faces.map_height() and every y, row in result.rows {
    every x in 0..faces.map_width() { row.checked.lacks(x) == not faces.is_in_beam(x, y) }
  }

  rows = List.filled_by(faces.map_height(), y => Row {
    cast: faces.readable_span(y),
    checked: faces.beam_span(y),
  })

  Plan { faces, near, scale, rows, fillers: filled }
}

// A sketch's rays aren't the lamp's own, so they can't fail its bake.
fn Plan.of_sketch(faces: Faces, near: F64, scale: F64) -> Plan {
  require near > 0.0

  rows = List.filled_by(faces.map_height(), y => Row { cast: faces.beam_span(y), checked: no_span })
  Plan {
    faces,
    near,
    scale,
    rows,
    fillers: Fillers.sky(faces),
    max_thickness: fillers.sketch_thickness,
  }
}

// A test near a spot's rim reads a few rays outside the beam. If one of those has a fault, it's
// dark from the near distance on, so that no light leaks along it.
const blocked = Hit { enter: 0, leave: 0 }

// Keep this the only call of `cast`. With a second, the compiler no longer inlines the caller's
// code here, and the demo takes 40% longer to bake.
fn Plan.pack<E>(self, cast: pure fn(Vector) -> Passage? fails E) -> List<u8> fails E | BadRay {
  shadowpack.pack(@faces.map_width(), @faces.map_height(), (x, y) => {
    if @rows[y].cast.lacks(x) { return @fillers.at(x, y) }
    ray = @faces.ray(x, y)
    length = ray.length()
    direction = ray.scale(1.0 / length)
    @hit(x, y, direction, @scale * length, try cast(direction))
  }) catch BackwardRay {
    panic("there are always depths between a ray's margins")
  }
}

// This is all that's done with the caller's distances. `at_near` is as for `Passage.hit`.
inline fn Plan.hit(
  self,
  x: Coordinate,
  y: Coordinate,
  direction: Vector,
  at_near: F64,
  passage: Passage,
) -> Hit? fails BadRay {
  claim if x < @faces.map_width() and not @faces.is_in_beam(x, y) { succeeds }
  claim if y < @rows.size {
    succeeds == (@rows[y].checked.lacks(x) or @near <= passage.enter <= passage.leave)
  }

  claim if succeeds and result is some(hit) { hit.enter <= hit.leave }

  if passage.fault(@near) is some(fault) {
    if @rows[y].checked.lacks(x) { return blocked }
    fail BadRay { direction, fault }
  }

  // If this trimming is moved to the loop above, the demo takes 25% longer to bake.
  Hit { enter, leave } = try passage.hit(@near, at_near)
  if leave - enter <= @max_thickness { return Hit { enter, leave } }
  trim = (leave - enter - @max_thickness) / 2
  Hit { enter: enter + trim, leave: leave - trim }
}
