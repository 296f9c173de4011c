// Casts a lamp's rays, and packs them as a plain map.

import ../../shadowpack
import ../hits { BackwardRay, Hit }
import ./depths { BadRay, Passage, infinite_depth }
import ./faces { Faces, Span }
import ./settings { Settings, Vector }

// Which of a lamp's rays are cast, and which of those can fail its bake.
pub type Plan { faces: Faces, near: F64, scale: F64, rows: List<Row> }

data Row { cast: Span, checked: Span }

// The settings have passed their check.
pub fn Plan.of(lamp: Settings) -> Plan {
  faces = Faces.of(lamp)
  Plan {
    faces,
    near: lamp.near,
    scale: infinite_depth / faces.longest_ray(),
    rows: List.filled_by(faces.map_height(), y => Row {
      cast: faces.readable_span(y),
      checked: faces.beam_span(y),
    }),
  }
}

// A test near a spot's rim reads a few rays outside the beam. If one of those has a fault, it's
// dark from the near distance on, so that no light leaks along it.
const blocked = Hit { enter: 0, leave: 0 }

// No test reads a ray that isn't cast, so any plane will do there.
const any_depth = Hit { enter: 0, leave: u32.max_value() }

pub fn Plan.pack<E>(self, cast: pure fn(Vector) -> Passage? fails E) -> List<u8> fails E | BadRay {
  shadowpack.pack(@faces.map_width(), @faces.map_height(), (x, y) => {
    if @rows[y].cast.lacks(x) { return any_depth }
    ray = @faces.ray(x, y)
    length = ray.length()
    direction = ray.scale(1.0 / length)
    passage = try cast(direction)
    if passage.fault(@near) is some(fault) {
      if @rows[y].checked.lacks(x) { return blocked }
      fail BadRay { direction, fault }
    }

    passage.hit(@near, @scale * length)
  }) catch BackwardRay {
    panic("there are always depths between a ray's margins")
  }
}
