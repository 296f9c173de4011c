// Casts a lamp's rays, and packs them as a plain map.

import ../../shadowpack
import ../hits { BackwardRay, Hit }
import ../plane { Coordinate }
import ./depths { BadRay, Passage }
import ./faces { Faces, Span, no_span }
import ./fillers { Fillers }
import ./settings { Settings, Vector }
import ./sketch

// The settings have passed their check.
pub fn packed_map<E>(lamp: Settings, cast: pure fn(Vector) -> Passage? fails E) -> List<u8>
    fails E | BadRay {
  faces = Faces.of(lamp)
  purpose: Purpose = match lamp.shape {
    :bulb => :bulb
    :spot(_) => :spot(sketch.fillers_for(lamp, faces, cast))
  }

  Plan.of(faces, lamp.near).pack(purpose, cast)
}

// What a map is cast for. A bulb casts all of its rays, a spot has fillers for those that it
// doesn't, and a spot's sketch leaves them as sky.
pub type Purpose = bulb | spot(Fillers) | sketch

// Which of a map's rays are cast, and which of those can fail the bake.
pub type Plan { faces: Faces, near: F64, scale: F64, rows: List<Row> }
  claim @near > 0.0
  claim every y, row in @rows {
    every x in 0..@faces.map_width() { row.checked.lacks(x) or @faces.is_in_beam(x, y) }
  }

data Row { cast: Span, checked: Span }

// For a lamp's own map.
fn Plan.of(faces: Faces, near: F64) -> Plan {
  require near > 0.0
  claim result.rows.size == faces.map_height() and every y, row in result.rows {
    every x in 0..faces.map_width() { row.checked.lacks(x) == not faces.is_in_beam(x, y) }
  }

  rows = List.filled_by(faces.map_height(), y => Row {
    cast: faces.readable_span(y),
    checked: faces.beam_span(y),
  })

  Plan { faces, near, scale: depths.scale_of(faces), rows }
}

// Casts just a beam, and lets no ray fail the bake.
pub fn Plan.unchecked(faces: Faces, near: F64, scale: F64) -> Plan {
  require near > 0.0

  rows = List.filled_by(faces.map_height(), y => Row { cast: faces.beam_span(y), checked: no_span })
  Plan { faces, near, scale, rows }
}

// Every purpose shares this loop, so that it's the only call of `cast`. With a second, the compiler
// no longer inlines the caller's code here, and the demo takes 40% longer to bake. It costs about
// as much to read a list from `purpose` after that call, or to unwrap a finished hit and change it.
pub fn Plan.pack<E>(self, purpose: Purpose, cast: pure fn(Vector) -> Passage? fails E) -> List<u8>
    fails E | BadRay {
  shadowpack.pack(@faces.map_width(), @faces.map_height(), (x, y) => {
    if @rows[y].cast.lacks(x) {
      return if purpose is :spot(filled) { filled.at(x, y) } else { none }
    }

    ray = @faces.ray(x, y)
    length = ray.length()
    direction = ray.scale(1.0 / length)
    passage = try cast(direction)
    if not @is_usable(x, y, direction, passage) { return blocked }
    purpose.hit(passage, @near, @scale * length)
  }) catch BackwardRay {
    panic("there are always depths between a ray's margins")
  }
}

// A test near a spot's rim reads a few rays outside the beam. If one of those has a fault, it's
// dark from the near distance on, so that no light leaks along it.
const blocked = Hit { enter: 0, leave: 0 }

// Returns false for a passage that has a fault, or fails if its ray is one that's checked.
inline fn Plan.is_usable(
  self,
  x: Coordinate,
  y: Coordinate,
  direction: Vector,
  passage: Passage,
) -> Bool fails BadRay {
  claim if x < @faces.map_width() and not @faces.is_in_beam(x, y) { succeeds }
  claim if y < @rows.size {
    succeeds == (@rows[y].checked.lacks(x) or @near <= passage.enter <= passage.leave)
  }

  claim if succeeds { result == (@near <= passage.enter <= passage.leave) }

  fault = passage.fault(@near) else return true
  if @rows[y].checked.lacks(x) { return false }
  fail BadRay { direction, fault }
}

// Returns what's packed for a usable passage. `at_near` is as for `Passage.hit`.
inline fn Purpose.hit(self, passage: Passage, near: F64, at_near: F64) -> Hit? {
  claim if result is some(hit) { hit.enter <= hit.leave }

  whole = try passage.hit(near, at_near)
  if self is :sketch { sketch.trimmed(whole) } else { whole }
}
