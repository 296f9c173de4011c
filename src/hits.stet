// What a caller says of each ray.

import ./plane { Coordinate, Sample, sky_depth, unit }

// The depths at which a ray enters and leaves the first solid object that it meets.
pub data Hit { enter: u32, leave: u32 }

pub type BackwardRay { pub x: Int, pub y: Int }

BackwardRay is Shown {
  fn text(self) -> Text {
    "the ray at ({@x}, {@y}) leaves its object before it enters it"
  }
}

// Whether storing some depth for a ray keeps the same surfaces lit.
pub spec fn allows(hit: Hit?, depth: Int) -> Bool {
  Hit { enter, leave } = hit else return depth == sky_depth
  enter <= depth < leave or (depth == enter and depth == leave)
}

// The same depths, as the levels that a plane may have at the ray.
pub spec fn limits(hit: Hit?, x: Coordinate, y: Coordinate) -> Sample {
  opaque

  claim result.x == x
    and result.y == y
    and every depth: Int { result.allows(depth) == allows(hit, depth) }

  (low, high) = if hit is some(Hit { enter, leave }) {
    (Int(enter), if enter == leave { Int(leave) } else { Int(leave) - 1 })
  } else {
    (sky_depth, sky_depth)
  }

  Sample { x, y, low: low * unit, high: high * unit + unit - 1 }
}

// Returns the nearest and the farthest depth that may be stored for a ray.
pub fn allowed_depths(hit: Hit?) -> (Int, Int) {
  require if hit is some(solid) { solid.enter <= solid.leave }
  claim if hit is some(solid) {
    solid.enter == result.0 <= result.1 <= solid.leave
      and (result.1 < solid.leave or solid.enter == solid.leave)
  } else {
    result.0 == sky_depth and result.1 == sky_depth
  }

  // A test is lit up to the stored depth, so storing `leave` would light the object's far side.
  Hit { enter, leave } = hit else return (sky_depth, sky_depth)
  (enter, max(Int(enter), Int(leave) - 1))
}
