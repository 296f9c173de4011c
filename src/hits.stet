// What a caller says of each ray.

import ./plane { sky_depth }

// The depths at which a ray enters and leaves the first solid object that it meets.
pub data Hit { enter: u32, leave: u32 }

pub type BackwardRay { pub x: Int, pub y: Int }

BackwardRay is Shown {
  fn text(self) -> Text {
    "the ray at ({@x}, {@y}) leaves its object before it enters it"
  }
}

// Whether storing some depth for a ray keeps the same surfaces lit.
pub spec fn allows(hit: Hit?, depth: Int) -> Bool {
  Hit { enter, leave } = hit else return depth == sky_depth
  depth == enter or enter < depth < leave
}

// Returns the nearest and the farthest depth that may be stored for a ray.
pub fn allowed_depths(hit: Hit?) -> (Int, Int) {
  require if hit is some(solid) { solid.enter <= solid.leave }
  claim if hit is some(solid) {
    solid.enter == result.0 <= result.1 <= solid.leave
      and (result.1 < solid.leave or solid.enter == solid.leave)
  } else {
    result.0 == sky_depth and result.1 == sky_depth
  }

  // A test is lit up to the stored depth, so storing `leave` would light the object's far side.
  Hit { enter, leave } = hit else return (sky_depth, sky_depth)
  (enter, max(Int(enter), Int(leave) - 1))
}
