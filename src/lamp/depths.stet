// Turns distances in the world into a map's depths, with a lamp's margins built in.
//
// A point's nearness is in proportion to 1 / its distance along its face's axis, so it's linear
// across a face for the points of any plane. Its depth is `infinite_depth` less its nearness.
//
// This is part of a lamp's format.

import ../hits { Hit }
import ../patch { Patch, PatchDepth, PatchSide }
import ./faces { Block, Faces }
import ./settings { Vector }

// The distances at which a ray enters and leaves the first solid that it meets.
pub data Passage { enter: F64, leave: F64 }

pub type RayFault = not_a_number | too_near | backward

pub data BadRay { direction: Vector, fault: RayFault }

BadRay is Shown {
  fn text(self) -> Text {
    problem = match @fault {
      :not_a_number => "has a distance that's not a number"
      :too_near => "enters its solid nearer than the near distance"
      :backward => "leaves its solid before it enters it"
    }

    "the ray toward ({@direction.x}, {@direction.y}, {@direction.z}) {problem}"
  }
}

pub inline fn Passage.fault(self, near: F64) -> RayFault? {
  if near <= @enter <= @leave { return none }
  if @enter.is_nan() or @leave.is_nan() { return :not_a_number }
  if @enter < near { :too_near } else { :backward }
}

const infinite_depth = 4_294_967_295.0

// The nearness of a point that's the near distance along its face's axis. It makes the longest ray
// start at a depth of 0.
pub fn scale_of(faces: Faces) -> F64 { infinite_depth / faces.longest_ray() }

// A plane has to be lit up to the first of these times the distance where a ray enters. It has to
// be dark from the second, unless it's still in the solid.
const lit_margin = 1.0001
const dark_margin = 1.001

// Both margins are drawn in by this factor, for the rounding of floats,
const float_allowance = 1.000001

// and then by this many depths. A patch's depth and slopes are each rounded by up to a half, and
// its last point is seven steps across and seven down. There are 50 depths between the margins at
// worst, which is for the farthest solid in the middle of the widest spot.
const patch_allowance = 8

// Returns the depths that may be stored for a ray that has no fault, or none if its solid is too
// far to count. `at_near` is the ray's nearness at the near distance.
pub inline fn Passage.hit(self, near: F64, at_near: F64) -> Hit? {
  if @enter > 10_000.0 * near or @enter == F64.infinity() { return none }
  hit_between(at_near * (near / @enter), at_near * (near / @leave))
}

// This is given the nearness where a ray enters its solid, and where it leaves.
inline fn hit_between(entering: F64, leaving: F64) -> Hit {
  require 50_000.0 <= entering <= 1.000001 * infinite_depth, 0.0 <= leaving <= entering
  claim result.enter < result.leave
  claim F64(result.enter) - 7.9 >= infinite_depth - entering / 1.0001
  claim F64(result.leave) + 7.9 <= infinite_depth - min(leaving, entering / 1.001)
  claim never panics

  last_lit = entering * (1.0 / (lit_margin * float_allowance))
  first_dark = min(leaving, entering * (1.0 / dark_margin)) * float_allowance
  Hit {
    enter: u32(whole((infinite_depth - last_lit).ceil()) + patch_allowance),
    leave: u32(whole((infinite_depth - first_dark).floor()) - patch_allowance),
  }
}

inline fn whole(depth: F64) -> Int {
  depth.to_int(0, u32.max_value()) else panic("a ray with no fault has a depth in range")
}

// Returns the points where a block's rays meet a plane, or none if they're too near or too steep
// for a patch. A ray's nearness there is its `facing` times `gain`. If it never meets the plane,
// that's not above 0, and so the point is behind any solid.
pub inline fn patch_on(block: Block, gain: F64, width: PatchSide) -> Patch? {
  Patch {
    x: block.x,
    y: block.y,
    width,
    height: width,
    depth: try rounded(infinite_depth - gain * block.facing),
    slope_x: try rounded(-gain * block.across),
    slope_y: try rounded(-gain * block.down),
  }
}

inline fn rounded(depth: F64) -> PatchDepth? {
  claim if result is some(nearest) { (F64(nearest) - depth).abs() <= 0.5001 }

  (depth + 0.5).floor().to_int(-(1 << 35), 1 << 35)
}

// One point's depth. Before the map's first depth it's lit anyway, and if its ray never meets its
// plane, the nearness is below 0 or isn't a number.
pub fn depth_at(nearness: F64) -> Int {
  u32.max_value() - nearness.to_int_clamped(0, u32.max_value())
}
