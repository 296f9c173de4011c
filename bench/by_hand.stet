// The graveyard's lamp as a plain map, with its own depths, slopes and bias. The demo did this
// before there were lamps, and a lamp's test is timed against it.

import shadowpack { Hit, Patch, ShadowMap }
import ../demo/camera { Camera }
import ../demo/solids { Vector }

// Nothing is nearer to the lamp than this.
const near = 1.0

// Going by 1 / distance, as a depth buffer does, keeps flat surfaces flat in the map.
pub fn depth_of(distance: F64) -> F64 { (1.0 - near / distance) * F64(u32.max_value()) }

pub fn cast(light: Camera, x: Int, y: Int) -> Hit? {
  (passage, _) = try light.first_solid(x, y)
  Hit { enter: whole_depth(passage.enter), leave: whole_depth(passage.leave) }
}

fn whole_depth(distance: F64) -> u32 {
  u32(depth_of(distance).to_int(0, u32.max_value()) else panic("a solid is too near the lamp"))
}

// How far a surface is moved toward the lamp, so that rounding can't make it shadow itself.
const bias = 4096

// Returns how much of the lamp reaches a point, from 0 to 1, by testing the 4 by 4 rays around it.
pub fn visibility(map: ShadowMap, lamp: Camera, point: Vector, normal: Vector) -> F64 {
  (across, down) = lamp.place(point) else return 0.0
  x = (across - 1.0).floor().to_int_clamped(-4, map.width())
  y = (down - 1.0).floor().to_int_clamped(-4, map.height())
  depth = depth_on_surface(lamp, point, normal, x, y)
  patch = Patch {
    x,
    y,
    width: 4,
    height: 4,
    depth: depth - bias,
    slope_x: depth_on_surface(lamp, point, normal, x + 1, y) - depth,
    slope_y: depth_on_surface(lamp, point, normal, x, y + 1) - depth,
  }

  1.0 - F64(map.shadows(patch).count_ones()) / 16.0
}

// The depth at which one of the lamp's rays meets the flat surface through a point.
fn depth_on_surface(lamp: Camera, point: Vector, normal: Vector, x: Int, y: Int) -> Int {
  distance = normal.dot(point - lamp.position) / normal.dot(lamp.direction(x, y))
  depth_of(distance).to_int_clamped(0, u32.max_value())
}
