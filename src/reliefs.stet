// Fits a relief to rays of one cell, whatever their depths.

import ./grid { Square, all_rays }
import ./plane { Plane, Slope, fraction_bits, unit }
import ./rays { Rays, is_in, least_in }
import ./surface { Relief, Row, relief_header_size, stored_bits }

pub data Fitted { relief: Relief, bottom: Row, heights: [u32; 64] }

pub fn Fitted.size(self) -> Int {
  relief_header_size + (@bottom + 1 - @relief.top) * @relief.bits
}

pub fn Fitted.write(self, edit out: List<u8>) { @relief.write(@heights, @bottom, edit out) }

// Heights that need more bits than this may be too rough for any tilt to help.
const rough_bits = 20

// Fits a set of rays that hit something, with the slopes of `trend` if they help.
pub fn fit(rays: Rays, cell: Square, set: u64, trend: Plane) -> Fitted {
  slopes = if set == all_rays { corner_trend(rays, cell) else trend } else { trend }
  (slope_x, slope_y) = (whole(slopes.slope_x), whole(slopes.slope_y))
  tilted = on_tilt(rays, cell, set, slope_x, slope_y)
  if tilted is some(found) and found.relief.bits <= rough_bits { return found }
  flat = on_tilt(rays, cell, set, 0, 0) else panic("32 bits hold any depth")
  if tilted is some(found) and found.relief.bits < flat.relief.bits { found } else { flat }
}

// Four corners follow a twisted sheet more closely than any three do.
fn corner_trend(rays: Rays, cell: Square) -> Plane? {
  [a, b, c, d] = [
    rays.sample_in(cell, 0).low,
    rays.sample_in(cell, 7).low,
    rays.sample_in(cell, 56).low,
    rays.sample_in(cell, 63).low,
  ]
  Plane {
    base: 0,
    slope_x: try Slope.of((b - a + d - c) / 14),
    slope_y: try Slope.of((c - a + d - b) / 14),
  }
}

fn whole(slope: Slope) -> i32 { i32((slope + unit / 2) >> fraction_bits) }

// Uses the coarsest heights that the slack allows. Returns none if a rise could pass 32 bits.
simd fn on_tilt(rays: Rays, square: Square, set: u64, slope_x: i32, slope_y: i32) -> Fitted? {
  require set != 0

  // The tilt goes as deep as it can without passing through any object.
  cell = rays.cell(square.x, square.y)
  (across, down) = (Int(slope_x), Int(slope_y))
  base = least_in(set, (row, k) => cell.farthest(row, k) - (across * k + down * row))
  highest = -least_in(set, (row, k) => across * k + down * row - cell.nearest(row, k))
  first: surface.TiltBase = base

  // A ray needs a rise of `need`, and has room for more. There's a multiple of 2^shift between
  // those, for any shift up to the highest bit where `need - 1` and `room` differ.
  var needs = [[0; 8]; 8], lanes = [Int.max_value(); 8], differing = Int(u32.max_value())
  for row in 0..8 {
    for k in 0..8 {
      tilt = first + across * k + down * row
      needs[row][k] = if is_in(set, row, k) { max(cell.nearest(row, k) - tilt, 0) } else { 0 }
      changed = (needs[row][k] - 1) ^ (cell.farthest(row, k) - tilt)
      lanes[k] = if needs[row][k] > 0 { min(lanes[k], changed) } else { lanes[k] }
    }
  }

  for k in 0..8 { differing = min(differing, lanes[k]) }
  shift: surface.Shift = u64(differing).bit_width() - 1
  tallest = (max(highest - first, 0) + (1 << shift) - 1) >> shift
  if tallest << shift > u32.max_value() { return none }

  var heights = [u32(0); 64]
  for row in 0..8 {
    for k in 0..8 {
      heights[8 * row + k] = u32((needs[row][k] + ((1 << shift) - 1)) >> shift)
    }
  }

  bits = stored_bits(u64(tallest).bit_width())
  top = set.trailing_zeros() / 8
  relief = Relief { base: first, slope_x, slope_y, bits, shift, top }
  Fitted { relief, bottom: (set.bit_width() - 1) / 8, heights }
}
