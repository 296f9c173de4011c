// Fits a relief to rays of one cell, whatever their depths.

part proofs/reliefs

import ./grid { Bit, Square, all_rays, has_bit }
import ./plane { Plane, Slope, fraction_bits, unit }
import ./rays { Cell, Rays, is_in, least_in }
import ./surface { Relief, Row, Shift, relief_header_size, stored_bits }

pub data Fitted { relief: Relief, bottom: Row, heights: [u32; 64] }

pub spec fn Fitted.is_valid(self) -> Bool {
  opaque
  @relief.top <= @bottom and every height in @heights { @relief.can_hold(height) }
}

pub spec fn Fitted.has(self, bit: Int) -> Bool { 8 * @relief.top <= bit < 8 * @bottom + 8 }
pub spec fn Fitted.depth(self, bit: Int) -> Int { @relief.depth_at(bit, @heights.get(bit) else 0) }

// Whether it gives a set of a cell's rays depths that they allow.
pub spec fn Fitted.fits(self, rays: Rays, cell: Square, set: u64) -> Bool {
  @is_valid() and every bit in 0..64 {
    if has_bit(set, bit) {
      @has(bit) and rays.allows(cell.x + bit % 8, cell.y + bit / 8, @depth(bit))
    }
  }
}

pub spec fn are_hits(rays: Rays, cell: Square, set: u64) -> Bool {
  cell.is_of_cells() and every bit in 0..64 {
    (x, y) = (cell.x + bit % 8, cell.y + bit / 8)
    if has_bit(set, bit) { rays.nearest(x, y) <= rays.farthest(x, y) }
  }
}

pub fn Fitted.size(self) -> Int {
  relief_header_size + (@bottom + 1 - @relief.top) * @relief.bits
}

pub fn Fitted.write(self, edit out: List<u8>) {
  proved require @is_valid()
  claim (old out).is_prefix_of(out)
  claim every bit in 0..64 {
    if @has(bit) { surface.gives_depth(out, (old out).size, bit, @depth(bit)) }
  }

  @relief.write(@heights, @bottom, edit out)
}

// Heights that need more bits than this may be too rough for any tilt to help.
const rough_bits = 20

// Fits a set of rays that hit something, with the slopes of `trend` if they help.
pub fn fit(rays: Rays, cell: Square, set: u64, trend: Plane) -> Fitted {
  proved require are_hits(rays, cell, set)
  claim result.fits(rays, cell, set)

  slopes = if set == all_rays { corner_trend(rays, cell) else trend } else { trend }
  (slope_x, slope_y) = (whole(slopes.slope_x), whole(slopes.slope_y))
  tilted = on_tilt(rays, cell, set, slope_x, slope_y)
  if tilted is some(found) and found.relief.bits <= rough_bits { return found }
  flat = on_tilt(rays, cell, set, 0, 0) else panic("32 bits hold any depth")
  if tilted is some(found) and found.relief.bits < flat.relief.bits { found } else { flat }
}

// Four corners follow a twisted sheet more closely than any three do.
fn corner_trend(rays: Rays, cell: Square) -> Plane? {
  [a, b, c, d] = [
    rays.sample_in(cell, 0).low,
    rays.sample_in(cell, 7).low,
    rays.sample_in(cell, 56).low,
    rays.sample_in(cell, 63).low,
  ]
  Plane {
    base: 0,
    slope_x: try Slope.of((b - a + d - c) / 14),
    slope_y: try Slope.of((c - a + d - b) / 14),
  }
}

fn whole(slope: Slope) -> i32 { i32((slope + unit / 2) >> fraction_bits) }

// Uses the coarsest heights that the slack allows. Returns none if a rise could pass 32 bits.
simd fn on_tilt(rays: Rays, square: Square, set: u64, slope_x: i32, slope_y: i32) -> Fitted? {
  require set != 0
  proved require are_hits(rays, square, set)
  claim if result is some(fitted) { fitted.fits(rays, square, set) }

  // The tilt goes as deep as it can without passing through any object.
  cell = rays.cell(square.x, square.y)
  (across, down) = (Int(slope_x), Int(slope_y))
  base = least_in(set, (row, k) => cell.farthest(row, k) - (across * k + down * row))
  highest = -least_in(set, (row, k) => across * k + down * row - cell.nearest(row, k))
  first: surface.TiltBase = base

  tilt = Relief { base: first, slope_x, slope_y, bits: 0, shift: 0, top: set.trailing_zeros() / 8 }
  most = max(highest - first, 0)
  prove every bit in 0..64 {
    need(cell, tilt, set, bit) <= most
      and (not has_bit(set, bit) or need(cell, tilt, set, bit) <= room(cell, tilt, bit))
  }

  var needs = [[0; 8]; 8]
  shift = find_needs(cell, tilt, set, edit needs)
  tallest = (most + (1 << shift) - 1) >> shift
  if tallest << shift > u32.max_value() { return none }

  var heights = [u32(0); 64]
  for row in 0..8 {
    invariant every bit in 0..8 * row {
      heights[bit] == height_for(need(cell, tilt, set, bit), shift)
    }

    for k in 0..8 {
      heights[8 * row + k] = u32((needs[row][k] + ((1 << shift) - 1)) >> shift)
    }
  }

  relief = Relief { ..tilt, bits: stored_bits(u64(tallest).bit_width()), shift }
  prove relief.can_hold(tallest) and tallest == height_for(most, shift)
  prove every bit in 0..64 { relief.can_hold(heights[bit]) } by {
    lower_height_fits(relief, need(cell, tilt, set, bit), most)
  }

  prove every bit in 0..64 {
    if has_bit(set, bit) {
      rays.allows(square.x + bit % 8, square.y + bit / 8, relief.depth_at(bit, heights[bit]))
    }
  } by {
    height_is_between(need(cell, tilt, set, bit), room(cell, tilt, bit), shift)
  }

  prove every bit in 0..64 {
    if has_bit(set, bit) { set.trailing_zeros() <= bit < set.bit_width() }
  } by bits

  Fitted { relief, bottom: (set.bit_width() - 1) / 8, heights }
}

// The least and the most that a ray's depth may rise from a tilt.
spec fn need(cell: Cell, tilt: Relief, set: u64, bit: Bit) -> Int {
  opaque

  claim 0 <= result < 1 << 41

  if has_bit(set, bit) {
    max(Int(cell.at(bit) & 0xffff_ffff) - tilt.depth_at(bit, 0), 0)
  } else {
    0
  }
}

spec fn room(cell: Cell, tilt: Relief, bit: Bit) -> Int {
  opaque

  claim -(1 << 41) < result < 1 << 41

  Int(cell.at(bit) >> 32) - tilt.depth_at(bit, 0)
}

spec fn height_for(needed: Int, shift: Shift) -> Int {
  opaque
  (needed + (1 << shift) - 1) >> shift
}

// There's a multiple of 2^shift between a ray's need and its room, for any shift up to the highest
// bit where `need - 1` and `room` differ. This returns the largest shift that suits every ray.
inline fn find_needs(cell: Cell, tilt: Relief, set: u64, edit needs: [[Int; 8]; 8]) -> Shift {
  claim every row in 0..8 {
    every k in 0..8 { needs[row][k] == need(cell, tilt, set, 8 * row + k) }
  }

  claim every bit in 0..64 {
    differs_by(need(cell, tilt, set, bit), room(cell, tilt, bit), 1 << result)
  }

  (across, down) = (Int(tilt.slope_x), Int(tilt.slope_y))
  var lanes = [Int.max_value(); 8], differing = Int(u32.max_value())
  for row in 0..8 {
    invariant every bit in 0..8 * row {
      has_need(cell, tilt, set, bit, needs[bit / 8][bit % 8], lanes[bit % 8])
    }

    for k in 0..8 {
      invariant every bit in 0..8 * row + k {
        has_need(cell, tilt, set, bit, needs[bit / 8][bit % 8], lanes[bit % 8])
      }

      depth = tilt.base + across * k + down * row
      needs[row][k] = if is_in(set, row, k) { max(cell.nearest(row, k) - depth, 0) } else { 0 }
      prove needs[row][k] == need(cell, tilt, set, 8 * row + k)
      prove cell.farthest(row, k) - depth == room(cell, tilt, 8 * row + k)
      changed = (needs[row][k] - 1) ^ (cell.farthest(row, k) - depth)
      lanes[k] = if needs[row][k] > 0 { min(lanes[k], changed) } else { lanes[k] }
    }
  }

  for k in 0..8 { differing = min(differing, lanes[k]) }
  u64(differing).bit_width() - 1
}

spec fn differs_by(needed: Int, most: Int, least: Int) -> Bool {
  needed == 0 or least <= (needed - 1) ^ most
}

spec fn has_need(
  cell: Cell,
  tilt: Relief,
  set: u64,
  bit: Bit,
  needed: Int,
  differing: Int,
) -> Bool {
  needed == need(cell, tilt, set, bit) and differs_by(needed, room(cell, tilt, bit), differing)
}
