// Parts a cell's rays into sheets, which are the pieces of objects that have no step in their
// depth.

import ./grid { Square, block, set_where }
import ./rays { Rays, is_in }

// For each direction, the rays that are on the same sheet as their next neighbor.
pub data Joins { across: u64, down: u64 }

pub spec fn Joins.rays(self) -> u64 { @across | (@across <<% 1) | @down | (@down <<% 8) }

// Cuts a set at its largest steps. Whatever is left of them is found by cutting a sheet again.
pub simd fn joins_in(rays: Rays, square: Square, set: u64) -> Joins {
  claim result.rays() & ~set == 0

  cell = rays.cell(square.x, square.y)
  pairs = Joins { across: set & (set >> 1) & block(7, 8), down: set & (set >> 8) }
  if pairs.across | pairs.down == 0 { return pairs }
  var middles = [[i32(0); 8]; 8], across = [[i32(0); 8]; 8], down = [[i32(0); 8]; 8]
  for row in 0..8 {
    for k in 0..8 {
      middles[row][k] = i32((cell.nearest(row, k) + cell.farthest(row, k)) >> 2)
    }
  }

  var lanes = [i32(0); 8], largest = i32(0)
  for row in 0..8 {
    for k in 0..8 {
      across[row][k] =
        step(middles[row][k], middles[row][min(k + 1, 7)], is_in(pairs.across, row, k))
      down[row][k] = step(middles[row][k], middles[min(row + 1, 7)][k], is_in(pairs.down, row, k))
      lanes[k] = max(lanes[k], max(across[row][k], down[row][k]))
    }
  }

  for k in 0..8 { largest = max(largest, lanes[k]) }
  limit = largest / 8 + 1
  cuts = Joins {
    across: set_where((row, k) => across[row][k] > limit),
    down: set_where((row, k) => down[row][k] > limit),
  }

  // On a slope, or in noise, many of the steps are near the largest.
  cut_count = cuts.across.count_ones() + cuts.down.count_ones()
  if cut_count > 3 and 3 * cut_count > pairs.across.count_ones() + pairs.down.count_ones() {
    return pairs
  }

  Joins { across: pairs.across & ~cuts.across, down: pairs.down & ~cuts.down }
}

inline fn step(a: i32, b: i32, is_pair: Bool) -> i32 {
  if is_pair { max(a, b) - min(a, b) } else { 0 }
}

// Returns the sheet that has the first ray of a set.
pub fn Joins.first_sheet(self, set: u64) -> u64 {
  claim result & ~(set | @rays()) == 0

  var sheet = set & ~(set - 1)
  loop {
    invariant sheet & ~(set | @rays()) == 0

    // Adding to a run of joins carries a ray to the run's end.
    var grown = sheet | ((@across +% (sheet & @across)) ^ @across)
    grown |= (grown & @down) <<% 8
    grown |= (grown >> 1) & @across
    grown |= (grown >> 8) & @down
    if grown == sheet { return sheet }
    sheet = grown
  }
}
