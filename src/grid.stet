// The squares that a map is divided into.

import ./plane { Coordinate }

// A cell is the smallest square. A set of its rays is a u64, with the bit `8 * row + column` for
// each.
pub const cell_side = 8
pub const all_rays = u64.max_value()

pub type Bit = Int where 0 <= it < 64

// The bit that a ray has in its cell.
pub fn ray_bit(x: Coordinate, y: Coordinate) -> Bit { (y & 7) * 8 + (x & 7) }
