// What a packed map says, in either format. This is for claims.

import ./format
import ./plane { sky_depth }
import ./v1/format as v1_format

pub spec fn is_first_format(bytes: [u8]) -> Bool { appears_at(bytes, "SHP1", 0) }

// Off the map, it's as if a ray had hit nothing.
pub spec fn stored_depth(bytes: [u8], x: Int, y: Int) -> Int {
  if not format.is_on_map(bytes, x, y) { return sky_depth }
  if is_first_format(bytes) { v1_format.depth(bytes, x, y) } else { format.depth(bytes, x, y) }
}

pub spec fn is_in_shadow(bytes: [u8], x: Int, y: Int, depth: Int) -> Bool {
  stored_depth(bytes, x, y) < sky_depth and depth > stored_depth(bytes, x, y)
}
