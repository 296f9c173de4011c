// Lookups in a map of the first format. They're kept out of line, away from a caller's hot loop.

import hint
import ../patch { Patch }
import ../plane { Coordinate }
import ./patches
import ./tree { Tree }

pub fn depth(map: Tree, x: Coordinate, y: Coordinate) -> Int {
  hint.no_inline()

  map.depth(x, y)
}

pub fn shadows(map: Tree, patch: Patch) -> u64 {
  hint.no_inline()

  patches.shadows(map, patch)
}
