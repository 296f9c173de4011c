// The rules, as claims about whole runs of the package's own calls, for any rays at all.

import ./lamps
import ./shadowpack { Hit, Patch, ShadowMap, Side }
import ./src/hits { allows }
import ./src/meaning { stored_depth }

pub type MissingRow {}

// Packs a table of rays, opens the bytes, and returns whether one ray has kept its shadow.
pub fn keeps_shadow(
  width: Side,
  height: Side,
  rays: [List<Hit?>],
  x: Size,
  y: Size,
  depth: Int,
) -> Bool {
  require x < width, y < height
  claim if succeeds { result }

  given = rays[y][x]
  bytes = shadowpack.pack(width, height, (column, row) => {
    if row >= rays.size { fail MissingRow {} }
    rays[row][column]
  })

  // This is `pack`'s claim, for one ray. The lookups' claims give the rest.
  prove allows(given, stored_depth(bytes, x, y))
  map = shadowpack.open(bytes)
  is_shadowed = map.is_shadowed(x, y, depth)
  Hit { enter, leave } = given else return map.depth(x, y) is none and not is_shadowed
  is_inside = map.depth(x, y) is some(stored) and enter <= stored <= leave
  is_inside and if depth <= enter { not is_shadowed } else { is_shadowed or depth < leave }
}

// Returns whether one bit of a patch's answer is what a single test gives, or 0 if it's unused.
pub fn patch_agrees(map: ShadowMap, patch: Patch, column: Size, row: Size) -> Bool {
  require column < 8, row < 8
  claim result

  is_set = (map.shadows(patch) >> (8 * row + column)) & 1 == 1
  if column >= patch.width or row >= patch.height { return not is_set }
  depth = patch.depth + patch.slope_x * column + patch.slope_y * row
  is_set == map.is_shadowed(patch.x + column, patch.y + row, depth)
}

// Returns whether some bytes open both as a plain map and as a lamp.
pub fn opens_as_both(bytes: [u8]) -> Bool {
  claim not result

  _ = lamps.open(bytes) catch _ { return false }
  _ = shadowpack.open(bytes) catch _ { return false }
  true
}
