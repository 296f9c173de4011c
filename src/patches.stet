// Shadow tests for a block of neighboring rays. Most lie on one plane, and are settled by their
// corners. The rest are tested a surface at a time, in windows of up to 4 by 4 rays.

import ./brick
import ./grid { block }
import ./patch { Patch, PatchSide }
import ./plane { Coordinate, Plane, unit }
import ./surface
import ./tree { DirectCoordinate, Link, Tree, wide_kind }
import ./windows { Points }

// Returns a set that has the bit `8 * row + column` for each point that's in shadow.
pub inline fn shadows(map: Tree, patch: Patch) -> u64 {
  Patch { x, y, width, height, .. } = patch
  if not (0 <= x <= map.width - width and 0 <= y <= map.height - height) {
    return in_windows(map, patch)
  }

  from_leaf(map, patch, map.leaf(x, y), x, y)
}

// The same, for a patch that starts at (x, y) in the direct part of the map.
pub inline fn direct_shadows(
  map: Tree,
  patch: Patch,
  x: DirectCoordinate,
  y: DirectCoordinate,
) -> u64 {
  from_leaf(map, patch, map.direct_leaf(x, y), x, y)
}

// The patch starts at (x, y) in the leaf, and any of it that's off the map is past the square of
// 64 rays that it starts in.
inline fn from_leaf(map: Tree, patch: Patch, leaf: Link, x: Coordinate, y: Coordinate) -> u64 {
  Patch { width, height, depth, slope_x, slope_y, .. } = patch
  if leaf.number == map.open_sky { return 0 }
  if only_plane(map, leaf, x, y, width, height) is some(start) {
    points = Points { x, y, depth, slope_x, slope_y }
    if settle(points, surface.plane_at(map.records, start), width, height) is some(found) {
      return found
    }
  }

  // Building these again here keeps them out of memory on the way above.
  if width > 4 or height > 4 or x + width > map.width or y + height > map.height {
    return in_windows(map, Patch { x, y, width, height, depth, slope_x, slope_y })
  }

  windows.shadows(map, Points { x, y, depth, slope_x, slope_y }, leaf, block(width, height))
}

// Returns where a plane starts that has all of a patch, if that's quick to tell.
inline fn only_plane(
  map: Tree,
  leaf: Link,
  x: Coordinate,
  y: Coordinate,
  width: PatchSide,
  height: PatchSide,
) -> Int? {
  if leaf.is_plane() {
    is_whole = leaf.kind() == wide_kind or ((x & 63) + width - 1) | ((y & 63) + height - 1) < 64
    return if is_whole { leaf.start() } else { none }
  }

  cell = map.cell(leaf, x, y)
  if cell >= brick.wide_flag { map.part(leaf, cell & 63).start() } else { none }
}

// The gap from a plane to the points is linear, so if the corners agree, so does every point.
inline fn settle(points: Points, stored: Plane, width: PatchSide, height: PatchSide) -> u64? {
  first = stored.level(points.x, points.y) - points.depth * unit
  across = (stored.slope_x - points.slope_x * unit) * (width - 1)
  below = first + (stored.slope_y - points.slope_y * unit) * (height - 1)
  if (first ^ (first + across)) | (first ^ below) | (first ^ (below + across)) < 0 { return none }
  u64.wrap(first >> 63) & block(width, height)
}

// Handles any patch, even one that's partly off the map.
fn in_windows(map: Tree, patch: Patch) -> u64 {
  if not (-patch.width < patch.x < map.width and -patch.height < patch.y < map.height) { return 0 }
  (left, top) = (max(patch.x, 0), max(patch.y, 0))
  right = min(patch.x + patch.width, map.width)
  bottom = min(patch.y + patch.height, map.height)
  var found = u64(0)
  for y in top..bottom by 4 {
    for x in left..right by 4 {
      window = windows.shadows(
        map,
        points_from(patch, x, y),
        map.leaf(x, y),
        block(min(right - x, 4), min(bottom - y, 4)),
      )
      found |= window << (8 * (y - patch.y) + x - patch.x)
    }
  }

  found
}

inline fn points_from(patch: Patch, x: Coordinate, y: Coordinate) -> Points {
  depth = patch.depth + patch.slope_x * (x - patch.x) + patch.slope_y * (y - patch.y)
  Points { x, y, depth, slope_x: patch.slope_x, slope_y: patch.slope_y }
}
