// Shadow tests for a block of neighboring rays. Most lie on one plane, and are settled by their
// corners. The rest are tested a surface at a time, in windows of up to 4 by 4 rays.

import ./brick
import ./format
import ./grid { block, has_bit }
import ./patch { Patch, PatchSide }
import ./plane { Coordinate, Plane, unit }
import ./surface
import ./tree { DirectCoordinate, Link, Tree, wide_kind }
import ./windows { Points }

// Whether a patch has a point at some bit, and it's beyond its ray's stored depth.
pub spec fn is_beyond(map: Tree, patch: Patch, bit: Int) -> Bool {
  (x, y) = (patch.x + bit % 8, patch.y + bit / 8)
  patch.has(bit)
    and 0 <= x < map.width
    and 0 <= y < map.height
    and patch.depth_at(bit) > format.depth(map.records.bytes, x, y)
}

pub spec fn are_shadows(map: Tree, patch: Patch, found: u64) -> Bool {
  every bit in 0..64 { has_bit(found, bit) == is_beyond(map, patch, bit) }
}

// Returns a set that has the bit `8 * row + column` for each point that's in shadow.
pub inline fn shadows(map: Tree, patch: Patch) -> u64 {
  proved require map.is_checked()
  claim are_shadows(map, patch, result)
  claim never panics
  claim terminates

  Patch { x, y, width, height, .. } = patch
  if not (0 <= x <= map.width - width and 0 <= y <= map.height - height) {
    return in_windows(map, patch)
  }

  from_leaf(map, patch, map.leaf(x, y), x, y)
}

// The same, for a patch that starts at (x, y) in the direct part of the map.
pub inline fn direct_shadows(
  map: Tree,
  patch: Patch,
  x: DirectCoordinate,
  y: DirectCoordinate,
) -> u64 {
  proved require map.is_checked()
    and patch.x == x < map.direct_width
    and patch.y == y < map.direct_height
  claim are_shadows(map, patch, result)
  claim never panics
  claim terminates

  from_leaf(map, patch, map.direct_leaf(x, y), x, y)
}

// Whether any of a patch that's off the map is past the square of 64 rays that it starts in.
spec fn starts_on_map(map: Tree, x: Int, y: Int, width: Int, height: Int) -> Bool {
  min(x + width, x / 64 * 64 + 64) <= map.width and min(y + height, y / 64 * 64 + 64) <= map.height
}

inline fn from_leaf(map: Tree, patch: Patch, leaf: Link, x: Coordinate, y: Coordinate) -> u64 {
  proved require map.is_checked() and leaf.is_leaf_at(map.records.bytes, x, y)
  proved require patch.x == x
    and patch.y == y
    and starts_on_map(map, x, y, patch.width, patch.height)
  claim are_shadows(map, patch, result)
  claim never panics
  claim terminates

  Patch { width, height, depth, slope_x, slope_y, .. } = patch
  if leaf.number == map.open_sky {
    prove every bit in 0..64 {
      format.depth(map.records.bytes, x + bit % 8, y + bit / 8) == plane.sky_depth
    }

    return 0
  }

  if only_plane(map, leaf, x, y, width, height) is some(start) {
    points = Points { x, y, depth, slope_x, slope_y }
    if settle(points, surface.plane_at(map.records, start), width, height) is some(found) {
      return found
    }
  }

  // Building these again here keeps them out of memory on the way above.
  if width > 4 or height > 4 or x + width > map.width or y + height > map.height {
    return in_windows(map, Patch { x, y, width, height, depth, slope_x, slope_y })
  }

  windows.shadows(map, Points { x, y, depth, slope_x, slope_y }, leaf, block(width, height))
}

// Returns where a plane starts that has all of a patch, if that's quick to tell.
inline fn only_plane(
  map: Tree,
  leaf: Link,
  x: Coordinate,
  y: Coordinate,
  width: PatchSide,
  height: PatchSide,
) -> Int? {
  spec bytes = map.records.bytes
  proved require map.is_checked() and leaf.is_leaf_at(bytes, x, y)
  proved require starts_on_map(map, x, y, width, height)
  claim if result is some(start) {
    map.records.has(start)
      and x + width <= map.width
      and y + height <= map.height
      and every u in x..x + width {
        every v in y..y + height {
          format.depth(bytes, u, v) == format.plane_level(bytes, start, u, v) >> 12
        }
      }
  }

  claim never panics

  if leaf.is_plane() {
    is_whole = leaf.kind() == wide_kind or grid.is_in_one_brick(x, y, width, height)
    return if is_whole { leaf.start() } else { none }
  }

  cell = map.cell(leaf, x, y)
  if cell < brick.wide_flag { return none }
  proof format.marked_cell_covers(bytes, x, y)
  map.part(leaf, cell & 63).start()
}

// The gap from a plane to the points is linear, so if the corners agree, so does every point.
inline fn settle(points: Points, stored: Plane, width: PatchSide, height: PatchSide) -> u64? {
  claim if result is some(found) {
    every bit in 0..64 {
      level =
        stored.base + stored.slope_x * (points.x + bit % 8) + stored.slope_y * (points.y + bit / 8)
      has_bit(found, bit)
        == (bit % 8 < width and bit / 8 < height and points.depth_at(bit) > level >> 12)
    }
  }

  claim never panics

  first = stored.level(points.x, points.y) - points.depth * unit
  across = (stored.slope_x - points.slope_x * unit) * (width - 1)
  below = first + (stored.slope_y - points.slope_y * unit) * (height - 1)
  if not have_one_sign(first, first + across, below, below + across) { return none }
  prove every bit in 0..64 {
    level =
      stored.base + stored.slope_x * (points.x + bit % 8) + stored.slope_y * (points.y + bit / 8)
    if bit % 8 < width and bit / 8 < height { (points.depth_at(bit) * unit > level) == (first < 0) }
  } by {
    plane.is_between_ends(stored.slope_x - points.slope_x * unit, bit % 8, width - 1)
    plane.is_between_ends(stored.slope_y - points.slope_y * unit, bit / 8, height - 1)
  }

  u64.wrap(first >> 63) & block(width, height)
}

inline fn have_one_sign(a: Int, b: Int, c: Int, d: Int) -> Bool {
  claim result == ((a < 0) == (b < 0) and (a < 0) == (c < 0) and (a < 0) == (d < 0)) by bits

  (a ^ b) | (a ^ c) | (a ^ d) >= 0
}

// Handles any patch, even one that's partly off the map.
fn in_windows(map: Tree, patch: Patch) -> u64 {
  proved require map.is_readable()
  claim are_shadows(map, patch, result)
  claim never panics
  claim terminates

  if not (-patch.width < patch.x < map.width and -patch.height < patch.y < map.height) { return 0 }
  (left, top) = (max(patch.x, 0), max(patch.y, 0))
  right = min(patch.x + patch.width, map.width)
  bottom = min(patch.y + patch.height, map.height)
  var found = u64(0), y = top
  while y < bottom {
    var x = left
    while x < right {
      invariant every bit in 0..64 {
        (u, v) = (patch.x + bit % 8, patch.y + bit / 8)
        has_bit(found, bit) == ((v < y or (v < y + 4 and u < x)) and is_beyond(map, patch, bit))
      }

      found |= in_window(map, patch, x, y, min(right - x, 4), min(bottom - y, 4))
      x += 4
    }

    y += 4
  }

  found
}

// Tests the points of a patch that are in the window that starts at (x, y).
inline fn in_window(
  map: Tree,
  patch: Patch,
  x: Coordinate,
  y: Coordinate,
  columns: PatchSide,
  rows: PatchSide,
) -> u64 {
  proved require map.is_readable() and patch.x <= x and patch.y <= y
  proved require columns == min(min(patch.x + patch.width, map.width) - x, 4)
  proved require rows == min(min(patch.y + patch.height, map.height) - y, 4)
  claim every bit in 0..64 {
    (u, v) = (patch.x + bit % 8, patch.y + bit / 8)
    has_bit(result, bit) == (x <= u < x + 4 and y <= v < y + 4 and is_beyond(map, patch, bit))
  }

  claim never panics
  claim terminates

  (column, row) = (x - patch.x, y - patch.y)
  depth = patch.depth + patch.slope_x * column + patch.slope_y * row
  points = Points { x, y, depth, slope_x: patch.slope_x, slope_y: patch.slope_y }
  found = windows.shadows(map, points, map.leaf(x, y), block(columns, rows))
  prove every bit in 0..64 {
    own = bit - (8 * row + column)
    if bit % 8 >= column and bit / 8 >= row {
      own % 8 == bit % 8 - column
        and own / 8 == bit / 8 - row
        and points.depth_at(own) == patch.depth_at(bit)
    }
  }

  grid.moved(found, column, row)
}
