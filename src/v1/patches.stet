// Shadow tests for a block of neighboring rays. They share one descent, and each plane is tested
// against all of its rays at once.

import ../grid { Bit, block, cell_bit, for_each_bit, has_bit }
import ../patch { Patch, PatchDepth }
import ../plane { Coordinate, unit }
import ./surface
import ./tree { Subtree, Tree, surface_kind }

// The part of a patch that's on the map. Its sets of rays count from its own first ray.
data Window {
  left: Coordinate,
  top: Coordinate,
  right: Coordinate,
  bottom: Coordinate,
  depth: Int,
  slope_x: PatchDepth,
  slope_y: PatchDepth,
}

// Returns a set that has the bit `8 * row + column` for each point that's in shadow.
pub inline fn shadows(map: Tree, patch: Patch) -> u64 {
  if not (-patch.width < patch.x < map.width and -patch.height < patch.y < map.height) { return 0 }
  (left, top) = (max(patch.x, 0), max(patch.y, 0))
  (column, row) = (left - patch.x, top - patch.y)
  window = Window {
    left,
    top,
    right: min(patch.x + patch.width, map.width) - 1,
    bottom: min(patch.y + patch.height, map.height) - 1,
    depth: patch.depth + patch.slope_x * column + patch.slope_y * row,
    slope_x: patch.slope_x,
    slope_y: patch.slope_y,
  }

  window.shadows(map) << (8 * row + column)
}

inline fn Window.shadows(self, map: Tree) -> u64 {
  // The descent is shared for as long as the window's corners are in the same quarter.
  shared_bits = u64((@left ^ @right) | (@top ^ @bottom)).bit_width()
  common = map.subtree_over(@left, @top, shared_bits)
  if common.kind() == surface_kind {
    return @under_surface(
      map.bytes,
      map.surface(common),
      block(@right - @left + 1, @bottom - @top + 1),
    )
  }

  var found = u64(0), y: Int = @top
  while y <= @bottom {
    last_y = min(y | 7, @bottom)
    var x: Int = @left
    while x <= @right {
      last_x = min(x | 7, @right)
      rays = block(last_x - x + 1, last_y - y + 1) << (8 * (y - @top) + x - @left)
      found |= @in_cell(map, map.descend(common, x, y, 0), x, y, rays)
      x = last_x + 1
    }

    y = last_y + 1
  }

  found
}

// Tests those of the window's rays that are in the same cell as (x, y).
inline fn Window.in_cell(
  self,
  map: Tree,
  leaf: Subtree,
  x: Coordinate,
  y: Coordinate,
  rays: u64,
) -> u64 {
  if leaf.kind() == surface_kind { return @under_surface(map.bytes, map.surface(leaf), rays) }

  // Cells and windows both have eight bits to a row, so a rotation lines up the rays that they
  // share.
  turn = (8 * ((y & ~7) - @top) + (x & ~7) - @left) & 63
  brick = map.brick(leaf)
  var found = u64(0), rest = rays
  while rest != 0 {
    // This finds the first ray's choice, and all the other rays that have it.
    first: Bit = rest.trailing_zeros()
    var alike = rest, choice = 0
    for layer in reverse 0..Int(brick.layer_count) {
      with_bit = brick.rays(map.bytes, map.layout, cell_bit(x, y), layer).rotate_left(turn)
      choice = 2 * choice + Int(has_bit(with_bit, first))
      alike &= if has_bit(with_bit, first) { with_bit } else { ~with_bit }
    }

    found |= @under_surface(map.bytes, brick.surface(map.bytes, map.layout, choice), alike)
    rest &= ~alike
  }

  found
}

// Returns those of the rays whose points are beyond the surface that starts at `at`.
inline fn Window.under_surface(self, bytes: [u8], at: Int, rays: u64) -> u64 {
  if not surface.is_relief(bytes, at) {
    // The gap from a plane to the points is linear, so the corners have its least and its most.
    plane = surface.plane_at(bytes, at)
    gap = @depth * unit - plane.level(@left, @top)
    across = (@slope_x * unit - plane.slope_x) * (@right - @left)
    down = (@slope_y * unit - plane.slope_y) * (@bottom - @top)
    is_all = gap + min(across, 0) + min(down, 0) > 0
    is_any = gap + max(across, 0) + max(down, 0) > 0
    if is_all == is_any {
      return if is_all { rays } else { 0 }
    }
  }

  @ray_by_ray(bytes, at, rays)
}

fn Window.ray_by_ray(self, bytes: [u8], at: Int, rays: u64) -> u64 {
  var found = u64(0)
  for_each_bit(rays, ray => {
    (column, row) = (ray % 8, ray / 8)
    stored = surface.depth_at(bytes, at, @left + column, @top + row)
    found |= u64(@depth + @slope_x * column + @slope_y * row > stored) << ray
  })

  found
}
