// Shadow tests for a block of neighboring rays. They share one descent, and each plane is tested
// against all of its rays at once.

import ./brick { PackedBrick }
import ./format
import ../format as second
import ../grid { Bit, block, cell_bit, has_bit }
import ../patch { Patch, PatchDepth }
import ../plane { Coordinate, unit }
import ./surface
import ./tree { Subtree, Tree, surface_kind }

// The part of a patch that's on the map. Its sets of rays count from its own first ray.
data Window {
  left: Coordinate,
  top: Coordinate,
  right: Coordinate,
  bottom: Coordinate,
  depth: Int where -(1 << 39) <= it <= 1 << 39,
  slope_x: PatchDepth,
  slope_y: PatchDepth,
}

spec fn Window.is_on(self, map: Tree) -> Bool {
  @left <= @right < min(@left + 8, map.width) and @top <= @bottom < min(@top + 8, map.height)
}

spec fn Window.has(self, bit: Int) -> Bool {
  @left + bit % 8 <= @right and @top + bit / 8 <= @bottom
}

spec fn Window.depth_at(self, bit: Int) -> Int {
  opaque
  @depth + @slope_x * (bit % 8) + @slope_y * (bit / 8)
}

spec fn Window.is_beyond(self, map: Tree, bit: Int) -> Bool {
  @depth_at(bit) > format.depth(map.bytes, @left + bit % 8, @top + bit / 8)
}

// Whether `found` has just those of a set of points that are beyond their rays' stored depths.
spec fn Window.are_shadows(self, map: Tree, rays: u64, found: u64) -> Bool {
  every bit in 0..64 {
    has_bit(found, bit) == (has_bit(rays, bit) and @is_beyond(map, bit))
  }
}

// Whether a patch has a point at some bit, and it's beyond its ray's stored depth.
pub spec fn is_beyond(map: Tree, patch: Patch, bit: Int) -> Bool {
  (x, y) = (patch.x + bit % 8, patch.y + bit / 8)
  patch.has(bit)
    and 0 <= x < map.width
    and 0 <= y < map.height
    and patch.depth_at(bit) > format.depth(map.bytes, x, y)
}

// Returns a set that has the bit `8 * row + column` for each point that's in shadow.
pub inline fn shadows(map: Tree, patch: Patch) -> u64 {
  proved require map.is_checked()
  claim every bit in 0..64 { has_bit(result, bit) == is_beyond(map, patch, bit) }
  claim never panics
  claim terminates

  if not (-patch.width < patch.x < map.width and -patch.height < patch.y < map.height) { return 0 }
  (left, top) = (max(patch.x, 0), max(patch.y, 0))
  (column, row) = (left - patch.x, top - patch.y)
  window = Window {
    left,
    top,
    right: min(patch.x + patch.width, map.width) - 1,
    bottom: min(patch.y + patch.height, map.height) - 1,
    depth: patch.depth + patch.slope_x * column + patch.slope_y * row,
    slope_x: patch.slope_x,
    slope_y: patch.slope_y,
  }

  prove every bit in 0..64 {
    own = bit - (8 * row + column)
    if bit % 8 >= column and bit / 8 >= row {
      own % 8 == bit % 8 - column
        and own / 8 == bit / 8 - row
        and window.depth_at(own) == patch.depth_at(bit)
    }
  }

  grid.moved(window.shadows(map), column, row)
}

inline fn Window.shadows(self, map: Tree) -> u64 {
  proved require map.is_checked() and @is_on(map)
  claim every bit in 0..64 { has_bit(result, bit) == (@has(bit) and @is_beyond(map, bit)) }
  claim never panics
  claim terminates

  common = @common_subtree(map)
  if common.kind() == surface_kind {
    prove every bit in 0..64 {
      if @has(bit) {
        format.leaf(map.bytes, @left + bit % 8, @top + bit / 8) == common.link
      }
    } by {
      format.leaf_is_found(map.bytes, common.side_bits, @left + bit % 8, @top + bit / 8)
    }

    return @under_surface(map, map.surface(common), block(@right - @left + 1, @bottom - @top + 1))
  }

  var found = u64(0), y: Int = @top
  while y <= @bottom {
    last_y = min(y | 7, @bottom)
    var x: Int = @left
    while x <= @right {
      invariant every bit in 0..64 {
        is_done = @top + bit / 8 < y or (@top + bit / 8 <= last_y and @left + bit % 8 < x)
        has_bit(found, bit) == (@has(bit) and is_done and @is_beyond(map, bit))
      }

      last_x = min(x | 7, @right)
      rays = @rays_between(x, y, last_x, last_y)
      found |= @in_cell(map, map.descend(common, x, y, 0), x, y, rays)
      x = last_x + 1
    }

    y = last_y + 1
  }

  found
}

inline fn Window.rays_between(self, x: Int, y: Int, last_x: Int, last_y: Int) -> u64 {
  proved require @left <= x <= last_x < @left + 8 and @top <= y <= last_y < @top + 8
  claim every bit in 0..64 {
    has_bit(result, bit) == (x <= @left + bit % 8 <= last_x and y <= @top + bit / 8 <= last_y)
  }

  claim never panics

  grid.moved(block(last_x - x + 1, last_y - y + 1), x - @left, y - @top)
}

// The descent is shared for as long as the window's corners are in the same quarter.
inline fn Window.common_subtree(self, map: Tree) -> Subtree {
  proved require map.is_checked() and @is_on(map)
  claim every x in @left..@right + 1 {
    every y in @top..@bottom + 1 { tree.is_over(map.bytes, result.link, result.side_bits, x, y) }
  }

  claim if result.kind() == surface_kind { format.has_leaf(map.bytes, result.link) }
  claim never panics
  claim terminates

  shared_bits = u64((@left ^ @right) | (@top ^ @bottom)).bit_width()
  prove @left >> shared_bits == @right >> shared_bits
    and @top >> shared_bits == @bottom >> shared_bits by bits
  common = map.subtree_over(@left, @top, shared_bits)
  proof {
    bits = min(shared_bits, map.root.side_bits)
    ends_share_bits(@left, @right, bits, common.side_bits)
    ends_share_bits(@top, @bottom, bits, common.side_bits)
  }

  common
}

proof fn ends_share_bits(first: Coordinate, last: Coordinate, few: Int, more: Int) {
  require 0 <= few <= more <= 20, first >> few == last >> few
  claim every n in first..last + 1 { n >> more == first >> more }

  second.shifts_add(first, few, more - few)
  second.shifts_add(last, few, more - few)
}

// Tests those of the window's rays that are in the same cell as (x, y).
inline fn Window.in_cell(
  self,
  map: Tree,
  leaf: Subtree,
  x: Coordinate,
  y: Coordinate,
  rays: u64,
) -> u64 {
  proved require map.has_header() and @is_on(map)
  proved require leaf.link == format.leaf(map.bytes, x, y) and format.has_leaf(map.bytes, leaf.link)
  proved require @are_in_cell(x, y, rays)
  claim @are_shadows(map, rays, result)
  claim never panics
  claim terminates

  if leaf.kind() == surface_kind { return @under_surface(map, map.surface(leaf), rays) }

  packed = map.brick(leaf)
  var found = u64(0), rest = rays
  while rest != 0 {
    invariant every bit in 0..64 {
      if has_bit(rest, bit) { has_bit(rays, bit) }
    }

    invariant @are_shadows(map, rays & ~rest, found)
    decreases rest

    (choice, alike) = @first_choice(map, packed, x, y, rest)
    at = packed.surface(map.bytes, map.layout, choice)
    prove every bit in 0..64 {
      if has_bit(alike, bit) {
        format.surface_at(map.bytes, @left + bit % 8, @top + bit / 8) == at
      }
    }

    found |= @under_surface(map, at, alike)
    rest &= ~alike
  }

  found
}

spec fn Window.are_in_cell(self, x: Int, y: Int, rays: u64) -> Bool {
  every bit in 0..64 {
    if has_bit(rays, bit) {
      @has(bit) and (@left + bit % 8) >> 3 == x >> 3 and (@top + bit / 8) >> 3 == y >> 3
    }
  }
}

// The bit that one of the window's rays has in its cell.
spec fn Window.ray_bit(self, bit: Int) -> Bit {
  8 * ((@top + bit / 8) & 7) + ((@left + bit % 8) & 7)
}

// Returns the first ray's choice, and all of the rays that have it.
inline fn Window.first_choice(
  self,
  map: Tree,
  packed: PackedBrick,
  x: Coordinate,
  y: Coordinate,
  rays: u64,
) -> (Int, u64) {
  spec start = packed.start()
  proved require packed.is_in(map.bytes, map.layout) and rays != 0 and @are_in_cell(x, y, rays)
  proved require format.has_layers(map.bytes, start) and format.has_choices(map.bytes, start)
  claim format.has_choice(map.bytes, start, result.0) and rays & ~result.1 < rays
  claim every bit in 0..64 {
    if has_bit(result.1, bit) {
      has_bit(rays, bit)
        and format.choice(map.bytes, start, cell_bit(x, y), @ray_bit(bit), 0) == result.0
    }
  }

  claim never panics

  first: Bit = rays.trailing_zeros()
  var alike = rays, choice = 0
  prove packed.layer_count <= brick.max_layers
  for layer in reverse 0..Int(packed.layer_count) {
    invariant has_bit(alike, first) and 0 <= choice < 1 << (packed.layer_count - layer)
    invariant every bit in 0..64 {
      if has_bit(alike, bit) {
        has_bit(rays, bit)
          and format.choice(map.bytes, start, cell_bit(x, y), @ray_bit(bit), layer) == choice
      }
    }

    with_bit = @lined_up(packed.rays(map.bytes, map.layout, cell_bit(x, y), layer), x, y)
    choice = 2 * choice + Int(has_bit(with_bit, first))
    alike &= if has_bit(with_bit, first) { with_bit } else { ~with_bit }
  }

  (choice, alike)
}

// Cells and windows both have eight bits to a row, so a rotation lines up the rays that they share.
inline fn Window.lined_up(self, set: u64, x: Coordinate, y: Coordinate) -> u64 {
  claim every bit in 0..64 {
    if (@left + bit % 8) >> 3 == x >> 3 and (@top + bit / 8) >> 3 == y >> 3 {
      has_bit(result, bit) == has_bit(set, @ray_bit(bit))
    }
  } by bits

  set.rotate_left((8 * ((y & ~7) - @top) + (x & ~7) - @left) & 63)
}

spec fn Window.are_on_surface(self, map: Tree, at: Int, rays: u64) -> Bool {
  @is_on(map) and format.has_surface(map.bytes, at) and every bit in 0..64 {
    if has_bit(rays, bit) {
      @has(bit) and format.surface_at(map.bytes, @left + bit % 8, @top + bit / 8) == at
    }
  }
}

// Returns those of the rays whose points are beyond the surface that starts at `at`.
inline fn Window.under_surface(self, map: Tree, at: Int, rays: u64) -> u64 {
  proved require @are_on_surface(map, at, rays)
  claim @are_shadows(map, rays, result)
  claim never panics

  if not surface.is_relief(map.bytes, at) {
    // The gap from a plane to the points is linear, so the corners have its least and its most.
    stored = surface.plane_at(map.bytes, at)
    gap = @depth * unit - stored.level(@left, @top)
    across = (@slope_x * unit - stored.slope_x) * (@right - @left)
    down = (@slope_y * unit - stored.slope_y) * (@bottom - @top)
    (least, most) = (gap + min(across, 0) + min(down, 0), gap + max(across, 0) + max(down, 0))
    prove every bit in 0..64 {
      level = format.plane_level(map.bytes, at, @left + bit % 8, @top + bit / 8)
      if @has(bit) { least <= @depth_at(bit) * unit - level <= most }
    } by {
      plane.is_between_ends(@slope_x * unit - stored.slope_x, bit % 8, @right - @left)
      plane.is_between_ends(@slope_y * unit - stored.slope_y, bit / 8, @bottom - @top)
    }

    if (least > 0) == (most > 0) {
      return if least > 0 { rays } else { 0 }
    }
  }

  @ray_by_ray(map, at, rays)
}

fn Window.ray_by_ray(self, map: Tree, at: Int, rays: u64) -> u64 {
  proved require @are_on_surface(map, at, rays)
  claim @are_shadows(map, rays, result)
  claim never panics
  claim terminates

  var found = u64(0), rest = rays
  while rest != 0 {
    invariant every bit in 0..64 {
      if has_bit(rest, bit) { has_bit(rays, bit) }
    }

    invariant @are_shadows(map, rays & ~rest, found)
    decreases rest

    ray = grid.take_first(edit rest)
    (column, row) = (ray % 8, ray / 8)
    stored = surface.depth_at(map.bytes, at, @left + column, @top + row)
    is_shadowed = @depth + @slope_x * column + @slope_y * row > stored
    prove is_shadowed == @is_beyond(map, ray)
    found |= if is_shadowed { u64(1) << ray } else { 0 }
  }

  found
}
