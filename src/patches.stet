// Shadow tests for a block of neighboring rays. Most lie on one plane, and are settled by their
// corners. The rest are tested a surface at a time, in windows of up to 4 by 4 rays.

import hint
import ./brick { PackedPart, split_kind }
import ./grid { block, cell_bit }
import ./patch { Patch, PatchDepth, PatchSide }
import ./plane { Coordinate, Plane, unit }
import ./surface { Relief }
import ./tree { Link, Tree, plane_kind, wide_kind }

// The depth of a point of a patch.
type PointDepth = Int where -(1 << 39) <= it <= 1 << 39

// A flat surface's points, from one on the ray (x, y). Sets of them count from that one too.
data Points {
  x: Coordinate,
  y: Coordinate,
  depth: PointDepth,
  slope_x: PatchDepth,
  slope_y: PatchDepth,
}

// Returns a set that has the bit `8 * row + column` for each point that's in shadow.
pub inline fn shadows(map: Tree, patch: Patch) -> u64 {
  Patch { x, y, width, height, depth, slope_x, slope_y } = patch
  if not (0 <= x < map.width and 0 <= y < map.height) { return in_windows(map, patch) }
  points = Points { x, y, depth, slope_x, slope_y }
  shortcut = map.shortcut(x, y)
  if shortcut.kind() == wide_kind {
    if points.settled_by(surface.plane_at(map.bytes, shortcut.start()), width, height)
        is some(found) {
      return found
    }
  }

  if width > 4 or height > 4 or x + width > map.width or y + height > map.height {
    return in_windows(map, patch)
  }

  in_window(map, points, width, height)
}

// The gap from a plane to the points is linear, so if the corners agree, so does every point.
inline fn Points.settled_by(self, stored: Plane, width: PatchSide, height: PatchSide) -> u64? {
  first = stored.level(@x, @y) - @depth * unit
  across = (stored.slope_x - @slope_x * unit) * (width - 1)
  below = first + (stored.slope_y - @slope_y * unit) * (height - 1)
  if (first ^ (first + across)) | (first ^ below) | (first ^ (below + across)) < 0 { return none }
  u64.wrap(first >> 63) & block(width, height)
}

// Handles any patch, even one that's partly off the map.
fn in_windows(map: Tree, patch: Patch) -> u64 {
  hint.no_inline()

  if not (-patch.width < patch.x < map.width and -patch.height < patch.y < map.height) { return 0 }
  (left, top) = (max(patch.x, 0), max(patch.y, 0))
  right = min(patch.x + patch.width, map.width)
  bottom = min(patch.y + patch.height, map.height)
  (leaf, side_bits) = map.leaf(left, top)
  if leaf.is_plane() and ((left ^ (right - 1)) | (top ^ (bottom - 1))) >> side_bits == 0 {
    stored = surface.plane_at(map.bytes, leaf.start())
    if points_from(patch, left, top).settled_by(stored, right - left, bottom - top) is some(found) {
      return found << (8 * (top - patch.y) + left - patch.x)
    }
  }

  var found = u64(0)
  for y in top..bottom by 4 {
    for x in left..right by 4 {
      window = in_window(map, points_from(patch, x, y), min(right - x, 4), min(bottom - y, 4))
      found |= window << (8 * (y - patch.y) + x - patch.x)
    }
  }

  found
}

inline fn points_from(patch: Patch, x: Coordinate, y: Coordinate) -> Points {
  depth = patch.depth + patch.slope_x * (x - patch.x) + patch.slope_y * (y - patch.y)
  Points { x, y, depth, slope_x: patch.slope_x, slope_y: patch.slope_y }
}

type WindowSide = Int where 1 <= it <= 4

// Tests points that are all on the map.
simd fn in_window(map: Tree, points: Points, width: WindowSide, height: WindowSide) -> u64 {
  (x, y) = (points.x, points.y)
  (right, bottom) = (x + width - 1, y + height - 1)
  rays = block(width, height)
  (leaf, side_bits) = map.leaf(x, y)
  if ((x ^ right) | (y ^ bottom)) >> side_bits == 0 {
    if leaf.is_plane() { return points.under_plane(map.bytes, leaf.start()) & rays }
    cells = map.bytes[leaf.start()..leaf.start() + 64]
    index = cells[cell_bit(x, y)]
    if (index ^ cells[cell_bit(right, y)])
          | (index ^ cells[cell_bit(x, bottom)])
          | (index ^ cells[cell_bit(right, bottom)])
        == 0 {
      part = map.part(leaf, index)
      if part.kind() == brick.plane_kind {
        return points.under_plane(map.bytes, part.start()) & rays
      }
    }
  }

  near_columns = near_columns_of[x & 7]
  near_rows = u64.max_value() >> (8 * (y & 7))
  var found = u64(0), rest = rays
  while rest != 0 {
    first = rest.trailing_zeros()
    (column, row) = (first & 7, first >> 3)
    in_cell = rest
      & (if column == 0 { near_columns } else { ~near_columns })
      & (if row == 0 { near_rows } else { ~near_rows })
    found |= points.in_cell(map, column, row, in_cell)
    rest &= ~in_cell
  }

  found
}

const near_columns_of: [u64; 8] = [
  block(8, 8),
  block(7, 8),
  block(6, 8),
  block(5, 8),
  block(4, 8),
  block(3, 8),
  block(2, 8),
  block(1, 8),
]

// Tests the points that are in one cell, the first of which is in some column and row.
inline fn Points.in_cell(self, map: Tree, column: Int, row: Int, rays: u64) -> u64 {
  (x, y) = (@x + column, @y + row)
  (leaf, _) = map.leaf(x, y)
  if leaf.is_plane() { return @under_plane(map.bytes, leaf.start()) & rays }

  // Cells and windows both have eight bits to a row, so a rotation lines up the rays that they
  // share.
  turn = (8 * ((y & ~7) - @y) + (x & ~7) - @x) & 63
  var part = map.cell_part(leaf, x, y), rest = rays, found = u64(0)
  loop {
    var tested = part, tested_rays = rest
    if part.kind() == split_kind {
      (tested, tested_rays) =
        (map.part(leaf, part.inside()), rest & map.mask(part).rotate_left(turn))
      part = map.part(leaf, part.outside())
      if tested_rays == 0 { continue }
    }

    found |= tested_rays
      & if tested.kind() == brick.plane_kind {
        @under_plane(map.bytes, tested.start())
      } else {
        @under_relief(map.bytes, tested.start(), column, row)
      }

    rest &= ~tested_rays
    if rest == 0 { return found }
  }
}

// Returns which of 4 by 4 points are beyond the plane that starts at `at`.
inline fn Points.under_plane(self, bytes: [u8], at: Size) -> u64 {
  stored = surface.plane_at(bytes, at)
  first = stored.level(@x, @y) - @depth * unit
  (step_x, step_y) = (stored.slope_x - @slope_x * unit, stored.slope_y - @slope_y * unit)
  var gaps = [0; 4], found = u64(0)
  for k in 0..4 { gaps[k] = first + step_x * k }
  for row in 0..4 {
    var in_row = u64(0)
    for k in 0..4 {
      in_row |= if gaps[k] < 0 { u64(1) << k } else { 0 }
    }

    found |= in_row << (8 * row)
    for k in 0..4 { gaps[k] += step_y }
  }

  found
}

// Returns which points are beyond the relief that starts at `at`, from the one in some column and
// row on. The bits of those outside its cell mean nothing.
inline fn Points.under_relief(self, bytes: [u8], at: Size, column: Int, row: Int) -> u64 {
  require 0 <= column < 8, 0 <= row < 8

  relief = Relief.at(bytes, at)
  (x, y, bits) = ((@x + column) & 7, (@y + row) & 7, Int(relief.bits))
  first = relief.base
    + relief.slope_x * x
    + relief.slope_y * y
    - (@depth + @slope_x * column + @slope_y * row)
  (step_x, step_y) = (relief.slope_x - @slope_x, relief.slope_y - @slope_y)
  (left, right) = (x * bits, (x + 2) * bits)
  shifts = [left & 7, ((left & 7) + bits) & 63, right & 7, ((right & 7) + bits) & 63]
  start = relief.row_start(at, y) + (left >> 3)
  apart = (right >> 3) - (left >> 3)
  var gaps = [0; 4], found = u64(0)
  for k in 0..4 { gaps[k] = first + step_x * k }
  for down in 0..4 {
    (a, b) = (bytes.load_le64(start + down * bits), bytes.load_le64(start + down * bits + apart))
    words = [a, a, b, b]
    var in_row = u64(0)
    for k in 0..4 {
      rise = ((words[k] >> shifts[k]) <<% relief.shift) & relief.rise_mask()
      in_row |= if gaps[k] + Int(rise) < 0 { u64(1) << k } else { 0 }
    }

    found |= in_row << (8 * down)
    for k in 0..4 { gaps[k] += step_y }
  }

  found <<% (8 * row + column)
}
