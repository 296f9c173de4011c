// Finds the planes that are wide, which means that they cover every patch that starts in a square
// or a cell. A patch reaches at most seven rays to the right of its first, and seven below.

import ./brick
import ./grid { Square, brick_side, cell_side }
import ./plane
import ./surface
import ./tree { Link, Tree, plane_kind, shortcuts_across, wide_kind }

pub fn mark_shortcuts(edit map: Tree) {
  bits = map.shortcut_bits
  for row in 0..(map.height - 7) >> bits {
    for column in 0..(map.width - 7) >> bits {
      at = row * shortcuts_across + column
      shortcut = map.shortcuts[at]
      if shortcut & 3 == plane_kind
          and [1, shortcuts_across, shortcuts_across + 1].all(
            step => map.shortcuts[at + step] == shortcut
          ) {
        map.shortcuts[at] = shortcut + wide_kind
        if map.open_sky == tree.from_root
            and surface.plane_at(map.records, Int(shortcut >> 2)) == plane.sky {
          map.open_sky = shortcut + wide_kind
        }
      }
    }
  }
}

// Where a cell has no one plane, or isn't all on the map, it has this in place of a plane's start.
const no_plane = -1

// Returns the set of a brick's cells that are wide.
pub simd fn wide_cells(map: Tree, leaf: Link, square: Square) -> u64 {
  // These take in the first row and column of the squares beyond the brick's.
  var starts = [no_plane; 9 * 9]
  columns = min((map.width - square.x) / cell_side, 9)
  rows = min((map.height - square.y) / cell_side, 9)
  for (top, bottom) in [(0, min(rows, 8)), (8, rows)] {
    for (left, right) in [(0, min(columns, 8)), (8, columns)] {
      if top >= bottom or left >= right { continue }
      beside = if top + left == 0 {
        leaf
      } else {
        map.leaf(square.x + cell_side * left, square.y + cell_side * top)
      }

      for row in top..bottom {
        for column in left..right {
          starts[9 * row + column] = plane_start(map, beside, cell_side * column, cell_side * row)
        }
      }
    }
  }

  var wide = u64(0)
  for row in 0..8 {
    var in_row = u64(0)
    for k in 0..8 {
      (at, start) = (9 * row + k, starts[9 * row + k])
      is_wide = (start != no_plane)
        & (starts[at + 1] == start)
        & (starts[at + 9] == start)
        & (starts[at + 10] == start)
      in_row |= if is_wide { u64(1) << k } else { 0 }
    }

    wide |= in_row << (8 * row)
  }

  wide
}

inline fn plane_start(map: Tree, leaf: Link, x: Int, y: Int) -> Int {
  if leaf.is_plane() { return leaf.start() }
  part = map.cell_part(leaf, x, y)
  if part.kind() == brick.plane_kind { part.start() } else { no_plane }
}
