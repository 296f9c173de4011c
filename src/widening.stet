// Finds the planes that are wide, which means that they cover every patch that starts in a square
// or a cell. A patch reaches at most seven rays to the right of its first, and seven below.

part proofs/widening

import ./brick
import ./format { no_plane }
import ./grid { brick_side, cell_side, has_bit }
import ./plane
import ./surface
import ./tree {
  Link, Subtree, Tree, brick_kind, node_kind, plane_kind, shortcuts_across, wide_kind,
}

pub fn mark_shortcuts(edit map: Tree) {
  proved require map.is_readable() and map.knows_sky()
  claim is_marking_of(old map, map)
  claim never panics

  bits = map.shortcut_bits
  for row in 0..(map.height - 7) >> bits {
    invariant is_marking_of(old map, map)

    for column in 0..(map.width - 7) >> bits { mark_shortcut(edit map, column, row) }
  }
}

spec fn is_marking_of(before: Tree, map: Tree) -> Bool {
  identical(map, Tree { ..before, shortcuts: map.shortcuts, open_sky: map.open_sky })
    and map.has_shortcuts()
    and map.knows_sky()
}

inline fn mark_shortcut(edit map: Tree, column: Int, row: Int) {
  spec before = old map
  spec bits = before.shortcut_bits
  proved require before.is_readable() and before.knows_sky()
  proved require 0 <= column < (before.width - 7) >> bits and 0 <= row < (before.height - 7) >> bits
  claim is_marking_of(before, map)
  claim never panics

  prove max(column, row) + 1 < 1 << (map.root_bits - bits) <= shortcuts_across

  at = row * shortcuts_across + column
  shortcut = map.shortcuts[at]
  if shortcut & 3 != plane_kind
      or map.shortcuts[at + 1] != shortcut
      or map.shortcuts[at + shortcuts_across] != shortcut
      or map.shortcuts[at + shortcuts_across + 1] != shortcut {
    return
  }

  proof square_is_wide(map, column, row)
  map.shortcuts[at] = shortcut + wide_kind
  if map.open_sky == tree.from_root
      and surface.plane_at(map.records, Int(shortcut >> 2)) == plane.sky {
    map.open_sky = shortcut + wide_kind
  }
}

// Lists the set of wide cells of each brick, in the order that the bricks are stored.
pub fn find_wide_cells(map: Tree, subtree: Subtree, edit found: List<u64>) {
  decreases subtree.bits
  proved require map.is_readable() and subtree.is_in(map)

  if subtree.link.kind() == brick_kind { found.push(wide_cells(map, subtree)) }

  if subtree.link.kind() != node_kind { return }
  for index in 0..4 {
    find_wide_cells(map, map.quarter(subtree, index), edit found)
  }
}

// Returns the set of a brick's cells that are wide.
pub simd fn wide_cells(map: Tree, leaf: Subtree) -> u64 {
  spec bytes = map.records.bytes
  proved require map.is_readable() and leaf.is_in(map) and leaf.link.kind() == brick_kind
  claim every place in 0..64 {
    if has_bit(result, place) {
      format.is_wide_cell(bytes, 8 * leaf.column + place % 8, 8 * leaf.row + place / 8)
    }
  }

  claim never panics

  starts = plane_starts(map, leaf)
  wide = grid.set_where((row, k) => {
    (at, start) = (9 * row + k, starts[9 * row + k])
    (start != no_plane)
      & (starts[at + 1] == start)
      & (starts[at + 9] == start)
      & (starts[at + 10] == start)
  })

  wide
}

// Whether each start that's been found is that of its cell's plane.
spec fn are_plane_starts(bytes: [u8], leaf: Subtree, starts: [Int; 9 * 9]) -> Bool {
  every at in 0..9 * 9 {
    starts[at] == no_plane
      or starts[at] == format.cell_plane(bytes, 8 * leaf.column + at % 9, 8 * leaf.row + at / 9)
  }
}

// These take in the first row and column of the squares beyond the brick's.
inline fn plane_starts(map: Tree, leaf: Subtree) -> [Int; 9 * 9] {
  spec bytes = map.records.bytes
  proved require map.is_readable() and leaf.is_in(map) and leaf.link.kind() == brick_kind
  claim are_plane_starts(bytes, leaf, result)
  claim never panics

  var starts = [no_plane; 9 * 9]
  (x, y) = (brick_side * leaf.column, brick_side * leaf.row)
  (columns, rows) = (min((map.width - x) / cell_side, 9), min((map.height - y) / cell_side, 9))
  for (top, bottom) in [(0, min(rows, 8)), (8, rows)] {
    for (left, right) in [(0, min(columns, 8)), (8, columns)] {
      if top >= bottom or left >= right { continue }
      beside = if top + left == 0 {
        leaf.link
      } else {
        map.leaf(x + cell_side * left, y + cell_side * top)
      }

      prove beside.is_leaf_at(bytes, x + cell_side * left, y + cell_side * top)
      for row in top..bottom {
        for column in left..right {
          start = plane_start(map, beside, cell_side * column, cell_side * row)
          prove start == format.cell_plane(bytes, 8 * leaf.column + column, 8 * leaf.row + row)
          starts[9 * row + column] = start
        }
      }
    }
  }

  starts
}

inline fn plane_start(map: Tree, leaf: Link, x: Int, y: Int) -> Int {
  proved require map.has_header()
    and (leaf.is_plane() or format.has_brick(map.records.bytes, leaf.number))

  if leaf.is_plane() { return leaf.start() }
  part = map.cell_part(leaf, x, y)
  if part.kind() == brick.plane_kind { part.start() } else { no_plane }
}
