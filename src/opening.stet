// Checks packed bytes once, so that no lookup can leave them or run forever, and finds shortcuts.

part proofs/opening

import masks
import ./brick { PackedPart, cell_count, relief_kind, split_kind }
import ./format
import ./grid { brick_side, root_square }
import ./layout { Header }
import ./numbers { Packing }
import ./plane
import ./records { Records }
import ./refusal { OpenError }
import ./surface
import ./tree {
  Link, SideBits, Subtree, Tree, brick_kind, from_root, node_kind, plane_kind, shortcut_levels,
}
import ./tree { shortcuts_across, wide_kind }
import ./widening

// Only links below `far` get shortcuts. Tests lower it, since only a gigabyte's map would reach it.
pub fn open(bytes: [u8], far: u32 = from_root) -> Tree fails OpenError {
  claim if succeeds {
    result.is_checked() and result.records.bytes == bytes and result.width > 0 and result.height > 0
  }

  claim never panics except ["deep recursion"]
  claim terminates

  header = Header.read(bytes) else fail :not_a_map
  if bytes.size != header.size { fail :wrong_size }
  if header.link_width > 6 { fail :damaged }

  root = root_square(header.width, header.height)
  root_bits = u64(root.side).trailing_zeros()
  is_direct = root.side <= tree.direct_side and 4 * bytes.size < far
  var opened = Tree {
    records: Records.of(bytes) else fail :damaged,
    width: header.width,
    height: header.height,
    direct_width: if is_direct { header.width.round_down(brick_side) } else { 0 },
    direct_height: if is_direct { header.height.round_down(brick_side) } else { 0 },
    links: Packing.of(header.link_width),
    parts: Packing.of(header.part_width),
    index_bits: header.index_bits,
    root: Link { number: header.root },
    root_bits,
    shortcut_bits: max(root_bits - shortcut_levels, 6),
    shortcuts: [0; shortcuts_across * shortcuts_across],
  }

  var walked = 0
  check_subtree(opened, opened.root, root_bits, edit walked)
  whole = opened.whole()
  add_shortcuts(edit opened, whole, far)
  widening.mark_shortcuts(edit opened)
  check_marks(opened, whole)
  opened
}

// Each node and brick has to start after the last one ended, at `walked`. So none is visited twice,
// and a small input can't keep the check busy.
fn check_subtree(opened: Tree, link: Link, bits: SideBits, edit walked: Int) fails OpenError {
  decreases bits
  proved require opened.has_header()
  claim if succeeds { format.has_subtree(opened.records.bytes, link.number, bits) }
  claim never panics except ["deep recursion"]

  if link.kind() == plane_kind { return check_start(opened, link.start()) }
  size = if link.kind() == brick_kind and bits == 6 {
    check_brick(opened, link)
  } else if link.kind() == node_kind and bits > 6 {
    check_start(opened, link.start() + 4 * opened.links.width)
    for quarter in 0..4 {
      invariant every done in 0..quarter {
        format.has_subtree(
          opened.records.bytes,
          format.child(opened.records.bytes, link.number, done),
          bits - 1,
        )
      }

      check_subtree(opened, opened.child(link, quarter), bits - 1, edit walked)
    }

    4 * opened.links.width
  } else {
    fail :damaged
  }

  if link.start() < walked { fail :damaged }
  walked = link.start() + size
}

inline fn check_start(opened: Tree, start: Int) fails OpenError {
  if not opened.records.has(start) { fail :damaged }
}

// Returns the size of its cells and parts.
fn check_brick(opened: Tree, link: Link) -> Int fails OpenError {
  spec bytes = opened.records.bytes
  proved require opened.has_header()
  claim if succeeds {
    format.has_brick(bytes, link.number) and 0 <= result < 1 << 15
  }

  claim never panics
  claim terminates

  check_start(opened, link.start())
  var last = last_named_part(opened.records.at(link.start())), index = 0
  spec named = last
  while index <= last {
    invariant 0 <= index <= last + 1 and named <= last < format.max_parts
    invariant every done in 0..index {
      is_part_at(bytes, link.number, done) and next_part(bytes, link.number, done) <= last
    }

    decreases format.max_parts - index

    last = max(last, check_part(opened, link, index))
    index += 1
  }

  prove every place in 0..64 { format.has_cell(bytes, link.number, place) } by {
    splits_end(
      bytes,
      link.number,
      index,
      format.byte(bytes, link.start() + place) & 63,
      format.max_parts,
    )
  }

  cell_count + index * opened.parts.width
}

inline fn last_named_part(cells: [u8]) -> Int {
  claim 0 <= result < 64 and every cell in cells { cell & 63 <= result }

  var last = 0
  for cell in cells { last = max(last, cell & 63) }
  last
}

// Returns the last part that it leads to, or else 0.
inline fn check_part(opened: Tree, link: Link, index: brick.Index) -> brick.Index fails OpenError {
  spec bytes = opened.records.bytes
  proved require opened.has_header() and opened.records.has(link.start())
  claim if succeeds {
    is_part_at(bytes, link.number, index) and next_part(bytes, link.number, index) <= result
  }

  claim never panics

  part = checked_part(opened, link, index)
  if part.kind() == brick.plane_kind {
    check_start(opened, part.start())
  } else if part.kind() == relief_kind {
    if not surface.is_relief_at(opened.records, part.start()) { fail :damaged }
  } else if part.kind() == split_kind {
    split = opened.split(part)
    check_start(opened, split.mask_start)
    if checked_part(opened, link, split.inside).kind() == split_kind { fail :damaged }
    if split.outside <= index and opened.part(link, split.outside).kind() == split_kind {
      fail :damaged
    }

    return max(split.inside, split.outside)
  } else {
    fail :damaged
  }

  0
}

// What's checked of each part by itself. A split only leads on to a later split.
spec fn is_part_at(bytes: [u8], leaf: Int, index: Int) -> Bool {
  opaque
  part = format.part_at(bytes, leaf, index)
  format.Split { inside, outside, mask_start } = format.split(bytes, part)
  if not format.has_record(bytes, format.part_start(bytes, leaf, index)) { return false }
  if not format.is_split(part) { return format.has_surface(bytes, part) }
  format.has_record(bytes, mask_start)
    and not format.is_split(format.part_at(bytes, leaf, inside))
    and (outside > index or not format.is_split(format.part_at(bytes, leaf, outside)))
}

spec fn next_part(bytes: [u8], leaf: Int, index: Int) -> Int {
  opaque
  part = format.part_at(bytes, leaf, index)
  split = format.split(bytes, part)
  if format.is_split(part) { max(split.inside, split.outside) } else { 0 }
}

inline fn checked_part(opened: Tree, link: Link, index: brick.Index) -> PackedPart fails OpenError {
  proved require opened.has_header()

  check_start(opened, link.start() + cell_count + index * opened.parts.width)
  opened.part(link, index)
}

const max_bricks_across = plane.max_side / brick_side

fn check_marks(opened: Tree, subtree: Subtree) fails OpenError {
  decreases subtree.bits
  spec bytes = opened.records.bytes
  proved require opened.is_readable() and subtree.is_in(opened)
  claim if succeeds {
    every column in 0..max_bricks_across {
      every row in 0..max_bricks_across {
        if subtree.has(6, column, row) { format.has_true_marks(bytes, column, row) }
      }
    }
  }

  claim never panics except ["deep recursion"]

  if subtree.link.kind() == brick_kind { return check_wide_cells(opened, subtree) }
  if subtree.link.kind() == plane_kind {
    proof tree.leaf_fills_square(opened, subtree, 6)
    return
  }

  for index in 0..4 {
    invariant every column in 0..max_bricks_across {
      every row in 0..max_bricks_across {
        if subtree.has(6, column, row) and subtree.quarter_with(6, column, row) < index {
          format.has_true_marks(bytes, column, row)
        }
      }
    }

    quarter = opened.quarter(subtree, index)
    proof tree.quarters_share_out(subtree, quarter, index, 6)
    check_marks(opened, quarter)
  }
}

fn check_wide_cells(opened: Tree, leaf: Subtree) fails OpenError {
  proved require opened.is_readable() and leaf.is_in(opened) and leaf.link.kind() == brick_kind
  claim if succeeds {
    format.has_true_marks(opened.records.bytes, leaf.column, leaf.row)
  }

  claim never panics

  cells = opened.records.at(leaf.link.start())
  marked = masks.bitmask_x64(cell => cells[cell] >= brick.wide_flag)

  if marked != 0 and marked & ~widening.wide_cells(opened, leaf) != 0 { fail :damaged }
}

fn add_shortcuts(edit opened: Tree, subtree: Subtree, far: u32) {
  decreases subtree.bits
  spec before = old opened
  spec bits = before.shortcut_bits
  proved require subtree.is_in(before) and subtree.bits >= bits
  proved require before.direct_width == 0 or 4 * before.records.bytes.size < far
  claim identical(opened, Tree { ..before, shortcuts: opened.shortcuts })
  claim every at in 0..shortcuts_across * shortcuts_across {
    if subtree.has(bits, at % shortcuts_across, at / shortcuts_across) {
      before.is_plain_shortcut(at, opened.shortcuts[at])
    } else {
      opened.shortcuts[at] == before.shortcuts[at]
    }
  }

  claim never panics except ["deep recursion"]

  levels = subtree.bits - opened.shortcut_bits
  if subtree.link.kind() != node_kind or levels == 0 {
    proof tree.leaf_fills_square(opened, subtree, bits)
    shortcut = if subtree.link.number < far { u32(subtree.link.number) } else { from_root }
    return fill_square(edit opened.shortcuts, subtree.column, subtree.row, levels, shortcut)
  }

  for index in 0..4 {
    invariant every at in 0..shortcuts_across * shortcuts_across {
      (column, row) = (at % shortcuts_across, at / shortcuts_across)
      if subtree.has(bits, column, row) and subtree.quarter_with(bits, column, row) < index {
        before.is_plain_shortcut(at, opened.shortcuts[at])
      } else {
        opened.shortcuts[at] == before.shortcuts[at]
      }
    }

    quarter = opened.quarter(subtree, index)
    proof tree.quarters_share_out(subtree, quarter, index, bits)
    add_shortcuts(edit opened, quarter, far)
  }
}

// Fills one square in a grid of them, whose side is 2^levels shortcuts.
inline fn fill_square(
  edit shortcuts: [u32; shortcuts_across * shortcuts_across],
  column: Size,
  row: Size,
  levels: Size,
  shortcut: u32,
) {
  proved require levels <= shortcut_levels and max(column, row) < 1 << (shortcut_levels - levels)
  claim every at in 0..shortcuts_across * shortcuts_across {
    is_inside =
      (at % shortcuts_across) >> levels == column and (at / shortcuts_across) >> levels == row
    shortcuts[at] == if is_inside { shortcut } else { (old shortcuts)[at] }
  }

  claim never panics

  (left, top, across) = (column << levels, row << levels, 1 << levels)

  for y in top..top + across {
    invariant every at in 0..shortcuts_across * shortcuts_across {
      is_done = left <= at % shortcuts_across < left + across and top <= at / shortcuts_across < y
      shortcuts[at] == if is_done { shortcut } else { (old shortcuts)[at] }
    }

    first = y * shortcuts_across + left
    shortcuts[first..first + across].fill(shortcut)
  }
}
