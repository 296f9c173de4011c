// Checks packed bytes once, so that no lookup can leave them or run forever, and finds shortcuts.

import masks
import ./brick { PackedPart, cell_count, relief_kind, split_kind }
import ./grid { Square, brick_side, root_square }
import ./layout { Header }
import ./numbers { Packing }
import ./records { Records }
import ./refusal { OpenError }
import ./surface
import ./tree { Link, Tree, brick_kind, from_root, node_kind, plane_kind, shortcut_levels }
import ./tree { shortcuts_across, wide_kind }
import ./widening

// Only links below `far` get shortcuts. Tests lower it, since only a gigabyte's map would reach it.
pub fn open(bytes: [u8], far: u32 = from_root) -> Tree fails OpenError {
  header = Header.read(bytes) else fail :not_a_map
  if bytes.size != header.size { fail :wrong_size }
  if header.link_width > 6 { fail :damaged }

  root = root_square(header.width, header.height)
  root_bits = u64(root.side).trailing_zeros()
  is_direct = root.side <= tree.direct_side and 4 * bytes.size < far
  var opened = Tree {
    records: Records.of(bytes) else fail :damaged,
    width: header.width,
    height: header.height,
    direct_width: if is_direct { header.width.round_down(brick_side) } else { 0 },
    direct_height: if is_direct { header.height.round_down(brick_side) } else { 0 },
    links: Packing.of(header.link_width),
    parts: Packing.of(header.part_width),
    index_bits: header.index_bits,
    root: Link { number: header.root },
    root_bits,
    shortcut_bits: max(root_bits - shortcut_levels, 6),
    shortcuts: [0; shortcuts_across * shortcuts_across],
  }

  var walked = 0
  check_subtree(opened, opened.root, root.side, edit walked)
  add_shortcuts(edit opened, Link { number: header.root }, root, far)
  widening.mark_shortcuts(edit opened)
  opened.for_each_brick((leaf, square) => check_wide_cells(opened, leaf, square))
  opened
}

// Each node and brick has to start after the last one ended, at `walked`. So none is visited twice,
// and a small input can't keep the check busy.
fn check_subtree(opened: Tree, link: Link, side: Int, edit walked: Int) fails OpenError {
  decreases side

  if link.kind() == plane_kind { return check_start(opened, link.start()) }
  size = if link.kind() == brick_kind and side == brick_side {
    check_brick(opened, link)
  } else if link.kind() == node_kind and side > brick_side {
    check_start(opened, link.start() + 4 * opened.links.width)
    for quarter in 0..4 {
      check_subtree(opened, opened.child(link, quarter), side / 2, edit walked)
    }

    4 * opened.links.width
  } else {
    fail :damaged
  }

  if link.start() < walked { fail :damaged }
  walked = link.start() + size
}

inline fn check_start(opened: Tree, start: Int) fails OpenError {
  if not opened.records.has(start) { fail :damaged }
}

// Returns the size of its cells and parts.
fn check_brick(opened: Tree, link: Link) -> Int fails OpenError {
  check_start(opened, link.start())
  var last = 0, index = 0
  for cell in opened.records.at(link.start()) { last = max(last, cell & 63) }

  // This ends, since no index is above 2,047.
  while index <= last {
    part = checked_part(opened, link, index)
    if part.kind() == brick.plane_kind {
      check_start(opened, part.start())
    } else if part.kind() == relief_kind {
      if not surface.is_relief_at(opened.records, part.start()) { fail :damaged }
    } else if part.kind() == split_kind {
      split = part.split(opened.index_bits)
      check_start(opened, split.mask_start)
      if checked_part(opened, link, split.inside).kind() == split_kind { fail :damaged }
      if split.outside <= index and opened.part(link, split.outside).kind() == split_kind {
        fail :damaged
      }

      last = max(last, max(split.inside, split.outside))
    } else {
      fail :damaged
    }

    index += 1
  }

  cell_count + index * opened.parts.width
}

inline fn checked_part(opened: Tree, link: Link, index: brick.Index) -> PackedPart fails OpenError {
  check_start(opened, link.start() + cell_count + index * opened.parts.width)
  opened.part(link, index)
}

fn check_wide_cells(opened: Tree, leaf: Link, square: Square) fails OpenError {
  cells = opened.records.at(leaf.start())
  marked = masks.bitmask_x64(cell => cells[cell] >= brick.wide_flag)
  if marked != 0 and marked & ~widening.wide_cells(opened, leaf, square) != 0 { fail :damaged }
}

fn add_shortcuts(edit opened: Tree, link: Link, square: Square, far: u32) {
  decreases square.side

  bits = opened.shortcut_bits
  across = square.side >> bits
  if link.kind() == node_kind and across > 1 {
    for quarter in 0..4 {
      add_shortcuts(edit opened, opened.child(link, quarter), square.quarter(quarter), far)
    }
  } else {
    shortcut = if link.number < far { u32(link.number) } else { from_root }
    for row in square.y >> bits..(square.y >> bits) + across {
      first = row * shortcuts_across + (square.x >> bits)
      opened.shortcuts[first..first + across].fill(shortcut)
    }
  }
}
