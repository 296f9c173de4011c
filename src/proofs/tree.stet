part of tree

proof fn shortcut_leads_on(map: Tree, x: Coordinate, y: Coordinate) {
  require map.is_readable(), x < map.width, y < map.height

  spec bits = map.shortcut_bits
  spec at = (y >> bits) * shortcuts_across + (x >> bits)
  claim 0 <= at < shortcuts_across * shortcuts_across
  claim if map.shortcuts[at] & 3 != node_kind {
    Link { number: map.shortcuts[at] }.is_leaf_at(map.records.bytes, x, y)
  } else {
    map.direct_width == 0
      and (map.shortcuts[at] == from_root
        or map.shortcuts[at] == format.link_over(map.records.bytes, bits, x >> bits, y >> bits))
  }

  bytes = map.records.bytes
  prove max(x >> bits, y >> bits) < 1 << (map.root_bits - bits) <= shortcuts_across

  prove at % shortcuts_across == x >> bits and at / shortcuts_across == y >> bits
  format.subtree_is_there(bytes, bits, x >> bits, y >> bits)
  if map.shortcuts[at] & 3 != node_kind { format.leaf_is_found(bytes, bits, x, y) }
  if map.shortcuts[at] & 3 == wide_kind { format.wide_square_covers(bytes, bits, x, y) }
}

pub proof fn quarters_share_out(node: Subtree, quarter: Subtree, index: Int, bits: Int) {
  require 0 <= index < 4, 6 <= bits <= quarter.bits, quarter.bits == node.bits - 1
  require quarter.column == 2 * node.column + index % 2, quarter.row == 2 * node.row + index / 2
  claim every column in 0..max_side {
    every row in 0..max_side {
      quarter.has(bits, column, row)
        == (node.has(bits, column, row) and node.quarter_with(bits, column, row) == index)
    }
  } by {
    format.shifts_add(column, quarter.bits - bits, 1)  // One more shift gives the node's column.
    format.shifts_add(row, quarter.bits - bits, 1)     // Rows are shared out as columns are.
  }
}

pub proof fn leaf_fills_square(map: Tree, leaf: Subtree, bits: Int) {
  require leaf.is_in(map),
    6 <= bits <= leaf.bits,
    leaf.link.kind() != node_kind or bits == leaf.bits
  claim every column in 0..max_side {
    every row in 0..max_side {
      if leaf.has(bits, column, row) {
        format.link_over(map.records.bytes, bits, column, row) == leaf.link.number
      }
    }
  } by {
    if bits < leaf.bits {
      format.leaf_covers(map.records.bytes, bits, leaf.bits - bits, column, row)
    }
  }
}
