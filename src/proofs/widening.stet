part of widening

proof fn square_is_wide(map: Tree, column: Int, row: Int) {
  spec bits = map.shortcut_bits
  spec at = row * shortcuts_across + column

  require map.is_readable(),
    0 <= column < (map.width - 7) >> bits,
    0 <= row < (map.height - 7) >> bits
  require max(column, row) + 1 < 1 << (map.root_bits - bits) <= shortcuts_across
  require map.shortcuts[at] & 3 == plane_kind, map.shortcuts[at + 1] == map.shortcuts[at]
  require map.shortcuts[at + shortcuts_across] == map.shortcuts[at]
  require map.shortcuts[at + shortcuts_across + 1] == map.shortcuts[at]

  claim map.is_shortcut(at, map.shortcuts[at] + wide_kind)
    and map.records.has(map.shortcuts[at] >> 2)

  plane_shortcut_is_link(map, column, row)
  plane_shortcut_is_link(map, column + 1, row)
  plane_shortcut_is_link(map, column, row + 1)
  plane_shortcut_is_link(map, column + 1, row + 1)
  format.subtree_is_there(map.records.bytes, bits, column, row)
}

proof fn plane_shortcut_is_link(map: Tree, column: Int, row: Int) {
  spec at = row * shortcuts_across + column

  require map.is_readable(), column >= 0, row >= 0
  require max(column, row) < 1 << (map.root_bits - map.shortcut_bits) <= shortcuts_across
  require map.shortcuts[at] & 3 == plane_kind

  claim map.shortcuts[at] == format.link_over(map.records.bytes, map.shortcut_bits, column, row)
}
