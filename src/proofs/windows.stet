part of windows

proof fn quarter_has_one_leaf(map: Tree, points: Points, rays: u64, set: u64, i: Int) {
  spec column = max((points.x & 63) - 56, 0)
  spec row = max((points.y & 63) - 56, 0)
  spec x = points.x + i % 2 * (8 - column)
  spec y = points.y + i / 2 * (8 - row)

  require 0 <= i < 4, points.are_on_map(map, rays)
  require every bit in 0..64 {
    has_bit(set, bit) == is_in_cell(column - i % 2 * 8, row - i / 2 * 8, bit)
  }

  claim points.are_in_leaf(map, format.leaf(map.records.bytes, x, y), rays & set)
  claim if rays & set != 0 { x < map.width and y < map.height }
}
