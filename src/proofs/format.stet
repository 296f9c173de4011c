part of format

pub proof fn subtree_is_there(bytes: [u8], bits: Int, column: Int, row: Int) {
  require has_tree(bytes), 6 <= bits <= root_bits(bytes)
  decreases root_bits(bytes) - bits
  claim has_subtree(bytes, link_over(bytes, bits, column, row), bits)

  if bits < root_bits(bytes) { subtree_is_there(bytes, bits + 1, column >> 1, row >> 1) }
}

// A leaf covers the squares that are some levels below its own.
pub proof fn leaf_covers(bytes: [u8], bits: Int, levels: Int, column: Int, row: Int) {
  require 0 <= levels <= 20, bits + levels <= root_bits(bytes)
  require 0 <= column < 1 << 20, 0 <= row < 1 << 20
  require not is_node(link_over(bytes, bits + levels, column >> levels, row >> levels))
  decreases levels
  claim link_over(bytes, bits, column, row)
    == link_over(bytes, bits + levels, column >> levels, row >> levels)

  if levels > 0 {
    shifts_add(column, 1, levels - 1)
    shifts_add(row, 1, levels - 1)
    leaf_covers(bytes, bits + 1, levels - 1, column >> 1, row >> 1)
  }
}

pub proof fn shifts_add(n: Int, a: Int, b: Int) {
  require 0 <= n < 1 << 21, 0 <= a <= 20, 0 <= b <= 20
  claim n >> a >> b == n >> (a + b) by bits
}

// A descent can stop at the first link that isn't a node.
pub proof fn leaf_is_found(bytes: [u8], bits: Int, x: Int, y: Int) {
  require has_tree(bytes), 6 <= bits <= root_bits(bytes) <= 20, 0 <= x < 1 << 20, 0 <= y < 1 << 20
  require not is_node(link_over(bytes, bits, x >> bits, y >> bits))
  claim leaf(bytes, x, y) == link_over(bytes, bits, x >> bits, y >> bits)
  claim has_leaf(bytes, leaf(bytes, x, y))

  leaf_covers(bytes, 6, bits - 6, x >> 6, y >> 6)
  subtree_is_there(bytes, 6, x >> 6, y >> 6)
}

pub proof fn wide_square_covers(bytes: [u8], bits: Int, x: Int, y: Int) {
  require has_tree(bytes), 6 <= bits <= root_bits(bytes) <= 20, is_on_map(bytes, x, y)
  require width(bytes) <= 1 << 20, height(bytes) <= 1 << 20
  require is_wide_square(bytes, bits, x >> bits, y >> bits)
  claim covers_patches(bytes, start(leaf(bytes, x, y)), x, y)

  leaf_is_found(bytes, bits, x, y)
  prove x < ((x >> bits) + 1) << bits and y < ((y >> bits) + 1) << bits by bits
  prove every u in x..x + 8 {
    every v in y..y + 8 { leaf(bytes, u, v) == leaf(bytes, x, y) }
  } by {
    prove 0 <= (u >> bits) - (x >> bits) <= 1 by bits
    prove 0 <= (v >> bits) - (y >> bits) <= 1 by bits
    leaf_is_found(bytes, bits, u, v)
  }
}

pub proof fn marked_cell_covers(bytes: [u8], x: Int, y: Int) {
  spec brick = leaf(bytes, x, y)

  require has_tree(bytes), 6 <= root_bits(bytes), 0 <= x < 1 << 20, 0 <= y < 1 << 20
  require is_brick(brick), has_true_marks(bytes, x >> 6, y >> 6), cell(bytes, brick, x, y) >= 128

  claim is_plane(cell_part(bytes, brick, x, y))
  claim covers_patches(bytes, start(cell_part(bytes, brick, x, y)), x, y)

  wide_cell_covers(bytes, x, y)
}

proof fn wide_cell_covers(bytes: [u8], x: Int, y: Int) {
  require has_tree(bytes), 6 <= root_bits(bytes), 0 <= x < 1 << 20, 0 <= y < 1 << 20
  require is_wide_cell(bytes, x >> 3, y >> 3)
  claim covers_patches(bytes, cell_plane(bytes, x >> 3, y >> 3), x, y)

  prove every u in x..x + 8 {
    every v in y..y + 8 {
      depth(bytes, u, v) == plane_level(bytes, cell_plane(bytes, x >> 3, y >> 3), u, v) >> 12
    }
  } by {
    cell_has_plane(bytes, u, v)
  }
}

proof fn cell_has_plane(bytes: [u8], x: Int, y: Int) {
  require cell_plane(bytes, x >> 3, y >> 3) != no_plane
  claim depth(bytes, x, y) == plane_level(bytes, cell_plane(bytes, x >> 3, y >> 3), x, y) >> 12
}

// Any word that has all of some bits gives the same ones.
pub proof fn bits_are_in_word(bytes: [u8], at: Int, shift: Int, count: Int) {
  require 0 <= at <= bytes.size - 16, 0 <= shift < 64, 0 <= count <= 40, shift + count <= 64
  claim low_bits(word(bytes, at) >> shift, count) == bits_at(bytes, 8 * at + shift, count)

  words_overlap(bytes, at, shift >> 3)
  overlap_has_bits(
    word(bytes, at),
    word(bytes, at + (shift >> 3)),
    u8(shift >> 3),
    u8(shift & 7),
    u8(count),
  )
}

proof fn words_overlap(bytes: [u8], at: Int, step: Int) {
  require 0 <= at <= bytes.size - 16, 0 <= step < 8
  claim word(bytes, at) >> (8 * step) == low_bits(word(bytes, at + step), 64 - 8 * step)

  loaded_word_has_bytes(bytes, at)
  loaded_word_has_bytes(bytes, at + step)
}

proof fn overlap_has_bits(first: u64, second: u64, step: u8, extra: u8, count: u8) {
  require step < 8, extra < 8, count <= 40, 8 * step + extra + count <= 64
  require first >> (8 * step) == low_bits(second, 64 - 8 * step)
  claim low_bits(first >> (8 * step + extra), count) == low_bits(second >> extra, count)
}
