// What the bytes of a map in the first format mean, and which of them can be read safely. Like
// ../format.stet, this is for claims, and saved maps depend on what it says.

import ../format as second { bits_at, byte, number, root_bits, start, word }

pub spec fn link_count(bytes: [u8]) -> u64 { number(bytes, 16, 6) }
pub spec fn bricks_size(bytes: [u8]) -> u64 { number(bytes, 22, 6) }
pub spec fn mask_count(bytes: [u8]) -> u64 { number(bytes, 28, 6) }
pub spec fn surfaces_size(bytes: [u8]) -> u64 { number(bytes, 34, 6) }

spec fn bytes_for(largest: u64) -> Int { max((largest.bit_width() + 7) / 8, 1) }

pub spec fn link_width(bytes: [u8]) -> Int {
  opaque
  bytes_for(4 *% max(link_count(bytes), max(bricks_size(bytes), surfaces_size(bytes))))
}

pub spec fn mask_width(bytes: [u8]) -> Int {
  opaque
  bytes_for(mask_count(bytes))
}

pub spec fn surface_width(bytes: [u8]) -> Int {
  opaque
  bytes_for(surfaces_size(bytes))
}

// Where each section starts.
pub spec fn bricks(bytes: [u8]) -> Int {
  opaque
  40 + Int(link_count(bytes)) * link_width(bytes)
}

pub spec fn masks(bytes: [u8]) -> Int { bricks(bytes) + Int(bricks_size(bytes)) }
pub spec fn surfaces(bytes: [u8]) -> Int { masks(bytes) + 8 * Int(mask_count(bytes)) }

pub spec fn is_surface(link: Int) -> Bool { link & 3 == 0 }
pub spec fn is_brick(link: Int) -> Bool { link & 3 == 1 }
pub spec fn is_node(link: Int) -> Bool { link & 3 == 2 }

pub spec fn link_at(bytes: [u8], index: Int) -> Int {
  opaque
  number(bytes, 40 + index * link_width(bytes), link_width(bytes))
}

pub spec fn root(bytes: [u8]) -> Int { link_at(bytes, Int(link_count(bytes)) - 1) }

// The link that covers one square in a grid of them, whose side is 2^bits.
pub spec fn link_over(bytes: [u8], bits: Int, column: Int, row: Int) -> Int {
  decreases root_bits(bytes) - bits

  if bits >= root_bits(bytes) { return root(bytes) }
  above = link_over(bytes, bits + 1, column >> 1, row >> 1)
  if is_node(above) { child(bytes, above, (column & 1) + 2 * (row & 1)) } else { above }
}

pub spec fn child(bytes: [u8], node: Int, quarter: Int) -> Int {
  opaque
  link_at(bytes, start(node) + quarter)
}

pub spec fn leaf(bytes: [u8], x: Int, y: Int) -> Int { link_over(bytes, 6, x >> 6, y >> 6) }

// Here and below, a brick is known by where it starts in the bytes.
pub spec fn layer_count(bytes: [u8], brick: Int) -> Int { byte(bytes, brick + 8) }

pub spec fn mask_indexes(bytes: [u8], brick: Int) -> Int {
  brick + 9 + 8 * layer_count(bytes, brick)
}

pub spec fn mask_index_count(bytes: [u8], brick: Int) -> Int {
  opaque
  word(bytes, brick).count_ones() * layer_count(bytes, brick)
}

pub spec fn mask_index(bytes: [u8], brick: Int, index: Int) -> Int {
  opaque
  number(bytes, mask_indexes(bytes, brick) + index * mask_width(bytes), mask_width(bytes))
}

pub spec fn palette(bytes: [u8], brick: Int) -> Int {
  opaque
  mask_indexes(bytes, brick) + mask_index_count(bytes, brick) * mask_width(bytes)
}

spec fn is_set(set: u64, bit: Int) -> Bool { 0 <= bit < 64 and (set >> bit) & 1 == 1 }

// The rays of a cell whose choices have one layer's bit.
pub spec fn layer_rays(bytes: [u8], brick: Int, cell: Int, layer: Int) -> u64 {
  opaque
  mixed = word(bytes, brick)
  if not is_set(mixed, cell) {
    return if is_set(word(bytes, brick + 9 + 8 * layer), cell) { u64.max_value() } else { 0 }
  }

  index = second.low_bits(mixed, cell).count_ones() * layer_count(bytes, brick) + layer
  word(bytes, masks(bytes) + 8 * mask_index(bytes, brick, index))
}

// A ray's choice, without its bits below some layer.
pub spec fn choice(bytes: [u8], brick: Int, cell: Int, ray: Int, layer: Int) -> Int {
  decreases layer_count(bytes, brick) - layer
  claim 0 <= result < 1 << max(layer_count(bytes, brick) - layer, 0)

  if layer >= layer_count(bytes, brick) { return 0 }
  2 * choice(bytes, brick, cell, ray, layer + 1)
    + Int(is_set(layer_rays(bytes, brick, cell, layer), ray))
}

pub spec fn chosen_surface(bytes: [u8], brick: Int, chosen: Int) -> Int {
  opaque
  width = surface_width(bytes)
  surfaces(bytes) + Int(number(bytes, palette(bytes, brick) + chosen * width, width))
}

pub spec fn plane_level(bytes: [u8], at: Int, x: Int, y: Int) -> Int {
  opaque
  Int.wrap(word(bytes, at))
    + (Int.wrap(word(bytes, at + 5)) >> 24) * x
    + (Int.wrap(word(bytes, at + 10)) >> 24) * y
}

pub spec fn rise(bytes: [u8], at: Int, ray: Int) -> Int {
  opaque
  bits = Int(byte(bytes, at + 18))
  Int(bits_at(bytes, 8 * (at + 20) + ray * bits, bits)) << Int(byte(bytes, at + 19))
}

pub spec fn surface_depth(bytes: [u8], at: Int, x: Int, y: Int) -> Int {
  opaque
  flat = plane_level(bytes, at, x, y) >> 12
  if byte(bytes, at + 18) == 0 { flat } else { flat + rise(bytes, at, 8 * (y & 7) + (x & 7)) }
}

// Where a ray's surface starts.
pub spec fn surface_at(bytes: [u8], x: Int, y: Int) -> Int {
  opaque
  link = leaf(bytes, x, y)
  if is_surface(link) { return surfaces(bytes) + start(link) }
  (brick, cell) = (bricks(bytes) + start(link), 8 * ((y >> 3) & 7) + ((x >> 3) & 7))
  chosen_surface(bytes, brick, choice(bytes, brick, cell, 8 * (y & 7) + (x & 7), 0))
}

// The depth that's stored for a ray on the map.
pub spec fn depth(bytes: [u8], x: Int, y: Int) -> Int {
  surface_depth(bytes, surface_at(bytes, x, y), x, y)
}

// Each number is read as a word, so seven bytes have to follow the sections.
pub spec fn end(bytes: [u8]) -> Int { bytes.size - 7 }

pub spec fn has_surface(bytes: [u8], at: Int) -> Bool {
  opaque
  (bits, shift) = (Int(byte(bytes, at + 18)), Int(byte(bytes, at + 19)))
  0 <= at <= end(bytes) - 19
    and -(1 << 61) <= Int.wrap(word(bytes, at)) < 1 << 61
    and (bits == 0 or (bits <= 32 and bits + shift <= 40 and at + 20 + 8 * bits <= end(bytes)))
}

pub spec fn has_layers(bytes: [u8], brick: Int) -> Bool {
  opaque
  brick >= 0
    and layer_count(bytes, brick) <= 12
    and mask_indexes(bytes, brick) <= palette(bytes, brick) <= end(bytes)
    and every index in 0..mask_index_count(bytes, brick) {
      mask_index(bytes, brick, index) < mask_count(bytes)
    }
}

pub spec fn has_choice(bytes: [u8], brick: Int, chosen: Int) -> Bool {
  opaque
  chosen >= 0
    and palette(bytes, brick) + (chosen + 1) * surface_width(bytes) <= end(bytes)
    and has_surface(bytes, chosen_surface(bytes, brick, chosen))
}

pub spec fn has_choices(bytes: [u8], brick: Int) -> Bool {
  opaque
  every cell in 0..64 {
    every ray in 0..64 { has_choice(bytes, brick, choice(bytes, brick, cell, ray, 0)) }
  }
}

pub spec fn has_leaf(bytes: [u8], link: Int) -> Bool {
  if is_surface(link) { return has_surface(bytes, surfaces(bytes) + start(link)) }
  brick = bricks(bytes) + start(link)
  is_brick(link)
    and brick + 9 <= end(bytes)
    and has_layers(bytes, brick)
    and has_choices(bytes, brick)
}

// Whether all that a link leads to is there, for a square whose side is 2^bits.
pub spec fn has_subtree(bytes: [u8], link: Int, bits: Int) -> Bool {
  decreases bits

  if not is_node(link) {
    return has_leaf(bytes, link) and (is_surface(link) or bits == 6)
  }

  bits > 6
    and start(link) + 4 < link_count(bytes)
    and every quarter in 0..4 { has_subtree(bytes, child(bytes, link, quarter), bits - 1) }
}

pub spec fn has_tree(bytes: [u8]) -> Bool {
  opaque
  has_subtree(bytes, root(bytes), root_bits(bytes))
}

pub proof fn subtree_is_there(bytes: [u8], bits: Int, column: Int, row: Int) {
  require has_tree(bytes), 6 <= bits <= root_bits(bytes)
  decreases root_bits(bytes) - bits
  claim has_subtree(bytes, link_over(bytes, bits, column, row), bits)

  if bits < root_bits(bytes) { subtree_is_there(bytes, bits + 1, column >> 1, row >> 1) }
}

// A descent can stop at the first link that isn't a node.
pub proof fn leaf_is_found(bytes: [u8], bits: Int, x: Int, y: Int) {
  require has_tree(bytes), 6 <= bits <= root_bits(bytes) <= 20, 0 <= x < 1 << 20, 0 <= y < 1 << 20
  require not is_node(link_over(bytes, bits, x >> bits, y >> bits))
  decreases bits
  claim leaf(bytes, x, y) == link_over(bytes, bits, x >> bits, y >> bits)
  claim has_leaf(bytes, leaf(bytes, x, y))

  subtree_is_there(bytes, bits, x >> bits, y >> bits)
  if bits > 6 {
    second.shifts_add(x, bits - 1, 1)
    second.shifts_add(y, bits - 1, 1)
    leaf_is_found(bytes, bits - 1, x, y)
  }
}
