// What a map's bytes mean, and which of them can be read safely. This is for claims, and shares no
// code with the lookups, which are proved to agree with it. Saved maps depend on what it says.

part proofs/format

// Returns 0 for a word or a byte that isn't there.
pub spec fn word(bytes: [u8], at: Int) -> u64 {
  opaque
  if 0 <= at <= bytes.size - 8 { bytes.load_le64(at) } else { 0 }
}

pub spec fn byte(bytes: [u8], at: Int) -> u8 {
  if 0 <= at < bytes.size { bytes[at] } else { 0 }
}

pub spec fn low_bits(bits: u64, count: Int) -> u64 {
  if 0 <= count < 64 { bits & ((u64(1) <<% count) -% 1) } else { bits }
}

// The number that some bytes hold.
pub spec fn number(bytes: [u8], at: Int, size: Int) -> u64 {
  opaque
  low_bits(word(bytes, at), 8 * size)
}

pub spec fn width(bytes: [u8]) -> Int { number(bytes, 4, 6) }
pub spec fn height(bytes: [u8]) -> Int { number(bytes, 10, 6) }
pub spec fn root(bytes: [u8]) -> Int { number(bytes, 22, 6) }
pub spec fn link_width(bytes: [u8]) -> Int { number(bytes, 28, 4) }
pub spec fn part_width(bytes: [u8]) -> Int { number(bytes, 32, 4) }
pub spec fn index_bits(bytes: [u8]) -> Int { number(bytes, 36, 4) }

// The power of two that's the side of the root's square.
pub spec fn root_bits(bytes: [u8]) -> Int {
  opaque
  (max(max(number(bytes, 4, 6), number(bytes, 10, 6)), 64) -% 1).bit_width()
}

pub spec fn is_on_map(bytes: [u8], x: Int, y: Int) -> Bool {
  0 <= x < width(bytes) and 0 <= y < height(bytes)
}

// A link is a plane, a brick or a node, and a part is a plane, a relief or a split.
pub spec fn is_plane(target: Int) -> Bool { target & 3 == 0 }
pub spec fn is_brick(link: Int) -> Bool { link & 3 == 2 }
pub spec fn is_node(link: Int) -> Bool { link & 3 == 3 }
pub spec fn is_relief(part: Int) -> Bool { part & 3 == 1 }
pub spec fn is_split(part: Int) -> Bool { part & 3 == 2 }
pub spec fn start(target: Int) -> Int { target >> 2 }

pub spec fn child(bytes: [u8], node: Int, quarter: Int) -> Int {
  opaque
  number(bytes, start(node) + quarter * link_width(bytes), link_width(bytes))
}

// The link that covers one square in a grid of them, whose side is 2^bits.
pub spec fn link_over(bytes: [u8], bits: Int, column: Int, row: Int) -> Int {
  decreases root_bits(bytes) - bits
  claim result >= 0

  if bits >= root_bits(bytes) { return root(bytes) }
  above = link_over(bytes, bits + 1, column >> 1, row >> 1)
  if is_node(above) { child(bytes, above, (column & 1) + 2 * (row & 1)) } else { above }
}

pub spec fn leaf(bytes: [u8], x: Int, y: Int) -> Int { link_over(bytes, 6, x >> 6, y >> 6) }

pub spec fn cell(bytes: [u8], brick: Int, x: Int, y: Int) -> u8 {
  byte(bytes, start(brick) + 8 * ((y >> 3) & 7) + ((x >> 3) & 7))
}

pub spec fn part_start(bytes: [u8], brick: Int, index: Int) -> Int {
  opaque
  start(brick) + 64 + index * part_width(bytes)
}

pub spec fn part_at(bytes: [u8], brick: Int, index: Int) -> u64 {
  number(bytes, part_start(bytes, brick, index), part_width(bytes))
}

pub spec fn cell_part(bytes: [u8], brick: Int, x: Int, y: Int) -> u64 {
  part_at(bytes, brick, cell(bytes, brick, x, y) & 63)
}

pub spec data Split { inside: Int, outside: Int, mask_start: Int }

pub spec fn split(bytes: [u8], part: u64) -> Split { split_with(index_bits(bytes), part) }

pub spec fn split_with(bits_in_index: Int, part: u64) -> Split {
  opaque
  bits = min(max(bits_in_index, 0), 63)
  Split {
    inside: low_bits(part >> 2, bits),
    outside: low_bits(part >> 2 >> bits, bits),
    mask_start: 40 + 8 * Int(part >> 2 >> bits >> bits),
  }
}

// A brick has no more parts than this, so no more splits follow one another.
pub const max_parts = 2048

// Follows up to some number of splits, to a ray's plane or relief.
pub spec fn surface(bytes: [u8], brick: Int, part: u64, splits: Int, x: Int, y: Int) -> u64 {
  decreases splits

  if not is_split(part) or splits <= 0 { return part }
  Split { inside, outside, mask_start } = split(bytes, part)
  is_inside = (word(bytes, mask_start) >> (8 * (y & 7) + (x & 7))) & 1 == 1
  surface(
    bytes,
    brick,
    part_at(bytes, brick, if is_inside { inside } else { outside }),
    splits - 1,
    x,
    y,
  )
}

// A plane's depth has twelve more bits.
pub spec fn plane_level(bytes: [u8], at: Int, x: Int, y: Int) -> Int {
  opaque
  (Int.wrap(word(bytes, at)) >> 2)
    + (Int.wrap(word(bytes, at + 5)) >> 24) * x
    + (Int.wrap(word(bytes, at + 10)) >> 24) * y
}

// Some bits, from a place that's counted in bits.
pub spec fn bits_at(bytes: [u8], place: Int, count: Int) -> u64 {
  opaque
  low_bits(word(bytes, place >> 3) >> (place & 7), count)
}

pub spec fn relief_depth(bytes: [u8], at: Int, column: Int, row: Int) -> Int {
  opaque
  (bits, top, shift) =
    (Int(byte(bytes, at + 13)), Int(byte(bytes, at + 14) >> 5), Int(byte(bytes, at + 14) & 31))
  stored = bits_at(bytes, 8 * (at + 15) + (8 * (row - top) + column) * bits, bits)
  (Int.wrap(word(bytes, at) <<% 24) >> 24)
    + Int(i32.wrap(word(bytes, at + 5))) * column
    + Int(i32.wrap(word(bytes, at + 9))) * row
    + u32.wrap(stored <<% shift)
}

pub spec fn surface_depth(bytes: [u8], part: Int, x: Int, y: Int) -> Int {
  if is_relief(part) { return relief_depth(bytes, start(part), x & 7, y & 7) }
  plane_level(bytes, start(part), x, y) >> 12
}

pub spec fn leaf_depth(bytes: [u8], link: Int, x: Int, y: Int) -> Int {
  if is_plane(link) { return surface_depth(bytes, link, x, y) }
  surface_depth(bytes, surface(bytes, link, cell_part(bytes, link, x, y), max_parts, x, y), x, y)
}

// The depth that's stored for a ray on the map.
pub spec fn depth(bytes: [u8], x: Int, y: Int) -> Int {
  opaque
  leaf_depth(bytes, leaf(bytes, x, y), x, y)
}

// A lookup takes 64 bytes from the start of anything that it reads.
pub spec fn has_record(bytes: [u8], at: Int) -> Bool { 0 <= at <= bytes.size - 64 }

// A patch reads heights from four rows before a relief's cell to four rows after it.
pub spec fn has_relief(bytes: [u8], at: Int) -> Bool {
  opaque
  (bits, top) = (Int(byte(bytes, at + 13)), Int(byte(bytes, at + 14) >> 5))
  has_record(bytes, at)
    and (bits <= 28 or bits == 32)
    and has_record(bytes, at + 15 + (-4 - top) * bits)
    and has_record(bytes, at + 15 + (12 - top) * bits)
}

pub spec fn has_surface(bytes: [u8], part: Int) -> Bool {
  if is_plane(part) { return has_record(bytes, start(part)) }
  is_relief(part) and has_relief(bytes, start(part))
}

// Whether a split's mask and both of its parts are there, with a surface inside it.
pub spec fn has_split(bytes: [u8], brick: Int, part: u64) -> Bool {
  Split { inside, outside, mask_start } = split(bytes, part)
  has_record(bytes, mask_start)
    and has_record(bytes, part_start(bytes, brick, inside))
    and has_record(bytes, part_start(bytes, brick, outside))
    and has_surface(bytes, part_at(bytes, brick, inside))
}

// Whether a part leads every ray to a surface, within some number of splits.
pub spec fn has_part(bytes: [u8], brick: Int, part: u64, splits: Int) -> Bool {
  decreases splits

  if not is_split(part) { return has_surface(bytes, part) }
  splits > 0
    and has_split(bytes, brick, part)
    and has_part(bytes, brick, part_at(bytes, brick, split(bytes, part).outside), splits - 1)
}

pub spec fn has_cell(bytes: [u8], brick: Int, place: Int) -> Bool {
  opaque
  index = Int(byte(bytes, start(brick) + place) & 63)
  has_record(bytes, part_start(bytes, brick, index))
    and has_part(bytes, brick, part_at(bytes, brick, index), max_parts)
}

pub spec fn has_brick(bytes: [u8], brick: Int) -> Bool {
  opaque
  has_record(bytes, start(brick)) and every place in 0..64 { has_cell(bytes, brick, place) }
}

pub spec fn has_leaf(bytes: [u8], link: Int) -> Bool {
  if is_plane(link) {
    has_record(bytes, start(link))
  } else {
    is_brick(link) and has_brick(bytes, link)
  }
}

// Whether all that a link leads to is there, for a square whose side is 2^bits.
pub spec fn has_subtree(bytes: [u8], link: Int, bits: Int) -> Bool {
  decreases bits

  if not is_node(link) {
    return has_leaf(bytes, link) and (is_plane(link) or bits == 6)
  }

  bits > 6
    and has_record(bytes, start(link) + 4 * link_width(bytes))
    and every quarter in 0..4 { has_subtree(bytes, child(bytes, link, quarter), bits - 1) }
}

pub spec fn has_tree(bytes: [u8]) -> Bool {
  opaque
  has_subtree(bytes, root(bytes), root_bits(bytes))
}

// Whether the plane that starts at `at` has every ray of any patch that starts at (x, y).
pub spec fn covers_patches(bytes: [u8], at: Int, x: Int, y: Int) -> Bool {
  opaque
  is_on_map(bytes, x + 7, y + 7) and every u in x..x + 8 {
    every v in y..y + 8 { depth(bytes, u, v) == plane_level(bytes, at, u, v) >> 12 }
  }
}

// Whether a square of side 2^bits has one plane with the squares beside it and below it.
pub spec fn is_wide_square(bytes: [u8], bits: Int, column: Int, row: Int) -> Bool {
  opaque
  link = link_over(bytes, bits, column, row)
  is_plane(link)
    and bits >= 0
    and is_on_map(bytes, ((column + 1) << bits) + 6, ((row + 1) << bits) + 6)
    and link_over(bytes, bits, column + 1, row) == link
    and link_over(bytes, bits, column, row + 1) == link
    and link_over(bytes, bits, column + 1, row + 1) == link
}

// Where a cell has no one plane, or isn't all on the map, it has this in place of a plane's start.
pub const no_plane = -1

pub spec fn cell_plane(bytes: [u8], column: Int, row: Int) -> Int {
  opaque
  if not is_on_map(bytes, 8 * column + 7, 8 * row + 7) { return no_plane }
  link = leaf(bytes, 8 * column, 8 * row)
  target = if is_plane(link) { link } else { Int(cell_part(bytes, link, 8 * column, 8 * row)) }
  if is_plane(target) { start(target) } else { no_plane }
}

pub spec fn is_wide_cell(bytes: [u8], column: Int, row: Int) -> Bool {
  at = cell_plane(bytes, column, row)
  at != no_plane
    and cell_plane(bytes, column + 1, row) == at
    and cell_plane(bytes, column, row + 1) == at
    and cell_plane(bytes, column + 1, row + 1) == at
}

// Whether any brick in a square of 64 by 64 rays has marked only cells that are wide.
pub spec fn has_true_marks(bytes: [u8], column: Int, row: Int) -> Bool {
  opaque
  link = link_over(bytes, 6, column, row)
  not is_brick(link) or every place in 0..64 {
    byte(bytes, start(link) + place) < 128
      or is_wide_cell(bytes, 8 * column + place % 8, 8 * row + place / 8)
  }
}
