// The quadtree of a packed map, and how a lookup descends it.
//
// A link's low two bits give its kind, and the rest say where its target starts. A node is four
// links, one for each quarter. Nodes and bricks are in the order that a depth-first walk finishes
// them.

part proofs/tree

import ./brick { Index, PackedPart, PackedSplit, cell_count, relief_kind, split_kind }
import ./format
import ./grid { has_bit, ray_bit }
import ./layout { IndexBits }
import ./numbers { Packing }
import ./plane { Coordinate, fraction_bits, max_side }
import ./records { Records }
import ./surface

pub const plane_kind = 0
pub const brick_kind = 2
pub const node_kind = 3

// Only a shortcut has this kind. It's a plane that also covers every patch that starts in its
// square.
pub const wide_kind = 1

pub data Link { number: Size }

pub fn Link.kind(self) -> Int { @number & 3 }
pub fn Link.is_plane(self) -> Bool { @number & 2 == 0 }
pub fn Link.start(self) -> Size { @number >> 2 }

// The power of two that's the side of a square of the tree.
pub type SideBits = Int where 6 <= it <= 20

pub const shortcut_levels = 7
pub const shortcuts_across = 1 << shortcut_levels

// The shortcut for a link that's too large for one. It has a node's kind.
pub const from_root = u32.max_value()

pub const direct_side = shortcuts_across * 64
pub type DirectCoordinate = Int where 0 <= it < direct_side
type DirectExtent = Int where 0 <= it <= direct_side
type Extent = Int where 0 <= it <= max_side

// A tree that's read in place. It comes from `opening.open`, which checks what lookups rely on.
pub data Tree {
  records: Records,
  width: Extent,
  height: Extent,

  // The whole bricks' squares of a map that has a shortcut to every leaf. Otherwise these are 0.
  direct_width: DirectExtent,
  direct_height: DirectExtent,
  links: Packing,
  parts: Packing,
  index_bits: IndexBits,
  root: Link,
  root_bits: SideBits,

  // For each square of a grid, the link that covers it. Up to 8,192 rays across, that's a leaf.
  shortcut_bits: SideBits,
  shortcuts: [u32; shortcuts_across * shortcuts_across],

  // The wide shortcut to the sky. If there's none, it's a number that no leaf's shortcut has.
  open_sky: u32 = from_root,
}

// Whether its fields are those that the bytes' header gives.
pub spec fn Tree.has_header(self) -> Bool {
  bytes = @records.bytes
  @width == format.width(bytes)
    and @height == format.height(bytes)
    and @links.width == format.link_width(bytes) <= 6
    and @parts.width == format.part_width(bytes)
    and @index_bits == format.index_bits(bytes)
    and @root.number == format.root(bytes)
    and @root_bits == format.root_bits(bytes)
    and max(@width, @height) <= 1 << @root_bits
    and @shortcut_bits == max(@root_bits - shortcut_levels, 6)
}

pub spec fn Tree.has_links(self) -> Bool { @has_header() and format.has_tree(@records.bytes) }

// Whether the grid of shortcuts has a square for some index.
pub spec fn Tree.uses_shortcut(self, at: Int) -> Bool {
  max(at % shortcuts_across, at / shortcuts_across) < 1 << max(@root_bits - @shortcut_bits, 0)
}

// Whether a number will do as the shortcut at some index.
pub spec fn Tree.is_shortcut(self, at: Int, shortcut: Int) -> Bool {
  (column, row) = (at % shortcuts_across, at / shortcuts_across)
  link = format.link_over(@records.bytes, @shortcut_bits, column, row)
  if shortcut == from_root { return @direct_width == 0 }
  if shortcut & 3 != wide_kind { return shortcut == link }
  shortcut == link + wide_kind
    and format.is_wide_square(@records.bytes, @shortcut_bits, column, row)
}

pub spec fn Tree.is_plain_shortcut(self, at: Int, shortcut: Int) -> Bool {
  opaque
  shortcut & 3 != wide_kind and @is_shortcut(at, shortcut)
}

pub spec fn Tree.has_shortcuts(self) -> Bool {
  opaque
  every at in 0..shortcuts_across * shortcuts_across {
    if @uses_shortcut(at) { @is_shortcut(at, @shortcuts[at]) }
  }
}

// What a single test relies on.
pub spec fn Tree.is_readable(self) -> Bool {
  @has_links()
    and @has_shortcuts()
    and (@direct_width == 0 or @shortcut_bits == 6)
    and @direct_width <= @width / 64 * 64
    and @direct_height <= @height / 64 * 64
}

pub spec fn Tree.knows_sky(self) -> Bool {
  @open_sky == from_root
    or (@open_sky & 3 == wide_kind
      and surface.is_plane_at(@records.bytes, @open_sky >> 2, plane.sky))
}

pub spec fn Tree.has_true_marks(self) -> Bool {
  opaque
  every column in 0..(@width + 63) / 64 {
    every row in 0..(@height + 63) / 64 { format.has_true_marks(@records.bytes, column, row) }
  }
}

// What a patch relies on.
pub spec fn Tree.is_checked(self) -> Bool { @is_readable() and @knows_sky() and @has_true_marks() }

// Whether a link or a shortcut leads to the plane or the brick that has a ray.
pub spec fn Link.is_leaf_at(self, bytes: [u8], x: Int, y: Int) -> Bool {
  found = format.leaf(bytes, x, y)
  format.has_leaf(bytes, found)
    and if @number & 3 == wide_kind {
      @number == found + wide_kind and format.covers_patches(bytes, format.start(found), x, y)
    } else {
      @number == found
    }
}

// A tree that has no rays.
pub fn Tree.empty() -> Tree {
  Tree {
    records: Records.empty(),
    width: 0,
    height: 0,
    direct_width: 0,
    direct_height: 0,
    links: Packing.of(1),
    parts: Packing.of(1),
    index_bits: 2,
    root: Link { number: 0 },
    root_bits: 6,
    shortcut_bits: 6,
    shortcuts: [0; shortcuts_across * shortcuts_across],
  }
}

// Returns a ray's place if it's in the direct part of the map.
pub inline fn Tree.direct(self, x: Int, y: Int) -> (DirectCoordinate, DirectCoordinate)? {
  claim (result is not none) == (0 <= x < @direct_width and 0 <= y < @direct_height)
  claim if result is some((column, row)) { column == x and row == y }

  // As a u64, a negative number is too large.
  (column, row) = (u64.wrap(x), u64.wrap(y))
  if column < u64(@direct_width) and row < u64(@direct_height) {
    (Int(column), Int(row))
  } else {
    none
  }
}

// Returns the plane or the brick that has a ray in the direct part of the map.
pub inline fn Tree.direct_leaf(self, x: DirectCoordinate, y: DirectCoordinate) -> Link {
  proved require @is_readable() and x < @direct_width and y < @direct_height
  claim result.is_leaf_at(@records.bytes, x, y)

  proof shortcut_leads_on(self, x, y)
  Link { number: @shortcuts[(y >> 6) * shortcuts_across + (x >> 6)] }
}

pub inline fn Tree.child(self, node: Link, quarter: Int) -> Link {
  require 0 <= quarter < 4
  proved require @has_header() and @records.has(node.start() + 4 * @links.width)
  claim result.number == format.child(@records.bytes, node.number, quarter)
  claim never panics

  Link { number: Int(@links.load(@records, node.start() + quarter * @links.width)) }
}

// Returns the plane or the brick that has a ray.
pub inline fn Tree.leaf(self, x: Coordinate, y: Coordinate) -> Link {
  proved require @is_readable() and x < @width and y < @height
  claim result.is_leaf_at(@records.bytes, x, y)
  claim never panics
  claim terminates

  proof shortcut_leads_on(self, x, y)
  var bits: Int = @shortcut_bits
  var link = Link { number: @shortcuts[(y >> bits) * shortcuts_across + (x >> bits)] }
  if link.kind() != node_kind { return link }
  if link.number == from_root { (link, bits) = (@root, @root_bits) }
  while link.kind() == node_kind {
    invariant link.number == format.link_over(@records.bytes, bits, x >> bits, y >> bits)
    decreases bits

    proof {
      format.subtree_is_there(@records.bytes, bits, x >> bits, y >> bits)
      format.shifts_add(x, bits - 1, 1)
      format.shifts_add(y, bits - 1, 1)
    }

    bits -= 1
    link = @child(link, ((x >> bits) & 1) + 2 * ((y >> bits) & 1))
  }

  proof format.leaf_is_found(@records.bytes, bits, x, y)
  link
}

pub inline fn Tree.part(self, brick: Link, index: Index) -> PackedPart {
  proved require @has_header()
    and @records.has(format.part_start(@records.bytes, brick.number, index))
  claim result.number == format.part_at(@records.bytes, brick.number, index)
  claim never panics

  PackedPart { number: @parts.load(@records, brick.start() + cell_count + index * @parts.width) }
}

// Returns the byte that a brick has for the cell that a ray is in.
pub inline fn Tree.cell(self, brick: Link, x: Int, y: Int) -> u8 {
  proved require format.has_brick(@records.bytes, brick.number)
  claim result == format.cell(@records.bytes, brick.number, x, y)
  claim @records.has(format.part_start(@records.bytes, brick.number, result & 63))
  claim format.has_part(
    @records.bytes,
    brick.number,
    format.part_at(@records.bytes, brick.number, result & 63),
    format.max_parts,
  )
  claim never panics

  @records.at(brick.start())[(y & 56) + ((x >> 3) & 7)]
}

pub inline fn Tree.cell_part(self, brick: Link, x: Int, y: Int) -> PackedPart {
  proved require @has_header() and format.has_brick(@records.bytes, brick.number)

  @part(brick, @cell(brick, x, y) & 63)
}

pub inline fn Tree.split(self, part: PackedPart) -> PackedSplit {
  proved require @has_header()
  claim format.split(@records.bytes, part.number) == format.Split {
    inside: result.inside,
    outside: result.outside,
    mask_start: result.mask_start,
  }

  part.split(@index_bits)
}

pub inline fn Tree.mask(self, split: PackedSplit) -> u64 {
  proved require @records.has(split.mask_start)
  claim result == format.word(@records.bytes, split.mask_start)

  @records.at(split.mask_start).load_le64(0)
}

// A link, and its square: one in a grid of them, whose side is 2^bits.
pub data Subtree { link: Link, bits: SideBits, column: Coordinate, row: Coordinate }

pub spec fn Subtree.is_in(self, map: Tree) -> Bool {
  map.has_links()
    and @bits <= map.root_bits
    and max(@column, @row) < 1 << (map.root_bits - @bits)
    and @link.number == format.link_over(map.records.bytes, @bits, @column, @row)
    and format.has_subtree(map.records.bytes, @link.number, @bits)
}

// Whether it has a smaller square, of side 2^bits.
pub spec fn Subtree.has(self, bits: Int, column: Int, row: Int) -> Bool {
  bits <= @bits and column >> (@bits - bits) == @column and row >> (@bits - bits) == @row
}

pub fn Tree.whole(self) -> Subtree {
  claim if @has_links() { result.is_in(self) }

  Subtree { link: @root, bits: @root_bits, column: 0, row: 0 }
}

pub fn Tree.quarter(self, node: Subtree, index: Int) -> Subtree {
  require 0 <= index < 4
  proved require node.is_in(self) and node.link.kind() == node_kind
  claim result.is_in(self) and result.bits == node.bits - 1
  claim result.column == 2 * node.column + index % 2 and result.row == 2 * node.row + index / 2
  claim never panics

  Subtree {
    link: @child(node.link, index),
    bits: node.bits - 1,
    column: 2 * node.column + index % 2,
    row: 2 * node.row + index / 2,
  }
}

// Which of a square's quarters has a smaller square.
pub spec fn Subtree.quarter_with(self, bits: Int, column: Int, row: Int) -> Int {
  levels = max(@bits - 1 - bits, 0)
  ((column >> levels) & 1) + 2 * ((row >> levels) & 1)
}

// Returns a ray's depth, which is `plane.sky_depth` if it hit nothing.
pub inline fn Tree.depth(self, x: Coordinate, y: Coordinate) -> Int {
  proved require @is_readable() and x < @width and y < @height
  claim result == format.depth(@records.bytes, x, y)
  claim never panics
  claim terminates

  @depth_in(@leaf(x, y), x, y)
}

pub inline fn Tree.depth_in(self, leaf: Link, x: Coordinate, y: Coordinate) -> Int {
  proved require @has_header() and leaf.is_leaf_at(@records.bytes, x, y)
  claim result == format.depth(@records.bytes, x, y)
  claim never panics
  claim terminates

  var start: Int = leaf.start()
  if not leaf.is_plane() {
    // The part is most often in one of the next cache lines, which can be on their way already.
    @records.bytes.prefetch(leaf.start() + cell_count + 16)
    @records.bytes.prefetch(leaf.start() + cell_count + 80)
    part = @cell_part(leaf, x, y)
    if part.kind() != brick.plane_kind { return @depth_in_part(leaf, part, x, y) }

    start = part.start()
  }

  surface.plane_at(@records, start).level(x, y) >> fraction_bits
}

fn Tree.depth_in_part(self, leaf: Link, first: PackedPart, x: Coordinate, y: Coordinate) -> Int {
  spec bytes = @records.bytes
  spec found = format.surface(bytes, leaf.number, first.number, format.max_parts, x, y)
  proved require @has_header()
    and format.has_part(bytes, leaf.number, first.number, format.max_parts)
  claim result == format.surface_depth(bytes, found, x, y)
  claim never panics
  claim terminates

  var part = first
  spec var splits = format.max_parts
  while part.kind() == split_kind {
    invariant splits >= 0 and format.has_part(bytes, leaf.number, part.number, splits)
    invariant format.surface(bytes, leaf.number, part.number, splits, x, y) == found
    decreases splits

    split = @split(part)
    part =
      @part(leaf, if has_bit(@mask(split), ray_bit(x, y)) { split.inside } else { split.outside })
    spec splits -= 1
  }

  if part.kind() == relief_kind {
    return surface.relief_depth(@records, part.start(), x & 7, y & 7)
  }

  surface.plane_at(@records, part.start()).level(x, y) >> fraction_bits
}
