// The quadtree of a packed map, and how a lookup descends it.
//
// A link's low two bits give its kind, and the rest say where its target starts. A node is four
// links, one for each quarter. Nodes and bricks are in the order that a depth-first walk finishes
// them.

import ./brick { Index, PackedPart, PackedSplit, cell_count, relief_kind, split_kind }
import ./grid { Square, has_bit, ray_bit }
import ./layout { IndexBits }
import ./numbers { Packing }
import ./plane { Coordinate, fraction_bits, max_side }
import ./records { Records }
import ./surface

pub const plane_kind = 0
pub const brick_kind = 2
pub const node_kind = 3

// Only a shortcut has this kind. It's a plane that also covers every patch that starts in its
// square.
pub const wide_kind = 1

pub data Link { number: Size }

pub fn Link.kind(self) -> Int { @number & 3 }
pub fn Link.is_plane(self) -> Bool { @number & 2 == 0 }
pub fn Link.start(self) -> Size { @number >> 2 }

// The power of two that's the side of a square of the tree.
pub type SideBits = Int where 6 <= it <= 20

pub const shortcut_levels = 7
pub const shortcuts_across = 1 << shortcut_levels

// The shortcut for a link that's too large for one. It has a node's kind.
pub const from_root = u32.max_value()

pub const direct_side = shortcuts_across * 64
pub type DirectCoordinate = Int where 0 <= it < direct_side
type DirectExtent = Int where 0 <= it <= direct_side
type Extent = Int where 0 <= it <= max_side

// A tree that's read in place. It comes from `opening.open`, which checks what lookups rely on.
pub data Tree {
  records: Records,
  width: Extent,
  height: Extent,

  // The whole bricks' squares of a map that has a shortcut to every leaf. Otherwise these are 0.
  direct_width: DirectExtent,
  direct_height: DirectExtent,
  links: Packing,
  parts: Packing,
  index_bits: IndexBits,
  root: Link,
  root_bits: SideBits,

  // For each square of a grid, the link that covers it. Up to 8,192 rays across, that's a leaf.
  shortcut_bits: SideBits,
  shortcuts: [u32; shortcuts_across * shortcuts_across],

  // The wide shortcut to the sky. If there's none, it's a number that no leaf's shortcut has.
  open_sky: u32 = from_root,
}

// A tree that has no rays.
pub fn Tree.empty() -> Tree {
  Tree {
    records: Records.empty(),
    width: 0,
    height: 0,
    direct_width: 0,
    direct_height: 0,
    links: Packing.of(1),
    parts: Packing.of(1),
    index_bits: 2,
    root: Link { number: 0 },
    root_bits: 6,
    shortcut_bits: 6,
    shortcuts: [0; shortcuts_across * shortcuts_across],
  }
}

// Returns a ray's place if it's in the direct part of the map.
pub inline fn Tree.direct(self, x: Int, y: Int) -> (DirectCoordinate, DirectCoordinate)? {
  // As a u64, a negative number is too large.
  (column, row) = (u64.wrap(x), u64.wrap(y))
  if column < u64(@direct_width) and row < u64(@direct_height) {
    (Int(column), Int(row))
  } else {
    none
  }
}

// Returns the plane or the brick that has a ray in the direct part of the map.
pub inline fn Tree.direct_leaf(self, x: DirectCoordinate, y: DirectCoordinate) -> Link {
  Link { number: @shortcuts[(y >> 6) * shortcuts_across + (x >> 6)] }
}

pub inline fn Tree.child(self, node: Link, quarter: Int) -> Link {
  require 0 <= quarter < 4

  Link { number: Int(@links.load(@records.at(node.start() + quarter * @links.width))) }
}

// Returns the plane or the brick that has a ray.
pub inline fn Tree.leaf(self, x: Coordinate, y: Coordinate) -> Link {
  var bits: Int = @shortcut_bits
  var link = Link { number: @shortcuts[(y >> bits) * shortcuts_across + (x >> bits)] }
  if link.kind() != node_kind { return link }
  if link.number == from_root { (link, bits) = (@root, @root_bits) }
  while link.kind() == node_kind {
    bits -= 1
    link = @child(link, ((x >> bits) & 1) + 2 * ((y >> bits) & 1))
  }

  link
}

pub inline fn Tree.part(self, brick: Link, index: Index) -> PackedPart {
  PackedPart { number: @parts.load(@records.at(brick.start() + cell_count + index * @parts.width)) }
}

// Returns the byte that a brick has for the cell that a ray is in.
pub inline fn Tree.cell(self, brick: Link, x: Int, y: Int) -> u8 {
  @records.at(brick.start())[(y & 56) + ((x >> 3) & 7)]
}

pub inline fn Tree.cell_part(self, brick: Link, x: Int, y: Int) -> PackedPart {
  @part(brick, @cell(brick, x, y) & 63)
}

pub inline fn Tree.mask(self, split: PackedSplit) -> u64 {
  @records.at(split.mask_start).load_le64(0)
}

pub fn Tree.for_each_brick<E>(self, visit: fn(Link, Square) fails E) fails E {
  @visit_bricks(
    @root,
    Square { x: 0, y: 0, side: 1 << @root_bits },
    (leaf, square) => visit(leaf, square),
  )
}

fn Tree.visit_bricks<E>(self, link: Link, square: Square, visit: fn(Link, Square) fails E) fails E {
  decreases square.side

  if link.kind() == brick_kind { visit(link, square) }
  if link.kind() != node_kind or square.side <= 64 { return }
  for quarter in 0..4 {
    @visit_bricks(@child(link, quarter), square.quarter(quarter), visit)
  }
}

// Returns a ray's depth, which is `plane.sky_depth` if it hit nothing.
pub inline fn Tree.depth(self, x: Coordinate, y: Coordinate) -> Int { @depth_in(@leaf(x, y), x, y) }

pub inline fn Tree.depth_in(self, leaf: Link, x: Coordinate, y: Coordinate) -> Int {
  var start: Int = leaf.start()
  if not leaf.is_plane() {
    // The part is most often in one of the next cache lines, which can be on their way already.
    @records.bytes.prefetch(leaf.start() + cell_count + 16)
    @records.bytes.prefetch(leaf.start() + cell_count + 80)
    part = @cell_part(leaf, x, y)
    if part.kind() != brick.plane_kind { return @depth_in_part(leaf, part, x, y) }

    start = part.start()
  }

  surface.plane_at(@records, start).level(x, y) >> fraction_bits
}

fn Tree.depth_in_part(self, leaf: Link, first: PackedPart, x: Coordinate, y: Coordinate) -> Int {
  // This ends, since `open` checked that a split only leads on to a later one.
  var part = first
  while part.kind() == split_kind {
    split = part.split(@index_bits)
    part =
      @part(leaf, if has_bit(@mask(split), ray_bit(x, y)) { split.inside } else { split.outside })
  }

  if part.kind() == relief_kind {
    return surface.relief_depth(@records, part.start(), x & 7, y & 7)
  }

  surface.plane_at(@records, part.start()).level(x, y) >> fraction_bits
}
