// The quadtree of a packed map, and how a lookup descends it.
//
// A link's low two bits give its kind, and the rest say where its target starts. A node is four
// links, one for each quarter. Nodes and bricks are in the order that a depth-first walk finishes
// them.

import ./brick { PackedPart, cell_count, relief_kind, split_kind }
import ./grid { Side, cell_bit, has_bit, ray_bit }
import ./numbers { Packing }
import ./plane { Coordinate, fraction_bits }
import ./surface

pub const plane_kind = 0
pub const brick_kind = 2
pub const node_kind = 3

// Only a shortcut has this kind. It's a plane that also covers every patch that starts in its
// square.
pub const wide_kind = 1

pub data Link { number: Size }

pub fn Link.kind(self) -> Int { @number & 3 }
pub fn Link.is_plane(self) -> Bool { @number & 2 == 0 }
pub fn Link.start(self) -> Size { @number >> 2 }

// The power of two that's the side of a square of the tree.
pub type SideBits = Int where 6 <= it <= 20

pub const shortcut_levels = 7
pub const shortcuts_across = 1 << shortcut_levels

// The shortcut for a link that's too large for one. It has a node's kind.
pub const from_root = u32.max_value()

// A tree that's read in place. It comes from `opening.open`, which checks what lookups rely on.
pub data Tree {
  bytes: [u8],
  width: Side,
  height: Side,
  links: Packing,
  parts: Packing,
  root: Link,
  root_bits: SideBits,

  // For each square of a grid, the link that covers it. Up to 8,192 rays across, that's a leaf.
  shortcut_bits: SideBits,
  shortcuts: [u32; shortcuts_across * shortcuts_across],
}

pub inline fn Tree.shortcut(self, x: Coordinate, y: Coordinate) -> Link {
  Link { number: @shortcuts[(y >> @shortcut_bits) * shortcuts_across + (x >> @shortcut_bits)] }
}

pub inline fn Tree.child(self, node: Link, quarter: Int) -> Link {
  require 0 <= quarter < 4

  Link { number: @links.load(@bytes, node.start() + quarter * @links.width) }
}

// Returns the plane or the brick that has a ray, and the side of a square around it that it covers.
pub inline fn Tree.leaf(self, x: Coordinate, y: Coordinate) -> (Link, SideBits) {
  var link = @shortcut(x, y), bits = @shortcut_bits
  if link.kind() != node_kind { return (link, bits) }
  if link.number == from_root { (link, bits) = (@root, @root_bits) }
  while link.kind() == node_kind {
    bits -= 1
    link = @child(link, ((x >> bits) & 1) + 2 * ((y >> bits) & 1))
  }

  (link, bits)
}

pub inline fn Tree.part(self, brick: Link, index: u8) -> PackedPart {
  PackedPart { number: @parts.load(@bytes, brick.start() + cell_count + index * @parts.width) }
}

pub inline fn Tree.cell_part(self, brick: Link, x: Coordinate, y: Coordinate) -> PackedPart {
  @part(brick, @bytes[brick.start() + cell_bit(x, y)])
}

pub inline fn Tree.mask(self, split: PackedPart) -> u64 { @bytes.load_le64(split.mask_start()) }

// Returns a ray's depth, which is `plane.sky_depth` if it hit nothing.
pub inline fn Tree.depth(self, x: Coordinate, y: Coordinate) -> Int {
  (leaf, _) = @leaf(x, y)
  var start = leaf.start()
  if not leaf.is_plane() {
    var part = @cell_part(leaf, x, y)
    while part.kind() == split_kind {
      is_inside = has_bit(@mask(part), ray_bit(x, y))
      part = @part(leaf, if is_inside { part.inside() } else { part.outside() })
    }

    if part.kind() == relief_kind {
      return surface.relief_depth(@bytes, part.start(), ray_bit(x, y))
    }

    start = part.start()
  }

  surface.plane_at(@bytes, start).level(x, y) >> fraction_bits
}
