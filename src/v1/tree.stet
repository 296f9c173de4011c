// The quadtree: how a lookup descends it.
//
// A link's low two bits give its kind, and the rest say where its target starts in that kind's
// section, in bytes, or for a node in links. A node is four links, one for each quarter. Nodes and
// bricks are in the order that a depth-first walk finishes them, and the last link is the root.

import ./brick { PackedBrick }
import ../grid { Side }
import ./layout { Layout, header_size }
import ../numbers
import ../plane { Coordinate }
import ./surface

pub const surface_kind = 0
pub const brick_kind = 1
pub const node_kind = 2

// A tree that's read in place. It comes from `opening.open`, which checks what lookups rely on.
pub data Tree {
  bytes: [u8],
  width: Side,
  height: Side,
  layout: Layout,
  root: Subtree,

  // For each square of a coarse grid, the deepest subtree that has all of it, as
  // `32 * link + side_bits`. Starting there saves most lookups most of their descent.
  shortcuts: [Int; shortcuts_across * shortcuts_across] = [0; shortcuts_across * shortcuts_across],
}

const shortcut_levels = 5
const shortcuts_across = 1 << shortcut_levels

// A link, and the power of two that's the side of its square.
pub data Subtree { link: Size, side_bits: Int } where 0 <= side_bits <= 20

pub fn Subtree.kind(self) -> Int { @link & 3 }
pub fn Subtree.start(self) -> Size { @link >> 2 }

pub inline fn Tree.child(self, node: Subtree, quarter: Int) -> Subtree {
  width = @layout.link_width
  link = numbers.load(@bytes, header_size + (node.start() + quarter) * width, width)
  Subtree { link, side_bits: node.side_bits - 1 }
}

pub fn Tree.find_shortcuts(edit self) {
  bits = @root.side_bits - shortcut_levels
  for i in 0..@shortcuts.size {
    found = @descend(@root, (i % shortcuts_across) << bits, (i / shortcuts_across) << bits, bits)
    @shortcuts[i] = 32 * found.link + found.side_bits
  }
}

// Returns the deepest subtree that has all of the square of side 2^side_bits that a ray is in.
pub inline fn Tree.subtree_over(self, x: Coordinate, y: Coordinate, side_bits: Int) -> Subtree {
  bits = @root.side_bits - shortcut_levels
  shortcut = @shortcuts[(y >> bits) * shortcuts_across + (x >> bits)]
  top = if side_bits > bits {
    @root
  } else {
    Subtree { link: shortcut >> 5, side_bits: shortcut & 31 }
  }

  @descend(top, x, y, side_bits)
}

// Descends toward a ray, as far as a leaf or a square of side 2^side_bits.
pub inline fn Tree.descend(
  self,
  top: Subtree,
  x: Coordinate,
  y: Coordinate,
  side_bits: Int,
) -> Subtree {
  var subtree = top
  while subtree.kind() == node_kind and subtree.side_bits > side_bits {
    subtree = @child(subtree, quarter_of(subtree, x, y))
  }

  subtree
}

inline fn quarter_of(node: Subtree, x: Coordinate, y: Coordinate) -> Int {
  half_bits = node.side_bits - 1
  ((x >> half_bits) & 1) + 2 * ((y >> half_bits) & 1)
}

// Returns where a leaf's surface starts in the bytes.
pub inline fn Tree.surface(self, leaf: Subtree) -> Int { @layout.surfaces + leaf.start() }

pub inline fn Tree.brick(self, leaf: Subtree) -> PackedBrick {
  PackedBrick.at(@bytes, @layout, @layout.bricks + leaf.start())
}

// Returns a ray's depth, which is `plane.sky_depth` if it hit nothing.
pub inline fn Tree.depth(self, x: Coordinate, y: Coordinate) -> Int {
  leaf = @subtree_over(x, y, 0)
  at = if leaf.kind() == surface_kind {
    @surface(leaf)
  } else {
    brick = @brick(leaf)
    brick.surface(@bytes, @layout, brick.choice(@bytes, @layout, x, y))
  }

  surface.depth_at(@bytes, at, x, y)
}
