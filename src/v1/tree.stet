// The quadtree: how it's put together, and how a lookup descends it.
//
// A link's low two bits give its kind, and the rest say where its target starts in that kind's
// section, in bytes, or for a node in links. A node is four links, one for each quarter. Nodes and
// bricks are in the order that a depth-first walk finishes them, and the last link is the root.

import ./brick { Brick, PackedBrick }
import ../grid { Piece, Side, Square, brick_side }
import ./layout { Header, Layout, header_size }
import ../numbers { width_for }
import ../plane { Coordinate }
import ./surface { Surface }

pub const surface_kind = 0
pub const brick_kind = 1
pub const node_kind = 2

// A surface is known by where it starts, a brick by its number, and a node by its first link's.
pub type Link = surface(Int) | brick(Int) | node(Int)

pub type Builder {
  links: List<Link> = [],
  bricks: List<Brick> = [],
  masks: Map<u64, Int> = Map(),
  surfaces: List<u8> = [],
}

pub fn Builder.new() -> Builder { Builder {} }

// Returns the number that pieces and links know the surface by.
pub fn Builder.add_surface(edit self, added: Surface) -> Int {
  start = @surfaces.size
  added.write(edit @surfaces)
  start
}

// Adds the subtree for the pieces of a square. Returns none if it has none, being off the map.
pub fn Builder.add_pieces(edit self, square: Square, pieces: [Piece]) -> Link? {
  first = try pieces.first()
  if pieces.all(piece => piece.surface == first.surface) { return :surface(first.surface) }
  if square.side == brick_side {
    @bricks.push(Brick.of(pieces, edit @masks))
    return :brick(@bricks.size - 1)
  }

  var quarters: [Link?; 4] = [none; 4]
  for index in 0..4 {
    quarter = square.quarter(index)
    inside = pieces.filter(piece => quarter.has(piece.square.x, piece.square.y))

    // allow(may-not-terminate): the side halves until it's a brick's.
    quarters[index] = @add_pieces(quarter, inside)
  }

  @join(quarters)
}

// Adds a node, unless one surface covers all the quarters that are on the map.
pub fn Builder.join(edit self, quarters: [Link?; 4]) -> Link? {
  first = try quarters[0]
  if first is :surface(_) and quarters.all(link => link is none or link == first) { return first }

  // No lookup follows a link that's off the map, so any surface will do.
  for link in quarters { @links.push(link else :surface(0)) }
  :node(@links.size - 4)
}

pub fn Builder.finish(take self, width: Side, height: Side, root: Link) -> List<u8> {
  @links.push(root)
  (mask_width, surface_width) = (width_for(@masks.size), width_for(@surfaces.size))
  var brick_starts = List<Int>(), bricks_size = 0
  for brick in @bricks {
    brick_starts.push(bricks_size)
    bricks_size += brick.size(mask_width, surface_width)
  }

  header = Header {
    width,
    height,
    link_count: @links.size,
    bricks_size,
    mask_count: @masks.size,
    surfaces_size: @surfaces.size,
  }

  layout = Layout.of(header)
  var out = List<u8>()
  out.reserve(layout.end + numbers.padding)
  header.write(edit out)
  for link in @links {
    number = match link {
      :surface(start) => 4 * start + surface_kind
      :brick(index) => 4 * brick_starts[index] + brick_kind
      :node(first) => 4 * first + node_kind
    }

    numbers.put(edit out, number, layout.link_width)
  }

  for brick in @bricks { brick.write(layout, edit out) }
  for mask, _ in @masks { out.put_le64(mask) }
  out.extend(@surfaces)
  out.grow_by(numbers.padding, 0)
  out
}

// A tree that's read in place. It comes from `opening.open`, which checks what lookups rely on.
pub data Tree {
  bytes: [u8],
  width: Side,
  height: Side,
  layout: Layout,
  root: Subtree,

  // For each square of a coarse grid, the deepest subtree that has all of it, as
  // `32 * link + side_bits`. Starting there saves most lookups most of their descent.
  shortcuts: [Int; shortcuts_across * shortcuts_across] = [0; shortcuts_across * shortcuts_across],
}

const shortcut_levels = 5
const shortcuts_across = 1 << shortcut_levels

// A link, and the power of two that's the side of its square.
pub data Subtree { link: Size, side_bits: Int } where 0 <= side_bits <= 20

pub fn Subtree.kind(self) -> Int { @link & 3 }
pub fn Subtree.start(self) -> Size { @link >> 2 }

pub inline fn Tree.child(self, node: Subtree, quarter: Int) -> Subtree {
  width = @layout.link_width
  link = numbers.load(@bytes, header_size + (node.start() + quarter) * width, width)
  Subtree { link, side_bits: node.side_bits - 1 }
}

pub fn Tree.find_shortcuts(edit self) {
  bits = @root.side_bits - shortcut_levels
  for i in 0..@shortcuts.size {
    found = @descend(@root, (i % shortcuts_across) << bits, (i / shortcuts_across) << bits, bits)
    @shortcuts[i] = 32 * found.link + found.side_bits
  }
}

// Returns the deepest subtree that has all of the square of side 2^side_bits that a ray is in.
pub inline fn Tree.subtree_over(self, x: Coordinate, y: Coordinate, side_bits: Int) -> Subtree {
  bits = @root.side_bits - shortcut_levels
  shortcut = @shortcuts[(y >> bits) * shortcuts_across + (x >> bits)]
  top = if side_bits > bits {
    @root
  } else {
    Subtree { link: shortcut >> 5, side_bits: shortcut & 31 }
  }

  @descend(top, x, y, side_bits)
}

// Descends toward a ray, as far as a leaf or a square of side 2^side_bits.
pub inline fn Tree.descend(
  self,
  top: Subtree,
  x: Coordinate,
  y: Coordinate,
  side_bits: Int,
) -> Subtree {
  var subtree = top
  while subtree.kind() == node_kind and subtree.side_bits > side_bits {
    subtree = @child(subtree, quarter_of(subtree, x, y))
  }

  subtree
}

inline fn quarter_of(node: Subtree, x: Coordinate, y: Coordinate) -> Int {
  half_bits = node.side_bits - 1
  ((x >> half_bits) & 1) + 2 * ((y >> half_bits) & 1)
}

// Returns where a leaf's surface starts in the bytes.
pub inline fn Tree.surface(self, leaf: Subtree) -> Int { @layout.surfaces + leaf.start() }

pub inline fn Tree.brick(self, leaf: Subtree) -> PackedBrick {
  PackedBrick.at(@bytes, @layout, @layout.bricks + leaf.start())
}

// Returns a ray's depth, which is `plane.sky_depth` if it hit nothing.
pub inline fn Tree.depth(self, x: Coordinate, y: Coordinate) -> Int {
  leaf = @subtree_over(x, y, 0)
  at = if leaf.kind() == surface_kind {
    @surface(leaf)
  } else {
    brick = @brick(leaf)
    brick.surface(@bytes, @layout, brick.choice(@bytes, @layout, x, y))
  }

  surface.depth_at(@bytes, at, x, y)
}
