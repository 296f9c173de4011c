// The quadtree: how a lookup descends it.
//
// A link's low two bits give its kind, and the rest say where its target starts in that kind's
// section, in bytes, or for a node in links. A node is four links, one for each quarter. Nodes and
// bricks are in the order that a depth-first walk finishes them, and the last link is the root.

import ./brick { PackedBrick }
import ../format as second
import ./format
import ../grid { Side }
import ./layout { Layout, header_size }
import ../numbers
import ../plane { Coordinate }
import ./surface

pub const surface_kind = 0
pub const brick_kind = 1
pub const node_kind = 2

// A tree that's read in place. It comes from `opening.open`, which checks what lookups rely on.
pub data Tree {
  bytes: [u8],
  width: Side,
  height: Side,
  layout: Layout,
  root: Subtree,

  // For each square of a coarse grid, the deepest subtree that has all of it, as
  // `32 * link + side_bits`. Starting there saves most lookups most of their descent.
  shortcuts: [Int; shortcuts_across * shortcuts_across] = [0; shortcuts_across * shortcuts_across],
}

const shortcut_levels = 5
const shortcuts_across = 1 << shortcut_levels

// A link, and the power of two that's the side of its square.
pub data Subtree { link: Size, side_bits: Int } where 0 <= side_bits <= 20

pub fn Subtree.kind(self) -> Int { @link & 3 }
pub fn Subtree.start(self) -> Size { @link >> 2 }

// Whether its fields are those that the bytes' header gives.
pub spec fn Tree.has_header(self) -> Bool {
  @width == second.width(@bytes)
    and @height == second.height(@bytes)
    and @layout.is_of(@bytes)
    and @root.link == format.root(@bytes)
    and 6 <= @root.side_bits == second.root_bits(@bytes)
    and max(@width, @height) <= 1 << @root.side_bits
}

pub spec fn Tree.has_links(self) -> Bool { @has_header() and format.has_tree(@bytes) }

// Whether a link and its side are those of a square that has a ray.
pub spec fn is_over(bytes: [u8], link: Int, bits: Int, x: Int, y: Int) -> Bool {
  6 <= bits <= second.root_bits(bytes)
    and link == format.link_over(bytes, bits, x >> bits, y >> bits)
}

spec fn is_shortcut(bytes: [u8], at: Int, shortcut: Int) -> Bool {
  opaque
  bits = max(second.root_bits(bytes) - shortcut_levels, 0)
  0 <= shortcut >> 5 <= 1 << 56
    and shortcut & 31 >= bits
    and is_over(
      bytes,
      shortcut >> 5,
      shortcut & 31,
      (at % shortcuts_across) << bits,
      (at / shortcuts_across) << bits,
    )
}

// What lookups rely on.
pub spec fn Tree.is_checked(self) -> Bool {
  @has_links() and every at, shortcut in @shortcuts { is_shortcut(@bytes, at, shortcut) }
}

pub inline fn Tree.child(self, node: Subtree, quarter: Int) -> Subtree {
  proved require @has_header() and 0 <= quarter < 4 and node.side_bits > 0
  proved require node.start() + 4 < format.link_count(@bytes)
  claim result.link == format.child(@bytes, node.link, quarter)
    and result.side_bits == node.side_bits - 1
  claim never panics

  width = @layout.link_width
  link = numbers.load(@bytes, header_size + (node.start() + quarter) * width, width)
  Subtree { link, side_bits: node.side_bits - 1 }
}

pub fn Tree.find_shortcuts(edit self) {
  proved require @has_links()
  claim @is_checked() and identical(self, Tree { ..old self, shortcuts: @shortcuts })
  claim never panics
  claim terminates

  bits = @root.side_bits - shortcut_levels
  for i in 0..@shortcuts.size {
    found = @descend(@root, (i % shortcuts_across) << bits, (i / shortcuts_across) << bits, bits)
    @shortcuts[i] = 32 * found.link + found.side_bits
  }
}

// Returns the deepest subtree that has all of the square of side 2^side_bits that a ray is in.
pub inline fn Tree.subtree_over(self, x: Coordinate, y: Coordinate, side_bits: Int) -> Subtree {
  proved require @is_checked() and x < @width and y < @height
  claim is_over(@bytes, result.link, result.side_bits, x, y)
  claim result.side_bits >= min(side_bits, @root.side_bits)
  claim if result.kind() != node_kind or side_bits <= 6 {
    result.link == format.leaf(@bytes, x, y) and format.has_leaf(@bytes, result.link)
  }

  claim never panics
  claim terminates

  bits = @root.side_bits - shortcut_levels
  proof shortcut_is_over(self, x, y)
  shortcut = @shortcuts[(y >> bits) * shortcuts_across + (x >> bits)]
  top = if side_bits > bits {
    @root
  } else {
    Subtree { link: shortcut >> 5, side_bits: shortcut & 31 }
  }

  @descend(top, x, y, side_bits)
}

proof fn shortcut_is_over(map: Tree, x: Coordinate, y: Coordinate) {
  require map.is_checked(), x < map.width, y < map.height

  spec bits = map.root.side_bits - shortcut_levels
  spec at = (y >> bits) * shortcuts_across + (x >> bits)
  claim is_over(map.bytes, map.root.link, map.root.side_bits, x, y)
  claim 0 <= at < map.shortcuts.size
  claim 0 <= map.shortcuts[at] >> 5 <= 1 << 56 and map.shortcuts[at] & 31 >= bits
  claim is_over(map.bytes, map.shortcuts[at] >> 5, map.shortcuts[at] & 31, x, y)

  prove max(x >> bits, y >> bits) < shortcuts_across
  own_bits = map.shortcuts[at] & 31
  low_bits_are_dropped(x, bits, own_bits)
  low_bits_are_dropped(y, bits, own_bits)
}

proof fn low_bits_are_dropped(n: Coordinate, few: Int, more: Int) {
  require 0 <= few <= more <= 20
  claim n >> few << few >> more == n >> more
}

// Descends toward a ray, as far as a leaf or a square of side 2^side_bits.
pub inline fn Tree.descend(
  self,
  top: Subtree,
  x: Coordinate,
  y: Coordinate,
  side_bits: Int,
) -> Subtree {
  proved require @has_links() and is_over(@bytes, top.link, top.side_bits, x, y)
  claim is_over(@bytes, result.link, result.side_bits, x, y)
  claim result.side_bits >= min(side_bits, top.side_bits)
  claim if result.kind() != node_kind or side_bits <= 6 {
    result.link == format.leaf(@bytes, x, y) and format.has_leaf(@bytes, result.link)
  }

  claim never panics
  claim terminates

  var subtree = top
  while subtree.kind() == node_kind and subtree.side_bits > side_bits {
    invariant is_over(@bytes, subtree.link, subtree.side_bits, x, y)
    decreases subtree.side_bits

    proof {
      bits = subtree.side_bits
      format.subtree_is_there(@bytes, bits, x >> bits, y >> bits)
      second.shifts_add(x, bits - 1, 1)
      second.shifts_add(y, bits - 1, 1)
    }

    subtree = @child(subtree, quarter_of(subtree, x, y))
  }

  proof {
    bits = subtree.side_bits
    if subtree.kind() != node_kind { format.leaf_is_found(@bytes, bits, x, y) }
  }

  subtree
}

inline fn quarter_of(node: Subtree, x: Coordinate, y: Coordinate) -> Int {
  half_bits = node.side_bits - 1
  ((x >> half_bits) & 1) + 2 * ((y >> half_bits) & 1)
}

// Returns where a leaf's surface starts in the bytes.
pub inline fn Tree.surface(self, leaf: Subtree) -> Int { @layout.surfaces + leaf.start() }

pub inline fn Tree.brick(self, leaf: Subtree) -> PackedBrick {
  proved require @has_header() and @layout.bricks + leaf.start() + brick.fixed_size <= @layout.end

  PackedBrick.at(@bytes, @layout, @layout.bricks + leaf.start())
}

// Returns a ray's depth, which is `plane.sky_depth` if it hit nothing.
pub inline fn Tree.depth(self, x: Coordinate, y: Coordinate) -> Int {
  proved require @is_checked() and x < @width and y < @height
  claim result == format.depth(@bytes, x, y)
  claim never panics
  claim terminates

  leaf = @subtree_over(x, y, 0)
  at = if leaf.kind() == surface_kind {
    @surface(leaf)
  } else {
    packed = @brick(leaf)
    choice = packed.choice(@bytes, @layout, x, y)
    prove format.has_choice(@bytes, packed.start(), choice)
    packed.surface(@bytes, @layout, choice)
  }

  surface.depth_at(@bytes, at, x, y)
}
