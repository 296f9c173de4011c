// Writes the tree of the first format.

import ../../src/grid { Side, Square, brick_side }
import ../../src/numbers { width_for }
import ../../src/v1/layout { Header, Layout, field_width, magic }
import ../../src/v1/tree { brick_kind, node_kind, surface_kind }
import ./bricks { Brick, Piece }
import ./surfaces { Surface }

// A surface is known by where it starts, a brick by its number, and a node by its first link's.
pub type Link = surface(Int) | brick(Int) | node(Int)

pub type Builder {
  links: List<Link> = [],
  bricks: List<Brick> = [],
  masks: Map<u64, Int> = Map(),
  surfaces: List<u8> = [],
}

pub fn Builder.new() -> Builder { Builder {} }

// Returns the number that pieces and links know the surface by.
pub fn Builder.add_surface(edit self, added: Surface) -> Int {
  start = @surfaces.size
  added.write(edit @surfaces)
  start
}

// Adds the subtree for the pieces of a square. Returns none if it has none, being off the map.
pub fn Builder.add_pieces(edit self, square: Square, pieces: [Piece]) -> Link? {
  first = try pieces.first()
  if pieces.all(piece => piece.surface == first.surface) { return :surface(first.surface) }
  if square.side == brick_side {
    @bricks.push(Brick.of(pieces, edit @masks))
    return :brick(@bricks.size - 1)
  }

  var quarters: [Link?; 4] = [none; 4]
  for index in 0..4 {
    quarter = square.quarter(index)
    inside = pieces.filter(piece => quarter.has(piece.square.x, piece.square.y))

    // allow(may-not-terminate): the side halves until it's a brick's.
    quarters[index] = @add_pieces(quarter, inside)
  }

  @join(quarters)
}

// Adds a node, unless one surface covers all the quarters that are on the map.
pub fn Builder.join(edit self, quarters: [Link?; 4]) -> Link? {
  first = try quarters[0]
  if first is :surface(_) and quarters.all(link => link is none or link == first) { return first }

  // No lookup follows a link that's off the map, so any surface will do.
  for link in quarters { @links.push(link else :surface(0)) }
  :node(@links.size - 4)
}

pub fn Builder.finish(take self, width: Side, height: Side, root: Link) -> List<u8> {
  @links.push(root)
  (mask_width, surface_width) = (width_for(@masks.size), width_for(@surfaces.size))
  var brick_starts = List<Int>(), bricks_size = 0
  for brick in @bricks {
    brick_starts.push(bricks_size)
    bricks_size += brick.size(mask_width, surface_width)
  }

  header = Header {
    width,
    height,
    link_count: @links.size,
    bricks_size,
    mask_count: @masks.size,
    surfaces_size: @surfaces.size,
  }

  layout = Layout.of(header)
  var out = List<u8>()
  out.reserve(layout.end + numbers.padding)
  write_header(header, edit out)
  for link in @links {
    number = match link {
      :surface(start) => 4 * start + surface_kind
      :brick(index) => 4 * brick_starts[index] + brick_kind
      :node(first) => 4 * first + node_kind
    }

    numbers.put(edit out, number, layout.link_width)
  }

  for brick in @bricks { brick.write(layout, edit out) }
  for mask, _ in @masks { out.put_le64(mask) }
  out.extend(@surfaces)
  out.grow_by(numbers.padding, 0)
  out
}

pub fn write_header(header: Header, edit out: List<u8>) {
  Header { width, height, link_count, bricks_size, mask_count, surfaces_size } = header
  out.extend(magic)
  for number in [width, height, link_count, bricks_size, mask_count, surfaces_size] {
    numbers.put(edit out, number, field_width)
  }
}
