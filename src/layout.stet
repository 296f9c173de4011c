// A packed map is a header, three sections and some zeros. Every number is little-endian.
//
//   header  "SHP2", and then six bytes for each of the map's width, its height, its size in bytes,
//           the root's link, the width of a link and the width of a brick's part
//   masks   eight bytes for each distinct set of rays that the bricks use
//   planes  (surface.stet)
//   tree    the quadtree's nodes (tree.stet) and its bricks (brick.stet), each with its reliefs
//
// Links and parts say where their targets start in the map, in as few bytes as its size allows.
// v1/layout.stet describes the first format, which is still read.

import ./grid { Side }
import ./numbers { Width }

pub const magic = "SHP2"
const field_width = 6
pub const header_size = 4 + 6 * field_width

pub data Header {
  width: Side,
  height: Side,
  size: Size,
  root: Size,
  link_width: Width,
  part_width: Width,
}

pub fn Header.write(self, edit out: List<u8>) {
  out.extend(magic)
  for number in [@width, @height, @size, @root, @link_width, @part_width] {
    numbers.put(edit out, number, field_width)
  }
}

// Returns none if the bytes don't begin with a header.
pub fn Header.read(bytes: [u8]) -> Header? {
  if bytes.size < header_size + numbers.padding or not bytes.starts_with(magic) { return none }
  Header {
    width: try Side.of(field(bytes, 0)),
    height: try Side.of(field(bytes, 1)),
    size: field(bytes, 2),
    root: field(bytes, 3),
    link_width: try Width.of(field(bytes, 4)),
    part_width: try Width.of(field(bytes, 5)),
  }
}

fn field(bytes: [u8], index: Int) -> Size {
  numbers.load(bytes, magic.size + index * field_width, field_width)
}
