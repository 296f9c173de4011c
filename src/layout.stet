// A packed map is a header, three sections and some zeros. Every number is little-endian.
//
//   header  "SHP2", and then six bytes for each of the map's width, its height, its size in bytes
//           and the root's link, and four for each of the bytes in a link, the bytes in a brick's
//           part and the bits in a part's index
//   masks   eight bytes for each distinct set of rays that the bricks use
//   planes  (surface.stet)
//   tree    the quadtree's nodes (tree.stet) and its bricks (brick.stet), each with its reliefs
//
// Links and parts say where their targets start in the map, in as few bytes as its size allows.
// v1/layout.stet describes the first format, which is still read.

import ./format
import ./grid { Side }
import ./numbers { Width }

pub const magic = "SHP2"
pub const header_size = 40

pub type IndexBits = Int where 2 <= it <= 11

pub data Header {
  width: Side,
  height: Side,
  size: Size,
  root: Size,
  link_width: Width,
  part_width: Width,
  index_bits: IndexBits,
}

pub fn Header.write(self, edit out: List<u8>) {
  out.extend(magic)
  for number in [@width, @height, @size, @root] { numbers.put(edit out, number, 6) }
  for number in [@link_width, @part_width, @index_bits] { numbers.put(edit out, number, 4) }
}

pub spec fn Header.is_of(self, bytes: [u8]) -> Bool {
  appears_at(bytes, "SHP2", 0)
    and @width == format.width(bytes)
    and @height == format.height(bytes)
    and @root == format.root(bytes)
    and @link_width == format.link_width(bytes)
    and @part_width == format.part_width(bytes)
    and @index_bits == format.index_bits(bytes)
}

// Returns none if the bytes don't begin with a header.
pub fn Header.read(bytes: [u8]) -> Header? {
  claim never panics
  claim if result is some(header) { header.is_of(bytes) }

  if bytes.size < header_size + numbers.padding or not bytes.starts_with(magic) { return none }
  Header {
    width: try Side.of(numbers.load(bytes, 4, 6)),
    height: try Side.of(numbers.load(bytes, 10, 6)),
    size: numbers.load(bytes, 16, 6),
    root: numbers.load(bytes, 22, 6),
    link_width: try Width.of(numbers.load(bytes, 28, 4)),
    part_width: try Width.of(numbers.load(bytes, 32, 4)),
    index_bits: try IndexBits.of(numbers.load(bytes, 36, 4)),
  }
}
