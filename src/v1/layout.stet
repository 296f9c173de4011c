// The first format, which is still read but no longer written.
//
// A packed map is a header, four sections and seven zeros. Every number is little-endian.
//
//   header    "SHP1", and then six bytes for each of the map's width, its height, the number of
//             links, the size of the bricks, the number of masks and the size of the surfaces
//   links     the quadtree (tree.stet)
//   bricks    its leaves that have several surfaces (brick.stet)
//   masks     eight bytes for each distinct set of rays that the bricks use
//   surfaces  the planes and reliefs (surface.stet)
//
// A reference into a section takes as few bytes as that section's size allows.

import ../format as second
import ./format
import ../grid { Side }
import ../numbers { Width, width_for }

pub const magic = "SHP1"
pub const field_width = 6
pub const header_size = 4 + 6 * field_width

pub type Field = Int where 0 <= it < 1 << (8 * field_width)

pub data Header {
  width: Side,
  height: Side,
  link_count: Field,
  bricks_size: Field,
  mask_count: Field,
  surfaces_size: Field,
}

pub spec fn Header.is_of(self, bytes: [u8]) -> Bool {
  @width == second.width(bytes)
    and @height == second.height(bytes)
    and @link_count == format.link_count(bytes)
    and @bricks_size == format.bricks_size(bytes)
    and @mask_count == format.mask_count(bytes)
    and @surfaces_size == format.surfaces_size(bytes)
}

// Returns none if the bytes don't begin with a header.
pub fn Header.read(bytes: [u8]) -> Header? {
  claim if result is some(header) { header.is_of(bytes) }
  claim never panics

  if bytes.size < header_size + numbers.padding or not bytes.starts_with(magic) { return none }
  Header {
    width: try Side.of(field(bytes, 0)),
    height: try Side.of(field(bytes, 1)),
    link_count: field(bytes, 2),
    bricks_size: field(bytes, 3),
    mask_count: field(bytes, 4),
    surfaces_size: field(bytes, 5),
  }
}

fn field(bytes: [u8], index: Int) -> Field {
  proved require 0 <= index < 6 and bytes.size >= header_size + numbers.padding

  numbers.load(bytes, magic.size + index * field_width, field_width)
}

// The width of each kind of reference, and where each section starts.
pub data Layout {
  link_width: Width,
  mask_width: Width,
  surface_width: Width,
  bricks: Size,
  masks: Size,
  surfaces: Size,
  end: Size,
}

pub spec fn Layout.is_of(self, bytes: [u8]) -> Bool {
  @link_width == format.link_width(bytes) < 8
    and @mask_width == format.mask_width(bytes) < 8
    and @surface_width == format.surface_width(bytes) < 8
    and @bricks == format.bricks(bytes)
    and @masks == format.masks(bytes)
    and @surfaces == format.surfaces(bytes) <= @end
    and @end == format.end(bytes)
}

pub fn Layout.of(header: Header) -> Layout {
  // A link also has two bits for its kind.
  targets = max(header.bricks_size, header.surfaces_size)
  link_width = width_for(4 * max(header.link_count, targets))
  bricks = header_size + header.link_count * link_width
  masks = bricks + header.bricks_size
  surfaces = masks + 8 * header.mask_count
  Layout {
    link_width,
    mask_width: width_for(header.mask_count),
    surface_width: width_for(header.surfaces_size),
    bricks,
    masks,
    surfaces,
    end: surfaces + header.surfaces_size,
  }
}
