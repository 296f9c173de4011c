// Collects a map's planes, bricks and nodes, and then writes its bytes.

part proofs/writing

import ./brick { Brick, Masks, Source, cell_count }
import ./format
import ./grid { Side, cell_bit, ray_bit }
import ./layout { Header, header_size }
import ./numbers { width_for }
import ./output { Output }
import ./plane { Plane, Sample }
import ./records
import ./surface { plane_size, relief_padding }
import ./tree { SideBits, brick_kind, node_kind, plane_kind }

// Planes are numbered in the order that they're added, and so are bricks and nodes, together.
pub type Link = plane(Int) | brick(Int) | node(Int)

type Item = brick(Brick) | node([Link; 4])

pub type Builder {
  pub readonly planes: List<Plane> = [],
  items: List<Item> = [],
  masks: Masks = Masks.new(),
  link_count: Int = 0,
  part_count: Int = 0,
  most_parts: Int = 1,
  cells_size: Int = 0,
  reliefs_size: Int = 0,
}

pub spec fn source_keeps(planes: [Plane], source: Source, ray: Sample) -> Bool {
  match source {
    :plane(number) => planes.get(number) is some(found) and found.room_at(ray) >= 0
    :depth(depth) => ray.allows(depth)
  }
}

pub spec fn brick_keeps(planes: [Plane], made: Brick, ray: Sample) -> Bool {
  any source: Source {
    made.gives(cell_bit(ray.x, ray.y), ray_bit(ray.x, ray.y), source)
      and source_keeps(planes, source, ray)
  }
}

// Which quarter a ray is in, of a square whose side is 2^bits.
pub spec fn quarter_of(bits: Int, ray: Sample) -> Int {
  opaque

  claim 0 <= result < 4

  if not (1 <= bits <= 20) { return 0 }
  ((ray.x >> (bits - 1)) & 1) + 2 * ((ray.y >> (bits - 1)) & 1)
}

// Whether a link, for a square whose side is 2^bits, keeps a ray within its limits.
pub spec fn Builder.keeps(self, link: Link, bits: Int, ray: Sample) -> Bool {
  @contents().keeps(link, bits, ray)
}

pub spec fn Builder.extends(self, before: Builder) -> Bool {
  before.planes.is_prefix_of(@planes) and @contents().keeps_all_of(before.contents())
}

pub fn Builder.new() -> Builder { Builder {} }

pub fn Builder.add_plane(edit self, added: Plane) -> Int {
  claim @extends(old self) and @planes.get(result) == added

  @planes.push(added)
  proof links_stay((old self).contents(), @contents())
  @planes.size - 1
}

pub fn Builder.add_brick(edit self, take added: Brick) -> Link {
  claim @extends(old self)
  claim every ray: Sample {
    if brick_keeps(@planes, added, ray) { @keeps(result, 6, ray) }
  }

  added.number_masks(edit @masks)
  @part_count += added.parts.size
  @most_parts = max(@most_parts, added.parts.size)
  @cells_size += cell_count
  @reliefs_size += added.reliefs.size
  @items.push(:brick(added))
  proof links_stay((old self).contents(), @contents())
  :brick(@items.size - 1)
}

// Adds a node, unless one plane covers all the quarters that are on the map.
pub fn Builder.join(edit self, quarters: [Link?; 4]) -> Link? {
  claim @extends(old self)
  claim every bits in 7..21 {
    every ray: Sample {
      if quarters[quarter_of(bits, ray)] is some(quarter)
          and (old self).keeps(quarter, bits - 1, ray) {
        result is some(link) and @keeps(link, bits, ray)
      }
    }
  }

  first = quarters[0]
  if first is none | some(:plane(_)) and quarters.all(link => link is none or link == first) {
    return first
  }

  // No lookup follows a link that's off the map, so any plane will do.
  var links: [Link; 4] = [:plane(0); 4]
  for i, link in quarters { links[i] = link else continue }
  @link_count += 4
  @items.push(:node(links))
  proof links_stay((old self).contents(), @contents())
  :node(@items.size - 1)
}

fn Builder.planes_start(self) -> Int { header_size + 8 * @masks.list.size }

fn Builder.margin(self) -> Int {
  if @reliefs_size > 0 { relief_padding } else { 0 }
}

// Returns a header that has all but the root.
fn Builder.header(self, width: Side, height: Side) -> Header {
  padding = 2 * @margin() + records.record_size
  fixed = @planes_start() + plane_size * @planes.size + @cells_size + @reliefs_size + padding
  index_bits = max(u64(@most_parts - 1).bit_width(), 2)
  for link_width in 1..=6 {
    part_width = max(link_width, width_for(@masks.list.size << (2 + 2 * index_bits)))
    size = fixed + @link_count * link_width + @part_count * part_width
    if width_for(4 * size) <= link_width {
      return Header { width, height, size, root: 0, link_width, part_width, index_bits }
    }
  }

  panic("2^40 rays take fewer than 2^46 bytes")
}

pub fn Builder.finish(
  take self,
  width: Side,
  height: Side,
  root: Link,
  marks_wide_cells: Bool = true,
) -> List<u8> {
  spec whole = (old self).contents()
  claim appears_at(result, "SHP2", 0)
    and format.width(result) == width
    and format.height(result) == height
  claim every ray: Sample {
    if ray.x < width and ray.y < height and @keeps(root, grid.root_bits(width, height), ray) {
      ray.allows(format.depth(result, ray.x, ray.y))
    }
  }

  (header, planes_start) = (@header(width, height), @planes_start())
  var out = Output.new(header.size)
  write_masks(@masks.list, edit out)
  write_planes(@planes, edit out)
  out.put_zeros(@margin())
  Builder { items, .. } = take self
  starts = write_items(items, header, planes_start, edit out)
  map = out.finish(Header { ..header, root: root.number(planes_start, starts) }, marks_wide_cells)
  spec written = Written { map, header, planes_start, starts }
  prove whole.is_in(written) and format.root_bits(map) == grid.root_bits(width, height)
  prove every ray: Sample {
    if ray.x < width and ray.y < height and whole.keeps(root, grid.root_bits(width, height), ray) {
      ray.allows(format.depth(map, ray.x, ray.y))
    }
  } by {
    subtree_is_read(whole, written, root, grid.root_bits(width, height), ray)
  }

  map
}

fn write_masks(masks: [u64], edit out: Output) {
  proved require out.size() == header_size
  claim out.size() == header_size + 8 * masks.size
  claim every map: List<u8> {
    if out.may_become(map) { has_masks(map, masks, masks.size) }
  }

  for mask in masks { out.put(mask, 8) }
}

fn write_planes(planes: [Plane], edit out: Output) {
  spec start = (old out).size()
  claim out.extends(old out)
  claim every map: List<u8> {
    if out.may_become(map) { has_planes(map, start, planes, planes.size) }
  }

  for i, written in planes {
    invariant out.extends(old out) and out.size() == start + plane_size * i

    out.put_plane(written)
  }
}

// Returns where each one starts.
fn write_items(
  take items: List<Item>,
  header: Header,
  planes_start: Int,
  edit out: Output,
) -> List<Size> {
  spec all = old items
  claim out.extends(old out) and result.size == all.size
  claim every map: List<u8> {
    if out.may_become(map) {
      Written { map, header, planes_start, starts: result }.has_items(all)
    }
  }

  var starts = List<Size>()
  for i, item in take items {
    invariant out.extends(old out) and starts.size == i

    start = out.size()
    match item {
      :brick(written) => written.write(header, planes_start, edit out)
      :node(links) => write_node(links, header, planes_start, starts, edit out)
    }

    starts.push(start)
  }

  starts
}

inline fn write_node(
  links: [Link; 4],
  header: Header,
  planes_start: Int,
  starts: [Size],
  edit out: Output,
) {
  spec start = (old out).size()
  claim out.extends(old out)
  claim every map: List<u8> {
    if out.may_become(map) {
      Written { map, header, planes_start, starts }.has_links(start, links, 4)
    }
  }

  for i, link in links {
    invariant out.extends(old out) and out.size() == link_place(start, header.link_width, i)

    out.put(u64(link.number(planes_start, starts)), header.link_width)
  }
}

fn Link.number(self, planes_start: Int, starts: [Size]) -> Int {
  claim @is_stored_as(result, planes_start, starts)

  match self {
    :plane(index) => 4 * (planes_start + plane_size * index) + plane_kind
    :brick(index) => 4 * starts[index] + brick_kind
    :node(index) => 4 * starts[index] + node_kind
  }
}
