// Collects a map's planes, bricks and nodes, and then writes its bytes.

import ./brick { Brick, cell_count, wide_flag }
import ./grid { Side, for_each_bit }
import ./layout { Header, header_size }
import ./numbers { Width, width_for }
import ./opening
import ./plane { Plane }
import ./records
import ./surface { plane_size, relief_padding }
import ./tree { brick_kind, node_kind, plane_kind }
import ./widening

// Planes are numbered in the order that they're added, and so are bricks and nodes, together.
pub type Link = plane(Int) | brick(Int) | node(Int)

type Item = brick(Brick) | node([Link; 4])

pub type Builder {
  planes: List<Plane> = [],
  items: List<Item> = [],
  masks: Map<u64, Int> = Map(),
  link_count: Int = 0,
  part_count: Int = 0,
  most_parts: Int = 1,
  cells_size: Int = 0,
  reliefs_size: Int = 0,
}

pub fn Builder.new() -> Builder { Builder {} }

pub fn Builder.add_plane(edit self, added: Plane) -> Int {
  @planes.push(added)
  @planes.size - 1
}

pub fn Builder.add_brick(edit self, take added: Brick) -> Link {
  added.number_masks(edit @masks)
  @part_count += added.parts.size
  @most_parts = max(@most_parts, added.parts.size)
  @cells_size += cell_count
  @reliefs_size += added.reliefs.size
  @items.push(:brick(added))
  :brick(@items.size - 1)
}

// Adds a node, unless one plane covers all the quarters that are on the map.
pub fn Builder.join(edit self, quarters: [Link?; 4]) -> Link? {
  first = try quarters[0]
  if first is :plane(_) and quarters.all(link => link is none or link == first) { return first }

  // No lookup follows a link that's off the map, so any plane will do.
  var links: [Link; 4] = [:plane(0); 4]
  for i, link in quarters { links[i] = link else continue }
  @link_count += 4
  @items.push(:node(links))
  :node(@items.size - 1)
}

fn Builder.planes_start(self) -> Int { header_size + 8 * @masks.size }

fn Builder.margin(self) -> Int {
  if @reliefs_size > 0 { relief_padding } else { 0 }
}

// Returns a header that has all but the root.
fn Builder.header(self, width: Side, height: Side) -> Header {
  padding = 2 * @margin() + records.record_size
  fixed = @planes_start() + plane_size * @planes.size + @cells_size + @reliefs_size + padding
  index_bits = max(u64(@most_parts - 1).bit_width(), 2)
  for link_width in 1..=6 {
    part_width = max(link_width, width_for(@masks.size << (2 + 2 * index_bits)))
    size = fixed + @link_count * link_width + @part_count * part_width
    if width_for(4 * size) <= link_width {
      return Header { width, height, size, root: 0, link_width, part_width, index_bits }
    }
  }

  panic("2^40 rays take fewer than 2^46 bytes")
}

pub fn Builder.finish(take self, width: Side, height: Side, root: Link) -> List<u8> {
  var bytes = @write(width, height, root)
  mark_wide_cells(edit bytes)
  bytes
}

// Returns the map without its wide cells marked.
pub fn Builder.write(take self, width: Side, height: Side, root: Link) -> List<u8> {
  var header = @header(width, height), out = List<u8>(), starts = List<Int>()
  (planes_start, margin) = (@planes_start(), @margin())
  out.reserve(header.size + 8)
  out.grow_by(header_size, 0)
  for mask, _ in take @masks { out.put_le64(mask) }
  for written in take @planes { surface.write_plane(written, edit out) }
  out.grow_by(margin, 0)
  for item in take @items {
    starts.push(out.size)
    match item {
      :brick(written) => written.write(header, planes_start, edit out)
      :node(links) => for link in links {
        numbers.put(edit out, link.number(planes_start, starts), header.link_width)
      }
    }
  }

  out.grow_to(header.size, 0)
  header.root = root.number(planes_start, starts)
  var first = List<u8>()
  header.write(edit first)
  out[..header_size].copy_from(first)
  out
}

// Whether a cell is wide depends on the bricks around its own, so it's read from the finished map.
fn mark_wide_cells(edit bytes: [u8]) {
  var marks = List<(Int, u64)>()
  opened = opening.open(bytes) catch _ { panic("the builder wrote a damaged map") }
  widening.find_wide_cells(opened, opened.whole(), edit marks)
  for (start, cells) in marks {
    for_each_bit(cells, cell => { bytes[start + cell] |= wide_flag })
  }
}

fn Link.number(self, planes_start: Int, starts: [Int]) -> Int {
  match self {
    :plane(index) => 4 * (planes_start + plane_size * index) + plane_kind
    :brick(index) => 4 * starts[index] + brick_kind
    :node(index) => 4 * starts[index] + node_kind
  }
}
