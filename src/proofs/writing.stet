part of writing

spec data Contents { planes: List<Plane>, items: List<Item>, masks: List<u64> }

spec fn Builder.contents(self) -> Contents {
  Contents { planes: @planes, items: @items, masks: @masks.list }
}

spec fn Contents.keeps(self, link: Link, bits: Int, ray: Sample) -> Bool {
  decreases bits

  match link {
    :plane(number) => source_keeps(@planes, :plane(number), ray)
    :brick(index) => bits == 6
      and @items.get(index) is some(:brick(made))
      and brick_keeps(@planes, made, ray)
      and every part in made.parts { part.has_number_in(@masks) }
    :node(index) => bits > 6
      and @items.get(index) is some(:node(links))
      and @keeps(links[quarter_of(bits, ray)], bits - 1, ray)
  }
}

spec fn Contents.keeps_all_of(self, before: Contents) -> Bool {
  every link: Link {
    every bits: SideBits {
      every ray: Sample {
        if before.keeps(link, bits, ray) { @keeps(link, bits, ray) }
      }
    }
  }
}

spec fn Contents.extends(self, before: Contents) -> Bool {
  before.planes.is_prefix_of(@planes)
    and before.items.is_prefix_of(@items)
    and before.masks.is_prefix_of(@masks)
}

proof fn links_stay(before: Contents, after: Contents) {
  require after.extends(before)
  claim every link: Link {
    every bits: SideBits {
      every ray: Sample {
        if before.keeps(link, bits, ray) { after.keeps(link, bits, ray) }
      }
    }
  } by {
    link_stays(before, after, link, bits, ray)
  }
}

proof fn link_stays(before: Contents, after: Contents, link: Link, bits: Int, ray: Sample) {
  require after.extends(before), before.keeps(link, bits, ray)
  decreases bits
  claim after.keeps(link, bits, ray)

  if link is :node(index) and before.items.get(index) is some(:node(links)) {
    link_stays(before, after, links[quarter_of(bits, ray)], bits - 1, ray)
  }
}

// A map, and where its planes, bricks and nodes start.
spec data Written { map: List<u8>, header: Header, planes_start: Int, starts: List<Size> }

spec fn has_masks(map: [u8], masks: [u64], count: Int) -> Bool {
  every i in 0..min(count, masks.size) { format.number(map, header_size + 8 * i, 8) == masks[i] }
}

spec fn has_planes(map: [u8], start: Int, planes: [Plane], count: Int) -> Bool {
  every i in 0..min(count, planes.size) {
    surface.is_plane_at(map, start + plane_size * i, planes[i])
  }
}

spec fn Link.is_stored_as(self, number: Int, planes_start: Int, starts: [Size]) -> Bool {
  match self {
    :plane(index) => number == 4 * (planes_start + plane_size * index) + plane_kind
    :brick(index) => starts.get(index) is some(start) and number == 4 * start + brick_kind
    :node(index) => starts.get(index) is some(start) and number == 4 * start + node_kind
  }
}

spec fn link_place(start: Int, width: Int, quarter: Int) -> Int {
  opaque
  start + quarter * width
}

spec fn Written.has_links(self, start: Int, links: [Link; 4], count: Int) -> Bool {
  every i in 0..min(count, 4) {
    number = format.number(@map, link_place(start, @header.link_width, i), @header.link_width)
    links[i].is_stored_as(number, @planes_start, @starts)
  }
}

spec fn Written.has_items(self, items: [Item]) -> Bool {
  every i in 0..min(@starts.size, items.size) {
    match items[i] {
      :brick(made) => made.is_at(@map, @starts[i], @header, @planes_start)
      :node(links) => @has_links(@starts[i], links, 4)
    }
  }
}

spec fn Contents.is_in(self, written: Written) -> Bool {
  Written { map, header, planes_start, starts } = written
  map.size <= 1 << 48
    and format.link_width(map) == header.link_width
    and format.part_width(map) == header.part_width
    and format.index_bits(map) == header.index_bits
    and has_masks(map, @masks, @masks.size)
    and has_planes(map, planes_start, @planes, @planes.size)
    and starts.size == @items.size
    and written.has_items(@items)
}

proof fn subtree_is_read(whole: Contents, written: Written, link: Link, bits: Int, ray: Sample) {
  spec number = format.link_over(written.map, bits, ray.x >> bits, ray.y >> bits)

  require 6 <= bits <= format.root_bits(written.map) <= 20,
    whole.is_in(written),
    whole.keeps(link, bits, ray)
  require link.is_stored_as(number, written.planes_start, written.starts)
  decreases bits

  claim ray.allows(format.depth(written.map, ray.x, ray.y))

  Written { map, header, planes_start, starts } = written
  if link is :plane(index) {
    format.shifts_add(ray.x, 6, bits - 6)
    format.shifts_add(ray.y, 6, bits - 6)
    format.leaf_covers(map, 6, bits - 6, ray.x >> 6, ray.y >> 6)
  }

  if link is :brick(index) and whole.items.get(index) is some(:brick(made)) {
    placed = brick.Placed { map, start: starts[index], header, planes_start, masks: whole.masks }
    prove every source: Source {
      if made.gives(cell_bit(ray.x, ray.y), ray_bit(ray.x, ray.y), source)
          and source_keeps(whole.planes, source, ray) {
        ray.allows(format.depth(map, ray.x, ray.y))
      }
    } by {
      brick.brick_is_read(made, placed, source, ray.x, ray.y)
    }
  }

  if link is :node(index) and whole.items.get(index) is some(:node(links)) {
    quarter = quarter_of(bits, ray)
    format.shifts_add(ray.x, bits - 1, 1)
    format.shifts_add(ray.y, bits - 1, 1)
    subtree_is_read(whole, written, links[quarter], bits - 1, ray)
  }
}
