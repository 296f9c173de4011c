part of packing

// The power of two that's a square's side.
spec fn bits_of(square: Square) -> Int {
  opaque

  claim every bits in 6..21 {
    if square.side == 1 << bits { result == bits }
  }

  u64.wrap(square.side).trailing_zeros()
}

spec fn is_in_tree(square: Square) -> Bool {
  bits = bits_of(square)
  6 <= bits <= 20
    and square.side == 1 << bits
    and square.x % (1 << bits) == 0
    and square.y % (1 << bits) == 0
}

spec fn Packer.needs(self, tiles: [Tile], ray: Sample) -> Bool {
  tiles_keep(@map.width, @map.height, tiles, ray)
}

spec fn Packer.keeps(self, link: Link?, square: Square, ray: Sample) -> Bool {
  link is some(found) and @builder.keeps(found, bits_of(square), ray)
}

spec fn Packer.plane_keeps(self, number: Int, ray: Sample) -> Bool {
  writing.source_keeps(@builder.planes, :plane(number), ray)
}

// Whether a ray is in a square's first few quarters.
spec fn is_done(square: Square, quarters: Int, ray: Sample) -> Bool {
  square.has(ray.x, ray.y) and quarter_of(bits_of(square), ray) < quarters
}

spec fn Packer.quarters_keep(self, quarters: [Link?; 4], square: Square, ray: Sample) -> Bool {
  quarters[quarter_of(bits_of(square), ray)] is some(link)
    and @builder.keeps(link, bits_of(square) - 1, ray)
}

proof fn square_has_own_tile(map: Area, square: Square) {
  require is_in_tree(square)
  require square.side == tile_side
    or (square.x + square.y == 0 and max(map.width, map.height) <= square.side <= tile_side)
  claim every ray: Sample {
    if ray.x < map.width and ray.y < map.height {
      square.has(ray.x, ray.y)
          == (tile_number(map.width, ray.x, ray.y) == tile_number(map.width, square.x, square.y))
        or square.x >= map.width
    }
  }
}

spec fn slacks_keep(slacks: [Slack], ray: Sample) -> Bool {
  any own in slacks { own.keeps(ray) }
}

// Whether some slacks keep the rays of an area's tiles that come before the one at (x, y).
spec fn Packer.has_slacks_before(
  self,
  slacks: [Slack],
  area: Area,
  tiles: [Tile],
  x: Int,
  y: Int,
) -> Bool {
  every ray: Sample {
    is_before = ray.y < y or (ray.y < y + tile_side and ray.x < x)
    if @needs(tiles, ray) and area.has(ray.x, ray.y) and is_before { slacks_keep(slacks, ray) }
  }
}

proof fn allowed_plane_fits_all(slacks: [Slack], other: Plane) {
  require every own in slacks { own.allows(other) }
  claim every own in slacks {
    every ray: Sample {
      if own.keeps(ray) { other.room_at(ray) >= 0 }
    }
  } by {
    slack.allowed_plane_fits(own, other)
  }
}

spec fn replaces(new: Plane, division: Division, number: Int) -> Bool {
  every ray: Sample {
    if division.source_keeps(:plane(number), ray) { new.room_at(ray) >= 0 }
  }
}

// Whether one of the map's planes keeps every ray that one of a division's does.
spec fn Packer.stands_for(self, new: Int, division: Division, number: Int) -> Bool {
  @builder.planes.get(new) is some(found) and replaces(found, division, number)
}

spec fn Packer.has_numbers(self, division: Division, numbers: [Int?]) -> Bool {
  every i, number in numbers {
    if number is some(new) { @stands_for(new, division, i + 1) }
  }
}

spec fn Packer.stands_for_part(
  self,
  new: brick.Part,
  division: Division,
  part: brick.Part,
) -> Bool {
  if part is :plane(number) {
    new is :plane(own) and @stands_for(own, division, number)
  } else {
    new == part
  }
}

spec fn leaf_keeps(planes: [Plane], leaf: Leaf?, ray: Sample) -> Bool {
  match leaf {
    none => false
    some(:plane(number)) => writing.source_keeps(planes, :plane(number), ray)
    some(:brick(made)) => writing.brick_keeps(planes, made, ray)
  }
}

spec fn Packer.stands_for_leaf(self, new: Leaf?, division: Division, leaf: Leaf?) -> Bool {
  every ray: Sample {
    if leaf is some(given) and division.leaf_keeps(given, ray) {
      leaf_keeps(@builder.planes, new, ray)
    }
  }
}

proof fn renumbered_brick_keeps_rays(
  packer: Packer,
  made: Brick,
  division: Division,
  given: Brick,
) {
  require made.cells == given.cells,
    made.reliefs == given.reliefs,
    made.parts.size == given.parts.size
  require every at, part in made.parts { packer.stands_for_part(part, division, given.parts[at]) }
  claim every ray: Sample {
    every source: Source {
      if given.gives(grid.cell_bit(ray.x, ray.y), grid.ray_bit(ray.x, ray.y), source)
          and division.source_keeps(source, ray) {
        writing.brick_keeps(packer.builder.planes, made, ray)
      }
    }
  } by {
    (cell, bit) = (grid.cell_bit(ray.x, ray.y), grid.ray_bit(ray.x, ray.y))
    brick.same_splits_lead_alike(given.parts, made.parts, made.cells[cell], bit, brick.max_splits)
    if brick.last_part(made.parts, made.cells[cell], bit, brick.max_splits) is some(last) {
      new: Source = if made.parts[last] is :plane(own) { :plane(own) } else { source }
      prove made.gives(cell, bit, new) and writing.source_keeps(packer.builder.planes, new, ray)
    }
  }
}

spec fn leaf_of(leaves: [Leaf?], ray: Sample) -> Leaf? { try leaves.get(leaf_index(ray.x, ray.y)) }

spec fn is_in_same_tile(square: Square, ray: Sample) -> Bool {
  ray.x / tile_side == square.x / tile_side and ray.y / tile_side == square.y / tile_side
}

proof fn square_has_own_leaf(square: Square) {
  require is_in_tree(square), square.side <= brick_side
  claim bits_of(square) == 6
  claim every ray: Sample {
    square.has(ray.x, ray.y)
      == (is_in_same_tile(square, ray)
        and leaf_index(ray.x, ray.y) == leaf_index(square.x, square.y))
  }
}

proof fn quarter_is_in_same_tile(square: Square, inner: Square) {
  require is_in_tree(square), square.side <= tile_side, square.has(inner.x, inner.y)
  claim inner.x / tile_side == square.x / tile_side and inner.y / tile_side == square.y / tile_side

  claim every ray: Sample {
    if square.has(ray.x, ray.y) { is_in_same_tile(square, ray) }
  }
}

proof fn half_has_place(start: Coordinate, bits: Int, half: Int, place: Coordinate) {
  require 7 <= bits <= 20, start % (1 << bits) == 0, half is 0 | 1

  spec first = if half == 0 { Int(start) } else { start + (1 << bits) / 2 }
  claim (first <= place < first + (1 << bits) / 2)
    == (start <= place < start + (1 << bits) and (place >> (bits - 1)) & 1 == half)
}
