part of brick

pub proof fn same_splits_lead_alike(a: [Part], b: [Part], index: Int, bit: Bit, splits: Int) {
  require have_same_splits(a, b)
  decreases splits
  claim last_part(a, index, bit, splits) == last_part(b, index, bit, splits)

  if splits > 0 and a.get(index) is some(:split(Split { mask, inside, outside, .. })) {
    same_splits_lead_alike(a, b, if has_bit(mask, bit) { inside } else { outside }, bit, splits - 1)
  }
}

proof fn part_is_read(written: Brick, placed: Placed, index: Int) {
  require placed.has(written), 0 <= index < written.parts.size

  spec reliefs_start = placed.start + cell_count + written.parts.size * placed.header.part_width
  claim written.parts[index].is_stored_as(
    placed.part(index),
    placed.header.index_bits,
    placed.planes_start,
    reliefs_start,
  )
}

proof fn splits_are_read(
  written: Brick,
  placed: Placed,
  index: Int,
  splits: Int,
  x: Coordinate,
  y: Coordinate,
) {
  require placed.has(written), splits >= 0
  decreases splits
  claim if last_part(written.parts, index, ray_bit(x, y), splits) is some(last) {
    format.surface(
      placed.map,
      placed.link(),
      placed.part(index),
      splits + format.max_parts - max_splits,
      x,
      y,
    ) == placed.part(last)
  }

  if written.parts.get(index) is some(part) {
    part_is_read(written, placed, index)
    if splits > 0 and part is :split(Split { mask, inside, outside, mask_number }) {
      stored = format.split(placed.map, placed.part(index))
      prove stored.inside == inside
        and stored.outside == outside
        and stored.mask_start == header_size + 8 * Int(mask_number)
      prove placed.masks.get(mask_number) == mask
        and format.word(placed.map, stored.mask_start) == mask
      splits_are_read(
        written,
        placed,
        if has_bit(mask, ray_bit(x, y)) { inside } else { outside },
        splits - 1,
        x,
        y,
      )
    }
  }
}

pub proof fn brick_is_read(
  written: Brick,
  placed: Placed,
  source: Source,
  x: Coordinate,
  y: Coordinate,
) {
  require placed.has(written), written.gives(cell_bit(x, y), ray_bit(x, y), source)
  claim format.leaf_depth(placed.map, 4 * placed.start + 2, x, y) == match source {
    :plane(number) =>
      format.plane_level(placed.map, placed.planes_start + plane_size * number, x, y) >> 12
    :depth(depth) => depth
  }

  first = written.cells[cell_bit(x, y)]
  prove format.byte(placed.map, placed.start + cell_bit(x, y)) & 63 == first
  splits_are_read(written, placed, first, max_splits, x, y)
  if last_part(written.parts, first, ray_bit(x, y), max_splits) is some(last) {
    part_is_read(written, placed, last)
    if written.parts[last] is :relief(start) and source is :depth(depth) {
      reliefs_start = placed.start + cell_count + written.parts.size * placed.header.part_width
      prove surface.gives_depth(written.reliefs, start, ray_bit(x, y), depth)
      prove format.relief_depth(
        placed.map,
        reliefs_start + start,
        ray_bit(x, y) % 8,
        ray_bit(x, y) / 8,
      ) == depth
    }
  }
}
