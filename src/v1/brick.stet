// A brick holds the bottom of the tree, for a square of 64 by 64 rays, in a form that's read with
// no further descent. Each ray has a choice, which is an index into the brick's palette of
// surfaces. Choices are stored a bit at a time, in layers, so the edge between two surfaces needs
// one layer.
//
//   8 bytes       the set of mixed cells, whose rays don't all have the same choice
//   1 byte        the number of layers
//   8 bytes each  for each layer, the unmixed cells that have its bit
//   mask indexes  for each mixed cell and each layer, the rays that have its bit
//   the palette   where each surface starts in its section
//
// Edges repeat, so the sets of rays are kept once for the whole map, as masks.

import ../format as second
import ./format
import ../grid { Bit, all_rays, cell_bit, has_bit, ray_bit }
import ./layout { Layout }
import ../numbers
import ../plane { Coordinate }

// Enough for a different choice for each ray.
pub const max_layers = 12
pub const fixed_size = 9

// A brick in a packed map, with where each of its parts starts.
pub data PackedBrick {
  mixed: u64,
  layer_count: u8,
  layers: Size,
  mask_indexes: Size,
  palette: Size,
}

pub spec fn PackedBrick.start(self) -> Int { @layers - fixed_size }

pub spec fn PackedBrick.is_in(self, bytes: [u8], layout: Layout) -> Bool {
  layout.is_of(bytes)
    and @mixed == second.word(bytes, @start())
    and @layer_count == format.layer_count(bytes, @start())
    and @mask_indexes == format.mask_indexes(bytes, @start())
    and @palette == format.palette(bytes, @start())
}

pub inline fn PackedBrick.at(bytes: [u8], layout: Layout, at: Int) -> PackedBrick {
  proved require layout.is_of(bytes) and 0 <= at <= layout.end - fixed_size
  claim result.start() == at and result.is_in(bytes, layout)
  claim never panics

  mixed = bytes.load_le64(at)
  layer_count = bytes[at + 8]
  mask_indexes = at + fixed_size + 8 * Int(layer_count)
  palette = mask_indexes + mixed.count_ones() * Int(layer_count) * layout.mask_width
  PackedBrick { mixed, layer_count, layers: at + fixed_size, mask_indexes, palette }
}

// Returns the rays of a cell whose choices have one layer's bit.
pub inline fn PackedBrick.rays(self, bytes: [u8], layout: Layout, cell: Bit, layer: Int) -> u64 {
  proved require @is_in(bytes, layout)
    and format.has_layers(bytes, @start())
    and 0 <= layer < @layer_count
  claim result == format.layer_rays(bytes, @start(), cell, layer)
  claim never panics

  if not has_bit(@mixed, cell) {
    return if has_bit(bytes.load_le64(@layers + 8 * layer), cell) { all_rays } else { 0 }
  }

  earlier_cells = (@mixed & ((u64(1) << cell) - 1)).count_ones()
  prove earlier_cells < @mixed.count_ones() by bits
  index = earlier_cells * Int(@layer_count) + layer
  prove 0 <= index < format.mask_index_count(bytes, @start())
  index_at = @mask_indexes + index * layout.mask_width
  prove index_at < @palette
  mask = numbers.load(bytes, index_at, layout.mask_width)
  prove mask == format.mask_index(bytes, @start(), index)
  bytes.load_le64(layout.masks + 8 * mask)
}

// Returns where the surface of a choice starts in the bytes.
pub inline fn PackedBrick.surface(self, bytes: [u8], layout: Layout, choice: Int) -> Int {
  proved require @is_in(bytes, layout) and choice >= 0
  proved require @palette + (choice + 1) * layout.surface_width <= layout.end
  claim result == format.chosen_surface(bytes, @start(), choice) and result >= 0
  claim never panics

  width = layout.surface_width
  layout.surfaces + numbers.load(bytes, @palette + choice * width, width)
}

pub inline fn PackedBrick.choice(
  self,
  bytes: [u8],
  layout: Layout,
  x: Coordinate,
  y: Coordinate,
) -> Int {
  spec cell = cell_bit(x, y)
  proved require @is_in(bytes, layout) and format.has_layers(bytes, @start())
  claim result == format.choice(bytes, @start(), cell, ray_bit(x, y), 0)
  claim never panics

  var choice = u64(0)
  for layer in reverse 0..Int(@layer_count) {
    invariant choice == format.choice(bytes, @start(), cell, ray_bit(x, y), layer)

    prove choice < 1 << max_layers
    choice = (choice << 1) | ((@rays(bytes, layout, cell_bit(x, y), layer) >> ray_bit(x, y)) & 1)
  }

  Int(choice)
}
