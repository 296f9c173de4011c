// Writes the bricks of the first format.

import ../../src/grid { Square, all_rays, block, cell_bit, cell_side, for_each_bit }
import ../../src/numbers { Width }
import ../../src/v1/brick { fixed_size, max_layers }
import ../../src/v1/layout { Layout }

// A part of a map that has one surface. It's a whole square, or some of the rays of a cell.
pub data Piece { square: Square, rays: u64 = all_rays, surface: Int }

pub data Brick { mixed: u64, layers: List<u64>, mask_indexes: List<Int>, palette: List<Int> }

// Adds the masks that the brick needs to `masks`, which gives each one's index. Rays that are in no
// piece get the first piece's surface.
pub fn Brick.of(pieces: [Piece], edit masks: Map<u64, Int>) -> Brick {
  var palette = List<Int>()
  for piece in pieces { palette.push_unique(piece.surface) }
  layer_count = u64(palette.size - 1).bit_width()

  var cells = [[u64(0); max_layers]; 64]
  for piece in pieces {
    choice = palette.find(piece.surface) else panic("the palette has every piece's surface")
    across = piece.square.side / cell_side
    covered = block(across, across) << cell_bit(piece.square.x, piece.square.y)
    for_each_bit(covered, cell => {
      for_each_bit(u64(choice), layer => { cells[cell][layer] |= piece.rays })
    })
  }

  var brick = Brick {
    mixed: 0,
    layers: List.filled(layer_count, u64(0)),
    mask_indexes: [],
    palette,
  }

  for cell in 0..64 {
    layers = cells[cell][..layer_count]
    if layers.all(rays => rays == 0 or rays == all_rays) {
      for layer, rays in layers { brick.layers[layer] |= rays & (u64(1) << cell) }
    } else {
      brick.mixed |= u64(1) << cell
      for rays in layers {
        brick.mask_indexes.push(masks.get_or_insert(rays, masks.size))
      }
    }
  }

  brick
}

pub fn Brick.size(self, mask_width: Width, surface_width: Width) -> Int {
  fixed_size + 8 * @layers.size + @mask_indexes.size * mask_width + @palette.size * surface_width
}

pub fn Brick.write(self, layout: Layout, edit out: List<u8>) {
  out.put_le64(@mixed)
  out.push(u8(@layers.size))
  for layer in @layers { out.put_le64(layer) }
  for index in @mask_indexes { numbers.put(edit out, index, layout.mask_width) }
  for surface in @palette { numbers.put(edit out, surface, layout.surface_width) }
}
