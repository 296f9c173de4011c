// Puts a map's fitted tiles together as one tree.

import ./fitting { Tile, sky_index }
import ./grid { Area, Piece, Square }
import ./layout { Side, root_square }
import ./rays { tile_side }
import ./surface { Surface }
import ./tree { Builder, Link }

// Returns the area of each of a map's tiles, in reading order.
pub fn tile_areas(width: Side, height: Side) -> List<Area> {
  var areas = List<Area>()
  for y in 0..height by tile_side {
    for x in 0..width by tile_side {
      areas.push(Area {
        x,
        y,
        width: min(tile_side, width - x),
        height: min(tile_side, height - y),
      })
    }
  }

  areas
}

type Packer { map: Area, builder: Builder, sky: Int }

// The tiles are in the order of `tile_areas`.
pub fn assemble(width: Side, height: Side, tiles: [Tile]) -> List<u8> {
  var builder = Builder.new()
  sky = builder.add_surface(Surface { plane: surface.sky })
  var packer = Packer { map: Area { x: 0, y: 0, width, height }, builder, sky }
  root = packer.add_square(root_square(width, height), tiles) else panic("the root is on the map")
  packer.builder.finish(width, height, root)
}

// Returns none if the square is off the map.
fn Packer.add_square(edit self, square: Square, tiles: [Tile]) -> Link? {
  decreases square.side

  if square.within(@map) is none { return none }
  if square.side <= tile_side {
    return @add_tile(square, tiles[@tile_index(square.x, square.y)])
  }

  var quarters: [Link?; 4] = [none; 4]
  for index in 0..4 { quarters[index] = @add_square(square.quarter(index), tiles) }
  @builder.join(quarters)
}

fn Packer.tile_index(self, x: Int, y: Int) -> Int {
  y / tile_side * @map.width.ceil_div(tile_side) + x / tile_side
}

fn Packer.add_tile(edit self, square: Square, tile: Tile) -> Link? {
  var starts = List<Int>()
  for index, fitted in tile.surfaces {
    starts.push(if index == sky_index { @sky } else { @builder.add_surface(fitted) })
  }

  pieces = tile.pieces.map(piece => Piece { ..piece, surface: starts[piece.surface] })
  @builder.add_pieces(square, pieces)
}
