import random
import ../../tests/plain/bricks { Brick, Piece }
import ../grid { Square, cell_side }

// Writes one brick and its masks, and returns the surface that each ray then gets.
fn read_back(pieces: [Piece]) -> List<Int> {
  var masks = Map<u64, Int>()
  brick = Brick.of(pieces, edit masks)
  size = brick.size(2, 3)
  layout = Layout {
    link_width: 1,
    mask_width: 2,
    surface_width: 3,
    bricks: 0,
    masks: size,
    surfaces: 0,
    end: 0,
  }

  var bytes = List<u8>()
  brick.write(layout, edit bytes)
  expect bytes.size == size
  for mask, _ in masks { bytes.put_le64(mask) }
  bytes.grow_by(numbers.padding, 0)
  packed = PackedBrick.at(bytes, layout, 0)
  List.filled_by(
    4096,
    i => packed.surface(bytes, layout, packed.choice(bytes, layout, i % 64, i / 64)),
  )
}

fn divide(square: Square, surfaces: Int, edit rng: random.Rng, edit pieces: List<Piece>) {
  if rng.below(square.side) < 4 {
    pieces.push(Piece { square, surface: 1000 * rng.below(surfaces) })
  } else if square.side > cell_side {
    for index in 0..4 {
      divide(square.quarter(index), surfaces, edit rng, edit pieces)
    }
  } else {
    (a, b) = (rng.next(), rng.next())
    for rays in [a, b & ~a, ~(a | b)] {
      pieces.push(Piece { square, rays, surface: 1000 * rng.below(surfaces) })
    }
  }
}

test "each ray gets the surface of its piece" (seed: u32, more_surfaces: u8) {
  var rng = random.new(seed), pieces = List<Piece>()
  divide(Square { x: 0, y: 0, side: 64 }, 1 + Int(more_surfaces), edit rng, edit pieces)
  for i, surface in read_back(pieces) {
    (x, y) = (i % 64, i / 64)
    piece = try pieces.first_where(p => p.square.has(x, y) and has_bit(p.rays, y % 8 * 8 + x % 8))
    expect surface == piece.surface
  }
}

test "an edge that repeats is stored once" {
  var pieces = List<Piece>(), masks = Map<u64, Int>()
  for x in 0..64 by 8 {
    square = Square { x, y: 0, side: 8 }
    pieces.push(Piece { square, rays: ~u64(0xffff), surface: 0 })
    pieces.push(Piece { square, rays: 0xffff, surface: 19 })
  }

  brick = Brick.of(pieces, edit masks)
  expect masks.keys() == [0xffff] and brick.mixed == 0xff
  expect brick.size(1, 1) == 27
}
