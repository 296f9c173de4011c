import ../../tests/plain/bricks { Piece }
import ../../tests/plain/surfaces { Surface }
import ../../tests/plain/writing { Builder }
import ../grid { Square, root_square }
import ./opening
import ../plane { Plane, unit }

fn flat(depth: Int) -> Surface { Surface { plane: Plane { base: depth * unit } } }

test "the format, worked by hand" {
  var builder = Builder.new()
  (near, far) = (builder.add_surface(flat(1)), builder.add_surface(flat(2)))
  corner = Square { x: 64, y: 0, side: 8 }
  pieces = [
    Piece { square: Square { x: 0, y: 0, side: 64 }, surface: far },
    Piece { square: corner, rays: ~u64(6), surface: far },
    Piece { square: corner, rays: 6, surface: near },
  ]

  root = try builder.add_pieces(root_square(72, 8), pieces)
  bytes = builder.finish(72, 8, root)

  var expected = copy "SHP1".bytes
  for field in [u8(72), 8, 5, 20, 1, 38] { expected.extend([field, 0, 0, 0, 0, 0]) }
  expected.extend([4 * 19, 1, 0, 0, 2])  // The node's four links, and then the root.
  expected.extend([1, 0, 0, 0, 0, 0, 0, 0, 1, 0, 0, 0, 0, 0, 0, 0, 0, 0, 19, 0])  // The brick.
  expected.put_le64(6)
  for depth in [u64(1), 2] {
    expected.put_le64(depth * 4096)
    expected.grow_by(11, 0)
  }

  expected.grow_by(7, 0)
  expect bytes == expected

  tree = opening.open(bytes)
  expect [0, 64, 65, 66, 67].map(x => tree.depth(x, 0)) == [2, 2, 1, 1, 2]
}

test "a deep tree leads to each of its pieces" (places: List<(u8, u8)>) {
  var builder = Builder.new(), depths = Map.of_pairs([((0, 0), 0)])
  for i, (column, row) in places { depths[(Int(column) * 64, Int(row) * 64)] = i }

  // A square is on the map if its first quarter is, so each place needs those above it too.
  for (x, y) in depths.keys() {
    for bits in 7..14 {
      _ = depths.get_or_insert((x >> bits << bits, y >> bits << bits), bits)
    }
  }

  var pieces = List<Piece>()
  for (x, y), depth in depths {
    pieces.push(Piece {
      square: Square { x, y, side: 64 },
      surface: builder.add_surface(flat(depth)),
    })
  }

  root = try builder.add_pieces(root_square(1 << 14, 1 << 14), pieces)
  bytes = builder.finish(1 << 14, 1 << 14, root)
  tree = opening.open(bytes)
  for (x, y), depth in depths { expect tree.depth(x + 63, y + 1) == depth }
}

test "quarters with one surface need no node" {
  var builder = Builder.new()
  expect builder.join([:surface(19), :surface(19), none, none]) == :surface(19)
  expect builder.join([:surface(19), :surface(0), none, none]) == :node(0)
}
