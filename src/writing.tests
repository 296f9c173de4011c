import ./brick { Part, Split }
import ./grid { Square, root_square }
import ./opening
import ./plane { unit }
import ./surface { Relief }

fn flat(depth: Int) -> Plane { Plane { base: depth * unit } }

test "the format, worked by hand" {
  var builder = Builder.new(), cells = [u8(1); 64], reliefs = List<u8>()
  (near, far) = (builder.add_plane(flat(1)), builder.add_plane(flat(2)))
  Relief { base: 7, slope_x: 10, slope_y: -1, bits: 1, shift: 2, top: 1 }.write(
    [1; 64],
    1,
    edit reliefs,
  )
  (cells[0], cells[1]) = (2, 3)
  parts: List<Part> = [
    :plane(near),
    :plane(far),
    :split(Split { mask: 6, inside: 0, outside: 1 }),
    :relief(0),
  ]
  leaf = builder.add_brick(Brick { cells, parts, reliefs })
  root = try builder.join([:plane(far), leaf, none, none])
  bytes = builder.finish(80, 8, root)

  var expected = copy "SHP2".bytes
  for field in [80, 8, 948, 4 * 524 + 3] { numbers.put(edit expected, field, 6) }
  for field in [u32(2), 2, 2] { expected.put_le32(field) }
  expected.put_le64(6)
  for depth in [u64(1), 2] {
    expected.put_le64(4 * depth * 4096)
    expected.grow_by(10, 0)
  }

  expected.grow_by(352, 0)
  expected.extend(cells)
  for part in [4 * 48, 4 * 66, 16 + 2, 4 * 508 + 1] { numbers.put(edit expected, part, 2) }
  expected.extend([7, 0, 0, 0, 0, 10, 0, 0, 0, 255, 255, 255, 255, 1, 32 + 2, 255])
  for link in [4 * 66, 4 * 436 + 2, 4 * 48, 4 * 48] { numbers.put(edit expected, link, 2) }
  expected.grow_by(352 + 64, 0)
  expect bytes == expected

  opened = opening.open(bytes)
  expect [0, 64, 65, 66, 67, 72, 73].map(x => opened.depth(x, x / 72)) == [2, 2, 1, 1, 2, 10, 20]
}

// Divides a square down to bricks' squares wherever it has one of the places.
fn Builder.add_places(edit self, square: Square, places: [(Int, Int)]) -> Link? {
  if not places.any(((x, y)) => square.has(x, y)) { return :plane(0) }
  if square.side == 64 { return :plane(@add_plane(flat(square.x + square.y / 64))) }
  var quarters: [Link?; 4] = [none; 4]
  for i in 0..4 { quarters[i] = @add_places(square.quarter(i), places) }
  @join(quarters)
}

test "a deep tree leads to each of its leaves, with shortcuts or without" (
  squares: List<(u8, u8)>,
  far: u16,
) {
  var builder = Builder.new()
  _ = builder.add_plane(flat(-1))
  places = squares.map(((column, row)) => (Int(column) * 192, Int(row) * 192))
  root = try builder.add_places(root_square(1 << 16, 1 << 16), places)
  bytes = builder.finish(1 << 16, 1 << 16, root)
  opened = opening.open(bytes, far)
  for (x, y) in places {
    expect opened.depth(x + 63, y + 1) == x + y / 64 and opened.depth(x + 64, y) == -1
  }
}

test "quarters with one plane need no node" {
  var builder = Builder.new()
  expect builder.join([:plane(1), :plane(1), none, none]) == :plane(1)
  expect builder.join([:plane(1), :plane(0), none, none]) == :node(0)
}
