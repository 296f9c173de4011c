import ./brick { Brick, Part, Split }
import ./layout { header_size }
import ./plane { Plane }
import ./writing { Builder }

fn with_two_planes() -> Builder {
  var builder = Builder.new()
  for base in 0..2 { _ = builder.add_plane(Plane { base }) }
  builder
}

// Marking wide cells needs a map that opens, and many of these don't.
fn Builder.write(take self, width: Int, height: Int, root: writing.Link) -> List<u8> {
  @finish(width, height, root, marks_wide_cells: false)
}

test "a tree that would take 4^14 steps to walk is refused at once" {
  var builder = with_two_planes()
  var link = builder.join([:plane(0), :plane(1), :plane(0), :plane(0)])
  for _ in 1..14 { link = builder.join([link; 4]) }
  expect open(builder.write(1 << 20, 1 << 20, try link)) fails :damaged
}

test "a split that leads back, or has another inside it, is refused" {
  (inside, outside, is_valid) =
    each((0, 3, true), (0, 2, false), (0, 1, false), (2, 0, false), (3, 0, false))
  plain: Part = :split(Split { mask: 1, inside: 0, outside: 0 })
  parts: List<Part> = [
    :plane(0),
    plain,
    :split(Split { mask: 2, inside: u16(inside), outside: u16(outside) }),
    plain,
  ]
  var builder = with_two_planes()
  root = builder.add_brick(Brick { cells: [2; 64], parts, reliefs: [] })
  bytes = builder.write(64, 64, root)
  if is_valid { expect open(bytes).depth(0, 0) == 0 } else { expect open(bytes) fails :damaged }
}

test "a cell that's marked as wide has to have the same plane beside it and below it" {
  (marked, is_valid) =
    each((0, true), (10, true), (16, false), (17, false), (8, true), (7, false), (56, false))
  var builder = with_two_planes(), cells = [u8(0); 64]
  (cells[25], cells[marked]) = (1, brick.wide_flag)
  root = builder.add_brick(Brick { cells, parts: [:plane(0), :plane(1)], reliefs: [] })
  bytes = builder.write(64, 64, root)
  if is_valid { expect open(bytes).depth(0, 0) == 0 } else { expect open(bytes) fails :damaged }
}

test "other bytes, and a map with too few or too many, are refused" {
  bytes = with_two_planes().write(3, 2, :plane(1))
  expect open(bytes).width == 3
  expect open("not a shadow map, though it's long enough for a header") fails :not_a_map
  for size in 0..header_size + 7 { expect open(bytes[..size]) fails :not_a_map }
  for size in header_size + 7..bytes.size { expect open(bytes[..size]) fails :wrong_size }
  expect open(bytes + [0]) fails :wrong_size
}
