import ./layout { header_size }
import ../plane { Plane }
import ../../tests/plain/surfaces { Surface }
import ../../tests/plain/writing { Builder }

// Has 14 levels of nodes, in which every link leads to the node before.
fn with_shared_nodes() -> List<u8> {
  var builder = Builder.new()
  _ = builder.add_surface(Surface { plane: Plane { base: 0 } })
  var link = builder.join([:surface(0), :surface(1), :surface(0), :surface(0)])
  for _ in 1..14 { link = builder.join([link; 4]) }
  var bytes = builder.finish(1 << 20, 1 << 20, link else panic("the first quarter is on the map"))
  bytes[header_size + 1] = 0
  bytes
}

test "a tree that would take 4^14 steps to walk is refused at once" {
  expect open(with_shared_nodes()) fails :damaged
}

test "other bytes, and a map with too few or too many, are refused" {
  var builder = Builder.new()
  start = builder.add_surface(surfaces.relief([plane.Sample { x: 0, y: 0, low: 0, high: 4095 }]))
  bytes = builder.finish(3, 2, :surface(start))
  expect open(bytes).width == 3
  expect open("not a shadow map, though it's long enough for a header") fails :not_a_map
  for size in 0..header_size + 7 { expect open(bytes[..size]) fails :not_a_map }
  for size in header_size + 7..bytes.size { expect open(bytes[..size]) fails :wrong_size }
  expect open(bytes + [0]) fails :wrong_size
}
