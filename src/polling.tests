import ./grid { Area, Square }
import ./hits { Hit }

test "each bit of a set is found by how many are below it" (set: u64) {
  var below = 0
  for_each_bit(set, bit => {
    expect nth_bit(set, below) == bit
    below += 1
  })
}

test "a poll has only the pieces' rays, and none twice" (seed: u32, left: u64, right: u64) {
  var loaded = Rays.new(), rng = random.new(seed)
  loaded.load(Area { x: 0, y: 0, width: 24, height: 8 }, (_, _) => Hit { enter: 0, leave: 9 })
  sets = [left, 0, right]
  pieces =
    List.filled_by(3, i => Piece { square: Square { x: 8 * i, y: 0, side: 8 }, rays: sets[i] })
  polled = poll(loaded, pieces, edit rng)
  total = ray_count(pieces)
  expect Set.of(polled.map(sample => (sample.x, sample.y))).size == polled.size
  expect polled.size == min(total, poll_size)
  for Sample { x, y, .. } in polled { expect grid.has_bit(sets[x / 8], grid.ray_bit(x, y)) }
}
