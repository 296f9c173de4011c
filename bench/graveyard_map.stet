// Packs the demo's graveyard at the side that's given, times it, and checks every ray.

import parallel
import random
import shadowpack { Patch, ShadowMap, Side }
import ../demo/graveyard
import ../checks/audit
import ./by_hand

const lookups = 4_000_000

fn main() -> u8 {
  side = Side.of(Env.args().first()?.to_int() else 0) else {
    Log.line("usage: graveyard_map SIDE")
    return 2
  }

  lamp = graveyard.lamp(side, graveyard.scene())
  var start = Clock.monotonic()
  hits = parallel.filled_by(side, y => {
    var count = 0
    for x in 0..side { count += Int(by_hand.cast(lamp, x, y) is not none) }
    count
  })

  Console.print("casting alone: {Clock.monotonic() - start}, for {hits.sum().with_commas()} hits")

  start = Clock.monotonic()
  bytes = shadowpack.pack(side, side, (x, y) => by_hand.cast(lamp, x, y))
  Console.print("casting and packing: {Clock.monotonic() - start}")
  Console.print(
    "size: {bytes.size.with_commas()} bytes, 1/{4 * side * side / bytes.size} of a plain map"
  )

  start = Clock.monotonic()
  map = shadowpack.open(bytes)
  Console.print("opening: {Clock.monotonic() - start}")

  var rng = random.new(1)
  time_lookups(
    "scattered",
    map,
    List.filled_by(lookups, _ => (i32(rng.below(side)), i32(rng.below(side)))),
  )

  // A frame's pixels are in rows, and here they're spread over the whole map.
  time_lookups(
    "in rows",
    map,
    List.filled_by(lookups, i => (i32(i % 2000 * side / 2000), i32(i / 2000 * side / 2000))),
  )

  wrong = audit.wrong_answers(map, (x, y) => by_hand.cast(lamp, x, y))
  Console.print("wrong answers: {wrong}")
  u8(wrong > 0)
}

fn time_lookups(title: Str, map: ShadowMap, places: [(i32, i32)]) {
  depth = by_hand.depth_of(9.0).to_int() else panic("a depth is finite")
  time("{title}, one ray", places, (x, y) => Int(map.is_shadowed(x, y, depth)))
  for side in [2, 4, 8] {
    time("{title}, {side} by {side}", places, (x, y) => {
      map.shadows(Patch { x, y, width: side, height: side, depth }).count_ones()
    })
  }
}

inline fn time(title: Str, places: [(i32, i32)], count_shadowed: fn(Int, Int) -> Int) {
  start = Clock.monotonic()
  var shadowed = 0
  for (x, y) in places { shadowed += count_shadowed(x, y) }
  each = (Clock.monotonic() - start).float_seconds() * 1e9 / F64(places.size)
  Console.print("{title}: {each.to_fixed(1)} ns ({shadowed} in shadow)")
}
