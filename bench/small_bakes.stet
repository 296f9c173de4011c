// Bakes small maps and spots whose rays are slow to cast, and prints each one's name, its digest
// and the milliseconds that it took.

import codec
import sha256
import shadowpack { Hit }
import vectors { vec3 }
import shadowpack/lamps { Beam, Passage, Settings }

fn main() {
  for side in [512, 600] {
    report("map_{side}", () => shadowpack.pack(side, side, (x, y) => {
      Hit { enter: 1_000_000, leave: u32(2_000_000 + slow_bit(u64(x + side * y))) }
    }))
  }

  beam = Beam { aim: vec3(0.0, -1.0, 0.0), degrees: 90.0 }
  for side in [500, 512, 600] {
    spot = Settings { position: vec3(0.0, 2.0, 0.0), near: 0.1, side, shape: :spot(beam) }
    report("spot_{side}", () => lamps.bake(spot, direction => {
      pace = -1.0 / direction.y
      Passage { enter: 2.0 * pace, leave: F64(3 + slow_bit(direction.x.bits())) * pace }
    }))
  }
}

// This takes about 6 microseconds.
fn slow_bit(seed: u64) -> Int {
  var mixed = seed
  for _ in 0..17_000 { mixed = (mixed ^ (mixed >> 31)) *% 0xbf58_476d_1ce4_e5b9 }
  Int(mixed >> 63)
}

fn report<E>(name: Str, bake: fn() -> List<u8> fails E) fails E {
  start = Clock.monotonic()
  bytes = bake()
  took = Clock.monotonic() - start
  Console.print("{name} {codec.hex(sha256.sha256(bytes))} {took.ms()}")
}
