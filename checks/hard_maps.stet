// Packs the maps that are hardest on the package, and checks every ray.

import shadowpack { Hit, Side }
import ./audit

fn main() -> u8 {
  var wrong = run("noise", 2048, 2048, (x, y) => thin(hash(x, y)))
  wrong += run("leaves with gaps", 2048, 2048, (x, y) => {
    leaf = hash((x + y / 3) / 5, y / 4)
    if leaf % 3 == 0 { none } else { thin((leaf >> 2) + x % 64 * (leaf % 999)) }
  })

  wrong += run("a thin curtain", 4096, 4096, (x, y) => {
    enter = 8e6 + 9e4 * (F64(x) / 90.0 + (F64(y) / 700.0).sin()).sin()
    depth = u32(enter.to_int() else panic("a depth is finite"))
    Hit { enter: depth, leave: depth + 40 }
  })

  // Three surfaces may take 2.5 bits a ray for each after the first, at any size.
  wrong += run("specks", 4096, 4096, (x, y) => specks(x, y), max_bits: 5.0)
  wrong += run("specks on the widest map", 1 << 20, 256, (x, y) => specks(x, y), max_bits: 5.0)

  // Far from the origin, steep planes have the largest numbers that the format has to hold.
  wrong += run("the widest map", 1 << 20, 40, (x, y) => sawtooth(x, y))
  wrong += run("the tallest map", 40, 1 << 20, (x, y) => sawtooth(y, x))
  u8(wrong > 0)
}

fn specks(x: Int, y: Int) -> Hit {
  layer = hash(x, y) % 3
  enter = 1_000_000_000 * (layer + 1) + (7001 - 6500 * layer) * x / 10 + (23 + 900 * layer) * y
  Hit { enter: u32(enter), leave: u32(enter + 1000) }
}

fn sawtooth(along: Int, across: Int) -> Hit? {
  step = along % 37
  if hash(along / 37, across / 9) % 7 == 0 { return none }
  thin(
    if along / 37 % 2 == 0 {
      step * 115_000_000 + across
    } else {
      (36 - step) * 115_000_000 + step * across
    }
  )
}

fn thin(depth: Int) -> Hit { Hit { enter: u32(depth), leave: u32(depth) } }

fn hash(x: Int, y: Int) -> Int {
  mixed = u64(x + (y << 20) + 1) *% 0x9e37_79b9_7f4a_7c15
  Int(((mixed ^ (mixed >> 31)) *% 0xbf58_476d_1ce4_e5b9) >> 32)
}

// Returns the number of wrong answers, plus one if the map is too large.
fn run(
  title: Str,
  width: Side,
  height: Side,
  cast: pure fn(Int, Int) -> Hit?,
  max_bits: F64 = F64.infinity(),
) -> Int {
  start = Clock.monotonic()
  bytes = shadowpack.pack(width, height, (x, y) => cast(x, y))
  took = Clock.monotonic() - start
  wrong = audit.wrong_answers(shadowpack.open(bytes), (x, y) => cast(x, y))
  bits = F64(8 * bytes.size) / F64(width * height)
  Console.print("{title}: {bits.to_fixed(2)} bits a ray, in {took}, with {wrong} wrong answers")
  wrong + Int(bits > max_bits)
}
