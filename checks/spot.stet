// Bakes a ceiling spot among ivy, at the side that's given, and checks its light all round the rim.
// Then it bakes one whose shade is in the beam, and prints the failure.

import codec
import random
import sha256
import vectors { vec3 }
import shadowpack/lamps { BadRay, Beam, Lamp, Passage, Settings, Vector }

const up = vec3(0.0, 1.0, 0.0)

// A shade has the directions whose cosine from the aim is under `clear`. Before it there's ivy,
// from 47 degrees out. A table hides the half of the floor where x is above 0.
fn cast(direction: Vector, clear: F64) -> Passage {
  if -direction.y < clear { return Passage { enter: 0.05, leave: 0.06 } }
  if -direction.y < 0.682 {
    var rng = random.new(Int.wrap(direction.x.bits() ^ (direction.z.bits() *% 31)))
    leaf = 0.5 + rng.float()
    return Passage { enter: leaf, leave: leaf }
  }

  (top, pace) = (if direction.x > 0.0 { 0.9 } else { 2.0 }, -1.0 / direction.y)
  Passage { enter: top * pace, leave: (top + 0.1) * pace }
}

fn baked(side: Int, shade_degrees: F64) -> List<u8> {
  beam = Beam { aim: -up, degrees: 90.0 }
  clear = shade_degrees.to_radians().cos()
  spot = Settings { position: up.scale(2.0), near: 0.1, side, shape: :spot(beam) }
  lamps.bake(spot, direction => cast(direction, clear))
}

fn main() -> u8 {
  side = Env.args().first()?.to_int() else {
    Log.line("usage: spot SIDE")
    return 2
  }

  start = Clock.monotonic()
  bytes = baked(side, 50.0)
  Console.print("baking: {Clock.monotonic() - start}, for {bytes.size.with_commas()} bytes")
  wrong = wrong_at_rim(lamps.open(bytes), side)
  Console.print("wrong answers: {wrong}")

  _ = baked(min(side, 4096), 40.0) catch BadRay(bad) {
    Console.print("digest: {codec.hex(sha256.sha256(bytes))}, and then {bad}")
    return u8(wrong > 0)
  }

  Log.line("a shade in the beam should have failed the bake")
  1
}

// This leaves out the table's edge.
fn wrong_at_rim(lamp: Lamp, side: Int) -> Int {
  var wrong = 0
  for i in 0..4 * side {
    angle = (2.0 + 176.0 * F64(i) / F64(4 * side)).to_radians()
    (x, z) = (2.0 * angle.sin(), 2.0 * angle.cos())
    wrong += Int(lamp.light(vec3(-x, 0.0, z), up, 8) != 1.0)
    wrong += Int(lamp.light(vec3(x, 0.0, z), up, 8) != 0.0)
  }

  wrong
}
