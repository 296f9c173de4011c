// Bakes a bulb in a room of thin sheets, at the side that's given, and checks its rays.

import codec
import parallel
import random
import sha256
import vectors { vec3 }
import shadowpack/lamps { Lamp, Passage, Settings, Vector }
import ../demo/solids { Solid, unit }

const position = vec3(0.0, 2.0, 0.0)
const ball: Solid = :ball(vec3(1.0, 1.0, 1.0), 0.4)  // It hides a corner of the bulb's cube.

fn cast(direction: Vector) -> Passage {
  if ball.passage(position, direction) is some(passage) { return passage }
  (a, b) = (vec3(-3.0, -2.0, -4.0).over(direction), vec3(3.0, 1.0, 4.0).over(direction))
  walls = a.max(b)
  distance = F64(F32(min(walls.x, min(walls.y, walls.z))))
  Passage { enter: distance, leave: distance }
}

fn main() -> u8 {
  side = Env.args().first()?.to_int() else {
    Log.line("usage: bulb SIDE")
    return 2
  }

  start = Clock.monotonic()
  bytes = lamps.bake(Settings { position, near: 0.1, side }, direction => cast(direction))
  Console.print("baking: {Clock.monotonic() - start}, for {bytes.size.with_commas()} bytes")
  Console.print("digest: {codec.hex(sha256.sha256(bytes))}")
  lamp = lamps.open(bytes)
  wrong = parallel.filled_by(6 * side, row => wrong_in_row(lamp, side, row)).sum()
  Console.print("wrong answers: {wrong}")
  u8(wrong > 0)
}

// Checks a row of one face: its rays at the seams, and a thousand others.
fn wrong_in_row(lamp: Lamp, side: Int, row: Int) -> Int {
  (face, v) = (row / side, F64(2 * (row % side) + 1 - side))
  w = F64(if face < 3 { side } else { -side })
  var rng = random.new(row), wrong = 0
  for column in [0, side - 1] + List.filled_by(1000, _ => rng.below(side)) {
    u = F64(2 * column + 1 - side)
    direction = unit([vec3(u, v, w), vec3(w, u, v), vec3(v, w, u)][face % 3])
    Passage { enter, leave } = cast(direction)
    lit = position + direction.scale(1.0001 * enter)
    dark = position + direction.scale(max(leave, 1.001 * enter))
    wrong += Int(lamp.light(lit, none, 1) != 1.0) + Int(lamp.light(dark, none, 1) != 0.0)
  }

  wrong
}
