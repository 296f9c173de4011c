// Spots among shades and clutter. Lengths are in meters, and y is up.

import vectors { vec3 }
import shadowpack/lamps { BadRay, Beam, Lamp, Passage, Settings, Vector }
import ./rooms { bulb, first_passage, table_top }

const up = vec3(0.0, 1.0, 0.0)
const spot = Settings { ..bulb, shape: :spot(Beam { aim: -up, degrees: 90.0 }) }
const shade = Passage { enter: 0.05, leave: 0.06 }

fn degrees_from(aim: Vector, direction: Vector) -> F64 {
  aim.cross(direction).length().atan2(aim.dot(direction)).to_degrees()
}

fn floor(direction: Vector) -> Passage? {
  if direction.y >= 0.0 { return none }
  Passage { enter: -2.0 / direction.y, leave: -2.2 / direction.y }
}

// The table and the floor, with something else past some angle from straight down.
fn shaded(lamp: Settings, degrees: F64, outer: Passage) -> List<u8> {
  lamps.bake(lamp, direction => {
    if degrees_from(-up, direction) > degrees { return outer }
    first_passage([table_top], lamp.position, direction) else floor(direction)
  })
}

fn Lamp.expect_light(self, x: F64, y: F64, z: F64, share: F64) {
  for width in 1..=8 { expect @light(vec3(x, y, z), up, width) == share }
}

const bad_passages = [
  shade,
  Passage { enter: 2.0, leave: 1.0 },
  Passage { enter: -1.0, leave: 1.0 },
  Passage { enter: F64.nan(), leave: F64.nan() },
]

test "a shade that's clear of the beam, or nonsense there, leaves the light as it is" {
  bytes = shaded(spot, 50.0, bad_passages[each(0..4)])
  lamp = lamps.open(bytes)
  lamp.expect_light(-1.0, 0.0, 0.0, 1.0)
  lamp.expect_light(1.0, 0.0, 0.0, 0.0)
  for width in [2, 4, 8] { expect lamp.light(vec3(0.0, 0.0, 0.0), up, width) == 0.5 }
  lamp.expect_light(-1.8, 0.0, -1.8, 0.0)

  // All round the rim.
  for i in 1..1000 {
    angle = (0.18 * F64(i)).to_radians()
    (x, z) = (2.0 * angle.sin(), 2.0 * angle.cos())
    if x < 0.02 { continue }
    lamp.expect_light(-x, 0.0, z, 1.0)
    lamp.expect_light(x, 0.0, z, 0.0)
  }
}

test "a shade that touches the rim dims it, and lets no light through the table" {
  bytes = shaded(spot, 45.0, bad_passages[each(0..4)])
  lamp = lamps.open(bytes)
  expect lamp.light(vec3(-2.0, 0.0, 0.0), up, 8) == 0.5
  lamp.expect_light(-1.98, 0.0, 0.0, 1.0)
  lamp.expect_light(2.0, 0.0, 0.0, 0.0)
}

test "a shade that's in the beam fails the bake, which gives a direction in the beam" {
  _ = shaded(spot, 40.0, shade) catch BadRay(found) {
    expect found.fault == :too_near and 40.0 <= degrees_from(-up, found.direction) <= 45.0
    return
  }

  panic("the bake should have failed")
}

test "a shade is outside the beam at any aim" {
  aim = vec3(1.0, -2.0, 0.0)
  bytes = lamps.bake(Settings { ..spot, shape: :spot(Beam { aim, degrees: 30.0 }) }, direction => {
    if degrees_from(aim, direction) > 18.0 { shade } else { floor(direction) }
  })

  lamp = lamps.open(bytes)
  lamp.expect_light(1.0, 0.0, 0.0, 1.0)
  lamp.expect_light(0.0, 0.0, 0.0, 0.0)
}

test "a bulb has no outside" {
  expect shaded(bulb, 50.0, shade) fails BadRay { fault: :too_near, .. }
}

type Unknown {}

test "the caller's own failure is passed on from outside the beam" {
  expect lamps.bake(spot, direction => {
    if degrees_from(-up, direction) > 45.0 { fail Unknown {} }
    none
  }) fails Unknown {}
}
