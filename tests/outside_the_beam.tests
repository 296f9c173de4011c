// Spots among shades and clutter. Lengths are in meters, and y is up.

import random
import vectors { vec3 }
import shadowpack/lamps { BadRay, Passage, Settings, Vector }
import ./rooms {
  as_spot, bulb, ceiling_spot, degrees_from, expect_light, first_passage, floor,
  one_plane_lamp_size, sky_lamp_size, table_top, up,
}

const shade = Passage { enter: 0.05, leave: 0.06 }

// The table and the floor, with something else past some angle from straight down.
fn shaded(lamp: Settings, degrees: F64, outer: Passage) -> List<u8> {
  lamps.bake(lamp, direction => {
    if degrees_from(-up, direction) > degrees { return outer }
    first_passage([table_top], lamp.position, direction) else floor(direction)
  })
}

const bad_passages = [
  shade,
  Passage { enter: 2.0, leave: 1.0 },
  Passage { enter: -1.0, leave: 1.0 },
  Passage { enter: F64.nan(), leave: F64.nan() },
]

test "a shade that's clear of the beam, or nonsense there, leaves the light as it is" {
  bytes = shaded(ceiling_spot, 50.0, bad_passages[each(0..4)])
  expect bytes.size <= 5000
  lamp = lamps.open(bytes)
  expect_light(lamp, vec3(-1.0, 0.0, 0.0), up, 1.0)
  expect_light(lamp, vec3(1.0, 0.0, 0.0), up, 0.0)
  for width in [2, 4, 8] { expect lamp.light(vec3(0.0, 0.0, 0.0), up, width) == 0.5 }
  expect_light(lamp, vec3(-1.8, 0.0, -1.8), up, 0.0)

  // All round the rim.
  for i in 1..1000 {
    angle = (0.18 * F64(i)).to_radians()
    (x, z) = (2.0 * angle.sin(), 2.0 * angle.cos())
    if x < 0.02 { continue }
    expect_light(lamp, vec3(-x, 0.0, z), up, 1.0)
    expect_light(lamp, vec3(x, 0.0, z), up, 0.0)
  }
}

test "a shade that touches the rim dims it, and lets no light through the table" {
  bytes = shaded(ceiling_spot, 45.0, bad_passages[each(0..4)])
  lamp = lamps.open(bytes)
  expect lamp.light(vec3(-2.0, 0.0, 0.0), up, 8) == 0.5
  expect_light(lamp, vec3(-1.98, 0.0, 0.0), up, 1.0)
  expect_light(lamp, vec3(2.0, 0.0, 0.0), up, 0.0)
}

test "a shade that's a degree clear of the beam dims the rim of a small spot" {
  (side, share) = each((128, 0.75), (1024, 1.0))
  bytes = lamps.bake(Settings { ..ceiling_spot, side }, direction => {
    if degrees_from(-up, direction) > 46.0 { shade } else { floor(direction) }
  })

  expect lamps.open(bytes).light(vec3(-1.999, 0.0, 0.0), up, 8) == share
}

test "a shade that's in the beam fails the bake, which gives a direction in the beam" {
  _ = shaded(ceiling_spot, 40.0, shade) catch BadRay(found) {
    expect found.fault == :too_near and 40.0 <= degrees_from(-up, found.direction) <= 45.0
    return
  }

  panic("the bake should have failed")
}

test "a shade is outside the beam at any aim" {
  aim = vec3(1.0, -2.0, 0.0)
  bytes = lamps.bake(as_spot(bulb, aim, 30.0), direction => {
    if degrees_from(aim, direction) > 18.0 { shade } else { floor(direction) }
  })

  lamp = lamps.open(bytes)
  expect_light(lamp, vec3(1.0, 0.0, 0.0), up, 1.0)
  expect_light(lamp, vec3(0.0, 0.0, 0.0), up, 0.0)
}

test "a bulb has no outside" {
  expect shaded(bulb, 50.0, shade) fails BadRay { fault: :too_near, .. }
}

type Unknown {}

fn known_up_to(degrees: F64) -> List<u8> {
  lamps.bake(ceiling_spot, direction => {
    if degrees_from(-up, direction) > degrees { fail Unknown {} }
    none
  })
}

test "the caller's own failure is passed on from outside the beam" {
  expect known_up_to(45.0) fails Unknown {}
}

test "the caller isn't asked about a ray that's six or more outside the beam" {
  // The rim is half of a side from the aim. At 45 degrees, that's also the distance to the face.
  rays_to_rim = F64(ceiling_spot.side / 2)
  degrees = ((rays_to_rim + 6.0) / rays_to_rim).atan().to_degrees()
  expect known_up_to(degrees) == lamps.bake(ceiling_spot, _ => none)
}

// Each ray that's more than 47 degrees from the aim meets a leaf of its own.
fn in_ivy(lamp: Settings, cast: pure fn(Vector) -> Passage?) -> List<u8> {
  lamps.bake(lamp, direction => {
    if degrees_from(-up, direction) <= 47.0 { return cast(direction) }
    var rng = random.new(Int.wrap(direction.x.bits() ^ (direction.z.bits() *% 31)))
    distance = 0.5 + rng.float()
    Passage { enter: distance, leave: distance }
  })
}

test "ivy round a beam takes no bytes" {
  settings = Settings { ..ceiling_spot, side: each(1024, 4096) }
  bytes = in_ivy(settings, floor)
  expect bytes.size == one_plane_lamp_size and bytes == lamps.bake(settings, floor)
  lamp = lamps.open(bytes)
  expect_light(lamp, vec3(0.0, 0.0, 0.0), up, 1.0)
  expect_light(lamp, vec3(1.0, 0.0, 1.0), up, 1.0)
}

test "the open sky takes no planes of its own, with ivy or without" {
  bytes = if each(true, false) {
    in_ivy(ceiling_spot, _ => none)
  } else {
    lamps.bake(ceiling_spot, _ => none)
  }

  expect bytes.size == sky_lamp_size
  expect_light(lamps.open(bytes), vec3(0.0, -500.0, 0.0), up, 1.0)
}

test "only the lamp's own rays can fail its bake" {
  // Those cross the floor at odd multiples of 2 / 1,024.
  bytes = lamps.bake(ceiling_spot, direction => {
    steps = (1024.0 * direction.x / direction.y).round()
    if steps.floor_mod(2.0) == 1.0 { floor(direction) } else { shade }
  })

  expect_light(lamps.open(bytes), vec3(1.0, 0.0, 1.0), up, 1.0)
}

test "no distances outside the beam can crash a bake" (enter: F64, leave: F64, exponent: i16) {
  // The widest spot with the fewest rays has the least room for its depths.
  near = 1.0.ldexp(Int(exponent).clamp(-1074, 1023))
  lamp = as_spot(Settings { ..bulb, near, side: 16 }, -up, 150.0)
  far = 10_000.0 * near
  for (from, to) in [(enter, leave), (near * enter, near * leave), (near, leave), (far, far)] {
    bytes = lamps.bake(lamp, direction => {
      if degrees_from(-up, direction) > 75.0 { Passage { enter: from, leave: to } } else { none }
    })

    expect_light(lamps.open(bytes), vec3(0.0, 0.0, 0.0), up, 1.0)
  }
}
