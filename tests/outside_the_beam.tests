// Spots among shades and clutter. Lengths are in meters, and y is up.

import random
import vectors { vec3 }
import shadowpack/lamps { BadRay, Beam, Lamp, Passage, Settings, Vector }
import ./rooms { bulb, first_passage, table_top }

const up = vec3(0.0, 1.0, 0.0)
const spot = Settings { ..bulb, shape: :spot(Beam { aim: -up, degrees: 90.0 }) }
const shade = Passage { enter: 0.05, leave: 0.06 }

fn degrees_from(aim: Vector, direction: Vector) -> F64 {
  aim.cross(direction).length().atan2(aim.dot(direction)).to_degrees()
}

fn floor(direction: Vector) -> Passage? {
  if direction.y >= 0.0 { return none }
  Passage { enter: -2.0 / direction.y, leave: -2.2 / direction.y }
}

// The table and the floor, with something else past some angle from straight down.
fn shaded(lamp: Settings, degrees: F64, outer: Passage) -> List<u8> {
  lamps.bake(lamp, direction => {
    if degrees_from(-up, direction) > degrees { return outer }
    first_passage([table_top], lamp.position, direction) else floor(direction)
  })
}

fn Lamp.expect_light(self, x: F64, y: F64, z: F64, share: F64) {
  for width in 1..=8 { expect @light(vec3(x, y, z), up, width) == share }
}

const bad_passages = [
  shade,
  Passage { enter: 2.0, leave: 1.0 },
  Passage { enter: -1.0, leave: 1.0 },
  Passage { enter: F64.nan(), leave: F64.nan() },
]

test "a shade that's clear of the beam, or nonsense there, leaves the light as it is" {
  bytes = shaded(spot, 50.0, bad_passages[each(0..4)])
  expect bytes.size <= 5000
  lamp = lamps.open(bytes)
  lamp.expect_light(-1.0, 0.0, 0.0, 1.0)
  lamp.expect_light(1.0, 0.0, 0.0, 0.0)
  for width in [2, 4, 8] { expect lamp.light(vec3(0.0, 0.0, 0.0), up, width) == 0.5 }
  lamp.expect_light(-1.8, 0.0, -1.8, 0.0)

  // All round the rim.
  for i in 1..1000 {
    angle = (0.18 * F64(i)).to_radians()
    (x, z) = (2.0 * angle.sin(), 2.0 * angle.cos())
    if x < 0.02 { continue }
    lamp.expect_light(-x, 0.0, z, 1.0)
    lamp.expect_light(x, 0.0, z, 0.0)
  }
}

test "a shade that touches the rim dims it, and lets no light through the table" {
  bytes = shaded(spot, 45.0, bad_passages[each(0..4)])
  lamp = lamps.open(bytes)
  expect lamp.light(vec3(-2.0, 0.0, 0.0), up, 8) == 0.5
  lamp.expect_light(-1.98, 0.0, 0.0, 1.0)
  lamp.expect_light(2.0, 0.0, 0.0, 0.0)
}

test "a shade that's a degree clear of the beam dims the rim of a small spot" {
  (side, share) = each((128, 0.75), (1024, 1.0))
  bytes = lamps.bake(Settings { ..spot, side }, direction => {
    if degrees_from(-up, direction) > 46.0 { shade } else { floor(direction) }
  })

  expect lamps.open(bytes).light(vec3(-1.999, 0.0, 0.0), up, 8) == share
}

test "a shade that's in the beam fails the bake, which gives a direction in the beam" {
  _ = shaded(spot, 40.0, shade) catch BadRay(found) {
    expect found.fault == :too_near and 40.0 <= degrees_from(-up, found.direction) <= 45.0
    return
  }

  panic("the bake should have failed")
}

test "a shade is outside the beam at any aim" {
  aim = vec3(1.0, -2.0, 0.0)
  bytes = lamps.bake(Settings { ..spot, shape: :spot(Beam { aim, degrees: 30.0 }) }, direction => {
    if degrees_from(aim, direction) > 18.0 { shade } else { floor(direction) }
  })

  lamp = lamps.open(bytes)
  lamp.expect_light(1.0, 0.0, 0.0, 1.0)
  lamp.expect_light(0.0, 0.0, 0.0, 0.0)
}

test "a bulb has no outside" {
  expect shaded(bulb, 50.0, shade) fails BadRay { fault: :too_near, .. }
}

type Unknown {}

fn known_up_to(degrees: F64) -> List<u8> {
  lamps.bake(spot, direction => {
    if degrees_from(-up, direction) > degrees { fail Unknown {} }
    none
  })
}

test "the caller's own failure is passed on from outside the beam" {
  expect known_up_to(45.0) fails Unknown {}
}

test "the caller isn't asked about a ray that's six or more outside the beam" {
  expect known_up_to((518.0 / 512.0).atan().to_degrees()) == lamps.bake(spot, _ => none)
}

// Each ray that's more than 47 degrees from the aim meets a leaf of its own.
fn in_ivy(lamp: Settings, cast: pure fn(Vector) -> Passage?) -> List<u8> {
  lamps.bake(lamp, direction => {
    if degrees_from(-up, direction) <= 47.0 { return cast(direction) }
    var rng = random.new(Int.wrap(direction.x.bits() ^ (direction.z.bits() *% 31)))
    distance = 0.5 + rng.float()
    Passage { enter: distance, leave: distance }
  })
}

test "ivy round a beam takes no bytes" {
  (side, limit) = each((1024, 5000), (4096, 10_000))
  settings = Settings { ..spot, side }
  bytes = in_ivy(settings, floor)
  expect bytes.size <= limit and bytes == lamps.bake(settings, floor)
  lamp = lamps.open(bytes)
  lamp.expect_light(0.0, 0.0, 0.0, 1.0)
  lamp.expect_light(1.0, 0.0, 1.0, 1.0)
}

test "the open sky is small, with ivy or without" {
  bytes = if each(true, false) { in_ivy(spot, _ => none) } else { lamps.bake(spot, _ => none) }
  expect bytes.size <= 20_000
  lamps.open(bytes).expect_light(0.0, -500.0, 0.0, 1.0)
}

test "a bare floor or sky takes one plane, as it did when every ray was cast" {
  lamp = Settings { ..spot, side: each(16, 100, 1024, 2500) }
  expect lamps.bake(lamp, floor).size == 212
  expect lamps.bake(lamp, _ => none).size == 194
}

// A test is quickest where one plane carries on past its block.
test "so does the floor under a slanting spot" {
  lamp = Settings { ..spot, shape: :spot(Beam { aim: vec3(1.0, -1.0, 0.0), degrees: 80.0 }) }
  bytes = lamps.bake(lamp, floor)
  expect bytes.size == 212
  opened = lamps.open(bytes)
  opened.expect_light(2.0, -1.0, 0.0, 0.0)
  var rng = random.new(1), tested = 0
  while tested < 100_000 {
    point = vec3(23.0 * rng.float(), 0.0, 16.0 * rng.float() - 8.0)
    if degrees_from(vec3(1.0, -1.0, 0.0), point - lamp.position) >= 40.0 { continue }
    expect opened.light(point, up, 4) == 1.0
    tested += 1
  }
}

test "so does a thin floor, where the map's last tiles are two rays wide" {
  (aim, degrees) = each((vec3(0.2, -2.0, 0.3), 120.0), (vec3(0.3, -1.0, 0.3), 100.0))
  lamp = Settings { ..spot, side: 250, shape: :spot(Beam { aim, degrees }) }
  bytes = lamps.bake(lamp, way => floor(way).map(top => Passage { ..top, leave: top.enter }))
  expect bytes.size == 212
}

type ManyRays = Int where 100 <= it <= 1100

test "so does any flat solid that fills a spot's face, at any slant" (seed: u32, side: ManyRays) {
  var rng = random.new(seed)
  aim = try vec3(rng.normal(), rng.normal(), rng.normal()).normalize()
  degrees = 1.0 + 129.0 * rng.float()

  // The solid's horizon is clear of the face's corners, and of the extra rays past those.
  corner = (1.6 * (degrees / 2.0).to_radians().tan()).atan()
  slant = (85.0.to_radians() - corner) * rng.float()
  aside = try aim.cross(vec3(rng.normal(), rng.normal(), rng.normal())).normalize()
  inward = aim.scale(slant.cos()) + aside.scale(slant.sin())
  thickness = [0.0, 0.01, 0.2, 5.0, F64.infinity()][rng.below(5)]
  bytes = lamps.bake(Settings { ..spot, side, shape: :spot(Beam { aim, degrees }) }, direction => {
    pace = 1.0 / direction.dot(inward)
    Passage { enter: 2.0 * pace, leave: (2.0 + thickness) * pace }
  })

  expect bytes.size == 212
}

// When every ray was cast, this took 1,576 bytes.
test "a floor that runs to the horizon grows only a little" {
  lamp = Settings { ..spot, shape: :spot(Beam { aim: vec3(1.0, -0.5, 0.3), degrees: 100.0 }) }
  expect lamps.bake(lamp, floor).size <= 2000
}

test "only the lamp's own rays can fail its bake" {
  // Those cross the floor at odd multiples of 2 / 1,024.
  bytes = lamps.bake(spot, direction => {
    steps = (1024.0 * direction.x / direction.y).round()
    if steps.floor_mod(2.0) == 1.0 { floor(direction) } else { shade }
  })

  lamps.open(bytes).expect_light(1.0, 0.0, 1.0, 1.0)
}

test "no distances outside the beam can crash a bake" (enter: F64, leave: F64, exponent: i16) {
  // The widest spot with the fewest rays has the least room for its depths.
  near = 1.0.ldexp(Int(exponent).clamp(-1074, 1023))
  lamp = Settings { ..spot, near, side: 16, shape: :spot(Beam { aim: -up, degrees: 150.0 }) }
  far = 10_000.0 * near
  for (from, to) in [(enter, leave), (near * enter, near * leave), (near, leave), (far, far)] {
    bytes = lamps.bake(lamp, direction => {
      if degrees_from(-up, direction) > 75.0 { Passage { enter: from, leave: to } } else { none }
    })

    lamps.open(bytes).expect_light(0.0, 0.0, 0.0, 1.0)
  }
}
