// Spots over bare floors, whose planes have to carry on across the rays that aren't cast.

import random
import vectors { vec3 }
import shadowpack/lamps { Passage, Settings }
import ./rooms {
  as_spot, bulb, ceiling_spot, degrees_from, expect_light, floor, one_plane_lamp_size,
  sky_lamp_size, up,
}

test "a spot's bare floor or sky takes one plane" {
  lamp = Settings { ..ceiling_spot, side: each(16, 100, 1024, 2500) }
  expect lamps.bake(lamp, floor).size == one_plane_lamp_size
  expect lamps.bake(lamp, _ => none).size == sky_lamp_size
}

// A test is quickest where one plane carries on past its block.
test "the floor under a slanting spot takes one plane" {
  lamp = as_spot(bulb, vec3(1.0, -1.0, 0.0), 80.0)
  bytes = lamps.bake(lamp, floor)
  expect bytes.size == one_plane_lamp_size
  opened = lamps.open(bytes)
  expect_light(opened, vec3(2.0, -1.0, 0.0), up, 0.0)
  var rng = random.new(1), tested = 0
  while tested < 100_000 {
    point = vec3(23.0 * rng.float(), 0.0, 16.0 * rng.float() - 8.0)
    if degrees_from(vec3(1.0, -1.0, 0.0), point - lamp.position) >= 40.0 { continue }
    expect opened.light(point, up, 4) == 1.0
    tested += 1
  }
}

test "a thin floor takes one plane, though the map's last tiles are two rays wide" {
  (aim, degrees) = each((vec3(0.2, -2.0, 0.3), 120.0), (vec3(0.3, -1.0, 0.3), 100.0))
  lamp = as_spot(Settings { ..bulb, side: 250 }, aim, degrees)
  bytes = lamps.bake(lamp, way => floor(way).map(top => Passage { ..top, leave: top.enter }))
  expect bytes.size == one_plane_lamp_size
}

type ManyRays = Int where 100 <= it <= 1100

test "any flat solid that fills a spot's face takes one plane, at any slant" (
  seed: u32,
  side: ManyRays,
) {
  var rng = random.new(seed)
  aim = try vec3(rng.normal(), rng.normal(), rng.normal()).normalize()
  degrees = 1.0 + 129.0 * rng.float()

  // The solid's horizon is clear of the face's corners, and of the extra rays past those.
  corner = (1.6 * (degrees / 2.0).to_radians().tan()).atan()
  slant = (85.0.to_radians() - corner) * rng.float()
  aside = try aim.cross(vec3(rng.normal(), rng.normal(), rng.normal())).normalize()
  inward = aim.scale(slant.cos()) + aside.scale(slant.sin())
  thickness = [0.0, 0.01, 0.2, 5.0, F64.infinity()][rng.below(5)]
  bytes = lamps.bake(as_spot(Settings { ..bulb, side }, aim, degrees), direction => {
    pace = 1.0 / direction.dot(inward)
    Passage { enter: 2.0 * pace, leave: (2.0 + thickness) * pace }
  })

  expect bytes.size == one_plane_lamp_size
}

// When every ray was cast, this took 1,576 bytes.
test "a floor that runs to the horizon grows only a little" {
  lamp = as_spot(bulb, vec3(1.0, -0.5, 0.3), 100.0)
  expect lamps.bake(lamp, floor).size <= 2000
}
