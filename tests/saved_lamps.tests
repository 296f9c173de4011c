// Lamps that an earlier version saved, among patches of two thin shells. Never write these again: a
// failure here means that a game's saved lamps would change.

import random
import vectors { vec3 }
import shadowpack/lamps { Beam, Passage, Settings, Shape, Vector }
import ../src/lamp/faces { Faces }
import ./rooms { bulb }

const files = embed "saved_lamps/"

// The two spots' faces are turned by different rules.
fn shape_of(name: Str) -> Shape {
  match name {
    "bulb.lmp" => :bulb
    "steep_spot.lmp" => :spot(Beam { aim: vec3(0.1, -1.0, 0.2), degrees: 150.0 })
    "slanting_spot.lmp" => :spot(Beam { aim: vec3(2.0, -2.0, 1.0), degrees: 100.0 })
    else => panic("each saved lamp has a shape")
  }
}

// No turn or mirror of a face leaves this the same.
fn cast(direction: Vector) -> Passage {
  is_near = (direction.dot(vec3(1.0, 2.0, 3.0)) + 0.3).floor_mod(2.0) < 1.0
  distance = if is_near { 4.0 } else { 7.0 }
  Passage { enter: distance, leave: distance }
}

test "a saved lamp still lights what each of its rays met, and nothing behind it" {
  expect files.size == 3
  (name, bytes) = files[each(0..3)]
  shape = shape_of(name)
  (lamp, faces) = (lamps.open(bytes), Faces.of(Settings { ..bulb, side: 16, shape }))
  for y in 0..faces.map_height() {
    for x in 0..faces.map_width() {
      // This leaves out the extra rays, and a spot's that are outside its beam.
      (across, down) = (F64(x % 24) - 11.5, F64(y % 24) - 11.5)
      reach = if shape is :bulb { max(across.abs(), down.abs()) } else { across.hypot(down) }
      if reach > 8.0 { continue }

      direction = try faces.ray(x, y).normalize()
      surface = direction.scale(cast(direction).enter)
      expect lamp.light(bulb.position + surface.scale(1.0001), none, 1) == 1.0
      expect lamp.light(bulb.position + surface.scale(1.001), none, 1) == 0.0
    }
  }
}

// A test near a spot's rim reads rays outside the beam too.
test "a saved lamp gives the light that it always did, in every direction and at every width" {
  (name, expected) =
    each(("bulb.lmp", 272_583.0), ("slanting_spot.lmp", 42_948.0), ("steep_spot.lmp", 61_392.0))
  (_, bytes) = try files.first_where(file => file.0 == name)
  lamp = lamps.open(bytes)
  var rng = random.new(1), lit_rays = 0.0
  for i in 0..20_000 {
    direction = try vec3(rng.normal(), rng.normal(), rng.normal()).normalize()
    width = 1 + i % 8
    share = lamp.light(bulb.position + direction.scale(5.5), none, width)
    lit_rays += (share * F64(width * width)).round()
  }

  expect lit_rays == expected
}
