// The lamps, rooms and floor that lamps' tests share. Lengths are in meters, and y is up.

import vectors { vec3 }
import shadowpack/lamps { Beam, Lamp, Passage, Settings, Vector }
import ../src/lamp/header
import ./maps

pub data Cuboid { low: Vector, high: Vector }

pub const inside = Cuboid { low: vec3(-3.0, 0.0, -4.0), high: vec3(3.0, 3.0, 4.0) }
pub const table_top = Cuboid { low: vec3(0.0, 1.0, -2.0), high: vec3(2.0, 1.1, 2.0) }
pub const bulb = Settings { position: vec3(0.0, 2.0, 0.0), near: 0.1, side: 1024 }
pub const up = vec3(0.0, 1.0, 0.0)

// Where the bulb is, and aimed straight down.
pub const ceiling_spot = as_spot(bulb, -up, 90.0)

pub fn as_spot(lamp: Settings, aim: Vector, degrees: F64) -> Settings {
  Settings { ..lamp, shape: :spot(Beam { aim, degrees }) }
}

// The floor, walls and ceiling of a closed room.
pub fn cell(thickness: F64 = 0.2) -> List<Cuboid> {
  pad = vec3(thickness, thickness, thickness)
  (low, high) = (inside.low - pad, inside.high + pad)
  [
    Cuboid { low, high: Vector { ..high, x: inside.low.x } },
    Cuboid { low, high: Vector { ..high, y: inside.low.y } },
    Cuboid { low, high: Vector { ..high, z: inside.low.z } },
    Cuboid { low: Vector { ..low, x: inside.high.x }, high },
    Cuboid { low: Vector { ..low, y: inside.high.y }, high },
    Cuboid { low: Vector { ..low, z: inside.high.z }, high },
  ]
}

pub fn first_passage(solids: [Cuboid], from: Vector, direction: Vector) -> Passage? {
  var first: Passage? = none
  for solid in solids {
    (a, b) = ((solid.low - from).over(direction), (solid.high - from).over(direction))
    (entries, exits) = (a.min(b), a.max(b))
    enter = max(entries.x, max(entries.y, entries.z))
    leave = min(exits.x, min(exits.y, exits.z))
    if 0.0 < enter <= leave and enter < (first?.enter else F64.infinity()) {
      first = Passage { enter, leave }
    }
  }

  first
}

pub fn baked(lamp: Settings, solids: [Cuboid]) -> List<u8> {
  lamps.bake(lamp, direction => first_passage(solids, lamp.position, direction))
}

pub fn degrees_from(aim: Vector, direction: Vector) -> F64 {
  aim.cross(direction).length().atan2(aim.dot(direction)).to_degrees()
}

// What the bulb sees of an endless floor.
pub fn floor(direction: Vector) -> Passage? {
  if direction.y >= 0.0 { return none }
  Passage { enter: -2.0 / direction.y, leave: -2.2 / direction.y }
}

// Every width has to give the same share.
pub fn expect_light(lamp: Lamp, point: Vector, normal: Vector?, share: F64) {
  for width in 1..=8 { expect lamp.light(point, normal, width) == share }
}

// A lamp is a header and a plain map.
pub const sky_lamp_size = header.size + maps.sky_size
pub const one_plane_lamp_size = header.size + maps.one_plane_size
