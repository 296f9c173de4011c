import random
import vectors { vec3 }
import ./shadowpack { BackwardRay, Hit }
import ./tests/rooms {
  as_spot, baked, bulb, ceiling_spot, cell, expect_light, first_passage, inside, table_top, up,
}

const small = Settings { ..bulb, side: 16 }

fn shell(lamp: Settings, enter: F64, leave: F64) -> List<u8> {
  bake(lamp, _ => Passage { enter, leave })
}

test "a bad ray fails the bake, which gives its direction" {
  (bad, fault) = each(
    (Passage { enter: 0.09, leave: 1.0 }, RayFault.too_near),
    (Passage { enter: 2.0, leave: 1.0 }, RayFault.backward),
    (Passage { enter: F64.nan(), leave: 1.0 }, RayFault.not_a_number),
    (Passage { enter: 1.0, leave: F64.nan() }, RayFault.not_a_number),
  )
  expect bake(bulb, _ => bad) fails BadRay { .. }

  _ = bake(small, direction => if direction.z < -0.99 { bad } else { none }) catch BadRay(found) {
    expect found.fault == fault and found.direction.z < -0.99
    expect found.direction.length().is_near(1.0, 1e-15)
    return
  }

  panic("the bake should have failed")
}

test "the caller's own failure is passed on, even if it's a plain map's" {
  expect bake(small, _ => { fail BackwardRay { x: 1, y: 2 } }) fails BackwardRay { x: 1, y: 2 }
}

fn refusal(lamp: Settings) -> BadSetting? {
  lamp.check() catch problem {
    expect bake(lamp, _ => none) fails BadSetting(_)
    return problem
  }

  none
}

test "a setting that's out of range or not finite is refused" {
  odd = each(F64.nan(), F64.infinity(), -F64.infinity())
  expect refusal(Settings { ..small, position: vec3(0.0, 0.0, odd) }) == :position
  for near in [0.0, -0.1, odd] { expect refusal(Settings { ..small, near }) == :near }
  for side in [-1, 15, 65_537] { expect refusal(Settings { ..small, side }) == :side }
  for aim in [vec3(0.0, -0.0, 0.0), vec3(1.0, odd, 0.0)] {
    expect refusal(as_spot(small, aim, 90.0)) == :aim
  }

  for degrees in [0.99, 151.0, odd] { expect refusal(as_spot(small, -up, degrees)) == :degrees }
  for degrees in [1.0, 150.0] { expect refusal(as_spot(small, -up, degrees)) is none }
  for side in [16, 65_536] { expect refusal(Settings { ..small, side }) is none }
}

test "a bad setting's failure says what's wanted" {
  (lamp, text) = each(
    (
      Settings { ..ceiling_spot, near: 0.0 },
      "a lamp's near distance has to be finite, and above 0",
    ),
    (Settings { ..ceiling_spot, side: 15 }, "a lamp has to have 16 to 65,536 rays a side"),
    (as_spot(bulb, -up, 151.0), "a spot's beam has to be 1 to 150 degrees across"),
  )

  expect failure_text(() => bake(lamp, _ => none)) == text
}

// Returns none if the call succeeds.
fn failure_text<T, E: Shown>(call: fn() -> T fails E) -> Text? {
  _ = call() catch failure { return "{failure}" }
  none
}

test "a room of solid walls is small" { expect baked(bulb, cell()).size <= 20_000 }

fn to_f32(number: F64) -> F64 { F64(F32(number)) }

fn thin_cell() -> List<u8> {
  sheets = cell(0.0)
  bake(bulb, direction => {
    Passage { enter, leave } = try first_passage(sheets, bulb.position, direction)
    Passage { enter: to_f32(enter), leave: to_f32(leave) }
  })
}

test "a room of thin sheets is small" { expect thin_cell().size <= 50_000 }

test "a lamp is refused as a plain map, and a plain map as a lamp" {
  expect shadowpack.open(baked(bulb, cell() + [table_top])) fails :not_a_map
  expect open(shadowpack.pack(72, 48, (_, _) => Hit { enter: 1, leave: 2 })) fails :not_a_lamp
}

test "a map and a lamp in one file each open from their own slice, and not from the whole" {
  map = shadowpack.pack(10, 20, (_, _) => Hit { enter: 5, leave: 5 })
  file = map + shell(small, F64.infinity(), F64.infinity())
  expect map.size == 140
  expect shadowpack.open(file[..map.size]).depth(9, 19) == 5
  expect open(file[map.size..]).light(vec3(0.0, 0.0, 0.0), up, 4) == 1.0
  expect failure_text(() => shadowpack.open(file).width())
    == "the shadow map is cut short, or has other bytes after it"
  expect failure_text(() => open(file).near) == "the bytes don't begin with a lamp's header"
}

test "a lamp is refused if it's cut short anywhere, or has a byte added" {
  bytes = baked(bulb, cell() + [table_top])
  expect open(bytes).position == bulb.position
  for size in 0..bytes.size { expect open(bytes[..size]) fails OpenError(_) }
  expect open(bytes[..bytes.size - 1]) fails :wrong_size
  expect open(bytes + [0]) fails :wrong_size
}

test "a lamp is refused if its settings are bad, or aren't its map's" {
  map = shell(small, 1.0, 2.0)[header.size..]
  other =
    each(Settings { ..small, near: 0.0 }, Settings { ..small, side: 17 }, as_spot(small, -up, 9.0))
  expect open(header.write(small) + map).near == 0.1
  expect open(header.write(other) + map) fails :damaged
}

// The directions of a cube's faces, seams and corners, and many others.
fn all_round() -> List<Vector> {
  var rng = random.new(1)
  exact = List.filled_by(27, i => vec3(F64(i % 3 - 1), F64(i / 3 % 3 - 1), F64(i / 9 - 1)))
  others = List.filled_by(2000, _ => vec3(rng.normal(), rng.normal(), rng.normal()))
  (exact + others).filter_map(direction => direction.normalize())
}

test "no surface shadows itself" {
  bytes = baked(bulb, cell())
  lamp = open(bytes)
  for point in [vec3(2.0, 0.0, 0.0), vec3(2.0, 0.0, 2.0)] { expect_light(lamp, point, up, 1.0) }

  // The grid starts and ends 0.25 from the room's edges.
  var rng = random.new(1)
  pad = vec3(0.25, 0.25, 0.25)
  for i in 0..41 * 41 * 41 {
    place = vec3(F64(i % 41), F64(i / 41 % 41), F64(i / 41 / 41)).scale(1.0 / 40.0)
    middle = inside.low + pad + (inside.high - inside.low - pad - pad).times(place)
    axis = [vec3(1.0, 0.0, 0.0), up, vec3(0.0, 0.0, 1.0)][rng.below(3)]
    (wall, normal) = if rng.chance(0.5) { (inside.low, axis) } else { (inside.high, -axis) }
    point = middle + (wall - middle).times(axis)
    expect_light(lamp, point, normal, 1.0)
    expect_light(lamp, point.map(to_f32), normal, 1.0)
  }
}

test "no light leaks out of a closed room" {
  bytes = baked(bulb, cell())
  lamp = open(bytes)
  for toward in all_round() {
    expect_light(lamp, bulb.position + toward.scale(10.0), none, 0.0)
  }
}

// Some of a wide test's rays meet the floor before the wall, and so they reach its endless plane.
test "light seeps under a far wall where rays graze the floor, unless there are more of them" {
  (side, share) = each((1024, 0.5), (8192, 0.0))
  ground = rooms.Cuboid { low: vec3(-1000.0, -0.2, -1000.0), high: vec3(1000.0, 0.0, 1000.0) }
  wall = rooms.Cuboid { low: vec3(-1000.0, 0.0, 20.0), high: vec3(1000.0, 30.0, 20.2) }
  bytes = baked(as_spot(Settings { ..bulb, side }, vec3(0.0, 0.0, 1.0), 90.0), [ground, wall])
  (lamp, behind) = (open(bytes), vec3(0.0, 0.0, 20.25))
  expect lamp.light(behind, up, 1) == 0.0
  for width in [2, 4, 8] { expect lamp.light(behind, up, width) == share }
}

test "a table's shadow has a soft edge, wherever the room is" {
  shift = each(vec3(0.0, 0.0, 0.0), vec3(1000.0, 0.0, -2000.0))
  solids = (cell() + [table_top]).map(solid => rooms.Cuboid {
    low: solid.low + shift,
    high: solid.high + shift,
  })

  bytes = baked(Settings { ..bulb, position: bulb.position + shift }, solids)
  lamp = open(bytes)
  for normal in [up, up.scale(50.0), up.scale(5e-324), up.scale(F64.max_value())] {
    expect_light(lamp, shift + vec3(-0.1, 0.0, 0.0), normal, 1.0)
    expect_light(lamp, shift + vec3(0.1, 0.0, 0.0), normal, 0.0)
    for (width, share) in [(2, 0.0), (4, 0.25), (8, 0.375)] {
      expect lamp.light(shift, normal, width) == 0.5
      expect lamp.light(shift + vec3(0.0, 0.0, 2.0), normal, width) == 0.5
      expect lamp.light(shift + vec3(1.0 / 256.0, 0.0, 0.0), normal, width) == share
    }
  }
}

test "a thin sheet is lit, and casts a shadow just behind it" {
  bytes = thin_cell()
  lamp = open(bytes)
  expect_light(lamp, vec3(0.0, 2.0, 4.0003), vec3(0.0, 0.0, -1.0), 1.0)
  expect_light(lamp, vec3(0.0, 2.0, 4.005), vec3(0.0, 0.0, -1.0), 0.0)
}

test "a spot on the ceiling lights only what's in its beam" {
  bytes = baked(ceiling_spot, cell() + [table_top])
  lamp = open(bytes)
  for x in [-1.0, -1.999, -2.0] { expect_light(lamp, vec3(x, 0.0, 0.0), up, 1.0) }
  for x in [1.0, 1.999, -2.1] { expect_light(lamp, vec3(x, 0.0, 0.0), up, 0.0) }
  expect_light(lamp, vec3(-1.5, 0.0, -1.5), up, 0.0)
  expect_light(lamp, vec3(0.0, 3.0, 0.0), -up, 0.0)
}

test "with nothing to hit, only odd points and surfaces are dark" {
  bytes = bake(bulb, _ => none)
  lamp = open(bytes)
  origin = vec3(0.0, 0.0, 0.0)
  for z in [1e30, F64.max_value(), 5e-324] { expect_light(lamp, vec3(0.0, 2.0, z), none, 1.0) }
  expect_light(lamp, origin, up, 1.0)
  for normal in [-up, vec3(1.0, 0.0, 0.0), origin] { expect_light(lamp, origin, normal, 0.0) }
  expect_light(lamp, bulb.position, none, 0.0)
  expect_light(lamp, bulb.position, up, 0.0)
  for odd in [F64.nan(), F64.infinity(), -F64.infinity()] {
    for vector in [vec3(odd, 1.0, 0.0), vec3(0.0, odd, 0.0), vec3(0.0, 1.0, odd)] {
      expect_light(lamp, vector, none, 0.0)
      expect_light(lamp, vector, up, 0.0)
      expect_light(lamp, origin, vector, 0.0)
    }
  }
}

test "a slanting surface that's edge-on is dark, though its dot product is rounded" {
  bytes = bake(small, _ => none)
  lamp = open(bytes)
  normal = try vec3(1.0, 1.0, 1.0).normalize()
  for i in 0..400 {
    (x, y) = (F64(i % 20 - 10), F64(i / 20 - 10))
    expect_light(lamp, bulb.position + vec3(x, y, -x - y), normal, 0.0)
  }
}

test "a far solid counts as nothing, and an endless one is lit" {
  (enter, leave, z, share) = each(
    (900.0, 901.0, 5000.0, 0.0),
    (1100.0, 1101.0, 5000.0, 1.0),
    (2.0, F64.infinity(), 1.9, 1.0),
  )
  bytes = shell(bulb, enter, leave)
  expect_light(open(bytes), vec3(0.0, 2.0, z), none, share)
}

test "a ray that's too far to count still fails the bake if it's backward" {
  text = try failure_text(() => shell(small, 2000.0, 1500.0))
  expect text.ends_with("leaves its solid before it enters it")
}

test "a ray that enters at infinity counts as nothing" {
  bytes = shell(small, F64.infinity(), F64.infinity())
  expect bytes.size == rooms.sky_lamp_size
  expect_light(open(bytes), vec3(0.0, 2.0, 5000.0), vec3(0.0, 0.0, -1.0), 1.0)
}

test "a solid may be at exactly the near distance, toward the cube's corners too" {
  bytes = shell(bulb, 0.1, 0.2)
  lamp = open(bytes)
  for toward in all_round() {
    for (distance, share) in [(1e-9, 1.0), (0.05, 1.0), (0.3, 0.0), (1e300, 0.0)] {
      expect_light(lamp, bulb.position + toward.scale(distance), none, share)
    }
  }
}

test "a world may be of any size" {
  near = each(1e-315, 1e-160, 1e160, 1e300)
  bytes = shell(Settings { position: vec3(0.0, 0.0, 0.0), near, side: 200 }, 3.0 * near, 3.0 * near)
  lamp = open(bytes)
  for toward in all_round() {
    expect_light(lamp, toward.scale(2.9 * near), none, 1.0)
    expect_light(lamp, toward.scale(3.1 * near), -toward, 0.0)
  }
}

test "a point may be farther from its lamp than a float can hold" {
  far = vec3(1e308, 0.0, 0.0)
  lamp = Settings { position: -far, near: 1e308, side: 64 }
  (empty, walled) = (bake(lamp, _ => none), shell(lamp, 1.7e308, 1.7e308))
  expect_light(open(empty), far, none, 1.0)
  expect_light(open(walled), far, none, 0.0)
  expect_light(open(walled), far.scale(0.5), none, 1.0)
}

test "a lamp with any one bit flipped is refused, or else gives shares from 0 to 1" {
  set_time_limit(120s)
  var bytes = baked(bulb, cell() + [table_top])
  directions = all_round()[..60]
  for bit in 0..8 * bytes.size {
    bytes[bit / 8] ^= u8(1) << (bit % 8)
    expect_refused_or_usable(bytes, directions)
    bytes[bit / 8] ^= u8(1) << (bit % 8)
  }
}

fn expect_refused_or_usable(bytes: [u8], directions: [Vector]) {
  lamp = open(bytes) catch _ { return }
  for i, toward in directions {
    expect 0.0 <= lamp.light(bulb.position + toward.scale(3.0), none, 1 + i % 8) <= 1.0
  }
}
