import vectors { vec3 }
import ./shadowpack { Hit }
import ./tests/rooms { baked, bulb, cell, first_passage, table_top }

const small = Settings { ..bulb, side: 16 }
const downward = Beam { aim: vec3(0.0, -1.0, 0.0), degrees: 90.0 }

fn shell(lamp: Settings, enter: F64, leave: F64) -> List<u8> {
  bake(lamp, _ => Passage { enter, leave })
}

test "a bad ray fails the bake, which gives its direction" {
  (bad, fault) = each(
    (Passage { enter: 0.09, leave: 1.0 }, RayFault.too_near),
    (Passage { enter: 2.0, leave: 1.0 }, RayFault.backward),
    (Passage { enter: F64.nan(), leave: 1.0 }, RayFault.not_a_number),
    (Passage { enter: 1.0, leave: F64.nan() }, RayFault.not_a_number),
  )
  expect bake(bulb, _ => bad) fails BadRay { .. }

  _ = bake(small, direction => if direction.z < -0.99 { bad } else { none }) catch BadRay(found) {
    expect found.fault == fault and found.direction.z < -0.99
    expect found.direction.length().is_near(1.0, 1e-15)
    return
  }

  panic("the bake should have failed")
}

test "the caller's own failure is passed on, even if it's a plain map's" {
  expect bake(small, _ => { fail BackwardRay { x: 1, y: 2 } }) fails BackwardRay { x: 1, y: 2 }
}

fn refusal(lamp: Settings) -> BadSetting? {
  lamp.check() catch problem {
    expect bake(lamp, _ => none) fails BadSetting(_)
    return problem
  }

  none
}

fn spot(aim: Vector, degrees: F64) -> Settings {
  Settings { ..small, shape: :spot(Beam { aim, degrees }) }
}

test "a setting that's out of range or not finite is refused" {
  odd = each(F64.nan(), F64.infinity(), -F64.infinity())
  expect refusal(Settings { ..small, position: vec3(0.0, 0.0, odd) }) == :position
  for near in [0.0, -0.1, odd] { expect refusal(Settings { ..small, near }) == :near }
  for side in [-1, 15, 65_537] { expect refusal(Settings { ..small, side }) == :side }
  for aim in [vec3(0.0, -0.0, 0.0), vec3(1.0, odd, 0.0)] { expect refusal(spot(aim, 90.0)) == :aim }
  for degrees in [0.99, 151.0, odd] { expect refusal(spot(downward.aim, degrees)) == :degrees }
  for degrees in [1.0, 150.0] { expect refusal(spot(downward.aim, degrees)) is none }
  for side in [16, 65_536] { expect refusal(Settings { ..small, side }) is none }
}

test "a room of solid walls is small" { expect baked(bulb, cell()).size <= 20_000 }

fn to_f32(number: F64) -> F64 { F64(F32(number)) }

fn thin_cell() -> List<u8> {
  sheets = cell(0.0)
  bake(bulb, direction => {
    Passage { enter, leave } = try first_passage(sheets, bulb.position, direction)
    Passage { enter: to_f32(enter), leave: to_f32(leave) }
  })
}

test "a room of thin sheets is small" { expect thin_cell().size <= 50_000 }

test "a lamp is refused as a plain map, and a plain map as a lamp" {
  expect shadowpack.open(baked(bulb, cell() + [table_top])) fails :not_a_map
  expect open(shadowpack.pack(72, 48, (_, _) => Hit { enter: 1, leave: 2 })) fails :not_a_lamp
}

test "a lamp is refused if it's cut short anywhere, or has a byte added" {
  bytes = baked(bulb, cell() + [table_top])
  expect open(bytes).position == bulb.position
  for size in 0..bytes.size { expect open(bytes[..size]) fails OpenError(_) }
  expect open(bytes[..bytes.size - 1]) fails :wrong_size
  expect open(bytes + [0]) fails :wrong_size
}

test "a lamp is refused if its settings are bad, or aren't its map's" {
  map = shell(small, 1.0, 2.0)[header.size..]
  other =
    each(Settings { ..small, near: 0.0 }, Settings { ..small, side: 17 }, spot(downward.aim, 9.0))
  expect open(header.write(small) + map).near == 0.1
  expect open(header.write(other) + map) fails :damaged
}
