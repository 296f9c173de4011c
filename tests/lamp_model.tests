// Holds lamps to a slow model, which casts each of a test's rays again, in world units.

import random { Rng }
import vectors { vec3 }
import shadowpack/lamps { BadRay, Beam, Passage, Settings, Vector }
import ../src/lamp/faces { Faces }

// A square at a distance of 1, which reaches `half` each way from its middle.
data Face { forward: Vector, right: Vector, down: Vector, half: F64 }

fn unit(vector: Vector) -> Vector { vector.normalize() else panic("a direction isn't zero") }

fn is_outside(lamp: Settings, direction: Vector) -> Bool {
  lamp.shape is :spot(Beam { aim, degrees })
    and direction.dot(unit(aim)).acos().to_degrees() > degrees / 2.0
}

// Returns none outside a spot's beam.
fn face_toward(lamp: Settings, direction: Vector) -> Face? {
  if is_outside(lamp, direction) { return none }
  if lamp.shape is :spot(Beam { aim, degrees }) {
    // How the face is turned is the package's choice, and it's all that the model takes from it.
    right = unit(Faces.of(lamp).ray(lamp.side, 0) - Faces.of(lamp).ray(0, 0))
    half = (degrees / 2.0).to_radians().tan()
    return Face { forward: unit(aim), right, down: right.cross(unit(aim)), half }
  }

  axes = [vec3(1.0, 0.0, 0.0), vec3(0.0, 1.0, 0.0), vec3(0.0, 0.0, 1.0)]
  at = try axes.find_max_by(axis => axis.dot(direction).abs())
  forward = axes[at].scale(axes[at].dot(direction).sign())
  Face { forward, right: axes[(at + 2) % 3], down: axes[(at + 1) % 3], half: 1.0 }
}

// Returns the middles of the squares that are nearest to a place along a face, or past its ends.
fn nearest_middles(place: F64, half: F64, side: Int, width: Int) -> List<F64> {
  middles = List.filled_by(side + 20, i => half * (2.0 * (F64(i - 10) + 0.5) / F64(side) - 1.0))
  copy middles.sorted_by(middle => (middle - place).abs())[..width]
}

// Returns how many of a test's rays have to reach a surface, and how many may.
fn reaching(
  lamp: Settings,
  offset: Vector,
  normal: Vector,
  width: Int,
  cast: fn(Vector) -> Passage?,
) -> (Int, Int) {
  if normal.dot(offset) >= 0.0 { return (0, 0) }
  Face { forward, right, down, half } = face_toward(lamp, unit(offset)) else return (0, 0)
  on_face = offset.scale(1.0 / offset.dot(forward))
  var least = 0, most = 0
  for u in nearest_middles(on_face.dot(right), half, lamp.side, width) {
    for v in nearest_middles(on_face.dot(down), half, lamp.side, width) {
      ray = unit(forward + right.scale(u) + down.scale(v))
      (passage, meets) = (cast(ray), normal.dot(offset) / normal.dot(ray))
      if passage is some(Passage { enter, leave }) and not (lamp.near <= enter <= leave) {
        most += Int(0.0 < meets < lamp.near)
      } else if passage is some(Passage { enter, leave }) and enter <= 10_000.0 * lamp.near {
        least += Int(0.0 < meets <= 1.0001 * enter)
        most += Int(0.0 < meets < max(leave, 1.001 * enter))
      } else {
        (least, most) = (least + 1, most + 1)
      }
    }
  }

  (least, most)
}

fn any_direction(edit rng: Rng) -> Vector { unit(vec3(rng.normal(), rng.normal(), rng.normal())) }

// Each power of ten in the range is as likely as the others.
fn any_scale(low: F64, high: F64, edit rng: Rng) -> F64 { low * (high / low).pow(rng.float()) }

fn any_lamp(edit rng: Rng) -> Settings {
  near = any_scale(1e-40, 1e40, edit rng)
  degrees = [1.0, 150.0, 1.0 + 149.0 * rng.float()][rng.below(3)]
  beam = Beam { aim: any_direction(edit rng).scale(any_scale(1e-9, 1e9, edit rng)), degrees }
  Settings {
    position: any_direction(edit rng).scale(100.0 * near),
    near,
    side: [16, 17, rng.between(16, 90)][rng.below(3)],
    shape: if rng.chance(0.5) { :bulb } else { :spot(beam) },
  }
}

fn any_spot(edit rng: Rng) -> Settings {
  loop {
    lamp = any_lamp(edit rng)
    if lamp.shape is :spot(_) { return lamp }
  }
}

// Many of these are just to one side of a seam, a corner or a beam's rim.
fn any_way_from(lamp: Settings, edit rng: Rng) -> Vector {
  way = any_direction(edit rng)
  :spot(Beam { aim, degrees }) = lamp.shape
    else return unit(way.map(part => (2.0 * part).clamp(-1.0, 1.0) + 1e-7 * rng.normal()))

  angle = (degrees / 2.0).to_radians() * min(1.5 * rng.float(), 1.0 + 1e-5 * rng.normal())
  unit(aim).scale(angle.cos()) + unit(unit(aim).cross(way)).scale(angle.sin())
}

// Each ray has its own, which the model finds again though its direction is rounded differently.
fn rng_of(direction: Vector) -> Rng {
  mixed = direction.dot(vec3(6283.185, 5436.564, 3236.068)) + 0.123
  random.new(mixed.floor().to_int() else panic("a direction is finite"))
}

fn noise(near: F64, direction: Vector) -> Passage? {
  var rng = rng_of(direction)
  if rng.chance(0.2) { return none }
  enter = near * if rng.chance(0.1) { 1.0 } else { any_scale(1.0, 20_000.0, edit rng) }
  Passage { enter, leave: enter * [1.0, 1.0005, 1.01, 3.0, F64.infinity()][rng.below(5)] }
}

fn expect_model_light(settings: Settings, edit rng: Rng, cast: pure fn(Vector) -> Passage?) {
  bytes = lamps.bake(settings, direction => cast(direction))
  lamp = lamps.open(bytes)
  for _ in 0..100 {
    way = any_way_from(settings, edit rng)
    point = settings.position + way.scale(settings.near * any_scale(1e-4, 1e5, edit rng))
    offset = point - settings.position
    grazing = unit(way.cross(any_direction(edit rng))) - way.scale(any_scale(1e-8, 1.0, edit rng))
    normal: Vector? = match rng.below(3) {
      0 => none
      1 => grazing
      else => any_direction(edit rng).scale(any_scale(1e-40, 1e40, edit rng))
    }

    width = rng.between(1, 8)
    (least, most) = reaching(settings, offset, normal else -offset, width, ray => cast(ray))
    rays = F64(width * width)
    expect F64(least) / rays <= lamp.light(point, normal, width) <= F64(most) / rays
  }
}

test "any point on any surface gets the light that its rays give it" (seed: u32) {
  var rng = random.new(seed)
  settings = any_lamp(edit rng)
  expect_model_light(settings, edit rng, ray => noise(settings.near, ray))
}

fn nonsense(near: F64, direction: Vector) -> Passage {
  var rng = rng_of(direction)
  odd = [F64.nan(), F64.infinity(), F64.max_value(), 0.0, 5e-324, 0.5 * near, near, 3.0 * near]
  signs = [1.0, 1.0, -1.0]
  enter = odd[rng.below(8)] * signs[rng.below(3)]
  Passage { enter, leave: odd[rng.below(8)] * signs[rng.below(3)] }
}

test "a spot gives the light that its rays give, with nonsense right up to its rim" (seed: u32) {
  var rng = random.new(seed)
  settings = any_spot(edit rng)
  expect_model_light(settings, edit rng, ray => {
    if is_outside(settings, ray) { nonsense(settings.near, ray) } else { noise(settings.near, ray) }
  })
}

test "one bad ray fails a spot's bake if it's in the beam, and only then" (seed: u32) {
  var rng = random.new(seed)
  settings = any_spot(edit rng)
  (faces, y) = (Faces.of(settings), rng.below(settings.side + 8))
  for x in 0..faces.map_width() {
    bad = unit(faces.ray(x, y))
    _ = lamps.bake(settings, ray => {
      if (ray - bad).length() < 1e-12 { Passage { enter: 0.0, leave: 0.0 } } else { none }
    }) catch BadRay(found) {
      expect not is_outside(settings, bad) and (found.direction - bad).length() < 1e-12
      continue
    }

    expect is_outside(settings, bad)
  }
}

// Puts a ray's solid where a plane is at the very edge of one of its margins. `height` is the dot
// product of the plane's normal with any of its points.
fn at_a_margin(near: F64, normal: Vector, height: F64, direction: Vector) -> Passage? {
  var rng = rng_of(direction)
  meets = height / normal.dot(direction)
  if meets < 2.0 * near { return Passage { enter: 3.0 * near, leave: F64.infinity() } }
  if meets > 10_000.0 * near { return Passage { enter: near, leave: near } }

  (later, sooner) = (meets * (1.0 + 1e-9), meets * (1.0 - 1e-9))
  match rng.below(3) {
    0 => Passage { enter: later / 1.0001, leave: later / 1.0001 }
    1 => Passage { enter: sooner / 1.001, leave: sooner / 1.001 }
    else => Passage { enter: sooner / 1.5, leave: sooner }
  }
}

test "a plane at the very edge of each ray's margins gets exactly its share" (seed: u32) {
  var rng = random.new(seed)
  settings = any_lamp(edit rng)
  normal = unit(any_direction(edit rng) - any_way_from(settings, edit rng))
  height = -settings.near * any_scale(0.01, 10_000.0, edit rng)
  bytes = lamps.bake(settings, ray => at_a_margin(settings.near, normal, height, ray))
  lamp = lamps.open(bytes)
  for _ in 0..100 {
    way = any_way_from(settings, edit rng)
    if normal.dot(way) >= 0.0 { continue }
    (offset, width) = (way.scale(height / normal.dot(way)), rng.between(1, 8))
    (least, most) = reaching(settings, offset, normal, width, ray => {
      at_a_margin(settings.near, normal, height, ray)
    })

    expect least == most
    expect lamp.light(settings.position + offset, normal, width) == F64(least) / F64(width * width)
  }
}
