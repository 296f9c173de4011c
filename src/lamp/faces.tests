import random
import ./settings { Shape }

fn faces_of(shape: Shape, side: Int) -> Faces {
  Faces.of(Settings { position: vec3(0.0, 0.0, 0.0), near: 1.0, side, shape })
}

test "a bulb's rays pass through the middles of the squares on a cube's six faces" {
  faces = faces_of(:bulb, 16)
  var middles = Set<(Int, Int, Int)>()
  for y in 0..faces.map_height() {
    for x in 0..faces.map_width() {
      ray = faces.ray(x, y).scale(16.0)
      expect ray.length() <= 16.0 * faces.longest_ray()
      if ray.max_abs_component() > 16.0 { continue }

      // A middle is at 16 along one axis, and at odd numbers along the others.
      expect [ray.x, ray.y, ray.z].count(part => part.floor_mod(2.0) == 1.0) == 2
      middles.add((try ray.x.to_int(), try ray.y.to_int(), try ray.z.to_int()))
    }
  }

  expect middles.size == 6 * 16 * 16
}

test "a spot's face just holds its beam, whatever the length of its aim" {
  toward = each(vec3(0.0, -1.0, 0.0), vec3(0.0, 0.0, 1.0), vec3(1.0, 2.0, -3.0))
  aim = toward.scale(each(5e-324, 1.0, 5e307))
  degrees = each(1.0, 90.0, 150.0)
  faces = faces_of(:spot(Beam { aim, degrees }), 17)
  expect (faces.ray(12, 12) - unit(toward)).length() < 1e-15
  for (dx, dy) in [(1, 0), (-1, 0), (0, 1), (0, -1)] {
    // The edge is halfway between the face's last ray and the first extra one.
    edge = faces.ray(12 + 8 * dx, 12 + 8 * dy) + faces.ray(12 + 9 * dx, 12 + 9 * dy)
    expect unit(edge).dot(unit(toward)).acos().to_degrees().is_near(degrees / 2.0, 1e-9)
    expect faces.block(edge, toward, 8) is not none
    expect faces.block(edge - unit(toward).scale(1e-9), toward, 8) is none
    expect faces.block(-edge, toward, 8) is none
  }
}

test "a block is centered on its point, even at a seam or a corner" (seed: u32, width: PatchSide) {
  var rng = random.new(seed)
  faces = faces_of(:bulb, rng.between(16, 65_536))
  for _ in 0..100 {
    // Half of these parts are 1 or -1.
    point = vec3(0.0, 0.0, 0.0).map(_ => (4.0 * rng.float() - 2.0).clamp(-1.0, 1.0))
    Block { x, y, .. } = try faces.block(point, point, width)
    center = faces.ray(x, y).mix(faces.ray(x + width - 1, y + width - 1), 0.5)
    on_cube = point.scale(1.0 / point.max_abs_component())
    expect (center - on_cube).max_abs_component() <= 0.500001 * faces.step
  }
}

test "every ray of a block on a beam's very rim is readable" (seed: u32, width: PatchSide) {
  var rng = random.new(seed)
  aim = vec3(rng.normal(), rng.normal(), rng.normal())
  degrees = [1.0, 150.0, 1.0 + 149.0 * rng.float()][rng.below(3)]
  side = [16, 17, 65_535, 65_536, rng.between(16, 65_536)][rng.below(5)]
  (faces, axes) = (faces_of(:spot(Beam { aim, degrees }), side), Axes.along(aim))
  half = (degrees / 2.0).to_radians().tan()
  for turn in 0..360 {
    angle = F64(turn).to_radians()
    point =
      axes.forward + (axes.right.scale(angle.cos()) + axes.down.scale(angle.sin())).scale(half)
    Block { x, y, .. } = try faces.block(point, point, width)
    for row in y..y + width {
      span = faces.readable_span(row)
      expect not span.lacks(x) and not span.lacks(x + width - 1)
    }
  }
}

test "the ray that's found near any place is in the beam" (x: i16, y: i16, side: RayCount) {
  faces = faces_of(:spot(Beam { aim: vec3(0.0, 0.0, 1.0), degrees: 90.0 }), side)
  (column, row) = faces.beam_ray_near(vec2(F64(x), F64(y)).scale(0.01))
  expect not faces.beam_span(row).lacks(column)
}
