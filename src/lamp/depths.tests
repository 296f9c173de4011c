import vectors { vec3 }
import ./faces { Faces }
import ./settings { Beam, Settings }

test "a ray's fault is found, however far away it is" {
  (nan, infinity) = (F64.nan(), F64.infinity())
  cases: List<(F64, F64, RayFault?)> = [
    (0.1, 0.1, none),
    (0.1, infinity, none),
    (infinity, infinity, none),
    (0.09, 2.0, :too_near),
    (-infinity, 2.0, :too_near),
    (2.0, 1.0, :backward),
    (infinity, 5000.0, :backward),
    (nan, 1.0, :not_a_number),
    (5000.0, nan, :not_a_number),
  ]
  for (enter, leave, fault) in cases { expect Passage { enter, leave }.fault(0.1) == fault }
}

test "a solid counts up to 10,000 times the near distance, and no farther" {
  near = each(5e-324, 0.1, 0.7, 1e300)
  (far, leave) = (10_000.0 * near, F64.infinity())
  expect Passage { enter: far, leave }.hit(near, 1e9) is not none
  expect Passage { enter: far.nextafter(leave), leave }.hit(near, 1e9) is none
  expect Passage { enter: leave, leave }.hit(F64.max_value(), 1e9) is none
}

test "the farthest sheet in the middle of the widest spot still has depths to choose from" {
  beam = Beam { aim: vec3(0.0, 0.0, 1.0), degrees: 150.0 }
  faces = Faces.of(Settings { position: beam.aim, near: 1.0, side: 16, shape: :spot(beam) })
  sheet = Passage { enter: 10_000.0, leave: 10_000.0 }
  hit = try sheet.hit(1.0, scale_of(faces))
  expect hit.leave - hit.enter >= 30
}

test "a patch is within its allowance of the plane, or else there's none" (
  facing: i32,
  across: i32,
  down: i32,
) {
  block = Block { x: 0, y: 0, facing: F64(facing), across: F64(across), down: F64(down) }
  patch = try patch_on(block, 0.37, 8)
  last = infinite_depth - 0.37 * (block.facing + 7.0 * block.across + 7.0 * block.down)
  expect F64(patch.depth + 7 * patch.slope_x + 7 * patch.slope_y).is_near(last, 7.501)
  for gain in [1e30, F64.infinity(), F64.nan()] {
    expect patch_on(Block { ..block, down: 1.0 }, gain, 8) is none
  }
}
