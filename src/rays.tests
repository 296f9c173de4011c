import random
import ../tests/scenes { random_scene }
import ./grid { has_bit }

type TileSide = Int where 1 <= it <= 40

test "the vector loops agree with testing each ray" (
  seed: u32,
  width: TileSide,
  height: TileSide,
  any_rays: u64,
) {
  scene = random_scene(seed, width, height)
  var rays = Rays.new(), rng = random.new(seed)
  rays.load(Area { x: 512, y: 256, width, height }, (x, y) => scene.cast(x, y))
  cell = Square { x: 512 + (rng.below(width) & ~7), y: 256 + (rng.below(height) & ~7), side: 8 }
  on_map = rays.on_map(cell.x, cell.y)
  misses = set_where((row, k) => scene.cast(cell.x - 512 + k, cell.y - 256 + row) is none)
  expect rays.misses_in(cell) & on_map == misses & on_map

  set = (any_rays | rng.next()) & on_map & ~misses
  if set == 0 { return }
  samples =
    List.filled_by(64, i => i).filter(i => has_bit(set, i)).map(i => rays.sample_in(cell, i))
  steepness = 1 << rng.below(39)
  tilt = Plane {
    base: 0,
    slope_x: rng.between(-steepness, steepness),
    slope_y: rng.below(steepness),
  }

  plane = Plane {
    ..tilt,
    base: samples[0].low + rng.between(-1, 1) - tilt.level(samples[0].x, samples[0].y),
  }

  fitted = set_where((row, k) => plane.fits(rays.sample(cell.x + k, cell.y + row)))
  expect rays.fitted_by(plane, cell) & set == fitted & set
  expect plane.room(rays.tightest(plane, cell, set)) == samples.map(s => plane.room(s)).min()
  (least, most) = rays.lift_range(plane, cell, set)
  expect least == samples.map(s => s.low - plane.level(s.x, s.y)).max()
  expect most == samples.map(s => s.high - plane.level(s.x, s.y)).min()
}

test "the tightest ray of a square is found wherever it is on the map" {
  (x, y) = each((0, 0), (7, 8), (20, 3), (3, 18), (20, 18))
  var rays = Rays.new()
  rays.load(Area { x: 0, y: 0, width: 21, height: 19 }, (column, row) => {
    Hit { enter: if column == x and row == y { 7 } else { 0 }, leave: 30 }
  })

  plane = Plane { base: each(6, 8) * unit }
  expect rays.tightest(plane, Square { x: 0, y: 0, side: 32 }, all_rays) == rays.sample(x, y)
}
