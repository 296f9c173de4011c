// Times a lamp's test on the demo's own points, against the plain map that the demo used to test by
// hand. It fails if the lamp takes more than twice as long, or gives a different picture.

import random
import shadowpack
import shadowpack/lamps
import ../demo/camera { Camera }
import ../demo/graveyard
import ../demo/solids { Vector, unit }
import ./by_hand

const side = 8192

data Point { place: Vector, normal: Vector }

fn main() -> u8 {
  scene = graveyard.scene()
  view = graveyard.lamp(side, scene)
  map_bytes = shadowpack.pack(side, side, (x, y) => by_hand.cast(view, x, y))
  lamp_bytes = lamps.bake(graveyard.spot(view), direction => view.first_passage(direction))
  (map, lamp) = (shadowpack.open(map_bytes), lamps.open(lamp_bytes))

  // The two have different rays, so they can differ on a shadow's very edge.
  var points = tested_points(graveyard.eye(1600, 900, scene), view)
  differing = points.count(point => {
    before = by_hand.visibility(map, view, point.place, point.normal)
    not lamp.light(point.place, point.normal, 4).is_near(before, 0.5)
  })

  Console.print("{differing} of {points.size.with_commas()} points differ by more than a half")
  var is_good = differing <= points.size / 1000, rng = random.new(1)
  for order in ["in rows", "scattered"] {
    var before = F64.infinity(), after = F64.infinity()
    for _ in 0..15 {
      before = min(before, time(points, point => {
        by_hand.visibility(map, view, point.place, point.normal)
      }))

      after = min(after, time(points, point => lamp.light(point.place, point.normal, 4)))
    }

    Console.print("{order}: {before.to_fixed(1)} ns by hand, {after.to_fixed(1)} ns for the lamp")
    if after > 2.0 * before { is_good = false }
    rng.shuffle(edit points)
  }

  u8(not is_good)
}

// The demo tests the points that face the lamp, in its beam.
fn tested_points(eye: Camera, view: Camera) -> List<Point> {
  var points = List<Point>()
  for y in 0..eye.height {
    for x in 0..eye.width {
      (passage, solid) = eye.first_solid(x, y) else continue
      place = eye.position + eye.direction(x, y).scale(passage.enter)
      (normal, way) = (solid.normal(place), unit(place - view.position))
      if normal.dot(way) < 0.0 and way.dot(view.forward) > 0.81 {
        points.push(Point { place, normal })
      }
    }
  }

  points
}

// Returns the nanoseconds for each point.
inline fn time(points: [Point], light: fn(Point) -> F64) -> F64 {
  start = Clock.monotonic()
  var total = 0.0
  for point in points { total += light(point) }
  if total == 0.0 { panic("some of the graveyard is lit") }
  (Clock.monotonic() - start).float_seconds() * 1e9 / F64(points.size)
}
