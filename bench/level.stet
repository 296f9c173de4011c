// Bakes and plays a game's level of four lamps, times each part, and checks every ray.

import random
import shadowpack { Patch, ShadowMap, Side }
import ../checks/audit
import ./scenery { Scenery }

const lamps = 4
const screen_width = 1920
const screen_height = 1080
const scattered_tests = 5_000_000

// Where a pixel's surface is on the lamp's map, and how it slopes there.
data Pixel { x: i32, y: i32, depth: u32, slope_x: i32, slope_y: i32 }

data Times {
  by_ray: Duration = 0s,
  by_tile: Duration = 0s,
  opening: Duration = 0s,
  frames: Duration = 0s,
  scattered: Duration = 0s,
}

fn main() -> u8 {
  args = Env.args()
  frames = args.get(1)?.to_int() else 15
  side = Side.of(args.first()?.to_int() else 8192) else {
    Log.line("usage: level [SIDE [FRAMES]]")
    return 2
  }

  var times = Times {}, wrong = 0
  for lamp in 0..lamps {
    wrong += play(Scenery.new(lamp, side), lamp, frames, edit times)
  }

  Times { by_ray, by_tile, opening, frames: drawing, scattered } = times
  Console.print("pack {by_ray.ms()} ms, pack_tiles {by_tile.ms()} ms, open {opening.ms()} ms")
  Console.print("frames {drawing.ms()} ms, scattered {scattered.ms()} ms")
  Console.print("in all {(by_ray + by_tile + opening + drawing + scattered).ms()} ms")
  Console.print("wrong answers: {wrong}")
  u8(wrong > 0)
}

// Returns the number of wrong answers.
fn play(scenery: Scenery, lamp: Int, frames: Int, edit times: Times) -> Int {
  (side, rays) = (scenery.side, scenery.rays[..])
  var start = Clock.monotonic()
  bytes = if lamp % 2 == 0 {
    shadowpack.pack(side, side, (x, y) => rays[y * side + x])
  } else {
    shadowpack.pack_tiles(side, side, (area, edit hits) => {
      for row in 0..area.height {
        first = (area.y + row) * side + area.x
        for column in 0..area.width { hits[row * area.width + column] = rays[first + column] }
      }
    })
  }

  edit baking = if lamp % 2 == 0 { times.by_ray } else { times.by_tile }
  baking += Clock.monotonic() - start

  start = Clock.monotonic()
  map = shadowpack.open(bytes)
  times.opening += Clock.monotonic() - start

  var hard = 0, soft = 0
  for frame in 0..frames {
    pixels = view(scenery, frame)
    start = Clock.monotonic()
    counts = draw(map, pixels)
    times.frames += Clock.monotonic() - start
    (hard, soft) = (hard + counts.0, soft + counts.1)
  }

  var rng = random.new(lamp)
  places = List.filled_by(scattered_tests, _ => {
    pixel_at(scenery, rng.below(side), rng.below(side), rng.chance(0.5))
  })

  start = Clock.monotonic()
  hard += scatter(map, places)
  times.scattered += Clock.monotonic() - start

  // Some of a patch's points are inside objects, so the second count depends on the packer.
  hits = rays.count(ray => ray is not none)
  thin = rays.count(ray => ray is some(hit) and hit.leave - hit.enter <= 4000)
  Console.print(
    "lamp {lamp}: {100 - 100 * hits / rays.size}% sky, {100 * thin / rays.size}% thin, "
      + "{bytes.size.with_commas()} bytes, {hard} tests and {soft} points of patches in shadow"
  )

  audit.wrong_answers(map, (x, y) => rays[y * side + x])
}

fn draw(map: ShadowMap, pixels: [Pixel]) -> (Int, Int) {
  var hard = 0, soft = 0
  for pixel in pixels {
    Pixel { x, y, depth, slope_x, slope_y } = pixel
    hard += Int(map.is_shadowed(x, y, depth))
    corner = Int(depth) - slope_x - slope_y
    patch = Patch {
      x: Int(x) - 1,
      y: Int(y) - 1,
      width: 4,
      height: 4,
      depth: corner,
      slope_x,
      slope_y,
    }

    soft += map.shadows(patch).count_ones()
  }

  (hard, soft)
}

fn scatter(map: ShadowMap, places: [Pixel]) -> Int {
  places.count(place => map.is_shadowed(place.x, place.y, place.depth))
}

// The player turns and walks forward, so that pixels go from 4 rays apart to about 1. In the upper
// half of the screen they see what the lamp does, and in the lower half the floor behind that.
fn view(scenery: Scenery, frame: Int) -> List<Pixel> {
  (side, turn) = (F64(scenery.side), 0.05 * F64(frame % 15 - 7))
  step = side / F64(screen_width) * (1.0 - 0.05 * F64(frame % 15))
  (cos, sin) = (step * turn.cos(), step * turn.sin())
  (middle_x, middle_y) = (side * (0.5 + 0.3 * turn), side * (0.3 + 0.1 * F64(frame % 5)))
  List.filled_by(screen_width * screen_height, i => {
    (column, row) = (i % screen_width - screen_width / 2, i / screen_width - screen_height / 2)
    (u, v) = (F64(column) * (0.9 - F64(row) / 5000.0), F64(row))
    x = (middle_x + cos * u - sin * v).to_int_clamped(0, scenery.side - 1)
    y = (middle_y + sin * u + cos * v).to_int_clamped(0, scenery.side - 1)
    pixel_at(scenery, x, y, row > 0)
  })
}

fn pixel_at(scenery: Scenery, x: Int, y: Int, is_floor: Bool) -> Pixel {
  depth = seen(scenery, x, y, is_floor)
  Pixel {
    x: i32(x),
    y: i32(y),
    depth: u32(depth),
    slope_x: slope(seen(scenery, x - 1, y, is_floor), depth, seen(scenery, x + 1, y, is_floor)),
    slope_y: slope(seen(scenery, x, y - 1, is_floor), depth, seen(scenery, x, y + 1, is_floor)),
  }
}

// The gentler of two steps, since the other may be to a different object.
fn slope(before: Int, depth: Int, after: Int) -> i32 {
  step = if (depth - before).abs() < (after - depth).abs() { depth - before } else { after - depth }
  i32.of(step) else 0
}

fn seen(scenery: Scenery, x: Int, y: Int, is_floor: Bool) -> Int {
  is_on_map = 0 <= x < scenery.side and 0 <= y < scenery.side
  if not is_floor and is_on_map and scenery.rays[y * scenery.side + x] is some(hit) {
    return hit.enter
  }

  scenery.floor_depth(x, y)
}
