import random
import ./plane { Coordinate, max_side, unit }

fn fit(samples: [Sample]) -> Plane? {
  var search = Search.new(samples[0]), probes = copy samples
  (found, _) = try search.run(edit probes, trial => tightest_of(samples, trial))
  expect samples.all(sample => found.fits(sample))
  found
}

fn tightest_of(samples: [Sample], trial: Plane) -> Sample {
  samples.min_by(sample => trial.room(sample)) else panic("there are samples")
}

fn between(x: Coordinate, y: Coordinate, low: Int, high: Int) -> Sample {
  Sample { x, y, low, high }
}

test "one sample gets a flat plane through its middle" {
  expect fit([between(5, 9, 100, 200)]) == Plane { base: 150 }
}

test "a slab gets the plane through its middle, though a flat one would fit" {
  slab = [between(0, 0, 0, 1000), between(10, 0, 100, 1100), between(0, 10, 300, 1300)]
  expect fit(slab) == Plane { base: 500, slope_x: 10, slope_y: 30 }
}

test "a saddle has a plane only if it's thick enough" {
  for (thickness, has_plane) in [(40, false), (49, false), (51, true), (500, true)] {
    saddle = [(0, 0, 0), (1, 0, 0), (0, 1, 0), (1, 1, 100)].map(
      ((x, y, low)) => between(x, y, low * unit, (low + thickness) * unit)
    )

    expect (fit(saddle) is not none) == has_plane
  }
}

test "a step that's steeper than the format allows has no plane" {
  expect fit([between(0, 0, 0, 9), between(1, 0, 2 * max_slope, 2 * max_slope + 9)]) is none
}

type Shape = scattered | row | column | diagonal

test "a plane that's hidden in uneven intervals is found" (seed: u32, shape: Shape) {
  var rng = random.new(seed)
  for _ in 0..50 {
    steepness = 1 << rng.below(34)
    corner = rng.below(max_side - 256)
    hidden = Plane { base: 0, slope_x: rng.below(steepness), slope_y: -rng.below(steepness) }
    side = 2 << rng.below(8)
    thickest = 12 + rng.below(32)
    samples = List.filled_by(1 + rng.below(80), _ => {
      (a, b) = (corner + rng.below(side), corner + rng.below(side))
      (x, y) = match shape {
        :scattered => (a, b)
        :row => (a, corner)
        :column => (corner, a)
        :diagonal => (a, a)
      }

      level = hidden.level(x, y)
      below = unit / 4 + rng.below(1 << rng.below(thickest))
      between(x, y, level - below, level + unit / 4 + rng.below(1 << rng.below(thickest)))
    })

    expect fit(samples) is not none
  }
}

test "a search can be resumed with more samples" {
  var samples: List<Sample> = [between(0, 0, 0, 100), between(1, 0, 0, 100), between(0, 1, 0, 100)]
  var search = Search.new(samples[0])
  for (added, has_plane) in [
    (between(9, 0, 300, 400), true),
    (between(0, 9, -400, -300), true),
    (between(9, 9, 900, 999), false),
  ] {
    samples.push(added)
    var probes: List<Sample> = [added]
    found = search.run(edit probes, trial => tightest_of(samples, trial))
    expect (found is not none) == has_plane
  }
}
