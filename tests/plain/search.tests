// The plain search for a plane, which starts again for each new sample.

import random
import vectors { Vec3, vec3 }
import ../../src/plane { Coordinate, Plane, Sample, max_base, max_side, max_slope, unit }

// Fits a plane to more samples than are worth listing, and returns it with its least room. The
// search starts from a few probes, and `tightest` finds the sample that leaves a plane least room.
pub fn fit_many(take probes: List<Sample>, tightest: fn(Plane) -> Sample) -> (Plane, Int)? {
  // This ends, since each pass adds a sample that isn't a probe yet.
  loop {
    trial = try fit(probes)
    sample = tightest(trial)
    if trial.fits(sample) { return (trial, trial.room(sample)) }
    probes.push(sample)
  }
}

// Returns a plane that fits every sample, and keeps as near to the middles of their intervals as it
// can, since such a plane is the likeliest to fit their neighbors too. It can miss a plane that
// only just fits.
pub fn fit(samples: [Sample]) -> Plane? {
  require samples.size > 0

  plane = try propose(samples)
  if samples.all(sample => plane.fits(sample)) { plane } else { none }
}

// The search is a weighted Chebyshev fit, by the exchange method. It looks for the plane p with the
// least `strain` for which each limit has `dot(normal, p) - middle <= strain * radius`. A strain of
// at most 1 means that the plane fits. Four limits, the basis, determine each trial plane, and the
// limit that it breaks worst then replaces one of them. The strain never falls, so the search can
// give up as soon as it passes 1.
data Limit { normal: Vector, middle: F64, radius: F64 }

// A plane as (level at the first sample, slope in x, slope in y), or a limit's factors for those.
type Vector = Vec3<F64>

// Only rounding errors could keep a search going this long. Most take fewer than ten exchanges.
const max_exchanges = 100

fn propose(samples: [Sample]) -> Plane? {
  origin = samples[0]
  var reach = 0
  for sample in samples {
    reach = max(reach, (sample.x - origin.x).abs() + (sample.y - origin.y).abs())
  }

  var limits = samples.map(sample => upper_limit(sample, origin, reach))

  // The limits on the slopes complete a basis even when all the samples are in one line.
  limit_x = Limit { normal: vec3(0.0, 1.0, 0.0), middle: 0.0, radius: F64(max_slope) }
  limit_y = Limit { normal: vec3(0.0, 0.0, 1.0), middle: 0.0, radius: F64(max_slope) }
  limits.extend([limit_x, limit_y])
  var basis = Basis { limits: [limit_x, limit_y, limits[0], limits[0].opposite()], strain: 0.0 }
  var trial = vec3(limits[0].middle, 0.0, 0.0)
  for _ in 0..max_exchanges {
    // Being a little off the center is harmless, so long as the plane fits.
    broken = most_broken(limits, trial, 0.01 + 0.99 * basis.strain) else break
    basis = try basis.exchange(broken)
    if basis.strain > 1.0 { return none }
    trial = basis.solve()
  }

  round_plane(trial, samples)
}

// Measures from the origin, which keeps the floats small, and leaves room to round the slopes of a
// plane whose samples are up to `reach` rays from there.
fn upper_limit(sample: Sample, origin: Sample, reach: Int) -> Limit {
  half = F64(sample.high - sample.low) / 2.0
  Limit {
    normal: vec3(1.0, F64(sample.x - origin.x), F64(sample.y - origin.y)),
    middle: F64(sample.low - origin.low) + half,
    radius: max(half - F64(reach + 2) / 2.0, half / 2.0 + 0.25),
  }
}

fn Limit.excess(self, trial: Vector) -> F64 { @normal.dot(trial) - @middle }

fn Limit.opposite(self) -> Limit {
  Limit { normal: -@normal, middle: -@middle, radius: @radius }
}

// Looks at both ends of each limit's interval.
fn most_broken(limits: [Limit], trial: Vector, strain: F64) -> Limit? {
  var worst = 0, worst_by = 0.0
  for i, limit in limits {
    broken_by = limit.excess(trial).abs() - strain * limit.radius
    if broken_by > worst_by { (worst, worst_by) = (i, broken_by) }
  }

  if worst_by == 0.0 { return none }
  if limits[worst].excess(trial) > 0.0 { limits[worst] } else { limits[worst].opposite() }
}

data Basis { limits: [Limit; 4], strain: F64 }

// Returns the one basis that has the new limit in place of an old one.
fn Basis.exchange(self, entering: Limit) -> Basis? {
  for leaving in 0..4 {
    var limits = @limits
    limits[leaving] = entering
    if forced_strain(limits) is some(strain) { return Basis { limits, strain } }
  }

  none
}

// On a grid, three samples are often in a line, and then many planes have the least strain. Always
// preferring the one that's farthest in this direction keeps the exchanges from cycling.
const tie_breaker: Vector = vec3(0.0, 1.0, 0.6180339887498949)

// Returns the least strain that the limits allow, or none if they aren't a basis.
fn forced_strain(limits: [Limit; 4]) -> F64? {
  weights = balance(limits)
  total = weights[0] + weights[1] + weights[2] + weights[3]
  if total == 0.0 or weights.any(weight => weight * total < 0.0) { return none }

  var middle = 0.0, radius = 0.0
  for i, weight in weights {
    if weight == 0.0 and pull(limits, i, heaviest(weights)).dot(tie_breaker) < 0.0 { return none }
    middle += weight * limits[i].middle
    radius += weight * limits[i].radius
  }

  -middle / radius
}

// Returns weights with which the four normals add up to zero. They're whole numbers below 2^53, so
// their signs are exact.
fn balance(limits: [Limit; 4]) -> [F64; 4] {
  (a, b, c, d) = (limits[0].normal, limits[1].normal, limits[2].normal, limits[3].normal)
  (ab, cd) = (a.cross(b), c.cross(d))
  [b.dot(cd), -a.dot(cd), d.dot(ab), -c.dot(ab)]
}

// Three limits are enough to place a plane. Leaving this one out keeps them farthest from a line.
fn heaviest(weights: [F64; 4]) -> Int {
  var found = 0
  for i in 1..4 {
    if weights[i].abs() > weights[found].abs() { found = i }
  }

  found
}

// Returns the change in a plane that raises it by 1 at one limit, and not at the two others in use.
fn pull(limits: [Limit; 4], raised: Int, unused: Int) -> Vector {
  var first = (raised + 1) % 4
  if first == unused { first = (first + 1) % 4 }
  across = limits[first].normal.cross(limits[6 - raised - unused - first].normal)
  across.scale(1.0 / limits[raised].normal.dot(across))
}

// Returns the plane that's at all four limits.
fn Basis.solve(self) -> Vector {
  unused = heaviest(balance(@limits))
  var trial = vec3(0.0, 0.0, 0.0)
  for i, limit in @limits {
    if i != unused {
      trial += pull(@limits, i, unused).scale(limit.middle + @strain * limit.radius)
    }
  }

  trial
}

// Rounds the slopes, and then centers the plane in the room that the samples leave it.
fn round_plane(trial: Vector, samples: [Sample]) -> Plane? {
  slope_x = try trial.y.round().to_int(-max_slope, max_slope)
  slope_y = try trial.z.round().to_int(-max_slope, max_slope)
  tilt = Plane { base: 0, slope_x, slope_y }
  var low = -max_base, high = max_base
  for sample in samples {
    low = max(low, sample.low - tilt.level(sample.x, sample.y))
    high = min(high, sample.high - tilt.level(sample.x, sample.y))
  }

  if low > high { return none }
  Plane { base: low + (high - low) / 2, slope_x, slope_y }
}

fn between(x: Coordinate, y: Coordinate, low: Int, high: Int) -> Sample {
  Sample { x, y, low, high }
}

test "one sample gets a flat plane through its middle" {
  expect fit([between(5, 9, 100, 200)]) == Plane { base: 150 }
}

test "a slab gets the plane through its middle, though a flat one would fit" {
  slab = [between(0, 0, 0, 1000), between(10, 0, 100, 1100), between(0, 10, 300, 1300)]
  expect fit(slab) == Plane { base: 500, slope_x: 10, slope_y: 30 }
}

test "a saddle has a plane only if it's thick enough" {
  for (thickness, has_plane) in [(40, false), (49, false), (51, true), (500, true)] {
    saddle = [(0, 0, 0), (1, 0, 0), (0, 1, 0), (1, 1, 100)].map(
      ((x, y, low)) => between(x, y, low * unit, (low + thickness) * unit)
    )

    expect (fit(saddle) is not none) == has_plane
  }
}

test "a step that's steeper than the format allows has no plane" {
  expect fit([between(0, 0, 0, 9), between(1, 0, 2 * max_slope, 2 * max_slope + 9)]) is none
}

type Shape = scattered | row | column | diagonal

test "a plane that's hidden in uneven intervals is found" (seed: u32, shape: Shape) {
  var rng = random.new(seed)
  for _ in 0..50 {
    steepness = 1 << rng.below(34)
    corner = rng.below(max_side - 256)
    hidden = Plane { base: 0, slope_x: rng.below(steepness), slope_y: -rng.below(steepness) }
    side = 2 << rng.below(8)
    thickest = 12 + rng.below(32)
    samples = List.filled_by(1 + rng.below(80), _ => {
      (a, b) = (corner + rng.below(side), corner + rng.below(side))
      (x, y) = match shape {
        :scattered => (a, b)
        :row => (a, corner)
        :column => (corner, a)
        :diagonal => (a, a)
      }

      level = hidden.level(x, y)
      below = unit / 4 + rng.below(1 << rng.below(thickest))
      between(x, y, level - below, level + unit / 4 + rng.below(1 << rng.below(thickest)))
    })

    expect fit(samples) is not none
  }
}
