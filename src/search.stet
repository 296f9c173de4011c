// The search for a plane that passes through a set of intervals. Floats only propose planes.
// Whether one fits is decided in integers, by the arithmetic that a lookup uses.
//
// It's a weighted Chebyshev fit, by the exchange method. It looks for the plane p with the least
// `strain` for which each limit has `dot(normal, p) - middle <= strain * radius`. A strain of at
// most 1 means that the plane fits. Four limits determine each trial plane, and one that it breaks
// then replaces one of them. The strain never falls, so the search gives up as soon as it passes 1,
// and it can be resumed when there are more samples to fit.

import vectors { Vec3, vec3 }
import ./plane { Base, Plane, Sample, max_slope }

data Limit { normal: Vector, middle: F64, radius: F64 }

// A plane as (level at the first sample, slope in x, slope in y), or a limit's factors for those.
type Vector = Vec3<F64>

pub type Search {
  origin: Sample,  // Measuring from here keeps the floats small.

  // The first three are never in a line, so they're enough to place a plane.
  limits: [Limit; 4],

  // For each of those, a change in a plane that raises it there, and not at the other two.
  pulls: [Vector; 3],

  // With these, the four normals add up to zero. They're whole numbers, so their signs are exact.
  weights: [F64; 4],
  strain: F64,
  trial: Vector,
}

// Only rounding errors could keep a search going this long. Most take fewer than ten exchanges. But
// very uneven rays push a plane to the backs of the thinnest, and then each of a tile's 32 rows of
// cells can take several.
const max_exchanges = 1000

// Until there are samples to decide them, these hold the slopes at zero.
const limit_x = Limit { normal: vec3(0.0, 1.0, 0.0), middle: 0.0, radius: 0.0 }
const limit_y = Limit { normal: vec3(0.0, 0.0, 1.0), middle: 0.0, radius: 0.0 }

pub fn Search.new(origin: Sample) -> Search {
  first = upper_limit(origin, origin)
  Search {
    origin,
    limits: [limit_x, limit_y, first, first.opposite()],
    pulls: [limit_x.normal, limit_y.normal, first.normal],
    weights: [0.0, 0.0, 1.0, 1.0],
    strain: 0.0,
    trial: vec3(first.middle, 0.0, 0.0),
  }
}

// Returns a plane that fits a set of samples, with its least room. `tightest` returns a sample that
// a plane doesn't fit, or else the one that leaves it least room. The plane keeps near to the
// middles of the probes, which are a few of the samples, since it's then the likeliest to fit their
// neighbors too. The search can miss a plane that only just fits.
pub inline fn Search.run(
  edit self,
  edit probes: List<Sample>,
  tightest: fn(Plane) -> Sample,
) -> (Plane, Int)? {
  claim if result is some((found, room)) {
    found.fits(tightest(found)) and room == found.room_at(tightest(found))
  }

  for _ in 0..max_exchanges {
    broken = @most_broken(probes) else {
      trial = try @plane()
      sample = tightest(trial)
      if trial.fits(sample) { return (trial, trial.room(sample)) }
      added = try @narrowed(sample)
      probes.push(added)
      upper_limit(added, @origin)
    }

    if not @exchange(broken) { return none }
  }

  none
}

// Returns a plane that fits some samples, and keeps near to their middles.
pub fn centered(samples: [Sample]) -> Plane? {
  claim if result is some(found) {
    every sample in samples { found.fits(sample) }
  }

  var search = Search.new(samples[0]), probes = copy samples
  (found, _) = try search.run(edit probes, trial => {
    samples.min_by(sample => trial.room(sample)) else panic("there are samples")
  })

  found
}

inline fn upper_limit(sample: Sample, origin: Sample) -> Limit {
  half = F64(sample.high - sample.low) / 2.0
  Limit {
    normal: vec3(1.0, F64(sample.x - origin.x), F64(sample.y - origin.y)),
    middle: F64(sample.low - origin.low) + half,
    radius: half + 0.25,
  }
}

fn Limit.excess(self, trial: Vector) -> F64 { @normal.dot(trial) - @middle }

fn Limit.opposite(self) -> Limit {
  Limit { normal: -@normal, middle: -@middle, radius: @radius }
}

// Without this allowance, a limit that the trial plane is exactly at could seem broken.
const float_error = 0.125

fn Search.most_broken(self, probes: [Sample]) -> Limit? {
  if @trial.y.abs() > F64(max_slope) { return Limit { ..limit_x, radius: F64(max_slope - 1) } }
  if @trial.z.abs() > F64(max_slope) { return Limit { ..limit_y, radius: F64(max_slope - 1) } }

  // Being a little off the center is harmless, so long as the plane fits.
  allowed = 0.01 + 0.99 * @strain
  var worst = 0, worst_by = float_error
  for i, probe in probes {
    limit = upper_limit(probe, @origin)
    broken_by = limit.excess(@trial).abs() - allowed * limit.radius
    worst = if broken_by > worst_by { i } else { worst }
    worst_by = if broken_by > worst_by { broken_by } else { worst_by }
  }

  if worst_by == float_error { return none }

  // Where three limits are nearly in a line, the errors can pass that allowance.
  limit = upper_limit(probes[worst], @origin)
  broken = if limit.excess(@trial) > 0.0 { limit } else { limit.opposite() }
  if @limits.has(broken) { none } else { broken }
}

// If it was only rounding that made the plane miss a sample, this leaves room there for that.
fn Search.narrowed(self, sample: Sample) -> Sample? {
  limit = upper_limit(sample, @origin)
  miss = limit.excess(@trial).abs() - limit.radius

  // Beside a very thick sample, the floats' errors can take a plane past one of its own limits.
  is_limit = @limits.any(other => other.normal.scale(other.normal.x) == limit.normal)
  if miss > float_error and not is_limit { return sample }
  var reach = 0.0
  for other in @limits {
    apart = limit.normal.scale(other.normal.x) - other.normal
    reach = max(reach, apart.y.abs() + apart.z.abs())
  }

  error = reach / 2.0 + 2.0 + 2.0 * max(miss - float_error, 0.0)
  room = try error.to_int(0, (sample.high - sample.low) / 2)
  Sample { ..sample, low: sample.low + room, high: sample.high - room }
}

// On a grid, three samples are often in a line, and then many planes have the least strain. Always
// preferring the one that's farthest in this direction keeps the exchanges from cycling.
const tie_breaker: Vector = vec3(0.0, 1.0, 0.6180339887498949)

// Puts the broken end of an interval in place of a limit. Returns false if there's no plane.
fn Search.exchange(edit self, upper: Limit) -> Bool {
  for i in 0..2 {
    if @limits[i].radius == 0.0 and @pulls[i].dot(upper.normal) != 0.0 {
      @decide_slope(i, upper)
      return true
    }
  }

  entering = if upper.excess(@trial) > 0.0 { upper } else { upper.opposite() }

  // As the new limit takes weight from the others, the first to have none left goes.
  var leaving = 3, loss = 0.0, weight = @weights[3], tie = 0.0
  for i in 0..3 {
    (its_loss, its_weight) = (@pulls[i].dot(entering.normal), @weights[i])
    its_tie = @pulls[i].dot(tie_breaker)
    var lead = its_loss * weight - loss * its_weight
    if lead == 0.0 {
      lead = if weight == 0.0 {
        its_loss * tie - loss * its_tie
      } else {
        its_weight * tie - weight * its_tie
      }

      if its_loss <= 0.0 and its_weight == 0.0 { continue }
    }

    if lead > 0.0 {
      (leaving, loss, weight, tie) = (i, its_loss, its_weight, its_tie)
    }
  }

  if weight == 0.0 {
    @limits[leaving] = entering
  } else {
    @limits[leaving] = @limits[3]
    @limits[3] = entering
  }

  @solve()
  @strain <= 1.0
}

// The new limit takes no weight. Either end of such a limit will do, so each gets the end that the
// tie breaker pushes against.
fn Search.decide_slope(edit self, slope: Int, entering: Limit) {
  @limits[slope] = entering
  @solve()
  for i in 0..3 {
    if @weights[i] == 0.0 and @limits[i].radius > 0.0 and @pulls[i].dot(tie_breaker) < 0.0 {
      @limits[i] = @limits[i].opposite()
      @pulls[i] = -@pulls[i]
      if @strain > 0.0 { @solve() }
    }
  }
}

// Finds the plane that's at all four limits.
fn Search.solve(edit self) {
  [a, b, c, d] = @limits
  across = b.normal.cross(c.normal)
  volume = a.normal.dot(across)
  sign = 1.0.copysign(volume)
  @pulls = [
    across.scale(sign),
    c.normal.cross(a.normal).scale(sign),
    a.normal.cross(b.normal).scale(sign),
  ]
  (wa, wb, wc, wd) =
    (-@pulls[0].dot(d.normal), -@pulls[1].dot(d.normal), -@pulls[2].dot(d.normal), volume.abs())
  @weights = [wa, wb, wc, wd]
  middle = wa * a.middle + wb * b.middle + wc * c.middle + wd * d.middle
  @strain = -middle / (wa * a.radius + wb * b.radius + wc * c.radius + wd * d.radius)
  @trial = (
    @pulls[0].scale(a.middle + @strain * a.radius)
      + @pulls[1].scale(b.middle + @strain * b.radius)
      + @pulls[2].scale(c.middle + @strain * c.radius)
  ).scale(1.0 / wd)
}

// Rounds the trial plane, so that it moves least between its limits.
fn Search.plane(self) -> Plane? {
  (x, y) = (@trial.y.round_half_even(), @trial.z.round_half_even())
  var center = vec3(0.0, 0.0, 0.0)
  for limit in @limits { center += limit.normal.scale(limit.normal.x) }
  error = ((@trial.y - x) * center.y + (@trial.z - y) * center.z) / center.x
  level = try (@trial.x + error).round_half_even().to_int(-(1 << 60), 1 << 60)
  (slope_x, slope_y) = (try x.to_int(-max_slope, max_slope), try y.to_int(-max_slope, max_slope))
  base = try Base.of(@origin.low + level - slope_x * @origin.x - slope_y * @origin.y)
  Plane { base, slope_x, slope_y }
}
