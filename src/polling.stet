// Picks out rays that are on one flat surface, with no help from their neighbors. It polls a few
// rays from all over, tries planes through any three of them, and counts the rest as votes.

import random { Rng }
import ./covering { Piece }
import ./grid { Bit, for_each_bit }
import ./plane { Sample, max_side, max_slope, unit }
import ./rays { Rays }

pub const poll_size = 32

// Any three rays have a plane, and a few more may be on it by chance.
const min_votes = 6

// A thickness here is a sample's `high - low`. A plane through three rays that allow only one depth
// would fit just a speckle of their surface.
pub const min_thickness = 2 * unit - 1

// The README promises a size for surfaces that are this thick.
const solid_thickness = 1000 * unit - 1

// With three surfaces, about one trial in twelve has all its rays on one. So this many all fail in
// fewer than one poll in a billion.
const solid_trials = 256

// Thin rays are mostly leaves and cloth, where no trial wins.
const thin_trials = 64

// The same rays have to give the same bytes, but a pattern shouldn't repeat an unlucky poll.
pub fn rng_for(pieces: [Piece]) -> Rng {
  random.new(pieces.first().map(first => first.square.y * max_side + first.square.x) else 0)
}

// Returns some of the pieces' rays that one plane fits, if it seems to fit a good part of them.
pub fn on_one_plane(rays: Rays, pieces: [Piece], edit rng: Rng) -> List<Sample>? {
  if ray_count(pieces) < min_votes { return none }
  polled = poll(rays, pieces, edit rng)
  winners(
    polled,
    min_votes,
    if polled.any(is_solid) { solid_trials } else { thin_trials },
    edit rng,
  )
}

// The same, for just the part of each solid ray that `entry` returns. If there are only a few rays,
// a third of them will do, since one of three surfaces has that many.
pub fn on_one_front(
  rays: Rays,
  pieces: [Piece],
  edit rng: Rng,
  entry: fn(Sample) -> Sample,
) -> List<Sample>? {
  needed = ray_count(pieces).ceil_div(3).clamp(1, min_votes)
  winners(poll(rays, pieces, edit rng).filter(is_solid).map(entry), needed, solid_trials, edit rng)
}

fn is_solid(sample: Sample) -> Bool { sample.high - sample.low >= solid_thickness }

fn winners(polled: [Sample], needed: Int, trials: Int, edit rng: Rng) -> List<Sample>? {
  if polled.size < needed { return none }
  votes = most_votes(polled, trials, edit rng)
  if votes.count_ones() < needed { return none }

  var voters = List<Sample>()
  voters.reserve(poll_size)
  for_each_bit(votes, k => voters.push(polled[k]))
  voters
}

pub fn ray_count(pieces: [Piece]) -> Int { pieces.sum(piece => piece.rays.count_ones()) }

// Picks a ray at random from each of some equal runs of them, and keeps it if it's thick enough.
fn poll(rays: Rays, pieces: [Piece], edit rng: Rng) -> List<Sample> {
  total = ray_count(pieces)
  var polled = List<Sample>(), at = 0, passed = 0
  polled.reserve(poll_size)
  for run in 0..poll_size {
    (first, end) = (run * total / poll_size, (run + 1) * total / poll_size)
    if first == end { continue }
    picked = first + pick(rng.next(), end - first)
    while passed + pieces[at].rays.count_ones() <= picked {
      passed += pieces[at].rays.count_ones()
      at += 1
    }

    sample = rays.sample_in(pieces[at].square, nth_bit(pieces[at].rays, picked - passed))
    if sample.high - sample.low >= min_thickness { polled.push(sample) }
  }

  polled
}

// Turns the lowest 16 of some random bits into a number below a count.
inline fn pick(bits: u64, count: Int) -> Int { (Int(bits & 0xffff) * count) >> 16 }

// Returns the bit of a set that has some number of its others below it.
inline fn nth_bit(set: u64, below: Int) -> Bit {
  var bit = 0
  for step in [32, 16, 8, 4, 2, 1] {
    bit += if (set <<% (64 - bit - step)).count_ones() <= below { step } else { 0 }
  }

  bit
}

// Returns the largest set of the samples that a trial plane fits. Floats will do, since this only
// proposes them.
simd fn most_votes(polled: [Sample], trials: Int, edit rng: Rng) -> u64 {
  var xs = [0.0; poll_size], ys = [0.0; poll_size]
  var lows = [F64.infinity(); poll_size], highs = [0.0; poll_size]
  for k, Sample { x, y, low, high } in polled {
    (xs[k], ys[k], lows[k], highs[k]) = (F64(x), F64(y), F64(low), F64(high))
  }

  var best = u64(1)  // Any one sample has a plane.
  for _ in 0..trials {
    (bits, count) = (rng.next(), polled.size)
    (a, b, c) = (pick(bits, count), pick(bits >> 16, count), pick(bits >> 32, count))
    if a == b { continue }

    // An object's front may be flat though its back isn't, so the plane is parallel to the fronts.
    // If they're in a line, it slopes only along that.
    (bx, by, bz) = (xs[b] - xs[a], ys[b] - ys[a], lows[b] - lows[a])
    var cx = xs[c] - xs[a], cy = ys[c] - ys[a], cz = lows[c] - lows[a]
    if bx * cy == by * cx { (cx, cy, cz) = (-by, bx, 0.0) }
    scale = 1.0 / (bx * cy - by * cx)
    (slope_x, slope_y) = ((bz * cy - cz * by) * scale, (cz * bx - bz * cx) * scale)
    if max(slope_x.abs(), slope_y.abs()) > F64(max_slope) { continue }
    thinnest = min(highs[a] - lows[a], min(highs[b] - lows[b], highs[c] - lows[c]))
    base = lows[a] + thinnest / 2.0 - slope_x * xs[a] - slope_y * ys[a]
    var votes = u64(0)
    for k in 0..poll_size {
      level = base + slope_x * xs[k] + slope_y * ys[k]
      votes |= if (lows[k] <= level) & (level <= highs[k]) { u64(1) << k } else { 0 }
    }

    // Planes that cut across surfaces seldom get the same votes twice.
    if votes == best and best.count_ones() >= min_votes { break }
    if votes.count_ones() > best.count_ones() { best = votes }
  }

  best
}
