// Tells a few flat solids apart by their fronts, in a tile where they're finely mixed.
//
// Elsewhere a plane takes any rays that it fits, and goes through their middles. If a solid's back
// is rough, both of those vary from ray to ray. Its front doesn't, so here each solid gets one
// plane, and its rays keep whatever pattern they have.

import random { Rng }
import ./cells { Cells }
import ./covering { Piece, Planes }
import ./flats { Flat, Flats, halfway_behind, max_flats }
import ./grid { Area, Square, cell_side }
import ./plane { Plane, Sample, unit }
import ./polling
import ./rays { Rays }
import ./search

// A ray is on a front if it enters this near to it. That covers the rounding of its own depth, and
// of those that the front was found from.
const tolerance = 4 * unit

// Solids whose fronts are this close share a plane with ease, so they don't count as a mix.
const max_bump = 64 * unit

// A tile is a fine mix if a quarter of its squares of this side show more than one surface.
const mixed_side = 2 * cell_side

// In a tile that's narrower than this, a plane through lines of two solids can win a poll, and then
// the rest of each needs another. So a strip is polled again, and the fewest fronts are kept.
const strip_width = 16
const strip_retries = 4

// The flats of a whole tile, and the front of each.
pub type Solids { flats: Flats, fronts: List<Plane> }

fn Solids.count(self) -> Int { @fronts.size }

pub fn is_fine_mix(rays: Rays, known: Cells) -> Bool {
  proved require rays.is_tile() and known.have_misses(rays)

  (across, down) = (rays.area.width.ceil_div(mixed_side), rays.area.height.ceil_div(mixed_side))
  var mixed = 0
  for row in 0..down {
    for column in 0..across {
      (x, y) = (rays.area.x + mixed_side * column, rays.area.y + mixed_side * row)
      area = Square { x, y, side: mixed_side }.within(rays.area) else continue
      is_plain = if known.have_a_miss(area) {
        known.are_all_sky(rays, area)
      } else {
        is_flat(rays, area)
      }

      mixed += Int(not is_plain)
      if 4 * mixed >= across * down { return true }
    }
  }

  false
}

// Whether all of an area's rays enter at about one plane.
pub fn is_flat(rays: Rays, area: Area) -> Bool {
  (right, bottom) = (area.x + area.width - 1, area.y + area.height - 1)
  (first, last) = (rays.sample(area.x, area.y), rays.sample(right, bottom))
  (across, down) = (rays.sample(right, area.y), rays.sample(area.x, bottom))
  if (first.low + last.low - across.low - down.low).abs() > max_bump { return false }

  front = covering.plane_through([entry(first), entry(last), entry(across)]) else return false
  for y in area.y..=bottom by cell_side {
    for x in area.x..=right by cell_side {
      entering = rays.entering_near(front, Square { x, y, side: cell_side }, max_bump)
      if rays.on_map(x, y) & ~entering != 0 { return false }
    }
  }

  true
}

// The levels at which a ray's front may be.
inline fn entry(ray: Sample) -> Sample {
  Sample { ..ray, low: ray.low - tolerance, high: ray.low + tolerance }
}

// If all but a few strays of a tile's hits are on flat solids, adds a plane for each of those.
pub fn add_solids(rays: Rays, edit planes: Planes, hits: [Piece]) -> Solids? {
  proved require planes.all_fit(rays)
  claim planes.extends(old planes, rays)

  var rng = polling.rng_for(hits)
  var fewest = try Solids.find(rays, hits, edit rng)
  if min(rays.area.width, rays.area.height) < strip_width {
    for _ in 0..strip_retries {
      if fewest.count() <= 2 { break }
      if Solids.find(rays, hits, edit rng) is some(found) and found.count() < fewest.count() {
        fewest = found
      }
    }
  }

  if fewest.count() == 0 { return none }
  fewest.flats.add_planes(rays, edit planes)
  fewest
}

// A poll's winners aren't on one front after all, or one of its rays is too thin for a plane.
type NotSolid {}

fn Solids.find(rays: Rays, hits: [Piece], edit rng: Rng) -> Solids? {
  var fronts = List<Plane>()
  found = Flats.find(hits.filter(piece => piece.rays != 0), so_far => {
    voters = try polling.on_one_front(rays, so_far.rest, edit rng, ray => entry(ray))
    front = search.centered(voters) else fail NotSolid {}
    fronts.push(front)
    flat_behind(front, rays, so_far.rest)
  }) catch NotSolid {
    return none
  }

  if found.is_all_flat { Solids { flats: found, fronts } } else { none }
}

// Returns a flat for the pieces' rays that enter at a front.
fn flat_behind(front: Plane, rays: Rays, pieces: [Piece]) -> Flat fails NotSolid {
  var thinnest = (1 << 33) * unit, fitted = List.filled(pieces.size, u64(0))
  for at, piece in pieces {
    if piece.rays == 0 { continue }
    own = on_front(front, rays, piece)
    if own != 0 and own & ~rays.fitted_by(front.raised(thinnest), piece.square) != 0 {
      thinnest = rays.lift_range(front, piece.square, own).1
      if thinnest < 2 * tolerance { fail NotSolid {} }
    }

    fitted[at] = own
  }

  if fitted.all(own => own == 0) { fail NotSolid {} }
  Flat { plane: halfway_behind(front, thinnest), fitted }
}

inline fn on_front(front: Plane, rays: Rays, piece: Piece) -> u64 {
  rays.entering_near(front, piece.square, tolerance) & piece.rays
}

// Returns the same flats among just some of the tile's cells.
pub fn Solids.flats_in(self, rays: Rays, planes: Planes, take pieces: List<Piece>) -> Flats {
  insides = @flats.found.map(flat => flat.latest_plane(planes))
  shares = share_out(@fronts, insides, rays, pieces)
  found = List.filled_by(@count(), i => Flat {
    plane: insides[i],
    index: @flats.found[i].index,
    fitted: shares.map(own => own.sets[i]),
  })

  Flats.of(pieces, found)
}

// Some of a cell's rays for each solid.
data Shares { sets: [u64; max_flats] }

// Returns the rays of each piece that each solid's plane may have. `insides` has those planes.
fn share_out(fronts: [Plane], insides: [Plane], rays: Rays, pieces: [Piece]) -> List<Shares> {
  entering = pieces.map(piece => Shares.on_fronts(fronts, rays, piece))
  List.filled_by(pieces.size, at => {
    var shares = entering[at]

    // Where two fronts cross, a ray may be on both. Following another cell keeps their pattern.
    if shares.overlap() {
      shares = entering.first_where(other => other.settle(shares)) else shares
    }

    shares.merge(insides, rays, pieces[at].square)
    shares
  })
}

fn Shares.on_fronts(fronts: [Plane], rays: Rays, piece: Piece) -> Shares {
  var sets = [u64(0); max_flats]
  for i, front in fronts { sets[i] = on_front(front, rays, piece) }
  Shares { sets }
}

fn Shares.rays(self) -> u64 {
  var all = u64(0)
  for set in @sets { all |= set }
  all
}

fn Shares.overlap(self) -> Bool { @sets.sum(set => set.count_ones()) > @rays().count_ones() }

// Whether these give each ray of some others to just one of the solids that it has there.
fn Shares.settle(self, others: Shares) -> Bool {
  for i, set in @sets {
    if set & ~others.sets[i] != 0 { return false }
  }

  @rays() == others.rays() and not @overlap()
}

// A plane may take all of another solid's rays, which saves a split, but never just some of them.
fn Shares.merge(edit self, insides: [Plane], rays: Rays, cell: Square) {
  for i, inside in insides {
    for other in 0..insides.size {
      if other == i or @sets[i] == 0 or @sets[other] == 0 { continue }

      // One ray is usually enough to rule it out.
      if inside.fits(rays.sample_in(cell, @sets[other].trailing_zeros()))
          and @sets[other] & ~rays.fitted_by(inside, cell) == 0 {
        @sets[i] |= replace(edit @sets[other], 0)
      }
    }
  }
}
