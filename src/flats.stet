// The flat surfaces that some cells' rays are on, however finely they're mixed, and how the rays
// are shared out between them.
//
// They're found by polling the rays for one surface, taking its rays away, and polling again. Here
// a surface takes any rays that its plane fits. In `fronts`, it takes those that enter at its
// front.

import ./covering { Piece, Planes }
import ./grid { Square, block, for_each_bit }
import ./plane { Plane, Sample }
import ./polling { min_thickness, poll_size }
import ./rays { Rays }
import ./search { centered }

// Each one can add a split to a lookup. A surface whose thickness varies may take two.
pub const max_flats = 8

// This many go through the middle of their voters, where other rays are likeliest to share them.
// Later ones keep to the front, since they're often for thinner rays that those passed behind.
const centered_flats = 3

// A straight edge parts at most 14 pairs of neighbors in a cell, so two can't part this many.
const min_mesh_border = 32

// `fitted` has a set of rays for each piece. A new plane gets its index once it's used.
pub data Flat { plane: Plane, index: Int? = none, fitted: List<u64> }

// A plane that's in use may have been tilted since it was found.
pub fn Flat.latest_plane(self, planes: Planes) -> Plane {
  if @index is some(known) { planes.known[known].slack.plane } else { @plane }
}

pub type Flats {
  pieces: List<Piece>,  // Each has the rays of one cell that hit something.
  pub readonly found: List<Flat> = [],
  pub readonly rest: List<Piece>,  // The rays that none of them has.

  // Whether the rest are only a few strays. If not, the flats may be bands of a curved surface.
  pub readonly is_all_flat: Bool = true,
}

// For surfaces that are already known to have all but a few strays.
pub fn Flats.of(take pieces: List<Piece>, take known: List<Flat>) -> Flats {
  var flats = Flats { rest: copy pieces, pieces }
  for flat in take known { flats.add(flat) }
  flats
}

// Finds one flat after another. `next` is given those so far, and polls their `rest`.
pub inline fn Flats.find<E>(take pieces: List<Piece>, next: fn(Flats) -> Flat? fails E) -> Flats
    fails E {
  var flats = Flats { rest: copy pieces, pieces }
  while flats.found.size < max_flats {
    flat = next(flats) else break
    flats.add(flat)
  }

  flats.is_all_flat = polling.ray_count(flats.rest) < poll_size
  flats
}

fn Flats.add(edit self, take flat: Flat) {
  for at, edit piece in @rest { piece.rays &= ~flat.fitted[at] }
  @found.push(flat)
}

// Finds flats that each have all the rays that their plane fits.
pub fn Flats.by_fit(rays: Rays, planes: Planes, take pieces: List<Piece>) -> Flats {
  var rng = polling.rng_for(pieces)
  Flats.find(pieces, so_far => {
    voters = try polling.on_one_plane(rays, so_far.rest, edit rng)
    index = planes.roomiest_known(voters)
    plane = if index is some(known) {
      planes.known[known].slack.plane
    } else if so_far.found.size >= centered_flats and along_front(voters) is some(inside) {
      inside
    } else {
      try centered(voters)
    }

    fitted = so_far.pieces.map(piece => rays.fitted_by(plane, piece.square) & piece.rays)
    Flat { plane, index, fitted }
  })
}

// The plane for a surface whose back may be rough. It's parallel to the front, and halfway through
// the thinnest ray, which reaches `thinnest` behind that.
pub fn halfway_behind(front: Plane, thinnest: Int) -> Plane { front.raised(thinnest / 2) }

// Returns that plane for some samples, if their fronts are flat.
fn along_front(samples: [Sample]) -> Plane? {
  skins = samples.map(sample => Sample { ..sample, high: sample.low + min_thickness })
  front = try centered(skins)
  thinnest = try samples.map(sample => sample.high - sample.low).min()
  halfway_behind(front, thinnest - min_thickness)
}

// Gives each flat's plane its index now, by using it for the first rays that it has.
pub fn Flats.add_planes(edit self, rays: Rays, edit planes: Planes) {
  proved require planes.all_fit(rays)
  claim planes.extends(old planes, rays)

  for edit flat in @found {
    at = flat.fitted.find_where(set => set != 0) else panic("a flat has some rays")
    first = Piece { ..@pieces[at], rays: flat.fitted[at] }
    _ = flat.adopt(rays, edit planes, first) else panic("a flat's plane fits its rays")
  }
}

// Whether the flats are to have all of a piece's rays, however they're mixed.
fn Flats.take_all(self, at: Int) -> Bool { @is_all_flat and @rest[at].rays == 0 }

// Lets the flats have the rest of a piece that has strays. Returns false if that changes nothing.
pub fn Flats.overlook_strays(edit self, at: Int) -> Bool {
  @is_all_flat and replace(edit @rest[at].rays, 0) != 0
}

// Returns the first that fits all of a piece.
fn Flats.only_one(self, at: Int) -> Int? {
  @found.find_where(flat => flat.fitted[at] == @pieces[at].rays)
}

// If one of the flats fits all of the cell at some index, uses it, and returns its plane's index.
pub fn Flats.take_whole(edit self, rays: Rays, edit planes: Planes, at: Int, cell: Square) -> Int? {
  proved require planes.all_fit(rays)
  claim planes.extends(old planes, rays)
  claim if result is some(index) { planes.covers_piece(rays, index, Piece { square: cell }) }

  (piece, only) = (Piece { square: cell }, try @only_one(at))
  edit flat = @found[only]
  flat.adopt(rays, edit planes, piece) else planes.offer(rays, flat.plane, piece)
}

// Whether a piece is all on the flats, and on more than one surface.
pub fn Flats.meet_in(self, rays: Rays, at: Int) -> Bool {
  piece = @pieces[at]
  if piece.rays == 0 or not @take_all(at) or @only_one(at) is not none { return false }

  // One surface can have several flats, as in a strip where each follows one of its columns.
  var samples = List<Sample>()
  for_each_bit(piece.rays, ray => samples.push(rays.sample_in(piece.square, ray)))
  along_front(samples) is none
}

// Returns the first flat that may get some of the piece at an index, and the number of flats.
pub fn Flats.candidates(self, at: Int) -> (Int, Int) { (@only_one(at) else 0, @found.size) }

// Offers one flat what's left of the piece at some index. Returns any rays that it takes, and its
// plane's index.
pub inline fn Flats.take_share(
  edit self,
  rays: Rays,
  edit planes: Planes,
  flat: Int,
  at: Int,
  rest: Piece,
) -> (u64, Int)? {
  proved require planes.all_fit(rays)
  claim planes.extends(old planes, rays)
  claim if result is some((set, index)) {
    planes.covers_piece(rays, index, Piece { ..rest, rays: set })
  }

  set = try @share_of(flat, at, rest.rays)
  (set, try @found[flat].adopt(rays, edit planes, Piece { ..rest, rays: set }))
}

inline fn Flats.share_of(self, flat: Int, at: Int, rest: u64) -> u64? {
  // A flat isn't needed if later ones fit all that it would get.
  var later = u64(0)
  for other in @found[flat + 1..] { later |= other.fitted[at] }
  set = @found[flat].fitted[at] & rest
  if set == 0 or (set != rest and set & ~later == 0) { return none }

  // Where not all is flat, it only takes a mesh, or all that's seen through one.
  is_mesh = if set == rest {
    rest != @pieces[at].rays
  } else {
    border(set, rest & ~set) >= min_mesh_border
  }

  if is_mesh or @take_all(at) { set } else { none }
}

// Returns the plane's index, or none if it has since been tilted away from the piece.
fn Flat.adopt(edit self, rays: Rays, edit planes: Planes, piece: Piece) -> Int? {
  proved require planes.all_fit(rays)
  claim planes.extends(old planes, rays)
  claim if result is some(index) { planes.covers_piece(rays, index, piece) }

  if @index is some(known) {
    return if planes.adopt(rays, known, piece) { known } else { none }
  }

  @index = planes.offer(rays, @plane, piece)
  @index
}

// Counts the pairs of neighbors that have a ray in each set.
fn border(a: u64, b: u64) -> Int {
  across = ((a & (b >> 1)) | (b & (a >> 1))) & block(7, 8)
  down = (a & (b >> 8)) | (b & (a >> 8))
  across.count_ones() + down.count_ones()
}
