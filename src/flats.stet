// Finds the flat surfaces that some cells' rays are on, however finely they're mixed, and shares
// the rays out between them. It polls the rays for one surface, then polls those that are left for
// another, and so on.

import ./covering { Piece, Planes }
import ./fronts { Solid }
import ./grid { Square, block, for_each_bit }
import ./plane { Plane, Sample }
import ./polling { min_thickness, poll_size }
import ./rays { Rays }
import ./search { centered }

// Each one can add a split to a lookup. A surface whose thickness varies may take two.
const max_flats = 8

// This many go through the middle of their voters, where other rays are likeliest to share them.
// Later ones keep to the front, since they're often for thinner rays that those passed behind.
const centered_flats = 3

// A straight edge parts at most 14 pairs of neighbors in a cell, so two can't part this many.
const min_mesh_border = 32

// `fitted` has a set of rays for each piece. A new plane gets its index once it's used.
data Flat { plane: Plane, index: Int?, fitted: List<u64> }

pub type Flats {
  pieces: List<Piece>,
  found: List<Flat>,
  rest: List<Piece>,  // The rays that none of them fits.

  // Whether the rest are only a few strays. If not, the flats may be bands of a curved surface.
  is_all_flat: Bool,
}

// Each piece has the rays of one cell that hit something.
pub fn Flats.new(rays: Rays, planes: Planes, take pieces: List<Piece>) -> Flats {
  var found = List<Flat>(), rest = copy pieces, rng = polling.rng_for(pieces)
  while found.size < max_flats {
    voters = polling.on_one_plane(rays, rest, edit rng) else break
    index = planes.roomiest_known(voters)
    plane = if index is some(known) {
      planes.known[known].slack.plane
    } else if found.size >= centered_flats and along_front(voters) is some(front) {
      front
    } else {
      centered(voters) else break
    }

    fitted = pieces.map(piece => rays.fitted_by(plane, piece.square) & piece.rays)
    for at, edit piece in rest { piece.rays &= ~fitted[at] }
    found.push(Flat { plane, index, fitted })
  }

  is_all_flat = polling.ray_count(rest) < poll_size
  Flats { pieces, found, rest, is_all_flat }
}

// The same, for a tile whose solids are already known by their fronts.
pub fn Flats.behind(
  solids: [Solid],
  rays: Rays,
  planes: Planes,
  take pieces: List<Piece>,
) -> Flats {
  shares = fronts.share_out(solids, rays, planes, pieces)
  var found = List<Flat>(), rest = copy pieces
  for i, Solid { index, .. } in solids {
    fitted = shares.map(own => own.sets[i])
    for at, edit piece in rest { piece.rays &= ~fitted[at] }
    found.push(Flat { plane: planes.known[index].slack.plane, index, fitted })
  }

  Flats { pieces, found, rest, is_all_flat: true }
}

// If the samples' fronts are flat, returns a plane that's parallel, halfway through the thinnest.
fn along_front(samples: [Sample]) -> Plane? {
  skins = samples.map(sample => Sample { ..sample, high: sample.low + min_thickness })
  front = try centered(skins)
  thinnest = try samples.map(sample => sample.high - sample.low).min()
  Plane { ..front, base: front.base + (thinnest - min_thickness) / 2 }
}

// Whether the flats are to have all of a piece's rays, however they're mixed.
fn Flats.take_all(self, at: Int) -> Bool { @is_all_flat and @rest[at].rays == 0 }

// Lets the flats have the rest of a piece that has strays. Returns false if that changes nothing.
pub fn Flats.overlook_strays(edit self, at: Int) -> Bool {
  @is_all_flat and replace(edit @rest[at].rays, 0) != 0
}

// Returns the first that fits all of a piece.
fn Flats.only_one(self, at: Int) -> Int? {
  @found.find_where(flat => flat.fitted[at] == @pieces[at].rays)
}

// If one of the flats fits all of the cell at some index, uses it, and returns its plane's index.
pub fn Flats.take_whole(edit self, rays: Rays, edit planes: Planes, at: Int, cell: Square) -> Int? {
  proved require planes.all_fit(rays)
  claim planes.extends(old planes, rays)
  claim if result is some(index) { planes.covers_piece(rays, index, Piece { square: cell }) }

  (piece, only) = (Piece { square: cell }, try @only_one(at))
  edit flat = @found[only]
  flat.adopt(rays, edit planes, piece) else planes.offer(rays, flat.plane, piece)
}

// Whether a piece is all on the flats, and on more than one surface.
pub fn Flats.meet_in(self, rays: Rays, at: Int) -> Bool {
  piece = @pieces[at]
  if piece.rays == 0 or not @take_all(at) or @only_one(at) is not none { return false }

  // One surface can have several flats, as in a strip where each follows one of its columns.
  var samples = List<Sample>()
  for_each_bit(piece.rays, ray => samples.push(rays.sample_in(piece.square, ray)))
  along_front(samples) is none
}

// Returns the first flat that may get some of the piece at an index, and the number of flats.
pub fn Flats.candidates(self, at: Int) -> (Int, Int) { (@only_one(at) else 0, @found.size) }

// Offers one flat what's left of the piece at some index. Returns any rays that it takes, and its
// plane's index.
pub inline fn Flats.take_share(
  edit self,
  rays: Rays,
  edit planes: Planes,
  flat: Int,
  at: Int,
  rest: Piece,
) -> (u64, Int)? {
  proved require planes.all_fit(rays)
  claim planes.extends(old planes, rays)
  claim if result is some((set, index)) {
    planes.covers_piece(rays, index, Piece { ..rest, rays: set })
  }

  set = try @share_of(flat, at, rest.rays)
  (set, try @found[flat].adopt(rays, edit planes, Piece { ..rest, rays: set }))
}

inline fn Flats.share_of(self, flat: Int, at: Int, rest: u64) -> u64? {
  // A flat isn't needed if later ones fit all that it would get.
  var later = u64(0)
  for other in @found[flat + 1..] { later |= other.fitted[at] }
  set = @found[flat].fitted[at] & rest
  if set == 0 or (set != rest and set & ~later == 0) { return none }

  // Where not all is flat, it only takes a mesh, or all that's seen through one.
  is_mesh = if set == rest {
    rest != @pieces[at].rays
  } else {
    border(set, rest & ~set) >= min_mesh_border
  }

  if is_mesh or @take_all(at) { set } else { none }
}

// Returns the plane's index, or none if it has since been tilted away from the piece.
fn Flat.adopt(edit self, rays: Rays, edit planes: Planes, piece: Piece) -> Int? {
  proved require planes.all_fit(rays)
  claim planes.extends(old planes, rays)
  claim if result is some(index) { planes.covers_piece(rays, index, piece) }

  if @index is some(known) {
    return if planes.adopt(rays, known, piece) { known } else { none }
  }

  @index = planes.offer(rays, @plane, piece)
  @index
}

// Counts the pairs of neighbors that have a ray in each set.
fn border(a: u64, b: u64) -> Int {
  across = ((a & (b >> 1)) | (b & (a >> 1))) & block(7, 8)
  down = (a & (b >> 8)) | (b & (a >> 8))
  across.count_ones() + down.count_ones()
}
