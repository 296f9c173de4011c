// Shares out the rays of the cells that no one plane fits, and puts a brick together.

part proofs/dividing

import ./approach { Approach }
import ./assembling { Assembler, Share }
import ./brick { Brick, Source }
import ./cells { Cells, cell_index, divided, sky_number, suits }
import ./covering { Piece, Planes }
import ./flats { Flats }
import ./grid { Bit, Square, cell_bit, cell_side, has_bit }
import ./plane { Coordinate, Plane }
import ./rays { Rays }
import ./reliefs { Fitted, are_hits }
import ./sheets
import ./surface { plane_size }

// Past this many, the rest of a cell gets one relief.
const crowded_shares = 12

// About what a split adds to a map, with its mask.
const split_size = 12

// The size of a relief that has every bit of every ray.
const raw_size = surface.relief_header_size + 4 * 64

// A relief that's larger than this is worth trying to replace with two planes.
const min_crease_size = 40

// About the size of a cell that three flats share with one stray, which has a plane of its own.
const stray_cell_size = 4 * split_size + plane_size

// A known plane that fits fewer of a cell's rays than this probably fits them by chance.
const min_shared_rays = 6

// Space that's used again for each cell and brick.
pub type Divider {
  shares: List<Share> = [],
  fitted: List<Fitted> = [],
  assembler: Assembler = Assembler.new(),
  shared: ProofOnly<u64> = proof_only(0),  // The rays that the shares have.
}

pub fn Divider.new() -> Divider { Divider {} }

pub spec fn brick_suits(
  made: Brick,
  planes: Planes,
  rays: Rays,
  x: Coordinate,
  y: Coordinate,
) -> Bool {
  any source: Source {
    made.gives(cell_bit(x, y), grid.ray_bit(x, y), source) and suits(source, planes, rays, x, y)
  }
}

pub fn Divider.brick(
  edit self,
  rays: Rays,
  edit planes: Planes,
  square: Square,
  known: Cells,
  approach: Approach,
) -> Brick {
  proved require planes.all_fit(rays) and rays.is_loaded() and is_brick_of(rays, square)
  proved require known.have_misses(rays) and known.have_planes(planes, rays)
  claim planes.extends(old planes, rays)
  claim every x: Coordinate {
    every y: Coordinate {
      if rays.area.has(x, y) and square.has(x, y) { brick_suits(result, planes, rays, x, y) }
    }
  }

  var pieces = List<Piece>(), left = u64(0)
  for i in 0..brick.cell_count {
    // Each cell so far has its plane, or is left to be divided.
    invariant every done in 0..i {
      has_bit(left, done) or has_cell(@assembler, planes, rays, square, done)
    }

    cell = cell_of(square, i)
    if cell.within(rays.area) is none { continue }
    number = known.numbers[cell_index(cell.x, cell.y)]
    if number == divided {
      pieces.push(known.hits(rays, cell))
      left |= u64(1) << i
    } else {
      prove every bit in 0..64 {
        cell_index(cell.x + bit % 8, cell.y + bit / 8) == cell_index(cell.x, cell.y)
      }

      @add_whole(rays, planes, square, i, number)
    }
  }

  var flats = approach.flats_in(rays, planes, pieces), at = 0
  while left != 0 {
    invariant every done in 0..64 {
      has_bit(left, done) or has_cell(@assembler, planes, rays, square, done)
    }

    @divide(rays, edit planes, edit flats, at, square, grid.take_first(edit left), known)
    at += 1
  }

  spec finished = @assembler
  made = @assembler.finish()
  prove every x: Coordinate {
    every y: Coordinate {
      if rays.area.has(x, y) and square.has(x, y) { brick_suits(made, planes, rays, x, y) }
    }
  } by {
    cell_has_ray(finished, planes, rays, square, cell_bit(x, y), grid.ray_bit(x, y), x, y)
  }

  made
}

inline fn Divider.add_whole(
  edit self,
  rays: Rays,
  planes: Planes,
  square: Square,
  i: Bit,
  number: Int,
) {
  proved require is_brick_of(rays, square)
    and suits_set(number, planes, rays, cell_of(square, i), grid.all_rays)
  claim has_one_more_cell(old @assembler, planes, @assembler, planes, rays, square, i)

  @assembler.add_whole(i, number)
}

// Shares out the rays of a brick's cell, which the flats know by another index.
inline fn Divider.divide(
  edit self,
  rays: Rays,
  edit planes: Planes,
  edit flats: Flats,
  at: Int,
  square: Square,
  i: Bit,
  known: Cells,
) {
  proved require planes.all_fit(rays)
    and rays.is_loaded()
    and is_brick_of(rays, square)
    and known.have_misses(rays)
  claim planes.extends(old planes, rays)
  claim has_one_more_cell(old @assembler, old planes, @assembler, planes, rays, square, i)

  cell = cell_of(square, i)
  (hits, missed) = (known.hits(rays, cell), known.misses[cell_index(cell.x, cell.y)])
  if missed == 0 and flats.take_whole(rays, edit planes, at, cell) is some(index) {
    proof cells_stay(@assembler, old planes, planes, rays, square)
    return @add_whole(rays, planes, square, i, index + 1)
  }

  proof hits_and_misses(rays, known, cell, hits.rays, missed)
  @share_out(rays, edit planes, edit flats, at, hits, missed)

  // A cell that has a stray is most often smallest as sheets, but a ragged back can hide those.
  if @size() > stray_cell_size and flats.overlook_strays(at) {
    @share_out(rays, edit planes, edit flats, at, hits, missed)
  }

  proof cells_stay(@assembler, old planes, planes, rays, square)
  @add_divided(rays, planes, square, i)
}

inline fn Divider.add_divided(edit self, rays: Rays, planes: Planes, square: Square, i: Bit) {
  spec cell = cell_of(square, i)
  proved require is_brick_of(rays, square)
    and @is_right(planes, rays, cell)
    and has_all(rays, cell, @shared)
  claim has_one_more_cell(old @assembler, planes, @assembler, planes, rays, square, i)

  @assembler.add_divided(i, @shares, @fitted)
  prove every bit in 0..64 {
    (x, y) = (cell.x + bit % 8, cell.y + bit / 8)
    if rays.area.has(x, y) {
      any source: Source {
        @assembler.gives(i, bit, source) and suits(source, planes, rays, x, y)
      }
    }
  } by {
    share = @shares[assembling.owner(@shares, @shares.size, bit)]
    prove has_bit(share.rays, bit) and is_right_share(share, @fitted, planes, rays, cell, bit)
    source: Source = if share.is_relief {
      :depth(@fitted[share.surface].depth(bit))
    } else {
      :plane(share.surface)
    }

    prove share.gives(@fitted, bit, source) and @assembler.gives(i, bit, source)
  }
}

inline fn Divider.share_out(
  edit self,
  rays: Rays,
  edit planes: Planes,
  edit flats: Flats,
  at: Int,
  hits: Piece,
  missed: u64,
) {
  spec cell = hits.square
  proved require planes.all_fit(rays) and cell.side == cell_side and are_hits(rays, cell, hits.rays)
  proved require suits_set(sky_number, planes, rays, cell, missed)
  claim planes.extends(old planes, rays) and identical(@assembler, old @assembler)
  claim @is_right(planes, rays, cell) and (hits.rays | missed) & ~@shared == 0

  @start(rays, planes, hits.square, missed)
  var rest = hits.rays
  (first, count) = flats.candidates(at)
  for flat in first..count {
    invariant rest & ~hits.rays == 0 and (hits.rays | missed) & ~(@shared | rest) == 0

    spec before = planes
    taken = flats.take_share(rays, edit planes, flat, at, Piece { ..hits, rays: rest })
    proof shares_stay(self, before, planes, rays, cell)
    (set, index) = taken else continue
    @add_plane(rays, planes, hits.square, set, index + 1)
    rest &= ~set
  }

  @cover_rest(rays, edit planes, hits, rest)
  if @is_too_large() {
    @start(rays, planes, hits.square, missed)
    @add_relief(
      rays,
      planes,
      hits.square,
      hits.rays,
      reliefs.fit(rays, hits.square, hits.rays, Plane { base: 0 }),
    )
  }
}

inline fn cell_of(square: Square, i: grid.Bit) -> Square {
  Square { x: square.x + (i & 7) * cell_side, y: square.y + (i >> 3) * cell_side, side: cell_side }
}

// Covers the rays of a cell that the flats left.
fn Divider.cover_rest(edit self, rays: Rays, edit planes: Planes, hits: Piece, rest: u64) {
  proved require planes.all_fit(rays) and @is_right(planes, rays, hits.square)
  proved require hits.square.side == cell_side and are_hits(rays, hits.square, rest)
  claim planes.extends(old planes, rays) and identical(@assembler, old @assembler)
  claim @is_right(planes, rays, hits.square)
  claim @shared == old @shared | rest

  if rest == 0 { return }

  // What's seen through a mesh is in too many scraps to cover them one by one.
  if rest != hits.rays or not @cover_sheets(rays, edit planes, hits.square, rest) {
    @cover_sheet(rays, edit planes, hits.square, rest, false)
  }
}

// About what the cell's shares add to a map, without their planes.
fn Divider.size(self) -> Int {
  var size = 0
  for share in @shares {
    size += split_size + if share.is_relief { @fitted[share.surface].size() } else { 0 }
  }

  size
}

// Whether one relief for all of the cell's hits would be better than its shares.
fn Divider.is_too_large(self) -> Bool {
  @size() > raw_size + 2 * split_size or @shares.size > assembling.max_shares
}

inline fn Divider.start(edit self, rays: Rays, planes: Planes, cell: Square, misses: u64) {
  proved require suits_set(sky_number, planes, rays, cell, misses)
  claim @is_right(planes, rays, cell)
    and @shared == misses
    and identical(@assembler, old @assembler)

  @shares.clear()
  @fitted.clear()
  @shared = proof_only(0)
  if misses != 0 { @add_plane(rays, planes, cell, misses, sky_number) }
}

// Covers each of a set's sheets. Returns false, having done nothing, if it has only one.
fn Divider.cover_sheets(
  edit self,
  rays: Rays,
  edit planes: Planes,
  cell: Square,
  set: u64,
) -> Bool {
  proved require planes.all_fit(rays) and @is_right(planes, rays, cell)
  proved require cell.side == cell_side and are_hits(rays, cell, set)
  claim planes.extends(old planes, rays) and identical(@assembler, old @assembler)
  claim @is_right(planes, rays, cell)
  claim @shared == old @shared | if result { set } else { 0 }

  joins = sheets.joins_in(rays, cell, set)
  var rest = set
  while rest != 0 {
    invariant @is_right(planes, rays, cell)
      and rest & ~set == 0
      and @shared == old @shared | (set & ~rest)

    is_crowded = @shares.size >= crowded_shares
    sheet = if is_crowded { rest } else { joins.first_sheet(rest) }
    if sheet == set and rest == set { return false }

    // allow(may-not-terminate): each call has fewer rays, and a cell has only 64.
    @cover_sheet(rays, edit planes, cell, sheet, not is_crowded)
    rest &= ~sheet
  }

  true
}

fn Divider.cover_sheet(
  edit self,
  rays: Rays,
  edit planes: Planes,
  cell: Square,
  set: u64,
  may_have_steps: Bool,
) {
  proved require planes.all_fit(rays) and @is_right(planes, rays, cell)
  proved require cell.side == cell_side and are_hits(rays, cell, set)
  claim planes.extends(old planes, rays) and identical(@assembler, old @assembler)
  claim @is_right(planes, rays, cell)
  claim @shared == old @shared | set

  found = planes.for_rays(rays, cell, set)
  trend = match found {
    :plane(index) => return @add_plane(rays, planes, cell, set, index + 1)
    :trend(slopes) => slopes
  }

  // allow(may-not-terminate): each call has fewer rays, and a cell has only 64.
  if may_have_steps and @cover_sheets(rays, edit planes, cell, set) { return }
  relief = reliefs.fit(rays, cell, set, trend)
  if relief.size() < min_crease_size or not @cover_crease(rays, edit planes, cell, set) {
    @add_relief(rays, planes, cell, set, relief)
  }
}

// Two planes can meet with no step between them, as a wall and a floor do.
fn Divider.cover_crease(
  edit self,
  rays: Rays,
  edit planes: Planes,
  cell: Square,
  set: u64,
) -> Bool {
  proved require planes.all_fit(rays) and @is_right(planes, rays, cell)
  proved require cell.side == cell_side and are_hits(rays, cell, set)
  claim planes.extends(old planes, rays) and identical(@assembler, old @assembler)
  claim @is_right(planes, rays, cell)
  claim @shared == old @shared | if result { set } else { 0 }

  found = find_crease(rays, edit planes, cell, set)
  proof shares_stay(self, old planes, planes, rays, cell)
  (share, known, other) = found else return false
  @add_plane(rays, planes, cell, share, known + 1)
  @add_plane(rays, planes, cell, set & ~share, other + 1)
  true
}

// Returns some of the set, the index of their plane, and that of a plane for the others.
inline fn find_crease(rays: Rays, edit planes: Planes, cell: Square, set: u64) -> (u64, Int, Int)? {
  proved require planes.all_fit(rays) and cell.side == cell_side
  claim planes.extends(old planes, rays)
  claim if result is some((share, known, other)) {
    share & ~set == 0
      and planes.covers_piece(rays, known, Piece { square: cell, rays: share })
      and planes.covers_piece(rays, other, Piece { square: cell, rays: set & ~share })
  }

  (known, share) = planes.largest_share(rays, cell, set)
  if share.count_ones() < min_shared_rays or share == set { return none }
  :plane(other) = planes.for_rays(rays, cell, set & ~share) else return none

  // The known plane may have just been tilted, so it's tested again.
  if not planes.adopt(rays, known, Piece { square: cell, rays: share }) { return none }
  (share, known, other)
}

inline fn Divider.add_plane(
  edit self,
  rays: Rays,
  planes: Planes,
  cell: Square,
  set: u64,
  number: Int,
) {
  proved require @is_right(planes, rays, cell) and suits_set(number, planes, rays, cell, set)
  claim @is_right(planes, rays, cell) and @shared == old @shared | set
  claim identical(@assembler, old @assembler)

  @shared = proof_only(@shared | set)
  if @shares.find_where(share => not share.is_relief and share.surface == number) is some(at) {
    @shares[at].rays |= set
  } else {
    @shares.push(Share { rays: set, is_relief: false, surface: number })
  }
}

inline fn Divider.add_relief(
  edit self,
  rays: Rays,
  planes: Planes,
  cell: Square,
  set: u64,
  take relief: Fitted,
) {
  proved require @is_right(planes, rays, cell) and relief.fits(rays, cell, set)
  claim @is_right(planes, rays, cell) and @shared == old @shared | set
  claim identical(@assembler, old @assembler)

  @shared = proof_only(@shared | set)
  @shares.push(Share { rays: set, is_relief: true, surface: @fitted.size })
  @fitted.push(relief)
}
