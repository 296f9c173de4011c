// Shares out the rays of the cells that no one plane fits, and puts a brick together.

import ./assembling { Assembler, Share }
import ./brick { Brick }
import ./covering { Piece, Planes }
import ./flats { Flats }
import ./grid { Square, cell_bit, cell_side }
import ./plane { Plane }
import ./rays { Rays }
import ./reliefs { Fitted }
import ./sheets
import ./surface { plane_size }

// A tile's planes are numbered from 1, after the sky.
pub const sky_number = 0

// Past this many, the rest of a cell gets one relief.
const crowded_shares = 12

// About what a split adds to a map, with its mask.
const split_size = 12

// The size of a relief that has every bit of every ray.
const raw_size = surface.relief_header_size + 4 * 64

// A relief that's larger than this is worth trying to replace with two planes.
const min_crease_size = 40

// A known plane that fits fewer of a cell's rays than this probably fits them by chance.
const min_shared_rays = 6

// Space that's used again for each cell and brick.
pub type Divider {
  shares: List<Share> = [],
  fitted: List<Fitted> = [],
  assembler: Assembler = Assembler.new(),
}

pub fn Divider.new() -> Divider { Divider {} }

// `whole(x, y)` returns the number of the plane that has all of a cell, if one does, and
// `misses(x, y)` the cell's rays that hit nothing.
pub fn Divider.brick(
  edit self,
  rays: Rays,
  edit planes: Planes,
  square: Square,
  whole: fn(Int, Int) -> Int?,
  misses: fn(Int, Int) -> u64,
) -> Brick {
  var pieces = List<Piece>()
  for i in 0..brick.cell_count {
    cell = cell_of(square, i)
    if cell.within(rays.area) is none { continue }
    if whole(cell.x, cell.y) is some(number) {
      @assembler.add_whole(i, number)
    } else {
      hits = rays.on_map(cell.x, cell.y) & ~misses(cell.x, cell.y)
      pieces.push(Piece { square: cell, rays: hits })
    }
  }

  var flats = Flats.new(rays, planes, pieces)
  for at, piece in pieces {
    (cell, missed) = (piece.square, misses(piece.square.x, piece.square.y))
    if missed == 0 and flats.take_whole(rays, edit planes, at) is some(index) {
      @assembler.add_whole(cell_bit(cell.x, cell.y), index + 1)
      continue
    }

    @start(missed)
    rest = flats.share_out(rays, edit planes, at, (set, index) => @add_plane(set, index + 1))
    @cover_rest(rays, edit planes, piece, rest)
    if @is_too_large() {
      @start(missed)
      @add_relief(piece.rays, reliefs.fit(rays, cell, piece.rays, Plane { base: 0 }))
    }

    @assembler.add_divided(cell_bit(cell.x, cell.y), @shares, @fitted)
  }

  @assembler.finish()
}

inline fn cell_of(square: Square, i: grid.Bit) -> Square {
  Square { x: square.x + (i & 7) * cell_side, y: square.y + (i >> 3) * cell_side, side: cell_side }
}

// Covers the rays of a cell that the flats left.
fn Divider.cover_rest(edit self, rays: Rays, edit planes: Planes, hits: Piece, rest: u64) {
  if rest == 0 { return }

  // What's seen through a mesh is in too many scraps to cover them one by one.
  if rest != hits.rays or not @cover_sheets(rays, edit planes, hits.square, rest) {
    @cover_sheet(rays, edit planes, hits.square, rest, false)
  }
}

// Whether one relief for all of the cell's hits would be better than its shares.
fn Divider.is_too_large(self) -> Bool {
  var size = 0
  for share in @shares {
    size += split_size + if share.is_relief { @fitted[share.surface].size() } else { 0 }
  }

  size > raw_size + 2 * split_size or @shares.size > assembling.max_shares
}

fn Divider.start(edit self, misses: u64) {
  @shares.clear()
  @fitted.clear()
  if misses != 0 { @add_plane(misses, sky_number) }
}

// Covers each of a set's sheets. Returns false, having done nothing, if it has only one.
fn Divider.cover_sheets(
  edit self,
  rays: Rays,
  edit planes: Planes,
  cell: Square,
  set: u64,
) -> Bool {
  joins = sheets.joins_in(rays, cell, set)
  var rest = set
  while rest != 0 {
    is_crowded = @shares.size >= crowded_shares
    sheet = if is_crowded { rest } else { joins.first_sheet(rest) }
    if sheet == set { return false }

    // allow(may-not-terminate): each call has fewer rays, and a cell has only 64.
    @cover_sheet(rays, edit planes, cell, sheet, not is_crowded)
    rest &= ~sheet
  }

  true
}

fn Divider.cover_sheet(
  edit self,
  rays: Rays,
  edit planes: Planes,
  cell: Square,
  set: u64,
  may_have_steps: Bool,
) {
  trend = match planes.for_rays(rays, cell, set) {
    :plane(index) => return @add_plane(set, index + 1)
    :trend(found) => found
  }

  // allow(may-not-terminate): each call has fewer rays, and a cell has only 64.
  if may_have_steps and @cover_sheets(rays, edit planes, cell, set) { return }
  relief = reliefs.fit(rays, cell, set, trend)
  if relief.size() < min_crease_size or not @cover_crease(rays, edit planes, cell, set) {
    @add_relief(set, relief)
  }
}

// Two planes can meet with no step between them, as a wall and a floor do.
fn Divider.cover_crease(
  edit self,
  rays: Rays,
  edit planes: Planes,
  cell: Square,
  set: u64,
) -> Bool {
  (known, share) = planes.largest_share(rays, cell, set)
  if share.count_ones() < min_shared_rays or share == set { return false }
  :plane(other) = planes.for_rays(rays, cell, set & ~share) else return false

  // The known plane may have just been tilted, so it's tested again.
  if not planes.adopt(rays, known, Piece { square: cell, rays: share }) { return false }
  @add_plane(share, known + 1)
  @add_plane(set & ~share, other + 1)
  true
}

fn Divider.add_plane(edit self, set: u64, number: Int) {
  for edit share in @shares {
    if not share.is_relief and share.surface == number {
      share.rays |= set
      return
    }
  }

  @shares.push(Share { rays: set, is_relief: false, surface: number })
}

fn Divider.add_relief(edit self, set: u64, take relief: Fitted) {
  @shares.push(Share { rays: set, is_relief: true, surface: @fitted.size })
  @fitted.push(relief)
}
