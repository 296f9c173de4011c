// Shares out the rays of the cells that no one plane fits, and puts a brick together.

import ./brick { Brick, Part, Split, cell_count, max_parts }
import ./covering { Piece, Planes }
import ./grid { Square, cell_side }
import ./plane { Plane }
import ./rays { Rays }
import ./reliefs { Fitted }
import ./sheets
import ./surface { plane_size }

// A tile's planes are numbered from 1, after the sky.
pub const sky_number = 0

// Some rays of a cell, and the number of their plane, or else the index of their relief.
data Share { rays: u64, is_relief: Bool, surface: Int }

// Past this many, the rest of a cell gets one relief.
const max_shares = 8

// About what a split adds to a map, with its mask.
const split_size = 12

// The size of a relief that has every bit of every ray.
const raw_size = surface.relief_header_size + 4 * 64

// A relief that's larger than this is worth trying to replace with two planes.
const min_crease_size = 40

// A known plane that fits fewer of a cell's rays than this probably fits them by chance.
const min_shared_rays = 6

// Space that's used again for each cell and brick.
pub type Divider {
  shares: List<Share> = [],
  fitted: List<Fitted> = [],
  parts: List<Part> = [],
  reliefs: List<u8> = [],
}

pub fn Divider.new() -> Divider { Divider {} }

// `whole(x, y)` returns the number of the plane that has all of a cell, if one does, and
// `misses(x, y)` the cell's rays that hit nothing.
pub fn Divider.brick(
  edit self,
  rays: Rays,
  edit planes: Planes,
  square: Square,
  whole: fn(Int, Int) -> Int?,
  misses: fn(Int, Int) -> u64,
) -> Brick {
  @parts.clear()
  @reliefs.clear()
  var cells = [u8(0); cell_count], last_number = -1, last_part = u8(0)
  for i in 0..cell_count {
    cell = Square {
      x: square.x + i % 8 * cell_side,
      y: square.y + i / 8 * cell_side,
      side: cell_side,
    }

    if cell.x >= rays.area.x + rays.area.width or cell.y >= rays.area.y + rays.area.height {
      continue
    }

    if whole(cell.x, cell.y) is some(number) {
      if number != last_number { (last_number, last_part) = (number, @plane_part(number)) }
      cells[i] = last_part
    } else {
      // Each later cell may need a relief and a split from the sky, which may need a part too.
      spare_parts = max_parts - @parts.size - 2 * (cell_count - 1 - i) - 1
      @divide(rays, edit planes, cell, misses(cell.x, cell.y), spare_parts)
      cells[i] = @add_shares()
    }
  }

  Brick { cells, parts: copy @parts[..], reliefs: copy @reliefs[..] }
}

fn Divider.divide(
  edit self,
  rays: Rays,
  edit planes: Planes,
  cell: Square,
  misses: u64,
  spare_parts: Int,
) {
  hits = rays.on_map(cell.x, cell.y) & ~misses
  @start(misses)
  if not @cover_sheets(rays, edit planes, cell, hits) {
    @cover_sheet(rays, edit planes, cell, hits, false)
  }

  if @shares.size <= 1 { return }

  var size = 0, parts = -1
  for share in @shares {
    size += split_size + if share.is_relief { @fitted[share.surface].size() } else { 0 }
    parts += if share.is_relief or @find_plane(share.surface) is none { 2 } else { 1 }
  }

  if size > raw_size + 2 * split_size or parts > spare_parts {
    @start(misses)
    @add_relief(hits, reliefs.fit(rays, cell, hits, Plane { base: 0 }))
  }
}

fn Divider.start(edit self, misses: u64) {
  @shares.clear()
  @fitted.clear()
  if misses != 0 { @add_plane(misses, sky_number) }
}

// Covers each of a set's sheets. Returns false, having done nothing, if it has only one.
fn Divider.cover_sheets(
  edit self,
  rays: Rays,
  edit planes: Planes,
  cell: Square,
  set: u64,
) -> Bool {
  joins = sheets.joins_in(rays, cell, set)
  var rest = set
  while rest != 0 {
    is_crowded = @shares.size >= max_shares
    sheet = if is_crowded { rest } else { joins.first_sheet(rest) }
    if sheet == set { return false }

    // allow(may-not-terminate, deep-input): each call has fewer rays, and a cell has only 64.
    @cover_sheet(rays, edit planes, cell, sheet, not is_crowded)
    rest &= ~sheet
  }

  true
}

fn Divider.cover_sheet(
  edit self,
  rays: Rays,
  edit planes: Planes,
  cell: Square,
  set: u64,
  may_have_steps: Bool,
) {
  trend = match planes.for_rays(rays, cell, set) {
    :plane(index) => return @add_plane(set, index + 1)
    :trend(found) => found
  }

  if may_have_steps and @cover_sheets(rays, edit planes, cell, set) { return }
  relief = reliefs.fit(rays, cell, set, trend)
  if relief.size() < min_crease_size or not @cover_crease(rays, edit planes, cell, set) {
    @add_relief(set, relief)
  }
}

// Two planes can meet with no step between them, as a wall and a floor do.
fn Divider.cover_crease(
  edit self,
  rays: Rays,
  edit planes: Planes,
  cell: Square,
  set: u64,
) -> Bool {
  (known, share) = planes.largest_share(rays, cell, set)
  if share.count_ones() < min_shared_rays or share == set { return false }
  :plane(other) = planes.for_rays(rays, cell, set & ~share) else return false

  // The known plane may have just been tilted, so it's tested again.
  if not planes.adopt(rays, known, Piece { square: cell, rays: share }) { return false }
  @add_plane(share, known + 1)
  @add_plane(set & ~share, other + 1)
  true
}

fn Divider.add_plane(edit self, set: u64, number: Int) {
  for edit share in @shares {
    if not share.is_relief and share.surface == number {
      share.rays |= set
      return
    }
  }

  @shares.push(Share { rays: set, is_relief: false, surface: number })
}

fn Divider.add_relief(edit self, set: u64, take relief: Fitted) {
  @shares.push(Share { rays: set, is_relief: true, surface: @fitted.size })
  @fitted.push(relief)
}

// Adds the parts for a cell's shares, and returns the one that the cell names.
fn Divider.add_shares(edit self) -> u8 {
  // A lookup tries the largest share first, and the first share gets the rays that are off the map.
  var part = @surface_part(@shares[0])
  for i in 1..@shares.size {
    var split = Split { mask: @shares[i].rays, inside: @surface_part(@shares[i]), outside: part }

    // An edge has the same mask whichever side is which.
    if i == 1 and split.mask & 1 == 1 {
      split = Split { mask: ~split.mask, inside: split.outside, outside: split.inside }
    }

    part = @split_part(split)
  }

  part
}

fn Divider.surface_part(edit self, share: Share) -> u8 {
  if not share.is_relief { return @plane_part(share.surface) }
  start = @reliefs.size
  @fitted[share.surface].write(edit @reliefs)
  @add_part(:relief(start))
}

fn Divider.find_plane(self, number: Int) -> Int? {
  @parts.find_where(part => part is :plane(known) and known == number)
}

fn Divider.plane_part(edit self, number: Int) -> u8 {
  if @find_plane(number) is some(index) { u8(index) } else { @add_part(:plane(number)) }
}

// A straight edge has the same split in cell after cell.
fn Divider.split_part(edit self, split: Split) -> u8 {
  for index in reverse max(@parts.size - 8, 0)..@parts.size {
    if @parts[index] is :split(earlier) and earlier == split { return u8(index) }
  }

  @add_part(:split(split))
}

fn Divider.add_part(edit self, part: Part) -> u8 {
  @parts.push(part)
  u8(@parts.size - 1)
}
