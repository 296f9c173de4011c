// The planes of one tile, and how a piece of it gets one: a plane that's known already, a known one
// that's been tilted to take the piece in, or else a new one.

import ./grid { Area, Square, all_rays, cell_side, for_each_bit }
import ./plane { Coordinate, Plane, Sample, unit }
import ./rays { Rays, tile_side }
import ./search { Search }
import ./slack { Slack }

// A whole square, or some of the rays of a cell.
pub data Piece { square: Square, rays: u64 = all_rays }

pub type Known {
  pub readonly slack: Slack,
  pub readonly cells: Int,  // How many cells it's used in.
  last_use: Int,
  search: Search,
}

// The uses of a plane are a list that's linked backward, and ends at -1.
data Use { piece: Piece, previous: Int }

// Planes are tested at one ray before any more, this many at once.
const lanes = 8

// Floats hold these exactly. A level is at the tile's first ray.
data Group { levels: [F64; lanes], slopes_x: [F64; lanes], slopes_y: [F64; lanes] }

// In a tile that has more planes, only its first and its latest are tested. The first cover the
// most.
const first_groups = 4
const latest_groups = 44

// A known plane that misses a piece by no more than this is probably on the same thin sheet, and
// only misses because it was fitted to too little of it.
const near_miss = 8 * unit

// Tilting a plane means testing it again on all its pieces, so a larger one is left as it is.
const max_tilted_cells = 32

pub type Planes {
  pub readonly known: List<Known> = [],
  groups: List<Group> = [],
  uses: List<Use> = [],
  probes: List<Sample> = [],
  nearby: List<Int> = [],
}

pub spec fn Piece.has(self, rays: Rays, x: Int, y: Int) -> Bool {
  @square.is_of_cells() and rays.has(@square, @rays, x, y)
}

// Whether a ray is in the use at some index, or in one that's linked before it.
spec fn is_in_uses(rays: Rays, uses: [Use], at: Int, x: Int, y: Int) -> Bool {
  decreases at

  if not (0 <= at < uses.size) { return false }
  Use { piece, previous } = uses[at]
  piece.has(rays, x, y) or (0 <= previous < at and is_in_uses(rays, uses, previous, x, y))
}

// Whether a ray has been given the plane at some index.
pub spec fn Planes.covers(self, rays: Rays, index: Int, x: Int, y: Int) -> Bool {
  0 <= index < @known.size and is_in_uses(rays, @uses, @known[index].last_use, x, y)
}

pub spec fn Planes.covers_piece(self, rays: Rays, index: Int, piece: Piece) -> Bool {
  every x: Coordinate {
    every y: Coordinate {
      if piece.has(rays, x, y) { @covers(rays, index, x, y) }
    }
  }
}

// Whether each plane fits every ray that it's been given, with the room that its slack says.
pub spec fn Planes.all_fit(self, rays: Rays) -> Bool {
  (every known in @known { known.last_use < @uses.size and known.slack.room >= 0 })
    and every index, known in @known {
      every x: Coordinate {
        every y: Coordinate {
          if @covers(rays, index, x, y) {
            known.slack.has(x, y, rays.room(known.slack.plane, x, y))
          }
        }
      }
    }
}

// Whether the planes still fit all of the rays that they had, though some may have been tilted.
pub spec fn Planes.extends(self, before: Planes, rays: Rays) -> Bool {
  @all_fit(rays) and every index: Size {
    every x: Coordinate {
      every y: Coordinate {
        if before.covers(rays, index, x, y) { @covers(rays, index, x, y) }
      }
    }
  }
}

spec fn fits_piece(rays: Rays, tested: Plane, piece: Piece, room: Int) -> Bool {
  room >= 0 and every x: Coordinate {
    every y: Coordinate {
      if piece.has(rays, x, y) { room <= rays.room(tested, x, y) }
    }
  }
}

pub fn Planes.new() -> Planes { Planes {} }

pub fn Planes.clear(edit self) {
  claim @known.is_empty()

  @known.clear()
  @groups.clear()
  @uses.clear()
}

// Whether each plane that a call has tested on some rays has missed one of them.
pub spec fn have_all_failed() -> Bool {
  every Rays.tightest(_, tested, _, _) returned tightest { not tested.fits(tightest) }
}

// Which planes a square may be given: only the known ones as they are, or tilted and new ones too.
pub type Choice = known_planes | any_plane

// Returns the index of a plane for a square whose rays all hit something.
pub fn Planes.for_square(
  edit self,
  rays: Rays,
  square: Square,
  area: Area,
  choice: Choice,
) -> Int? {
  proved require @all_fit(rays)
  claim @extends(old self, rays)
  claim if result is some(index) { @covers_piece(rays, index, Piece { square }) }
  claim result is not none or have_all_failed()

  // A plane's level at the middle of a line is the mean of those at its ends.
  (across, down) = ((area.width - 1) / 2, (area.height - 1) / 2)
  middle = rays.sample(area.x + across, area.y + down)
  @probes.clear()
  for (dx, dy) in [(across, down), (across, -down), (across, 0), (0, down)] {
    (a, b) = (rays.sample(middle.x - dx, middle.y - dy), rays.sample(middle.x + dx, middle.y + dy))
    if (a.low + b.low > 2 * middle.high) | (a.high + b.high < 2 * middle.low) { return none }
    @probes.push(a)
    @probes.push(b)
  }

  @probes.push(middle)

  // In a strip that's two rays wide, those are in one line, and leave its slope across undecided.
  if min(area.width, area.height) == 2 {
    (right, bottom) = (area.x + area.width - 1, area.y + area.height - 1)
    @probes.extend([
      rays.sample(right, area.y),
      rays.sample(area.x, bottom),
      rays.sample(right, bottom),
    ])
  }

  piece = Piece { square }
  match @best_known(rays, piece) {
    :fits(index) => index
    _ if choice is :known_planes => none
    :near(index) => match @tilt(rays, index, piece) {
      :done => index
      :failed(spare) => @add_new(rays, piece) else @add_spare(rays, spare, piece)
    }
    :far => @add_new(rays, piece)
  }
}

// What's found for some rays of a cell: the index of a plane, or else the slopes that they follow.
pub type Found = plane(Int) | trend(Plane)

// The rays have all hit something.
pub fn Planes.for_rays(edit self, rays: Rays, cell: Square, set: u64) -> Found {
  proved require cell.side == cell_side
  proved require @all_fit(rays)
  claim @extends(old self, rays)
  claim if result is :plane(index) {
    @covers_piece(rays, index, Piece { square: cell, rays: set })
  }

  claim result is :plane(_) or have_all_failed()

  piece = Piece { square: cell, rays: set }
  corners = triangle(rays, cell, set)
  @probes.clear()
  for corner in corners { @probes.push(corner) }
  best = @best_known(rays, piece)
  if best is :fits(index) { return :plane(index) }

  // The plane through three rays can only be off by a few times their thickness.
  trend = plane_through(corners) else return :trend(Plane { base: 0 })
  (least, most) = rays.lift_range(trend, cell, set)
  var thickest = 0
  for corner in corners { thickest = max(thickest, corner.high - corner.low) }
  if least - most > 2 * thickest { return :trend(trend) }

  var spare: (Plane, Int)? = none
  if best is :near(near) {
    match @tilt(rays, near, piece) {
      :done => return :plane(near)
      :failed(tried) => spare = tried
    }
  }

  if least <= most {
    centered = trend.raised((least + most) / 2)
    return :plane(@add(rays, centered, Search.new(corners[0]), piece, (most - least) / 2))
  }

  added = @add_new(rays, piece) else @add_spare(rays, spare, piece)
  if added is some(index) { :plane(index) } else { :trend(trend) }
}

// Returns the known plane that fits the most of a set, out of those that fit its first or its last
// ray, and the rays that it fits. Call `adopt` to use it for them.
pub fn Planes.largest_share(edit self, rays: Rays, cell: Square, set: u64) -> (Int, u64) {
  proved require @all_fit(rays)
  claim @extends(old self, rays)

  var best = 0, share = u64(0)
  for ray in [set.trailing_zeros(), set.bit_width() - 1] {
    find_nearby(@groups, rays.sample_in(cell, ray), 0, edit @nearby)
    for index in @nearby {
      fitted = rays.fitted_by(@known[index].slack.plane, cell) & set
      if fitted.count_ones() > share.count_ones() { (best, share) = (index, fitted) }
    }
  }

  (best, share)
}

// Returns the index of the known plane that fits some samples with the most room.
pub fn Planes.roomiest_known(self, samples: [Sample]) -> Int? {
  var nearby = List<Int>(), best: Int? = none, best_room = -1
  find_nearby(@groups, samples[0], 0, edit nearby)
  for index in nearby {
    var room = Int.max_value()
    for sample in samples { room = min(room, @known[index].slack.plane.room(sample)) }
    if room > best_room { (best, best_room) = (index, room) }
  }

  best
}

// Uses a known plane for a piece, if it fits.
pub fn Planes.adopt(edit self, rays: Rays, index: Int, piece: Piece) -> Bool {
  proved require @all_fit(rays)
  claim @extends(old self, rays)
  claim if result { @covers_piece(rays, index, piece) }

  known = @known[index].slack.plane
  room = known.room(rays.tightest(known, piece.square, piece.rays))
  if room >= 0 { @add_use(rays, index, piece, room) }
  room >= 0
}

type Match = fits(Int) | near(Int) | far

// Uses a known plane for a piece, or else finds the one that comes nearest to the probes.
fn Planes.best_known(edit self, rays: Rays, piece: Piece) -> Match {
  proved require @all_fit(rays)
  claim @extends(old self, rays)
  claim if result is :fits(index) { @covers_piece(rays, index, piece) }
  claim result is :fits(_) or have_all_failed()

  find_nearby(@groups, @probes[0], near_miss, edit @nearby)
  var best: Match = :far, best_room = -near_miss
  for i in 0..@nearby.size {
    index = @nearby[i]
    known = @known[index].slack.plane
    var room = Int.max_value()
    for probe in @probes { room = min(room, known.room(probe)) }
    if room >= 0 {
      room = known.room(rays.tightest(known, piece.square, piece.rays))
      if room >= 0 {
        @add_use(rays, index, piece, room)
        return :fits(index)
      }
    }

    if room > best_room and @known[index].cells <= max_tilted_cells {
      (best, best_room) = (:near(index), room)
    }
  }

  best
}

// Lists the planes that pass within some distance of a sample, latest first.
simd fn find_nearby(groups: [Group], sample: Sample, distance: Int, edit nearby: List<Int>) {
  nearby.clear()
  (x, y) = (F64(sample.x % tile_side), F64(sample.y % tile_side))
  (low, high) = (F64(sample.low - distance), F64(sample.high + distance))
  var at = groups.size
  while at > 0 {
    at = if groups.size - at == latest_groups { min(at, first_groups) - 1 } else { at - 1 }
    group = groups[at]
    var found = u64(0)
    for k in 0..lanes {
      level = group.levels[k] + group.slopes_x[k] * x + group.slopes_y[k] * y
      found |= if (low <= level) & (level <= high) { u64(1) << k } else { 0 }
    }

    while found != 0 {
      lane = found.bit_width() - 1
      nearby.push(lanes * at + lane)
      found ^= u64(1) << lane
    }
  }
}

// A tilt that fails may have tried a plane that fits the new piece alone, with some room. That's a
// spare, for when a new search misses it.
type Tilt = done | failed((Plane, Int)?)

// Resumes a known plane's search, so that it fits another piece as well as all its own.
fn Planes.tilt(edit self, rays: Rays, index: Int, piece: Piece) -> Tilt {
  proved require @all_fit(rays)
  claim @extends(old self, rays)
  claim if result is :done { @covers_piece(rays, index, piece) }
  claim if result is :failed(some((spare, room))) { fits_piece(rays, spare, piece, room) }
  claim result is not :failed(none) or have_all_failed()

  var search = @known[index].search, spare: (Plane, Int)? = none
  (last_use, probe_count) = (@known[index].last_use, @probes.size)
  found = search.run(edit @probes, trial => {
    own = rays.tightest(trial, piece.square, piece.rays)
    if not trial.fits(own) { return own }
    spare = (trial, trial.room(own))
    tightest_in_uses(rays, trial, @uses, last_use, own)
  })

  @probes.truncate(probe_count)
  (tilted, room) = found else return :failed(spare)
  @replace_plane(rays, index, tilted, search, room)
  @add_use(rays, index, piece, room)
  :done
}

inline fn Planes.replace_plane(
  edit self,
  rays: Rays,
  index: Int,
  tilted: Plane,
  take search: Search,
  room: Int,
) {
  proved require @all_fit(rays) and 0 <= index < @known.size
  proved require fits_uses(rays, tilted, @uses, @known[index].last_use, room)
  claim @extends(old self, rays) and index < @known.size and @known[index].slack.plane == tilted

  edit known = @known[index]
  (known.search, known.slack.plane, known.slack.room) = (search, tilted, room)
  @place(rays, index)
}

spec fn fits_uses(rays: Rays, tested: Plane, uses: [Use], last_use: Int, room: Int) -> Bool {
  room >= 0 and every x: Coordinate {
    every y: Coordinate {
      if is_in_uses(rays, uses, last_use, x, y) { room <= rays.room(tested, x, y) }
    }
  }
}

// Goes on from one sample to the pieces of a list of uses, until the plane fails.
inline fn tightest_in_uses(
  rays: Rays,
  trial: Plane,
  uses: [Use],
  last_use: Int,
  first: Sample,
) -> Sample {
  claim trial.room_at(result) <= trial.room_at(first)
  claim if trial.fits(result) {
    fits_uses(rays, trial, uses, last_use, trial.room_at(result))
  }

  var tightest = first, at = last_use
  while at >= 0 and trial.fits(tightest) {
    invariant trial.room_at(tightest) <= trial.room_at(first)
    invariant every x: Coordinate {
      every y: Coordinate {
        is_done = is_in_uses(rays, uses, last_use, x, y) and not is_in_uses(rays, uses, at, x, y)
        if is_done and trial.fits(tightest) { trial.room_at(tightest) <= rays.room(trial, x, y) }
      }
    }

    earlier = uses[at]
    sample = rays.tightest(trial, earlier.piece.square, earlier.piece.rays)
    if trial.room(sample) < trial.room(tightest) { tightest = sample }
    at = earlier.previous
  }

  tightest
}

fn Planes.add_spare(edit self, rays: Rays, spare: (Plane, Int)?, piece: Piece) -> Int? {
  proved require if spare is some((added, room)) { fits_piece(rays, added, piece, room) }
  proved require @all_fit(rays)
  claim @extends(old self, rays)
  claim if result is some(index) { @covers_piece(rays, index, piece) }

  (added, room) = try spare
  @add(rays, added, Search.new(@probes[0]), piece, room)
}

// Adds a plane for a piece, if it fits.
pub fn Planes.offer(edit self, rays: Rays, offered: Plane, piece: Piece) -> Int? {
  proved require @all_fit(rays)
  claim @extends(old self, rays)
  claim if result is some(index) { @covers_piece(rays, index, piece) }
  claim result is not none or have_all_failed()

  tightest = rays.tightest(offered, piece.square, piece.rays)
  if not offered.fits(tightest) { return none }
  @add(rays, offered, Search.new(tightest), piece, offered.room(tightest))
}

fn Planes.add_new(edit self, rays: Rays, piece: Piece) -> Int? {
  proved require @all_fit(rays)
  claim @extends(old self, rays)
  claim if result is some(index) { @covers_piece(rays, index, piece) }
  claim result is not none or have_all_failed()

  var search = Search.new(@probes[0])
  (found, room) =
    try search.run(edit @probes, trial => rays.tightest(trial, piece.square, piece.rays))
  @add(rays, found, search, piece, room)
}

// Adds a plane that fits a piece with some room, and returns its index.
fn Planes.add(
  edit self,
  rays: Rays,
  added: Plane,
  take search: Search,
  piece: Piece,
  room: Int,
) -> Int {
  proved require fits_piece(rays, added, piece, room)
  proved require @all_fit(rays)
  claim @extends(old self, rays)
  claim @covers_piece(rays, result, piece)

  index = @known.size
  slack = Slack { plane: added, area: area_of(rays, piece), room }
  @known.push(Known { slack, cells: 0, last_use: -1, search })
  if index % lanes == 0 {
    @groups.push(Group {
      levels: [F64.infinity(); lanes],
      slopes_x: [0.0; lanes],
      slopes_y: [0.0; lanes],
    })
  }

  @place(rays, index)
  @add_use(rays, index, piece, room)
  index
}

fn Planes.place(edit self, rays: Rays, index: Int) {
  placed = @known[index].slack.plane
  edit group = @groups[index / lanes]
  group.levels[index % lanes] = F64(placed.level(rays.area.x, rays.area.y))
  group.slopes_x[index % lanes] = F64(placed.slope_x)
  group.slopes_y[index % lanes] = F64(placed.slope_y)
}

fn Planes.add_use(edit self, rays: Rays, index: Int, piece: Piece, room: Int) {
  proved require 0 <= index < @known.size
    and fits_piece(rays, @known[index].slack.plane, piece, room)
  proved require @all_fit(rays)
  claim @extends(old self, rays)
  claim @covers_piece(rays, index, piece)

  added = Use { piece, previous: @known[index].last_use }
  prove every at: Int {
    every x: Coordinate {
      every y: Coordinate {
        if at < @uses.size {
          is_in_uses(rays, @uses + [added], at, x, y) == is_in_uses(rays, @uses, at, x, y)
        }
      }
    }
  }

  @uses.push(added)
  edit known = @known[index]
  known.last_use = @uses.size - 1
  known.cells += piece.square.side * piece.square.side / (cell_side * cell_side)
  known.slack.extend(area_of(rays, piece), room)
}

inline fn area_of(rays: Rays, piece: Piece) -> Area {
  piece.square.within(rays.area) else panic("a piece is on the map")
}

// Returns a set's first and last rays, and the one that's farthest from the line between them.
fn triangle(rays: Rays, cell: Square, set: u64) -> [Sample; 3] {
  (first, last) = (set.trailing_zeros(), set.bit_width() - 1)
  (across, down) = ((last & 7) - (first & 7), (last >> 3) - (first >> 3))

  // This has 64 times a ray's distance, plus its bit.
  var farthest = first
  for row in first >> 3..=last >> 3 {
    line = (set >> (8 * row)) & 0xff
    if line == 0 { continue }
    for column in [line.trailing_zeros(), line.bit_width() - 1] {
      distance = ((column - (first & 7)) * down - (row - (first >> 3)) * across).abs()
      farthest = max(farthest, 64 * distance + 8 * row + column)
    }
  }

  [rays.sample_in(cell, first), rays.sample_in(cell, last), rays.sample_in(cell, farthest & 63)]
}

// Returns the plane through the middles of three samples, or none if it's too steep. If they're in
// a line, it slopes only along that.
pub fn plane_through(corners: [Sample; 3]) -> Plane? {
  [a, b, c] = corners
  (bx, by, bz) = (F64(b.x - a.x), F64(b.y - a.y), F64(b.low + b.high - a.low - a.high))
  var cx = F64(c.x - a.x), cy = F64(c.y - a.y), cz = F64(c.low + c.high - a.low - a.high)
  if bx * cy == by * cx { (cx, cy, cz) = (-by, bx, 0.0) }
  scale = if a == b { 0.0 } else { 0.5 / (bx * cy - by * cx) }
  slope_x =
    try ((bz * cy - cz * by) * scale).round_half_even().to_int(-plane.max_slope, plane.max_slope)
  slope_y =
    try ((cz * bx - bz * cx) * scale).round_half_even().to_int(-plane.max_slope, plane.max_slope)
  Plane { base: (a.low + a.high) / 2 - slope_x * a.x - slope_y * a.y, slope_x, slope_y }
}
