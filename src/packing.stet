// Puts a map's fitted tiles together as one tree, sharing planes between them.

part proofs/packing

import ./brick { Brick, Source }
import ./cells { sky_number }
import ./fitting { Division, Leaf, Tile, leaf_index }
import ./format
import ./grid { Area, Side, Square, brick_side, root_square }
import ./plane { Coordinate, Plane, Sample }
import ./rays { tile_side }
import ./search { Search }
import ./slack { Slack }
import ./writing { Builder, Link, quarter_of }

// Returns the area of each of a map's tiles, in reading order.
pub fn tile_areas(width: Side, height: Side) -> List<Area> {
  claim every x in 0..width {
    every y in 0..height {
      result.get(tile_number(width, x, y)) is some(area) and area.has(x, y)
    }
  }

  across = width.ceil_div(tile_side)
  List.filled_by(across * height.ceil_div(tile_side), i => {
    (x, y) = (i % across * tile_side, i / across * tile_side)
    Area { x, y, width: min(tile_side, width - x), height: min(tile_side, height - y) }
  })
}

// How many of the planes that were used last are tested before a new one is stored.
const max_recent = 256

type Packer {
  map: Area where it.x == 0 and it.y == 0,
  builder: Builder,
  sky: Int,
  recent: List<(Plane, Int)> = [],  // Planes and their numbers, the last used first.
}
  claim @builder.planes.get(@sky) == plane.sky
  claim every used in @recent { @builder.planes.get(used.1) == used.0 }

// Whether a ray is on the map, and its tile keeps it within its limits.
pub spec fn tiles_keep(width: Int, height: Int, tiles: [Tile], ray: Sample) -> Bool {
  ray.x < width
    and ray.y < height
    and tiles.get(tile_number(width, ray.x, ray.y)) is some(tile)
    and tile.keeps(ray)
}

pub spec fn tile_number(width: Int, x: Int, y: Int) -> Int {
  opaque
  y / tile_side * ((width + tile_side - 1) / tile_side) + x / tile_side
}

// The tiles are in the order of `tile_areas`.
pub fn assemble(width: Side, height: Side, take tiles: List<Tile>) -> List<u8> {
  claim appears_at(result, "SHP2", 0)
    and format.width(result) == width
    and format.height(result) == height
  claim every ray: Sample {
    if tiles_keep(width, height, tiles, ray) { ray.allows(format.depth(result, ray.x, ray.y)) }
  }

  var builder = Builder.new()
  sky = builder.add_plane(plane.sky)
  var packer = Packer { map: Area { x: 0, y: 0, width, height }, builder, sky }
  root =
    packer.add_square(root_square(width, height), edit tiles) else panic("the root is on the map")
  packer.builder.finish(width, height, root)
}

// Returns none if the square is off the map.
fn Packer.add_square(edit self, square: Square, edit tiles: [Tile]) -> Link? {
  decreases square.side
  proved require is_in_tree(square)
  proved require square.side >= tile_side
    or (square.x + square.y == 0 and max(@map.width, @map.height) <= square.side)
  claim @builder.extends(old @builder) and @map == old @map
  claim every ray: Sample {
    if @needs(old tiles, ray) {
      if square.has(ray.x, ray.y) { @keeps(result, square, ray) } else { @needs(tiles, ray) }
    }
  }

  area = try square.within(@map)
  if square.side <= tile_side {
    proof square_has_own_tile(@map, square)
    return @add_tile(square, replace(edit tiles[@tile_index(square.x, square.y)], :sky))
  }

  if @plane_for(area, tiles) is some(number) { return :plane(number) }

  var quarters: [Link?; 4] = [none; 4]
  for index in 0..4 {
    invariant every ray: Sample {
      if @needs(old tiles, ray) {
        if is_done(square, index, ray) {
          @quarters_keep(quarters, square, ray)
        } else {
          @needs(tiles, ray)
        }
      }
    }

    quarters[index] = @add_square(quarter(square, index), edit tiles)
  }

  @builder.join(quarters)
}

inline fn quarter(square: Square, index: Int) -> Square {
  proved require is_in_tree(square) and square.side > brick_side and 0 <= index < 4
  claim is_in_tree(result)
    and result.side == square.side / 2
    and bits_of(result) == bits_of(square) - 1

  claim every ray: Sample {
    result.has(ray.x, ray.y)
      == (square.has(ray.x, ray.y) and quarter_of(bits_of(square), ray) == index)
  } by {
    half_has_place(square.x, bits_of(square), index % 2, ray.x)
    half_has_place(square.y, bits_of(square), index / 2, ray.y)
  }

  square.quarter(index)
}

fn Packer.tile_index(self, x: Int, y: Int) -> Int {
  claim result == tile_number(@map.width, x, y)

  y / tile_side * @map.width.ceil_div(tile_side) + x / tile_side
}

// Returns the number of a plane that fits an area of several tiles. If one of them has no plane
// of its own, the planes have already failed there.
fn Packer.plane_for(edit self, area: Area, tiles: [Tile]) -> Int? {
  proved require area.x % tile_side == 0 and area.y % tile_side == 0
  claim @builder.extends(old @builder) and @map == old @map
  claim if result is some(number) {
    every ray: Sample {
      if @needs(tiles, ray) and area.has(ray.x, ray.y) { @plane_keeps(number, ray) }
    }
  }

  claim result is not none or every tightest(_, tested) returned corner { not tested.fits(corner) }

  slacks = try @slacks_in(area, tiles)
  if @known_plane(slacks) is some(number) { return number }
  var probes = slacks[0].corners()[..] + slacks[slacks.size - 1].corners()
  var search = Search.new(probes[0])
  (found, _) = try search.run(edit probes, trial => tightest(slacks, trial))
  proof allowed_plane_fits_all(slacks, found)
  @add_plane(found)
}

// Returns none unless each of an area's tiles has one plane.
fn Packer.slacks_in(self, area: Area, tiles: [Tile]) -> List<Slack>? {
  proved require area.x % tile_side == 0 and area.y % tile_side == 0
  claim if result is some(slacks) {
    every ray: Sample {
      if @needs(tiles, ray) and area.has(ray.x, ray.y) { slacks_keep(slacks, ray) }
    }
  }

  var slacks = List<Slack>(), y: Int = area.y
  while y < area.y + area.height {
    invariant y % tile_side == 0 and y >= 0 and @has_slacks_before(slacks, area, tiles, area.x, y)

    var x: Int = area.x
    while x < area.x + area.width {
      invariant x % tile_side == 0 and x >= 0 and @has_slacks_before(slacks, area, tiles, x, y)

      :whole(own) = tiles[@tile_index(x, y)] else return none
      slacks.push(own)
      x += tile_side
    }

    y += tile_side
  }

  slacks
}

fn tightest(slacks: [Slack], trial: Plane) -> Sample {
  claim if trial.room_at(result) >= 0 {
    every own in slacks { own.allows(trial) }
  }

  var found = slacks[0].corners()[0]
  for own in slacks {
    for corner in own.corners() {
      if trial.room(corner) < trial.room(found) { found = corner }
    }
  }

  found
}

fn Packer.add_tile(edit self, square: Square, take tile: Tile) -> Link? {
  proved require is_in_tree(square) and square.side <= tile_side
  claim @builder.extends(old @builder) and @map == old @map
  claim every ray: Sample {
    if tile.keeps(ray) and square.has(ray.x, ray.y) { @keeps(result, square, ray) }
  }

  match take tile {
    :sky => :plane(@sky)
    :whole(own) => :plane(@share(own))
    :divided(division) => {
      var leaves = @renumbered(division)
      @add_leaves(square, edit leaves)
    }
  }
}

// Returns a division's leaves, with the map's numbers for their planes.
fn Packer.renumbered(edit self, take division: Division) -> List<Leaf?> {
  spec given = old division
  claim @builder.extends(old @builder) and @map == old @map
  claim result.size == given.leaves.size
  claim every i, leaf in result { @stands_for_leaf(leaf, given, given.leaves[i]) }

  // A plane is only stored once something uses it.
  var numbers = List<Int?>.filled(division.planes.size, none)
  var leaves = replace(edit division.leaves, [])

  for i in 0..leaves.size {
    // The leaves before this one have the map's numbers, and the rest still have the tile's.
    invariant every at, leaf in leaves {
      if at < i {
        @stands_for_leaf(leaf, division, given.leaves[at])
      } else {
        leaf == given.leaves[at]
      }
    }

    match edit leaves[i] {
      none => {}
      some(:plane(number)) => number = @new_number(division, edit numbers, number)
      some(:brick(made)) => @renumber(division, edit numbers, edit made)
    }
  }

  leaves
}

inline fn Packer.renumber(edit self, division: Division, edit numbers: [Int?], edit made: Brick) {
  spec given = old made
  proved require @has_numbers(division, numbers)
  claim @builder.extends(old @builder) and @map == old @map
  claim @has_numbers(division, numbers) and @stands_for_leaf(:brick(made), division, :brick(given))

  for i in 0..made.parts.size {
    if edit made.parts[i] is :plane(number) { number = @new_number(division, edit numbers, number) }
  }

  proof renumbered_brick_keeps_rays(self, made, division, given)
}

inline fn Packer.new_number(
  edit self,
  division: Division,
  edit numbers: [Int?],
  number: Int,
) -> Int {
  proved require @has_numbers(division, numbers)
  claim @builder.extends(old @builder) and @map == old @map
  claim @has_numbers(division, numbers) and @stands_for(result, division, number)

  if number == sky_number { return @sky }
  if numbers[number - 1] is some(known) { return known }
  added = match division.planes[number - 1] {
    :own(own) => @builder.add_plane(own)
    :shared(index) => @share(division.slacks[index])
  }

  numbers[number - 1] = added
  added
}

fn Packer.add_leaves(edit self, square: Square, edit leaves: [Leaf?]) -> Link? {
  decreases square.side
  spec planes = old @builder.planes
  proved require is_in_tree(square) and square.side <= tile_side
  claim @builder.extends(old @builder) and @map == old @map
  claim every ray: Sample {
    if square.has(ray.x, ray.y) {
      if leaf_keeps(planes, leaf_of(old leaves, ray), ray) { @keeps(result, square, ray) }
    } else {
      if is_in_same_tile(square, ray) { leaf_of(leaves, ray) == leaf_of(old leaves, ray) }
    }
  }

  if square.side <= brick_side {
    proof square_has_own_leaf(square)
    return match try leaves[leaf_index(square.x, square.y)].take() {
      :plane(number) => :plane(number)
      :brick(added) => @builder.add_brick(added)
    }
  }

  var quarters: [Link?; 4] = [none; 4]
  for index in 0..4 {
    invariant every ray: Sample {
      if is_done(square, index, ray) {
        if leaf_keeps(planes, leaf_of(old leaves, ray), ray) {
          @quarters_keep(quarters, square, ray)
        }
      } else {
        if is_in_same_tile(square, ray) { leaf_of(leaves, ray) == leaf_of(old leaves, ray) }
      }
    }

    next = quarter(square, index)
    proof quarter_is_in_same_tile(square, next)
    quarters[index] = @add_leaves(next, edit leaves)
  }

  @builder.join(quarters)
}

// Returns the number of a plane that can stand for a tile's own.
fn Packer.share(edit self, own: Slack) -> Int {
  claim @builder.extends(old @builder) and @map == old @map
  claim 0 <= result < @builder.planes.size and every ray: Sample {
    if own.keeps(ray) { @plane_keeps(result, ray) }
  }

  @known_plane([own]) else @add_plane(own.plane)
}

fn Packer.known_plane(edit self, slacks: [Slack]) -> Int? {
  claim @builder.extends(old @builder) and @map == old @map
  claim if result is some(number) {
    0 <= number < @builder.planes.size and every ray: Sample {
      if slacks_keep(slacks, ray) { @plane_keeps(number, ray) }
    }
  } else {
    every used in old @recent {
      any own in slacks { not own.allows(used.0) }
    }
  }

  // One corner is enough to rule out nearly every plane.
  first = slacks[0].corners()[0]
  at = try @recent.find_where(((known, _)) => known.fits(first) and is_allowed(known, slacks))
  used = @recent.remove(at)
  @recent.insert(0, used)
  proof allowed_plane_fits_all(slacks, used.0)
  used.1
}

fn is_allowed(known: Plane, slacks: [Slack]) -> Bool {
  claim result == every own in slacks { own.allows(known) }

  for own in slacks {
    if not own.corners().all(corner => known.fits(corner)) { return false }
  }

  true
}

fn Packer.add_plane(edit self, added: Plane) -> Int {
  claim @builder.extends(old @builder) and @map == old @map
  claim @builder.planes.get(result) == added

  number = @builder.add_plane(added)
  @recent.insert(0, (added, number))
  @recent.truncate(max_recent)
  number
}
