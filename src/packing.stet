// Puts a map's fitted tiles together as one tree, sharing planes between them.

import ./cells { sky_number }
import ./fitting { Division, Tile, bricks_across }
import ./grid { Area, Side, Square, brick_side, root_square }
import ./plane { Plane, Sample }
import ./rays { tile_side }
import ./search { Search }
import ./slack { Slack }
import ./writing { Builder, Link }

// Returns the area of each of a map's tiles, in reading order.
pub fn tile_areas(width: Side, height: Side) -> List<Area> {
  var areas = List<Area>()
  for y in 0..height by tile_side {
    for x in 0..width by tile_side {
      areas.push(Area {
        x,
        y,
        width: min(tile_side, width - x),
        height: min(tile_side, height - y),
      })
    }
  }

  areas
}

// How many of the planes that were used last are tested before a new one is stored.
const max_recent = 256

type Packer {
  map: Area,
  builder: Builder,
  sky: Int,
  recent: List<(Plane, Int)> = [],  // Planes and their numbers, the last used first.
}

// The tiles are in the order of `tile_areas`.
pub fn assemble(width: Side, height: Side, take tiles: List<Tile>) -> List<u8> {
  var builder = Builder.new()
  sky = builder.add_plane(plane.sky)
  var packer = Packer { map: Area { x: 0, y: 0, width, height }, builder, sky }
  root =
    packer.add_square(root_square(width, height), edit tiles) else panic("the root is on the map")
  packer.builder.finish(width, height, root)
}

// Returns none if the square is off the map.
fn Packer.add_square(edit self, square: Square, edit tiles: [Tile]) -> Link? {
  decreases square.side

  area = try square.within(@map)
  if square.side <= tile_side {
    return @add_tile(square, replace(edit tiles[@tile_index(square.x, square.y)], :sky))
  }

  if @plane_for(area, tiles) is some(number) { return :plane(number) }

  var quarters: [Link?; 4] = [none; 4]
  for index in 0..4 {
    quarters[index] = @add_square(square.quarter(index), edit tiles)
  }

  @builder.join(quarters)
}

fn Packer.tile_index(self, x: Int, y: Int) -> Int {
  y / tile_side * @map.width.ceil_div(tile_side) + x / tile_side
}

// Returns the number of a plane that fits an area of several tiles. If one of them has no plane
// of its own, the planes have already failed there.
fn Packer.plane_for(edit self, area: Area, tiles: [Tile]) -> Int? {
  claim result is not none or every tightest(_, tested) returned corner { not tested.fits(corner) }

  var slacks = List<Slack>()
  for y in area.y..area.y + area.height by tile_side {
    for x in area.x..area.x + area.width by tile_side {
      :whole(slack) = tiles[@tile_index(x, y)] else return none
      slacks.push(slack)
    }
  }

  if @known_plane(slacks) is some(number) { return number }
  var probes = slacks[0].corners()[..] + slacks[slacks.size - 1].corners()
  var search = Search.new(probes[0])
  (found, _) = try search.run(edit probes, trial => tightest(slacks, trial))
  @add_plane(found)
}

fn tightest(slacks: [Slack], trial: Plane) -> Sample {
  var found = slacks[0].corners()[0]
  for slack in slacks {
    for corner in slack.corners() {
      if trial.room(corner) < trial.room(found) { found = corner }
    }
  }

  found
}

fn Packer.add_tile(edit self, square: Square, take tile: Tile) -> Link? {
  match take tile {
    :sky => :plane(@sky)
    :whole(slack) => :plane(@share(slack))
    :divided(division) => @add_division(square, division)
  }
}

fn Packer.add_division(edit self, square: Square, take division: Division) -> Link? {
  // A plane is only stored once something uses it.
  var numbers = List<Int?>.filled(division.planes.size, none)
  var leaves = take division.leaves
  for edit leaf in leaves {
    if edit leaf is some(found) {
      found.renumber(number => {
        if number == sky_number { return @sky }
        if numbers[number - 1] is some(known) { return known }
        added = match division.planes[number - 1] {
          :own(own) => @builder.add_plane(own)
          :shared(index) => @share(division.slacks[index])
        }

        numbers[number - 1] = added
        added
      })
    }
  }

  @add_leaves(square, edit leaves)
}

fn Packer.add_leaves(edit self, square: Square, edit leaves: [fitting.Leaf?]) -> Link? {
  decreases square.side

  if square.side <= brick_side {
    index = square.y % tile_side / brick_side * bricks_across + square.x % tile_side / brick_side
    return match try leaves[index].take() {
      :plane(number) => :plane(number)
      :brick(added) => @builder.add_brick(added)
    }
  }

  var quarters: [Link?; 4] = [none; 4]
  for index in 0..4 {
    quarters[index] = @add_leaves(square.quarter(index), edit leaves)
  }

  @builder.join(quarters)
}

// Returns the number of a plane that can stand for a tile's own.
fn Packer.share(edit self, slack: Slack) -> Int {
  @known_plane([slack]) else @add_plane(slack.plane)
}

fn Packer.known_plane(edit self, slacks: [Slack]) -> Int? {
  // One corner is enough to rule out nearly every plane.
  first = slacks[0].corners()[0]
  at = try @recent.find_where(((known, _)) => {
    known.fits(first) and slacks.all(slack => slack.corners().all(corner => known.fits(corner)))
  })

  used = @recent.remove(at)
  @recent.insert(0, used)
  used.1
}

fn Packer.add_plane(edit self, added: Plane) -> Int {
  number = @builder.add_plane(added)
  @recent.insert(0, (added, number))
  @recent.truncate(max_recent)
  number
}
