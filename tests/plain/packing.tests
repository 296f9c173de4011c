// The plain packer, which the package had before it was tuned. It writes the first format, so tests
// use it both to judge the fast packer and to make the maps that older programs saved.

import ../../src/grid { Area, Side, Square, root_square }
import ../../src/hits { Hit }
import ../../src/plane { Plane, Sample }
import ../../src/slack { Slack }
import ./bricks { Piece }
import ./fitting { Tile, sky_index }
import ./rays { Rays, tile_side }
import ./search
import ./surfaces { Surface }
import ./writing { Builder, Link }

pub fn pack(width: Side, height: Side, cast: fn(Int, Int) -> Hit?) -> List<u8> {
  var loaded = Rays.new(), tiles = List<Tile>()
  for area in tile_areas(width, height) {
    loaded.load(area, (x, y) => cast(x, y))
    tiles.push(fitting.fit_tile(loaded))
  }

  assemble(width, height, tiles)
}

// Returns the area of each of a map's tiles, in reading order.
pub fn tile_areas(width: Side, height: Side) -> List<Area> {
  var areas = List<Area>()
  for y in 0..height by tile_side {
    for x in 0..width by tile_side {
      areas.push(Area {
        x,
        y,
        width: min(tile_side, width - x),
        height: min(tile_side, height - y),
      })
    }
  }

  areas
}

// How many of the planes that were used last are tested before a new one is stored.
const max_recent = 256

type Packer {
  map: Area,
  builder: Builder,
  sky: Int,
  recent: List<(Plane, Int)> = [],  // Planes and where they're stored, the last used first.
}

// The tiles are in the order of `tile_areas`.
pub fn assemble(width: Side, height: Side, tiles: [Tile]) -> List<u8> {
  var builder = Builder.new()
  sky = builder.add_surface(Surface { plane: plane.sky })
  var packer = Packer { map: Area { x: 0, y: 0, width, height }, builder, sky }
  root = packer.add_square(root_square(width, height), tiles) else panic("the root is on the map")
  packer.builder.finish(width, height, root)
}

// Returns none if the square is off the map.
fn Packer.add_square(edit self, square: Square, tiles: [Tile]) -> Link? {
  decreases square.side

  area = try square.within(@map)
  if square.side <= tile_side {
    return @add_tile(square, tiles[@tile_index(square.x, square.y)])
  }

  if @plane_for(area, tiles) is some(start) { return :surface(start) }

  var quarters: [Link?; 4] = [none; 4]
  for index in 0..4 { quarters[index] = @add_square(square.quarter(index), tiles) }
  @builder.join(quarters)
}

fn Packer.tile_index(self, x: Int, y: Int) -> Int {
  y / tile_side * @map.width.ceil_div(tile_side) + x / tile_side
}

// Returns where a plane is stored that fits an area of several tiles. If one of them has no plane
// of its own, the planes have already failed there.
fn Packer.plane_for(edit self, area: Area, tiles: [Tile]) -> Int? {
  var slacks = List<Slack>()
  for y in area.y..area.y + area.height by tile_side {
    for x in area.x..area.x + area.width by tile_side {
      :whole(slack) = tiles[@tile_index(x, y)] else return none
      slacks.push(slack)
    }
  }

  if @known_plane(slacks) is some(start) { return start }
  probes = slacks[0].corners()[..] + slacks[slacks.size - 1].corners()
  (found, _) = try search.fit_many(probes, trial => tightest(slacks, trial))
  @add_plane(found)
}

fn tightest(slacks: [Slack], trial: Plane) -> Sample {
  var found = slacks[0].corners()[0]
  for slack in slacks {
    for corner in slack.corners() {
      if trial.room(corner) < trial.room(found) { found = corner }
    }
  }

  found
}

fn Packer.add_tile(edit self, square: Square, tile: Tile) -> Link? {
  match tile {
    :sky => :surface(@sky)
    :whole(slack) => :surface(@share(slack))
    :divided(division) => {
      var starts = List<Int>()
      for index, fitted in division.surfaces {
        starts.push(match division.slacks.get(index) {
          some(slack) => @share(slack)
          none => if index == sky_index { @sky } else { @builder.add_surface(fitted) }
        })
      }

      pieces = division.pieces.map(piece => Piece { ..piece, surface: starts[piece.surface] })
      @builder.add_pieces(square, pieces)
    }
  }
}

// Returns where a plane is stored that can stand for a tile's own.
fn Packer.share(edit self, slack: Slack) -> Int {
  @known_plane([slack]) else @add_plane(slack.plane)
}

fn Packer.known_plane(edit self, slacks: [Slack]) -> Int? {
  at = try @recent.find_where(((known, _)) => {
    slacks.all(slack => slack.corners().all(corner => known.fits(corner)))
  })

  used = @recent.remove(at)
  @recent.insert(0, used)
  used.1
}

fn Packer.add_plane(edit self, added: Plane) -> Int {
  start = @builder.add_surface(Surface { plane: added })
  @recent.insert(0, (added, start))
  @recent.truncate(max_recent)
  start
}
