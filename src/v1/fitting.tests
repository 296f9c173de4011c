import ../../tests/scenes { Disc, Scene, random_scene }
import ../grid { all_rays, has_bit }
import ../hits { Hit }

type TileSide = Int where 1 <= it <= 100

fn fitted(width: Int, height: Int, cast: fn(Int, Int) -> Hit?) -> Division {
  var loaded = Rays.new()
  loaded.load(Area { x: 0, y: 0, width, height }, (x, y) => cast(x, y))
  divide_tile(loaded)
}

fn slab(depth: Int) -> Hit { Hit { enter: u32(depth), leave: u32(depth + 20) } }

test "each ray is in one piece, whose surface is inside its interval" (
  seed: u32,
  width: TileSide,
  height: TileSide,
) {
  scene = random_scene(seed, width, height)
  tile = fitted(width, height, (x, y) => scene.cast(x, y))
  var counts = List.filled(width * height, 0)
  for Piece { square, rays: set, surface: index } in tile.pieces {
    var bytes = List<u8>()
    tile.surfaces[index].write(edit bytes)
    bytes.grow_by(7, 0)
    for y in square.y..min(square.y + square.side, height) {
      for x in square.x..min(square.x + square.side, width) {
        if not has_bit(set, y % 8 * 8 + x % 8) { continue }
        counts[y * width + x] += 1
        depth = surface.depth_at(bytes, 0, x, y)
        expect match scene.cast(x, y) {
          some(hit) => hit.enter <= depth <= hit.leave
          none => depth == plane.sky_depth
        }
      }
    }
  }

  expect counts.all(count => count == 1)
}

// Whether a square's rays all miss, or all hit one flat disc, away from the ends of the depths.
fn has_known_plane(scene: Scene, square: Square) -> Bool {
  nearest = scene.nearest(square.x, square.y)
  if nearest is some(i) and not is_flat(scene.discs[i]) { return false }
  for y in square.y..min(square.y + square.side, scene.height) {
    for x in square.x..min(square.x + square.side, scene.width) {
      if scene.nearest(x, y) != nearest { return false }
      if scene.cast(x, y) is some(hit) and (hit.enter == 0 or hit.leave == u32.max_value()) {
        return false
      }
    }
  }

  true
}

// A disc that's under two units thick has a plane that only just fits, which the search may miss.
fn is_flat(disc: Disc) -> Bool { disc.texture is :smooth and disc.thickness >= 2 }

test "a square that has a plane is never subdivided" (
  seed: u32,
  width: TileSide,
  height: TileSide,
) {
  scene = random_scene(seed, width, height)
  for piece in fitted(width, height, (x, y) => scene.cast(x, y)).pieces {
    side = if piece.rays == all_rays { 2 * piece.square.side } else { cell_side }
    divided = Square { x: piece.square.x / side * side, y: piece.square.y / side * side, side }
    expect side > tile_side or not has_known_plane(scene, divided)
  }
}

test "one plane passes through a rough wall's slack" {
  tile = fitted(256, 256, (x, y) => slab(1000 + 30 * x + 7 * y + (x * y) % 18))
  expect tile.pieces.size == 1
}

test "a floor that's seen through bars has one plane, and so do the bars" {
  tile = fitted(256, 256, (x, y) => slab(if x % 50 < 20 { 100 + y } else { 9000 + 5 * x }))
  expect tile.surfaces.size == 3
}
