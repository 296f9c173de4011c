// Maps whose rays come a tile at a time.

import shadowpack { BackwardRay, Hit, open, pack, pack_tiles }
import tasks
import ./maps { solid }
import ./scenes { random_scene }

test "rays that come in tiles give the same bytes" {
  scene = random_scene(each(0..4), 530, 270)
  var areas = List<(Int, Int, Int, Int)>()
  bytes = pack_tiles(530, 270, (area, edit hits) => {
    areas.push((area.x, area.y, area.width, area.height))
    for i, edit hit in hits {
      if scene.cast(area.x + i % area.width, area.y + i / area.width) is some(found) { hit = found }
    }
  })

  expect bytes == pack(530, 270, (x, y) => scene.cast(x, y))
  expect areas[1..4] == [(256, 0, 256, 256), (512, 0, 18, 256), (0, 256, 256, 14)]
  expect areas.size == 6
}

test "tiles are asked for in order over several turns, and start as none each time" {
  var next = 0
  bytes = pack_tiles(256 * 20 - 3, 260, (area, edit hits) => {
    expect (area.x, area.y) == (next % 20 * 256, next / 20 * 256)
    expect hits.size == area.width * area.height and hits.all(hit => hit is none)
    if next % 3 > 0 { hits[area.width + 1] = solid(next, 0) }
    next += 1
  })

  map = open(bytes)
  expect next == 40
  for tile in 0..40 {
    depth = map.depth(tile % 20 * 256 + 1, tile / 20 * 256 + 1)
    expect depth == if tile % 3 > 0 { u32(tile) } else { none }
  }
}

test "rendering a tile may wait, as it does for a file or a GPU" {
  bytes = pack_tiles(300, 1, (_, edit hits) => {
    _ = tasks.sleep(1s)
    hits[0] = solid(5, 0)
  })

  expect open(bytes).depth(256, 0) == 5
}

type Unreadable {}

test "of several failures in tiles, the first is reported" {
  expect pack_tiles(1000, 2, (area, edit hits) => {
    if area.x == 768 { fail Unreadable {} }
    if area.x >= 256 { hits[5] = Hit { enter: 7, leave: 6 } }
  }) fails BackwardRay { x: 261, y: 0 }
}
