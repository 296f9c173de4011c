// Prints a digest of the bytes that some maps pack to, and fails if `pack` and `pack_tiles` differ.

import codec
import sha256
import shadowpack { Hit, Side }
import ../tests/scramble { scramble }
import ../bench/scenery { Scenery }

data WaysDiffer { title: Text }

fn main() {
  // Neither map is a whole number of tiles or turns. The first is large enough for batches of
  // several tiles, and its last batch is short.
  scenery = Scenery.new(0, 4096)
  print_digest("level", 3800, 3300, (x, y) => scenery.rays[y * scenery.side + x])
  print_digest("specks", 1700, 1100, (x, y) => {
    layer = scramble(x, y) % 5
    enter = 500_000_000 * layer + (7 + 60 * layer) * x + 23 * y
    if layer == 0 { none } else { Hit { enter: u32(enter), leave: u32(enter + 1000) } }
  })
}

fn print_digest(title: Str, width: Side, height: Side, cast: pure fn(Int, Int) -> Hit?) {
  by_ray = shadowpack.pack(width, height, (x, y) => cast(x, y))
  by_tile = shadowpack.pack_tiles(width, height, (area, edit hits) => {
    for i, edit hit in hits { hit = cast(area.x + i % area.width, area.y + i / area.width) }
  })

  if by_ray != by_tile { fail WaysDiffer { title } }
  Console.print("digest: {codec.hex(sha256.sha256(by_ray))}, for the {title}")
}
