import random
import ./brick { Brick, Part, Split }
import ./grid { Square, root_square }
import ./opening
import ./surface { Relief, stored_bits }
import ./writing { Builder }

// Every surface is within a few units of this depth, so that a small error would show.
const middle = 1000

fn any_brick(edit rng: random.Rng) -> Brick {
  var made = Brick { cells: [0; 64], parts: [:plane(0), :plane(1), :plane(2)], reliefs: [] }
  for _ in 0..rng.below(4) {
    (bits, shift) = (stored_bits(rng.below(33)), rng.below(3))
    var heights = [u32(0); 64]
    for edit height in heights { height = u32(rng.below(1 << min(bits, rng.below(34)))) }
    made.parts.push(:relief(made.reliefs.size))
    relief = Relief {
      base: middle - 3,
      slope_x: i32(rng.between(-1, 1)),
      slope_y: 1,
      bits,
      shift,
      top: rng.below(4),
    }

    relief.write(heights, 7, edit made.reliefs)
  }

  surfaces = made.parts.size
  parts = surfaces + rng.below(6)
  for index in surfaces..parts {
    later = index + 1 + rng.below(3)
    (inside, outside) =
      (rng.below(surfaces), if later < parts { later } else { rng.below(surfaces) })
    made.parts.push(:split(Split {
      mask: rng.next() & rng.next(),
      inside: u16(inside),
      outside: u16(outside),
    }))
  }

  for edit cell in made.cells {
    cell = if rng.chance(0.7) { 0 } else { u8(rng.below(parts)) }
  }

  made
}

fn Builder.add_any(edit self, square: Square, edit rng: random.Rng) -> writing.Link? {
  if square.x >= 200 or square.y >= 200 or rng.chance(0.1) { return :plane(rng.below(3)) }
  if square.side == 64 {
    return if rng.chance(0.6) { :plane(0) } else { @add_brick(any_brick(edit rng)) }
  }

  var quarters: [writing.Link?; 4] = [none; 4]
  for i in 0..4 { quarters[i] = @add_any(square.quarter(i), edit rng) }
  @join(quarters)
}

// The plain version, which tests each ray by itself.
fn ray_by_ray(map: Tree, patch: Patch) -> u64 {
  var found = u64(0)
  for row in 0..patch.height {
    for column in 0..patch.width {
      (x, y) = (patch.x + column, patch.y + row)
      depth = patch.depth + patch.slope_x * column + patch.slope_y * row
      if 0 <= x < map.width and 0 <= y < map.height and depth > map.depth(x, y) {
        found |= u64(1) << (8 * row + column)
      }
    }
  }

  found
}

test "patches agree with single rays in any tree" (seed: u32, is_deep: Bool, has_shortcuts: Bool) {
  var rng = random.new(seed), builder = Builder.new()
  for _ in 0..3 {
    (slope_x, slope_y) = (rng.between(-99, 99), rng.between(-99, 99))
    _ = builder.add_plane(Plane {
      base: middle * unit + rng.between(-9999, 9999),
      slope_x,
      slope_y,
    })
  }

  (width, height) = (if is_deep { 20_000 } else { 120 + rng.below(80) }, 120 + rng.below(80))
  root = try builder.add_any(root_square(width, height), edit rng)
  bytes = builder.finish(width, height, root)
  map = opening.open(bytes, if has_shortcuts { tree.from_root } else { 0 })
  for _ in 0..300 {
    patch = Patch {
      x: rng.between(-9, 200),
      y: rng.between(-9, 200),
      width: 1 + rng.below(8),
      height: 1 + rng.below(8),
      depth: middle + rng.between(-4, 1 << rng.below(1 + rng.below(33))),
      slope_x: rng.between(-1, 1),
      slope_y: rng.between(-1, 1),
    }

    expected = ray_by_ray(map, patch)
    expect shadows(map, patch) == expected
    if 0 <= patch.x < map.direct_width and 0 <= patch.y < map.direct_height {
      expect direct_shadows(map, patch, patch.x, patch.y) == expected
    }
  }
}

// A patch reads furthest past a relief that has wide heights, and only its first row stored.
test "a map with too little padding is refused, or else read without a panic" {
  var builder = Builder.new(), reliefs = List<u8>()
  Relief { base: middle, slope_x: 0, slope_y: 0, bits: 32, shift: 0, top: 0 }.write(
    [0; 64],
    0,
    edit reliefs,
  )
  root = builder.add_brick(Brick { cells: [0; 64], parts: [:relief(0)], reliefs })
  whole = builder.finish(64, 64, root)
  for cut in 0..80 {
    var bytes = copy whole[..whole.size - cut]
    bytes.store_le32(16, u32(bytes.size))
    map = opening.open(bytes) catch _ {
      expect cut > 0
      continue
    }

    patch = Patch { x: 7, y: 7, width: 4, height: 4, depth: middle + 1 }
    expect shadows(map, patch) == ray_by_ray(map, patch)
  }
}
