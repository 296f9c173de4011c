// What the tests of plain maps share: ways to pack one, and checks of its answers.

import random
import shadowpack { Hit, Patch, ShadowMap, open, pack }
import ./plain/packing as plain

pub type SmallSide = Int where 1 <= it <= 140

pub type Version = first | current

pub fn pack_as(
  version: Version,
  width: Int,
  height: Int,
  cast: pure fn(Int, Int) -> Hit?,
) -> List<u8> {
  match version {
    :first => plain.pack(width, height, (x, y) => cast(x, y))
    :current => pack(width, height, (x, y) => cast(x, y))
  }
}

pub fn solid(enter: Int, thickness: Int) -> Hit {
  Hit { enter: u32(enter), leave: u32(enter + thickness) }
}

// A small map that has nodes, bricks, masks, planes and a relief.
pub fn sample_map(version: Version) -> List<u8> {
  pack_as(version, 136, 16, (x, y) => {
    if x < 8 and y < 8 { return solid((x * 77 + y * 13).pow(2) % 50, 0) }
    if x + y < 40 { none } else if x - y < 70 { solid(900 + 3 * x, 9) } else { solid(200 + y, 9) }
  })
}

// Holds every ray to the spec's words, with nothing from the package but its answers.
pub fn expect_faithful(bytes: [u8], width: Int, height: Int, cast: fn(Int, Int) -> Hit?) {
  map = open(bytes)
  expect map.width() == width and map.height() == height
  for y in 0..height {
    for x in 0..width {
      if cast(x, y) is some(hit) {
        expect map.depth(x, y) is some(depth) and hit.enter <= depth <= hit.leave
        expect not map.is_shadowed(x, y, hit.enter)
        expect map.is_shadowed(x, y, max(Int(hit.enter) + 1, Int(hit.leave)))
      } else {
        expect map.depth(x, y) is none and not map.is_shadowed(x, y, Int.max_value())
      }
    }
  }
}

// Returns the packed size.
pub fn expect_round_trip(width: Int, height: Int, cast: pure fn(Int, Int) -> Hit?) -> Int {
  bytes = pack(width, height, (x, y) => cast(x, y))
  expect_faithful(bytes, width, height, (x, y) => cast(x, y))
  bytes.size
}

// What `shadows` has to return, from single tests.
pub fn one_by_one(map: ShadowMap, patch: Patch) -> u64 {
  var found = u64(0)
  for row in 0..patch.height {
    for column in 0..patch.width {
      depth = patch.depth + patch.slope_x * column + patch.slope_y * row
      if map.is_shadowed(patch.x + column, patch.y + row, depth) {
        found |= u64(1) << (8 * row + column)
      }
    }
  }

  found
}

// Patches lie along the stored surfaces, where an error of one unit would show.
pub fn expect_patches_agree_in(bytes: [u8], seed: Int) {
  map = open(bytes)
  (width, height) = (map.width(), map.height())
  var rng = random.new(seed)
  for _ in 0..400 {
    (x, y) = (rng.between(-9, width), rng.between(-9, height))
    stored = Int(map.depth(max(x, 0), max(y, 0)) else u32.max_value())
    jitter = 1 << rng.below(1 + rng.below(33))
    patch = Patch {
      x,
      y,
      width: 1 + rng.below(8),
      height: 1 + rng.below(8),
      depth: stored + rng.between(-jitter, jitter),
      slope_x: Int(map.depth(x + 1, y) else u32(stored)) - stored + rng.between(-1, 1),
      slope_y: Int(map.depth(x, y + 1) else u32(stored)) - stored + rng.between(-1, 1),
    }

    expect map.shadows(patch) == one_by_one(map, patch)
  }
}

// A map of only the sky has a header, the sky's plane and padding. Any other plane adds to that.
pub const sky_size = 40 + 18 + 64
pub const one_plane_size = sky_size + 18
