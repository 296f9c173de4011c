// Maps that earlier versions of the package saved, with the answers that those versions read from
// them. Never write these again: a failure here means that a game's saved maps would change.
//
// The first format's are from commit 01b8df6, and the second's from 84c550f. A yard has sky, a
// floor, meshes, leaves and reliefs of up to 32 bits. The strips are as long as a map can be, and
// end in a very steep plane.

import shadowpack { Patch, ShadowMap }
import ./maps { one_by_one }

pub table Saved | width: Int | height: Int | digest: u64 {
  first_yard    | 203        | 141         | 14_685_942_170_470_926_430
  first_wide    | 1 << 20    | 2           | 16_106_849_640_542_420_277
  first_tall    | 2          | 1 << 20     | 17_333_718_058_892_080_805
  second_yard   | 203        | 141         | 11_370_866_746_899_456_789
  second_wide   | 1 << 20    | 2           | 18_031_613_385_674_472_404
  second_tall   | 2          | 1 << 20     | 16_462_822_613_765_151_461
}

const files = embed "saved/"

pub fn Saved.bytes(self) -> List<u8> {
  for (name, bytes) in files {
    if name == "{@name}.shp" { return copy bytes }
  }

  panic("each saved map has a file")
}

// A change in any one depth changes this.
fn digest_of(map: ShadowMap) -> u64 {
  var digest = u64(0xcbf2_9ce4_8422_2325)
  for y in 0..map.height() {
    for x in 0..map.width() {
      depth = map.depth(x, y).map(stored => u64(stored)) else (1 << 32)
      digest = (digest ^ depth).rotate_left(23) *% 0x100_0000_01b3
    }
  }

  digest
}

test "a saved map gives every ray the depth that it always did" {
  saved = each(Saved.all)
  bytes = saved.bytes()
  map = shadowpack.open(bytes)
  expect map.width() == saved.width and map.height() == saved.height
  expect digest_of(map) == saved.digest
}

test "a saved map's shadows begin just past its depths, alone and in patches" {
  bytes = each(Saved.first_yard, Saved.second_yard).bytes()
  map = shadowpack.open(bytes)
  for y in 0..80 {
    for x in 0..140 {
      stored = Int(map.depth(x, y) else continue)
      expect not map.is_shadowed(x, y, stored) and map.is_shadowed(x, y, stored + 1)
      patch = Patch { x: x - 1, y: y - 1, width: 4, height: 4, depth: stored + (x + y) % 2 }
      expect map.shadows(patch) == one_by_one(map, patch)
    }
  }
}
