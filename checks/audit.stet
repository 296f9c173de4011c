// Checks a whole packed map against the rays that it was made from.

import parallel
import shadowpack { Hit, Patch, ShadowMap }

pub fn wrong_answers(map: ShadowMap, cast: pure fn(Int, Int) -> Hit?) -> Int {
  parallel
    .filled_by(map.height(), y => {
      var wrong = 0
      for x in 0..map.width() {
        hit = cast(x, y)
        wrong += Int(not is_faithful(map, x, y, hit))
        if (x + 7 * y) % 61 == 0 { wrong += Int(not patch_agrees(map, x, y, hit?.leave else 0)) }
      }

      wrong
    })
    .sum()
}

fn is_faithful(map: ShadowMap, x: Int, y: Int, hit: Hit?) -> Bool {
  Hit { enter, leave } = hit else return not map.is_shadowed(x, y, Int.max_value())
  map.depth(x, y) is some(depth) and enter <= depth and (depth < leave or depth == enter)
}

fn patch_agrees(map: ShadowMap, x: Int, y: Int, depth: u32) -> Bool {
  var expected = u64(0)
  for row in 0..5 {
    for column in 0..5 {
      expected |= u64(map.is_shadowed(x + column, y + row, depth)) << (8 * row + column)
    }
  }

  map.shadows(Patch { x, y, width: 5, height: 5, depth }) == expected
}
