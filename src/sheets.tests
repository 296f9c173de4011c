import ./grid { Area, all_rays }
import ./hits { Hit }

fn sheets_of(set: u64, depth: fn(Int, Int) -> Int) -> List<u64> {
  var loaded = Rays.new(), sheets = List<u64>(), rest = set
  loaded.load(Area { x: 0, y: 0, width: 8, height: 8 }, (x, y) => Hit {
    enter: u32(depth(x, y)),
    leave: u32(depth(x, y)),
  })

  joins = joins_in(loaded, Square { x: 0, y: 0, side: 8 }, set)
  while rest != 0 {
    sheets.push(joins.first_sheet(rest))
    rest &= ~sheets[sheets.size - 1]
  }

  sheets
}

test "a slope or a fold is one sheet" {
  expect sheets_of(all_rays, (x, y) => 1000 * x + 3 * y) == [all_rays]
  expect sheets_of(all_rays, (x, _) => 1000 * (2 * x - 7) * (2 * x - 7)) == [all_rays]
}

test "a step parts two sheets" {
  left = block(3, 8)
  expect sheets_of(all_rays, (x, y) => 100 * y + if x < 3 { 0 } else { 5000 }) == [left, ~left]
}

test "sheets share out a set, and follow it around corners" (set: u64) {
  sheets = sheets_of(set, (_, _) => 5)
  expect sheets.sum(sheet => sheet.count_ones()) == set.count_ones()
  for sheet in sheets {
    beside =
      ((sheet & block(7, 8)) << 1) | ((sheet >> 1) & block(7, 8)) | (sheet <<% 8) | (sheet >> 8)
    expect sheet & ~set == 0 and beside & set & ~sheet == 0
  }
}
