// Damages maps a byte at a time, and then in several places at once, in ways that often get past
// `open`.

import random { Rng }
import shadowpack { Patch, ShadowMap }
import ../src/v1/layout as v1_layout
import ./maps { Version, one_by_one, sample_map }
import ./plain/writing as plain_writing
import ./saved { Saved }

test "a map with any one byte damaged is refused, or else its patches and tests agree" {
  good = sample_map(each(Version.all))
  var refused = 0
  for at in 0..good.size {
    for flip in [u8(1), 2, 8, 0x40, 0x80, 0xff] {
      var bytes = copy good
      bytes[at] ^= flip
      map = shadowpack.open(bytes) catch _ {
        refused += 1
        continue
      }

      for y in [0, 8] {
        for x in 0..140 by 8 {
          patch = Patch { x, y, width: 8, height: 8, depth: 500 }
          expect map.shadows(patch) == one_by_one(map, patch)
        }
      }
    }
  }

  expect 0 < refused < 6 * good.size
}

// Flipping bits in a header only ever gives the wrong size, so these keep the sizes adding up.
test "a map of the first format whose sections end too soon is refused" {
  good = sample_map(:first)
  header = try v1_layout.Header.read(good)
  links_size = v1_layout.Layout.of(header).bricks - v1_layout.header_size
  var wrong: List<v1_layout.Header> = [
    v1_layout.Header { ..header, link_count: 0, bricks_size: header.bricks_size + links_size },
  ]

  for moved in 1..=header.bricks_size {
    wrong.push(v1_layout.Header {
      ..header,
      bricks_size: header.bricks_size - moved,
      surfaces_size: header.surfaces_size + moved,
    })
  }

  for changed in wrong {
    var bytes = List<u8>()
    plain_writing.write_header(changed, edit bytes)
    bytes.extend(good[bytes.size..])
    expect shadowpack.open(bytes) fails :damaged
  }
}

// In both formats, these are where the header's numbers start.
const width_at = 4
const height_at = 10
const header_size = 40

type Harm = flip | nudge | fill | copy_run | swap | resize | change_header | cut

// Most bytes are only depths, so this favors those that `open` looks at.
fn pick_byte(edit bytes: List<u8>, edit rng: Rng) -> Int {
  var at = header_size
  for _ in 0..20 {
    at = rng.between(header_size, bytes.size - 1)
    bytes[at] ^= 0xff
    is_checked = not opens(bytes)
    bytes[at] ^= 0xff
    if is_checked { break }
  }

  at
}

fn opens(bytes: [u8]) -> Bool {
  _ = shadowpack.open(bytes) catch _ { return false }
  true
}

fn Harm.apply(self, edit bytes: List<u8>, edit rng: Rng) {
  (at, other) = (pick_byte(edit bytes, edit rng), pick_byte(edit bytes, edit rng))
  length = min(1 + rng.below(1 << rng.below(7)), bytes.size - max(at, other))
  match self {
    :flip => bytes[at] ^= u8(1) << rng.below(8)

    // This keeps the kind of a link or a part, and moves its target.
    :nudge => bytes[at] = u8.wrap(Int(bytes[at]) + 4 * rng.between(-4, 4))
    :fill => bytes[at..at + length].fill([u8(0), 0x7f, 0x80, 0xff][rng.below(4)])
    :copy_run => bytes.copy_items(other, at, length)
    :swap => for i in 0..length { bytes.swap(at + i, other + i) }
    :resize => {
      field = if rng.chance(0.5) { width_at } else { height_at }
      side = Int(bytes.load_le32(field)) + rng.between(-70, 70)
      bytes.store_le32(field, u32.wrap(max(side, 1)))
    }
    :change_header => bytes[rng.between(16, header_size - 1)] = u8(rng.below(13))
    :cut => cut_end(edit bytes, rng.below(1 << rng.below(10)))
  }
}

// Also takes the bytes off the size that the header gives, or in the first format, its last
// section.
fn cut_end(edit bytes: List<u8>, count: Int) {
  field = if bytes.starts_with("SHP1") { 34 } else { 16 }
  if count >= bytes.size - header_size { return }
  bytes.store_le32(field, u32.wrap(Int(bytes.load_le32(field)) - count))
  bytes.truncate(bytes.size - count)
}

// A strip has its detail at its end, and where it passes a multiple of 300,000.
fn place_on(side: Int, edit rng: Rng) -> Int {
  if side < 1000 { return rng.between(-8, side) }
  min(300_000 * rng.between(1, 4), side - 20) + rng.between(-30, 30)
}

fn expect_readable(map: ShadowMap, edit rng: Rng) {
  for _ in 0..200 {
    (x, y) = (place_on(map.width(), edit rng), place_on(map.height(), edit rng))
    steepness = 1 << rng.below(36)
    patch = Patch {
      x,
      y,
      width: 1 + rng.below(8),
      height: 1 + rng.below(8),
      depth: Int(map.depth(x, y) else 0) + rng.below(2),
      slope_x: rng.between(-steepness, steepness),
      slope_y: rng.between(-steepness, steepness),
    }

    expect map.shadows(patch) == one_by_one(map, patch)
  }
}

// Undoes each harm that's refused, so that the others pile up. Returns how many were kept.
fn expect_refused_or_readable(saved: Saved, harms: [Harm], seed: Int) -> Int {
  var kept = saved.bytes(), count = 0, rng = random.new(seed)
  for harm in harms {
    var bytes = copy kept
    harm.apply(edit bytes, edit rng)
    map = shadowpack.open(bytes) catch _ { continue }
    expect_readable(map, edit rng)
    (kept, count) = (bytes, count + 1)
  }

  count
}

type Harms = List<Harm> where it.size <= 30

test "a map that's damaged in many places is refused, or else its patches and tests agree" (
  harms: Harms,
  seed: u32,
) {
  for saved in Saved.all { _ = expect_refused_or_readable(saved, harms, seed) }
}

test "each kind of damage is sometimes refused, and sometimes read" {
  (saved, harm) = (each(Saved.first_yard, Saved.second_yard), each(Harm.all))
  expect 0 < expect_refused_or_readable(saved, List.filled(40, harm), 1) < 40
}
