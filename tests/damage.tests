// Damages maps in several places at once, in ways that often get past `open`.

import random { Rng }
import shadowpack { Patch, ShadowMap }
import ./maps { one_by_one }
import ./saved { Saved }

// In both formats, these are where the header's numbers start.
const width_at = 4
const height_at = 10
const header_size = 40

type Harm = flip | nudge | fill | copy_run | swap | resize | change_header | cut

// Most bytes are only depths, so this favors those that `open` looks at.
fn pick_byte(edit bytes: List<u8>, edit rng: Rng) -> Int {
  var at = header_size
  for _ in 0..20 {
    at = rng.between(header_size, bytes.size - 1)
    bytes[at] ^= 0xff
    is_checked = not opens(bytes)
    bytes[at] ^= 0xff
    if is_checked { break }
  }

  at
}

fn opens(bytes: [u8]) -> Bool {
  _ = shadowpack.open(bytes) catch _ { return false }
  true
}

fn Harm.apply(self, edit bytes: List<u8>, edit rng: Rng) {
  (at, other) = (pick_byte(edit bytes, edit rng), pick_byte(edit bytes, edit rng))
  length = min(1 + rng.below(1 << rng.below(7)), bytes.size - max(at, other))
  match self {
    :flip => bytes[at] ^= u8(1) << rng.below(8)

    // This keeps the kind of a link or a part, and moves its target.
    :nudge => bytes[at] = u8.wrap(Int(bytes[at]) + 4 * rng.between(-4, 4))
    :fill => bytes[at..at + length].fill([u8(0), 0x7f, 0x80, 0xff][rng.below(4)])
    :copy_run => bytes.copy_items(other, at, length)
    :swap => for i in 0..length { bytes.swap(at + i, other + i) }
    :resize => {
      field = if rng.chance(0.5) { width_at } else { height_at }
      side = Int(bytes.load_le32(field)) + rng.between(-70, 70)
      bytes.store_le32(field, u32.wrap(max(side, 1)))
    }
    :change_header => bytes[rng.between(16, header_size - 1)] = u8(rng.below(13))
    :cut => cut_end(edit bytes, rng.below(1 << rng.below(10)))
  }
}

// Also takes the bytes off the size that the header gives, or in the first format, its last
// section.
fn cut_end(edit bytes: List<u8>, count: Int) {
  field = if bytes.starts_with("SHP1") { 34 } else { 16 }
  if count >= bytes.size - header_size { return }
  bytes.store_le32(field, u32.wrap(Int(bytes.load_le32(field)) - count))
  bytes.truncate(bytes.size - count)
}

// A strip has its detail at its end, and where it passes a multiple of 300,000.
fn place_on(side: Int, edit rng: Rng) -> Int {
  if side < 1000 { return rng.between(-8, side) }
  min(300_000 * rng.between(1, 4), side - 20) + rng.between(-30, 30)
}

fn expect_readable(map: ShadowMap, edit rng: Rng) {
  for _ in 0..200 {
    (x, y) = (place_on(map.width(), edit rng), place_on(map.height(), edit rng))
    steepness = 1 << rng.below(36)
    patch = Patch {
      x,
      y,
      width: 1 + rng.below(8),
      height: 1 + rng.below(8),
      depth: Int(map.depth(x, y) else 0) + rng.below(2),
      slope_x: rng.between(-steepness, steepness),
      slope_y: rng.between(-steepness, steepness),
    }

    expect map.shadows(patch) == one_by_one(map, patch)
  }
}

// Undoes each harm that's refused, so that the others pile up. Returns how many were kept.
fn expect_refused_or_readable(saved: Saved, harms: [Harm], seed: Int) -> Int {
  var kept = saved.bytes(), count = 0, rng = random.new(seed)
  for harm in harms {
    var bytes = copy kept
    harm.apply(edit bytes, edit rng)
    map = shadowpack.open(bytes) catch _ { continue }
    expect_readable(map, edit rng)
    (kept, count) = (bytes, count + 1)
  }

  count
}

type Harms = List<Harm> where it.size <= 30

test "a map that's damaged in many places is refused, or else its patches and tests agree" (
  harms: Harms,
  seed: u32,
) {
  for saved in Saved.all { _ = expect_refused_or_readable(saved, harms, seed) }
}

test "each kind of damage is sometimes refused, and sometimes read" {
  (saved, harm) = (each(Saved.first_yard, Saved.second_yard), each(Harm.all))
  expect 0 < expect_refused_or_readable(saved, List.filled(40, harm), 1) < 40
}
