// Generated maps of a few flat solid surfaces, whose rays are finely mixed, and the room they take.

import random
import shadowpack { Hit, pack }
import ./maps { SmallSide, expect_faithful, expect_patches_agree_in, solid }

// A motif is any pattern that repeats every six rays or fewer each way.
pub type Weave = wires | stripes | checks | dots | specks | rare_specks | shards | receding | motif

// The surfaces are anywhere, or parallel and only just apart, or all cross in the map's middle.
pub type Placing = anywhere | close | crossing

// A surface's thickness is the same all over, grows across the map, or is different for each ray.
// Or the first surface is deep, ragged ground, with pits in it that are too few for a poll to find.
pub type Backing = even | wedge | ragged | pitted

pub data Style { weave: Weave, placing: Placing, backing: Backing }

// Its depths are in sixteenths, from the map's middle, so they're rounded as a caller's would be.
// The backing adds up to `extra` to its thickness.
pub data Slab { depth: Int, slope_x: Int, slope_y: Int, thickness: Int, extra: Int }

// A surface that's none is the sky.
pub data Mix {
  width: Int,
  height: Int,
  surfaces: List<Slab?>,
  style: Style,
  period: Int,
  lean: Int,  // In sixteenths.
  salt: Int,
}

// Each surface is at least 1,000 thick. The depths are in range for up to ten, and a side of 300.
pub fn random_mix(seed: Int, width: Int, height: Int, count: Int, style: Style) -> Mix {
  var rng = random.new(seed)
  steepness = 1 << rng.below(25)
  first = Slab {
    depth: 16 << 30,
    slope_x: rng.between(-steepness, steepness),
    slope_y: rng.between(-steepness, steepness),
    thickness: 1000 + rng.below(1 << rng.below(rng.between(1, 27))),
    extra: rng.below(1 << rng.below(27)),
  }

  gap = first.thickness + rng.below(1 + 4 * (first.thickness >> rng.below(6)))
  var surfaces: List<Slab?> = List.filled_by(count, i => {
    spread = 1 << rng.below(24)
    tilted = Slab {
      ..first,
      slope_x: first.slope_x + rng.between(-spread, spread),
      slope_y: first.slope_y + rng.between(-spread, spread),
      thickness: 1000 + rng.below(1 << rng.below(27)),
    }

    match style.placing {
      :anywhere => Slab { ..tilted, depth: first.depth + 16 * rng.below(1 << 31) }
      :close => Slab { ..first, depth: first.depth + 16 * i * min(gap, 1 << 28) }
      :crossing => tilted
    }
  })

  if rng.chance(0.25) { surfaces[0] = none }
  rng.shuffle(edit surfaces)
  period = 1 + rng.below(2 << rng.below(4))
  lean = if rng.chance(0.5) { 16 * rng.between(-1, 1) } else { rng.between(-40, 40) }
  Mix { width, height, surfaces, style, period, lean, salt: rng.below(1 << 20) }
}

fn Mix.hash(self, x: Int, y: Int) -> Int { hash(x, y, @salt) }

pub fn hash(x: Int, y: Int, salt: Int) -> Int {
  mixed = u64(x + (y << 20) + (salt << 40)) *% 0x9e37_79b9_7f4a_7c15
  Int(((mixed ^ (mixed >> 31)) *% 0xbf58_476d_1ce4_e5b9) >> 32)
}

// Returns the index of the surface that a ray meets.
fn Mix.surface_at(self, x: Int, y: Int) -> Int {
  (count, period) = (@surfaces.size, @period)
  (u, v) = (x + (@lean * y).floor_div(16), y - (@lean * x).floor_div(16))
  number = match @style.weave {
    :wires => {
      for i in 1..count {
        if u % (period + i) == 0 or v % (period + i) == 0 { return i }
      }

      0
    }
    :stripes => (if @salt % 2 == 0 { u } else { v }).floor_div(period)
    :checks => u.floor_div(period) + v.floor_div(period)
    :dots => if y % period == 0 { min(x % (period + count), count) } else { 0 }
    :specks => @hash(x / (1 + period / 4), y / (1 + period / 4))
    :rare_specks => min(@hash(x, y) % (period * period * count), count)

    // One straight edge crosses each square of 8 by 8, at an angle of its own.
    :shards => {
      cut = @hash(x / 8, y / 8)
      (across, down) = (cut % 16 * 2 - 15, cut / 16 % 16 * 2 - 15)
      cut / 65_536 + Int(across * (x % 8 * 2 - 7) + down * (y % 8 * 2 - 7) > cut / 256 % 64)
    }
    :receding => u * (u + 2000) / (1000 * period) + v * (v + 900) / (1000 * period)
    :motif => min(@hash(x % (1 + @salt % 6), y % (1 + @salt / 6 % 6)) % (period * count), count)
  }

  number.floor_mod(count)
}

pub fn Mix.cast(self, x: Int, y: Int) -> Hit? {
  index = @surface_at(x, y)
  slab = try @surfaces[index]
  enter = (slab.depth + slab.slope_x * (x - @width / 2) + slab.slope_y * (y - @height / 2)) / 16
  extra = match @style.backing {
    :even => 0
    :wedge => slab.extra * (x + y) / (@width + @height)
    :ragged => @hash(y, x + 7777) % (slab.extra + 1)
    :pitted if index > 0 or @hash(y, x + 3333) % 1000 == 0 => 0
    :pitted => (1 << 27) + @hash(y, x + 7777) / 2
  }

  Hit { enter: u32(enter), leave: u32(min(enter + slab.thickness + extra, u32.max_value())) }
}

pub type FewSurfaces = Int where 2 <= it <= 3

// A little over a tile is the hardest size, since it leaves cells that are mostly off the map.
type MixSide = Int where 256 <= it <= 270

// The limit is in bits a ray, for each surface after the first.
fn expect_compact(mix: Mix, limit: F64 = 2.5) {
  bits = 8 * pack(mix.width, mix.height, (x, y) => mix.cast(x, y)).size
  expect F64(bits) / F64(mix.width * mix.height) <= limit * F64(mix.surfaces.size - 1)
}

test "flat surfaces take at most 2.5 bits a ray for each after the first, however they're mixed" (
  seed: u32,
  width: MixSide,
  height: MixSide,
  count: FewSurfaces,
  style: Style,
) {
  expect_compact(random_mix(seed, width, height, count, style))
}

test "surfaces that nearly touch don't get a plane for each cell that an edge crosses" {
  mix = random_mix(1, 256, 256, 2, Style { weave: :shards, placing: :close, backing: :even })
  front = Slab { depth: 16 << 30, slope_x: 333, slope_y: -77, thickness: 1000, extra: 0 }
  back = Slab { ..front, depth: front.depth + 16 * each(1000, 1050, 1100, 1200) }
  expect_compact(Mix { ..mix, surfaces: [front, back] })
}

test "rare specks of a steep, ragged surface against the sky take at most 2.5 bits a ray" {
  slab = Slab { depth: 16 << 30, slope_x: 118_023, slope_y: -47_205, thickness: 1000, extra: 3535 }
  expect_compact(Mix {
    width: 256,
    height: 256,
    surfaces: [none, slab],
    style: Style { weave: :rare_specks, placing: :crossing, backing: :ragged },
    period: 2,
    lean: 37,
    salt: 326_762,
  })
}

// A size that depends on the backs may be within the limit in all but one draw of a thousand.
test "specks take at most a hundredth more room for having thicker rays, however uneven" (
  seed: u32,
  count: FewSurfaces,
  backing: Backing,
) {
  weave: Weave = each(:specks, :rare_specks)
  drawn = random_mix(seed, 256, 256, count, Style { weave, placing: :anywhere, backing })
  mix = Mix { ..drawn, period: 2 }
  thinnest = pack(256, 256, (x, y) => mix.cast(x, y).map(hit => solid(hit.enter, 1000)))
  expect pack(256, 256, (x, y) => mix.cast(x, y)).size <= thinnest.size + thinnest.size / 100
}

test "a repeating pattern keeps to 0.5 bits a ray, however its surfaces are placed or backed" (
  seed: u32,
  width: MixSide,
  height: MixSide,
  count: FewSurfaces,
  placing: Placing,
) {
  style = Style { weave: :motif, placing, backing: each(Backing.all) }
  expect_compact(random_mix(seed, width, height, count, style), limit: 0.5)
}

type ManySurfaces = Int where 1 <= it <= 10

test "any number of mixed surfaces keep their depths, and patches agree" (
  seed: u32,
  width: SmallSide,
  height: SmallSide,
  count: ManySurfaces,
  style: Style,
) {
  mix = random_mix(seed, width, height, count, style)
  bytes = pack(width, height, (x, y) => mix.cast(x, y))
  expect_faithful(bytes, width, height, (x, y) => mix.cast(x, y))
  expect_patches_agree_in(bytes, seed)
}
