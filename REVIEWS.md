# Reviews

## 2027-01-09, at 8cfda84
One bug was found, and it's in a map's size. No shadow was wrong, and nothing panicked.

### Bug: random specks against the sky can take more than rule 8 allows
**Input.** One flat, sloping surface, 1,000 to 7,000 units thick, is seen by one ray in six. The other rays see the sky.
```stet
var rng = random.new(468)
rays: List<Hit?> = List.filled_by(256 * 256, i => {
  if rng.below(6) != 0 { return none }
  enter = 1_000_000_000 + 7000 * (i % 256) - 3000 * (i / 256)
  Hit { enter: u32(enter), leave: u32(enter + 1000 + rng.below(6001)) }
})

bytes = shadowpack.pack(256, 256, (x, y) => rays[256 * y + x])
```

**The right answer** is at most 20,480 bytes. Rule 8 and README.md promise 2.5 bits a ray for two flat surfaces, in any pattern, and the sky counts as one. The rule leaves out rays that were chosen to defeat it, but these are plain random draws: two of the seeds from 0 to 999 break the limit.

**What it did.** It took 22,256 bytes, or 2.72 bits a ray, where the seed 467 takes 13,650. The depths are right.

The worst that was seen is 3.22 bits a ray, from this `Mix` of tests/mixes.tests. Of 334,482 salts, 463 broke the limit. Every case had the sky and a sloping surface of uneven thickness. About a million other mixes kept to the limit. None of these maps was over 300 rays a side.
```stet
Mix {
  width: 256,
  height: 256,
  surfaces: [
    none,
    Slab { depth: 16 << 30, slope_x: 118_023, slope_y: -47_205, thickness: 1000, extra: 3535 },
  ],
  style: Style { weave: :rare_specks, placing: :crossing, backing: :ragged },
  period: 2,
  lean: 37,
  salt: 326_762,
}
```

### Known gaps, for the owner to decide
The first two are the open questions in NOTES.md. Both use a spot at (0, 2, 0) that's aimed straight down at a floor, with a beam of 90 degrees.

1. **Clutter that touches a spot's rim still costs bytes,** though none of it is in the beam. Ivy from 45 degrees out takes 112 KB at 1,024 rays a side, 460 KB at 4,096 and 7.7 MB at 65,536. From 47 degrees out, each takes 212 bytes.
2. **A shade that's clear of the beam can dim it, with no warning.** Six rays are several degrees in a small spot. At width 8, (-1.999, 0, 0) gets 0.66 at 16 rays a side and 0.875 at 32, under a shade that's 5 degrees clear. At 128 it gets 0.75 under one that's 1 degree clear.
3. **A damaged lamp can open and give the wrong light.** Of the 3,088 single flipped bits in a small spot, 1,827 opened, and 76 of those changed the light at one of two points. The owner has already settled that there's no checksum.

### What else was tried
- **Lamps:** 9,454 bulbs and spots among balls and walls, thin and solid, with up to 3,000 rays a side and nonsense right up to the rims. All 3.8 million tests agreed with the slow model.
- **Spots with no clutter:** 690 scenes, at 1,024 and at 4,096 rays a side, against the build before the last ticket. The largest growth in proportion was from 212 bytes to 1,766, and they baked faster in all.
- **Plain maps:** 12,715 of steep, curved, wrapped and noisy scraps, up to 2^20 rays long. Every depth was inside its interval, `pack_tiles` gave the same bytes, and none was slow. A map of 1.25 GB also read back exactly.
- **Failures:** a caller's own failure is passed on from a bake, even if it's a `BackwardRay`. A lamp that's cut short anywhere is refused.
- **README.md's two examples** run and release in a new project, and print what they say.

## 2027-01-09, at fb16d02
This review looked where the last one didn't. It found four bugs, all in size or speed, and the last two are small. No shadow was wrong, and nothing panicked. The last review's bug and gaps still stand, since the code hasn't changed.

### Bug 1: a mesh that repeats can take as much room as random specks
**Input.** This is README.md's repeating wire mesh, set just above a floor. Its front is flat, and its back is rough enough that some of the wire reaches into the floor.
```stet
fn cast(x: Int, y: Int) -> Hit {
  front = 1_000_000 + 300 * x + 70 * y
  rough = (7919 * x + 104_729 * y + 1).pow(2) % 1_000_003
  if (x + y) % 6 == 0 or (x - y) % 6 == 0 {
    return Hit { enter: u32(front), leave: u32(front + 5000 + 3 * rough) }
  }

  Hit { enter: u32(front + 1_000_000), leave: u32(front + 2_000_000) }
}

bytes = shadowpack.pack(512, 512, (x, y) => cast(x, y))
```

**The right answer** is about 6,000 bytes. Rule 8 says that a pattern which repeats every few rays takes far less than 2.5 bits a ray, and the tests hold that to 0.5, or 16,384 bytes here. With `0 * rough` this map takes 5,902 bytes, and those same bytes are right for the rough one, since its intervals are only wider.

**What it did.** It took 55,467 bytes, or 1.69 bits a ray. Random specks of the same two surfaces take 56,106. The depths are right.

It isn't bad luck. With the roughness drawn at random, each of 100 seeds took over 54,000 bytes, and a grid and checks took over 47,000. Of 300,000 generated repeating patterns, 2,351 took over 1 bit a ray for each surface after the first, and the worst took 1.98. Those that I looked at had a surface whose thickness varies from ray to ray.

### Bug 2: a map of 512 by 512 rays is packed on one core
**Input.** `shadowpack.pack(512, 512, cast)` on four cores, where `cast` takes about 8 microseconds a ray. A spot of 500 rays a side, with a slow `cast`, shows the same.

**The right answer** is about 0.5 s. README.md says that `pack` and `lamps.bake` work on every core, and gives no least size.

**What it did.** It took 1.99 s with one core busy, the same as with `STET_CORES=1`. A map of 1,024 by 1,024 has four times the rays, and took 2.02 s. At 768 by 768, 2.2 of the four cores were busy on average, and for a spot of 512 rays a side, 1.3.

### Bug 3: a tile that sees one thick, level wall can be quartered
**Input.** The wall's thickness varies widely from ray to ray.
```stet
var rng = random.new(54)
rays = List.filled_by(256 * 256, _ => {
  Hit { enter: 1_000_000, leave: u32(1_001_000 + (1_000_000_000 >> rng.below(32))) }
})

bytes = shadowpack.pack(256, 256, (x, y) => rays[256 * y + x])
```

**The right answer** is one plane, in 140 bytes. README.md says that a tile which sees one flat object, at least two units thick, is left whole. It excuses a plane that only just fits, but here the depth 1,000,500 has about 500 to spare each way at every ray.

**What it did.** It took 202 bytes. Of the seeds from 0 to 9,999, 181 took more than 140. The harm is slight: of a million other flat objects, 564 took more than 140 bytes, and the largest took 246.

### Bug 4: testing a slanting spot is a little slower than before the last ticket
**Input.** A spot at (0, 2, 0), with the aim (1, -1, 0), a beam of 80 degrees, a near distance of 0.1 and 1,024 rays a side, sees only a floor that fills y from -0.2 to 0. Bake it at e593132 and now. Test 100,000 random points of the floor in the beam, at width 4, with both lamps in one program.

**The right answer** is the same time for both, since TICKET.md says that testing a spot gets no slower.

**What it did.** A test took 15.6 ns in the old lamp and 17.4 ns in the new, which is 12% longer. That's the best of 300 passes, and three runs agreed to 0.2 ns. With the points in rows it's 3% longer. A spot that's aimed straight down is no slower.

### What else was tried
- **The largest map,** of 2^20 by 2^20 rays, with the steepest planes in its far corner. It packed in 501 s and 3.3 GB of memory, and 20 million sampled depths were right.
- **A map of over 4 GB:** 33,000 by 33,000 rays of noise and sky took 4.8 GB, and every ray read back exactly.
- **Rule 8's limit of 2.5 bits** held in 600,000 mixes of about 260 rays a side, with nine kinds of back, steep slopes, and depths at both ends of their range. Specks at 32,768 rays a side took 1.91 bits a ray.
- **Large lamps:** 24, with spots of up to 65,536 rays a side and bulbs of up to 17,126. Their solids were at the very edges of the margins, with nonsense outside the beams. All 7.2 million tests agreed with the slow model.
- **Extreme numbers:** 5,000 lamps gave exactly the same light with their worlds, aims and normals scaled by powers of two, from 2^-1074 to over 2^1000.
- **Eight bakes at once,** from tasks or inside a parallel loop, gave the same bytes and light as one at a time. So did a development build, a run under valgrind, and a bake after one that was stopped at a CPU limit.
- **Old lamps:** eight that were baked at e593132 open now, and give the same light.
- **A failure comes quickly:** the largest bulb, with every ray too near, failed in 4 ms.

JavaScript and WebAssembly builds weren't tried.
