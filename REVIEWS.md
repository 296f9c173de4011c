# Reviews

## 2027-01-09, at 8cfda84
One bug was found, and it's in a map's size. No shadow was wrong, and nothing panicked.

### Bug: random specks against the sky can take more than rule 8 allows
**Input.** One flat, sloping surface, 1,000 to 7,000 units thick, is seen by one ray in six. The other rays see the sky.
```stet
var rng = random.new(468)
rays: List<Hit?> = List.filled_by(256 * 256, i => {
  if rng.below(6) != 0 { return none }
  enter = 1_000_000_000 + 7000 * (i % 256) - 3000 * (i / 256)
  Hit { enter: u32(enter), leave: u32(enter + 1000 + rng.below(6001)) }
})

bytes = shadowpack.pack(256, 256, (x, y) => rays[256 * y + x])
```

**The right answer** is at most 20,480 bytes. Rule 8 and README.md promise 2.5 bits a ray for two flat surfaces, in any pattern, and the sky counts as one. The rule leaves out rays that were chosen to defeat it, but these are plain random draws: two of the seeds from 0 to 999 break the limit.

**What it did.** It took 22,256 bytes, or 2.72 bits a ray, where the seed 467 takes 13,650. The depths are right.

The worst that was seen is 3.22 bits a ray, from this `Mix` of tests/mixes.tests. Of 334,482 salts, 463 broke the limit. Every case had the sky and a sloping surface of uneven thickness. About a million other mixes kept to the limit. None of these maps was over 300 rays a side.
```stet
Mix {
  width: 256,
  height: 256,
  surfaces: [
    none,
    Slab { depth: 16 << 30, slope_x: 118_023, slope_y: -47_205, thickness: 1000, extra: 3535 },
  ],
  style: Style { weave: :rare_specks, placing: :crossing, backing: :ragged },
  period: 2,
  lean: 37,
  salt: 326_762,
}
```

### Known gaps, for the owner to decide
The first two are the open questions in NOTES.md. Both use a spot at (0, 2, 0) that's aimed straight down at a floor, with a beam of 90 degrees.

1. **Clutter that touches a spot's rim still costs bytes,** though none of it is in the beam. Ivy from 45 degrees out takes 112 KB at 1,024 rays a side, 460 KB at 4,096 and 7.7 MB at 65,536. From 47 degrees out, each takes 212 bytes.
2. **A shade that's clear of the beam can dim it, with no warning.** Six rays are several degrees in a small spot. At width 8, (-1.999, 0, 0) gets 0.66 at 16 rays a side and 0.875 at 32, under a shade that's 5 degrees clear. At 128 it gets 0.75 under one that's 1 degree clear.
3. **A damaged lamp can open and give the wrong light.** Of the 3,088 single flipped bits in a small spot, 1,827 opened, and 76 of those changed the light at one of two points. The owner has already settled that there's no checksum.

### What else was tried
- **Lamps:** 9,454 bulbs and spots among balls and walls, thin and solid, with up to 3,000 rays a side and nonsense right up to the rims. All 3.8 million tests agreed with the slow model.
- **Spots with no clutter:** 690 scenes, at 1,024 and at 4,096 rays a side, against the build before the last ticket. The largest growth in proportion was from 212 bytes to 1,766, and they baked faster in all.
- **Plain maps:** 12,715 of steep, curved, wrapped and noisy scraps, up to 2^20 rays long. Every depth was inside its interval, `pack_tiles` gave the same bytes, and none was slow. A map of 1.25 GB also read back exactly.
- **Failures:** a caller's own failure is passed on from a bake, even if it's a `BackwardRay`. A lamp that's cut short anywhere is refused.
- **README.md's two examples** run and release in a new project, and print what they say.
