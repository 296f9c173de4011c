# Notes

## Open questions about the spec
None.

## Rules that must always hold
Rules 1, 2 and 8 are about plain maps. A lamp has rule 9 in place of the first two.

1. Every depth that I read back lies inside the interval that I gave for its ray.
2. Packing never changes which surfaces are lit: a point at or before where its ray enters the object is lit, and any other point at or past where it leaves is in shadow.
3. A ray that hit nothing never casts a shadow.
4. A square is subdivided only after the planes that were tested on it have failed. Across tiles the test is cautious, so a plane may fail it though it fits every ray.
5. Testing neighbors together gives exactly the answers of testing them one at a time.
6. A lookup reads the packed bytes as they are, and never allocates.
7. Damaged bytes never crash my game.
8. A map of at least 256 by 256 rays that shows only two or three flat surfaces, each at least 1,000 units thick, takes at most 2.5 bits a ray for each after the first, in whatever pattern they're mixed. The sky counts as a surface. If the pattern repeats every six rays or fewer each way, the limit is 0.5 bits. Both hold however the surfaces' thickness varies from ray to ray. This leaves out rays that were chosen to defeat it.
9. A lamp lights what each ray meets first and nothing behind it, in every direction, seams included, within these margins:
   - A ray reaches a surface's plane if it hit nothing, or meets the plane within 1.0001 times the distance where it enters its solid.
   - A ray that hit something is blocked if it never meets the plane, or meets it at or past both where it leaves and 1.001 times where it enters.
   - A ray outside a spot's beam that's too near, backward or not a number is blocked from the near distance on. Nearer than that, it may be either.
10. Testing a lamp never allocates, and no point, normal or damaged bytes can crash my game.
11. No distances that I give for a ray outside a spot's beam can fail its bake, or crash it.
12. The lamps that I've already saved still open, and give the same light.

## Other rules
- The depth where a ray leaves its object is stored only if it enters there too.
- A surface whose depth changes by 2^27 or more from one ray to the next is too steep for a plane, so it doesn't count as flat. It can be at most 32 rays across.
- Off the map there's no ray, so everything there is lit, including the part of a patch that hangs over the edge.
- A point at exactly the stored depth is lit. A point strictly inside its ray's object may be either lit or in shadow.
- If a ray passes through objects that touch or overlap, the caller may give them as one interval.
- The same rays give the same bytes, on any number of cores, and from `pack` or `pack_tiles`.
- From 512 by 512 rays, or a spot of 500 a side, a bake with slow rays takes at most half as long on four cores as on one. `pack_tiles` still renders on the caller's thread.
- Maps in the first format open, and give the answers that they always did. New maps are in the second, which older programs refuse. Packing the same rays again may store other depths inside the objects.
- Of several failures, the one that's reported is in the first tile that has any, in reading order. `pack_tiles` may ask for up to 15 more tiles before it reports a ray that leaves before it enters.
- `open` refuses a map that has other bytes after it, so slice it out of a larger file first.
- A width, a height or a patch that's outside its type's range is the caller's mistake, and panics. So is the width of a lamp's test.
- There's no checksum, in a map or in a lamp.
- A lookup in a mesh may be slower than one in noise.

### Lamps
- A bulb's extra rays, past the edges of its faces, can fail its bake like any other. Only a ray inside a spot's beam, or on its very rim, can fail a spot's.
- A spot doesn't ask about a ray that no test can read, so clutter there takes no bytes. A spot with no clutter may take a little more than if it had asked.
- What's within six rays of a spot's rim is stored, though it's outside the beam, and a bad ray there is dark. So either can dim the rim.
- A spot also asks about a few directions in its beam that aren't among its rays. No distances for those can fail its bake.
- If the caller's own casting fails, that's passed on, even for a ray outside the beam.
- The same scene always gives the same bytes.
- A test's block is all on one face: the one that the point is in. On a seam or between two rays, a tie may go either way.
- A point on the very rim of a beam is inside it.
- How a spot's face is turned about its aim isn't the caller's choice.
- A ray is checked before it's dropped for being too far, so one that leaves before it enters fails at any distance. One that enters at infinity counts as nothing.
- Of several bad rays, the same one is reported on any number of cores.
- On a surface that's within about a billionth of a radian of edge-on, the rounding of 64-bit floats can outweigh the margins.
