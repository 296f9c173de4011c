# Notes

## Open questions about the spec
None.

## Rules that must always hold
Rules 1, 2 and 8 are about plain maps. A lamp has rule 9 in place of the first two.

1. Every depth that I read back lies inside the interval that I gave for its ray.
2. Packing never changes which surfaces are lit: a point at or before where its ray enters the object is lit, and any other point at or past where it leaves is in shadow.
3. A ray that hit nothing never casts a shadow.
4. A square is subdivided only after the planes that were tested on it have failed. Across tiles the test is cautious, so a plane may fail it though it fits every ray.
5. Testing neighbors together gives exactly the answers of testing them one at a time.
6. Testing a map or a lamp reads the packed bytes as they are, and never allocates.
7. No damaged bytes, point or normal can crash my game, and nor can any distances that I give for a ray outside a spot's beam.
8. A map of at least 256 by 256 rays that shows only two or three flat surfaces, each at least 1,000 units thick, takes at most 2.5 bits a ray for each after the first, in whatever pattern they're mixed. The sky counts as a surface. If the pattern repeats every six rays or fewer each way, the limit is 0.5 bits. Both hold however the surfaces' thickness varies from ray to ray. This leaves out rays that were chosen to defeat it.
9. A lamp lights what each ray meets first and nothing behind it, in every direction, seams included, within these margins:
   - A ray reaches a surface's plane if it hit nothing, or meets the plane within 1.0001 times the distance where it enters its solid.
   - A ray that hit something is blocked if it never meets the plane, or meets it at or past both where it leaves and 1.001 times where it enters.
10. No distances for a ray outside a spot's beam can fail its bake. If they're too near, backward or not a number, that ray is blocked from the near distance on, and may be either before it. The very rim is inside the beam, for a ray and for a point.
11. A map or a lamp that I've saved opens in every later version, and gives the same answers.

## Other rules
- The same rays give the same bytes, or the same failure, on any number of cores, and from `pack` or `pack_tiles`. Another version of the package may store other depths inside the objects.
- Of several failures, the one that's reported is in the first tile that has any, in reading order. `pack_tiles` may ask for up to 15 more tiles before it reports a ray that leaves before it enters.
- If the caller's own casting fails, that's passed on, even for a ray outside a spot's beam.
- If a ray passes through objects that touch or overlap, the caller may give them as one interval.
- `open` refuses a map or a lamp that has other bytes after it, so slice it out of a larger file first.
- A map's width or height that's outside its type's range is the caller's mistake, and panics.

### Plain maps
- The depth where a ray leaves its object is stored only if it enters there too.
- A point that's strictly inside its ray's object may be either lit or in shadow.
- A surface whose depth changes by 2^27 or more from one ray to the next is too steep for a plane, so it doesn't count as flat. It can be at most 32 rays across.
- New maps are in the second format, which programs that know only the first refuse.

### Lamps
- A bulb's extra rays, past the edges of its faces, can fail its bake like any other.
- A ray is checked before it's dropped for being too far, so one that leaves before it enters fails at any distance. One that enters at infinity counts as nothing.
- A spot asks about a few directions in its beam that aren't among its rays, and no distances for those can fail its bake. They stand in for the rays that no test can read, so a spot with no clutter may take a little more room than if it had asked about those.
- A test's block is all on one face: the one that the point is in. On a seam or between two rays, a tie may go either way.
- How a spot's face is turned about its aim isn't the caller's choice.
- On a surface that's within about a billionth of a radian of edge-on, the rounding of 64-bit floats can outweigh the margins.
