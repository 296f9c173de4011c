# Notes

## Open questions about the spec
- **Across tiles, may a plane fail though it fits every ray (rule 4)?** A tile's rays are gone by then, so a plane passes only if it's near enough to the tile's own. A wall that's rough or of uneven thickness can then take a plane for each tile: 5,410 bytes in place of 140, at 4,096 by 4,096 rays. An exact test would have to keep far more of each tile, and a closer one would bake more slowly.
- **Must rule 8 hold for rays that were chosen to break it?** Surfaces are found by a poll whose seed is known. Choosing which surface 512 rays see, out of 65,536, takes three mixed surfaces from 3.2 bits a ray to 22. The shadows stay right. Ruling that out would take a slower search.
- **Should `open` refuse all damage?** There's no checksum, so in a map of one wall, 100 of the 1,120 single flipped bits open and give a wrong shadow. With some, `depth` gives none for a ray that casts one. A checksum would take a new format, and `open` would have to read every byte.
- **Must a lookup in a mesh be as fast as one in noise?** Here "no slower" is held for the level, for saved maps and for two mixed surfaces. Where three are mixed, and the map is small enough to stay in a cache, a lookup is up to about 1.7 times slower than if those rays were stored as noise, at seven to eighty times the size. Closing that gap would take a new format.

## Rules that must always hold
1. Every depth that I read back lies inside the interval that I gave for its ray.
2. Packing never changes which surfaces are lit: a point at or before where its ray enters the object is lit, and any other point at or past where it leaves is in shadow.
3. A ray that hit nothing never casts a shadow.
4. A square is subdivided only after the planes that were tested on it have failed.
5. Testing neighbors together gives exactly the answers of testing them one at a time.
6. A lookup reads the packed bytes as they are, and never allocates.
7. Damaged bytes never crash my game.
8. A map of at least 256 by 256 rays that shows only two or three flat surfaces, each at least 1,000 units thick, takes at most 2.5 bits a ray for each after the first, in whatever pattern they're mixed. The sky counts as a surface. A pattern that repeats every few rays takes far less.

## Other rules
- The depth where a ray leaves its object is stored only if it enters there too.
- A surface whose depth changes by 2^27 or more from one ray to the next is too steep for a plane, so it doesn't count as flat. It can be at most 32 rays across.
- Off the map there's no ray, so everything there is lit, including the part of a patch that hangs over the edge.
- A point at exactly the stored depth is lit. A point strictly inside its ray's object may be either lit or in shadow.
- If a ray passes through objects that touch or overlap, the caller may give them as one interval.
- The same rays give the same bytes, on any number of cores, and from `pack` or `pack_tiles`.
- Maps in the first format open, and give the answers that they always did. New maps are in the second, which older programs refuse. Packing the same rays again may store other depths inside the objects.
- Of several failures, the one that's reported is in the first tile that has any, in reading order. `pack_tiles` may ask for up to 15 more tiles before it reports a ray that leaves before it enters.
- `open` refuses a map that has other bytes after it, so slice it out of a larger file first.
- A width, a height or a patch that's outside its type's range is the caller's mistake, and panics.
