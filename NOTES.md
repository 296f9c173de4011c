# Notes

## Open questions about the spec
- **What is a depth?** The spec doesn't say. Here it's a `u32` that grows away from the lamp, so that "inside the interval" is exact on every machine.
- **Is the far side of an object lit?** The spec allows any stored depth in the interval, and also says that the lit surfaces don't change. Storing the very depth where a ray leaves would light that surface, so it's never stored, unless the ray enters there too.

## Rules that must always hold
1. Every depth that I read back lies inside the interval that I gave for its ray.
2. Packing never changes which surfaces are lit: a point at or before where its ray enters the object is lit, and any other point at or past where it leaves is in shadow.
3. A ray that hit nothing never casts a shadow.
4. A square is subdivided only after the planes that were tested on it have failed.
5. Testing neighbors together gives exactly the answers of testing them one at a time.
6. A lookup reads the packed bytes as they are, and never allocates.
7. Damaged bytes never crash my game.

## Other rules
- Off the map there's no ray, so everything there is lit, including the part of a patch that hangs over the edge.
- A point at exactly the stored depth is lit. A point strictly inside its ray's object may be either lit or in shadow.
- If a ray passes through objects that touch or overlap, the caller may give them as one interval.
- The same rays give the same bytes, on any number of cores, and from `pack` or `pack_tiles`.
- Maps in the first format open, and give the answers that they always did. New maps are in the second, which older programs refuse. Packing the same rays again may store other depths inside the objects.
- `pack_tiles` reports the first failure in reading order, but may ask for up to 15 more tiles before it reports a ray that leaves before it enters.
- `open` refuses a map that has other bytes after it, so slice it out of a larger file first.
- A width, a height or a patch that's outside its type's range is the caller's mistake, and panics.
