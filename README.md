# shadowpack
This is a Stet package for games that need large, sharp shadows from lamps that never move. You bake a lamp once and save its bytes with your level. As the game runs, you ask how much of the lamp's light reaches a point, and the answer comes straight from those bytes.

To bake a lamp, you say where each of its rays enters and leaves the first solid object. Any depth between those two casts the same shadow, so the package stores a few planes that pass through the insides of things, in place of a depth for every ray. No shadow's edge moves. The demo's graveyard, at 65,536 by 65,536 rays, takes 2.8 MB in place of 17 GB.

Start with [a first lamp](#a-first-lamp). If you have your own projection and depths, use [a plain map](#plain-maps). After those come [what's proved](#whats-proved-and-whats-tested), [the finer limits](#finer-limits) and [the timings](#the-demo-and-the-timings).

## A first lamp
Make a project beside this package's folder, and add the package to it. These commands take that folder to be named shadowpack.

```sh
stet new first_lamp tool empty
cd first_lamp
stet add ../shadowpack local/shadowpack
```

Replace src/main.stet with this program. It bakes a bulb over a floor and a shelf, and then tests three points.

```stet
import vectors { vec3 }
import local/shadowpack/lamps { Passage, Settings, Vector }

// A floor 2 below the lamp, which is 0.2 thick. Where x is above 0, a thin shelf hides it.
fn cast(direction: Vector) -> Passage? {
  if direction.y >= 0.0 { return none }
  pace = -1.0 / direction.y
  if direction.x > 0.0 { return Passage { enter: pace, leave: pace } }
  Passage { enter: 2.0 * pace, leave: 2.2 * pace }
}

fn main() {
  bulb = Settings { position: vec3(0.0, 2.0, 0.0), near: 0.1, side: 1024 }
  bytes = lamps.bake(bulb, direction => cast(direction))  // Save these with your level.
  lamp = lamps.open(bytes)

  up = vec3(0.0, 1.0, 0.0)
  Console.print("{lamp.light(vec3(-1.0, 0.0, 0.0), up, 4)}")  // 1: the open floor
  Console.print("{lamp.light(vec3(0.0, 0.0, 0.0), up, 4)}")  // 0.5: the shadow's edge
  Console.print("{lamp.light(vec3(1.0, 0.5, 0.0), none, 4)}")  // 0: dust under the shelf
}
```

Run it with `stet run`. It prints 1, 0.5 and 0, which are the shares of the light that reach the three points. For a large lamp, use `stet build`, which makes a much faster program.

## Using lamps
A lamp's `Settings` give its `position`, and `near`, which is above 0 and is the nearest that a solid may be. `side` is the number of rays along the edge of one face, from 16 to 65,536. More rays give sharper shadows.

A lamp is a bulb by default, and shines all round through the six faces of a cube. For a spot, which has one face, import `Beam` too, and add `shape: :spot(Beam { aim, degrees: 90.0 })` to its settings. The aim is any direction, and the round beam is 1 to 150 degrees across.

| Call | What it does |
|-|-|
| `lamps.bake(settings, cast)` | Bakes on every core, without holding all the rays. `cast` is given a direction of length 1, and returns the distances where that ray enters and leaves its first solid, or none if it hits nothing. |
| `lamps.open(bytes)` | Checks the bytes and borrows them, with about 73 KB beside them. Do it once for each lamp. It refuses a plain map, and `shadowpack.open` refuses a lamp. |
| `lamp.light(point, normal, width)` | Returns the share, from 0 to 1, of the width by width rays nearest the point that reach its surface. The width is 1 to 8, and a wider test gives a softer edge. The normal can have any length, and with `none` the point faces the lamp. |

A bake fails with a `BadSetting` if a setting is out of range. It fails with a `BadRay`, which has the ray's direction, if a ray enters nearer than `near`, leaves before it enters, or has a distance that's not a number. A ray outside a spot's beam is never a `BadRay`.

- **Add no bias of your own.** A lamp has its margins built in, so a flat surface doesn't shadow itself.
- **A test takes its surface as an endless plane, so light can seep under a wall.** Where rays graze a floor, they land far apart, and a wide test just behind a wall counts some that land in front of it. Take a 90-degree spot that's 2 above a floor and aimed at a wall 20 away, which is 0.2 thick. At 1,024 rays a side, a point 0.05 behind the wall gets 0 at width 1, but 0.5 at widths 2, 4 and 8. More rays help: at 8,192 it gets 0 at all four.
- **A room's inside edges can be dimmed, for the same reason.** Beside an edge, some of a test's rays hit the next wall before they reach the surface's endless plane. More rays or a narrower test make the dim strip thinner.
- **A solid that's entered beyond 10,000 times `near` counts as nothing.** A ray may leave its solid at infinity.
- **The light is 0 in a few places, whatever the rays say.** Those are outside a spot's beam, at the lamp's own position, and on a surface that's edge-on or faces away. It's also 0 for a zero normal, and for a number that isn't finite.

## Plain maps
A plain map is a grid of rays with whole numbers for depths, and leaves the projection to you. This program can replace the one above.

```stet
import local/shadowpack { Hit, Patch }

// A sloping floor, with a crate on its left and a pit on its right.
fn cast(x: Int, y: Int) -> Hit? {
  if x < 1000 { return Hit { enter: 20_000, leave: 30_000 } }
  if x >= 3000 { return none }
  Hit { enter: u32(50_000 + 4 * y), leave: u32(51_000 + 4 * y) }
}

fn main() {
  bytes = shadowpack.pack(4096, 4096, (x, y) => cast(x, y))  // Save these with your level.
  map = shadowpack.open(bytes)

  Console.print("{map.is_shadowed(999, 0, 50_000)}")  // true: the floor under the crate
  Console.print("{map.is_shadowed(1000, 0, 50_000)}")  // false: the floor beside it

  // 4 by 4 points on the floor, across the shadow's edge.
  patch = Patch { x: 999, y: 0, width: 4, height: 4, depth: 50_000, slope_y: 4 }
  Console.print("{map.shadows(patch).count_ones()} of 16 in shadow")  // 4 of 16 in shadow
}
```

| Call | What it does |
|-|-|
| `pack(width, height, cast)` | Packs a map of up to 2^20 rays each way, on every core, without holding all its rays. It fails if a ray leaves before it enters. |
| `pack_tiles(width, height, render)` | The same, for rays that come a tile at a time, as from a GPU or a file. It calls `render` on your thread, and packs sixteen tiles at a time on every core. |
| `open(bytes)` | Checks the bytes and borrows them. Do it once: it reads the whole tree, and the map that it returns has 72 KB of shortcuts into it. |
| `map.is_shadowed(x, y, depth)` | Tests one point. |
| `map.shadows(patch)` | Tests up to 8 by 8 neighbors on a flat surface, and returns the bit `8 * row + column` for each that's in shadow. |
| `map.depth(x, y)` | Returns the stored depth, or none if the ray hit nothing. |

- **A depth is a `u32` that grows away from the lamp.** Maps are smallest if flat surfaces have depths that are linear in x and y. For a lamp at a point, that's a scaled `1 - near / distance`, as in a depth buffer.
- **Thickness is what compresses,** so give a sheet as much as your scene allows.
- **A point at exactly the stored depth is lit,** and a surface may be right there. So keep the small bias that covers your own rounding, and give a patch its surface's slopes.
- **Everything off the map is lit,** including the part of a patch that hangs over the edge.

## What's proved, and what's tested
It's proved that `pack` never moves a shadow, and that once a map or a lamp has opened, no damage to its bytes can make a test crash or allocate. That a lamp lights the right points is only tested, and so is every size and speed. The main claims are in shadowpack.stet, lamps.stet and src/lamp/casting.stet, and proved.stet puts them together.

### Proved
**Of every map that `pack` returns:**
- Every depth that's read back is inside its ray's interval.
- The same surfaces are lit. A point at or before where its ray enters is lit, and any other at or past where it leaves is in shadow.
- A ray that hit nothing has no depth, and casts no shadow.

**Of any bytes at all, in either format:**
- `open` doesn't panic, loop forever or allocate, and nor do `depth`, `is_shadowed` and `shadows` on a map that it accepts.
- Each bit of a patch is what a single test of that point gives, and the unused bits are 0.
- Where `depth` gives a depth, `is_shadowed` is true exactly for the points beyond it. Off the map, everything is lit.
- The lookups give the depths that src/format.stet or src/v1/format.stet defines. Those share no code with them.

**Of lamps, for any bytes, point and normal:**
- `lamps.open` doesn't panic, loop forever or allocate, and nor does `light` on a lamp that it accepts.
- The light is a number from 0 to 1. It's 0 for a zero normal, and for a number that isn't finite.
- No bytes open both as a lamp and as a plain map.

**Of single steps inside a lamp:**
- Checking a ray never refuses one outside a spot's beam, whatever its distances. It refuses any other of a lamp's rays exactly if that's too near, backward or not a number.
- The rays that are picked for a test are all on one face.
- Rounding a ray's depths to whole numbers keeps them inside its margins, with room to spare for the rounding in a test.

**Of the search for planes:**
- A plane that's found fits every ray that it's used for, even after it's tilted or shared between tiles.
- A tile of 256 by 256 rays, or a square in it, is only quartered if each plane that was tested has missed one of the rays that it was tested on.

### Where the proofs stop
- **Packing isn't proved to finish,** or not to panic or refuse good rays, and `open` isn't proved to accept its bytes. Those are tested.
- **`pack`'s proof is made for each `cast` in this project.** One of them reads any table of rays, so it covers every map.
- **`pack_tiles` is proved in two parts:** fitting one tile's hits, and putting fitted tiles together. The loop between them is only tested, by giving the same bytes as `pack`.
- **Two panics are left out:** giving a `Patch` or a width that's outside its type's range, and running out of stack. Either `open` needs room for 15 nested calls and its 72 KB of shortcuts.
- **That a lamp lights the right points is only tested.** No proof covers its geometry, or joins its steps together. So it's only tested that a lamp's map keeps the rays that you gave, and that a test reads the rays nearest its point, all of which were really cast.
- **How a whole bake ends is only tested:** that it finishes, that no distances crash it, and that it fails for a bad ray in the beam and for none outside. The proved step measures the beam in rays, and that this matches its angle is tested too.
- **A damaged map that opens** may hold a depth that isn't a `u32`. `depth` then gives none, though the ray may cast a shadow.
- **No size is proved.** Nor is which planes get tested, or that any is. The search can miss one that only just fits.
- **A square of several tiles can be quartered though a tested plane fits all its rays.** The test there is cautious, since the rays are no longer in memory. This costs up to about 26 bytes a tile.
- **That a plane which passes is then used is only tested** for a square of several tiles, and for an 8 by 8 cell that mixes surfaces.

### Checked as it packs
Each link and part has to fit its field, the header has to read back, and the map has to open before its wide cells are marked. Otherwise packing panics, and returns no bytes.

### Only tested
- Real maps pack, open and keep every ray: generated scenes, the worst cases of test/hard.sh, and up to four billion rays (slow/huge.sh).
- Six maps that earlier versions saved, three in each format, still open and give every ray the depth that they did (tests/saved.tests). Fresh maps from the plain packer in tests/plain, which writes the first format, open and cast the same shadows.
- The same rays give the same bytes on 1, 2, 3, 4, 7 and 16 cores, from `pack` and from `pack_tiles` (test/cores.sh).
- A tile or a smaller square that sees one flat object, at least two units thick, is left whole, however its thickness varies. A wall of many tiles is usually one plane if it's smooth and evenly thick.
- Mixed surfaces keep to their promised size in generated mixes and repeating patterns with every kind of back (tests/mixes.tests), in 4,000 draws of specks against the sky (tests/meshes.tests), and in random specks on the widest map. The packer finds them by polling rays, with a seed that comes from their place, so rays that were chosen to fool the poll could take more room. Their shadows would still be right.
- With slow rays, maps of 512 and 600 each way, and spots of 500 to 600, take at most half as long on four cores as on one (slow/small_bakes.sh).
- The four maps of the benchmark's level stay within fixed sizes (test/level.sh).
- Lamps agree with a slow model that casts each ray again: bulbs and spots, in noise and at the very edges of the margins, at seams, corners and rims (tests/lamp_model.tests). The other places where the light is 0, a bake's failures, the rooms' sizes and the light under a far wall have examples (lamps.tests).
- Spots agree with that model with nonsense right up to their rims. Their sizes among shades and ivy have examples (tests/outside_the_beam.tests). A flat solid that's 20 near distances away is one plane at generated slants (tests/floors.tests). The largest spot bakes, and a smaller one has the same bytes and the same failure on any of those numbers of cores (test/spot.sh).
- Three saved lamps still give their light, at every width (tests/saved_lamps.tests). A bulb has the same bytes on any of those numbers of cores (test/bulb.sh), and the largest bulb bakes (slow/huge_bulb.sh).

## Finer limits
### A lamp's margins and rim
- **A ray reaches a surface's plane** if it hit nothing, or meets the plane within 1.0001 times the distance where it enters its solid. If it hit something, it's blocked if it never meets the plane, or meets it at or past both where it leaves and 1.001 times where it enters. In between, it may be either.
- **Seams don't leak.** Four extra rays are cast past each edge of a face, so a test always has a whole block of real rays.
- **A spot doesn't ask about rays that no test can read.** So a shade outside its beam may be nearer than `near`, and clutter there takes no bytes.
- **What touches a spot's rim is stored.** A test just inside the beam reads rays up to six outside it, so those are cast, and what they hit softens the rim. One with bad distances is dark from `near` on. At 1,024 rays a side, a shade right at the rim adds about 11 KB, and ivy about 110 KB.
- **In a small spot, six rays are several degrees,** so a shade that's clear of the beam can still dim its rim. Under a shade that's 1 degree clear of a 90-degree beam, a test of width 8 at the rim gets 0.75 at 128 rays a side, and 1 at 1,024.

### Saved bytes
- **There's no checksum,** in a map or in a lamp. Damage that leaves the bytes well formed gives wrong shadows.
- **Maps in the first format still open,** with the answers that they always gave. Pack them again for the faster lookups.
- **The formats are described** in src/layout.stet and src/lamp/header.stet.

### Sizes
- **A spot over a bare floor is usually one plane, and takes 212 bytes,** even among ivy. That holds at a slant too, so long as the floor's horizon is well clear of the beam. But a small spot that's very near a floor of no thickness can take one plane more, as has been seen at 250 rays a side, within three near distances of the floor.
- **Thin sheets are small in a lamp.** At 1,024 rays a side, a bulb in a closed room takes 8 KB. With walls of no thickness, measured in 32-bit floats, it takes 23 KB.
- **Noise with no thickness doesn't compress.** It takes about 4.3 bytes a ray, which is a little more than its bare depths. The worst that's been found, thin and very steep scraps, takes 7.

### What a fine mesh costs
Flat solid surfaces share their planes however finely their rays are mixed, in wires, stripes, checks or specks. A map of at least 256 by 256 rays that shows two or three of them, each at least 1,000 units thick, takes **at most 2.5 bits a ray for each surface after the first**. The sky counts as a surface. If their pattern repeats every six rays or fewer each way, they take **at most 0.5 bits**. Both hold whether their backs are smooth or rough.

| 512 by 512 rays of | Bytes | Bits a ray |
|-|-|-|
| A wire mesh that repeats, before a floor or reaching into it | 5,902 | 0.18 |
| Two such meshes, before a floor | 8,656 | 0.26 |
| A mesh that recedes, and so doesn't repeat | 36,402 | 1.1 |
| Random specks of two surfaces | 53,714 | 1.6 |
| Random specks of three | 101,428 | 3.1 |

- **The promise stops at three.** What counts is how many are mixed in one square of 64 by 64 rays. Four kept to the same rate in every trial, and five to eight usually do, unless their thickness varies from ray to ray. **From nine, not counting the sky, it doesn't hold,** and the mix can take as much as noise does, about 34 bits a ray.
- **A rough back is only free among flat fronts.** Surfaces are told apart by where their rays enter, in each tile of 256 by 256 rays. If the tile also shows something thin or curved, or the mesh covers under a quarter of it, a rough back that reaches into what's behind can take as much as random specks. So can a front that's off its plane by more than the rounding to whole depths, as 32-bit floats may leave it.
- **Thin or curved things are outside it.** A flat mesh is still parted from whatever is behind it, but that keeps its own cost. Two mixed sheets that are both under two units thick may be stored as noise.
- **Each mixed surface adds a step to a lookup.** Where three are mixed, a patch takes up to about 40% longer than where there are two, and a single test up to twice as long. So a lookup in a mesh may be slower than one in noise.

## The demo and the timings
Run these from this package's folder.

    stet build demo/main.stet -o tmp/demo && tmp/demo                   # bakes a graveyard's spot, and draws graveyard.bmp
    stet build bench/graveyard_map.stet -o tmp/map && tmp/map 16384     # times the graveyard as a plain map
    stet build bench/level.stet -o tmp/level && tmp/level               # bakes and plays a game's level
    slow/lamp_speed.sh                                                  # times the demo's spot against a plain map
    slow/small_bakes.sh                                                 # times small bakes on one core and on four

Each core takes a tile of 256 by 256 rays at a time. So only one core is used for a map of up to 256 by 256, a spot of up to 248 rays a side, or a bulb of up to 77. From a map of 512 by 512, or a spot of 500 a side, a bake with slow rays takes at most half as long on four cores as on one, and often about a quarter.

A 4 by 4 test of the demo's spot takes 30 ns in rows and 41 ns scattered. The same test on a plain map, with the projection, slopes and bias by hand, takes 30 and 36. The largest bulb has 26 billion rays. In a room of thin sheets it bakes in 140 s on four cores, in 92 MB of memory, and takes 1 MB. The largest spot, in a shade and ivy, bakes in 15 s, in 40 MB.

These are the times for the graveyard as a plain map, on four cores of a Xeon server.

| Rays each way | Packed size | Baking, of which 90% or more is the demo's ray casting | One test | A 4 by 4 patch |
|-|-|-|-|-|
| 16,384 | 720 KB | 2.7 s | 9 to 14 ns | 16 to 32 ns |
| 65,536 | 2.8 MB | 44 s, in 38 MB of memory | 8 to 17 ns | 13 to 33 ns |

The shorter times are for lookups in rows, and the longer for scattered ones. Thin, curved surfaces bake more slowly, at about 100 million rays a second.

The benchmark's level has four lamps of 8,192 by 8,192 rays, which are cast beforehand. A tenth of them are leaves and cloth, and the maps take 26 MB in all.

| Part | Time |
|-|-|
| `pack`, two maps | 0.2 s |
| `pack_tiles`, two maps | 0.5 s |
| `open`, four maps | 0.015 s |
| 60 frames of 1,920 by 1,080, with a test and a 4 by 4 patch for each pixel, on one core | 3.3 s |
| 20 million scattered tests, on one core | 0.4 s |
