// Compresses the shadow map of a fixed lamp, and answers shadow tests from the packed bytes.
//
// Any depth inside the first object that a ray meets casts the same shadow as its surface does. So
// `pack` fits planes through those insides, and stores a quadtree of the planes. src/layout.stet
// describes the bytes.

pub module

import ./src/batches
import ./src/format
import ./src/grid
import ./src/hits
import ./src/meaning { is_in_shadow, stored_depth }
import ./src/opening
import ./src/packing
import ./src/patch
import ./src/patches
import ./src/plane { sky_depth }
import ./src/refusal
import ./src/tree { Tree }
import ./src/v1/layout as v1_layout
import ./src/v1/opening as v1_opening
import ./src/v1/patches as v1_patches
import ./src/v1/tree as v1_tree

// A map's width or height in rays, from 1 to 2^20.
pub type Side = grid.Side

// `Hit { enter, leave }` has the depths at which a ray enters and leaves the first solid object
// that it meets. A depth is a u32 that grows away from the lamp.
pub type Hit = hits.Hit

// `Area { x, y, width, height }` is a rectangle of rays.
pub type Area = grid.Area

// An area's x or y, from 0 to 2^20 - 1.
pub type Coordinate = plane.Coordinate

// The failure for a hit whose `leave` is less than its `enter`. It has the ray's `x` and `y`.
pub type BackwardRay = hits.BackwardRay

// Why bytes were refused: `:not_a_map`, `:wrong_size` or `:damaged`.
pub type OpenError = refusal.OpenError

// `Patch { x, y, width, height, depth, slope_x, slope_y }` is a block of up to 8 by 8 points to
// test. The point in some column and row is on the ray (x + column, y + row), at the depth
// `depth + slope_x * column + slope_y * row`. The slopes are 0 if they're left out.
pub type Patch = patch.Patch

// From 1 to 8.
pub type PatchSide = patch.PatchSide

// A patch's depth or slope, from -2^35 to 2^35.
pub type PatchDepth = patch.PatchDepth

// Packs a map, using every core. `cast(x, y)` returns what a ray hits, or none if it hits nothing,
// and is called once for each ray. The rays are never all in memory together.
pub fn pack<E>(width: Side, height: Side, cast: pure fn(Int, Int) -> Hit? fails E) -> List<u8>
    fails E | BackwardRay {
  claim if succeeds {
    every x in 0..width {
      every y in 0..height {
        if cast(x, y) returns hit { hits.allows(hit, stored_depth(result, x, y)) }
      }
    }
  }

  areas = packing.tile_areas(width, height)
  tiles = batches.fit_all(areas, cast)
  prove every x in 0..width {
    every y in 0..height {
      if cast(x, y) returns hit {
        packing.tiles_keep(width, height, tiles, hits.limits(hit, x, y))
      }
    }
  }

  packing.assemble(width, height, tiles)
}

// Packs a map whose rays come a tile at a time, as from a GPU or a file, and gives the same bytes
// as `pack`. `render(area, hits)` is called for tiles of up to 256 by 256 rays, in reading order
// and on the caller's thread. It sets `hits[row * area.width + column]`, each of which starts as
// none. The tiles are packed on every core, sixteen at a time.
pub fn pack_tiles<E>(width: Side, height: Side, render: fn(Area, edit [Hit?]) fails E) -> List<u8>
    fails E | BackwardRay {
  tiles = batches.fit_rendered(packing.tile_areas(width, height), render)
  packing.assemble(width, height, tiles)
}

// A packed map. It borrows its bytes, and reads them where they are.
pub type ShadowMap {
  width: Side,
  height: Side,

  // For a map of the first format, this has no rays. So it costs other maps nothing to look there.
  tree: Tree,
  first_format: v1_tree.Tree?,
}
  // Every map has passed the checks that its lookups rely on.
  claim if @first_format is some(map) {
    map.is_checked() and @tree.direct_width == 0
  } else {
    @tree.is_checked()
  }
  claim (@first_format is not none) == meaning.is_first_format(@bytes())
  claim @width == format.width(@bytes()) and @height == format.height(@bytes())

pub spec fn ShadowMap.bytes(self) -> [u8] {
  if @first_format is some(map) { map.bytes } else { @tree.records.bytes }
}

// Checks the bytes, in a time that grows with their size, so open a map once and keep it. There's
// no checksum: damage that leaves the tree well formed gives wrong shadows, though never a panic.
pub fn open(bytes: [u8]) -> ShadowMap fails OpenError {
  claim if succeeds { result.bytes() == bytes }

  // Its recursions go one call deeper for each level of the tree, and there are at most 15.
  claim never panics except ["deep recursion"]
  claim terminates
  claim never allocates

  if bytes.starts_with(v1_layout.magic) {
    opened = v1_opening.open(bytes)
    ShadowMap {
      width: opened.width,
      height: opened.height,
      tree: Tree.empty(),
      first_format: opened,
    }
  } else {
    opened = opening.open(bytes)
    ShadowMap { width: opened.width, height: opened.height, tree: opened, first_format: none }
  }
}

pub fn ShadowMap.width(self) -> Side { @width }
pub fn ShadowMap.height(self) -> Side { @height }

// Returns the depth that's stored for a ray, or none if it hit nothing or is off the map.
pub fn ShadowMap.depth(self, x: Int, y: Int) -> u32? {
  spec stored = stored_depth(@bytes(), x, y)
  claim if 0 <= stored < 1 << 32 {
    result is some(depth) and depth == stored
  } else {
    result is none
  }

  claim never panics
  claim terminates
  claim never allocates

  u32.of(@stored(x, y))
}

// Whether the point at some depth along a ray is in shadow. Off the map, everything is lit.
pub inline fn ShadowMap.is_shadowed(self, x: Int, y: Int, depth: Int) -> Bool {
  claim result == is_in_shadow(@bytes(), x, y, depth)
  claim if stored_depth(@bytes(), x, y) == sky_depth { not result }
  claim if not (0 <= x < @width() and 0 <= y < @height()) { not result }
  claim if @depth(x, y) is some(stored) { result == (depth > stored) }
  claim never panics
  claim terminates
  claim never allocates

  min(depth, sky_depth) > @stored(x, y)
}

inline fn ShadowMap.stored(self, x: Int, y: Int) -> Int {
  claim result == stored_depth(@bytes(), x, y)
  claim never panics
  claim terminates

  (column, row) = @tree.direct(x, y) else return @stored_elsewhere(x, y)
  @tree.depth_in(@tree.direct_leaf(column, row), column, row)
}

fn ShadowMap.stored_elsewhere(self, x: Int, y: Int) -> Int {
  if not (0 <= x < @width and 0 <= y < @height) { return sky_depth }
  if @first_format is some(map) { map.depth(x, y) } else { @tree.depth(x, y) }
}

// Tests all of a patch's points, and sets the bit `8 * row + column` for each that's in shadow. For
// a soft edge, divide the result's `count_ones()` by the number of points.
pub inline fn ShadowMap.shadows(self, patch: Patch) -> u64 {
  // `is_shadowed` claims the same of one point.
  claim every bit in 0..64 {
    grid.has_bit(result, bit)
      == (patch.has(bit)
        and is_in_shadow(@bytes(), patch.x + bit % 8, patch.y + bit / 8, patch.depth_at(bit)))
  }

  claim never panics
  claim terminates
  claim never allocates

  Patch { x, y, width, height, depth, slope_x, slope_y } = patch
  if @tree.direct(x, y) is some((column, row)) {
    return patches.direct_shadows(@tree, patch, column, row)
  }

  // Building the patch again here keeps it out of memory on the way above.
  @shadows_elsewhere(Patch { x, y, width, height, depth, slope_x, slope_y })
}

fn ShadowMap.shadows_elsewhere(self, patch: Patch) -> u64 {
  if @first_format is some(map) {
    v1_patches.shadows(map, patch)
  } else {
    patches.shadows(@tree, patch)
  }
}
