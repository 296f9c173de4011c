// Small scenes for tests, which work out each ray plainly.

import random
import ../src/grid { Square }
import ../src/hits { Hit }

pub type Texture = smooth | domed | rough(Int)

// A sloping disc. Its depths are in sixteenths, so that they're rounded as a caller's would be.
pub data Disc {
  x: Int,
  y: Int,
  radius: Int,
  depth: Int,
  slope_x: Int,
  slope_y: Int,
  thickness: Int,
  texture: Texture,
}

fn Disc.hit(self, x: Int, y: Int) -> Hit? {
  (dx, dy) = (x - @x, y - @y)
  inside = @radius * @radius - dx * dx - dy * dy
  if inside < 0 { return none }
  bump = match @texture {
    :smooth => 0
    :domed => -inside * 3
    :rough(height) => ((x * 7919 + y * 104_729 + 1) % 100_000_007).pow(2) * 31 % height
  }

  enter = (@depth + @slope_x * dx + @slope_y * dy).floor_div(16) + bump
  Hit { enter: depth_of(enter), leave: depth_of(enter + @thickness) }
}

// A disc that passes either end of the depths is flattened against it.
fn depth_of(number: Int) -> u32 { u32(number.clamp(0, u32.max_value())) }

pub data Scene { width: Int, height: Int, discs: List<Disc> }

// Returns the index of the disc that a ray meets first.
pub fn Scene.nearest(self, x: Int, y: Int) -> Int? {
  var found: Int? = none, nearest = Int.max_value()
  for i, disc in @discs {
    if disc.hit(x, y) is some(hit) and hit.enter < nearest {
      (found, nearest) = (i, Int(hit.enter))
    }
  }

  found
}

pub fn Scene.cast(self, x: Int, y: Int) -> Hit? { @discs[try @nearest(x, y)].hit(x, y) }

// Discs of every size, steepness, thickness and texture, which often cut through one another.
pub fn random_scene(seed: Int, width: Int, height: Int) -> Scene {
  var rng = random.new(seed)
  depth_bits = 8 + rng.below(25)
  discs = List.filled_by(rng.below(8), _ => {
    steepness = 1 << rng.below(depth_bits - 2)
    Disc {
      x: rng.below(width),
      y: rng.below(height),
      radius: rng.below(1 + ((2 * max(width, height)) >> rng.below(5))),
      depth: 16 * rng.below(1 << depth_bits),
      slope_x: rng.between(-steepness, steepness),
      slope_y: rng.between(-steepness, steepness),
      thickness: rng.below(1 << rng.below(depth_bits)),
      texture: match rng.below(5) {
        0 => :domed
        1 => :rough(1 + rng.below(1 << rng.below(depth_bits + 1)))
        else => :smooth
      },
    }
  })

  Scene { width, height, discs }
}

// Whether a square's rays all miss, or all hit one flat disc, away from the ends of the depths.
pub fn Scene.has_known_plane(self, square: Square) -> Bool {
  nearest = @nearest(square.x, square.y)
  if nearest is some(i) and not is_flat(@discs[i]) { return false }
  for y in square.y..min(square.y + square.side, @height) {
    for x in square.x..min(square.x + square.side, @width) {
      if @nearest(x, y) != nearest { return false }
      if @cast(x, y) is some(hit) and (hit.enter == 0 or hit.leave == u32.max_value()) {
        return false
      }
    }
  }

  true
}

// A disc that's under two units thick has a plane that only just fits, which the search may miss.
fn is_flat(disc: Disc) -> Bool { disc.texture is :smooth and disc.thickness >= 2 }
