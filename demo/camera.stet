// Casts a grid of rays from one point. Both the lamp and the picture use one.

import vectors { vec3 }
import shadowpack/lamps { Passage }
import ./solids { Solid, Vector, unit }

// The grid is divided into this many bins each way, and each lists the solids that it may see.
const bins_across = 128

pub type Camera {
  pub readonly position: Vector,
  pub readonly forward: Vector,
  pub readonly width: Int,
  pub readonly height: Int,
  right: Vector,  // The step from one ray's direction to the next one's.
  down: Vector,
  bin_bits: Int,
  bins: List<List<Solid>>,
}

// `spread` is how wide the view is at a distance of 1.
pub fn Camera.new(
  position: Vector,
  target: Vector,
  spread: F64,
  width: Int,
  height: Int,
  scene: [Solid],
) -> Camera {
  forward = unit(target - position)
  right = unit(forward.cross(vec3(0.0, 1.0, 0.0))).scale(spread / F64(width))
  var camera = Camera {
    position,
    forward,
    width,
    height,
    right,
    down: forward.cross(right),
    bin_bits: u64((max(width, height) - 1) / bins_across).bit_width(),
    bins: List.filled(bins_across * bins_across, List<Solid>()),
  }

  for solid in scene { camera.add_to_bins(solid) }
  camera
}

fn Camera.add_to_bins(edit self, solid: Solid) {
  var left = @width - 1, right = 0, top = @height - 1, bottom = 0
  for corner in solid.corners() {
    (x, y) = @place(corner) else {
      (left, right, top, bottom) = (0, @width - 1, 0, @height - 1)
      break
    }

    (column, row) = (x.to_int_clamped(0, @width - 1), y.to_int_clamped(0, @height - 1))
    (left, right, top, bottom) =
      (min(left, column), max(right, column), min(top, row), max(bottom, row))
  }

  for row in (top >> @bin_bits)..=(bottom >> @bin_bits) {
    for column in (left >> @bin_bits)..=(right >> @bin_bits) {
      @bins[row * bins_across + column].push(solid)
    }
  }
}

// Its length along `forward` is 1, so a passage is measured from the camera's plane.
pub fn Camera.direction(self, x: Int, y: Int) -> Vector {
  @forward + @right.scale(F64(2 * x - @width) / 2.0) + @down.scale(F64(2 * y - @height) / 2.0)
}

// Returns where a point is on the grid, or none if it's behind the camera.
pub fn Camera.place(self, point: Vector) -> (F64, F64)? {
  offset = point - @position
  scale = offset.dot(@forward) * @right.length_squared()
  if scale <= 0.0 { return none }
  (offset.dot(@right) / scale + F64(@width) / 2.0, offset.dot(@down) / scale + F64(@height) / 2.0)
}

pub inline fn Camera.first_solid(self, x: Int, y: Int) -> (Passage, read Solid)? {
  @first_in_bin(x, y, @direction(x, y))
}

// For any direction that's in front of the camera. The outer bins have all that's off the grid.
pub fn Camera.first_passage(self, direction: Vector) -> Passage? {
  (x, y) = @place(@position + direction) else panic("the direction is behind the camera")
  (column, row) = (x.to_int_clamped(0, @width - 1), y.to_int_clamped(0, @height - 1))
  (try @first_in_bin(column, row, direction)).0
}

inline fn Camera.first_in_bin(self, x: Int, y: Int, direction: Vector) -> (Passage, read Solid)? {
  bin = @bins[(y >> @bin_bits) * bins_across + (x >> @bin_bits)]
  var first = Passage { enter: F64.infinity(), leave: 0.0 }, index = -1
  for i, solid in bin {
    if solid.passage(@position, direction) is some(passage) and passage.enter < first.enter {
      (first, index) = (passage, i)
    }
  }

  (first, try bin.get(index))
}
