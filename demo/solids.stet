// Balls and boxes, and where a ray passes through them.

import vectors { Vec3, vec3 }
import shadowpack/lamps { Passage }

pub type Vector = Vec3<F64>

// Each of a box's axes is scaled so that the box runs from -1 to 1 along it.
pub type Solid = ball(Vector, F64) | box(Vector, [Vector; 3])

// A box that runs between two points.
pub fn beam(start: Vector, end: Vector, width: F64, depth: F64) -> Solid {
  along = end - start
  across = unit(along.cross(vec3(0.0, 0.0, 1.0)))
  :box((start + end).scale(0.5), [
    along.scale(2.0 / along.length_squared()),
    across.scale(2.0 / width),
    unit(along.cross(across)).scale(2.0 / depth),
  ])
}

pub fn unit(vector: Vector) -> Vector { vector.scale(1.0 / vector.length()) }

// The distances are in multiples of the direction. Returns none if the ray misses the solid, or
// starts inside it.
pub fn Solid.passage(self, from: Vector, direction: Vector) -> Passage? {
  var enter = 0.0, leave = F64.infinity()
  match self {
    :ball(center, radius) => {
      middle = (center - from).dot(direction) / direction.length_squared()
      inside = radius * radius - (from + direction.scale(middle) - center).length_squared()
      if inside < 0.0 { return none }
      half = (inside / direction.length_squared()).sqrt()
      (enter, leave) = (middle - half, middle + half)
    }
    :box(center, axes) => for axis in axes {
      pace = 1.0 / axis.dot(direction)
      middle = axis.dot(center - from) * pace
      if middle - pace.abs() > enter { enter = middle - pace.abs() }
      if middle + pace.abs() < leave { leave = middle + pace.abs() }
    }
  }

  if 0.0 < enter and enter <= leave { Passage { enter, leave } } else { none }
}

pub fn Solid.normal(self, point: Vector) -> Vector {
  match self {
    :ball(center, _) => unit(point - center)
    :box(center, axes) => {
      face = axes.max_by(axis => axis.dot(point - center).abs()) else panic("a box has axes")
      unit(face.scale(face.dot(point - center)))
    }
  }
}

// The corners of a box that holds the solid.
pub fn Solid.corners(self) -> List<Vector> {
  (center, edges): (Vector, List<Vector>) = match self {
    :ball(middle, r) => (middle, [vec3(r, 0.0, 0.0), vec3(0.0, r, 0.0), vec3(0.0, 0.0, r)])
    :box(middle, axes) => (middle, axes.map(axis => axis.scale(1.0 / axis.length_squared())))
  }

  List.filled_by(8, corner => {
    var point = center
    for i, edge in edges {
      point += if (corner >> i) & 1 == 1 { edge } else { -edge }
    }

    point
  })
}
