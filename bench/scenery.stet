// The rays of a lamp in a game's level, painted a shape at a time. About a quarter are sky, a tenth
// are thin leaves and cloth, and the rest are solid floors, walls, railings and statues.

import random
import shadowpack { Hit }

// A solid slab or a cloth fills its outline's rectangle, a bar is round across it, and a statue or
// a leaf fills the ellipse inside it.
type Form = slab | bar | statue | leaf(F64) | cloth(F64)

data Shape {
  form: Form,
  x: F64,
  y: F64,
  half_width: F64,
  half_height: F64,
  lean: F64,  // How far the outline moves in x for each row.
  depth: F64,
  slope_x: F64,
  slope_y: F64,
  thickness: F64,
}

// Returns the depths at which a ray enters and leaves the shape.
fn Shape.passage(self, x: Int, y: Int) -> (F64, F64)? {
  (dx, dy) = (F64(x) - @x, F64(y) - @y)
  (u, v) = ((dx - @lean * dy) / @half_width, dy / @half_height)
  inside = if @form is :statue | :leaf(_) { 1.0 - u * u - v * v } else { 1.0 - u * u }
  if inside < 0.0 or v.abs() > 1.0 { return none }
  flat = @depth + @slope_x * dx + @slope_y * dy
  enter = match @form {
    :slab => flat
    :leaf(curl) => flat - curl * inside
    :cloth(fold) => flat + fold * (dx / 70.0 + 2.0 * (dy / 310.0).sin()).sin()
    :bar | :statue => {
      (middle, half) = (flat + 0.1 * @thickness * u * u * v, @thickness * inside.sqrt() / 2.0)
      return (middle - half, middle + half)
    }
  }

  (enter, enter + @thickness)
}

pub type Scenery { pub readonly side: Int, pub readonly rays: List<Hit?>, floor: Shape, scale: F64 }

// Each lamp has its own shapes, and uses a quarter of the range of depths that the one before did.
pub fn Scenery.new(lamp: Int, side: Int) -> Scenery {
  var rng = random.new(lamp + 1)
  floor = Shape {
    ..shape(edit rng, :slab, (4096.0, 6400.0), (9000.0, 2400.0), 3.3e9, 6e7),
    slope_y: -1.3e5 - 1e4 * rng.float(),
  }

  var scenery = Scenery {
    side,
    rays: List.filled(side * side, none),
    floor,
    scale: 1.0 / F64(1 << (2 * lamp)),
  }

  scenery.paint(floor)
  for added in solids(edit rng) + sheets(edit rng) { scenery.paint(added) }
  scenery
}

// Shapes are placed on a map of this side. A smaller map sees just the middle of it.
const full_side = 8192

fn Scenery.margin(self) -> Int { (full_side - @side) / 2 }

fn Scenery.paint(edit self, painted: Shape) {
  (side, margin) = (@side, @margin())
  place = F64(margin)
  top = (painted.y - painted.half_height - place).to_int_clamped(0, side)
  for y in top..(painted.y + painted.half_height - place + 2.0).to_int_clamped(0, side) {
    middle = painted.x + painted.lean * (F64(y + margin) - painted.y) - place
    left = (middle - painted.half_width).to_int_clamped(0, side)
    for x in left..(middle + painted.half_width + 2.0).to_int_clamped(0, side) {
      (enter, leave) = painted.passage(x + margin, y + margin) else continue
      hit = Hit { enter: @whole(enter), leave: @whole(leave) }
      if @rays[y * side + x] is some(front) and front.enter <= hit.enter { continue }
      @rays[y * side + x] = hit
    }
  }
}

fn Scenery.whole(self, depth: F64) -> u32 {
  u32((depth * @scale).to_int(0, u32.max_value()) else panic("every shape is in the lamp's range"))
}

// The depth of the floor's plane on a ray, which is behind every other shape.
pub fn Scenery.floor_depth(self, x: Int, y: Int) -> Int {
  (dx, dy) = (F64(x + @margin()) - @floor.x, F64(y + @margin()) - @floor.y)
  @whole(@floor.depth + @floor.slope_x * dx + @floor.slope_y * dy)
}

fn within(edit rng: random.Rng, low: F64, high: F64) -> F64 { low + (high - low) * rng.float() }

fn shape(
  edit rng: random.Rng,
  form: Form,
  place: (F64, F64),
  half_size: (F64, F64),
  depth: F64,
  thickness: F64,
) -> Shape {
  Shape {
    form,
    x: place.0,
    y: place.1,
    half_width: half_size.0,
    half_height: half_size.1,
    lean: within(edit rng, -0.15, 0.15),
    depth,
    slope_x: within(edit rng, -2e4, 2e4),
    slope_y: within(edit rng, -2e4, 2e4),
    thickness,
  }
}

fn solids(edit rng: random.Rng) -> List<Shape> {
  var shapes = List<Shape>()
  for i in 0..8 {
    size = (within(edit rng, 620.0, 800.0), within(edit rng, 900.0, 1500.0))
    depth = within(edit rng, 2.4e9, 2.8e9)
    shapes.push(shape(edit rng, :slab, (F64(i) * 1100.0 + 250.0, 3350.0), size, depth, 3e7))
  }

  for row in 0..3 {
    (x, y) = (within(edit rng, 2200.0, 6000.0), 3600.0 + 1700.0 * F64(row))
    rail = shape(edit rng, :slab, (x, y), (2100.0, 12.0), within(edit rng, 1.5e9, 1.8e9), 2e6)
    shapes.extend([Shape { ..rail, y: y - 300.0 }, Shape { ..rail, y: y + 300.0 }])
    for i in -22..=22 {
      size = (within(edit rng, 6.0, 14.0), 420.0)
      bar = shape(edit rng, :bar, (x + 90.0 * F64(i), y), size, rail.depth - 6e7, 2e6)
      shapes.push(Shape { ..bar, lean: rail.lean + bar.lean / 9.0 })
    }
  }

  for _ in 0..14 {
    (x, y) = (within(edit rng, 300.0, 7900.0), within(edit rng, 3000.0, 7600.0))
    depth = within(edit rng, 1.9e9, 2.3e9)
    for part in 0..6 {
      size = (within(edit rng, 70.0, 300.0), within(edit rng, 90.0, 300.0))
      place = (x + within(edit rng, -170.0, 170.0), y + 190.0 * F64(part - 3))
      shapes.push(shape(edit rng, :statue, place, size, depth + 2e7 * rng.float(), 2e5 * size.0))
    }
  }

  shapes
}

fn sheets(edit rng: random.Rng) -> List<Shape> {
  var shapes = List<Shape>()
  for tree in 0..5 {
    (x, y) = (800.0 + 1600.0 * F64(tree), within(edit rng, 1300.0, 3800.0))
    for i in 0..1700 {
      place = (x + 230.0 * rng.normal(), y + 200.0 * rng.normal())
      size = (within(edit rng, 8.0, 30.0), within(edit rng, 8.0, 30.0))
      form: Form = :leaf(if i % 3 == 0 { within(edit rng, 1e4, 1e5) } else { 0.0 })
      thickness = if i % 2 == 0 { 0.0 } else { within(edit rng, 0.0, 500.0) }
      leaf = shape(edit rng, form, place, size, within(edit rng, 0.9e9, 1.2e9), thickness)
      shapes.push(Shape { ..leaf, lean: 6.0 * leaf.lean })
    }
  }

  for i, thickness in [0.0, 0.0, 300.0, 4000.0] {
    place = (1000.0 + 2000.0 * F64(i), within(edit rng, 4600.0, 7400.0))
    form: Form = :cloth(within(edit rng, 1e6, 4e6))
    shapes.push(shape(edit rng, form, place, (400.0, 520.0), 1.3e9, thickness))
  }

  shapes
}
