// Bakes a graveyard's shadow map, and draws the graveyard with it as graveyard.bmp.

import io
import shadowpack { Patch, ShadowMap }
import vectors { vec3 }
import ./camera { Camera }
import ./graveyard
import ./solids { Solid, Vector, unit }

const map_side = 8192

fn main() {
  scene = graveyard.scene()
  lamp = graveyard.lamp(map_side, scene)
  bytes = shadowpack.pack(map_side, map_side, (x, y) => graveyard.cast(lamp, x, y))
  Console.print(
    "{(map_side * map_side).with_commas()} rays are packed in {bytes.size.with_commas()} bytes."
  )

  io.save("graveyard.bmp", picture(scene, lamp, shadowpack.open(bytes), 1600, 900))
  Console.print("Wrote graveyard.bmp.")
}

// How far a surface is moved toward the lamp, so that rounding can't make it shadow itself.
const bias = 4096

// Returns how much of the lamp reaches a point, from 0 to 1, by testing the 4 by 4 rays around it.
fn visibility(map: ShadowMap, lamp: Camera, point: Vector, normal: Vector) -> F64 {
  (across, down) = lamp.place(point) else return 0.0
  x = (across - 1.0).floor().to_int_clamped(-4, map.width())
  y = (down - 1.0).floor().to_int_clamped(-4, map.height())
  depth = depth_on_surface(lamp, point, normal, x, y)
  patch = Patch {
    x,
    y,
    width: 4,
    height: 4,
    depth: depth - bias,
    slope_x: depth_on_surface(lamp, point, normal, x + 1, y) - depth,
    slope_y: depth_on_surface(lamp, point, normal, x, y + 1) - depth,
  }

  1.0 - F64(map.shadows(patch).count_ones()) / 16.0
}

// The depth at which one of the lamp's rays meets the flat surface through a point.
fn depth_on_surface(lamp: Camera, point: Vector, normal: Vector, x: Int, y: Int) -> Int {
  distance = normal.dot(point - lamp.position) / normal.dot(lamp.direction(x, y))
  graveyard.depth_of(distance).to_int_clamped(0, u32.max_value())
}

fn color(map: ShadowMap, lamp: Camera, eye: Camera, x: Int, y: Int) -> Vector {
  night = vec3(0.004, 0.006, 0.014)
  (passage, solid) = eye.first_solid(x, y) else return night
  point = eye.position + eye.direction(x, y).scale(passage.enter)
  normal = solid.normal(point)
  ambient = night.scale(1.0 + 0.6 * normal.y + 0.3 * normal.x)

  // The beam fades out before it reaches the edge of the map.
  to_lamp = unit(lamp.position - point)
  beam = ((-to_lamp.dot(lamp.forward) - 0.81) / 0.12).clamp(0.0, 1.0)
  facing = normal.dot(to_lamp)
  if facing <= 0.0 or beam == 0.0 { return ambient }
  light = beam * facing.sqrt() * 7.0 / (lamp.position - point).length()
  ambient + vec3(1.0, 0.62, 0.26).scale(light * visibility(map, lamp, point, normal))
}

// Returns a BMP file. The width has to be a multiple of 4, since its rows aren't padded.
fn picture(scene: [Solid], lamp: Camera, map: ShadowMap, width: Int, height: Int) -> List<u8> {
  eye = Camera.new(vec3(-5.5, 5.0, -6.0), vec3(0.0, 1.7, 6.5), 1.25, 2 * width, 2 * height, scene)
  var file = copy "BM".bytes
  for field in [
    54 + 3 * width * height,
    0,
    54,
    40,
    width,
    height,
    1 + (24 << 16),
    0,
    0,
    0,
    0,
    0,
    0,
  ] {
    file.put_le32(u32(field))
  }

  for y in reverse 0..height {
    for x in 0..width {
      var sum = vec3(0.0, 0.0, 0.0)
      for i in 0..4 { sum += color(map, lamp, eye, 2 * x + i % 2, 2 * y + i / 2) }
      for part in [sum.z, sum.y, sum.x] {
        file.push(u8((128.0 * part.sqrt()).to_int_clamped(0, 255)))
      }
    }
  }

  file
}
