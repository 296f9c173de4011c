// Bakes a graveyard's lamp, and draws the graveyard with it as graveyard.bmp.

import io
import vectors { vec3 }
import shadowpack/lamps { Lamp }
import ./camera { Camera }
import ./graveyard
import ./solids { Solid, Vector, unit }

const lamp_side = 8192

fn main() {
  scene = graveyard.scene()
  view = graveyard.lamp(lamp_side, scene)
  bytes = lamps.bake(graveyard.spot(view), direction => view.first_passage(direction))
  Console.print(
    "{(lamp_side * lamp_side).with_commas()} rays are packed in {bytes.size.with_commas()} bytes."
  )

  io.save("graveyard.bmp", picture(scene, view, lamps.open(bytes), 1600, 900))
  Console.print("Wrote graveyard.bmp.")
}

fn color(lamp: Lamp, view: Camera, eye: Camera, x: Int, y: Int) -> Vector {
  night = vec3(0.004, 0.006, 0.014)
  (passage, solid) = eye.first_solid(x, y) else return night
  point = eye.position + eye.direction(x, y).scale(passage.enter)
  normal = solid.normal(point)
  ambient = night.scale(1.0 + 0.6 * normal.y + 0.3 * normal.x)

  // The beam fades out before it reaches its rim.
  to_lamp = unit(view.position - point)
  beam = ((-to_lamp.dot(view.forward) - 0.81) / 0.12).clamp(0.0, 1.0)
  facing = normal.dot(to_lamp)
  if facing <= 0.0 or beam == 0.0 { return ambient }
  light = beam * facing.sqrt() * 7.0 / (view.position - point).length()
  ambient + vec3(1.0, 0.62, 0.26).scale(light * lamp.light(point, normal, 4))
}

// Returns a BMP file. The width has to be a multiple of 4, since its rows aren't padded.
fn picture(scene: [Solid], view: Camera, lamp: Lamp, width: Int, height: Int) -> List<u8> {
  eye = graveyard.eye(2 * width, 2 * height, scene)
  var file = copy "BM".bytes
  for field in [
    54 + 3 * width * height,
    0,
    54,
    40,
    width,
    height,
    1 + (24 << 16),
    0,
    0,
    0,
    0,
    0,
    0,
  ] {
    file.put_le32(u32(field))
  }

  for y in reverse 0..height {
    for x in 0..width {
      var sum = vec3(0.0, 0.0, 0.0)
      for i in 0..4 { sum += color(lamp, view, eye, 2 * x + i % 2, 2 * y + i / 2) }
      for part in [sum.z, sum.y, sum.x] {
        file.push(u8((128.0 * part.sqrt()).to_int_clamped(0, 255)))
      }
    }
  }

  file
}
