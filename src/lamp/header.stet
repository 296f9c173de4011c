// A lamp is a header and then one plain map, which has all its faces (faces.stet, depths.stet).
// Every number is little-endian.
//
//   4 bytes    "LMP1"
//   4 bytes    the rays along a face's edge
//   32 bytes   the position's x, y and z, and the near distance, as 64-bit floats
//   32 bytes   the aim's x, y and z, and the degrees across the beam. A bulb has zeros.

import vectors { Vec3, vec3 }
import ./settings { Beam, Settings }

const magic = "LMP1"
pub const size = 72

const no_beam = Beam { aim: Vec3.zero(), degrees: 0.0 }

pub fn write(lamp: Settings) -> List<u8> {
  Settings { position, near, side, shape } = lamp
  Beam { aim, degrees } = if shape is :spot(beam) { beam } else { no_beam }
  var out = copy magic.bytes
  out.put_le32(u32(side))
  for number in [position.x, position.y, position.z, near, aim.x, aim.y, aim.z, degrees] {
    out.put_le64(number.bits())
  }

  out
}

// Returns none if the bytes don't begin with a header. The settings still have to be checked.
pub fn read(bytes: [u8]) -> Settings? {
  if bytes.size < size or not bytes.starts_with(magic) { return none }
  var numbers = [0.0; 8]
  for i, edit number in numbers { number = F64.from_bits(bytes.load_le64(8 + 8 * i)) }
  [x, y, z, near, aim_x, aim_y, aim_z, degrees] = numbers
  beam = Beam { aim: vec3(aim_x, aim_y, aim_z), degrees }
  Settings {
    position: vec3(x, y, z),
    near,
    side: bytes.load_le32(4),
    shape: if beam == no_beam { :bulb } else { :spot(beam) },
  }
}
