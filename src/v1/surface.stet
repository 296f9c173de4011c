// A surface gives a depth to each ray that uses it. Nearly all are planes. For a cell that's too
// thin and rough for planes, a relief adds a small height to a plane for each of its rays.
//
//   8 bytes   the plane's base
//   5 bytes   its slope in x
//   5 bytes   its slope in y
//   1 byte    the bits in a height, from 1 to 32, or 0 for a plane, which ends here
//   1 byte    the shift: a height of 1 adds 2^shift to the depth
//   the rest  64 heights, lowest bit first

import ../grid { Bit, ray_bit }
import ../numbers
import ../plane { Base, Coordinate, Plane, Sample, fraction_bits, max_slope, unit }

pub const plane_size = 19
const max_bits = 32
const max_shift = 31
const max_rise_bits = 40

pub data Surface { plane: Plane, bits: u8 = 0, shift: u8 = 0, heights: List<u8> = [] }

pub fn Surface.size(self) -> Int { record_size(@bits) }

fn record_size(bits: u8) -> Int {
  if bits == 0 { plane_size } else { plane_size + 1 + 8 * Int(bits) }
}

pub fn Surface.write(self, edit out: List<u8>) {
  out.put_le64(u64.wrap(@plane.base))
  numbers.put(edit out, @plane.slope_x, 5)
  numbers.put(edit out, @plane.slope_y, 5)
  out.push(@bits)
  if @bits > 0 {
    out.push(@shift)
    out.extend(@heights)
  }
}

// Whether a whole surface starts at `at`, with numbers that a lookup can add up.
pub fn is_valid_at(bytes: [u8], at: Int) -> Bool {
  if at > bytes.size - plane_size or Base.of(Int.wrap(bytes.load_le64(at))) is none { return false }
  bits = bytes[at + plane_size - 1]
  if bits > max_bits or at > bytes.size - record_size(bits) { return false }
  bits == 0 or bytes[at + plane_size] <= max_rise_bits - bits
}

pub inline fn plane_at(bytes: [u8], at: Int) -> Plane {
  // Each slope is loaded as the top five bytes of a word, so that the shift extends its sign.
  record = bytes[at..at + plane_size]
  Plane {
    base: Int.wrap(record.load_le64(0)),
    slope_x: Int.wrap(record.load_le64(5)) >> 24,
    slope_y: Int.wrap(record.load_le64(10)) >> 24,
  }
}

pub inline fn is_relief(bytes: [u8], at: Int) -> Bool { bytes[at + plane_size - 1] != 0 }

// Returns the depth that the surface which starts at `at` gives a ray.
pub inline fn depth_at(bytes: [u8], at: Int, x: Coordinate, y: Coordinate) -> Int {
  depth = plane_at(bytes, at).level(x, y) >> fraction_bits
  if is_relief(bytes, at) { depth + rise_at(bytes, at, ray_bit(x, y)) } else { depth }
}

fn rise_at(bytes: [u8], at: Int, ray: Bit) -> Int {
  bits = Int(bytes[at + plane_size - 1])
  word = bytes.load_le64(at + plane_size + 1 + ray * bits / 8)
  height = (word >> (ray * bits % 8)) & ((u64(1) << bits) - 1)
  Int(height) << Int(bytes[at + plane_size])
}

// Returns a surface that fits any rays of one cell that hit something. Each sample has to cover
// whole depths.
pub fn relief(samples: [Sample]) -> Surface {
  flat = relief_on(Plane { base: 0 }, samples) else panic("32 bits hold any depth")
  tilted = relief_on(trend(samples) else return flat, samples) else return flat
  if tilted.bits < flat.bits { tilted } else { flat }
}

// Returns a plane with the slopes that follow the samples best, by least squares.
fn trend(samples: [Sample]) -> Plane? {
  mean_x = F64(samples.sum(sample => sample.x)) / F64(samples.size)
  mean_y = F64(samples.sum(sample => sample.y)) / F64(samples.size)

  // Starting above zero gives samples that are in one line an answer too.
  var xx = 0.001, yy = 0.001, xy = 0.0, xz = 0.0, yz = 0.0
  for sample in samples {
    (x, y, z) = (F64(sample.x) - mean_x, F64(sample.y) - mean_y, F64(sample.low - samples[0].low))
    (xx, yy, xy, xz, yz) = (xx + x * x, yy + y * y, xy + x * y, xz + x * z, yz + y * z)
  }

  scale = xx * yy - xy * xy
  slope_x = try ((xz * yy - yz * xy) / scale).to_int(-max_slope, max_slope)
  slope_y = try ((yz * xx - xz * xy) / scale).to_int(-max_slope, max_slope)
  Plane { base: 0, slope_x, slope_y }
}

// Uses the coarsest heights that the slack allows. Returns none if they need too many bits.
fn relief_on(tilt: Plane, samples: [Sample]) -> Surface? {
  // The plane goes as deep as it can without passing through any object.
  var offset = Int.max_value()
  for sample in samples { offset = min(offset, depth_above(tilt, sample, sample.high)) }
  plane = Plane { ..tilt, base: offset * unit }

  // A shift that suits a ray leaves every smaller shift suiting it too.
  var shift = max_shift
  for sample in samples {
    while height_for(plane, sample, shift) << shift > depth_above(plane, sample, sample.high) {
      shift -= 1
    }
  }

  var highest = 0
  for sample in samples { highest = max(highest, height_for(plane, sample, shift)) }
  bits = u64(highest).bit_width()
  if bits > max_bits { return none }

  var heights = List.filled(8 * bits + 8, u8(0))
  for sample in samples {
    first = ray_bit(sample.x, sample.y) * bits
    height = u64(height_for(plane, sample, shift))
    heights.store_le64(first / 8, heights.load_le64(first / 8) | (height << (first % 8)))
  }

  heights.truncate(8 * bits)
  Surface { plane, bits: u8(bits), shift: u8(shift), heights }
}

fn depth_above(plane: Plane, sample: Sample, level: Int) -> Int {
  (level >> fraction_bits) - (plane.level(sample.x, sample.y) >> fraction_bits)
}

// The least height that reaches the sample's interval.
fn height_for(plane: Plane, sample: Sample, shift: Int) -> Int {
  (max(depth_above(plane, sample, sample.low), 0) + (1 << shift) - 1) >> shift
}
