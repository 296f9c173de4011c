// Fits reliefs plainly, and writes the surfaces of the first format.

import ../../src/grid { ray_bit }
import ../../src/numbers
import ../../src/plane { Plane, Sample, fraction_bits, max_slope, unit }
import ../../src/v1/surface { max_bits, record_size }

const max_shift = 31

pub data Surface { plane: Plane, bits: u8 = 0, shift: u8 = 0, heights: List<u8> = [] }

pub fn Surface.size(self) -> Int { record_size(@bits) }

pub fn Surface.write(self, edit out: List<u8>) {
  out.put_le64(u64.wrap(@plane.base))
  numbers.put(edit out, @plane.slope_x, 5)
  numbers.put(edit out, @plane.slope_y, 5)
  out.push(@bits)
  if @bits > 0 {
    out.push(@shift)
    out.extend(@heights)
  }
}

// Returns a surface that fits any rays of one cell that hit something. Each sample has to cover
// whole depths.
pub fn relief(samples: [Sample]) -> Surface {
  flat = relief_on(Plane { base: 0 }, samples) else panic("32 bits hold any depth")
  tilted = relief_on(trend(samples) else return flat, samples) else return flat
  if tilted.bits < flat.bits { tilted } else { flat }
}

// Returns a plane with the slopes that follow the samples best, by least squares.
fn trend(samples: [Sample]) -> Plane? {
  mean_x = F64(samples.sum(sample => sample.x)) / F64(samples.size)
  mean_y = F64(samples.sum(sample => sample.y)) / F64(samples.size)

  // Starting above zero gives samples that are in one line an answer too.
  var xx = 0.001, yy = 0.001, xy = 0.0, xz = 0.0, yz = 0.0
  for sample in samples {
    (x, y, z) = (F64(sample.x) - mean_x, F64(sample.y) - mean_y, F64(sample.low - samples[0].low))
    (xx, yy, xy, xz, yz) = (xx + x * x, yy + y * y, xy + x * y, xz + x * z, yz + y * z)
  }

  scale = xx * yy - xy * xy
  slope_x = try ((xz * yy - yz * xy) / scale).to_int(-max_slope, max_slope)
  slope_y = try ((yz * xx - xz * xy) / scale).to_int(-max_slope, max_slope)
  Plane { base: 0, slope_x, slope_y }
}

// Uses the coarsest heights that the slack allows. Returns none if they need too many bits.
fn relief_on(tilt: Plane, samples: [Sample]) -> Surface? {
  // The plane goes as deep as it can without passing through any object.
  var offset = Int.max_value()
  for sample in samples { offset = min(offset, depth_above(tilt, sample, sample.high)) }
  plane = Plane { ..tilt, base: offset * unit }

  // A shift that suits a ray leaves every smaller shift suiting it too.
  var shift = max_shift
  for sample in samples {
    while height_for(plane, sample, shift) << shift > depth_above(plane, sample, sample.high) {
      shift -= 1
    }
  }

  var highest = 0
  for sample in samples { highest = max(highest, height_for(plane, sample, shift)) }
  bits = u64(highest).bit_width()
  if bits > max_bits { return none }

  var heights = List.filled(8 * bits + 8, u8(0))
  for sample in samples {
    first = ray_bit(sample.x, sample.y) * bits
    height = u64(height_for(plane, sample, shift))
    heights.store_le64(first / 8, heights.load_le64(first / 8) | (height << (first % 8)))
  }

  heights.truncate(8 * bits)
  Surface { plane, bits: u8(bits), shift: u8(shift), heights }
}

fn depth_above(plane: Plane, sample: Sample, level: Int) -> Int {
  (level >> fraction_bits) - (plane.level(sample.x, sample.y) >> fraction_bits)
}

// The least height that reaches the sample's interval.
fn height_for(plane: Plane, sample: Sample, shift: Int) -> Int {
  (max(depth_above(plane, sample, sample.low), 0) + (1 << shift) - 1) >> shift
}
