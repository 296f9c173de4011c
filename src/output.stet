// A map's bytes as they're written. The header and the marks on wide cells are filled in last, so
// each claim here is about any map that the bytes may become.

import ./brick { cell_count, wide_flag }
import ./format
import ./grid
import ./layout { Header, header_size }
import ./numbers { Width }
import ./opening
import ./plane { Plane }
import ./surface
import ./widening

pub type Output { bytes: List<u8>, brick_starts: List<Size> }
  claim @bytes.size >= header_size
  claim every start in @brick_starts { start + cell_count <= @bytes.size }

pub fn Output.new(capacity: Size) -> Output {
  claim result.size() == header_size

  var bytes = List<u8>()
  bytes.reserve(capacity + 8)
  bytes.grow_by(header_size, 0)
  Output { bytes, brick_starts: [] }
}

pub fn Output.size(self) -> Size { @bytes.size }

spec fn has_same_body(written: [u8], brick_starts: [Size], map: [u8]) -> Bool {
  written.size + 8 <= map.size and every at in header_size..written.size {
    map[at] == written[at]
      or (map[at] == written[at] | wide_flag
        and any start in brick_starts { start <= at < start + cell_count })
  }
}

pub spec fn Output.may_become(self, map: [u8]) -> Bool {
  opaque
  has_same_body(@bytes, @brick_starts, map)
}

pub spec fn Output.extends(self, before: Output) -> Bool {
  every map: List<u8> {
    if @may_become(map) { before.may_become(map) }
  }
}

// A number that's too large for its width panics, and isn't cut short.
pub inline fn Output.put(edit self, number: u64, width: Width) {
  require width == 8 or number >> (8 * width) == 0
  claim @extends(old self) and @size() == (old self).size() + width
  claim every map: List<u8> {
    if @may_become(map) { format.number(map, (old self).size(), width) == number }
  }

  numbers.put(edit @bytes, Int.wrap(number), width)
  prove format.low_bits(u64.wrap(Int.wrap(number)), 8 * width) == number
}

pub inline fn Output.put_plane(edit self, written: Plane) {
  claim @extends(old self) and @size() == (old self).size() + surface.plane_size
  claim every map: List<u8> {
    if @may_become(map) { surface.is_plane_at(map, (old self).size(), written) }
  }

  surface.write_plane(written, edit @bytes)
}

pub inline fn Output.put_bytes(edit self, written: [u8]) {
  claim @extends(old self)
  claim every map: List<u8> {
    if @may_become(map) {
      appears_at(map, written, (old self).size())
        and (old self).size() + written.size + 8 <= map.size
    }
  }

  @bytes.extend(written)
}

pub fn Output.put_zeros(edit self, count: Size) {
  claim @extends(old self)

  @bytes.grow_by(count, 0)
}

pub inline fn Output.start_brick(edit self, cells: [u8; cell_count]) {
  claim @extends(old self) and @size() == (old self).size() + cell_count
  claim every map: List<u8> {
    every place in 0..cell_count {
      if @may_become(map) {
        format.byte(map, (old self).size() + place) & 63 == cells[place] & 63
      }
    }
  }

  start = @bytes.size
  @bytes.extend(cells)
  @brick_starts.push(start)
}

// Pads the map to the header's size.
pub fn Output.finish(take self, header: Header, marks_wide_cells: Bool) -> List<u8> {
  require @size() + 8 <= header.size
  claim @may_become(result) and header.is_of(result)

  spec written = @bytes
  Output { bytes, brick_starts } = take self
  var map = bytes, first = List<u8>()
  map.grow_to(header.size, 0)
  header.write(edit first)
  map[..header_size].copy_from(first)
  if marks_wide_cells {
    for i, cells in wide_cells(map) {
      // A mark changes nothing that a depth is read from.
      invariant has_same_body(written, brick_starts, map)

      mark(edit map, brick_starts[i], cells)
    }
  }

  if Header.read(map) != header { panic("a header is read as it was written") }
  map
}

// Whether a cell is wide depends on the bricks around its own, so it's read from the finished map.
fn wide_cells(map: [u8]) -> List<u64> {
  var found = List<u64>()
  opened = opening.open(map) catch _ { panic("the builder wrote a damaged map") }
  widening.find_wide_cells(opened, opened.whole(), edit found)
  found
}

inline fn mark(edit map: [u8], start: Size, cells: u64) {
  claim every at, byte in map {
    byte == (old map)[at]
      or (byte == (old map)[at] | wide_flag and start <= at < start + cell_count)
  }

  grid.for_each_bit(cells, cell => { map[start + cell] |= wide_flag })
}
