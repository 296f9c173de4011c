// A brick holds the bottom of the tree, for a square of 64 by 64 rays. Each of its cells names a
// part, which is a plane, a relief, or a split of the cell's rays between two other parts.
//
//   64 bytes  the index of each cell's part, which is below 64, plus `wide_flag`
//   the rest  the parts
//
// A part's low two bits give its kind. For a plane or a relief, the rest say where that starts. A
// split has the index of the part for the rays inside its mask, which is never another split, the
// index of the part for the rays outside, which is a later one if it's a split, and then the mask's
// number. Edges repeat, so masks are kept once for the whole map.

part proofs/brick

import ./format
import ./grid { Bit, cell_bit, has_bit, ray_bit }
import ./layout { Header, IndexBits, header_size }
import ./output { Output }
import ./plane { Coordinate }
import ./surface { plane_size }

pub const cell_count = 64

// Marks a cell whose part is a plane that also covers every patch that starts in the cell.
pub const wide_flag = u8(128)

pub const plane_kind = 0
pub const relief_kind = 1
pub const split_kind = 2

// Before it's written, a plane is known by its number, and a relief by where it starts in
// `reliefs`.
pub type Part = plane(Int) | relief(Int) | split(Split)
pub data Split { mask: u64, inside: u16, outside: u16, mask_number: u32 = 0 }
pub data Brick { cells: [u8; cell_count], parts: List<Part>, reliefs: List<u8> }

// For claims, this is what a ray gets: a plane, by its number, or else the depth from a relief.
pub type Source = plane(Int) | depth(Int)

pub spec fn Part.gives(self, reliefs: [u8], bit: Bit, source: Source) -> Bool {
  match source {
    :plane(number) => self is :plane(own) and own == number
    :depth(depth) => self is :relief(start)
      and 0 <= start <= reliefs.size
      and surface.gives_depth(reliefs, start, bit, depth)
  }
}

// The packer puts no more splits than this in a cell.
pub const max_splits = 15

// Follows up to some number of splits, and returns the index of a ray's plane or relief.
pub spec fn last_part(parts: [Part], index: Int, bit: Bit, splits: Int) -> Int? {
  decreases splits
  claim if result is some(last) { 0 <= last < parts.size }

  :split(Split { mask, inside, outside, .. }) = (try parts.get(index)) else return index
  if splits <= 0 { return none }
  last_part(parts, if has_bit(mask, bit) { inside } else { outside }, bit, splits - 1)
}

pub spec fn Brick.gives(self, cell: Bit, bit: Bit, source: Source) -> Bool {
  opaque
  @cells[cell] < cell_count
    and last_part(@parts, @cells[cell], bit, max_splits) is some(last)
    and @parts[last].gives(@reliefs, bit, source)
}

pub spec fn have_same_splits(a: [Part], b: [Part]) -> Bool {
  a.size == b.size and every i in 0..a.size {
    if a[i] is :split(was) {
      b[i] is :split(now)
        and now.mask == was.mask
        and now.inside == was.inside
        and now.outside == was.outside
    } else {
      b[i] is not :split(_)
    }
  }
}

// A map's distinct masks, in the order of their numbers.
pub type Masks { pub readonly list: List<u64> = [], numbers: Map<u64, u32> = Map() }
  claim every mask, number in @numbers { @list.get(number) == mask }

pub fn Masks.new() -> Masks { Masks {} }

inline fn Masks.number(edit self, mask: u64) -> u32 {
  claim (old @list).is_prefix_of(@list) and @list.get(result) == mask

  number = @numbers.get_or_insert(mask, u32(@list.size))
  if number == @list.size { @list.push(mask) }
  number
}

pub spec fn Part.has_number_in(self, masks: [u64]) -> Bool {
  if self is :split(split) { masks.get(split.mask_number) == split.mask } else { true }
}

// `masks` gives the numbers, and gets those that it lacks.
pub fn Brick.number_masks(edit self, edit masks: Masks) {
  claim (old masks).list.is_prefix_of(masks.list)
    and every part in @parts { part.has_number_in(masks.list) }
  claim every cell: Bit {
    every bit: Bit {
      every source: Source {
        if (old self).gives(cell, bit, source) { @gives(cell, bit, source) }
      }
    }
  } by {
    same_splits_lead_alike(old @parts, @parts, @cells[cell], bit, max_splits)
  }

  for i in 0..@parts.size {
    invariant every at, part in @parts {
      (part is :split(_) or part == (old @parts)[at])
        and (at >= i or part.has_number_in(masks.list))
    }

    if edit @parts[i] is :split(split) { split.mask_number = masks.number(split.mask) }
  }
}

// Whether a number is how a part is stored in a map.
spec fn Part.is_stored_as(
  self,
  number: u64,
  bits: Int,
  planes_start: Int,
  reliefs_start: Int,
) -> Bool {
  opaque
  match self {
    :plane(index) => number == 4 * (planes_start + plane_size * index) + plane_kind
    :relief(start) => number == 4 * (reliefs_start + start) + relief_kind
    :split(split) => format.is_split(number)
      and format.split_with(bits, number) == format.Split {
        inside: split.inside,
        outside: split.outside,
        mask_start: header_size + 8 * Int(split.mask_number),
      }
  }
}

inline fn Part.number(self, bits: IndexBits, planes_start: Int, reliefs_start: Int) -> u64 {
  claim @is_stored_as(result, bits, planes_start, reliefs_start)

  match self {
    :plane(index) => u64(4 * (planes_start + plane_size * index) + plane_kind)
    :relief(start) => u64(4 * (reliefs_start + start) + relief_kind)
    :split(split) => split.number(bits)
  }
}

inline fn Split.number(self, bits: IndexBits) -> u64 {
  require max(@inside, @outside) >> bits == 0
  claim Part.split(self).is_stored_as(result, bits, 0, 0)

  4 * ((((u64(@mask_number) << bits) + @outside) << bits) + @inside) + split_kind
}

spec fn Brick.has_parts_at(
  self,
  map: [u8],
  start: Int,
  header: Header,
  planes_start: Int,
  count: Int,
) -> Bool {
  reliefs_start = start + cell_count + @parts.size * header.part_width
  every i in 0..min(count, @parts.size) {
    number = format.number(map, part_place(start, header.part_width, i), header.part_width)
    @parts[i].is_stored_as(number, header.index_bits, planes_start, reliefs_start)
  }
}

spec fn part_place(start: Int, width: Int, index: Int) -> Int {
  opaque
  start + cell_count + index * width
}

pub spec fn Brick.is_at(self, map: [u8], start: Int, header: Header, planes_start: Int) -> Bool {
  opaque
  reliefs_start = start + cell_count + @parts.size * header.part_width
  (every place in 0..cell_count { format.byte(map, start + place) & 63 == @cells[place] & 63 })
    and @has_parts_at(map, start, header, planes_start, @parts.size)
    and appears_at(map, @reliefs, reliefs_start)
    and reliefs_start + @reliefs.size + 8 <= map.size
}

// The masks have to be numbered first.
pub fn Brick.write(self, header: Header, planes_start: Int, edit out: Output) {
  spec start = (old out).size()
  claim out.extends(old out)
  claim every map: List<u8> {
    if out.may_become(map) { @is_at(map, start, header, planes_start) }
  }

  out.start_brick(@cells)
  spec with_cells = out
  reliefs_start = out.size() + @parts.size * header.part_width
  for i, part in @parts {
    invariant out.extends(with_cells) and out.size() == part_place(start, header.part_width, i)
    invariant every map: List<u8> {
      if out.may_become(map) { @has_parts_at(map, start, header, planes_start, i) }
    }

    out.put(part.number(header.index_bits, planes_start, reliefs_start), header.part_width)
  }

  out.put_bytes(@reliefs)
}

// Where a brick has been written, with all that its parts refer to.
pub spec data Placed {
  map: List<u8>,
  start: Int,
  header: Header,
  planes_start: Int,
  masks: List<u64>,
}

pub spec fn Placed.has(self, written: Brick) -> Bool {
  @map.size <= 1 << 48
    and @start >= 0
    and format.part_width(@map) == @header.part_width
    and format.index_bits(@map) == @header.index_bits
    and written.is_at(@map, @start, @header, @planes_start)
    and (every part in written.parts { part.has_number_in(@masks) })
    and every number, mask in @masks { format.number(@map, header_size + 8 * number, 8) == mask }
}

spec fn Placed.link(self) -> Int { 4 * @start + 2 }
spec fn Placed.part(self, index: Int) -> u64 { format.part_at(@map, @link(), index) }

// A part in a packed map.
pub data PackedPart { number: u64 }

pub fn PackedPart.kind(self) -> Int { Int(@number & 3) }
pub fn PackedPart.start(self) -> Int { Int(@number >> 2) }

pub data PackedSplit { inside: Index, outside: Index, mask_start: Int }
pub type Index = Int where 0 <= it < 1 << 11

pub inline fn PackedPart.split(self, bits: IndexBits) -> PackedSplit {
  (first, index_mask) = (@number >> 2, (u64(1) << bits) - 1)
  second = first >> bits
  PackedSplit {
    inside: Int(first & index_mask),
    outside: Int(second & index_mask),
    mask_start: header_size + 8 * Int(second >> bits),
  }
}
