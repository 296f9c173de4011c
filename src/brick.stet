// A brick holds the bottom of the tree, for a square of 64 by 64 rays. Each of its cells names a
// part, which is a plane, a relief, or a split of the cell's rays between two other parts.
//
//   64 bytes  the index of each cell's part, which is below 64, plus `wide_flag`
//   the rest  the parts
//
// A part's low two bits give its kind. For a plane or a relief, the rest say where that starts. A
// split has the index of the part for the rays inside its mask, which is never another split, the
// index of the part for the rays outside, which is a later one if it's a split, and then the mask's
// number. Edges repeat, so masks are kept once for the whole map.

import ./grid { Bit, has_bit }
import ./layout { Header, IndexBits, header_size }
import ./numbers
import ./surface { plane_size }

pub const cell_count = 64

// Marks a cell whose part is a plane that also covers every patch that starts in the cell.
pub const wide_flag = u8(128)

pub const plane_kind = 0
pub const relief_kind = 1
pub const split_kind = 2

// Before it's written, a plane is known by its number, and a relief by where it starts in
// `reliefs`.
pub type Part = plane(Int) | relief(Int) | split(Split)
pub data Split { mask: u64, inside: u16, outside: u16 }
pub data Brick { cells: [u8; cell_count], parts: List<Part>, reliefs: List<u8> }

// For claims, this is what a ray gets: a plane, by its number, or else the depth from a relief.
pub type Source = plane(Int) | depth(Int)

pub spec fn Part.gives(self, reliefs: [u8], bit: Bit, source: Source) -> Bool {
  match source {
    :plane(number) => self is :plane(own) and own == number
    :depth(depth) => self is :relief(start)
      and 0 <= start <= reliefs.size
      and surface.gives_depth(reliefs, start, bit, depth)
  }
}

// The packer puts no more splits than this in a cell.
pub const max_splits = 15

// Follows up to some number of splits, and returns the index of a ray's plane or relief.
pub spec fn last_part(parts: [Part], index: Int, bit: Bit, splits: Int) -> Int? {
  decreases splits
  claim if result is some(last) { 0 <= last < parts.size }

  :split(Split { mask, inside, outside, .. }) = (try parts.get(index)) else return index
  if splits <= 0 { return none }
  last_part(parts, if has_bit(mask, bit) { inside } else { outside }, bit, splits - 1)
}

pub spec fn Brick.gives(self, cell: Bit, bit: Bit, source: Source) -> Bool {
  opaque
  @cells[cell] < cell_count
    and last_part(@parts, @cells[cell], bit, max_splits) is some(last)
    and @parts[last].gives(@reliefs, bit, source)
}

// Puts each mask's number in its place. `masks` gives the numbers, and gets those that it lacks.
pub fn Brick.number_masks(edit self, edit masks: Map<u64, Int>) {
  for edit part in @parts {
    if edit part is :split(split) {
      split.mask = u64(masks.get_or_insert(split.mask, masks.size))
    }
  }
}

// The masks have to be numbered first.
pub fn Brick.write(self, header: Header, planes_start: Int, edit out: List<u8>) {
  out.extend(@cells)
  bits = header.index_bits
  reliefs_start = out.size + @parts.size * header.part_width
  for part in @parts {
    number = match part {
      :plane(index) => 4 * (planes_start + plane_size * index) + plane_kind
      :relief(start) => 4 * (reliefs_start + start) + relief_kind
      :split(Split { mask, inside, outside }) => {
        4 * ((((Int(mask) << bits) + outside) << bits) + inside) + split_kind
      }
    }

    numbers.put(edit out, number, header.part_width)
  }

  out.extend(@reliefs)
}

// A part in a packed map.
pub data PackedPart { number: u64 }

pub fn PackedPart.kind(self) -> Int { Int(@number & 3) }
pub fn PackedPart.start(self) -> Int { Int(@number >> 2) }

pub data PackedSplit { inside: Index, outside: Index, mask_start: Int }
pub type Index = Int where 0 <= it < 1 << 11

pub inline fn PackedPart.split(self, bits: IndexBits) -> PackedSplit {
  (first, index_mask) = (@number >> 2, (u64(1) << bits) - 1)
  second = first >> bits
  PackedSplit {
    inside: Int(first & index_mask),
    outside: Int(second & index_mask),
    mask_start: header_size + 8 * Int(second >> bits),
  }
}
