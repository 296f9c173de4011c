// A brick holds the bottom of the tree, for a square of 64 by 64 rays. Each of its cells names a
// part, which is a plane, a relief, or a split of the cell's rays between two earlier parts.
//
//   64 bytes  the number of each cell's part
//   the rest  the parts
//
// A part's low two bits give its kind. For a plane or a relief, the rest say where that starts. A
// split has 8 bits for the part of the rays that are in its mask, which is never another split, 8
// for the part of the other rays, and then the mask's number. Edges repeat, so masks are kept once
// for the whole map.

import ./layout { header_size }
import ./numbers { Width }
import ./surface { plane_size }

pub const cell_count = 64
pub const max_parts = 256

pub const plane_kind = 0
pub const relief_kind = 1
pub const split_kind = 2

// The bits of a split that come before its mask's number.
pub const split_bits = 18

// Before it's written, a plane is known by its number, and a relief by where it starts in
// `reliefs`.
pub type Part = plane(Int) | relief(Int) | split(Split)
pub data Split { mask: u64, inside: u8, outside: u8 }
pub data Brick { cells: [u8; cell_count], parts: List<Part>, reliefs: List<u8> }

// Puts each mask's number in its place. `masks` gives the numbers, and gets those that it lacks.
pub fn Brick.number_masks(edit self, edit masks: Map<u64, Int>) {
  for edit part in @parts {
    if edit part is :split(split) {
      split.mask = u64(masks.get_or_insert(split.mask, masks.size))
    }
  }
}

// The masks have to be numbered first.
pub fn Brick.write(self, part_width: Width, planes_start: Int, edit out: List<u8>) {
  out.extend(@cells)
  reliefs_start = out.size + @parts.size * part_width
  for part in @parts {
    number = match part {
      :plane(index) => 4 * (planes_start + plane_size * index) + plane_kind
      :relief(start) => 4 * (reliefs_start + start) + relief_kind
      :split(Split { mask, inside, outside }) => {
        (Int(mask) << split_bits) + (Int(outside) << 10) + (Int(inside) << 2) + split_kind
      }
    }

    numbers.put(edit out, number, part_width)
  }

  out.extend(@reliefs)
}

// A part in a packed map.
pub data PackedPart { number: Size }

pub fn PackedPart.kind(self) -> Int { @number & 3 }
pub fn PackedPart.start(self) -> Size { @number >> 2 }
pub fn PackedPart.inside(self) -> u8 { u8.wrap(@number >> 2) }
pub fn PackedPart.outside(self) -> u8 { u8.wrap(@number >> 10) }
pub fn PackedPart.mask_start(self) -> Size { header_size + 8 * (@number >> split_bits) }
