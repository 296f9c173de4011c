// Puts a brick together from its cells, with one part for each plane and each repeated split.

part proofs/assembling

import ./brick { Brick, Part, Source, Split, cell_count, max_splits }
import ./grid { Bit, has_bit }
import ./reliefs { Fitted }
import ./surface

// Some rays of a cell, and the number of their plane, or else the index of their relief.
pub data Share { rays: u64, is_relief: Bool, surface: Int }

pub spec fn Share.gives(self, fitted: [Fitted], bit: Bit, source: Source) -> Bool {
  match source {
    :plane(number) => not @is_relief and @surface == number
    :depth(depth) => @is_relief
      and fitted.get(@surface) is some(relief)
      and relief.has(bit)
      and relief.depth(bit) == depth
  }
}

// The index of the last of some number of shares that has a ray, or else 0.
pub spec fn owner(shares: [Share], count: Int, bit: Bit) -> Int {
  require 1 <= count <= shares.size
  decreases count
  claim 0 <= result < count
  claim has_bit(shares[result].rays, bit)
    or every i in 0..count { not has_bit(shares[i].rays, bit) }

  if count == 1 or has_bit(shares[count - 1].rays, bit) {
    count - 1
  } else {
    owner(shares, count - 1, bit)
  }
}

// With no more than this in each cell, the index of a brick's part fits in 11 bits.
pub const max_shares = max_splits + 1

// The parts that cells name have to come first. Until it's known how many there are, the others are
// numbered from `cell_count`.
pub type Assembler {
  cells: [u8; cell_count] = [0; cell_count],
  named: List<Part> = [],
  others: List<Part> = [],
  reliefs: List<u8> = [],
  plane_parts: List<u16> = [],  // By a plane's number.
}
  claim @named.size <= cell_count
  claim every number, index in @plane_parts {
    index == no_part or @parts().has_plane(index, number)
  }

const no_part = u16.max_value()

// Whether a ray will get its depth from some source, once the brick is finished.
pub spec fn Assembler.gives(self, cell: Bit, bit: Bit, source: Source) -> Bool {
  @cells[cell] < @named.size and @parts().leads_to(@cells[cell], bit, source)
}

pub spec fn Assembler.changed_only(self, before: Assembler, changed: Bit) -> Bool {
  every cell in 0..cell_count {
    every bit in 0..64 {
      every source: Source {
        if cell != changed and before.gives(cell, bit, source) { @gives(cell, bit, source) }
      }
    }
  }
}

pub fn Assembler.new() -> Assembler { Assembler {} }

pub inline fn Assembler.add_whole(edit self, cell: Bit, number: Int) {
  claim @changed_only(old self, cell) and every bit in 0..64 { @gives(cell, bit, :plane(number)) }

  if @plane_part(number) >= cell_count {
    index = @add_named(:plane(number))
    @plane_parts[number] = index
  }

  proof sources_stay((old self).parts(), @parts())
  @cells[cell] = u8(@plane_parts[number])
}

inline fn Assembler.plane_part(edit self, number: Int) -> u16 {
  if number >= @plane_parts.size { @plane_parts.grow_to(number + 64, no_part) }
  @plane_parts[number]
}

// The first share also gets any rays that are off the map.
pub fn Assembler.add_divided(edit self, cell: Bit, shares: [Share], fitted: [Fitted]) {
  require 1 <= shares.size <= max_shares
  proved require every relief in fitted { relief.is_valid() }
  claim @changed_only(old self, cell)
  claim every bit in 0..64 {
    every source: Source {
      if shares[owner(shares, shares.size, bit)].gives(fitted, bit, source) {
        @gives(cell, bit, source)
      }
    }
  }

  if shares.size == 1 and not shares[0].is_relief { return @add_whole(cell, shares[0].surface) }
  index = if shares.size == 1 {
    @add_named(@relief(fitted[shares[0].surface]))
  } else {
    @add_shares(shares, fitted)
  }

  proof sources_stay((old self).parts(), @parts())
  @cells[cell] = index
}

// Returns the index of their first split.
inline fn Assembler.add_shares(edit self, shares: [Share], fitted: [Fitted]) -> u8 {
  proved require 2 <= shares.size <= max_shares and every relief in fitted { relief.is_valid() }
  claim @parts().extends((old self).parts()) and @cells == old @cells
  claim result < @named.size
  claim every bit in 0..64 {
    every source: Source {
      if shares[owner(shares, shares.size, bit)].gives(fitted, bit, source) {
        @parts().leads_to(result, bit, source)
      }
    }
  }

  surfaces = @surface_parts(shares, fitted)
  index = @find_splits(shares, surfaces) else @add_splits(shares, surfaces)
  prove every bit in 0..64 {
    @parts().last(index, bit, max_splits) == Int(surfaces[owner(shares, shares.size, bit)])
  } by {
    splits_lead_to_owner(@parts(), index, shares, surfaces, shares.size, bit, max_splits)
  }

  index
}

inline fn Assembler.surface_parts(
  edit self,
  shares: [Share],
  fitted: [Fitted],
) -> [u16; max_shares] {
  proved require shares.size <= max_shares and every relief in fitted { relief.is_valid() }
  claim @parts().extends((old self).parts()) and @cells == old @cells
  claim every i in 0..shares.size { @parts().has_share(result[i], shares[i], fitted) }

  var surfaces = [u16(0); max_shares]
  for i, share in shares {
    spec before = @parts()
    surfaces[i] = @surface_part(share, fitted)
    proof sources_stay(before, @parts())
  }

  surfaces
}

// Straight edges and meshes have the same splits in cell after cell.
inline fn Assembler.find_splits(self, shares: [Share], surfaces: [u16; max_shares]) -> u8? {
  proved require 2 <= shares.size <= max_shares
  claim if result is some(index) {
    index < @named.size and @parts().has_splits(index, shares, surfaces, shares.size)
  }

  for index in reverse 0..@named.size {
    if @has_splits(index, shares, surfaces) { return u8(index) }
  }

  none
}

// Each split but the last leads on to the next.
inline fn Assembler.add_splits(edit self, shares: [Share], surfaces: [u16; max_shares]) -> u8 {
  proved require 2 <= shares.size <= max_shares
  claim @parts().extends((old self).parts()) and @cells == old @cells
  claim result < @named.size and @parts().has_splits(result, shares, surfaces, shares.size)

  // The split for the share at i has the index `end - i`, unless it's the first.
  end = cell_count + @others.size + shares.size - 2
  first = @add_named(:split(split_for(shares, surfaces, shares.size - 1, end)))
  for i in reverse 1..shares.size - 1 {
    invariant cell_count + @others.size == end - i + 1

    _ = @add_other(:split(split_for(shares, surfaces, i, end)))
  }

  proof splits_are_linked(@parts(), first, shares, surfaces, shares.size, end)
  first
}

inline fn split_for(shares: [Share], surfaces: [u16; max_shares], i: Int, end: Int) -> Split {
  proved require 1 <= i < shares.size <= max_shares
  claim is_split_for(result, shares, surfaces, i, end - i + 1)

  if i == 1 { return last_split(shares, surfaces) }
  Split { mask: shares[i].rays, inside: surfaces[i], outside: u16(end - i + 1) }
}

// An edge has the same mask whichever side is which.
inline fn last_split(shares: [Share], surfaces: [u16]) -> Split {
  if shares[1].rays & 1 == 1 {
    Split { mask: ~shares[1].rays, inside: surfaces[0], outside: surfaces[1] }
  } else {
    Split { mask: shares[1].rays, inside: surfaces[1], outside: surfaces[0] }
  }
}

// Whether a part begins the splits that some shares need.
inline fn Assembler.has_splits(
  self,
  first: Int,
  shares: [Share],
  surfaces: [u16; max_shares],
) -> Bool {
  proved require 2 <= shares.size <= max_shares
  claim if result { @parts().has_splits(first, shares, surfaces, shares.size) }

  var part = @named[first]
  spec var index = first
  for i in reverse 2..shares.size {
    invariant @parts().at(index) == part

    :split(Split { mask, inside, outside, .. }) = part else return false
    if mask != shares[i].rays or inside != surfaces[i] or outside < cell_count { return false }
    part = @others[outside - cell_count]
    spec index = outside
  }

  part == :split(last_split(shares, surfaces))
}

fn Assembler.surface_part(edit self, share: Share, fitted: [Fitted]) -> u16 {
  proved require every relief in fitted { relief.is_valid() }
  claim @parts().extends((old self).parts()) and @cells == old @cells
  claim @parts().has_share(result, share, fitted)

  if share.is_relief { return @add_other(@relief(fitted[share.surface])) }
  if @plane_part(share.surface) != no_part { return @plane_parts[share.surface] }
  index = @add_other(:plane(share.surface))
  @plane_parts[share.surface] = index
  index
}

fn Assembler.add_other(edit self, part: Part) -> u16 {
  claim @parts().extends((old self).parts()) and @cells == old @cells
  claim @others == old @others + [part] and result == cell_count + old @others.size

  @others.push(part)
  u16(cell_count + @others.size - 1)
}

fn Assembler.relief(edit self, fitted: Fitted) -> Part {
  proved require fitted.is_valid()
  claim @parts().extends((old self).parts()) and @cells == old @cells
  claim result is :relief(start) and 0 <= start <= @reliefs.size and every bit in 0..64 {
    if fitted.has(bit) { surface.gives_depth(@reliefs, start, bit, fitted.depth(bit)) }
  }

  start = @reliefs.size
  fitted.write(edit @reliefs)
  :relief(start)
}

// Each cell names at most one new part.
fn Assembler.add_named(edit self, part: Part) -> u8 {
  claim @parts().extends((old self).parts()) and @cells == old @cells
  claim @named == old @named + [part] and result == old @named.size

  index: Bit = @named.size
  @named.push(part)
  u8(index)
}

// Returns the brick, and starts another.
pub fn Assembler.finish(edit self) -> Brick {
  claim every cell in 0..cell_count {
    every bit in 0..64 {
      every source: Source {
        if (old self).gives(cell, bit, source) { result.gives(cell, bit, source) }
      }
    }
  }

  unused = u16(cell_count - @named.size)
  var parts = @named[..] + @others[..], plane_parts = replace(edit @plane_parts, [])
  for i in 0..parts.size {
    invariant every number, index in plane_parts {
      index == no_part or (@parts().has_plane(index, number) and @parts().closed_up(index) >= i)
    }

    match edit parts[i] {
      :plane(number) => plane_parts[number] = no_part
      :relief(_) => {}
      :split(split) => {
        if split.inside >= cell_count { split.inside -= unused }
        if split.outside >= cell_count { split.outside -= unused }
      }
    }
  }

  made = Brick { cells: @cells, parts, reliefs: copy @reliefs[..] }
  prove every cell in 0..cell_count {
    every bit in 0..64 {
      every source: Source {
        if @gives(cell, bit, source) { made.gives(cell, bit, source) }
      }
    }
  } by {
    closing_up_keeps_splits(@parts(), made.parts, @cells[cell], bit, max_splits)
  }

  @plane_parts = plane_parts
  @cells.fill(0)
  @named.clear()
  @others.clear()
  @reliefs.clear()
  made
}
