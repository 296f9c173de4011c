// Puts a brick together from its cells, with one part for each plane and each repeated split.

import ./brick { Brick, Part, Split, cell_count }
import ./grid { Bit }
import ./reliefs { Fitted }

// Some rays of a cell, and the number of their plane, or else the index of their relief.
pub data Share { rays: u64, is_relief: Bool, surface: Int }

// With no more than this in each cell, the index of a brick's part fits in 11 bits.
pub const max_shares = 16

// The parts that cells name have to come first. Until it's known how many there are, the others are
// numbered from `cell_count`.
pub type Assembler {
  cells: [u8; cell_count] = [0; cell_count],
  named: List<Part> = [],
  others: List<Part> = [],
  reliefs: List<u8> = [],
  plane_parts: List<u16> = [],  // By a plane's number.
}

const no_part = u16.max_value()

pub fn Assembler.new() -> Assembler { Assembler {} }

pub inline fn Assembler.add_whole(edit self, cell: Bit, number: Int) {
  if @plane_part(number) >= cell_count {
    @plane_parts[number] = u16(@named.size)
    @named.push(:plane(number))
  }

  @cells[cell] = u8(@plane_parts[number])
}

inline fn Assembler.plane_part(edit self, number: Int) -> u16 {
  if number >= @plane_parts.size { @plane_parts.grow_to(number + 64, no_part) }
  @plane_parts[number]
}

// The first share also gets any rays that are off the map.
pub fn Assembler.add_divided(edit self, cell: Bit, shares: [Share], fitted: [Fitted]) {
  require 1 <= shares.size <= max_shares

  if shares.size == 1 and not shares[0].is_relief { return @add_whole(cell, shares[0].surface) }
  if shares.size == 1 { return @name(cell, @relief(fitted[shares[0].surface])) }

  var surfaces = [u16(0); max_shares]
  for i, share in shares { surfaces[i] = @surface_part(share, fitted) }

  // Straight edges and meshes have the same splits in cell after cell.
  for index, part in reverse @named {
    if @has_splits(part, shares, surfaces) {
      @cells[cell] = u8(index)
      return
    }
  }

  // Each split but the last leads on to the next.
  for i in reverse 1..shares.size {
    is_first = i == shares.size - 1
    next = u16(cell_count + @others.size + Int(not is_first))
    split = if i == 1 {
      last_split(shares, surfaces)
    } else {
      Split { mask: shares[i].rays, inside: surfaces[i], outside: next }
    }

    if is_first { @name(cell, :split(split)) } else { @others.push(:split(split)) }
  }
}

// An edge has the same mask whichever side is which.
inline fn last_split(shares: [Share], surfaces: [u16]) -> Split {
  if shares[1].rays & 1 == 1 {
    Split { mask: ~shares[1].rays, inside: surfaces[0], outside: surfaces[1] }
  } else {
    Split { mask: shares[1].rays, inside: surfaces[1], outside: surfaces[0] }
  }
}

// Whether a part begins the splits that some shares need.
inline fn Assembler.has_splits(self, first: Part, shares: [Share], surfaces: [u16]) -> Bool {
  var part = first
  for i in reverse 2..shares.size {
    :split(Split { mask, inside, outside }) = part else return false
    if mask != shares[i].rays or inside != surfaces[i] or outside < cell_count { return false }
    part = @others[outside - cell_count]
  }

  part == :split(last_split(shares, surfaces))
}

fn Assembler.surface_part(edit self, share: Share, fitted: [Fitted]) -> u16 {
  if share.is_relief { return @add_other(@relief(fitted[share.surface])) }
  if @plane_part(share.surface) == no_part {
    @plane_parts[share.surface] = @add_other(:plane(share.surface))
  }

  @plane_parts[share.surface]
}

fn Assembler.add_other(edit self, part: Part) -> u16 {
  @others.push(part)
  u16(cell_count + @others.size - 1)
}

fn Assembler.relief(edit self, fitted: Fitted) -> Part {
  start = @reliefs.size
  fitted.write(edit @reliefs)
  :relief(start)
}

fn Assembler.name(edit self, cell: Bit, part: Part) {
  @cells[cell] = u8(@named.size)
  @named.push(part)
}

// Returns the brick, and starts another.
pub fn Assembler.finish(edit self) -> Brick {
  unused = u16(cell_count - @named.size)
  var made = Brick { cells: @cells, parts: @named[..] + @others[..], reliefs: copy @reliefs[..] }
  for edit part in made.parts {
    match edit part {
      :plane(number) => @plane_parts[number] = no_part
      :relief(_) => {}
      :split(split) => {
        if split.inside >= cell_count { split.inside -= unused }
        if split.outside >= cell_count { split.outside -= unused }
      }
    }
  }

  @cells.fill(0)
  @named.clear()
  @others.clear()
  @reliefs.clear()
  made
}
