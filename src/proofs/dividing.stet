part of dividing

pub spec fn is_brick_of(rays: Rays, square: Square) -> Bool {
  cells.is_square_of(rays, square)
    and square.x % 64 == 0
    and square.y % 64 == 0
    and square.side == 64
}

// Whether each ray of one of a brick's cells has been given a source that suits it.
spec fn has_cell(
  assembler: Assembler,
  planes: Planes,
  rays: Rays,
  square: Square,
  cell: Bit,
) -> Bool {
  opaque
  every bit in 0..64 {
    (x, y) = (square.x + 8 * (cell % 8) + bit % 8, square.y + 8 * (cell / 8) + bit / 8)
    if rays.area.has(x, y) {
      any source: Source {
        assembler.gives(cell, bit, source) and suits(source, planes, rays, x, y)
      }
    }
  }
}

spec fn has_one_more_cell(
  before: Assembler,
  planes_before: Planes,
  after: Assembler,
  planes: Planes,
  rays: Rays,
  square: Square,
  added: Bit,
) -> Bool {
  has_cell(after, planes, rays, square, added) and every cell in 0..64 {
    if cell != added and has_cell(before, planes_before, rays, square, cell) {
      has_cell(after, planes, rays, square, cell)
    }
  }
}

proof fn cells_stay(
  assembler: Assembler,
  before: Planes,
  after: Planes,
  rays: Rays,
  square: Square,
) {
  require after.extends(before, rays), is_brick_of(rays, square)
  claim every cell in 0..64 {
    if has_cell(assembler, before, rays, square, cell) {
      has_cell(assembler, after, rays, square, cell)
    }
  }
}

// Whether the plane that has some number suits a set of a cell's rays.
spec fn suits_set(number: Int, planes: Planes, rays: Rays, cell: Square, set: u64) -> Bool {
  every bit in 0..64 {
    (x, y) = (cell.x + bit % 8, cell.y + bit / 8)
    if has_bit(set, bit) and rays.area.has(x, y) { suits(:plane(number), planes, rays, x, y) }
  }
}

// Whether a set has all of a cell's rays that are on the map.
spec fn has_all(rays: Rays, cell: Square, set: u64) -> Bool {
  every bit in 0..64 {
    if rays.area.has(cell.x + bit % 8, cell.y + bit / 8) { has_bit(set, bit) }
  }
}

spec fn is_right_share(
  share: Share,
  fitted: [Fitted],
  planes: Planes,
  rays: Rays,
  cell: Square,
  bit: Bit,
) -> Bool {
  (x, y) = (cell.x + bit % 8, cell.y + bit / 8)
  if not share.is_relief { return suits(:plane(share.surface), planes, rays, x, y) }
  fitted.get(share.surface) is some(relief)
    and relief.has(bit)
    and rays.allows(x, y, relief.depth(bit))
}

// Whether each share suits its rays.
spec fn Divider.is_right(self, planes: Planes, rays: Rays, cell: Square) -> Bool {
  opaque
  (every relief in @fitted { relief.is_valid() })
    and (every bit in 0..64 {
      if has_bit(@shared, bit) {
        any share in @shares { has_bit(share.rays, bit) }
      }
    })
    and every share in @shares {
      every bit in 0..64 {
        if has_bit(share.rays, bit) and rays.area.has(cell.x + bit % 8, cell.y + bit / 8) {
          is_right_share(share, @fitted, planes, rays, cell, bit)
        }
      }
    }
}

proof fn shares_stay(divider: Divider, before: Planes, after: Planes, rays: Rays, cell: Square) {
  require divider.is_right(before, rays, cell), after.extends(before, rays), cell.is_of_cells()
  claim divider.is_right(after, rays, cell)
}

proof fn hits_and_misses(rays: Rays, known: Cells, cell: Square, hits: u64, missed: u64) {
  require rays.is_loaded(), known.have_misses(rays), cells.is_square_of(rays, cell)
  require missed == known.misses[cell_index(cell.x, cell.y)]
  require every bit in 0..64 {
    has_bit(hits, bit)
      == (rays.area.has(cell.x + bit % 8, cell.y + bit / 8) and not has_bit(missed, bit))
  }

  claim are_hits(rays, cell, hits) and has_all(rays, cell, hits | missed)
  claim every bit in 0..64 {
    (x, y) = (cell.x + bit % 8, cell.y + bit / 8)
    if has_bit(missed, bit) and rays.area.has(x, y) { rays.is_miss(x, y) }
  }
}

proof fn cell_has_ray(
  assembler: Assembler,
  planes: Planes,
  rays: Rays,
  square: Square,
  cell: Bit,
  bit: Bit,
  x: Int,
  y: Int,
) {
  require has_cell(assembler, planes, rays, square, cell), rays.area.has(x, y)
  require x == square.x + 8 * (cell % 8) + bit % 8, y == square.y + 8 * (cell / 8) + bit / 8
  claim any source: Source {
    assembler.gives(cell, bit, source) and suits(source, planes, rays, x, y)
  }
}
