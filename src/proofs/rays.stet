part of rays

proof fn cell_has_rays(
  rays: Rays,
  plane: Plane,
  left: Coordinate,
  top: Coordinate,
  cell: Cell,
  levels: Levels,
) {
  spec is_aligned = left % 8 == 0 and top % 8 == 0

  require not is_aligned or cell.is_at(rays, left, top)
  require every bit in 0..64 {
    levels.at(bit) == plane.level_at(left + bit % 8, top + bit / 8)
  }

  claim every x in left..left + 8 {
    every y in top..top + 8 {
      bit = 8 * (y % 8) + x % 8
      if is_aligned {
        rays.at(x, y) == cell.at(bit)
          and plane.level_at(x, y) == levels.at(bit)
          and rays.room(plane, x, y) == cell.room(levels, bit)
      }
    }
  }
}
