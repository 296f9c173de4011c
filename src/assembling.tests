// Plane n gets the rays whose bit is n, and plane 0 the rest.
fn specks(planes: [Int]) -> List<Share> {
  rest = ~planes.sum(number => u64(1) << number)
  [Share { rays: rest, is_relief: false, surface: 0 }][..]
    + planes.map(number => Share { rays: u64(1) << number, is_relief: false, surface: number })
}

test "cells that are shared out alike name the same part, however far apart they are" {
  var assembler = Assembler.new()
  for cell in 0..cell_count {
    // Some of these differ only in their last split.
    kind = cell % 16
    assembler.add_divided(cell, specks([1 + kind, 20, 21][..1 + kind % 3]), [])
  }

  made = assembler.finish()
  for cell in 0..cell_count { expect Int(made.cells[cell]) == cell % 16 }
}
