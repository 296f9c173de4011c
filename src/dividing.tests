import ../tests/scramble { scramble }
import ./grid { Area }
import ./hits { Hit }

// Every cell is handed over as divided, as if the search had missed its plane.
test "a cell stays whole if a polled flat fits it, even beside noise" {
  var loaded = Rays.new(), planes = Planes.new(), divider = Divider.new(), known = Cells {}
  loaded.load(Area { x: 0, y: 0, width: 64, height: 64 }, (x, y) => {
    noise = u32(scramble(x, y))
    if x >= 56 { return Hit { enter: noise, leave: noise } }

    // The steps in this wall's back would part each of its cells into sheets.
    Hit { enter: u32(5000 + 3 * x), leave: u32(7000 + 3 * x + x % 8 / 4 * 900_000) }
  })

  known.set_number(loaded.area, divided)
  made = divider.brick(loaded, edit planes, Square { x: 0, y: 0, side: 64 }, known, :by_search)
  for cell in 0..64 {
    if cell % 8 < 7 { expect made.parts[made.cells[cell]] == :plane(1) }
  }
}
