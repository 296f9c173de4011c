part of reliefs

proof fn height_is_between(needed: Int, most: Int, shift: Shift) {
  require 0 <= needed <= most < 1 << 41, differs_by(needed, most, 1 << shift)
  claim needed <= height_for(needed, shift) << shift <= most
}

proof fn lower_height_fits(relief: Relief, needed: Int, most: Int) {
  require 0 <= needed <= most, relief.can_hold(height_for(most, relief.shift))
  claim relief.can_hold(height_for(needed, relief.shift))
}
