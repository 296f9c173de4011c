// Checks packed bytes once, so that no lookup can leave them or overflow.

import ./format
import ../grid { Bit, all_rays, brick_side, has_bit, root_square }
import ../numbers
import ../refusal { OpenError }
import ./brick { PackedBrick, fixed_size, max_layers }
import ./layout { Header, Layout }
import ./surface
import ./tree { Subtree, Tree, brick_kind, node_kind, surface_kind }

pub fn open(bytes: [u8]) -> Tree fails OpenError {
  claim if succeeds { result.is_checked() and result.bytes == bytes }
  claim never panics except ["deep recursion"]
  claim terminates

  header = Header.read(bytes) else fail :not_a_map
  layout = Layout.of(header)
  if bytes.size != layout.end + numbers.padding { fail :wrong_size }
  if header.link_count == 0 { fail :damaged }

  prove layout.is_of(bytes) and layout.link_width <= layout.bricks <= layout.end
  root = Subtree {
    link: numbers.load(bytes, layout.bricks - layout.link_width, layout.link_width),
    side_bits: u64(root_square(header.width, header.height).side).trailing_zeros(),
  }

  var opened = Tree { bytes, width: header.width, height: header.height, layout, root }
  var walked = Walked {}
  check_subtree(opened, header, root, edit walked)
  opened.find_shortcuts()
  opened
}

// Each node and brick has to start where the last one ended. So none is visited twice, and a small
// input can't keep the check busy.
data Walked { links: Size = 0, bricks_size: Int = 0 }

fn check_subtree(opened: Tree, header: Header, subtree: Subtree, edit walked: Walked)
    fails OpenError {
  decreases subtree.side_bits
  proved require opened.has_header() and header.is_of(opened.bytes) and subtree.side_bits >= 6
  claim if succeeds {
    format.has_subtree(opened.bytes, subtree.link, subtree.side_bits)
  }

  claim never panics except ["deep recursion"]

  is_bottom = 1 << subtree.side_bits <= brick_side
  if subtree.kind() == surface_kind {
    check_surface(opened, opened.surface(subtree))
  } else if subtree.kind() == brick_kind and is_bottom and subtree.start() == walked.bricks_size {
    walked.bricks_size = check_brick(opened, header, subtree) - opened.layout.bricks
  } else if subtree.kind() == node_kind and not is_bottom {
    if subtree.start() + 4 >= header.link_count { fail :damaged }
    for quarter in 0..4 {
      check_subtree(opened, header, opened.child(subtree, quarter), edit walked)
    }

    if subtree.start() != walked.links { fail :damaged }
    walked.links += 4
  } else {
    fail :damaged
  }
}

fn check_surface(opened: Tree, at: Int) fails OpenError {
  proved require at >= 0

  if not surface.is_valid_at(opened.bytes, at) { fail :damaged }
}

// Returns where the brick ends.
fn check_brick(opened: Tree, header: Header, leaf: Subtree) -> Size fails OpenError {
  proved require opened.has_header() and header.is_of(opened.bytes) and leaf.kind() == brick_kind
  claim if succeeds { format.has_leaf(opened.bytes, leaf.link) }
  claim never panics

  (bytes, layout) = (opened.bytes, opened.layout)
  if leaf.start() + fixed_size > header.bricks_size { fail :damaged }
  packed = opened.brick(leaf)
  check_layers(opened, header, packed)

  last_choice = largest_choice(opened, packed)
  end = packed.palette + (last_choice + 1) * layout.surface_width
  if end > layout.masks { fail :damaged }
  for choice in 0..last_choice + 1 {
    invariant every done in 0..choice { format.has_choice(bytes, packed.start(), done) }

    check_surface(opened, packed.surface(bytes, layout, choice))
  }

  end
}

fn check_layers(opened: Tree, header: Header, packed: PackedBrick) fails OpenError {
  proved require header.is_of(opened.bytes)
    and packed.is_in(opened.bytes, opened.layout)
    and packed.start() >= 0
  claim if succeeds { format.has_layers(opened.bytes, packed.start()) }
  claim never panics

  (bytes, width) = (opened.bytes, opened.layout.mask_width)
  if packed.layer_count > max_layers or packed.palette > opened.layout.masks { fail :damaged }
  for index in 0..packed.mixed.count_ones() * Int(packed.layer_count) {
    invariant every done in 0..index {
      format.mask_index(bytes, packed.start(), done) < header.mask_count
    }

    if numbers.load(bytes, packed.mask_indexes + index * width, width) >= header.mask_count {
      fail :damaged
    }
  }
}

// Whether no ray of a cell has a choice above some limit.
spec fn has_choices_up_to(opened: Tree, packed: PackedBrick, cell: Int, limit: Int) -> Bool {
  every ray in 0..64 {
    format.choice(opened.bytes, packed.start(), cell, ray, 0) <= limit
  }
}

spec fn can_read(opened: Tree, packed: PackedBrick) -> Bool {
  packed.is_in(opened.bytes, opened.layout) and format.has_layers(opened.bytes, packed.start())
}

fn largest_choice(opened: Tree, packed: PackedBrick) -> Int {
  proved require can_read(opened, packed)
  claim 0 <= result < 1 << max_layers
  claim every cell in 0..64 { has_choices_up_to(opened, packed, cell, result) }
  claim never panics

  var found = largest_in(opened, packed, none)
  for cell in 0..64 {
    invariant every done in 0..64 {
      if done < cell or not has_bit(packed.mixed, done) {
        has_choices_up_to(opened, packed, done, found)
      }
    }

    if has_bit(packed.mixed, cell) { found = max(found, largest_in(opened, packed, cell)) }
  }

  found
}

// Returns the largest choice in one mixed cell, or with none, in all of the unmixed cells.
inline fn largest_in(opened: Tree, packed: PackedBrick, mixed_cell: Bit?) -> Int {
  proved require can_read(opened, packed)
  claim 0 <= result < 1 << max_layers
  claim every cell in 0..64 {
    if is_among(packed, mixed_cell, cell) { has_choices_up_to(opened, packed, cell, result) }
  }

  claim never panics

  // The leaders are the rays, or else the cells, whose choices have had the largest bits so far.
  var leaders = if mixed_cell is none { ~packed.mixed } else { all_rays }, choice = 0
  for layer in reverse 0..Int(packed.layer_count) {
    invariant 0 <= choice < 1 << (packed.layer_count - layer)
    invariant every cell in 0..64 {
      every ray in 0..64 {
        own = format.choice(opened.bytes, packed.start(), cell, ray, layer)
        is_leader = has_bit(leaders, if mixed_cell is none { cell } else { ray })
        if is_among(packed, mixed_cell, cell) { own < choice or (own == choice and is_leader) }
      }
    }

    with_bit = leaders
      & if mixed_cell is some(cell) {
        packed.rays(opened.bytes, opened.layout, cell, layer)
      } else {
        opened.bytes.load_le64(packed.layers + 8 * layer)
      }

    choice = 2 * choice + Int(with_bit != 0)
    if with_bit != 0 { leaders = with_bit }
  }

  choice
}

spec fn is_among(packed: PackedBrick, mixed_cell: Bit?, cell: Bit) -> Bool {
  if mixed_cell is some(only) { cell == only } else { not has_bit(packed.mixed, cell) }
}
