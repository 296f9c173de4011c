// Checks packed bytes once, so that no lookup can leave them or overflow.

import ../grid { all_rays, brick_side, for_each_bit, root_square }
import ../numbers
import ../refusal { OpenError }
import ./brick { fixed_size, max_layers }
import ./layout { Header, Layout }
import ./surface
import ./tree { Subtree, Tree, brick_kind, node_kind, surface_kind }

pub fn open(bytes: [u8]) -> Tree fails OpenError {
  header = Header.read(bytes) else fail :not_a_map
  layout = Layout.of(header)
  if bytes.size != layout.end + numbers.padding { fail :wrong_size }
  if header.link_count == 0 { fail :damaged }

  root = Subtree {
    link: numbers.load(bytes, layout.bricks - layout.link_width, layout.link_width),
    side_bits: u64(root_square(header.width, header.height).side).trailing_zeros(),
  }

  var opened = Tree { bytes, width: header.width, height: header.height, layout, root }
  var walked = Walked {}
  check_subtree(opened, header, root, edit walked)
  opened.find_shortcuts()
  opened
}

// Each node and brick has to start where the last one ended. So none is visited twice, and a small
// input can't keep the check busy.
data Walked { links: Int = 0, bricks_size: Int = 0 }

fn check_subtree(opened: Tree, header: Header, subtree: Subtree, edit walked: Walked)
    fails OpenError {
  decreases subtree.side_bits

  is_bottom = 1 << subtree.side_bits <= brick_side
  if subtree.kind() == surface_kind {
    check_surface(opened, opened.surface(subtree))
  } else if subtree.kind() == brick_kind and is_bottom and subtree.start() == walked.bricks_size {
    walked.bricks_size = check_brick(opened, header, subtree) - opened.layout.bricks
  } else if subtree.kind() == node_kind and not is_bottom {
    if subtree.start() + 4 >= header.link_count { fail :damaged }
    for quarter in 0..4 {
      check_subtree(opened, header, opened.child(subtree, quarter), edit walked)
    }

    if subtree.start() != walked.links { fail :damaged }
    walked.links += 4
  } else {
    fail :damaged
  }
}

fn check_surface(opened: Tree, at: Int) fails OpenError {
  if not surface.is_valid_at(opened.bytes[..opened.layout.end], at) { fail :damaged }
}

// Returns where the brick ends.
fn check_brick(opened: Tree, header: Header, leaf: Subtree) -> Int fails OpenError {
  (bytes, layout) = (opened.bytes, opened.layout)
  if leaf.start() + fixed_size > header.bricks_size { fail :damaged }
  packed = opened.brick(leaf)
  if packed.layer_count > max_layers or packed.palette > layout.masks { fail :damaged }

  var at = packed.mask_indexes
  while at < packed.palette {
    if numbers.load(bytes, at, layout.mask_width) >= header.mask_count { fail :damaged }
    at += layout.mask_width
  }

  count = Int(packed.layer_count)
  var last_choice =
    largest(~packed.mixed, count, layer => bytes.load_le64(packed.layers + 8 * layer))
  for_each_bit(packed.mixed, cell => {
    in_cell = largest(all_rays, count, layer => packed.rays(bytes, layout, cell, layer))
    last_choice = max(last_choice, in_cell)
  })

  end = packed.palette + (last_choice + 1) * layout.surface_width
  if end > layout.masks { fail :damaged }
  for choice in 0..=last_choice { check_surface(opened, packed.surface(bytes, layout, choice)) }
  end
}

// Returns the largest choice in a set of cells or rays.
fn largest(set: u64, layer_count: Int, layer_at: fn(Int) -> u64) -> Int {
  var leaders = set, choice = 0
  for layer in reverse 0..layer_count {
    with_bit = leaders & layer_at(layer)
    choice = 2 * choice + Int(with_bit != 0)
    if with_bit != 0 { leaders = with_bit }
  }

  choice
}
