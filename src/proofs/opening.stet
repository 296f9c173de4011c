part of opening

proof fn splits_end(bytes: [u8], leaf: Int, count: Int, index: Int, splits: Int) {
  require 0 <= index < count, splits >= count - index
  require every i in 0..count {
    is_part_at(bytes, leaf, i) and next_part(bytes, leaf, i) < count
  }

  decreases count - index
  claim format.has_record(bytes, format.part_start(bytes, leaf, index))
  claim format.has_part(bytes, leaf, format.part_at(bytes, leaf, index), splits)

  part = format.part_at(bytes, leaf, index)
  split = format.split(bytes, part)
  prove is_part_at(bytes, leaf, index) and next_part(bytes, leaf, index) < count
  if format.is_split(part) {
    prove is_part_at(bytes, leaf, split.inside) and is_part_at(bytes, leaf, split.outside)
    if split.outside > index { splits_end(bytes, leaf, count, split.outside, splits - 1) }
  }
}
