part of assembling

// A brick's parts, while the others are still numbered from `cell_count`.
spec data Parts { named: List<Part>, others: List<Part>, reliefs: List<u8> }

spec fn Assembler.parts(self) -> Parts {
  Parts { named: @named, others: @others, reliefs: @reliefs }
}

spec fn Parts.at(self, index: Int) -> Part? {
  if index < cell_count { @named.get(index) } else { @others.get(index - cell_count) }
}

spec fn Parts.has_plane(self, index: Int, number: Int) -> Bool {
  @at(index) is some(:plane(own)) and own == number
}

spec fn Parts.gives(self, index: Int, bit: Bit, source: Source) -> Bool {
  @at(index) is some(part) and part.gives(@reliefs, bit, source)
}

spec fn Parts.has_surface(self, index: Int) -> Bool {
  @at(index) is some(part) and part is not :split(_)
}

spec fn Parts.has_share(self, index: Int, share: Share, fitted: [Fitted]) -> Bool {
  @has_surface(index) and every bit in 0..64 {
    every source: Source {
      if share.gives(fitted, bit, source) { @gives(index, bit, source) }
    }
  }
}

// Follows up to some number of splits, and returns the index of a ray's plane or relief.
spec fn Parts.last(self, index: Int, bit: Bit, splits: Int) -> Int? {
  decreases splits
  claim if result is some(last) { @has_surface(last) }

  :split(Split { mask, inside, outside, .. }) = (try @at(index)) else return index
  if splits <= 0 { return none }
  @last(if has_bit(mask, bit) { inside } else { outside }, bit, splits - 1)
}

spec fn Parts.leads_to(self, index: Int, bit: Bit, source: Source) -> Bool {
  opaque
  @last(index, bit, max_splits) is some(last) and @gives(last, bit, source)
}

spec fn Parts.extends(self, before: Parts) -> Bool {
  before.named.is_prefix_of(@named)
    and before.others.is_prefix_of(@others)
    and before.reliefs.is_prefix_of(@reliefs)
}

proof fn sources_stay(before: Parts, after: Parts) {
  require after.extends(before)
  claim every index: u16 {
    if before.has_surface(index) { after.has_surface(index) }
  }

  claim every index: u16 {
    every bit in 0..64 {
      every source: Source {
        if before.gives(index, bit, source) { after.gives(index, bit, source) }
      }
    }
  }

  claim every index: u8 {
    every bit in 0..64 {
      every source: Source {
        if before.leads_to(index, bit, source) { after.leads_to(index, bit, source) }
      }
    }
  } by {
    splits_stay(before, after, index, bit, max_splits)
  }

  surface.depths_stay(before.reliefs, after.reliefs)
}

proof fn splits_stay(before: Parts, after: Parts, index: Int, bit: Bit, splits: Int) {
  require after.extends(before), before.last(index, bit, splits) is not none
  decreases splits
  claim after.last(index, bit, splits) == before.last(index, bit, splits)

  if before.at(index) is some(:split(Split { mask, inside, outside, .. })) {
    splits_stay(before, after, if has_bit(mask, bit) { inside } else { outside }, bit, splits - 1)
  }
}

// Whether a split parts the share at i from those before it, whose splits begin at `next`.
spec fn is_split_for(
  split: Split,
  shares: [Share],
  surfaces: [u16; max_shares],
  i: Int,
  next: Int,
) -> Bool {
  if not (1 <= i < shares.size <= max_shares) { return false }
  Split { mask, inside, outside, .. } = split
  rest = if i == 1 { Int(surfaces[0]) } else { next }
  (mask == shares[i].rays and inside == surfaces[i] and outside == rest)
    or (i == 1 and mask == ~shares[i].rays and inside == rest and outside == surfaces[i])
}

spec fn Parts.has_split(
  self,
  index: Int,
  shares: [Share],
  surfaces: [u16; max_shares],
  i: Int,
  next: Int,
) -> Bool {
  @at(index) is some(:split(split)) and is_split_for(split, shares, surfaces, i, next)
}

// Whether a part begins the splits for some number of shares.
spec fn Parts.has_splits(
  self,
  index: Int,
  shares: [Share],
  surfaces: [u16; max_shares],
  count: Int,
) -> Bool {
  decreases count

  @at(index) is some(:split(split))
    and is_split_for(split, shares, surfaces, count - 1, split.outside)
    and (count <= 2 or @has_splits(split.outside, shares, surfaces, count - 1))
}

proof fn splits_are_linked(
  parts: Parts,
  index: Int,
  shares: [Share],
  surfaces: [u16; max_shares],
  count: Int,
  end: Int,
) {
  require parts.has_split(index, shares, surfaces, count - 1, end - count + 2)
  require every i in 1..count - 1 { parts.has_split(end - i, shares, surfaces, i, end - i + 1) }
  decreases count
  claim parts.has_splits(index, shares, surfaces, count)

  if count > 2 {
    splits_are_linked(parts, end - count + 2, shares, surfaces, count - 1, end)
  }
}

proof fn splits_lead_to_owner(
  parts: Parts,
  index: Int,
  shares: [Share],
  surfaces: [u16; max_shares],
  count: Int,
  bit: Bit,
  splits: Int,
) {
  require 2 <= count <= shares.size <= max_shares, splits >= count - 1
  require parts.has_splits(index, shares, surfaces, count)
  require every i in 0..shares.size { parts.has_surface(surfaces[i]) }
  decreases count
  claim parts.last(index, bit, splits) == Int(surfaces[owner(shares, count, bit)])

  if count > 2 and parts.at(index) is some(:split(split)) {
    splits_lead_to_owner(parts, split.outside, shares, surfaces, count - 1, bit, splits - 1)
  }
}

// A part's index in the finished brick.
spec fn Parts.closed_up(self, index: Int) -> Int {
  if index < cell_count { index } else { index - cell_count + @named.size }
}

spec fn Parts.is_closed_up(self, before: Part, after: Part) -> Bool {
  :split(was) = before else return after == before
  after is :split(now)
    and now.mask == was.mask
    and now.inside == @closed_up(was.inside)
    and now.outside == @closed_up(was.outside)
}

proof fn closing_up_keeps_splits(
  parts: Parts,
  finished: [Part],
  index: Int,
  bit: Bit,
  splits: Int,
) {
  spec joined = parts.named + parts.others

  require finished.size == joined.size, parts.named.size <= cell_count
  require every at in 0..joined.size { parts.is_closed_up(joined[at], finished[at]) }
  decreases splits

  claim if parts.last(index, bit, splits) is some(last) {
    brick.last_part(finished, parts.closed_up(index), bit, splits) is some(found)
      and parts.at(last) == finished[found]
  }

  if parts.at(index) is some(part) {
    if splits > 0 and part is :split(Split { mask, inside, outside, .. }) {
      closing_up_keeps_splits(
        parts,
        finished,
        if has_bit(mask, bit) { inside } else { outside },
        bit,
        splits - 1,
      )
    }
  }
}
