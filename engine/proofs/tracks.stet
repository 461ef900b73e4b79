// Ties a lane's bits and its queue to its list of slots.
part of tracks

spec fn Tracks.taken(self, column: Int) -> [Bool] {
  require 0 <= column < columns

  taken_slots(words_in(@bits, column), @sizes[column])
}

// Counts the items that are ahead of a slot.
spec fn Tracks.rank(self, column: Int, slot: Int) -> Int {
  require 0 <= column < columns

  rows.count_ahead(words_in(@bits, column), slot)
}

// Only one column has changed, and only in the rows before `end`.
spec fn is_rewritten(bits: [Row], before: [Row], column: Int, end: Int) -> Bool {
  bits.size == before.size and every other in 0..columns {
    every row in 0..bits.size {
      (other == column and row < end) or bits[row][other] == before[row][other]
    }
  }
}

proof fn words_are_counted(words: [u64], end: Int) {
  require 0 <= end <= words.size
  claim words[..end].sum(word => word.count_ones()) == rows.count_ahead(words, end * 64)

  if end > 0 {
    words_are_counted(words, end - 1)
    rows.ones_are_counted(words, end - 1, 0)
  }
}

proof fn lane_is_read(tracks: Tracks, column: Int) {
  spec words = words_in(tracks.bits, column)
  spec size = tracks.sizes[column]
  spec count = tracks.queues.counts[column]

  require 0 <= column < columns

  claim is_empty_from(words, size) and tracks.taken(column).count_of(true) == count
  claim tracks.slots(column) == dealt(tracks.taken(column), tracks.queues.items(column))
  claim every slot in 0..size {
    (tracks.slots(column)[slot] is not none) == is_taken(words, slot)
  }

  claim count <= size and (count == size) == (jam_of(tracks.slots(column)) == size)

  slots.taken_slots_have_kinds(tracks.taken(column), tracks.queues.items(column))
}

proof fn slot_is_read(tracks: Tracks, column: Int, slot: Int) {
  spec words = words_in(tracks.bits, column)
  spec size = tracks.sizes[column]
  spec count = tracks.queues.counts[column]
  spec rank = tracks.rank(column, slot)

  require 0 <= column < columns, 0 <= slot

  claim rows.item_count(words) == count
  claim if slot < size {
    rank == tracks.taken(column)[..slot].count_of(true)
      and rank + Int(is_taken(words, slot)) <= count
      and (slot + 1 < size or rank + Int(is_taken(words, slot)) == count)
      and (not is_taken(words, slot)
        or tracks.slots(column)[slot] == tracks.queues.items(column)[rank])
  }

  rows.all_are_counted(words, size, words.size * 64)
  if slot < size { rows.counts_agree(words, size, slot) }
}

proof fn slot_is_flipped(before: [u64], after: [u64], size: Int, count: Int, slot: Int) {
  require is_in_step(before, size, count),
    0 <= slot < size <= before.size * 64,
    after.size == before.size
  require every other in 0..before.size * 64 {
    is_taken(after, other) == (is_taken(before, other) != (other == slot))
  }

  claim taken_slots(after, size)
    == taken_slots(before, size).with_item_at(slot, not is_taken(before, slot))
  claim is_in_step(after, size, if is_taken(before, slot) { count - 1 } else { count + 1 })
}

// If a lane's bits are those of one run followed by another's, their counts add up.
proof fn bits_join(whole: [u64], ahead: [u64], first: Int, behind: [u64], rest: Int) {
  spec counts = (taken_slots(ahead, first).count_of(true), taken_slots(behind, rest).count_of(true))

  require first >= 0, rest >= 0, first + rest <= most_slots, whole.size <= rows.most_rows
  require is_empty_from(ahead, first), is_empty_from(behind, rest)
  require every slot in 0..most_slots {
    is_taken(whole, slot)
      == if slot < first { is_taken(ahead, slot) } else { is_taken(behind, slot - first) }
  }

  claim taken_slots(whole, first + rest) == taken_slots(ahead, first) + taken_slots(behind, rest)
  claim taken_slots(whole, first + rest).count_of(true) == counts.0 + counts.1
  claim is_in_step(ahead, first, counts.0) and is_in_step(behind, rest, counts.1)
  claim is_in_step(whole, first + rest, counts.0 + counts.1)
  claim counts.0 <= first and counts.1 <= rest
}

proof fn others_are_kept(before: Tracks, after: Tracks, column: Int) {
  require 0 <= column < columns, after.capacity == before.capacity
  require after.queues.differs_only_in(before.queues, column),
    rows.differ_only_in(after.bits, before.bits, column)
  require every other in 0..columns { other == column or after.sizes[other] == before.sizes[other] }
  claim after.differs_only_in(before, column)
  claim after.slots(column) == dealt(after.taken(column), after.queues.items(column))
}

proof fn front_is_overwritten(before: Tracks, after: Tracks, column: Int) {
  spec kinds = before.queues.items(column)

  require 0 <= column < columns,
    after.bits == before.bits,
    after.sizes == before.sizes,
    after.queues.counts == before.queues.counts
  require if kinds.size < before.queues.capacity() {
    after.queues.items(column) == kinds
  } else {
    after.queues.items(column)[1..] == kinds[1..]
  }

  claim slots.is_same_but_for_full_front(after.slots(column), before.slots(column))

  lane_is_read(before, column)
}

// A lane's new bits are its old ones without the slot that a tick drops.
spec fn has_ticked(before: Tracks, column: Int, words: [u64], leaves: Int, enters: Int) -> Bool {
  opaque

  require 0 <= column < columns

  taken = before.taken(column)
  gap = if leaves == 1 { 0 } else { jam_of(before.slots(column)) }
  slots.can_advance(before.slots(column), leaves == 1, enters == 1)
    and is_empty_from(words, taken.size)
    and taken_slots(words, taken.size)
      == if gap == taken.size { taken } else { taken[..gap] + taken[gap + 1..] + [enters == 1] }
}

proof fn full_lane_ticks(before: Tracks, column: Int, leaves: Int) {
  spec words = words_in(before.bits, column)

  require 0 <= column < columns, 0 <= leaves <= 1
  require leaves <= before.queues.counts[column],
    before.queues.counts[column] == before.sizes[column]

  claim has_ticked(before, column, words, leaves, leaves)
    and slots.is_closed_up(before.slots(column))
  claim is_in_step(words, before.sizes[column], before.queues.counts[column])

  lane_is_read(before, column)
}

proof fn lane_ticks(
  before: Tracks,
  column: Int,
  words: [u64],
  leaves: Int,
  enters: Int,
  entering: Int,
) {
  spec old_words = words_in(before.bits, column)
  spec size = before.sizes[column]

  require 0 <= column < columns, 0 <= leaves <= 1, 0 <= enters <= 1, words.size == old_words.size
  require leaves == 0 or is_taken(old_words, 0)
  require before.queues.counts[column] + enters - leaves <= size
  require entering == if enters == 1 { size - 1 } else { rows.no_slot }
  require rows.has_advanced(old_words, words, leaves == 1, entering)

  claim has_ticked(before, column, words, leaves, enters)

  lane_is_read(before, column)
  spec jam = jam_of(before.slots(column))
  prove every slot in 0..words.size * 64 { rows.is_jammed(old_words, slot) == (slot < jam) } by {
    rows.jam_ends_at(old_words, jam, slot)
  }

  spec gap = if leaves == 1 { 0 } else { jam }
  prove every slot in 0..words.size * 64 {
    is_taken(words, slot) == (slot < gap or is_taken(old_words, slot + 1) or slot == entering)
  }

  unfold has_ticked(before, column, words, leaves, enters)
}

proof fn ticked_is_in_step(before: Tracks, column: Int, words: [u64], leaves: Int, enters: Int) {
  spec size = before.sizes[column]
  spec count = before.queues.counts[column] + enters - leaves

  require 0 <= column < columns,
    0 <= leaves <= 1,
    0 <= enters <= 1,
    has_ticked(before, column, words, leaves, enters)

  claim is_in_step(words, size, count)
}

proof fn lane_has_ticked(before: Tracks, after: Tracks, column: Int, leaves: Int, enters: Int) {
  spec entering = if enters == 1 { some(before.announced(column)) } else { none }

  require 0 <= column < columns,
    0 <= leaves <= 1,
    0 <= enters <= 1,
    leaves <= before.queues.counts[column]
  require after.sizes == before.sizes,
    has_ticked(before, column, words_in(after.bits, column), leaves, enters)
  require after.queues.items(column)
    == before.queues.items(column)[leaves..]
      + if enters == 1 { [before.announced(column)] } else { [] }

  claim slots.can_advance(before.slots(column), leaves == 1, enters == 1)
  claim after.slots(column) == advanced(before.slots(column), leaves == 1, entering)
  claim (front_of(before.slots(column)) is not none) == is_taken(words_in(before.bits, column), 0)
  claim (front_of(after.slots(column)) is not none) == is_taken(words_in(after.bits, column), 0)

  lane_is_read(before, column)
  lane_is_read(after, column)
  unfold has_ticked(before, column, words_in(after.bits, column), leaves, enters)
  spec gap = if leaves == 1 { 0 } else { jam_of(before.slots(column)) }
  prove after.queues.items(column) == before.queues.items(column)[leaves..] + slots.listed(entering)
  if gap < before.sizes[column] {
    slots.slot_is_dropped(
      before.taken(column),
      before.queues.items(column),
      gap,
      leaves == 1,
      entering,
    )
  }
}

proof fn page_has_ticked(before: Tracks, after: Tracks, leaves: Numbers, enters: Numbers) {
  require after.sizes == before.sizes
  require every k in 0..columns {
    leaves[k] <= min(before.queues.counts[k], 1)
      and enters[k] <= 1
      and has_ticked(before, k, words_in(after.bits, k), leaves[k], enters[k])
      and after.queues.items(k)
        == before.queues.items(k)[leaves[k]..]
          + if enters[k] == 1 { [before.announced(k)] } else { [] }
  }

  claim every k in 0..columns {
    spec entering = if enters[k] == 1 { some(before.announced(k)) } else { none }
    slots.can_advance(before.slots(k), leaves[k] == 1, enters[k] == 1)
      and after.slots(k) == advanced(before.slots(k), leaves[k] == 1, entering)
      and (front_of(before.slots(k)) is not none) == is_taken(words_in(before.bits, k), 0)
      and (front_of(after.slots(k)) is not none) == is_taken(words_in(after.bits, k), 0)
  } by {
    lane_has_ticked(before, after, k, leaves[k], enters[k])
  }
}

proof fn bits_are_closed_up(tracks: Tracks, column: Int) {
  spec words = words_in(tracks.bits, column)

  require 0 <= column < columns

  claim if rows.is_closed_up(words) { slots.is_closed_up(tracks.slots(column)) }

  lane_is_read(tracks, column)
}
