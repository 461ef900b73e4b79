// What a lane is, for claims: a list of slots, front first, each of which may hold an item. The
// lemmas say how that list follows the edits of a lane's bits and of its queue.
import ./pieces { Kind }

// Hands out a queue's kinds, in order, to the slots that are taken.
pub spec fn dealt(taken: [Bool], kinds: [Kind]) -> [Kind?] {
  opaque

  claim result.size == taken.size
  claim every slot in 0..taken.size {
    result[slot] == if taken[slot] { kinds.get(taken[..slot].count_of(true)) } else { none }
  }

  range_list(0, taken.size)
    .map(slot => if taken[slot] { kinds.get(taken[..slot].count_of(true)) } else { none })
}

// Returns the items, front first.
pub spec fn items_in(slots: [Kind?]) -> [Kind] {
  if slots.size == 0 { return [] }
  ahead = items_in(slots[..slots.size - 1])
  if slots[slots.size - 1] is some(kind) { ahead + [kind] } else { ahead }
}

pub spec fn empty(size: Int) -> [Kind?] {
  opaque

  require size >= 0
  claim result.size == size
  claim every slot in 0..size { result[slot] is none }

  range_list(0, size).map(_ => none)
}

pub spec fn count_in(slots: [Kind?], kind: Kind) -> Int { slots.count_of(some(kind)) }

// Moves some slots from the front to the back.
pub spec fn rotated(slots: [Kind?], count: Int) -> [Kind?] {
  require 0 <= count <= slots.size

  slots[count..] + slots[..count]
}

// Counts the items that have no gap ahead of them.
pub spec fn jam_of(slots: [Kind?]) -> Int {
  opaque

  claim 0 <= result <= slots.size and (result == slots.size or slots[result] is none)
  claim every slot in 0..result { slots[slot] is not none }

  slots.find_where(slot => slot is none) else slots.size
}

// Returns a lane after a tick. It loses its front item if that leaves, and otherwise its first gap.
// So the jam stays where it is, all that's behind moves one slot, and the last slot is free for an
// item to enter.
pub spec fn advanced(slots: [Kind?], leaves: Bool, entering: Kind?) -> [Kind?] {
  // No item moves more than one slot, or backward.
  claim if slots.size > 0 {
    result.size == slots.size and every slot in 0..slots.size - 1 {
      result[slot] == slots[slot] or result[slot] == slots[slot + 1]
    }
  }

  gap = if leaves { 0 } else { jam_of(slots) }
  if gap == slots.size { slots } else { slots[..gap] + slots[gap + 1..] + [entering] }
}

// An item can only leave from the front slot, and only enter if the last slot will be free.
pub spec fn can_advance(slots: [Kind?], leaves: Bool, enters: Bool) -> Bool {
  if leaves { front_of(slots) is not none } else { not enters or jam_of(slots) < slots.size }
}

// Two lanes are the same, except perhaps for the kind at the front if they're both full.
pub spec fn is_same_but_for_full_front(a: [Kind?], b: [Kind?]) -> Bool {
  a == b
    or (a.size == b.size
      and a.size > 0
      and jam_of(b) == b.size
      and a[0] is not none
      and a[1..] == b[1..])
}

// No item has a gap ahead of it.
pub spec fn is_closed_up(slots: [Kind?]) -> Bool {
  every slot in jam_of(slots)..slots.size { slots[slot] is none }
}

pub spec fn front_of(slots: [Kind?]) -> Kind? {
  if slots.size > 0 { slots[0] } else { none }
}

pub proof fn taken_slots_have_kinds(taken: [Bool], kinds: [Kind]) {
  require taken.count_of(true) == kinds.size
  claim every slot in 0..taken.size { (dealt(taken, kinds)[slot] is not none) == taken[slot] }
}

pub proof fn runs_join(ahead: [Bool], first: [Kind], behind: [Bool], rest: [Kind]) {
  require ahead.count_of(true) == first.size
  claim dealt(ahead + behind, first + rest) == dealt(ahead, first) + dealt(behind, rest)
}

pub spec fn listed(item: Kind?) -> [Kind] {
  if item is some(kind) { [kind] } else { [] }
}

// A lane is the slots ahead of any one slot, that slot, and those behind it.
proof fn three_parts(ahead: [Bool], first: [Kind], item: Kind?, behind: [Bool], rest: [Kind]) {
  require ahead.count_of(true) == first.size
  claim dealt(ahead + [item is not none] + behind, first + listed(item) + rest)
    == dealt(ahead, first) + [item] + dealt(behind, rest)

  runs_join(ahead, first, [item is not none], listed(item))
}

// Taking a slot, and adding a kind at its rank, puts that kind in that slot.
pub proof fn slot_is_filled(taken: [Bool], kinds: [Kind], slot: Int, rank: Int, kind: Kind) {
  require 0 <= slot < taken.size, not taken[slot]
  require rank == taken[..slot].count_of(true), rank <= kinds.size
  claim dealt(taken.with_item_at(slot, true), kinds[..rank] + [kind] + kinds[rank..])
    == dealt(taken, kinds).with_item_at(slot, kind)

  three_parts(taken[..slot], kinds[..rank], kind, taken[slot + 1..], kinds[rank..])
  three_parts(taken[..slot], kinds[..rank], none, taken[slot + 1..], kinds[rank..])
}

pub proof fn slot_is_emptied(taken: [Bool], kinds: [Kind], slot: Int, rank: Int) {
  require 0 <= slot < taken.size, taken[slot]
  require rank == taken[..slot].count_of(true), rank < kinds.size
  claim dealt(taken.with_item_at(slot, false), kinds[..rank] + kinds[rank + 1..])
    == dealt(taken, kinds).with_item_at(slot, none)
}

// The slot that a tick drops is the front one, whose item leaves, or else a gap.
pub proof fn slot_is_dropped(
  taken: [Bool],
  kinds: [Kind],
  gap: Int,
  leaves: Bool,
  entering: Kind?,
) {
  spec before = dealt(taken, kinds)
  spec after = taken[..gap] + taken[gap + 1..] + [entering is not none]

  require 0 <= gap < taken.size, taken[gap] == leaves, gap == 0 or not leaves
  require taken.count_of(true) == kinds.size

  claim kinds.size >= Int(leaves)
  claim dealt(after, kinds[Int(leaves)..] + listed(entering))
    == before[..gap] + before[gap + 1..] + [entering]

  spec rank = taken[..gap].count_of(true)
  spec item = if leaves { kinds.get(0) } else { none }
  spec rest = kinds[rank + Int(leaves)..]

  // The lane is what's ahead of the dropped slot, that slot and the rest. The outer two then join.
  three_parts(taken[..gap], kinds[..rank], item, taken[gap + 1..], rest)
  prove taken == taken[..gap] + [item is not none] + taken[gap + 1..]
  prove before[..gap] == dealt(taken[..gap], kinds[..rank])
  runs_join(taken[..gap], kinds[..rank], taken[gap + 1..], rest)
  count_of_concat(taken[..gap], taken[gap + 1..], true)
}

pub proof fn all_are_dealt(taken: [Bool], kinds: [Kind]) {
  require taken.count_of(true) == kinds.size
  decreases taken.size
  claim items_in(dealt(taken, kinds)) == kinds

  if taken.size > 0 {
    spec last = taken.size - 1
    spec rank = taken[..last].count_of(true)
    all_are_dealt(taken[..last], kinds[..rank])
    runs_join(taken[..last], kinds[..rank], taken[last..], kinds[rank..])
  }
}

pub proof fn counts_join(a: [Kind?], b: [Kind?]) {
  claim every kind: Kind {
    count_in(a + b, kind) == count_in(a, kind) + count_in(b, kind)
  }
}

pub proof fn empty_has_none(size: Int) {
  require size >= 0
  claim every kind: Kind { count_in(empty(size), kind) == 0 }
}

pub proof fn items_are_counted(slots: [Kind?]) {
  claim every kind: Kind { items_in(slots).count_of(kind) == count_in(slots, kind) }

  if slots.size > 0 { items_are_counted(slots[..slots.size - 1]) }
}

pub proof fn advancing_keeps_items(slots: [Kind?], leaves: Bool, entering: Kind?, kind: Kind) {
  require can_advance(slots, leaves, entering is not none)
  claim count_in(advanced(slots, leaves, entering), kind)
    == count_in(slots, kind) - Int(leaves and front_of(slots) == kind) + Int(entering == kind)
}
