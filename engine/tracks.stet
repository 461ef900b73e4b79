// The contents of 64 lanes: a bit for each slot, and the items' kinds in a queue. Items never
// overtake each other, so a lane's nth bit that's set is its nth kind, and moving them only moves
// bits.
part proofs/tracks

import masks
import ./packed { Packed, Width, fits }
import ./pieces { Kind }
import ./queues { Queues }
import ./rows { Advanced, Bits, Column, Numbers, Row, Slot, columns, slots_before, window }
import ./rows { bit, is_empty_from, is_taken, taken_slots, words_in }
import ./slots { advanced, dealt, empty, front_of, items_in, jam_of }

pub const most_slots = rows.most_rows * 64

pub type Capacity = Int where 0 <= it <= most_slots

// Slot 0 is the front. A lane that isn't in use has no slots.
pub type Tracks {
  pub readonly capacity: Capacity,
  bits: List<Row>,
  queues: Queues,
  pub readonly sizes: Numbers = [0; columns],
}
  claim @capacity <= @bits.size * 64 <= most_slots and @capacity <= @queues.capacity()

  // Each lane's bits, count and kinds are in step.
  claim every column in 0..columns {
    @sizes[column] <= @capacity
      and is_in_step(words_in(@bits, column), @sizes[column], @queues.counts[column])
  }

// There's a kind for each bit that's set, and no bit is set past the last slot.
spec fn is_in_step(words: [u64], size: Int, count: Int) -> Bool {
  opaque

  size >= 0 and is_empty_from(words, size) and taken_slots(words, size).count_of(true) == count
}

// Returns what's in each of a lane's slots, front first.
pub spec fn Tracks.slots(self, column: Int) -> [Kind?] {
  opaque

  require 0 <= column < columns
  claim result.size == @sizes[column]

  dealt(taken_slots(words_in(@bits, column), @sizes[column]), @queues.items(column))
}

pub spec fn Tracks.announced(self, column: Int) -> Kind {
  require 0 <= column < columns

  @queues.announced(column)
}

pub spec fn Tracks.width(self) -> Width { @queues.width() }

pub spec fn Tracks.differs_only_in(self, before: Tracks, column: Int) -> Bool {
  @capacity == before.capacity and @width() == before.width() and every other in 0..columns {
    other == column
      or (@slots(other) == before.slots(other) and @announced(other) == before.announced(other))
  }
}

// Some slots with their items, on the way from one lane to another.
pub type Stretch { pub readonly size: Size, bits: Bits, count: Size, kinds: Packed }
  claim is_in_step(@bits, @size, @count)

pub spec fn Stretch.slots(self) -> [Kind?] {
  claim result.size == @size

  dealt(taken_slots(@bits, @size), @kinds.first_kinds(@count))
}

pub fn Stretch.empty(size: Size, width: Width) -> Stretch {
  claim result.size == size and result.slots() == empty(size)

  bits = [u64(0); rows.most_rows]
  Stretch { size, bits, count: 0, kinds: Packed(0, width) }
}

// Returns the items, front first.
pub fn Stretch.items(self) -> List<Kind> {
  claim result == items_in(@slots())

  proof slots.all_are_dealt(taken_slots(@bits, @size), @kinds.first_kinds(@count))
  List.filled_by(@count, index => @kinds.get(u16(index)))
}

pub fn Tracks.new(capacity: Capacity, width: Width) -> Tracks {
  claim result.capacity == capacity and result.width() == width
  claim every column in 0..columns { result.sizes[column] == 0 }

  bits = List.filled(capacity.ceil_div(64), [u64(0); columns])

  Tracks { capacity, bits, queues: Queues(capacity, width) }
}

// This has to be called before a kind that doesn't fit is added.
pub fn Tracks.widen(edit self, width: Width) {
  claim @width() == width >= (old self).width() and @capacity == old @capacity
  claim every column in 0..columns { @slots(column) == (old self).slots(column) }

  @queues.widen(width)
}

pub inline fn Tracks.is_full(self, column: Column) -> Bool {
  claim result == (jam_of(@slots(column)) == @sizes[column])

  proof lane_is_read(self, column)
  @queues.counts[column] == @sizes[column]
}

pub inline fn Tracks.has(self, column: Column, slot: Slot) -> Bool {
  claim result == (slot < @sizes[column] and @slots(column)[slot] is not none)

  proof lane_is_read(self, column)
  rows.has(@bits, column, slot)
}

// Returns a bit for each lane that has an item in its front slot.
pub inline fn Tracks.fronts(self) -> u64 { masks.bitmask_x64(column => @has(column, 0)) }

// Counts the items that can't move unless the front one leaves.
pub inline fn Tracks.jam_size(self, column: Column) -> Size {
  claim result == jam_of(@slots(column))

  proof lane_is_read(self, column)
  if @is_full(column) { @sizes[column] } else { rows.jam_size(@bits, column) }
}

// The lane has to have an item.
pub inline fn Tracks.first_kind(self, column: Column) -> Kind {
  claim if front_of(@slots(column)) is some(kind) { result == kind }
  claim fits(result, @width())

  @queues.first(column)
}

pub inline fn Tracks.get(self, column: Column, slot: Slot) -> Kind? {
  claim result == if slot < @sizes[column] { @slots(column)[slot] } else { none }

  proof slot_is_read(self, column, slot)
  if @has(column, slot) { @queues.get(column, rows.count_from(@bits, column, slot)) } else { none }
}

internal inline fn Tracks.put(edit self, column: Column, slot: Slot, kind: Kind) {
  require slot < @sizes[column]
  proved require slot >= @sizes[column] or @slots(column)[slot] is none
  claim @sizes == old @sizes
  claim if fits(kind, @width()) {
    @slots(column) == (old self).slots(column).with_item_at(slot, kind)
  }

  claim @differs_only_in(old self, column)

  proof lane_is_read(self, column)
  proof slot_is_read(self, column, slot)
  if slot + 1 == @sizes[column] {
    @queues.push_back(column, kind)
  } else {
    @queues.insert(column, rows.count_from(@bits, column, slot), kind)
  }

  rows.flip(edit @bits, column, slot)
  proof slot_is_flipped(
    words_in(old @bits, column),
    words_in(@bits, column),
    @sizes[column],
    old @queues.counts[column],
    slot,
  )
  proof slots.slot_is_filled(
    (old self).taken(column),
    (old @queues).items(column),
    slot,
    (old self).rank(column, slot),
    kind,
  )
  proof others_are_kept(old self, self, column)
}

internal inline fn Tracks.pick(edit self, column: Column, slot: Slot) -> Kind {
  proved require slot < @sizes[column] and @slots(column)[slot] is not none
  claim result == (old self).slots(column)[slot]
  claim @slots(column) == (old self).slots(column).with_item_at(slot, none)
  claim @differs_only_in(old self, column)

  proof lane_is_read(self, column)
  proof slot_is_read(self, column, slot)
  kind = @queues.remove(column, rows.count_from(@bits, column, slot))
  rows.flip(edit @bits, column, slot)
  proof slot_is_flipped(
    words_in(old @bits, column),
    words_in(@bits, column),
    @sizes[column],
    old @queues.counts[column],
    slot,
  )
  proof slots.slot_is_emptied(
    (old self).taken(column),
    (old @queues).items(column),
    slot,
    (old self).rank(column, slot),
  )
  proof others_are_kept(old self, self, column)
  kind
}

// Gives the kind of the item that will enter a lane in the next `advance`. If the lane is full,
// that may overwrite the kind of its front item, which has to be leaving.
pub inline fn Tracks.announce(edit self, column: Column, kind: Kind) {
  claim if fits(kind, @width()) { @announced(column) == kind }
  claim slots.is_same_but_for_full_front(@slots(column), (old self).slots(column))
  claim @differs_only_in(old self, column)

  @queues.announce(column, kind)
  proof front_is_overwritten(old self, self, column)
  proof others_are_kept(old self, self, column)
}

// Runs one tick. A lane's front item leaves if it has a 1 in `leaves`, and the item that was
// announced enters its last slot if it has a 1 in `enters`.
internal inline fn Tracks.advance(edit self, leaves: Numbers, enters: Numbers) -> Advanced {
  proved require every k in 0..columns { leaves[k] <= 1 and enters[k] <= 1 }
  claim @capacity == old @capacity and @width() == (old self).width() and @sizes == old @sizes
  claim every k in 0..columns {
    spec entering = if enters[k] == 1 { some((old self).announced(k)) } else { none }
    slots.can_advance((old self).slots(k), leaves[k] == 1, enters[k] == 1)
      and @slots(k) == advanced((old self).slots(k), leaves[k] == 1, entering)
  }

  claim every k in 0..columns {
    bit(result.arrived, k)
      == (front_of(@slots(k)) is not none
        and (leaves[k] == 1 or front_of((old self).slots(k)) is none))
  }

  claim every k in 0..columns {
    if not result.any_moved and leaves[k] == 0 { slots.is_closed_up((old self).slots(k)) }
  }

  if masks.bitmask_x64(
    k => (leaves[k] > @queues.counts[k]) | (@queues.counts[k] +% enters[k] -% leaves[k] > @sizes[k])
  ) != 0 {
    panic("an item only leaves a lane that has one, and enters one with room")
  }

  // Full lanes that are fed as fast as they drain have the same bits afterward.
  is_saturated = masks.bitmask_x64(k => (not @is_full(k)) | (leaves[k] != enters[k])) == 0
  @queues.advance(leaves, enters)
  if is_saturated {
    prove every k in 0..columns {
      has_ticked(old self, k, words_in(@bits, k), leaves[k], enters[k])
        and slots.is_closed_up((old self).slots(k))
    } by {
      full_lane_ticks(old self, k, leaves[k])
    }

    proof page_has_ticked(old self, self, leaves, enters)
    return Advanced { arrived: masks.bitmask_x64(k => leaves[k] == 1), any_moved: false }
  }

  var entering: Numbers = [0; columns]
  for k in 0..columns {
    invariant every j in 0..k {
      entering[j] == if enters[j] == 1 { @sizes[j] -% 1 } else { rows.no_slot }
    }

    entering[k] = if enters[k] == 1 { @sizes[k] -% 1 } else { rows.no_slot }
  }

  moved = rows.advance(edit @bits, leaves, entering)
  prove every k in 0..columns {
    has_ticked(old self, k, words_in(@bits, k), leaves[k], enters[k])
  } by {
    lane_ticks(old self, k, words_in(@bits, k), leaves[k], enters[k], entering[k])
  }

  prove every k in 0..columns { is_in_step(words_in(@bits, k), @sizes[k], @queues.counts[k]) } by {
    ticked_is_in_step(old self, k, words_in(@bits, k), leaves[k], enters[k])
  }

  proof page_has_ticked(old self, self, leaves, enters)
  prove every k in 0..columns {
    if not moved.any_moved and leaves[k] == 0 { slots.is_closed_up((old self).slots(k)) }
  } by {
    bits_are_closed_up(old self, k)
  }

  moved
}

// Removes some slots from the front of a lane.
pub fn Tracks.take_front(edit self, column: Column, size: Size) -> Stretch {
  require size <= @sizes[column]
  claim result.size == size and result.slots() + @slots(column) == (old self).slots(column)
  claim @differs_only_in(old self, column)

  proof lane_is_read(self, column)
  all = rows.column_of(@bits, column)
  (bits, count) = cut_out(all, 0, size)
  for index in 0..@bits.size {
    invariant is_rewritten(@bits, old @bits, column, index)
    invariant every row in 0..index { @bits[row][column] == window(all, row * 64 + size) }

    @bits[index][column] = window(all, index * 64 + size)
  }

  @sizes[column] -= u16(size)
  prove every slot in 0..most_slots {
    is_taken(words_in(@bits, column), slot) == is_taken(all, slot + size)
  }

  proof bits_join(words_in(old @bits, column), bits, size, words_in(@bits, column), @sizes[column])
  prove rows.differ_only_in(@bits, old @bits, column)
  stretch = Stretch { size, bits, count, kinds: @queues.take_front(column, count) }
  prove @queues.counts[column] == old @queues.counts[column] - count
  proof slots.runs_join(
    taken_slots(bits, size),
    stretch.kinds.first_kinds(count),
    @taken(column),
    @queues.items(column),
  )
  proof others_are_kept(old self, self, column)
  stretch
}

// Removes some slots from the back of a lane.
pub fn Tracks.take_back(edit self, column: Column, size: Size) -> Stretch {
  require size <= @sizes[column]
  claim result.size == size and @slots(column) + result.slots() == (old self).slots(column)
  claim @differs_only_in(old self, column)

  proof lane_is_read(self, column)
  kept = Int(@sizes[column]) - size
  (bits, count) = cut_out(rows.column_of(@bits, column), kept, size)
  for index in 0..@bits.size {
    invariant is_rewritten(@bits, old @bits, column, index)

    @bits[index][column] &= slots_before(kept - index * 64)
  }

  @sizes[column] -= u16(size)
  prove every slot in 0..most_slots {
    is_taken(words_in(@bits, column), slot)
      == (slot < kept and is_taken(words_in(old @bits, column), slot))
  }

  proof bits_join(words_in(old @bits, column), words_in(@bits, column), kept, bits, size)
  prove taken_slots(bits, size).count_of(true) == count
  prove rows.differ_only_in(@bits, old @bits, column)
  stretch = Stretch { size, bits, count, kinds: @queues.take_back(column, count) }
  proof slots.runs_join(
    @taken(column),
    @queues.items(column),
    taken_slots(bits, size),
    stretch.kinds.first_kinds(count),
  )
  proof others_are_kept(old self, self, column)
  stretch
}

pub fn Tracks.add_front(edit self, column: Column, stretch: Stretch) {
  require @sizes[column] + stretch.size <= @capacity
  claim @slots(column) == stretch.slots() + (old self).slots(column)
  claim @differs_only_in(old self, column)

  proof lane_is_read(self, column)
  bits = rows.column_of(@bits, column)
  for index in 0..@bits.size {
    @bits[index][column] = stretch.bits[index] | window(bits, index * 64 - stretch.size)
  }

  proof bits_join(
    words_in(@bits, column),
    stretch.bits,
    stretch.size,
    words_in(old @bits, column),
    @sizes[column],
  )
  @sizes[column] += u16(stretch.size)
  @queues.add_front(column, stretch.kinds, stretch.count)
  proof slots.runs_join(
    taken_slots(stretch.bits, stretch.size),
    stretch.kinds.first_kinds(stretch.count),
    (old self).taken(column),
    (old @queues).items(column),
  )
  proof others_are_kept(old self, self, column)
}

pub fn Tracks.add_back(edit self, column: Column, stretch: Stretch) {
  require @sizes[column] + stretch.size <= @capacity
  claim @slots(column) == (old self).slots(column) + stretch.slots()
  claim @differs_only_in(old self, column)

  proof lane_is_read(self, column)
  proof unfold is_in_step(stretch.bits, stretch.size, stretch.count)
  first = Int(@sizes[column])
  for index in 0..@bits.size {
    invariant is_rewritten(@bits, old @bits, column, index)
    invariant every row in 0..index {
      @bits[row][column] == (old @bits)[row][column] | window(stretch.bits, row * 64 - first)
    }

    @bits[index][column] |= window(stretch.bits, index * 64 - first)
  }

  proof bits_join(
    words_in(@bits, column),
    words_in(old @bits, column),
    first,
    stretch.bits,
    stretch.size,
  )
  @sizes[column] += u16(stretch.size)
  @queues.add_back(column, stretch.kinds, stretch.count)
  proof slots.runs_join(
    (old self).taken(column),
    (old @queues).items(column),
    taken_slots(stretch.bits, stretch.size),
    stretch.kinds.first_kinds(stretch.count),
  )
  proof others_are_kept(old self, self, column)
}

// Returns a run of slots, and the number of items in it.
inline fn cut_out(all: Bits, first: Size, size: Size) -> (Bits, Size) {
  require size > 0
  claim every slot in 0..most_slots {
    is_taken(result.0, slot) == (slot < size and is_taken(all, first + slot))
  }

  claim is_in_step(result.0, size, result.1)

  var bits = [u64(0); rows.most_rows], count = 0
  for index in 0..size.ceil_div(64) {
    invariant index <= rows.most_rows and count == bits[..index].sum(word => word.count_ones())
    invariant every row in 0..rows.most_rows {
      bits[row]
        == if row < index {
          window(all, first + row * 64) & slots_before(size - row * 64)
        } else {
          0
        }
    }

    bits[index] = window(all, first + index * 64) & slots_before(size - index * 64)
    count += bits[index].count_ones()
  }

  proof words_are_counted(bits, size.ceil_div(64))
  proof rows.all_are_counted(bits, size, size.ceil_div(64) * 64)
  (bits, count)
}

pub inline fn Tracks.prefetch_kinds(self) { @queues.prefetch() }
