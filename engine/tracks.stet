// The contents of 64 lanes: a bit for each slot, and the items' kinds in a queue. Items never
// overtake each other, so a lane's nth bit that's set is its nth kind, and moving them only moves
// bits.
import masks
import ./packed { Packed, Width }
import ./pieces { Kind }
import ./queues { Queues }
import ./rows { Advanced, Bits, Column, Numbers, Row, Slot, columns, slots_before, window }

pub const most_slots = rows.most_rows * 64

pub type Capacity = Int where 0 <= it <= most_slots

// Slot 0 is the front. A lane that isn't in use has no slots.
pub type Tracks {
  pub readonly capacity: Capacity,
  bits: List<Row>,
  queues: Queues,
  pub readonly sizes: Numbers = [0; columns],
}

// Some slots with their items, on the way from one lane to another.
pub type Stretch { pub readonly size: Size, bits: Bits, count: Size, kinds: Packed }

pub fn Stretch.empty(size: Size, width: Width) -> Stretch {
  Stretch { size, bits: [0; rows.most_rows], count: 0, kinds: Packed(0, width) }
}

// Returns the items, front first.
pub fn Stretch.items(self) -> List<Kind> { List.filled_by(@count, index => @kinds.get(u16(index))) }

pub fn Tracks.new(capacity: Capacity, width: Width) -> Tracks {
  Tracks {
    capacity,
    bits: List.filled(capacity.ceil_div(64), [u64(0); columns]),
    queues: Queues(capacity, width),
  }
}

// This has to be called before a kind that doesn't fit is added.
pub fn Tracks.widen(edit self, width: Width) { @queues.widen(width) }

pub inline fn Tracks.is_full(self, column: Column) -> Bool {
  @queues.counts[column] == @sizes[column]
}

pub inline fn Tracks.has(self, column: Column, slot: Slot) -> Bool { rows.has(@bits, column, slot) }

// Returns a bit for each lane that has an item in its front slot.
pub inline fn Tracks.fronts(self) -> u64 { masks.bitmask_x64(column => @has(column, 0)) }

// Counts the items that can't move unless the front one leaves.
pub inline fn Tracks.jam_size(self, column: Column) -> Size {
  if @is_full(column) { @sizes[column] } else { rows.jam_size(@bits, column) }
}

// The lane has to have an item.
pub inline fn Tracks.first_kind(self, column: Column) -> Kind { @queues.first(column) }

pub inline fn Tracks.get(self, column: Column, slot: Slot) -> Kind? {
  if @has(column, slot) { @queues.get(column, rows.count_from(@bits, column, slot)) } else { none }
}

// The slot has to be empty.
pub inline fn Tracks.put(edit self, column: Column, slot: Slot, kind: Kind) {
  if slot + 1 == @sizes[column] {
    @queues.push_back(column, kind)
  } else {
    @queues.insert(column, rows.count_from(@bits, column, slot), kind)
  }

  rows.flip(edit @bits, column, slot)
}

// The slot has to have an item.
pub inline fn Tracks.pick(edit self, column: Column, slot: Slot) -> Kind {
  kind = @queues.remove(column, rows.count_from(@bits, column, slot))
  rows.flip(edit @bits, column, slot)
  kind
}

// Gives the kind of the item that will enter a lane in the next `advance`. If the lane is full,
// that may overwrite the kind of its front item, which has to be leaving.
pub inline fn Tracks.announce(edit self, column: Column, kind: Kind) {
  @queues.announce(column, kind)
}

// Runs one tick. A lane's front item leaves if it has a 1 in `leaves`, and the item that was
// announced enters its last slot if it has a 1 in `enters`.
pub inline fn Tracks.advance(edit self, leaves: Numbers, enters: Numbers) -> Advanced {
  // A count that would go below 0 wraps, and is caught with one that's too high.
  if masks.bitmask_x64(k => @queues.counts[k] +% enters[k] -% leaves[k] > @sizes[k]) != 0 {
    panic("an item only leaves a lane that has one, and enters one with room")
  }

  // Full lanes that are fed as fast as they drain have the same bits afterward.
  is_saturated = masks.bitmask_x64(k => (not @is_full(k)) | (leaves[k] != enters[k])) == 0
  @queues.advance(leaves, enters)
  if is_saturated {
    return Advanced { arrived: masks.bitmask_x64(k => leaves[k] == 1), any_moved: false }
  }

  var entering: Numbers = [0; columns]
  for k in 0..columns {
    entering[k] = if enters[k] == 1 { @sizes[k] -% 1 } else { rows.no_slot }
  }

  rows.advance(edit @bits, leaves, entering)
}

// Removes some slots from the front of a lane.
pub fn Tracks.take_front(edit self, column: Column, size: Size) -> Stretch {
  all = rows.column_of(@bits, column)
  (bits, count) = cut_out(all, 0, size)
  for index in 0..@bits.size { @bits[index][column] = window(all, index * 64 + size) }
  @sizes[column] -= u16(size)
  Stretch { size, bits, count, kinds: @queues.take_front(column, count) }
}

// Removes some slots from the back of a lane.
pub fn Tracks.take_back(edit self, column: Column, size: Size) -> Stretch {
  kept = Int(@sizes[column]) - size
  (bits, count) = cut_out(rows.column_of(@bits, column), kept, size)
  for index in 0..@bits.size { @bits[index][column] &= slots_before(kept - index * 64) }
  @sizes[column] -= u16(size)
  Stretch { size, bits, count, kinds: @queues.take_back(column, count) }
}

pub fn Tracks.add_front(edit self, column: Column, stretch: Stretch) {
  require @sizes[column] + stretch.size <= @capacity

  bits = rows.column_of(@bits, column)
  for index in 0..@bits.size {
    @bits[index][column] = stretch.bits[index] | window(bits, index * 64 - stretch.size)
  }

  @sizes[column] += u16(stretch.size)
  @queues.add_front(column, stretch.kinds, stretch.count)
}

pub fn Tracks.add_back(edit self, column: Column, stretch: Stretch) {
  require @sizes[column] + stretch.size <= @capacity

  first = Int(@sizes[column])
  for index in 0..@bits.size {
    @bits[index][column] |= window(stretch.bits, index * 64 - first)
  }

  @sizes[column] += u16(stretch.size)
  @queues.add_back(column, stretch.kinds, stretch.count)
}

// Returns a run of slots, and the number of items in it.
inline fn cut_out(all: Bits, first: Size, size: Size) -> (Bits, Size) {
  require size > 0

  var bits = [u64(0); rows.most_rows], count = 0
  for index in 0..size.ceil_div(64) {
    bits[index] = window(all, first + index * 64) & slots_before(size - index * 64)
    count += bits[index].count_ones()
  }

  (bits, count)
}

pub inline fn Tracks.prefetch_kinds(self) { @queues.prefetch() }
