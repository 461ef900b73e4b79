// The contents of 64 lanes: a bit for each slot, and the items' kinds in a queue. Items never
// overtake each other, so a lane's nth bit that's set is its nth kind, and moving them only moves
// bits.
import masks
import ./packed { Packed, Width }
import ./pieces { Kind }
import ./rows { Advanced, Bits, Column, Numbers, Row, Slot, columns, slots_before, window }

pub const most_slots = rows.most_rows * 64

pub type Capacity = Int where 0 <= it <= most_slots

// Slot 0 is the front. A lane that isn't in use has no slots.
pub type Tracks {
  pub readonly capacity: Capacity,
  bits: List<Row>,

  // Each lane's queue is a ring in its own part of this, whose size is a power of two. The front
  // item's kind is at the lane's head, and the next to enter will go at its tail.
  kinds: Packed,
  ring_mask: u16,
  heads: Numbers,
  tails: Numbers,

  pub readonly counts: Numbers = [0; columns],
  pub readonly sizes: Numbers = [0; columns],
}

// Some slots with their items, on the way from one lane to another.
pub type Stretch { pub readonly size: Size, bits: Bits, count: Size, kinds: Packed }

pub fn Stretch.empty(size: Size, width: Width) -> Stretch {
  Stretch { size, bits: [0; rows.most_rows], count: 0, kinds: Packed(0, width) }
}

// Returns the items, front first.
pub fn Stretch.items(self) -> List<Kind> { List.filled_by(@count, index => @kinds.get(u16(index))) }

pub fn Tracks.new(capacity: Capacity, width: Width) -> Tracks {
  ring_size = 1 << max(capacity - 1, 0).bit_width()
  var starts: Numbers = [0; columns]
  for column in 0..columns { starts[column] = u16(column * ring_size) }
  Tracks {
    capacity,
    bits: List.filled(capacity.ceil_div(64), [u64(0); columns]),
    kinds: Packed(columns * ring_size, width),
    ring_mask: u16(ring_size - 1),
    heads: starts,
    tails: starts,
  }
}

// This has to be called before a kind that doesn't fit is added.
pub fn Tracks.widen(edit self, width: Width) { @kinds = @kinds.widened(width) }

pub inline fn Tracks.is_full(self, column: Column) -> Bool { @counts[column] == @sizes[column] }

pub inline fn Tracks.has(self, column: Column, slot: Slot) -> Bool { rows.has(@bits, column, slot) }

// Returns a bit for each lane that has an item in its front slot.
pub inline fn Tracks.fronts(self) -> u64 { masks.bitmask_x64(column => @has(column, 0)) }

// Counts the items that can't move unless the front one leaves.
pub inline fn Tracks.jam_size(self, column: Column) -> Size {
  if @is_full(column) { @sizes[column] } else { rows.jam_size(@bits, column) }
}

// The lane has to have an item.
pub inline fn Tracks.first_kind(self, column: Column) -> Kind { @kinds.get(@heads[column]) }

inline fn Tracks.ring_start(self, place: u16) -> u16 { place & ~@ring_mask }

inline fn Tracks.ring_last(self, place: u16) -> u16 { place | @ring_mask }

// Returns the place that's some way on round a ring, or back if the distance is negative.
inline fn Tracks.after(self, place: u16, distance: Int) -> u16 {
  place ^ ((place ^ (place +% u16.wrap(distance))) & @ring_mask)
}

// Returns the place in the ring for the item in a slot, or for the next one behind it. It counts
// from the back, where most items are put.
inline fn Tracks.place_of(self, column: Column, slot: Slot) -> u16 {
  @after(@tails[column], -rows.count_from(@bits, column, slot))
}

pub inline fn Tracks.get(self, column: Column, slot: Slot) -> Kind? {
  if @has(column, slot) { @kinds.get(@place_of(column, slot)) } else { none }
}

// The slot has to be empty.
pub inline fn Tracks.put(edit self, column: Column, slot: Slot, kind: Kind) {
  if slot + 1 == @sizes[column] {
    @kinds.set(@tails[column], kind)
    @tails[column] = @after(@tails[column], 1)
  } else {
    @insert_kind(column, @place_of(column, slot), kind)
  }

  @counts[column] += 1
  rows.flip(edit @bits, column, slot)
}

fn Tracks.insert_kind(edit self, column: Column, place: u16, kind: Kind) {
  if place == @heads[column] {
    @heads[column] = @after(place, -1)
    @kinds.set(@heads[column], kind)
  } else {
    _ = @shift_in(place, @tails[column], kind)
    @tails[column] = @after(@tails[column], 1)
  }
}

// The slot has to have an item.
pub inline fn Tracks.pick(edit self, column: Column, slot: Slot) -> Kind {
  head = @heads[column]
  kind = @shift_in(head, @place_of(column, slot), 0)
  @heads[column] = @after(head, 1)
  @counts[column] -= 1
  rows.flip(edit @bits, column, slot)
  kind
}

// Does what Packed.shift_in does, on a run that may go round the end of a lane's ring.
fn Tracks.shift_in(edit self, first: u16, last: u16, kind: Kind) -> Kind {
  if first <= last { return @kinds.shift_in(first, last, kind) }
  carried = @kinds.shift_in(first, @ring_last(first), kind)
  @kinds.shift_in(@ring_start(first), last, carried)
}

// Gives the kind of the item that will enter a lane in the next `advance`. If the lane is full,
// that may overwrite the kind of its front item, which has to be leaving.
pub inline fn Tracks.announce(edit self, column: Column, kind: Kind) {
  @kinds.set(@tails[column], kind)
}

// Runs one tick. A lane's front item leaves if it has a 1 in `leaves`, and the item that was
// announced enters its last slot if it has a 1 in `enters`.
pub inline fn Tracks.advance(edit self, leaves: Numbers, enters: Numbers) -> Advanced {
  for k in 0..columns {
    @heads[k] = @after(@heads[k], leaves[k])
    @tails[k] = @after(@tails[k], enters[k])

    // A count that went below 0 would wrap, and be caught with one that's too high.
    @counts[k] = @counts[k] +% enters[k] -% leaves[k]
  }

  if masks.bitmask_x64(k => @counts[k] > @sizes[k]) != 0 {
    panic("an item only leaves a lane that has one, and enters one with room")
  }

  // Full lanes that are fed as fast as they drain have the same bits afterward.
  if masks.bitmask_x64(k => (not @is_full(k)) | (leaves[k] != enters[k])) == 0 {
    return Advanced { arrived: masks.bitmask_x64(k => leaves[k] == 1), any_moved: false }
  }

  var entering: Numbers = [0; columns]
  for k in 0..columns {
    entering[k] = if enters[k] == 1 { @sizes[k] -% 1 } else { rows.no_slot }
  }

  rows.advance(edit @bits, leaves, entering)
}

// Removes some slots from the front of a lane.
pub fn Tracks.take_front(edit self, column: Column, size: Size) -> Stretch {
  bits = rows.column_of(@bits, column)
  stretch = @copy_out(column, bits, 0, size)
  for index in 0..@bits.size { @bits[index][column] = window(bits, index * 64 + size) }
  @heads[column] = @after(@heads[column], stretch.count)
  @shorten(column, stretch)
  stretch
}

// Removes some slots from the back of a lane.
pub fn Tracks.take_back(edit self, column: Column, size: Size) -> Stretch {
  kept = Int(@sizes[column]) - size
  stretch = @copy_out(column, rows.column_of(@bits, column), kept, size)
  for index in 0..@bits.size { @bits[index][column] &= slots_before(kept - index * 64) }
  @tails[column] = @after(@tails[column], -stretch.count)
  @shorten(column, stretch)
  stretch
}

pub fn Tracks.add_front(edit self, column: Column, stretch: Stretch) {
  @lengthen(column, stretch)
  bits = rows.column_of(@bits, column)
  for index in 0..@bits.size {
    @bits[index][column] = stretch.bits[index] | window(bits, index * 64 - stretch.size)
  }

  @heads[column] = @after(@heads[column], -stretch.count)
  @copy_in(@heads[column], stretch)
}

pub fn Tracks.add_back(edit self, column: Column, stretch: Stretch) {
  first = Int(@sizes[column])
  @lengthen(column, stretch)
  for index in 0..@bits.size {
    @bits[index][column] |= window(stretch.bits, index * 64 - first)
  }

  @copy_in(@tails[column], stretch)
  @tails[column] = @after(@tails[column], stretch.count)
}

inline fn Tracks.shorten(edit self, column: Column, stretch: Stretch) {
  @sizes[column] -= u16(stretch.size)
  @counts[column] -= u16(stretch.count)
}

inline fn Tracks.lengthen(edit self, column: Column, stretch: Stretch) {
  require @sizes[column] + stretch.size <= @capacity

  @sizes[column] += u16(stretch.size)
  @counts[column] += u16(stretch.count)
}

inline fn Tracks.copy_out(self, column: Column, all: Bits, first: Size, size: Size) -> Stretch {
  require size > 0

  var bits = [u64(0); rows.most_rows], count = 0
  for index in 0..size.ceil_div(64) {
    bits[index] = window(all, first + index * 64) & slots_before(size - index * 64)
    count += bits[index].count_ones()
  }

  var kinds = Packed(count, @kinds.width)
  place = @place_of(column, first)
  run = min(count, Int(@ring_last(place) - place) + 1)
  kinds.copy_in(0, @kinds, place, run)
  kinds.copy_in(run, @kinds, @ring_start(place), count - run)
  Stretch { size, bits, count, kinds }
}

inline fn Tracks.copy_in(edit self, place: u16, stretch: Stretch) {
  if stretch.count == 0 { return }
  run = min(stretch.count, Int(@ring_last(place) - place) + 1)
  @kinds.copy_in(place, stretch.kinds, 0, run)
  @kinds.copy_in(@ring_start(place), stretch.kinds, run, stretch.count - run)
}

// Asks for the first 512 bytes of kinds, which are all of them in a page of short lanes.
pub inline fn Tracks.prefetch_kinds(self) { @kinds.prefetch_start() }
