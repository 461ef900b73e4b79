// The kinds of the items in 64 lanes, each as a queue with its front item first.
import ./packed { Packed, Width }
import ./pieces { Kind }
import ./rows { Column, Numbers, columns }

pub const most_kinds = rows.most_rows * 64

// Each queue is a ring in its own part of `kinds`, whose size is a power of two. The front item's
// kind is at the lane's head, and the next to enter will go at its tail.
pub type Queues {
  kinds: Packed,
  ring: Ring,
  heads: Numbers,
  tails: Numbers,
  pub readonly counts: Numbers = [0; columns],
}

// The shape that all 64 rings have.
type Ring { mask: u16 }

inline fn Ring.start(self, place: u16) -> u16 { place & ~@mask }

inline fn Ring.last(self, place: u16) -> u16 { place | @mask }

// Returns the place that's some way on round a ring, or back if the distance is negative.
inline fn Ring.after(self, place: u16, distance: Int) -> u16 {
  place ^ ((place ^ (place +% u16.wrap(distance))) & @mask)
}

// Each queue has room for at least `capacity` kinds.
pub fn Queues.new(capacity: Size, width: Width) -> Queues {
  require capacity <= most_kinds

  ring_size = 1 << max(capacity - 1, 0).bit_width()
  var starts: Numbers = [0; columns]
  for column in 0..columns { starts[column] = u16(column * ring_size) }
  Queues {
    kinds: Packed(columns * ring_size, width),
    ring: Ring { mask: u16(ring_size - 1) },
    heads: starts,
    tails: starts,
  }
}

pub inline fn Queues.width(self) -> Width { @kinds.width }

// Counts the places in all the rings.
pub fn Queues.size(self) -> Size { @kinds.size() }

// This has to be called before a kind that doesn't fit is added.
pub fn Queues.widen(edit self, width: Width) { @kinds = @kinds.widened(width) }

// The queue has to have an item.
pub inline fn Queues.first(self, column: Column) -> Kind { @kinds.get(@heads[column]) }

// Places are counted from the back, where most items are put, so the last item is at 1.
inline fn Queues.place_of(self, column: Column, from_back: Size) -> u16 {
  @ring.after(@tails[column], -from_back)
}

pub inline fn Queues.get(self, column: Column, from_back: Size) -> Kind {
  @kinds.get(@place_of(column, from_back))
}

pub inline fn Queues.push_back(edit self, column: Column, kind: Kind) {
  @kinds.set(@tails[column], kind)
  @tails[column] = @ring.after(@tails[column], 1)
  @counts[column] += 1
}

// Adds a kind ahead of the last `behind` of them.
pub fn Queues.insert(edit self, column: Column, behind: Size, kind: Kind) {
  place = @place_of(column, behind)
  if place == @heads[column] {
    @heads[column] = @ring.after(place, -1)
    @kinds.set(@heads[column], kind)
  } else {
    _ = @ring.shift_in(edit @kinds, place, @tails[column], kind)
    @tails[column] = @ring.after(@tails[column], 1)
  }

  @counts[column] += 1
}

pub inline fn Queues.remove(edit self, column: Column, from_back: Size) -> Kind {
  (head, place) = (@heads[column], @place_of(column, from_back))
  kind = @ring.shift_in(edit @kinds, head, place, 0)
  @heads[column] = @ring.after(head, 1)
  @counts[column] -= 1
  kind
}

// Does what Packed.shift_in does, on a run that may go round the end of a ring.
fn Ring.shift_in(self, edit kinds: Packed, first: u16, last: u16, kind: Kind) -> Kind {
  if first <= last { return kinds.shift_in(first, last, kind) }
  carried = kinds.shift_in(first, @last(first), kind)
  kinds.shift_in(@start(first), last, carried)
}

// Gives the kind of the item that will enter a queue in the next `advance`. If its ring is full,
// that overwrites the kind of its front item, which has to be leaving.
pub inline fn Queues.announce(edit self, column: Column, kind: Kind) {
  @kinds.set(@tails[column], kind)
}

// A queue drops its front item if it has a 1 in `leaves`, and adds the one that was announced if it
// has a 1 in `enters`.
pub inline fn Queues.advance(edit self, leaves: Numbers, enters: Numbers) {
  for k in 0..columns {
    @heads[k] = @ring.after(@heads[k], leaves[k])
    @tails[k] = @ring.after(@tails[k], enters[k])
    @counts[k] = @counts[k] +% enters[k] -% leaves[k]
  }
}

pub inline fn Queues.take_front(edit self, column: Column, count: Size) -> Packed {
  taken = @ring.copy_out(@kinds, @heads[column], count)
  @heads[column] = @ring.after(@heads[column], count)
  @counts[column] -= u16(count)
  taken
}

pub inline fn Queues.take_back(edit self, column: Column, count: Size) -> Packed {
  @tails[column] = @place_of(column, count)
  @counts[column] -= u16(count)
  @ring.copy_out(@kinds, @tails[column], count)
}

pub inline fn Queues.add_front(edit self, column: Column, added: Packed, count: Size) {
  @heads[column] = @ring.after(@heads[column], -count)
  @ring.copy_in(edit @kinds, @heads[column], added, count)
  @counts[column] += u16(count)
}

pub inline fn Queues.add_back(edit self, column: Column, added: Packed, count: Size) {
  @ring.copy_in(edit @kinds, @tails[column], added, count)
  @tails[column] = @ring.after(@tails[column], count)
  @counts[column] += u16(count)
}

inline fn Ring.copy_out(self, kinds: Packed, place: u16, count: Size) -> Packed {
  var taken = Packed(count, kinds.width)
  run = min(count, Int(@last(place) - place) + 1)
  taken.copy_in(0, kinds, place, run)
  taken.copy_in(run, kinds, @start(place), count - run)
  taken
}

inline fn Ring.copy_in(self, edit kinds: Packed, place: u16, added: Packed, count: Size) {
  if count == 0 { return }
  run = min(count, Int(@last(place) - place) + 1)
  kinds.copy_in(place, added, 0, run)
  kinds.copy_in(@start(place), added, run, count - run)
}

// Asks for the first 512 bytes of kinds, which are all of them in a page of short lanes.
pub inline fn Queues.prefetch(self) { @kinds.prefetch_start() }
