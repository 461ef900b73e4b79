// The kinds of the items in 64 lanes, each as a queue with its front item first.
part proofs/queues

import ./packed { Packed, Width, fits }
import ./pieces { Kind }
import ./rows { Column, Numbers, columns }

pub const most_kinds = rows.most_rows * 64

// Each queue is a ring in its own part of `kinds`, whose size is a power of two. The front item's
// kind is at the lane's head, and the next to enter will go at its tail.
pub type Queues {
  kinds: Packed,
  ring: Ring,
  heads: Numbers,
  tails: Numbers,
  pub readonly counts: Numbers = [0; columns],
}
  claim @kinds.room() >= columns * @ring.size()
  claim every column in 0..columns {
    @ring.is_for(@heads[column], column)
      and @counts[column] <= @ring.size()
      and @tails[column] == @ring.wrap(@heads[column], @counts[column])
  }

// Returns a lane's kinds, front first.
pub spec fn Queues.items(self, column: Int) -> [Kind] {
  require 0 <= column < columns
  claim result.size == @counts[column]

  @ring.run(@kinds, @heads[column], @counts[column])
}

// Returns the kind that the next `advance` would add.
pub spec fn Queues.announced(self, column: Int) -> Kind {
  require 0 <= column < columns

  @kinds.at(@tails[column])
}

pub spec fn Queues.capacity(self) -> Int { @ring.size() }

pub spec fn Queues.is_shaped_like(self, other: Queues) -> Bool {
  @capacity() == other.capacity() and @width() == other.width()
}

pub spec fn Queues.differs_only_in(self, before: Queues, column: Int) -> Bool {
  @is_shaped_like(before) and every other in 0..columns {
    other == column
      or (@counts[other] == before.counts[other]
        and @items(other) == before.items(other)
        and @announced(other) == before.announced(other))
  }
}

// The shape that all 64 rings have.
type Ring { mask: u16 }
  claim @mask < most_kinds and (@mask & (@mask + 1)) == 0

inline fn Ring.start(self, place: u16) -> u16 {
  claim result == @start_of(place)

  place & ~@mask
}

inline fn Ring.last(self, place: u16) -> u16 {
  claim result == @start_of(place) + @mask

  place | @mask
}

// Returns the place that's some way on round a ring, or back if the distance is negative.
inline fn Ring.after(self, place: u16, distance: Int) -> u16 {
  claim if -@size() <= distance <= @size() { result == @wrap(place, distance) }
  claim @start_of(result) == @start_of(place)

  place ^ ((place ^ (place +% u16.wrap(distance))) & @mask)
}

// Each queue has room for at least `capacity` kinds.
pub fn Queues.new(capacity: Size, width: Width) -> Queues {
  require capacity <= most_kinds
  claim result.capacity() >= capacity and result.width() == width
  claim every column in 0..columns { result.counts[column] == 0 }

  ring_size = 1 << max(capacity - 1, 0).bit_width()
  var starts: Numbers = [0; columns]
  for column in 0..columns { starts[column] = u16(column * ring_size) }

  ring = Ring { mask: u16(ring_size - 1) }
  prove every column in 0..columns { ring.is_for(starts[column], column) } by {
    starts_its_ring(ring, column)
  }

  Queues { kinds: Packed(columns * ring_size, width), ring, heads: starts, tails: starts }
}

pub inline fn Queues.width(self) -> Width { @kinds.width }

// Counts the places in all the rings.
pub fn Queues.size(self) -> Size { @kinds.size() }

// This has to be called before a kind that doesn't fit is added.
pub fn Queues.widen(edit self, width: Width) {
  claim @width() == width >= old @width()
    and @capacity() == old @capacity()
    and @counts == old @counts
  claim every column in 0..columns { @items(column) == (old self).items(column) }

  @kinds = @kinds.widened(width)
  prove every column in 0..columns { @items(column) == (old self).items(column) } by {
    is_inside(@ring, @heads[column], column)
  }
}

// The queue has to have an item.
pub inline fn Queues.first(self, column: Column) -> Kind {
  claim if @counts[column] > 0 { result == @items(column)[0] }
  claim fits(result, @width())

  @kinds.get(@heads[column])
}

// Places are counted from the back, where most items are put, so the last item is at 1.
inline fn Queues.place_of(self, column: Column, from_back: Size) -> u16 {
  claim @ring.start_of(result) == @ring.start_of(@heads[column])
  claim if from_back <= @counts[column] {
    result == @ring.wrap(@heads[column], @counts[column] - from_back)
  }

  @ring.after(@tails[column], -from_back)
}

pub inline fn Queues.get(self, column: Column, from_back: Size) -> Kind {
  claim if 1 <= from_back <= @counts[column] {
    result == @items(column)[@counts[column] - from_back]
  }

  @kinds.get(@place_of(column, from_back))
}

internal inline fn Queues.push_back(edit self, column: Column, kind: Kind) {
  proved require @counts[column] < @capacity()
  claim @counts[column] == old @counts[column] + 1
  claim if fits(kind, @width()) { @items(column) == (old self).items(column) + [kind] }
  claim @differs_only_in(old self, column)

  proof same_ring(@ring, @heads[column], @tails[column])
  proof is_inside(@ring, @heads[column], column)
  @kinds.set(@tails[column], kind)
  @tails[column] = @ring.after(@tails[column], 1)
  @counts[column] += 1
  proof others_are_kept(old self, self, column)
}

// Adds a kind ahead of the last `behind` of them.
internal fn Queues.insert(edit self, column: Column, behind: Size, kind: Kind) {
  spec before = (old self).items(column)
  spec index = before.size - behind

  proved require behind <= @counts[column] < @capacity()
  claim @counts[column] == old @counts[column] + 1
  claim if fits(kind, @width()) { @items(column) == before[..index] + [kind] + before[index..] }
  claim @differs_only_in(old self, column)

  proof is_inside(@ring, @heads[column], column)
  proof same_ring(@ring, @heads[column], @tails[column])
  place = @place_of(column, behind)
  if place == @heads[column] {
    @heads[column] = @ring.after(place, -1)
    @kinds.set(@heads[column], kind)
  } else {
    _ = @ring.shift_in(edit @kinds, place, @tails[column], kind)
    @tails[column] = @ring.after(@tails[column], 1)
  }

  @counts[column] += 1
  proof others_are_kept(old self, self, column)
  prove if fits(kind, @width()) {
    every i in 0..before.size + 1 {
      @items(column)[i]
        == if i < index { before[i] } else if i == index { kind } else { before[i - 1] }
    }
  }
}

internal inline fn Queues.remove(edit self, column: Column, from_back: Size) -> Kind {
  spec before = (old self).items(column)
  spec index = before.size - from_back

  proved require 1 <= from_back <= @counts[column]
  claim result == before[index] and @items(column) == before[..index] + before[index + 1..]
  claim @differs_only_in(old self, column)

  proof is_inside(@ring, @heads[column], column)
  (head, place) = (@heads[column], @place_of(column, from_back))
  kind = @ring.shift_in(edit @kinds, head, place, 0)
  @heads[column] = @ring.after(head, 1)
  @counts[column] -= 1
  proof others_are_kept(old self, self, column)

  kind
}

// Does what Packed.shift_in does, on a run that may go round the end of a ring.
fn Ring.shift_in(self, edit kinds: Packed, first: u16, last: u16, kind: Kind) -> Kind {
  spec start = @start_of(first)

  proved require @start_of(last) == start and start + @size() <= kinds.room()
  claim kinds.width == old kinds.width and kinds.room() == old kinds.room()
  claim result == (old kinds).at(last)
  claim if fits(kind, kinds.width) { kinds.at(first) == kind }
  claim every place in 0..kinds.room() {
    spec is_moved = if first <= last {
      first < place <= last
    } else {
      first < place < start + @size() or start <= place <= last
    }

    place == first
      or kinds.at(place) == (old kinds).at(
        if not is_moved { place } else if place == start { start + @mask } else { place - 1 }
      )
  }

  if first <= last { return kinds.shift_in(first, last, kind) }
  carried = kinds.shift_in(first, @last(first), kind)
  kinds.shift_in(@start(first), last, carried)
}

// Gives the kind of the item that will enter a queue in the next `advance`. If its ring is full,
// that overwrites the kind of its front item, which has to be leaving.
pub inline fn Queues.announce(edit self, column: Column, kind: Kind) {
  spec before = (old self).items(column)

  claim @counts == old @counts
  claim if fits(kind, @width()) { @announced(column) == kind }
  claim if before.size < @capacity() {
    @items(column) == before
  } else {
    @items(column)[1..] == before[1..]
  }

  claim @differs_only_in(old self, column)

  proof is_inside(@ring, @heads[column], column)
  @kinds.set(@tails[column], kind)
  proof others_are_kept(old self, self, column)
}

// A queue drops its front item if it has a 1 in `leaves`, and adds the one that was announced if it
// has a 1 in `enters`.
internal inline fn Queues.advance(edit self, leaves: Numbers, enters: Numbers) {
  proved require every k in 0..columns {
    leaves[k] <= min(@counts[k], 1)
      and enters[k] <= 1
      and @counts[k] + enters[k] - leaves[k] <= @capacity()
  }

  claim @is_shaped_like(old self)
  claim every k in 0..columns {
    @counts[k] == (old @counts)[k] + enters[k] - leaves[k]
      and @items(k)
        == (old self).items(k)[leaves[k]..]
          + if enters[k] == 1 { [(old self).announced(k)] } else { [] }
  }

  for k in 0..columns {
    invariant every j in 0..columns {
      @heads[j] == @ring.wrap((old @heads)[j], if j < k { leaves[j] } else { 0 })
        and @ring.start_of(@heads[j]) == @ring.start_of((old @heads)[j])
        and @tails[j] == @ring.wrap((old @tails)[j], if j < k { enters[j] } else { 0 })
        and @counts[j] == (old @counts)[j] + if j < k { enters[j] - leaves[j] } else { 0 }
    }

    @heads[k] = @ring.after(@heads[k], leaves[k])
    @tails[k] = @ring.after(@tails[k], enters[k])
    @counts[k] = @counts[k] +% enters[k] -% leaves[k]
  }

  prove every k in 0..columns { @tails[k] == @ring.wrap(@heads[k], @counts[k]) } by {
    same_ring(@ring, (old @heads)[k], (old @tails)[k])
  }

  prove every k in 0..columns {
    @items(k)
      == (old self).items(k)[leaves[k]..]
        + if enters[k] == 1 { [(old self).announced(k)] } else { [] }
  } by {
    run_moves_on(@ring, @kinds, (old @heads)[k], (old @counts)[k], @heads[k], leaves[k], enters[k])
  }
}

internal inline fn Queues.take_front(edit self, column: Column, count: Size) -> Packed {
  proved require count <= @counts[column]
  claim result.width == @width()
  claim result.first_kinds(count) + @items(column) == (old self).items(column)
  claim @differs_only_in(old self, column)

  taken = @ring.copy_out(@kinds, @heads[column], count)
  @heads[column] = @ring.after(@heads[column], count)
  @counts[column] -= u16(count)
  taken
}

internal inline fn Queues.take_back(edit self, column: Column, count: Size) -> Packed {
  proved require count <= @counts[column]
  claim result.width == @width()
  claim @items(column) + result.first_kinds(count) == (old self).items(column)
  claim @differs_only_in(old self, column)

  @tails[column] = @place_of(column, count)
  @counts[column] -= u16(count)
  @ring.copy_out(@kinds, @tails[column], count)
}

internal inline fn Queues.add_front(edit self, column: Column, added: Packed, count: Size) {
  proved require @counts[column] + count <= @capacity()
  claim @items(column) == added.first_kinds(count) + (old self).items(column)
  claim @differs_only_in(old self, column)

  proof is_inside(@ring, @heads[column], column)
  @heads[column] = @ring.after(@heads[column], -count)
  @ring.copy_in(edit @kinds, @heads[column], added, count)
  @counts[column] += u16(count)
  proof others_are_kept(old self, self, column)
}

internal inline fn Queues.add_back(edit self, column: Column, added: Packed, count: Size) {
  proved require @counts[column] + count <= @capacity()
  claim @items(column) == (old self).items(column) + added.first_kinds(count)
  claim @differs_only_in(old self, column)

  proof is_inside(@ring, @heads[column], column)
  proof same_ring(@ring, @heads[column], @tails[column])
  @ring.copy_in(edit @kinds, @tails[column], added, count)
  @tails[column] = @ring.after(@tails[column], count)
  @counts[column] += u16(count)
  proof others_are_kept(old self, self, column)
}

inline fn Ring.copy_out(self, kinds: Packed, place: u16, count: Size) -> Packed {
  proved require count <= @size()
  claim result.width == kinds.width and result.first_kinds(count) == @run(kinds, place, count)

  var taken = Packed(count, kinds.width)
  run = min(count, Int(@last(place) - place) + 1)
  taken.copy_in(0, kinds, place, run)
  taken.copy_in(run, kinds, @start(place), count - run)
  taken
}

inline fn Ring.copy_in(self, edit kinds: Packed, place: u16, added: Packed, count: Size) {
  spec start = @start_of(place)

  proved require count <= @size() and start + @size() <= kinds.room()
  claim kinds.width == old kinds.width and kinds.room() == old kinds.room()
  claim @run(kinds, place, count) == added.first_kinds(count)
  claim every other in 0..kinds.room() {
    (start <= other < start + @size()
        and (place <= other < place + count or other + @size() < place + count))
      or kinds.at(other) == (old kinds).at(other)
  }

  if count == 0 { return }
  run = min(count, Int(@last(place) - place) + 1)
  kinds.copy_in(place, added, 0, run)
  kinds.copy_in(@start(place), added, run, count - run)
}

// Asks for the first 512 bytes of kinds, which are all of them in a page of short lanes.
pub inline fn Queues.prefetch(self) { @kinds.prefetch_start() }
