// A ring's masks are restated as sums, so that the proofs of the queues' edits need no bits.
part of queues

spec fn Ring.size(self) -> Int { @mask + 1 }

// Returns the first place of the ring that a place is in.
spec fn Ring.start_of(self, place: u16) -> Int {
  opaque

  claim 0 <= result <= place <= result + @mask < 1 << 16

  place & ~@mask
}

spec fn Ring.is_for(self, place: u16, column: Int) -> Bool {
  @start_of(place) == @start_for(column)
}

spec fn Ring.start_for(self, column: Int) -> Int {
  opaque

  column * @size()
}

// Returns the place that's up to one lap on round a ring, or back.
spec fn Ring.wrap(self, place: u16, distance: Int) -> Int {
  if place + distance >= @start_of(place) + @size() {
    place + distance - @size()
  } else if place + distance < @start_of(place) {
    place + distance + @size()
  } else {
    place + distance
  }
}

// Returns some kinds from a place on, going round its ring.
spec fn Ring.run(self, kinds: Packed, place: u16, count: Int) -> [Kind] {
  opaque

  require count >= 0
  claim result.size == count
  claim every index in 0..count { result[index] == kinds.at(@wrap(place, index)) }

  range_list(0, count).map(index => kinds.at(@wrap(place, index)))
}

proof fn same_ring(ring: Ring, place: u16, other: u16) {
  require ring.start_of(place) <= other <= ring.start_of(place) + ring.mask
  claim ring.start_of(other) == ring.start_of(place)
}

proof fn starts_its_ring(ring: Ring, column: Int) {
  require 0 <= column < columns
  claim 0 <= column * ring.size() < 1 << 16
  claim ring.is_for(u16(column * ring.size()), column)
}

proof fn is_inside(ring: Ring, place: u16, column: Int) {
  require 0 <= column < columns, ring.is_for(place, column)
  claim ring.start_of(place) + ring.size() <= columns * ring.size()
}

proof fn rings_are_apart(ring: Ring, a: Int, b: Int) {
  claim a == b or (ring.start_for(a) - ring.start_for(b)).abs() >= ring.size()
}

proof fn run_moves_on(
  ring: Ring,
  kinds: Packed,
  head: u16,
  count: Int,
  next: u16,
  leaves: Int,
  enters: Int,
) {
  require 0 <= leaves <= min(count, 1),
    0 <= enters <= 1,
    count <= ring.size(),
    count + enters - leaves <= ring.size()
  require next == ring.wrap(head, leaves)
  claim ring.run(kinds, next, count + enters - leaves)
    == ring.run(kinds, head, count)[leaves..]
      + if enters == 1 { [kinds.at(ring.wrap(head, count))] } else { [] }

  same_ring(ring, head, next)
}

// An edit that stays inside one ring leaves the other queues alone.
proof fn others_are_kept(before: Queues, after: Queues, column: Int) {
  spec start = before.ring.start_for(column)

  require after.ring == before.ring, after.kinds.width == before.kinds.width
  require every other in 0..columns {
    other == column
      or (after.heads[other] == before.heads[other] and after.counts[other] == before.counts[other])
  }

  require every place in 0..before.kinds.room() {
    start <= place < start + before.ring.size() or after.kinds.at(place) == before.kinds.at(place)
  }

  claim after.differs_only_in(before, column)

  prove every other in 0..columns {
    other == column
      or (after.items(other) == before.items(other)
        and after.announced(other) == before.announced(other))
  } by {
    rings_are_apart(before.ring, other, column)
  }
}
