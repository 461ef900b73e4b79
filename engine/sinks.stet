// Deliveries are reported in order of row and column. Sorting them takes longer than making them,
// so the sinks are kept in that order instead. New sinks upset it, and it's restored once enough
// deliveries have needed sorting to pay for that.
part of traffic

const deliveries_worth_a_sort = 4

type Outbox {
  deliveries: List<Delivery> = [],
  is_sorted: Bool = true,

  // The next tick is likely to deliver about as many as the last.
  last_count: Size = 0,

  // The sinks that are in use, and the position of each among them, by id. A Set would make laying
  // and removing one a quarter slower.
  sinks: List<LaneId> = [],
  positions: List<u32> = [],

  // How many deliveries there have been since the sinks fell out of order, if they have.
  unsorted_count: Int? = none,
}

fn Outbox.note_new_sink(edit self, id: LaneId) {
  @positions.grow_to(Int(id) + 1, 0)
  @positions[id] = u32(@sinks.size)
  @sinks.push(id)
  @unsorted_count = @unsorted_count else 0
}

fn Outbox.note_removed_sink(edit self, id: LaneId) {
  position = @positions[id]
  _ = @sinks.swap_remove(position)
  if @sinks.get(position) is some(moved) { @positions[moved] = position }
}

// Returns what has reached a sink since the last call, in order of tick, row, column and kind.
pub fn Traffic.take_deliveries(edit self) -> List<Delivery> {
  claim is_permutation(result, old @outbox.deliveries) and @outbox.deliveries == []
  claim @network() == (old self).network()
  claim every kind: Kind {
    @count_of(kind) == (old self).count_of(kind) - count_delivered(result, kind)
  }

  var deliveries = @outbox.deliveries.take()
  if not replace(edit @outbox.is_sorted, true) {
    deliveries.sort_by(each => (each.tick, each.sink.y, each.sink.x, each.kind))
  }

  deliveries
}

// Delivers every item that's waiting at a sink, and returns the number of followers.
fn Traffic.deliver(edit self) -> Size {
  proved require @is_sound()
  claim result <= @followers.size
    and is_delivering((old self).network(), lanes_in(@pages), @awake, @followers[..result])
  claim are_drained(lanes_in(@pages), lanes_in(@pages).size)
    and are_delivered(lanes_in(@pages), @ends, @ticks, old @outbox.deliveries, @outbox.deliveries)

  start: Start = proof_only(@network())
  edit outbox = @outbox
  first = outbox.deliveries.size
  outbox.deliveries.reserve(outbox.last_count + outbox.last_count / 8)
  count = deliver_all(
    edit @pages,
    edit @awake,
    edit @followers,
    @ends,
    edit outbox.deliveries,
    @ticks,
    start,
  )
  outbox.last_count = outbox.deliveries.size - first
  if edit outbox.unsorted_count is some(unsorted) {
    unsorted += outbox.last_count
    outbox.is_sorted = false
  }

  count
}

simd fn deliver_all(
  edit pages: [Page],
  edit awake: [Bool],
  edit followers: [LaneId],
  ends: [Ends],
  edit deliveries: List<Delivery>,
  tick: Int,
  start: Start,
) -> Size {
  require awake.size == pages.size
  proved require start.is_sound_but_for(no_id)
    and start.lanes == lanes_in(pages)
    and start.awake == awake
  claim result <= followers.size
    and is_delivering(start, lanes_in(pages), awake, followers[..result])
  claim are_drained(lanes_in(pages), lanes_in(pages).size)
  claim are_delivered(lanes_in(pages), ends, tick, old deliveries, deliveries)

  proof nothing_is_delivered(start, ends, tick, deliveries)
  var count: Size = 0, next: Size = 1
  while next < pages.size {
    invariant 1 <= next <= pages.size and are_drained(lanes_in(pages), next * columns)
    invariant every later in next..awake.size { awake[later] or not start.awake[later] }

    index = next_awake(awake, next)
    prove every id in next * columns..index * columns {
      lanes_in(pages)[id].role is not :sink or not lanes_in(pages)[id].flags.is_waited_for()
    } by {
      lane_is_decided(start, lanes_in(pages), awake, id)
    }

    if index == pages.size { break }
    next = index + 1
    if pages[index].role is not :sink { continue }
    proof sinks_may_sleep(start, lanes_in(pages), awake, index)
    awake[index] = false
    var left = masks.bitmask_x64(k => gate.is_waited_for(pages[index].gates[k]))
    while left != 0 {
      spec now = lanes_in(pages)

      invariant count <= followers.size and is_delivering(start, now, awake, followers[..count])
      invariant are_drained(now, index * columns)
        and are_delivered(now, ends, tick, old deliveries, deliveries)
      invariant every id in index * columns..index * columns + columns {
        now[id].role is :sink and now[id].flags.is_waited_for() == bit(left, id % columns)
      }

      decreases left

      id = lane_at(index, first_column(left))
      drain(
        edit pages,
        edit awake,
        edit followers,
        edit count,
        id,
        ends,
        edit deliveries,
        tick,
        start,
        proof_only(old deliveries),
      )

      left = without_first(left)
    }
  }

  count
}

// Delivers every item that's waiting at one sink, in order of kind.
inline fn drain(
  edit pages: [Page],
  edit awake: [Bool],
  edit followers: [LaneId],
  edit count: Size,
  id: LaneId,
  ends: [Ends],
  edit deliveries: List<Delivery>,
  tick: Int,
  start: Start,
  earlier: ProofOnly<List<Delivery>>,
) {
  spec before = lanes_in(old pages)

  proved require count <= followers.size and is_delivering(start, before, awake, followers[..count])
  proved require are_delivered(before, ends, tick, earlier, deliveries)
  proved require columns <= id < before.size
    and before[id].role is :sink
    and before[id].flags.is_waited_for()
  claim count <= followers.size and is_delivering(start, lanes_in(pages), awake, followers[..count])
  claim are_delivered(lanes_in(pages), ends, tick, earlier, deliveries)
  claim not lanes_in(pages)[id].flags.is_waited_for()
    and has_same_offers_but_at(lanes_in(pages), before, id)
  claim every index in 0..awake.size { awake[index] or not (old awake)[index] }

  sink = ends[id].back
  first = deliveries.size
  loop {
    spec lanes = lanes_in(pages)

    invariant count <= followers.size and is_delivering(start, lanes, awake, followers[..count])
    invariant has_same_offers_but_at(lanes, before, id) and lanes[id].flags.is_waited_for()

    spec was = lanes_in(pages)
    spec was_awake = awake
    spec pending = followers[..count]
    kind = release(edit pages, edit awake, edit followers, edit count, page_of(id), column_of(id))
    proof offer_is_taken(start, was, was_awake, id, was[id].slots, was[id].announced)
    prove with_items(released(was, id), id, was[id].slots, was[id].announced) == lanes_in(pages)
    proof follower_is_listed(was, lanes_in(pages), pending, no_id, id)
    proof item_is_delivered(was, id, ends, tick, earlier, deliveries, Delivery { tick, sink, kind })
    deliveries.push(Delivery { tick, sink, kind })
    if not gate.is_waited_for(pages[page_of(id)].gates[column_of(id)]) { break }
  }

  spec unsorted = deliveries
  if deliveries.size > first + 1 { deliveries[first..].sort_by(each => each.kind) }
  proof order_is_free(lanes_in(pages), ends, tick, earlier, unsorted, deliveries)
}

pub inline fn Traffic.should_sort_sinks(self) -> Bool {
  @outbox.unsorted_count is some(count) and count > @outbox.sinks.size * deliveries_worth_a_sort
}

// Shares the sinks' ids out again, in order of row and column, and returns them.
internal fn Traffic.sort_sinks(edit self) -> List<LaneId> {
  proved require @is_sound()
  claim @has_items_of(old self)

  ids = @outbox.sinks.sorted()
  sinks = ids
    .sorted_by(id => (@ends[id].back.y, @ends[id].back.x))
    .map(id => Sink { ends: @ends[id], feeders: @feeders_of(id) })

  for id in ids { @move_feeders(id, parked) }

  for index, id in ids { @place_sink(id, sinks[index]) }

  @outbox.unsorted_count = none
  ids
}

data Sink { ends: Ends, feeders: [LaneId; 4] }

// While the sinks change places, their feeders lead to this lane of the first page. That's as good
// as closed, but each exit still says which side it's for.
const parked: LaneId = 1

fn Traffic.place_sink(edit self, id: LaneId, sink: Sink) {
  proved require @is_sound()
  claim @has_items_of(old self)

  @ends[id] = sink.ends
  for side in Direction.all {
    @redirect(sink.feeders[Int(side)], inlet(parked, side), inlet(id, side))
  }
}
