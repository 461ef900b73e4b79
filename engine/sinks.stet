// Deliveries are reported in order of row and column. Sorting them takes longer than making them,
// so the sinks are kept in that order instead. New sinks upset it, and it's restored once enough
// deliveries have needed sorting to pay for that.
part of traffic

const deliveries_worth_a_sort = 4

type Outbox {
  deliveries: List<Delivery> = [],
  is_sorted: Bool = true,

  // The next tick is likely to deliver about as many as the last.
  last_count: Size = 0,

  sink_count: Size = 0,

  // How many deliveries there have been since the sinks fell out of order, if they have.
  unsorted_count: Int? = none,
}

fn Outbox.note_new_sink(edit self) {
  @sink_count += 1
  @unsorted_count = @unsorted_count else 0
}

// Returns what has reached a sink since the last call, in order of tick, row, column and kind.
pub fn Traffic.take_deliveries(edit self) -> List<Delivery> {
  var deliveries = @outbox.deliveries.take()
  if not replace(edit @outbox.is_sorted, true) {
    deliveries.sort_by(each => (each.tick, each.sink.y, each.sink.x, each.kind))
  }

  deliveries
}

// Delivers every item that's waiting at a sink, and returns the number of followers.
fn Traffic.deliver(edit self) -> Size {
  edit outbox = @outbox
  first = outbox.deliveries.size
  outbox.deliveries.reserve(outbox.last_count + outbox.last_count / 8)
  count =
    deliver_all(edit @pages, edit @awake, edit @followers, @ends, edit outbox.deliveries, @ticks)
  outbox.last_count = outbox.deliveries.size - first
  if edit outbox.unsorted_count is some(unsorted) {
    unsorted += outbox.last_count
    outbox.is_sorted = false
  }

  count
}

simd fn deliver_all(
  edit pages: [Page],
  edit awake: [Bool],
  edit followers: [LaneId],
  ends: [Ends],
  edit deliveries: List<Delivery>,
  tick: Int,
) -> Size {
  require awake.size == pages.size

  var count: Size = 0
  for index in 1..pages.size {
    if not awake[index] or pages[index].role is not :sink { continue }
    awake[index] = false
    var left = masks.bitmask_x64(k => gate.is_waited_for(pages[index].gates[k]))
    while left != 0 {
      column = take_column(edit left)
      sink = ends[lane_at(index, column)].back
      first = deliveries.size
      loop {
        kind = release(edit pages, edit awake, edit followers, edit count, index, column)
        deliveries.push(Delivery { tick, sink, kind })
        if not gate.is_waited_for(pages[index].gates[column]) { break }
      }

      if deliveries.size > first + 1 { deliveries[first..].sort_by(each => each.kind) }
    }
  }

  count
}

pub inline fn Traffic.should_sort_sinks(self) -> Bool {
  @outbox.unsorted_count is some(count) and count > @outbox.sink_count * deliveries_worth_a_sort
}

// Shares the sinks' ids out again, in order of row and column, and returns them.
pub fn Traffic.sort_sinks(edit self) -> List<LaneId> {
  proved require @is_sound()
  claim @has_items_of(old self)

  ids = @sink_ids()
  sinks = ids
    .sorted_by(id => (@ends[id].back.y, @ends[id].back.x))
    .map(id => Sink { ends: @ends[id], feeders: @feeders_of(id) })

  for id in ids {
    invariant @has_items_of(old self)

    @move_feeders(id, parked)
  }

  for index, id in ids {
    invariant @has_items_of(old self)

    @place_sink(id, sinks[index])
  }

  @outbox.unsorted_count = none
  ids
}

fn Traffic.sink_ids(self) -> List<LaneId> {
  var ids = List<LaneId>()
  for index in 1..@pages.size {
    if @pages[index].role is not :sink { continue }
    for column in 0..@lanes_per_page { ids.push(lane_at(index, column)) }
  }

  vacant = Set.of(@vacancies(:sink, 0))
  ids.retain(id => not vacant.has(id))
  ids
}

data Sink { ends: Ends, feeders: [LaneId; 4] }

// While the sinks change places, their feeders lead to this lane of the first page. That's as good
// as closed, but each exit still says which side it's for.
const parked: LaneId = 1

fn Traffic.place_sink(edit self, id: LaneId, sink: Sink) {
  proved require @is_sound()
  claim @has_items_of(old self)

  @ends[id] = sink.ends
  for side in Direction.all {
    invariant @has_items_of(old self)

    @redirect(sink.feeders[Int(side)], inlet(parked, side), inlet(id, side))
  }
}
