// The first pass of a tick. A lane's front item is leaving exactly if its offer has been taken, and
// a lane takes one offer at most. So each item that leaves has one place to go.
part of traffic

// How one lane stands partway through the pass, given the lanes as they were at its start.
spec fn is_decided_so_far(start: Network, lanes: [Lane], awake: [Bool], id: Int) -> Bool {
  require 0 <= id < start.lanes.size, lanes.size == start.lanes.size
  require awake.size * columns == lanes.size, start.awake.size == awake.size

  (was, lane) = (start.lanes[id], lanes[id])
  flags = lane.flags
  is_kept = lane == Lane { ..was, flags, slots: lane.slots, announced: lane.announced }
    and flags.is_full == was.flags.is_full
  if was.role is not :lane {
    return is_kept
      and lane.slots == was.slots
      and every side in 0..4 { was.flags.waiting[side] or not flags.waiting[side] }
  }

  is_kept
    and flags.leaves == (is_open(was.wanted()) and not is_waiting_at(lanes, was.wanted()))
    and flags.leaves == (is_open(was.fallback()) and not is_waiting_at(lanes, was.fallback()))
    and not (flags.leaves and was.waits_at_both())
    and (awake[id / columns]
      or not (start.awake[id / columns] or flags.enters or flags.leaves or flags.is_searched))
    and if flags.enters {
      was.flags.is_waited_for()
        and flags.served == was.flags.turn()
        and flags.waiting == was.flags.admitted().waiting
        and was.source() < lanes.size
        and lane.announced == start.lanes[was.source()].front_kind
        and slots.is_same_but_for_full_front(lane.slots, was.slots)
        and (not flags.is_full or flags.leaves or flags.is_searched)
    } else {
      flags.waiting == was.flags.waiting
        and flags.served == was.flags.served
        and lane.slots == was.slots
    }
}

spec fn are_decided_so_far(start: Network, lanes: [Lane], awake: [Bool]) -> Bool {
  opaque

  start.is_sound_but_for(no_id)
    and lanes.size == start.lanes.size
    and awake.size == start.awake.size
    and every id in 0..lanes.size { is_decided_so_far(start, lanes, awake, id) }
}

// A full lane that has had room made in it, and has yet to let an item in.
spec fn Lane.is_following(self) -> Bool {
  @role is :lane and @flags.is_backed_up() and @flags.leaves
}

// Each lane that's following is listed once, unless it's the next to be served.
spec fn are_listed(lanes: [Lane], pending: [LaneId], next: Int) -> Bool {
  opaque

  (every id in pending { id < lanes.size and id != next and lanes[id].is_following() })
    and (every j in 0..pending.size {
      every i in 0..j { pending[i] != pending[j] }
    })
    and every id in 0..lanes.size {
      id == next or not lanes[id].is_following() or pending.has(id)
    }
}

spec fn is_deciding(
  start: Network,
  lanes: [Lane],
  awake: [Bool],
  pending: [LaneId],
  next: Int,
) -> Bool {
  lanes.size == start.lanes.size
    and awake.size * columns == lanes.size
    and are_decided_so_far(start, lanes, awake)
    and are_listed(lanes, pending, next)
}

// Counts the items of a kind that are leaving a lane, less those that are entering one.
spec fn in_flight(lanes: [Lane], kind: Kind) -> Int {
  opaque

  lanes.sum(lane => lane.outflow(kind))
}

spec fn Lane.outflow(self, kind: Kind) -> Int {
  if @role is :lane {
    Int(@flags.leaves and @front_kind == kind) - Int(@flags.enters and @announced == kind)
  } else {
    0
  }
}

spec fn has_same_flow(lanes: [Lane], before: [Lane]) -> Bool {
  every kind: Kind { in_flight(lanes, kind) == in_flight(before, kind) }
}

// Takes the offer whose turn it is at a lane or a sink.
spec fn released(lanes: [Lane], id: Int) -> [Lane] {
  require 0 <= id < lanes.size, lanes[id].source() < lanes.size

  feeder = lanes[id].source()
  admitted = with_flags(lanes, id, lanes[id].flags.admitted())
  with_flags(admitted, feeder, Flags { ..admitted[feeder].flags, leaves: true })
}

// Returns the lane that a release makes a follower, if it does.
spec fn follower_of(lanes: [Lane], id: Int) -> [LaneId] {
  require 0 <= id < lanes.size, lanes[id].source() < lanes.size

  feeder = lanes[id].source()
  if released(lanes, id)[feeder].flags.is_backed_up() { [feeder] } else { [] }
}

// Apart from the lane that was served, only `leaves` has changed in any gate.
spec fn has_served(lanes: [Lane], before: [Lane], id: Int) -> Bool {
  lanes.size == before.size and every other in 0..lanes.size {
    spec was = if other == id { before[other].flags.admitted() } else { before[other].flags }
    lanes[other].role == before[other].role
      and lanes[other].flags == Flags { ..was, leaves: lanes[other].flags.leaves }
  }
}

// No item is waiting at a sink whose id is less than `end`.
spec fn are_drained(lanes: [Lane], end: Int) -> Bool {
  every id in columns..min(end, lanes.size) {
    lanes[id].role is not :sink or not lanes[id].flags.is_waited_for()
  }
}

// A lane that has a gap, and has yet to let in an item that's waiting.
spec fn Lane.is_ready(self) -> Bool { @role is :lane and @flags.can_admit() and not @flags.enters }

// Each sink and each lane with a gap has been served.
spec fn are_served(lanes: [Lane]) -> Bool {
  are_drained(lanes, lanes.size) and every id in columns..lanes.size { not lanes[id].is_ready() }
}

// No lane with a gap has been served, from `first` on.
spec fn are_unserved(lanes: [Lane], first: Int) -> Bool {
  every id in max(first, 0)..lanes.size {
    lanes[id].role is not :lane or lanes[id].flags.is_full or not lanes[id].flags.enters
  }
}

// An item that's waiting at a gate is the front item of the feeder on that side.
proof fn offer_is_real(start: Network, id: Int, side: Int) {
  spec feeder = start.lanes[id].feeders[side]

  require start.is_sound_but_for(no_id),
    columns <= id < start.lanes.size,
    0 <= side < 4,
    start.lanes[id].flags.waiting[side]

  claim columns <= feeder < start.lanes.size
    and start.lanes[feeder].role is :lane
    and start.lanes[id].role is not :carousel
  claim start.lanes[feeder].waits_at(id * 4 + side)
  claim front_of(start.lanes[feeder].slots) == start.lanes[feeder].front_kind
  claim packed.fits(start.lanes[feeder].front_kind, start.lanes[id].width)
}

proof fn lane_is_decided(start: Network, lanes: [Lane], awake: [Bool], id: Int) {
  spec lane = lanes[id]

  require are_decided_so_far(start, lanes, awake), columns <= id < lanes.size

  claim start.is_sound_but_for(no_id)
    and lanes.size == start.lanes.size
    and awake.size == start.awake.size
  claim is_decided_so_far(start, lanes, awake, id)
  claim start.awake[id / columns] or start.lanes[id].is_at_rest()
  claim if lane.flags.is_waited_for() {
    lane.role is not :carousel
      and columns <= lane.source() < lanes.size
      and start.lanes[id].flags.waiting[lane.flags.turn()]
  }

  if lane.flags.is_waited_for() { offer_is_real(start, id, lane.flags.turn()) }
}

// A lane or a sink takes an offer, and a lane is then told the kind.
proof fn offer_is_taken(
  start: Network,
  before: [Lane],
  awake: [Bool],
  id: Int,
  held: [Kind?],
  announced: Kind,
) {
  spec feeder = before[id].source()
  spec lanes = with_items(released(before, id), id, held, announced)

  require are_decided_so_far(start, before, awake),
    columns <= id < before.size,
    awake.size * columns == before.size
  require before[id].flags.is_waited_for(), feeder < before.size, not before[feeder].waits_at_both()
  require if before[id].role is :lane {
    awake[id / columns]
      and before[id].can_be_served()
      and (announced == before[feeder].front_kind
        or not packed.fits(before[feeder].front_kind, before[id].width))
      and slots.is_same_but_for_full_front(held, before[id].slots)
  } else {
    held == before[id].slots
  }

  claim are_decided_so_far(start, lanes, awake.with_item_at(feeder / columns, true))
  claim before[feeder].role is :lane and not before[feeder].flags.leaves
  claim before[feeder].exits.for_kind(before[feeder].front_kind) / 4 == id
  claim before[id].role is not :lane or announced == before[feeder].front_kind

  spec side = before[id].flags.turn()
  spec woken = awake.with_item_at(feeder / columns, true)
  lane_is_decided(start, before, awake, id)
  offer_is_real(start, id, side)
  lane_is_decided(start, before, awake, feeder)
  if before[id].role is :lane { same_turn(before[id].flags, start.lanes[id].flags) }
  prove every inlet: Inlet {
    is_waiting_at(lanes, inlet) == (is_waiting_at(before, inlet) and inlet != id * 4 + side)
  }

  prove every other in 0..lanes.size { is_decided_so_far(start, lanes, woken, other) } by {
    prove is_decided_so_far(start, before, awake, other)

    lane_is_sound(start, other, no_id)
  }
}

spec fn Lane.can_be_served(self) -> Bool {
  @role is :lane
    and @flags.is_waited_for()
    and not @flags.enters
    and (not @flags.is_full or @flags.leaves or @flags.is_searched)
}

proof fn same_turn(a: Flags, b: Flags) {
  require a.waiting == b.waiting, a.served == b.served
  claim a.turn() == b.turn()
}

proof fn follower_is_listed(before: [Lane], lanes: [Lane], pending: [LaneId], next: Int, id: Int) {
  spec feeder = before[id].source()

  require 0 <= id < before.size,
    feeder < before.size,
    before[feeder].role is :lane,
    not before[feeder].flags.leaves
  require are_listed(before, pending, next),
    next == id or (next == no_id and not before[id].is_following())
  require before[id].role is not :lane or not before[id].flags.enters, lanes.size == before.size
  require every other in 0..lanes.size {
    lanes[other].role == before[other].role
      and lanes[other].flags == released(before, id)[other].flags
  }

  claim are_listed(lanes, pending + follower_of(before, id), no_id)
}

proof fn flow_changes(before: [Lane], id: Int, held: [Kind?], announced: Kind, kind: Kind) {
  spec feeder = before[id].source()
  spec lanes = with_items(released(before, id), id, held, announced)

  require 0 <= id < before.size,
    feeder < before.size,
    before[feeder].role is :lane,
    not before[feeder].flags.leaves
  require before[id].role is not :lane
    or (not before[id].flags.enters and announced == before[feeder].front_kind)

  claim in_flight(lanes, kind)
    == in_flight(before, kind)
      + Int(before[id].role is not :lane and before[feeder].front_kind == kind)

  spec admitted = with_flags(before, id, before[id].flags.admitted())
  flow_of_one(before, id, admitted[id], kind)
  flow_of_one(admitted, feeder, released(before, id)[feeder], kind)
  flow_of_one(released(before, id), id, lanes[id], kind)
}

proof fn flow_of_one(lanes: [Lane], id: Int, lane: Lane, kind: Kind) {
  require 0 <= id < lanes.size
  claim in_flight(lanes.with_item_at(id, lane), kind)
    == in_flight(lanes, kind) - lanes[id].outflow(kind) + lane.outflow(kind)
}

// The first of the pending followers is the next to be served.
proof fn follower_is_next(start: Network, lanes: [Lane], awake: [Bool], pending: [LaneId]) {
  require is_deciding(start, lanes, awake, pending, no_id), pending.size > 0
  claim is_next(start, lanes, awake, pending)
}

spec fn is_next(start: Network, lanes: [Lane], awake: [Bool], pending: [LaneId]) -> Bool {
  pending.size > 0
    and is_deciding(start, lanes, awake, pending[1..], pending[0])
    and columns <= pending[0] < lanes.size
    and awake[pending[0] / columns]
    and lanes[pending[0]].can_be_served()
}

// A lane that isn't following needn't be listed.
proof fn other_is_next(lanes: [Lane], pending: [LaneId], id: Int) {
  require are_listed(lanes, pending, no_id), 0 <= id < lanes.size, not lanes[id].is_following()
  claim are_listed(lanes, pending, id)
}

proof fn search_is_noted(start: Network, before: [Lane], awake: [Bool], id: Int) {
  spec lanes = with_flags(before, id, Flags { ..before[id].flags, is_searched: true })
  spec woken = awake.with_item_at(id / columns, true)

  require is_deciding(start, before, awake, [], no_id), columns <= id < before.size

  claim is_deciding(start, lanes, woken, [], no_id) and has_same_flow(lanes, before)

  prove every other in 0..lanes.size { is_decided_so_far(start, lanes, woken, other) } by {
    prove is_decided_so_far(start, before, awake, other)
  }
}

// Whether a sink's page is awake makes no difference to the lanes.
proof fn sinks_may_sleep(start: Network, lanes: [Lane], awake: [Bool], index: Int) {
  spec after = awake.with_item_at(index, false)

  require are_decided_so_far(start, lanes, awake),
    0 <= index < awake.size,
    awake.size * columns == lanes.size
  require every id in index * columns..index * columns + columns { lanes[id].role is :sink }

  claim are_decided_so_far(start, lanes, after)
}

spec fn Lane.can_start_loop(self) -> Bool { @can_be_served() and not @flags.leaves }

// Counts the lanes whose front item is leaving to be a given delivery.
spec fn delivered_by(lanes: [Lane], ends: [Ends], tick: Int, delivery: Delivery) -> Int {
  opaque

  lanes.sum(lane => lane.delivers(ends, tick, delivery))
}

spec fn Lane.delivers(self, ends: [Ends], tick: Int, delivery: Delivery) -> Int {
  sink = @exits.for_kind(@front_kind) / 4
  Int(
    @role is :lane
      and @flags.leaves
      and sink < ends.size
      and is_delivery(delivery, tick, ends[sink].back, @front_kind)
  )
}

spec fn is_delivery(delivery: Delivery, tick: Int, sink: Tile, kind: Kind) -> Bool {
  delivery.tick == tick and delivery.sink == sink and delivery.kind == kind
}

// The deliveries that have been added are the items that are leaving.
spec fn are_delivered(
  lanes: [Lane],
  ends: [Ends],
  tick: Int,
  before: [Delivery],
  deliveries: [Delivery],
) -> Bool {
  opaque

  (every kind: Kind {
    count_delivered(deliveries, kind) == count_delivered(before, kind) + in_flight(lanes, kind)
  })
    and every each: Delivery {
      deliveries.count_of(each) == before.count_of(each) + delivered_by(lanes, ends, tick, each)
    }
}

// No lane has been served yet.
spec fn is_delivering(start: Network, lanes: [Lane], awake: [Bool], pending: [LaneId]) -> Bool {
  is_deciding(start, lanes, awake, pending, no_id)
    and every lane in lanes { lane.role is not :lane or not lane.flags.enters }
}

proof fn nothing_is_delivered(start: Network, ends: [Ends], tick: Int, deliveries: [Delivery]) {
  require start.is_sound_but_for(no_id)
  claim is_delivering(start, start.lanes, start.awake, [])
    and are_delivered(start.lanes, ends, tick, deliveries, deliveries)
}

proof fn item_is_delivered(
  before: [Lane],
  id: Int,
  ends: [Ends],
  tick: Int,
  first: [Delivery],
  deliveries: [Delivery],
  added: Delivery,
) {
  spec feeder = before[id].source()
  spec lanes = released(before, id)

  require 0 <= id < before.size, id < ends.size, before[id].role is :sink
  require feeder < before.size, before[feeder].role is :lane, not before[feeder].flags.leaves
  require before[feeder].exits.for_kind(before[feeder].front_kind) / 4 == id
  require are_delivered(before, ends, tick, first, deliveries),
    is_delivery(added, tick, ends[id].back, before[feeder].front_kind)

  claim are_delivered(lanes, ends, tick, first, deliveries + [added])

  prove with_items(lanes, id, lanes[id].slots, lanes[id].announced) == lanes
  prove every kind: Kind {
    in_flight(lanes, kind) == in_flight(before, kind) + Int(added.kind == kind)
  } by {
    flow_changes(before, id, lanes[id].slots, lanes[id].announced, kind)
  }

  prove every each: Delivery {
    delivered_by(lanes, ends, tick, each)
      == delivered_by(before, ends, tick, each) + Int(added == each)
  } by {
    unfold delivered_by(lanes, ends, tick, each)
    unfold delivered_by(before, ends, tick, each)
  }

  unfold are_delivered(before, ends, tick, first, deliveries)
  unfold are_delivered(lanes, ends, tick, first, deliveries + [added])
}

proof fn order_is_free(
  lanes: [Lane],
  ends: [Ends],
  tick: Int,
  first: [Delivery],
  unsorted: [Delivery],
  sorted: [Delivery],
) {
  require are_delivered(lanes, ends, tick, first, unsorted), is_permutation(sorted, unsorted)
  claim are_delivered(lanes, ends, tick, first, sorted)
}

spec fn has_same_offers_but_at(lanes: [Lane], before: [Lane], id: Int) -> Bool {
  lanes.size == before.size and every other in 0..lanes.size {
    lanes[other].role == before[other].role
      and (other == id or lanes[other].flags.waiting == before[other].flags.waiting)
  }
}
