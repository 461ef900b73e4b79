// Puts the two passes of a tick together.
part of traffic

spec fn leavers_in(plans: [Plan]) -> [Bool] {
  opaque

  claim result.size == plans.size
  claim every id in 0..plans.size { result[id] == plans[id].leaves }

  plans.map(plan => plan.leaves)
}

// Once the first pass is over, a lane's gate says the same as its feeders' do.
proof fn entry_is_matched(start: Network, decided: [Lane], awake: [Bool], id: Int) {
  spec was = start.lanes[id]
  spec lane = decided[id]

  require is_deciding(start, decided, awake, [], no_id),
    are_served(decided),
    columns <= id < decided.size,
    was.role is :lane

  claim if was.flags.is_waited_for() {
    was.source() < decided.size
      and start.lanes[was.source()].role is :lane
      and start.lanes[was.source()].waits_at(id * 4 + was.flags.turn())
      and lane.flags.enters == decided[was.source()].flags.leaves
      and (not lane.flags.enters or front_of(start.lanes[was.source()].slots) == lane.announced)
      and (lane.flags.enters or was.slots.size == 0 or (was.is_full() and not lane.flags.leaves))
  } else {
    not lane.flags.enters
  }

  claim lane.flags.served == if lane.flags.enters { was.flags.turn() } else { was.flags.served }

  lane_is_decided(start, decided, awake, id)
  prove not lane.is_following()
  if was.flags.is_waited_for() { offer_is_real(start, id, was.flags.turn()) }
}

proof fn exit_is_matched(start: Network, decided: [Lane], awake: [Bool], id: Int) {
  spec was = start.lanes[id]
  spec leaves = start.lanes[id].role is :lane and decided[id].flags.leaves

  require is_deciding(start, decided, awake, [], no_id), are_served(decided), 0 <= id < decided.size

  claim obeys_exit(start.lanes, leaves, id, was.wanted())
  claim obeys_exit(start.lanes, leaves, id, was.fallback())
  claim not (leaves and was.waits_at_both())
  claim if leaves {
    front_of(start.lanes[id].slots) == decided[id].front_kind
      and decided[id].exits == start.lanes[id].exits
  }

  claim decided[id].role == start.lanes[id].role

  unfold are_decided_so_far(start, decided, awake)
  lane_is_sound(start, id, no_id)
}

proof fn passes_make_a_tick(start: Network, decided: [Lane], awake: [Bool], after: [Lane]) {
  spec plans = plans_for(start.lanes, decided)

  require is_deciding(start, decided, awake, [], no_id), are_served(decided), are_done(plans, after)

  claim is_one_tick(start.lanes, after, leavers_in(plans))

  prove every id in 0..after.size { goes_where_it_wants(start.lanes, leavers_in(plans), id) } by {
    exit_is_matched(start, decided, awake, id)
  }

  prove every id in 0..after.size {
    moves_one_slot(start.lanes, after[id], leavers_in(plans), id)
  } by {
    if start.lanes[id].role is :lane { entry_is_matched(start, decided, awake, id) }
  }
}

proof fn tick_keeps_items(
  start: Network,
  decided: [Lane],
  awake: [Bool],
  after: [Lane],
  kind: Kind,
) {
  spec plans = plans_for(start.lanes, decided)

  require is_deciding(start, decided, awake, [], no_id), are_served(decided), are_done(plans, after)

  claim census(loads_of(after), kind)
    == census(loads_of(start.lanes), kind) - in_flight(decided, kind)

  prove every id in 0..after.size {
    count_in(after[id].slots, kind)
      == count_in(start.lanes[id].slots, kind) - decided[id].outflow(kind)
  } by {
    exit_is_matched(start, decided, awake, id)
    if start.lanes[id].role is :lane {
      slots.advancing_keeps_items(start.lanes[id].slots, plans[id].leaves, plans[id].entering, kind)
    }
  }
}

// Once the sinks are drained, the items that are leaving are those that wanted a sink.
proof fn sinks_get_their_own(
  start: Network,
  lanes: [Lane],
  awake: [Bool],
  pending: [LaneId],
  ends: [Ends],
  tick: Int,
  delivery: Delivery,
) {
  require is_delivering(start, lanes, awake, pending), are_drained(lanes, lanes.size)
  claim delivered_by(lanes, ends, tick, delivery) == bound_for(start.lanes, ends, tick, delivery)

  unfold are_decided_so_far(start, lanes, awake)
  prove every id in 0..lanes.size {
    lanes[id].delivers(ends, tick, delivery)
      == Int(is_bound_for(start.lanes, start.lanes[id], ends, tick, delivery))
  }
}

proof fn carousel_turns(before: Traffic, after: Traffic, id: LaneId) {
  spec contents = before.contents(id)

  claim if before.role_of(id) == Role.carousel
      and contents.size > 0
      and after.role_of(id) == Role.carousel
      and after.contents(id) == contents
      and after.ticks == before.ticks + 1 {
    after.slots(id) == slots.rotated(before.slots(id), 1)
  }
}
