// The second pass of a tick. Each lane advances as the first pass decided, and each item that
// arrives in a front slot is offered, which makes the lanes sound again.
part of traffic

// What the first pass decided for one lane.
spec data Plan { was: Lane, leaves: Bool, entering: Kind?, served: Int }

spec fn Plan.slots(self) -> [Kind?] {
  opaque

  claim if @was.role is not :lane { result == @was.slots }
  claim if @was.role is :lane and not @leaves and front_of(@was.slots) is not none {
    front_of(result) == front_of(@was.slots)
  }

  if @was.role is :lane { slots.advanced(@was.slots, @leaves, @entering) } else { @was.slots }
}

// The lane's front item, if it has one after the tick, is the one that it had.
spec fn Plan.keeps_front(self) -> Bool { not @leaves and front_of(@was.slots) is not none }

spec fn Plan.has_arrival(self) -> Bool {
  @was.role is :lane and not @keeps_front() and front_of(@slots()) is not none
}

spec fn plan_for(was: Lane, decided: Lane) -> Plan {
  is_lane = was.role is :lane
  entering = if is_lane and decided.flags.enters { some(decided.announced) } else { none }
  Plan { was, leaves: is_lane and decided.flags.leaves, entering, served: decided.flags.served }
}

spec fn plans_for(start: [Lane], decided: [Lane]) -> [Plan] {
  opaque

  require decided.size == start.size
  claim result.size == start.size
  claim every id in 0..start.size { result[id] == plan_for(start[id], decided[id]) }

  range_list(0, start.size).map(id => plan_for(start[id], decided[id]))
}

// A lane's gate and queue still hold its plan.
spec fn Lane.is_about_to(self, plan: Plan) -> Bool {
  @flags.leaves == plan.leaves
    and plan.entering == (if @flags.enters { some(@announced) } else { none })
    and (@slots == plan.was.slots
      or (@flags.enters and slots.is_same_but_for_full_front(@slots, plan.was.slots)))
}

spec fn Lane.has_done(self, plan: Plan) -> Bool {
  @slots == plan.slots()
    and @is_settled()
    and (@role is not :lane
      or slots.can_advance(plan.was.slots, plan.leaves, plan.entering is not none))
}

// The lanes before `end` have advanced.
spec fn are_advanced(plans: [Plan], lanes: [Lane], awake: [Bool], end: Int) -> Bool {
  opaque

  lanes.size == plans.size and awake.size * columns == lanes.size and every id in 0..lanes.size {
    spec lane = lanes[id]
    lane.has_links_of(plans[id].was)
      and lane.flags.served == plans[id].served
      and (if id < end or lane.role is not :lane {
        lane.has_done(plans[id])
      } else {
        lane.is_about_to(plans[id])
      })
      and (id < columns or awake[id / columns] or (lane.is_at_rest() and lane.is_settled()))
  }
}

// The arrivals in the lanes before `end` have been offered, but for those of the last page that are
// still in `left`.
spec fn is_unoffered(plans: [Plan], id: Int, end: Int, left: u64) -> Bool {
  require 0 <= id < plans.size

  plans[id].has_arrival() and (id >= end or (id >= end - columns and bit(left, id % columns)))
}

// Returns the lanes as the gates see them: with their new slots, or none until those are offered.
spec fn as_offered(plans: [Plan], lanes: [Lane], end: Int, left: u64) -> [Lane] {
  opaque

  require lanes.size == plans.size
  claim result.size == lanes.size
  claim every id in 0..lanes.size {
    result[id] == Lane {
      ..lanes[id],
      slots: if is_unoffered(plans, id, end, left) { [] } else { plans[id].slots() },
    }
  }

  range_list(0, lanes.size).map(id => Lane {
    ..lanes[id],
    slots: if is_unoffered(plans, id, end, left) { [] } else { plans[id].slots() },
  })
}

spec fn is_advancing(
  plans: [Plan],
  lanes: [Lane],
  awake: [Bool],
  width: Width,
  end: Int,
  left: u64,
) -> Bool {
  lanes.size == plans.size
    and awake.size * columns == lanes.size
    and are_linked(lanes, width)
    and are_advanced(plans, lanes, awake, end)
    and are_offered(as_offered(plans, lanes, end, left), no_id)
}

spec fn Lane.has_offers_of(self, other: Lane) -> Bool {
  @wanted() == other.wanted()
    and @fallback() == other.fallback()
    and (@knows_front() or not other.knows_front())
    and @feeders == other.feeders
    and @flags.waiting == other.flags.waiting
}

proof fn offers_are_kept(before: [Lane], after: [Lane]) {
  require are_offered(before, no_id), after.size == before.size
  require every id in 0..before.size { after[id].has_offers_of(before[id]) }
  claim are_offered(after, no_id)
}

proof fn advancing_starts(start: Network, decided: [Lane], awake: [Bool]) {
  spec plans = plans_for(start.lanes, decided)
  spec seen = as_offered(plans, decided, columns, 0)

  require is_deciding(start, decided, awake, [], no_id), are_served(decided)

  claim is_advancing(plans, decided, awake, start.width, columns, 0)

  unfold are_decided_so_far(start, decided, awake)
  prove every id in 0..decided.size {
    decided[id].has_links_of(start.lanes[id])
      and decided[id].width == start.lanes[id].width
      and decided[id].front_kind == start.lanes[id].front_kind
  }

  links_are_kept(start.lanes, decided, start.width, start.width)
  prove every id in 0..decided.size {
    spec lane = decided[id]
    (if id < columns or lane.role is not :lane {
      lane.has_done(plans[id])
    } else {
      lane.is_about_to(plans[id])
    }) and (id < columns or awake[id / columns] or (lane.is_at_rest() and lane.is_settled()))
  }

  prove every id in 0..seen.size {
    seen[id].knows_front()
      and seen[id].wanted() == if plans[id].leaves { closed } else { start.lanes[id].wanted() }
      and seen[id].fallback() == if plans[id].leaves { closed } else { start.lanes[id].fallback() }
  }

  prove every id in 0..seen.size {
    (not is_open(seen[id].wanted()) or is_waiting_at(seen, seen[id].wanted()))
      and (not is_open(seen[id].fallback()) or is_waiting_at(seen, seen[id].fallback()))
  }

  prove every id in columns..seen.size {
    every side in 0..4 {
      spec feeder = seen[id].feeders[side]
      not seen[id].flags.waiting[side]
        or (feeder < seen.size and seen[feeder].waits_at(id * 4 + side))
    }
  }
}

// What `Page.advance` does to one lane.
spec fn Lane.is_advanced_from(self, was: Lane, has_arrival: Bool, any_moved: Bool) -> Bool {
  entering = if was.flags.enters { some(was.announced) } else { none }
  self == Lane {
    ..was,
    slots: slots.advanced(was.slots, was.flags.leaves, entering),
    announced: @announced,
    flags: was.flags.settled(@is_full()),
  }
    and slots.can_advance(was.slots, was.flags.leaves, was.flags.enters)
    and has_arrival
      == (front_of(@slots) is not none and (was.flags.leaves or front_of(was.slots) is none))
    and (any_moved or (slots.is_closed_up(@slots) and not @flags.can_admit()))
}

proof fn page_advances(
  plans: [Plan],
  before: [Lane],
  after: [Lane],
  awake: [Bool],
  width: Width,
  index: Int,
  arrived: u64,
  any_moved: Bool,
) {
  spec first = index * columns
  spec woken = awake.with_item_at(index, any_moved)

  require is_advancing(plans, before, awake, width, first, 0),
    1 <= index < awake.size,
    after.size == before.size
  require every id in 0..before.size {
    if first <= id < first + columns {
      before[id].role is :lane
        and after[id].is_advanced_from(before[id], bit(arrived, id % columns), any_moved)
    } else {
      after[id] == before[id]
    }
  }

  claim is_advancing(plans, after, woken, width, first + columns, arrived)
  claim every id in first..first + columns { bit(arrived, id % columns) == plans[id].has_arrival() }

  prove every id in first..first + columns {
    after[id].has_done(plans[id]) and bit(arrived, id % columns) == plans[id].has_arrival()
  }

  links_are_kept(before, after, width, width)

  offers_are_kept(
    as_offered(plans, before, first, 0),
    as_offered(plans, after, first + columns, arrived),
  )
}

// Advancing the pages that are asleep would change nothing.
proof fn sleepers_are_skipped(
  plans: [Plan],
  lanes: [Lane],
  awake: [Bool],
  width: Width,
  first: Int,
  end: Int,
) {
  require is_advancing(plans, lanes, awake, width, first * columns, 0),
    1 <= first <= end <= awake.size
  require every index in first..end { not awake[index] }

  claim is_advancing(plans, lanes, awake, width, end * columns, 0)

  prove every id in first * columns..end * columns {
    lanes[id].has_done(plans[id]) and not plans[id].has_arrival()
  }
}

// Nor do sinks and carousels advance.
proof fn page_is_skipped(
  plans: [Plan],
  lanes: [Lane],
  awake: [Bool],
  width: Width,
  index: Int,
  role: Role,
  is_awake: Bool,
) {
  spec first = index * columns
  spec woken = awake.with_item_at(index, is_awake)

  require is_advancing(plans, lanes, awake, width, first, 0), 1 <= index < awake.size
  require every id in first..first + columns { lanes[id].role == role }
  require role is :carousel or (role is :sink and is_awake)

  claim is_advancing(plans, lanes, woken, width, first + columns, 0)
}

proof fn arrival_is_at_front(plans: [Plan], lanes: [Lane], awake: [Bool], end: Int, id: Int) {
  require are_advanced(plans, lanes, awake, end),
    0 <= id < end,
    id < plans.size,
    plans[id].has_arrival()
  claim id < lanes.size
    and lanes[id].role is :lane
    and front_of(lanes[id].slots) is not none
    and lanes[id].slots == plans[id].slots()
}

proof fn arrival_is_offered(
  plans: [Plan],
  before: [Lane],
  awake: [Bool],
  width: Width,
  end: Int,
  left: u64,
  id: Int,
  rest: u64,
) {
  spec exit = before[id].wanted()
  spec fallback = before[id].fallback()
  spec after = offered(before, id)
  spec woken = woken_by(before[id], awake)
  spec unseen = as_offered(plans, before, end, left)
  spec seen = as_offered(plans, after, end, rest)

  require is_advancing(plans, before, awake, width, end, left),
    end % columns == 0,
    0 <= end - columns <= id < end <= before.size
  require plans[id].has_arrival(), bit(left, id % columns), before[id].leads_below(before.size)
  require every column in 0..columns {
    bit(rest, column) == (bit(left, column) and column != id % columns)
  }

  require packed.fits(front_of(before[id].slots) else 0, before[id].width)

  claim is_advancing(plans, after, woken, width, end, rest)

  arrival_is_at_front(plans, before, awake, end, id)
  prove is_linked(before, id, exit)
      and is_linked(before, id, fallback)
      and before[id].width == width by {
    unfold are_linked(before, width)
  }

  links_are_kept(before, after, width, width)
  prove are_advanced(plans, after, woken, end) by {
    unfold are_advanced(plans, before, awake, end)
    unfold are_advanced(plans, after, woken, end)
  }

  prove every other in 0..before.size {
    is_unoffered(plans, other, end, rest) == (is_unoffered(plans, other, end, left) and other != id)
  }

  prove unseen[id].wanted() == closed and seen[id].wanted() == exit and seen[id].knows_front()
  prove unseen[id].fallback() == closed and seen[id].fallback() == fallback
  prove every other in 0..before.size {
    other == id
      or (seen[other].wanted() == unseen[other].wanted()
        and seen[other].fallback() == unseen[other].fallback()
        and seen[other].knows_front() == unseen[other].knows_front())
  }

  prove every other in 0..before.size {
    seen[other].feeders == before[other].feeders
      and unseen[other].feeders == before[other].feeders
      and every side in 0..4 {
        seen[other].flags.waiting[side]
          == (unseen[other].flags.waiting[side] or before[id].waits_at(other * 4 + side))
      }
  }

  unfold are_offered(unseen, no_id)
  unfold are_offered(seen, no_id)
}

spec fn are_done(plans: [Plan], lanes: [Lane]) -> Bool {
  lanes.size == plans.size and every id in 0..lanes.size {
    lanes[id].has_links_of(plans[id].was)
      and lanes[id].flags.served == plans[id].served
      and lanes[id].has_done(plans[id])
  }
}

proof fn advancing_ends(plans: [Plan], lanes: [Lane], awake: [Bool], width: Width) {
  require is_advancing(plans, lanes, awake, width, lanes.size, 0)
  claim Network { lanes, awake, width }.is_sound_but_for(no_id) and are_done(plans, lanes)

  prove as_offered(plans, lanes, lanes.size, 0) == lanes
}
