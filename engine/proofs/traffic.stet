// Each small step of an edit, as a change to the plain list of lanes, and why it keeps them sound.
part of traffic

spec fn with_flags(lanes: [Lane], id: Int, flags: Flags) -> [Lane] {
  require 0 <= id < lanes.size

  lanes.with_item_at(id, Lane { ..lanes[id], flags })
}

spec fn with_items(lanes: [Lane], id: Int, slots: [Kind?], announced: Kind) -> [Lane] {
  require 0 <= id < lanes.size

  lanes.with_item_at(id, Lane { ..lanes[id], slots, announced })
}

spec fn Network.has(self, id: Int) -> Bool {
  0 <= id < @lanes.size and @awake.size * columns == @lanes.size
}

spec fn Network.stirred(self, id: Int) -> Network {
  require @has(id)

  lanes = with_flags(@lanes, id, @lanes[id].flags.settled(@lanes[id].is_full()))
  Network { ..self, lanes, awake: @awake.with_item_at(id / columns, true) }
}

spec fn with_waiting(lanes: [Lane], inlet: Inlet, is_waiting: Bool) -> [Lane] {
  require inlet / 4 < lanes.size

  with_flags(lanes, inlet / 4, lanes[inlet / 4].flags.with_waiting(inlet % 4, is_waiting))
}

spec fn Network.cleared(self, inlet: Inlet) -> Network {
  require @has(inlet / 4)

  Network { ..self, lanes: with_waiting(@lanes, inlet, false) }.stirred(inlet / 4)
}

// The lanes that the front item waits for have ids that are less than `end`.
spec fn Lane.leads_below(self, end: Int) -> Bool { @wanted() / 4 < end and @fallback() / 4 < end }

// Notes the kind of a lane's front item, and marks it as waiting at its inlets.
spec fn offered(lanes: [Lane], id: Int) -> [Lane] {
  opaque

  require 0 <= id < lanes.size, lanes[id].leads_below(lanes.size)
  claim result.size == lanes.size
  claim every other in 0..lanes.size {
    result[other] == Lane {
      ..lanes[other],
      flags: Flags { ..lanes[other].flags, waiting: result[other].flags.waiting },
      front_kind: if other == id {
        front_of(lanes[id].slots) else 0
      } else {
        lanes[other].front_kind
      },
    }
      and every side in 0..4 {
        result[other].flags.waiting[side]
          == (lanes[other].flags.waiting[side] or lanes[id].waits_at(other * 4 + side))
      }
  }

  noted = lanes.with_item_at(id, Lane { ..lanes[id], front_kind: front_of(lanes[id].slots) else 0 })
  waiting = with_waiting(noted, lanes[id].wanted(), true)
  if lanes[id].exits.choice is :by_kind {
    waiting
  } else {
    with_waiting(waiting, lanes[id].fallback(), true)
  }
}

// Wakes the pages that a lane's front item is offered to.
spec fn woken_by(lane: Lane, awake: [Bool]) -> [Bool] {
  require lane.leads_below(awake.size * columns)

  awake
    .with_item_at(lane.wanted() / 4 / columns, true)
    .with_item_at(lane.fallback() / 4 / columns, true)
}

spec fn with_feeder(lanes: [Lane], inlet: Inlet, feeder: LaneId) -> [Lane] {
  opaque

  require inlet / 4 < lanes.size
  claim result.size == lanes.size
  claim every id in 0..lanes.size {
    result[id] == Lane { ..lanes[id], feeders: result[id].feeders } and every side in 0..4 {
      result[id].feeders[side]
        == if id * 4 + side == inlet { feeder } else { lanes[id].feeders[side] }
    }
  }

  var feeders = lanes[inlet / 4].feeders
  feeders[inlet % 4] = feeder
  lanes.with_item_at(inlet / 4, Lane { ..lanes[inlet / 4], feeders })
}

// Two lists of pages differ in one lane at most.
proof fn lane_is_replaced(before: [Page], after: [Page], id: Int) {
  spec index = id / columns

  require 0 <= id < before.size * columns, after.size == before.size
  require every other in 0..before.size { other == index or identical(after[other], before[other]) }
  require every column in 0..columns {
    column == id % columns or after[index].lane(column) == before[index].lane(column)
  }

  claim lanes_in(after) == lanes_in(before).with_item_at(id, after[index].lane(id % columns))
}

proof fn items_are_edited(before: [Page], after: [Page], id: Int) {
  spec tracks = after[id / columns].tracks

  require 0 <= id < before.size * columns, after.size == before.size
  require identical(after, before.with_item_at(id / columns, Page {
    ..before[id / columns],
    tracks,
  }))

  require tracks.differs_only_in(before[id / columns].tracks, id % columns)

  claim lanes_in(after)
    == with_items(lanes_in(before), id, tracks.slots(id % columns), tracks.announced(id % columns))

  lane_is_replaced(before, after, id)
}

proof fn stirring_is_sound(network: Network, id: Int, withdrawn: Int) {
  require network.has(id), network.is_sound_but_for(withdrawn)
  claim network.stirred(id).is_sound_but_for(withdrawn)
  claim loads_of(network.stirred(id).lanes) == loads_of(network.lanes)

  gates_change(network, network.stirred(id), withdrawn)
}

// The links and the offers don't depend on any of a gate's flags but those for waiting.
proof fn gates_change(before: Network, after: Network, withdrawn: Int) {
  require before.is_sound_but_for(withdrawn), after.lanes.size == before.lanes.size
  require every id in 0..before.lanes.size {
    after.lanes[id] == Lane { ..before.lanes[id], flags: after.lanes[id].flags }
      and after.lanes[id].flags.waiting == before.lanes[id].flags.waiting
  }

  claim are_linked(after.lanes, before.width) and are_offered(after.lanes, withdrawn)
  claim loads_of(after.lanes) == loads_of(before.lanes)
}

spec fn Lane.has_links_of(self, other: Lane) -> Bool {
  @role == other.role and @exits == other.exits and @feeders == other.feeders
}

proof fn links_are_kept(before: [Lane], after: [Lane], old_width: Width, width: Width) {
  require are_linked(before, old_width), after.size == before.size, width >= old_width
  require every id in 0..before.size {
    after[id].has_links_of(before[id])
      and (after[id].width == width or (width == old_width and after[id].width == before[id].width))
      and (after[id].front_kind == before[id].front_kind
        or packed.fits(after[id].front_kind, width))
  }

  claim are_linked(after, width)
}

// What soundness says of one lane.
proof fn lane_is_sound(network: Network, id: Int, withdrawn: Int) {
  spec lane = network.lanes[id]

  require 0 <= id < network.lanes.size, network.is_sound_but_for(withdrawn)

  claim network.lanes.size >= columns
    and lane.width == network.width
    and packed.fits(lane.front_kind, network.width)
  claim id >= columns or lane.role is :sink
  claim is_linked(network.lanes, id, lane.exits.first)
    and is_linked(network.lanes, id, lane.exits.second)
  claim is_linked(network.lanes, id, lane.wanted())
    and is_linked(network.lanes, id, lane.fallback())
  claim id == withdrawn
    or (lane.knows_front()
      and (not is_open(lane.wanted()) or is_waiting_at(network.lanes, lane.wanted()))
      and (not is_open(lane.fallback()) or is_waiting_at(network.lanes, lane.fallback())))
  claim lane.is_settled() and (id < columns or network.awake[id / columns] or lane.is_at_rest())
}

// If a lane has nothing to offer, it makes no difference whether its offer is withdrawn.
proof fn nothing_is_offered(network: Network, id: Int) {
  require 0 <= id < network.lanes.size,
    not is_open(network.lanes[id].wanted()),
    not is_open(network.lanes[id].fallback())
  claim if network.is_sound_but_for(no_id) { network.is_sound_but_for(id) }
  claim if network.is_sound_but_for(id) and network.lanes[id].knows_front() {
    network.is_sound_but_for(no_id)
  }
}

proof fn withdrawing_is_sound(network: Network, id: Int, exit: Inlet, fallback: Inlet) {
  spec after = if fallback == exit {
    network.cleared(exit)
  } else {
    network.cleared(exit).cleared(fallback)
  }

  require network.has(id),
    network.has(exit / 4),
    network.has(fallback / 4),
    network.is_sound_but_for(no_id)
  require exit == network.lanes[id].wanted(), fallback == network.lanes[id].fallback()

  claim after.is_sound_but_for(id) and loads_of(after.lanes) == loads_of(network.lanes)
  claim junctions_of(after.lanes) == junctions_of(network.lanes)

  inlet_is_cleared(network.cleared(exit), fallback)
  offers_are_withdrawn(network, after.lanes, id)
}

spec fn differ_only_in_gates(after: [Lane], before: [Lane]) -> Bool {
  after.size == before.size and every id in 0..before.size {
    after[id] == Lane { ..before[id], flags: after[id].flags }
      and after[id].flags.served == before[id].flags.served
  }
}

proof fn inlet_is_cleared(network: Network, inlet: Inlet) {
  spec after = network.cleared(inlet)

  require network.has(inlet / 4), are_settled(network.lanes, network.awake)

  claim are_settled(after.lanes, after.awake) and differ_only_in_gates(after.lanes, network.lanes)
  claim every id in 0..after.lanes.size {
    every side in 0..4 {
      after.lanes[id].flags.waiting[side]
        == (network.lanes[id].flags.waiting[side] and id * 4 + side != inlet)
    }
  }
}

proof fn offers_are_withdrawn(network: Network, lanes: [Lane], id: Int) {
  spec before = network.lanes

  require network.has(id), network.is_sound_but_for(no_id), differ_only_in_gates(lanes, before)
  require every other in 0..lanes.size {
    every side in 0..4 {
      lanes[other].flags.waiting[side]
        == (before[other].flags.waiting[side] and not before[id].waits_at(other * 4 + side))
    }
  }

  claim are_linked(lanes, network.width) and are_offered(lanes, id)
  claim loads_of(lanes) == loads_of(before) and junctions_of(lanes) == junctions_of(before)

  links_are_kept(before, lanes, network.width, network.width)
  prove every other in 0..before.size {
    other == id
      or ((not is_open(before[other].wanted()) or is_waiting_at(lanes, before[other].wanted()))
        and (not is_open(before[other].fallback())
          or is_waiting_at(lanes, before[other].fallback())))
  } by {
    lane_is_sound(network, other, no_id)
  }
}

proof fn offering_is_sound(network: Network, id: Int, withdrawn: Int) {
  spec after = Network {
    ..network,
    lanes: offered(network.lanes, id),
    awake: woken_by(network.lanes[id], network.awake),
  }

  require network.has(id),
    network.lanes[id].leads_below(network.lanes.size),
    network.is_sound_but_for(withdrawn),
    withdrawn == id or withdrawn == no_id
  require packed.fits(front_of(network.lanes[id].slots) else 0, network.width)

  claim after.is_sound_but_for(no_id) and loads_of(after.lanes) == loads_of(network.lanes)

  lane_is_sound(network, id, withdrawn)
  links_are_kept(network.lanes, after.lanes, network.width, network.width)
  prove are_offered(after.lanes, no_id)
}

// A lane's items can change in any way that leaves its offer as it was, if it's then stirred.
proof fn editing_is_sound(
  network: Network,
  id: Int,
  slots: [Kind?],
  announced: Kind,
  withdrawn: Int,
) {
  spec lanes = with_items(network.lanes, id, slots, announced)
  spec after = Network { ..network, lanes }.stirred(id)

  require network.has(id), network.is_sound_but_for(withdrawn)
  require withdrawn == id
    or (lanes[id].wanted() == network.lanes[id].wanted()
      and lanes[id].fallback() == network.lanes[id].fallback()
      and lanes[id].knows_front())

  claim after.is_sound_but_for(withdrawn)
  claim loads_of(after.lanes)
    == loads_of(network.lanes).with_item_at(id, Load { role: lanes[id].role, slots })

  links_are_kept(network.lanes, after.lanes, network.width, network.width)
  prove are_offered(after.lanes, withdrawn)
}

proof fn turns_are_free(network: Network, id: Int, served: Int) {
  spec after = Network {
    ..network,
    lanes: with_flags(network.lanes, id, Flags { ..network.lanes[id].flags, served }),
  }

  require network.has(id), network.is_sound_but_for(no_id)

  claim after.is_sound_but_for(no_id) and loads_of(after.lanes) == loads_of(network.lanes)

  gates_change(network, after, no_id)
}

proof fn widening_is_sound(before: Network, after: Network) {
  require before.is_sound_but_for(no_id),
    after.awake == before.awake,
    after.width >= before.width,
    after.lanes.size == before.lanes.size
  require every id in 0..before.lanes.size {
    after.lanes[id]
      == Lane { ..before.lanes[id], width: after.width, announced: after.lanes[id].announced }
  }

  claim after.is_sound_but_for(no_id) and loads_of(after.lanes) == loads_of(before.lanes)

  links_are_kept(before.lanes, after.lanes, before.width, after.width)
  unfold are_offered(before.lanes, no_id)
}

// A lane may lead onto an inlet that no other lane does, unless either of them never advances.
spec fn can_link(lanes: [Lane], id: Int, exit: Inlet) -> Bool {
  require 0 <= id < lanes.size

  exit / 4 < lanes.size
    and (not is_open(exit)
      or (lanes[id].role is :lane
        and lanes[exit / 4].role is not :carousel
        and (lanes[exit / 4].feeders[exit % 4] == no_lane
          or lanes[exit / 4].feeders[exit % 4] == id)))
}

spec fn is_relinked(before: [Lane], after: [Lane], id: Int, exits: Exits) -> Bool {
  require 0 <= id < before.size

  after.size == before.size and every other in 0..before.size {
    after[other] == Lane {
      ..before[other],
      feeders: after[other].feeders,
      exits: if other == id { exits } else { before[other].exits },
    }
      and every side in 0..4 {
        spec inlet = other * 4 + side
        after[other].feeders[side]
          == if inlet == exits.first or inlet == exits.second {
            id
          } else if inlet == before[id].exits.first or inlet == before[id].exits.second {
            no_lane
          } else {
            before[other].feeders[side]
          }
      }
  }
}

proof fn linking_is_sound(network: Network, lanes: [Lane], id: Int, exits: Exits) {
  require network.has(id),
    network.is_sound_but_for(id),
    is_relinked(network.lanes, lanes, id, exits)
  require can_link(network.lanes, id, exits.first), can_link(network.lanes, id, exits.second)
  claim Network { ..network, lanes }.is_sound_but_for(id)
    and loads_of(lanes) == loads_of(network.lanes)

  lane_is_sound(network, no_lane, id)
  prove are_linked(lanes, network.width)

  prove are_offered(lanes, id) by {
    prove every other in columns..lanes.size {
      every side in 0..4 {
        not lanes[other].flags.waiting[side]
          or lanes[other].feeders[side] == network.lanes[other].feeders[side]
      }
    }
  }
}

spec fn Lane.is_blank(self, width: Width) -> Bool {
  @width == width
    and @slots == []
    and @is_detached()
    and @front_kind == 0
    and not @flags.is_waited_for()
    and not @flags.enters
    and not @flags.leaves
    and not @flags.is_searched
}

// Blank lanes can be added to a sound network, or be the first page of a new one.
proof fn blanks_are_sound(before: Network, after: Network) {
  require before.is_sound_but_for(no_id)
    or (before.lanes == []
      and before.awake == []
      and every lane in after.lanes { lane.role is :sink })
  require after.width == before.width,
    after.awake == before.awake + [false],
    after.lanes.size == before.lanes.size + columns
  require every id in 0..after.lanes.size {
    if id < before.lanes.size {
      after.lanes[id] == before.lanes[id]
    } else {
      after.lanes[id].is_blank(after.width)
    }
  }

  claim after.is_sound_but_for(no_id)
}

spec fn Page.is_widened(self, before: Page, width: Width) -> Bool {
  every column in 0..columns {
    @lane(column) == Lane { ..before.lane(column), width, announced: @tracks.announced(column) }
  }
}

spec fn Traffic.place_of(self, id: LaneId, slot: Int) -> Int {
  size = @contents(id).size
  if size > 0 and @loads()[id].role is :carousel { (slot + @ticks) % size } else { slot }
}

proof fn slot_is_stored(traffic: Traffic, id: LaneId, slot: Int) {
  spec size = traffic.contents(id).size
  spec place = traffic.place_of(id, slot)

  require slot >= 0

  claim traffic.slots(id).size == size
  claim if slot < size and traffic.loads()[id].role is :carousel {
    place == slot + traffic.ticks % size - if slot + traffic.ticks % size < size { 0 } else { size }
  }

  claim if slot < size {
    0 <= place < size and traffic.slots(id)[slot] == traffic.contents(id)[place]
  }
}

proof fn slot_is_written(
  before: Traffic,
  after: Traffic,
  id: LaneId,
  slot: Int,
  place: Int,
  item: Kind?,
) {
  require after.differs_only_in(before, id),
    slot >= 0,
    place == before.place_of(id, slot),
    0 <= place < before.contents(id).size
  require after.contents(id) == before.contents(id).with_item_at(place, item)
  claim if slot < before.slots(id).size {
    after.slots(id) == before.slots(id).with_item_at(slot, item)
  }

  claim every kind: Kind {
    after.count_of(kind)
      == before.count_of(kind) + Int(item == kind) - Int(before.contents(id)[place] == kind)
  }
}

proof fn lane_is_spliced(
  before: Traffic,
  after: Traffic,
  id: LaneId,
  slots: [Kind?],
  announced: Kind,
) {
  spec lanes = lanes_in(before.pages)

  require before.is_sound(),
    id < lanes.size,
    after.ticks == before.ticks,
    after.outbox.deliveries == before.outbox.deliveries
  require after.network()
    == Network { ..before.network(), lanes: with_items(lanes, id, slots, announced) }.stirred(id)
  require lanes[id].is_detached() or front_of(slots) == front_of(lanes[id].slots)

  claim after.follows(before) and after.contents(id) == slots and after.keeps_all_but(before, [id])
  claim every kind: Kind {
    after.count_of(kind) - count_in(slots, kind)
      == before.count_of(kind) - count_in(before.contents(id), kind)
  }

  lane_is_sound(before.network(), id, no_id)
  editing_is_sound(before.network(), id, slots, announced, no_id)
}

proof fn page_is_added(before: Traffic, after: Traffic) {
  spec count = before.loads().size

  require before.is_sound(),
    after.ticks == before.ticks,
    after.outbox.deliveries == before.outbox.deliveries
  require after.width == before.width,
    after.awake == before.awake + [false],
    after.pages.size == before.pages.size + 1
  require every index in 0..before.pages.size { identical(after.pages[index], before.pages[index]) }
  require every column in 0..columns {
    after.pages[before.pages.size].lane(column).is_blank(after.width)
  }

  claim after.keeps_items_of(before) and after.keeps_all_but(before, [])

  blanks_are_sound(before.network(), after.network())
  prove after.loads() == before.loads() + after.loads()[count..]
  prove every load in after.loads()[count..] { load.slots == [] }
  prove every kind: Kind { census(after.loads(), kind) == census(before.loads(), kind) } by {
    unfold census(after.loads(), kind)
  }
}

// A lane has been cut in two, and the part that kept its id has then moved.
proof fn part_is_moved(
  before: Traffic,
  cut: Traffic,
  after: Traffic,
  id: LaneId,
  other: LaneId,
  moved: LaneId,
) {
  require cut.keeps_all_but(before, [id, other]), after.has_moved(cut, [id], [moved])
  require other != id, before.contents(other) == [], cut.contents(other).size > 0
  claim after.contents(other) == cut.contents(other)
  claim after.has_moved(before, [id], [other, moved])
    and after.has_moved(before, [id], [moved, other])
}

// A lane has moved, and has then taken in all of another.
proof fn part_is_absorbed(
  before: Traffic,
  fitted: Traffic,
  after: Traffic,
  id: LaneId,
  other: LaneId,
  moved: LaneId,
) {
  require fitted.has_moved(before, [id], [moved]), after.keeps_all_but(fitted, [moved, other])
  require other != id, after.contents(other) == []
  claim after.has_moved(before, [id, other], [moved])
    and after.has_moved(before, [other, id], [moved])
}
