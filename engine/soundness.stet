// What holds of all the lanes between one call and the next. It's said of a plain list of lanes,
// in which a lane's position is its id, so that no claim has to mention pages or bits.
part of traffic

spec data Lane {
  role: Role,
  width: Width,
  flags: Flags,
  slots: List<Kind?>,
  announced: Kind,
  front_kind: Kind,
  exits: Exits,
  feeders: [LaneId; 4],
}

spec fn Page.lane(self, column: Int) -> Lane {
  require 0 <= column < columns

  Lane {
    role: @role,
    width: @tracks.width(),
    flags: gate.flags_of(@gates[column]),
    slots: @tracks.slots(column),
    announced: @tracks.announced(column),
    front_kind: @front_kinds[column],
    exits: Exits {
      choice: @choices[column],
      kind: @sorted_kinds[column],
      mode: @modes[column],
      first: @exits[Int(Way.first)][column],
      second: @exits[Int(Way.second)][column],
    },
    feeders: [@feeders[0][column], @feeders[1][column], @feeders[2][column], @feeders[3][column]],
  }
}

spec fn lanes_in(pages: [Page]) -> [Lane] {
  opaque

  claim result.size == pages.size * columns
  claim every id in 0..result.size { result[id] == pages[id / columns].lane(id % columns) }

  range_list(0, pages.size * columns).map(id => pages[id / columns].lane(id % columns))
}

// An inlet of the first page leads nowhere.
pub spec fn is_open(inlet: Int) -> Bool { inlet >= columns * 4 }

// A sorter's own kind takes its first exit, and every other kind takes the second. A splitter's
// item wants the exit that it favors, or is steered to.
pub spec fn Exits.for_kind(self, kind: Kind) -> Inlet {
  match @choice {
    :by_kind => if kind == @kind { @first } else { @second }
    :favors_first | :takes_first => @first
    :favors_second | :takes_second => @second
  }
}

// Returns the other exit at which a splitter's item waits. Any other item only has the one.
pub spec fn Exits.fallback_for(self, kind: Kind) -> Inlet {
  match @choice {
    :favors_first => @second
    :favors_second => @first
    else => @for_kind(kind)
  }
}

// Returns where a lane's front item wants to go, by the kind that's really there.
spec fn Lane.wanted(self) -> Inlet {
  if @role is :lane and front_of(@slots) is some(kind) { @exits.for_kind(kind) } else { closed }
}

spec fn Lane.fallback(self) -> Inlet {
  if @role is :lane and front_of(@slots) is some(kind) { @exits.fallback_for(kind) } else { closed }
}

spec fn Lane.waits_at(self, inlet: Int) -> Bool { @wanted() == inlet or @fallback() == inlet }

spec fn Lane.waits_at_both(self) -> Bool { @exits.choice is :favors_first | :favors_second }

// Returns the feeder whose turn it is, if any has an item waiting.
spec fn Lane.source(self) -> LaneId { @feeders[@flags.turn()] }

spec fn Lane.is_detached(self) -> Bool { @exits.first == closed and @exits.second == closed }

spec fn Lane.knows_front(self) -> Bool {
  @role is not :lane or @is_detached() or (front_of(@slots) else @front_kind) == @front_kind
}

spec fn Lane.is_full(self) -> Bool { jam_of(@slots) == @slots.size }

// Nothing would happen in a tick, unless the lane's front item were taken.
spec fn Lane.is_at_rest(self) -> Bool {
  match @role {
    :lane => slots.is_closed_up(@slots) and not @flags.can_admit()
    :sink => not @flags.is_waited_for()
    :carousel => true
  }
}

spec fn is_linked(lanes: [Lane], id: Int, exit: Inlet) -> Bool {
  require 0 <= id < lanes.size

  not is_open(exit)
    or (lanes[id].role is :lane
      and exit / 4 < lanes.size
      and lanes[exit / 4].role is not :carousel
      and lanes[exit / 4].feeders[exit % 4] == id)
}

// Each inlet that a lane leads onto names that lane as its feeder, so no two share one.
spec fn are_linked(lanes: [Lane], width: Width) -> Bool {
  opaque

  lanes.size >= columns and every id in 0..lanes.size {
    lanes[id].width == width
      and packed.fits(lanes[id].front_kind, width)
      and (id >= columns or lanes[id].role is :sink)
      and is_linked(lanes, id, lanes[id].exits.first)
      and is_linked(lanes, id, lanes[id].exits.second)
  }
}

spec fn is_waiting_at(lanes: [Lane], inlet: Inlet) -> Bool {
  inlet / 4 < lanes.size and lanes[inlet / 4].flags.waiting[inlet % 4]
}

// A gate says that an item is waiting on a side exactly if one is. One lane's offer may have been
// withdrawn.
spec fn are_offered(lanes: [Lane], withdrawn: Int) -> Bool {
  opaque

  (every id in 0..lanes.size {
    id == withdrawn
      or (lanes[id].knows_front()
        and (not is_open(lanes[id].wanted()) or is_waiting_at(lanes, lanes[id].wanted()))
        and (not is_open(lanes[id].fallback()) or is_waiting_at(lanes, lanes[id].fallback())))
  })
    and every id in columns..lanes.size {
      every side in 0..4 {
        spec feeder = lanes[id].feeders[side]
        not lanes[id].flags.waiting[side]
          or (feeder != withdrawn and feeder < lanes.size and lanes[feeder].waits_at(id * 4 + side))
      }
    }
}

// No tick is under way, and a gate knows whether its lane is full.
spec fn Lane.is_settled(self) -> Bool {
  @role is not :lane
    or (not @flags.enters
      and not @flags.leaves
      and not @flags.is_searched
      and (@slots.size == 0 or @flags.is_full == @is_full()))
}

// A page only sleeps while each of its lanes is at rest.
spec fn are_settled(lanes: [Lane], awake: [Bool]) -> Bool {
  opaque

  awake.size * columns == lanes.size and every id in columns..lanes.size {
    lanes[id].is_settled() and (awake[id / columns] or lanes[id].is_at_rest())
  }
}

spec data Network { lanes: List<Lane>, awake: List<Bool>, width: Width }

spec fn Traffic.network(self) -> Network {
  Network { lanes: lanes_in(@pages), awake: @awake, width: @width }
}

spec fn Network.is_sound_but_for(self, withdrawn: Int) -> Bool {
  @awake.size * columns == @lanes.size
    and are_linked(@lanes, @width)
    and are_offered(@lanes, withdrawn)
    and are_settled(@lanes, @awake)
}

const no_id = -1

pub spec fn Traffic.is_sound(self) -> Bool { @network().is_sound_but_for(no_id) }

// What a lane holds, without its links.
pub spec data Load { role: Role, slots: List<Kind?> }

spec fn loads_of(lanes: [Lane]) -> [Load] {
  opaque

  claim result.size == lanes.size
  claim every id in 0..lanes.size {
    result[id] == Load { role: lanes[id].role, slots: lanes[id].slots }
  }

  lanes.map(lane => Load { role: lane.role, slots: lane.slots })
}

// How a lane is linked, what its splitter favors, and which side its merge served last.
spec data Junction { exits: Exits, feeders: [LaneId; 4], served: Int }

spec fn Lane.junction(self) -> Junction {
  Junction { exits: @exits, feeders: @feeders, served: @flags.served }
}

spec fn junctions_of(lanes: [Lane]) -> [Junction] {
  opaque

  claim result.size == lanes.size
  claim every id in 0..lanes.size { result[id] == lanes[id].junction() }

  lanes.map(lane => lane.junction())
}

spec fn Traffic.junctions(self) -> [Junction] { junctions_of(lanes_in(@pages)) }

pub spec fn Traffic.loads(self) -> [Load] { loads_of(lanes_in(@pages)) }

// Returns a lane's slots as they're stored. An id that isn't in use has none.
pub spec fn Traffic.contents(self, id: LaneId) -> [Kind?] {
  if id < @loads().size { @loads()[id].slots } else { [] }
}

// Returns a lane's slots as callers see them. Only a carousel's are stored in another order.
pub spec fn Traffic.slots(self, id: LaneId) -> [Kind?] {
  contents = @contents(id)
  if contents.size > 0 and @loads()[id].role is :carousel {
    slots.rotated(contents, @ticks % contents.size)
  } else {
    contents
  }
}

spec fn census(loads: [Load], kind: Kind) -> Int {
  opaque

  loads.sum(load => count_in(load.slots, kind))
}

pub spec fn count_delivered(deliveries: [Delivery], kind: Kind) -> Int {
  deliveries.count(delivery => delivery.kind == kind)
}

// Counts the items of a kind that are on a lane, or are delivered and not yet taken.
pub spec fn Traffic.count_of(self, kind: Kind) -> Int {
  census(@loads(), kind) + count_delivered(@outbox.deliveries, kind)
}

// An edit has left the lanes sound, and hasn't touched the clock or the deliveries.
pub spec fn Traffic.follows(self, before: Traffic) -> Bool {
  @is_sound() and @ticks == before.ticks and @outbox.deliveries == before.outbox.deliveries
}

pub spec fn Traffic.has_items_of(self, before: Traffic) -> Bool {
  @follows(before) and @loads() == before.loads()
}

// Only one lane's slots have changed.
pub spec fn Traffic.differs_only_in(self, before: Traffic, id: LaneId) -> Bool {
  @follows(before)
    and id < before.loads().size
    and @loads()
      == before.loads().with_item_at(id, Load { ..before.loads()[id], slots: @contents(id) })
}

// An edit has neither lost an item nor added one.
pub spec fn Traffic.keeps_items_of(self, before: Traffic) -> Bool {
  @follows(before) and every kind: Kind { @count_of(kind) == before.count_of(kind) }
}

// Every other lane has the slots that it had, and no lane's role has changed.
pub spec fn Traffic.keeps_all_but(self, before: Traffic, ids: [LaneId]) -> Bool {
  every id: LaneId {
    (ids.has(id) or @contents(id) == before.contents(id))
      and (before.role_of(id) is none or @role_of(id) == before.role_of(id))
  }
}

// Some lanes have been replaced by others, which may have the same ids or vacant ones.
pub spec fn Traffic.has_moved(self, before: Traffic, from: [LaneId], to: [LaneId]) -> Bool {
  @keeps_all_but(before, from + to)
    and (every id in from { to.has(id) or @contents(id) == [] })
    and every id in to { from.has(id) or before.contents(id) == [] }
}

pub spec fn Traffic.exits_of(self, id: LaneId) -> Exits {
  if id < lanes_in(@pages).size { lanes_in(@pages)[id].exits } else { Exits {} }
}

pub spec fn Traffic.tick_count(self) -> Int { @ticks }

// Returns the deliveries that haven't been taken.
pub spec fn Traffic.deliveries(self) -> [Delivery] { @outbox.deliveries }

pub spec fn Traffic.role_of(self, id: LaneId) -> Role? {
  if id < @loads().size { @loads()[id].role } else { none }
}

spec fn Traffic.has_lost(self, before: Traffic, id: LaneId, taken: [Kind?]) -> Bool {
  @follows(before) and @keeps_all_but(before, [id]) and every kind: Kind {
    @count_of(kind) == before.count_of(kind) - count_in(taken, kind)
  }
}

spec fn Traffic.has_gained(self, before: Traffic, id: LaneId, added: [Kind?]) -> Bool {
  @follows(before) and @keeps_all_but(before, [id]) and every kind: Kind {
    @count_of(kind) == before.count_of(kind) + count_in(added, kind)
  }
}
