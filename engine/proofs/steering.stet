// Steering only changes the choices of the splitters that depart, so the rules by which items move
// hold of the whole tick.
part of traffic

spec fn Junction.choosing(self, chosen: Choice) -> Junction {
  Junction { ..self, exits: Exits { ..@exits, choice: chosen } }
}

spec fn with_choice(junctions: [Junction], id: Int, chosen: Choice) -> [Junction] {
  require 0 <= id < junctions.size

  junctions.with_item_at(id, junctions[id].choosing(chosen))
}

proof fn choosing_is_sound(network: Network, lanes: [Lane], id: Int, chosen: Choice) {
  spec was = network.lanes[id]

  require network.has(id), network.is_sound_but_for(id)
  require lanes
    == network.lanes.with_item_at(id, Lane { ..was, exits: Exits { ..was.exits, choice: chosen } })

  claim Network { ..network, lanes }.is_sound_but_for(id)
    and loads_of(lanes) == loads_of(network.lanes)
  claim junctions_of(lanes) == with_choice(junctions_of(network.lanes), id, chosen)
}

spec fn departs(departures: [Departure], id: Int) -> Bool {
  opaque

  any each in departures { each.lane == id }
}

spec fn have_chosen(before: [Junction], after: [Junction], departures: [Departure]) -> Bool {
  opaque

  after.size == before.size and every id in 0..before.size {
    if departs(departures, id) {
      before[id].exits.choice.waits_at_both()
        and after[id].exits.choice is :takes_first | :takes_second
        and after[id] == before[id].choosing(after[id].exits.choice)
    } else {
      after[id] == before[id]
    }
  }
}

proof fn one_more_chooses(before: [Junction], now: [Junction], departures: [Departure], done: Int) {
  spec next = departures[done]

  require 0 <= done < departures.size, have_chosen(before, now, departures[..done])
  require next.lane < now.size, now[next.lane].exits.choice.waits_at_both()

  claim have_chosen(
    before,
    with_choice(now, next.lane, choice.taking(next.way)),
    departures[..done + 1],
  )
}

spec fn Junction.after_leaving(self) -> Choice { choice.after_leaving(@exits.choice, @exits.mode) }

spec fn have_left(before: [Junction], after: [Junction], departures: [Departure]) -> Bool {
  opaque

  after.size == before.size and every id in 0..before.size {
    after[id]
      == if departs(departures, id) {
        before[id].choosing(before[id].after_leaving())
      } else {
        before[id]
      }
  }
}

proof fn one_more_leaves(before: [Junction], now: [Junction], departures: [Departure], done: Int) {
  spec next = departures[done]

  require 0 <= done < departures.size,
    have_left(before, now, departures[..done]),
    next.lane < now.size

  claim have_left(
    before,
    with_choice(now, next.lane, now[next.lane].after_leaving()),
    departures[..done + 1],
  )
}

spec fn are_leaving(lanes: [Lane], departures: [Departure]) -> Bool {
  every each in departures {
    each.lane < lanes.size and lanes[each.lane].role is :lane and lanes[each.lane].flags.leaves
  }
}

// Each item that was steered has left, and no exit has changed yet.
spec fn have_departed(
  before: [Lane],
  after: [Lane],
  leaves: [Bool],
  departures: [Departure],
) -> Bool {
  opaque

  before.size == after.size == leaves.size and every id in 0..before.size {
    after[id].exits == before[id].exits and (leaves[id] or not departs(departures, id))
  }
}

proof fn steered_items_leave(
  start: Network,
  decided: [Lane],
  awake: [Bool],
  after: [Lane],
  departures: [Departure],
) {
  spec plans = plans_for(start.lanes, decided)

  require is_deciding(start, decided, awake, [], no_id),
    are_done(plans, after),
    are_leaving(decided, departures)

  claim have_departed(start.lanes, after, leavers_in(plans), departures)
}

proof fn steps_make_a_tick(
  before: Traffic,
  steered: Traffic,
  moved: Traffic,
  after: Traffic,
  departures: [Departure],
  leaves: [Bool],
) {
  spec lanes = lanes_in(steered.pages)

  require steered.has_items_of(before),
    have_chosen(before.junctions(), steered.junctions(), departures)
  require is_one_tick(lanes, lanes_in(moved.pages), leaves),
    have_departed(lanes, lanes_in(moved.pages), leaves, departures)
  require after.has_items_of(moved), have_left(moved.junctions(), after.junctions(), departures)
  require every delivery: Delivery {
    moved.deliveries().count_of(delivery)
      == steered.deliveries().count_of(delivery)
        + bound_for(lanes, before.ends, moved.ticks, delivery)
  }

  claim is_whole_tick(before, after, lanes, leaves)

  favors_are_kept(
    lanes_in(before.pages),
    lanes,
    lanes_in(moved.pages),
    lanes_in(after.pages),
    departures,
    leaves,
  )
  moves_are_kept(lanes, lanes_in(moved.pages), lanes_in(after.pages), departures, leaves)
}

proof fn favors_are_kept(
  before: [Lane],
  steered: [Lane],
  moved: [Lane],
  after: [Lane],
  departures: [Departure],
  leaves: [Bool],
) {
  require are_offered(steered, no_id), loads_of(steered) == loads_of(before)
  require have_chosen(junctions_of(before), junctions_of(steered), departures)
  require is_one_tick(steered, moved, leaves), have_departed(steered, moved, leaves, departures)
  require have_left(junctions_of(moved), junctions_of(after), departures)
  claim are_steered(before, steered, after, leaves)
}

proof fn moves_are_kept(
  steered: [Lane],
  moved: [Lane],
  after: [Lane],
  departures: [Departure],
  leaves: [Bool],
) {
  require is_one_tick(steered, moved, leaves), loads_of(after) == loads_of(moved)
  require have_left(junctions_of(moved), junctions_of(after), departures)
  claim is_one_tick(steered, after, leaves)

  prove every id in 0..moved.size {
    after[id].role == moved[id].role
      and after[id].slots == moved[id].slots
      and after[id].feeders == moved[id].feeders
      and after[id].flags.served == moved[id].flags.served
  }
}
