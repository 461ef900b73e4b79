// A splitter's item waits at two exits, and has to leave by just one. So a tick is told which way
// each such item leaves, and withdraws it from the other before anything moves. From then on it's
// like any other item.
part of traffic

// A splitter whose front item leaves in this tick.
pub data Departure { lane: LaneId, way: Way }

// It panics unless the departures are just the splitters that are given a place. The shortcuts have
// to be up to date.
internal fn Traffic.tick(edit self, edit shortcuts: Shortcuts, departures: [Departure]) {
  proved require @is_sound()
  claim @is_sound() and @ticks == old @ticks + 1
  claim any moves: Moves { is_whole_tick(old self, self, moves.steered, moves.leaves) }

  // Every slot of a carousel moves on by one.
  claim every id: LaneId {
    if (old self).role_of(id) == Role.carousel and (old self).slots(id).size > 0 {
      @slots(id) == slots.rotated((old self).slots(id), 1)
    }
  }

  // No item is lost or duplicated.
  claim every kind: Kind { @count_of(kind) == (old self).count_of(kind) }

  @steer(departures)
  if not departures.is_empty() { @cut_outdated(edit shortcuts) }
  spec steered = self
  leaves = @move_items(edit shortcuts, departures)
  spec moved = self
  @unsteer(departures)
  proof steps_make_a_tick(old self, steered, moved, self, departures, leaves)
}

// The lanes once the splitters are steered, and whether each lane's front item leaves it.
spec data Moves { steered: List<Lane>, leaves: List<Bool> }

spec fn is_whole_tick(before: Traffic, after: Traffic, steered: [Lane], leaves: [Bool]) -> Bool {
  opaque

  are_steered(lanes_in(before.pages), steered, lanes_in(after.pages), leaves)
    and is_one_tick(steered, lanes_in(after.pages), leaves)
    and every delivery: Delivery {
      // Each item that's waiting at a sink is delivered there once, and nothing else is.
      after.deliveries().count_of(delivery)
        == before.deliveries().count_of(delivery)
          + bound_for(steered, before.ends, after.ticks, delivery)
    }
}

// Steering moves no item and changes no turn, and each item is still on offer wherever it waits.
spec fn are_steered(before: [Lane], steered: [Lane], after: [Lane], leaves: [Bool]) -> Bool {
  opaque

  before.size == steered.size == after.size == leaves.size
    and are_offered(steered, no_id)
    and loads_of(steered) == loads_of(before)
    and every id in 0..before.size {
      steered[id].feeders == before[id].feeders
        and steered[id].flags.served == before[id].flags.served
        and keeps_favor(before[id].exits, steered[id].exits, after[id].exits, leaves[id])
    }
}

// When its item leaves, an even splitter comes to favor the way that the item didn't take, and an
// overflow splitter favors its first. A tick changes no other exits.
spec fn keeps_favor(before: Exits, steered: Exits, after: Exits, leaves: Bool) -> Bool {
  if not leaves or before.choice is not :favors_first | :favors_second {
    return steered == before and after == before
  }

  favors_second = before.mode is :even and steered.choice is :takes_first
  steered.choice is :takes_first | :takes_second
    and steered == Exits { ..before, choice: steered.choice }
    and after
      == Exits { ..before, choice: if favors_second { :favors_second } else { :favors_first } }
}

fn Traffic.steer(edit self, departures: [Departure]) {
  proved require @is_sound()
  claim @has_items_of(old self) and have_chosen((old self).junctions(), @junctions(), departures)

  for done, each in departures {
    invariant have_chosen((old self).junctions(), @junctions(), departures[..done])

    if not @is_splitter(each.lane) { panic("only a splitter is steered, and only once") }
    proof one_more_chooses((old self).junctions(), @junctions(), departures, done)
    @set_choice(each.lane, choice.taking(each.way))
  }
}

fn Traffic.unsteer(edit self, departures: [Departure]) {
  proved require @is_sound()
  claim @has_items_of(old self) and have_left((old self).junctions(), @junctions(), departures)

  for done, each in departures {
    invariant have_left((old self).junctions(), @junctions(), departures[..done])

    exits = @exits(each.lane)
    proof one_more_leaves((old self).junctions(), @junctions(), departures, done)
    @set_choice(each.lane, choice.after_leaving(exits.choice, exits.mode))
  }
}

pub inline fn Traffic.has_splitters(self) -> Bool { @splitter_count > 0 }

pub inline fn Traffic.is_splitter(self, id: LaneId) -> Bool {
  claim id < @junctions().size and result == @junctions()[id].exits.choice.waits_at_both()

  @page(id).choices[column_of(id)].waits_at_both()
}

inline fn Traffic.set_choice(edit self, id: LaneId, chosen: Choice) {
  proved require @is_sound()
  claim @has_items_of(old self)
  claim id < @junctions().size and @junctions() == with_choice((old self).junctions(), id, chosen)

  @withdraw(id)
  spec withdrawn = self
  @page(id).choices[column_of(id)] = chosen
  proof choosing_is_sound(withdrawn.network(), lanes_in(@pages), id, chosen)
  @offer(id)
}

inline fn Traffic.check_leaving(self, steered: [Departure]) {
  claim are_leaving(lanes_in(@pages), steered)

  for each in steered {
    if @page(each.lane).role is not :lane or not gate.is_left(@gate(each.lane)) {
      panic("an item is only steered to a place")
    }
  }
}
