// A splitter's item waits at two exits, and has to leave by just one. So a tick is told which way
// each such item leaves, and withdraws it from the other before anything moves. From then on it's
// like any other item.
part of traffic

// A splitter whose front item leaves in this tick.
pub data Departure { lane: LaneId, way: Way }

// It panics unless the departures are just the splitters that are given a place.
internal fn Traffic.tick(edit self, departures: [Departure] = []) {
  proved require @is_sound()

  for each in departures {
    if not @is_splitter(each.lane) { panic("only a splitter is steered, and only once") }
    @set_choice(each.lane, choice.taking(each.way))
  }

  @move_items(departures)
  for each in departures {
    exits = @exits(each.lane)
    @set_choice(each.lane, choice.after_leaving(exits.choice, exits.mode))
  }
}

pub inline fn Traffic.has_splitters(self) -> Bool { @splitter_count > 0 }

pub inline fn Traffic.is_splitter(self, id: LaneId) -> Bool {
  @page(id).choices[column_of(id)].waits_at_both()
}

inline fn Traffic.set_choice(edit self, id: LaneId, chosen: Choice) {
  @withdraw(id)
  @page(id).choices[column_of(id)] = chosen
  @offer(id)
}

inline fn Traffic.check_leaving(self, steered: [Departure]) {
  for each in steered {
    if not gate.is_left(@gate(each.lane)) { panic("an item is only steered to a place") }
  }
}
