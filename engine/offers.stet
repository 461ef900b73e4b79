// An item in a front slot is always on offer: the gate of the lane that it wants to enter has a bit
// set for it, and a splitter's item is on offer at both of its exits. Anything that changes a
// lane's front or its exits has to withdraw the offer first, and then make it again.
part of traffic

inline fn Traffic.has_offer(self, id: LaneId) -> Bool {
  claim id < lanes_in(@pages).size
  claim result
    == (lanes_in(@pages)[id].role is :lane and front_of(lanes_in(@pages)[id].slots) is not none)

  @page(id).role is :lane and @page(id).tracks.has(column_of(id), 0)
}

// Returns where the item in the front slot wants to go. There has to be one.
pub inline fn Traffic.wanted(self, id: LaneId) -> Inlet {
  spec lane = lanes_in(@pages)[id]

  claim id < lanes_in(@pages).size and result == lane.exits.for_kind(lane.front_kind)
  claim if @is_sound() and lane.role is :lane and front_of(lane.slots) is not none {
    result == lane.wanted()
  }

  proof if @is_sound() and id < lanes_in(@pages).size { lane_is_sound(@network(), id, no_id) }
  @page(id).exit_for(column_of(id), @page(id).front_kinds[column_of(id)])
}

// Returns the other inlet at which a splitter's item waits. Any other item only has the one.
pub inline fn Traffic.fallback(self, id: LaneId) -> Inlet {
  spec lane = lanes_in(@pages)[id]

  claim id < lanes_in(@pages).size and result == lane.exits.fallback_for(lane.front_kind)

  @page(id).fallback_for(column_of(id), @page(id).front_kinds[column_of(id)])
}

fn Traffic.offer(edit self, id: LaneId) {
  spec withdrawn = if (old self).is_sound() { no_id } else { id }

  proved require @is_sound() or @network().is_sound_but_for(id)
  claim @has_items_of(old self) and @exits_of(id) == (old self).exits_of(id)
  claim @junctions() == (old self).junctions()

  @stir(id)
  proof stirring_is_sound((old self).network(), id, withdrawn)
  spec stirred = @network()
  if @has_offer(id) {
    offer_front(edit @pages, edit @awake, page_of(id), column_of(id))
    proof offering_is_sound(stirred, id, withdrawn)
  } else {
    proof nothing_is_offered(stirred, id)
  }
}

// Offers a lane's front item to the lane that its kind sends it to, or to both of a splitter's.
inline fn offer_front(edit pages: [Page], edit awake: [Bool], index: Size, column: Column) {
  spec id = index * columns + column
  spec before = lanes_in(old pages)

  proved require id < before.size
    and before[id].role is :lane
    and front_of(before[id].slots) is not none
  claim before[id].leads_below(before.size) and lanes_in(pages) == offered(before, id)
  claim before[id].leads_below(awake.size * columns) and awake == woken_by(before[id], old awake)
  claim packed.fits(front_of(before[id].slots) else 0, before[id].width)

  edit page = pages[index]
  kind = page.tracks.first_kind(column)
  page.front_kinds[column] = kind
  exit = page.exit_for(column, kind)
  is_splitter = page.choices[column] is not :by_kind
  proof lane_is_replaced(old pages, pages, id)
  prove exit == before[id].wanted()
    and lanes_in(pages) == before.with_item_at(id, Lane { ..before[id], front_kind: kind })

  wait_at(edit pages, edit awake, exit)
  if is_splitter {
    wait_at(edit pages, edit awake, pages[index].fallback_for(column, kind))
  }
}

inline fn wait_at(edit pages: [Page], edit awake: [Bool], exit: Inlet) {
  claim exit / 4 < lanes_in(old pages).size
    and lanes_in(pages) == with_waiting(lanes_in(old pages), exit, true)
  claim exit / 4 / columns < awake.size
    and awake == (old awake).with_item_at(exit / 4 / columns, true)

  target = lane_of(exit)
  edit waited_for = pages[page_of(target)].gates[column_of(target)]
  waited_for = gate.with_waiting(waited_for, side_of(exit))
  awake[page_of(target)] = true
}

inline fn Traffic.withdraw(edit self, id: LaneId) {
  proved require @is_sound()
  claim @network().is_sound_but_for(id) and @loads() == (old self).loads()
  claim id < lanes_in(@pages).size and lanes_in(@pages)[id].exits == lanes_in(old @pages)[id].exits
  claim @junctions() == (old self).junctions()

  if not @has_offer(id) {
    proof nothing_is_offered(@network(), id)
    return
  }

  (exit, fallback) = (@wanted(id), @fallback(id))
  @stop_waiting_at(exit)
  if fallback != exit { @stop_waiting_at(fallback) }
  proof withdrawing_is_sound((old self).network(), id, exit, fallback)
}

inline fn Traffic.stop_waiting_at(edit self, exit: Inlet) {
  claim exit / 4 < lanes_in(old @pages).size
  claim if (old self).network().has(exit / 4) { @network() == (old self).network().cleared(exit) }

  @set_gate(lane_of(exit), gate.without_waiting(@gate(lane_of(exit)), side_of(exit)))
  @stir(lane_of(exit))
}

// Returns whether a lane is full, and an item is waiting to enter it.
pub inline fn Traffic.is_backed_up(self, id: LaneId) -> Bool { gate.is_backed_up(@gate(id)) }

// An item has to be waiting at the inlet.
pub inline fn Traffic.has_turn(self, inlet: Inlet) -> Bool {
  gate.turn(@gate(lane_of(inlet))) == side_of(inlet)
}

// Asks about each lane whose item is waiting for this one, in turn, and returns the first to pass.
pub inline fn Traffic.first_waiting(self, id: LaneId, passes: fn(LaneId) -> Bool) -> LaneId? {
  page = @page(id)
  var state = page.gates[column_of(id)]
  while gate.is_waited_for(state) {
    state = gate.admitted(state)
    feeder = page.feeders[gate.served_index(state)][column_of(id)]
    if passes(feeder) { return feeder }
  }

  none
}

pub inline fn Traffic.each_waiting(self, id: LaneId, visit: fn(LaneId)) {
  _ = @first_waiting(id, feeder => {
    visit(feeder)
    false
  })
}

pub inline fn Traffic.last_served(self, id: LaneId) -> Direction { gate.last_served(@gate(id)) }

internal inline fn Traffic.set_last_served(edit self, id: LaneId, side: Direction) {
  proved require @is_sound()
  claim @has_items_of(old self)

  @set_gate(id, gate.with_last_served(@gate(id), side))
  proof turns_are_free((old self).network(), id, Int(side))
}
