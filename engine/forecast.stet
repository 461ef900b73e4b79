// Works out which front items leave their lanes in the next tick, and by which way. Only splitters
// need it, since a splitter's choice depends on what moves ahead of it, and the other way round.
//
// Each lane that has room offers its place to the items that wait for it, in turn. An item accepts
// the first place that it's offered, and only gives that up for the one that it favors. Either way
// it leaves, so room that it has made is never taken back. So the order of the offers makes no
// difference, and no item accepts more than two.
//
// Then the full loops that are left standing turn. shortcuts.stet says why the tick's own search
// for them isn't enough.
import ./rows { columns }
import ./traffic { Departure, Inlet, LaneId, Shortcuts, Traffic, closed, lane_of }

// An item that `waits` has had no offer. The search for loops has it `on_path`, until it finds that
// the item leaves or `stays`.
type Fate = waits | on_path | stays | takes_wanted | takes_fallback

// One is kept from tick to tick, for its memory.
pub type Forecast {
  // What becomes of each lane's front item.
  fates: List<Fate> = [],

  // The lanes that have a place to offer.
  offering: List<LaneId> = [],

  // The lanes that searches for loops have found to stay, and then those of the current search, in
  // the order that it reached them.
  path: List<LaneId> = [],

  pub readonly departures: List<Departure> = [],
}

pub fn Forecast.new() -> Forecast { Forecast {} }

// Forecasts every lane, for a caller that can only read, and so can't use the layout's shortcuts.
pub fn Forecast.of(traffic: Traffic) -> Forecast {
  var forecast = Forecast(), no_shortcuts = Shortcuts()
  forecast.update(traffic, edit no_shortcuts)
  forecast
}

// It starts from the pages that are awake, and only visits a stalled lane if there's room ahead.
// The shortcuts have to be up to date.
pub fn Forecast.update(edit self, traffic: Traffic, edit shortcuts: Shortcuts) {
  @departures.clear()
  if not traffic.has_splitters() { return @fates.clear() }
  if traffic.is_asleep() { return }

  // A lane whose item has left is still awake in the next tick, so no other has a fate to forget.
  @fates.grow_to(traffic.id_limit(), :waits)
  traffic.each_awake_page(index => @fates[index * columns..index * columns + columns].fill(:waits))
  traffic.each_with_place(id => @offer_from(traffic, id))
  @settle_departures(traffic, edit shortcuts, 0)
  traffic.each_search_start(id => @turn_loops_behind(traffic, edit shortcuts, id))
  @turn_unlocked_loops(traffic, edit shortcuts)
  for id in @path { @fates[id] = :waits }
  @path.clear()
}

// Forecasts just the items that one lane's front item depends on. They're those that wait for the
// same lanes, those at the front of the full lanes ahead, and so on.
pub fn Forecast.around(traffic: Traffic, first: LaneId) -> Forecast {
  var forecast = Forecast { fates: List.filled(traffic.id_limit(), :stays) }
  var found = List<LaneId>(), places = List<LaneId>(), done = 0
  forecast.include(first, edit found)
  while done < found.size {
    exits = [traffic.wanted(found[done]), traffic.fallback(found[done])]
    for exit in exits[Int(exits[0] == exits[1])..] {
      ahead = lane_of(exit)
      if traffic.is_sink(ahead) {
        if exit != closed { places.push(ahead) }
        continue
      }

      traffic.each_waiting(ahead, rival => forecast.include(rival, edit found))
      if traffic.is_full(ahead) {
        forecast.include(ahead, edit found)
      } else if traffic.has_turn(exit) {
        places.push(ahead)  // Only one of the rivals has the turn, so the place is listed once.
      }
    }

    done += 1
  }

  for id in places { forecast.offer_from(traffic, id) }
  var no_shortcuts = Shortcuts()
  for id in found { forecast.turn_loops_behind(traffic, edit no_shortcuts, id) }
  forecast
}

inline fn Forecast.include(edit self, id: LaneId, edit found: List<LaneId>) {
  if replace(edit @fates[id], :waits) is :stays { found.push(id) }
}

// A blank forecast says that no splitter's item leaves.
pub inline fn Forecast.is_blank(self) -> Bool { @fates.is_empty() }

// Returns the exit that a front item takes. If it stays, that's the one that its blame follows.
pub inline fn Forecast.exit_of(self, traffic: Traffic, id: LaneId) -> Inlet {
  wanted = traffic.wanted(id)
  if wanted == closed or (not @is_blank() and @fates[id] is :takes_fallback) {
    traffic.fallback(id)
  } else {
    wanted
  }
}

// Returns whether a front item has the turn at its exit, among those that don't leave another way.
pub inline fn Forecast.has_turn(self, traffic: Traffic, id: LaneId, exit: Inlet) -> Bool {
  if @is_blank() { return traffic.has_turn(exit) }
  ahead = lane_of(exit)
  id == traffic.first_waiting(ahead, rival => {
    not @leaves(rival) or lane_of(@exit_of(traffic, rival)) == ahead
  })
}

inline fn Forecast.leaves(self, id: LaneId) -> Bool {
  @fates[id] is :takes_wanted | :takes_fallback
}

// Offers a lane's place, and then each place that's made or given up as a result.
inline fn Forecast.offer_from(edit self, traffic: Traffic, first: LaneId) {
  var id = first
  loop {
    if traffic.is_sink(id) {
      traffic.each_waiting(id, feeder => { _ = @offer(traffic, feeder, id) })
    } else {
      _ = traffic.first_waiting(id, feeder => @offer(traffic, feeder, id))
    }

    id = @offering.pop() else return
  }
}

// Returns whether a lane's front item accepts a place in one of the lanes that it waits for.
inline fn Forecast.offer(edit self, traffic: Traffic, id: LaneId, target: LaneId) -> Bool {
  if @fates[id] is :waits {
    @leave(traffic, id, target)
    if traffic.is_backed_up(id) { @offering.push(id) }
  } else if @fates[id] is :takes_fallback and lane_of(traffic.wanted(id)) == target {
    @fates[id] = :takes_wanted
    @offering.push(lane_of(traffic.fallback(id)))
  } else {
    return false
  }

  true
}

inline fn Forecast.leave(edit self, traffic: Traffic, id: LaneId, target: LaneId) {
  @fates[id] = :takes_wanted
  if not traffic.is_splitter(id) { return }
  if lane_of(traffic.wanted(id)) != target { @fates[id] = :takes_fallback }

  // The way is filled in later, since it may yet change.
  @departures.push(Departure { lane: id, way: :first })
}

// Fills in the ways of the departures from `first` on, once no offer can change them.
inline fn Forecast.settle_departures(
  edit self,
  traffic: Traffic,
  edit shortcuts: Shortcuts,
  first: Size,
) {
  for edit each in @departures[first..] {
    each.way = traffic.exits(each.lane).choice.way(@fates[each.lane] is :takes_wanted)
    shortcuts.cut_ways_of(traffic, each.lane)
  }
}

// A loop that's asleep may have been locked by an item that now leaves by its other way.
fn Forecast.turn_unlocked_loops(edit self, traffic: Traffic, edit shortcuts: Shortcuts) {
  var done = 0
  while done < @departures.size {
    id = @departures[done].lane
    unused = if @fates[id] is :takes_wanted { traffic.fallback(id) } else { traffic.wanted(id) }
    if not traffic.is_sink(lane_of(unused)) {
      @turn_loops_behind(traffic, edit shortcuts, lane_of(unused))
    }

    done += 1
  }
}

// Follows the lanes whose turn it is back from a full lane, passing over the items that leave. If
// they lead round, that loop turns. A splitter on it may have had the turn at the lane before it on
// the path, so the search goes on from there. No lane is on a path twice in a forecast.
inline fn Forecast.turn_loops_behind(
  edit self,
  traffic: Traffic,
  edit shortcuts: Shortcuts,
  first: LaneId,
) {
  start = @path.size
  if not @add_to_path(traffic, first) { return }
  var has_jumped = false
  while @path.size > start and @path.last() is some(id) {
    next = @first_to_stay(traffic, id) else break
    source = shortcuts.jump_from(next)
    if source != next { has_jumped = true }
    if @fates[source] is :on_path {
      earlier = @departures.size
      @turn_loop(traffic, source, has_jumped)
      @settle_departures(traffic, edit shortcuts, earlier)
    } else if not @add_to_path(traffic, source) {
      break
    }
  }

  for id in @path[start..] { @fates[id] = :stays }
}

// Returns false if the lane can't be on a loop that has yet to be found.
inline fn Forecast.add_to_path(edit self, traffic: Traffic, id: LaneId) -> Bool {
  if @fates[id] is not :waits or not traffic.is_backed_up(id) { return false }
  @fates[id] = :on_path
  @path.push(id)
  true
}

inline fn Forecast.first_to_stay(self, traffic: Traffic, id: LaneId) -> LaneId? {
  traffic.first_waiting(id, feeder => not @leaves(feeder))
}

// Turns the loop that's at the end of the path, and takes it off.
fn Forecast.turn_loop(edit self, traffic: Traffic, first: LaneId, has_jumped: Bool) {
  start = @path.find_last_where(id => id == first) else panic("the loop is on the path")
  if has_jumped { @retrace(traffic, start) }
  @leave(traffic, first, @path[@path.size - 1])
  for index in start + 1..@path.size { @leave(traffic, @path[index], @path[index - 1]) }
  @path.truncate(start)
}

// Follows that loop again with no shortcuts, so that the path has each of its lanes.
fn Forecast.retrace(edit self, traffic: Traffic, start: Size) {
  @path.truncate(start + 1)
  loop {
    source = @first_to_stay(traffic, @path[@path.size - 1]) else panic("the lanes lead round")
    if source == @path[start] { return }
    @path.push(source)
  }
}
