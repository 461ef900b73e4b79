// Works out which front items leave their lanes in the next tick, and by which way. Only splitters
// need it, since a splitter's choice depends on what moves ahead of it, and the other way round.
//
// Each lane that has room offers its place to the items that wait for it, in turn. An item accepts
// the first place that it's offered, and only gives that up for the one that it favors. Either way
// it leaves, so room that it has made is never taken back. So the order of the offers makes no
// difference, and no item accepts more than two.
//
// Then the full loops that are left standing turn.
import ./traffic { Departure, LaneId, Traffic, lane_of }

// An item that `waits` has had no offer. The search for loops has it `on_path`, until it finds that
// the item leaves or `stays`.
type Fate = waits | on_path | stays | takes_wanted | takes_fallback

// One is kept from tick to tick, for its memory.
pub type Forecast {
  // What becomes of each lane's front item.
  fates: List<Fate> = [],

  // The lanes that have a place to offer.
  offering: List<LaneId> = [],

  // In a search for loops, each of these lanes has the turn at the one before it.
  path: List<LaneId> = [],

  pub readonly departures: List<Departure> = [],
}

pub fn Forecast.new() -> Forecast { Forecast {} }

// It starts from the pages that are awake, and only visits a stalled lane if there's room ahead.
pub fn Forecast.update(edit self, traffic: Traffic) {
  @departures.clear()
  @fates.clear()
  if not traffic.has_splitters() or traffic.is_asleep() { return }
  @fates.grow_to(traffic.id_limit(), :waits)
  traffic.each_with_place(id => @offer_from(traffic, id))
  traffic.each_search_start(id => @turn_loops_behind(traffic, id))
  @turn_unlocked_loops(traffic)
  for edit each in @departures {
    each.way = traffic.exits(each.lane).choice.way(@fates[each.lane] is :takes_wanted)
  }
}

inline fn Forecast.leaves(self, id: LaneId) -> Bool {
  @fates[id] is :takes_wanted | :takes_fallback
}

// Offers a lane's place, and then each place that's made or given up as a result.
inline fn Forecast.offer_from(edit self, traffic: Traffic, first: LaneId) {
  var id = first
  loop {
    // A sink has a place for every side.
    _ = traffic.first_waiting(id, feeder => @offer(traffic, feeder, id) and not traffic.is_sink(id))
    id = @offering.pop() else return
  }
}

// Returns whether a lane's front item accepts a place in one of the lanes that it waits for.
inline fn Forecast.offer(edit self, traffic: Traffic, id: LaneId, target: LaneId) -> Bool {
  if @fates[id] is :waits {
    @leave(traffic, id, target)
    if traffic.is_backed_up(id) { @offering.push(id) }
  } else if @fates[id] is :takes_fallback and lane_of(traffic.wanted(id)) == target {
    @fates[id] = :takes_wanted
    @offering.push(lane_of(traffic.fallback(id)))
  } else {
    return false
  }

  true
}

inline fn Forecast.leave(edit self, traffic: Traffic, id: LaneId, target: LaneId) {
  @fates[id] = :takes_wanted
  if not traffic.is_splitter(id) { return }
  if lane_of(traffic.wanted(id)) != target { @fates[id] = :takes_fallback }

  // The way is filled in at the end, since it may yet change.
  @departures.push(Departure { lane: id, way: :first })
}

// A loop that's asleep may have been locked by an item that now leaves by its other way.
fn Forecast.turn_unlocked_loops(edit self, traffic: Traffic) {
  var done = 0
  while done < @departures.size {
    id = @departures[done].lane
    unused = if @fates[id] is :takes_wanted { traffic.fallback(id) } else { traffic.wanted(id) }
    if not traffic.is_sink(lane_of(unused)) { @turn_loops_behind(traffic, lane_of(unused)) }
    done += 1
  }
}

// Follows the lanes whose turn it is back from a full lane, passing over the items that leave. If
// they lead round, that loop turns. A splitter on it may have had the turn at the lane before it on
// the path, so the search goes on from there. No lane is on a path twice in a forecast.
fn Forecast.turn_loops_behind(edit self, traffic: Traffic, first: LaneId) {
  if not @add_to_path(traffic, first) { return }
  while @path.last() is some(id) {
    source = traffic.first_waiting(id, feeder => not @leaves(feeder)) else break
    if @fates[source] is :on_path {
      @turn_loop(traffic, source, id)
    } else if not @add_to_path(traffic, source) {
      break
    }
  }

  while @path.pop() is some(id) { @fates[id] = :stays }
}

// Returns false if the lane can't be on a loop that has yet to be found.
inline fn Forecast.add_to_path(edit self, traffic: Traffic, id: LaneId) -> Bool {
  if @fates[id] is not :waits or not traffic.is_backed_up(id) { return false }
  @fates[id] = :on_path
  @path.push(id)
  true
}

// Turns the loop that's at the end of the path, and takes it off.
fn Forecast.turn_loop(edit self, traffic: Traffic, first: LaneId, last: LaneId) {
  start = @path.find_last_where(id => id == first) else panic("the loop is on the path")
  @leave(traffic, first, last)
  for index in start + 1..@path.size { @leave(traffic, @path[index], @path[index - 1]) }
  @path.truncate(start)
}
