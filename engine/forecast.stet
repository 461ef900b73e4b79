// Works out which front items leave their lanes in the next tick, and by which way. Only splitters
// need it, since a splitter's choice depends on what moves ahead of it, and the other way round.
//
// Each lane that has room offers its place to the items that wait for it, in turn. An item accepts
// the first place that it's offered, and only gives that up for the one that it favors. Either way
// it leaves, so room that it has made is never taken back. So the order of the offers makes no
// difference, and no item accepts more than two.
import ./traffic { Departure, Inlet, LaneId, Traffic, lane_of }

type Fate = waits | takes_wanted | takes_fallback

// One is kept from tick to tick, for its memory.
pub type Forecast {
  // What becomes of each lane's front item.
  fates: List<Fate> = [],

  // The lanes that have a place to offer.
  offering: List<LaneId> = [],

  pub readonly departures: List<Departure> = [],
}

pub fn Forecast.new() -> Forecast { Forecast {} }

// It starts from the pages that are awake, and only visits a stalled lane if there's room ahead.
pub fn Forecast.update(edit self, traffic: Traffic) {
  @departures.clear()
  @fates.clear()
  if not traffic.has_splitters() or traffic.is_asleep() { return }
  @fates.grow_to(traffic.id_limit(), :waits)
  traffic.each_with_place(id => @offer_from(traffic, id))
  for edit each in @departures {
    each.way = traffic.exits(each.lane).choice.way(@fates[each.lane] is :takes_wanted)
  }
}

// Offers a lane's place, and then each place that's made or given up as a result.
inline fn Forecast.offer_from(edit self, traffic: Traffic, first: LaneId) {
  var id = first
  loop {
    // A sink has a place for every side.
    _ = traffic.first_waiting(id, (feeder, inlet) => {
      @offer(traffic, feeder, inlet) and not traffic.is_sink(id)
    })

    id = @offering.pop() else return
  }
}

// Returns whether a lane's front item accepts the place at one of its exits.
inline fn Forecast.offer(edit self, traffic: Traffic, id: LaneId, exit: Inlet) -> Bool {
  is_splitter = traffic.is_splitter(id)
  is_wanted = not is_splitter or traffic.wanted(id) == exit
  if @fates[id] is :waits {
    if traffic.is_backed_up(id) { @offering.push(id) }
    if is_splitter { @departures.push(Departure { lane: id, way: :first }) }
  } else if @fates[id] is :takes_fallback and is_wanted {
    @offering.push(lane_of(traffic.fallback(id)))
  } else {
    return false
  }

  @fates[id] = if is_wanted { :takes_wanted } else { :takes_fallback }
  true
}
