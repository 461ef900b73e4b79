// Finds out why items can't move. It's worked out on request, so a tick pays nothing for it.
//
// A forecast gives each splitter one exit to follow, so a search never branches.
import ./forecast { Forecast }
import ./layout { Layout }
import ./pieces { Tile }
import ./traffic { LaneId, Traffic, closed, lane_of }

// - dead_end: nothing takes the item where this belt, sorter or splitter sends it.
// - merge: there's room, but it's another input's turn.
// - gridlock: a loop is full, and it's the turn of a piece outside it to enter at this merge.
pub type Cause = dead_end | merge | gridlock

pub data Blame { junction: Tile, cause: Cause }

// All the items that one junction is holding up, however far back they are.
pub data Jam { junction: Tile, cause: Cause, items: Size }

// What's known of a lane's front item. Any other value is the position of its jam in a list.
type Finding = i32

const untraced: Finding = -1
const on_path: Finding = -2
const moves: Finding = -3

pub fn all(traffic: Traffic) -> List<Jam> {
  forecast = Forecast.of(traffic)
  var findings = List.filled(traffic.id_limit(), untraced)
  var jams = List<Jam>(), path = List<LaneId>()
  traffic.each_with_front_item(id => {
    if findings[id] == untraced {
      trace(traffic, forecast, id, edit findings, edit jams, edit path)
    }

    if findings[id] != moves { jams[findings[id]].items += traffic.jam_size(id) }
  })

  // A merge is listed once for each input that it's holding up.
  jams.sort_by(jam => (jam.junction.y, jam.junction.x, Int(jam.cause)))
  var combined = List<Jam>()
  combined.reserve_exact(jams.size)
  for jam in jams {
    if edit combined.last() is some(last)
        and (last.junction, last.cause) == (jam.junction, jam.cause) {
      last.items += jam.items
    } else {
      combined.push(jam)
    }
  }

  combined
}

// Follows a lane's front item through the full lanes ahead of it, and records a finding for each.
// The holdup that's farthest ahead gets the blame, since clearing a nearer one would move nothing.
inline fn trace(
  traffic: Traffic,
  forecast: Forecast,
  first: LaneId,
  edit findings: [Finding],
  edit jams: List<Jam>,
  edit path: List<LaneId>,
) {
  var finding = moves, id = first
  while findings[id] == untraced {
    findings[id] = on_path
    path.push(id)
    id = full_lane_ahead(traffic, forecast, id) else break
    if findings[id] == on_path {
      finding = record(edit jams, gridlock(traffic, forecast, id))
    } else if findings[id] != untraced {
      finding = findings[id]
    }
  }

  while path.pop() is some(lane) {
    if finding == moves {
      finding = record(edit jams, own_holdup(traffic, forecast, lane))
    }

    findings[lane] = finding
  }
}

inline fn record(edit jams: List<Jam>, holdup: Blame?) -> Finding {
  blame = holdup else return moves
  jams.push(Jam { junction: blame.junction, cause: blame.cause, items: 0 })
  i32(jams.size - 1)
}

// Does the same for one tile, and keeps no findings. To notice a loop, it remembers where it was
// after each power of two of steps.
pub fn blame_at(layout: Layout, tile: Tile) -> Blame? {
  carrier = try layout.carrier_at(tile)
  traffic = layout.traffic
  if traffic.is_carousel(carrier.lane()) { return none }
  if traffic.jam_size(carrier.lane()) <= layout.slots_ahead(carrier) { return none }

  var blame: Blame? = none, id = carrier.lane(), remembered = id, steps = 0
  var forecast = Forecast()
  loop {
    if traffic.has_splitters() and forecast.is_blank() and meets_splitter(traffic, id) {
      forecast = Forecast.around(traffic, id)
    }

    blame = own_holdup(traffic, forecast, id) else blame
    id = full_lane_ahead(traffic, forecast, id) else return blame
    if id == remembered { return gridlock(traffic, forecast, id) else blame }
    steps += 1
    if steps.is_power_of_two() { remembered = id }
  }
}

// Returns whether a front item is a splitter's, or waits for the same lane as one.
fn meets_splitter(traffic: Traffic, id: LaneId) -> Bool {
  if traffic.is_splitter(id) { return true }
  ahead = lane_of(traffic.wanted(id))
  not traffic.is_sink(ahead)
    and traffic.first_waiting(ahead, rival => traffic.is_splitter(rival)) is not none
}

// Returns the lane that a front item wants to enter, if that only has room once its own leaves.
inline fn full_lane_ahead(traffic: Traffic, forecast: Forecast, id: LaneId) -> LaneId? {
  ahead = lane_of(forecast.exit_of(traffic, id))
  if traffic.is_sink(ahead) or not traffic.is_full(ahead) { none } else { ahead }
}

// Returns what would stop a lane's front item even if the lane ahead had room.
inline fn own_holdup(traffic: Traffic, forecast: Forecast, id: LaneId) -> Blame? {
  exit = forecast.exit_of(traffic, id)
  if exit == closed {
    return Blame { junction: traffic.ends_of(id).front, cause: :dead_end }
  }

  ahead = lane_of(exit)
  if traffic.is_sink(ahead) or forecast.has_turn(traffic, id, exit) { return none }
  Blame { junction: traffic.ends_of(ahead).back, cause: :merge }
}

// A full loop turns unless it lacks the turn at a merge. If there are several, the first in reading
// order is named, so that the answer doesn't depend on where the search began.
fn gridlock(traffic: Traffic, forecast: Forecast, first: LaneId) -> Blame? {
  var merges = List<Tile>(), id = first
  loop {
    if own_holdup(traffic, forecast, id) is some(blame) { merges.push(blame.junction) }
    id = lane_of(forecast.exit_of(traffic, id))
    if id == first { break }
  }

  Blame { junction: try merges.min_by(tile => (tile.y, tile.x)), cause: :gridlock }
}
