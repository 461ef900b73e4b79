// Finds out why items can't move. It's worked out on request, so a tick pays nothing for it.
import ./layout { Layout }
import ./pieces { Tile }
import ./traffic { LaneId, closed, lane_of }

// - dead_end: nothing takes the item where this belt or sorter sends it.
// - merge: there's room, but it's another input's turn.
// - gridlock: a loop is full, and it's the turn of a belt outside it to enter at this merge.
pub type Cause = dead_end | merge | gridlock

pub data Blame { junction: Tile, cause: Cause }

// All the items that one junction is holding up, however far back they are.
pub data Jam { junction: Tile, cause: Cause, items: Size }

// What's holding up the front item of each lane that has been traced.
type Traced = Map<LaneId, Blame?>

pub fn all(layout: Layout) -> List<Jam> {
  var traced = Traced(), counts = Map<Blame, Int>()
  for index in 0..layout.traffic.id_limit() {
    id = u32(index)
    if layout.traffic.wanted(id) is none { continue }
    if trace(layout, id, edit traced) is some(blame) {
      counts.get_or_insert(blame, 0) += layout.traffic.jam_size(id)
    }
  }

  counts
    .map((blame, items) => Jam { junction: blame.junction, cause: blame.cause, items })
    .sorted_by(jam => (jam.junction.y, jam.junction.x, Int(jam.cause)))
}

pub fn blame_at(layout: Layout, tile: Tile) -> Blame? {
  belt = try layout.belt_at(tile)
  if layout.traffic.jam_size(belt.lane()) <= layout.slots_ahead(belt) { return none }
  var traced = Traced()
  trace(layout, belt.lane(), edit traced)
}

// Follows a lane's front item through the full lanes ahead of it. The holdup that's farthest ahead
// gets the blame, since clearing a nearer one would move nothing.
fn trace(layout: Layout, first: LaneId, edit traced: Traced) -> Blame? {
  var path = List<LaneId>(), on_path = Set<LaneId>(), blame: Blame? = none, id = first
  loop {
    if traced.get(id) is some(known) {
      blame = known
      break
    }

    if on_path.has(id) {
      blame = gridlock(layout, path[(path.find(id) else panic("it's on the path"))..])
      break
    }

    path.push(id)
    on_path.add(id)
    ahead = lane_of(layout.traffic.wanted(id) else break)
    if layout.traffic.is_sink(ahead) or not layout.traffic.is_full(ahead) { break }
    id = ahead
  }

  for lane in reverse path {
    blame = blame else own_holdup(layout, lane)
    traced[lane] = blame
  }

  blame
}

// Returns what would stop a lane's front item even if the lane ahead had room.
fn own_holdup(layout: Layout, id: LaneId) -> Blame? {
  traffic = layout.traffic
  exit = try traffic.wanted(id)
  if exit == closed {
    return Blame { junction: traffic.ends_of(id).front, cause: :dead_end }
  }

  ahead = lane_of(exit)
  if traffic.is_sink(ahead) or traffic.next_feeder(ahead) == id { return none }
  Blame { junction: traffic.ends_of(ahead).back, cause: :merge }
}

// A full loop turns unless it lacks the turn at a merge. If there are several, the first in reading
// order is named, so that the answer doesn't depend on where the search began.
fn gridlock(layout: Layout, ring: [LaneId]) -> Blame? {
  merges = ring.filter_map(id => own_holdup(layout, id)?.junction)
  Blame { junction: try merges.min_by(tile => (tile.y, tile.x)), cause: :gridlock }
}
