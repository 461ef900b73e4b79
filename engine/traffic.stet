// Moves items along lanes, and from each lane to the next.
//
// A tick has two passes. The first decides which front items leave their lanes, and moves nothing.
// The second advances each lane once. So no item can move twice, and the order of the lanes doesn't
// matter.
//
// A lane in which nothing changed falls asleep, and costs nothing until it's woken. That happens
// when the lane ahead pulls its front item, when a new item waits to enter it, or when it's edited.
import bitset { BitSet }
import ./merge
import ./pieces { Delivery, Direction, Kind, Piece, Tile }
import ./pool { Id, Pool }
import ./track { Track }

pub type LaneId = Id
pub type Exit = closed | sink | lane(LaneId)

// A run of belts. Items only enter it at the back tile, and only leave it from the front one.
pub data Lane {
  track: Track,
  front: Tile,
  front_piece: Piece,

  // The lane's belts, front first, by their ids in the layout.
  belts: List<Id> = [],

  // What's on each side of the front tile, and which lanes lead onto each side of the back one.
  exits: [Exit; 4] = [Exit.closed; 4],
  feeders: [LaneId?; 4] = [none; 4],
  is_merge: Bool = false,
  last_served: Direction = merge.served_at_first,

  // The way that the item in the front slot wants to go, if there is one.
  heading: Direction? = none,

  // What the first pass decided. The second pass clears both.
  front_leaves: Bool = false,
  entering: Kind? = none,

  // The last tick that searched this lane for a full loop.
  searched_at: Int = 0,
}

pub inline fn Lane.next_exit(self) -> Exit { @exits[Int(@heading else return :closed)] }

inline fn Lane.update_heading(edit self) {
  @heading = if @track.front() is some(kind) { @front_piece.way_out(kind) } else { none }
}

pub type Traffic {
  pub lanes: Pool<Lane>,
  pub deliveries: List<Delivery> = [],
  pub readonly ticks: Int = 0,

  // The lanes that the next tick looks at, and those that the current one advances.
  awake: BitSet = BitSet(),
  moving: BitSet = BitSet(),

  // The full lanes that the first pass hasn't yet found a way out for.
  full: List<LaneId> = [],
}

pub fn Traffic.new() -> Traffic { Traffic { lanes: Pool() } }

pub fn Traffic.awake_count(self) -> Size { @awake.count() }

// This has to be called after any change to a lane's items or links, other than by a tick.
pub fn Traffic.wake(edit self, id: LaneId) {
  edit lane = @lanes.at(id)
  lane.update_heading()
  @awake.add(id)
  for exit in lane.exits {
    if exit is :lane(target) { @awake.add(target) }
  }
}

// The caller has to relink the lanes that led to or from this one.
pub fn Traffic.remove(edit self, id: LaneId) -> Lane {
  @awake.remove(id)
  @lanes.remove(id)
}

pub fn Traffic.tick(edit self) {
  @ticks += 1
  @decide()
  @advance()
}

fn Traffic.decide(edit self) {
  for index in @awake.iter() {
    id = u32(index)
    edit lane = @lanes.at(id)
    if lane.next_exit() is :sink {
      lane.front_leaves = true
      @deliveries.push(lane.delivery(@ticks))
    }

    // With a gap anywhere in the lane, the last slot will be free once the lane has advanced.
    if lane.front_leaves or not lane.track.is_full() {
      pull(edit @lanes, edit @moving, id)
    } else {
      @full.push(id)
    }
  }

  // A full loop has no gap to start from, but each of its items can take the place of the next.
  for id in @full {
    if not @lanes.at(id).front_leaves and is_in_full_loop(edit @lanes, id, @ticks) {
      pull(edit @lanes, edit @moving, id)
    }
  }

  @full.clear()
  @moving.add_all(@awake)
  @awake.clear()
}

fn Lane.delivery(self, tick: Int) -> Delivery {
  heading = @heading else panic("a lane that delivers has a front item")
  sink = @front.neighbor(heading) else panic("a sink is on a tile")
  Delivery { tick, sink, kind: @track.items()[0] }
}

// Lets an item into a lane that will have room for it. If the item comes from a full lane, that
// makes room there too, and so on back, which is how a whole queue starts in the same tick.
inline fn pull(edit lanes: Pool<Lane>, edit moving: BitSet, first: LaneId) {
  var id = first
  while lanes.at(id).entering is none {
    (side, feeder) = next_feeder(lanes, id) else return
    lanes.at(id).last_served = side
    lanes.at(id).entering = lanes.at(feeder).track.items()[0]
    lanes.at(feeder).front_leaves = true
    moving.add(feeder)
    if not lanes.at(feeder).track.is_full() { return }
    id = feeder
  }
}

// Follows the lanes whose turn it is back from a full lane, to see whether they lead round to it. A
// lane has the turn at one other lane at most, so a search that meets an earlier one can stop.
fn is_in_full_loop(edit lanes: Pool<Lane>, first: LaneId, tick: Int) -> Bool {
  var id = first
  while lanes.at(id).track.is_full() and lanes.at(id).searched_at != tick {
    lanes.at(id).searched_at = tick
    (_, feeder) = next_feeder(lanes, id) else return false
    if feeder == first { return true }
    id = feeder
  }

  false
}

// Returns the lane that has an item waiting to enter this one, and whose turn it is.
pub inline fn next_feeder(lanes: Pool<Lane>, id: LaneId) -> (Direction, LaneId)? {
  lane = lanes.at(id)
  var waiting = [false; 4]
  for side in Direction.all {
    feeder = lane.feeders[Int(side)] else continue
    waiting[Int(side)] = lanes.at(feeder).heading == side.opposite()
  }

  side = try merge.next_side(waiting, lane.last_served)
  (side, lane.feeders[Int(side)] else panic("only a side with a feeder waits"))
}

fn Traffic.advance(edit self) {
  for index in @moving.iter() {
    edit lane = @lanes.at(u32(index))
    front_leaves = replace(edit lane.front_leaves, false)
    if not lane.track.advance(front_leaves, lane.entering.take()) { continue }
    @awake.add(index)

    if front_leaves or lane.heading is none {
      lane.update_heading()
      if lane.next_exit() is :lane(target) { @awake.add(target) }
    }
  }

  @moving.clear()
}
