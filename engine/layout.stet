// Keeps the grid of pieces, and the lanes that stand for it, in step.
//
// Belts that follow one another are joined into one lane, and a lane is cut wherever an item could
// enter or leave it. Callers can't tell where the lanes end, except by the speed.
import ./grid { Grid }
import ./merge
import ./pieces { Direction, Kind, Piece, Tile }
import ./pool { Id, Pool }
import ./track { Track }
import ./traffic { Exit, Lane, LaneId, Traffic }

// Belts aren't joined into lanes longer than this, 64 words. That bounds the cost of an edit, and
// lets the stalled part of a long line sleep while the rest of it moves.
const max_lane_slots = 4096

// A belt is the `index`th from the front of its lane.
pub data Belt { tile: Tile, lane: LaneId, index: u32 }

// Every piece but a sink has a Belt.
type Cell { piece: Piece, belt: Id? }

pub type Layout {
  pub readonly slots_per_belt: Size,
  lane_limit: Size,
  pub traffic: Traffic,
  grid: Grid<Cell> = Grid(),
  belts: Pool<Belt>,
}

pub fn Layout.new(slots_per_belt: Size, lane_limit: Size = max_lane_slots) -> Layout {
  Layout { slots_per_belt, lane_limit, traffic: Traffic(), belts: Pool() }
}

pub fn Layout.piece_at(self, tile: Tile) -> Piece? { @grid.get(tile)?.piece }

pub fn Layout.belt_at(self, tile: Tile) -> Belt? { @belts.at(try @grid.get(tile)?.belt) }

// The tile has to be empty.
pub fn Layout.lay(edit self, tile: Tile, piece: Piece) {
  var touched = around(tile)
  for side in Direction.all {
    if @exit_from(tile, piece, side) is not :lane(_) { continue }
    next = tile.neighbor(side) else panic("an exit leads to a tile")
    if @cut_behind(next) is some(behind) { touched.push(behind) }
  }

  belt = if piece is :sink { none } else { @add_belt(tile, piece) }
  @grid.add(tile, Cell { piece, belt })
  @mend(touched)
}

// Removes whatever is on a tile, and returns the items that it carried, front first.
pub fn Layout.remove(edit self, tile: Tile) -> List<Kind> {
  items = if @grid.get(tile)?.belt is some(id) { @remove_belt(id) } else { [] }
  @grid.remove(tile)
  @mend(around(tile))
  items
}

// Cuts a belt's lane on both sides of it, and removes the lane that's left between the cuts.
fn Layout.remove_belt(edit self, id: Id) -> List<Kind> {
  belt = @belts.at(id)
  _ = @cut_behind(belt.tile)
  if belt.index > 0 {
    ahead = @traffic.lanes.at(belt.lane).belts[belt.index - 1]
    _ = @cut_behind(@belts.at(ahead).tile)
  }

  lane = @traffic.remove(@belts.remove(id).lane)
  copy lane.track.items()
}

// Returns a tile and its neighbors.
fn around(tile: Tile) -> List<Tile> {
  [tile] + Direction.all.filter_map(side => tile.neighbor(side))
}

// Relinks the lanes at some tiles after an edit, and then joins those that can be joined.
fn Layout.mend(edit self, tiles: [Tile]) {
  for tile in tiles {
    if @belt_at(tile) is some(belt) { @link(belt.lane) }
  }

  for tile in tiles {
    if @belt_at(tile) is some(belt) { @join_both_ways(belt.lane) }
  }
}

// Adds a belt as a lane of its own.
fn Layout.add_belt(edit self, tile: Tile, piece: Piece) -> Id {
  lane = @traffic.lanes.add(Lane { track: Track(@slots_per_belt), front: tile, front_piece: piece })
  id = @belts.add(Belt { tile, lane, index: 0 })
  @traffic.lanes.at(lane).belts.push(id)
  id
}

pub fn Layout.back_of(self, id: LaneId) -> Tile {
  @belts.at(@traffic.lanes.at(id).belts.last() else panic("a lane has a belt")).tile
}

// Returns where the items go that a piece sends to one side.
fn Layout.exit_from(self, tile: Tile, piece: Piece, side: Direction) -> Exit {
  if not piece.sends_to(side) { return :closed }
  next = @grid.get(tile.neighbor(side) else return :closed) else return :closed
  if next.piece.sends_to(side.opposite()) { return :closed }
  :lane(@belts.at(next.belt else return :sink).lane)
}

// Returns the lane that a piece takes items from on one side.
fn Layout.feeder_of(self, tile: Tile, piece: Piece, side: Direction) -> LaneId? {
  if piece.sends_to(side) { return none }
  previous = try @grid.get(try tile.neighbor(side))
  if not previous.piece.sends_to(side.opposite()) { return none }
  @belts.at(try previous.belt).lane
}

// Works out a lane's exits and feeders from the grid, and points those lanes back at it.
fn Layout.link(edit self, id: LaneId) {
  front = @traffic.lanes.at(id).front
  front_piece = @traffic.lanes.at(id).front_piece
  back = @back_of(id)
  back_piece = @piece_at(back) else panic("a lane's belts are on the grid")
  var exits = [Exit.closed; 4], feeders: [LaneId?; 4] = [none; 4]
  for side in Direction.all {
    exits[Int(side)] = @exit_from(front, front_piece, side)
    feeders[Int(side)] = @feeder_of(back, back_piece, side)
  }

  edit lanes = @traffic.lanes
  for side in Direction.all {
    facing = Int(side.opposite())
    if exits[Int(side)] is :lane(target) { lanes.at(target).feeders[facing] = id }
    if feeders[Int(side)] is some(feeder) { lanes.at(feeder).exits[facing] = :lane(id) }
  }

  edit lane = lanes.at(id)
  lane.exits = exits
  lane.feeders = feeders

  // Only a merge has a history. Anywhere else it would depend on where the lanes happen to end.
  if not lane.is_merge { lane.last_served = merge.served_at_first }
  lane.is_merge = feeders.count(feeder => feeder is not none) > 1
  @traffic.wake(id)
}

// Makes a belt the back of its lane. If there were belts behind it, they become a new lane, and the
// front tile of that is returned.
fn Layout.cut_behind(edit self, tile: Tile) -> Tile? {
  belt = @belt_at(tile) else panic("only a belt is cut")
  kept = Int(belt.index) + 1
  edit lane = @traffic.lanes.at(belt.lane)
  front = @belts.at(try lane.belts.get(kept)).tile
  behind = Lane {
    track: lane.track.split_off(kept * @slots_per_belt),
    belts: lane.belts.split_off(kept),
    is_merge: replace(edit lane.is_merge, false),
    last_served: lane.last_served,
    front,
    front_piece: @piece_at(front) else panic("a lane's belts are on the grid"),
  }

  id = @traffic.lanes.add(behind)
  @renumber(id, 0)
  @link(id)
  @link(belt.lane)
  front
}

fn Layout.join_both_ways(edit self, id: LaneId) {
  for side in Direction.all {
    if @traffic.lanes.at(id).feeders[Int(side)] is some(feeder) and @lane_to_join(feeder) == id {
      @join(id, feeder)
      break
    }
  }

  if @lane_to_join(id) is some(ahead) { @join(ahead, id) }
}

// Returns the lane ahead of this one, if nothing but the two of them meets there.
fn Layout.lane_to_join(self, id: LaneId) -> LaneId? {
  lane = @traffic.lanes.at(id)
  :belt(direction) = lane.front_piece else return none
  :lane(ahead_id) = lane.exits[Int(direction)] else return none
  ahead = @traffic.lanes.at(ahead_id)
  fits = ahead.track.size + lane.track.size <= @lane_limit
  if ahead_id != id and not ahead.is_merge and fits { ahead_id } else { none }
}

fn Layout.join(edit self, id: LaneId, behind_id: LaneId) {
  behind = @traffic.remove(behind_id)
  edit lane = @traffic.lanes.at(id)
  first_new = lane.belts.size
  lane.track.append(behind.track)
  lane.belts.extend(behind.belts)
  lane.is_merge = behind.is_merge
  lane.last_served = behind.last_served
  @renumber(id, first_new)
  @link(id)
}

// Tells a lane's belts where they now are, from one of them back.
fn Layout.renumber(edit self, id: LaneId, from: Size) {
  ids = @traffic.lanes.at(id).belts
  for index in from..ids.size {
    edit belt = @belts.at(ids[index])
    belt.lane = id
    belt.index = u32(index)
  }
}
