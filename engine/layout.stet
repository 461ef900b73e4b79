// Keeps the grid of pieces, and the lanes that stand for it, in step.
import arrays
import ./merge
import ./pieces { Direction, Piece, Tile }
import ./pool { Id, Pool }
import ./track { Track }
import ./traffic { Exit, Lane, LaneId, Traffic }

// A belt is the `index`th from the front of its lane.
pub data Belt { tile: Tile, lane: LaneId, index: u32 }

// Every piece but a sink has a Belt.
type Cell { piece: Piece, belt: Id? }

pub type Layout {
  pub readonly slots_per_belt: Size,
  pub traffic: Traffic,
  grid: Map<Tile, Cell> = Map(),
  belts: Pool<Belt>,
}

pub fn Layout.new(slots_per_belt: Size) -> Layout {
  Layout { slots_per_belt, traffic: Traffic(), belts: Pool() }
}

pub fn Layout.piece_at(self, tile: Tile) -> Piece? { @grid.get(tile)?.piece }

pub fn Layout.belt_at(self, tile: Tile) -> Belt? { @belts.at(try @grid.get(tile)?.belt) }

// The tile has to be empty.
pub fn Layout.lay(edit self, tile: Tile, piece: Piece) {
  @grid[tile] = Cell { piece, belt: if piece is :sink { none } else { @add_belt(tile, piece) } }
  @link_at(tile)
  for side in Direction.all {
    if tile.neighbor(side) is some(neighbor) { @link_at(neighbor) }
  }
}

// Adds a belt as a lane of its own.
fn Layout.add_belt(edit self, tile: Tile, piece: Piece) -> Id {
  lane = @traffic.lanes.add(Lane { track: Track(@slots_per_belt), front: tile, front_piece: piece })
  id = @belts.add(Belt { tile, lane, index: 0 })
  @traffic.lanes.at(lane).belts.push(id)
  id
}

pub fn Layout.back_of(self, id: LaneId) -> Tile {
  @belts.at(@traffic.lanes.at(id).belts.last() else panic("a lane has a belt")).tile
}

// Returns where the items go that a piece sends to one side.
fn Layout.exit_from(self, tile: Tile, piece: Piece, side: Direction) -> Exit {
  if not piece.sends_to(side) { return :closed }
  next = @grid.get(tile.neighbor(side) else return :closed) else return :closed
  if next.piece.sends_to(side.opposite()) { return :closed }
  :lane(@belts.at(next.belt else return :sink).lane)
}

// Returns the lane that a piece takes items from on one side.
fn Layout.feeder_of(self, tile: Tile, piece: Piece, side: Direction) -> LaneId? {
  if piece.sends_to(side) { return none }
  previous = try @grid.get(try tile.neighbor(side))
  if not previous.piece.sends_to(side.opposite()) { return none }
  @belts.at(try previous.belt).lane
}

fn Layout.link_at(edit self, tile: Tile) {
  if @belt_at(tile) is some(belt) { @link(belt.lane) }
}

// Works out a lane's exits and feeders from the grid, and points those lanes back at it.
fn Layout.link(edit self, id: LaneId) {
  front = @traffic.lanes.at(id).front
  front_piece = @traffic.lanes.at(id).front_piece
  back = @back_of(id)
  back_piece = @piece_at(back) else panic("a lane's belts are on the grid")
  exits = arrays.map(Direction.all, side => @exit_from(front, front_piece, side))
  feeders = arrays.map(Direction.all, side => @feeder_of(back, back_piece, side))

  edit lanes = @traffic.lanes
  for side in Direction.all {
    facing = Int(side.opposite())
    if exits[Int(side)] is :lane(target) { lanes.at(target).feeders[facing] = id }
    if feeders[Int(side)] is some(feeder) { lanes.at(feeder).exits[facing] = :lane(id) }
  }

  edit lane = lanes.at(id)
  lane.exits = exits
  lane.feeders = feeders

  // Only a merge has a history. Anywhere else it would depend on where the lanes happen to end.
  if not lane.is_merge { lane.last_served = merge.served_at_first }
  lane.is_merge = feeders.count(feeder => feeder is not none) > 1
  @traffic.wake(id)
}
