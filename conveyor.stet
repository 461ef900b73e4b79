// Conveyor belts for a factory game, fast enough for a million items.
//
// Lay belts on a grid, put items on them, and call `tick`. In each tick, every item that has room
// moves one slot. A call that fails changes nothing.

pub module

import ./engine/cell { Cell }
import ./engine/jams
import ./engine/layout { Layout }
import ./engine/pieces

pub type Tile = pieces.Tile
pub type Direction = pieces.Direction
pub type Kind = pieces.Kind
pub type Piece = pieces.Piece
pub type Sorter = pieces.Sorter
pub type Delivery = pieces.Delivery
pub type Jam = jams.Jam
pub type Blame = jams.Blame
pub type Cause = jams.Cause

pub type SlotsPerBelt = Size where it >= 1

pub type Refusal = tile_taken | tile_empty | no_belt | no_such_slot | slot_taken

Refusal is Shown {
  fn text(self) -> Text {
    match self {
      :tile_taken => "the tile already has a piece"
      :tile_empty => "the tile has no piece"
      :no_belt => "the tile has no belt"
      :no_such_slot => "the belt has no such slot"
      :slot_taken => "the slot already has an item"
    }
  }
}

pub type Factory { layout: Layout }

pub fn Factory.new(slots_per_belt: SlotsPerBelt = 4) -> Factory {
  Factory { layout: Layout(slots_per_belt) }
}

// Items enter a belt at slot 0, and leave it from the last of these.
pub fn Factory.slots_per_belt(self) -> Size { @layout.slots_per_belt }

pub fn Factory.piece_at(self, tile: Tile) -> Piece? { @layout.piece_at(tile) }

pub fn Factory.lay(edit self, tile: Tile, piece: Piece) fails Refusal {
  if @layout.has_piece(tile) { fail :tile_taken }
  @layout.lay(tile, piece)
}

// Removes a piece, and returns the items that were on it, in the order that they would have left.
pub fn Factory.remove(edit self, tile: Tile) -> List<Kind> fails Refusal {
  if not @layout.has_piece(tile) { fail :tile_empty }
  @layout.remove(tile)
}

pub inline fn Factory.item_at(self, tile: Tile, slot: Int) -> Kind? fails Refusal {
  belt = @belt_with(tile, slot)

  // Going through `locate` would find the lane's page twice, and a game calls this for every slot.
  if @layout.has_chains() { return @layout.get_in_chain(belt, slot) }
  @layout.traffic.get(belt.lane(), @layout.slot_in_lane(belt, slot))
}

// Puts a new item on a belt. It fails with :slot_taken if there's one there already.
pub inline fn Factory.put(edit self, tile: Tile, slot: Int, kind: Kind) fails Refusal {
  (lane, position) = @layout.locate(@belt_with(tile, slot), slot)
  if not @layout.traffic.put(lane, position, kind) { fail :slot_taken }
}

// Takes an item off a belt, or returns none if the slot is empty.
pub fn Factory.pick(edit self, tile: Tile, slot: Int) -> Kind? fails Refusal {
  (lane, position) = @layout.locate(@belt_with(tile, slot), slot)
  @layout.traffic.pick(lane, position)
}

// Returns the belt on a tile, if it has the slot.
inline fn Factory.belt_with(self, tile: Tile, slot: Int) -> Cell fails Refusal {
  belt = @layout.belt_at(tile) else fail :no_belt
  if not 0 <= slot < @slots_per_belt() { fail :no_such_slot }
  belt
}

pub fn Factory.tick(edit self) { @layout.tick() }

// Returns what has reached a sink since the last call, in order of tick, row, column and kind.
pub fn Factory.take_deliveries(edit self) -> List<Delivery> { @layout.traffic.take_deliveries() }

// Returns each junction that would keep items from moving in the next tick, in order of row and
// column. It looks at every lane, including those that are asleep.
pub fn Factory.jams(self) -> List<Jam> { jams.all(@layout.traffic) }

// Returns the junction responsible, if any item on this tile would stay put in the next tick.
pub fn Factory.blame_at(self, tile: Tile) -> Blame? { jams.blame_at(@layout, tile) }
