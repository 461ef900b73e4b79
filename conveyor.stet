// Conveyor belts for a factory game, fast enough for a million items.
//
// Lay belts on a grid, put items on them, and call `tick`. In each tick, every item that has room
// moves one slot. A call that fails changes nothing. Sorters and splitters carry items just as
// belts do, so what's said here of a belt's slots holds for theirs too.

pub module

import ./engine/cell { Cell }
import ./engine/jams
import ./engine/layout { Layout }
import ./engine/pieces
import ./engine/slots

pub type Tile = pieces.Tile
pub type Direction = pieces.Direction
pub type Kind = pieces.Kind
pub type Piece = pieces.Piece
pub type Sorter = pieces.Sorter
pub type Splitter = pieces.Splitter
pub type SplitMode = pieces.SplitMode
pub type Delivery = pieces.Delivery
pub type Jam = jams.Jam
pub type Blame = jams.Blame
pub type Cause = jams.Cause

pub type SlotsPerBelt = Size where it >= 1

pub type Refusal = tile_taken | tile_empty | no_belt | no_such_slot | slot_taken

Refusal is Shown {
  fn text(self) -> Text {
    match self {
      :tile_taken => "the tile already has a piece"
      :tile_empty => "the tile has no piece"
      :no_belt => "the tile has no belt"
      :no_such_slot => "the belt has no such slot"
      :slot_taken => "the slot already has an item"
    }
  }
}

pub type Factory { layout: Layout }
  // A call that's refused changes nothing, not even how the items are stored.
  claim every pub method {
    if fails { identical(self, old self) }
  }

// Counts the items of a kind that the factory has, on its belts or as deliveries that haven't been
// taken. Each call says just how it changes this, so no item is ever lost or duplicated.
pub spec fn Factory.count_of(self, kind: Kind) -> Int { @layout.count_of(kind) }

pub fn Factory.new(slots_per_belt: SlotsPerBelt = 4) -> Factory {
  claim every kind: Kind { result.count_of(kind) == 0 }

  Factory { layout: Layout(slots_per_belt) }
}

// Items enter a belt at slot 0, and leave it from the last of these.
pub fn Factory.slots_per_belt(self) -> Size { @layout.slots_per_belt }

pub fn Factory.piece_at(self, tile: Tile) -> Piece? { @layout.piece_at(tile) }

pub fn Factory.lay(edit self, tile: Tile, piece: Piece) fails Refusal {
  claim if (old self).piece_at(tile) returns found { succeeds == (found is none) }
  claim every kind: Kind { @count_of(kind) == (old self).count_of(kind) }

  if @layout.has_piece(tile) { fail :tile_taken }
  @layout.lay(tile, piece)
}

// Removes a piece, and returns the items that were on it, in the order that they would have left.
pub fn Factory.remove(edit self, tile: Tile) -> List<Kind> fails Refusal {
  claim if (old self).piece_at(tile) returns found { fails == (found is none) }

  // It returns just the items that `item_at` showed on the belt. That's only tested for a belt of
  // over 1,024 slots, which is a chain of lanes.
  claim if succeeds
      and (old @layout).carrier_at(tile) is some(carrier)
      and not @layout.has_chains() {
    (old @layout).has_lane_for(carrier)
      and result == slots.items_in((old @layout).slots_on(carrier))
  }

  claim every kind: Kind {
    @count_of(kind) == (old self).count_of(kind) - if succeeds { result.count_of(kind) } else { 0 }
  }

  if not @layout.has_piece(tile) { fail :tile_empty }
  @layout.remove(tile)
}

// Swaps a tile's piece for another, and leaves each item in its slot. A sink has no slots, so
// changing to one returns the items, front first. The tile keeps its turn as a merge, unless it
// becomes a sink.
pub fn Factory.replace(edit self, tile: Tile, piece: Piece) -> List<Kind> fails Refusal {
  claim if (old self).piece_at(tile) returns found { fails == (found is none) }

  // An identical piece changes nothing, not even a splitter's favor.
  claim if (old self).piece_at(tile) returns found {
    found != piece or (identical(self, old self) and succeeds and result == [])
  }

  // A belt's items only come back if it becomes a sink, and then just as they do from `remove`.
  claim if succeeds and piece is not :sink and (old @layout).carrier_at(tile) is not none {
    result == []
  }

  claim if succeeds
      and piece is :sink
      and (old @layout).carrier_at(tile) is some(carrier)
      and not @layout.has_chains() {
    (old @layout).has_lane_for(carrier)
      and result == slots.items_in((old @layout).slots_on(carrier))
  }

  claim every kind: Kind {
    @count_of(kind) == (old self).count_of(kind) - if succeeds { result.count_of(kind) } else { 0 }
  }

  former = @piece_at(tile) else fail :tile_empty
  if piece == former { return [] }
  @layout.replace(tile, piece)
}

spec fn Factory.is_slot_of(self, piece: Piece?, slot: Int) -> Bool {
  piece is some(:belt(_) | :sorter(_) | :splitter(_)) and 0 <= slot < @slots_per_belt()
}

pub inline fn Factory.item_at(self, tile: Tile, slot: Int) -> Kind? fails Refusal {
  claim if @piece_at(tile) returns found { succeeds == @is_slot_of(found, slot) }
  claim if succeeds
      and @layout.carrier_at(tile) is some(carrier)
      and not @layout.has_chains()
      and @layout.has_lane_for(carrier) {
    result == @layout.slots_on(carrier)[@slots_per_belt() - 1 - slot]
  }

  @layout.get(@carrier_with(tile, slot), slot)
}

// Puts a new item on a belt. It fails with :slot_taken if there's one there already.
pub inline fn Factory.put(edit self, tile: Tile, slot: Int, kind: Kind) fails Refusal {
  claim if (old self).piece_at(tile) returns found {
    (succeeds or fails :slot_taken) == (old self).is_slot_of(found, slot)
  }

  claim every other: Kind {
    @count_of(other) == (old self).count_of(other) + Int(succeeds and other == kind)
  }

  carrier = @carrier_with(tile, slot)
  if not @layout.put(carrier, slot, kind) { fail :slot_taken }
}

// Takes an item off a belt, or returns none if the slot is empty.
pub fn Factory.pick(edit self, tile: Tile, slot: Int) -> Kind? fails Refusal {
  claim if (old self).piece_at(tile) returns found {
    succeeds == (old self).is_slot_of(found, slot)
  }

  claim every kind: Kind {
    @count_of(kind) == (old self).count_of(kind) - Int(succeeds and result == kind)
  }

  carrier = @carrier_with(tile, slot)
  @layout.pick(carrier, slot)
}

// Returns the belt, sorter or splitter on a tile, if it has the slot.
inline fn Factory.carrier_with(self, tile: Tile, slot: Int) -> Cell fails Refusal {
  carrier = @layout.carrier_at(tile) else fail :no_belt
  if not 0 <= slot < @slots_per_belt() { fail :no_such_slot }
  carrier
}

pub fn Factory.tick(edit self) {
  // The lanes have exactly one tick, whose rules are claimed in engine/steering.stet.
  claim @layout.traffic.tick_count() == (old @layout).traffic.tick_count() + 1
  claim every kind: Kind { @count_of(kind) == (old self).count_of(kind) }

  @layout.tick()
}

// Returns what has reached a sink since the last call, in order of tick, row, column and kind.
pub fn Factory.take_deliveries(edit self) -> List<Delivery> {
  claim is_permutation(result, (old @layout).traffic.deliveries())
  claim every kind: Kind {
    @count_of(kind) == (old self).count_of(kind) - result.count(each => each.kind == kind)
  }

  @layout.take_deliveries()
}

// Returns each junction that would keep items from moving in the next tick, in order of row and
// column. It looks at every lane, including those that are asleep.
pub fn Factory.jams(self) -> List<Jam> { jams.all(@layout.traffic) }

// Returns the junction responsible, if any item on this tile would stay put in the next tick.
pub fn Factory.blame_at(self, tile: Tile) -> Blame? { jams.blame_at(@layout, tile) }
