// The rules of README.md in the slow and obvious way, with an entry for every item and no lanes,
// bits or sleep. It shares the package's types, and none of its code.
import conveyor { Blame, Delivery, Direction, Kind, Piece, Tile }

pub data Spot { tile: Tile, slot: Int }

pub data Plain {
  slots_per_belt: Int,
  pieces: Map<Tile, Piece> = Map(),
  items: Map<Spot, Kind> = Map(),
  ticks: Int = 0,

  // The neighbor that each tile last took an item from, while it was a merge.
  last_served: Map<Tile, Tile> = Map(),

  // The neighbor that each piece last sent an item to.
  last_sent: Map<Tile, Tile> = Map(),
}

pub fn beside(tile: Tile, direction: Direction) -> Tile {
  match direction {
    :north => Tile { x: tile.x, y: tile.y - 1 }
    :east => Tile { x: tile.x + 1, y: tile.y }
    :south => Tile { x: tile.x, y: tile.y + 1 }
    :west => Tile { x: tile.x - 1, y: tile.y }
  }
}

// Clockwise from the north.
fn neighbors(tile: Tile) -> List<Tile> { Direction.all.map(direction => beside(tile, direction)) }

pub fn Plain.points_at(self, from: Tile, to: Tile) -> Bool {
  match @pieces.get(from) else return false {
    :belt(direction) => beside(from, direction) == to
    :sorter(sorter) => beside(from, sorter.matching) == to or beside(from, sorter.others) == to
    :splitter(splitter) => [splitter.first, splitter.second].any(way => beside(from, way) == to)
    :sink => false
  }
}

fn Plain.feeds(self, from: Tile, to: Tile) -> Bool {
  @pieces.has(to) and @points_at(from, to) and not @points_at(to, from)
}

fn Plain.is_merge(self, tile: Tile) -> Bool {
  neighbors(tile).count(from => @feeds(from, tile)) > 1
}

fn Plain.is_sink(self, tile: Tile) -> Bool { @pieces.get(tile) == Piece.sink }

// Returns the slots that the item in a slot waits for, if there's an item. The favored one is
// first.
fn Plain.ways(self, spot: Spot) -> List<Spot> {
  kind = @items.get(spot) else return []
  if spot.slot < @slots_per_belt - 1 { return [Spot { ..spot, slot: spot.slot + 1 }] }
  directions: List<Direction> = match @pieces.get(spot.tile) else :sink {
    :belt(direction) => [direction]
    :sorter(sorter) if sorter.kind == kind => [sorter.matching]
    :sorter(sorter) => [sorter.others]
    :splitter(each)
      if each.mode is :even and @last_sent.get(spot.tile) == beside(spot.tile, each.first) => [
        each.second,
        each.first,
      ]
    :splitter(each) => [each.first, each.second]
    :sink => []
  }

  directions
    .map(direction => Spot { tile: beside(spot.tile, direction), slot: 0 })
    .filter(next => @feeds(spot.tile, next.tile))
}

// Returns the items that wait for a slot, in the order of their turns.
fn Plain.queue_for(self, next: Spot) -> List<Spot> {
  if next.slot > 0 {
    return [Spot { ..next, slot: next.slot - 1 }].filter(spot => @items.has(spot))
  }

  var order = neighbors(next.tile)
  if @last_served.get(next.tile) is some(last) and order.find(last) is some(position) {
    order = order[position + 1..] + order[..position + 1]
  }

  order.map(tile => Spot { tile, slot: @slots_per_belt - 1 }).filter(spot => @ways(spot).has(next))
}

fn Plain.first_to_stay(self, moves: Map<Spot, Spot>, next: Spot) -> Spot? {
  @queue_for(next).first_where(spot => not moves.has(spot))
}

// Returns where each item that moves in the next tick goes.
pub fn Plain.moves(self) -> Map<Spot, Spot> {
  var moves = @accepted_offers()
  loop {
    turning = @turning_loops(moves)
    if turning.is_empty() { return moves }
    for next, spot in turning { moves[spot] = next }
  }
}

// Each place goes to the first item in its queue that has nothing better, until nothing changes.
fn Plain.accepted_offers(self) -> Map<Spot, Spot> {
  var moves = Map<Spot, Spot>()
  var places =
    Set.of(@items.keys().flat_map(spot => @ways(spot))).filter(next => not @items.has(next))
  loop {
    var index = 0, is_settled = true
    while index < places.size {
      place = places.key_at(index)
      willing = @queue_for(place).filter(spot => {
        (moves.get(spot) else place) == place or @ways(spot)[0] == place
      })

      for spot in willing.first_items(if @is_sink(place.tile) { 4 } else { 1 }) {
        if not moves.has(spot) { places.add(spot) }
        if moves.get(spot) != place { is_settled = false }
        moves[spot] = place
      }

      index += 1
    }

    if is_settled { return moves }
  }
}

// Gives each slot whose item is standing to the next standing item in turn, and then takes back
// those whose own item has nowhere to go. It returns the item that enters each slot that's left.
fn Plain.turning_loops(self, moves: Map<Spot, Spot>) -> Map<Spot, Spot> {
  var entering = Map<Spot, Spot>()
  for next, _ in @items {
    if not moves.has(next) and @first_to_stay(moves, next) is some(spot) { entering[next] = spot }
  }

  loop {
    going = Set.of(entering.values())
    if entering.all((next, _) => going.has(next)) { return entering }
    entering.retain((next, _) => going.has(next))
  }
}

pub fn Plain.remove(edit self, tile: Tile) -> List<Kind> {
  _ = @pieces.swap_remove(tile)
  _ = @last_sent.swap_remove(tile)
  _ = @last_served.swap_remove(tile)

  var items = List<Kind>()
  for slot in reverse 0..@slots_per_belt {
    if @items.swap_remove(Spot { tile, slot }) is some(kind) { items.push(kind) }
  }

  items
}

// Does the job by hand, and then gives the tile its turn back, unless it's now a sink.
pub fn Plain.replace(edit self, tile: Tile, piece: Piece) -> List<Kind> {
  if @pieces.get(tile) == piece { return [] }
  before = copy self
  removed = @remove(tile)
  @pieces[tile] = piece
  if piece is :sink { return removed }

  @items = before.items
  @last_served = before.last_served
  []
}

pub fn Plain.tick(edit self) -> List<Delivery> {
  @ticks += 1
  moves = @moves()
  var items = Map<Spot, Kind>(), deliveries = List<Delivery>()
  for spot, kind in @items {
    next = moves.get(spot) else spot
    if next.tile != spot.tile { @last_sent[spot.tile] = next.tile }
    if @is_sink(next.tile) {
      deliveries.push(Delivery { tick: @ticks, sink: next.tile, kind })
      continue
    }

    items[next] = kind
    if next.tile != spot.tile and @is_merge(next.tile) { @last_served[next.tile] = spot.tile }
  }

  @items = items
  deliveries.sorted_by(delivery => (delivery.sink.y, delivery.sink.x, delivery.kind))
}

// Walks forward from an item that can't move, from each stuck item to the next.
pub fn Plain.blame(self, moves: Map<Spot, Spot>, start: Spot) -> Blame {
  var seen = List<Spot>(), spot = start
  while not seen.has(spot) {
    seen.push(spot)
    next = @ways(spot).first() else return Blame { junction: spot.tile, cause: :dead_end }
    if not @items.has(next) or moves.has(next) {
      return Blame { junction: next.tile, cause: :merge }
    }

    spot = next
  }

  var merges = List<Tile>()
  for member in seen[(seen.find(spot) else panic("it was seen"))..] {
    if @ways(member).first() is some(next) and @first_to_stay(moves, next) != member {
      merges.push(next.tile)
    }
  }

  junction = merges.min_by(tile => (tile.y, tile.x)) else panic("a loop only stops at a merge")
  Blame { junction, cause: :gridlock }
}
