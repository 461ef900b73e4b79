// The rules of README.md in the slow and obvious way, with an entry for every item and no lanes,
// bits or sleep. It shares the package's types, and none of its code.
import conveyor { Blame, Delivery, Direction, Kind, Piece, Tile }

pub data Spot { tile: Tile, slot: Int }

pub data Plain {
  slots_per_belt: Int,
  pieces: Map<Tile, Piece> = Map(),
  items: Map<Spot, Kind> = Map(),
  ticks: Int = 0,

  // The neighbor that each merge last took an item from.
  last_served: Map<Tile, Tile> = Map(),
}

pub fn beside(tile: Tile, direction: Direction) -> Tile {
  match direction {
    :north => Tile { x: tile.x, y: tile.y - 1 }
    :east => Tile { x: tile.x + 1, y: tile.y }
    :south => Tile { x: tile.x, y: tile.y + 1 }
    :west => Tile { x: tile.x - 1, y: tile.y }
  }
}

// Clockwise from the north.
fn neighbors(tile: Tile) -> List<Tile> { Direction.all.map(direction => beside(tile, direction)) }

fn Plain.points_at(self, from: Tile, to: Tile) -> Bool {
  match @pieces.get(from) else return false {
    :belt(direction) => beside(from, direction) == to
    :sorter(sorter) => beside(from, sorter.matching) == to or beside(from, sorter.others) == to
    :splitter(splitter) => [splitter.first, splitter.second].any(way => beside(from, way) == to)
    :sink => false
  }
}

fn Plain.feeds(self, from: Tile, to: Tile) -> Bool {
  @pieces.has(to) and @points_at(from, to) and not @points_at(to, from)
}

fn Plain.is_merge(self, tile: Tile) -> Bool {
  neighbors(tile).count(from => @feeds(from, tile)) > 1
}

fn Plain.is_sink(self, tile: Tile) -> Bool { @pieces.get(tile) == Piece.sink }

// Returns the slot that the item in a slot wants next, if there's an item and it has a way on.
pub fn Plain.wanted(self, spot: Spot) -> Spot? {
  kind = try @items.get(spot)
  if spot.slot < @slots_per_belt - 1 { return Spot { ..spot, slot: spot.slot + 1 } }
  next = match try @pieces.get(spot.tile) {
    :belt(direction) => beside(spot.tile, direction)
    :sorter(sorter) if sorter.kind == kind => beside(spot.tile, sorter.matching)
    :sorter(sorter) => beside(spot.tile, sorter.others)
    :splitter(_) => panic("the plain version has no splitters yet")
    :sink => return none
  }

  if @feeds(spot.tile, next) { Spot { tile: next, slot: 0 } } else { none }
}

fn Plain.has_turn(self, spot: Spot, next: Spot) -> Bool {
  if next.slot > 0 or @is_sink(next.tile) { return true }
  var order = neighbors(next.tile)
  if @last_served.get(next.tile) is some(last) and order.find(last) is some(position) {
    order = order[position + 1..] + order[..position + 1]
  }

  order.first_where(tile => @wanted(Spot { tile, slot: @slots_per_belt - 1 }) == next) == spot.tile
}

// Every item that has the turn moves, unless it would land on one that stays.
pub fn Plain.moves(self) -> Map<Spot, Spot> {
  var moves = Map<Spot, Spot>()
  for spot, _ in @items {
    if @wanted(spot) is some(next) and @has_turn(spot, next) { moves[spot] = next }
  }

  loop {
    stopped = moves.filter((_, next) => @items.has(next) and not moves.has(next))
    if stopped.is_empty() { return moves }
    for spot, _ in stopped { _ = moves.swap_remove(spot) }
  }
}

pub fn Plain.remove(edit self, tile: Tile) -> List<Kind> {
  _ = @pieces.swap_remove(tile)
  for merge in @last_served.keys() {
    if not @pieces.has(merge) or not @is_merge(merge) { _ = @last_served.swap_remove(merge) }
  }

  var items = List<Kind>()
  for slot in reverse 0..@slots_per_belt {
    if @items.swap_remove(Spot { tile, slot }) is some(kind) { items.push(kind) }
  }

  items
}

pub fn Plain.tick(edit self) -> List<Delivery> {
  @ticks += 1
  moves = @moves()
  var items = Map<Spot, Kind>(), deliveries = List<Delivery>()
  for spot, kind in @items {
    next = moves.get(spot) else spot
    if @is_sink(next.tile) {
      deliveries.push(Delivery { tick: @ticks, sink: next.tile, kind })
      continue
    }

    items[next] = kind
    if next.tile != spot.tile and @is_merge(next.tile) { @last_served[next.tile] = spot.tile }
  }

  @items = items
  deliveries.sorted_by(delivery => (delivery.sink.y, delivery.sink.x, delivery.kind))
}

// Walks forward from an item that can't move, from each stuck item to the next.
pub fn Plain.blame(self, moves: Map<Spot, Spot>, start: Spot) -> Blame {
  var seen = List<Spot>(), spot = start
  while not seen.has(spot) {
    seen.push(spot)
    next = @wanted(spot) else return Blame { junction: spot.tile, cause: :dead_end }
    if not @items.has(next) or moves.has(next) {
      return Blame { junction: next.tile, cause: :merge }
    }

    spot = next
  }

  var merges = List<Tile>()
  for member in seen[(seen.find(spot) else panic("it was seen"))..] {
    if @wanted(member) is some(next) and not @has_turn(member, next) { merges.push(next.tile) }
  }

  junction = merges.min_by(tile => (tile.y, tile.x)) else panic("a loop only stops at a merge")
  Blame { junction, cause: :gridlock }
}
