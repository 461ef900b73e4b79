// Short ways to write tiles, pieces and jams, and to run a factory.
import conveyor { Cause, Direction, Factory, Jam, Kind, Piece, Sorter, SplitMode, Splitter, Tile }

pub fn at(x: Int, y: Int) -> Tile { Tile { x, y } }

pub fn sorter(kind: Kind, matching: Direction, others: Direction) -> Piece {
  :sorter(Sorter { kind, matching, others })
}

pub fn splitter(mode: SplitMode, first: Direction, second: Direction) -> Piece {
  :splitter(Splitter { mode, first, second })
}

pub fn jam(cause: Cause, x: Int, y: Int, items: Size) -> Jam {
  Jam { junction: at(x, y), cause, items }
}

// Returns a factory with one slot to a belt.
pub fn laid(plan: [(Int, Int, Piece)]) -> Factory {
  var factory = Factory(slots_per_belt: 1)
  for (x, y, piece) in plan { factory.lay(at(x, y), piece) }
  factory
}

// Puts an item in a belt's slot 0, unless there's one there already.
pub fn top_up(edit factory: Factory, tile: Tile, kind: Kind) {
  if factory.item_at(tile, 0) is none { factory.put(tile, 0, kind) }
}

// Runs some ticks, and returns the kinds that were delivered.
pub fn run(edit factory: Factory, ticks: Size) -> List<Kind> {
  for _ in 0..ticks { factory.tick() }
  factory.take_deliveries().map(delivery => delivery.kind)
}

// Puts an item on (0, 0) and ticks, for each kind in turn.
pub fn feed(edit factory: Factory, kinds: [Kind]) {
  for kind in kinds {
    factory.put(at(0, 0), 0, kind)
    factory.tick()
  }
}

// Returns the tick and the kind of each delivery that's waiting at a sink, and leaves them there.
pub fn arrivals(take factory: Factory, sink: Tile) -> List<(Int, Kind)> {
  factory.take_deliveries().filter(each => each.sink == sink).map(each => (each.tick, each.kind))
}
