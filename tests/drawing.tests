// Builds factories from pictures, in which ^ > v < are belts and # is a sink, and runs them.
import conveyor { Cause, Direction, Factory, Jam, Kind, Piece, SplitMode, Splitter, Tile }

pub fn at(x: Int, y: Int) -> Tile { Tile { x, y } }

pub fn drawn(rows: [Str], slots_per_belt: Int = 1) -> Factory {
  var factory = Factory(slots_per_belt)
  for y, row in rows {
    for x, symbol in row.bytes {
      if piece_for(symbol) is some(piece) { factory.lay(at(x, y), piece) }
    }
  }

  factory
}

table piece_for(symbol: u8) -> Piece? {
  '^'  => :belt(:north)
  '>'  => :belt(:east)
  'v'  => :belt(:south)
  '<'  => :belt(:west)
  '#'  => :sink
  else => none
}

// Runs some ticks, and returns the kinds that were delivered.
pub fn run(edit factory: Factory, ticks: Size) -> List<Kind> {
  for _ in 0..ticks { factory.tick() }
  factory.take_deliveries().map(delivery => delivery.kind)
}

pub fn splitter(mode: SplitMode, first: Direction, second: Direction) -> Piece {
  :splitter(Splitter { mode, first, second })
}

// Puts an item on (0, 0) and ticks, for each kind in turn.
pub fn feed(edit factory: Factory, kinds: [Kind]) {
  for kind in kinds {
    factory.put(at(0, 0), 0, kind)
    factory.tick()
  }
}

// Returns the tick and the kind of each delivery that's waiting at a sink, and leaves them there.
pub fn arrivals(take factory: Factory, sink: Tile) -> List<(Int, Kind)> {
  factory.take_deliveries().filter(each => each.sink == sink).map(each => (each.tick, each.kind))
}

pub fn jam(cause: Cause, x: Int, y: Int, items: Size) -> Jam {
  Jam { junction: at(x, y), cause, items }
}
