// Builds factories from pictures, in which ^ > v < are belts and # is a sink.
import conveyor { Factory, Kind, Piece, Tile }

pub fn at(x: Int, y: Int) -> Tile { Tile { x, y } }

pub fn drawn(rows: [Str], slots_per_belt: Int = 1) -> Factory {
  var factory = Factory(slots_per_belt)
  for y, row in rows {
    for x, symbol in row.bytes {
      if piece_for(symbol) is some(piece) { factory.lay(at(x, y), piece) }
    }
  }

  factory
}

table piece_for(symbol: u8) -> Piece? {
  '^'  => :belt(:north)
  '>'  => :belt(:east)
  'v'  => :belt(:south)
  '<'  => :belt(:west)
  '#'  => :sink
  else => none
}

// Runs some ticks, and returns the kinds that were delivered.
pub fn run(edit factory: Factory, ticks: Size) -> List<Kind> {
  for _ in 0..ticks { factory.tick() }
  factory.take_deliveries().map(delivery => delivery.kind)
}
