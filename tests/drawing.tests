// Builds factories from pictures, in which ^ > v < are belts and # is a sink.
import conveyor { Factory, Piece }
import ./helpers { at }

pub fn drawn(rows: [Str], slots_per_belt: Int = 1) -> Factory {
  var factory = Factory(slots_per_belt)
  for y, row in rows {
    for x, symbol in row.bytes {
      if piece_for(symbol) is some(piece) { factory.lay(at(x, y), piece) }
    }
  }

  factory
}

// Draws a factory with one slot to a belt, and puts an item on every belt.
pub fn filled(rows: [Str]) -> Factory {
  var factory = drawn(rows)
  for y, row in rows {
    for x in 0..row.size {
      if factory.piece_at(at(x, y)) is some(:belt(_)) { factory.put(at(x, y), 0, 0) }
    }
  }

  factory
}

table piece_for(symbol: u8) -> Piece? {
  '^'  => :belt(:north)
  '>'  => :belt(:east)
  'v'  => :belt(:south)
  '<'  => :belt(:west)
  '#'  => :sink
  else => none
}
