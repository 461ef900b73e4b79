import conveyor { Delivery, Direction, Factory }
import ./drawing { drawn }
import ./helpers { arrivals, at, laid, run }

test "a sink takes from all four sides at once" {
  var factory = laid([(0, 0, :sink)])
  for (side, kind) in [(Direction.north, 65_535), (:east, 7), (:south, 0), (:west, 7)] {
    factory.lay(at(side.dx, side.dy), :belt(side.opposite()))
    factory.put(at(side.dx, side.dy), 0, u16(kind))
  }

  expect factory.jams() == []
  factory.tick()
  expect arrivals(factory, at(0, 0)) == [(1, 0), (1, 7), (1, 7), (1, 65_535)]
}

test "removing a sink keeps what it was delivered" {
  var factory = drawn([">#"])
  factory.put(at(0, 0), 0, 7)
  factory.tick()
  expect factory.remove(at(1, 0)) == []
  factory.put(at(0, 0), 0, 8)
  expect run(edit factory, 3) == [7]
}

test "deliveries stay in order of row, column and kind as sinks come and go" {
  // Each sink is fed from the west and the south, and they're laid from the last to the first.
  var factory = Factory(1), sinks = List.filled_by(40, index => at(index % 5 * 3, index / 5 * 2))
  for sink in reverse sinks {
    factory.lay(sink, :sink)
    factory.lay(at(sink.x - 1, sink.y), :belt(:east))
    factory.lay(at(sink.x, sink.y + 1), :belt(:north))
  }

  var expected = List<Delivery>()
  for tick in 1..=30 {
    if tick == 10 {
      for gone in [sinks.remove(7), sinks.remove(20)] { expect factory.remove(gone) == [] }
    }

    if tick == 20 {
      sinks.insert(7, at(6, 2))
      factory.lay(sinks[7], :sink)
    }

    for sink in sinks {
      factory.put(at(sink.x - 1, sink.y), 0, u16(1 + tick % 2))
      factory.put(at(sink.x, sink.y + 1), 0, u16(2 - tick % 2))
      for kind in [1, 2] { expected.push(Delivery { tick, sink, kind: u16(kind) }) }
    }

    factory.tick()
    if tick % 2 == 0 { expect factory.take_deliveries() == expected.take() }
  }
}
