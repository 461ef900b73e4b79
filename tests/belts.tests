import conveyor { Delivery, Direction, Factory }
import ./drawing { drawn }
import ./helpers { at, run }

test "an item takes one tick for each slot, in whatever order the belts were laid" {
  var factory = Factory()
  factory.lay(at(3, 0), :sink)
  for x in each([0, 1, 2], [2, 1, 0], [0, 2, 1], [1, 0, 2]) { factory.lay(at(x, 0), :belt(:east)) }
  factory.put(at(0, 0), 0, 7)
  for step in 1..12 {
    factory.tick()
    expect factory.item_at(at(step / 4, 0), step % 4) == 7
  }

  factory.tick()
  expect factory.take_deliveries() == [Delivery { tick: 12, sink: at(3, 0), kind: 7 }]
  expect factory.take_deliveries() == []
}

test "belts that face each other pass nothing" {
  var factory = drawn(["><"])
  factory.put(at(0, 0), 0, 7)
  expect run(edit factory, 3) == []
  expect factory.pick(at(1, 0), 0) is none and factory.pick(at(0, 0), 0) == 7
}

test "removing a belt returns its items, and the line runs again once it's back" {
  var factory = drawn([">>>#"], 2)
  for position in 0..6 {
    factory.put(at(position / 2, 0), position % 2, u16(6 - position))
  }

  expect factory.remove(at(1, 0)) == [3, 4]
  expect run(edit factory, 10) == [1, 2]
  factory.lay(at(1, 0), :belt(:east))
  expect run(edit factory, 10) == [5, 6]
}

test "removing a sink keeps what it was delivered" {
  var factory = drawn([">#"])
  factory.put(at(0, 0), 0, 7)
  factory.tick()
  expect factory.remove(at(1, 0)) == []
  factory.put(at(0, 0), 0, 8)
  expect run(edit factory, 3) == [7]
}

test "deliveries stay in order of row, column and kind as sinks come and go" {
  // Each sink is fed from the west and the south, and they're laid from the last to the first.
  var factory = Factory(1), sinks = List.filled_by(40, index => at(index % 5 * 3, index / 5 * 2))
  for sink in reverse sinks {
    factory.lay(sink, :sink)
    factory.lay(at(sink.x - 1, sink.y), :belt(:east))
    factory.lay(at(sink.x, sink.y + 1), :belt(:north))
  }

  var expected = List<Delivery>()
  for tick in 1..=30 {
    if tick == 10 {
      for gone in [sinks.remove(7), sinks.remove(20)] { expect factory.remove(gone) == [] }
    }

    if tick == 20 {
      sinks.insert(7, at(6, 2))
      factory.lay(sinks[7], :sink)
    }

    for sink in sinks {
      factory.put(at(sink.x - 1, sink.y), 0, u16(1 + tick % 2))
      factory.put(at(sink.x, sink.y + 1), 0, u16(2 - tick % 2))
      for kind in [1, 2] { expected.push(Delivery { tick, sink, kind: u16(kind) }) }
    }

    factory.tick()
    if tick % 2 == 0 { expect factory.take_deliveries() == expected.take() }
  }
}

test "a call that's refused changes nothing" {
  var factory = drawn([">#"], 2)
  factory.put(at(0, 0), 1, 7)
  expect factory.lay(at(0, 0), :sink) fails :tile_taken
  expect factory.remove(at(2, 0)) fails :tile_empty
  expect factory.put(at(0, 0), 1, 8) fails :slot_taken
  expect factory.put(at(0, 0), each(-1, 2), 8) fails :no_such_slot
  expect factory.put(at(each(1, 2), 0), 0, 8) fails :no_belt
  expect run(edit factory, 5) == [7]
}

test "the grid doesn't wrap at any of its edges" {
  (least, most) = (Int.min_value(), Int.max_value())
  (edge, way, far_edge) = each(
    (at(0, least), Direction.north, at(0, most)),
    (at(most, 0), Direction.east, at(least, 0)),
    (at(0, most), Direction.south, at(0, least)),
    (at(least, 0), Direction.west, at(most, 0)),
  )

  var factory = Factory(1)
  factory.lay(edge, :belt(way))
  factory.lay(far_edge, :sink)
  factory.put(edge, 0, 7)
  expect run(edit factory, 2) == []
}

test "a belt that fills a lane, or needs several, returns just its own items" {
  slots = each(1024, 1025, 2049)
  var factory = drawn([">>>#"], slots)
  for position in 0..3 * slots {
    factory.put(at(position / slots, 0), position % slots, u16(position))
  }

  expect run(edit factory, 1) == [u16(3 * slots - 1)]
  for x in [1, 2] {
    front = (x + 1) * slots - 2
    expect factory.remove(at(x, 0)) == List.filled_by(slots, index => u16(front - index))
  }
}
