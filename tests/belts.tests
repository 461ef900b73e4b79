import conveyor { Delivery, Direction, Factory }
import ./drawing { drawn }
import ./helpers { at, run }

test "an item takes one tick for each slot, in whatever order the belts were laid" {
  var factory = Factory()
  factory.lay(at(3, 0), :sink)
  for x in each([0, 1, 2], [2, 1, 0], [0, 2, 1], [1, 0, 2]) { factory.lay(at(x, 0), :belt(:east)) }
  factory.put(at(0, 0), 0, 7)
  for step in 1..12 {
    factory.tick()
    expect factory.item_at(at(step / 4, 0), step % 4) == 7
  }

  factory.tick()
  expect factory.take_deliveries() == [Delivery { tick: 12, sink: at(3, 0), kind: 7 }]
  expect factory.take_deliveries() == []
}

test "belts that face each other pass nothing" {
  var factory = drawn(["><"])
  factory.put(at(0, 0), 0, 7)
  expect run(edit factory, 3) == []
  expect factory.pick(at(1, 0), 0) is none and factory.pick(at(0, 0), 0) == 7
}

test "removing a belt returns its items, and the line runs again once it's back" {
  var factory = drawn([">>>#"], 2)
  for position in 0..6 {
    factory.put(at(position / 2, 0), position % 2, u16(6 - position))
  }

  expect factory.remove(at(1, 0)) == [3, 4]
  expect run(edit factory, 10) == [1, 2]
  factory.lay(at(1, 0), :belt(:east))
  expect run(edit factory, 10) == [5, 6]
}

test "a call that's refused changes nothing" {
  var factory = drawn([">#"], 2)
  factory.put(at(0, 0), 1, 7)
  expect factory.lay(at(0, 0), :sink) fails :tile_taken
  expect factory.remove(at(2, 0)) fails :tile_empty
  expect factory.put(at(0, 0), 1, 8) fails :slot_taken
  expect factory.put(at(0, 0), each(-1, 2), 8) fails :no_such_slot
  expect factory.put(at(each(1, 2), 0), 0, 8) fails :no_belt
  expect run(edit factory, 5) == [7]
}

test "the grid doesn't wrap at any of its edges" {
  (least, most) = (Int.min_value(), Int.max_value())
  (edge, way, far_edge) = each(
    (at(0, least), Direction.north, at(0, most)),
    (at(most, 0), Direction.east, at(least, 0)),
    (at(0, most), Direction.south, at(0, least)),
    (at(least, 0), Direction.west, at(most, 0)),
  )

  var factory = Factory(1)
  factory.lay(edge, :belt(way))
  factory.lay(far_edge, :sink)
  factory.put(edge, 0, 7)
  expect run(edit factory, 2) == []
}

test "a belt that fills a lane, or needs several, returns just its own items" {
  slots = each(1024, 1025, 2049)
  var factory = drawn([">>>#"], slots)
  for position in 0..3 * slots {
    factory.put(at(position / slots, 0), position % slots, u16(position))
  }

  expect run(edit factory, 1) == [u16(3 * slots - 1)]
  for x in [1, 2] {
    front = (x + 1) * slots - 2
    expect factory.remove(at(x, 0)) == List.filled_by(slots, index => u16(front - index))
  }
}
