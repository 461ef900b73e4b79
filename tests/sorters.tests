import conveyor { Factory }
import ./drawing { drawn }
import ./helpers { arrivals, at, jam, run, sorter }

// Items of kind 1 turn south at (4, 0), and the others go on to a sink.
fn sorting_line(kinds: [u16]) -> Factory {
  var factory = drawn([">>>> #"])
  factory.lay(at(4, 0), sorter(1, :south, :east))
  for index, kind in kinds { factory.put(at(3 - index, 0), 0, kind) }
  factory
}

test "a sorter sends each item its own way, at full speed" {
  var factory = sorting_line([1, 2, 3, 1])
  factory.lay(at(4, 1), :sink)
  for _ in 0..5 { factory.tick() }
  expect factory.take_deliveries().map(delivery => (delivery.kind, delivery.sink))
    == [(1, at(4, 1)), (2, at(5, 0)), (3, at(5, 0)), (1, at(4, 1))]
}

test "an item whose way is blocked waits, and doesn't take the other" {
  var factory = sorting_line([2, 1, 3])
  expect run(edit factory, 20) == [2]
  factory.lay(at(4, 1), :sink)
  expect run(edit factory, 2) == [1, 3]
}

test "a sorter takes nothing from a side that it sends to" {
  var factory = drawn([" #", "^"])
  factory.lay(at(0, 0), sorter(1, :south, :east))
  factory.put(at(0, 1), 0, 2)
  expect run(edit factory, 2) == [] and factory.jams() == [jam(:dead_end, 0, 1, 1)]

  expect factory.replace(at(0, 0), sorter(1, :east, :east)) == [] and factory.jams() == []
  for _ in 0..2 { factory.tick() }
  expect arrivals(factory, at(1, 0)) == [(4, 2)]
}
