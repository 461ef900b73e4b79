import conveyor { Blame, Delivery, Kind, Tile }
import ./drawing { drawn }
import ./helpers { arrivals, at, feed, jam, run, sorter, splitter }

test "a belt that's turned keeps its items in their slots, and sends them the new way" {
  var factory = drawn([">>#", " #"], 4)
  items: List<(Tile, Int, Kind)> = [(at(1, 0), 3, 1), (at(1, 0), 1, 2), (at(0, 0), 3, 3)]
  for (tile, slot, kind) in items { factory.put(tile, slot, kind) }
  expect factory.replace(at(1, 0), :belt(:south)) == []
  for (tile, slot, kind) in items { expect factory.item_at(tile, slot) == kind }
  for _ in 0..5 { factory.tick() }
  expect arrivals(factory, at(1, 1)) == [(1, 1), (3, 2), (5, 3)]
}

test "changing a sorter's kind clears its jam at once" {
  var factory = drawn([" #"], 4)
  factory.lay(at(0, 0), sorter(1, :south, :east))
  factory.put(at(0, 0), 3, 1)
  factory.put(at(0, 0), 2, 2)
  expect run(edit factory, 100) == [] and factory.jams() == [jam(:dead_end, 0, 0, 2)]
  expect factory.replace(at(0, 0), sorter(2, :south, :east)) == []
  expect factory.jams() == [] and factory.blame_at(at(0, 0)) is none
  factory.tick()
  expect arrivals(factory, at(1, 0)) == [(101, 1)]
  expect factory.jams() == [jam(:dead_end, 0, 0, 1)]
}

test "a new sink returns the belt's items, and an old one keeps its deliveries" {
  var factory = drawn([">>"], 4)
  factory.put(at(1, 0), 3, 5)
  factory.put(at(1, 0), 0, 6)
  factory.put(at(0, 0), 3, 7)
  expect factory.replace(at(1, 0), :sink) == [5, 6]
  factory.tick()
  expect factory.replace(at(1, 0), :belt(:east)) == []
  for slot in 0..4 { expect factory.item_at(at(1, 0), slot) is none }
  expect factory.take_deliveries() == [Delivery { tick: 1, sink: at(1, 0), kind: 7 }]
}

test "an identical splitter keeps its favor, and any other starts with its first way" {
  var factory = drawn([" #", "#"])
  factory.lay(at(-1, 0), :sink)
  factory.lay(at(0, 0), splitter(:even, :east, :south))
  feed(edit factory, [1])
  expect factory.replace(at(0, 0), splitter(:even, :east, :south)) == []
  feed(edit factory, [2, 3])
  expect factory.replace(at(0, 0), splitter(:even, :west, :south)) == []
  feed(edit factory, [4, 5])
  expect arrivals(factory, at(1, 0)) == [(1, 1), (3, 3)]
  expect arrivals(factory, at(0, 1)) == [(2, 2), (5, 5)]
  expect arrivals(factory, at(-1, 0)) == [(4, 4)]
}

test "a belt that's turned to face its feeder makes two dead ends, and an empty tile is refused" {
  var factory = drawn([">>>#"])
  for x in 0..3 { factory.put(at(x, 0), 0, u16(x + 1)) }
  expect factory.replace(at(1, 0), :belt(:west)) == []
  expect factory.jams() == [jam(:dead_end, 0, 0, 1), jam(:dead_end, 1, 0, 1)]
  expect factory.blame_at(at(0, 0)) == Blame { junction: at(0, 0), cause: :dead_end }
  expect factory.replace(at(5, 5), :belt(:east)) fails :tile_empty
  expect factory.piece_at(at(5, 5)) is none
  for _ in 0..5 { factory.tick() }
  expect arrivals(factory, at(3, 0)) == [(1, 3)]
}

test "a belt of 2,000 slots becomes a splitter, with its items where they were" {
  var factory = drawn([">", "#"], 2000)
  for index, slot in [1999, 1000, 0] { factory.put(at(0, 0), slot, u16(index + 1)) }
  piece = splitter(:overflow, :east, :south)
  expect factory.replace(at(0, 0), piece) == [] and factory.piece_at(at(0, 0)) == piece
  for _ in 0..2000 { factory.tick() }
  expect arrivals(factory, at(0, 1)) == [(1, 1), (1000, 2), (2000, 3)]
}
