// When a full loop turns, when it locks, and how items get off it.
import conveyor { Direction, Factory, Kind, Piece, SplitMode }
import ./drawing { drawn, filled }
import ./helpers { at, jam, run, sorter, splitter, top_up }

const ring = [at(0, 0), at(1, 0), at(1, 1), at(0, 1)]

// Returns a clockwise loop of those four tiles, with one item on each.
fn full_loop(top_right: Piece = :belt(:south), kinds: [Kind; 4] = [1, 2, 3, 4]) -> Factory {
  var factory = drawn([">", "^<"])
  factory.lay(at(1, 0), top_right)
  for index, tile in ring { factory.put(tile, 0, kinds[index]) }
  factory
}

fn on_loop(factory: Factory) -> List<Kind?> { ring.map(tile => factory.item_at(tile, 0)) }

test "a full loop isn't a jam" { expect full_loop(kinds: [0, 0, 0, 0]).jams() == [] }

test "a full loop locks when it's another belt's turn, and turns again once that belt is gone" {
  var factory = filled([">>v", " ^<"])
  expect run(edit factory, 5) == []
  expect factory.jams() == [jam(:gridlock, 1, 0, 5)]
  expect factory.remove(at(0, 0)) == [0]
  expect factory.jams() == []
}

test "a loop that's locked at two merges is one jam" {
  factory = filled([" v", ">>v", " ^<<"])
  expect factory.jams() == [jam(:gridlock, 1, 1, 7)]
}

test "a full loop stops when a belt is turned out of it, and goes on when that's turned back" {
  var factory = full_loop()
  factory.tick()
  expect factory.replace(at(1, 0), :belt(:east)) == []
  expect factory.item_at(at(1, 0), 0) == 1 and factory.jams() == [jam(:dead_end, 1, 0, 4)]
  expect factory.replace(at(1, 0), :belt(:south)) == [] and factory.jams() == []
  for _ in 0..3 { factory.tick() }
  expect on_loop(factory) == [1, 2, 3, 4]
}

test "a sorter takes one kind off a full loop, and the rest keep circling" {
  var factory = full_loop(sorter(1, :east, :south), [3, 2, 1, 1])
  factory.lay(at(2, 0), :sink)
  expect run(edit factory, 8) == [1, 1]
  expect factory.item_at(at(1, 0), 0) == 2 and factory.item_at(at(0, 0), 0) == 3
}

test "an overflow splitter lets an item off a full loop, but only to make room for another" {
  var factory = full_loop(splitter(:overflow, :south, :east))
  factory.lay(at(2, 0), :sink)
  factory.lay(at(0, -1), :belt(:south))
  expect run(edit factory, 1) == [] and on_loop(factory) == [4, 1, 2, 3]
  expect run(edit factory, 3) == [] and on_loop(factory) == [1, 2, 3, 4]

  factory.put(at(0, -1), 0, 5)
  expect factory.jams() == [jam(:merge, 0, 0, 2)]
  expect run(edit factory, 1) == [2] and on_loop(factory) == [5, 1, 3, 4]
}

test "a full loop turns through a splitter, whichever way that favors" {
  (first, second) = each((Direction.south, Direction.east), (:east, :south))
  var factory = full_loop(splitter(each(SplitMode.all), first, second))
  expect run(edit factory, 3) == [] and on_loop(factory) == [2, 3, 4, 1]
}

test "an item that leaves by its other way locks no loop, even one that has fallen asleep" {
  var factory = full_loop()
  factory.lay(at(0, -1), splitter(:overflow, :south, :east))
  factory.put(at(0, -1), 0, 5)
  expect run(edit factory, each(0, 3)) == [] and on_loop(factory) == [1, 2, 3, 4]
  expect factory.jams() == [jam(:gridlock, 0, 0, 5)]

  factory.lay(at(1, -1), :sink)
  expect factory.jams() == [] and factory.blame_at(at(1, 1)) is none
  expect run(edit factory, 1) == [5] and on_loop(factory) == [4, 1, 2, 3]
}

test "an item that leaves because its own loop turns locks no other loop" {
  var factory = full_loop()
  above = [
    (0, -1, splitter(:overflow, :south, :north)),
    (0, -2, :belt(:east)),
    (1, -2, :belt(:south)),
    (1, -1, :belt(:west)),
  ]

  for index, (x, y, piece) in above {
    factory.lay(at(x, y), piece)
    factory.put(at(x, y), 0, u16(index + 11))
  }

  factory.tick()
  expect on_loop(factory) == [4, 1, 2, 3] and factory.item_at(at(0, -2), 0) == 11
}

test "a loop that's fed in every tick locks, unless it has an overflow splitter" {
  has_splitter = each(false, true)
  var factory = drawn([">> #", " ^<"])
  factory.lay(
    at(2, 0),
    if has_splitter { splitter(:overflow, :south, :east) } else { :belt(:south) },
  )
  for tick in 1..=40 {
    top_up(edit factory, at(0, 0), 0)
    factory.tick()
    expect factory.jams().any(each => each.cause is :gridlock) == (not has_splitter and tick > 4)
  }
}
