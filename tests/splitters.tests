import conveyor { Blame, Direction, Factory, SplitMode }
import ./drawing { drawn }
import ./helpers { arrivals, at, feed, jam, laid, run, splitter }

test "a splitter is laid, read back, filled, picked from and removed as a belt is" {
  piece = splitter(each(SplitMode.all), each(Direction.all), each(Direction.all))
  var factory = drawn([">> >"], 3)
  factory.lay(at(2, 0), piece)
  for slot in 0..3 { factory.put(at(2, 0), slot, u16(slot)) }
  expect factory.piece_at(at(2, 0)) == piece
  expect factory.put(at(2, 0), 3, 0) fails :no_such_slot
  expect factory.pick(at(2, 0), 1) == 1
  expect factory.remove(at(2, 0)) == [2, 0]
}

test "a splitter whose two ways are the same acts as a belt" {
  var factory = drawn(["> >#"])
  factory.lay(at(1, 0), splitter(each(SplitMode.all), :east, :east))
  feed(edit factory, [1, 2, 3])
  expect run(edit factory, 2) == [1, 2, 3]
}

test "an even splitter favors the way that its last item didn't take, even while that's gone" {
  var factory = laid([(0, 0, splitter(:even, :east, :south)), (1, 0, :sink), (0, 1, :sink)])
  feed(edit factory, [1, 2, 3])
  _ = factory.remove(at(0, 1))
  feed(edit factory, [4, 5])
  factory.lay(at(0, 1), :sink)
  feed(edit factory, [6, 7])
  expect arrivals(factory, at(1, 0)) == [(1, 1), (3, 3), (4, 4), (5, 5), (7, 7)]
  expect arrivals(factory, at(0, 1)) == [(2, 2), (6, 6)]
}

test "an even splitter keeps its favor through picks and edits, until it's removed" {
  piece = splitter(:even, :east, :south)
  var factory = laid([(0, 0, piece), (1, 0, :sink), (0, 1, :sink)])
  feed(edit factory, [1])
  factory.put(at(0, 0), 0, 9)
  expect factory.pick(at(0, 0), 0) == 9
  for x in 1..100 { factory.lay(at(-x, 0), :belt(:east)) }
  _ = factory.remove(at(each(-1, -2, -98), 0))
  expect factory.piece_at(at(0, 0)) == piece
  feed(edit factory, [2, 3])

  _ = factory.remove(at(0, 0))
  factory.lay(at(0, 0), piece)
  feed(edit factory, [4])
  expect arrivals(factory, at(1, 0)) == [(1, 1), (3, 3), (4, 4)]
}

test "an overflow splitter only uses its second way while the first is blocked" {
  var factory = drawn([" >>", "#"])
  factory.lay(at(0, 0), splitter(:overflow, :east, :south))
  feed(edit factory, [1, 2, 3, 4])
  expect factory.jams() == [jam(:dead_end, 2, 0, 2)]
  factory.lay(at(3, 0), :sink)
  feed(edit factory, [5, 6, 7])
  expect arrivals(factory, at(0, 1)) == [(3, 3), (4, 4)]
  expect arrivals(factory, at(3, 0)) == [(5, 1), (6, 2), (7, 5)]
}

test "two splitters and two merges make a balancer" {
  var factory = laid([
    (0, 0, splitter(:even, :east, :south)),
    (1, 1, splitter(:even, :west, :north)),
    (1, 0, :belt(:east)),
    (2, 0, :sink),
    (0, 1, :belt(:west)),
    (-1, 1, :sink),
  ])

  for kind in [u16(1), 2, 3] {
    factory.put(at(1, 1), 0, kind + 10)
    feed(edit factory, [kind])
  }

  factory.tick()
  expect arrivals(factory, at(2, 0)) == [(2, 11), (3, 2), (4, 13)]
  expect arrivals(factory, at(-1, 1)) == [(2, 1), (3, 12), (4, 3)]
}

test "a splitter's blame follows its favored way, or the other if that leads nowhere" {
  var factory = drawn([" >", "v"])
  factory.lay(at(0, 0), splitter(:even, :east, :south))
  for index, tile in [at(0, 0), at(1, 0), at(0, 1)] { factory.put(tile, 0, u16(index + 1)) }
  expect factory.jams() == [jam(:dead_end, 1, 0, 2), jam(:dead_end, 0, 1, 1)]
  expect factory.remove(at(1, 0)) == [2] and factory.jams() == [jam(:dead_end, 0, 1, 2)]
  expect factory.remove(at(0, 1)) == [3] and factory.jams() == [jam(:dead_end, 0, 0, 1)]
  expect factory.remove(at(0, 0)) == [1]
}

test "a splitter's way leads nowhere if its piece points back" {
  var factory = drawn([" <", "#"])
  factory.lay(at(0, 0), splitter(:overflow, :east, :south))
  factory.put(at(0, 0), 0, 1)
  factory.put(at(1, 0), 0, 2)
  expect run(edit factory, 1) == [1] and factory.jams() == [jam(:dead_end, 1, 0, 1)]

  _ = factory.remove(at(0, 1))
  factory.put(at(0, 0), 0, 3)
  expect factory.jams() == [jam(:dead_end, 0, 0, 1), jam(:dead_end, 1, 0, 1)]
}

test "a line that parts and rejoins 1,000 times is one jam, and then runs at full speed" {
  var factory = Factory(slots_per_belt: 1)
  for x in 0..2000 by 2 {
    factory.lay(at(x, 0), splitter(:even, :east, :south))
    factory.lay(at(x + 1, 0), :belt(:east))
    factory.lay(at(x, 1), :belt(:east))
    factory.lay(at(x + 1, 1), :belt(:north))
    for tile in [at(x, 0), at(x + 1, 0), at(x + 1, 1), at(x, 1)] { factory.put(tile, 0, 0) }
  }

  expect factory.jams() == [jam(:dead_end, 1999, 0, 4000)]
  expect factory.blame_at(at(0, 0)) == Blame { junction: at(1999, 0), cause: :dead_end }
  factory.lay(at(2000, 0), :sink)
  for _ in 0..100 { expect run(edit factory, 1) == [0] }
}

test "a factory that's rebuilt from its pieces and items starts anew, as README.md warns" {
  tiles = [at(0, 0), at(1, 0), at(0, 1)]
  var played = laid([(0, 0, splitter(:even, :east, :south)), (1, 0, :sink), (0, 1, :sink)])
  feed(edit played, [1])
  played.put(at(0, 0), 0, 2)

  var rebuilt = Factory(slots_per_belt: 1)
  for tile in tiles {
    rebuilt.lay(tile, played.piece_at(tile) else panic("it was laid"))
  }

  rebuilt.put(at(0, 0), 0, played.item_at(at(0, 0), 0) else panic("it was put"))
  played.tick()
  rebuilt.tick()
  expect arrivals(played, at(0, 1)) == [(2, 2)] and arrivals(rebuilt, at(1, 0)) == [(1, 2)]
}
