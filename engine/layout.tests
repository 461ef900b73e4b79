import random

fn at(x: Int, y: Int) -> Tile { Tile { x, y } }

// Returns the number of belts in each lane, shortest first.
fn Layout.lane_sizes(self) -> List<Int> {
  var sizes = Map<LaneId, Int>()
  for x in 0..20 {
    for y in -1..2 {
      if @belt_at(at(x, y)) is some(belt) { sizes.increment(belt.lane()) }
    }
  }

  sizes.values().sorted()
}

test "a line becomes one lane, in whatever order it's laid" (seed: u64) {
  var layout = Layout(4), order = List.filled_by(20, x => x), rng = random.new(seed)
  rng.shuffle(edit order)
  for x in order { layout.lay(at(x, 0), :belt(:east)) }
  expect layout.lane_sizes() == [20]
}

test "a belt that leads into the side of a lane cuts it" {
  var layout = Layout(4)
  for x in 0..5 { layout.lay(at(x, 0), :belt(:east)) }
  layout.lay(at(2, 1), :belt(:north))
  expect layout.lane_sizes() == [1, 2, 3]
}

test "a loop is one lane, which starts at its merge once it has one" {
  var layout = Layout(4)
  for (x, y, direction) in [(0, 0, Direction.east), (1, 0, :south), (1, 1, :west), (0, 1, :north)] {
    layout.lay(at(x, y), :belt(direction))
  }

  expect layout.lane_sizes() == [4] and layout.traffic.is_carousel(layout.cell(at(0, 0)).lane())
  spur = at(each(0, 1), -1)
  layout.lay(spur, :belt(:south))
  expect layout.lane_sizes() == [1, 4]
  expect not layout.traffic.is_carousel(layout.cell(at(0, 0)).lane())
  expect layout.remove(spur) == []
  expect layout.traffic.is_carousel(layout.cell(at(0, 0)).lane())
}

test "a long line is several lanes" {
  var layout = Layout(4, lane_limit: 16)
  for x in 0..10 { layout.lay(at(x, 0), :belt(:east)) }
  expect layout.lane_sizes() == [2, 4, 4]
}

test "lanes join again when a merge is removed, and their ids are reused" {
  var layout = Layout(4)
  for x in 0..5 { layout.lay(at(x, 0), :belt(:east)) }
  id_limit = layout.traffic.id_limit()
  for _ in 0..100 {
    layout.lay(at(2, 1), :belt(:north))
    expect layout.remove(at(2, 1)) == []
    expect layout.lane_sizes() == [5]
  }

  expect layout.traffic.id_limit() == id_limit
}

test "a stalled splitter sleeps, and its item leaves in the tick that either way clears" {
  var layout = Layout(1, lane_limit: 1, lanes_per_page: 1)
  splitter = pieces.Splitter { mode: each(pieces.SplitMode.all), first: :east, second: :south }
  layout.lay(at(0, 0), :splitter(splitter))
  for step in 1..=3 {
    layout.lay(at(step, 0), :belt(:east))
    layout.lay(at(0, step), :belt(:south))
  }

  for _ in 0..12 {
    _ = layout.put(layout.cell(at(0, 0)), 0, 1)
    layout.tick()
  }

  expect layout.traffic.is_asleep() and layout.get(layout.cell(at(0, 0)), 0) == 1
  layout.lay(each(at(4, 0), at(0, 4)), :sink)
  layout.tick()
  expect layout.remove(at(0, 0)) == [] and not layout.traffic.has_splitters()
}

test "lanes join again when a belt is turned back, or takes a sorter's place" {
  var layout = Layout(4)
  for x in 0..5 {
    layout.lay(at(x, 0), :belt(if x == 4 { :south } else { :east }))
    layout.lay(at(x, 1), :belt(if x == 0 { :north } else { :west }))
  }

  way = each(Direction.north, :south, :west)
  other = each(Piece.belt(way), :sorter(pieces.Sorter { kind: 1, matching: way, others: :east }))
  expect layout.replace(at(2, 0), other) == [] and layout.replace(at(2, 0), :belt(:east)) == []
  expect layout.lane_sizes() == [10] and layout.traffic.is_carousel(layout.cell(at(0, 0)).lane())
}
