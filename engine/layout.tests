import random { Rng }
import ../tests/helpers { at, sorter, splitter }

// Returns the number of belts in each lane, shortest first.
fn Layout.lane_sizes(self) -> List<Int> {
  var sizes = Map<LaneId, Int>()
  for x in 0..20 {
    for y in -1..2 {
      if @carrier_at(at(x, y)) is some(carrier) { sizes.increment(carrier.lane()) }
    }
  }

  sizes.values().sorted()
}

test "a line becomes one lane, in whatever order it's laid" (seed: u64) {
  var layout = Layout(4), order = List.filled_by(20, x => x), rng = random.new(seed)
  rng.shuffle(edit order)
  for x in order { layout.lay(at(x, 0), :belt(:east)) }
  expect layout.lane_sizes() == [20]
}

test "a belt that leads into the side of a lane cuts it" {
  var layout = Layout(4)
  for x in 0..5 { layout.lay(at(x, 0), :belt(:east)) }
  layout.lay(at(2, 1), :belt(:north))
  expect layout.lane_sizes() == [1, 2, 3]
}

test "a loop is one lane, which starts at its merge once it has one" {
  var layout = Layout(4)
  for (x, y, direction) in [(0, 0, Direction.east), (1, 0, :south), (1, 1, :west), (0, 1, :north)] {
    layout.lay(at(x, y), :belt(direction))
  }

  expect layout.lane_sizes() == [4] and layout.traffic.is_carousel(layout.cell(at(0, 0)).lane())
  spur = at(each(0, 1), -1)
  layout.lay(spur, :belt(:south))
  expect layout.lane_sizes() == [1, 4]
  expect not layout.traffic.is_carousel(layout.cell(at(0, 0)).lane())
  expect layout.remove(spur) == []
  expect layout.traffic.is_carousel(layout.cell(at(0, 0)).lane())
}

test "a long line is several lanes" {
  var layout = Layout(4, lane_limit: 16)
  for x in 0..10 { layout.lay(at(x, 0), :belt(:east)) }
  expect layout.lane_sizes() == [2, 4, 4]
}

test "lanes join again when a merge is removed, and their ids are reused" {
  var layout = Layout(4)
  for x in 0..5 { layout.lay(at(x, 0), :belt(:east)) }
  id_limit = layout.traffic.id_limit()
  for _ in 0..100 {
    layout.lay(at(2, 1), :belt(:north))
    expect layout.remove(at(2, 1)) == []
    expect layout.lane_sizes() == [5]
  }

  expect layout.traffic.id_limit() == id_limit
}

test "a stalled splitter sleeps, and its item leaves in the tick that either way clears" {
  var layout = Layout(1, lane_limit: 1, lanes_per_page: 1)
  layout.lay(at(0, 0), splitter(each(pieces.SplitMode.all), :east, :south))
  for step in 1..=3 {
    layout.lay(at(step, 0), :belt(:east))
    layout.lay(at(0, step), :belt(:south))
  }

  for _ in 0..12 {
    _ = layout.put(layout.cell(at(0, 0)), 0, 1)
    layout.tick()
  }

  expect layout.traffic.is_asleep() and layout.get(layout.cell(at(0, 0)), 0) == 1
  layout.lay(each(at(4, 0), at(0, 4)), :sink)
  layout.tick()
  expect layout.remove(at(0, 0)) == [] and not layout.traffic.has_splitters()
}

test "lanes join again when a belt is turned back, or takes a sorter's place" {
  var layout = Layout(4)
  for x in 0..5 {
    layout.lay(at(x, 0), :belt(if x == 4 { :south } else { :east }))
    layout.lay(at(x, 1), :belt(if x == 0 { :north } else { :west }))
  }

  way = each(Direction.north, :south, :west)
  other = each(Piece.belt(way), sorter(1, way, :east))
  expect layout.replace(at(2, 0), other) == [] and layout.replace(at(2, 0), :belt(:east)) == []
  expect layout.lane_sizes() == [10] and layout.traffic.is_carousel(layout.cell(at(0, 0)).lane())
}

const line_length = 80

// Returns a line that runs east from (0, 0), with a belt at each odd x. If it's a ring, it comes
// back by the south, and a belt from outside locks it.
fn any_line(edit rng: Rng, has_splitters: Bool, is_ring: Bool) -> List<(Tile, Piece)> {
  var plan = List<(Tile, Piece)>()
  for x in 0..line_length by 2 {
    fork: Piece = match rng.below(3) {
      0 => :belt(:east)
      1 if has_splitters => splitter(:even, :east, :south)
      else => sorter(5, :south, :east)
    }

    plan.extend([(at(x, 0), fork), (at(x + 1, 0), :belt(:east))])
    if fork is :splitter(_) {
      plan.extend([(at(x, 1), :belt(:east)), (at(x + 1, 1), :belt(:north))])
    }
  }

  if not is_ring { return plan }
  for y in 0..2 {
    plan.extend([(at(line_length, y), :belt(:south)), (at(-1, y + 1), :belt(:north))])
  }

  for x in 0..=line_length { plan.push((at(x, 2), :belt(:west))) }
  plan.extend([(at(-1, 0), :belt(:east)), (at(-1, -1), :belt(:south))])
  plan
}

// Does something at one of that line's belts, or north of it, that gives the line no room.
fn Layout.disturb(edit self, edit rng: Rng, x: Int, has_splitters: Bool) {
  (tile, side) = (at(x, 0), at(x, -1))
  match rng.below(6) {
    0 => _ = @pick(@cell(tile), 0)
    1 => _ = @replace(tile, sorter(u16(rng.between(8, 9)), :south, :east))
    2 => {
      _ = @remove(tile)
      @lay(tile, :belt(:east))
    }
    3 => _ = @pick(@cell(side), 0)
    4 if has_splitters => {
      _ = @replace(side, splitter(:overflow, :south, :north))
      _ = @put(@cell(side), 0, 1)
    }
    else => {
      _ = @replace(side, :belt(:south))
      _ = @put(@cell(side), 0, 1)
    }
  }

  _ = @put(@cell(tile), 0, 1)
}

// Tests have no clock. So the far lanes are given feeders that don't exist, and any code that
// follows the line through one of them panics.
test "a tick doesn't follow a stalled line, whatever is busy beside it" (seed: u64) {
  set_time_limit(120s)
  has_splitters = each(false, true)
  var rng = random.new(seed), layout = Layout(1, lane_limit: 1, lanes_per_page: [1, 64][seed % 2])
  plan = any_line(edit rng, has_splitters, is_ring: each(false, true))
  busy = [rng.below(line_length / 2) * 2 + 1, rng.below(line_length / 2) * 2 + 1, line_length - 1]
  for (tile, piece) in plan {
    layout.lay(tile, piece)
    expect layout.put(layout.cell(tile), 0, 1)
  }

  for x in Set.of(busy) {
    layout.lay(at(x, -1), :belt(:south))
    layout.lay(at(x, -2), :sink)
  }

  // The line may be followed once after it has stalled.
  layout.tick()
  for x in busy {
    expect layout.pick(layout.cell(at(x, 0)), 0) == 1 and layout.put(layout.cell(at(x, 0)), 0, 1)
  }

  layout.tick()
  for (tile, _) in plan {
    if busy.any(x => (tile.x - x).abs() <= 4 + traffic.usual_plain_steps) { continue }
    for side in Direction.all {
      layout.traffic.feeder(layout.cell(tile).lane(), side) = 1 << 29
    }
  }

  for _ in 0..40 {
    for x in busy {
      if rng.chance(0.6) { layout.disturb(edit rng, x, has_splitters) }
    }

    layout.tick()
    expect plan.all(((tile, _)) => layout.get(layout.cell(tile), 0) == 1)
  }
}

test "an item that rolls up to a stalled line locks the loop that the line then becomes" {
  var layout = Layout(1, lane_limit: 2, lanes_per_page: 1, plain_steps: 0)
  var plan: List<(Tile, Direction)> = [(at(3, -1), :south), (at(3, -2), :south)]
  for x in 0..8 {
    plan.push((at(x, 0), if x == 7 { :south } else { :east }))
    if x > 0 { plan.push((at(x, 1), :west)) }
  }

  // Pages advance in the order that they were added, so either can be first.
  if each(false, true) { plan.reverse() }
  for (tile, way) in plan { layout.lay(tile, :belt(way)) }
  line = plan.map(step => step.0).filter(tile => tile.y >= 0)
  for index, tile in line { expect layout.put(layout.cell(tile), 0, u16(index)) }
  layout.tick()

  front = layout.cell(at(1, 1))
  expect layout.pick(front, 0) is some(kind) and layout.put(front, 0, kind)
  expect layout.put(layout.cell(at(3, -2)), 0, 99)
  for _ in 0..3 { layout.tick() }

  layout.lay(at(0, 1), :belt(:north))
  expect layout.put(layout.cell(at(0, 1)), 0, 98)
  layout.tick()
  for index, tile in line { expect layout.get(layout.cell(tile), 0) == u16(index) }
  expect layout.traffic.is_asleep()
}
