// Whose turn it is at a merge, and how that lasts through edits.
import conveyor { Direction, Factory, Kind, Piece, Tile }
import random
import ./drawing { drawn }
import ./helpers { arrivals, at, feed, run, sorter, splitter, top_up }
import ./plans { any_piece_or_none, any_plan, built, set_piece, slots }

// A belt at (0, 0) goes east to a sink. Its north input carries kind 1, its south input kind 2, if
// it has one, and its west input kind 3.
const merge = at(0, 0)
const sink = at(1, 0)
const north = at(0, -1)
const south = at(0, 1)
const west = at(-1, 0)

fn new_merge() -> Factory {
  var factory = Factory(slots_per_belt: 1)
  factory.lay(merge, :belt(:east))
  factory.lay(sink, :sink)
  factory.lay(north, :belt(:south))
  factory.lay(west, :belt(:east))
  factory
}

fn fill_inputs(edit factory: Factory) {
  for index, tile in [north, south, west] {
    if factory.piece_at(tile) is not none { top_up(edit factory, tile, u16(index + 1)) }
  }
}

// Returns how many items the north, the south and the west deliver in 1,000 ticks.
fn shares<E>(take factory: Factory, make_edits: fn(edit Factory, Int) fails E) -> List<Int> {
  for tick in 1..=1000 {
    make_edits(edit factory, tick)
    fill_inputs(edit factory)
    factory.tick()
  }

  kinds = run(edit factory, 0)
  List.filled_by(3, index => kinds.count(kind => kind == index + 1))
}

fn lay_again(edit factory: Factory, tile: Tile) {
  piece = factory.piece_at(tile) else panic("it was laid")
  _ = factory.remove(tile)
  factory.lay(tile, piece)
}

// Replaces a piece with another, and then with what it was.
fn change_and_restore(edit factory: Factory, tile: Tile, other: Piece) {
  piece = factory.piece_at(tile) else panic("it was laid")
  _ = factory.replace(tile, other)
  _ = factory.replace(tile, piece)
}

test "an input that's turned away and back, or laid again, before each tick still gets half" {
  expect shares(
    new_merge(),
    (edit factory, _) => change_and_restore(edit factory, west, :belt(:north)),
  ) == [500, 0, 499]
  expect shares(new_merge(), (edit factory, _) => lay_again(edit factory, west)) == [500, 0, 499]
}

test "an input that only leads onto a merge in odd ticks gets half of those" {
  counts = shares(new_merge(), (edit factory, tick) => {
    _ = factory.replace(west, :belt(if tick % 2 == 1 { :east } else { :north }))
  })

  expect counts == [749, 0, 250]
}

fn after_serving_north() -> Factory {
  var factory = new_merge()
  factory.put(north, 0, 1)
  factory.tick()
  factory
}

// Fills the inputs once, and returns every arrival after four more ticks.
fn played_out(take factory: Factory) -> List<(Int, Kind)> {
  fill_inputs(edit factory)
  for _ in 0..4 { factory.tick() }
  arrivals(factory, sink)
}

test "laying one input and removing another leaves the same turn, in either order" {
  var factory = after_serving_north()
  is_removed_first = each(false, true)
  if is_removed_first { _ = factory.remove(west) }
  factory.lay(south, :belt(:north))
  if not is_removed_first { _ = factory.remove(west) }
  expect played_out(factory) == [(2, 1), (3, 2), (4, 1)]
}

test "an item that's taken from a tile's only input doesn't move its turn" {
  var factory = after_serving_north()
  _ = factory.remove(north)
  factory.put(west, 0, 3)
  for _ in 0..2 { factory.tick() }
  factory.lay(north, :belt(:south))
  expect played_out(factory) == [(2, 1), (3, 3), (5, 3), (6, 1)]
}

test "a merge that's reversed and turned back keeps its turn" {
  var factory = after_serving_north()
  factory.tick()
  change_and_restore(edit factory, merge, :belt(:west))
  expect played_out(factory) == [(2, 1), (4, 3), (5, 1)]
}

test "a merge starts anew once its own piece has been removed, or been a sink" {
  var factory = after_serving_north()
  factory.tick()
  if each(false, true) {
    lay_again(edit factory, merge)
  } else {
    change_and_restore(edit factory, merge, :sink)
  }

  expect played_out(factory) == [(2, 1), (4, 1), (5, 3)]
}

test "an input whose item never waits when its turn comes gets nothing, as README.md warns" {
  var factory = new_merge()
  factory.lay(south, :belt(:north))
  counts = shares(factory, (edit edited, tick) => {
    _ = edited.replace(west, sorter(if tick % 2 == 1 { 3 } else { 9 }, :north, :east))
  })

  expect counts == [500, 499, 0]
}

test "a pick and a put take no turn" {
  var factory = new_merge()
  fill_inputs(edit factory)
  factory.tick()
  expect factory.pick(merge, 0) == 1
  factory.put(merge, 0, 9)
  factory.put(north, 0, 2)
  for _ in 0..3 { factory.tick() }
  expect arrivals(factory, sink) == [(2, 9), (3, 3), (4, 2)]
}

// Returns how many items each input delivers, when a line has one at every tile. The input that's
// nearest the sink comes first.
fn shares_in_a_row(inputs: Size, ticks: Size) -> List<Int> {
  var factory = Factory(slots_per_belt: 1)
  for x in 0..inputs {
    factory.lay(at(x, 0), :belt(:east))
    factory.lay(at(x, -1), :belt(:south))
  }

  factory.lay(at(inputs, 0), :sink)
  for _ in 0..ticks {
    for x in 0..inputs { top_up(edit factory, at(x, -1), u16(x)) }
    factory.tick()
  }

  kinds = run(edit factory, 0)
  List.filled_by(inputs, x => kinds.count(kind => kind == x)).reversed()
}

test "merges in a row halve each input's share, as README.md warns" {
  expect shares_in_a_row(4, 800) == [400, 200, 100, 99]
  expect shares_in_a_row(20, 3600)
    == [1800, 900, 450, 225, 112, 56, 28, 14, 7, 4, 2, 1, 0, 0, 0, 0, 0, 0, 0, 0]
}

test "a merge alternates even when room only comes now and then" {
  var factory = drawn([">>>v<<<", "   v   "])
  for x in [0, 1, 2, 4, 5, 6] { factory.put(at(x, 0), 0, u16(x)) }
  pause = each(1, 2, 3, 4)
  expect run(edit factory, 2) == []
  for expected in [4, 2, 5, 1, 6, 0] {
    expect factory.pick(at(3, 1), 0) == u16(expected)
    expect run(edit factory, pause) == []
  }
}

test "a merge offers a place that a splitter turns down to its next side, in the same tick" {
  var factory = drawn([" #", "v", "#"])
  factory.lay(at(0, 0), splitter(:even, :east, :south))
  factory.lay(at(-1, 1), :belt(:east))
  for kind in [u16(1), 2] {
    factory.put(at(-1, 1), 0, kind + 10)
    feed(edit factory, [kind])
  }

  expect factory.item_at(at(-1, 1), 0) == 12
  feed(edit factory, [3])
  factory.tick()
  expect arrivals(factory, at(1, 0)) == [(1, 1), (3, 3)]
  expect arrivals(factory, at(0, 2)) == [(2, 11), (3, 2), (4, 12)]
}

// Ticks with an item waiting on both sides of the merge at (x, 0), and returns the x that it took
// from.
fn next_served(edit factory: Factory, x: Int) -> Kind {
  for input in [x - 1, x + 1] { top_up(edit factory, at(input, 0), u16(input)) }
  factory.tick()
  factory.item_at(at(x, 0), 0) else panic("both inputs were waiting")
}

test "a merge starves neither a splitter that favors it, nor the belt beside that" {
  var factory = drawn([" v<", "##"])
  factory.lay(at(0, 0), splitter(:overflow, :east, :south))
  for expected in [2, 0, 2, 0, 2, 0] { expect next_served(edit factory, 1) == expected }
}

test "relaying the belts near a merge doesn't give either input an extra turn" {
  var factory = drawn([">>v<<", "  v", "  v", "  #"])
  edited = each(at(0, 0), at(4, 0), at(2, 1), at(2, 2))
  for expected in [3, 1, 3, 1, 3, 1] {
    // The items are already waiting when the belt is laid again.
    for x in [1, 3] { top_up(edit factory, at(x, 0), u16(x)) }
    lay_again(edit factory, edited)
    expect next_served(edit factory, 2) == expected
  }
}

test "a merge still alternates if it, or an input, is a sorter whose kind changes in every tick" {
  var factory = drawn([">v<", " #"]), served = List<Kind>()
  (x, way) = each((0, Direction.east), (1, :south), (2, :west))
  for kind in 10..16 {
    expect factory.replace(at(x, 0), sorter(u16(kind), :north, way)) == []
    served.push(next_served(edit factory, 1))
  }

  expect served == [2, 0, 2, 0, 2, 0]
}

test "a merge keeps its turn while a replacement leaves it one input, but not as a sink" {
  var factory = drawn([">v<", " #"])

  // A belt's lane is joined to the one ahead while it's the only input, and a sorter's isn't.
  _ = factory.replace(at(2, 0), each(Piece.belt(:west), sorter(9, :north, :west)))
  (x, other) = each((0, Piece.belt(:north)), (0, :sink), (1, :belt(:west)), (1, :sink))
  piece = factory.piece_at(at(x, 0)) else panic("it was drawn")
  expect next_served(edit factory, 1) == 2
  _ = factory.replace(at(x, 0), other)
  _ = factory.replace(at(x, 0), piece)
  expect next_served(edit factory, 1) == if x == 1 and other is :sink { 2 } else { 0 }
}

test "a merge takes from two waiting inputs alternately, whatever is edited between ticks" (
  seed: u64,
) {
  set_time_limit(120s)
  var rng = random.new(seed), factory = built(any_plan(edit rng, true)), last: Kind? = none
  var sides = copy Direction.all
  rng.shuffle(edit sides)
  center = at(2, 2)
  around = sides.map(side => at(center.x + side.dx, center.y + side.dy))
  for _ in 0..12 {
    // Anything can be done, but for removing the merge's own piece or making it a sink.
    for _ in 0..rng.below(8) {
      tile = at(rng.between(1, 3), rng.between(0, 4))
      piece = any_piece_or_none(edit rng)
      if tile != center or piece is not (none | some(:sink)) {
        set_piece(edit factory, tile, piece, is_by_hand: tile != center and rng.chance(0.5))
      }
    }

    // Then two inputs are put back, with an item waiting on each and room for one.
    _ = factory.replace(center, :belt(sides[2]))
    set_piece(edit factory, around[3], :belt(sides[3]), is_by_hand: rng.chance(0.5))
    for input in 0..2 {
      way = sides[input].opposite()
      piece: Piece = if rng.chance(0.5) { :belt(way) } else { sorter(9, way, way) }
      set_piece(edit factory, around[input], piece, is_by_hand: rng.chance(0.5))
      _ = factory.pick(around[input], slots - 1)
      factory.put(around[input], slots - 1, u16(input))
    }

    _ = factory.pick(center, 0)
    factory.tick()
    served = factory.item_at(center, 0)
    expect served is not none and served != replace(edit last, served)
  }
}
