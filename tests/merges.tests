// A belt at (0, 0) goes east to a sink. Its north input carries kind 1, its south input kind 2, if
// it has one, and its west input kind 3.
import conveyor { Factory, Kind, Piece, Tile }
import ./helpers { arrivals, at, run, sorter, top_up }

const merge = at(0, 0)
const sink = at(1, 0)
const north = at(0, -1)
const south = at(0, 1)
const west = at(-1, 0)

fn new_merge() -> Factory {
  var factory = Factory(slots_per_belt: 1)
  factory.lay(merge, :belt(:east))
  factory.lay(sink, :sink)
  factory.lay(north, :belt(:south))
  factory.lay(west, :belt(:east))
  factory
}

fn fill_inputs(edit factory: Factory) {
  for index, tile in [north, south, west] {
    if factory.piece_at(tile) is not none { top_up(edit factory, tile, u16(index + 1)) }
  }
}

// Returns how many items the north, the south and the west deliver in 1,000 ticks.
fn shares<E>(take factory: Factory, make_edits: fn(edit Factory, Int) fails E) -> List<Int> {
  for tick in 1..=1000 {
    make_edits(edit factory, tick)
    fill_inputs(edit factory)
    factory.tick()
  }

  kinds = run(edit factory, 0)
  List.filled_by(3, index => kinds.count(kind => kind == index + 1))
}

fn lay_again(edit factory: Factory, tile: Tile) {
  piece = factory.piece_at(tile) else panic("it was laid")
  _ = factory.remove(tile)
  factory.lay(tile, piece)
}

// Replaces a piece with another, and then with what it was.
fn change_and_restore(edit factory: Factory, tile: Tile, other: Piece) {
  piece = factory.piece_at(tile) else panic("it was laid")
  _ = factory.replace(tile, other)
  _ = factory.replace(tile, piece)
}

test "an input that's turned away and back, or laid again, before each tick still gets half" {
  expect shares(
    new_merge(),
    (edit factory, _) => change_and_restore(edit factory, west, :belt(:north)),
  ) == [500, 0, 499]
  expect shares(new_merge(), (edit factory, _) => lay_again(edit factory, west)) == [500, 0, 499]
}

test "an input that only leads onto a merge in odd ticks gets half of those" {
  counts = shares(new_merge(), (edit factory, tick) => {
    _ = factory.replace(west, :belt(if tick % 2 == 1 { :east } else { :north }))
  })

  expect counts == [749, 0, 250]
}

fn after_serving_north() -> Factory {
  var factory = new_merge()
  factory.put(north, 0, 1)
  factory.tick()
  factory
}

// Fills the inputs once, and returns every arrival after four more ticks.
fn played_out(take factory: Factory) -> List<(Int, Kind)> {
  fill_inputs(edit factory)
  for _ in 0..4 { factory.tick() }
  arrivals(factory, sink)
}

test "laying one input and removing another leaves the same turn, in either order" {
  var factory = after_serving_north()
  is_removed_first = each(false, true)
  if is_removed_first { _ = factory.remove(west) }
  factory.lay(south, :belt(:north))
  if not is_removed_first { _ = factory.remove(west) }
  expect played_out(factory) == [(2, 1), (3, 2), (4, 1)]
}

test "an item that's taken from a tile's only input doesn't move its turn" {
  var factory = after_serving_north()
  _ = factory.remove(north)
  factory.put(west, 0, 3)
  for _ in 0..2 { factory.tick() }
  factory.lay(north, :belt(:south))
  expect played_out(factory) == [(2, 1), (3, 3), (5, 3), (6, 1)]
}

test "a merge that's reversed and turned back keeps its turn" {
  var factory = after_serving_north()
  factory.tick()
  change_and_restore(edit factory, merge, :belt(:west))
  expect played_out(factory) == [(2, 1), (4, 3), (5, 1)]
}

test "a merge starts anew once its own piece has been removed, or been a sink" {
  var factory = after_serving_north()
  factory.tick()
  if each(false, true) {
    lay_again(edit factory, merge)
  } else {
    change_and_restore(edit factory, merge, :sink)
  }

  expect played_out(factory) == [(2, 1), (4, 1), (5, 3)]
}

test "an input whose item never waits when its turn comes gets nothing, as README.md warns" {
  var factory = new_merge()
  factory.lay(south, :belt(:north))
  counts = shares(factory, (edit edited, tick) => {
    _ = edited.replace(west, sorter(if tick % 2 == 1 { 3 } else { 9 }, :north, :east))
  })

  expect counts == [500, 499, 0]
}
