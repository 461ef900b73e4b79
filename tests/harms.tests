// What must never happen, checked without the plain version, which could share a misreading. Each
// item has a kind of its own, so that it can be followed.
import conveyor { Direction, Factory, Kind, Piece, SplitMode, Tile }
import random { Rng }
import ./drawing { drawn }
import ./helpers { at, run, sorter, splitter }

const size = 6
const slots = 2

// Most belts go east or south, so that there are long lines as well as merges and loops.
fn any_piece(edit rng: Rng, has_splitters: Bool) -> Piece {
  way = Direction.all[if rng.chance(0.6) { rng.between(1, 2) } else { rng.below(4) }]
  match rng.below(12) {
    0 => :sink
    1 => sorter(u16(rng.below(70)), Direction.all[rng.below(4)], way)
    2..=6 if has_splitters => {
      splitter(SplitMode.all[rng.below(2)], way, way.turned(rng.between(1, 3)))
    }
    else => :belt(way)
  }
}

fn any_plan(edit rng: Rng, has_splitters: Bool) -> List<(Tile, Piece)> {
  List.filled_by(
    size * size,
    index => (at(index % size, index / size), any_piece(edit rng, has_splitters)),
  )
}

fn every_slot(factory: Factory) -> List<(Tile, Int)> {
  List
    .filled_by(size * size, index => at(index % size, index / size))
    .filter(tile => factory.piece_at(tile) is some(:belt(_) | :sorter(_) | :splitter(_)))
    .flat_map(tile => List.filled_by(slots, slot => (tile, slot)))
}

// Lays a plan, and fills three slots in every four.
fn built(plan: [(Tile, Piece)]) -> Factory {
  var factory = Factory(slots)
  for (tile, piece) in plan { factory.lay(tile, piece) }
  for index, (tile, slot) in every_slot(factory) {
    if index % 4 > 0 { factory.put(tile, slot, u16(index)) }
  }

  factory
}

fn whereabouts(factory: Factory) -> Map<Kind, (Tile, Int)> {
  var found = Map<Kind, (Tile, Int)>()
  for (tile, slot) in every_slot(factory) {
    kind = factory.item_at(tile, slot) else continue
    expect not found.has(kind)
    found[kind] = (tile, slot)
  }

  found
}

fn are_adjacent(a: Tile, b: Tile) -> Bool { (a.x - b.x).abs() + (a.y - b.y).abs() == 1 }

test "no item is lost, duplicated or moved more than a slot, while belts come and go" (seed: u64) {
  set_time_limit(120s)
  has_splitters = each(false, true)
  var rng = random.new(seed), factory = built(any_plan(edit rng, has_splitters))
  for _ in 0..15 {
    var before = whereabouts(factory)
    edited = at(rng.below(size), rng.below(size))
    for kind in factory.remove(edited) { expect before.swap_remove(kind)?.0 == edited }
    factory.lay(edited, any_piece(edit rng, has_splitters))
    expect whereabouts(factory) == before

    stuck = factory.jams().sum(jam => jam.items)
    factory.tick()
    for delivery in factory.take_deliveries() {
      (tile, slot) = before.swap_remove(delivery.kind) else panic("it came from nowhere")
      expect slot == slots - 1 and are_adjacent(tile, delivery.sink)
    }

    after = whereabouts(factory)
    expect after.size == before.size
    expect after.count((kind, place) => before.get(kind) == place) == stuck
    for kind, (tile, slot) in after {
      (old_tile, old_slot) = before.get(kind) else panic("it came from nowhere")
      if tile == old_tile {
        expect slot == old_slot or slot == old_slot + 1
      } else {
        expect old_slot == slots - 1 and slot == 0 and are_adjacent(old_tile, tile)
      }
    }
  }
}

test "the order of building makes no difference" (seed: u64) {
  set_time_limit(120s)
  var rng = random.new(seed), plan = any_plan(edit rng, each(false, true)), first = built(plan)
  rng.shuffle(edit plan)
  var second = built(plan)
  for _ in 0..15 {
    first.tick()
    second.tick()
    expect first.take_deliveries() == second.take_deliveries()
    expect first.jams() == second.jams() and whereabouts(first) == whereabouts(second)
  }
}

test "relaying the belts near a merge doesn't give either input an extra turn" {
  var factory = drawn([">>v<<", "  v", "  v", "  #"]), entered = List<Kind>()
  edited = each(at(0, 0), at(4, 0), at(2, 1), at(2, 2))
  piece = factory.piece_at(edited) else panic("it was drawn")
  for _ in 0..6 {
    for x in [1, 3] {
      if factory.item_at(at(x, 0), 0) is none { factory.put(at(x, 0), 0, u16(x)) }
    }

    _ = factory.remove(edited)
    factory.lay(edited, piece)
    _ = run(edit factory, 1)
    entered.push(factory.item_at(at(2, 0), 0) else panic("both inputs were waiting"))
  }

  expect entered == [3, 1, 3, 1, 3, 1]
}

// Returns whether a way leads to a sink, or to an empty slot that items can enter from this side.
fn is_clear(factory: Factory, tile: Tile, way: Direction) -> Bool {
  next = at(tile.x + way.dx, tile.y + way.dy)
  piece = factory.piece_at(next) else return false
  piece is :sink or (not piece.sends_to(way.opposite()) and factory.item_at(next, 0) is none)
}

test "a splitter never holds an item, or passes up its favored way, while that stays clear" (
  seed: u64,
) {
  set_time_limit(120s)
  var rng = random.new(seed), plan = any_plan(edit rng, true), factory = built(plan)
  var favors = Map<Tile, Direction>()
  for _ in 0..15 {
    before = copy factory
    factory.tick()
    var places = whereabouts(factory)
    for delivery in factory.take_deliveries() { places[delivery.kind] = (delivery.sink, 0) }

    for (tile, piece) in plan {
      :splitter(fork) = piece else continue
      kind = before.item_at(tile, slots - 1) else continue
      ways = [fork.first, fork.second]
      taken = ways.find_where(way => tile.neighbor(way) == places.get(kind)?.0) else {
        expect not ways.any(way => is_clear(factory, tile, way))
        continue
      }

      favored = favors.get(tile) else fork.first
      expect ways[taken] == favored or not is_clear(factory, tile, favored)
      if fork.mode is :even { favors[tile] = ways[1 - taken] }
    }
  }
}

test "a merge starves neither a splitter that favors it, nor the belt beside that" {
  var factory = drawn([" v<", "##"]), entered = List<Kind>()
  factory.lay(at(0, 0), splitter(:overflow, :east, :south))
  for _ in 0..6 {
    for x in [0, 2] {
      if factory.item_at(at(x, 0), 0) is none { factory.put(at(x, 0), 0, u16(x)) }
    }

    factory.tick()
    entered.push(factory.item_at(at(1, 0), 0) else panic("both inputs were waiting"))
  }

  expect entered == [2, 0, 2, 0, 2, 0]
}

test "a replacement moves no item, and only a sink returns any" (seed: u64) {
  set_time_limit(120s)
  var rng = random.new(seed), factory = built(any_plan(edit rng, each(false, true)))
  for _ in 0..15 {
    var before = whereabouts(factory)
    (tile, piece) = (at(rng.below(size), rng.below(size)), any_piece(edit rng, true))
    for kind in factory.replace(tile, piece) {
      expect piece is :sink and before.swap_remove(kind)?.0 == tile
    }

    expect whereabouts(factory) == before and factory.piece_at(tile) == piece
    factory.tick()
  }
}

test "a factory that's made by replacing runs like one that was laid, even if it's dragged over" (
  seed: u64,
) {
  set_time_limit(120s)
  var rng = random.new(seed), plan = any_plan(edit rng, each(false, true))
  var laid = built(plan), replaced = built(plan)
  for (tile, piece) in any_plan(edit rng, true) {
    if piece is not :sink { expect replaced.replace(tile, piece) == [] }
  }

  rng.shuffle(edit plan)
  for _ in 0..15 {
    for (tile, piece) in plan { expect replaced.replace(tile, piece) == [] }
    laid.tick()
    replaced.tick()
    expect laid.take_deliveries() == replaced.take_deliveries()
    expect laid.jams() == replaced.jams() and whereabouts(laid) == whereabouts(replaced)
  }
}

// Leaves a tile with a piece or with none, by replacing what's there or by removing it first.
fn set_piece(edit factory: Factory, tile: Tile, piece: Piece?, is_by_hand: Bool) {
  if factory.piece_at(tile) is not none {
    if not is_by_hand and piece is some(next) {
      _ = factory.replace(tile, next)
      return
    }

    _ = factory.remove(tile)
  }

  if piece is some(next) { factory.lay(tile, next) }
}

fn any_piece_or_none(edit rng: Rng) -> Piece? {
  if rng.chance(0.2) { none } else { any_piece(edit rng, true) }
}

test "a merge takes from two waiting inputs alternately, whatever is edited between ticks" (
  seed: u64,
) {
  set_time_limit(120s)
  var rng = random.new(seed), factory = built(any_plan(edit rng, true)), last: Kind? = none
  var sides = copy Direction.all
  rng.shuffle(edit sides)
  merge = at(2, 2)
  around = sides.map(side => at(merge.x + side.dx, merge.y + side.dy))
  for _ in 0..12 {
    // Anything can be done, but for removing the merge's own piece or making it a sink.
    for _ in 0..rng.below(8) {
      tile = at(rng.between(1, 3), rng.between(0, 4))
      piece = any_piece_or_none(edit rng)
      if tile != merge or piece is not (none | some(:sink)) {
        set_piece(edit factory, tile, piece, is_by_hand: tile != merge and rng.chance(0.5))
      }
    }

    // Then two inputs are put back, with an item waiting on each and room for one.
    _ = factory.replace(merge, :belt(sides[2]))
    set_piece(edit factory, around[3], :belt(sides[3]), is_by_hand: rng.chance(0.5))
    for input in 0..2 {
      way = sides[input].opposite()
      piece: Piece = if rng.chance(0.5) { :belt(way) } else { sorter(9, way, way) }
      set_piece(edit factory, around[input], piece, is_by_hand: rng.chance(0.5))
      _ = factory.pick(around[input], slots - 1)
      factory.put(around[input], slots - 1, u16(input))
    }

    _ = factory.pick(merge, 0)
    factory.tick()
    served = factory.item_at(merge, 0)
    expect served is not none and served != replace(edit last, served)
  }
}

test "the order of edits to different tiles, between two ticks, makes no difference" (seed: u64) {
  set_time_limit(120s)
  var rng = random.new(seed), first = built(any_plan(edit rng, each(false, true)))
  var second = copy first, tiles = List.filled_by(size * size, n => at(n % size, n / size))
  for _ in 0..10 {
    rng.shuffle(edit tiles)
    var edits = List<(Tile, Piece?, Bool)>()
    for tile in tiles[..10] {
      edits.push((tile, any_piece_or_none(edit rng), rng.chance(0.3)))
    }

    for (tile, piece, is_by_hand) in edits { set_piece(edit first, tile, piece, is_by_hand) }
    rng.shuffle(edit edits)
    for (tile, piece, is_by_hand) in edits { set_piece(edit second, tile, piece, is_by_hand) }

    // Every piece gets a new front item, so that each merge has to choose.
    for index, (tile, slot) in every_slot(first) {
      expect first.pick(tile, slot) == second.pick(tile, slot)
      if slot == 0 { continue }
      first.put(tile, slot, u16(index))
      second.put(tile, slot, u16(index))
    }

    first.tick()
    second.tick()
    expect whereabouts(first) == whereabouts(second)
  }
}
