// What must never happen, checked without the plain version, which could share a misreading.
// merges.tests does the same for a merge's turns.
import conveyor { Direction, Factory, Kind, Piece, Tile }
import random
import ./helpers { at }
import ./plans { any_piece, any_piece_or_none, any_plan, built, every_slot, set_piece, size, slots }

fn whereabouts(factory: Factory) -> Map<Kind, (Tile, Int)> {
  var found = Map<Kind, (Tile, Int)>()
  for (tile, slot) in every_slot(factory) {
    kind = factory.item_at(tile, slot) else continue
    expect not found.has(kind)
    found[kind] = (tile, slot)
  }

  found
}

fn are_adjacent(a: Tile, b: Tile) -> Bool { (a.x - b.x).abs() + (a.y - b.y).abs() == 1 }

test "no item is lost, duplicated or moved more than a slot, while belts come and go" (seed: u64) {
  set_time_limit(120s)
  has_splitters = each(false, true)
  var rng = random.new(seed), factory = built(any_plan(edit rng, has_splitters))
  for _ in 0..15 {
    var before = whereabouts(factory)
    edited = at(rng.below(size), rng.below(size))
    for kind in factory.remove(edited) { expect before.swap_remove(kind)?.0 == edited }
    factory.lay(edited, any_piece(edit rng, has_splitters))
    expect whereabouts(factory) == before

    stuck = factory.jams().sum(jam => jam.items)
    factory.tick()
    for delivery in factory.take_deliveries() {
      (tile, slot) = before.swap_remove(delivery.kind) else panic("it came from nowhere")
      expect slot == slots - 1 and are_adjacent(tile, delivery.sink)
    }

    after = whereabouts(factory)
    expect after.size == before.size
    expect after.count((kind, place) => before.get(kind) == place) == stuck
    for kind, (tile, slot) in after {
      (old_tile, old_slot) = before.get(kind) else panic("it came from nowhere")
      if tile == old_tile {
        expect slot == old_slot or slot == old_slot + 1
      } else {
        expect old_slot == slots - 1 and slot == 0 and are_adjacent(old_tile, tile)
      }
    }
  }
}

test "the order of building makes no difference" (seed: u64) {
  set_time_limit(120s)
  var rng = random.new(seed), plan = any_plan(edit rng, each(false, true)), first = built(plan)
  rng.shuffle(edit plan)
  var second = built(plan)
  for _ in 0..15 {
    first.tick()
    second.tick()
    expect first.take_deliveries() == second.take_deliveries()
    expect first.jams() == second.jams() and whereabouts(first) == whereabouts(second)
  }
}

// Returns whether a way leads to a sink, or to an empty slot that items can enter from this side.
fn is_clear(factory: Factory, tile: Tile, way: Direction) -> Bool {
  next = at(tile.x + way.dx, tile.y + way.dy)
  piece = factory.piece_at(next) else return false
  piece is :sink or (not piece.sends_to(way.opposite()) and factory.item_at(next, 0) is none)
}

test "a splitter never holds an item, or passes up its favored way, while that stays clear" (
  seed: u64,
) {
  set_time_limit(120s)
  var rng = random.new(seed), plan = any_plan(edit rng, true), factory = built(plan)
  var favors = Map<Tile, Direction>()
  for _ in 0..15 {
    before = copy factory
    factory.tick()
    var places = whereabouts(factory)
    for delivery in factory.take_deliveries() { places[delivery.kind] = (delivery.sink, 0) }

    for (tile, piece) in plan {
      :splitter(fork) = piece else continue
      kind = before.item_at(tile, slots - 1) else continue
      ways = [fork.first, fork.second]
      taken = ways.find_where(way => tile.neighbor(way) == places.get(kind)?.0) else {
        expect not ways.any(way => is_clear(factory, tile, way))
        continue
      }

      favored = favors.get(tile) else fork.first
      expect ways[taken] == favored or not is_clear(factory, tile, favored)
      if fork.mode is :even { favors[tile] = ways[1 - taken] }
    }
  }
}

test "a replacement moves no item, and only a sink returns any" (seed: u64) {
  set_time_limit(120s)
  var rng = random.new(seed), factory = built(any_plan(edit rng, each(false, true)))
  for _ in 0..15 {
    var before = whereabouts(factory)
    (tile, piece) = (at(rng.below(size), rng.below(size)), any_piece(edit rng, true))
    for kind in factory.replace(tile, piece) {
      expect piece is :sink and before.swap_remove(kind)?.0 == tile
    }

    expect whereabouts(factory) == before and factory.piece_at(tile) == piece
    factory.tick()
  }
}

test "a factory that's made by replacing runs like one that was laid, even if it's dragged over" (
  seed: u64,
) {
  set_time_limit(120s)
  var rng = random.new(seed), plan = any_plan(edit rng, each(false, true))
  var laid = built(plan), replaced = built(plan)
  for (tile, piece) in any_plan(edit rng, true) {
    if piece is not :sink { expect replaced.replace(tile, piece) == [] }
  }

  rng.shuffle(edit plan)
  for _ in 0..15 {
    for (tile, piece) in plan { expect replaced.replace(tile, piece) == [] }
    laid.tick()
    replaced.tick()
    expect laid.take_deliveries() == replaced.take_deliveries()
    expect laid.jams() == replaced.jams() and whereabouts(laid) == whereabouts(replaced)
  }
}

test "the order of edits to different tiles, between two ticks, makes no difference" (seed: u64) {
  set_time_limit(120s)
  var rng = random.new(seed), first = built(any_plan(edit rng, each(false, true)))
  var second = copy first, tiles = List.filled_by(size * size, n => at(n % size, n / size))
  for _ in 0..10 {
    rng.shuffle(edit tiles)
    var edits = List<(Tile, Piece?, Bool)>()
    for tile in tiles[..10] {
      edits.push((tile, any_piece_or_none(edit rng), rng.chance(0.3)))
    }

    for (tile, piece, is_by_hand) in edits { set_piece(edit first, tile, piece, is_by_hand) }
    rng.shuffle(edit edits)
    for (tile, piece, is_by_hand) in edits { set_piece(edit second, tile, piece, is_by_hand) }

    // Every piece gets a new front item, so that each merge has to choose.
    for index, (tile, slot) in every_slot(first) {
      expect first.pick(tile, slot) == second.pick(tile, slot)
      if slot == 0 { continue }
      first.put(tile, slot, u16(index))
      second.put(tile, slot, u16(index))
    }

    first.tick()
    second.tick()
    expect whereabouts(first) == whereabouts(second)
  }
}
