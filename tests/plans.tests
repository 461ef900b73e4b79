// Small, crowded factories that are laid and edited at random. Each item has a kind of its own, so
// that it can be followed.
import conveyor { Direction, Factory, Piece, SplitMode, Tile }
import random { Rng }
import ./helpers { at, sorter, splitter }

pub const size = 6
pub const slots = 2

// Most belts go east or south, so that there are long lines as well as merges and loops.
pub fn any_piece(edit rng: Rng, has_splitters: Bool) -> Piece {
  way = Direction.all[if rng.chance(0.6) { rng.between(1, 2) } else { rng.below(4) }]
  match rng.below(12) {
    0 => :sink
    1 => sorter(u16(rng.below(70)), Direction.all[rng.below(4)], way)
    2..=6 if has_splitters => {
      splitter(SplitMode.all[rng.below(2)], way, way.turned(rng.between(1, 3)))
    }
    else => :belt(way)
  }
}

pub fn any_piece_or_none(edit rng: Rng) -> Piece? {
  if rng.chance(0.2) { none } else { any_piece(edit rng, true) }
}

pub fn any_plan(edit rng: Rng, has_splitters: Bool) -> List<(Tile, Piece)> {
  List.filled_by(
    size * size,
    index => (at(index % size, index / size), any_piece(edit rng, has_splitters)),
  )
}

pub fn every_slot(factory: Factory) -> List<(Tile, Int)> {
  List
    .filled_by(size * size, index => at(index % size, index / size))
    .filter(tile => factory.piece_at(tile) is some(:belt(_) | :sorter(_) | :splitter(_)))
    .flat_map(tile => List.filled_by(slots, slot => (tile, slot)))
}

// Lays a plan, and fills three slots in every four.
pub fn built(plan: [(Tile, Piece)]) -> Factory {
  var factory = Factory(slots)
  for (tile, piece) in plan { factory.lay(tile, piece) }
  for index, (tile, slot) in every_slot(factory) {
    if index % 4 > 0 { factory.put(tile, slot, u16(index)) }
  }

  factory
}

// Leaves a tile with a piece or with none, by replacing what's there or by removing it first.
pub fn set_piece(edit factory: Factory, tile: Tile, piece: Piece?, is_by_hand: Bool) {
  if factory.piece_at(tile) is not none {
    if not is_by_hand and piece is some(next) {
      _ = factory.replace(tile, next)
      return
    }

    _ = factory.remove(tile)
  }

  if piece is some(next) { factory.lay(tile, next) }
}
