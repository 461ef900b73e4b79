import random
import ./pieces { Direction }

// A belt whose lane is a number that the test can recognize.
fn numbered(number: Int, direction: Direction = :east) -> Cell {
  var belt = Cell(:belt(direction))
  belt.set_lane(u32(number))
  belt
}

fn Grid.get(self, tile: Tile) -> Int? {
  if @at(tile).is_empty() { none } else { Int(@at(tile).lane()) }
}

// Lays or removes each tile in turn, and compares the grid with a Map.
fn toggle_all(tiles: [Tile]) {
  var grid = Grid(), plain = Map<Tile, Int>()
  for step, tile in tiles {
    expect grid.get(tile) == plain.get(tile)
    if plain.swap_remove(tile) is none {
      grid.add(tile, numbered(step * 1001))
      plain[tile] = step * 1001
    } else {
      grid.remove(tile)
    }
  }

  for tile in tiles { expect grid.get(tile) == plain.get(tile) }
  for tile, _ in plain { grid.remove(tile) }
  expect grid.chunks.size == 1 and grid.buckets.all(id => id == no_chunk)
}

test "a grid behaves like a Map, whether its tiles are crowded or far apart" (seed: u64) {
  var rng = random.new(seed)
  spacing = each(1, 7, 16, 1 << 59)
  scatter = List.filled_by(16, _ => rng.between(-9, 9) * spacing)
  toggle_all(List.filled_by(200, _ => Tile {
    x: scatter[rng.below(16)],
    y: scatter[rng.below(16)],
  }))
}

test "a chunk can be full" {
  toggle_all(List.filled_by(40 * 40, index => Tile { x: index % 40 - 20, y: index / 40 - 20 }))
}

test "a tile can be anywhere" (tiles: List<Tile>) { toggle_all(tiles + tiles.first_items(3)) }

test "chunks that share a bucket can be removed in any order" (seed: u64) {
  var grid = Grid(), rng = random.new(seed)
  grid.buckets = List.filled(64, no_chunk)
  var tiles = List
    .filled_by(400, x => Tile { x: x * side, y: 0 })
    .filter(tile => grid.bucket_of(tile.x >> side_bits, 0) == 0)

  expect tiles.size >= 4
  for tile in tiles { grid.add(tile, numbered(tile.x)) }
  rng.shuffle(edit tiles)
  while tiles.pop() is some(gone) {
    grid.remove(gone)
    expect grid.get(gone) is none and tiles.all(tile => grid.get(tile) == tile.x)
  }
}

test "a run is followed from chunk to chunk, and no farther than its last tile" {
  var grid = Grid(), steps = 0
  for x in -20..20 {
    grid.add(Tile { x, y: -1 }, numbered(0, if x < 18 { :east } else { :south }))
  }

  for y in 0..20 { grid.add(Tile { x: 18, y }, numbered(0, :south)) }
  grid.edit_run(Tile { x: -20, y: -1 }, Tile { x: 18, y: 17 }, (edit belt) => {
    steps += 1
    belt.set_lane(u32(steps))
  })

  expect grid.get(Tile { x: 18, y: 17 }) == 57
  expect grid.get(Tile { x: 18, y: 18 }) == 0 and grid.get(Tile { x: 19, y: -1 }) == 0
}
