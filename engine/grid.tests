import random

// Lays or removes each tile in turn, and compares the grid with a Map.
fn toggle_all(tiles: [Tile]) {
  var grid = Grid<Int>(), plain = Map<Tile, Int>()
  for step, tile in tiles {
    expect grid.get(tile) == plain.get(tile)
    if plain.swap_remove(tile) is none {
      grid.add(tile, step)
      plain[tile] = step
    } else {
      grid.remove(tile)
    }
  }

  for tile in tiles { expect grid.get(tile) == plain.get(tile) }
  for tile, _ in plain { grid.remove(tile) }
  expect grid.chunks.size == 1 and grid.buckets.all(id => id == no_chunk)
}

test "a grid behaves like a Map, whether its tiles are crowded or far apart" (seed: u64) {
  var rng = random.new(seed)
  spacing = each(1, 7, 16, 1 << 59)
  scatter = List.filled_by(16, _ => rng.between(-9, 9) * spacing)
  toggle_all(List.filled_by(200, _ => Tile {
    x: scatter[rng.below(16)],
    y: scatter[rng.below(16)],
  }))
}

test "a chunk can be full" {
  toggle_all(List.filled_by(40 * 40, index => Tile { x: index % 40 - 20, y: index / 40 - 20 }))
}

test "a tile can be anywhere" (tiles: List<Tile>) { toggle_all(tiles + tiles.first_items(3)) }

test "chunks that share a bucket can be removed in any order" (seed: u64) {
  var grid = Grid<Int>(), rng = random.new(seed)
  grid.buckets = List.filled(64, no_chunk)
  var tiles = List
    .filled_by(400, x => Tile { x: x * 16, y: 0 })
    .filter(tile => grid.bucket_of(tile.x >> 4, 0) == 0)

  expect tiles.size >= 4
  for tile in tiles { grid.add(tile, tile.x) }
  rng.shuffle(edit tiles)
  while tiles.pop() is some(gone) {
    grid.remove(gone)
    expect grid.get(gone) is none and tiles.all(tile => grid.get(tile) == tile.x)
  }
}

test "a path is followed from chunk to chunk, and no farther than its last tile" {
  var grid = Grid<Int>(), steps = 0
  for x in -20..20 { grid.add(Tile { x, y: -1 }, 0) }
  for y in 0..20 { grid.add(Tile { x: 18, y }, 0) }
  grid.edit_path(Tile { x: -20, y: -1 }, Tile { x: 18, y: 17 }, (edit value) => {
    steps += 1
    value = steps
    if steps <= 38 { :east } else { :south }
  })

  expect grid.get(Tile { x: 18, y: 17 }) == 57
  expect grid.get(Tile { x: 18, y: 18 }) == 0 and grid.get(Tile { x: 19, y: -1 }) == 0
}
