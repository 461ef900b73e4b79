// Plays at random on a small, crowded grid, and compares each step with the plain version.
import random { Rng }
import ./engine/traffic { usual_plain_steps }
import ./tests/helpers { sorter, splitter }
import ./tests/plain { Plain, Spot, beside }

// What a test chooses about its game.
data Setup {
  slots_per_belt: Int = 1,

  // A short limit ends lanes in places where the real one would take a very large grid.
  lane_limit: Int = 1024,
  lanes_per_page: Int = 64,

  grid_size: Int = 5,
  longest_run: Int = 2,

  // A game starts with the first few of these, and one more comes into use every ten steps.
  kinds: List<Kind> = [0, 1, 2, 3, 4],
  kinds_at_first: Int = 5,

  has_splitters: Bool = false,
  has_replacements: Bool = false,
}

type Game { setup: Setup, factory: Factory, plain: Plain, rng: Rng, kinds_in_use: Int }

fn Game.new(seed: u64, take setup: Setup) -> Game {
  // The lines on a small grid are short, so most games make shortcuts for lines of any length.
  plain_steps = [0, 0, 0, 1, usual_plain_steps][seed % 5]
  layout = Layout(setup.slots_per_belt, setup.lane_limit, setup.lanes_per_page, plain_steps)
  Game {
    factory: Factory { layout },
    plain: Plain { slots_per_belt: setup.slots_per_belt },
    rng: random.new(seed),
    kinds_in_use: setup.kinds_at_first,
    setup,
  }
}

fn Game.any_tile(edit self) -> Tile {
  Tile { x: @rng.below(@setup.grid_size), y: @rng.below(@setup.grid_size) }
}

fn Game.any_direction(edit self) -> Direction { Direction.all[@rng.below(4)] }

fn Game.any_kind(edit self) -> Kind { @setup.kinds[@rng.below(@kinds_in_use)] }

fn Game.has_carrier(self, tile: Tile) -> Bool { (@plain.pieces.get(tile) else :sink) is not :sink }

fn Game.lay(edit self, tile: Tile, piece: Piece) {
  if @plain.pieces.has(tile) {
    expect @factory.lay(tile, piece) fails :tile_taken
  } else {
    @factory.lay(tile, piece)
    @plain.pieces[tile] = piece
  }
}

fn Game.remove(edit self, tile: Tile) {
  if @plain.pieces.has(tile) {
    expect @factory.remove(tile) == @plain.remove(tile)
  } else {
    expect @factory.remove(tile) fails :tile_empty
  }
}

fn Game.replace(edit self, tile: Tile, piece: Piece) {
  if @plain.pieces.has(tile) {
    expect @factory.replace(tile, piece) == @plain.replace(tile, piece)
  } else {
    expect @factory.replace(tile, piece) fails :tile_empty
  }
}

// Half of these keep one of the old piece's ways, so that loops and merges last.
fn Game.any_replacement(edit self, tile: Tile) -> Piece {
  var ways = [@any_direction(), @any_direction()]
  old_ways = Direction.all.filter(way => @plain.points_at(tile, beside(tile, way)))
  if @rng.chance(0.5) and @rng.choice(old_ways) is some(way) { ways[0] = way }
  match @rng.below(12) {
    0 => :sink
    1 => @plain.pieces.get(tile) else :sink
    2..=3 => sorter(@any_kind(), ways[1], ways[0])
    4..=6 if @setup.has_splitters => {
      @rng.shuffle(edit ways)
      @any_splitter(ways)
    }
    else => :belt(ways[0])
  }
}

// A belt that's already there becomes a sorter which still sends most items the same way.
fn Game.lay_sorter(edit self, tile: Tile) {
  others = if @plain.pieces.get(tile) is some(:belt(way)) { way } else { @any_direction() }
  @remove(tile)
  @lay(tile, sorter(@any_kind(), @any_direction(), others))
}

// Likewise, one of a splitter's ways is that of the belt that it replaces.
fn Game.lay_splitter(edit self, tile: Tile) {
  var ways = [@any_direction(), @any_direction()]
  if @plain.pieces.get(tile) is some(:belt(way)) { ways[@rng.below(2)] = way }
  @remove(tile)
  @lay(tile, @any_splitter(ways))
}

fn Game.any_splitter(edit self, ways: [Direction]) -> Piece {
  splitter(SplitMode.all[@rng.below(2)], ways[0], ways[1])
}

// Covers the grid with belts that all lead somewhere if they can, which makes many loops that share
// merges. In a game with splitters, about `share` of them are splitters.
fn Game.lay_mesh(edit self, share: F64) {
  splitter_share = if @setup.has_splitters { share } else { 0.0 }
  var tiles = List.filled_by(@setup.grid_size.pow(2), n => Tile {
    x: n % @setup.grid_size,
    y: n / @setup.grid_size,
  })

  @rng.shuffle(edit tiles)
  for tile in tiles {
    var ways = Direction.all.filter(way => {
      tiles.has(beside(tile, way)) and not @plain.points_at(beside(tile, way), tile)
    })

    @rng.shuffle(edit ways)
    if ways.size > 1 and @rng.chance(splitter_share) {
      @lay(tile, @any_splitter(ways))
    } else if ways.first() is some(way) {
      @lay(tile, :belt(way))
    }
  }
}

// Turning right at every corner makes a loop.
fn Game.lay_path(edit self, is_loop: Bool) {
  var tile = @any_tile(), direction = @any_direction()
  length = @rng.between(1, @setup.longest_run)
  for _ in 0..4 {
    for _ in 0..length {
      @lay(tile, :belt(direction))
      tile = beside(tile, direction)
    }

    direction = if is_loop { Direction.all[(Int(direction) + 1) % 4] } else { @any_direction() }
  }
}

fn Game.put(edit self, spot: Spot) {
  kind = @any_kind()
  if not @has_carrier(spot.tile) {
    expect @factory.put(spot.tile, spot.slot, kind) fails :no_belt
  } else if @plain.items.has(spot) {
    expect @factory.put(spot.tile, spot.slot, kind) fails :slot_taken
  } else {
    @factory.put(spot.tile, spot.slot, kind)
    @plain.items[spot] = kind
  }
}

fn Game.pick(edit self, spot: Spot) {
  if @has_carrier(spot.tile) {
    expect @factory.pick(spot.tile, spot.slot) == @plain.items.swap_remove(spot)
  } else {
    expect @factory.pick(spot.tile, spot.slot) fails :no_belt
  }
}

fn Game.spots(self) -> List<Spot> {
  @plain.pieces.keys()
    .filter(tile => @has_carrier(tile))
    .flat_map(tile => List.filled_by(@plain.slots_per_belt, slot => Spot { tile, slot }))
}

fn Game.fill(edit self, share: F64) {
  for spot in @spots() {
    if @rng.chance(share) { @put(spot) }
  }
}

fn Game.tick(edit self) {
  @factory.tick()
  expect @factory.take_deliveries() == @plain.tick()
}

fn Game.step(edit self) {
  tile = @any_tile()
  spot = Spot { tile, slot: @rng.below(@plain.slots_per_belt) }
  match @rng.below(40) {
    0 => @lay_path(true)
    1 => @lay_path(false)
    2 => @lay(tile, :sink)
    3 => @lay(tile, :belt(@any_direction()))
    4 => @fill(1.0)
    5 => @fill(0.3)
    6..=7 => @put(spot)
    8..=10 => @pick(spot)
    11..=14 => @remove(tile)
    15..=16 => @lay_sorter(tile)
    17..=20 if @setup.has_splitters => @lay_splitter(tile)
    21..=30 if @setup.has_replacements => @replace(tile, @any_replacement(tile))
    else => @tick()
  }
}

fn Game.compare(self) {
  for tile, piece in @plain.pieces { expect @factory.piece_at(tile) == piece }
  for spot in @spots() {
    expect @factory.item_at(spot.tile, spot.slot) == @plain.items.get(spot)
  }
}

fn Game.compare_jams(self) {
  moves = @plain.moves()
  var blames = Map<Tile, Blame>(), counts = Map<Blame, Int>()
  for spot, _ in @plain.items {
    if moves.has(spot) { continue }
    blame = @plain.blame(moves, spot)
    blames[spot.tile] = blame
    counts.increment(blame)
  }

  for tile, _ in @plain.pieces { expect @factory.blame_at(tile) == blames.get(tile) }
  expect @factory.jams()
    == counts
      .map((blame, items) => Jam { junction: blame.junction, cause: blame.cause, items })
      .sorted_by(jam => (jam.junction.y, jam.junction.x, Int(jam.cause)))
}

fn Game.play(edit self, steps: Size) {
  @lay_path(true)
  @lay_path(false)
  for step in 0..steps {
    @step()
    if step % 10 == 9 { @kinds_in_use = min(@kinds_in_use + 1, @setup.kinds.size) }
    @compare()

    // The plain version follows every item to the end of its jam, which is slow on long belts.
    if step % @plain.slots_per_belt == 0 { @compare_jams() }
  }
}

// Lets the factory come to rest before each change, so that the change has to wake what it moves.
fn Game.play_slowly(edit self, steps: Size) {
  for _ in 0..steps {
    @step()
    for _ in 0..4 { @tick() }
    @compare()
  }
}

test "a small factory matches the plain version" (seed: u64) {
  set_time_limit(120s)
  slots = 1 + Int(seed % 3)
  var game = Game(seed, Setup { slots_per_belt: slots, lane_limit: slots * each(1, 3, 100) })
  game.play(80)
}

test "a factory whose lanes span several words matches the plain version" {
  set_time_limit(120s)
  var game = Game(u64(each(0..4)), Setup { slots_per_belt: each(21, 32, 65) })
  game.play(100)
}

test "a factory whose belts are each longer than a lane matches the plain version" (seed: u64) {
  set_time_limit(120s)
  var game = Game(seed, Setup { slots_per_belt: 3 + Int(seed % 2), lane_limit: each(1, 2) })
  game.play(60)
}

test "a factory whose kinds grow wider while it runs matches the plain version" (seed: u64) {
  set_time_limit(120s)
  var game = Game(seed, Setup {
    slots_per_belt: 2,
    kinds: [0, 3, 4, 15, 16, 255, 256, 65_535],
    kinds_at_first: 2,
  })

  game.play(80)
}

test "a factory whose lanes grow to the real limit, and change pages, matches the plain version" {
  set_time_limit(120s)
  var game = Game(u64(each(0..4)), Setup { slots_per_belt: 30, grid_size: 3, longest_run: 12 })
  game.play(60)
}

test "a factory with several chunks, and pages of lanes and sinks, matches the plain version" {
  set_time_limit(120s)
  var game = Game(u64(each(0..3)), Setup { grid_size: 20 })
  for _ in 0..100 { game.lay(game.any_tile(), :sink) }
  for _ in 0..60 { game.lay_path(game.rng.chance(0.3)) }
  for _ in 0..4 {
    game.fill(0.9)
    game.play(20)
  }
}

// No lane can hide another's missed wake here.
test "a factory with a page for each lane matches the plain version" (seed: u64) {
  set_time_limit(120s)
  slots = 1 + Int(seed % 2)
  var game = Game(seed, Setup {
    slots_per_belt: slots,
    lane_limit: slots * each(1, 100),
    lanes_per_page: 1,
    grid_size: 4,
  })

  game.play(40)
  game.fill(1.0)
  game.play_slowly(20)
}

test "a factory that's spread over many small pages matches the plain version" (seed: u64) {
  set_time_limit(120s)
  var game = Game(seed, Setup { lanes_per_page: 3, grid_size: 7 })
  for _ in 0..8 { game.lay(game.any_tile(), :sink) }
  for _ in 0..8 { game.lay_path(game.rng.chance(0.3)) }
  for _ in 0..3 {
    game.fill(0.9)
    game.play(15)
  }
}

test "a factory with splitters matches the plain version" (seed: u64) {
  set_time_limit(120s)
  var game = Game(seed, Setup {
    slots_per_belt: 1 + Int(seed % 3),
    lane_limit: each(2, 1024),
    lanes_per_page: [1, 3, 64][seed / 3 % 3],
    grid_size: 4,
    has_splitters: true,
  })

  if game.rng.chance(0.5) { game.lay_mesh(0.4) }
  game.play(60)
}

test "a crowded mesh of splitters, with a page for each lane, matches the plain version" (
  seed: u64,
) {
  set_time_limit(120s)
  var game = Game(seed, Setup { lanes_per_page: 1, has_splitters: true })
  game.lay_mesh(each(0.3, 0.8))
  for _ in 0..8 {
    game.fill(1.0)
    for _ in 0..2 { game.tick() }
    for _ in 0..game.rng.below(3) { game.pick(Spot { tile: game.any_tile(), slot: 0 }) }
    game.compare_jams()
    game.tick()
    game.compare()
    game.step()
  }
}

test "a factory whose pieces are replaced matches the plain version" (seed: u64) {
  set_time_limit(120s)
  var game = Game(seed, Setup {
    slots_per_belt: 1 + Int(seed % 3),
    lane_limit: each(2, 1024),
    lanes_per_page: [1, 3, 64][seed / 3 % 3],
    grid_size: 4,
    has_splitters: each(false, true),
    has_replacements: true,
  })

  if game.rng.chance(0.5) { game.lay_mesh(0.4) }
  game.fill(0.7)
  game.play(60)
}

test "a full factory that rests before each replacement matches the plain version" (seed: u64) {
  set_time_limit(120s)
  var game = Game(seed, Setup { lanes_per_page: 1, grid_size: 4, has_splitters: each(false, true) })
  game.lay_mesh(0.3)
  for _ in 0..12 {
    game.fill(1.0)
    for _ in 0..3 { game.tick() }
    tile = game.any_tile()
    game.replace(tile, game.any_replacement(tile))
    game.compare_jams()
    game.tick()
    game.compare()
  }
}

test "a factory whose replacements cut and join lanes of many words matches the plain version" {
  set_time_limit(120s)
  var game = Game(u64(each(0..4)), Setup {
    slots_per_belt: each(21, 65),
    has_splitters: true,
    has_replacements: true,
  })

  game.lay_mesh(0.0)
  game.fill(0.3)
  game.play(60)
}

// A loop has to be found through the shortcuts that were made while it was locked, or still a line.
test "a stalled factory, with something busy here and there, matches the plain version" (
  seed: u64,
) {
  set_time_limit(120s)
  var game = Game(seed, Setup {
    slots_per_belt: 1 + Int(seed % 2),
    lane_limit: 2,
    lanes_per_page: [1, 3, 64][seed / 2 % 3],
    grid_size: 4,
    has_splitters: each(false, true),
  })

  game.lay(game.any_tile(), :sink)
  game.lay_mesh(0.3)
  game.fill(1.0)
  for _ in 0..40 {
    spot = Spot { tile: game.any_tile(), slot: game.rng.below(game.plain.slots_per_belt) }
    match game.rng.below(8) {
      0 => game.replace(spot.tile, game.any_replacement(spot.tile))
      1 => game.fill(1.0)
      2..=3 => game.pick(spot)
      4 => game.put(spot)
      else => {
        game.pick(spot)
        game.put(spot)
      }
    }

    game.tick()
    game.compare()
  }
}
