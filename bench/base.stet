// Plays a minute of a game on a base of about a million items. Each of its blocks has four
// lines that merge onto a trunk, sorters that part the kinds again, and a closed loop. Every third
// block lacks a sink, and so jams. In each tick, mines put items, machines pick them, belts are
// laid again and a view is drawn.
//
// The totals go to the output, so that two builds can be compared, and the times go to the log.
import conveyor { Direction, Factory, Kind, Sorter, Tile }
import random { Rng }
import ./common { at }

const block_count = 1250
const blocks_across = 25
const kind_count = 4
const ticks = 3600
const belts_in_view = 1000

// The game keeps one of these for each belt, so they're smaller than Tiles.
data Place { x: u16, y: u16 }

inline fn Place.tile(self) -> Tile { at(@x, @y) }

data Mine { tile: Tile, kind: Kind }
data Miscounted { missing: Int }

type Game {
  factory: Factory,
  rng: Rng,
  belts: List<Place> = [],

  // A mine works in every fourth tick, and a machine in every fifth.
  mines: List<List<Mine>> = [[], [], [], []],
  machines: List<List<Tile>> = [[], [], [], [], []],

  // How many items should be on the belts, and a hash of every answer.
  items: Int = 0,
  digest: Int = 0,
}

// Lays a belt, and fills five slots in six, with one kind or with any.
fn Game.lay_belt(edit self, tile: Tile, direction: Direction, kind: Kind?) {
  @factory.lay(tile, :belt(direction))
  @belts.push(Place { x: u16(tile.x), y: u16(tile.y) })
  for slot in 0..4 {
    roll = @rng.below(6 * kind_count)
    if roll < kind_count { continue }
    @factory.put(tile, slot, kind else u16(roll % kind_count))
    @items += 1
  }
}

// Returns the tile that the last belt points at.
fn Game.lay_line(edit self, from: Tile, direction: Direction, length: Int, kind: Kind?) -> Tile {
  var tile = from
  for _ in 0..length {
    @lay_belt(tile, direction, kind)
    tile = at(tile.x + direction.dx, tile.y + direction.dy)
  }

  tile
}

// The mines' lines run east onto a trunk, which goes south and then west through the sorters.
fn Game.lay_block(edit self, left: Int, top: Int, lacks_sink: Bool) {
  first_belt = @belts.size
  for kind in 0..kind_count {
    length = @rng.between(25, 60)
    mine = Mine { tile: at(left + 60 - length, top + 2 * kind), kind: u16(kind) }
    _ = @lay_line(mine.tile, :east, length, mine.kind)
    @mines[@rng.below(@mines.size)].push(mine)
  }

  missing = if lacks_sink { @rng.below(kind_count) } else { kind_count }
  var tile = @lay_line(at(left + 60, top), :south, 8, none)
  for kind in 0..kind_count {
    var end = @lay_line(tile, :west, if kind < 3 { 2 } else { 4 }, none)
    if kind < 3 {
      @factory.lay(end, :sorter(Sorter { kind: u16(kind), matching: :south, others: :west }))
      tile = at(end.x - 1, end.y)
      end = @lay_line(at(end.x, end.y + 1), :south, 3, u16(kind))
    }

    if kind != missing { @factory.lay(end, :sink) }
  }

  tile = at(left + 20, top + 8)
  for (direction, length) in [(Direction.east, 17), (:south, 3), (:west, 17), (:north, 3)] {
    tile = @lay_line(tile, direction, length, none)
  }

  machine = @belts[@rng.between(first_belt, @belts.size - 1)].tile()
  @machines[@rng.below(@machines.size)].push(machine)
}

fn Game.build(edit self) {
  for block in 0..block_count {
    @lay_block(block % blocks_across * 63, block / blocks_across * 14, block % 3 == 0)
  }
}

inline fn mixed(digest: Int, answer: Int) -> Int { digest *% 31 +% answer }

fn Game.mine(edit self, tick: Int) {
  for mine in @mines[tick % @mines.size] {
    if @factory.item_at(mine.tile, 0) is none {
      @factory.put(mine.tile, 0, mine.kind)
      @items += 1
    }
  }
}

fn Game.pick(edit self, tick: Int) {
  for tile in @machines[tick % @machines.size] {
    kind = @factory.pick(tile, 2) else continue
    @digest = mixed(@digest, kind)
    @items -= 1
  }
}

fn Game.collect(edit self) {
  for each in @factory.take_deliveries() {
    @digest = mixed(@digest, each.tick + each.sink.x * 3 + each.sink.y * 5 + each.kind)
    @items -= 1
  }
}

fn Game.relay(edit self) {
  for _ in 0..10 {
    tile = @belts[@rng.below(@belts.size)].tile()
    piece = @factory.piece_at(tile) else panic("a belt is always laid again")
    for kind in @factory.remove(tile) {
      @digest = mixed(@digest, kind)
      @items -= 1
    }

    @factory.lay(tile, piece)
  }
}

// The view drifts across the base.
fn Game.draw(edit self, tick: Int) {
  first = tick * 80 % (@belts.size - belts_in_view)
  var digest = @digest
  for place in @belts[first..first + belts_in_view] {
    for slot in 0..4 {
      if @factory.item_at(place.tile(), slot) is some(kind) { digest = mixed(digest, kind + slot) }
    }
  }

  @digest = digest
}

fn Game.list_jams(edit self) {
  for jam in @factory.jams() {
    @digest = mixed(@digest, jam.junction.x * 3 + jam.junction.y * 5 + Int(jam.cause) + jam.items)
  }
}

// Counts what's on every tile of the base, sorters included.
fn Game.count_items(self) -> Int {
  var count = 0
  for y in 0..block_count / blocks_across * 14 {
    for x in 0..blocks_across * 63 {
      if @factory.piece_at(at(x, y)) is none | some(:sink) { continue }
      for slot in 0..4 { count += Int(@factory.item_at(at(x, y), slot) is not none) }
    }
  }

  count
}

type Phase = build | mine | pick | tick | collect | relay | draw | jams
type Stopwatch { last: MonotonicTime, spent: [Duration; 8] = [0s; 8] }

fn Stopwatch.charge(edit self, phase: Phase) {
  now = Clock.monotonic()
  @spent[Int(phase)] += now - replace(edit @last, now)
}

fn main() {
  var game = Game { factory: Factory(), rng: random.new(1) }
  start = Clock.monotonic()
  var watch = Stopwatch { last: start }
  game.build()
  watch.charge(:build)
  Console.print("{game.belts.size} belts, with {game.items} items")

  for tick in 1..=ticks {
    game.mine(tick)
    watch.charge(:mine)
    game.pick(tick)
    watch.charge(:pick)
    game.factory.tick()
    watch.charge(:tick)
    game.collect()
    watch.charge(:collect)
    game.relay()
    watch.charge(:relay)
    game.draw(tick)
    watch.charge(:draw)
    if tick % 60 == 0 {
      game.list_jams()
      watch.charge(:jams)
    }
  }

  times = Phase.all.map(phase => "{phase.name} {watch.spent[Int(phase)].ms()}")
  Log.line("{(watch.last - start).ms()} ms: {times.join(", ")}")

  missing = game.items - game.count_items()
  if missing != 0 { fail Miscounted { missing } }
  Console.print("{game.items} items are left, and the digest is {game.digest}")
}
