// Times a minute of play with something busy beside a stalled line. It fails if that's slow, or if
// the line's jam changes.
import conveyor { Direction, Factory, Jam, Piece, Sorter, Splitter, Tile }
import ./common { at, belt, braid, check_time, sorter }

const ticks = 3600

data WrongAnswer { run: Text }

// A line of splitters parts and rejoins at each one. Each has a time limit for a run.
table Line  | forks: Int | items: Int | limit: Duration {
  splitters | 250_000    | 1_000_002  | 1s
  sorters   | 62_500     | 125_002    | 100ms
}

// What's done before each tick. The last three are done to the line's last piece.
type Job = overflow_in_front | overflow_at_side | replace | lay_again | pick_and_put

fn lay_full(edit factory: Factory, tile: Tile, piece: Piece) {
  factory.lay(tile, piece)
  factory.put(tile, 0, 1)
}

fn Line.end(self) -> Tile { at(2 * @forks, 1) }

fn Line.build(self) -> Factory {
  var factory = Factory(slots_per_belt: 1)
  for x in 0..2 * @forks by 2 {
    match self {
      :splitters => {
        for (tile, piece) in braid(x, 0) { lay_full(edit factory, tile, piece) }
      }
      :sorters => {
        lay_full(edit factory, at(x, 0), sorter(5))
        lay_full(edit factory, at(x + 1, 0), belt)
      }
    }
  }

  for y in 0..2 { lay_full(edit factory, at(2 * @forks, y), :belt(:south)) }
  factory
}

// Lays a splitter that favors the line and overflows to a sink, and returns its tile.
fn lay_overflow(edit factory: Factory, line: Line, job: Job) -> Tile? {
  (tile, way) = match job {
    :overflow_in_front => (at(line.end().x + 1, 1), Direction.east)
    :overflow_at_side => (at(line.forks + 1, -1), Direction.north)
    else => return none
  }

  factory.lay(tile, :splitter(Splitter { mode: :overflow, first: way.opposite(), second: way }))
  factory.lay(at(tile.x + way.dx, tile.y + way.dy), :sink)
  tile
}

fn work(edit factory: Factory, job: Job, tile: Tile, tick: Int) {
  match job {
    :overflow_in_front | :overflow_at_side => {}
    :replace => {
      changed = Sorter { kind: u16(8 + tick % 2), matching: :east, others: :south }
      _ = factory.replace(tile, :sorter(changed))
      return
    }
    :lay_again => {
      _ = factory.remove(tile)
      factory.lay(tile, :belt(:south))
    }
    :pick_and_put => _ = factory.pick(tile, 0)
  }

  factory.put(tile, 0, 1)
}

fn measure(line: Line, job: Job) {
  run = "{line.name}, {job.name}"
  var factory = line.build(), delivered = 0
  overflow = lay_overflow(edit factory, line, job)
  jams = [Jam { junction: line.end(), cause: :dead_end, items: line.items }]
  if factory.jams() != jams { fail WrongAnswer { run } }

  start = Clock.monotonic()
  for tick in 1..=ticks {
    work(edit factory, job, overflow else line.end(), tick)
    factory.tick()
    delivered += factory.take_deliveries().size
    check_time(run, Clock.monotonic() - start, line.limit)
  }

  Console.print("{run.pad_end(29)} {(Clock.monotonic() - start).micros()} us")
  if factory.jams() != jams or delivered != (if overflow is none { 0 } else { ticks }) {
    fail WrongAnswer { run }
  }
}

fn main() {
  for line in Line.all {
    for job in Job.all { measure(line, job) }
  }
}
