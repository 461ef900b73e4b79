// Times a sink that comes and goes, in factories that once had many other pieces. It fails if that
// takes much longer than in a fresh one.
import conveyor { Factory, Piece }
import ./common { at, belt, check_time, sorter, splitter }

const removed_count = 100_000
const rounds = 10_000
const tries = 5
const limit = 100ms
const most_slowdown = 3

data Miscounted { delivered: Int }

const pieces: List<(Text, Piece)> = [
  ("belt", belt),
  ("sorter", sorter(5)),
  ("splitter", splitter),
  ("sink", :sink),
]

// Belts are laid apart, so that no two share a lane.
fn after_removing(piece: Piece) -> Factory {
  var factory = Factory(slots_per_belt: 1)
  spacing = if piece is :belt(_) { 2 } else { 1 }
  for index in 0..removed_count { factory.lay(at(index * spacing, 5), piece) }
  for index in 0..removed_count { _ = factory.remove(at(index * spacing, 5)) }
  factory
}

// It gives up once it's over the limit.
fn play(edit factory: Factory) -> Duration {
  start = Clock.monotonic()
  for round in 1..=rounds {
    factory.lay(at(1, 0), :sink)
    for _ in 0..5 {
      factory.put(at(0, 0), 0, 1)
      factory.tick()
    }

    delivered = factory.take_deliveries().size
    if delivered != 5 { fail Miscounted { delivered } }
    _ = factory.remove(at(1, 0))
    if round % 100 == 0 and Clock.monotonic() - start > limit { break }
  }

  Clock.monotonic() - start
}

// The two take turns, and each gets its best time, so that a busy machine favors neither.
fn compare(run: Str, take used: Factory, feeder: Piece) {
  var fresh = Factory(slots_per_belt: 1), time = 1h, fresh_time = 1h
  used.lay(at(0, 0), feeder)
  fresh.lay(at(0, 0), feeder)
  for _ in 0..tries {
    time = min(time, play(edit used))
    fresh_time = min(fresh_time, play(edit fresh))
  }

  Console.print("{run.pad_end(38)} {time.micros()} us, and {fresh_time.micros()} us fresh")
  check_time(run, time, min(limit, fresh_time * most_slowdown))
}

fn main() {
  for (removed_name, removed) in pieces {
    used = after_removing(removed)
    for (name, feeder) in pieces {
      if feeder is not :sink {
        compare("{removed_name}s removed, fed by a {name}", copy used, feeder)
      }
    }
  }
}
