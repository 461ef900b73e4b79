// Times `replace` against doing its job by hand, and checks that both keep every item.
import conveyor { Factory, Kind, Piece, Tile }
import ./common { at, belt, scattered, sorter }

const slot_count = 1_000_000
const belts_per_line = 500
const chosen_belts = 200
const rounds = 20

data Miscounted { items: Int }

// Each chosen belt becomes one piece, and then the other.
data Job { name: Text, pieces: [Piece; 2] }

const jobs: List<Job> = [
  Job { name: "turn a belt", pieces: [:belt(:south), belt] },
  Job { name: "reverse a belt", pieces: [:belt(:west), belt] },
  Job { name: "change a sorter's kind", pieces: [sorter(1), sorter(2)] },
]

// Full lines run east, side by side.
data Lines { slots_per_belt: Int }

fn Lines.belt_count(self) -> Int { slot_count / @slots_per_belt }

fn Lines.tile(self, index: Int) -> Tile { at(index % belts_per_line, index / belts_per_line) }

fn Lines.build(self) -> Factory {
  var factory = Factory(@slots_per_belt)
  for index in 0..@belt_count() {
    factory.lay(@tile(index), belt)
    for slot in 0..@slots_per_belt { factory.put(@tile(index), slot, u16(slot % 3)) }
  }

  factory
}

// `items` has room for each of a belt's slots.
fn replace_by_hand(edit factory: Factory, tile: Tile, piece: Piece, edit items: [Kind?]) {
  for slot, edit item in items { item = factory.item_at(tile, slot) }
  _ = factory.remove(tile)
  factory.lay(tile, piece)
  for slot, item in items {
    if item is some(kind) { factory.put(tile, slot, kind) }
  }
}

// Returns the nanoseconds that a replacement takes.
fn measure(edit factory: Factory, lines: Lines, job: Job, is_by_hand: Bool) -> Int {
  var items = List<Kind?>.filled(lines.slots_per_belt, none)
  tiles = List.filled_by(chosen_belts, step => lines.tile(scattered(step, lines.belt_count())))
  start = Clock.monotonic()
  for tile in tiles {
    for piece in job.pieces {
      if is_by_hand {
        replace_by_hand(edit factory, tile, piece, edit items)
      } else {
        _ = factory.replace(tile, piece)
      }
    }
  }

  spent = Clock.monotonic() - start
  spent.micros() * 1000 / (tiles.size * job.pieces.size)
}

// The two take turns, and each gets its best time, so that a busy machine favors neither.
fn compare(lines: Lines) {
  var factory = lines.build(), found = 0
  for job in jobs {
    var call = Int.max_value(), by_hand = Int.max_value()
    for _ in 0..rounds {
      call = min(call, measure(edit factory, lines, job, false))
      by_hand = min(by_hand, measure(edit factory, lines, job, true))
    }

    Console.print(
      "{job.name.pad_end(23)} {lines.slots_per_belt} slots: {call} ns, and {by_hand} ns by hand"
    )
  }

  for index in 0..lines.belt_count() { found += factory.replace(lines.tile(index), :sink).size }
  if found != slot_count { fail Miscounted { items: found } }
}

fn main() {
  for slots_per_belt in [1, 4, 2000] { compare(Lines { slots_per_belt }) }
}
