// Times a sink that comes and goes, in a factory that once had many. It fails if that's slow.
import conveyor { Factory, Tile }

const removed_sinks = 100_000
const rounds = 10_000
const limit = 100ms

data TooSlow { rounds_done: Int }
data Miscounted { delivered: Int }

fn at(x: Int, y: Int) -> Tile { Tile { x, y } }

fn main() {
  var factory = Factory(slots_per_belt: 1), delivered = 0
  for x in 0..removed_sinks { factory.lay(at(x, 5), :sink) }
  for x in 0..removed_sinks { _ = factory.remove(at(x, 5)) }
  factory.lay(at(0, 0), :belt(:east))

  start = Clock.monotonic()
  for round in 1..=rounds {
    factory.lay(at(1, 0), :sink)
    for _ in 0..5 {
      factory.put(at(0, 0), 0, 1)
      factory.tick()
    }

    delivered += factory.take_deliveries().size
    _ = factory.remove(at(1, 0))
    if Clock.monotonic() - start > limit { fail TooSlow { rounds_done: round } }
  }

  Console.print("{(Clock.monotonic() - start).micros()} us")
  if delivered != 5 * rounds { fail Miscounted { delivered } }
}
