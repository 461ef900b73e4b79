// Times a million items in several layouts, and checks that every one of them is accounted for.
import conveyor { Factory, Piece, Tile }
import ./common { at, belt, braid, scattered, sorter, splitter }

const item_count = 1_000_000
const ticks = 1000

data Miscounted { layout: Text, items: Int }

// A layout's pieces, in the order that they're laid.
type Plan = List<(Tile, Piece)>

// Lays a clockwise loop that's two rows high, from its top left corner.
fn add_loop(edit plan: Plan, left: Int, top: Int, width: Int) {
  for x in 0..width {
    plan.push((at(left + x, top), :belt(if x == width - 1 { :south } else { :east })))
  }

  for x in reverse 0..width {
    plan.push((at(left + x, top + 1), :belt(if x == 0 { :north } else { :west })))
  }
}

fn loops(count: Int, width: Int) -> Plan {
  var plan = Plan()
  for index in 0..count { add_loop(edit plan, 0, index * 2, width) }
  plan
}

fn lines(has_sinks: Bool) -> Plan {
  var plan = Plan()
  for y in 0..500 {
    for x in 0..500 { plan.push((at(x, y), belt)) }
    if has_sinks { plan.push((at(500, y), :sink)) }
  }

  plan
}

// Loops of 50 belts, in each of which a sorter sends one kind across the middle to a merge.
fn loops_with_sorters() -> Plan {
  var plan = loops(10_000, 25)
  for edit step in plan {
    if step.0.x == 12 and step.0.y % 2 == 0 { step.1 = sorter(0) }
  }

  plan
}

// The same loops, with splitters in place of the first few sorters.
fn loops_with_splitters(splitter_count: Int) -> Plan {
  var plan = loops_with_sorters()
  for edit step in plan {
    if step.1 is :sorter(_) and step.0.y < splitter_count * 2 { step.1 = splitter }
  }

  plan
}

// Each line parts at a splitter and rejoins, 250 times.
fn braids(has_sinks: Bool) -> Plan {
  var plan = Plan()
  for y in 0..500 by 2 {
    for x in 0..500 by 2 { plan.extend(braid(x, y)) }
    if has_sinks { plan.push((at(500, y), :sink)) }
  }

  plan
}

// The belts have four slots, and an item is put in every `spacing`th one.
fn measure(layout: Str, plan: Plan, spacing: Int) {
  var factory = Factory(), start = Clock.monotonic(), found = 0
  for (tile, piece) in plan {
    factory.lay(tile, piece)
    if piece is :sink { continue }
    for slot in 0..4 by spacing {
      factory.put(tile, slot, u16((tile.x + tile.y + slot).floor_mod(3)))
    }
  }

  build = Clock.monotonic() - start
  start = Clock.monotonic()
  for _ in 0..ticks {
    factory.tick()
    found += factory.take_deliveries().size
  }

  tick = (Clock.monotonic() - start) / ticks
  start = Clock.monotonic()
  stuck = factory.jams().sum(jam => jam.items)
  jams = Clock.monotonic() - start

  // This takes the belts up in a scattered order, so that most removals cut a lane in two.
  start = Clock.monotonic()
  for index in 0..plan.size {
    found += factory.remove(plan[scattered(index, plan.size)].0).size
  }

  removal = Clock.monotonic() - start

  if found != item_count { fail Miscounted { layout, items: found } }
  Console.print(
    "{layout.pad_end(26)} tick {tick.micros()} us, jams {jams.micros()} us ({stuck} stuck), "
      + "build {build.ms()} ms, take up {removal.ms()} ms"
  )
}

fn main() {
  measure("one full loop", loops(1, 125_000), 1)
  measure("one half-full loop", loops(1, 250_000), 2)
  measure("500 lines into sinks", lines(true), 1)
  measure("500 stalled lines", lines(false), 1)
  measure("10,000 sorters and merges", loops_with_sorters(), 2)
  measure("62,500 tiny loops", loops(62_500, 2), 1)
  measure("9,999 sorters, 1 splitter", loops_with_splitters(1), 2)
  measure("10,000 splitters on loops", loops_with_splitters(10_000), 2)
  measure("62,500 splitters to sinks", braids(true), 1)
  measure("62,500 stalled splitters", braids(false), 1)
}
