// Iron and coal merge onto one belt, and a sorter parts them again. The coal's belt is taken up for
// a while, to show a jam.
import conveyor { Direction, Factory, Kind, Sorter, Tile }

const iron: Kind = 0
const coal: Kind = 1
const names: List<Text> = ["iron", "coal"]

const iron_mine = Tile { x: 0, y: 0 }
const coal_mine = Tile { x: 0, y: 2 }
const coal_belt = Tile { x: 10, y: 2 }

// Lays belts from a tile, and returns the tile that the last one points at.
fn lay_line(edit factory: Factory, from: Tile, direction: Direction, length: Int) -> Tile {
  var tile = from
  for _ in 0..length {
    factory.lay(tile, :belt(direction))
    tile = tile.neighbor(direction) else panic("the demo is far from the edge of the grid")
  }

  tile
}

fn build() -> Factory {
  var factory = Factory(slots_per_belt: 1)
  _ = lay_line(edit factory, lay_line(edit factory, coal_mine, :east, 4), :north, 2)
  sorter = lay_line(edit factory, iron_mine, :east, 8)
  factory.lay(sorter, :sorter(Sorter { kind: coal, matching: :south, others: :east }))
  factory.lay(lay_line(edit factory, Tile { x: 9, y: 0 }, :east, 3), :sink)
  corner = lay_line(edit factory, Tile { x: 8, y: 1 }, :south, 1)
  factory.lay(lay_line(edit factory, corner, :east, 4), :sink)
  factory
}

fn symbol(factory: Factory, tile: Tile) -> Text {
  piece = factory.piece_at(tile) else return " "
  if piece is not :sink and factory.item_at(tile, 0) is some(kind) {
    return names[kind][..1].upper_ascii()
  }

  match piece {
    :belt(direction) => ["^", ">", "v", "<"][Int(direction)]
    :sorter(_) => "?"
    :splitter(_) => "+"
    :sink => "#"
  }
}

fn show(factory: Factory) {
  for y in 0..3 {
    Console.print("  " + List.filled_by(13, x => symbol(factory, Tile { x, y })).join(" "))
  }

  for jam in factory.jams() {
    Console.print(
      "  {jam.items} held up by the {jam.cause.name} at {jam.junction.x},{jam.junction.y}"
    )
  }
}

fn run(edit factory: Factory, ticks: Int) {
  for _ in 0..ticks {
    for (mine, kind) in [(iron_mine, iron), (coal_mine, coal)] {
      if factory.item_at(mine, 0) is none { factory.put(mine, 0, kind) }
    }

    factory.tick()
  }

  show(factory)
  delivered = factory.take_deliveries()
  for kind, name in names {
    Console.print("  {delivered.count(delivery => delivery.kind == kind)} {name} delivered")
  }
}

fn main() {
  var factory = build()
  Console.print("The empty factory:")
  show(factory)

  Console.print("\nAfter 30 ticks:")
  run(edit factory, 30)

  returned = factory.remove(coal_belt).map(kind => names[kind])
  Console.print("\n20 ticks after removing a belt, which held {returned.join(" and ")}:")
  run(edit factory, 20)

  factory.lay(coal_belt, :belt(:east))
  Console.print("\n20 ticks after putting it back:")
  run(edit factory, 20)
}
