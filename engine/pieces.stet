// What callers lay on the grid, and what it carries.

// What an item is, such as iron or coal. The numbers mean whatever the game wants.
pub type Kind = u16

// The cases go clockwise. As on a screen, y grows to the south.
pub table Direction | dx: Int | dy: Int {
  north             | 0       | -1
  east              | 1       | 0
  south             | 0       | 1
  west              | -1      | 0
}

pub fn Direction.turned(self, quarter_turns: Int) -> Direction {
  require 0 <= quarter_turns <= 4

  Direction.all[(Int(self) + quarter_turns) % 4]
}

pub fn Direction.opposite(self) -> Direction { @turned(2) }

pub data Tile { x: Int, y: Int }

// Returns the next tile in a direction, or none where the numbers run out.
pub fn Tile.neighbor(self, direction: Direction) -> Tile? {
  Tile { x: try @x.checked_add(direction.dx), y: try @y.checked_add(direction.dy) }
}

// A belt with two ways out. An item whose way is blocked waits, and holds up those behind it.
pub data Sorter { kind: Kind, matching: Direction, others: Direction }

// An even splitter favors its first way at first, and then the one that its last item didn't take.
// An overflow splitter always favors its first.
pub type SplitMode = even | overflow

// A belt with two ways out, for items of any kind. An item takes whichever offers it a place, or
// the favored one if both do.
pub data Splitter { mode: SplitMode, first: Direction, second: Direction }

// A belt carries items in its direction. A sink takes all that reaches it, as deliveries.
pub type Piece = belt(Direction) | sorter(Sorter) | splitter(Splitter) | sink

// Returns the way that an item goes when it leaves this piece, if its kind settles that. The engine
// doesn't ask this as it runs, but `Layout.connect` is proved to link a piece's lane by it.
pub fn Piece.way_out(self, kind: Kind) -> Direction? {
  claim if result is some(side) { @sends_to(side) } else { self is :splitter(_) | :sink }
  claim if self is :sorter(sorter) and sorter.matching != sorter.others {
    (result == sorter.matching) == (kind == sorter.kind)
  }

  match self {
    :belt(direction) => direction
    :sorter(sorter) => if kind == sorter.kind { sorter.matching } else { sorter.others }
    :splitter(_) | :sink => none
  }
}

// A piece takes items from every side that it doesn't send them to.
pub fn Piece.sends_to(self, side: Direction) -> Bool {
  match self {
    :belt(direction) => side == direction
    :sorter(sorter) => side == sorter.matching or side == sorter.others
    :splitter(splitter) => side == splitter.first or side == splitter.second
    :sink => false
  }
}

// Ticks are numbered from 1.
pub data Delivery { tick: Int, sink: Tile, kind: Kind }
