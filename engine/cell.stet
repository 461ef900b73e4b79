// What the grid keeps for each tile, in six bytes.
import ./merge
import ./pieces { Direction, Piece, Sorter, Splitter }
import ./traffic { Exits, LaneId, Mark }

pub type Cell {
  // The two halves of a u32, which would pad the cell to eight bytes. Its lowest two bits are the
  // side that the tile served last, and the rest are its lane.
  lane_and_turn: [u16; 2] = [u16(Int(merge.served_at_first)), 0],

  // From the lowest bits up: the second way out, the first, a bit each for a fork and a sink, and
  // the mark of slot 0. A fork is a sorter or a splitter, and its lane's Exits say the rest.
  rest: u16,
}
  claim @rest & (fork_bit | sink_bit) != 0 or @rest / 4 % 4 == @rest % 4

const fork_bit: u16 = 1 << 4
const sink_bit: u16 = 1 << 5
const mark_shift = 6

// An empty tile has both bits, so one test finds the tiles that carry items.
pub const empty = Cell { rest: fork_bit | sink_bit }

pub fn Cell.new(piece: Piece) -> Cell {
  claim result.piece(Exits.unlinked(piece)) == piece and not result.is_empty()

  Cell {
    rest: match piece {
      :belt(direction) => ways(direction, direction)
      :sorter(sorter) => ways(sorter.matching, sorter.others) | fork_bit
      :splitter(splitter) => ways(splitter.first, splitter.second) | fork_bit
      :sink => sink_bit
    },
  }
}

inline fn ways(first: Direction, second: Direction) -> u16 { u16(Int(first) * 4 + Int(second)) }

pub fn Cell.piece(self, exits: Exits) -> Piece {
  if @is_sink() { return :sink }
  if @is_belt() { return :belt(@second_way()) }
  (first, second) = (@first_way(), @second_way())
  if exits.choice is :by_kind {
    :sorter(Sorter { kind: exits.kind, matching: first, others: second })
  } else {
    :splitter(Splitter { mode: exits.mode, first, second })
  }
}

pub inline fn Cell.is_belt(self) -> Bool { (@rest & (fork_bit | sink_bit)) == 0 }

pub inline fn Cell.is_sink(self) -> Bool { (@rest & (fork_bit | sink_bit)) == sink_bit }

pub inline fn Cell.is_empty(self) -> Bool { (@rest & empty.rest) == empty.rest }

// A carrier is a belt, a sorter or a splitter.
pub inline fn Cell.is_carrier(self) -> Bool { (@rest & sink_bit) == 0 }

// A belt has the same direction for both of these.
pub inline fn Cell.first_way(self) -> Direction { Direction.all[@rest / 4 % 4] }

pub inline fn Cell.second_way(self) -> Direction { Direction.all[@rest % 4] }

pub inline fn Cell.sends_to(self, side: Direction) -> Bool {
  claim @is_empty() or result == @piece(Exits {}).sends_to(side)

  @is_carrier() & ((side == @first_way()) | (side == @second_way()))
}

pub inline fn Cell.lane(self) -> LaneId {
  (u32(@lane_and_turn[0]) | (u32(@lane_and_turn[1]) << 16)) / 4
}

pub inline fn Cell.set_lane(edit self, id: LaneId) {
  claim @lane() == id and @last_served() == old @last_served() and @rest == old @rest

  @set_lane_and_turn(id, @last_served())
}

// This may be out of date while the tile is a merge. See `Layout.sync_turn`.
pub inline fn Cell.last_served(self) -> Direction { Direction.all[@lane_and_turn[0] % 4] }

pub inline fn Cell.set_last_served(edit self, side: Direction) {
  claim @last_served() == side and @lane() == old @lane() and @rest == old @rest

  @set_lane_and_turn(@lane(), side)
}

inline fn Cell.set_lane_and_turn(edit self, id: LaneId, last_served: Direction) {
  packed = id * 4 + u32(Int(last_served))
  @lane_and_turn = [u16.wrap(packed), u16(packed >> 16)]
}

// Gives a carrier another piece's ways. It keeps its slots and its turn.
pub inline fn Cell.become(edit self, piece: Piece) {
  claim @piece(Exits.unlinked(piece)) == piece and not @is_empty()
  claim @lane() == old @lane() and @mark() == old @mark() and @last_served() == old @last_served()

  var cell = Cell(piece)
  cell.lane_and_turn = @lane_and_turn
  cell.set_mark(@mark())
  self = cell
}

pub inline fn Cell.mark(self) -> Mark { @rest >> mark_shift }

pub inline fn Cell.set_mark(edit self, mark: Mark) {
  claim @mark() == mark and @lane() == old @lane() and @piece(Exits {}) == old @piece(Exits {})

  @rest = (@rest % (1 << mark_shift)) | (mark << mark_shift)
}
