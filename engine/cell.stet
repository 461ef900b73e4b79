// What the grid keeps for each tile, in six bytes.
import ./pieces { Direction, Kind, Piece, Sorter }
import ./traffic { LaneId, Mark }

pub type Cell {
  // A u32 would pad the cell to eight bytes.
  lane_halves: [u16; 2] = [0, 0],

  // From the lowest bits up: the second way out, the first, a bit each for a sorter and a sink, and
  // the mark of slot 0. A sorter's kind is kept by its lane.
  rest: u16,
}
  claim @rest & (sorter_bit | sink_bit) != 0 or @rest / 4 % 4 == @rest % 4

const sorter_bit: u16 = 1 << 4
const sink_bit: u16 = 1 << 5
const mark_shift = 6

// An empty tile has both bits, so one test finds the tiles that carry items.
pub const empty = Cell { rest: sorter_bit | sink_bit }

pub fn Cell.new(piece: Piece) -> Cell {
  claim result.piece(if piece is :sorter(sorter) { sorter.kind } else { 0 }) == piece
    and not result.is_empty()

  Cell {
    rest: match piece {
      :belt(direction) => ways(direction, direction)
      :sorter(sorter) => ways(sorter.matching, sorter.others) | sorter_bit
      :sink => sink_bit
    },
  }
}

inline fn ways(first: Direction, second: Direction) -> u16 { u16(Int(first) * 4 + Int(second)) }

pub fn Cell.piece(self, sorted_kind: Kind) -> Piece {
  if @is_sink() { return :sink }
  if @is_belt() { return :belt(@second_way()) }
  :sorter(Sorter { kind: sorted_kind, matching: @first_way(), others: @second_way() })
}

pub inline fn Cell.is_belt(self) -> Bool { (@rest & (sorter_bit | sink_bit)) == 0 }

pub inline fn Cell.is_sink(self) -> Bool { (@rest & (sorter_bit | sink_bit)) == sink_bit }

pub inline fn Cell.is_empty(self) -> Bool { (@rest & empty.rest) == empty.rest }

// Returns whether it's a belt or a sorter.
pub inline fn Cell.carries(self) -> Bool { (@rest & sink_bit) == 0 }

// A belt has the same direction for both of these.
pub inline fn Cell.first_way(self) -> Direction { Direction.all[@rest / 4 % 4] }

pub inline fn Cell.second_way(self) -> Direction { Direction.all[@rest % 4] }

pub inline fn Cell.sends_to(self, side: Direction) -> Bool {
  claim @is_empty() or result == @piece(0).sends_to(side)

  @carries() & ((side == @first_way()) | (side == @second_way()))
}

pub inline fn Cell.lane(self) -> LaneId { u32(@lane_halves[0]) | (u32(@lane_halves[1]) << 16) }

pub inline fn Cell.set_lane(edit self, id: LaneId) {
  claim @lane() == id and @rest == old @rest

  @lane_halves = [u16.wrap(id), u16(id >> 16)]
}

pub inline fn Cell.mark(self) -> Mark { @rest >> mark_shift }

pub inline fn Cell.set_mark(edit self, mark: Mark) {
  claim @mark() == mark and @lane() == old @lane() and @piece(0) == old @piece(0)

  @rest = (@rest % (1 << mark_shift)) | (mark << mark_shift)
}
