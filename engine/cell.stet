// What the grid keeps for each piece, in six bytes.
import ./pieces { Direction, Kind, Piece, Sorter }
import ./traffic { LaneId }

pub type Cell {
  // A u32 would pad the cell to eight bytes.
  lane_halves: [u16; 2] = [0, 0],

  // The belts of a lane are numbered from its back to its front, starting anywhere and wrapping, so
  // a lane can grow or shrink at either end without renumbering.
  pub number: u8 = 0,

  // The two ways out are in the lowest bits. A sorter's kind is kept by its lane.
  shape: u8,
}

const sorter_shape: u8 = 1 << 4
const sink_shape: u8 = 1 << 5

pub fn Cell.new(piece: Piece) -> Cell {
  Cell {
    shape: match piece {
      :belt(direction) => ways(direction, direction)
      :sorter(sorter) => ways(sorter.matching, sorter.others) | sorter_shape
      :sink => sink_shape
    },
  }
}

inline fn ways(matching: Direction, others: Direction) -> u8 { u8(Int(matching) * 4 + Int(others)) }

pub fn Cell.piece(self, sorted_kind: Kind) -> Piece {
  if @is_sink() { return :sink }
  if @is_belt() { return :belt(@others()) }
  :sorter(Sorter { kind: sorted_kind, matching: @matching(), others: @others() })
}

pub inline fn Cell.is_belt(self) -> Bool { @shape < sorter_shape }

pub inline fn Cell.is_sink(self) -> Bool { @shape == sink_shape }

// A belt has the same direction for both of these.
pub inline fn Cell.matching(self) -> Direction { Direction.all[@shape / 4 % 4] }

pub inline fn Cell.others(self) -> Direction { Direction.all[@shape % 4] }

pub inline fn Cell.sends_to(self, side: Direction) -> Bool {
  (not @is_sink()) & ((side == @matching()) | (side == @others()))
}

pub inline fn Cell.lane(self) -> LaneId { u32(@lane_halves[0]) | (u32(@lane_halves[1]) << 16) }

pub inline fn Cell.set_lane(edit self, id: LaneId) { @lane_halves = [u16.wrap(id), u16(id >> 16)] }
