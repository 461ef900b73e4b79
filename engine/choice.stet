// How the item at the front of a lane picks one of the lane's two exits.
import ./pieces { SplitMode }

pub type Way = first | second

// Belts and sorters go by kind. A splitter's item waits at both exits, and favors one. For the tick
// in which it leaves, it's steered, and then waits only at the exit that it takes.
//
// With the cases in this order, `waits_at_both` is one comparison. A tick asks it of every item
// that changes lanes.
pub type Choice = favors_first | favors_second | takes_first | takes_second | by_kind

pub const new_splitter: Choice = :favors_first

pub inline fn Choice.waits_at_both(self) -> Bool { self is :favors_first | :favors_second }

// Returns the way that a splitter favors, or else its other.
pub inline fn Choice.way(self, is_favored: Bool) -> Way {
  if (self is :favors_first) == is_favored { :first } else { :second }
}

// Returns the way that a splitter favors, or is steered to.
pub inline fn Choice.wanted_way(self) -> Way {
  if self is :favors_first | :takes_first { :first } else { :second }
}

pub inline fn taking(way: Way) -> Choice {
  if way is :first { :takes_first } else { :takes_second }
}

// Returns what a splitter favors once the item that was steered has left.
pub table after_leaving(choice: Choice, mode: SplitMode) -> Choice {
  :takes_first  | :even     => :favors_second
  :takes_first  | :overflow => :favors_first
  :takes_second | _         => :favors_first
  _             | _         => choice
}
