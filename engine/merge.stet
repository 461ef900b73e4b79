// Decides whose turn it is, where several pieces lead onto one.
import ./pieces { Direction }

// A new merge acts as if it had just served this side, so north has the first turn.
pub const served_at_first: Direction = :west

// Returns the first side that has an item waiting, going clockwise from the one that was served
// last. `waiting` is indexed by side.
pub inline fn next_side(waiting: [Bool; 4], last_served: Direction) -> Direction? {
  claim if result is some(side) { waiting[Int(side)] } else { not waiting.has(true) }

  claim every other: Direction {
    if waiting[Int(other)] and result is some(side) {
      sides_between(last_served, side) <= sides_between(last_served, other)
    }
  }

  // No side is served twice running while another waits.
  claim every other: Direction {
    if other != last_served and waiting[Int(other)] { result != last_served }
  }

  for quarter_turns in 1..=4 {
    side = last_served.turned(quarter_turns)
    if waiting[Int(side)] { return side }
  }

  none
}

spec fn sides_between(from: Direction, to: Direction) -> Int {
  if Int(from) < Int(to) { Int(to) - Int(from) - 1 } else { Int(to) - Int(from) + 3 }
}

// A side that keeps waiting is served within three turns, whatever the others do. A merge has three
// inputs at most, since one of its sides is the way out.
pub proof fn nobody_starves(
  side: Direction,
  way_out: Direction,
  last_served: Direction,
  first: [Bool; 4],
  second: [Bool; 4],
  third: [Bool; 4],
) {
  require first[Int(side)], second[Int(side)], third[Int(side)]
  require not first[Int(way_out)], not second[Int(way_out)], not third[Int(way_out)]
  claim next_side(first, last_served) is some(a)
    and next_side(second, a) is some(b)
    and next_side(third, b) is some(c)
    and (a == side or b == side or c == side)

  if next_side(first, last_served) is some(a) {
    if next_side(second, a) is some(b) {
      if next_side(third, b) is some(c) { prove a != way_out and b != way_out and c != way_out }
    }
  }
}
