// All that a tick has to know about a lane in order to decide what moves, in 16 bits, so that one
// vector instruction can test many lanes.
import ./merge
import ./pieces { Direction }

pub type Gate = u16

// There's a bit for each side on which an item is waiting to enter, and two for the side that was
// served last.
const waiting_sides: Gate = 0b1111
const served_side: Gate = 0b11_0000

pub const full: Gate = 1 << 6

// The first pass of a tick sets these, and the second clears them.
pub const enters: Gate = 1 << 7
pub const leaves: Gate = 1 << 8
pub const searched: Gate = 1 << 9

// Since the last tick began, an item has entered the lane or a caller has changed it. A full loop
// can only turn if that's so of one of its lanes.
pub const stirred: Gate = 1 << 10

pub const fresh: Gate = u16(Int(merge.served_at_first)) << 4

// A side is the position of a Direction.
pub type Side = Int where 0 <= it < 4

pub inline fn waiting_on(side: Side) -> Gate { u16(1) << side }

pub inline fn is_waited_for(gate: Gate) -> Bool { (gate & waiting_sides) != 0 }

// Returns whether an item is waiting, and which of the other flags in `among` are set are `flags`.
inline fn is_waited_for_with(gate: Gate, among: Gate, flags: Gate) -> Bool {
  (gate & (among | waiting_sides)) -% (flags + 1) < waiting_sides
}

// With a gap anywhere in a lane, its last slot will be free once it has advanced.
pub inline fn can_admit(gate: Gate) -> Bool { is_waited_for_with(gate, full, 0) }

// The lane will let an item in if its own front item leaves.
pub inline fn is_backed_up(gate: Gate) -> Bool { is_waited_for_with(gate, full | enters, full) }

// The lane could be part of a full loop that the tick hasn't yet found.
pub inline fn is_stuck(gate: Gate) -> Bool {
  is_waited_for_with(gate, full | leaves | searched, full)
}

pub inline fn starts_search(gate: Gate) -> Bool {
  is_waited_for_with(gate, full | leaves | searched | stirred, full | stirred)
}

pub inline fn last_served(gate: Gate) -> Direction { Direction.all[served_index(gate)] }

pub inline fn served_index(gate: Gate) -> Side { (gate & served_side) >> 4 }

pub inline fn with_last_served(gate: Gate, side: Direction) -> Gate {
  (gate & ~served_side) | (u16(Int(side)) << 4)
}

// Returns the gate once the item whose turn it is has been let in. An item has to be waiting.
pub inline fn admitted(gate: Gate) -> Gate {
  claim if is_waited_for(gate) {
    last_served(result) == merge.next_side(waiting_list(gate), last_served(gate))
  }

  // The item that's let in was waiting, it's the only one, and no side gets two turns running while
  // another waits.
  claim if is_waited_for(gate) {
    (gate & waiting_on(served_index(result))) != 0
      and (result & waiting_sides) == (gate & waiting_sides & ~waiting_on(served_index(result)))
      and (served_index(result) != served_index(gate) or not is_waited_for(result))
  }

  gate ^ changes[gate & (served_side | waiting_sides)]
}

spec fn waiting_list(gate: Gate) -> [Bool; 4] {
  [(gate & 1) != 0, (gate & 2) != 0, (gate & 4) != 0, (gate & 8) != 0]
}

// Returns the side whose turn it is. An item has to be waiting.
pub inline fn turn(gate: Gate) -> Side { served_index(admitted(gate)) }

// The bits that `admitted` flips, for each set of waiting sides and each side that was served last.
const changes: [Gate; 64] = list_changes()

fn list_changes() -> [Gate; 64] {
  var flips = [u16(0); 64]
  for index in 0..64 {
    gate = u16(index)
    var waiting = [false; 4]
    for side in Direction.all { waiting[Int(side)] = (gate & waiting_on(Int(side))) != 0 }
    side = merge.next_side(waiting, last_served(gate)) else continue
    flips[index] = (gate ^ with_last_served(gate, side)) | waiting_on(Int(side)) | enters
  }

  flips
}

// Returns the gate as it is between ticks.
pub inline fn settled(gate: Gate, is_full: Bool, is_stirred: Bool) -> Gate {
  kept = gate & (served_side | waiting_sides)
  kept | (if is_full { full } else { 0 }) | (if is_stirred { stirred } else { 0 })
}
