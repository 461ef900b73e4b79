// All that a tick has to know about a lane in order to decide what moves, in 16 bits, so that one
// vector instruction can test many lanes.
import ./merge
import ./pieces { Direction }

pub type Gate = u16

// There's a bit for each side on which an item is waiting to enter, and two for the side that was
// served last.
const waiting_sides: Gate = 0b1111
const served_side: Gate = 0b11_0000

const full: Gate = 1 << 6

// The first pass of a tick sets these, and the second clears them.
const enters: Gate = 1 << 7
const leaves: Gate = 1 << 8
const searched: Gate = 1 << 9

// Since the last tick began, an item has entered the lane or a caller has changed it. A full loop
// can only turn if that's so of one of its lanes.
const stirred: Gate = 1 << 10

// While a lane has a shortcut, these are the sides that were waiting when it was made.
const noted_shift = 12
const noted_sides: Gate = waiting_sides << noted_shift

// A side is the position of a Direction.
pub type Side = Int where 0 <= it < 4

// What a gate says, for claims. `waiting` is indexed by side.
pub spec data Flags {
  waiting: [Bool; 4],
  served: Int,
  is_full: Bool,
  enters: Bool,
  leaves: Bool,
  is_searched: Bool,
}

pub spec fn flags_of(gate: Gate) -> Flags {
  opaque

  claim 0 <= result.served < 4

  Flags {
    waiting: waiting_list(gate),
    served: served_index(gate),
    is_full: (gate & full) != 0,
    enters: (gate & enters) != 0,
    leaves: (gate & leaves) != 0,
    is_searched: (gate & searched) != 0,
  }
}

pub spec fn Flags.is_waited_for(self) -> Bool {
  @waiting[0] or @waiting[1] or @waiting[2] or @waiting[3]
}

pub spec fn Flags.with_waiting(self, side: Int, is_waiting: Bool) -> Flags {
  waiting = [
    if side == 0 { is_waiting } else { @waiting[0] },
    if side == 1 { is_waiting } else { @waiting[1] },
    if side == 2 { is_waiting } else { @waiting[2] },
    if side == 3 { is_waiting } else { @waiting[3] },
  ]

  Flags { ..self, waiting }
}

// Returns the side whose turn it is, which is the next that's waiting after the one served last.
pub spec fn Flags.turn(self) -> Int {
  opaque

  claim 0 <= result < 4 and (@waiting[result] or not @is_waited_for())

  // No side has two turns running while another waits.
  claim every other in 0..4 {
    if other != @served and @waiting[other] { result != @served }
  }

  (first, second, third) =
    ((@served + 1).floor_mod(4), (@served + 2).floor_mod(4), (@served + 3).floor_mod(4))
  if @waiting[first] {
    first
  } else if @waiting[second] {
    second
  } else if @waiting[third] {
    third
  } else {
    @served.floor_mod(4)
  }
}

// A lane lets in one item a tick, so this sets its `enters`. A sink's means nothing.
pub spec fn Flags.admitted(self) -> Flags {
  Flags { ..@with_waiting(@turn(), false), served: @turn(), enters: not @enters }
}

pub spec fn Flags.settled(self, is_full: Bool) -> Flags {
  Flags { ..self, is_full, enters: false, leaves: false, is_searched: false }
}

pub spec fn Flags.can_admit(self) -> Bool { @is_waited_for() and not @is_full }

pub spec fn Flags.is_backed_up(self) -> Bool { @is_waited_for() and @is_full and not @enters }

pub spec fn Flags.is_stuck(self) -> Bool {
  @is_waited_for() and @is_full and not @leaves and not @is_searched
}

pub inline fn with_waiting(gate: Gate, side: Side) -> Gate {
  claim flags_of(result) == flags_of(gate).with_waiting(side, true)

  gate | waiting_on(side)
}

pub inline fn without_waiting(gate: Gate, side: Side) -> Gate {
  claim flags_of(result) == flags_of(gate).with_waiting(side, false)

  gate & ~waiting_on(side)
}

pub inline fn marked_leaving(gate: Gate) -> Gate {
  claim flags_of(result) == Flags { ..flags_of(gate), leaves: true }

  gate | leaves
}

pub inline fn marked_searched(gate: Gate) -> Gate {
  claim flags_of(result) == Flags { ..flags_of(gate), is_searched: true }

  gate | searched
}

pub inline fn with_waiting_sides_noted(gate: Gate) -> Gate {
  claim flags_of(result) == flags_of(gate)

  gate | ((gate & waiting_sides) << noted_shift)
}

pub inline fn without_noted_sides(gate: Gate) -> Gate {
  claim flags_of(result) == flags_of(gate)

  gate & ~noted_sides
}

inline fn has_shortcut(gate: Gate) -> Bool { (gate & noted_sides) != 0 }

// The lane has a shortcut, and the sides that are waiting aren't those that were when it was made.
pub inline fn differs_from_noted_sides(gate: Gate) -> Bool {
  has_shortcut(gate) & ((gate >> noted_shift) != (gate & waiting_sides))
}

// Since the lane's shortcut was made, it may have gained room or changed whose turn it is. It takes
// both tests, because an item that arrives to wait doesn't stir the lane.
pub inline fn has_outdated_shortcut(gate: Gate) -> Bool {
  (has_shortcut(gate) & is_stirred(gate)) | differs_from_noted_sides(gate)
}

pub inline fn is_stirred(gate: Gate) -> Bool { (gate & stirred) != 0 }

pub inline fn is_entered(gate: Gate) -> Bool {
  claim result == flags_of(gate).enters

  (gate & enters) != 0
}

pub inline fn is_left(gate: Gate) -> Bool {
  claim result == flags_of(gate).leaves

  (gate & leaves) != 0
}

inline fn waiting_on(side: Side) -> Gate { u16(1) << side }

pub inline fn is_waited_for(gate: Gate) -> Bool {
  claim result == flags_of(gate).is_waited_for()

  (gate & waiting_sides) != 0
}

// Returns whether an item is waiting, and which of the other flags in `among` are set are `flags`.
inline fn is_waited_for_with(gate: Gate, among: Gate, flags: Gate) -> Bool {
  (gate & (among | waiting_sides)) -% (flags + 1) < waiting_sides
}

// With a gap anywhere in a lane, its last slot will be free once it has advanced.
pub inline fn can_admit(gate: Gate) -> Bool {
  claim result == flags_of(gate).can_admit()

  is_waited_for_with(gate, full, 0)
}

// The lane will let an item in if its own front item leaves.
pub inline fn is_backed_up(gate: Gate) -> Bool {
  claim result == flags_of(gate).is_backed_up()

  is_waited_for_with(gate, full | enters, full)
}

// The lane could be part of a full loop that the tick hasn't yet found.
pub inline fn is_stuck(gate: Gate) -> Bool {
  claim result == flags_of(gate).is_stuck()

  is_waited_for_with(gate, full | leaves | searched, full)
}

pub inline fn starts_search(gate: Gate) -> Bool {
  is_waited_for_with(gate, full | leaves | searched | stirred, full | stirred)
}

pub inline fn last_served(gate: Gate) -> Direction { Direction.all[served_index(gate)] }

pub inline fn served_index(gate: Gate) -> Side { (gate & served_side) >> 4 }

pub inline fn with_last_served(gate: Gate, side: Direction) -> Gate {
  claim flags_of(result) == Flags { ..flags_of(gate), served: Int(side) }

  (gate & ~served_side) | (u16(Int(side)) << 4)
}

// Returns the gate once the item whose turn it is has been let in. An item has to be waiting.
pub inline fn admitted(gate: Gate) -> Gate {
  claim if flags_of(gate).is_waited_for() { flags_of(result) == flags_of(gate).admitted() }

  // The turn goes by the rule that `merge.nobody_starves` is about.
  claim if is_waited_for(gate) {
    last_served(result) == merge.next_side(waiting_list(gate), last_served(gate))
  }

  proof if flags_of(gate).is_waited_for() {
    turn_is_taken(gate, gate ^ changes[gate & (served_side | waiting_sides)])
  }

  gate ^ changes[gate & (served_side | waiting_sides)]
}

proof fn turn_is_taken(gate: Gate, after: Gate) {
  require flags_of(gate).is_waited_for(),
    after == gate ^ changes[gate & (served_side | waiting_sides)]
  claim served_index(after) == flags_of(gate).turn()
    and flags_of(after) == flags_of(gate).admitted()

  unfold flags_of(gate)
  unfold flags_of(after)
  prove served_index(after) == flags_of(gate).turn()
  prove after & waiting_sides == gate & waiting_sides & ~waiting_on(served_index(after))
  prove flags_of(after).waiting == flags_of(gate).admitted().waiting
}

spec fn waiting_list(gate: Gate) -> [Bool; 4] {
  [(gate & 1) != 0, (gate & 2) != 0, (gate & 4) != 0, (gate & 8) != 0]
}

// Returns the side whose turn it is. An item has to be waiting.
pub inline fn turn(gate: Gate) -> Side {
  claim if flags_of(gate).is_waited_for() { result == flags_of(gate).turn() }

  served_index(admitted(gate))
}

// The bits that `admitted` flips, for each set of waiting sides and each side that was served last.
const changes: [Gate; 64] = list_changes()

fn list_changes() -> [Gate; 64] {
  var flips = [u16(0); 64]
  for index in 0..64 {
    gate = u16(index)
    var waiting = [false; 4]
    for side in Direction.all { waiting[Int(side)] = (gate & waiting_on(Int(side))) != 0 }
    side = merge.next_side(waiting, last_served(gate)) else continue
    flips[index] = (gate ^ with_last_served(gate, side)) | waiting_on(Int(side)) | enters
  }

  flips
}

// Returns the gate as it is between ticks.
pub inline fn settled(gate: Gate, is_full: Bool, is_stirred: Bool) -> Gate {
  claim flags_of(result) == flags_of(gate).settled(is_full)

  kept = gate & (noted_sides | served_side | waiting_sides)
  kept | (if is_full { full } else { 0 }) | (if is_stirred { stirred } else { 0 })
}
