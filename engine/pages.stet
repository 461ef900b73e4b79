// How lanes are stored. Those of about the same length share a page, which keeps each of their
// fields side by side for vector instructions. A lane is one column of its page.
//
// A page in which nothing changed falls asleep, and is skipped until it's woken.
part of traffic

inline fn lane_at(page: Size, column: Column) -> LaneId { u32(page * columns + column) }

inline fn page_of(id: LaneId) -> Size { id / columns }

inline fn column_of(id: LaneId) -> Column { id % columns }

type Page {
  role: Role,
  gates: [Gate; columns] = [0; columns],

  // The kind in each front slot that has an item.
  front_kinds: [Kind; columns] = [0; columns],

  // Each lane's Exits. `exits` has a row for each Way, so that a tick picks one without a branch.
  choices: [Choice; columns] = [:by_kind; columns],
  sorted_kinds: [Kind; columns] = [0; columns],
  modes: [SplitMode; columns] = [:even; columns],
  exits: [[Inlet; columns]; 2] = [[closed; columns]; 2],

  // The lane that leads onto each side of each lane.
  feeders: [[LaneId; columns]; 4] = [[no_lane; columns]; 4],

  tracks: Tracks,

  // The mark of each lane's front slot.
  front_marks: [u16; columns] = [0; columns],
}

fn Page.new(role: Role, capacity: Capacity, width: Width) -> Page {
  claim result.role == role and every column in 0..columns { result.lane(column).is_blank(width) }

  Page { role, tracks: Tracks(capacity, width) }
}

inline fn Page.exit(self, column: Column, way: Way) -> edit Inlet { @exits[Int(way)][column] }

// Returns the exit that a front item wants.
inline fn Page.exit_for(self, column: Column, kind: Kind) -> Inlet {
  if @choices[column] is not :by_kind { return @exit(column, @choices[column].wanted_way()) }
  @exit(column, if kind == @sorted_kinds[column] { :first } else { :second })
}

// Returns the other exit at which a splitter's item waits. Any other item only has the one.
inline fn Page.fallback_for(self, column: Column, kind: Kind) -> Inlet {
  if not @choices[column].waits_at_both() { return @exit_for(column, kind) }
  @exit(column, @choices[column].way(is_favored: false))
}

// A lane is kept in a page of the first of these capacities that's enough for it.
const capacities: [Capacity; 10] = [0, 16, 64, 128, 192, 256, 384, 512, 768, tracks.most_slots]

// Tests use fewer than all of a page's columns. A page is awake if any of its lanes is, so only a
// lane that's alone in one shows when it should have been woken.
pub type LanesPerPage = Int where 1 <= it <= columns

inline fn Traffic.page(self, id: LaneId) -> edit Page { @pages[page_of(id)] }

inline fn Traffic.gate(self, id: LaneId) -> edit Gate { @page(id).gates[column_of(id)] }

inline fn Traffic.set_gate(edit self, id: LaneId, state: Gate) {
  claim id < lanes_in(old @pages).size
  claim lanes_in(@pages) == with_flags(lanes_in(old @pages), id, gate.flags_of(state))

  @gate(id) = state
}

// This has to be called after any change to a lane's items or gate, other than by a tick.
inline fn Traffic.stir(edit self, id: LaneId) {
  claim id < lanes_in(old @pages).size
  claim if (old self).network().has(id) { @network() == (old self).network().stirred(id) }

  @set_gate(id, gate.settled(@gate(id), @is_full(id), true))
  @awake[page_of(id)] = true
}
