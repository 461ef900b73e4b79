// The lanes, their items and the links between them. A lane is a run of slots, which items only
// enter at the back and only leave from the front. A sink is a lane with no slots.
//
// Lanes of about the same length share a page, which keeps each of their fields side by side for
// vector instructions. A page in which nothing changed falls asleep, and is skipped until it's
// woken.
//
// An item in a front slot is always on offer: the gate of the lane that it wants to enter has a bit
// set for it. Anything that changes a lane's front or its exits has to withdraw the offer first,
// and then make it again.
part ticking, splicing, sinks

import masks
import ./gate { Gate, Side }
import ./merge
import ./packed { Width }
import ./pieces { Delivery, Direction, Kind, Tile }
import ./rows { Column, Numbers, Slot, columns }
import ./tracks { Capacity, Stretch, Tracks }

// A lane's page, times 64, plus its column.
pub type LaneId = u32

// A lane's id, times 4, plus the side on which items enter it.
pub type Inlet = u32

// The first page is never used or advanced. Items that have no way on are offered to it, so that a
// tick needs no case for them.
pub const no_lane: LaneId = 0
pub const closed: Inlet = 0

pub inline fn inlet(id: LaneId, side: Direction) -> Inlet { id * 4 + u32(Int(side)) }

pub inline fn lane_of(inlet: Inlet) -> LaneId { inlet / 4 }

inline fn side_of(inlet: Inlet) -> Side { inlet % 4 }

inline fn page_of(id: LaneId) -> Size { id / columns }

inline fn column_of(id: LaneId) -> Column { id % columns }

// Where a lane sends one kind, and where it sends the rest. They're the same but for a sorter.
pub data Exits { kind: Kind = 0, matching: Inlet = closed, others: Inlet = closed }

// A lane's slots are marked with numbers that rise toward its front, start anywhere and wrap. So a
// slot keeps its mark when the lane grows or shrinks at either end.
pub type Mark = u16 where it < tracks.most_slots

pub data Ends { front: Tile, back: Tile }

// A page's lanes all have the same role. A carousel is a loop that nothing can enter or leave. All
// of its slots move in every tick, so it's stored as it would have been before the first one, and a
// tick never touches it.
type Role = lane | carousel | sink

type Page {
  role: Role,
  gates: [Gate; columns] = [0; columns],

  // The kind in each front slot that has an item.
  front_kinds: [Kind; columns] = [0; columns],

  // Each lane's Exits. The first row of `exits` is for the other kinds, and the second for this
  // one.
  sorted_kinds: [Kind; columns] = [0; columns],
  exits: [[Inlet; columns]; 2] = [[closed; columns]; 2],

  // The lane that leads onto each side of each lane.
  feeders: [[LaneId; columns]; 4] = [[no_lane; columns]; 4],

  tracks: Tracks,

  // The mark of each lane's front slot.
  front_marks: [u16; columns] = [0; columns],
}

inline fn Page.exit_for(self, column: Column, kind: Kind) -> Inlet {
  @exits[Int(kind == @sorted_kinds[column])][column]
}

// A lane is kept in a page of the first of these capacities that's enough for it.
const capacities: [Capacity; 10] = [0, 16, 64, 128, 192, 256, 384, 512, 768, tracks.most_slots]

// Tests use fewer than all of a page's columns. A page is awake if any of its lanes is, so only a
// lane that's alone in one shows when it should have been woken.
pub type LanesPerPage = Int where 1 <= it <= columns

pub type Traffic {
  pages: List<Page>,
  lanes_per_page: LanesPerPage,
  awake: List<Bool> = [false],
  ends: List<Ends> = List.filled(columns, nowhere),

  // The ids that are free, for each role and capacity.
  vacant: List<List<LaneId>> = List.filled(Role.all.size * capacities.size, []),

  // Every queue has this width, which grows when a larger kind is first put on a belt.
  width: Width = packed.narrowest,

  outbox: Outbox = Outbox {},
  ticks: Int = 0,

  // Scratch space for a tick, with room for every lane and one more.
  followers: List<LaneId> = List.filled(columns, no_lane),
}

const nowhere = Ends { front: Tile { x: 0, y: 0 }, back: Tile { x: 0, y: 0 } }

pub fn Traffic.new(lanes_per_page: LanesPerPage = columns) -> Traffic {
  Traffic { pages: [Page { role: :sink, tracks: Tracks(0, packed.narrowest) }], lanes_per_page }
}

inline fn Traffic.page(self, id: LaneId) -> edit Page { @pages[page_of(id)] }

inline fn Traffic.gate(self, id: LaneId) -> edit Gate { @page(id).gates[column_of(id)] }

// Every id in use is less than this.
pub fn Traffic.id_limit(self) -> Size { @ends.size }

pub inline fn Traffic.ends_of(self, id: LaneId) -> edit Ends { @ends[id] }

// Returns the mark of a slot, given its distance from the front of its lane.
pub inline fn Traffic.mark_of(self, id: LaneId, slot: Size) -> Mark { u16(@slot_of(id, slot)) }

// Does the opposite, for a mark that may not have been wrapped.
pub inline fn Traffic.slot_of(self, id: LaneId, mark: Int) -> Slot {
  (Int(@page(id).front_marks[column_of(id)]) -% mark) & (tracks.most_slots - 1)
}

pub inline fn Traffic.size(self, id: LaneId) -> Size { @page(id).tracks.sizes[column_of(id)] }

pub inline fn Traffic.capacity(self, id: LaneId) -> Size { @page(id).tracks.capacity }

pub inline fn Traffic.is_sink(self, id: LaneId) -> Bool { @page(id).role is :sink }

pub inline fn Traffic.is_carousel(self, id: LaneId) -> Bool { @page(id).role is :carousel }

pub inline fn Traffic.is_full(self, id: LaneId) -> Bool { @page(id).tracks.is_full(column_of(id)) }

pub inline fn Traffic.jam_size(self, id: LaneId) -> Size {
  @page(id).tracks.jam_size(column_of(id))
}

pub inline fn Traffic.feeder(self, id: LaneId, side: Direction) -> edit LaneId {
  @page(id).feeders[Int(side)][column_of(id)]
}

inline fn Traffic.feeder_at(self, inlet: Inlet) -> edit LaneId {
  @page(lane_of(inlet)).feeders[side_of(inlet)][column_of(lane_of(inlet))]
}

// An item has to be waiting at the inlet.
pub inline fn Traffic.has_turn(self, inlet: Inlet) -> Bool {
  gate.turn(@gate(lane_of(inlet))) == side_of(inlet)
}

inline fn Traffic.feeders_of(self, id: LaneId) -> [LaneId; 4] {
  [@feeder(id, :north), @feeder(id, :east), @feeder(id, :south), @feeder(id, :west)]
}

pub inline fn Traffic.feeder_count(self, id: LaneId) -> Size {
  @feeders_of(id).count(feeder => feeder != no_lane)
}

// Returns the lane that leads onto this one, if there's just one.
pub fn Traffic.sole_feeder(self, id: LaneId) -> LaneId? {
  if @feeder_count(id) != 1 { return none }
  @feeders_of(id).max()
}

inline fn Traffic.has_offer(self, id: LaneId) -> Bool {
  @page(id).role is :lane and @page(id).tracks.has(column_of(id), 0)
}

// Visits each lane that has an item in its front slot, but for the carousels.
pub inline fn Traffic.each_with_front_item(self, visit: fn(LaneId)) {
  for index, page in @pages {
    if page.role is not :lane { continue }
    each_column(page.tracks.fronts(), column => visit(lane_at(index, column)))
  }
}

// Returns where the item in the front slot wants to go. There has to be one.
pub inline fn Traffic.wanted(self, id: LaneId) -> Inlet {
  spec exits = @exits(id)
  claim result
    == if @page(id).front_kinds[column_of(id)] == exits.kind {
      exits.matching
    } else {
      exits.others
    }

  @page(id).exit_for(column_of(id), @page(id).front_kinds[column_of(id)])
}

pub inline fn Traffic.exits(self, id: LaneId) -> Exits {
  page = @page(id)
  column = column_of(id)
  Exits {
    kind: page.sorted_kinds[column],
    matching: page.exits[1][column],
    others: page.exits[0][column],
  }
}

// Points a lane's front at other lanes, and those lanes back at it.
pub fn Traffic.set_exits(edit self, id: LaneId, exits: Exits) {
  former = @exits(id)
  if exits == former { return @offer(id) }
  @withdraw(id)
  for exit in [former.matching, former.others] { @feeder_at(exit) = no_lane }
  for exit in [exits.matching, exits.others] { @feeder_at(exit) = id }

  edit page = @page(id)
  column = column_of(id)
  page.sorted_kinds[column] = exits.kind
  page.exits[1][column] = exits.matching
  page.exits[0][column] = exits.others
  @offer(id)
}

// Makes a lane forget which side it served last.
pub fn Traffic.restart_turns(edit self, id: LaneId) {
  @gate(id) = gate.with_last_served(@gate(id), merge.served_at_first)
}

// Returns where one of a lane's slots is stored.
inline fn Traffic.stored(self, id: LaneId, slot: Slot) -> Slot {
  if @is_carousel(id) { (slot + @ticks) % @size(id) } else { slot }
}

pub inline fn Traffic.get(self, id: LaneId, slot: Slot) -> Kind? {
  @page(id).tracks.get(column_of(id), @stored(id, slot))
}

// Returns false, and changes nothing, if the slot is taken.
pub inline fn Traffic.put(edit self, id: LaneId, slot: Slot, kind: Kind) -> Bool {
  if (Int(kind) >> Int(@width)) != 0 { @widen(packed.width_for(kind)) }
  stored = @stored(id, slot)
  edit page = @page(id)
  if page.tracks.has(column_of(id), stored) { return false }
  page.tracks.put(column_of(id), stored, kind)
  page.stir(column_of(id))
  @awake[page_of(id)] = true
  if slot == 0 { @offer(id) }
  true
}

pub fn Traffic.pick(edit self, id: LaneId, slot: Slot) -> Kind? {
  stored = @stored(id, slot)
  if not @page(id).tracks.has(column_of(id), stored) { return none }
  if slot == 0 { @withdraw(id) }
  kind = @page(id).tracks.pick(column_of(id), stored)
  @stir(id)
  kind
}

fn Traffic.widen(edit self, width: Width) {
  @width = width
  for edit page in @pages { page.tracks.widen(width) }
}

// This has to be called after any change to a lane's items or gate, other than by a tick.
inline fn Traffic.stir(edit self, id: LaneId) {
  @page(id).stir(column_of(id))
  @awake[page_of(id)] = true
}

inline fn Page.stir(edit self, column: Column) {
  @gates[column] = gate.settled(@gates[column], @tracks.is_full(column), true)
}

inline fn Traffic.withdraw(edit self, id: LaneId) {
  if not @has_offer(id) { return }
  exit = @wanted(id)
  @gate(lane_of(exit)) = gate.without_waiting(@gate(lane_of(exit)), side_of(exit))
  @stir(lane_of(exit))
}

fn Traffic.offer(edit self, id: LaneId) {
  @stir(id)
  if @has_offer(id) {
    offer_front(edit @pages, edit @awake, page_of(id), column_of(id))
  }
}

// The lane's front slot has to have an item.
inline fn offer_front(edit pages: [Page], edit awake: [Bool], index: Size, column: Column) {
  edit page = pages[index]
  kind = page.tracks.first_kind(column)
  page.front_kinds[column] = kind
  exit = page.exit_for(column, kind)
  target = lane_of(exit)
  edit waited_for = pages[page_of(target)].gates[column_of(target)]
  waited_for = gate.with_waiting(waited_for, side_of(exit))
  awake[page_of(target)] = true
}
