// The lanes, their items and the links between them. A lane is a run of slots, which items only
// enter at the back and only leave from the front. A sink is a lane with no slots.
//
// An item in a front slot is always on offer: the gate of the lane that it wants to enter has a bit
// set for it, and a splitter's item is on offer at both of its exits. Anything that changes a
// lane's front or its exits has to withdraw the offer first, and then make it again. soundness.stet
// states that, and the rest of what holds between calls.
part pages, scans, soundness, steering, ticking, splicing, sinks
part proofs/traffic, proofs/deciding, proofs/advancing, proofs/ticking, proofs/steering

import masks
import ./choice { Choice, Way }
import ./gate { Flags, Gate, Side }
import ./merge
import ./packed { Width }
import ./pieces { Delivery, Direction, Kind, Piece, SplitMode, Tile }
import ./rows { Column, Numbers, Slot, bit, columns }
import ./shortcuts { Shortcuts }
import ./slots { count_in, front_of, items_in, jam_of }
import ./tracks { Capacity, Stretch, Tracks }

// A lane's page, times 64, plus its column.
pub type LaneId = u32

// A lane's id, times 4, plus the side on which items enter it.
pub type Inlet = u32

// The first page is never used or advanced. Items that have no way on are offered to it, so that a
// tick needs no case for them.
pub const no_lane: LaneId = 0
pub const closed: Inlet = 0

pub inline fn inlet(id: LaneId, side: Direction) -> Inlet { id * 4 + u32(Int(side)) }

pub inline fn lane_of(inlet: Inlet) -> LaneId { inlet / 4 }

inline fn side_of(inlet: Inlet) -> Side { inlet % 4 }

// Where a lane sends its items. A belt's two exits are the same. Only a sorter uses `kind`, which
// it sends to the first, and only a splitter uses `mode`.
pub data Exits {
  choice: Choice = :by_kind,
  kind: Kind = 0,
  mode: SplitMode = :even,
  first: Inlet = closed,
  second: Inlet = closed,
}

// Returns the exits of a piece that has just been laid, and leads nowhere yet.
pub fn Exits.unlinked(piece: Piece) -> Exits {
  match piece {
    :sorter(sorter) => Exits { kind: sorter.kind }
    :splitter(splitter) => Exits { choice: choice.new_splitter, mode: splitter.mode }
    :belt(_) | :sink => Exits {}
  }
}

// A lane's slots are marked with numbers that rise toward its front, start anywhere and wrap. So a
// slot keeps its mark when the lane grows or shrinks at either end.
pub type Mark = u16 where it < tracks.most_slots

pub data Ends { front: Tile, back: Tile }

// A page's lanes all have the same role. A carousel is a loop that nothing can enter or leave. All
// of its slots move in every tick, so it's stored as it would have been before the first one, and a
// tick never touches it.
pub type Role = lane | carousel | sink

type TickCount = Int where it >= 0

pub type Traffic {
  pages: List<Page>,
  lanes_per_page: LanesPerPage,
  awake: List<Bool> = [false],
  ends: List<Ends> = List.filled(columns, nowhere),

  // The ids that are free, for each role and capacity.
  vacant: List<List<LaneId>> = List.filled(Role.all.size * capacities.size, []),

  // Every queue has this width, which grows when a larger kind is first put on a belt.
  width: Width = packed.narrowest,

  outbox: Outbox = Outbox {},
  ticks: TickCount = 0,
  splitter_count: Size = 0,

  // Scratch space for a tick, with room for every lane and one more.
  followers: List<LaneId> = List.filled(columns, no_lane),
}

const nowhere = Ends { front: Tile { x: 0, y: 0 }, back: Tile { x: 0, y: 0 } }

pub fn Traffic.new(lanes_per_page: LanesPerPage = columns) -> Traffic {
  claim result.is_sound() and every kind: Kind { result.count_of(kind) == 0 }

  traffic = Traffic { pages: [Page(:sink, 0, packed.narrowest)], lanes_per_page }
  proof blanks_are_sound(
    Network { lanes: [], awake: [], width: packed.narrowest },
    traffic.network(),
  )
  prove every load in traffic.loads() { load.slots == [] }

  traffic
}

// Every id in use is less than this.
pub fn Traffic.id_limit(self) -> Size { @ends.size }

pub inline fn Traffic.ends_of(self, id: LaneId) -> edit Ends { @ends[id] }

// Returns the mark of a slot, given its distance from the front of its lane.
pub inline fn Traffic.mark_of(self, id: LaneId, slot: Size) -> Mark { u16(@slot_of(id, slot)) }

// Does the opposite, for a mark that may not have been wrapped.
pub inline fn Traffic.slot_of(self, id: LaneId, mark: Int) -> Slot {
  claim result == @slot_marked(id, mark)

  (Int(@page(id).front_marks[column_of(id)]) -% mark) & (tracks.most_slots - 1)
}

// Says the same for claims, of any id.
pub spec fn Traffic.slot_marked(self, id: LaneId, mark: Int) -> Int {
  page = @pages.get(id / columns) else return 0
  (page.front_marks[id % columns] - mark).floor_mod(tracks.most_slots)
}

pub inline fn Traffic.size(self, id: LaneId) -> Size {
  claim id < @loads().size and result == @contents(id).size <= tracks.most_slots

  @page(id).tracks.sizes[column_of(id)]
}

pub inline fn Traffic.capacity(self, id: LaneId) -> Size { @page(id).tracks.capacity }

pub inline fn Traffic.is_sink(self, id: LaneId) -> Bool { @page(id).role is :sink }

pub inline fn Traffic.is_carousel(self, id: LaneId) -> Bool {
  claim result == (@role_of(id) == Role.carousel)

  @page(id).role is :carousel
}

pub inline fn Traffic.is_full(self, id: LaneId) -> Bool { @page(id).tracks.is_full(column_of(id)) }

pub inline fn Traffic.jam_size(self, id: LaneId) -> Size {
  @page(id).tracks.jam_size(column_of(id))
}

pub inline fn Traffic.feeder(self, id: LaneId, side: Direction) -> edit LaneId {
  @page(id).feeders[Int(side)][column_of(id)]
}

inline fn Traffic.feeder_at(self, inlet: Inlet) -> edit LaneId {
  @page(lane_of(inlet)).feeders[side_of(inlet)][column_of(lane_of(inlet))]
}

// An item has to be waiting at the inlet.
pub inline fn Traffic.has_turn(self, inlet: Inlet) -> Bool {
  gate.turn(@gate(lane_of(inlet))) == side_of(inlet)
}

// Asks about each lane whose item is waiting for this one, in turn, and returns the first to pass.
pub inline fn Traffic.first_waiting(self, id: LaneId, passes: fn(LaneId) -> Bool) -> LaneId? {
  page = @page(id)
  var state = page.gates[column_of(id)]
  while gate.is_waited_for(state) {
    state = gate.admitted(state)
    feeder = page.feeders[gate.served_index(state)][column_of(id)]
    if passes(feeder) { return feeder }
  }

  none
}

pub inline fn Traffic.each_waiting(self, id: LaneId, visit: fn(LaneId)) {
  _ = @first_waiting(id, feeder => {
    visit(feeder)
    false
  })
}

// Returns whether a lane is full, and an item is waiting to enter it.
pub inline fn Traffic.is_backed_up(self, id: LaneId) -> Bool { gate.is_backed_up(@gate(id)) }

inline fn Traffic.feeders_of(self, id: LaneId) -> [LaneId; 4] {
  [@feeder(id, :north), @feeder(id, :east), @feeder(id, :south), @feeder(id, :west)]
}

pub inline fn Traffic.feeder_count(self, id: LaneId) -> Size {
  @feeders_of(id).count(feeder => feeder != no_lane)
}

// Returns the lane that leads onto this one, if there's just one.
pub fn Traffic.sole_feeder(self, id: LaneId) -> LaneId? {
  if @feeder_count(id) != 1 { return none }
  @feeders_of(id).max()
}

inline fn Traffic.has_offer(self, id: LaneId) -> Bool {
  claim id < lanes_in(@pages).size
  claim result
    == (lanes_in(@pages)[id].role is :lane and front_of(lanes_in(@pages)[id].slots) is not none)

  @page(id).role is :lane and @page(id).tracks.has(column_of(id), 0)
}

// Returns where the item in the front slot wants to go. There has to be one.
pub inline fn Traffic.wanted(self, id: LaneId) -> Inlet {
  spec lane = lanes_in(@pages)[id]

  claim id < lanes_in(@pages).size and result == lane.exits.for_kind(lane.front_kind)
  claim if @is_sound() and lane.role is :lane and front_of(lane.slots) is not none {
    result == lane.wanted()
  }

  proof if @is_sound() and id < lanes_in(@pages).size { lane_is_sound(@network(), id, no_id) }
  @page(id).exit_for(column_of(id), @page(id).front_kinds[column_of(id)])
}

// Returns the other inlet at which a splitter's item waits. Any other item only has the one.
pub inline fn Traffic.fallback(self, id: LaneId) -> Inlet {
  spec lane = lanes_in(@pages)[id]

  claim id < lanes_in(@pages).size and result == lane.exits.fallback_for(lane.front_kind)

  @page(id).fallback_for(column_of(id), @page(id).front_kinds[column_of(id)])
}

pub inline fn Traffic.exits(self, id: LaneId) -> Exits {
  claim id < lanes_in(@pages).size and result == @exits_of(id)

  page = @page(id)
  column = column_of(id)
  Exits {
    choice: page.choices[column],
    kind: page.sorted_kinds[column],
    mode: page.modes[column],
    first: page.exits[1][column],
    second: page.exits[0][column],
  }
}

// Points a lane's front at other lanes, and those lanes back at it.
internal fn Traffic.set_exits(edit self, id: LaneId, exits: Exits) {
  proved require @is_sound()
  claim @has_items_of(old self) and @exits_of(id) == exits

  former = @exits(id)
  if exits == former { return @offer(id) }
  @withdraw(id)
  if not (@can_link(id, exits.first) and @can_link(id, exits.second)) {
    panic("an inlet has one feeder, and a carousel has no links")
  }

  spec withdrawn = @network()
  @set_feeder(former.first, no_lane)
  @set_feeder(former.second, no_lane)
  @set_feeder(exits.first, id)
  @set_feeder(exits.second, id)

  @splitter_count += Int(exits.choice is not :by_kind) - Int(former.choice is not :by_kind)

  spec fed = @pages
  edit page = @page(id)
  column = column_of(id)
  page.choices[column] = exits.choice
  page.sorted_kinds[column] = exits.kind
  page.modes[column] = exits.mode
  page.exits[1][column] = exits.first
  page.exits[0][column] = exits.second
  proof lane_is_replaced(fed, @pages, id)
  prove lanes_in(@pages) == lanes_in(fed).with_item_at(id, Lane { ..lanes_in(fed)[id], exits })
  proof linking_is_sound(withdrawn, lanes_in(@pages), id, exits)
  @offer(id)
}

inline fn Traffic.can_link(self, id: LaneId, exit: Inlet) -> Bool {
  claim if result and id < lanes_in(@pages).size { can_link(lanes_in(@pages), id, exit) }

  feeder = @feeder_at(exit)
  page_of(lane_of(exit)) == 0
    or (@page(id).role is :lane
      and not @is_carousel(lane_of(exit))
      and (feeder == no_lane or feeder == id))
}

inline fn Traffic.set_feeder(edit self, inlet: Inlet, feeder: LaneId) {
  claim inlet / 4 < lanes_in(old @pages).size
  claim lanes_in(@pages) == with_feeder(lanes_in(old @pages), inlet, feeder)

  @feeder_at(inlet) = feeder
  proof lane_is_replaced(old @pages, @pages, inlet / 4)
}

pub inline fn Traffic.last_served(self, id: LaneId) -> Direction { gate.last_served(@gate(id)) }

internal inline fn Traffic.set_last_served(edit self, id: LaneId, side: Direction) {
  proved require @is_sound()
  claim @has_items_of(old self)

  @set_gate(id, gate.with_last_served(@gate(id), side))
  proof turns_are_free((old self).network(), id, Int(side))
}

// Returns where one of a lane's slots is stored.
inline fn Traffic.stored(self, id: LaneId, slot: Slot) -> Slot {
  if @is_carousel(id) { (slot + @ticks) % @size(id) } else { slot }
}

pub inline fn Traffic.get(self, id: LaneId, slot: Slot) -> Kind? {
  claim if slot < @slots(id).size { result == @slots(id)[slot] }

  @page(id).tracks.get(column_of(id), @stored(id, slot))
}

// Returns false, and changes nothing, if the slot is taken.
internal inline fn Traffic.put(edit self, id: LaneId, slot: Slot, kind: Kind) -> Bool {
  spec before = (old self).slots(id)

  proved require @is_sound()
  claim if result { @differs_only_in(old self, id) } else { identical(self, old self) }
  claim if slot < before.size {
    result == (before[slot] is none)
      and (not result or @slots(id) == before.with_item_at(slot, kind))
  }

  claim every other: Kind {
    @count_of(other) == (old self).count_of(other) + Int(result and other == kind)
  }

  stored = @stored(id, slot)
  proof slot_is_stored(self, id, slot)
  if @page(id).tracks.has(column_of(id), stored) { return false }
  if (Int(kind) >> Int(@width)) != 0 { @widen(packed.width_for(kind)) }
  prove packed.fits(kind, @width)
  spec wide = self
  proof lane_is_sound(@network(), id, no_id)
  @page(id).tracks.put(column_of(id), stored, kind)
  proof items_are_edited(wide.pages, @pages, id)
  spec lane = lanes_in(@pages)[id]
  prove lane.slots == wide.contents(id).with_item_at(stored, kind)
  @stir(id)
  proof if slot == 0 { nothing_is_offered(wide.network(), id) }
  proof editing_is_sound(
    wide.network(),
    id,
    lane.slots,
    lane.announced,
    if slot == 0 { id } else { no_id },
  )
  if slot == 0 { @offer(id) }
  proof slot_is_written(wide, self, id, slot, stored, kind)
  true
}

internal fn Traffic.pick(edit self, id: LaneId, slot: Slot) -> Kind? {
  spec before = (old self).slots(id)

  proved require @is_sound()
  claim if result is none { @has_items_of(old self) } else { @differs_only_in(old self, id) }
  claim if slot < before.size {
    result == before[slot] and (result is none or @slots(id) == before.with_item_at(slot, none))
  }

  claim every kind: Kind {
    @count_of(kind) == (old self).count_of(kind) - Int(result == kind)
  }

  stored = @stored(id, slot)
  proof slot_is_stored(self, id, slot)
  if not @page(id).tracks.has(column_of(id), stored) { return none }
  proof lane_is_sound(@network(), id, no_id)
  if slot == 0 { @withdraw(id) }
  spec ready = self
  prove ready.contents(id) == (old self).contents(id)
  kind = @page(id).tracks.pick(column_of(id), stored)
  proof items_are_edited(ready.pages, @pages, id)
  spec lane = lanes_in(@pages)[id]
  prove lane.slots == ready.contents(id).with_item_at(stored, none)
  @stir(id)
  proof editing_is_sound(
    ready.network(),
    id,
    lane.slots,
    lane.announced,
    if slot == 0 { id } else { no_id },
  )
  proof if slot == 0 { nothing_is_offered(@network(), id) }
  proof slot_is_written(old self, self, id, slot, stored, none)
  kind
}

fn Traffic.widen(edit self, width: Width) {
  proved require @is_sound()
  claim @has_items_of(old self) and @width == width

  proof lane_is_sound(@network(), no_lane, no_id)
  @width = width
  for index, edit page in @pages {
    invariant index == 0 or width >= old @width
    invariant every other in 0..@pages.size {
      if other < index {
        @pages[other].is_widened((old @pages)[other], width)
      } else {
        identical(@pages[other], (old @pages)[other])
      }
    }

    page.tracks.widen(width)
  }

  proof widening_is_sound((old self).network(), @network())
}

inline fn Traffic.withdraw(edit self, id: LaneId) {
  proved require @is_sound()
  claim @network().is_sound_but_for(id) and @loads() == (old self).loads()
  claim id < lanes_in(@pages).size and lanes_in(@pages)[id].exits == lanes_in(old @pages)[id].exits
  claim @junctions() == (old self).junctions()

  if not @has_offer(id) {
    proof nothing_is_offered(@network(), id)
    return
  }

  (exit, fallback) = (@wanted(id), @fallback(id))
  @stop_waiting_at(exit)
  if fallback != exit { @stop_waiting_at(fallback) }
  proof withdrawing_is_sound((old self).network(), id, exit, fallback)
}

inline fn Traffic.stop_waiting_at(edit self, exit: Inlet) {
  claim exit / 4 < lanes_in(old @pages).size
  claim if (old self).network().has(exit / 4) { @network() == (old self).network().cleared(exit) }

  @set_gate(lane_of(exit), gate.without_waiting(@gate(lane_of(exit)), side_of(exit)))
  @stir(lane_of(exit))
}

fn Traffic.offer(edit self, id: LaneId) {
  spec withdrawn = if (old self).is_sound() { no_id } else { id }

  proved require @is_sound() or @network().is_sound_but_for(id)
  claim @has_items_of(old self) and @exits_of(id) == (old self).exits_of(id)
  claim @junctions() == (old self).junctions()

  @stir(id)
  proof stirring_is_sound((old self).network(), id, withdrawn)
  spec stirred = @network()
  if @has_offer(id) {
    offer_front(edit @pages, edit @awake, page_of(id), column_of(id))
    proof offering_is_sound(stirred, id, withdrawn)
  } else {
    proof nothing_is_offered(stirred, id)
  }
}

// Offers a lane's front item to the lane that its kind sends it to, or to both of a splitter's.
inline fn offer_front(edit pages: [Page], edit awake: [Bool], index: Size, column: Column) {
  spec id = index * columns + column
  spec before = lanes_in(old pages)

  proved require id < before.size
    and before[id].role is :lane
    and front_of(before[id].slots) is not none
  claim before[id].leads_below(before.size) and lanes_in(pages) == offered(before, id)
  claim before[id].leads_below(awake.size * columns) and awake == woken_by(before[id], old awake)
  claim packed.fits(front_of(before[id].slots) else 0, before[id].width)

  edit page = pages[index]
  kind = page.tracks.first_kind(column)
  page.front_kinds[column] = kind
  exit = page.exit_for(column, kind)
  is_splitter = page.choices[column] is not :by_kind
  proof lane_is_replaced(old pages, pages, id)
  prove exit == before[id].wanted()
    and lanes_in(pages) == before.with_item_at(id, Lane { ..before[id], front_kind: kind })

  wait_at(edit pages, edit awake, exit)
  if is_splitter {
    wait_at(edit pages, edit awake, pages[index].fallback_for(column, kind))
  }
}

inline fn wait_at(edit pages: [Page], edit awake: [Bool], exit: Inlet) {
  claim exit / 4 < lanes_in(old pages).size
    and lanes_in(pages) == with_waiting(lanes_in(old pages), exit, true)
  claim exit / 4 / columns < awake.size
    and awake == (old awake).with_item_at(exit / 4 / columns, true)

  target = lane_of(exit)
  edit waited_for = pages[page_of(target)].gates[column_of(target)]
  waited_for = gate.with_waiting(waited_for, side_of(exit))
  awake[page_of(target)] = true
}
