// The lanes, their items and the links between them. A lane is a run of slots, which items only
// enter at the back and only leave from the front. A sink is a lane with no slots.
//
// This file has the types and what's simply read from a lane. Each other job has a part:
// - pages: how lanes are stored, and when they sleep.
// - scans: finding the pages and lanes that need work.
// - linking: which lane leads onto which.
// - offers: where each front item waits, and whose turn it is there.
// - items: reading, putting and picking one item.
// - splicing: adding, removing, cutting and joining lanes.
// - steering, ticking and sinks: a tick, which starts in steering.stet.
// - shortcuts: how a search for a full loop jumps over a stalled line.
// - soundness: what holds between calls, for the proofs.
part pages, scans, linking, offers, items, splicing, steering, ticking, sinks, shortcuts, soundness
part proofs/traffic, proofs/deciding, proofs/advancing, proofs/ticking, proofs/steering

import masks
import ./choice { Choice, Way }
import ./forest { Forest }
import ./gate { Flags, Gate, Side }
import ./merge
import ./packed { Width }
import ./pieces { Delivery, Direction, Kind, Piece, SplitMode, Tile }
import ./rows { Column, Numbers, Slot, bit, columns }
import ./slots { count_in, front_of, items_in, jam_of }
import ./tracks { Capacity, Stretch, Tracks }

// A lane's page, times 64, plus its column.
pub type LaneId = u32

// A lane's id, times 4, plus the side on which items enter it.
pub type Inlet = u32

// The first page is never used or advanced. Items that have no way on are offered to it, so that a
// tick needs no case for them.
pub const no_lane: LaneId = 0
pub const closed: Inlet = 0

pub inline fn inlet(id: LaneId, side: Direction) -> Inlet { id * 4 + u32(Int(side)) }

pub inline fn lane_of(inlet: Inlet) -> LaneId { inlet / 4 }

inline fn side_of(inlet: Inlet) -> Side { inlet % 4 }

// A lane's slots are marked with numbers that rise toward its front, start anywhere and wrap. So a
// slot keeps its mark when the lane grows or shrinks at either end.
pub type Mark = u16 where it < tracks.most_slots

pub data Ends { front: Tile, back: Tile }

// A page's lanes all have the same role. A carousel is a loop that nothing can enter or leave. All
// of its slots move in every tick, so it's stored as it would have been before the first one, and a
// tick never touches it.
pub type Role = lane | carousel | sink

type TickCount = Int where it >= 0

pub type Traffic {
  pages: List<Page>,
  lanes_per_page: LanesPerPage,
  awake: List<Bool> = [false],
  ends: List<Ends> = List.filled(columns, nowhere),

  // The ids that are free, for each role and capacity.
  vacant: List<List<LaneId>> = List.filled(Role.all.size * capacities.size, []),

  // Every queue has this width, which grows when a larger kind is first put on a lane.
  width: Width = packed.narrowest,

  outbox: Outbox = Outbox {},
  ticks: TickCount = 0,
  splitter_count: Size = 0,

  // Scratch space for a tick, with room for every lane and one more.
  followers: List<LaneId> = List.filled(columns, no_lane),
}

const nowhere = Ends { front: Tile { x: 0, y: 0 }, back: Tile { x: 0, y: 0 } }

pub fn Traffic.new(lanes_per_page: LanesPerPage = columns) -> Traffic {
  claim result.is_sound() and every kind: Kind { result.count_of(kind) == 0 }

  traffic = Traffic { pages: [Page(:sink, 0, packed.narrowest)], lanes_per_page }
  proof blanks_are_sound(
    Network { lanes: [], awake: [], width: packed.narrowest },
    traffic.network(),
  )
  prove every load in traffic.loads() { load.slots == [] }

  traffic
}

// Every id in use is less than this.
pub fn Traffic.id_limit(self) -> Size { @ends.size }

pub inline fn Traffic.ends_of(self, id: LaneId) -> edit Ends { @ends[id] }

// Returns the mark of a slot, given its distance from the front of its lane.
pub inline fn Traffic.mark_of(self, id: LaneId, slot: Size) -> Mark { u16(@slot_of(id, slot)) }

// Does the opposite, for a mark that may not have been wrapped.
pub inline fn Traffic.slot_of(self, id: LaneId, mark: Int) -> Slot {
  claim result == @slot_marked(id, mark)

  (Int(@page(id).front_marks[column_of(id)]) -% mark) & (tracks.most_slots - 1)
}

// Says the same for claims, of any id.
pub spec fn Traffic.slot_marked(self, id: LaneId, mark: Int) -> Int {
  page = @pages.get(id / columns) else return 0
  (page.front_marks[id % columns] - mark).floor_mod(tracks.most_slots)
}

pub inline fn Traffic.size(self, id: LaneId) -> Size {
  claim id < @loads().size and result == @contents(id).size <= tracks.most_slots

  @page(id).tracks.sizes[column_of(id)]
}

pub inline fn Traffic.capacity(self, id: LaneId) -> Size { @page(id).tracks.capacity }

pub inline fn Traffic.is_sink(self, id: LaneId) -> Bool { @page(id).role is :sink }

pub inline fn Traffic.is_carousel(self, id: LaneId) -> Bool {
  claim result == (@role_of(id) == Role.carousel)

  @page(id).role is :carousel
}

pub inline fn Traffic.is_full(self, id: LaneId) -> Bool { @page(id).tracks.is_full(column_of(id)) }

pub inline fn Traffic.jam_size(self, id: LaneId) -> Size {
  @page(id).tracks.jam_size(column_of(id))
}
