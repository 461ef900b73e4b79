// Keeps the grid of pieces, and the lanes that stand for it, in step.
//
// A carrier is a piece that has slots: a belt, a sorter or a splitter. Carriers that follow one
// another are joined into one lane, and a lane is cut wherever an item could enter or leave it.
// Callers can't tell where the lanes end, except by the speed.
import ./cell { Cell }
import ./forecast { Forecast }
import ./grid { Grid }
import ./pieces { Delivery, Direction, Kind, Piece, Tile }
import ./rows { Slot }
import ./slots { items_in }
import ./tracks
import ./traffic {
  Ends, Exits, LaneId, LanesPerPage, Shortcuts, Traffic, count_delivered, inlet, lane_of,
}

// No lane has more slots than `lane_limit`. That bounds the cost of an edit, and lets the stalled
// part of a long line sleep while the rest of it moves. A carrier that has more by itself is a
// chain of lanes, which are all at the limit but the last, and its cell names the first.
pub type Layout {
  pub readonly slots_per_belt: Size,
  lane_limit: LaneLimit,
  pub readonly traffic: Traffic,
  grid: Grid = Grid(),
  forecast: Forecast = Forecast(),
  shortcuts: Shortcuts,
}
  claim @traffic.is_sound()

  // However the lanes are cut, joined and linked, no item is lost or duplicated.
  claim every method except [cell, put, pick, take_deliveries, remove, remove_chain, replace] {
    every kind: Kind { @count_of(kind) == (old self).count_of(kind) }
  }

pub spec fn Layout.count_of(self, kind: Kind) -> Int { @traffic.count_of(kind) }

type LaneLimit = Int where 1 <= it <= tracks.most_slots

// Some of a tile's neighbors, by side.
type Around = [Tile?; 4]

const no_tiles: Around = [none; 4]

inline fn each_tile(tiles: Around, visit: fn(Tile)) {
  for each in tiles {
    if each is some(tile) { visit(tile) }
  }
}

pub fn Layout.new(
  slots_per_belt: Size,
  lane_limit: LaneLimit = tracks.most_slots,
  lanes_per_page: LanesPerPage = rows.columns,
  plain_steps: Size = traffic.usual_plain_steps,
) -> Layout {
  claim every kind: Kind { result.count_of(kind) == 0 }

  Layout {
    slots_per_belt,
    lane_limit,
    traffic: Traffic(lanes_per_page),
    shortcuts: Shortcuts(plain_steps),
  }
}

pub inline fn Layout.has_piece(self, tile: Tile) -> Bool { not @grid.at(tile).is_empty() }

pub fn Layout.piece_at(self, tile: Tile) -> Piece? {
  cell = @grid.at(tile)
  if cell.is_empty() { return none }
  cell.piece(if cell.is_belt() { Exits {} } else { @traffic.exits(cell.lane()) })
}

pub inline fn Layout.carrier_at(self, tile: Tile) -> Cell? {
  cell = @grid.at(tile)
  if cell.is_carrier() { cell } else { none }
}

pub inline fn Layout.has_chains(self) -> Bool { @slots_per_belt > @lane_limit }

// Counts the slots of a carrier's lane that are ahead of the carrier.
pub inline fn Layout.slots_ahead(self, carrier: Cell) -> Size {
  claim if not @has_chains() { result == @first_slot(carrier) }

  if @has_chains() { 0 } else { @slot_in_lane(carrier, @slots_per_belt - 1) }
}

// Returns how far one of a carrier's slots is from the front of its lane, if carriers aren't
// chains.
pub inline fn Layout.slot_in_lane(self, carrier: Cell, slot: Size) -> Slot {
  @traffic.slot_of(carrier.lane(), Int(carrier.mark()) + slot)
}

// Counts the same for claims.
spec fn Layout.first_slot(self, carrier: Cell) -> Int {
  @traffic.slot_marked(carrier.lane(), carrier.mark() + @slots_per_belt - 1)
}

// All of a carrier's slots are inside its lane.
pub spec fn Layout.has_lane_for(self, carrier: Cell) -> Bool {
  @first_slot(carrier) + @slots_per_belt <= @traffic.slots(carrier.lane()).size
}

// Returns what's in each of a carrier's slots, front first, if carriers aren't chains.
pub spec fn Layout.slots_on(self, carrier: Cell) -> [Kind?] {
  require @has_lane_for(carrier)

  @traffic.slots(carrier.lane())[@first_slot(carrier)..@first_slot(carrier) + @slots_per_belt]
}

pub inline fn Layout.get(self, carrier: Cell, slot: Size) -> Kind? {
  claim if not @has_chains() and @has_lane_for(carrier) and slot < @slots_per_belt {
    result == @slots_on(carrier)[@slots_per_belt - 1 - slot]
  }

  // Going through `locate` would find the lane's page twice, and a game calls this for every slot.
  if @has_chains() { return @get_in_chain(carrier, slot) }
  @traffic.get(carrier.lane(), @slot_in_lane(carrier, slot))
}

// Returns the lane that has one of a carrier's slots, and the slot's distance from the lane's
// front.
pub inline fn Layout.locate(self, carrier: Cell, slot: Size) -> (LaneId, Slot) {
  if @has_chains() { return @locate_in_chain(carrier.lane(), slot) }
  (carrier.lane(), @slot_in_lane(carrier, slot))
}

fn Layout.get_in_chain(self, carrier: Cell, slot: Size) -> Kind? {
  (lane, position) = @locate_in_chain(carrier.lane(), slot)
  @traffic.get(lane, position)
}

fn Layout.locate_in_chain(self, first: LaneId, slot: Size) -> (LaneId, Slot) {
  position = @slots_per_belt - 1 - slot
  var id = first
  for _ in 0..position / @lane_limit { id = @behind_in_chain(id) }
  (id, position % @lane_limit)
}

inline fn Layout.behind_in_chain(self, id: LaneId) -> LaneId {
  @traffic.sole_feeder(id) else panic("a chain is as long as its carrier")
}

// Returns the lane by which items enter a sink, or a carrier that's at the back of its lane.
inline fn Layout.entrance(self, cell: Cell) -> LaneId {
  if cell.is_sink() { cell.lane() } else { @locate(cell, 0).0 }
}

inline fn Layout.cell(self, tile: Tile) -> edit Cell {
  edit cell = @grid.at(tile)
  if cell.is_empty() { panic("the tile is known to have a piece") }
  cell
}

// Returns a tile's sources and its targets, on the sides that an edit cares about. Finding them in
// two passes makes `lay` slower.
inline fn Layout.neighbors(
  self,
  tile: Tile,
  is_input: fn(Direction) -> Bool,
  is_output: fn(Direction) -> Bool,
) -> (Around, Around) {
  var sources = no_tiles, targets = no_tiles
  for side in Direction.all {
    sources[Int(side)] = if is_input(side) { @source_on(tile, side) } else { none }
    targets[Int(side)] = if is_output(side) { @target_on(tile, side) } else { none }
  }

  (sources, targets)
}

// Returns the neighbor on one side of a tile, if its piece would take items from the tile.
inline fn Layout.target_on(self, tile: Tile, side: Direction) -> Tile? {
  next = try tile.neighbor(side)
  target = @grid.at(next)
  if target.is_empty() or target.sends_to(side.opposite()) { none } else { next }
}

// Returns the neighbor on one side of a tile, if its piece points at the tile.
inline fn Layout.source_on(self, tile: Tile, side: Direction) -> Tile? {
  previous = try tile.neighbor(side)
  if @grid.at(previous).sends_to(side.opposite()) { previous } else { none }
}

// Returns false if the slot is taken.
pub inline fn Layout.put(edit self, carrier: Cell, slot: Size, kind: Kind) -> Bool {
  claim every other: Kind {
    @count_of(other) == (old self).count_of(other) + Int(result and other == kind)
  }

  (lane, position) = @locate(carrier, slot)
  @traffic.put(lane, position, kind)
}

pub inline fn Layout.pick(edit self, carrier: Cell, slot: Size) -> Kind? {
  claim every kind: Kind {
    @count_of(kind) == (old self).count_of(kind) - Int(result == kind)
  }

  (lane, position) = @locate(carrier, slot)
  @traffic.pick(lane, position)
}

pub fn Layout.take_deliveries(edit self) -> List<Delivery> {
  claim is_permutation(result, (old @traffic).deliveries())
  claim every kind: Kind {
    @count_of(kind) == (old self).count_of(kind) - count_delivered(result, kind)
  }

  @traffic.take_deliveries()
}

pub fn Layout.tick(edit self) {
  claim @traffic.tick_count() == (old @traffic).tick_count() + 1

  @traffic.cut_outdated(edit @shortcuts)
  @forecast.update(@traffic, edit @shortcuts)
  @traffic.tick(edit @shortcuts, @forecast.departures)
  if not @traffic.should_sort_sinks() { return }
  for id in @traffic.sort_sinks() {
    tile = @traffic.ends_of(id).back
    @cell(tile).set_lane(id)
  }
}

// The tile has to be empty.
pub fn Layout.lay(edit self, tile: Tile, piece: Piece) {
  var cell = Cell(piece)
  (sources, targets) = @neighbors(
    tile,
    is_input: side => not cell.sends_to(side),
    is_output: side => cell.sends_to(side),
  )
  each_tile(targets, next => @open_for_input(next))

  extended = if piece is :belt(_) { @extend_line(sources, tile) } else { none }
  cell.set_lane(extended else @add_lanes(tile, piece))
  cell.set_mark(@traffic.mark_of(cell.lane(), @slots_per_belt - 1))
  @grid.add(tile, cell)
  if extended is not none and targets == no_tiles { return }

  for side in Direction.all {
    if targets[Int(side)] is some(next) { @connect(cell, side, @cell(next)) }
    if extended is none and sources[Int(side)] is some(previous) {
      @connect(@cell(previous), side.opposite(), cell)
    }
  }

  @mend(tile)
  @mend_all(targets)
}

// Most belts continue a line. If this one does, and its lane has room, the lane grows onto the
// tile.
inline fn Layout.extend_line(edit self, sources: Around, tile: Tile) -> LaneId? {
  if sources.count(source => source is not none) != 1 { return none }
  behind = @cell(try (sources[0] else sources[1] else sources[2] else sources[3]))
  if not behind.is_belt() { return none }
  id = behind.lane()
  if @traffic.size(id) + @slots_per_belt > min(@traffic.capacity(id), @lane_limit) { return none }
  @traffic.extend_front(id, @slots_per_belt, tile)
  id
}

// Removes the piece on a tile, and returns the items that it carried, front first.
pub fn Layout.remove(edit self, tile: Tile) -> List<Kind> {
  claim if not @has_chains() and (old self).carrier_at(tile) is some(carrier) {
    (old self).has_lane_for(carrier) and result == items_in((old self).slots_on(carrier))
  }

  claim every kind: Kind {
    @count_of(kind) + result.count_of(kind) == (old self).count_of(kind)
  }

  cell = @cell(tile)
  (_, targets) = @neighbors(tile, is_input: _ => false, is_output: side => cell.sends_to(side))

  // Once the piece shares no lane, each of its targets is at the back of one.
  id = if cell.is_sink() or @has_chains() { cell.lane() } else { @cut_out(tile, cell) }
  each_tile(targets, next => @sync_turn(next))

  items = if cell.is_carrier() and @has_chains() { @remove_chain(id) } else { @traffic.remove(id) }
  @grid.remove(tile)
  @mend_all(targets)
  items
}

// Cuts on both sides of a carrier leave it with a lane of its own, which this returns.
inline fn Layout.cut_out(edit self, tile: Tile, carrier: Cell) -> LaneId {
  proved require not @has_chains()
  claim (old self).has_lane_for(carrier)
    and @traffic.contents(result) == (old self).slots_on(carrier)

  ahead = @slots_ahead(carrier)
  id = @cut_behind(tile, carrier)
  if ahead == 0 { id } else { @cut(id, ahead, next_in_lane(tile, carrier)).1 }
}

inline fn next_in_lane(tile: Tile, cell: Cell) -> Tile {
  tile.neighbor(cell.second_way()) else panic("a lane's carriers are on the grid")
}

// Gives a piece lanes of its own, and returns the one at its front.
fn Layout.add_lanes(edit self, tile: Tile, piece: Piece) -> LaneId {
  ends = Ends { front: tile, back: tile }
  if piece is :sink { return @traffic.add(0, ends) }
  first = @traffic.add(min(@slots_per_belt, @lane_limit), ends)
  if piece is not :belt(_) { @traffic.set_exits(first, Exits.unlinked(piece)) }

  var ahead = first
  for start in @lane_limit..@slots_per_belt by @lane_limit {
    id = @traffic.add(min(@slots_per_belt - start, @lane_limit), ends)
    @traffic.set_exits(id, Exits { first: inlet(ahead, :north), second: inlet(ahead, :north) })
    ahead = id
  }

  first
}

// Removes the lanes of a carrier that shares none, and returns their items.
fn Layout.remove_chain(edit self, first: LaneId) -> List<Kind> {
  claim every kind: Kind {
    @count_of(kind) + result.count_of(kind) == (old self).count_of(kind)
  }

  var items = List<Kind>(), id = first
  for _ in @lane_limit..@slots_per_belt by @lane_limit {
    invariant @traffic.is_sound()
    invariant every kind: Kind {
      @traffic.count_of(kind) + items.count_of(kind) == (old self).count_of(kind)
    }

    behind = @behind_in_chain(id)
    items.append(@traffic.remove(replace(edit id, behind)))
  }

  items.append(@traffic.remove(id))
  items
}

// Replaces the piece on a tile, and returns the items that have no slot left, front first.
pub fn Layout.replace(edit self, tile: Tile, piece: Piece) -> List<Kind> {
  claim if piece is not :sink and (old self).carrier_at(tile) is not none { result == [] }
  claim if piece is :sink and not @has_chains() and (old self).carrier_at(tile) is some(carrier) {
    (old self).has_lane_for(carrier) and result == items_in((old self).slots_on(carrier))
  }

  claim every kind: Kind {
    @count_of(kind) + result.count_of(kind) == (old self).count_of(kind)
  }

  if piece is not :sink and @cell(tile).is_carrier() {
    @replace_carrier(tile, piece)
    return []
  }

  // A sink has no slots, turn or ways out, so there's nothing to keep.
  items = @remove(tile)
  @lay(tile, piece)
  items
}

// The new carrier takes over the old one's slots, so only the links change.
fn Layout.replace_carrier(edit self, tile: Tile, piece: Piece) {
  (former, cell) = (@cell(tile), Cell(piece))
  (changed_sources, old_and_new_targets) = @neighbors(
    tile,
    is_input: side => former.sends_to(side) != cell.sends_to(side),
    is_output: side => former.sends_to(side) or cell.sends_to(side),
  )

  each_tile(old_and_new_targets, next => @open_for_input(next))
  if changed_sources != no_tiles { @open_for_input(tile) }
  @relink(tile, piece, old_and_new_targets, changed_sources)
  @mend(tile)
  @mend_all(old_and_new_targets)
}

// Gives a carrier another piece's ways and links. A lane has to end at each link that changes.
inline fn Layout.relink(
  edit self,
  tile: Tile,
  piece: Piece,
  old_and_new_targets: Around,
  changed_sources: Around,
) {
  claim @traffic.has_items_of(old @traffic)

  edit placed = @cell(tile)
  placed.become(piece)
  cell = placed
  @traffic.set_exits(cell.lane(), Exits.unlinked(piece))
  for side in Direction.all {
    if cell.sends_to(side) and old_and_new_targets[Int(side)] is some(next) {
      @connect(cell, side, @cell(next))
    }

    previous = changed_sources[Int(side)] else continue
    if cell.sends_to(side) {
      @traffic.close_inlet(@entrance(cell), side)
    } else {
      @connect(@cell(previous), side.opposite(), cell)
    }
  }
}

// Gets a piece ready for a change in what leads onto it.
fn Layout.open_for_input(edit self, tile: Tile) {
  _ = @cut_behind(tile, @carrier_at(tile) else return)
  @sync_turn(tile)
}

// A tile's turn has two copies, and only one of them is kept up to date:
// - While the tile is a merge, that's its lane's, since a tick reads no cells.
// - Otherwise it's its cell's. Its lane's would move with a lone input's items, which don't count,
//   and would be lost if the lane were joined to the one behind.
//
// This makes them agree. It's called before each change to a tile's inputs, so the turn is right
// whether or not the tile is then a merge. The tile has to be at the back of its lane.
inline fn Layout.sync_turn(edit self, tile: Tile) {
  claim @traffic.has_items_of(old @traffic)

  cell = @carrier_at(tile) else return
  id = @entrance(cell)
  if @traffic.feeder_count(id) >= 2 {
    @cell(tile).set_last_served(@traffic.last_served(id))
  } else {
    @traffic.set_last_served(id, cell.last_served())
  }
}

// Links the front of one piece's lane to the piece on one side of it.
fn Layout.connect(edit self, from: Cell, side: Direction, to: Cell) {
  spec before = (old @traffic).exits_of(from.lane())

  claim @traffic.has_items_of(old @traffic)

  // The lane now sends to that piece just the kinds whose way out is that side, and the rest as it
  // did.
  claim every kind: Kind {
    if from.is_carrier() and from.piece(before) is not :splitter(_) {
      @traffic.exits_of(from.lane()).for_kind(kind)
        == if from.piece(before).way_out(kind) == side {
          inlet((old self).entrance(to), side.opposite())
        } else {
          before.for_kind(kind)
        }
    }
  }

  // A splitter's way on that side now leads there. Its other way, mode and favor are as they were.
  claim if from.is_carrier() and from.piece(before) is :splitter(splitter) {
    spec linked = inlet((old self).entrance(to), side.opposite())
    @traffic.exits_of(from.lane()) == Exits {
      ..before,
      first: if splitter.first == side { linked } else { before.first },
      second: if splitter.second == side { linked } else { before.second },
    }
  }

  var exits = @traffic.exits(from.lane())
  exit = inlet(@entrance(to), side.opposite())
  if side == from.first_way() { exits.first = exit }
  if side == from.second_way() { exits.second = exit }
  @traffic.set_exits(from.lane(), exits)
}

// Makes a carrier the back of its lane, and returns that. Any belts behind it become another lane.
fn Layout.cut_behind(edit self, tile: Tile, carrier: Cell) -> LaneId {
  claim if not @has_chains() {
    (old self).has_lane_for(carrier)
      and @traffic.contents(result)
        == (old @traffic).slots(carrier.lane())[..(old self).first_slot(carrier) + @slots_per_belt]
  }

  if @has_chains() { return carrier.lane() }
  kept = @slots_ahead(carrier) + @slots_per_belt
  id = if @traffic.is_carousel(carrier.lane()) {
    @open_loop(carrier.lane())
  } else {
    carrier.lane()
  }

  if kept == @traffic.size(id) { id } else { @cut(id, kept, tile).0 }
}

// Cuts a lane after its first `size` slots, of which the last are on the tile `back`. It returns
// the part ahead and the part behind.
fn Layout.cut(edit self, id: LaneId, size: Size, back: Tile) -> (LaneId, LaneId) {
  claim @traffic.contents(result.0).size == size
  claim @traffic.contents(result.0) + @traffic.contents(result.1) == (old @traffic).contents(id)

  cell = @cell(back)
  side = Direction.all.first_where(
    side => not cell.sends_to(side) and @source_on(back, side) is not none
  ) else panic("there's a belt behind")

  (ahead, behind) = @traffic.split(id, size, side)
  @traffic.ends_of(ahead).back = back
  @traffic.ends_of(behind).front = back.neighbor(side) else panic("there's a belt behind")
  if ahead != id { @relabel(ahead, @traffic.ends_of(ahead), size) }
  if behind != id {
    @relabel(behind, @traffic.ends_of(behind), @traffic.size(behind))
  }

  (ahead, behind)
}

fn Layout.open_loop(edit self, carousel: LaneId) -> LaneId {
  claim @traffic.contents(result) == (old @traffic).slots(carousel)

  ends = @traffic.ends_of(carousel)
  id = @traffic.open_loop(carousel, @cell(ends.front).second_way().opposite())
  @relabel(id, ends, @traffic.size(id))
  id
}

fn Layout.mend_all(edit self, tiles: Around) { each_tile(tiles, tile => @mend(tile)) }

// Joins a tile's lane to the lanes at either end of it, where that's possible.
fn Layout.mend(edit self, tile: Tile) {
  var id = (@carrier_at(tile) else return).lane()
  if @traffic.sole_feeder(id) is some(behind) and @can_join(id, behind) { id = @join(id, behind) }
  ahead = lane_of(@traffic.exits(id).second)
  if not @traffic.is_sink(ahead) and @traffic.sole_feeder(ahead) == id and @can_join(ahead, id) {
    id = @join(ahead, id)
  }

  if @traffic.sole_feeder(id) == id and @cell(@traffic.ends_of(id).front).is_belt() {
    carousel = @traffic.close_loop(id)
    @relabel(carousel, @traffic.ends_of(carousel), @traffic.size(carousel))
  }
}

// The lane behind has to be the only one that leads onto the lane ahead.
inline fn Layout.can_join(self, ahead: LaneId, behind: LaneId) -> Bool {
  ahead != behind
    and @traffic.size(ahead) + @traffic.size(behind) <= @lane_limit
    and @cell(@traffic.ends_of(behind).front).is_belt()
}

fn Layout.join(edit self, ahead: LaneId, behind: LaneId) -> LaneId {
  (ahead_ends, behind_ends) = (@traffic.ends_of(ahead), @traffic.ends_of(behind))
  ahead_size = @traffic.size(ahead)
  id = @traffic.join(ahead, behind)
  if id != ahead { @relabel(id, ahead_ends, ahead_size) }
  if id != behind { @relabel(id, behind_ends, @traffic.size(id)) }
  id
}

// Tells a run of carriers which lane they're now in, and where. The run's back is `end` slots from
// the lane's front.
fn Layout.relabel(edit self, id: LaneId, run: Ends, end: Size) {
  var mark = Int(@traffic.mark_of(id, end - 1))
  slots_per_belt = @slots_per_belt
  @grid.edit_run(run.back, run.front, (edit cell) => {
    cell.set_lane(id)
    cell.set_mark(u16(mark))
    mark = (mark +% slots_per_belt) & (tracks.most_slots - 1)  // Marks wrap.
  })
}
