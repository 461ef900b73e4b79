// Adds, removes, cuts and joins lanes. A lane's id says where it's kept, so these may change it.
// They move the smaller part where they can, and the slots of a part that keeps its id keep their
// marks.
part of traffic

// A lane moves to a smaller page once its own has over this many times the room that it needs.
const most_spare_room = 4

inline fn class_for(size: Size) -> Int {
  capacities.find_where(capacity => capacity >= size) else panic("the layout limits a lane's size")
}

// Adds an empty lane with no links, or a sink if the size is 0.
pub fn Traffic.add(edit self, size: Size, ends: Ends) -> LaneId {
  id = @add_holding(if size == 0 { :sink } else { :lane }, Stretch.empty(size, @width), size)
  @ends[id] = ends
  if size == 0 { @outbox.note_new_sink() }
  id
}

inline fn Traffic.vacancies(self, role: Role, room: Size) -> edit List<LaneId> {
  @vacant[Int(role) * capacities.size + class_for(room)]
}

fn Traffic.add_holding(edit self, role: Role, stretch: Stretch, room: Size) -> LaneId {
  id = @vacancies(role, room).pop() else @add_page(role, room)
  @restart_turns(id)
  @page(id).tracks.add_back(column_of(id), stretch)
  @stir(id)
  id
}

// Returns the page's first id, and makes the rest vacant.
fn Traffic.add_page(edit self, role: Role, room: Size) -> LaneId {
  index = @pages.size
  for column in reverse 1..@lanes_per_page { @vacancies(role, room).push(lane_at(index, column)) }
  @pages.push(Page(role, capacities[class_for(room)], @width))
  @awake.push(false)
  @ends.grow_by(columns, nowhere)
  @followers.grow_by(columns, no_lane)
  lane_at(index, 0)
}

// Removes a lane or a sink, with its links, and returns the items that were on it.
pub fn Traffic.remove(edit self, id: LaneId) -> List<Kind> {
  @move_feeders(id, no_lane)
  var items = List<Kind>()
  if @is_sink(id) {
    @outbox.sink_count -= 1
  } else {
    @set_exits(id, Exits {})
    items = @take_all(id).items()
  }

  @vacate(id)
  items
}

// The lane has to have no slots and no links left.
fn Traffic.vacate(edit self, id: LaneId) {
  (role, capacity) = (@page(id).role, @capacity(id))
  @vacancies(role, capacity).push(id)
}

inline fn Traffic.take_all(edit self, id: LaneId) -> Stretch {
  @page(id).tracks.take_back(column_of(id), @size(id))
}

// Adds empty slots at the front of a lane that leads nowhere, and has the capacity for them.
pub fn Traffic.extend_front(edit self, id: LaneId, size: Size, front: Tile) {
  @add_front(id, Stretch.empty(size, @width))
  @ends[id].front = front
  @stir(id)
}

inline fn Traffic.add_front(edit self, id: LaneId, stretch: Stretch) {
  @page(id).tracks.add_front(column_of(id), stretch)
  @set_front_mark(id, @mark_of(id, tracks.most_slots - stretch.size))
}

// Cuts a lane after its first `size` slots, and returns the part ahead and the part behind. Items
// pass from one to the other by the given side. The caller has to set the two new ends.
pub fn Traffic.split(edit self, id: LaneId, size: Size, side: Direction) -> (LaneId, LaneId) {
  exits = @detach(id)
  ends = @ends[id]
  rest = @size(id) - size
  var ahead = id, behind = id
  if size <= rest {
    ahead = @add_holding(:lane, @page(id).tracks.take_front(column_of(id), size), size)
    @set_front_mark(id, @mark_of(id, size))
    @set_exits(ahead, exits)
    behind = @fitted(id, rest)
  } else {
    behind = @add_holding(:lane, @page(id).tracks.take_back(column_of(id), rest), rest)
    @set_exits(id, exits)
    @move_feeders(id, behind)
    ahead = @fitted(id, size)
  }

  @set_exits(behind, Exits { matching: inlet(ahead, side), others: inlet(ahead, side) })
  @ends[ahead].front = ends.front
  @ends[behind].back = ends.back
  (ahead, behind)
}

// Joins a lane to the only one that leads onto it, and returns the id of the whole.
pub fn Traffic.join(edit self, ahead: LaneId, behind: LaneId) -> LaneId {
  ends = Ends { front: @ends[ahead].front, back: @ends[behind].back }
  size = @size(ahead) + @size(behind)
  _ = @detach(behind)
  var id = no_lane
  if @size(ahead) >= @size(behind) {
    id = @fitted(ahead, size)
    stretch = @take_all(behind)
    @page(id).tracks.add_back(column_of(id), stretch)
    @move_feeders(behind, id)
    @stir(id)
    @vacate(behind)
  } else {
    id = @fitted(behind, size)
    exits = @detach(ahead)
    stretch = @take_all(ahead)
    @add_front(id, stretch)
    @set_exits(id, exits)
    @vacate(ahead)
  }

  @ends[id] = ends
  id
}

// Makes a carousel of a lane that only leads onto itself, with nothing else leading onto it.
pub fn Traffic.close_loop(edit self, id: LaneId) -> LaneId {
  _ = @detach(id)
  @rotate(id, @size(id) - @ticks % @size(id))
  @recast(id, :carousel)
}

// Does the opposite. The loop's back is fed from the given side.
pub fn Traffic.open_loop(edit self, carousel: LaneId, side: Direction) -> LaneId {
  @rotate(carousel, @ticks % @size(carousel))
  id = @recast(carousel, :lane)
  @set_exits(id, Exits { matching: inlet(id, side), others: inlet(id, side) })
  id
}

// Moves some slots from the front of a lane to its back.
fn Traffic.rotate(edit self, id: LaneId, slots: Size) {
  if slots == 0 { return }
  edit lanes = @page(id).tracks
  stretch = lanes.take_front(column_of(id), slots)
  lanes.add_back(column_of(id), stretch)
}

// Moves a lane that has no links to a page for another role.
fn Traffic.recast(edit self, id: LaneId, role: Role) -> LaneId {
  stretch = @take_all(id)
  moved = @add_holding(role, stretch, stretch.size)
  @ends[moved] = @ends[id]
  @vacate(id)
  moved
}

// Moves a lane to another page if its own doesn't suit a size, and returns its id.
fn Traffic.fitted(edit self, id: LaneId, size: Size) -> LaneId {
  capacity = @capacity(id)
  if size <= capacity and capacity <= most_spare_room * capacities[class_for(size)] { return id }
  exits = @detach(id)
  moved = @add_holding(:lane, @take_all(id), size)
  @set_exits(moved, exits)
  @move_feeders(id, moved)
  @vacate(id)
  moved
}

inline fn Traffic.set_front_mark(edit self, id: LaneId, mark: Mark) {
  @page(id).front_marks[column_of(id)] = mark
}

// Closes a lane's exits, and returns them.
inline fn Traffic.detach(edit self, id: LaneId) -> Exits {
  exits = @exits(id)
  @set_exits(id, Exits {})
  exits
}

// Points the lanes that lead onto one lane at another, which also takes over whose turn it is.
fn Traffic.move_feeders(edit self, from: LaneId, to: LaneId) {
  @gate(to) = gate.with_last_served(@gate(to), gate.last_served(@gate(from)))
  for side in Direction.all {
    feeder = @feeder(from, side)
    if feeder == no_lane { continue }
    var exits = @exits(feeder)
    moved = if to == no_lane { closed } else { inlet(to, side) }
    if exits.matching == inlet(from, side) { exits.matching = moved }
    if exits.others == inlet(from, side) { exits.others = moved }
    @set_exits(feeder, exits)
  }
}
