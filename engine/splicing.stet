// Adds, removes, cuts and joins lanes. A lane's id says where it's kept, so these may change it.
// They move the smaller part where they can, and the slots of a part that keeps its id keep their
// marks.
part of traffic

// A lane moves to a smaller page once its own has over this many times the room that it needs.
const most_spare_room = 4

inline fn class_for(size: Size) -> Int {
  capacities.find_where(capacity => capacity >= size) else panic("the layout limits a lane's size")
}

// Adds an empty lane with no links, or a sink if the size is 0.
internal fn Traffic.add(edit self, size: Size, ends: Ends) -> LaneId {
  proved require @is_sound()
  claim @keeps_items_of(old self) and @contents(result) == slots.empty(size)
  claim (old self).contents(result) == [] and @keeps_all_but(old self, [result])

  id = @add_holding(if size == 0 { :sink } else { :lane }, Stretch.empty(size, @width), size)
  proof slots.empty_has_none(size)
  @ends[id] = ends
  if size == 0 { @outbox.note_new_sink(id) }
  id
}

inline fn Traffic.vacancies(self, role: Role, room: Size) -> edit List<LaneId> {
  @vacant[Int(role) * capacities.size + class_for(room)]
}

fn Traffic.add_holding(edit self, role: Role, stretch: Stretch, room: Size) -> LaneId {
  proved require @is_sound()
  claim @follows(old self) and @role_of(result) == role and @contents(result) == stretch.slots()
  claim (old self).contents(result) == [] and @keeps_all_but(old self, [result])
  claim every kind: Kind {
    @count_of(kind) == (old self).count_of(kind) + count_in(stretch.slots(), kind)
  }

  id = @vacancies(role, room).pop() else @add_page(role, room)
  if @size(id) != 0 or @page(id).role != role {
    panic("a vacant lane is empty, and is listed by its role")
  }

  @set_last_served(id, merge.served_at_first)
  @add_back(id, stretch)
  id
}

// Returns the page's first id, and makes the rest vacant.
fn Traffic.add_page(edit self, role: Role, room: Size) -> LaneId {
  proved require @is_sound()
  claim @keeps_items_of(old self) and @keeps_all_but(old self, [])

  index = @pages.size
  for column in reverse 1..@lanes_per_page { @vacancies(role, room).push(lane_at(index, column)) }
  @pages.push(Page(role, capacities[class_for(room)], @width))
  @awake.push(false)
  @ends.grow_by(columns, nowhere)
  @followers.grow_by(columns, no_lane)
  proof page_is_added(old self, self)
  lane_at(index, 0)
}

// Removes a lane or a sink, with its links, and returns the items that were on it.
internal fn Traffic.remove(edit self, id: LaneId) -> List<Kind> {
  proved require @is_sound()
  claim @follows(old self) and result == items_in((old self).contents(id))
  claim @contents(id) == [] and @keeps_all_but(old self, [id])
  claim every kind: Kind {
    @count_of(kind) == (old self).count_of(kind) - result.count_of(kind)
  }

  @move_feeders(id, no_lane)
  var items = List<Kind>()
  if @is_sink(id) {
    @outbox.note_removed_sink(id)
  } else {
    @set_exits(id, Exits {})
    items = @take_all(id).items()
  }

  @vacate(id)
  proof slots.items_are_counted((old self).contents(id))
  items
}

// The lane has to have no links left.
fn Traffic.vacate(edit self, id: LaneId) {
  claim @contents(id) == []

  if @size(id) != 0 { panic("a lane is emptied before it's given up") }
  (role, capacity) = (@page(id).role, @capacity(id))
  @vacancies(role, capacity).push(id)
}

// A lane's front can only change while no other lane is expecting its front item.
inline fn Traffic.check_detached(self, id: LaneId) {
  claim id < lanes_in(@pages).size and lanes_in(@pages)[id].is_detached()

  exits = @exits(id)
  if exits.first != closed or exits.second != closed { panic("the lane is known to lead nowhere") }
}

inline fn Traffic.take_front(edit self, id: LaneId, size: Size) -> Stretch {
  proved require @is_sound()
  claim result.size == size and result.slots() + @contents(id) == (old self).contents(id)
  claim @has_lost(old self, id, result.slots())

  @check_detached(id)
  stretch = @page(id).tracks.take_front(column_of(id), size)
  proof items_are_edited(old @pages, @pages, id)
  spec lane = lanes_in(@pages)[id]
  @stir(id)
  proof lane_is_spliced(old self, self, id, lane.slots, lane.announced)
  proof slots.counts_join(stretch.slots(), @contents(id))
  stretch
}

inline fn Traffic.take_back(edit self, id: LaneId, size: Size) -> Stretch {
  proved require @is_sound()
  claim result.size == size and @contents(id) + result.slots() == (old self).contents(id)
  claim @has_lost(old self, id, result.slots())

  @check_detached(id)
  stretch = @page(id).tracks.take_back(column_of(id), size)
  proof items_are_edited(old @pages, @pages, id)
  spec lane = lanes_in(@pages)[id]
  @stir(id)
  proof lane_is_spliced(old self, self, id, lane.slots, lane.announced)
  proof slots.counts_join(@contents(id), stretch.slots())
  stretch
}

inline fn Traffic.take_all(edit self, id: LaneId) -> Stretch {
  proved require @is_sound()
  claim result.slots() == (old self).contents(id) and @contents(id) == []
  claim @has_lost(old self, id, result.slots())

  @take_back(id, @size(id))
}

inline fn Traffic.add_front(edit self, id: LaneId, stretch: Stretch) {
  proved require @is_sound()
  claim @contents(id) == stretch.slots() + (old self).contents(id)
  claim @has_gained(old self, id, stretch.slots())

  @check_detached(id)
  @page(id).tracks.add_front(column_of(id), stretch)
  proof items_are_edited(old @pages, @pages, id)
  spec lane = lanes_in(@pages)[id]
  @stir(id)
  @set_front_mark(id, @mark_of(id, tracks.most_slots - stretch.size))
  proof lane_is_spliced(old self, self, id, lane.slots, lane.announced)
  proof slots.counts_join(stretch.slots(), (old self).contents(id))
}

inline fn Traffic.add_back(edit self, id: LaneId, stretch: Stretch) {
  proved require @is_sound()
  claim @contents(id) == (old self).contents(id) + stretch.slots()
  claim @has_gained(old self, id, stretch.slots())

  if @size(id) == 0 { @check_detached(id) }
  @page(id).tracks.add_back(column_of(id), stretch)
  proof items_are_edited(old @pages, @pages, id)
  spec lane = lanes_in(@pages)[id]
  @stir(id)
  proof lane_is_spliced(old self, self, id, lane.slots, lane.announced)
}

// Adds empty slots at the front of a lane that leads nowhere, and has the capacity for them.
internal fn Traffic.extend_front(edit self, id: LaneId, size: Size, front: Tile) {
  proved require @is_sound()
  claim @keeps_items_of(old self) and @keeps_all_but(old self, [id])
  claim @contents(id) == slots.empty(size) + (old self).contents(id)

  @add_front(id, Stretch.empty(size, @width))
  @ends[id].front = front
}

// Cuts a lane after its first `size` slots, and returns the part ahead and the part behind. Items
// pass from one to the other by the given side. The caller has to set the two new ends.
internal fn Traffic.split(edit self, id: LaneId, size: Size, side: Direction) -> (LaneId, LaneId) {
  require 0 < size < @size(id)
  proved require @is_sound()
  claim @keeps_items_of(old self) and @contents(result.0).size == size
  claim @contents(result.0) + @contents(result.1) == (old self).contents(id)
  claim @has_moved(old self, [id], [result.0, result.1])

  exits = @detach(id)
  ends = @ends[id]
  rest = @size(id) - size
  var ahead = id, behind = id
  if size <= rest {
    ahead = @add_holding(:lane, @take_front(id, size), size)
    @set_front_mark(id, @mark_of(id, size))
    @set_exits(ahead, exits)
    spec cut = self
    prove ahead != id and @keeps_all_but(old self, [id, ahead]) and (old self).contents(ahead) == []
    prove @contents(ahead).size == size
      and @contents(ahead) + @contents(id) == (old self).contents(id)
    behind = @fitted(id, rest)
    proof part_is_moved(old self, cut, self, id, ahead, behind)
  } else {
    behind = @add_holding(:lane, @take_back(id, rest), rest)
    @set_exits(id, exits)
    @move_feeders(id, behind)
    spec cut = self
    prove behind != id
      and @keeps_all_but(old self, [id, behind])
      and (old self).contents(behind) == []
    prove @contents(id).size == size
      and @contents(id) + @contents(behind) == (old self).contents(id)
    ahead = @fitted(id, size)
    proof part_is_moved(old self, cut, self, id, behind, ahead)
  }

  prove @has_moved(old self, [id], [ahead, behind])
  prove @contents(ahead).size == size
    and @contents(ahead) + @contents(behind) == (old self).contents(id)
  prove @keeps_items_of(old self)
  @set_exits(behind, Exits { first: inlet(ahead, side), second: inlet(ahead, side) })
  @ends[ahead].front = ends.front
  @ends[behind].back = ends.back
  (ahead, behind)
}

// Joins a lane to the only one that leads onto it, and returns the id of the whole.
internal fn Traffic.join(edit self, ahead: LaneId, behind: LaneId) -> LaneId {
  require ahead != behind, @size(ahead) > 0, @size(behind) > 0
  proved require @is_sound()
  claim @keeps_items_of(old self)
  claim @contents(result) == (old self).contents(ahead) + (old self).contents(behind)
  claim @has_moved(old self, [ahead, behind], [result])

  ends = Ends { front: @ends[ahead].front, back: @ends[behind].back }
  size = @size(ahead) + @size(behind)
  _ = @detach(behind)
  var id = no_lane
  if @size(ahead) >= @size(behind) {
    id = @fitted(ahead, size)
    spec fitted = self
    prove id != behind and @has_moved(old self, [ahead], [id])
    prove @contents(id) == (old self).contents(ahead)
      and @contents(behind) == (old self).contents(behind)
    @add_back(id, @take_all(behind))
    prove @contents(id) == fitted.contents(id) + fitted.contents(behind)
    proof part_is_absorbed(old self, fitted, self, ahead, behind, id)
    @move_feeders(behind, id)
    @vacate(behind)
  } else {
    id = @fitted(behind, size)
    exits = @detach(ahead)
    spec fitted = self
    prove id != ahead and @has_moved(old self, [behind], [id])
    prove @contents(id) == (old self).contents(behind)
      and @contents(ahead) == (old self).contents(ahead)
    @add_front(id, @take_all(ahead))
    prove @contents(id) == fitted.contents(ahead) + fitted.contents(id)
    proof part_is_absorbed(old self, fitted, self, behind, ahead, id)
    @set_exits(id, exits)
    @vacate(ahead)
  }

  @ends[id] = ends
  id
}

// Makes a carousel of a lane that only leads onto itself, with nothing else leading onto it.
internal fn Traffic.close_loop(edit self, id: LaneId) -> LaneId {
  proved require @is_sound()
  claim @keeps_items_of(old self) and @has_moved(old self, [id], [result])
  claim @slots(result) == (old self).contents(id)

  _ = @detach(id)
  @rotate(id, @size(id) - @ticks % @size(id))
  @recast(id, :carousel)
}

// Does the opposite. The loop's back is fed from the given side.
internal fn Traffic.open_loop(edit self, carousel: LaneId, side: Direction) -> LaneId {
  require @is_carousel(carousel)
  proved require @is_sound()
  claim @keeps_items_of(old self) and @has_moved(old self, [carousel], [result])
  claim @role_of(result) == Role.lane and @slots(result) == (old self).slots(carousel)

  @rotate(carousel, @ticks % @size(carousel))
  id = @recast(carousel, :lane)
  @set_exits(id, Exits { first: inlet(id, side), second: inlet(id, side) })
  id
}

// Moves some slots from the front of a lane to its back.
fn Traffic.rotate(edit self, id: LaneId, count: Size) {
  proved require @is_sound()
  claim @keeps_items_of(old self) and @keeps_all_but(old self, [id])
  claim count <= @contents(id).size == (old self).contents(id).size
  claim @contents(id) == slots.rotated((old self).contents(id), count)

  if count > 0 { @add_back(id, @take_front(id, count)) }
}

// Moves a lane that has no links to a page for another role.
fn Traffic.recast(edit self, id: LaneId, role: Role) -> LaneId {
  proved require @is_sound()
  claim @keeps_items_of(old self) and @has_moved(old self, [id], [result])
  claim @role_of(result) == role and @contents(result) == (old self).contents(id)

  stretch = @take_all(id)
  moved = @add_holding(role, stretch, stretch.size)
  @ends[moved] = @ends[id]
  @vacate(id)
  moved
}

// Moves a lane to another page if its own doesn't suit a size, and returns its id.
fn Traffic.fitted(edit self, id: LaneId, size: Size) -> LaneId {
  proved require @is_sound()
  claim @keeps_items_of(old self) and @has_moved(old self, [id], [result])
  claim @contents(result) == (old self).contents(id)

  capacity = @capacity(id)
  if size <= capacity and capacity <= most_spare_room * capacities[class_for(size)] { return id }
  exits = @detach(id)
  moved = @add_holding(:lane, @take_all(id), size)
  @set_exits(moved, exits)
  @move_feeders(id, moved)
  @vacate(id)
  moved
}

inline fn Traffic.set_front_mark(edit self, id: LaneId, mark: Mark) {
  claim lanes_in(@pages) == lanes_in(old @pages)

  @page(id).front_marks[column_of(id)] = mark
}
