// The links between lanes. Each is kept at both ends, as an exit of one lane and a feeder of the
// other.
part of traffic

// Where a lane sends its items. A belt's two exits are the same. Only a sorter uses `kind`, which
// it sends to the first, and only a splitter uses `mode`.
pub data Exits {
  choice: Choice = :by_kind,
  kind: Kind = 0,
  mode: SplitMode = :even,
  first: Inlet = closed,
  second: Inlet = closed,
}

// Returns the exits of a piece that has just been laid, and leads nowhere yet.
pub fn Exits.unlinked(piece: Piece) -> Exits {
  match piece {
    :sorter(sorter) => Exits { kind: sorter.kind }
    :splitter(splitter) => Exits { choice: choice.new_splitter, mode: splitter.mode }
    :belt(_) | :sink => Exits {}
  }
}

pub inline fn Traffic.exits(self, id: LaneId) -> Exits {
  claim id < lanes_in(@pages).size and result == @exits_of(id)

  page = @page(id)
  column = column_of(id)
  Exits {
    choice: page.choices[column],
    kind: page.sorted_kinds[column],
    mode: page.modes[column],
    first: page.exit(column, :first),
    second: page.exit(column, :second),
  }
}

pub inline fn Traffic.feeder(self, id: LaneId, side: Direction) -> edit LaneId {
  @page(id).feeders[Int(side)][column_of(id)]
}

inline fn Traffic.feeder_at(self, inlet: Inlet) -> edit LaneId {
  @page(lane_of(inlet)).feeders[side_of(inlet)][column_of(lane_of(inlet))]
}

inline fn Traffic.feeders_of(self, id: LaneId) -> [LaneId; 4] {
  [@feeder(id, :north), @feeder(id, :east), @feeder(id, :south), @feeder(id, :west)]
}

pub inline fn Traffic.feeder_count(self, id: LaneId) -> Size {
  @feeders_of(id).count(feeder => feeder != no_lane)
}

// Returns the lane that leads onto this one, if there's just one.
pub fn Traffic.sole_feeder(self, id: LaneId) -> LaneId? {
  if @feeder_count(id) != 1 { return none }
  @feeders_of(id).max()
}

// Points a lane's front at other lanes, and those lanes back at it.
internal fn Traffic.set_exits(edit self, id: LaneId, exits: Exits) {
  proved require @is_sound()
  claim @has_items_of(old self) and @exits_of(id) == exits

  former = @exits(id)
  if exits == former { return @offer(id) }
  @withdraw(id)
  if not (@can_link(id, exits.first) and @can_link(id, exits.second)) {
    panic("an inlet has one feeder, and a carousel has no links")
  }

  spec withdrawn = @network()
  @set_feeder(former.first, no_lane)
  @set_feeder(former.second, no_lane)
  @set_feeder(exits.first, id)
  @set_feeder(exits.second, id)

  @splitter_count += Int(exits.choice is not :by_kind) - Int(former.choice is not :by_kind)

  spec fed = @pages
  edit page = @page(id)
  column = column_of(id)
  page.choices[column] = exits.choice
  page.sorted_kinds[column] = exits.kind
  page.modes[column] = exits.mode
  page.exit(column, :first) = exits.first
  page.exit(column, :second) = exits.second
  proof lane_is_replaced(fed, @pages, id)
  prove lanes_in(@pages) == lanes_in(fed).with_item_at(id, Lane { ..lanes_in(fed)[id], exits })
  proof linking_is_sound(withdrawn, lanes_in(@pages), id, exits)
  @offer(id)
}

inline fn Traffic.can_link(self, id: LaneId, exit: Inlet) -> Bool {
  claim if result and id < lanes_in(@pages).size { can_link(lanes_in(@pages), id, exit) }

  feeder = @feeder_at(exit)
  page_of(lane_of(exit)) == 0
    or (@page(id).role is :lane
      and not @is_carousel(lane_of(exit))
      and (feeder == no_lane or feeder == id))
}

inline fn Traffic.set_feeder(edit self, inlet: Inlet, feeder: LaneId) {
  claim inlet / 4 < lanes_in(old @pages).size
  claim lanes_in(@pages) == with_feeder(lanes_in(old @pages), inlet, feeder)

  @feeder_at(inlet) = feeder
  proof lane_is_replaced(old @pages, @pages, inlet / 4)
}

// Closes a lane's exits, and returns them.
inline fn Traffic.detach(edit self, id: LaneId) -> Exits {
  proved require @is_sound()
  claim @has_items_of(old self)

  exits = @exits(id)
  @set_exits(id, Exits {})
  exits
}

// Points the lanes that lead onto one lane at another, which also takes over whose turn it is.
fn Traffic.move_feeders(edit self, from: LaneId, to: LaneId) {
  proved require @is_sound()
  claim @has_items_of(old self)

  @set_last_served(to, @last_served(from))
  for side in Direction.all {
    @redirect(
      @feeder(from, side),
      inlet(from, side),
      if to == no_lane { closed } else { inlet(to, side) },
    )
  }
}

// Unlinks the lane that leads onto one side of another.
internal fn Traffic.close_inlet(edit self, id: LaneId, side: Direction) {
  proved require @is_sound()
  claim @has_items_of(old self)

  @redirect(@feeder(id, side), inlet(id, side), closed)
}

// Changes those of a lane's exits that lead to one inlet. There needn't be a lane.
inline fn Traffic.redirect(edit self, id: LaneId, from: Inlet, to: Inlet) {
  proved require @is_sound()
  claim @has_items_of(old self)

  if id == no_lane { return }
  var exits = @exits(id)
  if exits.first == from { exits.first = to }
  if exits.second == from { exits.second = to }
  @set_exits(id, exits)
}
