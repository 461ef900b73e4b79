// Once the splitters are steered, a tick has two passes. The first decides which front items leave
// their lanes, and moves no bits. The second advances each lane once. So no item can move twice,
// and the order of the lanes doesn't matter.
//
// Whatever concerns only a lane itself is done for a whole page at once. What's left is done once
// for each item that changes lanes, with no branch that depends on the item. Each pass has its own
// loop over the awake pages, and `each_awake` in scans.stet says why.
part of traffic

// For the proofs, it returns whether each lane's front item left it.
fn Traffic.move_items(
  edit self,
  edit shortcuts: Shortcuts,
  steered: [Departure],
) -> ProofOnly<List<Bool>> {
  spec before = lanes_in(old @pages)

  proved require @is_sound()
  claim @is_sound() and @ticks == old @ticks + 1
  claim is_one_tick(before, lanes_in(@pages), result)
  claim have_departed(before, lanes_in(@pages), result, steered)

  // Every slot of a carousel moves on by one.
  claim every id: LaneId {
    if (old self).role_of(id) == Role.carousel and (old self).slots(id).size > 0 {
      @slots(id) == slots.rotated((old self).slots(id), 1)
    }
  } by {
    carousel_turns(old self, self, id)
  }

  // Each item that's waiting at a sink is delivered there once, and nothing else is.
  claim every delivery: Delivery {
    @outbox.deliveries.count_of(delivery)
      == (old @outbox.deliveries).count_of(delivery) + bound_for(before, @ends, @ticks, delivery)
  }

  // No item is lost or duplicated.
  claim every kind: Kind { @count_of(kind) == (old self).count_of(kind) }

  @ticks += 1
  start: Start = proof_only(@network())

  // This puts the sinks' pages to sleep, so the next three steps only see lanes.
  var count = @deliver()
  spec delivered = lanes_in(@pages)
  proof unfold are_delivered(delivered, @ends, @ticks, old @outbox.deliveries, @outbox.deliveries)
  prove every delivery: Delivery {
    delivered_by(delivered, @ends, @ticks, delivery) == bound_for(before, @ends, @ticks, delivery)
  } by {
    sinks_get_their_own(start, delivered, @awake, @followers[..count], @ends, @ticks, delivery)
  }

  count = admit_all(edit @pages, edit @awake, edit @followers, count, start)
  admit_followers(edit @pages, edit @awake, edit @followers, count, start)
  turn_full_loops(edit @pages, edit @awake, edit @followers, edit shortcuts, start)
  @check_leaving(steered)

  spec decided = @network()
  spec plans = plans_for(before, decided.lanes)
  proof advancing_starts(start, decided.lanes, decided.awake)
  advance_all(edit @pages, edit @awake, proof_only(plans), proof_only(@width))
  proof passes_make_a_tick(start, decided.lanes, decided.awake, lanes_in(@pages))
  proof steered_items_leave(start, decided.lanes, decided.awake, lanes_in(@pages), steered)
  prove every kind: Kind {
    census(@loads(), kind) == census(loads_of(before), kind) - in_flight(delivered, kind)
  } by {
    tick_keeps_items(start, decided.lanes, decided.awake, lanes_in(@pages), kind)
  }

  proof_only(leavers_in(plans))
}

// These are the rules by which items move, once the splitters are steered. They're about every
// lane, whether its page is asleep or awake.
spec fn is_one_tick(before: [Lane], after: [Lane], leaves: [Bool]) -> Bool {
  opaque

  after.size == before.size and leaves.size == before.size and every id in 0..before.size {
    goes_where_it_wants(before, leaves, id) and moves_one_slot(before, after[id], leaves, id)
  }
}

// An item only leaves by the exit for its kind, or the one that it's steered to. A splitter's item
// that isn't steered stays, and neither of its exits would have taken it.
spec fn goes_where_it_wants(before: [Lane], leaves: [Bool], id: Int) -> Bool {
  require 0 <= id < before.size, leaves.size == before.size

  obeys_exit(before, leaves[id], id, before[id].wanted())
    and obeys_exit(before, leaves[id], id, before[id].fallback())
    and not (leaves[id] and before[id].waits_at_both())
}

// A sink always takes an item that's waiting, and a lane only in its turn.
spec fn obeys_exit(before: [Lane], leaves: Bool, id: Int, exit: Inlet) -> Bool {
  if not is_open(exit) { return not leaves }
  exit / 4 < before.size
    and if before[exit / 4].role is :sink {
      leaves
    } else {
      not leaves or before[exit / 4].is_served_by(id)
    }
}

spec fn Lane.is_served_by(self, feeder: Int) -> Bool {
  @role is :lane and @flags.is_waited_for() and @source() == feeder
}

// A lane advances by one slot, and gains the item whose turn it is exactly if that leaves its own
// lane, as it does whenever there's room. Only then does the turn move on.
spec fn moves_one_slot(before: [Lane], after: Lane, leaves: [Bool], id: Int) -> Bool {
  require 0 <= id < before.size, leaves.size == before.size

  was = before[id]
  if after.role != was.role or after.feeders != was.feeders { return false }
  if was.role is not :lane { return after.slots == was.slots }
  is_wanted = was.flags.is_waited_for()
  if is_wanted
      and not (was.source() < before.size
        and before[was.source()].waits_at(id * 4 + was.flags.turn())) {
    return false
  }

  has_room = was.slots.size > 0 and (not was.is_full() or leaves[id])
  enters = is_wanted and leaves[was.source()]
  entering = if enters { front_of(before[was.source()].slots) } else { none }
  after.slots == slots.advanced(was.slots, leaves[id], entering)
    and enters == (is_wanted and has_room)
    and after.flags.served == if enters { was.flags.turn() } else { was.flags.served }
}

// Counts the lanes whose front item wants a sink, and would be a given delivery there.
spec fn bound_for(lanes: [Lane], ends: [Ends], tick: Int, delivery: Delivery) -> Int {
  opaque

  lanes.count(lane => is_bound_for(lanes, lane, ends, tick, delivery))
}

spec fn is_bound_for(
  lanes: [Lane],
  lane: Lane,
  ends: [Ends],
  tick: Int,
  delivery: Delivery,
) -> Bool {
  sink = lane.wanted() / 4
  columns <= sink < min(lanes.size, ends.size)
    and lanes[sink].role is :sink
    and delivery.tick == tick
    and delivery.sink == ends[sink].back
    and front_of(lane.slots) == delivery.kind
}

// The lanes as they were when the tick began, which only the proofs read.
type Start = ProofOnly<Network>

// Lets an item into each lane that has room. It adds to the followers, which are the full lanes
// that have had room made in them, and returns their new number.
simd fn admit_all(
  edit pages: [Page],
  edit awake: [Bool],
  edit followers: [LaneId],
  first_count: Size,
  start: Start,
) -> Size {
  require awake.size == pages.size
  proved require first_count <= followers.size
    and is_deciding(start, lanes_in(pages), awake, followers[..first_count], no_id)
  proved require are_drained(lanes_in(pages), lanes_in(pages).size)
    and are_unserved(lanes_in(pages), 0)
  claim result <= followers.size
    and is_deciding(start, lanes_in(pages), awake, followers[..result], no_id)
  claim are_served(lanes_in(pages)) and has_same_flow(lanes_in(pages), lanes_in(old pages))

  var count = first_count, next: Size = 1
  while next < pages.size {
    spec lanes = lanes_in(pages)

    invariant count <= followers.size
      and is_deciding(start, lanes, awake, followers[..count], no_id)
    invariant are_drained(lanes, lanes.size) and has_same_flow(lanes, lanes_in(old pages))
    invariant 1 <= next <= pages.size and are_unserved(lanes, next * columns)
    invariant every id in columns..next * columns { not lanes[id].is_ready() }

    index = next_awake(awake, next)
    prove every id in next * columns..index * columns { not lanes_in(pages)[id].is_ready() } by {
      lane_is_decided(start, lanes_in(pages), awake, id)
    }

    if index == pages.size { break }
    next = index + 1
    var left = masks.bitmask_x64(k => gate.can_admit(pages[index].gates[k]))
    prove every k in 0..columns {
      bit(left, k) == lanes_in(pages)[index * columns + k].is_ready()
    } by {
      lane_is_decided(start, lanes_in(pages), awake, index * columns + k)
    }

    while left != 0 {
      spec now = lanes_in(pages)

      invariant every id in columns..index * columns + columns {
        now[id].is_ready() == (id >= index * columns and bit(left, id % columns))
      }

      decreases left

      column = first_column(left)
      proof other_is_next(lanes_in(pages), followers[..count], index * columns + column)
      admit(edit pages, edit awake, edit followers, edit count, index, column, start, proof_only(0))
      left = without_first(left)
    }
  }

  count
}

// Each follower may make room in another, which is how a whole queue starts in the same tick.
simd fn admit_followers(
  edit pages: [Page],
  edit awake: [Bool],
  edit followers: [LaneId],
  first_count: Size,
  start: Start,
) {
  require awake.size == pages.size
  proved require first_count <= followers.size and are_served(lanes_in(pages))
  proved require is_deciding(start, lanes_in(pages), awake, followers[..first_count], no_id)
    or is_next(start, lanes_in(pages), awake, followers[..first_count])
  claim is_deciding(start, lanes_in(pages), awake, [], no_id)
  claim are_served(lanes_in(pages)) and has_same_flow(lanes_in(pages), lanes_in(old pages))

  var count = first_count, done: Size = 0
  while done < count {
    // The followers that are left are all the full lanes that have room and have yet to use it.
    invariant done <= count <= followers.size
      and (is_deciding(start, lanes_in(pages), awake, followers[done..count], no_id)
        or is_next(start, lanes_in(pages), awake, followers[done..count]))

    spec pending = followers[done..count]
    proof if not is_next(start, lanes_in(pages), awake, pending) {
      follower_is_next(start, lanes_in(pages), awake, pending)
    }

    id = followers[done]
    done += 1
    admit(
      edit pages,
      edit awake,
      edit followers,
      edit count,
      page_of(id),
      column_of(id),
      start,
      proof_only(done),
    )
  }
}

// The followers before `done` have been served.
inline fn admit(
  edit pages: [Page],
  edit awake: [Bool],
  edit followers: [LaneId],
  edit count: Size,
  index: Size,
  column: Column,
  start: Start,
  done: ProofOnly<Size>,
) {
  spec id = index * columns + column
  spec before = lanes_in(old pages)

  proved require done <= count <= followers.size
    and is_deciding(start, before, awake, followers[done..count], id)
  proved require 1 <= index < awake.size and awake[index] and before[id].can_be_served()
  claim done <= count <= followers.size
    and is_deciding(start, lanes_in(pages), awake, followers[done..count], no_id)
  claim awake[index]
    and has_served(lanes_in(pages), before, id)
    and has_same_flow(lanes_in(pages), before)

  kind = release(edit pages, edit awake, edit followers, edit count, index, column)
  spec taken = pages
  prove taken[index].lane(column) == released(before, id)[id]
  pages[index].tracks.announce(column, kind)
  proof items_are_edited(taken, pages, id)
  spec lane = lanes_in(pages)[id]
  proof offer_is_taken(start, before, old awake, id, lane.slots, lane.announced)
  proof follower_is_listed(before, lanes_in(pages), (old followers)[done..old count], id, id)
  prove every other: Kind {
    in_flight(lanes_in(pages), other) == in_flight(before, other)
  } by {
    flow_changes(before, id, lane.slots, lane.announced, other)
  }
}

// Tells the item whose turn it is at a lane to leave its own, and returns its kind.
inline fn release(
  edit pages: [Page],
  edit awake: [Bool],
  edit followers: [LaneId],
  edit count: Size,
  index: Size,
  column: Column,
) -> Kind {
  spec id = index * columns + column
  spec before = lanes_in(old pages)

  proved require id < before.size and before[id].flags.is_waited_for()
  claim before[id].source() < before.size and lanes_in(pages) == released(before, id)
  claim result == before[before[id].source()].front_kind
    and not before[before[id].source()].waits_at_both()
  claim before[id].source() / columns < awake.size
    and awake == (old awake).with_item_at(before[id].source() / columns, true)
  claim old count <= count <= followers.size
    and followers[..count] == (old followers)[..old count] + follower_of(before, id)

  edit page = pages[index]
  admitted = gate.admitted(page.gates[column])
  page.gates[column] = admitted
  feeder = page.feeders[gate.served_index(admitted)][column]
  proof lane_is_replaced(old pages, pages, id)
  prove feeder == before[id].source()
    and lanes_in(pages) == with_flags(before, id, before[id].flags.admitted())

  spec served = pages
  edit source = pages[page_of(feeder)]
  if source.choices[column_of(feeder)].waits_at_both() {
    panic("an item is steered before it leaves")
  }

  state = source.gates[column_of(feeder)]
  source.gates[column_of(feeder)] = gate.marked_leaving(state)
  kind = source.front_kinds[column_of(feeder)]
  proof lane_is_replaced(served, pages, feeder)
  prove gate.flags_of(state) == lanes_in(served)[feeder].flags
    and lanes_in(pages) == released(before, id)

  awake[page_of(feeder)] = true
  followers[count] = feeder
  count += Int(gate.is_backed_up(state))
  kind
}

// A full loop has no gap to start from, but each of its items can take the place of the next.
simd fn turn_full_loops(
  edit pages: [Page],
  edit awake: [Bool],
  edit followers: [LaneId],
  edit shortcuts: Shortcuts,
  start: Start,
) {
  proved require is_deciding(start, lanes_in(pages), awake, [], no_id)
    and are_served(lanes_in(pages))
  claim is_deciding(start, lanes_in(pages), awake, [], no_id)
  claim are_served(lanes_in(pages)) and has_same_flow(lanes_in(pages), lanes_in(old pages))

  var next: Size = 1
  while next < pages.size {
    // Whatever turns, the first pass's rules still hold.
    invariant is_deciding(start, lanes_in(pages), awake, [], no_id)

    index = next_awake(awake, next)
    if index == pages.size { break }
    next = index + 1
    each_in_page(index, masks.bitmask_x64(k => gate.starts_search(pages[index].gates[k])), id => {
      if is_in_full_loop(edit pages, edit awake, edit shortcuts, id, start) {
        followers[0] = id
        proof other_is_next(lanes_in(pages), [], id)
        admit_followers(edit pages, edit awake, edit followers, 1, start)
      }
    })
  }
}

// Follows the lanes whose turn it is back from a full lane, to see whether they lead round to it. A
// lane has the turn at one other lane at most, so a search that meets an earlier one can stop.
inline fn is_in_full_loop(
  edit pages: [Page],
  edit awake: [Bool],
  edit shortcuts: Shortcuts,
  first: LaneId,
  start: Start,
) -> Bool {
  proved require is_deciding(start, lanes_in(pages), awake, [], no_id)
    and are_served(lanes_in(pages))
  proved require columns <= first < lanes_in(pages).size
  claim is_deciding(start, lanes_in(pages), awake, [], no_id)
  claim are_served(lanes_in(pages)) and has_same_flow(lanes_in(pages), lanes_in(old pages))
  claim if result {
    awake[first / columns] and lanes_in(pages)[first].can_start_loop()
  }

  var id = first, steps = 0
  loop {
    spec lanes = lanes_in(pages)

    invariant are_served(lanes) and has_same_flow(lanes, lanes_in(old pages))
    invariant id == first or (awake[first / columns] and lanes[first].can_start_loop())

    spec before = pages
    spec was_awake = awake
    edit page = pages[page_of(id)]
    state = page.gates[column_of(id)]
    if not gate.is_stuck(state) { return false }
    page.gates[column_of(id)] = gate.marked_searched(state)
    source = page.feeders[gate.turn(state)][column_of(id)]
    next = shortcuts.step_back(id, edit page.gates[column_of(id)], source, edit steps)
    awake[page_of(id)] = true
    proof lane_is_replaced(before, pages, id)
    prove lanes_in(pages)
      == with_flags(lanes_in(before), id, Flags { ..lanes_in(before)[id].flags, is_searched: true })
    proof lane_is_decided(start, lanes_in(before), was_awake, id)
    proof search_is_noted(start, lanes_in(before), was_awake, id)
    prove lanes_in(pages)[id].can_start_loop()
    id = next
    if id == first { return true }
  }
}

simd fn advance_all(
  edit pages: [Page],
  edit awake: [Bool],
  plans: ProofOnly<List<Plan>>,
  width: ProofOnly<Width>,
) {
  require awake.size == pages.size
  proved require pages.size >= 1 and is_advancing(plans, lanes_in(pages), awake, width, columns, 0)
  claim Network { lanes: lanes_in(pages), awake, width }.is_sound_but_for(no_id)
    and are_done(plans, lanes_in(pages))

  var next: Size = 1
  while next < pages.size {
    invariant 1 <= next <= pages.size
      and is_advancing(plans, lanes_in(pages), awake, width, next * columns, 0)

    index = next_awake(awake, next)
    proof sleepers_are_skipped(plans, lanes_in(pages), awake, width, next, index)
    if index == pages.size { break }
    next = index + 1

    spec before = pages
    spec was_awake = awake
    spec role = pages[index].role

    if pages[index].role is not :lane {
      proof page_is_skipped(plans, lanes_in(pages), awake, width, index, role, role is :sink)

      // A sink's page has to stay awake for the next deliveries.
      awake[index] = pages[index].role is :sink
      continue
    }

    pages[index].prefetch_for_offers()
    advanced = pages[index].advance()
    awake[index] = advanced.any_moved
    proof page_advances(
      plans,
      lanes_in(before),
      lanes_in(pages),
      was_awake,
      width,
      index,
      advanced.arrived,
      advanced.any_moved,
    )

    spec end = index * columns + columns
    var left = advanced.arrived
    while left != 0 {
      invariant every id in end - columns..end {
        not bit(left, id % columns) or plans[id].has_arrival()
      }

      decreases left

      spec unoffered = left
      spec lanes = lanes_in(pages)
      spec woken = awake
      column = first_column(left)
      proof arrival_is_at_front(plans, lanes, awake, end, index * columns + column)
      offer_front(edit pages, edit awake, index, column)
      left = without_first(left)
      proof arrival_is_offered(
        plans,
        lanes,
        woken,
        width,
        end,
        unoffered,
        index * columns + column,
        left,
      )
    }
  }

  proof advancing_ends(plans, lanes_in(pages), awake, width)
}

// A page also counts as moving if an item is about to enter it, or the next tick has a shortcut to
// cut there. A lane that an item has entered is moving already, so only the noted sides matter.
inline fn Page.advance(edit self) -> rows.Advanced {
  claim every k in 0..columns {
    @lane(k).is_advanced_from((old self).lane(k), bit(result.arrived, k), result.any_moved)
  }

  var leaves: Numbers = [0; columns], enters: Numbers = [0; columns]
  for k in 0..columns {
    invariant every j in 0..k {
      leaves[j] == Int(gate.flags_of(@gates[j]).leaves)
        and enters[j] == Int(gate.flags_of(@gates[j]).enters)
    }

    leaves[k] = u16(gate.is_left(@gates[k]))
    enters[k] = u16(gate.is_entered(@gates[k]))
  }

  advanced = @tracks.advance(leaves, enters)
  for k in 0..columns {
    @gates[k] = gate.settled(@gates[k], @tracks.is_full(k), enters[k] == 1)
  }

  busy = masks.bitmask_x64(k => {
    ((leaves[k] | enters[k]) != 0)
      | gate.can_admit(@gates[k])
      | gate.differs_from_noted_sides(@gates[k])
  })

  prove every k in 0..columns {
    busy != 0 or (leaves[k] == 0 and enters[k] == 0 and not gate.flags_of(@gates[k]).can_admit())
  }

  prove every k in 0..columns {
    advanced.any_moved or busy != 0 or slots.is_closed_up(@tracks.slots(k))
  }

  rows.Advanced { ..advanced, any_moved: advanced.any_moved | (busy != 0) }
}

// Asks for what the offers will read, so that it arrives while the bits advance.
inline fn Page.prefetch_for_offers(self) {
  for column in 0..columns by 16 {
    for way in Way.all { @exits[Int(way)].prefetch(column) }
  }

  for column in 0..columns by 32 {
    @front_kinds.prefetch(column)
    @sorted_kinds.prefetch(column)
  }

  @tracks.prefetch_kinds()
}
