// A tick has two passes. The first decides which front items leave their lanes, and moves no bits.
// The second advances each lane once. So no item can move twice, and the order of the lanes doesn't
// matter.
//
// Whatever concerns only a lane itself is done for a whole page at once. What's left is done once
// for each item that changes lanes, with no branch that depends on the item.
part of traffic

pub fn Traffic.tick(edit self) {
  @ticks += 1

  // This puts the sinks' pages to sleep, so the next three steps only see lanes.
  var count = @deliver()
  count = admit_all(edit @pages, edit @awake, edit @followers, count)
  admit_followers(edit @pages, edit @awake, edit @followers, count)
  turn_full_loops(edit @pages, edit @awake, edit @followers)
  advance_all(edit @pages, edit @awake)
}

// Removes the first column from a set of them, and returns it.
inline fn take_column(edit left: u64) -> Column {
  proved require left != 0
  claim bit(old left, result) and left < old left
  claim every column in 0..columns {
    bit(left, column) == (bit(old left, column) and column != result)
  }

  column = left.trailing_zeros() % columns
  left &= left - 1
  column
}

inline fn lane_at(page: Size, column: Column) -> LaneId { u32(page * columns + column) }

// Lets an item into each lane that has room. It adds to the followers, which are the full lanes
// that have had room made in them, and returns their new number.
simd fn admit_all(
  edit pages: [Page],
  edit awake: [Bool],
  edit followers: [LaneId],
  first_count: Size,
) -> Size {
  require awake.size == pages.size

  var count = first_count
  for index in 1..pages.size {
    if not awake[index] { continue }
    var left = masks.bitmask_x64(k => gate.can_admit(pages[index].gates[k]))
    while left != 0 {
      column = take_column(edit left)
      admit(edit pages, edit awake, edit followers, edit count, index, column)
    }
  }

  count
}

// Each follower may make room in another, which is how a whole queue starts in the same tick.
simd fn admit_followers(
  edit pages: [Page],
  edit awake: [Bool],
  edit followers: [LaneId],
  first_count: Size,
) {
  require awake.size == pages.size

  var count = first_count, done = 0
  while done < count {
    id = followers[done]
    admit(edit pages, edit awake, edit followers, edit count, page_of(id), column_of(id))
    done += 1
  }
}

inline fn admit(
  edit pages: [Page],
  edit awake: [Bool],
  edit followers: [LaneId],
  edit count: Size,
  index: Size,
  column: Column,
) {
  kind = release(edit pages, edit awake, edit followers, edit count, index, column)
  pages[index].tracks.announce(column, kind)
}

// Tells the item whose turn it is at a lane to leave its own, and returns its kind.
inline fn release(
  edit pages: [Page],
  edit awake: [Bool],
  edit followers: [LaneId],
  edit count: Size,
  index: Size,
  column: Column,
) -> Kind {
  edit page = pages[index]
  admitted = gate.admitted(page.gates[column])
  page.gates[column] = admitted
  feeder = page.feeders[gate.served_index(admitted)][column]

  edit source = pages[page_of(feeder)]
  state = source.gates[column_of(feeder)]
  source.gates[column_of(feeder)] = gate.marked_leaving(state)
  awake[page_of(feeder)] = true
  followers[count] = feeder
  count += Int(gate.is_backed_up(state))
  source.front_kinds[column_of(feeder)]
}

// A full loop has no gap to start from, but each of its items can take the place of the next.
simd fn turn_full_loops(edit pages: [Page], edit awake: [Bool], edit followers: [LaneId]) {
  for index in 1..pages.size {
    if not awake[index] { continue }
    var left = masks.bitmask_x64(k => gate.starts_search(pages[index].gates[k]))
    while left != 0 {
      id = lane_at(index, take_column(edit left))
      if is_in_full_loop(edit pages, edit awake, id) {
        followers[0] = id
        admit_followers(edit pages, edit awake, edit followers, 1)
      }
    }
  }
}

// Follows the lanes whose turn it is back from a full lane, to see whether they lead round to it. A
// lane has the turn at one other lane at most, so a search that meets an earlier one can stop.
inline fn is_in_full_loop(edit pages: [Page], edit awake: [Bool], first: LaneId) -> Bool {
  var id = first
  loop {
    edit page = pages[page_of(id)]
    state = page.gates[column_of(id)]
    if not gate.is_stuck(state) { return false }
    page.gates[column_of(id)] = gate.marked_searched(state)
    awake[page_of(id)] = true
    id = page.feeders[gate.turn(state)][column_of(id)]
    if id == first { return true }
  }
}

simd fn advance_all(edit pages: [Page], edit awake: [Bool]) {
  require awake.size == pages.size

  for index in 1..pages.size {
    if not awake[index] { continue }
    if pages[index].role is not :lane {
      // A sink's page has to stay awake for the next deliveries.
      awake[index] = pages[index].role is :sink
      continue
    }

    pages[index].prefetch_for_offers()
    advanced = pages[index].advance()
    awake[index] = advanced.any_moved
    var left = advanced.arrived
    while left != 0 {
      column = take_column(edit left)
      offer_front(edit pages, edit awake, index, column)
    }
  }
}

// A page also counts as moving if an item is about to enter it.
inline fn Page.advance(edit self) -> rows.Advanced {
  var leaves: Numbers = [0; columns], enters: Numbers = [0; columns]
  for k in 0..columns {
    leaves[k] = u16(gate.is_left(@gates[k]))
    enters[k] = u16(gate.is_entered(@gates[k]))
  }

  advanced = @tracks.advance(leaves, enters)
  for k in 0..columns {
    @gates[k] = gate.settled(@gates[k], @tracks.is_full(k), enters[k] == 1)
  }

  busy = masks.bitmask_x64(k => ((leaves[k] | enters[k]) != 0) | gate.can_admit(@gates[k]))
  rows.Advanced { ..advanced, any_moved: advanced.any_moved | (busy != 0) }
}

// Asks for what the offers will read, so that it arrives while the bits advance.
inline fn Page.prefetch_for_offers(self) {
  for column in 0..columns by 16 {
    @exits[0].prefetch(column)
    @exits[1].prefetch(column)
  }

  for column in 0..columns by 32 {
    @front_kinds.prefetch(column)
    @sorted_kinds.prefetch(column)
  }

  @tracks.prefetch_kinds()
}
