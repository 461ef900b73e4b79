// Walks the pages that are awake, and picks lanes out of a page by testing all of its gates at
// once.
part of traffic

// A set of columns has a bit for each. Returns the lowest column in a set.
inline fn first_column(left: u64) -> Column {
  proved require left != 0
  claim bit(left, result) and every column in 0..result { not bit(left, column) }

  left.trailing_zeros() % columns
}

// Drops that column from the set. A loop should do its work on the column first, and call this
// last. One call that did both, at the top of the loop, made a tick a tenth slower.
inline fn without_first(left: u64) -> u64 {
  require left != 0
  claim result < left
  claim every column in 0..columns {
    bit(result, column) == (bit(left, column) and column != first_column(left))
  }

  left & (left - 1)
}

// A pass of a tick writes this loop out if its proof is about the columns that are `left`.
inline fn each_column(chosen: u64, visit: fn(Column)) {
  var left = chosen
  while left != 0 {
    visit(first_column(left))
    left = without_first(left)
  }
}

inline fn each_in_page(index: Size, chosen: u64, visit: fn(LaneId)) {
  each_column(chosen, column => visit(lane_at(index, column)))
}

// Returns the first page from `first` on that's awake, or else the number of pages.
inline fn next_awake(awake: [Bool], first: Size) -> Size {
  require first <= awake.size
  claim first <= result <= awake.size and (result == awake.size or awake[result])
  claim every index in first..result { not awake[index] }

  if first == awake.size or awake[first] { first } else { skip_sleepers(awake, first) }
}

// Pages are never given up, and most may be empty or stalled, so this passes them 64 at a time.
simd fn skip_sleepers(awake: [Bool], first: Size) -> Size {
  require first <= awake.size
  claim first <= result <= awake.size and (result == awake.size or awake[result])
  claim every index in first..result { not awake[index] }

  var index = first
  while index + 64 <= awake.size {
    run = awake[index..index + 64]
    found = masks.bitmask_x64(k => run[k])
    if found != 0 { return index + first_column(found) }
    index += 64
  }

  while index < awake.size and not awake[index] { index += 1 }
  index
}

// Visits each page that's awake, but for the first, which is never used.
//
// The passes of a tick don't call this, since they wake pages as they go, which a closure can't do
// while this reads `awake`. They all write out one other loop, which keeps the run of pages that
// was skipped, from `next` to `index`, for the proofs. That loop would make a forecast slower.
inline fn each_awake(awake: [Bool], visit: fn(Size)) {
  var index = next_awake(awake, 1)
  while index < awake.size {
    visit(index)
    index = next_awake(awake, index + 1)
  }
}

pub inline fn Traffic.each_awake_page(self, visit: fn(Size)) { each_awake(@awake, visit) }

pub fn Traffic.is_asleep(self) -> Bool { next_awake(@awake, 1) == @awake.size }

// Visits each sink, and each lane with a gap, that an item is waiting to enter.
pub inline fn Traffic.each_with_place(self, visit: fn(LaneId)) {
  @each_awake_page(index => each_in_page(index, @pages[index].with_place(), visit))
}

// This and `search_starts` are simd functions of their own, since the forecast that calls them
// isn't one.
simd fn Page.with_place(self) -> u64 {
  if @role is :sink { return masks.bitmask_x64(k => gate.is_waited_for(@gates[k])) }
  masks.bitmask_x64(k => gate.can_admit(@gates[k]))
}

// Visits each lane from which a tick would look for a full loop.
pub inline fn Traffic.each_search_start(self, visit: fn(LaneId)) {
  @each_awake_page(index => {
    if @pages[index].role is not :lane { return }
    each_in_page(index, @pages[index].search_starts(), visit)
  })
}

simd fn Page.search_starts(self) -> u64 { masks.bitmask_x64(k => gate.starts_search(@gates[k])) }

// Visits each lane that has an item in its front slot, but for the carousels.
pub inline fn Traffic.each_with_front_item(self, visit: fn(LaneId)) {
  for index, page in @pages {
    if page.role is not :lane { continue }
    each_in_page(index, page.tracks.fronts(), visit)
  }
}
