// A step's number picks a slot. Filling a run of slots makes jams that are longer than a word.
// Turning moves that many slots from the front to the back, or from the back to the front.
type Step = put(u8, Kind) | pick(u8) | fill(u8) | advance(Bool, Kind?) | turn(u8, Bool)

// Most of these tests use one lane, which is between two others.
const lane: Column = 5

fn Tracks.contents(self, column: Column) -> List<Kind?> {
  List.filled_by(@sizes[column], slot => @get(column, slot))
}

fn Tracks.add(edit self, column: Column, slots: [Kind?]) {
  @add_back(column, Stretch.empty(slots.size, @queues.width()))
  for slot, item in slots {
    if item is some(kind) { @put(column, slot, kind) }
  }
}

// Returns whether any item moved, other than by leaving or entering.
fn Tracks.advance_one(edit self, front_leaves: Bool, entering: Kind?) -> Bool {
  var leaves: Numbers = [0; columns], enters: Numbers = [0; columns]
  leaves[lane] = u16(front_leaves)
  enters[lane] = u16(entering is not none)
  if entering is some(kind) { @announce(lane, kind) }
  @advance(leaves, enters).any_moved
}

test "kinds stay with their items as the items close up" {
  var tracks = Tracks(5, 4)
  tracks.add(lane, [7, none, 8, none, 9])
  expect tracks.advance_one(false, none)
  expect tracks.contents(lane) == [7, 8, none, 9, none]
  expect tracks.advance_one(true, 6)
  expect tracks.contents(lane) == [8, none, 9, none, 6]
}

test "a track whose items are all jammed reports no change" {
  var tracks = Tracks(3, 4)
  expect not tracks.advance_one(false, none)
  tracks.add(lane, [7, 8, none])
  expect not tracks.advance_one(false, none)
}

test "a steady flow keeps its order, and needs no more memory" {
  length = each(1, 10, 40)
  var tracks = Tracks(40, 8)
  tracks.add(lane, List.filled_by(length, kind => some(u16(kind))))
  for kind in 0..200 {
    expect tracks.first_kind(lane) == u16(kind)
    _ = tracks.advance_one(true, u16(kind + length))
    expect tracks.queues.size() == columns * 64
  }
}

test "a track behaves like a list of slots" (steps: List<Step>, spare: Bool, widest: Kind) {
  set_time_limit(120s)
  size = each(1, 5, 63, 64, 65, 128, 150)
  width = packed.width_for(widest)
  mask = u16((1 << Int(width)) - 1)
  var tracks = Tracks(size + Int(spare) * 70, width), slots: List<Kind?> = List.filled(size, none)
  beside: List<Kind?> = List.filled(size, mask)
  for column in [lane - 1, lane + 1] { tracks.add(column, beside) }
  tracks.add(lane, slots)

  for step in steps {
    match step {
      :put(at, kind) => if slots[Int(at) % size] is none {
        tracks.put(lane, Int(at) % size, kind & mask)
        slots[Int(at) % size] = kind & mask
      }
      :pick(at) => if slots[Int(at) % size].take() is some(kind) {
        expect tracks.pick(lane, Int(at) % size) == kind
      }
      :fill(end) => for slot in 0..min(Int(end), size) {
        if slots[slot] is not none { continue }
        tracks.put(lane, slot, u16(slot * 7 / 3) & mask)
        slots[slot] = u16(slot * 7 / 3) & mask
      }
      :advance(is_open, offered) => {
        front_leaves = is_open and slots[0] is not none
        if front_leaves { slots[0] = none }
        for slot in 1..size {
          if slots[slot - 1] is none { slots.swap(slot - 1, slot) }
        }

        entering = if slots[size - 1] is none { offered.map(kind => kind & mask) } else { none }
        if entering is not none { slots[size - 1] = entering }
        _ = tracks.advance_one(front_leaves, entering)
      }
      :turn(by, true) => {
        tracks.add_back(lane, tracks.take_front(lane, Int(by) % size + 1))
        slots.rotate_left(Int(by) % size + 1)
      }
      :turn(by, false) => {
        tracks.add_front(lane, tracks.take_back(lane, Int(by) % size + 1))
        slots.rotate_right(Int(by) % size + 1)
      }
    }

    expect tracks.contents(lane) == slots
    expect Int(tracks.queues.counts[lane]) == slots.count(slot => slot is not none)
    expect tracks.is_full(lane) == not slots.has(none)
    expect tracks.jam_size(lane) == (slots.find(none) else size)
    if slots[0] is some(kind) { expect tracks.first_kind(lane) == kind }
  }

  tracks.widen(16)
  expect tracks.contents(lane) == slots
  expect tracks.contents(lane - 1) == beside and tracks.contents(lane + 1) == beside
}

test "a track can be split anywhere, and joined again" (gaps: List<u8>) {
  set_time_limit(120s)
  size = each(2, 64, 65, 128, 150)
  slots = List.filled_by(size, slot => if gaps.has(u8(slot)) { none } else { some(u16(slot)) })
  var tracks = Tracks(150, 8), other = Tracks(192, 8)
  tracks.add(lane, slots)
  for at in [1, 37, 63, 64, 65, 127, 128, 149].filter(at => at < size) {
    behind = tracks.take_back(lane, size - at)
    expect behind.items() == slots[at..].filter_map(slot => slot)
    other.add_front(0, behind)
    expect tracks.contents(lane) == slots[..at] and other.contents(0) == slots[at..]
    tracks.add_back(lane, other.take_front(0, size - at))
    expect tracks.contents(lane) == slots
  }
}
