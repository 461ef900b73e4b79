// A step's number picks a slot. Filling a run of slots makes jams that are longer than a word.
type Step = put(u8, Kind) | pick(u8) | fill(u8) | advance(Bool, Kind?)

fn slots_of(track: Track) -> List<Kind?> { List.filled_by(track.size, slot => track.get(slot)) }

test "kinds stay with their items as the items close up" {
  var track = Track(5)
  expect track.put(4, 9) and track.put(0, 7) and track.put(2, 8)
  expect track.advance(false, none)
  expect slots_of(track) == [7, 8, none, 9, none]
  expect track.advance(true, 6)
  expect slots_of(track) == [8, none, 9, none, 6]
}

test "a track whose items are all jammed reports no change" {
  var track = Track(3)
  expect not track.advance(false, none)
  expect track.put(0, 7) and track.put(1, 8)
  expect not track.advance(false, none)
}

test "a track behaves like a list of slots" (steps: List<Step>) {
  size = each(1, 5, 63, 64, 65, 128, 150)
  var track = Track(size), slots: List<Kind?> = List.filled(size, none)
  for step in steps {
    match step {
      :put(at, kind) => {
        slot = Int(at) % size
        expect track.put(slot, kind) == (slots[slot] is none)
        slots[slot] = slots[slot] else kind
      }
      :pick(at) => expect track.pick(Int(at) % size) == slots[Int(at) % size].take()
      :fill(end) => for slot in 0..min(Int(end), size) {
        if track.put(slot, u16(slot)) { slots[slot] = u16(slot) }
      }
      :advance(is_open, offered) => {
        front_leaves = is_open and slots[0] is not none
        if front_leaves { slots[0] = none }
        for slot in 1..size {
          if slots[slot - 1] is none { slots.swap(slot - 1, slot) }
        }

        entering = if slots[size - 1] is none { offered } else { none }
        if entering is not none { slots[size - 1] = entering }
        _ = track.advance(front_leaves, entering)
      }
    }

    expect slots_of(track) == slots
    expect track.front() == slots[0]
    expect track.item_count() == slots.count(slot => slot is not none)
    expect track.is_full() == not slots.has(none)
  }
}

test "a track can be split anywhere, and joined again" (gaps: List<u8>) {
  size = each(2, 64, 65, 128, 150)
  var whole = Track(size)
  for slot in 0..size {
    if not gaps.has(u8(slot)) { expect whole.put(slot, u16(slot)) }
  }

  slots = slots_of(whole)
  for at in [1, 37, 63, 64, 65, 127, 128, 149].filter(at => at < size) {
    var front = copy whole
    behind = front.split_off(at)
    expect front == track_of(slots[..at]) and behind == track_of(slots[at..])
    front.append(behind)
    expect front == whole
  }
}

fn track_of(slots: [Kind?]) -> Track {
  var track = Track(slots.size)
  for slot, item in slots {
    if item is some(kind) { expect track.put(slot, kind) }
  }

  track
}
