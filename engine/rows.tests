import random

const all_ones = u64.max_value()
const nothing_leaves = [u16(0); columns]
const nothing_enters = [no_slot; columns]

// Every lane gets the same words.
fn rows_of(words: [u64]) -> List<Row> { words.map(word => [word; columns]) }

fn words_of(rows: [Row], column: Column) -> List<u64> { rows.map(row => row[column]) }

fn unpacked(rows: [Row], column: Column) -> List<Bool> {
  List.filled_by(rows.size * 64, slot => has(rows, column, slot))
}

test "items behind a gap close up on a jam, which stays where it is" {
  var rows = rows_of([0b1011_0011])
  expect jam_size(rows, 0) == 2
  expect advance(edit rows, nothing_leaves, nothing_enters).any_moved
  expect rows == rows_of([0b0101_1011])
}

test "the carry and the shift both cross words" {
  var rows = rows_of([all_ones, 0b101, 1, 1])
  expect jam_size(rows, 0) == 65
  _ = advance(edit rows, nothing_leaves, nothing_enters)
  expect rows == rows_of([all_ones, 0x8000_0000_0000_0003, 0x8000_0000_0000_0000, 0])
}

test "lanes that are empty or wholly jammed report no change" {
  words = each([0, 0], [0b11, 0], [all_ones, 0], [all_ones, 1], [all_ones, all_ones])
  var rows = rows_of(words)
  expect advance(edit rows, nothing_leaves, nothing_enters)
    == Advanced { arrived: 0, any_moved: false }

  expect rows == rows_of(words)
}

test "advancing is the same as moving one item at a time" (full: u8, rest: List<u64>, seed: u64) {
  var rng = random.new(seed), leaving = nothing_leaves, entering = nothing_enters
  var rows = rows_of(List.filled(Int(full % 3), all_ones) + rest.first_items(2) + [seed])

  // The other lanes are full, so that a bit that strays into this one shows.
  column = rng.below(columns)
  for edit row in rows {
    word = row[column]
    row = [all_ones; columns]
    row[column] = word
  }

  var slots = unpacked(rows, column)
  expect jam_size(rows, column) == (slots.find(false) else slots.size)
  if slots[0] and rng.chance(0.5) { (slots[0], leaving[column]) = (false, 1) }
  had_front = slots[0]
  before = slots.list()
  for slot in 1..slots.size {
    if slots[slot] and not slots[slot - 1] { slots.swap(slot - 1, slot) }
  }

  any_moved = slots != before
  entry = rng.below(slots.size)
  if not slots[entry] { (slots[entry], entering[column]) = (true, u16(entry)) }

  expect advance(edit rows, leaving, entering)
    == Advanced { arrived: u64(slots[0] and not had_front) << column, any_moved }

  expect unpacked(rows, column) == slots
  expect words_of(rows, (column + 1) % columns).all(word => word == all_ones)
}

test "the items from a slot on are counted" (words: [u64; 3]) {
  rows = rows_of(words)
  slots = unpacked(rows, 7)
  for slot in 0..slots.size {
    expect count_from(rows, 7, slot) == slots[slot..].count(is_taken => is_taken)
  }
}

test "a window shows any 64 slots" (words: [u64; 3], first: i8) {
  rows = rows_of(words)
  slots = unpacked(rows, 0)
  start = Int(first) * 2 + each(0, 1)
  seen = window(column_of(rows, 0), start)
  for at in 0..64 { expect bit(seen, at) == (slots.get(start + at) else false) }
}
