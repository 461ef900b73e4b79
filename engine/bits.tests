fn unpacked(words: [u64]) -> List<Bool> {
  List.filled_by(words.size * 64, slot => has(words, slot))
}

test "items behind a gap close up on a jam, which stays where it is" {
  var words: List<u64> = [0b1011_0011]
  expect jam_size(words) == 2
  advance(edit words)
  expect words == [0b0101_1011]
}

test "the carry and the shift both cross words" {
  var words: List<u64> = [all_ones, 0b101, 1, 1]
  expect jam_size(words) == 65
  advance(edit words)
  expect words == [all_ones, 0x8000_0000_0000_0003, 0x8000_0000_0000_0000, 0]
}

test "advancing is the same as moving one item at a time" (full_words: u8, rest: List<u64>) {
  var words = List.filled(Int(full_words % 3), all_ones) + rest
  var slots = unpacked(words)
  expect jam_size(words) == (slots.find(false) else slots.size)

  for slot in 1..slots.size {
    if slots[slot] and not slots[slot - 1] { slots.swap(slot - 1, slot) }
  }

  advance(edit words)
  expect unpacked(words) == slots
}

test "the items ahead of a slot are counted" (words: [u64; 3]) {
  slots = unpacked(words)
  for slot in 0..=slots.size {
    expect count_ahead(words, slot) == slots[..slot].count(is_taken => is_taken)
  }
}
