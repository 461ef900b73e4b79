// A row of slots as one bit each, 64 to a word. Slot 0 is the front, in the lowest bit of the first
// word, so items advance by shifting right.

pub const all_ones: u64 = 0xffff_ffff_ffff_ffff

pub fn has(words: [u64], slot: Size) -> Bool { bit(words[slot / 64], slot % 64) }

pub fn flip(edit words: [u64], slot: Size) { words[slot / 64] ^= u64(1) << (slot % 64) }

inline fn bit(word: u64, at: Int) -> Bool {
  require 0 <= at < 64

  ((word >> at) & 1) == 1
}

// Returns the items that have no gap ahead of them. Adding 1 carries through exactly those.
inline fn jammed(word: u64) -> u64 {
  claim every at in 0..64 {
    bit(result, at) == (bit(word, at) and (at == 0 or bit(result, at - 1)))
  }

  word & ~(word +% 1)
}

inline fn first_gap(word: u64) -> Int {
  require word != all_ones
  claim 0 <= result < 64 and not bit(word, result)
  claim every at in 0..64 {
    if at < result { bit(word, at) }
  }

  claim every at in 0..64 { bit(jammed(word), at) == (at < result) }

  (~word).trailing_zeros()
}

// Moves each item forward, and brings in the front item of the word behind.
inline fn shifted(word: u64, behind: u64) -> u64 {
  claim every at in 0..63 { bit(result, at) == bit(word, at + 1) }
  claim bit(result, 63) == bit(behind, 0)
  claim result.count_ones() + Int(bit(word, 0)) == word.count_ones() + Int(bit(behind, 0))

  (word >> 1) | (behind <<% 63)
}

// Does the same, but leaves the jammed items where they are.
inline fn shifted_behind_jam(word: u64, behind: u64) -> u64 {
  claim every at in 0..63 {
    bit(result, at) == (bit(jammed(word), at) or bit(word, at + 1))
  }

  claim if word != all_ones { bit(result, 63) == bit(behind, 0) }

  // No item is lost, and none appears but the one from behind.
  claim if word != all_ones {
    result.count_ones() == word.count_ones() + Int(bit(behind, 0))
  }

  jammed(word) | shifted(word, behind)
}

// Counts the items that have no gap ahead of them.
pub fn jam_size(words: [u64]) -> Size {
  claim every slot in 0..result { is_taken(words, slot) }
  claim not is_taken(words, result)

  for index, word in words {
    if word != all_ones { return index * 64 + first_gap(word) }
  }

  words.size * 64
}

// Moves every item that has a gap somewhere ahead of it forward by one slot.
pub simd fn advance(edit words: [u64]) {
  claim item_count(words) == item_count(old words)

  // The jam stays where it is, and each slot behind it gets what was in the next one back.
  claim every slot in 0..words.size * 64 {
    is_taken(words, slot) == (slot < jam_size(old words) or is_taken(old words, slot + 1))
  }

  // The carry runs through full words, and stops in the word that has the first gap.
  first = words.find_where(word => word != all_ones) else return
  last = words.size - 1
  words[first] = shifted_behind_jam(words[first], if first < last { words[first + 1] } else { 0 })
  if first < last {
    for index in first + 1..last {
      // This word's front item has been copied to the word ahead.
      invariant item_count(words) == item_count(old words) + Int(bit(words[index], 0))
      invariant every i in 0..words.size {
        words[i] == if i < index { word_after(old words, first, i) } else { (old words)[i] }
      }

      words[index] = shifted(words[index], words[index + 1])
    }

    words[last] = shifted(words[last], 0)
  }

  prove every i in 0..words.size { words[i] == word_after(old words, first, i) }
  proof jam_ends_in(old words, first)
  prove every slot in 0..words.size * 64 {
    is_taken(words, slot) == (slot < jam_size(old words) or is_taken(old words, slot + 1))
  } by {
    slot_after(old words, first, slot / 64, slot % 64)
  }
}

// What a word becomes, if the first gap is in word `first`.
spec fn word_after(words: [u64], first: Int, index: Int) -> u64 {
  word = words.get(index) else 0
  behind = words.get(index + 1) else 0
  if index < first {
    word
  } else if index == first {
    shifted_behind_jam(word, behind)
  } else {
    shifted(word, behind)
  }
}

proof fn jam_ends_in(words: [u64], first: Int) {
  require 0 <= first < words.size, words[first] != all_ones
  require every i in 0..first { words[i] == all_ones }
  claim jam_size(words) == first * 64 + first_gap(words[first])
}

proof fn slot_after(words: [u64], first: Int, index: Int, at: Int) {
  require 0 <= first < words.size, words[first] != all_ones
  require every i in 0..first { words[i] == all_ones }
  require 0 <= index < words.size, 0 <= at < 64
  claim bit(word_after(words, first, index), at)
    == (index * 64 + at < first * 64 + first_gap(words[first])
      or is_taken(words, index * 64 + at + 1))
}

spec fn is_taken(words: [u64], slot: Int) -> Bool {
  0 <= slot < words.size * 64 and bit(words[slot / 64], slot % 64)
}

spec fn item_count(words: [u64]) -> Int { words.sum(word => word.count_ones()) }

// Counts the items that are ahead of a slot.
pub simd fn count_ahead(words: [u64], slot: Size) -> Size {
  var count = 0
  for word in words[..slot / 64] { count += word.count_ones() }
  if slot % 64 > 0 {
    count += (words[slot / 64] <<% (64 - slot % 64)).count_ones()
  }

  count
}

// Adds the slots of another row after the first `size` slots. Bits past a row's end have to be 0.
pub fn append(edit words: List<u64>, size: Size, other: [u64], other_size: Size) {
  offset = size % 64
  if offset == 0 { return words.extend(other) }
  for word in other {
    words[words.size - 1] |= word <<% offset
    words.push(word >> (64 - offset))
  }

  words.truncate((size + other_size).ceil_div(64))
}

// Removes the slots from `at` on, of a row that has `size`, and returns them as a row of their own.
pub fn split_off(edit words: List<u64>, size: Size, at: Size) -> List<u64> {
  require at <= size

  offset = at % 64
  if offset == 0 { return words.split_off(at / 64) }
  var rest = List<u64>()
  for index in at / 64..words.size {
    behind = if index + 1 < words.size { words[index + 1] } else { 0 }
    rest.push((words[index] >> offset) | (behind <<% (64 - offset)))
  }

  rest.truncate((size - at).ceil_div(64))
  words.truncate(at / 64 + 1)
  words[at / 64] &= all_ones >> (64 - offset)
  rest
}
