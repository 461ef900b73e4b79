// The slots of 64 lanes side by side, as one bit each. Each lane is a column, and each row holds 64
// of its slots. Slot 0 is the front, in the lowest bit of the first row, so items advance by
// shifting right. Every lane does the same sums, so a row is advanced by a few vector instructions.
part proofs/rows

import masks

pub const columns = 64
pub const most_rows = 16

pub type Column = Int where 0 <= it < columns

// A slot's distance from the front of its lane.
pub type Slot = Int where 0 <= it < most_rows * 64

// The bits that are past a lane's last slot are always 0.
pub type Row = [u64; columns]

// A number for each lane.
pub type Numbers = [u16; columns]

// The slots of one lane, away from its rows.
pub type Bits = [u64; most_rows]

// Returns one lane's words, front first.
pub spec fn words_in(rows: [Row], column: Int) -> [u64] {
  opaque

  require 0 <= column < columns
  claim result.size == rows.size
  claim every row in 0..rows.size { result[row] == rows[row][column] }

  rows.map(row => row[column])
}

pub spec fn is_taken(words: [u64], slot: Int) -> Bool {
  0 <= slot < words.size * 64 and bit(words[slot / 64], slot % 64)
}

// A slot is in the jam if it has an item, and so does each one ahead of it.
pub spec fn is_jammed(words: [u64], slot: Int) -> Bool {
  slot < 0 or (is_taken(words, slot) and is_jammed(words, slot - 1))
}

pub spec fn is_closed_up(words: [u64]) -> Bool {
  every slot in 0..words.size * 64 { is_taken(words, slot) == is_jammed(words, slot) }
}

// The jam stays where it is, unless its front item leaves. Each other slot gets what was in the
// next one back, so every other item moves exactly one slot.
pub spec fn is_refilled(before: [u64], leaves: Bool, slot: Int) -> Bool {
  (is_jammed(before, slot) and not leaves) or is_taken(before, slot + 1)
}

pub spec fn has_advanced(before: [u64], after: [u64], leaves: Bool, entering: Int) -> Bool {
  every slot in 0..before.size * 64 {
    is_taken(after, slot) == (is_refilled(before, leaves, slot) or slot == entering)
  }
}

// Returns whether each of a lane's first slots is taken.
pub spec fn taken_slots(words: [u64], size: Int) -> [Bool] {
  opaque

  require size >= 0
  claim result.size == size
  claim every slot in 0..size { result[slot] == is_taken(words, slot) }

  range_list(0, size).map(slot => is_taken(words, slot))
}

pub spec fn is_empty_from(words: [u64], first: Int) -> Bool {
  every slot in first..words.size * 64 { not is_taken(words, slot) }
}

pub spec fn differ_only_in(rows: [Row], before: [Row], column: Int) -> Bool {
  every other in 0..columns {
    other == column or words_in(rows, other) == words_in(before, other)
  }
}

// Counts the items that are ahead of a slot.
pub spec fn count_ahead(words: [u64], slot: Int) -> Int {
  claim 0 <= result <= max(slot, 0)

  if slot <= 0 {
    0
  } else {
    count_ahead(words, slot - 1) + Int(is_taken(words, slot - 1))
  }
}

pub spec fn item_count(words: [u64]) -> Int { count_ahead(words, words.size * 64) }

// The number of items only changes by one that leaves, and one that enters a slot that's left
// empty.
pub spec fn keeps_count(before: [u64], after: [u64], leaves: Bool, entering: Int) -> Bool {
  item_count(after)
    == item_count(before)
      - Int(leaves and is_taken(before, 0))
      + Int(0 <= entering < before.size * 64 and not is_refilled(before, leaves, entering))
}

pub inline fn bit(word: u64, at: Int) -> Bool {
  require 0 <= at < 64

  ((word >> at) & 1) == 1
}

// Returns the items that have no gap ahead of them. The carry is 1 if that's so of all the rows
// ahead, and adding it carries through exactly those items.
inline fn jammed(word: u64, carry: u64) -> u64 {
  require carry <= 1
  claim every at in 0..64 {
    bit(result, at) == (bit(word, at) and if at == 0 { carry == 1 } else { bit(result, at - 1) })
  }

  word & ~(word +% carry)
}

// Fills the gap that ends the jam. After a shift, that leaves the jam where it was.
inline fn gap_filled(word: u64, carry: u64) -> u64 {
  require carry <= 1
  claim every at in 0..64 {
    bit(result, at)
      == (bit(word, at) or if at == 0 { carry == 1 } else { bit(jammed(word, carry), at - 1) })
  }

  word | (word +% carry)
}

// Moves each item forward, and brings in the front item of the word behind.
inline fn shifted(word: u64, behind: u64) -> u64 {
  claim every at in 0..63 { bit(result, at) == bit(word, at + 1) }
  claim bit(result, 63) == bit(behind, 0)
  claim result.count_ones() + Int(bit(word, 0)) == word.count_ones() + Int(bit(behind, 0))

  (word >> 1) | (behind <<% 63)
}

// Returns a slot as a bit of one row, or 0 if it's in another. A row before the slot's makes the
// offset too large, and so does one after it, by wrapping.
inline fn slot_in_row(slot: u64, row: Size) -> u64 {
  claim every at in 0..64 { bit(result, at) == (slot == row * 64 + at) }

  offset = slot -% u64(row) *% 64
  if offset < 64 { u64(1) << Int(offset) } else { 0 }
}

// This is in no row.
pub const no_slot: u16 = 0xffff

// `arrived` has a bit for each lane that has a new item in its front slot.
pub data Advanced { arrived: u64, any_moved: Bool }

// Runs one tick. A lane loses its front item if it has a 1 in `leaving`, every item with a gap
// somewhere ahead moves one slot, and then the slot in `entering` is filled.
pub inline fn advance(edit rows: [Row], leaving: Numbers, entering: Numbers) -> Advanced {
  require rows.size >= 1, leaving.all(leaves => leaves <= 1)
  claim every column in 0..columns { leaving[column] == 0 or bit((old rows)[0][column], 0) }
  claim every column in 0..columns {
    spec before = words_in(old rows, column)
    spec after = words_in(rows, column)
    has_advanced(before, after, leaving[column] == 1, entering[column])
      and keeps_count(before, after, leaving[column] == 1, entering[column])
  }

  claim every column in 0..columns {
    bit(result.arrived, column)
      == (bit(rows[0][column], 0) and (leaving[column] == 1 or not bit((old rows)[0][column], 0)))
  }

  // Nothing is reported as moving only if every item is in a jam.
  claim every column in 0..columns {
    if not result.any_moved and leaving[column] == 0 { is_closed_up(words_in(old rows, column)) }
  }

  var arrived = u64(0), movers = [u64(0); strip]
  for first in 0..columns by strip {
    invariant every column in 0..columns {
      if column < first {
        is_done(old rows, rows, column, leaving[column], entering[column])
          and u64(leaving[column]) & ~(old rows)[0][column] == 0
          and bit(arrived, column) == has_arrived(old rows, rows, column, leaving[column])
          and (movers[column % strip] != 0
            or is_still(staying_in(old rows, column, leaving[column]), rows.size))
      } else {
        not bit(arrived, column)
          and every row in 0..rows.size { rows[row][column] == (old rows)[row][column] }
      }
    }

    arrived |= u64(advance_strip(edit rows, first, leaving, entering, edit movers)) << first
  }

  var any_mover = u64(0)
  for k in 0..strip {
    invariant every j in 0..k { any_mover != 0 or movers[j] == 0 }

    any_mover |= movers[k]
  }

  prove every column in 0..columns {
    has_advanced(
      words_in(old rows, column),
      words_in(rows, column),
      leaving[column] == 1,
      entering[column],
    )
      and keeps_count(
        words_in(old rows, column),
        words_in(rows, column),
        leaving[column] == 1,
        entering[column],
      )
  } by {
    lane_advances(old rows, rows, column, leaving[column], entering[column])
  }

  prove every column in 0..columns {
    if any_mover == 0 and leaving[column] == 0 { is_closed_up(words_in(old rows, column)) }
  } by {
    prove staying_in(old rows, column, 0) == words_in(old rows, column)
    still_is_closed_up(words_in(old rows, column), rows.size)
  }

  Advanced { arrived, any_moved: any_mover != 0 }
}

// This many columns are advanced together, which is as many as there are registers for.
const strip = 32

// Returns the strip's part of `arrived`, and adds a bit to `movers` for each item that moves.
inline fn advance_strip(
  edit rows: [Row],
  first: Int,
  leaving: Numbers,
  entering: Numbers,
  edit movers: [u64; strip],
) -> u32 {
  require rows.size >= 1, 0 <= first <= columns - strip
  claim every column in 0..columns {
    every row in 0..rows.size {
      rows[row][column]
        == if first <= column < first + strip {
          word_after(staying_in(old rows, column, leaving[column]), row, entering[column])
        } else {
          (old rows)[row][column]
        }
    }
  }

  claim every column in first..first + strip { u64(leaving[column]) & ~(old rows)[0][column] == 0 }
  claim every k in 0..strip {
    bit(result, k) == has_arrived(old rows, rows, first + k, leaving[first + k])
  }

  claim every k in 0..strip {
    movers[k] != 0
      or ((old movers)[k] == 0
        and is_still(staying_in(old rows, first + k, leaving[first + k]), rows.size))
  }

  var carry = [u64(0); strip], ahead = [u64(0); strip]
  var entry = [u64(0); strip], staying = [u64(0); strip], missing = u64(0)
  for k in 0..strip {
    invariant every j in 0..strip {
      spec words = staying_in(old rows, first + j, leaving[first + j])
      if j < k {
        entry[j] == entering[first + j]
          and staying[j] == words[0]
          and is_reached(words, 1, carry[j], ahead[j], movers[j], (old movers)[j])
      } else {
        movers[j] == (old movers)[j]
      }
    }

    missing |= u64(leaving[first + k]) & ~rows[0][first + k]
    word = rows[0][first + k] & ~u64(leaving[first + k])
    entry[k] = u64(entering[first + k])
    staying[k] = word
    movers[k] |= word ^ jammed(word, 1)
    carry[k] = jammed(word, 1) >> 63
    ahead[k] = gap_filled(word, 1)
  }

  // Tested here, where the words are already in registers, this costs nothing.
  if missing != 0 { panic("an item only leaves from the front slot") }

  for row in 1..rows.size {
    for k in 0..strip {
      invariant every j in 0..strip {
        is_reached(
          staying_in(old rows, first + j, leaving[first + j]),
          row + Int(j < k),
          carry[j],
          ahead[j],
          movers[j],
          (old movers)[j],
        )
      }

      invariant is_written(old rows, rows, leaving, entering, first, row - 1, k)

      spec words = staying_in(old rows, first + k, leaving[first + k])
      word = rows[row][first + k]
      filled = gap_filled(word, carry[k])
      proof row_is_reached(
        words,
        row,
        word,
        carry[k],
        ahead[k],
        movers[k],
        (old movers)[k],
        entering[first + k],
      )
      prove entry[k] == entering[first + k]
      rows[row - 1][first + k] = shifted(ahead[k], filled) | slot_in_row(entry[k], row - 1)
      movers[k] |= word ^ jammed(word, carry[k])
      carry[k] = jammed(word, carry[k]) >> 63
      ahead[k] = filled
    }
  }

  last = rows.size - 1
  for k in 0..strip {
    invariant is_written(old rows, rows, leaving, entering, first, last, k)

    spec words = staying_in(old rows, first + k, leaving[first + k])
    prove is_reached(words, rows.size, carry[k], ahead[k], movers[k], (old movers)[k])
    prove word_after(words, last, entering[first + k])
      == shifted(ahead[k], carry[k]) | slot_in_row(entry[k], last)

    rows[last][first + k] = shifted(ahead[k], carry[k]) | slot_in_row(entry[k], last)
  }

  masks.bitmask_x32(k => bit(rows[0][first + k] & ~staying[k], 0))
}

pub inline fn has(rows: [Row], column: Column, slot: Slot) -> Bool {
  claim result == is_taken(words_in(rows, column), slot)

  bit(rows[slot / 64][column], slot % 64)
}

pub inline fn flip(edit rows: [Row], column: Column, slot: Slot) {
  claim differ_only_in(rows, old rows, column)
  claim slot < rows.size * 64
  claim every other in 0..rows.size * 64 {
    is_taken(words_in(rows, column), other)
      == (is_taken(words_in(old rows, column), other) != (other == slot))
  }

  rows[slot / 64][column] ^= u64(1) << (slot % 64)
}

// Counts the items that are in a slot or behind it.
pub inline fn count_from(rows: [Row], column: Column, slot: Slot) -> Size {
  spec words = words_in(rows, column)

  claim result == item_count(words) - count_ahead(words, slot)

  proof ones_are_counted(words, slot / 64, slot % 64)
  var count = (rows[slot / 64][column] >> (slot % 64)).count_ones(), row = slot / 64 + 1
  while row < rows.size {
    invariant 1 <= row <= rows.size
      and count == count_ahead(words, row * 64) - count_ahead(words, slot)

    proof ones_are_counted(words, row, 0)
    count += rows[row][column].count_ones()
    row += 1
  }

  count
}

// Counts the items that have no gap ahead of them.
pub fn jam_size(rows: [Row], column: Column) -> Size {
  claim every slot in 0..result { is_taken(words_in(rows, column), slot) }
  claim not is_taken(words_in(rows, column), result)

  for index, row in rows {
    if row[column] != u64.max_value() { return index * 64 + first_gap(row[column]) }
  }

  rows.size * 64
}

inline fn first_gap(word: u64) -> Int {
  require word != u64.max_value()
  claim 0 <= result < 64 and not bit(word, result)
  claim every at in 0..64 {
    if at < result { bit(word, at) }
  }

  (~word).trailing_zeros()
}

// Returns a word's first slots. There may be none of them, or more than it has.
pub inline fn slots_before(end: Int) -> u64 {
  claim every at in 0..64 { bit(result, at) == (at < end) }

  if end >= 64 { u64.max_value() } else { (u64(1) << max(end, 0)) - 1 }
}

pub inline fn column_of(rows: [Row], column: Column) -> Bits {
  claim every slot in 0..most_rows * 64 {
    is_taken(result, slot) == is_taken(words_in(rows, column), slot)
  }

  var bits = [u64(0); most_rows]
  for index, row in rows { bits[index] = row[column] }

  bits
}

// Returns the 64 slots from `first` on. Those that are off either end are empty.
pub inline fn window(bits: Bits, first: Int) -> u64 {
  claim every at in 0..64 { bit(result, at) == is_taken(bits, first + at) }

  low = bits.get(first >> 6) else 0
  high = bits.get((first >> 6) + 1) else 0
  prove every at in 0..64 {
    bit((low >> (first & 63)) | (high <<% 1 <<% (63 - (first & 63))), at)
      == is_taken(bits, first + at)
  } by {
    window_bit(low, high, first & 63, at)
  }

  (low >> (first & 63)) | (high <<% 1 <<% (63 - (first & 63)))
}
