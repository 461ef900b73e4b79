// Why the carry and the shift advance a whole lane. The loops of `advance_strip` are tied to
// `word_after`, and the lemmas tie that to what happens to each slot.
part of rows

// Returns a lane's words once its front item has left, if it's leaving.
spec fn staying_in(rows: [Row], column: Int, leaving: u16) -> [u64] {
  opaque

  require 0 <= column < columns, rows.size >= 1
  claim result.size == rows.size and result[0] == rows[0][column] & ~u64(leaving)
  claim every row in 1..rows.size { result[row] == rows[row][column] }

  words_in(rows, column).with_item_at(0, rows[0][column] & ~u64(leaving))
}

spec fn carry_into(words: [u64], row: Int) -> u64 {
  claim result <= 1

  if 0 < row <= words.size { jammed(words[row - 1], carry_into(words, row - 1)) >> 63 } else { 1 }
}

// Past the last row, the carry stands in for a word.
spec fn filled_word(words: [u64], row: Int) -> u64 {
  carry = carry_into(words, row)
  if 0 <= row < words.size { gap_filled(words[row], carry) } else { carry }
}

spec fn word_after(words: [u64], row: Int, entering: u16) -> u64 {
  opaque

  require 0 <= row < words.size, row < 1 << 48

  shifted(filled_word(words, row), filled_word(words, row + 1)) | slot_in_row(u64(entering), row)
}

// No item in the rows before `end` moves.
spec fn is_still(words: [u64], end: Int) -> Bool {
  require end <= words.size

  end <= 0
    or (words[end - 1] == jammed(words[end - 1], carry_into(words, end - 1))
      and is_still(words, end - 1))
}

// What the loops hold for one lane, once they've read the rows before `row`.
spec fn is_reached(
  words: [u64],
  row: Int,
  carry: u64,
  ahead: u64,
  movers: u64,
  earlier: u64,
) -> Bool {
  opaque

  1 <= row <= words.size
    and carry == carry_into(words, row)
    and ahead == filled_word(words, row - 1)
    and (movers != 0 or (earlier == 0 and is_still(words, row)))
}

proof fn row_is_reached(
  words: [u64],
  row: Int,
  word: u64,
  carry: u64,
  ahead: u64,
  movers: u64,
  earlier: u64,
  entering: u16,
) {
  require is_reached(words, row, carry, ahead, movers, earlier),
    row < words.size <= 1 << 48,
    word == words[row]
  claim carry <= 1
  claim is_reached(
    words,
    row + 1,
    jammed(word, carry) >> 63,
    gap_filled(word, carry),
    movers | (word ^ jammed(word, carry)),
    earlier,
  )
  claim word_after(words, row - 1, entering)
    == shifted(ahead, gap_filled(word, carry)) | slot_in_row(u64(entering), row - 1)
}

// The strip has its new words in the rows before `end`, and in the first `count` lanes of that row.
spec fn is_written(
  before: [Row],
  rows: [Row],
  leaving: Numbers,
  entering: Numbers,
  first: Int,
  end: Int,
  count: Int,
) -> Bool {
  require rows.size == before.size, 1 <= rows.size <= 1 << 48

  every column in 0..columns {
    every row in 0..rows.size {
      rows[row][column]
        == if first <= column < first + strip
            and (row < end or (row == end and column < first + count)) {
              word_after(staying_in(before, column, leaving[column]), row, entering[column])
            } else {
              before[row][column]
            }
    }
  }
}

spec fn is_done(before: [Row], rows: [Row], column: Int, leaving: u16, entering: u16) -> Bool {
  require rows.size == before.size, 1 <= rows.size <= 1 << 48, 0 <= column < columns

  every row in 0..rows.size {
    rows[row][column] == word_after(staying_in(before, column, leaving), row, entering)
  }
}

spec fn has_arrived(before: [Row], rows: [Row], column: Int, leaving: u16) -> Bool {
  require rows.size >= 1, before.size >= 1, 0 <= column < columns

  bit(rows[0][column] & ~(before[0][column] & ~u64(leaving)), 0)
}

// The carry finds the jam.
proof fn carry_finds_jam(words: [u64], row: Int) {
  require 0 <= row <= words.size
  claim (carry_into(words, row) == 1) == is_jammed(words, row * 64 - 1)

  if row > 0 {
    carry_finds_jam(words, row - 1)
    word_finds_jam(words, row - 1, carry_into(words, row - 1), 63)
  }
}

proof fn word_finds_jam(words: [u64], row: Int, carry: u64, at: Int) {
  require 0 <= row < words.size, 0 <= at < 64, carry <= 1
  require (carry == 1) == is_jammed(words, row * 64 - 1)
  claim bit(jammed(words[row], carry), at) == is_jammed(words, row * 64 + at)

  if at > 0 { word_finds_jam(words, row, carry, at - 1) }
}

proof fn gap_is_filled(words: [u64], row: Int, at: Int) {
  require 0 <= row <= words.size, 0 <= at < 64, row < words.size or at == 0
  claim bit(filled_word(words, row), at)
    == (is_taken(words, row * 64 + at) or is_jammed(words, row * 64 + at - 1))

  carry_finds_jam(words, row)
  if at > 0 { word_finds_jam(words, row, carry_into(words, row), at - 1) }
}

proof fn slot_advances(words: [u64], row: Int, at: Int, entering: u16) {
  require 0 <= row < words.size <= 1 << 48, 0 <= at < 64
  claim bit(word_after(words, row, entering), at)
    == (is_jammed(words, row * 64 + at)
      or is_taken(words, row * 64 + at + 1)
      or row * 64 + at == entering)

  if at < 63 { gap_is_filled(words, row, at + 1) } else { gap_is_filled(words, row + 1, 0) }
}

proof fn staying_jam(rows: [Row], column: Int, leaving: u16, slot: Int) {
  require 0 <= column < columns, rows.size >= 1, leaving <= 1, slot >= 0
  claim is_jammed(staying_in(rows, column, leaving), slot)
    == (leaving == 0 and is_jammed(words_in(rows, column), slot))
  claim is_taken(staying_in(rows, column, leaving), slot)
    == (is_taken(words_in(rows, column), slot) and (slot > 0 or leaving == 0))

  if slot > 0 { staying_jam(rows, column, leaving, slot - 1) }
}

proof fn lane_advances(before: [Row], rows: [Row], column: Int, leaving: u16, entering: u16) {
  require rows.size == before.size, 1 <= rows.size <= 1 << 48, 0 <= column < columns, leaving <= 1
  require is_done(before, rows, column, leaving, entering)
  claim has_advanced(words_in(before, column), words_in(rows, column), leaving == 1, entering)
  claim keeps_count(words_in(before, column), words_in(rows, column), leaving == 1, entering)

  prove every slot in 0..rows.size * 64 {
    is_taken(words_in(rows, column), slot)
      == (is_refilled(words_in(before, column), leaving == 1, slot) or slot == entering)
  } by {
    slot_advances(staying_in(before, column, leaving), slot / 64, slot % 64, entering)
    staying_jam(before, column, leaving, slot)
  }

  count_advances(
    words_in(before, column),
    words_in(rows, column),
    leaving == 1,
    entering,
    rows.size * 64,
  )
}

// Up to the end of the jam the count is as it was. From there on it takes in one more of the old
// slots.
proof fn count_advances(before: [u64], after: [u64], leaves: Bool, entering: Int, end: Int) {
  require has_advanced(before, after, leaves, entering), 0 <= end <= before.size * 64
  claim count_ahead(after, end)
      - Int(0 <= entering < end and not is_refilled(before, leaves, entering))
    == if is_jammed(before, end - 1) and not leaves {
      count_ahead(before, end)
    } else {
      count_ahead(before, end + 1) - Int(leaves and is_taken(before, 0))
    }

  if end > 0 { count_advances(before, after, leaves, entering, end - 1) }
}

proof fn still_is_closed_up(words: [u64], end: Int) {
  require 0 <= end <= words.size, is_still(words, end)
  claim every slot in 0..end * 64 { is_taken(words, slot) == is_jammed(words, slot) }

  if end > 0 { still_is_closed_up(words, end - 1) }
}

proof fn window_bit(low: u64, high: u64, offset: Int, at: Int) {
  require 0 <= offset < 64, 0 <= at < 64
  claim bit((low >> offset) | (high <<% 1 <<% (63 - offset)), at)
    == if offset + at < 64 { bit(low, offset + at) } else { bit(high, offset + at - 64) }
}

pub proof fn ones_are_counted(words: [u64], row: Int, at: Int) {
  require 0 <= at < 64
  decreases 64 - at
  claim if 0 <= row < words.size {
    (words[row] >> at).count_ones()
      == count_ahead(words, row * 64 + 64) - count_ahead(words, row * 64 + at)
  }

  if 0 <= row < words.size {
    if at < 63 { ones_are_counted(words, row, at + 1) }
  }
}

pub proof fn counts_agree(words: [u64], size: Int, slot: Int) {
  require 0 <= slot <= size
  claim count_ahead(words, slot) == taken_slots(words, size)[..slot].count_of(true)

  if slot > 0 { counts_agree(words, size, slot - 1) }
}

// A lane's items are all counted by the time that its last slot is.
pub proof fn all_are_counted(words: [u64], size: Int, end: Int) {
  require 0 <= size <= end, is_empty_from(words, size)
  claim count_ahead(words, end) == taken_slots(words, size).count_of(true)

  if end > size { all_are_counted(words, size, end - 1) } else { counts_agree(words, size, size) }
}

pub proof fn jam_ends_at(words: [u64], gap: Int, slot: Int) {
  require gap >= 0, not is_taken(words, gap), every ahead in 0..gap { is_taken(words, ahead) }
  claim is_jammed(words, slot) == (slot < gap)

  if slot >= 0 { jam_ends_at(words, gap, slot - 1) }
}
