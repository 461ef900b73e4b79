// The slots of 64 lanes side by side, as one bit each. Each lane is a column, and each row holds 64
// of its slots. Slot 0 is the front, in the lowest bit of the first row, so items advance by
// shifting right. Every lane does the same sums, so a row is advanced by a few vector instructions.
import masks

pub const columns = 64
pub const most_rows = 16

pub type Column = Int where 0 <= it < columns

// A slot's distance from the front of its lane.
pub type Slot = Int where 0 <= it < most_rows * 64

// The bits that are past a lane's last slot are always 0.
pub type Row = [u64; columns]

// A number for each lane.
pub type Numbers = [u16; columns]

// The slots of one lane, away from its rows.
pub type Bits = [u64; most_rows]

inline fn bit(word: u64, at: Int) -> Bool {
  require 0 <= at < 64

  ((word >> at) & 1) == 1
}

// Returns the items that have no gap ahead of them. The carry is 1 if that's so of all the rows
// ahead, and adding it carries through exactly those items.
inline fn jammed(word: u64, carry: u64) -> u64 {
  require carry <= 1
  claim every at in 0..64 {
    bit(result, at) == (bit(word, at) and if at == 0 { carry == 1 } else { bit(result, at - 1) })
  }

  word & ~(word +% carry)
}

// Fills the gap that ends the jam. After a shift, that leaves the jam where it was.
inline fn gap_filled(word: u64, carry: u64) -> u64 {
  require carry <= 1
  claim every at in 0..64 {
    bit(result, at)
      == (bit(word, at) or if at == 0 { carry == 1 } else { bit(jammed(word, carry), at - 1) })
  }

  word | (word +% carry)
}

// Moves each item forward, and brings in the front item of the word behind.
inline fn shifted(word: u64, behind: u64) -> u64 {
  claim every at in 0..63 { bit(result, at) == bit(word, at + 1) }
  claim bit(result, 63) == bit(behind, 0)
  claim result.count_ones() + Int(bit(word, 0)) == word.count_ones() + Int(bit(behind, 0))

  (word >> 1) | (behind <<% 63)
}

// What `advance` does to each word of a lane. It leaves the jam where it is and moves every other
// item one slot, and the only items that cross the word's ends are those that should.
pub proof fn a_word_advances(word: u64, carry: u64, behind: u64) {
  require carry <= 1

  spec stays = jammed(word, carry)
  spec after = shifted(gap_filled(word, carry), gap_filled(behind, stays >> 63))

  claim every at in 0..63 { bit(after, at) == (bit(stays, at) or bit(word, at + 1)) }
  claim bit(after, 63) == (bit(stays, 63) or bit(behind, 0))
  claim after.count_ones() + Int(bit(word & ~stays, 0))
    == word.count_ones() + Int(bit(behind & ~jammed(behind, stays >> 63), 0))
}

// Returns a slot as a bit of one row, or 0 if it's in another. A row before the slot's makes the
// offset too large, and so does one after it, by wrapping.
inline fn slot_in_row(slot: u64, row: Size) -> u64 {
  offset = slot -% u64(row) *% 64
  if offset < 64 { u64(1) << Int(offset) } else { 0 }
}

// This is in no row.
pub const no_slot: u16 = 0xffff

// `arrived` has a bit for each lane that has a new item in its front slot.
pub data Advanced { arrived: u64, any_moved: Bool }

// Runs one tick. A lane loses its front item if it has a 1 in `leaving`, every item with a gap
// somewhere ahead moves one slot, and then the slot in `entering` is filled.
pub inline fn advance(edit rows: [Row], leaving: Numbers, entering: Numbers) -> Advanced {
  require rows.size >= 1, leaving.all(leaves => leaves <= 1)
  tested claim every column in 0..columns {
    spec leaves = Int(leaving[column] == 1 and is_taken(old rows, column, 0))
    spec jam = if leaves == 1 { 0 } else { jam_size(old rows, column) }
    every slot in 0..rows.size * 64 {
      is_taken(rows, column, slot)
        == (slot < jam or is_taken(old rows, column, slot + 1) or slot == entering[column])
    }
  }

  var arrived = u64(0), movers = [u64(0); strip]
  for first in 0..columns by strip {
    arrived |= u64(advance_strip(edit rows, first, leaving, entering, edit movers)) << first
  }

  var any_mover = u64(0)
  for k in 0..strip { any_mover |= movers[k] }
  Advanced { arrived, any_moved: any_mover != 0 }
}

// This many columns are advanced together, which is as many as there are registers for.
const strip = 32

// Returns the strip's part of `arrived`, and adds a bit to `movers` for each item that moves.
inline fn advance_strip(
  edit rows: [Row],
  first: Int,
  leaving: Numbers,
  entering: Numbers,
  edit movers: [u64; strip],
) -> u32 {
  require rows.size >= 1, 0 <= first <= columns - strip

  var carry = [u64(0); strip], ahead = [u64(0); strip]
  var entry = [u64(0); strip], staying = [u64(0); strip]
  for k in 0..strip {
    word = rows[0][first + k] & ~u64(leaving[first + k])
    entry[k] = u64(entering[first + k])
    staying[k] = word
    movers[k] |= word ^ jammed(word, 1)
    carry[k] = jammed(word, 1) >> 63
    ahead[k] = gap_filled(word, 1)
  }

  for row in 1..rows.size {
    for k in 0..strip {
      word = rows[row][first + k]
      filled = gap_filled(word, carry[k])
      rows[row - 1][first + k] = shifted(ahead[k], filled) | slot_in_row(entry[k], row - 1)
      movers[k] |= word ^ jammed(word, carry[k])
      carry[k] = jammed(word, carry[k]) >> 63
      ahead[k] = filled
    }
  }

  last = rows.size - 1
  for k in 0..strip {
    rows[last][first + k] = shifted(ahead[k], carry[k]) | slot_in_row(entry[k], last)
  }

  masks.bitmask_x32(k => bit(rows[0][first + k] & ~staying[k], 0))
}

pub inline fn has(rows: [Row], column: Column, slot: Slot) -> Bool {
  bit(rows[slot / 64][column], slot % 64)
}

pub inline fn flip(edit rows: [Row], column: Column, slot: Slot) {
  rows[slot / 64][column] ^= u64(1) << (slot % 64)
}

// Counts the items that are in a slot or behind it.
pub inline fn count_from(rows: [Row], column: Column, slot: Slot) -> Size {
  var count = (rows[slot / 64][column] >> (slot % 64)).count_ones(), row = slot / 64 + 1
  while row < rows.size {
    count += rows[row][column].count_ones()
    row += 1
  }

  count
}

// Counts the items that have no gap ahead of them.
pub fn jam_size(rows: [Row], column: Column) -> Size {
  claim every slot in 0..result { is_taken(rows, column, slot) }
  claim not is_taken(rows, column, result)

  for index, row in rows {
    if row[column] != u64.max_value() { return index * 64 + first_gap(row[column]) }
  }

  rows.size * 64
}

inline fn first_gap(word: u64) -> Int {
  require word != u64.max_value()
  claim 0 <= result < 64 and not bit(word, result)
  claim every at in 0..64 {
    if at < result { bit(word, at) }
  }

  (~word).trailing_zeros()
}

spec fn is_taken(rows: [Row], column: Column, slot: Int) -> Bool {
  0 <= slot < rows.size * 64 and bit(rows[slot / 64][column], slot % 64)
}

// Returns a word's first slots. There may be none of them, or more than it has.
pub inline fn slots_before(end: Int) -> u64 {
  if end >= 64 { u64.max_value() } else { (u64(1) << max(end, 0)) - 1 }
}

pub inline fn column_of(rows: [Row], column: Column) -> Bits {
  var bits = [u64(0); most_rows]
  for index, row in rows { bits[index] = row[column] }
  bits
}

// Returns the 64 slots from `first` on. Those that are off either end are empty.
pub inline fn window(bits: Bits, first: Int) -> u64 {
  low = bits.get(first >> 6) else 0
  high = bits.get((first >> 6) + 1) else 0
  (low >> (first & 63)) | (high <<% 1 <<% (63 - (first & 63)))
}
