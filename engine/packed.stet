// An array of kinds, at only as many bits each as the largest one needs.
part proofs/packed

import ./pieces { Kind }
import ./rows { bit, is_taken }

// Each of these divides a word evenly.
pub type Width = u8 where 2 <= it <= 16, it.is_power_of_two()

pub const narrowest: Width = 2

pub spec fn fits(kind: Kind, width: Width) -> Bool { kind < 1 << Int(width) }

pub fn width_for(kind: Kind) -> Width {
  claim fits(kind, result)

  if kind < 4 { 2 } else if kind < 16 { 4 } else if kind < 256 { 8 } else { 16 }
}

pub type Packed { words: List<u64>, pub readonly width: Width, mask: u64 }
  claim @mask == (1 << Int(@width)) - 1

// How many kinds the array holds.
pub spec fn Packed.room(self) -> Int { @words.size * (64 / Int(@width)) }

// The kind at an index, which is what `get` returns.
pub spec fn Packed.at(self, index: Int) -> Kind {
  opaque

  claim fits(result, @width)

  field(@words, @width, index)
}

pub spec fn Packed.first_kinds(self, count: Int) -> [Kind] {
  opaque

  require count >= 0
  claim result.size == count
  claim every index in 0..count { result[index] == @at(index) }

  range_list(0, count).map(index => @at(index))
}

// There's room for at least `size` kinds.
pub fn Packed.new(size: Size, width: Width) -> Packed {
  claim result.width == width and result.room() >= size

  Packed { words: List.filled((size * width).ceil_div(64), u64(0)), width, mask: low_bits(width) }
}

pub fn Packed.size(self) -> Size {
  claim result == @room()

  @words.size * 64 / @width
}

inline fn low_bits(count: Int) -> u64 {
  require 1 <= count <= 64
  claim every at in 0..64 { bit(result, at) == (at < count) }

  u64.max_value() >> (64 - count)
}

inline fn Packed.first_bit(self, index: u16) -> u32 { u32(index) * u32(@width) }

pub inline fn Packed.get(self, index: u16) -> Kind {
  claim result == @at(index)

  at = @first_bit(index)
  u16.wrap((@words[at / 64] >> (at % 64)) & @mask)
}

// The kind has to fit in the width.
pub inline fn Packed.set(edit self, index: u16, kind: Kind) {
  claim @width == old @width and @room() == old @room()
  claim if fits(kind, @width) { @at(index) == kind }
  claim every other in 0..@room() { other == index or @at(other) == (old self).at(other) }

  at = @first_bit(index)
  @words[at / 64] = blended(@words[at / 64], u64(kind) <<% (at % 64), @mask <<% (at % 64))
  proof one_is_set(old self, self, index, kind)
}

// Takes the bits that are in the mask from `chosen`, and the rest from `word`.
inline fn blended(word: u64, chosen: u64, mask: u64) -> u64 {
  claim every at in 0..64 {
    bit(result, at) == if bit(mask, at) { bit(chosen, at) } else { bit(word, at) }
  }

  word ^ ((word ^ chosen) & mask)
}

// Puts a kind at `first`, moves each kind from there on along by one, and returns the one that's
// pushed out of `last`.
pub inline fn Packed.shift_in(edit self, first: u16, last: u16, kind: Kind) -> Kind {
  require first <= last
  claim @width == old @width and @room() == old @room()
  claim result == (old self).at(last)
  claim if fits(kind, @width) { @at(first) == kind }
  claim every index in 0..@room() {
    index == first
      or @at(index) == (old self).at(if first < index <= last { index - 1 } else { index })
  }

  pushed_out = @get(last)
  start = @first_bit(first)
  end = @first_bit(last) + @width - 1
  var carried = u64(0), mask = u64.max_value() <<% (start % 64)
  for index in start / 64..end / 64 + 1 {
    invariant mask
      == if index == start / 64 { u64.max_value() <<% (start % 64) } else { u64.max_value() }
    invariant if index > start / 64 { carried == (old @words)[index - 1] >> (64 - @width) }

    spec before = @words
    word = @words[index]
    if index == end / 64 { mask &= low_bits(end % 64 + 1) }
    @words[index] = blended(word, (word <<% @width) | carried, mask)
    proof word_is_shifted(old @words, before, @words, @width, start, end, index, carried, mask)
    (carried, mask) = (word >> (64 - @width), u64.max_value())
  }

  prove every index in 0..@room() {
    index == first
      or @at(index) == (old self).at(if first < index <= last { index - 1 } else { index })
  } by {
    kind_is_shifted(old self, self, first, last, index)
  }

  @set(first, kind)
  pushed_out
}

// Copies kinds from an array of the same width, up to a word at a time.
pub fn Packed.copy_in(edit self, to: Size, source: Packed, from: Size, count: Size) {
  require source.width == @width
  claim @width == old @width and @room() == old @room()
  claim every index in 0..@room() {
    @at(index)
      == if to <= index < to + count { source.at(index - to + from) } else { (old self).at(index) }
  }

  var target = to * @width, at = from * @width, left = count * @width
  while left > 0 {
    invariant left >= 0 and target >= to * @width and target + left == (to + count) * @width
    invariant at - target == from * @width - to * @width
    decreases left

    spec before = @words
    run = min(left, 64 - max(target % 64, at % 64))
    moved = (source.words[at / 64] >> (at % 64)) <<% (target % 64)
    @words[target / 64] = blended(@words[target / 64], moved, low_bits(run) <<% (target % 64))
    proof run_is_copied(old @words, before, @words, source.words, to * @width, target, at, run)
    (target, at, left) = (target + run, at + run, left - run)
  }

  prove every index in 0..@room() {
    @at(index)
      == if to <= index < to + count { source.at(index - to + from) } else { (old self).at(index) }
  } by {
    kind_is_copied(old self, self, source, to, from, count, index)
  }
}

pub fn Packed.widened(self, width: Width) -> Packed {
  require width >= @width
  claim result.width == width and result.room() >= @room()
  claim every index in 0..@room() { result.at(index) == @at(index) }

  var wide = Packed(@size(), width)
  for index in 0..@size() { wide.set(u16(index), @get(u16(index))) }

  wide
}

pub inline fn Packed.prefetch_start(self) {
  for line in 0..8 { @words.prefetch(line * 8) }
}
