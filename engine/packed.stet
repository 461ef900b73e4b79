// An array of kinds, at only as many bits each as the largest one needs.
import ./pieces { Kind }

// Each of these divides a word evenly.
pub type Width = u8 where 2 <= it <= 16, it.is_power_of_two()

pub const narrowest: Width = 2

pub fn width_for(kind: Kind) -> Width {
  if kind < 4 { 2 } else if kind < 16 { 4 } else if kind < 256 { 8 } else { 16 }
}

pub type Packed { words: List<u64>, pub readonly width: Width, mask: u64 }

// There's room for at least `size` kinds.
pub fn Packed.new(size: Size, width: Width) -> Packed {
  Packed { words: List.filled((size * width).ceil_div(64), u64(0)), width, mask: low_bits(width) }
}

pub fn Packed.size(self) -> Size { @words.size * 64 / @width }

inline fn low_bits(count: Int) -> u64 {
  require 1 <= count <= 64

  u64.max_value() >> (64 - count)
}

inline fn Packed.first_bit(self, index: u16) -> u32 { u32(index) * u32(@width) }

pub inline fn Packed.get(self, index: u16) -> Kind {
  at = @first_bit(index)
  u16.wrap((@words[at / 64] >> (at % 64)) & @mask)
}

// The kind has to fit in the width.
pub inline fn Packed.set(edit self, index: u16, kind: Kind) {
  at = @first_bit(index)
  @words[at / 64] = blended(@words[at / 64], u64(kind) <<% (at % 64), @mask <<% (at % 64))
}

// Takes the bits that are in the mask from `chosen`, and the rest from `word`.
inline fn blended(word: u64, chosen: u64, mask: u64) -> u64 { word ^ ((word ^ chosen) & mask) }

// Puts a kind at `first`, moves each kind from there on along by one, and returns the one that's
// pushed out of `last`.
pub inline fn Packed.shift_in(edit self, first: u16, last: u16, kind: Kind) -> Kind {
  require first <= last

  pushed_out = @get(last)
  start = @first_bit(first)
  end = @first_bit(last) + @width - 1
  var carried = u64(0), mask = u64.max_value() <<% (start % 64)
  for index in start / 64..=end / 64 {
    word = @words[index]
    if index == end / 64 { mask &= low_bits(end % 64 + 1) }
    @words[index] = blended(word, (word <<% @width) | carried, mask)
    (carried, mask) = (word >> (64 - @width), u64.max_value())
  }

  @set(first, kind)
  pushed_out
}

// Copies kinds from an array of the same width, up to a word at a time.
pub fn Packed.copy_in(edit self, to: Size, source: Packed, from: Size, count: Size) {
  require source.width == @width

  var target = to * @width, at = from * @width, left = count * @width
  while left > 0 {
    run = min(left, 64 - max(target % 64, at % 64))
    moved = (source.words[at / 64] >> (at % 64)) <<% (target % 64)
    @words[target / 64] = blended(@words[target / 64], moved, low_bits(run) <<% (target % 64))
    (target, at, left) = (target + run, at + run, left - run)
  }
}

pub fn Packed.widened(self, width: Width) -> Packed {
  require width >= @width

  var wide = Packed(@size(), width)
  for index in 0..@size() { wide.set(u16(index), @get(u16(index))) }
  wide
}

pub inline fn Packed.prefetch_start(self) {
  for line in 0..8 { @words.prefetch(line * 8) }
}
