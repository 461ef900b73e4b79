// The edits of a Packed work on runs of bits. These lemmas follow each bit, and then put the bits
// back together as kinds.
part of packed

spec fn field(words: [u64], width: Width, index: Int) -> Kind {
  at = index * width
  if not 0 <= at < words.size * 64 { return 0 }
  u16.wrap((words[at / 64] >> (at % 64)) & u64((1 << Int(width)) - 1))
}

proof fn field_bit(word: u64, offset: Int, width: Width, at: Int) {
  require 0 <= offset <= 64 - width, 0 <= at < 16
  claim bit(u16.wrap((word >> offset) & u64((1 << Int(width)) - 1)), at)
    == (at < width and bit(word, offset + at))
}

// No kind straddles two words.
proof fn is_in_one_word(index: Int, width: Width) {
  claim (index * width).floor_mod(64) + width <= 64
}

proof fn kind_bit(array: Packed, index: Int, at: Int) {
  require 0 <= at < 16
  claim bit(array.at(index), at)
    == (at < array.width and is_taken(array.words, index * array.width + at))

  spec start = index * array.width
  if 0 <= start < array.words.size * 64 {
    field_bit(array.words[start / 64], start % 64, array.width, at)
  }
}

proof fn same_kind(a: Packed, i: Int, b: Packed, j: Int) {
  require a.width == b.width
  require every at in 0..Int(a.width) {
    is_taken(a.words, i * a.width + at) == is_taken(b.words, j * a.width + at)
  }

  claim a.at(i) == b.at(j)

  prove every at in 0..16 { bit(a.at(i), at) == bit(b.at(j), at) } by {
    kind_bit(a, i, at)
    kind_bit(b, j, at)
  }
}

// Kinds don't overlap.
proof fn is_in_order(i: Int, j: Int, width: Width) {
  claim if i < j { i * width + width <= j * width }
  claim if i == j { i * width == j * width }
  claim if j < i { j * width + width <= i * width }
}

proof fn mask_bit(array: Packed, kind: Kind, at: Int) {
  require 0 <= at < 64
  claim bit(array.mask, at) == (at < array.width)
  claim if fits(kind, array.width) and at >= array.width { not bit(kind, at) }
}

proof fn one_is_set(before: Packed, after: Packed, index: Int, kind: Kind) {
  spec start = index * before.width

  require after.width == before.width, 0 <= start < before.words.size * 64
  require after.words == before.words.with_item_at(
    start / 64,
    blended(before.words[start / 64], u64(kind) <<% (start % 64), before.mask <<% (start % 64)),
  )

  claim if fits(kind, after.width) { after.at(index) == kind }
  claim every other in 0..after.room() { other == index or after.at(other) == before.at(other) }

  is_in_one_word(index, before.width)
  prove every at in 0..after.words.size * 64 {
    is_taken(after.words, at)
      == if start <= at < start + after.width {
        bit(kind, at - start)
      } else {
        is_taken(before.words, at)
      }
  }

  if fits(kind, after.width) {
    prove every at in 0..16 { bit(after.at(index), at) == bit(kind, at) } by {
      mask_bit(after, kind, at)
    }
  }

  prove every other in 0..after.room() {
    other == index or after.at(other) == before.at(other)
  } by {
    if other != index { same_kind(after, other, before, other) }
  }
}

// In the words before `row`, the bits from `start` to `end` have moved up by one kind. What's left
// in the first kind's place doesn't matter.
spec fn is_shifted(
  before: [u64],
  words: [u64],
  width: Width,
  start: Int,
  end: Int,
  row: Int,
) -> Bool {
  words.size == before.size
    and (every index in max(row, 0)..words.size { words[index] == before[index] })
    and every at in 0..words.size * 64 {
      start <= at < start + width
        or is_taken(words, at)
          == is_taken(before, if start <= at <= end and at < row * 64 { at - width } else { at })
    }
}

proof fn word_is_shifted(
  original: [u64],
  before: [u64],
  after: [u64],
  width: Width,
  start: Int,
  end: Int,
  row: Int,
  carried: u64,
  mask: u64,
) {
  spec from_start = if row == start / 64 {
    u64.max_value() <<% (start % 64)
  } else {
    u64.max_value()
  }

  require 0 <= start <= end, start / 64 <= row <= end / 64, row < before.size
  require is_shifted(original, before, width, start, end, row)
  require mask == if row == end / 64 { from_start & low_bits(end % 64 + 1) } else { from_start }
  require carried == if row > start / 64 { original[row - 1] >> (64 - width) } else { 0 }
  require after
    == before.with_item_at(row, blended(before[row], (before[row] <<% width) | carried, mask))

  claim is_shifted(original, after, width, start, end, row + 1)
}

proof fn kind_is_shifted(before: Packed, after: Packed, first: Int, last: Int, index: Int) {
  spec end = last * before.width + before.width - 1

  require after.width == before.width, 0 <= first <= last, 0 <= index
  require is_shifted(
    before.words,
    after.words,
    before.width,
    first * before.width,
    end,
    end / 64 + 1,
  ),
    end < before.words.size * 64

  claim index == first
    or after.at(index) == before.at(if first < index <= last { index - 1 } else { index })

  if first < index <= last {
    same_kind(after, index, before, index - 1)
  } else {
    if index != first { same_kind(after, index, before, index) }
  }
}

// Each bit from `start` up to `end` is the source's that's `offset` further on.
spec fn is_copied(
  before: [u64],
  words: [u64],
  source: [u64],
  start: Int,
  end: Int,
  offset: Int,
) -> Bool {
  words.size == before.size and every at in 0..words.size * 64 {
    is_taken(words, at)
      == if start <= at < end { is_taken(source, at + offset) } else { is_taken(before, at) }
  }
}

proof fn run_is_copied(
  original: [u64],
  before: [u64],
  after: [u64],
  source: [u64],
  start: Int,
  target: Int,
  from: Int,
  run: Int,
) {
  require 0 <= start <= target < before.size * 64, 0 <= from < source.size * 64
  require 1 <= run, target % 64 + run <= 64, from % 64 + run <= 64
  require is_copied(original, before, source, start, target, from - target)
  require after == before.with_item_at(
    target / 64,
    blended(
      before[target / 64],
      (source[from / 64] >> (from % 64)) <<% (target % 64),
      low_bits(run) <<% (target % 64),
    ),
  )
  claim is_copied(original, after, source, start, target + run, from - target)
}

proof fn kind_is_copied(
  before: Packed,
  after: Packed,
  source: Packed,
  to: Int,
  from: Int,
  count: Int,
  index: Int,
) {
  spec width = before.width

  require after.width == width, source.width == width, 0 <= index < after.room()
  require is_copied(
    before.words,
    after.words,
    source.words,
    to * width,
    (to + count) * width,
    from * width - to * width,
  )

  claim after.at(index)
    == if to <= index < to + count { source.at(index - to + from) } else { before.at(index) }

  is_in_order(index, to, width)
  is_in_order(index, to + count, width)
  is_in_one_word(index, width)
  if to <= index < to + count {
    same_kind(after, index, source, index - to + from)
  } else {
    same_kind(after, index, before, index)
  }
}
