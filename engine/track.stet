// The contents of one lane: a bit for each slot, and the items' kinds in a queue. Items never
// overtake each other, so the nth bit that's set is the nth kind, and moving them only moves bits.
import ./bits
import ./pieces { Kind }
import ./queue { Queue }

// Slot 0 is the front. The bits of the last word that are past the last slot are always 0.
pub type Track { pub readonly size: Size, words: List<u64>, kinds: Queue }

pub fn Track.new(size: Size) -> Track {
  Track { size, words: List.filled(size.ceil_div(64), u64(0)), kinds: Queue() }
}

pub fn Track.item_count(self) -> Size { @kinds.items().size }

pub fn Track.is_full(self) -> Bool { @item_count() == @size }

// Counts the items that can't move unless the front one leaves.
pub fn Track.jam_size(self) -> Size { bits.jam_size(@words) }

// Returns the item in the front slot.
pub fn Track.front(self) -> Kind? {
  if bits.has(@words, 0) { @kinds.items()[0] } else { none }
}

pub fn Track.get(self, slot: Size) -> Kind? {
  require slot < @size

  if bits.has(@words, slot) { @kinds.items()[bits.count_ahead(@words, slot)] } else { none }
}

// Returns false, and changes nothing, if the slot is taken.
pub fn Track.put(edit self, slot: Size, kind: Kind) -> Bool {
  require slot < @size

  if bits.has(@words, slot) { return false }
  @kinds.insert(bits.count_ahead(@words, slot), kind)
  bits.flip(edit @words, slot)
  true
}

pub fn Track.pick(edit self, slot: Size) -> Kind? {
  require slot < @size

  if not bits.has(@words, slot) { return none }
  bits.flip(edit @words, slot)
  @kinds.remove(bits.count_ahead(@words, slot))
}

// Runs one tick, in which the front item may leave and another may enter the last slot. Returns
// whether anything changed.
pub inline fn Track.advance(edit self, front_leaves: Bool, entering: Kind?) -> Bool {
  // A full track that's fed as fast as it drains has the same bits afterward.
  if front_leaves and @is_full() and entering is some(kind) {
    @kinds.drop_front()
    @kinds.push_back(kind)
    return true
  }

  if front_leaves {
    if not bits.has(@words, 0) { panic("only an item in the front slot is told to leave") }
    bits.flip(edit @words, 0)
    @kinds.drop_front()
  }

  has_movers = @jam_size() < @item_count()
  if has_movers { bits.advance(edit @words) }

  if entering is some(kind) {
    if bits.has(@words, @size - 1) { panic("an item is only sent to a track that has room") }
    bits.flip(edit @words, @size - 1)
    @kinds.push_back(kind)
  }

  front_leaves or has_movers or entering is not none
}

// Returns the items, front first.
pub fn Track.items(self) -> [Kind] { @kinds.items() }

// Adds another track's slots behind this one's.
pub fn Track.append(edit self, behind: Track) {
  bits.append(edit @words, @size, behind.words, behind.size)
  @kinds.append(behind.kinds)
  @size += behind.size
}

// Removes the slots from `at` on, and returns them with their items.
pub fn Track.split_off(edit self, at: Size) -> Track {
  require at <= @size

  kinds = @kinds.split_off(bits.count_ahead(@words, at))
  words = bits.split_off(edit @words, @size, at)
  behind = Track { size: @size - at, words, kinds }
  @size = at
  behind
}
