// Reads, puts and picks single items, between ticks.
part of traffic

// Returns where one of a lane's slots is stored.
inline fn Traffic.stored(self, id: LaneId, slot: Slot) -> Slot {
  if @is_carousel(id) { (slot + @ticks) % @size(id) } else { slot }
}

pub inline fn Traffic.get(self, id: LaneId, slot: Slot) -> Kind? {
  claim if slot < @slots(id).size { result == @slots(id)[slot] }

  @page(id).tracks.get(column_of(id), @stored(id, slot))
}

// Returns false, and changes nothing, if the slot is taken.
internal inline fn Traffic.put(edit self, id: LaneId, slot: Slot, kind: Kind) -> Bool {
  spec before = (old self).slots(id)

  proved require @is_sound()
  claim if result { @differs_only_in(old self, id) } else { identical(self, old self) }
  claim if slot < before.size {
    result == (before[slot] is none)
      and (not result or @slots(id) == before.with_item_at(slot, kind))
  }

  claim every other: Kind {
    @count_of(other) == (old self).count_of(other) + Int(result and other == kind)
  }

  stored = @stored(id, slot)
  proof slot_is_stored(self, id, slot)
  if @page(id).tracks.has(column_of(id), stored) { return false }
  if (Int(kind) >> Int(@width)) != 0 { @widen(packed.width_for(kind)) }
  prove packed.fits(kind, @width)
  spec wide = self
  proof lane_is_sound(@network(), id, no_id)
  @page(id).tracks.put(column_of(id), stored, kind)
  proof items_are_edited(wide.pages, @pages, id)
  spec lane = lanes_in(@pages)[id]
  prove lane.slots == wide.contents(id).with_item_at(stored, kind)
  @stir(id)
  proof if slot == 0 { nothing_is_offered(wide.network(), id) }
  proof editing_is_sound(
    wide.network(),
    id,
    lane.slots,
    lane.announced,
    if slot == 0 { id } else { no_id },
  )
  if slot == 0 { @offer(id) }
  proof slot_is_written(wide, self, id, slot, stored, kind)
  true
}

internal fn Traffic.pick(edit self, id: LaneId, slot: Slot) -> Kind? {
  spec before = (old self).slots(id)

  proved require @is_sound()
  claim if result is none { @has_items_of(old self) } else { @differs_only_in(old self, id) }
  claim if slot < before.size {
    result == before[slot] and (result is none or @slots(id) == before.with_item_at(slot, none))
  }

  claim every kind: Kind {
    @count_of(kind) == (old self).count_of(kind) - Int(result == kind)
  }

  stored = @stored(id, slot)
  proof slot_is_stored(self, id, slot)
  if not @page(id).tracks.has(column_of(id), stored) { return none }
  proof lane_is_sound(@network(), id, no_id)
  if slot == 0 { @withdraw(id) }
  spec ready = self
  prove ready.contents(id) == (old self).contents(id)
  kind = @page(id).tracks.pick(column_of(id), stored)
  proof items_are_edited(ready.pages, @pages, id)
  spec lane = lanes_in(@pages)[id]
  prove lane.slots == ready.contents(id).with_item_at(stored, none)
  @stir(id)
  proof editing_is_sound(
    ready.network(),
    id,
    lane.slots,
    lane.announced,
    if slot == 0 { id } else { no_id },
  )
  proof if slot == 0 { nothing_is_offered(@network(), id) }
  proof slot_is_written(old self, self, id, slot, stored, none)
  kind
}

fn Traffic.widen(edit self, width: Width) {
  proved require @is_sound()
  claim @has_items_of(old self) and @width == width

  proof lane_is_sound(@network(), no_lane, no_id)
  @width = width
  for index, edit page in @pages {
    invariant index == 0 or width >= old @width
    invariant every other in 0..@pages.size {
      if other < index {
        @pages[other].is_widened((old @pages)[other], width)
      } else {
        identical(@pages[other], (old @pages)[other])
      }
    }

    page.tracks.widen(width)
  }

  proof widening_is_sound((old self).network(), @network())
}
