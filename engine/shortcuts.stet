// Lets a search for a full loop jump over a stalled line, however long that is. A search goes back
// from each full lane to the one whose turn it is there. A shortcut keeps such a step as a link, so
// that a later search can go straight to where the links end.
//
// There are two searches. The tick's, in ticking.stet, is the one that turns a loop, and it needs
// every item to have just one exit. So the splitters on a loop have to be steered before it runs,
// and forecast.stet makes a search of its own to find them. Without splitters, there's no forecast.
//
// The Layout owns the shortcuts, and lends them to both. They aren't a part of the Traffic, because
// following a link rearranges the trees, and a forecast only reads the Traffic.
//
// Only this file makes or cuts a link:
// - `step_back` makes one, in the tick's search, and notes the waiting sides in the lane's gate.
// - `cut_outdated` cuts it once that gate has changed. It's called before the forecast, and again
//   after steering, so neither search meets a link that's out of date.
// - `cut_ways_of` cuts those that the forecast's own findings put out of date, which no gate shows
//   until the splitters are steered.
part of traffic

pub type Shortcuts { plain_steps: Size, links: Forest = Forest() }

// A line of up to this many lanes is quicker to follow than to keep links for. Tests use fewer.
pub const usual_plain_steps = 8

pub fn Shortcuts.new(plain_steps: Size = usual_plain_steps) -> Shortcuts {
  Shortcuts { plain_steps }
}

// Returns the lane where the links from this one end, which is itself if it has none.
pub inline fn Shortcuts.jump_from(edit self, id: LaneId) -> LaneId { @links.root_of(id) }

// Returns where the tick's search goes next from a full lane, at which `source` has the turn.
// That's farther back if it takes a shortcut. `steps` counts the lanes at rest that the search has
// passed.
inline fn Shortcuts.step_back(
  edit self,
  id: LaneId,
  edit state: Gate,
  source: LaneId,
  edit steps: Int,
) -> LaneId {
  claim gate.flags_of(state) == gate.flags_of(old state)
  claim result == source or result >= columns

  if gate.is_stirred(state) { return source }
  steps += 1
  if steps <= @plain_steps and not @links.is_linked(source) { return source }

  state = gate.with_waiting_sides_noted(state)
  end = @links.link(id, source)
  if page_of(end) == 0 { panic("a shortcut leads to a lane that's in use") }
  end
}

// Cuts the link of each lane that may have gained room, or changed whose turn it is. Such a lane's
// page is always awake.
internal inline fn Traffic.cut_outdated(edit self, edit shortcuts: Shortcuts) {
  claim @network() == (old self).network()

  if not shortcuts.links.is_unused() { cut_outdated_in(edit @pages, @awake, edit shortcuts.links) }
}

simd fn cut_outdated_in(edit pages: [Page], awake: [Bool], edit links: Forest) {
  claim lanes_in(pages) == lanes_in(old pages)

  each_awake(awake, index => {
    invariant lanes_in(pages) == lanes_in(old pages)

    outdated = masks.bitmask_x64(k => gate.has_outdated_shortcut(pages[index].gates[k]))
    each_column(outdated, column => {
      links.cut(lane_at(index, column))
      pages[index].gates[column] = gate.without_noted_sides(pages[index].gates[column])
    })
  })
}

// Cuts the links at both ways of a splitter whose item leaves. The way that the item doesn't take
// will pass over it, and may have a link that doesn't.
pub inline fn Shortcuts.cut_ways_of(edit self, traffic: Traffic, splitter: LaneId) {
  if @links.is_unused() { return }
  exits = traffic.exits(splitter)
  @links.cut(lane_of(exits.first))
  @links.cut(lane_of(exits.second))
}
