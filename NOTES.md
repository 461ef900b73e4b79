# Notes

## Rules that must always hold
1. No item is ever duplicated or lost. Each one is on a belt, delivered, or back with the caller.
2. Laying, removing or replacing a piece moves no item. Each one keeps its tile, its slot and its
   kind, unless its belt is removed or becomes a sink. Exactly those items are returned.
3. A call that's refused changes nothing.
4. No item moves more than one slot in a tick, and every item that has room to move does. So a
   splitter never holds an item that either way would take.
5. While a merge's own piece stands, two inputs that both keep waiting are taken alternately,
   whatever is edited between ticks. It only passes over a side whose item leaves by a splitter's
   other way in that tick, and that side doesn't count as served.
6. The order in which the belts were built makes no difference. Nor does the order of edits to
   different tiles, between two ticks.
7. A sorter never sends an item the wrong way.
8. An even splitter whose ways both offer a place uses them alternately. An overflow splitter uses
   its second way only when the first offers none.
9. A full loop has no right of way. It turns unless an outside item that stays has the turn at one
   of its merges. One that the offers leave standing just turns, whichever way its splitters favor.
10. Each jam is blamed on the junction that's really holding it up, and each item is counted once.
11. A fully stalled line sleeps, splitters included, whatever is busy beside it. It moves in the
    first tick in which it has room.
12. No call's time grows with the number of routes where lines part and rejoin.

## Other rules
- Two pieces that point at each other pass nothing between them. A way that meets such a piece, or
  an empty tile, leads nowhere.
- A splitter whose two ways are the same is still read back as the splitter that was laid.
- A replacement takes no longer than reading the slots, removing, laying and putting the items back.
- `put` and `pick` act at once, between ticks, and don't count as a turn at a merge.
- Ticks are numbered from 1. Deliveries come in order of tick, row, column and kind, and removing a
  sink doesn't take its deliveries with it.
- Jams come in order of row and column. One tile can be listed twice, as a dead end and then as a
  merge.
- A busy merge holds up each input on alternate ticks, so `blame_at` on one of them comes and goes.
- A loop that's locked at several merges is blamed on the first of them, by row and then column.
- A tile's x and y can be any Int, and the grid doesn't wrap around.
