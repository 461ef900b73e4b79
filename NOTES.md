# Notes

## Open questions
- **Should a full loop keep turning when a belt is waiting to merge into it?** It could only do so
  by passing that belt over at every turn, and SPEC.md says that a merge alternates. So the loop
  stops, and is reported as a gridlock at that merge. A full loop with nothing waiting keeps turning.
  The cost is that a locked loop never frees itself, even if a sorter on it could let items out. A
  loop of six belts, fed two kinds in turn and with a sorter for one of them, locks within 60 ticks
  with five items that could have left. If a full loop had the right of way, they would.

## Rules that must always hold
1. No item is ever duplicated or lost. Each one is on a belt, delivered, or back with the caller.
2. Removing a belt returns exactly what was on it, and disturbs no other item.
3. A merge with two waiting inputs takes from them alternately.
4. No item moves more than one slot in a tick, and every item that has room to move does.
5. The order in which the belts were built makes no difference.
6. A sorter never sends an item the wrong way.
7. Each jam is blamed on the junction that's really holding it up.

## Other rules
- A new merge tries north first, and then east, south and west.
- A merge keeps its turn through any edit that leaves it with two inputs. With fewer, it starts anew.
- Two pieces that point at each other pass nothing between them, and each is a dead end.
- Turning or replacing a piece takes a `remove` and a `lay`.
- `put` and `pick` act at once, between ticks, and don't count as a turn at a merge.
- Ticks are numbered from 1. Deliveries come in order of tick, row, column and kind, and removing a
  sink doesn't take its deliveries with it.
- Jams come in order of row and column. One tile can be listed twice, as a dead end and as a merge.
- A busy merge holds up each input on alternate ticks, so `blame_at` on one of them comes and goes.
- A loop that's locked at several merges is blamed on the first of them, by row and then column.
- A tile's x and y can be any Int, and the grid doesn't wrap around.
