# Notes

## Open questions
- **Should a full loop keep turning when a belt is waiting to merge into it?** It could only do so
  by passing that belt over at every turn, and SPEC.md says that a merge alternates. So the loop
  stops, and is reported as a gridlock at that merge. A full loop with nothing waiting keeps turning.

## Rules that must always hold
1. No item is ever duplicated or lost. Each one is on a belt, delivered, or back with the caller.
2. Removing a belt returns exactly what was on it, and disturbs no other item.
3. A merge with two waiting inputs takes from them alternately.
4. No item moves more than one slot in a tick, and every item that has room to move does.
5. The order in which the belts were built makes no difference.
6. A sorter never sends an item the wrong way.
7. Each jam is blamed on the junction that's really holding it up.
