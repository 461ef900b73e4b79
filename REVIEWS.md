# Reviews

## 2027-01-07, at 6d3a617
**No bug found.**

### What I tried
- A model of my own against an optimized program that adds the package: 27,000 random games, with
  4.4 million ticks and 2 million replacements. They had 1 to 2,049 slots a belt, the grid's edges,
  kinds up to 65,535, full loops, meshes of splitters, edits that were undone, and copies of a
  factory that were saved and restored. The model made its offers in a random order. No slot, piece,
  delivery, refusal, jam or blame differed.
- A million belts in a line, laid, replaced and removed forward, backward and shuffled. A mesh of a
  million splitters, 250,000 linked full loops, ten million deliveries left untaken, and 100,000
  pieces at regular spacings of up to 2^40. Nothing panicked or took minutes.
- `replace` against doing it by hand, for 252 mixes of pieces, layouts and loads. At worst the two
  are level, within 2%.
- README's example, which prints what it says.

### For the owner to decide
Each of these follows a rule that's written down, but could hurt a game. In 1 to 3, belts have one
slot, a belt at (0,0) goes east to a sink at (1,0), and a belt at (0,-1) goes south. Each input is
refilled before every tick, for 1,000 ticks.

1. **A sorter that's switched in every tick can still be starved, at a merge of three.** Add a belt
   going north at (0,1), and a sorter at (-1,0) that sends its kind north, to nothing, and others
   east. It carries kind 3. By `replace`, make its kind 3 in odd ticks and 9 in even ones. Its item
   waits at the merge in 500 ticks and never gets in: the deliveries are 500 from the north, 499 from
   the south and 0 from the west. The clockwise rule asks for that, since the item is never waiting
   when its turn comes. But README says that "a sorter at a merge can change its kind in every tick,
   and no input is starved". Should that promise only cover an input that keeps waiting?
2. **A belt that's switched to and from a merge can be starved.** Lay a belt at (-1,0), and replace
   it so that it goes east in odd ticks and north in even ones. The north gets 999 deliveries and the
   west 0. The same happens if it's turned away and back between every two ticks, though both inputs
   then wait in every tick. NOTES.md says that a merge left with one input starts anew, north first.
   Should it remember its turn?
3. **`replace` isn't quite "as if removed and laid",** which is the open question in NOTES.md. Put a
   sorter at (-1,0) whose items all go east, and change its kind in every tick. By `replace`, the
   inputs get 500 and 499. By hand, they get 999 and 0. I'd keep `replace` as it is.
4. **Slow corners.** One `blame_at` takes 70 ms behind a million jammed splitters, and `jams()`
   doesn't say which tiles each jam covers. Filling one belt of a million slots takes about 3 s.
   README warns of both. It doesn't say that once 100,000 sinks have been removed, laying one and
   delivering five items to it takes 1.4 ms, where it took 1.4 µs.

### What's called proved
In a copy, these slips left each changed function's claims proved: a `put` that refuses an empty
slot as taken, a `pick` that misses an item, a `replace` that keeps the old piece, and a `remove` or
`replace` that runs a tick. README hinted at most of them under "the map from tiles to lanes". It now
names them, and says how much of each of the spec's rules is proved.
