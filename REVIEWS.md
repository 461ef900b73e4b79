# Reviews

## 2027-01-07, second review, at 578bf81
**One bug found, in speed.** I saw no wrong answer, lost item or panic.

### Bug: a stalled line doesn't sleep while something is busy at its front
**Input.** Belts have one slot, n is 250,000 and w is 2n.
1. Lay the line of the splitter ticket's case 8. For each i from 0 to n - 1, an even splitter at
   (2i,0) goes east and south, belts at (2i+1,0) and (2i,1) go east, and one at (2i+1,1) goes north.
2. Lay belts going south at (w,0) and (w,1), and fill every slot so far with kind 1. The only jam is
   a dead end at (w,1), of 1,000,002 items. None of them ever moves.
3. Lay an overflow splitter at (w+1,1), going west and east, and a sink at (w+2,1).
4. For 3,600 ticks, which is a minute of play, put an item on that splitter, tick, and take the
   deliveries. Each item goes straight to the sink, so one item moves in each tick.

**The right answer** is well under a second for step 4. SPEC.md says that "fully stalled lanes
sleep", and README and NOTES.md's rule 11 that stalled splitters do. README also says that a tick's
time depends mostly on how many items change lanes. With step 3's two pieces one tile farther east,
just as many items move, and step 4 takes **0.15 s**.

**The program** took **105 s and 120 s** in two runs, or about 30 ms a tick. Its jam and its number
of deliveries were right. The same shows at other sizes, and also, with no step 3 or 4, when the
line's last piece is a sorter whose kind is replaced in every tick and which lets nothing out.

| The stalled line | At its front, in each tick | A tick, left alone | A tick, with that |
|-|-|-:|-:|
| As above, with n = 1,000 | an item overflows | 0.4 µs | 41 µs |
| n = 62,500, with four slots | an item overflows | 10 µs | 3,400 µs |
| The same | a sorter's kind changes | 5 µs | 3,500 µs |
| 250,000 pieces of four slots, every fourth a sorter | a sorter's kind changes | 2 µs | 645 µs |
| 250,000 belts of four slots | an item overflows | 0.4 µs | 17 µs |

### What else I tried
- Every filling of every 2 by 2 block of 41 pieces, with one slot, a feeder and a sink: 45 million
  games of four ticks, judged without a model. No item was lost, went a wrong way or stayed before
  an empty slot. Just those that stayed had a blame, and `jams()` agreed with `blame_at`. Building
  in another order, in a used factory, changed nothing.
- README's cure for gridlock, on 20,000 full loops with random feeders. None locked.
- Other builds. The tests pass as JavaScript and as Wasm, the big base has the same digest without
  AVX-512, and `stet release --no-tests` passes.
- A closed loop for over 2^32 ticks. Its item was in the right slot, and then arrived in the right tick.

### For the owner to decide
1. **A game can't save a factory and load it as it was.** The compiler refuses to write a `Factory`
   as `Bytes`, and no call reads or sets a splitter's favor, a merge's turn or the tick count. Feed
   one item through an even splitter that goes east and south to sinks, with one slot, and put on a
   second. It arrives in the south in tick 2. In a copy made by `piece_at`, `item_at`, `lay` and
   `put`, it arrives in the east in tick 1. Nothing promises saving, but README doesn't warn of this.
2. **The order of two edits between ticks can change who goes first.** A merge has inputs from the
   north and west, and has just served the north. Lay one from the south and then remove the west,
   and the south is next. Remove first, and the north is served again. NOTES.md's rule on a merge's
   turn asks for that. Should rule 5, on the order of building, say that it only covers laying?
3. **Fair merges in a row starve the far end.** With 20 always-full inputs along one trunk of one
   slot a belt, the nearest gets 1,800 deliveries in 3,600 ticks, the next 900, and the farthest
   eight none. That follows from the spec's rule, but a player may be surprised.

## 2027-01-07, at 6d3a617
**No bug found.**

### What I tried
- A model of my own against an optimized program that adds the package: 27,000 random games, with
  4.4 million ticks and 2 million replacements. They had 1 to 2,049 slots a belt, the grid's edges,
  kinds up to 65,535, full loops, meshes of splitters, edits that were undone, and copies of a
  factory that were saved and restored. The model made its offers in a random order. No slot, piece,
  delivery, refusal, jam or blame differed.
- A million belts in a line, laid, replaced and removed forward, backward and shuffled. A mesh of a
  million splitters, 250,000 linked full loops, ten million deliveries left untaken, and 100,000
  pieces at regular spacings of up to 2^40. Nothing panicked or took minutes.
- `replace` against doing it by hand, for 252 mixes of pieces, layouts and loads. At worst the two
  are level, within 2%.
- README's example, which prints what it says.

### For the owner to decide
Each of these follows a rule that's written down, but could hurt a game. In 1 to 3, belts have one
slot, a belt at (0,0) goes east to a sink at (1,0), and a belt at (0,-1) goes south. Each input is
refilled before every tick, for 1,000 ticks.

1. **A sorter that's switched in every tick can still be starved, at a merge of three.** Add a belt
   going north at (0,1), and a sorter at (-1,0) that sends its kind north, to nothing, and others
   east. It carries kind 3. By `replace`, make its kind 3 in odd ticks and 9 in even ones. Its item
   waits at the merge in 500 ticks and never gets in: the deliveries are 500 from the north, 499 from
   the south and 0 from the west. The clockwise rule asks for that, since the item is never waiting
   when its turn comes. But README says that "a sorter at a merge can change its kind in every tick,
   and no input is starved". Should that promise only cover an input that keeps waiting?
2. **A belt that's switched to and from a merge can be starved.** Lay a belt at (-1,0), and replace
   it so that it goes east in odd ticks and north in even ones. The north gets 999 deliveries and the
   west 0. The same happens if it's turned away and back between every two ticks, though both inputs
   then wait in every tick. NOTES.md says that a merge left with one input starts anew, north first.
   Should it remember its turn?
3. **`replace` isn't quite "as if removed and laid",** which is the open question in NOTES.md. Put a
   sorter at (-1,0) whose items all go east, and change its kind in every tick. By `replace`, the
   inputs get 500 and 499. By hand, they get 999 and 0. I'd keep `replace` as it is.
4. **Slow corners.** One `blame_at` takes 70 ms behind a million jammed splitters, and `jams()`
   doesn't say which tiles each jam covers. Filling one belt of a million slots takes about 3 s.
   README warns of both. It doesn't say that once 100,000 sinks have been removed, laying one and
   delivering five items to it takes 1.4 ms, where it took 1.4 µs.

### What's called proved
In a copy, these slips left each changed function's claims proved: a `put` that refuses an empty
slot as taken, a `pick` that misses an item, a `replace` that keeps the old piece, and a `remove` or
`replace` that runs a tick. README hinted at most of them under "the map from tiles to lanes". It now
names them, and says how much of each of the spec's rules is proved.
