import conveyor { Blame, Factory, Jam, Sorter }
import ./drawing { at, drawn, run }

// Draws a factory with one slot to a belt, and puts an item on every belt.
fn filled(rows: [Str]) -> Factory {
  var factory = drawn(rows)
  for y, row in rows {
    for x in 0..row.size {
      if factory.piece_at(at(x, y)) is some(:belt(_)) { factory.put(at(x, y), 0, 0) }
    }
  }

  factory
}

test "a queue that's moving isn't a jam, and nor is a full loop" {
  expect filled([">>>#"]).jams() == []
  expect filled([">v", "^<"]).jams() == []
}

test "a merge is blamed for the input that has to wait" {
  factory = filled([">>v<", "  #"])
  expect factory.jams() == [Jam { junction: at(2, 0), cause: :merge, items: 2 }]
  expect factory.blame_at(at(0, 0)) == Blame { junction: at(2, 0), cause: :merge }
  expect factory.blame_at(at(each(2, 3, 9), 0)) is none
}

test "a dead end is blamed, and not the merge that it has backed up" {
  factory = filled([">>v<", "  >>"])
  expect factory.jams() == [Jam { junction: at(3, 1), cause: :dead_end, items: 6 }]
}

test "a sorter is blamed only while its front item has nowhere to go" {
  var factory = filled([">> #"])
  factory.lay(at(2, 0), :sorter(Sorter { kind: 1, matching: :south, others: :east }))
  factory.put(at(2, 0), 0, 1)
  expect factory.jams() == [Jam { junction: at(2, 0), cause: :dead_end, items: 3 }]
  expect factory.pick(at(2, 0), 0) == 1
  factory.put(at(2, 0), 0, 2)
  expect factory.jams() == []
}

test "a full loop locks when it's another belt's turn, and turns again once that belt is gone" {
  var factory = filled([">>v", " ^<"])
  expect run(edit factory, 5) == []
  expect factory.jams() == [Jam { junction: at(1, 0), cause: :gridlock, items: 5 }]
  expect factory.remove(at(0, 0)) == [0]
  expect factory.jams() == []
}

test "a loop that's locked at two merges is one jam" {
  factory = filled([" v", ">>v", " ^<<"])
  expect factory.jams() == [Jam { junction: at(1, 1), cause: :gridlock, items: 7 }]
}
