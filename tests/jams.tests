import conveyor { Blame, Factory }
import ./drawing { filled }
import ./helpers { at, jam, sorter }

test "a queue that's moving isn't a jam" { expect filled([">>>#"]).jams() == [] }

test "a merge is blamed for the input that has to wait" {
  factory = filled([">>v<", "  #"])
  expect factory.jams() == [jam(:merge, 2, 0, 2)]
  expect factory.blame_at(at(0, 0)) == Blame { junction: at(2, 0), cause: :merge }
  expect factory.blame_at(at(each(2, 3, 9), 0)) is none
}

test "a dead end is blamed, and not the merge that it has backed up" {
  factory = filled([">>v<", "  >>"])
  expect factory.jams() == [jam(:dead_end, 3, 1, 6)]
}

test "a sorter is blamed only while its front item has nowhere to go" {
  var factory = filled([">> #"])
  factory.lay(at(2, 0), sorter(1, :south, :east))
  factory.put(at(2, 0), 0, 1)
  expect factory.jams() == [jam(:dead_end, 2, 0, 3)]
  expect factory.pick(at(2, 0), 0) == 1
  factory.put(at(2, 0), 0, 2)
  expect factory.jams() == []
}

test "one tile can be listed twice, as a dead end and as a merge" {
  var factory = Factory(slots_per_belt: 2)
  (merge, north, west) = (at(0, 0), at(0, -1), at(-1, 0))
  for tile in [merge, north, west] {
    factory.lay(tile, :belt(if tile == north { :south } else { :east }))
    factory.put(tile, 1, 0)
  }

  factory.put(west, 0, 0)
  expect factory.jams() == [jam(:dead_end, 0, 0, 1), jam(:merge, 0, 0, 2)]
  expect factory.blame_at(west) == Blame { junction: merge, cause: :merge }
  expect factory.blame_at(north) is none

  factory.tick()
  expect factory.jams() == [jam(:dead_end, 0, 0, 4)]
  expect factory.blame_at(west) == Blame { junction: merge, cause: :dead_end }
}
