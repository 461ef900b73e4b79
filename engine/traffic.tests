// These lanes are linked by hand, and each holds the items that it's given, front first.
fn Traffic.add(edit self, direction: Direction, slots: [Kind?]) -> LaneId {
  var track = Track(slots.size)
  for slot, item in slots {
    if item is some(kind) { expect track.put(slot, kind) }
  }

  id = @lanes.add(Lane { track, front: Tile { x: 0, y: 0 }, front_piece: :belt(direction) })
  @wake(id)
  id
}

fn Traffic.link(edit self, id: LaneId, direction: Direction, exit: Exit) {
  @lanes.at(id).exits[Int(direction)] = exit
  if exit is :lane(target) { @lanes.at(target).feeders[Int(direction.opposite())] = id }
  @wake(id)
}

fn Traffic.slots(self, id: LaneId) -> List<Kind?> {
  track = @lanes.at(id).track
  List.filled_by(track.size, slot => track.get(slot))
}

test "an item crosses one slot a tick, and is then delivered" {
  var traffic = Traffic()
  back = traffic.add(:east, [none, 7])
  front = traffic.add(:east, [none])
  traffic.link(back, :east, :lane(front))
  traffic.link(front, :east, :sink)
  for _ in 0..5 { traffic.tick() }
  expect traffic.deliveries == [Delivery { tick: 3, sink: Tile { x: 1, y: 0 }, kind: 7 }]
  expect traffic.awake_count() == 0
}

test "stalled lanes sleep, and all start in the tick that the way opens" {
  var traffic = Traffic()
  back = traffic.add(:east, [4, 5, none])
  middle = traffic.add(:east, [2, 3])
  front = traffic.add(:east, [1])
  traffic.link(back, :east, :lane(middle))
  traffic.link(middle, :east, :lane(front))
  traffic.tick()
  expect traffic.awake_count() == 0

  traffic.link(front, :east, :sink)
  traffic.tick()
  expect traffic.slots(front) + traffic.slots(middle) + traffic.slots(back)
    == [2, 3, 4, 5, none, none]
}

test "two lanes take turns to enter a third" {
  var traffic = Traffic()
  merged = traffic.add(:east, [none])
  traffic.link(merged, :east, :sink)
  traffic.link(traffic.add(:south, [1, 2, 3, 4]), :south, :lane(merged))
  traffic.link(traffic.add(:north, [11, 12]), :north, :lane(merged))
  for _ in 0..7 { traffic.tick() }
  expect traffic.deliveries.map(delivery => delivery.kind) == [1, 11, 2, 12, 3, 4]
}

test "a full loop of one lane keeps turning" {
  var traffic = Traffic()
  ring = traffic.add(:east, [1, 2, 3])
  traffic.link(ring, :east, :lane(ring))
  for _ in 0..4 { traffic.tick() }
  expect traffic.slots(ring) == [2, 3, 1]
}

test "a full loop of two lanes turns until a third has its turn to enter" {
  var traffic = Traffic()
  top = traffic.add(:east, [1, 2])
  bottom = traffic.add(:west, [3, 4])
  traffic.link(top, :east, :lane(bottom))
  traffic.link(bottom, :west, :lane(top))
  traffic.tick()
  expect traffic.slots(top) + traffic.slots(bottom) == [2, 3, 4, 1]

  traffic.link(traffic.add(:south, [9]), :south, :lane(top))
  traffic.tick()
  expect traffic.slots(top) + traffic.slots(bottom) == [2, 3, 4, 1]
  expect traffic.awake_count() == 0
}
