// These lanes are linked by hand, and each holds the items that it's given, front first.
fn Traffic.holding(edit self, slots: [Kind?]) -> LaneId {
  id = @add(slots.size, nowhere)
  for slot, item in slots {
    if item is some(kind) { expect @put(id, slot, kind) }
  }

  id
}

fn Traffic.sink(edit self) -> LaneId {
  @add(0, Ends { front: Tile { x: 1, y: 0 }, back: Tile { x: 1, y: 0 } })
}

fn Traffic.link(edit self, id: LaneId, direction: Direction, target: LaneId) {
  exit = inlet(target, direction.opposite())
  @set_exits(id, Exits { matching: exit, others: exit })
}

fn Traffic.slots(self, id: LaneId) -> List<Kind?> {
  List.filled_by(@size(id), slot => @get(id, slot))
}

// The first page is never looked at.
fn Traffic.awake_count(self) -> Size { @awake[1..].count(is_awake => is_awake) }

test "an item crosses one slot a tick, and is then delivered" {
  var traffic = Traffic()
  back = traffic.holding([none, 7])
  front = traffic.holding([none])
  traffic.link(back, :east, front)
  traffic.link(front, :east, traffic.sink())
  for _ in 0..5 { traffic.tick() }
  expect traffic.take_deliveries() == [Delivery { tick: 3, sink: Tile { x: 1, y: 0 }, kind: 7 }]
  expect traffic.awake_count() == 0
}

test "stalled lanes sleep, and all start in the tick that the way opens" {
  var traffic = Traffic()
  back = traffic.holding([4, 5, none])
  middle = traffic.holding([2, 3])
  front = traffic.holding([1])
  traffic.link(back, :east, middle)
  traffic.link(middle, :east, front)
  traffic.tick()
  expect traffic.awake_count() == 0

  traffic.link(front, :east, traffic.sink())
  traffic.tick()
  expect traffic.slots(front) + traffic.slots(middle) + traffic.slots(back)
    == [2, 3, 4, 5, none, none]
}

test "two lanes take turns to enter a third" {
  var traffic = Traffic()
  merged = traffic.holding([none])
  traffic.link(merged, :east, traffic.sink())
  traffic.link(traffic.holding([1, 2, 3, 4]), :south, merged)
  traffic.link(traffic.holding([11, 12]), :north, merged)
  for _ in 0..7 { traffic.tick() }
  expect traffic.take_deliveries().map(delivery => delivery.kind) == [1, 11, 2, 12, 3, 4]
}

test "a full loop of one lane keeps turning" {
  var traffic = Traffic()
  ring = traffic.holding([1, 2, 3])
  traffic.link(ring, :east, ring)
  for _ in 0..4 { traffic.tick() }
  expect traffic.slots(ring) == [2, 3, 1]
}

test "a full loop of two lanes turns until a third has its turn to enter" {
  var traffic = Traffic()
  top = traffic.holding([1, 2])
  bottom = traffic.holding([3, 4])
  traffic.link(top, :east, bottom)
  traffic.link(bottom, :west, top)
  traffic.tick()
  expect traffic.slots(top) + traffic.slots(bottom) == [2, 3, 4, 1]

  traffic.link(traffic.holding([9]), :south, top)
  traffic.tick()
  expect traffic.slots(top) + traffic.slots(bottom) == [2, 3, 4, 1]
  expect traffic.awake_count() == 0
}
