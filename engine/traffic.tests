// These lanes are linked by hand, and each holds the items that it's given, front first.
fn Traffic.holding(edit self, slots: [Kind?]) -> LaneId {
  id = @add(slots.size, nowhere)
  for slot, item in slots {
    if item is some(kind) { expect @put(id, slot, kind) }
  }

  id
}

fn Traffic.sink(edit self) -> LaneId {
  @add(0, Ends { front: Tile { x: 1, y: 0 }, back: Tile { x: 1, y: 0 } })
}

fn Traffic.link(edit self, id: LaneId, direction: Direction, target: LaneId) {
  exit = inlet(target, direction.opposite())
  @set_exits(id, Exits { first: exit, second: exit })
}

fn Traffic.seen(self, id: LaneId) -> List<Kind?> {
  List.filled_by(@size(id), slot => @get(id, slot))
}

// With new shortcuts each time, a search for loops takes every step.
fn Traffic.step(edit self, departures: [Departure] = []) {
  var shortcuts = Shortcuts()
  @tick(edit shortcuts, departures)
}

// The first page is never looked at.
fn Traffic.awake_count(self) -> Size { @awake[1..].count(is_awake => is_awake) }

test "an item crosses one slot a tick, and is then delivered" {
  var traffic = Traffic(each(1, 64))
  back = traffic.holding([none, 7])
  front = traffic.holding([none])
  traffic.link(back, :east, front)
  traffic.link(front, :east, traffic.sink())
  for _ in 0..5 { traffic.step() }
  expect traffic.take_deliveries() == [Delivery { tick: 3, sink: Tile { x: 1, y: 0 }, kind: 7 }]
  expect traffic.awake_count() == 0
}

test "stalled lanes sleep, and all start in the tick that the way opens" {
  var traffic = Traffic(each(1, 64))
  back = traffic.holding([4, 5, none])
  middle = traffic.holding([2, 3])
  front = traffic.holding([1])
  traffic.link(back, :east, middle)
  traffic.link(middle, :east, front)
  traffic.step()
  expect traffic.awake_count() == 0

  traffic.link(front, :east, traffic.sink())
  traffic.step()
  expect traffic.seen(front) + traffic.seen(middle) + traffic.seen(back) == [2, 3, 4, 5, none, none]
}

test "two lanes take turns to enter a third" {
  var traffic = Traffic(each(1, 64))
  merged = traffic.holding([none])
  traffic.link(merged, :east, traffic.sink())
  traffic.link(traffic.holding([1, 2, 3, 4]), :south, merged)
  traffic.link(traffic.holding([11, 12]), :north, merged)
  for _ in 0..7 { traffic.step() }
  expect traffic.take_deliveries().map(delivery => delivery.kind) == [1, 11, 2, 12, 3, 4]
}

test "a full loop of one lane keeps turning" {
  var traffic = Traffic(each(1, 64))
  ring = traffic.holding([1, 2, 3])
  traffic.link(ring, :east, ring)
  for _ in 0..4 { traffic.step() }
  expect traffic.seen(ring) == [2, 3, 1]
}

test "a full loop of two lanes turns until a third has its turn to enter" {
  var traffic = Traffic(each(1, 64))
  top = traffic.holding([1, 2])
  bottom = traffic.holding([3, 4])
  traffic.link(top, :east, bottom)
  traffic.link(bottom, :west, top)
  traffic.step()
  expect traffic.seen(top) + traffic.seen(bottom) == [2, 3, 4, 1]

  traffic.link(traffic.holding([9]), :south, top)
  traffic.step()
  expect traffic.seen(top) + traffic.seen(bottom) == [2, 3, 4, 1]
  expect traffic.awake_count() == 0
}

// Each lane has a page to itself, and all of them are asleep when this returns.
fn stalled_line() -> (Traffic, [LaneId; 3]) {
  var traffic = Traffic(lanes_per_page: 1)
  line = [traffic.holding([1, 2]), traffic.holding([3, 4]), traffic.holding([5, none])]
  traffic.link(line[2], :east, line[1])
  traffic.link(line[1], :east, line[0])
  traffic.step()
  expect traffic.awake_count() == 0
  (traffic, line)
}

test "picking an item wakes its lane, and those behind it" {
  var (traffic, line) = stalled_line()
  slot = each(0, 1)
  expect traffic.pick(line[0], slot) == u16(slot + 1)
  traffic.step()
  expect line.flat_map(id => traffic.seen(id)) == [u16(2 - slot), 3, 4, 5, none, none]
}

test "an item that's put behind a gap wakes its lane" {
  var (traffic, line) = stalled_line()
  expect traffic.pick(line[2], 0) == 5
  traffic.step()
  expect traffic.awake_count() == 0 and traffic.put(line[2], 1, 6)
  traffic.step()
  expect traffic.seen(line[2]) == [6, none]
}

test "a stalled line starts to turn when its ends are linked, and its last gap is filled" {
  var (traffic, line) = stalled_line()
  is_linked_first = each(true, false)
  if is_linked_first { traffic.link(line[0], :east, line[2]) }
  expect traffic.put(line[2], 1, 6)
  if not is_linked_first {
    traffic.step()
    expect traffic.awake_count() == 0
    traffic.link(line[0], :east, line[2])
  }

  for _ in 0..2 { traffic.step() }
  expect line.flat_map(id => traffic.seen(id)) == [3, 4, 5, 6, 1, 2]
}

test "a locked loop wakes when the item that had the turn is picked" {
  var traffic = Traffic(lanes_per_page: 1)
  (top, bottom, spur) = (traffic.holding([1, 2]), traffic.holding([3, 4]), traffic.holding([9]))
  traffic.link(top, :east, bottom)
  traffic.link(bottom, :west, top)
  traffic.link(spur, :south, top)
  traffic.step()
  expect traffic.awake_count() == 0 and traffic.pick(spur, 0) == 9
  traffic.step()
  expect traffic.seen(top) + traffic.seen(bottom) == [2, 3, 4, 1]
}

test "a large kind only widens the queues once its put is accepted" {
  var traffic = Traffic()
  lane = traffic.holding([1, none])
  expect not traffic.put(lane, 0, 300)
  expect traffic.width == 2
  expect traffic.put(lane, 1, 300)
  expect traffic.width == 16 and traffic.seen(lane) == [1, 300]
}

// A full splitter, whose ways lead to two empty lanes.
fn forked(mode: SplitMode) -> (Traffic, LaneId, [LaneId; 2]) {
  var traffic = Traffic(lanes_per_page: 1)
  splitter = traffic.holding([1, 2, 3])
  ways = [traffic.holding([none]), traffic.holding([none])]
  (first, second) = (inlet(ways[0], :west), inlet(ways[1], :north))
  traffic.set_exits(splitter, Exits { choice: choice.new_splitter, mode, first, second })
  (traffic, splitter, ways)
}

test "a splitter's item goes the way that it's steered, and the next one waits at both" {
  mode = each(SplitMode.all)
  way = each(Way.all)
  var (traffic, splitter, ways) = forked(mode)
  traffic.step([Departure { lane: splitter, way }])
  expect ways.flat_map(id => traffic.seen(id)) == if way is :first { [1, none] } else { [none, 1] }
  expect ways.all(id => gate.is_waited_for(traffic.gate(id)))
  expect lane_of(traffic.wanted(splitter)) == ways[Int(mode is :even and way is :first)]
}

test "a splitter sleeps once both of its ways are blocked" {
  var (traffic, splitter, _) = forked(each(SplitMode.all))
  for way in Way.all { traffic.step([Departure { lane: splitter, way }]) }
  traffic.step()
  expect traffic.awake_count() == 0 and traffic.seen(splitter) == [3, none, none]
}
