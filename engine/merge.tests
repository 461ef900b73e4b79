fn served(sides: [Direction], turns: Size) -> List<Direction> {
  var waiting = [false; 4], last_served = served_at_first, order = List<Direction>()
  for side in sides { waiting[Int(side)] = true }
  for _ in 0..turns {
    last_served = next_side(waiting, last_served) else break
    order.push(last_served)
  }

  order
}

expect served([], 2) == []
expect served([:west], 2) == [:west, :west]
expect served([:west, :north], 4) == [:north, :west, :north, :west]
expect served([:west, :south, :east], 4) == [:east, :south, :west, :east]
