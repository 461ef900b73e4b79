import random

fn last_reached(links: Map<LaneId, LaneId>, first: LaneId) -> LaneId {
  var id = first
  while links.get(id) is some(source) { id = source }
  id
}

test "a lane's root is where its links end, however they're made and cut" (seed: u64) {
  var rng = random.new(seed), forest = Forest(), links = Map<LaneId, LaneId>()
  count = each(4, 30)
  for _ in 0..400 {
    id = u32(rng.between(1, count))

    // Most links are to the next lane, so that there are long lines as well as branches.
    source = links.get(id) else if rng.chance(0.7) { id + 1 } else { u32(rng.between(1, count)) }
    match rng.below(8) {
      0 => {
        forest.cut(id)
        _ = links.swap_remove(id)
      }
      1..=4 if last_reached(links, source) != id => {
        links[id] = source
        expect forest.link(id, source) == last_reached(links, id)
      }
      else => { expect forest.root_of(id) == last_reached(links, id) }
    }
  }
}
