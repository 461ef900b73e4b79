test "a steady flow keeps its order, and needs no more memory" {
  var queue = Queue()
  length = each(1, 10, 40)
  for kind in 0..length { queue.push_back(u16(kind)) }
  for kind in 0..200 {
    expect queue.remove(0) == u16(kind)
    queue.push_back(u16(kind + length))
    expect queue.kinds.size <= 2 * length + least_worth_dropping
  }
}
