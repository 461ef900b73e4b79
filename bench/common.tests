test "scattered steps give each index once" {
  count = each(1, 500, 250_500)
  expect List.filled_by(count, step => scattered(step, count)).sorted()
    == List.filled_by(count, index => index)
}

test "a run is only too slow once it's over its limit" {
  check_time("a run", 5ms, 5ms)
  expect check_time("a run", 6ms, 5ms) fails TooSlow { micros: 6000, most_micros: 5000, .. }
}
