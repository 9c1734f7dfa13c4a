test "a request takes up room until a period after it ended" {
  start = Clock.monotonic()
  var window = Window(Limit { requests: 2, seconds: 10 }, start)
  window.start()
  window.advance(start + 1m)
  expect window.room() == 1

  window.finish(start + 1m)
  window.advance(start + 70s - 1us)
  expect window.room() == 1 and window.next_expiry() == start + 70s
  window.advance(start + 70s)
  expect window.room() == 2
}

test "a request that may arrive late doesn't delay the expiry of the next" {
  start = Clock.monotonic()
  var window = Window(Limit { requests: 2, seconds: 10 }, start)
  for delay in [30s, 1s] {
    window.start()
    window.finish(start + delay)
  }

  window.advance(start + 11s)
  expect window.room() == 1
}
