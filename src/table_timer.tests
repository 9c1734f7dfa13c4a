import ./quota { Limit }
import ./schedule { Need }

// Every client is new, and has been asked for its counts.
fn sizing(clients: Size) -> Schedule {
  ample = Limit { requests: 99, seconds: 60 }
  var asking = Schedule(ample, ample, List.filled(clients, Need.sizing), Clock.monotonic())
  while asking.start_next() is not none {}
  asking
}

// Gives the client its counts, and returns whether a table is then printed.
fn prints_after_counts(edit timer: TableTimer, edit asking: Schedule, client: Size) -> Bool {
  asking.end_in_success(client, asking.now())
  asking.set_need(client, :requests(5))
  timer.note_counts(asking)
  is_printed = timer.should_print(asking)
  if is_printed { timer.note_printed(asking.now()) }
  is_printed
}

test "the first table waits for the counts that are on their way, and the next for ten minutes" {
  var timer = TableTimer(), asking = sizing(2)
  expect not timer.should_print(asking)
  expect timer.next_alarm(asking.now()) == MonotonicTime.distant_future()
  expect not prints_after_counts(edit timer, edit asking, 0)
  expect prints_after_counts(edit timer, edit asking, 1)
  expect timer.next_alarm(asking.now()) == asking.now() + 10m
}

test "of the clients whose counts come late, only the first and the last bring a table" {
  var timer = TableTimer(), asking = sizing(4)
  asking.advance(asking.now() + 2s)
  expect timer.should_print(asking)
  timer.note_printed(asking.now())
  for client, is_printed in [true, false, false, true] {
    expect prints_after_counts(edit timer, edit asking, client) == is_printed
  }
}
