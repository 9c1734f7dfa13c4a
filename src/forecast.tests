import ./quota { Limit, Positive }

// The firm may make 5 requests a minute, and each client 3.
fn schedule_of(needs: [schedule.Need]) -> Schedule {
  firm = Limit { requests: 5, seconds: 60 }
  Schedule(firm, Limit { requests: 3, seconds: 60 }, needs, Clock.monotonic())
}

test "both limits shape the forecast" {
  expect estimates(schedule_of([:requests(7), :requests(4), :nothing, :requests(5)]))
    == [:done_in(2m), :done_in(1m), :done_in(0s), :done_in(3m)]
}

test "a paused client is expected late, and the others aren't" {
  var paused = schedule_of([:requests(3), :requests(3)])
  expect paused.start_next() == 0
  paused.end_in_failure(0, paused.now(), wait: 1h)
  expect estimates(paused) == [:done_in(1h), :done_in(0s)]
}

test "the time that answers have taken counts for every client" {
  var slow = schedule_of([:requests(2), :requests(2)])
  expect slow.start_next() == 0
  slow.advance(slow.now() + 1s)
  slow.end_in_success(0, slow.now())
  expect estimates(slow) == [:done_in(2s), :done_in(2s)]
}

test "one slow answer at the start doesn't spoil a waiting client's forecast" {
  var busy = schedule_of([:sizing, :requests(2)])
  for taken in [20s, 0s, 0s, 0s] {
    client = busy.start_next() else panic("there's room for four requests")
    busy.advance(busy.now() + taken)
    busy.end_in_success(client, busy.now())
    busy.set_need(0, :deferred_recheck)
  }

  busy.set_need(1, :nothing)
  expect estimates(busy)[0] is :done_in(time) and time < 10s
}

test "a client of unknown or absurd size only gets a lower bound" {
  expect estimates(schedule_of([:sizing, :requests(1 << 40)]), step_limit: 5)
    == [:more_than(0s), :more_than(1m)]
}

// Each client needs 100 requests, and each answer takes `latency`.
fn most_urgent_of(clients: Size, firm: Limit, own: Limit, latency: Duration = 1s) -> Duration {
  var busy =
    Schedule(firm, own, List.filled(clients, schedule.Need.requests(100)), Clock.monotonic())
  expect busy.start_next() == 0
  busy.advance(busy.now() + latency)
  busy.end_in_success(0, busy.now())
  :done_in(time) = estimates(busy)[0] else panic("its size is known")
  time
}

test "over many windows, the most urgent client finishes as soon as it would alone" {
  firm = Limit { requests: each(1, 5, 20, 70), seconds: each(60, 3600) }
  own = Limit { requests: each(2, 9, 30), seconds: each(60, 3600) }
  delay = most_urgent_of(8, firm, own) - most_urgent_of(1, firm, own)
  if own.seconds <= firm.seconds {
    expect delay == 0s
  } else {
    // Each time it uses up a longer limit of its own it's blocked, and gives up its room. Getting
    // that back can take one of the firm's periods, and an answer.
    expect delay <= (firm.period() + 1s) * (100 / own.requests)
  }
}

type Requests = Positive where it <= 30
type Seconds = Positive where it <= 12
type Hundredths = Int where 1 <= it <= 400

test "whatever the periods and the service's speed, the most urgent client is as fast as alone" (
  requests: [Requests; 2],
  seconds: [Seconds; 2],
  hundredths: Hundredths,
) {
  firm = Limit { requests: requests[0], seconds: seconds[0] }

  // A client that used up a longer limit of its own would be blocked, as above.
  own = Limit {
    requests: requests[1] + if seconds[1] > seconds[0] { 101 } else { 0 },
    seconds: seconds[1],
  }

  latency = 10ms * hundredths
  expect most_urgent_of(12, firm, own, latency) == most_urgent_of(1, firm, own, latency)
}
