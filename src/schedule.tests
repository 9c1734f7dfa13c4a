import ./quota { Positive }

fn per_minute(requests: Positive) -> Limit { Limit { requests, seconds: 60 } }

fn schedule_of(firm: Limit, client: Limit, needs: [Need]) -> Schedule {
  Schedule(firm, client, needs, Clock.monotonic())
}

// Starts all that may start now.
fn Schedule.start_all(edit self) -> List<Size> {
  var started = List<Size>()
  while @start_next() is some(client) { started.push(client) }
  started
}

// The same, but each is answered at once.
fn Schedule.serve_all(edit self) -> List<Size> {
  var served = List<Size>()
  while @start_next() is some(client) {
    served.push(client)
    @end_in_success(client, @now())
    @set_need(client, match @lanes[client].need {
      :requests(left) if left > 1 => :requests(left - 1)
      else => :nothing
    })
  }

  served
}

test "sizing comes first, then pulls and rechecks by deadline, and then deferred rechecks" {
  needs: List<Need> = [:deferred_recheck, :requests(2), :nothing, :recheck, :requests(1), :sizing]
  var schedule = schedule_of(per_minute(99), per_minute(99), needs)
  expect schedule.serve_all() == [5, 1, 1, 3, 4, 0]
  expect not schedule.has_work()
}

test "what one client can't use goes to the next, up to the firm's limit" {
  var schedule = schedule_of(per_minute(5), per_minute(2), [:requests(9); 4])
  for _ in 0..2 {
    expect schedule.serve_all() == [0, 0, 1, 1, 2]
    expect schedule.next_change() == schedule.now() + 1m
    schedule.advance(schedule.next_change())
  }
}

test "a failure pauses one client, and the firm's pause stops them all" {
  var schedule = schedule_of(per_minute(99), per_minute(9), [:requests(5); 2])
  start = schedule.now()
  expect schedule.start_next() == 0
  schedule.end_in_failure(0, start, wait: 20s)
  expect schedule.start_all() == [1]

  schedule.end_in_firm_pause(1, start, 10s)
  expect schedule.next() is none and schedule.next_change() == start + 10s
  schedule.advance(start + 10s)
  expect schedule.start_all() == [1]
  schedule.end_in_success(1, start + 10s)
  expect schedule.next_change() == start + 20s
}

test "room is kept for an urgent client while it waits for an answer, but only what it needs" {
  var tight = schedule_of(per_minute(5), per_minute(9), [:requests(5); 3])
  expect tight.start_all() == [0]
  var ample = schedule_of(per_minute(6), per_minute(9), [:requests(5); 3])
  expect ample.start_all() == [0, 1]
}

test "room is kept for the rereading that an urgent recheck or recount may lead to" {
  urgent = each(Need.recheck, :recount(1))
  behind = each(Need.requests(5), :recount(5), :recheck, :deferred_recheck)
  var schedule = schedule_of(per_minute(5), per_minute(9), [urgent, behind])
  expect schedule.start_all() == [0]
  schedule.end_in_success(0, schedule.now())
  schedule.set_need(0, :nothing)
  expect schedule.start_all() == [1]
}

test "room is kept for an urgent client in later windows too" {
  var schedule = schedule_of(per_minute(5), Limit { requests: 5, seconds: 30 }, [:requests(99); 2])
  for _ in 0..4 {
    expect schedule.serve_all() == [0; 5]
    schedule.advance(schedule.now() + 1m)
  }

  expect schedule.start_all() == [0]
}

test "a daily quota is kept for an urgent client that waits out its limit for each minute" {
  daily = Limit { requests: 7, seconds: 86_400 }
  var schedule = schedule_of(daily, per_minute(2), [:requests(6); 3])
  expect schedule.serve_all() == [0, 0, 1]
  schedule.advance(schedule.next_change())
  expect schedule.serve_all() == [0, 0]
}

test "no room is kept for what a client used in an earlier run" {
  var schedule = schedule_of(per_minute(5), Limit { requests: 2, seconds: 30 }, [:requests(9); 2])
  for _ in 0..2 { schedule.count_earlier(0, schedule.now()) }
  expect schedule.serve_all() == [1]
}

test "no room is kept for a client that has used up its day" {
  daily = Limit { requests: 2, seconds: 86_400 }
  var schedule = schedule_of(per_minute(3), daily, [:requests(6); 3])
  expect schedule.serve_all() == [0, 0, 1]
  schedule.advance(schedule.next_change())
  expect schedule.serve_all() == [1, 2, 2]
}

test "a client that hangs loses its room after two seconds" {
  var schedule = schedule_of(per_minute(5), per_minute(9), [:requests(5); 2])
  expect schedule.start_all() == [0]
  expect schedule.next_change() == schedule.now() + 2s
  schedule.advance(schedule.next_change())
  expect schedule.start_all() == [1]
}

test "a slow client keeps only the room that it has time to use" {
  var schedule = schedule_of(per_minute(5), per_minute(9), [:requests(9); 2])
  expect schedule.start_next() == 0
  schedule.advance(schedule.now() + 20s)
  schedule.end_in_success(0, schedule.now())
  expect schedule.start_next() == 0

  // Its first request counts until 80 s, and by then it has sent four.
  expect schedule.serve_all() == [1]
}

// Two new clients' first answers took these times, and then come three rechecks.
fn rechecks_at_once(first_answers: [Duration; 2]) -> List<Size> {
  needs: List<Need> = [:sizing, :sizing, :recheck, :recheck, :recheck]
  var schedule = schedule_of(per_minute(8), per_minute(9), needs)
  for client, taken in first_answers {
    expect schedule.start_next() == client
    schedule.advance(schedule.now() + taken)
    schedule.end_in_success(client, schedule.now())
    schedule.set_need(client, :nothing)
  }

  schedule.start_all()
}

test "a recheck keeps only the room that the quickest client would have time to use" {
  expect rechecks_at_once([20s, 20s]) == [2, 3]
  expect rechecks_at_once([20s, 1s]) == [2] and rechecks_at_once([1s, 20s]) == [2]
}

type Small = Int where 1 <= it <= 4
type Client = Int where 0 <= it <= 2

type Step =
  | start
  | pass(seconds: Small)
  | answer(Client, arrived_at_once: Bool)
  | lose(Client, Small)

fn fits(arrivals: [MonotonicTime], limit: Limit) -> Bool {
  arrivals.all(
    first => arrivals.count(at => first <= at < first + 1s * limit.seconds) <= limit.requests
  )
}

test "whenever the requests arrive, the service sees neither limit exceeded" (
  sizes: [Small; 4],
  steps: List<Step>,
) {
  firm = Limit { requests: sizes[0], seconds: sizes[1] }
  own = Limit { requests: sizes[2], seconds: sizes[3] }
  var schedule = schedule_of(firm, own, [:requests(2); 3])
  var arrivals = List.filled(3, List<MonotonicTime>())
  for step in steps {
    now = schedule.now()
    match step {
      :start => _ = schedule.start_all()
      :pass(seconds) => schedule.advance(now + 1s * seconds)
      :answer(client, arrived_at_once) => if schedule.lanes[client].sent_at is some(sent_at) {
        arrivals[client].push(if arrived_at_once { sent_at } else { now })
        schedule.end_in_success(client, now)
      }
      :lose(client, delay) => if schedule.lanes[client].sent_at is not none {
        arrivals[client].push(now + 1s * delay)
        schedule.end_in_failure(client, now + 4s)
      }
    }
  }

  expect arrivals.all(times => fits(times, own))
  expect fits(arrivals.flat_map(times => times), firm)
}
