// Says when each client will be finished, by running a copy of the schedule ahead.
import ./schedule { Schedule }

// Record counts come from the service, and an absurd one mustn't stall the pull.
const max_steps = 1_000_000

pub type Estimate =
  | done_in(Duration)
  | more_than(Duration)  // its size isn't known, or it's further off than `max_steps`

// Supposes that from now on nothing fails or is edited, and that answers take as long as they have.
pub fn estimates(take ahead: Schedule, step_limit: Int = max_steps) -> List<Estimate> {
  start = ahead.now()
  answer_times = ahead.lanes.map(lane => lane.speed.time_to_expect(ahead.speed))
  var known: List<Estimate?> =
    ahead.lanes.map(lane => if lane.need is :nothing { Estimate.done_in(0s) } else { none })
  for _ in 0..step_limit {
    if not ahead.has_work() { break }
    while ahead.start_next() is not none {}

    change = ahead.next_change()
    if first_answer(ahead, answer_times) is some((at, client)) and at <= change {
      ahead.advance(max(at, ahead.now()))
      known[client] = answer(edit ahead, client, ahead.now() - start)
    } else {
      ahead.advance(change)
    }
  }

  known.map(estimate => estimate else :more_than(ahead.now() - start))
}

fn first_answer(ahead: Schedule, answer_times: [Duration]) -> (MonotonicTime, Size)? {
  var first: (MonotonicTime, Size)? = none
  for client, lane in ahead.lanes {
    due = (lane.sent_at else continue) + answer_times[client]
    if first is some((earliest, _)) and earliest <= due { continue }
    first = (due, client)
  }

  first
}

// Returns the client's estimate if this was the last request that it's known to need.
fn answer(edit ahead: Schedule, client: Size, elapsed: Duration) -> Estimate? {
  ahead.end_in_success(client, ahead.now())
  need = ahead.lanes[client].need
  if need is :requests(left) | :recount(left) and left > 1 {
    ahead.set_need(client, :requests(left - 1))
    return none
  }

  ahead.set_need(client, :nothing)
  if need is :sizing { :more_than(elapsed) } else { :done_in(elapsed) }
}
