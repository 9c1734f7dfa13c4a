// Writing a plan, and setting up the fake service to match it.
import json
import time
import server/scenarios { Peers, write_file }
import /src/fake_service { Service }
import /src/plan { Client, Plan }
import /src/quota { Limit, Positive }
import /src/samples

with scenarios, Peers = Service()

// The clients of the plan that `with_servers` starts with, the most urgent first.
pub const clients: List<Text> = ["acme", "birch", "cedar"]

// For generated tests, whose values have to be small to meet each other.
pub type Few = Int where 1 <= it <= 4

// Sets the service's limits, which the next plan that's written then has too.
pub fn set_limits(firm: Positive, client: Positive, seconds: Positive = 1) {
  Peers.firm_limit = Limit { requests: firm, seconds }
  Peers.client_limit = Limit { requests: client, seconds }
}

pub fn due_in(id: Str, time_left: Duration) -> Client {
  Client { id, deadline: Clock.now() + time_left }
}

pub fn due_at(id: Str, deadline: Str) -> Client {
  Client { id, deadline: time.parse(deadline) else panic("that's a time") }
}

// The plan has the service's months and limits, so set those first.
pub fn write_plan(wanted: [Client], page_size: Positive = 5, file: Str = "plan.json") {
  written = Plan {
    first_month: samples.month(Peers.months[0]),
    last_month: samples.month(Peers.months[Peers.months.size - 1]),
    firm_limit: Peers.firm_limit,
    client_limit: Peers.client_limit,
    page_size,
    clients: copy wanted,
  }

  write_file(file, json.encode(written))
}

// Writes a plan for clients of one size, and returns their ids, the most urgent first.
pub fn plan_alike(count: Size, month_size: Size, page_size: Positive = 5) -> List<Text> {
  ids = List.filled_by(count, rank => "client-{rank}")
  for id in ids { Peers.set_month_size(id, month_size) }
  write_plan(List.filled_by(count, rank => due_in(ids[rank], 1h * (rank + 1))), page_size)
  ids
}

// Has the service give totals for these months, and writes a plan to match. Its clients and limits
// are those of the folder from before sign-offs.
pub fn plan_period(first: Int, last: Int, file: Str = "plan.json") {
  set_limits(firm: 100, client: 20)
  Peers.months = List.filled_by(last - first + 1, at => first + at)
  both = [due_at("acme", "2027-01-11T09:00:00Z"), due_at("birch", "2027-01-12T17:00:00Z")]
  write_plan(both, page_size: 100, file)
}
