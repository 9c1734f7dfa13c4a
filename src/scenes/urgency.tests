// The earliest deadline gets the quota, and room is kept for it while it waits for an answer.
import server/scenarios { Peers, remove_file, run_command, start_command, wait }
import ../fake_service { Service }
import ../plan { Client }
import ../quota { Positive }
import ./helpers/commands { pull, wait_until_said, with_servers }
import ./helpers/folder { is_current, month_file }
import ./helpers/plans { Few, due_in, plan_alike, set_limits, write_plan }

with scenarios, Peers = Service()

// Writes a plan of one month for `u`, which is due in 30 s, and others that are due in half an
// hour.
fn plan_urgent(entries: Size, others: Size, entries_each: Size) {
  Peers.months = [1]
  rest = List.filled_by(others, rank => due_in("other-{rank}", 30m))
  for other in rest { Peers.set_month_size(other.id, entries_each) }
  Peers.set_month_size("u", entries)
  write_plan([due_in("u", 30s)] + rest, page_size: 100)
}

// Pulls until this client is complete, and returns how long that took and how many requests it
// sent.
fn pull_until_complete(id: Str) -> (Duration, Int) {
  start = Clock.now()
  earlier = Peers.requests_for(id)
  process = start_command("plan.json out")
  wait_until_said(process, "{id} is complete")
  process.signal(:kill)
  expect is_current(id)
  (Clock.now() - start, Peers.requests_for(id) - earlier)
}

test "under a limit per second, the most urgent client keeps its pace, and others use the rest" {
  (delay_ms, within) = each((550, 21s), (350, 14s))
  with_servers(() => {
    set_limits(firm: 10, client: 5)
    Peers.delay_ms = delay_ms
    plan_urgent(3000, others: 9, entries_each: 5000)
    (taken, requests) = pull_until_complete("u")
    expect taken < within
    expect requests == 32 and Peers.calls.size - requests >= 50
  })
}

test "an urgent client that has grown since a run got its counts doesn't wait for the next window" {
  seconds = each(60, 10)
  with_servers(() => {
    set_limits(firm: 6, client: 6, seconds: 5)
    Peers.delay_ms = 100
    plan_urgent(100, others: 5, entries_each: 500)
    expect run_command("plan.json out --for 2s").exit_code == 1
    expect Peers.calls.map(call => call.month) == [none; 6]

    wait(95s)
    set_limits(firm: 30, client: 20, seconds: seconds)
    Peers.totals_delays_ms["u"] = 1000
    plan_urgent(1500, others: 5, entries_each: 500)
    (taken, requests) = pull_until_complete("u")
    expect taken < 5s and requests == 17
  })
}

test "an urgent client that has grown since its ledger was moved doesn't wait for the next window" {
  // The simulated disk takes about half a second to log sixty requests, so it's only with the
  // slower answers that they could all be sent before the first is back.
  (delay_ms, within) = each((100, 3s), (1000, 9s))
  with_servers(() => {
    set_limits(firm: 60, client: 20, seconds: 60)
    Peers.delay_ms = delay_ms
    Peers.months = [1]
    ids = plan_alike(60, month_size: 100, page_size: 100)
    expect pull().exit_code == 0
    for id in ids { remove_file("out/ledgers/2026-01_2026-01/{id}.csv") }

    wait(24h)
    _ = plan_alike(60, month_size: 500, page_size: 100)
    (taken, requests) = pull_until_complete(ids[0])
    expect taken < within and requests == 7
  })
}

type WindowSeconds = Positive where 5 <= it <= 20

type Tenths = Int where 1 <= it <= 19  // A first answer that took longer would be overdue.

test "however long the totals take, an urgent client that fits in one window never waits" (
  seconds: WindowSeconds,
  own_totals: Tenths,
  others_totals: Tenths,
  was_counted: Bool,
) {
  with_servers(() => {
    Peers.delay_ms = 100
    if was_counted {
      set_limits(firm: 6, client: 6, seconds: 5)
      plan_urgent(100, others: 5, entries_each: 500)
      expect run_command("plan.json out --for 2s").exit_code == 1
      wait(95s)
    }

    set_limits(firm: 30, client: 20, seconds: seconds)
    plan_urgent(1500, others: 5, entries_each: 500)
    Peers.totals_delays_ms["u"] = 100 * own_totals
    for rank in 0..5 { Peers.totals_delays_ms["other-{rank}"] = 100 * others_totals }

    // It takes the totals twice and 15 pages, and the disk takes a little time too.
    expect pull_until_complete("u").0 < 100ms * (2 * own_totals + 15) + 1s
  })
}

// ## Whatever earlier runs left

// What earlier runs have left of a client with one month of two pages, and how many requests it
// takes to bring that up to date.
table Past                | requests: Size {
  never_seen              | 4
  unfinished              | 4
  unfinished_and_grown    | 7
  unfinished_and_shrunk   | 3
  ledger_moved            | 1
  ledger_moved_and_edited | 4
  saved                   | 1
  saved_and_edited        | 4
  just_saved              | 1
}

// What the folder has of a client as a pull starts, and how soon that client is due.
data Situation { past: Past, days_left: Few }

// Runs the pulls, and makes the edits, that give each client its past.
fn run_earlier_pulls(ids: [Text], situations: [Situation]) {
  set_limits(firm: 99, client: 99)
  Peers.months = [1]
  for at, id in ids {
    Peers.set_month_size(id, 10)
    if situations[at].past is :never_seen { continue }
    write_plan([due_in(id, 1h)])
    expect pull().exit_code == 0
    past = situations[at].past
    if past is :saved_and_edited | :ledger_moved_and_edited {
      Peers.edit_entry(id, month: 1, cents: 1)
    }

    if past is :saved | :saved_and_edited | :just_saved { continue }
    remove_file("out/ledgers/2026-01_2026-01/{id}.csv")
    if past is :ledger_moved | :ledger_moved_and_edited { continue }
    remove_file(month_file(id, 1))
    if past is :unfinished_and_grown { Peers.set_month_size(id, 25) }
    if past is :unfinished_and_shrunk { Peers.set_month_size(id, 5) }
  }

  wait(9m)
  for at, id in ids {
    if situations[at].past is not :just_saved { continue }
    write_plan([due_in(id, 1h)])
    expect pull().exit_code == 0
  }

  wait(2m)
}

// Who should get each request of the quota.
fn fair_line(ids: [Text], situations: [Situation]) -> List<Text> {
  var first = List<Text>(), by_deadline = List<Text>(), last = List<Text>()
  for at in List.filled_by(ids.size, at => at).sorted_by(at => (situations[at].days_left, at)) {
    past = situations[at].past
    for request in 0..past.requests {
      match past {
        :never_seen if request == 0 => first.push(ids[at])
        :just_saved => last.push(ids[at])
        else => by_deadline.push(ids[at])
      }
    }
  }

  first + by_deadline + last
}

test "whatever earlier runs left, each minute's quota goes to the earliest deadlines" (
  situations: [Situation; 4],
  per_minute: Few,
  has_slow_answers: Bool,
) {
  ids: List<Text> = ["a", "b", "c", "d"]
  with_servers(() => {
    run_earlier_pulls(ids, situations)
    set_limits(firm: per_minute, client: 99, seconds: 60)
    Peers.delay_ms = if has_slow_answers { 200 } else { 0 }
    earlier = Peers.calls.size
    start = Clock.now()
    write_plan(List.filled_by(ids.size, at => Client {
      id: ids[at],
      deadline: start + 24h * situations[at].days_left,
    }))

    expect pull().exit_code == 0 and ids.all(id => is_current(id))
    minutes = Peers.calls[earlier..].chunks_by(call => (call.at - start) / 1m)
    expect minutes.map(calls => calls.map(call => call.client).sorted())
      == fair_line(ids, situations).chunks(per_minute).map(turns => turns.sorted())
  })
}
