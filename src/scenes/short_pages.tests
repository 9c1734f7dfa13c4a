// A service that sends fewer entries in a page than it's asked for.
import json
import server/scenarios {
  CommandResult, FakeResponse, Peers, run_command, start_command, wait, write_file,
}
import ../fake_service { Service }
import ../samples
import ./helpers/commands { pull, pull_until_killed, with_servers }
import ./helpers/folder { is_current }
import ./helpers/output {
  came_true, expected_at, finished_at, is_done_within, last_row, table_times, tables_in,
}
import ./helpers/plans { Few, clients, due_in, plan_alike, set_limits, write_plan }

with scenarios, Peers = Service()

fn send_pages_of(size: Size) {
  Peers.max_page = size
  Peers.delay_ms = 100
}

fn requests_shown(result: CommandResult, id: Str) -> Int? {
  last_row(result, id).words().get(2)?.to_int()
}

test "short pages don't hand the most urgent client's quota to the others" {
  with_servers(() => {
    set_limits(firm: 40, client: 40, seconds: 10)
    send_pages_of(10)
    Peers.months = [1, 2, 3, 4]
    ids = plan_alike(6, month_size: 100, page_size: 100)
    for month in [3, 4] { Peers.set_entries(ids[0], month, []) }
    expect pull().exit_code == 0 and ids.all(id => is_current(id))
    expect Peers.requests_for(ids[0]) == 22 and is_done_within(ids[0], 5s)
  })
}

test "the forecast allows for short pages, and so does that of a restart that sends nothing" {
  with_servers(() => {
    set_limits(firm: 10, client: 10, seconds: 60)
    send_pages_of(10)
    Peers.set_month_size("acme", 100)
    Peers.set_month_size("birch", 1000)
    write_plan([due_in("acme", 10m), due_in("birch", 20m)], page_size: 100)
    for _ in 0..2 {
      result = run_command("plan.json out --for 5s")
      expect result.exit_code == 1 and Peers.calls.size == 10
      for (id, requests, minutes, is_late) in [("acme", 32, 4, false), ("birch", 302, 34, true)] {
        row = last_row(result, id)
        expect requests_shown(result, id) == requests and row.ends_with("(late)") == is_late
        expect expected_at(row) is some(at) and (at - Peers.calls[0].at - 1m * minutes).abs() < 1m
      }
    }
  })
}

test "a page that's short because entries were deleted doesn't spoil the others' forecast" {
  with_servers(() => {
    set_limits(firm: 5, client: 5, seconds: 60)
    Peers.months = [1]
    Peers.set_month_size("acme", 150)
    Peers.set_month_size("birch", 1000)
    for (number, size) in [(3, 5), (4, 0)] {
      body = json.object().put("entries", copy samples.entries(1, 100 + size)[100..]).finish()
      Peers.single_overrides[("acme", number)] = FakeResponse { body }
    }

    write_plan([due_in("acme", 1h), due_in("birch", 2h)], page_size: 100)
    result = run_command("plan.json out --for 5s")
    expect Peers.pages_read("acme") == [3] and requests_shown(result, "birch") == 12
    expect table_times(result).size == 2
  })
}

test "a size that was learned outlasts a kill, and when it's raised no table is printed" {
  with_servers(() => {
    set_limits(firm: 5, client: 5, seconds: 60)
    send_pages_of(10)
    Peers.months = [1]
    ids = plan_alike(2, month_size: 1000, page_size: 100)
    pull_until_killed(1s)
    scenarios.power_loss()
    expect requests_shown(run_command("plan.json out --for 5s"), ids[1]) == 102

    wait(2m)
    send_pages_of(50)
    result = run_command("plan.json out --for 5s")
    expect requests_shown(result, ids[1]) == 22 and table_times(result).size == 2
  })
}

test "a size that can't be saved stops no client" {
  with_servers(() => {
    send_pages_of(10)
    ids = plan_alike(1, month_size: 20, page_size: 100)
    process = start_command("plan.json out")
    wait(50ms)
    write_file("out/page-size.json/in-the-way", "")
    expect process.wait_for_exit(10m) == 0 and is_current(ids[0])
    expect process.stderr().count("can't save the page size") == 1
  })
}

data Paging { sent: Few, asked_beyond: Few, entries_beyond: [Few; 3], quota: Few }

// Every month takes several of the service's pages, so the first page that's sent is short.
fn plan_short_pages(drawn: Paging) {
  set_limits(firm: 2 + 4 * drawn.quota, client: 99, seconds: 60)
  send_pages_of(drawn.sent)
  Peers.months = [1, 2]
  for at, id in clients {
    Peers.set_month_size(id, drawn.sent + 2 * drawn.entries_beyond[at])
  }

  write_plan(clients.map(id => due_in(id, 1h)), page_size: drawn.sent + 3 * drawn.asked_beyond)
}

test "whatever size the pages are, once one is seen the earliest deadline gets the quota" (
  drawn: Paging,
) {
  with_servers(() => {
    plan_short_pages(drawn)
    expect pull().exit_code == 0 and clients.all(id => is_current(id))

    start = Peers.calls[0].at
    first_page = Peers.calls.first_where(call => call.month is not none) else panic("none is empty")
    for call in Peers.calls.filter(call => call.at >= first_page.at + 100ms) {
      ahead = clients[..clients.find(call.client) else panic("only these are in the plan")]
      expect ahead.all(id => (finished_at(id) - start) / 1m <= (call.at - start) / 1m)
    }
  })
}

test "whatever size the pages are, the table is printed again once one is seen, and comes true" (
  drawn: Paging,
) {
  with_servers(() => {
    plan_short_pages(drawn)
    result = pull()
    expect table_times(result).size == 3 and table_times(result)[1] < 2s
    rows = tables_in(result)[1].rows
    expect rows.size == 3 and came_true(rows, within: 2s)
  })
}

test "whatever size the pages are, a restart's table has the requests that are really left" (
  drawn: Paging,
) {
  with_servers(() => {
    plan_short_pages(drawn)
    tables = List.filled_by(2, _ => run_command("plan.json out --for 5s"))
    earlier = clients.map(id => Peers.requests_for(id))
    expect pull().exit_code == 0
    for at, id in clients {
      if last_row(tables[0], id).ends_with("complete") { continue }
      left = Peers.requests_for(id) - earlier[at]
      expect tables.all(result => requests_shown(result, id) == left)
    }
  })
}
