// What the table says, when it's printed, and whether its forecasts come true.
import server/scenarios { Peers, run_command, wait }
import ../fake_service { Service, response_for }
import ./helpers/commands { pull, with_servers }
import ./helpers/folder { edit_file, is_current, saved_ledger }
import ./helpers/output { came_true, expected_at, last_row, table_times, tables_in }
import ./helpers/plans { clients, due_in, plan_alike, set_limits, write_plan }

with scenarios, Peers = Service()

// ## What it says

test "the table has a row for a client in each state" {
  with_servers(() => {
    set_limits(firm: 5, client: 5, seconds: 60)
    Peers.months = [1]
    write_plan([due_in("saved", 1h)])
    expect pull().exit_code == 0
    wait(2m)

    Peers.set_month_size("empty", 0)
    Peers.set_month_size("large", 20)
    Peers.overrides["locked"] = response_for(:forbidden)
    Peers.overrides["paused"] = response_for(:throttled)
    write_plan(["saved", "empty", "locked", "paused", "large"].map(id => due_in(id, 90s)))
    result = run_command("plan.json out --for 5s")
    expect result.exit_code == 3
    expect result.stdout.lines().last_items(7) == [
      "1 of 5 complete at 2027-03-01T09:02:00Z",
      "CLIENT  DEADLINE              REQUESTS  STATUS",
      "saved   2027-03-01T09:03:30Z         1  saved earlier, recheck expected "
        + "2027-03-01T09:04:00Z (late)",
      "empty   2027-03-01T09:03:30Z         -  complete",
      "locked  2027-03-01T09:03:30Z         -  stuck: the service refused it with status 403",
      "paused  2027-03-01T09:03:30Z         ?  expected after 2027-03-01T09:04:00Z (late)",
      "large   2027-03-01T09:03:30Z         6  expected 2027-03-01T09:04:00Z (late)",
    ]
  })
}

test "the forecast is printed at the start, and comes true" {
  with_servers(() => {
    edit_file("plan.json", "09:02", "09:01")
    result = pull()
    tables = tables_in(result)
    expect came_true(tables[0].rows, within: 2s)
    expect tables[0].rows.map(row => row.ends_with("(late)")) == [true, false, false]
    expect tables.all(printed => printed.rows.map(row => copy row.cut(' ').0) == clients)
    expect last_row(result, "acme") == "acme    2027-03-01T09:01:00Z         -  complete"
    expect result.stdout.count("CLIENT") == 2
  })
}

test "out of time, it saves the finished ledgers and says when to expect the rest" {
  with_servers(() => {
    start = Clock.monotonic()
    result = run_command("plan.json out --for 110s")
    expect result.exit_code == 1 and Clock.monotonic() - start < 70s
    expect is_current("acme") and is_current("birch") and saved_ledger("cedar") is none
    expect last_row(result, "acme").ends_with("complete")

    // A restart counts the last run's requests for up to 30 s longer.
    expect pull().exit_code == 0
    expect came_true([last_row(result, "cedar")], within: 32s)
  })
}

test "a run that finds the quota used up sends nothing, and still gives a forecast" {
  with_servers(() => {
    _ = run_command("plan.json out --for 10s")
    result = run_command("plan.json out --for 10s")
    expect result.exit_code == 1 and Peers.calls.size == 10
    expect clients.all(id => expected_at(last_row(result, id)) is not none)
  })
}

// ## When it's printed

test "a table is printed every ten minutes, even during a long wait for quota" {
  (requests, seconds) = each((1, 60), (35, 35 * 60))
  with_servers(() => {
    set_limits(firm: requests, client: requests, seconds: seconds)
    Peers.months = [1]
    _ = plan_alike(1, month_size: 34 * 5)
    expect table_times(pull()).map(after => after / 1m) == [0, 10, 20, 30, 35]
  })
}

test "clients whose counts come slowly don't get a table each" {
  with_servers(() => {
    set_limits(firm: 99, client: 99)
    Peers.months = [1]
    for rank, id in plan_alike(6, month_size: 5) { Peers.extra_delays_ms[id] = 3000 + 1000 * rank }

    // They come when all are overdue, at the first counts, at the last counts, and at the end.
    expect table_times(pull()) == [2s, 3s, 8s, 24s]
  })
}

test "a run that never has to wait still prints its table" {
  with_servers(() => {
    set_limits(firm: 9999, client: 9)
    Peers.months = [1]
    _ = plan_alike(6, month_size: 600)
    scenarios.set_disk_fault(:slow(1s))
    expect table_times(pull()).map(after => after / 1m)[..2] == [0, 10]
  })
}
