// When a ledger that an earlier run saved is checked again. In most of these tests `urgent` has
// five entries, and its ledger is saved by a first run. `big` is new, and takes 302 requests, which
// is 30 s of the quota.
import server/scenarios { Peers, run_command, start_command, wait }
import ../fake_service { Service }
import ./helpers/commands { pull, with_servers }
import ./helpers/folder { is_current, saved_ledger }
import ./helpers/output { came_true, finished_at, last_row }
import ./helpers/plans { due_in, plan_alike, set_limits, write_plan }

with scenarios, Peers = Service()

fn save_urgent() {
  set_limits(firm: 10, client: 10)
  Peers.months = [1]
  Peers.set_month_size("urgent", 5)
  Peers.set_month_size("big", 1500)
  write_plan([due_in("urgent", 1h)])
  expect pull().exit_code == 0
}

// Returns the time from the start until `urgent` is first asked for, and until `big` is complete.
fn pull_both(urgent_due: Duration, big_due: Duration) -> (Duration, Duration) {
  write_plan([due_in("urgent", urgent_due), due_in("big", big_due)])
  start = Clock.now()
  earlier = Peers.calls.size
  expect pull().exit_code == 0 and is_current("urgent") and is_current("big")
  recheck = Peers.calls[earlier..].first_where(call => call.client == "urgent")
  ((recheck?.at else panic("every ledger is rechecked")) - start, finished_at("big") - start)
}

test "the most urgent client's saved ledger is brought up to date first" {
  with_servers(() => {
    save_urgent()
    Peers.edit_entry("urgent", month: 1, cents: 1)
    wait(11m)
    write_plan([due_in("urgent", 15s), due_in("big", 24h)])
    process = start_command("plan.json out")
    wait(3s)
    expect is_current("urgent")

    expect process.wait_for_exit(1m) == 0 and is_current("big")
    expect not process.stdout().contains("(late)")
  })
}

test "a saved ledger waits for a client with an earlier deadline" {
  with_servers(() => {
    save_urgent()
    Peers.edit_entry("urgent", month: 1, cents: 1)
    wait(11m)
    (recheck, big_done) = pull_both(urgent_due: 24h, big_due: 15s)
    expect recheck > 25s and big_done < 32s
  })
}

test "a ledger that was saved two minutes ago is rechecked last" {
  with_servers(() => {
    save_urgent()
    Peers.edit_entry("urgent", month: 1, cents: 1)
    wait(2m)
    expect pull_both(urgent_due: 15s, big_due: 24h).0 > 25s
  })
}

test "an older ledger that was found unchanged two minutes ago is rechecked last" {
  with_servers(() => {
    save_urgent()
    wait(9m)
    expect pull().exit_code == 0
    Peers.edit_entry("urgent", month: 1, cents: 1)
    wait(2m)
    expect pull_both(urgent_due: 15s, big_due: 24h).0 > 25s
  })
}

test "whatever fails during a refresh, an outdated ledger is never called complete" {
  with_servers(() => {
    save_urgent()
    outdated = saved_ledger("urgent")
    Peers.edit_entry("urgent", month: 1, cents: 1)
    result = simulate(() => pull())
    if result.exit_code == 0 or result.stderr.contains("is complete") {
      expect is_current("urgent")
    }

    left = saved_ledger("urgent")
    expect left is none or left == outdated or is_current("urgent")
    expect pull().exit_code == 0 and is_current("urgent")
  })
}

test "a slow service doesn't get its rechecks one at a time" {
  with_servers(() => {
    set_limits(firm: 10, client: 10)
    Peers.months = [1]
    _ = plan_alike(20, month_size: 5)
    expect pull().exit_code == 0
    wait(11m)

    // After the first answer, up to five go together, since each keeps room for a page to follow.
    Peers.delay_ms = 1000
    start = Clock.now()
    expect pull().exit_code == 0 and Clock.now() - start < 7s
  })
}

// ## Forecasts

test "a forecast for the next run allows for the rechecks that will go first" {
  with_servers(() => {
    set_limits(firm: 1, client: 1, seconds: 60)
    Peers.months = [1]
    ids = plan_alike(3, month_size: 5)
    Peers.set_month_size(ids[2], 100)

    // The first two are complete after four and six minutes, so none, one or both go first.
    result = run_command("plan.json out --for {each(10, 16, 20)}m")
    expect result.exit_code == 1 and last_row(result, ids[1]).ends_with("-  complete")
    expect pull().exit_code == 0
    expect came_true([last_row(result, ids[2])], within: 32s)
  })
}

test "a forecast for the next run goes by a ledger's age at that time" {
  with_servers(() => {
    save_urgent()
    wait(10m - 5s)
    write_plan([due_in("urgent", 20s), due_in("big", 24h)])
    result = run_command("plan.json out --for 10s")
    expect result.exit_code == 1 and Peers.requests_for("urgent") == 3
    rows = result.stdout.lines().filter(row => row.starts_with("urgent"))
    expect rows.map(row => row.ends_with("(late)")) == [true, false]
  })
}
