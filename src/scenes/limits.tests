// Neither limit is exceeded, in one run or across several. The service keeps its own count, and
// fails a test whose requests go over.
import server/scenarios { Peers, run_command, set_peer, start_command, wait }
import ../fake_service { Service, response_for }
import ../quota { Limit, Positive }
import ./helpers/commands { pull, pull_until_killed, with_servers }
import ./helpers/folder { is_current }
import ./helpers/plans { Few, clients, due_in, plan_alike, set_limits, write_plan }

with scenarios, Peers = Service()

// ## In one run

test "a request that's never answered keeps its place in the firm's limit" {
  with_servers(() => {
    set_limits(firm: 1, client: 1)
    ids = plan_alike(2, month_size: 5)
    Peers.overrides[ids[0]] = response_for(:hanging)
    process = start_command("plan.json out")
    wait(1s)
    Peers.overrides.clear()

    expect process.wait_for_exit(2m) == 0
    expect 30s < Peers.calls[1].at - Peers.calls[0].at < 32s
  })
}

test "a refused connection takes up no more of the limits than an answer" {
  with_servers(() => {
    set_limits(firm: 1, client: 1)
    _ = plan_alike(2, month_size: 5)
    set_peer("books", :down)
    start = Clock.now()
    process = start_command("plan.json out")
    wait(500ms)
    set_peer("books", :ok)

    expect process.wait_for_exit(2m) == 0
    expect 1s <= Peers.calls[0].at - start < 2s
  })
}

test "no request is sent once it can't be logged" {
  with_servers(() => {
    process = start_command("plan.json out")
    wait(10s)
    scenarios.set_disk_fault(:full)
    expect process.wait_for_exit(2m) == 3
    expect Peers.calls.size == 10 and process.stderr().contains("can't keep count")
  })
}

test "nothing is sent after the time limit, though there's quota left" {
  with_servers(() => {
    set_limits(firm: 99, client: 99)
    Peers.delay_ms = 1000
    _ = plan_alike(1, month_size: 50)
    expect run_command("plan.json out --for 5s").exit_code == 1 and Peers.calls.size == 5
  })
}

// ## Across restarts

test "a restart counts earlier requests for the longer of the two periods" {
  brief = Limit { requests: 10, seconds: 1 }
  hourly = Limit { requests: 3, seconds: 3600 }
  (firm_limit, client_limit) = each((brief, hourly), (hourly, brief))
  with_servers(() => {
    Peers.firm_limit = firm_limit
    Peers.client_limit = client_limit
    _ = plan_alike(1, month_size: 5)
    for pause in [0s, 35s, 59m] {
      wait(pause)
      expect run_command("plan.json out --for 5s").exit_code == 1 and Peers.calls.size == 3
    }

    expect pull().exit_code == 0
  })
}

test "a plan with shorter periods doesn't make the folder forget another plan's requests" {
  with_servers(() => {
    Peers.months = [1]
    Peers.set_month_size("acme", 30)
    for (id, seconds, exit_code) in [("acme", 3600, 1), ("birch", 1, 0), ("acme", 3600, 1)] {
      Peers.firm_limit = Limit { requests: 100, seconds: 1 }
      Peers.client_limit = Limit { requests: 3, seconds }
      write_plan([due_in(id, 2h)])
      expect run_command("plan.json out --for 2s").exit_code == exit_code
      expect Peers.requests_for("acme") == 3
      wait(35s)
    }
  })
}

test "the requests of a client that has left the plan still count against the firm" {
  with_servers(() => {
    set_limits(firm: 3, client: 3, seconds: 60)
    for id in clients {
      write_plan([due_in(id, 1h)])
      expect run_command("plan.json out --for 5s").exit_code == 1 and Peers.calls.size == 3
    }
  })
}

test "a client's earlier requests follow it to another place in the plan" {
  with_servers(() => {
    set_limits(firm: 99, client: 3, seconds: 60)
    write_plan([due_in("acme", 2h)])
    _ = run_command("plan.json out --for 5s")
    write_plan([due_in("birch", 1h), due_in("acme", 2h)])
    _ = run_command("plan.json out --for 5s")
    expect Peers.requests_for("acme") == 3 and Peers.requests_for("birch") == 3
  })
}

test "a killed run's request counts as if it arrived 30 s after it was sent" {
  with_servers(() => {
    set_limits(firm: 1, client: 1, seconds: 60)
    _ = plan_alike(1, month_size: 5)
    pull_until_killed(1s)
    wait(each(0s, 88s))
    expect pull().exit_code == 0
    expect (Peers.calls[1].at - Peers.calls[0].at - 90s).abs() < 500ms
  })
}

table Period | seconds: Positive {
  second     | 1
  minute     | 60
  hour       | 3600
}

data DrawnLimit { requests: Few, period: Period }

fn DrawnLimit.limit(self) -> Limit { Limit { requests: @requests, seconds: @period.seconds } }

data Restart { in_plan: [Bool; 3], is_killed: Bool, quarter_minutes_later: Few }

test "however runs end and the clients change between them, no limit is exceeded" (
  firm: DrawnLimit,
  own: DrawnLimit,
  restarts: [Restart; 4],
) {
  with_servers(() => {
    Peers.firm_limit = firm.limit()
    Peers.client_limit = own.limit()
    for restart in restarts {
      ids = [0, 1, 2].filter(at => restart.in_plan[at]).map(at => clients[at])
      write_plan(ids.map(id => due_in(id, 1h)))
      process = start_command("plan.json out --for 3s")
      wait(500ms)
      if restart.is_killed { process.signal(:kill) }
      expect process.wait_for_exit(5s) is some(0 | 1 | 137)
      wait(15s * restart.quarter_minutes_later)
    }

    write_plan(clients.map(id => due_in(id, 1h)))
    process = start_command("plan.json out")
    expect process.wait_for_exit(30h) == 0 and clients.all(id => is_current(id))
  })
}

table Gap       | time: Duration {
  at_once       | 0s
  past_a_minute | 95s
  hours         | 2h
  nearly_a_day  | 24h - 1m
}

data OtherPlan { after: Gap, firm: DrawnLimit, own: DrawnLimit, has_clients: Bool }

fn run_briefly(ids: [Text], firm: Limit, own: Limit) {
  Peers.firm_limit = firm
  Peers.client_limit = own
  write_plan(ids.map(id => due_in(id, 1h)))
  expect run_command("plan.json out --for 3s").exit_code is 0 | 1
}

test "whatever plans are run in between, a limit of up to a day isn't exceeded" (
  requests: Few,
  is_daily: Bool,
  is_firms: Bool,
  others: [OtherPlan; 3],
) {
  tight = Limit { requests, seconds: if is_daily { 86_400 } else { 3600 } }
  ample = Limit { requests: 99, seconds: 1 }
  (firm, own) = if is_firms { (tight, ample) } else { (ample, tight) }
  with_servers(() => {
    for id in clients { Peers.set_month_size(id, 100) }
    run_briefly(clients, firm, own)
    for other in others {
      wait(other.after.time)
      run_briefly(
        if other.has_clients { clients } else { [] },
        other.firm.limit(),
        other.own.limit(),
      )
      run_briefly(clients, firm, own)
    }
  })
}
