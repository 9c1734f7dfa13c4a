// A wait that the service asks for is taken in full, even across a restart.
import server/scenarios { FakeResponse, Peers, run_command, start_command, wait }
import ../fake_service { Service, response_for }
import ./helpers/commands { pull, pull_until_killed, with_servers }
import ./helpers/output { last_row }
import ./helpers/plans { Few, due_in, plan_alike, set_limits, write_plan }

with scenarios, Peers = Service()

test "a 503's wait is taken in full" {
  with_servers(() => {
    ids = plan_alike(1, month_size: 5)
    Peers.single_overrides[(ids[0], 1)] = FakeResponse {
      status: 503,
      headers: [("retry-after", "45")],
    }

    expect pull().exit_code == 0
    expect 45s <= Peers.calls[1].at - Peers.calls[0].at < 46s
  })
}

test "a wait that the service asked for outlasts a restart" {
  scope = each("client", "firm")
  with_servers(() => {
    Peers.overrides["acme"] = FakeResponse {
      status: 429,
      headers: [("retry-after", "600"), ("x-limit-scope", scope)],
    }

    pull_until_killed(10s)
    Peers.overrides.clear()
    told_at = Peers.calls[0].at
    wait(each(0s, 2m))

    expect pull().exit_code == 0
    meanwhile = Peers.calls.filter(call => told_at + 1s < call.at < told_at + 10m)
    expect meanwhile.all(call => call.client != "acme")
    expect meanwhile.is_empty() == (scope == "firm")
    expect Peers.calls.filter(call => call.client == "acme")[1].at - told_at < 10m + 1s
  })
}

test "an error's wait outlasts a restart, for that client alone" {
  status = each(503, 408, 500)
  with_servers(() => {
    set_limits(firm: 99, client: 99)
    Peers.overrides["acme"] = FakeResponse { status, headers: [("retry-after", "600")] }
    write_plan([due_in("acme", 1h), due_in("birch", 2h)])
    for birch_requests in [5, 6] {
      result = run_command("plan.json out --for 2s")
      expect result.exit_code == 1 and last_row(result, "birch").ends_with("complete")
      expect Peers.requests_for("acme") == 1 and Peers.requests_for("birch") == birch_requests
      expect last_row(result, "acme").ends_with("expected after 2027-03-01T09:10:00Z")
    }
  })
}

type ServerError = Int where 500 <= it <= 599

type WaitStatus = timeout | too_many | server_error(ServerError)

test "whichever request is told to wait, and however the run ends, the wait is taken in full" (
  kind: WaitStatus,
  request: Few,
  failures_before: [Bool; 7],
  hours: Few,
  is_killed: Bool,
) {
  status = match kind {
    :timeout => 408
    :too_many => 429
    :server_error(code) => code
  }

  with_servers(() => {
    set_limits(firm: 99, client: 99)
    write_plan([due_in("acme", 1h)])
    told = request + failures_before.count(fails_first => fails_first)
    for number in request..told {
      Peers.single_overrides[("acme", number)] = response_for(:broken)
    }

    headers: List<(Text, Text)> = [("retry-after", "{hours * 10 * 3600}")]
    Peers.single_overrides[("acme", told)] = FakeResponse { status, headers }

    // The eighth failure in a row ends the run, so there's none to kill.
    if is_killed and told - request < 7 {
      pull_until_killed(3m)
    } else {
      _ = run_command("plan.json out --for 3m")
    }

    // The wait has to outlast a plan that doesn't have this client, too.
    write_plan([due_in("birch", 1h)])
    expect run_command("plan.json out --for 2s").exit_code == 0
    write_plan([due_in("acme", 1h)])
    expect start_command("plan.json out").wait_for_exit(41h) == 0
    calls = Peers.calls.filter(call => call.client == "acme")
    expect 0s <= calls[told].at - calls[told - 1].at - 10h * hours < 1s
  })
}
