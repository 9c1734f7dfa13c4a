// Tokens that are revoked, refused or can't be replaced.
import server/scenarios { FakeResponse, Peers, run_command, start_command, wait }
import ../fake_service { Blockage, Service, response_for }
import ./helpers/commands { pull, with_servers }
import ./helpers/output { is_done_within }
import ./helpers/plans { plan_alike, set_limits }

with scenarios, Peers = Service()

test "a wrong secret ends the run, and isn't printed" {
  with_servers(() => {
    result = run_command("TOKEN_CLIENT_SECRET=mistyped plan.json out")
    expect result.exit_code == 3 and Peers.calls.is_empty()
    expect result.stderr == "month-end: can't get an access token: status 401\n"
  })
}

test "a revoked token is replaced" {
  with_servers(() => {
    Peers.revoked_tokens = each(1, 3)
    expect pull().exit_code == 0 and Peers.refused_tokens > 0
  })
}

test "while a revoked token can't be replaced, each client tries it only once" {
  with_servers(() => {
    Peers.revoked_tokens = 1
    Peers.renewal_override = response_for(each(Blockage.broken, :hanging, :throttled))
    process = start_command("plan.json out")
    wait(70s)
    Peers.renewal_override = none
    expect process.wait_for_exit(10m) == 0 and Peers.refused_tokens == 3
  })
}

test "a client that's refused the token doesn't make the others wait for a new one" {
  with_servers(() => {
    set_limits(firm: 10, client: 10)
    ids = plan_alike(4, month_size: 30)
    Peers.overrides[ids[0]] = response_for(:token_refused)
    Peers.renewal_override = response_for(:throttled)
    _ = run_command("plan.json out --for 30s")
    expect ids[1..].all(id => is_done_within(id, 8s))
  })
}

test "however a client is blocked and the token server fails, a good token serves the others" {
  blockage = each(Blockage.all)
  renewal = each(Blockage.broken, :garbled, :cut_off, :hanging, :throttled)
  blocked_from = each(1, 5)
  with_servers(() => {
    set_limits(firm: 10, client: 10)
    ids = plan_alike(3, month_size: 30)
    for number in blocked_from..blocked_from + 8 {
      Peers.single_overrides[(ids[0], number)] = response_for(blockage)
    }

    Peers.renewal_override = response_for(renewal)
    _ = run_command("plan.json out --for 10s")

    // Their 40 requests take five of the firm's windows, and a client that hangs is given 2 s.
    expect ids[1..].all(id => is_done_within(id, 8s))
  })
}

test "clients that got over a revoked token don't wait with one that's refused the next" {
  with_servers(() => {
    set_limits(firm: 100, client: 4)
    Peers.token_life = 1h
    Peers.token_delay_ms = 100  // So all three try the first token before there's a second.
    Peers.months = [1]
    ids = plan_alike(3, month_size: 100)
    process = start_command("plan.json out --for 30s")
    wait(100ms + 300ms)  // This is from when the first token comes.
    Peers.revoked_tokens = 1
    wait(2200ms)
    expect Peers.refused_tokens == 3 and Peers.token_expiries.size == 2

    Peers.overrides[ids[0]] = response_for(:token_refused)
    Peers.renewal_override = FakeResponse { status: 429, headers: [("retry-after", "600")] }
    expect process.wait_for_exit(1m) == 1
    expect ids[1..].all(id => is_done_within(id, 8s))
  })
}
