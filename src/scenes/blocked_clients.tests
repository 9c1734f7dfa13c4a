// A client whose requests or files fail is tried again or given up, and the others carry on.
import server/scenarios {
  CommandResult, FakeResponse, Peers, read_file, remove_file, set_peer, start_command, wait,
  write_file,
}
import ../fake_service { Blockage, Edit, Service, response_for }
import ./helpers/commands { pull, with_servers }
import ./helpers/folder { is_current, saved_ledger }
import ./helpers/output { finished_at, is_done_within, last_row }
import ./helpers/plans { clients, plan_alike, set_limits }

with scenarios, Peers = Service()

// ## The others carry on

test "the most urgent client is blocked, and the others don't wait for it" {
  blockage = each(Blockage.all)
  with_servers(() => {
    Peers.overrides["acme"] = response_for(blockage)
    result = pull()
    expect result.exit_code == 3 and last_row(result, "acme").contains("stuck: ")
    expect saved_ledger("acme") is none and is_current("birch") and is_current("cedar")
    expect Peers.requests_for("acme") == if blockage is :forbidden { 1 } else { 8 }

    // Their 16 requests take two of the firm's windows.
    expect ["birch", "cedar"].all(id => finished_at(id) - Peers.calls[0].at < 70s)
  })
}

test "however the most urgent client's requests fail, the others have the rest of the quota" {
  failure = each(
    FakeResponse { status: 500 },
    FakeResponse { status: 408 },
    FakeResponse { status: 503 },
    FakeResponse { status: 504 },
    response_for(:garbled),
    response_for(:cut_off),
  )
  with_servers(() => {
    set_limits(firm: 5, client: 5)
    ids = plan_alike(6, month_size: 30)
    Peers.overrides[ids[0]] = failure
    result = pull()
    expect result.exit_code == 3 and result.stderr.contains("{ids[0]} is stuck")
    expect ids[1..].all(id => is_done_within(id, 23s))

    // Its own waits double, up to a minute, for eight requests.
    tries = Peers.calls.filter(call => call.client == ids[0])
    expect tries.size == 8
    for at, pause in [1s, 2s, 4s, 8s, 16s, 32s, 60s] {
      expect pause <= tries[at + 1].at - tries[at].at < pause + 2s
    }
  })
}

test "three failing clients of sixty don't stall the other 57" {
  with_servers(() => {
    set_limits(firm: 10, client: 5)
    Peers.months = [1]
    ids = plan_alike(60, month_size: 5)
    for id in ids[..3] { Peers.overrides[id] = response_for(:broken) }
    expect pull().exit_code == 3
    expect ids[3..].all(id => is_done_within(id, 21s))
  })
}

fn is_only_acme_stuck(result: CommandResult, reason: Str) -> Bool {
  result.exit_code == 3
    and last_row(result, "acme").cut_text("stuck: ").1 is some(said)
    and said.contains(reason)
    and saved_ledger("acme") is none
    and clients[1..].all(id => is_current(id))
}

test "a month that never adds up, or never stops changing, stops its client alone" {
  keeps_changing = each(false, true)
  with_servers(() => {
    if keeps_changing {
      for number in 2..30 {
        Peers.coming_edits.push(Edit { client: "acme", before_request: number, month: 1, cents: 1 })
      }
    } else {
      no_entries = FakeResponse { body: `{"entries": []}` }
      for number in [3, 10] { Peers.single_overrides[("acme", number)] = no_entries }
    }

    result = pull()
    (pages, reason) = if keeps_changing {
      (10, "2026-01 keeps being edited")
    } else {
      (4, "the entries for 2026-01 don't match the service's totals")
    }

    expect is_only_acme_stuck(result, reason) and Peers.pages_read("acme") == [pages, 2, 2]
  })
}

test "a file that can't be read or saved stops its client alone, at once" {
  (file, blocked_after, requests) =
    each(("2026-01.json", 0s, 0), ("2026-03.json", 10s, 7), ("totals-2026-01_2026-03.json", 10s, 8))
  with_servers(() => {
    path = "out/months/acme/{file}"
    if blocked_after == 0s { write_file("{path}/in-the-way", "") }
    process = start_command("plan.json out")
    if blocked_after > 0s {
      wait(blocked_after)
      if read_file(path) is not none { remove_file(path) }
      write_file("{path}/in-the-way", "")
    }

    exit_code = process.wait_for_exit(10m) else panic("the others take two minutes")
    expect is_only_acme_stuck(CommandResult { exit_code, stdout: process.stdout() }, file)
    expect Peers.requests_for("acme") == requests
  })
}

// ## Trying again

test "a page that was cut off is asked for again after a pause" {
  with_servers(() => {
    set_limits(firm: 2, client: 2)
    ids = plan_alike(1, month_size: 5)
    Peers.single_overrides[(ids[0], 2)] = response_for(:cut_off)
    expect pull().exit_code == 0 and is_current(ids[0])
    expect Peers.calls[2].at - Peers.calls[1].at >= 1s
  })
}

test "a client isn't given up while fewer than eight of its requests fail in a row" {
  in_a_row = each(1, 7)
  with_servers(() => {
    set_limits(firm: 10, client: 10)
    ids = plan_alike(1, month_size: 15)
    for number in 1..=99 {
      if number % (in_a_row + 1) == 0 { continue }
      Peers.single_overrides[(ids[0], number)] = response_for(:broken)
    }

    expect pull().exit_code == 0 and is_current(ids[0])
    expect Peers.calls.size == 11 * (in_a_row + 1)
  })
}

test "being told that the firm is over its limit isn't a client's failure" {
  with_servers(() => {
    ids = plan_alike(1, month_size: 5)
    for number in 1..=8 {
      Peers.single_overrides[(ids[0], number)] = FakeResponse {
        status: 429,
        headers: [("x-limit-scope", "firm")],
      }
    }

    Peers.single_overrides[(ids[0], 9)] = response_for(:broken)
    expect pull().exit_code == 0
  })
}

test "the pull outlasts an outage of either server" {
  server = each("login", "books")
  with_servers(() => {
    process = start_command("plan.json out")
    wait(10s)
    set_peer(server, :down)
    wait(80s)
    set_peer(server, :ok)
    expect process.wait_for_exit(10m) == 0
  })
}
