// A pull saves just what the service has, and only reads a month again if it was edited or damaged.
import json
import server/scenarios { FakeResponse, Peers, read_file, remove_file }
import ../fake_service { Blockage, Edit, Service, response_for }
import ../ledger { Entry }
import ./helpers/acme { after_sign_off, entry }
import ./helpers/commands { is_refused, pull, pull_until_killed, run_with, with_servers }
import ./helpers/folder { edit_file, is_current, month_file, saved_ledger }
import ./helpers/plans { clients, due_in, plan_alike, set_limits, write_plan }

with scenarios, Peers = Service()

test "every ledger is saved, the most urgent first, and no token is used once it has expired" {
  with_servers(() => {
    result = pull()
    expect result.exit_code == 0
    expect result.stderr == "acme is complete\nbirch is complete\ncedar is complete\n"
    expect clients.all(id => is_current(id) and Peers.requests_for(id) == 8)
    expect Peers.token_expiries.size == 3 and Peers.refused_tokens == 0
  })
}

test "an entry whose memo is null is saved without one" {
  with_servers(() => {
    Peers.months = [1]
    ids = plan_alike(1, month_size: 1)
    entry = json.encode(Peers.entries(ids[0], 1)[0]).replace("\"{ids[0]}\"", "null")
    Peers.single_overrides[(ids[0], 2)] = FakeResponse { body: "\{\"entries\": [{entry}]\}" }
    expect pull().exit_code == 0
    expect saved_ledger(ids[0])?.lines()[1] == "m1e0,2026-01-01,Sales,,1.00,0.00"
  })
}

test "whichever request fails, the client's last one is for the totals" {
  failing = each(1..=8)
  blockage = each(Blockage.broken, :hanging)
  with_servers(() => {
    Peers.single_overrides[("acme", failing)] = response_for(blockage)
    expect pull().exit_code == 0 and is_current("acme")
    calls = Peers.calls.filter(call => call.client == "acme")
    expect calls.size == 9 and calls[8].month is none
  })
}

// ## Edits

test "whenever a month is edited, the ledger has the edit and no other month is reread" {
  change = Edit { client: "acme", before_request: each(2..=8), month: 2, cents: each(0, 1) }
  with_servers(() => {
    Peers.coming_edits.push(change)
    expect pull().exit_code == 0 and is_current("acme")
    expect Peers.pages_read("acme") == [2, 4, 2]
  })
}

test "a later run asks once for each client, and rereads only an edited month" {
  with_servers(() => {
    Peers.coming_edits.push(Edit { client: "birch", before_request: 9, month: 2, cents: 1 })
    for _ in 0..2 { expect pull().exit_code == 0 }
    expect Peers.requests_for("acme") == 9 and Peers.pages_read("birch") == [2, 4, 2]
    expect clients.all(id => is_current(id))
  })
}

// ## Restarts

test "a restart keeps the verified months, and the quota that was used" {
  with_servers(() => {
    pull_until_killed(10s)
    expect Peers.pages_read("acme") == [2, 2, 1] and saved_ledger("acme") is none
    scenarios.power_loss()

    expect pull().exit_code == 0
    expect Peers.pages_read("acme") == [2, 2, 3]
    expect clients.all(id => is_current(id))
  })
}

test "whatever fails, no limit is exceeded, no ledger is wrong, and no saved month is read again" {
  set_time_limit(120s)
  with_servers(() => {
    _ = simulate(() => pull())
    expect clients.all(id => saved_ledger(id) is none or is_current(id))

    files = clients.flat_map(id => [1, 2, 3].map(month => month_file(id, month)))
    saved = files.filter(file => read_file(file) is not none)
    earlier = Peers.calls.size
    expect pull().exit_code == 0
    expect clients.all(id => is_current(id))
    for call in Peers.calls[earlier..] {
      if call.month is some(month) { expect not saved.has(month_file(call.client, month)) }
    }
  })
}

test "months that an earlier build saved are used as they are, without being read again" {
  after_sign_off(() => {
    saved = read_file(month_file("acme", 1))
    remove_file("out/ledgers/2026-01_2026-02/acme.csv")
    expect pull().exit_code == 0 and is_current("acme") and Peers.requests_for("acme") == 1
    expect read_file(month_file("acme", 1)) == saved
  })
}

// ## Damaged files

const bank_ledger_file = "out/ledgers/2026-01_2026-02/a.csv"

// `a` has been pulled, with three entries in January and three in February, all in one account.
fn with_bank_entries(scene: fn()) {
  with_servers(() => {
    set_limits(firm: 100, client: 20)
    Peers.months = [1, 2]
    for month in Peers.months {
      entries = Peers.entries("a", month).map(listed => Entry { ..listed, account: "Bank" })
      Peers.set_entries("a", month, entries)
    }

    write_plan([due_in("a", 1h)], page_size: 100)
    expect pull().exit_code == 0
    scene()
  })
}

// Returns the month of each request, which is none for the totals.
fn pull_to_mend() -> List<Int?> {
  earlier = Peers.calls.size
  expect pull().exit_code == 0 and is_current("a")
  Peers.calls[earlier..].map(call => call.month)
}

const damages: List<List<(Text, Text)>> = [
  [("Bank", "Rank")],
  [(`"memo":"a"`, `"memo":"b"`)],
  [("2026-01-01", "2026-01-02")],
  [("m1e0", "m1e7")],
  [(`"debit_cents":100,`, `"debit_cents":99,`), (`"debit_cents":101,`, `"debit_cents":102,`)],
]

test "a damaged month is read again though it adds up, and no other is" {
  damage = damages[each(0..damages.size)]
  has_ledger = each(true, false)
  with_bank_entries(() => {
    for (was, now) in damage { edit_file(month_file("a", 1), was, now) }
    if not has_ledger { remove_file(bank_ledger_file) }
    expect is_refused("--sign-off a", "pull")
    expect pull_to_mend() == [none, 1, none]
    expect run_with("--sign-off a").exit_code == 0
  })
}

test "a damaged ledger is mended from its saved months" {
  with_bank_entries(() => {
    edit_file(bank_ledger_file, "Bank", "Rank")
    expect pull_to_mend() == [none]
  })
}
