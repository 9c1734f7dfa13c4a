// These tests run the real main against fake servers, on a simulated disk, network and clock. They
// begin on 2027-03-01 at 09:00 UTC. A client takes eight requests: two pages for each of three
// months, with the totals before and after.
import server/scenarios {
  CommandResult, FakeResponse, Peers, peer_address, read_file, run_command, set_peer, write_file,
}
import ./fake_service { Edit, Service }

with scenarios, Peers = Service {}

// The most urgent first. Their deadlines are at 09:02, 09:04 and 09:06.
const clients: List<Text> = ["acme", "birch", "cedar"]

fn plan_text() -> Text {
  """
    \{
      "first_month": "2026-01", "last_month": "2026-03", "page_size": 2,
      "firm_limit": \{"requests": {fake_service.firm_limit}, "seconds": 60\},
      "client_limit": \{"requests": {fake_service.client_limit}, "seconds": 60\},
      "clients": [
        \{"id": "cedar", "deadline": "2027-03-01T09:06:00Z"\},
        \{"id": "acme", "deadline": "2027-03-01T09:02:00Z"\},
        \{"id": "birch", "deadline": "2027-03-01T09:04:00Z"\}
      ]
    \}
    """
}

fn with_servers(scene: fn()) {
  variables: [Str] = [
    "BOOKS_URL={peer_address("books")}",
    "TOKEN_URL={peer_address("login")}",
    "TOKEN_CLIENT_ID=firm",
    "TOKEN_CLIENT_SECRET=placeholder",
  ]
  scenarios.run(
    main,
    autostart: false,
    settings: variables,
    files: [("plan.json", plan_text())],
    scene,
  )
}

fn pull() -> CommandResult { run_command("plan.json out") }

fn saved_ledger(id: Str) -> Text? { read_file("out/ledgers/2026-01_2026-03/{id}.csv") }

// Whether the saved ledger has just the entries that the service has now.
fn is_current(id: Str) -> Bool {
  var expected = "id,date,account,memo,debit,credit\r\n"
  for entry in [1, 2, 3].flat_map(month => Peers.entries(id, month)) {
    amounts = [entry.debit_cents, entry.credit_cents].map(
      cents => "{cents / 100}.{(cents % 100).zero_pad(2)}"
    )
    expected += "{entry.id},{entry.date},{entry.account},{entry.memo},{amounts.join(",")}\r\n"
  }

  saved_ledger(id)?.replace(`"`, "") == expected
}

test "every ledger is saved, the most urgent first, and no token is used once it has expired" {
  with_servers(() => {
    result = pull()
    expect result.exit_code == 0
    expect result.stderr == "acme is complete\nbirch is complete\ncedar is complete\n"
    expect clients.all(id => is_current(id) and Peers.requests_for(id) == 8)
    expect Peers.token_expiries.size == 3 and Peers.refused_tokens == 0
  })
}

test "a bad plan or setting stops the command before any request" {
  with_servers(() => {
    expect run_command("BOOKS_URL= plan.json out")
      == CommandResult { exit_code: 2, stderr: "month-end: BOOKS_URL isn't set\n" }
    write_file("plan.json", plan_text().replace("page_size", "pagesize"))
    result = pull()
    expect result.exit_code == 2 and result.stderr.contains("pagesize")
    expect Peers.calls.is_empty()
  })
}
