// Several runs on one folder at the same time.
import sim
import tasks
import server/scenarios {
  CommandResult, HostProcess, Peers, read_file, remove_file, run_command, start_command, wait,
  write_file,
}
import ../fake_service { Service, response_for, told_to_wait }
import ./helpers/acme { after_sign_off, changes_header, unchanged_status }
import ./helpers/commands {
  gives, is_refused, pull, result_of, run_with, wait_until_said, with_servers,
}
import ./helpers/folder { month_file }
import ./helpers/output { status_of }
import ./helpers/plans { clients, due_in, plan_period, set_limits, write_plan }

with scenarios, Peers = Service()

fn is_busy(result: CommandResult, id: Str) -> Bool {
  result == CommandResult { exit_code: 2, stderr: "month-end: another run is working on {id}\n" }
}

fn are_both_busy(id: Str) -> Bool {
  ["--sign-off", "--changes"].all(command => is_busy(run_with("{command} {id}"), id))
}

// All three were pulled for two months at 09:00, and acme has been signed off and then edited.
fn after_first_pull(scene: fn()) {
  with_servers(() => {
    set_limits(firm: 100, client: 20)
    Peers.months = [1, 2]
    write_plan(clients.map(id => due_in(id, 2h)))
    expect pull().exit_code == 0 and run_with("--sign-off acme").exit_code == 0
    var entries = Peers.entries("acme", 1)
    entries[0].debit_cents += 1
    Peers.set_entries("acme", 1, entries)
    wait(1m)
    scene()
  })
}

const cent_rows = changes_header
  + "was,m1e0,2026-01-01,Sales,acme,1.00,0.00\n"
  + "now,m1e0,2026-01-01,Sales,acme,1.01,0.00\n"

const accepting_cent =
  "acme: signed off 2026-01 to 2026-02, " + "accepting 0 added, 0 removed, 1 edited\n"

// Starts a pull of birch alone, which is told to wait for an hour. plan.json then has acme alone.
fn start_waiting_pull() -> HostProcess {
  Peers.overrides["birch"] = told_to_wait(1h)
  write_plan([due_in("birch", 2h)])
  process = start_command("plan.json out")
  wait_until_said(process, "birch waits")
  write_plan([due_in("acme", 1h)])
  process
}

// ## Commands beside a pull

test "a client that a pull is working on is refused, until the pull has ended" {
  with_servers(() => {
    process = start_command("plan.json out")
    wait(70s)
    expect are_both_busy("cedar") and read_file("out/sign-offs/cedar.json") is none
    expect process.wait_for_exit(10m) == 0 and run_with("--sign-off cedar").exit_code == 0
  })
}

test "the most urgent client can be signed off while the pull goes on with the rest" {
  with_servers(() => {
    set_limits(firm: 10, client: 5)
    ids = List.filled_by(10, rank => "c{rank}")
    for id in ids { Peers.set_month_size(id, 100) }
    write_plan(List.filled_by(10, rank => due_in(ids[rank], 1h * (rank + 1))), page_size: 20)
    start = Clock.now()
    process = start_command("plan.json out")
    wait_until_said(process, "c0 is complete")
    expect 3s <= Clock.now() - start < 5s

    expect gives("--sign-off c0", 0, "c0: signed off 2026-01 to 2026-03\n")
    expect gives("--changes c0", 0, changes_header) and are_both_busy("c9")

    result = result_of(process)
    expect result.exit_code == 0 and status_of(result, "c0") == "complete"
    expect Peers.calls.size == 170 and 16s <= Clock.now() - start < 18s
    expect status_of(pull(), "c0") == unchanged_status
  })
}

test "while a pull waits for one client, those that are complete or stuck are free" {
  after_first_pull(() => {
    Peers.overrides["birch"] = told_to_wait(1h)
    Peers.overrides["cedar"] = response_for(:forbidden)
    process = start_command("plan.json out")
    for words in ["acme is complete", "cedar is stuck"] { wait_until_said(process, words) }

    expect gives("--changes acme", 4, cent_rows) and gives("--sign-off acme", 0, accepting_cent)
    expect gives("--changes acme", 0, changes_header)
    stuck = run_with("--sign-off cedar")
    expect stuck.exit_code == 0 and stuck.stderr.contains("at 2027-03-01T09:00:00Z")
    expect are_both_busy("birch") and is_busy(pull(), "birch")
    expect is_refused("--sign-off zed", `"zed" isn't in the plan`)

    process.signal(:kill)
    expect process.wait_for_exit(1s) == 137 and run_with("--sign-off birch").exit_code == 0
  })
}

test "a pull that's about to be refused doesn't keep a finished client from being signed off" {
  operation = each(1..=20)
  after_first_pull(() => {
    Peers.overrides["birch"] = told_to_wait(1h)
    process = start_command("plan.json out")
    for words in ["acme is complete", "cedar is complete"] { wait_until_said(process, words) }

    (second_pull, signing) =
      sim.pause_at_file_operation(operation, 100ms, () => pull(), _ => run_with("--sign-off acme"))

    // If the sign-off's turn comes first, it's working on acme.
    expect is_busy(second_pull, "birch") or is_busy(second_pull, "acme")
    if signing is some(result) { expect result.stdout == accepting_cent }
    if operation == 20 { expect signing is none }  // So no operation was left out.
  })
}

test "a sign-off during a pull only shows in the next one" {
  after_first_pull(() => {
    Peers.single_overrides[("birch", Peers.requests_for("birch") + 1)] = told_to_wait(5s)
    process = start_command("plan.json out")
    wait_until_said(process, "acme is complete")
    expect gives("--sign-off acme", 0, accepting_cent) and process.exit_code() is none

    result = result_of(process)
    expect result.exit_code == 4
    expect status_of(result, "acme")
      == "complete, changed since sign-off: 0 added, 0 removed, 1 edited"
    expect pull().exit_code == 0
  })
}

// What a pull sent and saved, with the times counted from its first request.
fn pull_from_scratch(folder: Str, meanwhile: fn()) -> (List<(Duration, Text, Int?)>, List<Text?>) {
  earlier = Peers.calls.size
  process = start_command("plan.json {folder}")
  while process.exit_code() is none {
    meanwhile()
    wait(5s)
  }

  expect process.exit_code() == 0
  calls = Peers.calls[earlier..]
  sent = calls.map(call => ((call.at - calls[0].at).round_down(1s), call.client, call.month))
  (
    sent.sorted_by(((at, id, month)) => (at, id, month else 0)),
    clients.map(id => read_file("{folder}/ledgers/2026-01_2026-03/{id}.csv")),
  )
}

test "commands that keep coming don't delay a pull, or change what it sends or saves" {
  with_servers(() => {
    alone = pull_from_scratch("alone", () => {})
    wait(10m)
    var answers = Set<Int>()
    beside_commands = pull_from_scratch("out", () => {
      // They wait until this pull is under way, since one that came first could get it refused.
      if Peers.requests_for("acme") > 8 {
        for id in clients {
          answers.add(run_with("--sign-off {id}").exit_code)
          answers.add(run_with("--changes {id}").exit_code)
        }
      }
    })

    expect beside_commands == alone and answers == Set.of([0, 2])
  })
}

test "a client that's stuck from the start is free from the start" {
  after_first_pull(() => {
    remove_file(month_file("acme", 1))
    write_file("{month_file("acme", 1)}/in-the-way", "")
    Peers.overrides["birch"] = told_to_wait(1h)
    process = start_command("plan.json out")
    wait_until_said(process, "birch waits")
    expect is_refused("--sign-off acme", month_file("acme", 1)) and are_both_busy("birch")
  })
}

test "a folder's locks are the same however its name is spelled" {
  folder = each("out/", "./out", "out/.")
  with_servers(() => {
    process = start_command("plan.json out")
    wait_until_said(process, "acme is complete")
    expect run_command("plan.json {folder} --sign-off acme").exit_code == 0
    expect is_busy(run_command("plan.json {folder} --sign-off cedar"), "cedar")
  })
}

test "a client that isn't in a running pull's plan can be signed off" {
  after_sign_off(() => {
    process = start_waiting_pull()
    expect run_with("--sign-off acme").exit_code == 0 and gives("--changes acme", 0, changes_header)
    expect process.exit_code() is none
  })
}

// ## Two pulls

test "of two runs at once, one gives way" {
  with_servers(() => {
    results = tasks.map_index(2, _ => pull()).sorted_by(result => result.exit_code)
    expect results.map(result => result.exit_code) == [0, 2]
    expect results[1].stderr == "month-end: another run is working on cedar\n"
  })
}

test "a pull is refused while another is using the quota, even with no client in common" {
  after_sign_off(() => {
    process = start_waiting_pull()
    logged = read_file("out/requests.jsonl")
    expect is_refused("", "another run is working on birch, and two pulls can't share the quota")
    expect Peers.requests_for("acme") == 0 and read_file("out/requests.jsonl") == logged

    process.signal(:kill)
    expect process.wait_for_exit(1s) == 137 and pull().exit_code == 0
  })
}

test "a pull of a finished client is refused over one that's still in use" {
  after_first_pull(() => {
    Peers.overrides["birch"] = told_to_wait(1h)
    process = start_command("plan.json out")
    for words in ["acme is complete", "cedar is complete"] { wait_until_said(process, words) }
    write_plan([due_in("cedar", 1h)])
    expect is_refused("", "another run is working on birch")
    expect run_with("--sign-off cedar").exit_code == 0
  })
}

// The two plans have no client in common, and each takes more than a minute of the firm's quota.
// The service itself fails the test if a limit is exceeded.
fn with_other_plan(scene: fn()) {
  with_servers(() => {
    write_plan([due_in("cedar", 1h), due_in("dale", 1h)], page_size: 2, file: "other.json")
    write_plan([due_in("acme", 1h), due_in("birch", 1h)], page_size: 2)
    scene()
  })
}

test "of two pulls that overlap, just one uses the quota" {
  delay = each(0s, 1ms, 5ms, 10s, 59s)
  with_other_plan(() => {
    results = simulate(only: [], () => tasks.map(["plan.json", "other.json"], plan_file => {
      if plan_file == "other.json" { _ = tasks.sleep(delay) }
      run_command("{plan_file} out")
    }))

    expect results.map(result => result.exit_code).sorted() == [0, 2] and Peers.calls.size == 16
  })
}

test "a pull can start as soon as another has said that its last client is complete" {
  with_other_plan(() => {
    process = start_command("plan.json out")
    for words in ["acme is complete", "birch is complete"] { wait_until_said(process, words) }
    expect run_command("other.json out").exit_code == 0 and Peers.calls.size == 32
  })
}

// ## Two sign-offs

// acme and birch have ledgers by plan.json, for January and February, and by later.json, for March
// and April.
fn with_two_periods(scene: fn()) {
  with_servers(() => {
    plan_period(3, 4, file: "later.json")
    expect run_command("later.json out").exit_code == 0
    plan_period(1, 2)
    wait(1m)
    expect pull().exit_code == 0
    scene()
  })
}

fn run_together(commands: [Str]) -> List<CommandResult> {
  simulate(only: [], () => tasks.map(commands, command => run_command(command)))
}

test "two clients can be signed off at once" {
  with_two_periods(() => {
    results = run_together(["plan.json out --sign-off acme", "plan.json out --sign-off birch"])
    expect results.all(result => result.exit_code == 0)
    expect ["acme", "birch"].all(id => run_with("--changes {id}").exit_code == 0)
  })
}

test "of two sign-offs of a client at once, at most one gives way, and neither is lost" {
  with_two_periods(() => {
    results = run_together(["plan.json out --sign-off acme", "later.json out --sign-off acme"])
    expect results.any(result => result.exit_code == 0)
    for at, plan_file in ["plan.json", "later.json"] {
      expect results[at].exit_code == 0 or is_busy(results[at], "acme")
      expect run_command("{plan_file} out --changes acme").exit_code == results[at].exit_code
    }
  })
}

test "wherever a sign-off has got to, another of that client can't undo it" {
  with_two_periods(() => {
    scenarios.check_concurrent(
      "plan.json out --sign-off acme",
      "later.json out --sign-off acme",
      reads: ["plan.json out --changes acme", "later.json out --changes acme"],
      busy: ["another run"],
    )
  })
}
