// Starting a scene, and running the program in it. A scene runs the real main on a simulated disk,
// network and clock, and begins on 2027-03-01 at 09:00 UTC.
import server/scenarios {
  CommandResult, HostProcess, Peers, peer_address, read_file, run_command, start_command, wait,
}
import /src/fake_service { Service }
import /src/main
import ./folder { sign_off_file, write_files }
import ./plans { due_at, write_plan }

with scenarios, Peers = Service()

// Starts both servers, with a plan for `clients` that a test may replace. Each of them takes eight
// requests: two pages for each of three months, with the totals before and after.
pub fn with_servers(scene: fn()) {
  variables: [Str] = [
    "BOOKS_URL={peer_address("books")}",
    "TOKEN_URL={peer_address("login")}",
    "TOKEN_CLIENT_ID=firm",
    "TOKEN_CLIENT_SECRET=placeholder",
  ]
  main.with_program(variables, () => {
    out_of_order = [
      due_at("cedar", "2027-03-01T09:06:00Z"),
      due_at("acme", "2027-03-01T09:02:00Z"),
      due_at("birch", "2027-03-01T09:04:00Z"),
    ]
    write_plan(out_of_order, page_size: 2)
    scene()
  })
}

// There are no servers, and none of the four variables is set.
pub fn offline(folder: [(Text, Text)], scene: fn()) {
  main.with_program([], () => {
    write_files(folder)
    scene()
  })
}

pub fn pull() -> CommandResult { run_command("plan.json out") }

pub fn run_with(options: Str) -> CommandResult { run_command("plan.json out {options}") }

pub fn gives(options: Str, exit_code: Int, stdout: Str) -> Bool {
  result = run_with(options)
  result.exit_code == exit_code and result.stdout == stdout
}

// Whether it exits 2 with that reason and no output, and leaves acme's sign-off as it was.
pub fn is_refused(options: Str, reason: Str) -> Bool {
  earlier = read_file(sign_off_file)
  result = run_with(options)
  result.exit_code == 2
    and result.stdout.is_empty()
    and result.stderr.contains(reason)
    and read_file(sign_off_file) == earlier
}

// The same, for `--sign-off` and `--changes`.
pub fn are_both_refused(reason: Str) -> Bool {
  is_refused("--sign-off acme", reason) and is_refused("--changes acme", reason)
}

pub fn pull_until_killed(after: Duration) {
  process = start_command("plan.json out")
  wait(after)
  process.signal(:kill)
  expect process.wait_for_exit(1s) == 137
}

pub fn wait_until_said(process: HostProcess, words: Str) {
  while not process.stderr().contains(words) {
    expect process.exit_code() is none
    wait(10ms)
  }
}

pub fn result_of(process: HostProcess) -> CommandResult {
  exit_code = process.wait_for_exit(10m) else panic("none of these pulls takes that long")
  CommandResult { exit_code, stdout: process.stdout(), stderr: process.stderr() }
}
