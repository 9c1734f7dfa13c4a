// A bad option, plan or setting stops the command before it does anything. The other tests of the
// whole program are in scenes/, with a file for each subject.
import server/scenarios { CommandResult, Peers, read_file, run_command }
import ./fake_service { Service }
import ./past_folders
import ./scenes/helpers/commands { is_refused, offline, pull, with_servers }
import ./scenes/helpers/folder { edit_file }

with scenarios, Peers = Service()

// Only this file can name `main`. `variables` are written as NAME=value.
pub fn with_program(variables: [Str], scene: fn()) {
  scenarios.run(main, autostart: false, settings: variables, scene)
}

test "a bad plan or setting stops the command before any request" {
  with_servers(() => {
    expect run_command("BOOKS_URL= plan.json out")
      == CommandResult { exit_code: 2, stderr: "month-end: BOOKS_URL isn't set\n" }
    edit_file("plan.json", "page_size", "pagesize")
    result = pull()
    expect result.exit_code == 2 and result.stderr.contains("pagesize")
    expect Peers.calls.is_empty()
  })
}

test "a BOOKS_URL that no token may be sent to stops the command, and costs no quota" {
  with_servers(() => {
    expect run_command("BOOKS_URL=http://books.example plan.json out").exit_code == 2
    expect read_file("out/requests.jsonl") is none
  })
}

test "an address that can't be used is named before either server is called" {
  name = each("BOOKS_URL", "TOKEN_URL")
  address = each(
    "books.example",
    "ftp://books.example",
    "http://books.example",
    "https://user@books.example",
    "https://books.example/v1/../v2",
    "https://books.example/#top",
    "https://books.example:0",
    "https://books.example:99999",
  )
  with_servers(() => {
    result = run_command("{name}={address} plan.json out")
    expect result.exit_code == 2 and result.stderr.contains(name) and Peers.first_request is none
  })
}

test "an option with a value can't be repeated, even with the same value" {
  (option, value) = each(("--sign-off", "acme"), ("--changes", "acme"), ("--for", "1m"))
  again = each("{option} {value}", "{option}={value}")
  with_servers(() => {
    expect is_refused("{option} {value} {again}", "{option} was given twice")
    expect Peers.first_request is none and read_file("out/clients.lock") is none
  })
}

test "a plan with two ids that differ only in case is refused" {
  offline(past_folders.with_checksums, () => {
    edit_file("plan.json", "cedar", "ACME")
    expect is_refused("--changes birch", "same id")
  })
}
