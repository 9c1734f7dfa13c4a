// What a pull says about a client that's signed off, and that it leaves the sign-off alone.
import file_details
import io
import server/scenarios { Peers, read_file, write_file }
import ../fake_service { Service, response_for }
import ../ledger { Entry }
import ../samples
import ./helpers/acme {
  after_sign_off, by_account_header, changes_header, edit_both_months, edited_accounts, edited_rows,
  edited_status, january, unchanged_status,
}
import ./helpers/commands {
  are_both_refused, gives, is_refused, pull, pull_until_killed, run_with, with_servers,
}
import ./helpers/folder { is_current, month_file, saved_ledger, sign_off_file }
import ./helpers/output { status_of }
import ./helpers/plans { clients, due_in, plan_period, set_limits, write_plan }

with scenarios, Peers = Service()

test "each pull says what has changed since the sign-off, until the edits are undone" {
  after_sign_off(() => {
    signed = read_file(sign_off_file)
    edit_both_months()
    for is_first in [true, false] {
      earlier = Peers.calls.size
      result = pull()
      expect result.exit_code == 4 and result.stdout.contains("2 of 2 complete")
      expect status_of(result, "acme") == edited_status and status_of(result, "birch") == "complete"
      expect is_first or Peers.calls[earlier..].map(call => call.client).sorted() == clients[..2]
    }

    Peers.overrides["birch"] = response_for(:forbidden)
    blocked = pull()
    expect blocked.exit_code == 3 and status_of(blocked, "acme") == edited_status
    calls = Peers.calls.size
    expect gives("--changes acme", 4, edited_rows)
      and gives("--changes acme --by-account", 4, edited_accounts)
    expect Peers.calls.size == calls

    Peers.overrides.clear()
    Peers.set_entries("acme", 1, january.reversed())
    Peers.set_entries("acme", 2, [])
    undone = pull()
    expect undone.exit_code == 0 and status_of(undone, "acme") == unchanged_status
    expect gives("--changes acme", 0, changes_header) and read_file(sign_off_file) == signed
  })
}

test "a pull that runs out of time exits 1, even if a client has changed" {
  after_sign_off(() => {
    edit_both_months()
    Peers.overrides["birch"] = response_for(:throttled)
    result = run_with("--for 10s")
    expect result.exit_code == 1 and status_of(result, "acme") == edited_status
  })
}

test "a sign-off serves every plan, and each replaces just its own months" {
  after_sign_off(() => {
    Peers.set_entries("acme", 1, [Entry { ..january[0], memo: "=x" }] + january[1..])
    Peers.set_entries("acme", 3, samples.entries(3, 2))
    rows = changes_header
      + "was,e1,2026-01-05,Bank,Invoice 7,120.00,0.00\n"
      + "\"now\",\"e1\",\"2026-01-05\",\"Bank\",\"'=x\",\"120.00\",\"0.00\"\n"

    plan_period(1, 3)
    result = pull()
    expect result.exit_code == 4
    expect status_of(result, "acme").ends_with(": 0 added, 0 removed, 1 edited")
    expect gives("--changes acme", 4, rows)
      and gives("--changes acme --by-account", 4, by_account_header)

    plan_period(1, 2)
    expect are_both_refused("no longer saved as they were")
    expect pull().exit_code == 4 and gives("--changes acme", 4, rows)

    plan_period(3, 3)
    expect status_of(pull(), "acme") == "complete" and is_refused("--changes acme", "signed off")

    plan_period(2, 3)
    expect pull().exit_code == 0
    expect run_with("--sign-off acme").stdout == "acme: signed off 2026-02 to 2026-03\n"
    plan_period(1, 3)
    expect gives("--changes acme", 4, rows)
  })
}

test "a month that was empty is refused once another plan has read entries for it" {
  after_sign_off(() => {
    expect pull().exit_code == 0
    for count in 1..=2 {
      Peers.set_entries("acme", 2, samples.entries(2, count))
      plan_period(2, 3)
      expect pull().exit_code == 4
      plan_period(1, 2)
      expect are_both_refused("no longer saved as they were")

      // Its file stays when it's emptied again, and that's no reason to refuse.
      Peers.set_entries("acme", 2, [])
      expect pull().exit_code == 0 and gives("--changes acme", 0, changes_header)
    }
  })
}

test "a sign-off outlasts a pull that's killed with no ledger saved" {
  after_sign_off(() => {
    edit_both_months()
    Peers.delay_ms = 1000
    pull_until_killed(1500ms)
    expect saved_ledger("acme") is none and read_file(month_file("acme", 2)) is none
    expect are_both_refused("no saved ledger")
    expect pull().exit_code == 4 and gives("--changes acme", 4, edited_rows)
  })
}

test "whatever fails during a pull, the sign-off stays, and no change is missed" {
  after_sign_off(() => {
    signed = read_file(sign_off_file)
    edit_both_months()
    result = simulate(() => pull())
    expect result.exit_code != 0 and not result.stdout.contains("unchanged")
    expect read_file(sign_off_file) == signed
    expect pull().exit_code == 4 and gives("--changes acme", 4, edited_rows)
  })
}

// ## A sign-off that can't be used

test "a damaged sign-off makes its client stuck, once the ledger is saved" {
  after_sign_off(() => {
    whole = read_file(sign_off_file) else panic("acme is signed off")
    half = whole.first_bytes(whole.size / 2)
    write_file(sign_off_file, half)
    expect are_both_refused("sign-off")

    edit_both_months()
    result = pull()
    expect result.exit_code == 3 and is_current("acme") and is_current("birch")
    expect status_of(result, "acme").starts_with("stuck: the sign-off {sign_off_file} is damaged")
    expect status_of(result, "birch") == "complete" and read_file(sign_off_file) == half

    write_file(sign_off_file, whole)
    expect gives("--changes acme", 4, edited_rows)
  })
}

fn on_the_machine(work: fn() fails io.Error) {
  scenarios.main_host().run_function(() => work() catch e { panic("{e}") })
}

test "while sign-offs is a broken link, each client has a sign-off that can't be read" {
  with_servers(() => {
    set_limits(firm: 100, client: 20)
    Peers.months = [1]
    write_plan([due_in("a", 1h), due_in("never-signed", 2h)])
    on_the_machine(() => {
      io.make_folders("out/backed-up/so")
      file_details.make_symlink("backed-up/so", "out/sign-offs")
    })

    expect pull().exit_code == 0 and run_with("--sign-off a").exit_code == 0
    Peers.set_month_size("a", 4)
    expect pull().exit_code == 4

    on_the_machine(() => io.rename("out/backed-up", "out/moved"))
    Peers.set_month_size("a", 5)
    result = pull()
    expect result.exit_code == 3
    for id in ["a", "never-signed"] {
      status = status_of(result, id)
      expect is_current(id) and status.starts_with("stuck: ") and status.contains("sign-offs")
      expect is_refused("--changes {id}", "sign-offs")
        and is_refused("--sign-off {id}", "sign-offs")
    }

    // This only brings the sign-off back if the link was left as it was.
    on_the_machine(() => io.rename("out/moved", "out/backed-up"))
    mended = pull()
    expect mended.exit_code == 4 and status_of(mended, "never-signed") == "complete"
    expect status_of(mended, "a")
      == "complete, changed since sign-off: 2 added, 0 removed, 0 edited"
  })
}
