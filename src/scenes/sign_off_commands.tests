// `--sign-off` and `--changes`, on folders that past builds wrote, and with no servers.
import server/scenarios { CommandResult, Peers, read_file, remove_file, run_command }
import ../fake_service { Service }
import ../past_folders
import ./helpers/acme { by_account_header, changes_header, edited_accounts, edited_rows }
import ./helpers/commands { are_both_refused, gives, is_refused, offline, run_with }
import ./helpers/folder { edit_file, month_file, sign_off_file, write_files }

with scenarios, Peers = Service()

// ## Signing off

test "a ledger that an earlier build saved is signed off, with no servers or variables" {
  offline(past_folders.before_sign_offs, () => {
    expect run_with("--sign-off acme") == CommandResult {
      stdout: "acme: signed off 2026-01 to 2026-02\n",
      stderr: "month-end: acme's ledger last matched the service's totals at "
        + "2027-01-05T09:00:00Z\n",
    }
  })
}

test "a ledger that was saved without its time says that it's unknown" {
  offline(past_folders.before_sign_offs, () => {
    totals_file = "out/months/acme/totals-2026-01_2026-02.json"
    edit_file(totals_file, `,"matched_at":"2027-01-05T09:00:00Z"`, "")
    for command in ["--sign-off", "--changes"] {
      result = run_with("{command} acme")
      expect result.exit_code == 0 and result.stderr.contains("unknown")
    }
  })
}

test "a sign-off that's killed or fails changes all of its months or none" {
  is_first = each(true, false)
  offline(past_folders.before_sign_offs, () => {
    if not is_first { expect run_with("--sign-off acme").exit_code == 0 }
    write_files(past_folders.acme_edits)
    scenarios.check_all_or_nothing("plan.json out --sign-off acme", ignored_files: [
      "out/clients.lock",
    ])
  })
}

test "an earlier build's ledger is signed off without the entries of a month that was emptied" {
  offline(past_folders.before_sign_offs, () => {
    write_files(past_folders.acme_edits.filter(((path, _)) => path == month_file("acme", 2)))
    expect run_with("--sign-off acme").exit_code == 0
    write_files(past_folders.acme_edits)
    expect gives("--changes acme", 4, edited_rows)
  })
}

// ## Listing changes

test "a ledger that's just been signed off has no changes, and another client's is refused" {
  offline(past_folders.before_sign_offs, () => {
    signing = run_with("--sign-off acme")
    expect run_with("--changes acme")
      == CommandResult { stdout: changes_header, stderr: signing.stderr }
    expect is_refused("--changes birch", "none of the plan's months is signed off")
  })
}

test "changes are listed until they're accepted" {
  offline(past_folders.before_sign_offs, () => {
    expect run_with("--sign-off acme").exit_code == 0
    write_files(past_folders.acme_edits)
    stderr = "month-end: acme's ledger last matched the service's totals at 2027-01-07T14:30:00Z\n"
    expect run_with("--changes acme") == CommandResult { exit_code: 4, stdout: edited_rows, stderr }
    expect gives("--changes acme --by-account", 4, edited_accounts)
    expect run_with("--sign-off acme") == CommandResult {
      stdout: "acme: signed off 2026-01 to 2026-02, accepting 2 added, 1 removed, 2 edited\n",
      stderr,
    }

    expect run_with("--changes acme") == CommandResult { stdout: changes_header, stderr }
    expect gives("--changes acme --by-account", 0, by_account_header)
  })
}

test "an emptied month's accounts are listed, and a row with a negative amount is quoted" {
  offline(past_folders.with_checksums, () => {
    expect run_with("--changes acme --by-account") == CommandResult {
      exit_code: 4,
      stdout: by_account_header
        + "2026-01,Bank,0.00,0.01\n"
        + "2026-01,Office,50.00,0.00\n"
        + "\"2026-01\",\"Rent\",\"-50.00\",\"0.00\"\n"
        + "\"2026-02\",\"Bank\",\"-7.00\",\"0.00\"\n",
      stderr: "month-end: acme's ledger last matched the service's totals at "
        + "2027-01-07T09:00:00Z\n",
    }
  })
}

test "an edited memo has no row by account, but is a change that signing off accepts" {
  offline(past_folders.with_checksums, () => {
    expect gives("--changes birch --by-account", 4, by_account_header)
    accepted = "birch: signed off 2026-01 to 2026-02, accepting 0 added, 0 removed, 1 edited\n"
    expect gives("--sign-off birch", 0, accepted)
  })
}

test "both commands go on with an older ledger once another plan has seen a month emptied" {
  offline(past_folders.emptied_february, () => {
    matched = "month-end: acme's ledger last matched the service's totals at"
    stderr = "{matched} 2027-01-05T09:00:00Z\n"
    expect run_with("--sign-off acme")
      == CommandResult { stdout: "acme: signed off 2026-01 to 2026-02\n", stderr }
    expect run_with("--changes acme") == CommandResult { stdout: changes_header, stderr }
    expect run_command("later.json out --changes acme") == CommandResult {
      exit_code: 4,
      stdout: changes_header + "removed,e2,2026-02-10,Rent,February,50.00,0.00\n",
      stderr: "{matched} 2027-01-06T09:00:00Z\n",
    }
  })
}

// ## Refusals

test "a client, a ledger or a month that isn't there is refused, as are other options" {
  command = each("--sign-off", "--changes")
  offline(past_folders.before_sign_offs, () => {
    expect run_with("--sign-off acme").exit_code == 0
    expect is_refused("{command} cedar", "isn't in the plan")
    expect is_refused("{command} ../acme", "isn't in the plan")
    expect is_refused("{command} acme --for 1m", "--for")
    expect is_refused("--sign-off acme --changes acme", "can't be given with")
    for other in ["", "--sign-off acme"] {
      expect is_refused("{other} --by-account", "--by-account needs --changes")
    }

    expect run_command("plan.json elsewhere {command} acme").exit_code == 2

    remove_file("out/months/acme/2026-01.json")
    expect is_refused("{command} acme", "no longer saved as they were")
    remove_file("out/ledgers/2026-01_2026-02/acme.csv")
    expect is_refused("{command} acme", "no saved ledger")
  })
}

test "naming two clients is refused, and neither is signed off" {
  offline(past_folders.before_checksums, () => {
    expect is_refused("--changes acme --changes cedar", "--changes")
    expect is_refused("--sign-off birch --sign-off acme", "--sign-off")
    expect read_file("out/sign-offs/birch.json") is none
    expect run_with("--changes acme") == CommandResult {
      exit_code: 4,
      stdout: changes_header
        + "was,e1,2026-01-05,Bank,Invoice 7,120.00,0.00\n"
        + "now,e1,2026-01-05,Bank,Invoice 7,120.01,0.00\n",
      stderr: "month-end: acme's ledger last matched the service's totals at "
        + "2027-01-06T09:00:00Z\n",
    }

    // A flag has no value to lose.
    expect gives(
      "--changes acme --by-account --by-account",
      4,
      by_account_header + "2026-01,Bank,0.01,0.00\n",
    )
  })
}

test "a month and a ledger that have the same damage can't be signed off" {
  offline(past_folders.with_checksums, () => {
    expect is_refused("--changes cedar", "none of the plan's months is signed off")
    for file in [month_file("cedar", 2), "out/ledgers/2026-01_2026-02/cedar.csv"] {
      edit_file(file, "Bank", "Rank")
    }

    expect is_refused("--sign-off cedar", "no longer saved as they were")
    expect read_file("out/sign-offs/cedar.json") is none
  })
}

test "a damaged sign-off is refused by name, and left as it is" {
  offline(past_folders.before_sign_offs, () => {
    expect run_with("--sign-off acme").exit_code == 0
    edit_file(sign_off_file, "12000", each("12001", "?"))
    expect are_both_refused(
      "month-end: the sign-off {sign_off_file} is damaged: "
        + "restore that file, or delete it and sign off again\n"
    )
    remove_file(sign_off_file)
    expect run_with("--sign-off acme").exit_code == 0
  })
}

test "a sign-off that's out by a cent is refused as damaged, and left as it is" {
  offline(past_folders.with_checksums, () => {
    edit_file(sign_off_file, `"debit_cents":12000`, `"debit_cents":12001`)
    expect is_refused("--sign-off acme", "damaged")
  })
}
