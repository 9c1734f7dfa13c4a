// Any history of edits, pulls and sign-offs, compared with a plain model of the changes.
import csv
import server/scenarios { Peers, read_file, start_command, wait }
import ../fake_service { Service }
import ../ledger { Entry }
import ./helpers/acme { entry }
import ./helpers/commands { pull, run_with, with_servers }
import ./helpers/plans { Few, plan_period }

with scenarios, Peers = Service()

table Span | first: Int | last: Int {
  early    | 1          | 2
  late     | 2          | 3
  whole    | 1          | 3
}

type Action = pull | killed_pull(tenths: Few) | sign_off | pull_and_sign_off

// For each of three ids, a month either lacks that entry or has it with this account and amount.
type DrawnMonth = [(Bool, Few)?; 3]

// One step of a history: the client edits some months, and then the firm acts on a plan for `span`.
data HistoryStep { edited: [DrawnMonth?; 3], span: Span, action: Action }

fn drawn_entries(month: Int, drawn: DrawnMonth) -> List<Entry> {
  [2, 0, 1].filter_map(at => {
    (is_bank, units) = try drawn[at]
    account = if is_bank { "Bank" } else { "Rent" }
    entry("e{at}", "2026-0{month}-01", account, "", 100 * units, 100 * (units % 2))
  })
}

fn csv_body(text: Str) -> List<List<Text>> { csv.rows(text, ',').split_off(1) }

// The rows of acme's ledger file, which is all that the model knows of the folder.
fn ledger_rows(span: Span) -> List<List<Text>> {
  file = "out/ledgers/2026-0{span.first}_2026-0{span.last}/acme.csv"
  csv_body(read_file(file) else panic("a command only succeeds if there's a ledger"))
}

fn in_month(rows: [List<Text>], month: Int) -> List<List<Text>> {
  rows.filter(row => row[1].starts_with("2026-0{month}"))
}

fn cents_in(rows: [List<Text>], account: Str, column: Size) -> Int {
  rows
    .filter(row => row[2] == account)
    .sum(row => row[column].replace(".", "").to_int() else panic("that's an amount"))
}

fn expect_changes(signed: Map<Int, List<List<Text>>>, span: Span) {
  var listed = List<List<Text>>(), accounts = List<List<Text>>()
  for month in span.first..=span.last {
    was = signed.get(month) else continue
    now = in_month(ledger_rows(span), month)
    for id in ["e0", "e1", "e2"] {
      match (was.first_where(row => row[0] == id), now.first_where(row => row[0] == id)) {
        (some(earlier), some(later)) => if earlier != later {
          listed += [["was"] + earlier, ["now"] + later]
        }
        (some(earlier), none) => listed.push(["removed"] + earlier)
        (none, some(later)) => listed.push(["added"] + later)
        (none, none) => {}
      }
    }

    for account in ["Bank", "Rent"] {
      debit = cents_in(now, account, 4) - cents_in(was, account, 4)
      credit = cents_in(now, account, 5) - cents_in(was, account, 5)
      if debit == 0 and credit == 0 { continue }
      accounts.push(["2026-0{month}", account, "{debit / 100}.00", "{credit / 100}.00"])
    }
  }

  for (option, rows) in [("", listed), ("--by-account", accounts)] {
    result = run_with("--changes acme {option}")
    expect csv_body(result.stdout) == rows
    expect result.exit_code == if listed.is_empty() { 0 } else { 4 }
  }
}

test "whatever ran in between, the changes lead from the sign-off to the ledger's file" (
  history: [HistoryStep; 5],
) {
  with_servers(() => {
    for id in ["acme", "birch"] { Peers.set_month_size(id, 0) }
    Peers.delay_ms = 100
    var signed = Map<Int, List<List<Text>>>()
    for HistoryStep { edited, span, action } in history {
      for at, drawn in edited {
        if drawn is some(month) {
          Peers.set_entries("acme", at + 1, drawn_entries(at + 1, month))
        }
      }

      plan_period(span.first, span.last)
      is_pulled = action is :pull | :pull_and_sign_off
      pulled = if is_pulled { pull() } else { none }
      if action is :killed_pull(tenths) {
        process = start_command("plan.json out")
        wait(100ms * tenths + 50ms)
        process.signal(:kill)
        expect process.wait_for_exit(1s) is some(0 | 4 | 137)
      }

      // A ledger that's just been pulled is only refused if there's nothing to compare it with.
      exit_code = run_with("--changes acme").exit_code
      if exit_code != 2 { expect_changes(signed, span) }
      if pulled is some(result) {
        expect (exit_code != 2) == Peers.months.any(month => signed.has(month))
        expect result.exit_code == if exit_code == 4 { 4 } else { 0 }
      }

      if action is :sign_off | :pull_and_sign_off {
        is_signed = run_with("--sign-off acme").exit_code == 0
        expect is_signed or not is_pulled
        if is_signed {
          for month in Peers.months { signed[month] = in_month(ledger_rows(span), month) }
        }
      }

      wait(1m)
    }
  })
}
