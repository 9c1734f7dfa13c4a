// acme's books in the folder from before sign-offs, the edits that it then makes, and how the
// program shows those.
import time
import server/scenarios { Peers }
import /src/fake_service { Service }
import /src/ledger { Entry }
import /src/past_folders
import /src/samples
import ./commands { run_with, with_servers }
import ./folder { write_files }
import ./plans { plan_period }

with scenarios, Peers = Service()

pub fn entry(
  id: Str,
  date: Str,
  account: Str,
  memo: Str,
  debit_cents: Int,
  credit_cents: Int,
) -> Entry {
  day = time.Date.read(date) else panic("that's a date")
  Entry { id, date: day, account, memo, debit_cents, credit_cents }
}

pub const january: List<Entry> = [
  entry("e1", "2026-01-05", "Bank", "Invoice 7", 12_000, 0),
  entry("e2", "2026-01-05", "Sales", "Invoice 7", 0, 12_000),
  entry("e9", "2026-01-20", "Rent", "January", 5000, 0),
  entry("e10", "2026-01-20", "Bank", "January", 0, 5000),
]

// It starts with the folder from before sign-offs, and signs off acme. The service has the same
// entries as that folder, and acme's at the same revisions.
pub fn after_sign_off(scene: fn()) {
  with_servers(() => {
    write_files(past_folders.before_sign_offs)
    plan_period(1, 2)
    for id in ["acme", "birch"] { Peers.set_month_size(id, 0) }
    Peers.set_entries("acme", 1, january)
    Peers.set_entries("acme", 2, [])
    Peers.set_entries("birch", 2, [entry("b1", "2026-02-10", "Bank", "", 700, 0)])
    expect run_with("--sign-off acme").exit_code == 0
    scene()
  })
}

pub fn edit_both_months() {
  Peers.set_entries("acme", 1, [
    january[0],
    Entry { ..january[1], memo: "Invoice 7a" },
    Entry { ..january[2], account: "Office" },
    entry("e11", "2026-01-31", "Bank", "Fee", 0, 1),
  ])
  Peers.set_entries("acme", 2, [Entry { ..january[3], date: samples.month(2).first_day() }])
}

pub const changes_header = "change,id,date,account,memo,debit,credit\n"

pub const by_account_header = "month,account,debit,credit\n"

// What `--changes` lists once acme has made those edits, which `past_folders.acme_edits` has too.
pub const edited_rows = changes_header
  + "removed,e10,2026-01-20,Bank,January,0.00,50.00\n"
  + "added,e11,2026-01-31,Bank,Fee,0.00,0.01\n"
  + "was,e2,2026-01-05,Sales,Invoice 7,0.00,120.00\n"
  + "now,e2,2026-01-05,Sales,Invoice 7a,0.00,120.00\n"
  + "was,e9,2026-01-20,Rent,January,50.00,0.00\n"
  + "now,e9,2026-01-20,Office,January,50.00,0.00\n"
  + "added,e10,2026-02-01,Bank,January,0.00,50.00\n"

pub const edited_accounts = by_account_header
  + "\"2026-01\",\"Bank\",\"0.00\",\"-49.99\"\n"
  + "2026-01,Office,50.00,0.00\n"
  + "\"2026-01\",\"Rent\",\"-50.00\",\"0.00\"\n"
  + "2026-02,Bank,0.00,50.00\n"

pub const edited_status = "complete, changed since sign-off: 2 added, 1 removed, 2 edited"

pub const unchanged_status = "complete, signed-off months unchanged"
