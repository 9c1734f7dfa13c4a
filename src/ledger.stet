// Entries, the service's monthly totals, and the check that the two agree.
import csv
import json { Json }
import time { Date, YearMonth }

pub data Entry is Json {
  id: Text,
  date: Date,
  account: Text,
  memo: Text = "",
  debit_cents: Int,
  credit_cents: Int,
}

// What the service says that one month holds. `revision` changes at every edit, including one that
// leaves the sums alone, such as moving an entry to another account.
pub data Totals is Json {
  month: YearMonth,
  revision: Text,
  count: u32,
  debit_cents: Int,
  credit_cents: Int,
}

pub fn Totals.is_empty(self) -> Bool {
  claim result == adds_up([], self)

  @count == 0 and @debit_cents == 0 and @credit_cents == 0
}

// A month whose entries match its totals.
pub type VerifiedMonth { pub readonly totals: Totals, pub readonly entries: List<Entry> }
  claim adds_up(@entries, @totals)

pub spec fn adds_up(entries: [Entry], totals: Totals) -> Bool {
  entries.size == totals.count
    and entries.sum(entry => entry.debit_cents) == totals.debit_cents
    and entries.sum(entry => entry.credit_cents) == totals.credit_cents
}

pub fn verify(totals: Totals, take entries: List<Entry>) -> VerifiedMonth? {
  claim if result is some(month) { month.totals == totals and month.entries == old entries }
  claim (result is not none)
    == (adds_up(old entries, totals) and are_distinct_and_within(old entries, totals.month))

  if not sums_match(entries, totals) { return none }
  if not are_distinct_and_within(entries, totals.month) { return none }
  VerifiedMonth { totals, entries }
}

fn sums_match(entries: [Entry], totals: Totals) -> Bool {
  claim result == adds_up(entries, totals)

  var debits: i128 = 0, credits: i128 = 0
  for entry in entries {
    debits += entry.debit_cents
    credits += entry.credit_cents
  }

  entries.size == totals.count and debits == totals.debit_cents and credits == totals.credit_cents
}

// An edit between two pages can shift an entry onto both, in place of another of the same amount.
fn are_distinct_and_within(entries: [Entry], month: YearMonth) -> Bool {
  Set.of(entries.map(entry => entry.id)).size == entries.size
    and entries.all(entry => entry.date.year == month.year and entry.date.month == month.month)
}

// A client's complete books. Only `complete` makes one.
pub type Ledger { pub readonly months: List<VerifiedMonth> }

// No month is missing, and none is off by a cent or an entry.
pub spec fn Ledger.matches(self, latest: [Totals]) -> Bool {
  @months.size == latest.size
    and every at in 0..latest.size { adds_up(@months[at].entries, latest[at]) }
}

// Returns none unless these are exactly the months that the service's `latest` totals describe.
pub fn complete(take months: List<VerifiedMonth>, latest: [Totals]) -> Ledger? {
  claim (result is not none) == ((old months).map(month => month.totals) == latest)
  claim if result is some(ledger) { ledger.matches(latest) }

  if months.map(month => month.totals) == latest { Ledger { months } } else { none }
}

type Amount = Decimal(2)

pub const columns: List<Text> = ["id", "date", "account", "memo", "debit", "credit"]

pub fn Entry.cells(self) -> [Text; 6] {
  debit = Amount.units(@debit_cents)
  credit = Amount.units(@credit_cents)
  [@id, "{@date}", @account, @memo, "{debit}", "{credit}"]
}

pub fn Ledger.to_csv(self) -> Text {
  var out = csv.Writer.for_people(',')
  out.write_row(columns)
  for month in @months {
    for entry in month.entries { out.write_row(entry.cells()) }
  }

  out.take_text()
}
