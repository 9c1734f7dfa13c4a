// How a saved ledger differs from its sign-off, in the months that both have.
import csv
import ./ledger { Entry, VerifiedMonth }

pub data MonthPair { signed: read VerifiedMonth, saved: read VerifiedMonth }

pub data Comparison { months: List<MonthPair> }

// An edited entry has two rows, `was` and then `now`.
pub type Change = added | removed | was | now

pub data Row { change: Change, entry: Entry }

pub data Tally { added: Size, removed: Size, edited: Size }

pub fn Tally.is_empty(self) -> Bool { @added == 0 and @removed == 0 and @edited == 0 }

pub Tally is Shown {
  fn text(self) -> Text { "{@added} added, {@removed} removed, {@edited} edited" }
}

// The rows for one month, by id. No two entries of either list may share an id.
fn rows_between(signed: [Entry], saved: [Entry]) -> List<Row> {
  if signed == saved { return [] }
  gone = only_in(signed, saved)
  new = only_in(saved, signed)
  gone_ids = Set.of(gone.map(entry => entry.id))
  new_ids = Set.of(new.map(entry => entry.id))
  earlier =
    gone.map(entry => Row { change: if new_ids.has(entry.id) { :was } else { :removed }, entry })
  later =
    new.map(entry => Row { change: if gone_ids.has(entry.id) { :now } else { :added }, entry })
  (earlier + later).sorted_by(row => row.entry.id[..])
}

fn only_in(entries: [Entry], others: [Entry]) -> List<Entry> {
  known = Set.of(others)
  entries.filter(entry => not known.has(entry))
}

fn Comparison.rows(self) -> List<Row> {
  @months.flat_map(pair => rows_between(pair.signed.entries, pair.saved.entries))
}

pub fn Comparison.tally(self) -> Tally {
  rows = @rows()
  Tally {
    added: rows.count(row => row.change is :added),
    removed: rows.count(row => row.change is :removed),
    edited: rows.count(row => row.change is :now),
  }
}

pub fn Comparison.to_csv(self) -> Text {
  var out = csv.Writer.for_people(',', line_ending: :lf)
  out.write_row(["change"] + ledger.columns)
  for row in @rows() { out.write_row([row.change.name] + row.entry.cells()) }
  out.take_text()
}

// An account's amounts can add up to more than an Int holds, even though its month's don't.
data Sums { debit_cents: i128 = 0, credit_cents: i128 = 0 }

// The saved sums minus the signed-off sums, for each account that either list has.
fn differences(signed: [Entry], saved: [Entry]) -> Map<Text, Sums> {
  var by_account = Map<Text, Sums>()
  for entry in saved {
    edit sums = by_account.get_or_insert(entry.account, Sums {})
    sums.debit_cents += entry.debit_cents
    sums.credit_cents += entry.credit_cents
  }

  for entry in signed {
    edit sums = by_account.get_or_insert(entry.account, Sums {})
    sums.debit_cents -= entry.debit_cents
    sums.credit_cents -= entry.credit_cents
  }

  by_account
}

data AccountRow { account: Text, difference: Sums }

fn MonthPair.account_rows(self) -> List<AccountRow> {
  differences(@signed.entries, @saved.entries)
    .entry_list()
    .map(found => AccountRow { account: found.key, difference: found.value })
    .filter(row => row.difference != Sums {})
    .sorted_by(row => row.account[..])
}

pub fn Comparison.to_csv_by_account(self) -> Text {
  var out = csv.Writer.for_people(',', line_ending: :lf)
  out.write_row(["month", "account", "debit", "credit"])
  for pair in @months {
    for row in pair.account_rows() {
      Sums { debit_cents, credit_cents } = row.difference
      month = pair.saved.totals.month.text()
      out.write_row([month, row.account, amount(debit_cents), amount(credit_cents)])
    }
  }

  out.take_text()
}

// Written as in a ledger, whose Decimal can't hold this much.
fn amount(cents: i128) -> Text {
  sign = if cents < 0 { "-" } else { "" }
  "{sign}{(cents / 100).abs()}.{Int(cents % 100).abs().zero_pad(2)}"
}
