// How a saved ledger differs from its sign-off, in the months that both have.
import csv
import ./ledger { Entry, VerifiedMonth }

pub data MonthPair { signed: read VerifiedMonth, saved: read VerifiedMonth }

pub data Comparison { months: List<MonthPair> }

// An edited entry has two rows, `was` and then `now`.
pub type Change = added | removed | was | now

pub data Row { change: Change, entry: Entry }

pub data Tally { added: Size, removed: Size, edited: Size }

pub fn Tally.is_empty(self) -> Bool { @added == 0 and @removed == 0 and @edited == 0 }

pub Tally is Shown {
  fn text(self) -> Text { "{@added} added, {@removed} removed, {@edited} edited" }
}

// The rows for one month, by id. No two entries of either list may share an id.
fn rows_between(signed: [Entry], saved: [Entry]) -> List<Row> {
  if signed == saved { return [] }
  gone = only_in(signed, saved)
  new = only_in(saved, signed)
  gone_ids = Set.of(gone.map(entry => entry.id))
  new_ids = Set.of(new.map(entry => entry.id))
  earlier =
    gone.map(entry => Row { change: if new_ids.has(entry.id) { :was } else { :removed }, entry })
  later =
    new.map(entry => Row { change: if gone_ids.has(entry.id) { :now } else { :added }, entry })
  (earlier + later).sorted_by(row => row.entry.id[..])
}

fn only_in(entries: [Entry], others: [Entry]) -> List<Entry> {
  known = Set.of(others)
  entries.filter(entry => not known.has(entry))
}

fn Comparison.rows(self) -> List<Row> {
  @months.flat_map(pair => rows_between(pair.signed.entries, pair.saved.entries))
}

pub fn Comparison.tally(self) -> Tally {
  rows = @rows()
  Tally {
    added: rows.count(row => row.change is :added),
    removed: rows.count(row => row.change is :removed),
    edited: rows.count(row => row.change is :now),
  }
}

pub fn Comparison.to_csv(self) -> Text {
  var out = csv.Writer.for_people(',', line_ending: :lf)
  out.write_row(["change"] + ledger.columns)
  for row in @rows() { out.write_row([row.change.name] + row.entry.cells()) }
  out.take_text()
}
