// How a saved ledger differs from its sign-off, in the months that both have.
import csv
import ./ledger { Entry, VerifiedMonth }

pub data MonthPair { signed: read VerifiedMonth, saved: read VerifiedMonth }

spec fn MonthPair.is_unchanged(self) -> Bool {
  every entry: Entry { @signed.entries.has(entry) == @saved.entries.has(entry) }
}

pub data Comparison { months: List<MonthPair> }

// An edited entry has two rows, `was` and then `now`.
pub type Change = added | removed | was | now

spec fn Change.is_earlier(self) -> Bool { self is :removed | :was }

pub data Row { change: Change, entry: Entry }

pub data Tally { added: Size, removed: Size, edited: Size }

pub fn Tally.is_empty(self) -> Bool { @added == 0 and @removed == 0 and @edited == 0 }

pub Tally is Shown {
  fn text(self) -> Text { "{@added} added, {@removed} removed, {@edited} edited" }
}

// The rows for one month, by id. The sort is stable, which keeps each `was` before its `now`.
fn rows_between(signed: [Entry], saved: [Entry]) -> List<Row> {
  // Taking out the `removed` and `was` entries, and putting in the others, gives the saved ones.
  claim every entry: Entry {
    saved.has(entry)
      == (puts_in(result, entry) or (signed.has(entry) and not takes_out(result, entry)))
  }

  // No unchanged entry is listed, and nor is one that neither list has.
  claim every row in result {
    signed.has(row.entry) == row.change.is_earlier()
      and saved.has(row.entry) != row.change.is_earlier()
  }

  claim are_paired(result)

  if signed == saved { return [] }
  gone = only_in(signed, saved)
  new = only_in(saved, signed)
  earlier = labeled(gone, new, if_edited: :was, otherwise: :removed)
  later = labeled(new, gone, if_edited: :now, otherwise: :added)
  prove every row in earlier {
    (row.change is :was) == any other in later { other.entry.id == row.entry.id }
  }

  prove every row in later {
    (row.change is :now) == any other in earlier { other.entry.id == row.entry.id }
  }

  (earlier + later).sorted_by(row => row.entry.id[..])
}

spec fn takes_out(rows: [Row], entry: Entry) -> Bool {
  any row in rows { row.entry == entry and row.change.is_earlier() }
}

spec fn puts_in(rows: [Row], entry: Entry) -> Bool {
  any row in rows { row.entry == entry and not row.change.is_earlier() }
}

// An id that's both taken out and put in is edited, and no other is.
spec fn are_paired(rows: [Row]) -> Bool {
  every row in rows {
    (row.change is :was | :now) == any other in rows {
      other.entry.id == row.entry.id and other.change.is_earlier() != row.change.is_earlier()
    }
  }
}

fn labeled(entries: [Entry], others: [Entry], if_edited: Change, otherwise: Change) -> List<Row> {
  claim result.size == entries.size and every at, row in result {
    row.entry == entries[at]
      and row.change
        == if others.any(other => other.id == row.entry.id) { if_edited } else { otherwise }
  }

  ids = Set.of(others.map(other => other.id))
  entries.map(entry => Row { change: if ids.has(entry.id) { if_edited } else { otherwise }, entry })
}

fn only_in(entries: [Entry], others: [Entry]) -> List<Entry> {
  claim every entry: Entry {
    result.has(entry) == (entries.has(entry) and not others.has(entry))
  }

  known = Set.of(others)
  entries.filter(entry => not known.has(entry))
}

fn Comparison.rows(self) -> List<Row> {
  claim result.is_empty() == every pair in @months { pair.is_unchanged() }
  claim if result.any(row => row.change is :was) { result.any(row => row.change is :now) }

  @months.flat_map(pair => rows_between(pair.signed.entries, pair.saved.entries))
}

pub fn Comparison.tally(self) -> Tally {
  // Nothing is counted just when every month has the entries that were signed off, in any order.
  claim result.is_empty() == every pair in @months { pair.is_unchanged() }

  rows = @rows()
  Tally {
    added: rows.count(row => row.change is :added),
    removed: rows.count(row => row.change is :removed),
    edited: rows.count(row => row.change is :now),
  }
}

pub fn Comparison.to_csv(self) -> Text {
  var out = csv.Writer.for_people(',', line_ending: :lf)
  out.write_row(["change"] + ledger.columns)
  for row in @rows() { out.write_row([row.change.name] + row.entry.cells()) }
  out.take_text()
}

// An account's amounts can add up to more than an Int holds, even though its month's don't.
data Sums { debit_cents: i128 = 0, credit_cents: i128 = 0 }

spec fn debits(entries: [Entry]) -> Int { entries.sum(entry => entry.debit_cents) }
spec fn credits(entries: [Entry]) -> Int { entries.sum(entry => entry.credit_cents) }
spec fn debits_of(sums: Map<Text, Sums>) -> Int { sums.values().sum(own => own.debit_cents) }
spec fn credits_of(sums: Map<Text, Sums>) -> Int { sums.values().sum(own => own.credit_cents) }

// The saved sums minus the signed-off sums, for each account that either list has.
fn differences(signed: [Entry], saved: [Entry]) -> Map<Text, Sums> {
  claim debits_of(result) == debits(saved) - debits(signed)
  claim credits_of(result) == credits(saved) - credits(signed)

  var by_account = Map<Text, Sums>()
  for at, entry in saved {
    invariant debits_of(by_account) == debits(saved[..at])
    invariant credits_of(by_account) == credits(saved[..at])

    edit sums = by_account.get_or_insert(entry.account, Sums {})
    sums.debit_cents += entry.debit_cents
    sums.credit_cents += entry.credit_cents
  }

  for at, entry in signed {
    invariant debits_of(by_account) == debits(saved) - debits(signed[..at])
    invariant credits_of(by_account) == credits(saved) - credits(signed[..at])

    edit sums = by_account.get_or_insert(entry.account, Sums {})
    sums.debit_cents -= entry.debit_cents
    sums.credit_cents -= entry.credit_cents
  }

  by_account
}

data AccountRow { account: Text, difference: Sums }

fn MonthPair.account_rows(self) -> List<AccountRow> {
  // The signed-off sums plus the differences are the totals that the ledger matched.
  claim debits(@signed.entries) + result.sum(row => row.difference.debit_cents)
    == @saved.totals.debit_cents
  claim credits(@signed.entries) + result.sum(row => row.difference.credit_cents)
    == @saved.totals.credit_cents

  differences(@signed.entries, @saved.entries)
    .entry_list()
    .map(found => AccountRow { account: found.key, difference: found.value })
    .filter(row => row.difference != Sums {})
    .sorted_by(row => row.account[..])
}

pub fn Comparison.to_csv_by_account(self) -> Text {
  var out = csv.Writer.for_people(',', line_ending: :lf)
  out.write_row(["month", "account", "debit", "credit"])
  for pair in @months {
    for row in pair.account_rows() {
      Sums { debit_cents, credit_cents } = row.difference
      month = pair.saved.totals.month.text()
      out.write_row([month, row.account, amount(debit_cents), amount(credit_cents)])
    }
  }

  out.take_text()
}

// Written as in a ledger, whose Decimal can't hold this much.
fn amount(cents: i128) -> Text {
  sign = if cents < 0 { "-" } else { "" }
  "{sign}{(cents / 100).abs()}.{Int(cents % 100).abs().zero_pad(2)}"
}
