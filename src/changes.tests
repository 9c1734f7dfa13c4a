import ./samples

fn entry(id: Str, memo: Str = "") -> Entry { Entry { ..samples.entries(1, 1)[0], id, memo } }

fn listed(signed: [Entry], saved: [Entry]) -> List<Text> {
  rows_between(signed, saved).map(row => "{row.change.name} {row.entry.id}")
}

test "a difference in any field is an edit" {
  signed = entry("a")
  saved = each(
    Entry { ..signed, date: samples.month(1).last_day() },
    Entry { ..signed, account: "sales" },
    Entry { ..signed, memo: " " },
    Entry { ..signed, debit_cents: 101 },
    Entry { ..signed, credit_cents: -1 },
  )
  expect rows_between([signed, entry("b")], [entry("b"), saved])
    == [Row { change: :was, entry: signed }, Row { change: :now, entry: saved }]
}

test "an edit is seen even if both memos are written alike" {
  expect listed([entry("a", "=x")], [entry("a", "'=x")]) == ["was a", "now a"]
}

test "rows go by the id's bytes" {
  ids: List<Text> = ["", "=", "B", "a", "e10", "e9", "z", "é", "\u{ff5e}", "\u{1f600}"]
  expect listed([], ids.reversed().map(id => entry(id))) == ids.map(id => "added {id}")
}

// For each id in turn, a month either lacks it or has one of two memos.
type Slots = [Bool?; 6]

fn entries_in(slots: Slots) -> List<Entry> {
  List.filled_by(6, at => at).filter_map(at => entry("e{at}", "{try slots[at]}"))
}

test "the rows are those of a plain comparison, id by id" (signed: Slots, saved: Slots) {
  var expected = List<Row>()
  for at in 0..6 {
    changes: List<(Change, Bool)> = match (signed[at], saved[at]) {
      (some(was), some(now)) if was != now => [(:was, was), (:now, now)]
      (some(was), none) => [(:removed, was)]
      (none, some(now)) => [(:added, now)]
      else => []
    }

    for (change, memo) in changes {
      expected.push(Row { change, entry: entry("e{at}", "{memo}") })
    }
  }

  expect rows_between(entries_in(signed), entries_in(saved).reversed()) == expected
}

test "a difference is written as a ledger's amount is" (cents: Int) {
  expect amount(cents) == Entry { ..entry("a"), debit_cents: cents }.cells()[4]
}

fn posted(id: Str, account: Str, debit_cents: Int, credit_cents: Int = 0) -> Entry {
  Entry { ..entry(id), account, debit_cents, credit_cents }
}

fn by_account(signed: List<Entry>, saved: List<Entry>) -> List<Text> {
  (was, now) = (samples.verified(1, signed), samples.verified(1, saved))
  comparison = Comparison { months: [MonthPair { signed: was, saved: now }] }
  csv.rows(comparison.to_csv_by_account(), ',').split_off(1).map(cells => cells.join(","))
}

test "accounts go by their bytes, and one whose changes cancel out is left out" {
  signed = [posted("a", "bank", 5), posted("b", "Rent", 7, 7), posted("c", "=1", 0, 100)]
  saved = [posted("d", "Rent", 3, 7), posted("e", "Rent", 4), posted("a", "Sales", 5)]
  expect by_account(signed, saved)
    == ["2026-01,'=1,0.00,-1.00", "2026-01,Sales,0.05,0.00", "2026-01,bank,-0.05,0.00"]
}

test "a difference that's too large for an Int is exact" {
  most = Int.max_value()
  signed = [posted("a", "A", most), posted("b", "B", -most)]
  saved = [posted("a", "B", most), posted("b", "A", -most)]
  expect by_account(signed, saved)
    == ["2026-01,A,-184467440737095516.14,0.00", "2026-01,B,184467440737095516.14,0.00"]
}
