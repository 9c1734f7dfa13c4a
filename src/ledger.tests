import ./samples

test "a month that is off by a cent or an entry isn't verified" {
  entries = samples.entries(1, 3)
  right = samples.totals(1, entries)
  off = each(-1, 1)
  expect verify(right, entries) is not none
  expect verify(Totals { ..right, debit_cents: right.debit_cents + off }, entries) is none
  expect verify(Totals { ..right, credit_cents: right.credit_cents + off }, entries) is none
  expect verify(Totals { ..right, count: u32(3 + off) }, entries) is none
}

test "a repeated entry, or another month's, isn't verified even though the sums match" {
  var entries = samples.entries(1, 2)
  expect verify(samples.totals(2, entries), entries) is none
  last_year = YearMonth { year: 2025, month: 1 }
  expect verify(Totals { ..samples.totals(1, entries), month: last_year }, entries) is none
  entries[1].id = entries[0].id
  expect verify(samples.totals(1, entries), entries) is none
}

test "huge amounts don't wrap around to a match" {
  entries = samples.entries(1, 2).map(entry => Entry { ..entry, debit_cents: Int.max_value() })
  totals = Totals { ..samples.totals(1, samples.entries(1, 2)), debit_cents: -2 }
  expect verify(totals, entries) is none
}

test "a ledger needs every month at its latest revision" {
  january = samples.verified(1, samples.entries(1, 2))
  february = samples.verified(2, [])
  expect complete([january, february], [january.totals, february.totals]) is not none
  expect complete([january], [january.totals, february.totals]) is none
  expect complete([january], [Totals { ..january.totals, revision: "r1" }]) is none
}

test "the CSV has exact amounts, and no cell that a spreadsheet would run" {
  entry = Entry { ..samples.entries(1, 1)[0], memo: "=1+1", debit_cents: -5, credit_cents: 123_450 }
  month = samples.verified(1, [entry])
  books = complete([month], [month.totals]) else panic("these totals are the month's own")
  expect books.to_csv().lines() == [
    "id,date,account,memo,debit,credit",
    `"m1e0","2026-01-01","Sales","'=1+1","-0.05","1234.50"`,
  ]
}
