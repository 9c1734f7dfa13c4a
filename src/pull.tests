import ./samples

type Few = Int where 0 <= it <= 12

// Answers the queries of one round from `books`, and returns how many there were.
fn read_round(edit pull: Pull, books: [List<Entry>], page_size: Size) -> Int {
  var requests = 0
  while pull.next_query() is :entries(month, offset) {
    _ = pull.take_page(copy books[month.month - 1][offset..].first_items(page_size))
    requests += 1
  }

  requests
}

fn totals_of(books: [List<Entry>]) -> List<Totals> {
  List.filled_by(books.size, at => samples.totals(at + 1, books[at]))
}

test "the estimate is exact when nothing is edited" (counts: [Few; 3], extra: Few) {
  books = List.filled_by(3, at => samples.entries(at + 1, counts[at]))
  var pull = Pull(totals_of(books), [])
  estimate = pull.requests_left(extra + 1)
  var requests = 1
  while pull.take_totals(totals_of(books)) is not :up_to_date {
    requests += read_round(edit pull, books, extra + 1) + 1
  }

  expect estimate == requests
}

test "only the edited month is read again, even if its sums are the same" {
  books = [samples.entries(1, 4), samples.entries(2, 3), samples.entries(3, 4)]
  var latest = totals_of(books)
  var pull = Pull(none, latest)
  latest[1].revision = "r1"
  expect pull.take_totals(latest) == :outdated
  expect pull.next_query() == :entries(samples.month(2), 0)
  expect read_round(edit pull, books, 2) == 2
  expect pull.take_totals(latest) == :up_to_date
}

test "the service may send smaller pages than were asked for" {
  books = [samples.entries(1, 5)]
  var pull = Pull(none, [])
  expect pull.take_totals(totals_of(books)) == :outdated
  expect read_round(edit pull, books, 2) == 3
  expect pull.take_totals(totals_of(books)) == :up_to_date
}

test "a month that is short of an entry is read twice, and then given up" {
  latest = totals_of([samples.entries(1, 3)])
  var pull = Pull(none, [])
  for _ in 0..2 {
    expect pull.take_totals(latest) == :outdated
    _ = read_round(edit pull, [samples.entries(1, 2)], 2)
  }

  expect pull.take_totals(latest) == :does_not_add_up(samples.month(1))
}

test "a month that is edited during five reads is given up" {
  entries = samples.entries(1, 3)
  var pull = Pull(none, [])
  for revision in 0..5 {
    expect pull.take_totals([samples.totals(1, entries, revision)]) == :outdated
    _ = read_round(edit pull, [entries], 2)
  }

  expect pull.take_totals([samples.totals(1, entries, 5)]) == :keeps_changing(samples.month(1))
}

test "a month whose amounts are all zero is still read" {
  entries = samples.entries(1, 2).map(entry => Entry { ..entry, debit_cents: 0, credit_cents: 0 })
  var pull = Pull(none, [])
  expect pull.take_totals(totals_of([entries])) == :outdated
}
