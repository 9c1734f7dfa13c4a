// Small books for the tests. Months are numbered within 2026.
import time { YearMonth }
import ./ledger { Entry, Ledger, Totals, VerifiedMonth }

pub fn month(number: Int) -> YearMonth { YearMonth { year: 2026, month: number } }

pub fn entries(number: Int, count: Size) -> List<Entry> {
  List.filled_by(count, at => Entry {
    id: "m{number}e{at}",
    date: month(number).first_day(),
    account: "Sales",
    debit_cents: 100 + at,
    credit_cents: 7 * at,
  })
}

pub fn totals(number: Int, of: [Entry], revision: Int = 0) -> Totals {
  Totals {
    month: month(number),
    revision: "r{revision}",
    count: u32(of.size),
    debit_cents: of.sum(entry => entry.debit_cents),
    credit_cents: of.sum(entry => entry.credit_cents),
  }
}

pub fn verified(number: Int, of: List<Entry>) -> VerifiedMonth {
  ledger.verify(totals(number, of), of) else panic("these totals are the entries' own")
}

pub fn ledger_of(numbers: [Int], entries_of: fn(Int) -> List<Entry>) -> Ledger {
  months = numbers.map(number => verified(number, entries_of(number)))
  latest = months.map(checked => checked.totals)
  ledger.complete(months, latest) else panic("these totals are the months' own")
}
