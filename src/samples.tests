// Small books for the tests. Months are numbered within 2026.
import time { YearMonth }
import ./ledger { Entry, Totals }

pub fn month(number: Int) -> YearMonth { YearMonth { year: 2026, month: number } }

pub fn entries(number: Int, count: Size) -> List<Entry> {
  List.filled_by(count, at => Entry {
    id: "m{number}e{at}",
    date: month(number).first_day(),
    account: "Sales",
    debit_cents: 100 + at,
    credit_cents: 7 * at,
  })
}

pub fn totals(number: Int, of: [Entry], revision: Int = 0) -> Totals {
  Totals {
    month: month(number),
    revision: "r{revision}",
    count: u32(of.size),
    debit_cents: of.sum(entry => entry.debit_cents),
    credit_cents: of.sum(entry => entry.credit_cents),
  }
}
