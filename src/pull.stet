// One client's pull, which goes in rounds: ask for the totals, and read each month that isn't
// verified at those totals. It's done when fresh totals leave nothing to read.
import time { YearMonth }
import ./ledger { Entry, Totals, VerifiedMonth }
import ./quota { Positive }

// Without these, one bad month of an urgent client could use up the firm's quota.
const max_reads_unchanged = 2
const max_reads = 5

pub type Query = totals | entries(month: YearMonth, offset: Size)

pub type Verdict = up_to_date | outdated | does_not_add_up(YearMonth) | keeps_changing(YearMonth)

pub type Pull {
  latest: List<Totals>?,
  verified: Map<YearMonth, Totals>,
  unread: List<Totals> = [],  // the rest of this round
  entries: List<Entry> = [],  // what has come so far of the first unread month
  reads: List<Totals> = [],   // one for each time that this run read a month to its end
}
  // A verified month is only ever replaced by a later reading of it.
  claim every method except [take_page] { identical(@verified, old @verified) }

// `latest` and `verified` are what earlier runs saved. The former is only used for estimates.
pub fn Pull.new(take latest: List<Totals>?, verified: [Totals]) -> Pull {
  Pull { latest, verified: Map.of(verified, totals => (totals.month, totals)) }
}

pub fn Pull.next_query(self) -> Query {
  claim if result is :entries(month, _) {
    any totals in @unread { totals.month == month }
  }

  if @unread.first() is some(totals) { :entries(totals.month, @entries.size) } else { :totals }
}

fn Pull.needs_reading(self, totals: Totals) -> Bool {
  not totals.is_empty() and @verified.get(totals.month) != totals
}

pub fn Pull.take_totals(edit self, latest: [Totals]) -> Verdict {
  // A month that's verified and unchanged is never read again, and no other is passed over.
  claim every totals in @unread { latest.has(totals) and @verified.get(totals.month) != totals }
  claim (result is :up_to_date)
    == every totals in latest { totals.is_empty() or @verified.get(totals.month) == totals }

  @latest = copy latest
  @unread = latest.filter(totals => @needs_reading(totals))
  @entries.clear()
  for totals in @unread {
    month = totals.month
    if @reads.count(past => past == totals) >= max_reads_unchanged {
      return :does_not_add_up(month)
    }

    if @reads.count(past => past.month == month) >= max_reads { return :keeps_changing(month) }
  }

  if @unread.is_empty() { :up_to_date } else { :outdated }
}

// Returns the month if this page ends it and it adds up. If it doesn't add up, it's left for the
// next round, whose totals will show whether it was edited.
pub fn Pull.take_page(edit self, take page: List<Entry>) -> VerifiedMonth? {
  require @next_query() is not :totals
  claim every other: YearMonth {
    if result is some(finished) and finished.totals.month == other {
      @verified.get(other) == finished.totals
    } else {
      @verified.get(other) == (old @verified).get(other)
    }
  }

  has_ended = page.is_empty()
  @entries.append(page)
  if not has_ended and @entries.size < @unread[0].count { return none }

  totals = @unread.remove(0)
  @reads.push(totals)
  month = try ledger.verify(totals, replace(edit @entries, []))
  @verified[totals.month] = totals
  month
}

pub fn Pull.is_mid_month(self) -> Bool { not @entries.is_empty() }

// Drops the round in progress, as a restart does.
pub fn Pull.interrupt(edit self) {
  @unread.clear()
  @entries.clear()
}

// How many more requests it takes if nothing is edited, or none if there are no counts to go by.
pub fn Pull.requests_left(self, page_size: Positive) -> Int? {
  latest = try @latest
  var pages = 0
  for totals in latest {
    if not @needs_reading(totals) { continue }
    received = if @unread.first() == totals { @entries.size } else { 0 }
    pages += max((Int(totals.count) - received).ceil_div(page_size), 1)
  }

  opening_check = if pages > 0 and @unread.is_empty() { 1 } else { 0 }
  opening_check + pages + 1
}
