// The bookkeeping service. README.md describes its API.
import json { Json }
import time { Date, YearMonth }
import web
import ./ledger { Entry, Totals }
import ./pull { Query }
import ./tokens { Token }

// A request is taken to reach the service within this time of being logged, or never.
pub const timeout = 30s

// For a 429 that doesn't say how long to wait.
const default_wait = 1m

const max_body_bytes = 256 << 20

pub data Books { url: Url, first_month: YearMonth, last_month: YearMonth, page_size: Int }

pub type Answer =
  | totals(List<Totals>)
  | page(List<Entry>)
  | over_client_limit(wait: Duration)
  | over_firm_limit(wait: Duration)
  | token_refused
  | refused(reason: Text)                 // asking again wouldn't help
  | failed(reason: Text, wait: Duration)  // it's worth asking again

data TotalsBody is Json { months: List<Totals> }
data PageBody is Json { entries: List<SentEntry> }

// An entry as the service writes it, with a memo that may be missing or null.
data SentEntry {
  id: Text,
  date: Date,
  account: Text,
  memo: Text?,
  debit_cents: Int,
  credit_cents: Int,
}

fn SentEntry.entry(self) -> Entry {
  SentEntry { id, date, account, memo, debit_cents, credit_cents } = self
  Entry { id, date, account, memo: memo else "", debit_cents, credit_cents }
}

pub fn Books.send(self, token: Token, client: Str, query: Query) -> web.SendResult {
  // One turn is one request: it's never repeated or redirected, since no limit would count that.
  claim web.Client.send.calls.size <= 1
  claim before web.Client.send(_, _, asked) { asked.effect is :once and asked.max_redirects == 0 }
  claim never uses network except [web.Client.send]

  api = (web.Client { site: web.site(@url), auth: token.auth_for(@url), timeout }) catch e {
    return :invalid(e.operator_message())
  }

  // Without `:once`, a GET on a broken connection is sent again, which no limit would count.
  request = web.Request { effect: :once, max_body: max_body_bytes, truncate_body: true }
  path: Url = match query {
    :totals => "/clients/{client}/totals?from={@first_month.text()}&to={@last_month.text()}"
    :entries(month, offset) =>
      "/clients/{client}/entries?month={month.text()}&offset={offset}&limit={@page_size}"
  }

  api.send(path, request)
}

pub fn Books.interpret(self, query: Query, sent: web.SendResult, now: Moment) -> Answer {
  // Totals only come from a request for them that succeeded, and cover the whole period.
  claim if result is :totals(latest) {
    query is :totals
      and sent.status() == 200
      and latest.map(totals => totals.month) == @first_month.through(@last_month)
  }

  claim if result is :page(_) { query is :entries(_, _) and sent.status() == 200 }

  // An error's status counts, whatever became of the rest of the answer.
  claim (result is :over_client_limit(_) | :over_firm_limit(_)) == (sent.status() == 429)
  claim (result is :token_refused) == (sent.status() == 401)
  claim if sent.status() is some(403 | 404) { result is :refused(_) }

  // A request that can't go until someone mends a certificate or a setting isn't tried again.
  claim if sent is :invalid(_) | :not_sent(
    :untrusted(_)
      | :wrong_fingerprint
      | :needs_client_certificate
      | :tls_mismatch
      | :tls_unavailable
      | :proxy_refused(_)
      | :denied
  ) {
    result is :refused(_)
  }

  // One that the network or the service let down is.
  claim if sent is :timed_out | :lost(_) | :not_sent(:refused(_) | :timed_out | :peer_closed)
      or sent.status() is some(408 | 500..=599) {
    result is :failed(_, _)
  }

  if sent is :invalid(_) or (sent is :not_sent(cause) and cause.is_lasting()) {
    return :refused(sent.describe())
  }

  status = sent.status() else return :failed(sent.describe(), 0s)
  wait = if sent is :response(response) { response.retry_after(now, limit: forever) } else { none }
  match status {
    200 if sent is :response(response) => @read_body(query, response.body) catch e {
      :failed("its answer can't be read: {e}", 0s)
    }
    200 => :failed(sent.describe(), 0s)
    401 => :token_refused
    429 if sent is :response(response) and response.header("x-limit-scope") == "firm" =>
      :over_firm_limit(max(wait else default_wait, 1s))
    429 => :over_client_limit(wait else default_wait)
    408 | 500..=599 => :failed("status {status}", wait else 0s)
    else => :refused("the service refused it with status {status}")
  }
}

fn Books.read_body(self, query: Query, body: [u8]) -> Answer {
  if query is :entries(_, _) {
    return :page(json.decode<PageBody>(body).entries.map(sent => sent.entry()))
  }

  // If a month could be left out, a ledger without it would pass for complete.
  latest = json.decode<TotalsBody>(body).months.sorted_by(totals => totals.month)
  if latest.map(totals => totals.month) != @first_month.through(@last_month) {
    return :failed("its totals aren't for the months that were asked for", 0s)
  }

  :totals(latest)
}
