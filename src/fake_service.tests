// The token server and the bookkeeping service. A request that's over a limit fails the test.
import json
import time { YearMonth }
import server/scenarios { FakeResponse, PeerRequest, Peers }
import ./ledger { Entry }
import ./quota { Limit }
import ./samples

// `month` is none in a request for the totals.
pub data Call { at: Moment, client: Text, month: Int? }

// Just before the client's request with this number, `edit_entry` is called.
pub data Edit { client: Text, before_request: Int, month: Int, cents: Int }

// What the service has now for one month of one client's books.
data Month { entries: List<Entry>, revision: Int = 0 }

// No test's period goes beyond April.
const last_month = 4

pub shared type Service {
  pub firm_limit: Limit = Limit { requests: 10, seconds: 60 },
  pub client_limit: Limit = Limit { requests: 6, seconds: 60 },
  pub months: List<Int> = [1, 2, 3],
  books: Map<(Text, Int), Month> = Map(),  // by client and month, once a test has changed it
  pub coming_edits: List<Edit> = [],
  pub max_page: Size = 1000,
  pub delay_ms: Int = 0,
  pub extra_delays_ms: Map<Text, Int> = Map(),   // by client
  pub totals_delays_ms: Map<Text, Int> = Map(),  // by client, in place of both of those
  pub calls: List<Call> = [],
  pub overrides: Map<Text, FakeResponse> = Map(),                // by client
  pub single_overrides: Map<(Text, Int), FakeResponse> = Map(),  // by client and request number
  pub token_life: Duration = 90s,
  pub token_delay_ms: Int = 0,
  pub token_expiries: List<Moment> = [],
  pub renewal_override: FakeResponse? = none,  // for each request for a token once one is issued
  pub revoked_tokens: Int = 0,                 // this many of the first tokens never work
  pub refused_tokens: Int = 0,
  pub first_request: (Moment, MonotonicTime)? = none,
}

pub fn Service.new() -> Service { Service {} }

pub Service is Peers {
  fn respond(edit self, request: PeerRequest) -> FakeResponse {
    if @first_request is none { @first_request = (request.at, Clock.monotonic()) }
    if request.peer == "login" { return @issue_token(request) }
    ["GET", "clients", client, _] = request.route else return FakeResponse { status: 404 }
    month = YearMonth.parse(request.query.get("month") else "")?.month
    @count(Call { at: @now(), client, month })
    @make_edits_due(client)
    if not @has_live_token(request) {
      @refused_tokens += 1
      return FakeResponse { status: 401 }
    }

    if @overrides.get(client) is some(response) { return response }
    if @single_overrides.get((client, @requests_for(client))) is some(response) { return response }
    totals_delay_ms = if month is none { @totals_delays_ms.get(client) } else { none }
    FakeResponse {
      body: if month is some(number) { @page(client, number, request) } else { @totals(client) },
      delay_ms: totals_delay_ms else (@delay_ms + (@extra_delays_ms.get(client) else 0)),
    }
  }
}

// The servers have a clock of their own, which doesn't jump when the program's date does.
fn Service.now(self) -> Moment {
  (date, since) = @first_request else panic("only a request asks for the time")
  date + (Clock.monotonic() - since)
}

fn Service.issue_token(edit self, request: PeerRequest) -> FakeResponse {
  if request.body != "grant_type=client_credentials&client_id=firm&client_secret=placeholder" {
    return FakeResponse { status: 401 }
  }

  if not @token_expiries.is_empty() and @renewal_override is some(response) { return response }
  token = "token-{@token_expiries.size}"
  @token_expiries.push(@now() + @token_life)
  FakeResponse {
    body: json.object()
      .put("access_token", token)
      .put("expires_in", @token_life.seconds())
      .finish(),
    delay_ms: @token_delay_ms,
  }
}

fn Service.has_live_token(self, request: PeerRequest) -> Bool {
  for number, expiry in @token_expiries {
    if request.header("authorization") == "Bearer token-{number}" {
      return number >= @revoked_tokens and @now() < expiry
    }
  }

  false
}

fn Service.count(edit self, call: Call) {
  @calls.push(call)
  firm = @calls.count(other => other.at > call.at - @firm_limit.period())
  own = @calls.count(
    other => other.client == call.client and other.at > call.at - @client_limit.period()
  )
  expect firm <= @firm_limit.requests
  expect own <= @client_limit.requests
}

pub fn Service.requests_for(self, client: Str) -> Int {
  @calls.count(call => call.client == client)
}

// How many pages of each month were asked for.
pub fn Service.pages_read(self, client: Str) -> List<Int> {
  @months.map(month => @calls.count(call => call.client == client and call.month == month))
}

// ## The books
// Every way of changing a month replaces what `books` has for it, so the latest change always
// shows.

// A month starts with three entries.
fn Service.month_of(self, client: Str, month: Int) -> Month {
  @books.get((client, month)) else Month { entries: sample_entries(client, month, 3) }
}

fn sample_entries(client: Str, month: Int, size: Size) -> List<Entry> {
  samples.entries(month, size).map(entry => Entry { ..entry, memo: client })
}

pub fn Service.entries(self, client: Str, month: Int) -> List<Entry> {
  @month_of(client, month).entries
}

// Gives each of the client's months this many entries. Their revisions stay as they are, so only
// their counts and sums show a change.
pub fn Service.set_month_size(edit self, client: Str, size: Size) {
  for month in 1..=last_month {
    revision = @month_of(client, month).revision
    @books[(client, month)] = Month { entries: sample_entries(client, month, size), revision }
  }
}

// Gives the month these entries, and a new revision.
pub fn Service.set_entries(edit self, client: Str, month: Int, entries: List<Entry>) {
  revision = @month_of(client, month).revision + 1
  @books[(client, month)] = Month { entries, revision }
}

// Adds `cents` to the month's first entry, and moves it to another account.
pub fn Service.edit_entry(edit self, client: Str, month: Int, cents: Int) {
  var entries = @entries(client, month)
  entries[0].debit_cents += cents
  entries[0].account = "Moved {@requests_for(client)}"
  @set_entries(client, month, entries)
}

fn Service.make_edits_due(edit self, client: Str) {
  request = @requests_for(client)
  for due in @coming_edits.filter(
    next => next.client == client and next.before_request == request
  ) {
    @edit_entry(client, due.month, due.cents)
  }
}

fn Service.totals(self, client: Str) -> Text {
  months = @months.map(month => {
    Month { entries, revision } = @month_of(client, month)
    samples.totals(month, entries, revision)
  })

  json.object().put("months", months).finish()
}

fn Service.page(self, client: Str, month: Int, request: PeerRequest) -> Text {
  entries = @entries(client, month)
  size = min(number_in(request, "limit"), @max_page)
  page = copy entries[number_in(request, "offset")..].first_items(size)
  json.object().put("entries", page).finish()
}

fn number_in(request: PeerRequest, name: Str) -> Int {
  request.query.get(name)?.to_int() else panic("a page needs an offset and a limit")
}

// ## Answers that a test can put in place of the usual ones

// The ways in which either server may fail to serve a request.
pub type Blockage = forbidden | token_refused | broken | garbled | cut_off | hanging | throttled

pub table response_for(blockage: Blockage) -> FakeResponse {
  :forbidden     => FakeResponse { status: 403 }
  :token_refused => FakeResponse { status: 401 }
  :broken        => FakeResponse { status: 500 }
  :garbled       => FakeResponse { body: "<html>" }
  :cut_off       => FakeResponse { status: 0 }
  :hanging       => FakeResponse { delay_ms: 45_000 }
  :throttled     => FakeResponse { status: 429, headers: [("retry-after", "120")] }
}

pub fn told_to_wait(time: Duration) -> FakeResponse {
  FakeResponse { status: 429, headers: [("retry-after", "{time.seconds()}")] }
}
