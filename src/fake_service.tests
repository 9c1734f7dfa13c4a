// The token server and the bookkeeping service. A request that's over a limit fails the test.
import json
import time { YearMonth }
import server/scenarios { FakeResponse, PeerRequest, Peers }
import ./ledger { Entry }
import ./quota { Limit }
import ./samples

// `month` is none in a request for the totals.
pub data Call { at: Moment, client: Text, month: Int? }

// Just before the client's request with this number, an entry of `month` changes.
pub data Edit { client: Text, before_request: Int, month: Int, cents: Int }

pub shared type Service {
  pub firm_limit: Limit = Limit { requests: 10, seconds: 60 },
  pub client_limit: Limit = Limit { requests: 6, seconds: 60 },
  pub months: List<Int> = [1, 2, 3],
  pub month_sizes: Map<Text, Size> = Map(),  // by client, where it isn't three entries
  pub last_months: Map<Text, Int> = Map(),   // by client, where the later ones are empty
  pub max_page: Size = 1000,
  pub delay_ms: Int = 0,
  pub extra_delays_ms: Map<Text, Int> = Map(),   // by client
  pub totals_delays_ms: Map<Text, Int> = Map(),  // by client, in place of both of those
  pub calls: List<Call> = [],
  pub edits: List<Edit> = [],
  pub versions: Map<(Text, Int), List<List<Entry>>> = Map(),  // of each month that a test has set
  pub overrides: Map<Text, FakeResponse> = Map(),  // by client
  pub single_overrides: Map<(Text, Int), FakeResponse> = Map(),  // by client and request number
  pub token_life: Duration = 90s,
  pub token_delay_ms: Int = 0,
  pub token_expiries: List<Moment> = [],
  pub renewal_override: FakeResponse? = none,  // for each request for a token once one is issued
  pub revoked_tokens: Int = 0,                 // this many of the first tokens never work
  pub refused_tokens: Int = 0,
  pub first_request: (Moment, MonotonicTime)? = none,
}

pub Service is Peers {
  fn respond(edit self, request: PeerRequest) -> FakeResponse {
    if @first_request is none { @first_request = (request.at, Clock.monotonic()) }
    if request.peer == "login" { return @issue_token(request) }
    ["GET", "clients", client, _] = request.route else return FakeResponse { status: 404 }
    month = YearMonth.parse(request.query.get("month") else "")?.month
    @count(Call { at: @now(), client, month })
    if not @has_live_token(request) {
      @refused_tokens += 1
      return FakeResponse { status: 401 }
    }

    if @overrides.get(client) is some(response) { return response }
    if @single_overrides.get((client, @requests_for(client))) is some(response) { return response }
    totals_delay_ms = if month is none { @totals_delays_ms.get(client) } else { none }
    FakeResponse {
      body: if month is some(number) { @page(client, number, request) } else { @totals(client) },
      delay_ms: totals_delay_ms else (@delay_ms + (@extra_delays_ms.get(client) else 0)),
    }
  }
}

// The servers have a clock of their own, which doesn't jump when the program's date does.
fn Service.now(self) -> Moment {
  (date, since) = @first_request else panic("only a request asks for the time")
  date + (Clock.monotonic() - since)
}

fn Service.issue_token(edit self, request: PeerRequest) -> FakeResponse {
  if request.body != "grant_type=client_credentials&client_id=firm&client_secret=placeholder" {
    return FakeResponse { status: 401 }
  }

  if not @token_expiries.is_empty() and @renewal_override is some(response) { return response }
  token = "token-{@token_expiries.size}"
  @token_expiries.push(@now() + @token_life)
  FakeResponse {
    body: json.object()
      .put("access_token", token)
      .put("expires_in", @token_life.seconds())
      .finish(),
    delay_ms: @token_delay_ms,
  }
}

fn Service.has_live_token(self, request: PeerRequest) -> Bool {
  for number, expiry in @token_expiries {
    if request.header("authorization") == "Bearer token-{number}" {
      return number >= @revoked_tokens and @now() < expiry
    }
  }

  false
}

fn Service.count(edit self, call: Call) {
  @calls.push(call)
  firm = @calls.count(other => other.at > call.at - @firm_limit.period())
  own = @calls.count(
    other => other.client == call.client and other.at > call.at - @client_limit.period()
  )
  expect firm <= @firm_limit.requests
  expect own <= @client_limit.requests
}

pub fn Service.requests_for(self, client: Str) -> Int {
  @calls.count(call => call.client == client)
}

// How many pages of each month were asked for.
pub fn Service.pages_read(self, client: Str) -> List<Int> {
  @months.map(month => @calls.count(call => call.client == client and call.month == month))
}

fn Service.edits_made(self, client: Str, month: Int) -> List<Edit> {
  @edits.filter(
    change => change.client == client
      and change.month == month
      and change.before_request <= @requests_for(client)
  )
}

// Gives the month these entries, and a new revision.
pub fn Service.set_entries(edit self, client: Str, month: Int, entries: List<Entry>) {
  @versions.get_or_insert((client, month), []).push(entries)
}

fn Service.revision(self, client: Str, month: Int) -> Int {
  @edits_made(client, month).size + (@versions.get((client, month))?.size else 0)
}

// Every edit also moves an entry to another account.
pub fn Service.entries(self, client: Str, month: Int) -> List<Entry> {
  if @versions.get((client, month))?.last() is some(latest) { return latest }
  if @last_months.get(client) is some(last_month) and month > last_month { return [] }
  size = @month_sizes.get(client) else 3
  var entries = samples.entries(month, size).map(entry => Entry { ..entry, memo: client })
  for change in @edits_made(client, month) {
    entries[0].debit_cents += change.cents
    entries[0].account = "Moved {change.before_request}"
  }

  entries
}

fn Service.totals(self, client: Str) -> Text {
  months =
    @months.map(month => samples.totals(month, @entries(client, month), @revision(client, month)))
  json.object().put("months", months).finish()
}

fn Service.page(self, client: Str, month: Int, request: PeerRequest) -> Text {
  entries = @entries(client, month)
  size = min(number_in(request, "limit"), @max_page)
  page = copy entries[number_in(request, "offset")..].first_items(size)
  json.object().put("entries", page).finish()
}

fn number_in(request: PeerRequest, name: Str) -> Int {
  request.query.get(name)?.to_int() else panic("a page needs an offset and a limit")
}
