// Access tokens, which come from a second server by OAuth's client credentials grant.
import backoff
import json { Json }
import time
import web

const max_failures = 8

// A token is replaced this long before it expires, or halfway through its life if that's later.
const renewal_margin = 30s

pub type Token { pub readonly number: Size, secret: Text, renew_at: MonotonicTime }

pub fn Token.auth_for(self, url: Url) -> web.Auth { web.bearer_from_secret(@secret, url) }

// Whether the HTTP client would send a token or a secret there.
pub fn is_usable_address(url: Url) -> Bool {
  _ = (web.site(url), web.bearer_from_secret("placeholder", url)) catch _ { return false }
  true
}

// All clients share one token. A 401 may be about the token or about one client, so that client
// waits for a new token while the others carry on with the one that they have.
pub type Tokens {
  current: Token? = none,
  has_worked: Bool = false,    // the service has accepted the current token
  is_doubted: Bool = false,    // it's to be replaced, because the service has refused it
  refused: Set<Text> = Set(),  // the clients that have had a 401 since their last success
  issued: Size = 0,
  failures: Size = 0,  // of the token server, in a row
  pub readonly is_renewing: Bool = false,
  pub readonly retry_at: MonotonicTime = MonotonicTime.distant_past(),
}

pub type RenewalFailure = try_again(wait: Duration, reason: Text) | hopeless(reason: Text)

pub fn Tokens.new() -> Tokens { Tokens {} }

pub fn Tokens.fresh(self, now: MonotonicTime) -> Token? {
  token = try @current
  if now < token.renew_at { token } else { none }
}

// Only such a client ever has to wait while there's a fresh token.
pub spec fn Tokens.was_refused(self, client: Str) -> Bool { @refused.has(client) }

pub fn Tokens.for_client(self, client: Str, now: MonotonicTime) -> Token? {
  claim if not @was_refused(client) { result == @fresh(now) }

  if @is_doubted and @refused.has(client) { none } else { @fresh(now) }
}

pub fn Tokens.note_success(edit self, client: Str, number: Size) {
  _ = @refused.swap_remove(client)
  if @current?.number == number { @has_worked = true }
}

// If a client is refused again, with a token that works for others, one more token wouldn't help.
pub fn Tokens.note_refusal(edit self, client: Str, number: Size) {
  if @current?.number == number and not (@has_worked and @refused.has(client)) {
    @is_doubted = true
  }

  @refused.add(client)
}

// A token that's merely old isn't replaced until a request is ready to go.
pub fn Tokens.should_renew(self, now: MonotonicTime, has_request: Bool) -> Bool {
  not @is_renewing and @retry_at <= now and (@is_doubted or (has_request and @fresh(now) is none))
}

pub fn Tokens.start_renewal(edit self) { @is_renewing = true }

pub fn Tokens.end_renewal(edit self, renewal: Renewal, now: MonotonicTime) {
  match renewal {
    :granted(secret, renew_at) => {
      token = Token { number: @issued, secret, renew_at }
      self = Tokens { current: token, refused: @refused, issued: @issued + 1 }
    }
    :refused(refusal) => {
      @is_renewing = false
      @failures += 1
      if refusal.is_lasting or (@failures >= max_failures and @fresh(now) is none) {
        fail RenewalFailure.hopeless(refusal.reason)
      }

      wait = max(refusal.wait, backoff.delay_after(@failures, 1s, 1m))
      @retry_at = now + wait
      fail RenewalFailure.try_again(wait, refusal.reason)
    }
  }
}

pub type TokenServer { api: web.Client, client_id: Text }

pub type Renewal = granted(secret: Text, renew_at: MonotonicTime) | refused(Refusal)
pub data Refusal { reason: Text, is_lasting: Bool = false, wait: Duration = 0s }

data Grant is Json { access_token: Text, expires_in: time.Seconds }

pub fn TokenServer.new(url: Url, client_id: Str) -> TokenServer {
  auth = web.body_field_from_env("client_secret", "TOKEN_CLIENT_SECRET", url)
  TokenServer { api: web.Client { site: web.site(url), auth }, client_id }
}

pub fn TokenServer.fetch(self) -> Renewal {
  asked_at = Clock.monotonic()
  form = web.form([("grant_type", "client_credentials"), ("client_id", @client_id)])
  sent = @api.send("/", web.Request { method: "POST", body: :form(form), truncate_body: true })
  :response(response) = sent else return :refused(Refusal { reason: sent.describe() })
  if not response.ok() {
    return :refused(Refusal {
      reason: "status {response.status}",
      is_lasting: response.status is not 408 | 429 | 500..=599,
      wait: response.retry_after(Clock.now()) else 0s,
    })
  }

  // The parser's message isn't passed on, as it might quote the token.
  grant = response.parse_json<Grant>() catch _ {
    return :refused(Refusal { reason: "its answer can't be read" })
  }

  renew_at = asked_at + grant.expires_in - min(renewal_margin, grant.expires_in / 2)
  if renew_at <= Clock.monotonic() {
    return :refused(Refusal { reason: "its token expires too soon to use" })
  }

  :granted(grant.access_token, renew_at)
}
