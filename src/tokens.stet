// Access tokens, which come from a second server by OAuth's client credentials grant.
import backoff
import json { Json }
import time
import web

const max_failures = 8

// A token is replaced this long before it expires, or halfway through its life if that's later.
const renewal_margin = 30s

pub type Tokens {
  server: web.Client,
  client_id: Text,
  current: Token? = none,
  issued: Size = 0,
  failures: Size = 0,  // in a row
}

pub type Token { pub readonly number: Size, secret: Text, renew_at: MonotonicTime }

pub fn Token.auth_for(self, url: Url) -> web.Auth { web.bearer_from_secret(@secret, url) }

pub type RenewalFailure = try_again(wait: Duration, reason: Text) | hopeless(reason: Text)

data Grant is Json { access_token: Text, expires_in: time.Seconds }

pub fn Tokens.new(url: Url, client_id: Str) -> Tokens {
  auth = web.body_field_from_env("client_secret", "TOKEN_CLIENT_SECRET", url)
  Tokens { server: web.Client { site: web.site(url), auth }, client_id }
}

pub fn Tokens.fresh(self, now: MonotonicTime) -> Token? {
  token = try @current
  if now < token.renew_at { token } else { none }
}

// Many requests may be refused for one token, which only has to be replaced once.
pub fn Tokens.discard(edit self, number: Size) {
  if @current?.number == number { @current = none }
}

pub fn Tokens.renew(edit self) {
  token = @fetch() catch Refusal(refusal) {
    @failures += 1
    if refusal.is_lasting or @failures >= max_failures {
      fail RenewalFailure.hopeless(refusal.reason)
    }

    fail RenewalFailure.try_again(
      max(refusal.wait, backoff.delay_after(@failures, 1s, 1m)),
      refusal.reason,
    )
  }

  @current = token
  @issued += 1
  @failures = 0
}

data Refusal { reason: Text, is_lasting: Bool = false, wait: Duration = 0s }

fn Tokens.fetch(self) -> Token {
  asked_at = Clock.monotonic()
  form = web.form([("grant_type", "client_credentials"), ("client_id", @client_id)])
  sent = @server.send("/", web.Request { method: "POST", body: :form(form) })
  :response(response) = sent else fail Refusal { reason: sent.describe() }
  if not response.ok() {
    fail Refusal {
      reason: "status {response.status}",
      is_lasting: response.status is not 408 | 429 | 500..=599,
      wait: response.retry_after(Clock.now()) else 0s,
    }
  }

  // The parser's message isn't passed on, as it might quote the token.
  grant = response.parse_json<Grant>() catch _ {
    fail Refusal { reason: "its answer can't be read" }
  }

  renew_at = asked_at + grant.expires_in - min(renewal_margin, grant.expires_in / 2)
  if renew_at <= Clock.monotonic() { fail Refusal { reason: "its token expires too soon to use" } }
  Token { number: @issued, secret: grant.access_token, renew_at }
}
