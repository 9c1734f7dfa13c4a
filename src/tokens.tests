import tasks

fn Tokens.renew(edit self) {
  api = web.Client { site: web.site("https://login.example/token") }
  @start_renewal()
  @end_renewal(TokenServer { api, client_id: "firm" }.fetch(), Clock.monotonic())
}

fn grant(seconds: Int) -> Text {
  json.encode(Grant { access_token: "t", expires_in: 1s * seconds })
}

test "a token is used until shortly before it expires" {
  (life, use) = each((300, 270s), (10, 5s))
  var tokens = Tokens()
  start = Clock.monotonic()
  with Http = web.FakeHttp { replies: [web.reply(200, grant(life))] } { tokens.renew() }
  expect tokens.fresh(start + use - 1s) is not none
  expect tokens.fresh(start + use + 1s) is none
}

fn Tokens.replace_token(edit self) {
  with Http = web.FakeHttp { replies: [web.reply(200, grant(300))] } { @renew() }
}

fn Tokens.number_for(self, client: Str) -> Size? { @for_client(client, Clock.monotonic())?.number }

fn Tokens.is_due(self) -> Bool { @should_renew(Clock.monotonic(), has_request: false) }

test "a refused client waits for a new token, and a late refusal of the old one doesn't count" {
  var tokens = Tokens()
  tokens.replace_token()
  tokens.note_refusal("acme", 0)
  expect tokens.is_due() and tokens.number_for("acme") is none and tokens.number_for("birch") == 0
  tokens.replace_token()
  tokens.note_refusal("birch", 0)
  expect not tokens.is_due() and tokens.number_for("acme") == 1 and tokens.number_for("birch") == 1
}

test "a client that's refused again only gets another token if this one has worked for nobody" {
  has_worked = each(false, true)
  var tokens = Tokens()
  tokens.replace_token()
  tokens.note_refusal("acme", 0)
  tokens.replace_token()
  tokens.note_success("birch", if has_worked { 1 } else { 0 })
  tokens.note_refusal("acme", 1)
  expect tokens.is_due() == not has_worked

  tokens.note_success("acme", 1)
  tokens.note_refusal("acme", 1)
  expect tokens.is_due()
}

test "an outage or a useless token is tried again, but a wrong secret isn't" {
  var tokens = Tokens()
  with Http = web.FakeHttp { replies: [web.reply(503), web.reply(200, grant(0)), web.reply(401)] } {
    expect tokens.renew() fails :try_again(1s, _)
    expect tokens.renew() fails :try_again(2s, _)
    expect tokens.renew() fails :hopeless("status 401")
  }
}

test "the token server is given up after eight failures, but only if they come in a row" {
  var tokens = Tokens()
  outage = List.filled(7, web.reply(503))
  replies = outage + [web.reply(200, grant(300))] + outage + [web.reply(503)]
  with Http = web.FakeHttp { replies } {
    for _ in 0..7 { expect tokens.renew() fails :try_again(_, _) }
    tokens.renew()
    _ = tasks.sleep(300s)
    for _ in 0..7 { expect tokens.renew() fails :try_again(_, _) }
    expect tokens.renew() fails :hopeless("status 503")
  }
}

test "the token server isn't given up while there's a token to use" {
  var tokens = Tokens()
  tokens.replace_token()
  with Http = web.FakeHttp { replies: List.filled(10, web.reply(503)) } {
    for _ in 0..9 { expect tokens.renew() fails :try_again(_, _) }
    _ = tasks.sleep(300s)
    expect tokens.renew() fails :hopeless("status 503")
  }
}

test "an answer that can't be read isn't quoted, since it may hold a token" {
  var tokens = Tokens()
  with Http = web.FakeHttp { replies: [web.reply(200, `{"expires_in": "placeholder"}`)] } {
    expect tokens.renew() fails :try_again(1s, "its answer can't be read")
  }
}

test "a busy token server is asked again when it says" {
  var tokens = Tokens()
  headers = web.Headers.of([("retry-after", "90")])
  busy = web.Response { status: each(408, 429, 503), headers, body: [] }
  with Http = web.FakeHttp { replies: [:response(busy)] } {
    expect tokens.renew() fails :try_again(90s, _)
  }
}
