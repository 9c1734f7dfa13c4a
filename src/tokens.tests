fn new_tokens() -> Tokens {
  server = web.Client { site: web.site("https://login.example/token") }
  Tokens { server, client_id: "firm" }
}

fn grant(seconds: Int) -> Text {
  json.encode(Grant { access_token: "t", expires_in: 1s * seconds })
}

test "a token is used until shortly before it expires" {
  (life, use) = each((300, 270s), (10, 5s))
  var tokens = new_tokens()
  start = Clock.monotonic()
  with Http = web.FakeHttp { replies: [web.reply(200, grant(life))] } { tokens.renew() }
  expect tokens.fresh(start + use - 1s) is not none
  expect tokens.fresh(start + use + 1s) is none
}

test "a late refusal of an old token doesn't discard the new one" {
  var tokens = new_tokens()
  with Http = web.FakeHttp { replies: [web.reply(200, grant(300)), web.reply(200, grant(300))] } {
    tokens.renew()
    tokens.discard(0)
    expect tokens.fresh(Clock.monotonic()) is none
    tokens.renew()
  }

  tokens.discard(0)
  expect tokens.fresh(Clock.monotonic())?.number == 1
}

test "an outage or a useless token is tried again, but a wrong secret isn't" {
  var tokens = new_tokens()
  with Http = web.FakeHttp { replies: [web.reply(503), web.reply(200, grant(0)), web.reply(401)] } {
    expect tokens.renew() fails :try_again(1s, _)
    expect tokens.renew() fails :try_again(2s, _)
    expect tokens.renew() fails :hopeless("status 401")
  }
}

test "the token server is given up after eight failures, but only if they come in a row" {
  var tokens = new_tokens()
  outage = List.filled(7, web.reply(503))
  replies = outage + [web.reply(200, grant(300))] + outage + [web.reply(503)]
  with Http = web.FakeHttp { replies } {
    for _ in 0..7 { expect tokens.renew() fails :try_again(_, _) }
    tokens.renew()
    for _ in 0..7 { expect tokens.renew() fails :try_again(_, _) }
    expect tokens.renew() fails :hopeless("status 503")
  }
}

test "an answer that can't be read isn't quoted, since it may hold a token" {
  var tokens = new_tokens()
  with Http = web.FakeHttp { replies: [web.reply(200, `{"expires_in": "placeholder"}`)] } {
    expect tokens.renew() fails :try_again(1s, "its answer can't be read")
  }
}

test "a busy token server is asked again when it says" {
  var tokens = new_tokens()
  headers = web.Headers.of([("retry-after", "90")])
  busy = web.Response { status: each(408, 429, 503), headers, body: [] }
  with Http = web.FakeHttp { replies: [:response(busy)] } {
    expect tokens.renew() fails :try_again(90s, _)
  }
}
