import ./samples

fn answer_to_totals(status: u16, body: Str = "", headers: [(Str, Str)] = []) -> Answer {
  answer_to(:totals, status, body, headers)
}

fn answer_to(query: Query, status: u16, body: Str, headers: [(Str, Str)] = []) -> Answer {
  response = web.Response { status, headers: web.Headers.of(headers), body: copy body.bytes }
  interpreted(query, :response(response))
}

fn interpreted(query: Query, sent: web.SendResult) -> Answer {
  books = Books {
    url: "https://books.example",
    first_month: samples.month(1),
    last_month: samples.month(2),
    page_size: 9,
  }

  books.interpret(query, sent, Clock.now())
}

fn totals_body(months: [Int]) -> Text {
  json.encode(TotalsBody { months: months.map(number => samples.totals(number, [])) })
}

test "the totals have to list each month of the period once" {
  expect answer_to_totals(200, totals_body([2, 1]))
    == :totals([samples.totals(1, []), samples.totals(2, [])])
  wrong = each(totals_body([1]), totals_body([1, 1, 2]), totals_body([1, 2, 3]), "<html>")
  expect answer_to_totals(200, wrong) is :failed(_, _)
}

test "a 429 is about the firm only if it says so, and its wait is taken in full" {
  expect answer_to_totals(429) == :over_client_limit(1m)
  expect answer_to_totals(429, headers: [("retry-after", "172800")]) == :over_client_limit(48h)
  expect answer_to_totals(429, headers: [("retry-after", "0"), ("x-limit-scope", "firm")])
    == :over_firm_limit(1s)
  expect answer_to_totals(429, headers: [("x-limit-scope", "firm")]) == :over_firm_limit(1m)
}

test "only some statuses are worth another try" {
  expect answer_to_totals(401) == :token_refused
  expect answer_to_totals(403) == :refused("the service refused it with status 403")
  expect answer_to_totals(503, headers: [("retry-after", "9")]) == :failed("status 503", 9s)
}

test "a certificate that can't be accepted isn't worth another try, and the reason says so" {
  sent: web.SendResult = :not_sent(:untrusted(each(:chain, :wrong_host, :expired_or_not_yet_valid)))
  expect interpreted(:totals, sent) is :refused(reason) and reason.contains("certificate")
}

type Memo = missing | null | text(Text)

// This is written by hand, so that it doesn't share the reader's idea of an entry.
fn entry_json(memo: Memo, has_extra: Bool) -> Text {
  fields = `"id": "e", "date": "2026-01-01", "account": "Bank", "debit_cents": 5, "credit_cents": 0`
  memo_field = match memo {
    :missing => ""
    :null => `, "memo": null`
    :text(text) => `, "memo": ` + json.quote(text)
  }

  "\{{fields}{memo_field}{if has_extra { `, "tags": null` } else { "" }}\}"
}

test "a page is read however its entries' optional parts are written" (drawn: List<(Memo, Bool)>) {
  entries = drawn.map(((memo, has_extra)) => entry_json(memo, has_extra)).join(",")
  answer = answer_to(:entries(samples.month(1), 0), 200, "\{\"entries\": [{entries}]\}")
  expect answer is :page(page) and page.size == drawn.size
  for at, (memo, _) in drawn {
    if memo is :text(text) { expect answer is :page(page) and page[at].memo == text }
  }
}
