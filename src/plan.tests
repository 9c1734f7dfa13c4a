const sample = `
  {
    "first_month": "2025-12", "last_month": "2026-02",
    "firm_limit": {"requests": 100, "seconds": 60},
    "client_limit": {"requests": 30, "seconds": 60},
    "clients": [
      {"id": "cedar", "deadline": "2027-03-01T12:00:00Z"},
      {"id": "birch", "deadline": "2027-03-01T13:00:00+02:00"},
      {"id": "acme", "deadline": "2027-03-01T12:00:00Z"}
    ]
  }
  `

test "clients are ordered by deadline, and then as in the file" {
  plan = json.decode<Plan>(sample)
  expect plan.months().size == 3 and plan.page_size == 100
  expect plan.clients_by_deadline().map(client => client.id) == ["birch", "cedar", "acme"]
}

table Mistake | right: Str | wrong: Str | message: Str {
  same_id     | "birch"    | "ACME"     | "two clients have the same id"
  path_id     | "birch"    | "../x"     | "must be letters"
  empty_id    | "birch"    | ""         | "must be letters"
  backward    | "2025-12"  | "2026-03"  | "first_month is after last_month"
  no_quota    | "30"       | "0"        | "client_limit.requests"
}

test "a plan that makes no sense is refused" {
  mistake = each(Mistake.all)
  _ = json.decode<Plan>(sample.replace(mistake.right, mistake.wrong)) catch e {
    expect "{e}".contains(mistake.message)
    return
  }

  expect false
}
