// Folders as several builds of the program wrote them, byte for byte, each with its plan. Users
// still have folders like these, so don't bring one up to date when a format changes: add another.

// The last build without sign-offs pulled January and February for acme and birch.
pub const before_sign_offs: List<(Text, Text)> = [
  (
    "out/ledgers/2026-01_2026-02/acme.csv",
    "id,date,account,memo,debit,credit\r\n"
      + "e1,2026-01-05,Bank,Invoice 7,120.00,0.00\r\n"
      + "e2,2026-01-05,Sales,Invoice 7,0.00,120.00\r\n"
      + "e9,2026-01-20,Rent,January,50.00,0.00\r\n"
      + "e10,2026-01-20,Bank,January,0.00,50.00\r\n",
  ),
  (
    "out/ledgers/2026-01_2026-02/birch.csv",
    "id,date,account,memo,debit,credit\r\n" + "b1,2026-02-10,Bank,,7.00,0.00\r\n",
  ),
  (
    "out/months/acme/2026-01.json",
    `{"totals":{"month":"2026-01","revision":"r1",`
      + `"count":4,"debit_cents":17000,"credit_cents":17000},"entries":[`
      + `{"id":"e1","date":"2026-01-05","account":"Bank","memo":"Invoice 7",`
      + `"debit_cents":12000,"credit_cents":0},`
      + `{"id":"e2","date":"2026-01-05","account":"Sales","memo":"Invoice 7",`
      + `"debit_cents":0,"credit_cents":12000},`
      + `{"id":"e9","date":"2026-01-20","account":"Rent","memo":"January",`
      + `"debit_cents":5000,"credit_cents":0},`
      + `{"id":"e10","date":"2026-01-20","account":"Bank","memo":"January",`
      + `"debit_cents":0,"credit_cents":5000}]}`,
  ),
  (
    "out/months/acme/totals-2026-01_2026-02.json",
    `{"months":[{"month":"2026-01","revision":"r1",`
      + `"count":4,"debit_cents":17000,"credit_cents":17000},`
      + `{"month":"2026-02","revision":"r1","count":0,"debit_cents":0,"credit_cents":0}],`
      + `"matched_at":"2027-01-05T09:00:00Z"}`,
  ),
  (
    "out/months/birch/2026-02.json",
    `{"totals":{"month":"2026-02","revision":"r0",`
      + `"count":1,"debit_cents":700,"credit_cents":0},"entries":[`
      + `{"id":"b1","date":"2026-02-10","account":"Bank","memo":"",`
      + `"debit_cents":700,"credit_cents":0}]}`,
  ),
  (
    "out/months/birch/totals-2026-01_2026-02.json",
    `{"months":[{"month":"2026-01","revision":"r0",`
      + `"count":0,"debit_cents":0,"credit_cents":0},{"month":"2026-02","revision":"r0",`
      + `"count":1,"debit_cents":700,"credit_cents":0}],"matched_at":"2027-01-05T09:00:00Z"}`,
  ),
  (
    "plan.json",
    `{"first_month": "2026-01", "last_month": "2026-02", "page_size": 100, `
      + `"firm_limit": {"requests": 100, "seconds": 1}, `
      + `"client_limit": {"requests": 20, "seconds": 1}, "clients": [`
      + `{"id": "acme", "deadline": "2027-01-11T09:00:00Z"}, `
      + `{"id": "birch", "deadline": "2027-01-12T17:00:00Z"}]}`,
  ),
]

// What its next pull replaced in that folder, once acme had edited both months.
pub const acme_edits: List<(Text, Text)> = [
  (
    "out/ledgers/2026-01_2026-02/acme.csv",
    "id,date,account,memo,debit,credit\r\n"
      + "e1,2026-01-05,Bank,Invoice 7,120.00,0.00\r\n"
      + "e2,2026-01-05,Sales,Invoice 7a,0.00,120.00\r\n"
      + "e9,2026-01-20,Office,January,50.00,0.00\r\n"
      + "e11,2026-01-31,Bank,Fee,0.00,0.01\r\n"
      + "e10,2026-02-01,Bank,January,0.00,50.00\r\n",
  ),
  (
    "out/months/acme/2026-01.json",
    `{"totals":{"month":"2026-01","revision":"r2",`
      + `"count":4,"debit_cents":17000,"credit_cents":12001},"entries":[`
      + `{"id":"e1","date":"2026-01-05","account":"Bank","memo":"Invoice 7",`
      + `"debit_cents":12000,"credit_cents":0},`
      + `{"id":"e2","date":"2026-01-05","account":"Sales","memo":"Invoice 7a",`
      + `"debit_cents":0,"credit_cents":12000},`
      + `{"id":"e9","date":"2026-01-20","account":"Office","memo":"January",`
      + `"debit_cents":5000,"credit_cents":0},`
      + `{"id":"e11","date":"2026-01-31","account":"Bank","memo":"Fee",`
      + `"debit_cents":0,"credit_cents":1}]}`,
  ),
  (
    "out/months/acme/2026-02.json",
    `{"totals":{"month":"2026-02","revision":"r2",`
      + `"count":1,"debit_cents":0,"credit_cents":5000},"entries":[`
      + `{"id":"e10","date":"2026-02-01","account":"Bank","memo":"January",`
      + `"debit_cents":0,"credit_cents":5000}]}`,
  ),
  (
    "out/months/acme/totals-2026-01_2026-02.json",
    `{"months":[{"month":"2026-01","revision":"r2",`
      + `"count":4,"debit_cents":17000,"credit_cents":12001},`
      + `{"month":"2026-02","revision":"r2","count":1,"debit_cents":0,"credit_cents":5000}],`
      + `"matched_at":"2027-01-07T14:30:00Z"}`,
  ),
]

// A later build pulled January and February by plan.json. February was then emptied, and it pulled
// February and March by later.json.
pub const emptied_february: List<(Text, Text)> = [
  (
    "out/ledgers/2026-01_2026-02/acme.csv",
    "id,date,account,memo,debit,credit\r\n"
      + "e1,2026-01-05,Bank,Invoice 7,120.00,0.00\r\n"
      + "e2,2026-02-10,Rent,February,50.00,0.00\r\n",
  ),
  ("out/ledgers/2026-02_2026-03/acme.csv", "id,date,account,memo,debit,credit\r\n"),
  (
    "out/months/acme/2026-01.json",
    `{"totals":{"month":"2026-01","revision":"r0",`
      + `"count":1,"debit_cents":12000,"credit_cents":0},"entries":[`
      + `{"id":"e1","date":"2026-01-05","account":"Bank","memo":"Invoice 7",`
      + `"debit_cents":12000,"credit_cents":0}]}`,
  ),
  (
    "out/months/acme/2026-02.json",
    `{"totals":{"month":"2026-02","revision":"r0",`
      + `"count":1,"debit_cents":5000,"credit_cents":0},"entries":[`
      + `{"id":"e2","date":"2026-02-10","account":"Rent","memo":"February",`
      + `"debit_cents":5000,"credit_cents":0}]}`,
  ),
  (
    "out/months/acme/totals-2026-01_2026-02.json",
    `{"months":[{"month":"2026-01","revision":"r0",`
      + `"count":1,"debit_cents":12000,"credit_cents":0},`
      + `{"month":"2026-02","revision":"r0","count":1,"debit_cents":5000,"credit_cents":0}],`
      + `"matched_at":"2027-01-05T09:00:00Z","leftovers":[]}`,
  ),
  (
    "out/months/acme/totals-2026-02_2026-03.json",
    `{"months":[{"month":"2026-02","revision":"r1","count":0,"debit_cents":0,"credit_cents":0},`
      + `{"month":"2026-03","revision":"r0","count":0,"debit_cents":0,"credit_cents":0}],`
      + `"matched_at":"2027-01-06T09:00:00Z","leftovers":[`
      + `{"month":"2026-02","revision":"r0","count":1,"debit_cents":5000,"credit_cents":0}]}`,
  ),
  ("plan.json", acme_plan("2026-01", "2026-02")),
  ("later.json", acme_plan("2026-02", "2026-03")),
]

fn acme_plan(first_month: Str, last_month: Str) -> Text {
  "\{\"first_month\": \"{first_month}\", \"last_month\": \"{last_month}\", \"page_size\": 100, "
    + `"firm_limit": {"requests": 100, "seconds": 60}, `
    + `"client_limit": {"requests": 20, "seconds": 60}, `
    + `"clients": [{"id": "acme", "deadline": "2027-01-11T09:00:00Z"}]}`
}

// The last build without checksums pulled January for three clients. acme and cedar were signed
// off, and acme has changed by a cent since.
pub const before_checksums: List<(Text, Text)> = pulled_files("acme", "r1", 12_001)
  + pulled_files("birch", "r0", 5000)
  + pulled_files("cedar", "r0", 700)
  + [
    ("out/sign-offs/acme.json", `{"months":[` + invoice_month("r0", 12_000) + "]\}"),
    ("out/sign-offs/cedar.json", `{"months":[` + invoice_month("r0", 700) + "]\}"),
    (
      "plan.json",
      `{"first_month": "2026-01", "last_month": "2026-01", "page_size": 100, `
        + `"firm_limit": {"requests": 100, "seconds": 60}, `
        + `"client_limit": {"requests": 20, "seconds": 60}, "clients": [`
        + `{"id": "acme", "deadline": "2027-01-11T09:00:00Z"}, `
        + `{"id": "birch", "deadline": "2027-01-12T09:00:00Z"}, `
        + `{"id": "cedar", "deadline": "2027-01-13T09:00:00Z"}]}`,
    ),
  ]

fn pulled_files(client: Str, revision: Str, cents: Int) -> List<(Text, Text)> {
  [
    (
      "out/ledgers/2026-01_2026-01/{client}.csv",
      "id,date,account,memo,debit,credit\r\n"
        + "e1,2026-01-05,Bank,Invoice 7,{cents / 100}.{(cents % 100).zero_pad(2)},0.00\r\n",
    ),
    ("out/months/{client}/2026-01.json", invoice_month(revision, cents)),
    (
      "out/months/{client}/totals-2026-01_2026-01.json",
      `{"months":[`
        + invoice_totals(revision, cents)
        + `],"matched_at":"2027-01-06T09:00:00Z","leftovers":[]}`,
    ),
  ]
}

fn invoice_totals(revision: Str, cents: Int) -> Text {
  `{"month":"2026-01","revision":"`
    + revision
    + `","count":1,"debit_cents":`
    + "{cents}"
    + `,"credit_cents":0}`
}

fn invoice_month(revision: Str, cents: Int) -> Text {
  `{"totals":`
    + invoice_totals(revision, cents)
    + `,"entries":[{"id":"e1","date":"2026-01-05","account":"Bank","memo":"Invoice 7",`
    + `"debit_cents":`
    + "{cents}"
    + `,"credit_cents":0}]}`
}

// The first build with checksums pulled January and February for three clients. Since they were
// signed off, acme has edited January and emptied February, and birch has edited a memo. cedar has
// no sign-off.
pub const with_checksums: List<(Text, Text)> = [
  (
    "out/ledgers/2026-01_2026-02/acme.csv",
    "id,date,account,memo,debit,credit\r\n"
      + "e1,2026-01-05,Bank,Invoice 7,120.00,0.00\r\n"
      + "e2,2026-01-05,Sales,Invoice 7,0.00,120.00\r\n"
      + "e3,2026-01-20,Office,January,50.00,0.00\r\n"
      + "e4,2026-01-20,Bank,January,0.00,50.01\r\n",
  ),
  (
    "out/ledgers/2026-01_2026-02/birch.csv",
    "id,date,account,memo,debit,credit\r\n" + "b1,2026-01-09,Bank,Möller,9.00,0.00\r\n",
  ),
  (
    "out/ledgers/2026-01_2026-02/cedar.csv",
    "id,date,account,memo,debit,credit\r\n" + "c1,2026-02-03,Bank,Deposit,25.00,0.00\r\n",
  ),
  (
    "out/months/acme/2026-01.json",
    `{"totals":{"month":"2026-01","revision":"r1",`
      + `"count":4,"debit_cents":17000,"credit_cents":17001},"entries":[`
      + `{"id":"e1","date":"2026-01-05","account":"Bank","memo":"Invoice 7",`
      + `"debit_cents":12000,"credit_cents":0},`
      + `{"id":"e2","date":"2026-01-05","account":"Sales","memo":"Invoice 7",`
      + `"debit_cents":0,"credit_cents":12000},`
      + `{"id":"e3","date":"2026-01-20","account":"Office","memo":"January",`
      + `"debit_cents":5000,"credit_cents":0},`
      + `{"id":"e4","date":"2026-01-20","account":"Bank","memo":"January",`
      + `"debit_cents":0,"credit_cents":5001}],"checksum":"1623d37d8004973c"}`,
  ),
  (
    "out/months/acme/2026-02.json",
    `{"totals":{"month":"2026-02","revision":"r0",`
      + `"count":1,"debit_cents":700,"credit_cents":0},"entries":[`
      + `{"id":"e5","date":"2026-02-10","account":"Bank","memo":"Interest",`
      + `"debit_cents":700,"credit_cents":0}],"checksum":"06d698274f393b22"}`,
  ),
  (
    "out/months/acme/totals-2026-01_2026-02.json",
    `{"months":[{"month":"2026-01","revision":"r1",`
      + `"count":4,"debit_cents":17000,"credit_cents":17001},{"month":"2026-02","revision":"r1",`
      + `"count":0,"debit_cents":0,"credit_cents":0}],"matched_at":"2027-01-07T09:00:00Z",`
      + `"leftovers":[{"month":"2026-02","revision":"r0",`
      + `"count":1,"debit_cents":700,"credit_cents":0}]}`,
  ),
  (
    "out/months/birch/2026-01.json",
    `{"totals":{"month":"2026-01","revision":"r1",`
      + `"count":1,"debit_cents":900,"credit_cents":0},"entries":[`
      + `{"id":"b1","date":"2026-01-09","account":"Bank","memo":"Möller",`
      + `"debit_cents":900,"credit_cents":0}],"checksum":"924b171b3223bb08"}`,
  ),
  (
    "out/months/birch/totals-2026-01_2026-02.json",
    `{"months":[{"month":"2026-01","revision":"r1",`
      + `"count":1,"debit_cents":900,"credit_cents":0},{"month":"2026-02","revision":"r0",`
      + `"count":0,"debit_cents":0,"credit_cents":0}],`
      + `"matched_at":"2027-01-07T09:00:00Z","leftovers":[]}`,
  ),
  (
    "out/months/cedar/2026-02.json",
    `{"totals":{"month":"2026-02","revision":"r0",`
      + `"count":1,"debit_cents":2500,"credit_cents":0},"entries":[`
      + `{"id":"c1","date":"2026-02-03","account":"Bank","memo":"Deposit",`
      + `"debit_cents":2500,"credit_cents":0}],"checksum":"94c230e382b7fa6a"}`,
  ),
  (
    "out/months/cedar/totals-2026-01_2026-02.json",
    `{"months":[{"month":"2026-01","revision":"r0",`
      + `"count":0,"debit_cents":0,"credit_cents":0},{"month":"2026-02","revision":"r0",`
      + `"count":1,"debit_cents":2500,"credit_cents":0}],`
      + `"matched_at":"2027-01-07T09:00:00Z","leftovers":[]}`,
  ),
  (
    "out/sign-offs/acme.json",
    `{"months":[{"totals":{"month":"2026-01","revision":"r0",`
      + `"count":4,"debit_cents":17000,"credit_cents":17000},"entries":[`
      + `{"id":"e1","date":"2026-01-05","account":"Bank","memo":"Invoice 7",`
      + `"debit_cents":12000,"credit_cents":0},`
      + `{"id":"e2","date":"2026-01-05","account":"Sales","memo":"Invoice 7",`
      + `"debit_cents":0,"credit_cents":12000},`
      + `{"id":"e3","date":"2026-01-20","account":"Rent","memo":"January",`
      + `"debit_cents":5000,"credit_cents":0},`
      + `{"id":"e4","date":"2026-01-20","account":"Bank","memo":"January",`
      + `"debit_cents":0,"credit_cents":5000}]},{"totals":{"month":"2026-02","revision":"r0",`
      + `"count":1,"debit_cents":700,"credit_cents":0},"entries":[`
      + `{"id":"e5","date":"2026-02-10","account":"Bank","memo":"Interest",`
      + `"debit_cents":700,"credit_cents":0}]}]}`,
  ),
  (
    "out/sign-offs/birch.json",
    `{"months":[{"totals":{"month":"2026-01","revision":"r0",`
      + `"count":1,"debit_cents":900,"credit_cents":0},"entries":[`
      + `{"id":"b1","date":"2026-01-09","account":"Bank","memo":"Müller",`
      + `"debit_cents":900,"credit_cents":0}]},{"totals":{"month":"2026-02","revision":"r0",`
      + `"count":0,"debit_cents":0,"credit_cents":0},"entries":[]}]}`,
  ),
  (
    "plan.json",
    `{"first_month": "2026-01", "last_month": "2026-02", "page_size": 100, `
      + `"firm_limit": {"requests": 100, "seconds": 60}, `
      + `"client_limit": {"requests": 20, "seconds": 60}, "clients": [`
      + `{"id": "acme", "deadline": "2027-01-11T09:00:00Z"}, `
      + `{"id": "birch", "deadline": "2027-01-12T09:00:00Z"}, `
      + `{"id": "cedar", "deadline": "2027-01-13T09:00:00Z"}]}`,
  ),
]
