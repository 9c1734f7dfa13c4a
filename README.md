# Month End Under Quota

Pulls many clients' ledgers from one bookkeeping service, under a request limit for each client and
another for the whole firm. It finishes the earliest deadlines first, checks each month against the
service's totals, rereads the months that were edited meanwhile, and says when to expect the rest.
Once a ledger has been signed off, it also shows what the client has changed since.

## Try it

demo/service.py stands in for both servers, and writes a plan for its sixty clients. One of them has
withdrawn access, so this ends with 59 ledgers in tmp/books/ledgers/, after about 20 seconds.

    stet build
    python3 demo/service.py tmp/plan.json &
    sleep 1
    export BOOKS_URL=http://127.0.0.1:8601 TOKEN_URL=http://127.0.0.1:8602/token
    export TOKEN_CLIENT_ID=firm TOKEN_CLIENT_SECRET=placeholder
    tmp/main tmp/plan.json tmp/books
    kill $!

## Use it

A pull takes `PLAN FOLDER`, and the four variables above. A plan looks like this, and may also
have a `page_size`, which is 100 by default.

    {
      "first_month": "2026-01",
      "last_month": "2026-12",
      "firm_limit": {"requests": 100, "seconds": 60},
      "client_limit": {"requests": 20, "seconds": 60},
      "clients": [
        {"id": "acme", "deadline": "2027-01-11T09:00:00Z"},
        {"id": "birch", "deadline": "2027-01-12T17:00:00+01:00"}
      ]
    }

It prints a table of the clients once it has their record counts, about every ten minutes while it
works, and at the end. Each is `complete`, `stuck` with a reason, or has a count of the requests left
and the time when it's `expected`, with `(late)` if that's past its deadline.

The service may send fewer entries than `page_size`. A page is short if it isn't empty, has fewer
entries than were asked for, and leaves its month unfinished. From a run's first short page on, the
requests left and the forecasts go by the largest page that the run has received, and the table is
printed again if that lowers the size. One size serves all clients, and **forecasts may be early
until it's known**. The next run on the folder starts from that size, or `page_size` if that's
smaller, and a larger page raises it. Each request still asks for `page_size`.

With `--for 30m` it stops sending after that long, or sooner if no more quota will come by then. It's
also safe to kill. Run it again on the same folder to carry on, or to bring the ledgers up to date.
A restart keeps only whole verified months, so **`--for` has to leave time for the largest month**.
Otherwise each run starts that month again, and none finishes it.

A saved ledger is rechecked in its turn by deadline, and its edited months are then reread. But so
that short runs in quick succession get on with the rest, one that was found to match the service's
totals less than ten minutes before the run started is rechecked last. If that time is unknown or in
the future, the ledger goes by deadline. So does a client that has an earlier run's counts but no
ledger, and its quota is kept until this run has its totals, in case its books have grown.

Each month is saved with a checksum. If its file is damaged, even so that it still adds up, the next
pull reads that month again. This guards against accidents, and not forgery. **Months that an
earlier version saved without a checksum are used as they are**, so damage to one that still adds up
can get into a ledger or a sign-off. To have them read again, delete `FOLDER/months/`.

A complete ledger is saved as `FOLDER/ledgers/2026-01_2026-12/acme.csv`. The rest of the folder
holds the verified months, the sign-offs, the page size, a log of recent requests and two lock
files. A ledger for another period is kept as a record, and is only brought up to date by a plan for
that period.

Ledgers are plain UTF-8, for other programs. A cell that a spreadsheet would run as a formula gets a
leading `'`, and so does such a part of a cell that follows a comma, a semicolon, a tab or a line
break. In a spreadsheet, import the ids and accounts as text.

Requests are counted for each folder, so **a firm should use just one**. Every run keeps the logged
requests for a day and 30 s, or for its plan's longest period and 30 s if that's more. So a limit
with a period of up to a day holds whatever plans are run in between. A longer one may be exceeded
if a plan with shorter periods has dropped requests from the log.

| Exit code | Meaning |
|-|-|
| 0 | Every ledger is complete, and no signed-off month of the period has changed. |
| 1 | Time ran out. Run it again for the rest. |
| 2 | It couldn't start: a bad option, plan, setting or folder, or another run is in its way. |
| 3 | A client is stuck, or it couldn't get a token or log its requests. |
| 4 | Every ledger is complete, but one has changed since its sign-off. |

## Sign off a ledger

    tmp/main PLAN FOLDER --sign-off acme
    tmp/main PLAN FOLDER --changes acme
    tmp/main PLAN FOLDER --changes acme --by-account

`--sign-off` records the client's saved ledger as the one that you work from, and counts any changes
that this accepts. Each of the plan's months, empty or not, takes the place of its earlier sign-off,
and other months keep theirs. A sign-off serves every plan on the folder.

A pull then shows a complete client that has a signed-off month in the period as
`complete, signed-off months unchanged`, or as
`complete, changed since sign-off: 2 added, 1 removed, 2 edited`. Its tables and exit code go by
each client's sign-off **as it was when that client became complete**, so signing off afterwards
shows in the next pull.

`--changes` compares the saved ledger with the sign-off, in those of the plan's months that have
one. It exits 4 if there's a change, and else 0. Entries are matched by month and id, so one that
moves to another month is removed and added. A new revision or order alone is no change. Rows go by
month and then by the id's bytes, with cells as in a ledger, and each ends in a line feed.

    change,id,date,account,memo,debit,credit
    removed,e10,2026-01-20,Bank,January,0.00,50.00
    was,e9,2026-01-20,Rent,January,50.00,0.00
    now,e9,2026-01-20,Office,January,50.00,0.00
    added,e10,2026-02-01,Bank,January,0.00,50.00

With `--by-account` it prints `month,account,debit,credit` instead: the saved sums minus the
signed-off sums, by month and then by the account's bytes, leaving out rows where both are zero. The
exit code is the same.

Neither command sends anything or needs the four variables, so **they're only as fresh as the last
pull**. Each says on standard error when the ledger last matched the service's totals, or that this
is unknown. Each refuses, with exit 2, a reason and no output, if:

- the id isn't in the plan, or another run is working on that client;
- the period has no saved ledger, or its months are no longer saved as they were, as when another
  plan has reread one. Pull this plan again;
- it's given with the other, or with `--for`.

`--changes` also refuses if none of the plan's months is signed off, and `--by-account` is refused
without it. So is any run that gives `--sign-off`, `--changes` or `--for` more than once.

**Both go on with an older ledger after another plan has seen one of its months emptied**, since an
empty month isn't reread. Signing that ledger off puts the month's old entries in the sign-off, so
look at the time that it gives, and pull this plan again first if it's too old.

A sign-off can't be fetched again, so **back up `FOLDER/sign-offs/`**, which has a file for each
client. If one can't be read or no longer adds up, both commands refuse, and a pull saves the ledger
and then calls that client stuck. Restore the file, or delete it and sign off again. If `sign-offs`
is a broken link, that goes for every client until the folder that it led to is back.

## Runs at the same time

You can sign off a client, or list its changes, as soon as a pull has said that it's complete or
stuck, while that pull goes on with the rest. A run is refused as busy if another run on the folder
is still working on a client that it needs.

- `--sign-off` and `--changes` need and work on just their one client.
- A pull needs its plan's clients. It works on each from its start until that client is complete or
  stuck, even while the client waits or has an older ledger saved.
- A run that has ended, or was killed, works on none.

The refusal comes at once, with exit 2, no output and a reason such as
`another run is working on birch`.

**Only one pull works at a time**, even if two have no client in common, since together they could
exceed the firm's limit. The second is refused until the first has finished with all of its clients.

## What it expects of the servers

Both addresses have to be https, unless they're on this machine.

`TOKEN_URL` takes OAuth's client credentials grant, with the id and secret in the form, and returns
`access_token` and `expires_in`. `BOOKS_URL` takes that as a bearer token, on two routes:

- `GET /clients/ID/totals?from=2026-01&to=2026-12` returns `{"months": […]}`, with a `month`,
  `revision`, `count`, `debit_cents` and `credit_cents` for every month. `revision` is a text that
  changes at each edit.
- `GET /clients/ID/entries?month=2026-01&offset=0&limit=100` returns `{"entries": […]}`, each with an
  `id`, `date`, `account`, `debit_cents`, `credit_cents` and a `memo`, which may be missing or null.
  The amounts are whole numbers, and the rest are texts. No two entries of a month share an `id`.

A 429 pauses that client for its `Retry-After`, or every client if it has `X-Limit-Scope: firm`.
The `Retry-After` of a 408 or a 5xx pauses that client alone. These waits all outlast a restart.

A request that's answered, with any status or body, or whose connection is refused or closed, counts
against both limits just as one that succeeded at that moment would. One that gets no response at
all may still be on its way, so it counts as if it arrived 30 s after it was sent. **Meanwhile it
takes up one place in the firm's limit**, which no other client can use.

## What's proved, and what's tested

Here a client's *turn* is its permission to send one request. *Room* is what's left of the firm's
limit, and some is kept for an urgent client while it waits for an answer or for its own limit.

- **Limits.** It's proved that a turn is only given if that request, and all that were counted in the
  last period, fit the plan's two limits, and that a request is only prepared once it has a turn and
  has been logged. It's passed to the HTTP client at most once, marked never to be repeated or
  redirected. A request that was answered, refused or cut off is counted until just one period
  after that, whatever the answer, and one that timed out with no response until at least a period
  after its time limit.

  It's also proved that a 429 is always read as an order to wait, even if its body is cut off. The
  wait only starts once that body has ended or timed out.

  Noting those times, reading how long the wait is and whom it's for, and that a request reaches the
  service just once are only tested, against a service that keeps its own count.
- **Restarts.** It's proved that each request that's read from the log counts until a period and
  30 s after it was logged. It counts against the firm, and against its client if that's still in
  the plan. Whatever the plan, a run that starts drops no request of the last day and 30 s from the
  log. Each wait that's read from a 408, a 429 or a 5xx is logged, or else the run stops sending,
  and each logged wait that's read back is taken up again.

  Writing and parsing the log, and that it outlasts a kill or a power cut, are only tested.
- **Complete ledgers.** Each month's count, debits and credits are checked on every run, and it's
  proved that this check is exact. It's also proved that:
  - a client is only complete on totals that this run asked for after the client's last page, and
    once a ledger that matches them has been written;
  - totals are only accepted if they cover every month;
  - a pull chooses exit code 0 or 4 just when every client is complete.

  That an answer is of the kind that was last asked for is checked at run time. Getting each answer
  to the right client, parsing it, spotting a repeated or misdated entry, and the CSV's contents are
  only tested.
- **Order.** It's proved that all the plan's clients are lined up by deadline, with ties in the
  plan's order, and that one that could send right now is never passed over. There are two
  exceptions: a later deadline goes first to get counts that it lacks, and it goes ahead of the
  recheck of a ledger that matched in the ten minutes before the run.

  It's also proved that a client's requests left only count as known once this run has its totals.

  That the most urgent client finishes first, or about as fast as it would alone, isn't proved. It
  depends on keeping enough room for that client, which is only tested, as is saving the time when a
  ledger matched.
- **Blocked clients.** A client is blocked if its last request failed, it's told to wait, its answer
  is overdue, or it has used up a limit of its own that lasts as long as the firm's or longer. It's
  proved that:
  - no room is kept for a blocked client. Any other keeps no more than its own limit lets it use,
    and once it's reading entries, no more than its requests left;
  - a turn is given whenever a client could send and the firm has more room than those ahead of it
    could use;
  - an answer to one client changes no other's progress or wait, and never discards the token that
    they share. It only makes them all wait if it says that the firm is over its limit;
  - once a client has been served, no answer to another keeps it from using that token;
  - a 403, a 404 or a certificate that can't be accepted makes a client stuck at once;
  - a 401, a 408, a 5xx, a 429 about that client, a timeout or a broken connection makes it stuck
    just when there are eight of them, in any mix, with no success between.

  Working out the requests left, telling whether any other failure is worth retrying, and that each
  turn is used promptly, even while a token is being replaced, are only tested.
- **Short pages.** It's proved that whenever a turn is given, every client's requests left have been
  worked out with the page size that's then expected.

  Learning that size, and saving it for the next run, are only tested.
- **Rereading.** It's proved that a run never sets out to read a month that it holds as verified at
  the current totals, that it forgets no verified month, and that each is saved as soon as it's
  verified, or else its client is stuck.

  That the next run finds those months, even after a kill, a power cut or a failing disk, and that
  it notices one that's damaged but still adds up, are only tested.
- **Sign-offs.** It's proved that adding a ledger to a sign-off replaces just that ledger's months,
  that `--sign-off` saves once, in one file, and that no other command calls the code that saves
  one. `--changes` writes no file but a lock's, and neither command uses the network. A sign-off
  only counts as missing if nothing is found at its path and `sign-offs` isn't a broken link, and a
  client is only complete once its sign-off has been read or found missing. Each signed-off month's
  count and sums are checked whenever it's read.

  That the saved file has the ledger's months and keeps the others, that nothing else touches it,
  and that a kill, a power cut or a failing disk leaves all of the old months or all of the new are
  only tested.
- **Changes.** It's proved that:
  - just the ledger's months that have a sign-off are compared;
  - the changes that are found for one month turn its signed-off entries into exactly its saved
    entries. No unchanged entry is among them, and an entry is called edited just when its id is
    both taken out and put in;
  - the counts of added, removed and edited are all zero just when no compared month differs;
  - a month's signed-off sums, plus its differences by account, equal the totals that the ledger
    matched.

  That the saved months still give the rows in the ledger's file is checked on each command. What
  you then see is only tested: that every month's changes are listed, in order and with `was` and
  `now` the right way round; which account a difference goes to; the counts in the table; that a
  change makes a pull or `--changes` exit 4; and the rest of when to refuse.
- **Runs at the same time.** It's proved that both commands lock their client before they read its
  ledger or sign-off, and that a pull locks all of its clients and the quota before it reads their
  files or the log. A pull releases a client only if it's complete or stuck, and tries to before it
  logs that it is. Releasing one client never gives up the quota while another is held.

  That a lock keeps other runs out and lasts until then, that no other run is refused, that the
  commands leave a running pull alone, and that no sign-off is lost to another are only tested.
- **Renewing tokens, forecasts and the table,** including when it's printed, are only tested.

Most of the proofs are about calls that return, so they don't rule out a panic.
