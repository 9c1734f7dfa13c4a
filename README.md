# Month End Under Quota

This command is for an accounting firm that needs fresh ledgers for many clients at month end. It
pulls them from one bookkeeping service, which limits the requests for each client and for the whole
firm. It finishes the earliest deadlines first, checks every month against the service's totals, and
says when to expect the rest. Once you've signed off a ledger, it also shows what the client has
changed since.

## Try it

demo/service.py stands in for the service and its token server, and writes a plan for sixty clients.
Run this from the project's folder. Once it's built, the pull takes about 20 seconds.

    stet build
    python3 demo/service.py tmp/plan.json &
    sleep 1
    export BOOKS_URL=http://127.0.0.1:8601 TOKEN_URL=http://127.0.0.1:8602/token
    export TOKEN_CLIENT_ID=firm TOKEN_CLIENT_SECRET=placeholder
    tmp/main tmp/plan.json tmp/books
    kill $!

It soon prints a table that begins like this, with your own times.

    0 of 60 complete at 2027-01-08T20:27:11Z
    CLIENT     DEADLINE              REQUESTS  STATUS
    client-01  2027-01-08T21:27:10Z        24  expected 2027-01-08T20:27:14Z
    client-02  2027-01-08T22:27:10Z         -  stuck: the service refused it with status 403
    client-03  2027-01-08T23:27:10Z        24  expected 2027-01-08T20:27:14Z

`client-02` has withdrawn the firm's access, so the last table says `59 of 60 complete`, and the
exit code is 3. The other clients' ledgers are in tmp/books/ledgers/2026-01_2026-12/.

## Pull your ledgers

First write a plan, which gives the months, the service's two limits and each client's deadline. It
may also have a `page_size`, which is how many entries to ask for at once, and is 100 by default.

    {
      "first_month": "2026-01",
      "last_month": "2026-12",
      "firm_limit": {"requests": 100, "seconds": 60},
      "client_limit": {"requests": 20, "seconds": 60},
      "clients": [
        {"id": "acme", "deadline": "2027-01-11T09:00:00Z"},
        {"id": "birch", "deadline": "2027-01-12T17:00:00+01:00"}
      ]
    }

Then set the four variables, as in the demo, to your servers' addresses and the firm's credentials.
Run `tmp/main PLAN FOLDER`, and use the same folder every time. Each complete ledger is saved there
as a CSV file, such as `ledgers/2026-01_2026-12/acme.csv`.

With `--for 30m` it stops sending after that long, or sooner if no more quota will come by then.
It's also safe to kill. Run it again to carry on, or to bring the ledgers up to date. It only reads
the months that it lacks, or that have changed.

The table is printed once the clients' record counts are in, about every ten minutes, and at the
end. REQUESTS is how many a client still needs, or `?` if that isn't known yet. Times are in UTC.

| Status | Meaning |
|-|-|
| `complete` | The ledger is saved, and matches the service's totals to the cent. |
| `expected TIME` | It should be complete then. `(late)` follows if that's past its deadline. |
| `expected after TIME` | It should take at least that long, but its size isn't known, or is huge. |
| `saved earlier, recheck expected TIME` | This run has yet to check an earlier run's ledger. |
| `stuck: REASON` | This run has given it up. Mend the cause, and run the command again. |

| Exit code | Meaning |
|-|-|
| 0 | Every ledger is complete, and no signed-off month of the period has changed. |
| 1 | Time ran out. Run it again for the rest. |
| 2 | It couldn't start, because of a bad option, plan, setting or folder, or another run. |
| 3 | A client is stuck, or it couldn't get a token or log its requests. |
| 4 | Every ledger is complete, but one has changed since its sign-off. |

## Sign off a ledger

    tmp/main tmp/plan.json tmp/books --sign-off client-01
    tmp/main tmp/plan.json tmp/books --changes client-01
    tmp/main tmp/plan.json tmp/books --changes client-01 --by-account

`--sign-off` records the client's saved ledger as the one that you work from, and counts any changes
that this accepts. From then on, a pull shows that client as
`complete, signed-off months unchanged`, or as
`complete, changed since sign-off: 2 added, 1 removed, 2 edited`. A sign-off can't be fetched again,
so **back up `FOLDER/sign-offs/`**.

`--changes` lists how the saved ledger differs from the sign-off. It exits 4 if there's a change,
and otherwise 0. An edited entry has two rows.

    change,id,date,account,memo,debit,credit
    removed,e10,2026-01-20,Bank,January,0.00,50.00
    was,e9,2026-01-20,Rent,January,50.00,0.00
    now,e9,2026-01-20,Office,January,50.00,0.00
    added,e10,2026-02-01,Bank,January,0.00,50.00

With `--by-account` it prints `month,account,debit,credit` instead, with the saved sums minus the
signed-off sums. The exit code is the same.

Neither command sends anything or needs the four variables, so they're only as fresh as the last
pull. Each says on standard error when the ledger last matched the service's totals, or that this is
unknown. You can use them on a client as soon as a running pull has said that it's complete or
stuck.

## Known limits

### A ledger or a sign-off may be wrong

- **A month that an earlier version saved without a checksum is used as it is,** so damage that
  still adds up can get into a ledger. Delete `FOLDER/months/` to have every month read again.
- **A sign-off has no checksum,** so damage to one that still adds up shows as a change. If a change
  surprises you, compare the sign-off with your backup.
- **A revision that comes back can leave a wrong ledger marked complete.** That takes an edit that's
  made and undone while its month is being read. Ask the service whether its revisions can repeat,
  and delete `FOLDER/months/ID/` to have a client that you doubt read again.
- **`--sign-off` and `--changes` go on with an older ledger after another plan has seen a change,**
  if the month was emptied, or that pull didn't get to reread it. So `--changes` can exit 0, and a
  sign-off can have the old entries. Look at the time that they give, and pull this plan again first
  if it's too old.
- **Changing an id's case loses its sign-off and its count of requests,** on a disk that tells cases
  apart. Always spell an id the same way.

### A limit may be exceeded, or a wait cut short

- **Requests are counted for each folder.** Give the firm just one. Other users of the quota only
  show as 429s, so lower the plan's limits to leave them their share.
- **A limit with a period of over a day may be exceeded** once a plan with shorter periods has
  dropped requests from the log. Put that limit in every plan.
- **It trusts this machine's clock.** Setting it forward between runs makes earlier requests and
  waits look older, and a `Retry-After` that's a date is cut short if the service's clock is behind.
  Keep both clocks right.
- **A 429 isn't acted on until its body ends or times out,** so other clients may go on sending for
  30 s. If the service often stalls like that, lower the plan's limits so that it sends no 429s.

### A client may be late

- **The most urgent client can lose a whole period of the firm's limit,** since the quota that it
  isn't expected to need goes to the others. One failed request or slow answer can do that. So can
  an edit during the pull, or getting smaller pages than the others. If a deadline is tight, pull
  that client first with a plan of its own.
- **A client that never answers holds up the rest under a small firm limit,** since each of its
  requests takes up a place for 30 s more than a period. Take it out of the plan until it's mended.
- **With slow answers under a limit per second, the whole pull can take about a third longer,**
  since room that's kept for earlier deadlines is sometimes idle. Start earlier, or raise
  `page_size` if the service allows it.
- **Short runs may never finish.** A restart keeps only whole months, so `--for` has to leave time
  for the largest one. Each run also rechecks the saved ledgers, so it may repeat the same rechecks
  and never reach the last clients, and exit code 0 takes one run with quota for them all. Leave out
  `--for`, or take the finished clients out of the plan.
- **Only one pull works at a time,** even if it's just waiting an hour for one client. Stop it, and
  start one whose plan has all the clients that you need.
- **A mistaken `Retry-After` lasts for good,** even one of thirty years. Stop the pull, and delete
  just that `client_pause` or `firm_pause` line from `FOLDER/requests.jsonl`.
- **The first forecast can be far too early** if pages are slower than totals, or smaller than
  `page_size`. Go by a later table, and set `page_size` to what the service really sends.
- **Forecasts are slow for very large plans.** One takes about 1 s for 500 clients, and 12 s for
  2,000. Split such a plan by deadline, and pull the parts in turn.

### A run may stall or end early

- **An outage of just over two minutes ends the pull,** with its clients stuck. If you leave a pull
  overnight, have a script run it again when it exits 3.
- **Nothing is sent while a token that's near its end is being replaced,** and a hung token server
  can make `--for 2s` take 10 s. Allow for that in any time limit of your own.
- **A 400 or a 403 from the token server ends the run,** even while the current token works. Check
  the credentials, and run it again.
- **A client can be given up over a revoked token without a new one being asked for.** That happens
  if it was refused one token, and the next is revoked after it has worked for another client. Run
  the command again, which gets a new token.
- **`sign-offs` can't be a link to a place outside FOLDER.** Every client is then stuck, with advice
  to restore a sign-off that may never have been made. Keep it inside, and copy it for a backup.
- **A pull exits 101 if it can't write its standard output,** as on a full disk. The ledgers are
  still saved, so send the output elsewhere and run it again.

## What's proved, and what's only tested

The compiler proves some rules for every input. The rest are tested, mostly against a fake service
that keeps its own count of requests. Most of the proofs don't rule out a panic.

**Limits.** It's proved that a request only goes out once it's been logged, and only if it fits both
limits along with those that are counted, including the ones read from the log. It's also proved
that a wait that's read from an answer is taken in full, and is logged or else the run stops
sending. Noting the times, reading how long a wait is, and the log's surviving a crash are only
tested.

**Complete ledgers.** Each month's count and sums are checked on every run, and that check is proved
exact. It's proved that a client is only complete once a ledger has been written that matches totals
asked for after its last page, and that a pull chooses exit code 0 or 4 just when every client is
complete. Parsing the answers, spotting a repeated entry and the CSV's contents are only tested.

**Order.** It's proved that a client that could send now is never passed over for a later deadline,
except for a new client's counts, or when it only needs the recheck of a ledger that matched in the
ten minutes before the run. That enough quota is kept for the most urgent client to finish first is
only tested.

**Blocked clients.** It's proved that no quota is kept for a client that's failing, told to wait or
overdue, and that an answer to one client changes no other's progress or discards their token. It
only makes them all wait if it says that the firm is over its limit. That the others then finish
promptly is only tested.

**Restarts.** It's proved that each month is saved as soon as it's verified, or else its client is
stuck, and that a run never sets out to read a month that it holds as verified and unchanged. That
the next run finds those months after a crash, and notices a damaged one, is only tested.

**Sign-offs.** It's proved that only `--sign-off` calls the code that saves one, that it saves one
file once, and that adding a ledger to a sign-off replaces just that ledger's months. A sign-off is
proved to count as missing only if nothing is found at its path and `sign-offs` isn't a broken link.
The saved file's contents, and that a crash leaves all of the old months or all of the new, are only
tested.

**Changes.** It's proved that the changes found for a month turn its signed-off entries into exactly
its saved ones, and include no unchanged entry. Its signed-off sums plus its differences by account
are proved to equal the ledger's totals. How all that is printed, which account a difference goes
to, and that a change gives exit code 4 are only tested.

**Runs at the same time.** It's proved that a run locks its clients before it reads their files, and
that a pull only releases one that's complete or stuck. That a lock keeps other runs out is only
tested.

Renewing tokens, learning the page size, the forecasts and the table are only tested.
`stet prove --list-claims` lists exactly what's proved.

## Reference

### The folder

Besides the ledgers, it holds the verified months, the sign-offs, the page size, a log of recent
requests and two lock files. A ledger for another period is kept as a record, and is only brought up
to date by a plan for that period.

Ledgers are plain UTF-8, for other programs. A cell that a spreadsheet would run as a formula gets a
leading `'`, and so does such a part of a cell that follows a comma, a semicolon, a tab or a line
break. In a spreadsheet, import the ids and accounts as text.

Each month is saved with a checksum, which guards against accidents and not forgery. If its file is
damaged, the next pull reads that month again.

### Sign-offs and changes

A sign-off serves every plan on the folder. Each of the plan's months, empty or not, takes the place
of its earlier sign-off, and other months keep theirs. A pull's tables and exit code go by each
sign-off as it was when that client became complete, so signing off later shows in the next pull.

`--changes` compares those of the plan's months that have a sign-off. Entries are matched by month
and id, so one that moves to another month is removed and added. A new revision or order alone is no
change. Rows go by month and then by the bytes of the id or account. They have cells as in a ledger,
and end in a line feed. An account is left out if both of its differences are zero.

Both commands refuse, with exit code 2, a reason and no output, in these cases:

- The id isn't in the plan, or another run is working on that client.
- The period has no saved ledger, or the ledger or its months are no longer saved as they were, as
  when another plan has reread one. Pull this plan again.
- The client's sign-off can't be read or no longer adds up. A pull then saves the ledger, and calls
  that client stuck. Restore the file, or delete it and sign off again. If `sign-offs` is a broken
  link, that goes for every client until the folder that it led to is back.
- They're given together, or with `--for`.

`--changes` also refuses if none of the plan's months is signed off, and `--by-account` is refused
without it. So is any run that gives `--sign-off`, `--changes` or `--for` more than once.

### Runs at the same time

A run is refused at once, with exit code 2 and no output, if another is working on a client that it
needs. `--sign-off` and `--changes` work on just their one client. A pull works on each of its
plan's clients from its start until that client is complete or stuck, and keeps out other pulls
until it has finished with them all. A run that has ended or was killed works on none.

### What it expects of the servers

Both addresses have to be https, unless they're on this machine.

`TOKEN_URL` takes OAuth's client credentials grant, with the id and secret in the form, and returns
`access_token` and `expires_in`. `BOOKS_URL` takes that as a bearer token, on two routes:

- `GET /clients/ID/totals?from=2026-01&to=2026-12` returns `{"months": […]}`, with a `month`,
  `revision`, `count`, `debit_cents` and `credit_cents` for every month. `revision` is a text that
  changes at each edit.
- `GET /clients/ID/entries?month=2026-01&offset=0&limit=100` returns `{"entries": […]}`, each with
  an `id`, `date`, `account`, `debit_cents`, `credit_cents` and a `memo`, which may be missing or
  null. The amounts are whole numbers, and the rest are texts. No two entries of a month share an
  `id`. A page may have fewer entries than were asked for.

A 429 pauses that client for its `Retry-After`, or every client if it has `X-Limit-Scope: firm`.
The `Retry-After` of a 408 or a 5xx pauses that client alone. These waits all outlast a restart.

### Working on the program

NOTES.md has the rules that must always hold, and the finer ones, such as who gets each request.
src/run.stet and its parts run a pull, and src/schedule.stet decides whose request goes next. Each
module's tests are beside it. src/scenes/ tests the whole program by subject, and the scripts in
test/ try the built program in real time.

Check a change with `stet prove --thorough`, and then `stet test --thorough --scripts`. Without
`--thorough` the scripts get a slower build, which can miss their time limits.
