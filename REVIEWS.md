# Reviews

## 2027-01-08, at ff78e09

I ran the built program against a stand-in for both servers. These all gave the right answers:
random edits, failures, short pages and kills, with the limits counted at the service; forecasts
under six pairs of limits; 300 pairs of sign-offs at once, a third with a kill; 20,000 entries of
odd text; a client with 1.2 million entries; odd `Retry-After`s, addresses and options; and a FOLDER
that's a link. A forecast for 500 clients takes 1 s, and for 2,000 it takes 12 s.

### Bugs

**1. After a restart, later deadlines take the quota of an urgent client whose books have grown.**
- Input: one month, with pages of 100. `u` is the most urgent and has 100 entries, and five others
  have 500 each. A run with a firm limit of 6 in 5 s and `--for 2s` gets just the six counts. `u`
  then grows to 1,500 entries. 95 s later, pull with limits of 30 and 20 in 60 s, and `u` due in
  30 s. Answers take 0.1 s, but `u`'s totals take 1 s, which is too quick to count as blocked.
- Right answer: `u` gets its 17 requests first, and is on time (SPEC.md, and rule 4 in NOTES.md).
  Without the first run it does, and is complete after 2.6 s.
- What it did: `u` got 3 of the first minute's 30 requests. It was complete after 62 s, which is
  late. Under an hourly or a daily limit, the wait would be an hour or a day.
- It also happens when every answer takes 0.1 s. Pull sixty clients of 100 entries, move `ledgers/`
  out of the folder, and let each grow to 500. Pull the next day with limits of 60 and 20 in 60 s.
  The most urgent is complete after 61 s, against 0.7 s if the ledgers are left in place. Rule 4
  says "whether or not an older ledger is saved".

**2. If `sign-offs` is a broken link, every sign-off counts as missing, and a pull exits 0.**
- Input: make `books/sign-offs` a link to `backed-up/so`, inside `books`. Pull `a`, sign it off, and
  add an entry at the service. A pull exits 4, as it should. Rename `books/backed-up`, and pull.
- Right answer: `a` is stuck with a reason that names its sign-off, and the exit code is 3, as when
  the file itself is a broken link. By rule 11, one that can't be read never counts as missing.
- What it did: it showed plain `complete` and exited 0, with no warning, though a signed-off month
  had changed. `--changes a` said that none of the plan's months is signed off.

**3. A client is given up over a revoked token, without a new one being asked for.**
- Input: `a` and `b` have three entries each, and the token server always works. `a` gets a 401 with
  the first token, and a second is issued. `b` finishes with that one. It's revoked at 0.6 s, before
  `a` tries again.
- Right answer: a third token is fetched, and `a` is complete. NOTES.md only withholds one if the
  token "works for others", and this one no longer works for anyone.
- What it did: it sent the dead token seven times in two minutes, called `a` stuck, and exited 3.

### For the owner to decide

I saw each of these. They follow from README.md or NOTES.md, or are left open there, but could hurt.

- **One hiccup costs the most urgent client a whole window.** With ten clients and a firm limit of
  100 an hour, one 503, or a first answer that takes 3 s, left it 1 request and made it an hour late.
- **A client that never answers holds up the rest under a small firm limit,** though SPEC.md says
  that none does. At 1 request a second, a healthy client got 6 requests in 130 s.
- **A damaged month that still adds up goes into a complete ledger.** After `Bank` became `Rank` in
  a saved month, `--sign-off` said to pull again. That pull reread nothing, wrote `Rank` over the
  good ledger, and exited 0. NOTES.md says that a damaged month is read again.
- **Changing an id's case loses its sign-off and its count of requests,** though plans and locks
  take both spellings for one client. With `a` respelled `A`, a changed ledger was plain `complete`,
  and the two got 6 requests under a limit of 3 an hour. It matters if the service ignores case.
- **`--changes` can exit 0 after another plan has seen an edit,** if that pull was stuck before it
  reread the month. README.md gives this limit for an emptied month only.
- **A mistaken `Retry-After` lasts for good.** One that held a Unix time put its client off until
  2058, restarts included. The only cure is to edit `requests.jsonl`, which nothing mentions.
- **A 429 isn't acted on until its body ends or times out.** One about the firm, whose body stalled,
  let another client send 60 requests in the next 30 s.
- **A pull that's waiting an hour for one client keeps out a pull of other clients.** This is the
  open question in NOTES.md.
- **`sign-offs` can't be a link to a place outside FOLDER,** such as a share that's backed up. Its
  clients are stuck, with the advice to restore or delete a sign-off that was never made.

## 2027-01-08, at de5111c

A second look at the same code, again with the built program and a stand-in for both servers. These
all gave the right answers: 240 sign-offs and listings straight after `is complete`, beside 10,000
refused pulls; locks after a kill over https; interrupts; a ledger, month, totals file, sign-off or
log cut short; one FOLDER inside another; the largest and negative amounts; deadlines in the years 0
and 9999; answers with no length; a 429 or a 503 whose body stalls; and a token server that hangs.

### Bug

**Under a limit per second, later deadlines take the most urgent client's quota in every window.**
- Input: a new folder, one month, and pages of 100. The limits are those of the ticket's case 3: 10
  a second for the firm, and 5 a second for a client. `u` has 3,000 entries and is due in 30 s. Nine
  others have 5,000 each and are due in half an hour. Every answer takes 0.55 s, and nothing fails
  or is edited.
- Right answer: `u` is complete after about 18 s, on time, as it is when it's alone in the plan. It
  needs under 2 requests a second and is never blocked, so they're its own (SPEC.md, and rule 4).
- What it did: `u` got 32 of the first 320 requests, which is no more than each of the others. It
  waited a second after every answer, and was complete after 49 s. The table did say `(late)`.
- It doesn't take exact timing. With answers that vary by a tenth either way, it took 39 s, and by a
  fifth, 26 s. With answers of 0.35 s it took 22 s, against 12 s alone.

### For the owner to decide

I saw each of these. They follow from README.md or NOTES.md, or are left open there, but could hurt.

- **Regular short runs may never reach the last clients.** I ran sixty clients of three entries,
  with a firm limit of 50 an hour and `--for 30m`, 24 times. Between runs I set the folder's times
  back by 62 minutes. Once 49 had ledgers, rechecking those left one request for the rest, and the
  other 11 never got a ledger. Each run exited 1, and expected the last within about an hour.
- **"Run it again for the rest" may just repeat the same rechecks.** With twelve fresh ledgers and
  quota for ten requests in a run, three runs in a row each rechecked the same ten, and exited 1.
  None saw an edit to the twelfth. Exit 0 needs one run with quota for every client.
- **An edit during the pull can cost the most urgent client a whole window.** It had 1,000 entries,
  29 others had 300 each, and the limits were 100 and 30 a minute. With one cent changed at its
  ninth page it finished after 61 s, against 1.5 s, since no room is kept for that rereading.
- **So can getting smaller pages than the others.** With the same limits and 300 entries each, pages
  of 20 for it and 100 for the rest made it take 61 s. It had been forecast to take 2 s.
- **A revision that comes back can leave a wrong ledger marked complete.** README.md only asks that
  it changes at each edit, which a hash of the month does. I served entries moved to another
  account, with the same totals and revision before and after, as if that edit was undone. The
  ledger had the wrong account, and the next pull kept it. Can the service's revisions repeat?
- **An outage of just over two minutes ends the pull.** With 503s for 130 s, all ten clients were
  stuck and it exited 3. A long pull that's left overnight would need something to restart it.
- **The first forecast can be far out if totals and pages differ in speed.** With totals in 0.05 s
  and pages in 1.5 s, it said 3 s, with no `(late)`. That took 45 s and was late. The next table
  isn't due for ten minutes.
- **A `Retry-After` that's a date goes by our clock, and not the answer's `Date`.** With the service
  two minutes behind, a minute's wait for the firm became a second, and 58 requests went in 58 s.
- **A pull whose standard output is on a full disk exits 101,** which README.md doesn't list. It
  does save the ledgers, and says what went wrong.
