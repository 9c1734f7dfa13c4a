# Reviews

## 2027-01-08, at ff78e09

I ran the built program against a stand-in for both servers. These all gave the right answers:
random edits, failures, short pages and kills, with the limits counted at the service; forecasts
under six pairs of limits; 300 pairs of sign-offs at once, a third with a kill; 20,000 entries of
odd text; a client with 1.2 million entries; odd `Retry-After`s, addresses and options; and a FOLDER
that's a link. A forecast for 500 clients takes 1 s, and for 2,000 it takes 12 s.

### Bugs

**1. After a restart, later deadlines take the quota of an urgent client whose books have grown.**
- Input: one month, with pages of 100. `u` is the most urgent and has 100 entries, and five others
  have 500 each. A run with a firm limit of 6 in 5 s and `--for 2s` gets just the six counts. `u`
  then grows to 1,500 entries. 95 s later, pull with limits of 30 and 20 in 60 s, and `u` due in
  30 s. Answers take 0.1 s, but `u`'s totals take 1 s, which is too quick to count as blocked.
- Right answer: `u` gets its 17 requests first, and is on time (SPEC.md, and rule 4 in NOTES.md).
  Without the first run it does, and is complete after 2.6 s.
- What it did: `u` got 3 of the first minute's 30 requests. It was complete after 62 s, which is
  late. Under an hourly or a daily limit, the wait would be an hour or a day.
- It also happens when every answer takes 0.1 s. Pull sixty clients of 100 entries, move `ledgers/`
  out of the folder, and let each grow to 500. Pull the next day with limits of 60 and 20 in 60 s.
  The most urgent is complete after 61 s, against 0.7 s if the ledgers are left in place. Rule 4
  says "whether or not an older ledger is saved".

**2. If `sign-offs` is a broken link, every sign-off counts as missing, and a pull exits 0.**
- Input: make `books/sign-offs` a link to `backed-up/so`, inside `books`. Pull `a`, sign it off, and
  add an entry at the service. A pull exits 4, as it should. Rename `books/backed-up`, and pull.
- Right answer: `a` is stuck with a reason that names its sign-off, and the exit code is 3, as when
  the file itself is a broken link. By rule 11, one that can't be read never counts as missing.
- What it did: it showed plain `complete` and exited 0, with no warning, though a signed-off month
  had changed. `--changes a` said that none of the plan's months is signed off.

**3. A client is given up over a revoked token, without a new one being asked for.**
- Input: `a` and `b` have three entries each, and the token server always works. `a` gets a 401 with
  the first token, and a second is issued. `b` finishes with that one. It's revoked at 0.6 s, before
  `a` tries again.
- Right answer: a third token is fetched, and `a` is complete. NOTES.md only withholds one if the
  token "works for others", and this one no longer works for anyone.
- What it did: it sent the dead token seven times in two minutes, called `a` stuck, and exited 3.

### For the owner to decide

I saw each of these. They follow from README.md or NOTES.md, or are left open there, but could hurt.

- **One hiccup costs the most urgent client a whole window.** With ten clients and a firm limit of
  100 an hour, one 503, or a first answer that takes 3 s, left it 1 request and made it an hour late.
- **A client that never answers holds up the rest under a small firm limit,** though SPEC.md says
  that none does. At 1 request a second, a healthy client got 6 requests in 130 s.
- **A damaged month that still adds up goes into a complete ledger.** After `Bank` became `Rank` in
  a saved month, `--sign-off` said to pull again. That pull reread nothing, wrote `Rank` over the
  good ledger, and exited 0. NOTES.md says that a damaged month is read again.
- **Changing an id's case loses its sign-off and its count of requests,** though plans and locks
  take both spellings for one client. With `a` respelled `A`, a changed ledger was plain `complete`,
  and the two got 6 requests under a limit of 3 an hour. It matters if the service ignores case.
- **`--changes` can exit 0 after another plan has seen an edit,** if that pull was stuck before it
  reread the month. README.md gives this limit for an emptied month only.
- **A mistaken `Retry-After` lasts for good.** One that held a Unix time put its client off until
  2058, restarts included. The only cure is to edit `requests.jsonl`, which nothing mentions.
- **A 429 isn't acted on until its body ends or times out.** One about the firm, whose body stalled,
  let another client send 60 requests in the next 30 s.
- **A pull that's waiting an hour for one client keeps out a pull of other clients.** This is the
  open question in NOTES.md.
- **`sign-offs` can't be a link to a place outside FOLDER,** such as a share that's backed up. Its
  clients are stuck, with the advice to restore or delete a sign-off that was never made.
