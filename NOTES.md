# Notes

## Rules that must always hold
1. We never knowingly send a request that would put a client, or the firm, over its limit, and no
   restart cuts short a wait that the bookkeeping service asked for. For a limit with a period of up
   to a day, that holds whatever plans were run on the folder in between.
2. A ledger is marked complete only when its entries match the service's totals to the cent.
3. One blocked client never holds up the others. A client whose requests fail costs them no more of
   the firm's quota than the same requests would if they succeeded, unless they get no response.
4. When there isn't quota for everyone, the client with the earliest deadline gets it, whatever the
   limits' periods, whatever an earlier run counted, and whether or not an older ledger is saved for
   that client. Once a short page has been seen, that holds, and the forecast is as good, as if the
   plan had given the service's page size.
5. A restart keeps all verified months, and a verified month is read again only if it changed or its
   file is damaged. One that was saved with a checksum only goes into a ledger or a sign-off with
   exactly the entries that were verified.
6. Every client that isn't finished is reported, with when to expect it or why it's stuck.
7. Only `--sign-off` alters a sign-off. If it's killed or fails, that client's months are all as
   before, or all as it would have left them. If it exits 0, it's never lost to another that ran at
   the same time, except in the months that both cover.
8. Whatever ran in between, the listed changes turn each compared month's signed-off entries into
   exactly the saved ledger's, and no unchanged entry is listed. The signed-off sums plus the
   differences by account equal the totals that the ledger matched, to the cent.
9. A sign-off that can't be reached or read, or no longer adds up, never counts as missing or
   unchanged.
10. `--sign-off` and `--changes` never delay a running pull, or change what it sends or saves. For a
    client that it has finished with, they give what they would if it had ended.

## Other rules

### Counting requests
- Limits are sliding windows, and requests for tokens don't count.
- A request that's answered in any way, or can't be sent, or whose connection is closed, counts as
  one that succeeded at that moment would. One that timed out with no response, even while
  connecting, or that an earlier run made, counts as if it arrived 30 s after it was sent. So a
  quick restart may wait up to 30 s longer than the last forecast said.
- The log keeps requests for a day and 30 s, or for the plan's longest period and 30 s if that's
  more.

### Who gets each request
- A client has one request in flight at a time, which times out after 30 s.
- Each new client gets one request for its record counts before any pull or recheck goes on. Then
  pulls and rechecks go by deadline, and equal deadlines go in the plan's order.
- A ledger that matched the service's totals less than ten minutes before the run started is
  rechecked last, unless that time is unknown or in the future. No room is kept for it, but its
  rereading goes by deadline.
- A client keeps the room in the firm's limit that it needs to send each request as soon as the last
  is answered, in whole places. That goes by the time of its last answer, or by its average if
  that's less. Until its first page comes, it goes by the run's quickest answer, unless its totals
  were so slow as to block it. A new client is taken to be instant until it has its counts.
- Until a recheck that goes by deadline is answered, room is kept for the rereading that may follow.
  So under a client limit that's close to the firm's, rechecks may go one at a time. A client with
  an earlier run's counts but no ledger is treated alike, though its row of the table goes by those
  counts.
- A client is blocked if its last request failed, it's told to wait, its answer takes 2 s more than
  twice the usual time, or it has used up a limit whose period is at least as long as the firm's. It
  then keeps no room. Under a shorter limit of its own it's just being paced, and keeps what it can
  use.

### Short pages
- A page is short if it isn't empty, has fewer entries than were asked for, and leaves its month
  unfinished. From a run's first short page on, the requests left and the forecasts go by the
  largest page that the run has received, up to `page_size`. One size serves all clients, and each
  request still asks for `page_size`.
- Later runs of any plan start from that size, or from `page_size` if that's smaller, until a short
  page or a larger one changes it. If it can't be saved, the run says so and carries on.

### Failures and waits
- Only a 408, a 429 or a 5xx can ask for a wait, and an error's status and headers count even if its
  body is cut off. A restart forgets the token server's waits, and the pauses that we add after a
  failure.
- A 429 with no `Retry-After` means a minute. One that's about the firm is neither a failure nor a
  success of the client's.
- A client is stuck for the rest of the run after any of these:
  - eight requests in a row get a 401, a 408, a 5xx, a 429 about that client or an answer that can't
    be read, or time out or lose their connection;
  - a failure that retrying won't mend, such as a 403, a 404 or a certificate that can't be
    accepted;
  - a file of its own can't be saved or read, or one of its months is damaged during the pull;
  - two reads of an unchanged month don't add up, or a month keeps changing through five reads.
- After a 401, that client waits for a new token while the others carry on with the old one. If it's
  refused again, it doesn't get another token if the one that it tried has worked for others.
- The run ends if the token server gives a status that retrying won't mend, or if it has failed
  eight times in a row and the last token is too old to use.

### Tables
- A forecast supposes that the command keeps running, or is started again at once, and that nothing
  more fails or is edited. So the one at the end of a run allows for the next run's rechecks, by the
  ages that the ledgers have then.
- If some clients' counts come late, the table is printed once the others' are in, and again when
  the last of them is. It's also printed when a short page lowers the page size, and every ten
  minutes even during a wait for quota. Tables that are due together are printed as one.

### Saved files
- The saved ledger for the plan's period is removed as soon as the service's totals are seen to have
  changed. If its client is stuck before that can be checked, it stays.
- A month's file that's copied from another client's folder counts as damaged.
- A client's signed-off months are kept together, so damage to one counts against every plan, even
  one that doesn't have that month.
- A ledger is also no longer saved as it was if the totals that it matched are damaged, or if
  another plan has read entries for a month that's empty in it. The latter can't be told for a
  ledger last pulled by a build without sign-offs.
- `--sign-off` and `--changes` exit 2 if a file can't be read or saved, or their output is lost.

### Locks
- `--changes` has finished with its client once it has read the files, before it prints.
- Ids that differ only in case count as one client for locks, and a plan that has both is refused.
- Runs take their locks one at a time. One that's suspended just then holds up the start of the
  others for a second.
