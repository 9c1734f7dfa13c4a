# Notes

## Open questions
None.

## Rules that must always hold
1. We never knowingly send a request that would put a client, or the firm, over its limit, even
   after a restart. For a limit with a period of up to a day, that holds whatever plans were run on
   the folder in between.
2. A ledger is marked complete only when its entries match the service's totals to the cent.
3. One blocked client never holds up the others. A client whose requests fail costs them no more of
   the firm's quota than the same requests would if they succeeded, unless they get no response.
4. When there isn't quota for everyone, the client with the earliest deadline gets it, whatever the
   limits' periods, whatever an earlier run counted, and whether or not an older ledger is saved for
   that client. Once a short page has been seen, that holds, and the forecast is as good, as if the
   plan had given the service's page size.
5. A restart keeps all verified months, and a verified month is read again only if it changed or its
   file is damaged. One that was saved with a checksum only goes into a ledger or a sign-off with
   exactly the entries that were verified.
6. Every client that isn't finished is reported, with when to expect it or why it's stuck.
7. No wait that the bookkeeping service asked for is cut short by a restart.
8. Only `--sign-off` alters a sign-off. If it's killed or fails, that client's months are all as
   before, or all as it would have left them.
9. The signed-off entries, with the listed changes applied, are exactly the saved ledger's entries
   for those months, whatever ran in between. No unchanged entry is listed.
10. For each compared month, the signed-off sums plus the differences by account equal the totals
    that the ledger matched, to the cent.
11. A sign-off that can't be reached or read, or no longer adds up, never counts as missing or
    unchanged.
12. For a client that a running pull has finished with, `--sign-off` and `--changes` give what they
    would if that pull had ended.
13. Neither command delays a running pull, or changes what it sends or saves.
14. A sign-off that exits 0 is never lost to another that ran at the same time, except in the months
    that both cover.

## Other rules
- Each new client gets one request for its record counts before any pull or recheck goes on. Equal
  deadlines go in the plan's order.
- A client keeps all the room that it needs to send each request as soon as the last is answered.
  That's a whole number of places, so slow answers under a short period leave some quota unused.
- That room goes by the time of its last answer, or by its average if that's less. Until its first
  page comes, it goes by the run's quickest answer, unless its totals were so slow as to block it.
- Until a recheck that goes by deadline is answered, room is kept for the rereading that may follow,
  as much as it could use at the speed of the run's quickest answer. So under a client limit that's
  close to the firm's, rechecks may go one at a time. None is kept for a ledger that's rechecked
  last, but its rereading goes by deadline.
- A client that an earlier run counted, and that has no saved ledger, is treated as such a recheck
  until this run has its totals. Meanwhile its requests left and its forecast go by the old counts.
- No room is kept for rereading a month that's edited during the pull, so that may cost a window.
- A page with more entries than were asked for counts as one of `page_size`.
- The page size that was learned stays in the folder until a short page or a larger one changes it,
  whatever plans are run. If it can't be saved, the run says so and carries on.
- A client has one request in flight at a time, which times out after 30 s.
- A client is blocked if its last request failed, it's told to wait, its answer takes 2 s more than
  twice the usual time, or it has used up a limit whose period is at least as long as the firm's.
  It gives up the quota that was kept for it, even if it then has to wait for the next window. Under
  a shorter limit of its own it's just being paced, and keeps the room that it can use.
- Limits are sliding windows. Requests for tokens don't count, and failed requests do.
- A request that timed out while connecting counts as one that got no response. One that couldn't be
  sent for any other reason counts as a refused connection does.
- A request that an earlier run made counts as if it arrived 30 s after it was sent. So a quick
  restart may wait up to 30 s longer than the last forecast said.
- Other users of the quota only show as 429s. Setting the clock forward between runs makes the
  earlier requests and waits look older than they are.
- A 429 with no `Retry-After` means a minute. One that's about the firm is neither a failure nor a
  success of the client's.
- Only a 408, a 429 or a 5xx can ask for a wait. A restart forgets the token server's waits, and the
  pauses that we add after a failure.
- An error's status and headers count even if its body is cut off.
- A client is stuck for the rest of the run after eight failed requests in a row, a status that
  retrying won't mend (such as 403 or 404), a file that can't be saved or read, two reads of an
  unchanged month that don't add up, or five reads of a month that keeps changing.
- After a 401, that client waits for a new token while the others carry on with the old one. So a
  revoked token costs each client one request at most. A client that's refused again doesn't get
  another token if the one that it tried works for others.
- The run ends if the token server refuses the credentials, or if it has failed eight times in a row
  and the last token is too old to use.
- The saved ledger for the plan's period is removed as soon as the service's totals are seen to have
  changed. If its client is stuck before that can be checked, it stays.
- A month that's damaged during a pull makes its client stuck, and the next pull reads it again.
- A month's file that's copied from another client's folder counts as damaged.
- A forecast supposes that the command keeps running, or is started again at once, and that nothing
  more fails or is edited. So the one at the end of a run allows for the next run's rechecks, by the
  ages that the ledgers have then. Times are in UTC.
- The table comes every ten minutes during a wait for quota too. If some clients' counts come late,
  it's printed once the others' are in, and again when the last of them is.
- Tables that are due together are printed as one. So a short page that comes before the first
  table, or just as the run ends, doesn't add another.
- A sign-off has no checksum, so damage to one that still adds up shows as a change.
- A client's signed-off months are kept together, so damage to one counts against every plan, even
  one that doesn't have that month.
- `--sign-off` and `--changes` also refuse if the ledger's file no longer has the rows that its
  saved months give, or if the totals that it matched are damaged. Pulling that plan again mends
  both.
- A month that's empty in a ledger is no longer saved as it was once another plan has read entries
  for it. That can't be told for a ledger last pulled by a build without sign-offs.
- `--sign-off` and `--changes` exit 2 if a file can't be read or saved, or their output is lost.
- `--changes` has finished with its client once it has read the files, before it prints.
- Ids that differ only in case count as one client when runs take turns, as they do in a plan.
- Runs take their locks one at a time. One that's suspended just then holds up the start of the
  others for a second.
