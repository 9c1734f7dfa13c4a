# Notes

## Open questions
- **Which service is it?** SPEC.md names none, so this project chose a small HTTP API, which
  README.md describes.
- **What if urgency and "never holds up" disagree?** Quota that is kept for an urgent client is
  released as soon as that client is blocked, even if it then has to wait for the next window.

## Rules that must always hold
1. We never send a request that would put a client, or the firm, over its limit, even after a
   restart.
2. A ledger is marked complete only when its entries match the service's totals to the cent.
3. One blocked client never holds up the others.
4. When there isn't quota for everyone, the client with the earliest deadline gets it.
5. A restart keeps all verified months, and a verified month is read again only if it changed.
6. Every client that isn't finished is reported, with when to expect it or why it's stuck.
