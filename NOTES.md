# Notes

## Open questions
- **Should a file whose licenses all list no countries count as having no licenses?** It doesn't, so
  an export that loses just its countries still withdraws everything, with no alert.

## Rules that must always hold
1. A withdrawal is never sent for a country where a current license covers the recording, and a
   reinstatement is never sent where none does.
2. A renewal cancels a withdrawal that hasn't been sent yet.
3. A late takedown never removes a reinstated recording: nothing new is sent for a recording in a
   country until the distributor has settled the notice before it.
4. A request that got no answer is treated as one that may have arrived, or may still arrive.
5. Stopping, crashing or losing power loses no pending work.
6. Once the distributors answer, each recording ends up on sale just where it's licensed.
7. A distributor that stops answering doesn't hold up the other, and a person is told about it.
8. Only `init` starts an empty ledger, and no command discards pending work.
9. Every call goes to the address saved in its notice's ledger.
10. A file with no licenses never causes a withdrawal.

## Other rules
- A listing is tracked from the first day of its first license, and is taken to be on sale then. So
  nothing is sent for a recording whose licenses are all in the future.
- Every listing is taken to be carried by both distributors.
- In a gap between two licenses the recording is withdrawn, and it's reinstated when the next begins.
- A renewal asks the distributor to cancel a withdrawal that may have been sent. If that's too late,
  the recording is off sale until the withdrawal has settled and the reinstatement is done.
- One mistake makes the whole license file unreadable, including an unknown field, a country such as
  `UK`, or an ISRC with hyphens or small letters. Notices that were already sent are still polled.
  A pipe or a device counts as unreadable too. Expiries wait until the file is mended.
- `run` exits with 1 if the state is damaged, can't be read or saved at the start, or is in use by
  another worker, and with 2 for a bad option or setting. It doesn't exit for an unreadable license
  file. It's ended by SIGPIPE if its standard output is closed.
- A ledger has a checksum, so one changed byte counts as damage. One from the first release has none,
  and gets it at the next start. Once a ledger has an address, no earlier release can read it.
- `init` is also refused while a worker is using the folder. If it's cut short it may leave just
  a.ledger, and b.ledger then counts as lost.
- A restart begins the waits for retries and alerts again, apart from a notice's day, and forgets a
  `Retry-After`. It may also print a settled notice's line a second time.
- A run counts as having asked to cancel a notice if that request may have arrived, even with no
  answer. It doesn't if the request never left, or was about an earlier notice for the listing.
- Unread output or a hung disk stops both distributors' work, so both .alive files stop together.
- The machine's clock is trusted.
