# Reviews

## 2027-01-07, of 573dbcf
**No bug found.** The built program was run against fake distributors on real sockets.

### What was tried
- Sixty random files, with overlaps, gaps and faulty licenses, with kills and approvals between them.
  `preview`, the holds and the stores all matched a day-by-day model written from README and NOTES.
- Odd countries and days, a byte-order mark, and a file doubled, nested or cut at each byte. A ledger
  cut or changed at each byte. The file, its folder or a link to it replaced during a run, odd paths,
  and a reader of `preview` that waits 70 seconds.
- Connections dropped after a PUT had arrived, with a renewal meanwhile. Redirects, slow and odd
  replies, odd `Retry-After`s, and both distributors on one host.
- Up to 10 million listings, and 3 million licenses. Thousands of withdrawals took at most 76 seconds,
  and a.alive was never more than 10 seconds old.
- Not tried on the built program: midnight, the alerts that take 15 minutes or more, and https. The
  project's own tests cover the first two.

### For the owner to decide
Each was seen, and could hurt a user. Most are deliberate. The worst come first.

1. **A small typo can keep an expired listing on sale for decades.** A recording's DE license ended
   yesterday, and it has another for `["JP", "JP"]` through 2090. DE isn't withdrawn until 2091. With a
   license from 2021-01-02 to 2021-01-01 instead, it never is. The alert names the license, but neither
   it nor `status` says that DE is waiting. This is NOTES.md's open question. Should a doubt be narrower?
2. **Deleting a faulty license can leave its recording on sale for good.** A new recording's only
   license is for `["DE", "UK"]`, and ended yesterday. Deleting it gave RESOLVED, and nothing was sent
   for DE, which was never tracked. Should README say to mend such a license, and not delete it?
3. **A bad export can get past the hold.** Three readings that each lost 100 listings withdrew all 300,
   with no alert. So will one that moves 300 last days from 2090 to today: nothing was held, and
   `preview` shows them all going tomorrow. So will one that replaces 200 licenses through 2090 with
   faulty ones that end today, though those do get the alert about faulty licenses. Should losing many
   listings' years of cover be held too?
4. **Removing state/lock lets a second worker start beside the first.** Each then sent its own
   withdrawal for one listing, and the ledger kept only one. The other could take effect after a renewal.
   An operator may take the file for a stale lock. README now warns of it. Is that enough?
5. **A state folder from a backup is trusted.** A listing was withdrawn after the backup, and then
   renewed. It stayed off sale while `status` said "on sale", with no alert. README gives the steps to
   take by hand, but nothing notices if they're skipped.
6. **Failing notices slow the good ones.** Of 2,000 withdrawals, a distributor answered 1,200 with 422.
   The other 800 took 250 seconds, while the other distributor did all 2,000 in 13. API.md has `rejected`
   for this, but a real service may not use it.
7. **An edit in place that keeps the file's size and time is seen a round late.** A renewal of 600
   listings, written so, was followed by 112 more withdrawals. All ended up on sale again.
8. **A `Retry-After` can be missed.** After one of an hour, a restart called again at once. On a 200
   whose body broke off, it was ignored.
9. **`/api` and `/api//` count as one address, but aren't called alike.** With the first saved, `run`
   took the second, and sent `PUT /api//notices/ID`.

### What the claims permit
Each of these slips was made in a copy, and the claims nearest to it were still proved. The program has
none of them. README.md now calls these parts only tested.
- `make_call` checks and sends the recording in GB, whichever country its notice is for.
- `main` drops `preview`'s exit code.
- `approve` saves just one of its batches, and drops the earlier approvals.
- A cancellation's path leaves out the notice's id.
