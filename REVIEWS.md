# Reviews

## 2027-01-07, second review, of f4fb5fd
**Three bugs found.** None sent a wrong notice. The built program was run against fake distributors on
real sockets. A full disk was stood in for by an injected ENOSPC, or by a limit on file size that was
set and then lifted. For midnights and long waits, a tracer shifted and sped up the program's clock.

### Bugs, worst first
1. **After one failed write to standard output, no settled notice is printed again, and nobody is told.**
   - Input: send the worker's output to a file, and have one write fail, as when the log's disk is full
     for a moment. Then let more licenses expire. For example:
     ```sh
     strace -f -o trace -P "$PWD/out" -e trace=write -e inject=write:error=ENOSPC:when=1 \
       tmp/main run --licenses licenses.json --state state >out
     ```
   - Right: each settled notice gets its line, at the latest once the file can be written again, or
     after a restart. README says "No line of output is dropped", and the ticket in 9676218 says "Those
     lines are our record of each removal, so drop none."
   - Seen: with just that one failure, three recordings were withdrawn at both distributors over 15
     seconds, and `out` stayed empty. In another run the file was at its size limit for 5 seconds. The
     2 lines of that time were lost, and so were all 1,000 that came after the limit was lifted. There was
     no alert, and a.alive stayed fresh. Only at SIGTERM did it say "The program couldn't write its
     standard output", and it exited with 101. A restart printed none of the missing lines.
2. **An alert that can't be written counts as given.**
   - Input: standard error goes to a file. With 200 listings licensed through 2090, make that file and
     the ledgers unwritable for a minute, and meanwhile drop 150 of the licenses.
   - Right: the alert about the holds appears once it can be written. README promises it "at once", and
     that no line is dropped.
   - Seen: when the minute was over it wrote "4 lines weren't written" and RESOLVED for the saves. No
     line with `ALERT` came until the hourly reminder, 59 minutes later. An alert about a faulty license
     was lost in the same way, by one ENOSPC.
3. **A rejected notice is tried again within seconds if the license file was unreadable meanwhile.** Minor.
   - Input: a withdrawal is pending. Break the file's JSON, have the next poll answered with `rejected`,
     and mend the file 3 seconds later.
   - Right: it's "tried again an hour later" (README), as it was when the file stayed readable.
   - Seen: a new withdrawal was sent 4 seconds after the rejection, in the same run.

### What else was tried
- Sixteen random pairs of files, with holds and faulty licenses, each run through 18 midnights with
  kills. Every withdrawal and reinstatement came on the day that `preview` gave.
- Eight random stories of renewals, midnights, kills, 502s, and requests that were carried out late. No
  notice went against the licenses or overtook another, and the stores ended up right.
- Each alert that takes 15 minutes or a day, the hourly reminders, and a `Retry-After` of over an hour.
- https, with a wrong certificate, a handshake that hangs, and the TLS helper killed or missing.
- Failed syncs, a state folder that's moved away or reached by a link, twelve `approve`s at once, closed
  or non-blocking outputs, 64 descriptors, and each field missing or of the wrong type.
- A million licenses, with one for each of 250 countries. A round took at most 5 seconds, and `preview` 10.

### For the owner to decide
Each was seen, and isn't in the earlier review's list. The worst come first.

1. **A full disk that holds both the state and the log stops takedowns in silence.** No new notice can be
   saved and no alert written, but a.alive stays fresh, so neither check that README asks for notices.
   Should a worker that can't write its alerts stop giving signs of life?
2. **An export that loses renewals that haven't begun isn't held.** 300 renewals from January 1 were
   dropped on December 20, and all 300 listings were withdrawn in January with no alert. README says so.
3. **A clock that jumps ahead withdraws everything.** Five years ahead, 300 licensed listings were
   withdrawn with no hold or alert. They were reinstated once it was put right. The clock is trusted.
4. **Frequent restarts hide a distributor that doesn't answer.** With a restart every 10 minutes, an hour
   of 401s gave no alert. That leaves only the alert for a notice that's a day old.
5. **A reinstatement waits behind other recordings' withdrawals.** Behind 6,000, at 200 ms a call, a renewed
   recording stayed off sale for 103 seconds, until all were done. Should it go first, as a cancellation does?
6. **A distributor that's back can be reported as not answering.** It refused connections for half a
   minute, and the notice that failed was then dropped by a renewal. Its only other notice was waiting out
   a rejection, so it wasn't called again. The alert came after 15 minutes, and lasted 44 more.
7. **A key in a distributor's URL is saved and printed.** With `/api?key=SECRET`, it's in the ledger, and in
   the message about a changed address. Only the token is kept secret.
8. **tmp/main doesn't run if it's copied alone.** Even `status` exits with 101 without the stet-tls file
   beside it. The message says what to do, but README doesn't mention the file.

## 2027-01-07, of 573dbcf
**No bug found.** The built program was run against fake distributors on real sockets.

### What was tried
- Sixty random files, with overlaps, gaps and faulty licenses, with kills and approvals between them.
  `preview`, the holds and the stores all matched a day-by-day model written from README and NOTES.
- Odd countries and days, a byte-order mark, and a file doubled, nested or cut at each byte. A ledger
  cut or changed at each byte. The file, its folder or a link to it replaced during a run, odd paths,
  and a reader of `preview` that waits 70 seconds.
- Connections dropped after a PUT had arrived, with a renewal meanwhile. Redirects, slow and odd
  replies, odd `Retry-After`s, and both distributors on one host.
- Up to 10 million listings, and 3 million licenses. Thousands of withdrawals took at most 76 seconds,
  and a.alive was never more than 10 seconds old.
- Not tried on the built program: midnight, the alerts that take 15 minutes or more, and https. The
  project's own tests cover the first two.

### For the owner to decide
Each was seen, and could hurt a user. Most are deliberate. The worst come first.

1. **A small typo can keep an expired listing on sale for decades.** A recording's DE license ended
   yesterday, and it has another for `["JP", "JP"]` through 2090. DE isn't withdrawn until 2091. With a
   license from 2021-01-02 to 2021-01-01 instead, it never is. The alert names the license, but neither
   it nor `status` says that DE is waiting. This is NOTES.md's open question. Should a doubt be narrower?
2. **Deleting a faulty license can leave its recording on sale for good.** A new recording's only
   license is for `["DE", "UK"]`, and ended yesterday. Deleting it gave RESOLVED, and nothing was sent
   for DE, which was never tracked. Should README say to mend such a license, and not delete it?
3. **A bad export can get past the hold.** Three readings that each lost 100 listings withdrew all 300,
   with no alert. So will one that moves 300 last days from 2090 to today: nothing was held, and
   `preview` shows them all going tomorrow. So will one that replaces 200 licenses through 2090 with
   faulty ones that end today, though those do get the alert about faulty licenses. Should losing many
   listings' years of cover be held too?
4. **Removing state/lock lets a second worker start beside the first.** Each then sent its own
   withdrawal for one listing, and the ledger kept only one. The other could take effect after a renewal.
   An operator may take the file for a stale lock. README now warns of it. Is that enough?
5. **A state folder from a backup is trusted.** A listing was withdrawn after the backup, and then
   renewed. It stayed off sale while `status` said "on sale", with no alert. README gives the steps to
   take by hand, but nothing notices if they're skipped.
6. **Failing notices slow the good ones.** Of 2,000 withdrawals, a distributor answered 1,200 with 422.
   The other 800 took 250 seconds, while the other distributor did all 2,000 in 13. API.md has `rejected`
   for this, but a real service may not use it.
7. **An edit in place that keeps the file's size and time is seen a round late.** A renewal of 600
   listings, written so, was followed by 112 more withdrawals. All ended up on sale again.
8. **A `Retry-After` can be missed.** After one of an hour, a restart called again at once. On a 200
   whose body broke off, it was ignored.
9. **`/api` and `/api//` count as one address, but aren't called alike.** With the first saved, `run`
   took the second, and sent `PUT /api//notices/ID`.

### What the claims permit
Each of these slips was made in a copy, and the claims nearest to it were still proved. The program has
none of them. README.md now calls these parts only tested.
- `make_call` checks and sends the recording in GB, whichever country its notice is for.
- `main` drops `preview`'s exit code.
- `approve` saves just one of its batches, and drops the earlier approvals.
- A cancellation's path leaves out the notice's id.
