# Notes

## Open questions
None.

## Rules that must always hold
1. A withdrawal is never sent for a country where a current license covers the recording, and a
   reinstatement is never sent where none does. Nor is a listing withdrawn that a faulty license may
   cover.
2. A renewal cancels a withdrawal that hasn't been sent yet.
3. A late takedown never removes a reinstated recording: nothing new is sent for a recording in a
   country until the distributor has settled the notice before it.
4. A request that got no answer is treated as one that may have arrived, or may still arrive.
5. Stopping, crashing or losing power loses no pending work.
6. Once the distributors answer, each recording ends up on sale just where it's licensed, apart from
   the listings that are held, or that only a faulty license may cover.
7. A distributor that stops answering doesn't hold up the other, and a person is told about it.
8. Only `init` starts an empty ledger, and no command discards pending work.
9. Every call goes to the address saved in its notice's ledger.
10. A file with no licenses never causes a withdrawal. Nor does one where no sound license lists a
    country.
11. No withdrawal or reinstatement is sent for a held listing.
12. An approval releases only the holds that its code was shown with.
13. A hold never delays an ordinary expiry, however many fall on one day.
14. `preview` changes nothing, and agrees with what the worker would do.
15. In a readable file, a faulty license never delays another recording's ordinary expiry or renewal.
16. Nothing is reinstated on the strength of a faulty license.
17. `preview` never exits with 0 for a file that has a faulty license.
18. Only one worker at a time uses a state folder.
19. Every settled notice gets its line of output, however writes fail meanwhile.
20. A worker that can't write an alert doesn't look healthy.

## Other rules
- A listing is tracked from the first day of its first license, and is taken to be on sale then. So
  nothing is sent for a recording whose licenses are all in the future.
- Every listing is taken to be carried by both distributors.
- In a gap between two licenses the recording is withdrawn, and it's reinstated when the next begins.
- A renewal asks the distributor to cancel a withdrawal that may have been sent. If that's too late,
  the recording is off sale until the withdrawal has settled and the reinstatement is done.
- While the license file is unreadable, notices that were already sent are still polled, and expiries
  wait.
- A pipe or a device in place of the license file, a ledger or the approvals counts as unreadable.
- A listing that only a faulty license may cover isn't cut short, so it doesn't count toward N. It
  keeps its end, or takes that license's last day if that's earlier. If it was held, it stays held,
  and an approval doesn't withdraw it. If it's too late to cancel its notice, it stays as that leaves it.
- If a file has "no licenses", its faulty ones are still described, by the alert and by `preview`.
  While it's unreadable for another reason, the alert about them is neither repeated nor resolved.
- A restart repeats the alert about faulty licenses, but writes no RESOLVED if they were mended while
  the worker was stopped. A mistyped country or day is shown up to its first 40 bytes.
- `run` exits with 1 if the state is damaged, can't be read or saved at the start, or is in use by
  another worker, and with 2 for a bad option or setting. It doesn't exit for an unreadable license
  file. It's ended by SIGPIPE if its standard output is closed.
- A ledger has a checksum, so one changed byte counts as damage. One from the first release has none,
  and gets it at the next start. Once this release has run on a ledger, no earlier one can read it.
- If `init` is cut short it may leave just a.ledger, and b.ledger then counts as lost.
- Slashes at the end of a URL's query aren't part of its address either, so write those as `%2F`.
- A restart begins the waits for retries and alerts again, apart from a notice's day, and forgets a
  `Retry-After`. It may also print a settled notice's line a second time.
- A run counts as having asked to cancel a notice if that request may have arrived, even with no
  answer. It doesn't if the request never left, or was about an earlier notice for the listing.
- A hung disk or an unread standard error stops both distributors' work, so both .alive files stop
  together. Standard output that's unread or failing only stops a distributor that has a line for it.
  Unread output gets no alert.
- A worker that's still busy or stuck 5 seconds after SIGTERM or Ctrl-C is ended by that signal.
- A line that waited keeps the time when it arose. After a restart, a settled notice's line comes
  when its distributor answers again, and has that time.
- A listing that's cut short while its reinstatement is open counts, and can be held, like any other.
  If it's too late to cancel a held listing's notice, the listing stays as that notice leaves it.
- If one reading ends every hold and cuts N or fewer other listings short, those aren't held.
- A hold that's approved or past its end is gone at once for `status`, `approve` and `preview`, even
  if the worker is stopped. A running worker drops it even while the license file is unreadable.
- A code stands for a set of holds. If one more is added and then ends, the earlier code works again.
- Holds that join others are counted in the next hourly alert. Ones that replace all the others get
  an alert at once. A restart repeats the alert, or writes RESOLVED if the saved holds have ended.
- If the file of approvals is damaged or can't be read, `status`, `approve` and `preview` exit with 1.
  The worker keeps its holds, and goes on with all other work.
- The machine's clock is trusted.
