# Notes

## Open questions
None.

## Rules that must always hold
1. A withdrawal is only sent where no current license covers the recording, and no faulty one may. A
   reinstatement is only sent where a sound one does.
2. A file where no sound license lists a country never causes a withdrawal.
3. A renewal cancels a withdrawal that hasn't been sent yet.
4. A late takedown never removes a reinstated recording. Nothing new is sent for a listing until the
   distributor has settled the notice before it, and a request that got no answer counts as one that
   may have arrived, or may still arrive.
5. No stop, crash, power cut or command loses pending work, and only `init` starts an empty ledger.
6. Once the distributors answer, each recording ends up on sale just where it's licensed, apart from
   the listings that are held or in doubt.
7. A distributor that stops answering doesn't hold up the other, and a person is told about it.
8. Every call goes to the address saved in its notice's ledger.
9. No notice is sent for a held listing, and an approval releases only the holds that its code was
   shown with.
10. A hold never delays an ordinary expiry, however many fall on one day. In a readable file, a faulty
    license never delays another recording's ordinary expiry or renewal.
11. `preview` changes nothing, agrees with what the worker would do, and never exits with 0 for a file
    that has a faulty license.
12. Only one worker at a time uses a state folder.
13. Every settled notice gets its line of output, however writes fail meanwhile.
14. A worker that can't write an alert doesn't look healthy.

## Other rules
### Notices
- The worker asks to cancel a notice that may have been sent and is no longer wanted. If that's too
  late, the notice takes effect. A renewed recording is then off sale until its reinstatement is done,
  and a listing that's held or in doubt stays as the notice leaves it.
- While the license file is unreadable, the worker keeps running, and polls the notices that it has sent.
- A restart begins the waits for retries and alerts again, apart from a notice's day, and forgets a
  `Retry-After`.
- Slashes at the end of a URL's query aren't part of its address, so write those as `%2F`.

### Holds and doubt
- A listing can be cut short, and held, while its reinstatement is open.
- If one reading ends every hold and cuts N or fewer other listings short, those aren't held.
- A listing in doubt keeps its end, or takes the faulty license's last day if that's earlier. If it was
  held, it stays held, and an approval doesn't withdraw it.
- A hold that's approved or past its end is gone at once for `status`, `approve` and `preview`, even
  if the worker is stopped. A running worker drops it even while the license file is unreadable.
- A code stands for a set of holds. If one more is added and then ends, the earlier code works again.

### Files
- A pipe or a device in place of the license file, a ledger or the approvals counts as unreadable.
- `run` exits with 1 if a ledger is damaged, or can't be read or saved at the start. It exits with 2
  for a bad option or setting.
- If the approvals are damaged or can't be read, `status`, `approve` and `preview` exit with 1. The
  worker keeps its holds, and goes on with all other work.
- A ledger has a checksum, so one changed byte counts as damage. One from the first release has none,
  and gets it at the next start. A release from before holds can't read the ledger after that.
- If `init` is cut short it may leave just a.ledger, and b.ledger then counts as lost.
- The file `lock` in the state folder keeps out a worker of an earlier release, which only locks that.

### Alerts and output
- If a file has "no licenses", its faulty ones are still described, by the alert and by `preview`.
  While it's unreadable for another reason, the alert about them is neither repeated nor resolved.
- A mistyped country or day is shown up to its first 40 bytes.
- Holds that join others are counted in the next hourly alert. Ones that replace all the others get
  an alert at once.
- A restart repeats the alerts about holds and faulty licenses. It writes RESOLVED if the saved holds
  have ended, but not if the licenses were mended while the worker was stopped.
- A run counts as having asked to cancel a notice if that request may have arrived, even with no
  answer. It doesn't if the request never left, or was about an earlier notice for the listing.
- A line that waited keeps the time when it arose. After a restart, a settled notice's line comes
  when its distributor answers again, and has that time.
- A hung disk or an unread standard error stops both distributors' work, so both .alive files stop
  together. Standard output that's unread or failing only stops a distributor that has a line for it.
  Unread output gets no alert.
- A closed standard output ends the worker by SIGPIPE. A worker that's still busy or stuck 5 seconds
  after SIGTERM or Ctrl-C is ended by that signal.
