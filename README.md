# Territory Takedown Tracker
A record label licenses each recording for certain countries until certain dates, and stores must
stop offering it there when time runs out. This program is a long-running *worker* that sees to that.
It watches a file of licenses, and tells two distributors, a and b, to withdraw each recording where
its license has expired. It polls until the recording is gone, and has it reinstated after a renewal.

One recording in one country is a *listing*. A request to withdraw or reinstate a listing is a
*notice*, which is *settled* once the distributor says that it's done, canceled or rejected.
[API.md](API.md) describes the distributors' service.

It's proved that a withdrawal is only sent where no license that the worker has read covers the listing.
It's proved of a model that a reinstatement waits until no withdrawal can still take effect, and that a
restart loses no notice that could. That the notices do go out, and that a person is alerted to trouble,
are only tested. [A later section](#whats-proved-and-whats-only-tested) has the details.

## Try it
Run `stet build`, which writes the program to tmp/main. This example then shows what a worker would do
with two licenses. It needs no distributor.

```sh
cat > tmp/example.json <<'END'
{"licenses": [
  {"recording": "GBAYE2700001", "countries": ["DE", "FR"], "first_day": "2020-01-01", "last_day": "2021-12-31"},
  {"recording": "GBAYE2700001", "countries": ["FR"], "first_day": "2022-01-01", "last_day": "2999-12-31"}
]}
END
tmp/main init --state tmp/example
tmp/main preview --state tmp/example --licenses tmp/example.json --until 9999-12-31
```

The license has expired in Germany and was renewed in France, so it prints this:

```
now a: withdraw GBAYE2700001 in DE
now b: withdraw GBAYE2700001 in DE
3000-01-01 a: withdraw GBAYE2700001 in FR
3000-01-01 b: withdraw GBAYE2700001 in FR
```

## Everyday use
### The license file
The file looks like the example's. A recording is an ISRC, and a country is an ISO 3166 code. Days are
in UTC, and both are included. To renew a license, add another entry or give it a later `last_day`. In a
gap between two licenses the listing is withdrawn, and it's reinstated when the next begins.

The worker tracks a listing from the first day of its first license, and takes it to be on sale at
both distributors then. So nothing is sent for a recording whose licenses are all in the future.

A typo in a country or a day makes that license [*faulty*](#faulty-licenses), which only affects its own
recording. If a new file loses many licenses before their time, the withdrawals are
[*held*](#held-listings) for a person to approve.

### Running the worker
Make the state folder once, give each distributor's address and token, and start the worker. Check the
addresses first, since the first run [saves them](#if-a-distributors-address-changes).

```sh
tmp/main init --state state
export DISTRIBUTOR_A_URL=https://a.example DISTRIBUTOR_A_TOKEN=token-a
export DISTRIBUTOR_B_URL=https://b.example DISTRIBUTOR_B_TOKEN=token-b
tmp/main run --licenses licenses.json --state state
```

It prints a line for each notice that's settled, and runs until Ctrl-C or SIGTERM. You can edit the
license file meanwhile. `tmp/main status --state state` counts the listings and shows the open notices.

Keep the state folder, which is the only record of what's withdrawn or on its way. While a worker runs,
`run`, `moved` and `init` on its folder exit with 1. The lock is on the folder itself and ends with the
process, so there's never a stale one to clear. Don't replace the folder while a worker runs.

If you copy the program elsewhere, copy the stet-tls file that's built beside it too. No command runs
without that.

### Previewing a new file
Before you give the worker a new export, run `preview` on it as in the example, with the worker's state
folder and any `--hold-over` that the worker has. It works beside a running worker, and changes nothing.

It prints what a worker would `hold`, `reinstate` or `withdraw`, from now through the `--until` day, if
nobody approved a hold and each notice took effect at once. It starts from each listing's last confirmed
state and from the saved ends, holds and approvals, and it ignores open notices. It exits with 1 for an
unreadable file or a faulty license, and with 2 for a bad `--hold-over`, or a bad or past day.

### Watching for alerts
Have your monitoring watch standard error for lines with `ALERT`. One is written when:
- a distributor has answered no call for 15 minutes
- a notice has been open for a day
- the license file can't be read, or the state can't be saved, for 10 seconds
- a line can't be written to standard output for 10 seconds
- listings are held, at once and with their number
- licenses are faulty, at once and whenever the line would change
- the approvals can't be read for 10 seconds, while listings are held
- a distributor rejects a notice, which is tried again an hour later
- a notice comes back canceled though this run never asked for that. It's replaced at the pace of a
  retry, and reported at most hourly for each listing at each distributor

The first seven are repeated hourly, and end with a `RESOLVED` line.

A worker that's stuck, on a hung disk or on output that nobody reads, can't write an alert, and nor
can one whose log is on a full disk. So **have your monitoring watch both a.alive and b.alive** in the
state folder too, and tell a person if either is missing or hasn't been modified for two minutes. Each
is updated at least once a minute while its distributor's work goes on and no alert is waiting, even
when that's idle, or waiting out an outage, a `Retry-After` or an unreadable license file. Failing to
update it stops no work.

## When an export has gone wrong
### Faulty licenses
A license is *faulty* if its only mistakes are among these, and *sound* if it has none:
- a country's text isn't an accepted code, or is listed twice
- a day's text isn't a date
- its last day is before its first

The worker reports faulty licenses and carries on. Its alert gives their number and the first ten.
`preview` prints its usual lines, and then describes them all on standard error. Places count from 0:

```
faulty licenses[500], GBAYE2700009: "UK" isn't a country code
```

A faulty license isn't corrected. It starts no tracking and reinstates nothing, even in its
well-spelled countries. But it may be a real renewal, so a listing that it may cover, and that no sound
license does, is *in doubt*. **A listing in doubt stays as it is, on sale or off, until you mend or
delete that license,** or it can no longer cover the day. If its last day isn't a date or its days
are reversed, the doubt never ends by itself. The worker asks to cancel any notice for such a listing.

| The mistake is in | It may cover its recording |
|-|-|
| the countries | in any country, between its days |
| the first day | in its countries, through its last day |
| the last day | in its countries, from its first day on |
| the order of the days | in its countries, on any day |

Mend a recording's only license if it's faulty, and don't delete it. If that recording was never
tracked, deleting the license withdraws nothing.

### An unreadable file
Any mistake but those three makes the file unreadable, and **stops every withdrawal and reinstatement**
until it's mended. That includes broken JSON, a recording that isn't an ISRC (as with hyphens or small
letters), a country or a day that isn't text, and a field that's missing, null, unknown or given twice.
So does a file where no sound license lists a country, which has "no licenses".

### Held listings
Whenever the worker sees a listing covered, it remembers its *end*: the last day of that unbroken
cover, joining licenses that overlap or adjoin. A listing that's found uncovered on or before its end
is *cut short*, unless it's in doubt. If one reading of the file newly cuts short more than 100 at a
distributor (or N, with `run --hold-over N`), they're all *held* there, and so are any that are cut
while one is held.

A held listing is neither withdrawn nor reinstated, and the worker asks to cancel any notice for it
that may be on its way. All other work goes on. Holds survive restarts, whatever N is then. You get
an alert, and `status` ends with the holds and a code:

```
held a: GBAYE2700001 in DE, was licensed through 2090-12-31
held b: GBAYE2700001 in DE, was licensed through 2090-12-31
approve with 5d41402abc4b2a76
```

1. If the file is wrong, mend it. Each hold ends when its listing is covered again.
2. Run `status` again. If all that it still lists should be withdrawn, approve with its code:
   `tmp/main approve --state state --code 5d41402abc4b2a76`. A running worker acts on that in its next
   round, and a stopped one at its next start.
3. If that says "no such holds" and exits with 1, the holds have changed or ended. Nothing was
   approved, so go back to step 2.

If you do nothing, each listing is withdrawn once its end has passed. Like `preview`, `approve` works
beside a running worker, calls nobody and needs no settings. It saves to the file `approvals` in the
state folder, which the worker has to be able to read. If that's damaged, remove it and approve again.

Holding has limits, so preview each export:
- Small cuts pass. N or fewer in one reading are withdrawn with no alert, however often that happens.
- Losing a renewal that hasn't begun passes, and so does an earlier `last_day` that's today or later.
  The listing is still covered, so it takes the earlier end, and expires then as usual.
- A listing has no end until the worker has seen it covered. So nothing is held at the first reading
  with a new ledger, or one from an earlier release.

## Pace and limits
Up to 16 calls go to each distributor at once, with a timeout of 10 seconds. Polls and retries start
about 5 seconds apart and slow to about 5 minutes, and they never give up.

A million listings take about 550 MB and a fifth of a core when idle, if each recording has one license
for 20 countries. The cost grows with the file: with a license for each country it's about 1.1 GB and
most of a core, and with ten years of renewals kept, about 2.4 GB. A preview of a million listings takes
a few seconds, however distant the day.

These limits are known:
- A reinstatement waits its turn behind other recordings' withdrawals, and notices that keep failing
  slow the good ones.
- The 15 minutes before the alert about a silent distributor begin again at a restart, so frequent
  restarts can hide one. Once that alert is raised, it can last until the next call that's answered.
- Tokens are never saved or printed, but a key in a distributor's URL is both.
- The machine's clock is trusted.

## What's proved, and what's only tested
The worker goes in *rounds*: it reads the license file, opens the notices that are needed, saves them
and makes its calls. A notice is *open* until it's settled, or dropped unsent. The rules below say
what's opened and what may be sent. **That a notice does go out, and when, is only tested.** So is
reading the JSON into each license's texts, with the mistakes that this refuses, and passing the
command line's files and N to the worker.

### Proofs about the licenses
- A withdrawal is only sent if no license covers that recording in that country, and no faulty one
  may. A reinstatement is only sent if a sound one does.
- That's judged just before each call, by the clock and the round's reading of the file. If the file's
  size or time has changed since, the notice waits. An edit that changes neither is seen at the next
  round, and until then notices can still go out. An older file never stands in for an unreadable one.
- A file where no sound license lists a country counts as unreadable, and never causes a withdrawal.
- Each round that can read the file starts tracking just the listings whose sound license has begun.
  No listing is ever dropped.
- That round drops an unsent withdrawal that has been renewed. It leaves a notice open for every
  tracked listing that doesn't match its licenses, unless that's held or in doubt.

### Proofs about faulty licenses
- A license is faulty just if it has one of the three kinds of mistake, and it leaves in doubt just
  what [its table](#faulty-licenses) says. No proof checks the list of accepted country codes.
- In a readable file, it never keeps another recording's withdrawal or reinstatement from being opened.
- `preview` never exits with 0 for a file that has one. It's proved to choose another code, and only
  tested to exit with it.
- Their descriptions, number and order are only tested, and so is the end that a listing in doubt keeps.

### Proofs about holds
- Each round that can read the file gives every covered listing its end: the last day of its unbroken
  cover. A listing's very first end is only tested.
- That round holds the listings that are cut short, and no others, just if more than N are new or an
  earlier hold goes on.
- A hold delays no ordinary expiry. That round leaves a withdrawal open for each uncovered listing
  that's on sale and is past its end, or has none, unless it's in doubt.
- No notice is sent for a held listing. Any call about one asks to cancel its notice.
- A hold only ends when its listing is covered again, its end has passed, or it's approved.
- `approve` writes nothing unless it's given the code of the holds that it finds. That it then approves
  just those, that `status` shows the same ones, and that other holds get another code, are only tested.
- `preview` writes no file, and neither it nor `approve` uses the network. That a preview agrees with
  the worker is only tested.

### Proofs about the calls
- A PUT has its notice's action, and the recording and country that were just checked against the
  licenses. That those are the notice's own recording and country is only tested. So are the paths, with
  the notice's id in them, the names of the JSON fields, and the token.
- Every call goes to the host of the URL that was matched with its ledger's saved address. How they're
  matched, and that the call uses the URL's path too, are only tested.
- A notice that may have been sent is only closed by a 2xx answer that has its id and says that it's
  settled. Timeouts and error statuses close nothing. Until then it's in every ledger that the
  worker saves, and no other notice is sent for its listing.
- If a response is no answer, its `Retry-After` is read, unless it broke off in a way that hides the
  header (API.md). That the worker then waits is only tested.

### Proofs about the saved state
- Each round saves whatever has changed, or tries again in the next. No notice is sent before it's
  saved, and no call is made before the run's first save has succeeded.
- A saved ledger is read back as it was, with its unsent notices taken as possibly sent. Noticing
  damage, and reading a ledger from an earlier release, are only tested.
- A missing file is never taken for an empty ledger. Only `init` starts one, and it replaces no file.
- `moved` keeps every listing and notice. `run` never changes a saved address.
- The license file, the ledgers and the approvals are only read just after being found to be regular
  files. `approve`'s second reading, as it saves, is left to the library.

### Proofs about lines and alerts
- Each settled notice adds a line to those to print. The next round, with its save, only begins once
  each of those has been written whole. The line's words, that it's kept until the round's end, and
  that a restart prints it, are only tested.
- An alert that's waiting is only dropped once it has been written whole, and a sign of life is only
  given after finding that none is waiting. That each alert joins those that wait, their order and their
  timing are only tested. So is starting a new line after a write that broke off.

### Proofs about late takedowns
These are proved of the worker's rules for one listing, in a model of the disk, the network and a
distributor (src/protocol.stet). They hold for any order of renewals, restarts, failed saves and lost
or late requests. The worker is proved to take each of the model's steps, but no single proof joins
the two.
- No reinstatement is opened while a withdrawal could still take effect, or the other way round.
- No restart loses a notice that could still take effect.
- When a listing has no open notice, the worker is right about whether it's on sale.
- No listing is ever at a dead end. Unless it's held or in doubt, two rounds make it match its licenses,
  if the file is readable and unchanged, the saves succeed, and each call is made and is answered with
  `done` or, for a cancellation, `canceled`.

### What the proofs take for granted
- A distributor keeps API.md's promise, and each ledger is given its own distributor's address.
- A listing is on sale when it's first tracked, and only this worker changes that.
- A save is atomic and lasts once it has succeeded, and nothing else changes or removes a ledger.
- A request that the HTTP client reports as not sent never left.
- Notices never share an id. That each gets a new random one is only tested.

The proofs don't rule out a panic, which stops the worker as a crash would.

### Checked as it runs
Each license's ISRC, countries and days are checked as the file is read, and the checksum of a ledger
or the approvals as it's loaded. The program also checks that an outcome is only recorded for an open
notice, and that the URL that a distributor is called at has no trailing slash.

### Only tested
It's only tested that the work gets done in the end, and that one distributor can't hold up the other.
So are the pacing and the time limits, the alerts, the signs of life, the lock, the exit codes and
`status`. So is when a command is refused, and that it then changes nothing.

The tests run the whole program against fake distributors, with kills, power cuts, disk errors and lost
or late calls. One generates stories of those and of renewals, and checks each notice and the end result
against a plain list of licenses. Another checks holds, approvals and faulty licenses against a plain
model, and a preview against what the worker then does. Two more generate stories in which a log runs
out of room at any byte.

Three scripts run the built program over real sockets with 100,000 listings. Others give it pipes in
place of its files, and logs that are unread, closed or can't grow. One runs this page's example.

## Rare procedures
### If a distributor's address changes
The state folder has a *ledger* for each distributor, a.ledger and b.ledger, which holds its listings,
its notices and its address. A ledger with no address, new or from an earlier release, takes its
distributor's at the next `run`. From then on, a different address makes `run` exit with 1, having
called nobody and changed nothing. A and B can't have the same address. An address is its setting
without any trailing slashes. That's what is saved, compared as text, and called. Tokens may change
freely.

For a real move, stop the worker, run this, and then change the setting:

```sh
tmp/main moved --state state --distributor a --to https://a2.example
```

It keeps every listing and open notice, so the service at the new address has to know the old
notices. It exits with 1 while a worker is running or if that's the other ledger's address, and with
2 for a URL that `run` would refuse.

### If a ledger is missing
Only `init` makes the ledgers, and it exits with 1 if either exists. Every other command exits with 1 if
one is missing, and names it. Check `--state` first. If the ledger is lost for good, take these steps:

1. Stop the worker, and keep the other ledger.
2. Run `tmp/main init --state spare`, and copy just the lost ledger's file from spare to your folder.
3. Ask that distributor to settle or cancel every notice that's pending. The worker no longer knows
   of them, so one could still remove a renewed recording.
4. Start the worker. It takes every listing to be on sale there, and withdraws the expired ones again.
5. Once `status` shows nothing open, check that distributor's catalog against the licenses by hand.
   Have it reinstate whatever is licensed but off sale, and withdraw whatever is on sale with no
   license left in the file. The worker will do neither. A withdrawn recording whose only licenses
   are in the future also has to be reinstated by hand, when the first begins.

A ledger from a backup is out of date, so it needs steps 3 and 5 too.

### If a log can't be written
No line of output is dropped. If standard output is unread or can't be written, as on a full disk,
a distributor's work waits until its lines are out. If the worker is restarted meanwhile, it prints
the missing lines then, and may repeat some. A closed pipe ends the worker.

An `ALERT` or `RESOLVED` line that can't be written waits, and comes in its distributor's order within
30 seconds of that being possible. Meanwhile that distributor's .alive file isn't updated, and its
other work goes on. A restart doesn't keep those lines.

A write that breaks off leaves part of a line, and the whole line follows on a line of its own. The
worker reads a log file's last byte to tell. If it may not read the file, a failure can leave an
empty line, and a restart's first line can be joined to a broken one.

## Working on the program
A change has to pass `stet prove --thorough` and then `stet test --thorough --scripts`.
[NOTES.md](NOTES.md) has the rules that must always hold, and the finer ones that this page leaves out.

| To find | Look in |
|-|-|
| the command line, the exit codes and the claims about the whole program | src/main.stet |
| what each command does | src/commands.stet |
| a worker's round | src/worker.stet |
| the rules for one listing, and for all of a distributor's | src/entries.stet and src/ledgers.stet |
| what the licenses cover | src/licenses.stet |
| the tests of the whole program, by subject, and their shared helpers | src/scenes/ |
| the scripts that run the built program | test/ |
