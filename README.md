# Territory Takedown Tracker
A long-running worker that watches a file of licenses, tells two distributors to withdraw each
recording where its license has expired, polls until it's gone, and reinstates it after a renewal.
[API.md](API.md) describes the distributors' service.

## Running it
`stet build` writes the program to tmp/main. Put the licenses in licenses.json:

```json
{"licenses": [
  {"recording": "GBAYE2700001", "countries": ["DE", "FR"], "first_day": "2020-01-01", "last_day": "2026-12-31"},
  {"recording": "GBAYE2700001", "countries": ["FR"], "first_day": "2027-01-01", "last_day": "2030-12-31"}
]}
```

A recording is an ISRC and a country is an ISO 3166 code. Days are in UTC, and both are included. A
renewal is another entry, or a later `last_day`. You can edit the file while the worker runs.

```sh
export DISTRIBUTOR_A_URL=https://a.example DISTRIBUTOR_A_TOKEN=token-a
export DISTRIBUTOR_B_URL=https://b.example DISTRIBUTOR_B_TOKEN=token-b
tmp/main run --licenses licenses.json --state state
```

It prints a line for each notice that's settled, and runs until Ctrl-C or SIGTERM. Keep the state
folder, which is its only record of what's withdrawn or on its way. To see what's open:

```sh
tmp/main status --state state
```

Up to 16 calls go to each distributor at once, with a timeout of 10 seconds. Polls and retries start
about 5 seconds apart and slow to about 5 minutes, and they never give up. A million listings (a
listing is one recording in one country) take about 550 MB and a fifth of a core when idle.

## Alerts
Have your monitoring watch standard error for lines with `ALERT`. One is written when:
- a distributor has answered no call for 15 minutes
- a notice has been open for a day
- the license file can't be read, or the state can't be saved, for 10 seconds
- a distributor rejects a notice, which is tried again an hour later

The first three are repeated hourly, and end with a `RESOLVED` line.

## What's proved
- A withdrawal is only sent if no license covers that recording in that country, and a reinstatement
  only if one does. That's by the licenses as last read, the clock just before the call, and a check
  that the file's size and time haven't changed. Reading the file and writing the request are only
  tested.
- A review of the licenses drops an unsent withdrawal that has been renewed, and leaves a notice open
  for every tracked listing that doesn't match its licenses. Finding the listings to track is only
  tested.
- A notice that may have been sent is only closed when the distributor says that it's settled.
  Timeouts and error statuses close nothing. Reading the body of its answer is only tested.
- No reinstatement is opened while a withdrawal could still take effect, or the other way round. And
  when a listing has no open notice, the worker is right about whether it's on sale. This holds for
  any order of renewals, restarts and lost or late requests. It's proved of the real rules for one
  listing, against a model of the disk, the network and a distributor that keeps API.md's promise
  (src/protocol.stet). That the worker's loop takes those steps as the model does is only tested.

## What's only tested
That the work gets done in the end, the pacing, the alerts and `status`. The tests run the whole
program against fake distributors, with kills, power cuts, disk errors and lost or late calls, and
test/run.py runs the built program over real sockets with 100,000 listings.
