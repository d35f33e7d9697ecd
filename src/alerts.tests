import clock { FakeRandom }
import system { FakeDisk }
import tasks
import ./distributors { Reply }
import ./entries { Outcome }
import ./licenses
import ./samples { date, file_of, license, song, song_in }

with Fs, Disk, FileInfo, FileControl = FakeDisk.new(), Random = FakeRandom.new()

fn attempt_with(outcome: Outcome) -> Attempt {
  Attempt { listing: song_in("DE"), call: :poll, reply: Reply { outcome, detail: "status 500" } }
}

test "one answer in a round shows that the distributor is there" {
  ledgers.create("ledger")
  var ledger = ledgers.load("ledger")
  var alerts = Alerts.new("a", ledger)
  expired = licenses.parse(file_of([license(song, "DE", "2020-01-01", "2020-12-31")]))
  ledger.review(expired, date("2027-03-01").start_of_day(), hold_over: 100)

  alerts.check_round([attempt_with(:no_answer)], ledger)
  alerts.check_round([], ledger)
  expect alerts.last_failure == `The last call ended with "status 500"`

  // The 15 minutes begin again.
  _ = tasks.sleep(14m)
  alerts.check_round([attempt_with(:answered(:pending)), attempt_with(:no_answer)], ledger)
  expect not alerts.alarms[:silence].raise(Clock.monotonic() + 14m)

  alerts.check_round([attempt_with(:answered(:pending))], ledger)
  expect alerts.last_failure is none
}
