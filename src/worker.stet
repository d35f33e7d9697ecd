// The loop that looks after one distributor. The two loops share nothing, so one distributor's
// trouble can't hold up the other.
import io
import tasks
import ./alerts { Alerts }
import ./distributors { Distributor }
import ./entries { Call, Entry }
import ./ledgers { Ledger }
import ./license_files { LicenseFile }
import ./listings { Listing }
import ./pacing { Attempt, Pacer }

const pause_between_rounds = 2s
const max_calls_at_once = 16

// No call starts later than this into a round, so that the licenses are soon read again.
const round_length = 5s

type Worker {
  distributor: Distributor,
  file: LicenseFile,
  ledger: Ledger,
  ledger_path: Path,
  alerts: Alerts,
  pacer: Pacer = Pacer.new(),
}

// Works until the task is canceled.
pub fn run(distributor: Distributor, license_path: Path, ledger_path: Path) {
  // What was loaded has to be durable before any call relies on it.
  claim before Worker.plan(_) { io.save returned _ }
  claim before Worker.make_due_calls(_) { io.save returned _ }

  var ledger = ledgers.load(ledger_path)
  ledger.save(ledger_path)

  var worker = Worker {
    distributor,
    file: LicenseFile.new(license_path),
    ledger,
    ledger_path,
    alerts: Alerts.new(distributor.name),
  }

  loop {
    worker.plan()
    worker.make_due_calls()
    if tasks.sleep(pause_between_rounds) is not :woke { return }
  }
}

fn Worker.plan(edit self) {
  @file.refresh()
  if @file.reading is :valid(current) { @ledger.review(current, Clock.now()) }
  @pacer.retain(listing => @ledger.by_listing[listing].notice is not none)
  save_failure = @try_save()
  if tasks.is_canceled() { return }  // That fails the file calls, through no fault of the files.

  @alerts.check_licenses(@file.reading)
  @alerts.check_save(save_failure)
  @alerts.check_overdue(@ledger)
}

// After a failure, the notices that were saved earlier can still be followed up.
fn Worker.try_save(edit self) -> LogLine? {
  @ledger.save(@ledger_path) catch e { return "{e}" }
  none
}

fn Worker.waiting_calls(self) -> List<(Listing, Call)> {
  now = Clock.now()
  @ledger.by_listing.filter_map((listing, entry) => {
    if entry.notice is none { return none }
    (copy listing, try entry.next_call(@file.coverage(listing, now)))
  })
}

fn Worker.make_due_calls(edit self) {
  due = @pacer.choose(@waiting_calls(), Clock.monotonic())
  deadline = Clock.monotonic() + round_length
  results = tasks.map(due, max_tasks: max_calls_at_once, listing => {
    if Clock.monotonic() >= deadline or tasks.is_canceled() { return none }
    make_call(@distributor, @file, listing, @ledger.by_listing[listing])
  })

  attempts = results.filter_map(attempt => copy attempt)
  for attempt in attempts { @record(attempt) }
  @pacer.record_round(attempts, Clock.monotonic())
  @alerts.check_round(attempts, @ledger)
}

// The call is chosen only now, since a renewal may have come while it waited for its turn.
pub fn make_call(
  distributor: Distributor,
  file: LicenseFile,
  listing: Listing,
  entry: Entry,
) -> Attempt? {
  claim before Distributor.send(_, _, action, sent) {
    last LicenseFile.coverage_now(_, checked) returned coverage
      and checked == sent
      and if action is :withdraw { coverage is :uncovered } else { coverage is :covered }
  }

  claim before Distributor.send(_, id, _, _) {
    entry.notice is some(notice) and notice.id == id and notice.progress is not :unsaved
  }

  notice = try entry.notice
  call = try entry.next_call(file.coverage_now(listing))
  reply = match call {
    :send => distributor.send(notice.id, entry.action(), listing)
    :poll => distributor.poll(notice.id)
    :cancel => distributor.cancel(notice.id)
  }

  Attempt { listing, call, reply }
}

fn Worker.record(edit self, attempt: Attempt) {
  Attempt { listing, reply, .. } = attempt
  action = @ledger.by_listing[listing].action()
  @ledger.record(listing, reply.outcome)
  if reply.outcome is :answered(status) and status is :done | :canceled | :rejected {
    Console.print("{Clock.now()} {@distributor.name}: {action} {listing}: {status}")
  }

  if reply.outcome is :answered(:rejected) { @alerts.rejected(action, listing, reply.detail) }
}
