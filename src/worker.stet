// The loop that looks after one distributor. Each round reads the licenses, opens and saves the
// notices that they call for, makes the calls that are due, and prints what was settled.
//
// Each of the two loops has its own ledger, pace and alerts, so one distributor's trouble can't
// hold up the other. But they share the disk and the standard streams, with outputs.stet's note of
// a line that broke off. So a hung disk stops both, and so does a standard error that nobody reads.
import error
import io
import tasks
import time
import uuid { Uuid }
import ./alerts { Alerts }
import ./approvals
import ./distributors { Distributor }
import ./entries { Call, Entry }
import ./holds { HoldOver }
import ./ledgers { Ledger }
import ./license_files { LicenseFile }
import ./listings { Listing }
import ./outputs
import ./pacing { Attempt, Pacer, Pause, PauseFlag }
import ./protocol
import ./settled_lines { SettledLines }
import ./signs_of_life

const pause_between_rounds = 2s
const max_calls_at_once = 16

// No call starts later than this into a round, so that the licenses are soon read again.
const round_length = 5s

pub type Worker {
  distributor: Distributor,
  file: LicenseFile,
  ledger: Ledger,
  ledger_path: Path,
  alerts: Alerts,
  lines: SettledLines,
  pacer: Pacer = Pacer.new(),
}
  claim @ledger.address == @distributor.address()
  claim every method {
    @ledger.address == old @ledger.address and @ledger_path == old @ledger_path
  }

// Fails if the ledger belongs to another address, and gives it this one if it has none.
pub fn Worker.load(distributor: Distributor, license_path: Path, ledger_path: Path) -> Worker {
  claim never uses files except [files.read]

  // There's one ledger, and it will be saved where a restart will look for it.
  claim ledgers.load.calls.size <= 1
  claim if succeeds {
    result.ledger_path == ledger_path and any ledgers.load(path) returned loaded {
      path == ledger_path
        and result.ledger.by_listing == loaded.by_listing
        and (loaded.address is none or result.ledger.address == loaded.address)
    }
  }

  claim if succeeds {
    result.ledger.has_changes and result.ledger.address == distributor.address()
  }

  var ledger = ledgers.load(ledger_path)
  address = distributor.address()
  if ledger.address is some(saved) and saved != address {
    fail error.other(
      "distributor {distributor.name} is set to {address}, but its ledger is for {saved}"
    )
  }

  ledger.set_address(address)
  alerts = Alerts.new(distributor.name, ledger)
  lines = SettledLines.new(distributor.name)
  Worker { distributor, file: LicenseFile.new(license_path), ledger, ledger_path, alerts, lines }
}

pub fn Worker.save(edit self) { @ledger.save(@ledger_path) }

// Works until the task is canceled.
pub fn Worker.run(edit self, alive_path: Path, approvals_path: Path, hold_over: HoldOver) {
  // What was loaded, and its address, have to be durable before any call relies on them.
  claim before Worker.plan(_, _, _) { io.save returned _ or not old @ledger.has_changes }
  claim before Worker.make_due_calls(_) { io.save returned _ or not old @ledger.has_changes }

  claim never uses ledgers.load
  claim before Ledger.save(_, path) { path == old @ledger_path }

  // Every call goes to the address that's saved.
  claim before Ledger.save(ledger, _) { ledger.address == old @ledger.address }
  claim before make_call(distributor, _, _, _) { distributor.address() == old @ledger.address }

  // A notice that may have left is in every later save until it's settled. It's also its listing's
  // one open notice in every later round, so no other can overtake it.
  claim before Ledger.save(ledger, _) { has_all_unsettled(ledger) }
  claim before Worker.make_due_calls(worker) { has_all_unsettled(worker.ledger) }

  // No round begins, and so no settled notice is forgotten, until the last round's lines are out.
  claim before Worker.plan(worker, _, _) {
    Worker.make_due_calls never called
      or (last SettledLines.print returned true and worker.lines.unprinted.is_empty())
  }

  // Every line goes by a way that says if it failed.
  claim never uses Stdout except [outputs.print]
  claim never uses Log except [outputs.log, Http]

  // A worker that has an alert waiting doesn't look healthy.
  claim before signs_of_life.give(_) { last Alerts.catch_up returned true }

  @save()  // This writes nothing if the caller has already saved.
  loop {
    invariant has_all_unsettled(@ledger)

    @plan(approvals_path, hold_over)
    prove has_all_unsettled(@ledger)  // Half a round at a time is a much shorter search.
    if @alerts.catch_up() {
      signs_of_life.give(alive_path) catch _ {}  // Monitoring will see that the file is stale.
    }

    @make_due_calls()
    if not @lines.print(edit @alerts) or tasks.sleep(pause_between_rounds) is not :woke { return }
  }
}

fn Worker.plan(edit self, approvals_path: Path, hold_over: HoldOver) {
  // Each round reads the licenses, reviews the ledger if they're valid, and then saves it.
  claim LicenseFile.refresh called and Ledger.save called
  claim Ledger.review called == (@file.reading is :valid(_))
  claim before Ledger.review(_, current, now, _) {
    last Clock.now returned now
      and any LicenseFile.refresh(file) returned _ {
        file.reading is :valid(read) and identical(read, current)
      }
  }

  claim after Ledger.review(_, _, _, _) returned _ { Ledger.save called }

  claim keeps_awaited(old @ledger.by_listing, @ledger.by_listing)
  claim before Ledger.save(ledger, _) { keeps_awaited(old @ledger.by_listing, ledger.by_listing) }

  claim before Ledger.save(ledger, path) {
    path == old @ledger_path and ledger.address == old @ledger.address
  }

  approvals_failure = release_holds(edit @ledger, approvals_path)
  @file.refresh()
  if @file.reading is :valid(current) {
    @ledger.review(current, Clock.now(), hold_over)

    // Until a review, a listing whose notice was rejected has none, though it may still need one.
    @pacer.retain(listing => @ledger.by_listing[listing].notice is not none)
  }

  prove keeps_awaited(old @ledger.by_listing, @ledger.by_listing)
  save_failure = @try_save()
  if tasks.is_canceled() { return }  // That fails the file calls, through no fault of the files.

  @alerts.check_licenses(@file.reading)
  @alerts.check_faults(@file.reading)
  @alerts.check(:save, save_failure)
  @alerts.check(:approvals, approvals_failure)
  @alerts.check_overdue(@ledger)
  @alerts.check_holds(@ledger)
}

// If the approvals can't be read, this says why. Their holds then stay, and other work goes on.
fn release_holds(edit ledger: Ledger, approvals_path: Path) -> LogLine? {
  claim before Ledger.release(_, batches, today) {
    (batches.is_empty() or approvals.load(approvals_path) returned batches)
      and last Clock.now returned now
      and today == time.date(now)
  }

  claim every listing, entry in old ledger.by_listing {
    ledger.entry(listing).notice == entry.notice
  }

  if ledger.hold_count() == 0 { return none }
  var failure: LogLine? = none
  approved = approvals.load(approvals_path) catch e {
    failure = "{e}"
    Set<Uuid>()
  }

  ledger.release(approved, time.date(Clock.now()))
  failure
}

// After a failure, the notices that were saved earlier can still be followed up.
fn Worker.try_save(edit self) -> LogLine? {
  @save() catch e { return "{e}" }
  none
}

fn Worker.waiting_calls(self) -> List<(Listing, Call)> {
  now = Clock.now()
  @ledger.by_listing.filter_map((listing, entry) => {
    if entry.notice is none { return none }
    (copy listing, try entry.next_call(@file.coverage(listing, now)))
  })
}

fn Worker.make_due_calls(edit self) {
  // Each call is chosen from its listing's entry, which nothing changes until the call is recorded.
  claim before make_call(distributor, file, listing, entry) {
    distributor.address() == old @ledger.address
      and identical(file, old @file)
      and (old @ledger.by_listing).get(listing) == entry
  }

  claim before make_call(_, _, _, _) { Ledger.record never called }
  claim never uses Ledger.review
  claim never uses Ledger.save

  // Only what came of a call is recorded, and no call is left out.
  claim before Ledger.record(_, listing, outcome) {
    any make_call(_, _, _, _) returned some(attempt) {
      attempt.listing == listing and attempt.reply.outcome == outcome
    }
  }

  claim every attempt: Attempt {
    make_call never returned some(attempt) or was_recorded(attempt)
  }

  claim has_all_unsettled(@ledger)
  claim carries_over(old @ledger.by_listing, @ledger.by_listing)

  due = @pacer.choose(@waiting_calls(), Clock.monotonic())
  deadline = Clock.monotonic() + round_length
  results = with Pause = PauseFlag.new() {
    tasks.map(due, max_tasks: max_calls_at_once, listing => {
      if Clock.monotonic() >= deadline or Pause.is_asked() or tasks.is_canceled() { return none }
      made = make_call(@distributor, @file, listing, @ledger.by_listing[listing])
      if made is some(attempt) and attempt.reply.retry_after > 0s { Pause.ask() }
      made
    })
  }

  attempts = results.filter_map(attempt => copy attempt)

  // The attempts are just the calls that were made, each about a notice that was open at the start.
  prove every make_call(_, _, _, _) returned made {
    if made is some(attempt) { attempts.has(attempt) }
  }

  prove every make_call(_, _, listing, entry) returned made {
    (old @ledger.by_listing).get(listing) == entry
      and if made is some(attempt) { attempt.listing == listing and entry.notice is not none }
  }

  prove every attempt in attempts { make_call returned some(attempt) }
  prove every attempt in attempts {
    (old @ledger.by_listing).get(attempt.listing)?.notice is some(notice)
      and if attempt.reply.outcome.settles() { was_settled(notice.id) }
  }

  for at, attempt in attempts {
    invariant every earlier in attempts[..at] { was_recorded(earlier) }
    invariant every listing, entry in old @ledger.by_listing {
      if entry.notice is some(notice) {
        @ledger.entry(listing).notice?.id == notice.id or was_settled(notice.id)
      }
    }

    invariant carries_over(old @ledger.by_listing, @ledger.by_listing)
    invariant every earlier in attempts[..at] {
      if earlier.reply.outcome is not :not_sent
          and (old @ledger.by_listing).get(earlier.listing)?.notice is some(notice) {
        is_accounted_for(@ledger, earlier.listing, notice.id)
      }
    }

    @record(attempt)
  }

  @pacer.record_round(attempts, Clock.monotonic())
  @alerts.check_round(attempts, @ledger)
}

// The call is chosen only now, since a renewal may have come while it waited for its turn.
pub fn make_call(
  distributor: Distributor,
  file: LicenseFile,
  listing: Listing,
  entry: Entry,
) -> Attempt? {
  claim before Distributor.send(_, _, action, sent) {
    last LicenseFile.coverage_now(_, checked) returned coverage
      and checked == sent
      and if action is :withdraw { coverage is :uncovered } else { coverage is :covered }
  }

  claim before Distributor.send(_, id, _, _) {
    entry.notice is some(notice) and notice.id == id and notice.progress is not :unsaved
  }

  // Nothing is sent for a held listing, and a notice for it that may be on its way is canceled.
  claim if entry.standing is :held(_) {
    Distributor.send never called
      and if entry.awaited_id() is some(id) { Distributor.cancel(_, id) called }
  }

  // The call is the one that the model would make.
  claim before Distributor.send(_, id, action, _) {
    is_next(entry, :send, id) and action == entry.action()
  }

  claim before Distributor.poll(_, id) { is_next(entry, :poll, id) }
  claim before Distributor.cancel(_, id) { is_next(entry, :cancel, id) }

  // There's at most one, and its reply is returned as it came.
  claim Distributor.send.calls.size + Distributor.poll.calls.size + Distributor.cancel.calls.size
    == if result is none { 0 } else { 1 }
  claim if result is some(attempt) {
    attempt.listing == listing
      and (Distributor.send returned attempt.reply
        or Distributor.poll returned attempt.reply
        or Distributor.cancel returned attempt.reply)
  }

  notice = try entry.notice
  call = try entry.next_call(file.coverage_now(listing))
  reply = match call {
    :send => distributor.send(notice.id, entry.action(), listing)
    :poll => distributor.poll(notice.id)
    :cancel => distributor.cancel(notice.id)
  }

  Attempt { listing, call, reply }
}

fn Worker.record(edit self, attempt: Attempt) {
  claim was_recorded(attempt)
  claim @lines.unprinted.size == (old @lines.unprinted).size + Int(attempt.reply.outcome.settles())
  claim every other: Listing {
    @ledger.entry(other)
      == if other == attempt.listing {
        protocol.recorded((old @ledger).entry(other), attempt.reply.outcome)
      } else {
        (old @ledger).entry(other)
      }
  }

  Attempt { listing, reply, .. } = attempt
  action = @ledger.by_listing[listing].action()
  @ledger.record(listing, reply.outcome)
  if reply.outcome is :answered(status) and status.is_settled {
    @lines.add(action, listing, status)
  }

  if reply.outcome is :answered(:rejected) { @alerts.rejected(action, listing, reply.detail) }
  @alerts.check_canceled(action, attempt)
}

// ## Terms for the claims, about the calls that have been made so far

// Says that the entry asks for this call, by the latest check of the licenses.
spec fn is_next(entry: Entry, call: Call, id: Uuid) -> Bool {
  entry.notice?.id == id
    and last LicenseFile.coverage_now(_, _) returned coverage
    and entry.next_call(coverage) == call
}

spec fn was_recorded(attempt: Attempt) -> Bool {
  Ledger.record(_, attempt.listing, attempt.reply.outcome) called
}

// Says that the distributor has answered a call about this notice with a final status.
spec fn was_settled(id: Uuid) -> Bool {
  any make_call(_, _, _, entry) returned some(attempt) {
    entry.notice?.id == id and attempt.reply.outcome.settles()
  }
}

spec fn is_accounted_for(ledger: Ledger, listing: Listing, id: Uuid) -> Bool {
  ledger.entry(listing).awaited_id() == id or was_settled(id)
}

// Says that each notice that a call may have delivered is still awaited, or has been settled.
spec fn has_all_unsettled(ledger: Ledger) -> Bool {
  every make_call(_, _, listing, entry) returned made {
    if made is some(attempt) and attempt.reply.outcome is not :not_sent {
      entry.notice is some(notice) and is_accounted_for(ledger, listing, notice.id)
    }
  }
}

// Says that each notice that was awaited still is, or has been settled.
spec fn carries_over(was: Map<Listing, Entry>, now: Map<Listing, Entry>) -> Bool {
  every listing, entry in was {
    if entry.awaited_id() is some(id) { now.get(listing)?.awaited_id() == id or was_settled(id) }
  }
}

// Says that each notice that was awaited still is.
spec fn keeps_awaited(was: Map<Listing, Entry>, now: Map<Listing, Entry>) -> Bool {
  every listing, entry in was {
    if entry.awaited_id() is some(id) { now.get(listing)?.awaited_id() == id }
  }
}
