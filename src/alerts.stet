// The problems at one distributor that a person should hear of. Each is a line on standard error.
import system
import uuid { Uuid }
import ./alarms { Alarm }
import ./drafts { Fault }
import ./entries { Action }
import ./ledgers { Ledger }
import ./license_files { Reading }
import ./licenses { Refusal }
import ./listings { Listing }
import ./outputs
import ./pacing { Attempt }

const overdue_after = 24h
const cancel_alert_interval = 1h
const max_faults_shown = 10

pub type Alerts {
  outbox: Outbox,
  last_failure: Text? = none,  // why a call failed, if no later round has had an answer
  silence: Alarm = Alarm.new(15m),
  overdue: Alarm = Alarm.new(0s),
  licenses: Alarm = Alarm.new(10s),  // An editor may take a moment to write the file.
  disk: Alarm = Alarm.new(10s),
  approvals: Alarm = Alarm.new(10s),
  output: Alarm = Alarm.new(10s),
  faults: Alarm = Alarm.new(0s),
  last_faults: LogLine? = none,  // what was last said of them
  holds: Alarm = Alarm.new(0s),
  held_batches: Map<Uuid, Int>,           // as of the last check, or as the last run left them
  asked_to_cancel: Set<Listing> = Set(),  // where this run may have asked to cancel the open notice
  last_cancel_alert: Map<Listing, MonotonicTime> = Map(),
}

pub fn Alerts.new(distributor: Str, ledger: Ledger) -> Alerts {
  var alerts = Alerts { outbox: Outbox { distributor }, held_batches: ledger.held_batches() }

  // The last run may have alerted about these, so their end has to be reported too.
  if not alerts.held_batches.is_empty() { alerts.holds.hurry() }
  alerts
}

pub fn Alerts.check_licenses(edit self, reading: Reading) {
  problem: LogLine? = match reading {
    :valid(_) => none
    :unreadable(Refusal { why, .. }) =>
      "no notices are being sent, since the license file can't be read: {why}"
  }

  @outbox.report(edit @licenses, problem, "the license file can be read again")
}

pub fn Alerts.check_faults(edit self, reading: Reading) {
  problem = summarize(reading.faults())
  if problem is none and reading is :unreadable(_) { return }  // They may still be there.

  // A line that has changed doesn't wait for the hour.
  if problem is not none and problem != @last_faults { @faults.hurry() }
  @outbox.report(edit @faults, problem, "no license is faulty")
  @last_faults = problem
}

fn summarize(faults: [Fault]) -> LogLine? {
  if faults.is_empty() { return none }
  var line: LogLine = "licenses to mend: {faults.size}"
  for fault in faults.first_items(max_faults_shown) { line.add("; {fault}") }
  line
}

pub fn Alerts.check_save(edit self, failure: LogLine?) {
  problem: LogLine? = if failure is some(why) {
    "new notices are on hold, since they can't be saved: {why}"
  } else {
    none
  }

  @outbox.report(edit @disk, problem, "notices can be saved again")
}

pub fn Alerts.check_approvals(edit self, failure: LogLine?) {
  problem: LogLine? = if failure is some(why) { "the approvals can't be read: {why}" } else { none }
  @outbox.report(edit @approvals, problem, "no approval is waiting to be read")
}

pub fn Alerts.check_output(edit self, failure: LogLine?) {
  problem: LogLine? = if failure is some(why) {
    "work is waiting, since standard output can't be written: {why}"
  } else {
    none
  }

  @outbox.report(edit @output, problem, "standard output can be written again")
}

// An answer ends a silence, and a failed call begins one. A round can do both, and after a
// Retry-After there may be no other round for an hour.
pub fn Alerts.check_round(edit self, attempts: [Attempt], ledger: Ledger) {
  has_open_notice = ledger.by_listing.any((_, entry) => entry.notice is not none)
  if not has_open_notice or attempts.any(attempt => attempt.reply.outcome is :answered(_)) {
    @last_failure = none
    @check_silence()
  }

  failed = attempts.last_where(attempt => attempt.reply.outcome is not :answered(_))
  if failed is some(attempt) { @last_failure = attempt.reply.detail }
  @check_silence()
}

fn Alerts.check_silence(edit self) {
  problem: LogLine? = if @last_failure is some(why) {
    "the distributor isn't answering. The last call ended with {why}"
  } else {
    none
  }

  @outbox.report(edit @silence, problem, "no call is waiting for the distributor to come back")
}

pub fn Alerts.check_overdue(edit self, ledger: Ledger) {
  now = Clock.now()
  late = ledger.by_listing.count(
    (_, entry) => entry.notice is some(notice) and now - notice.opened >= overdue_after
  )
  problem: LogLine? = if late > 0 { "notices still open after a day: {late}" } else { none }
  @outbox.report(edit @overdue, problem, "no notice is overdue")
}

pub fn Alerts.check_holds(edit self, ledger: Ledger) {
  earlier = replace(edit @held_batches, ledger.held_batches())
  count = @held_batches.values().sum()

  // Holds that replace all the earlier ones are news too, so they don't wait for the hour.
  if count > 0 and not @held_batches.any((batch, _) => earlier.has(batch)) { @holds.hurry() }
  problem: LogLine? = if count > 0 {
    "listings cut short, and held for approval: {count}"
  } else {
    none
  }

  @outbox.report(edit @holds, problem, "no listing is held")
}

pub fn Alerts.rejected(edit self, action: Action, listing: Listing, reason: Str) {
  @outbox.add("ALERT", "the notice to {action} {listing} was rejected: {reason}")
}

// Call this with every attempt. It reports a notice that's canceled though this run never asked.
pub fn Alerts.check_canceled(edit self, action: Action, attempt: Attempt) {
  Attempt { listing, call, reply } = attempt
  if call is :cancel and reply.outcome is not :not_sent { @asked_to_cancel.add(listing) }
  :answered(status) = reply.outcome else return
  if not status.is_settled { return }

  was_asked = @asked_to_cancel.swap_remove(listing)
  if was_asked or status is not :canceled { return }

  now = Clock.monotonic()
  if @last_cancel_alert.get(listing) is some(last) and now - last < cancel_alert_interval { return }
  @last_cancel_alert[listing] = now
  @outbox.add(
    "ALERT",
    "the notice to {action} {listing} was canceled, though this run didn't ask for that",
  )
}

// Writes the lines that are waiting, as far as it can. Returns whether none is left.
pub fn Alerts.catch_up(edit self) -> Bool {
  claim result == @outbox.waiting.is_empty()

  @outbox.write_waiting()
  @outbox.waiting.is_empty()
}

// Each line waits here until it has been written whole. Unlike SettledLines, it doesn't make the
// work wait too, since a full log mustn't stop a takedown. So a restart loses the lines that are
// left.
type Outbox { distributor: Text, waiting: Deque<LogLine> = Deque() }
  claim every method {
    every line in old @waiting {
      @waiting.any(kept => kept == line) or outputs.log(line) returned true
    }
  }

fn Outbox.report(edit self, edit alarm: Alarm, problem: LogLine?, all_clear: LogLine) {
  match problem {
    some(message) => if alarm.raise(Clock.monotonic()) { @add("ALERT", message) }
    none => if alarm.clear() { @add("RESOLVED", all_clear) }
  }
}

fn Outbox.add(edit self, label: LogLine, message: LogLine) {
  @waiting.push_back("{Clock.now()} {label} {system.unquoted_line(@distributor)}: {message}")
  @write_waiting()
}

fn Outbox.write_waiting(edit self) {
  while @waiting.first() is some(line) and outputs.log(line) { _ = @waiting.pop_front() }
}
