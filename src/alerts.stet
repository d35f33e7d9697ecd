// The problems at one distributor that a person should hear of. Each is a line on standard error.
import system
import uuid { Uuid }
import ./alarms { Alarm }
import ./drafts { Fault }
import ./entries { Action }
import ./ledgers { Ledger }
import ./license_files { Reading }
import ./listings { Listing }
import ./outputs
import ./pacing { Attempt }

const overdue_after = 24h
const cancel_alert_interval = 1h
const max_faults_shown = 10

// The problems that last. Each is reported after its patience, then hourly, and when it's over. An
// editor may take a moment to write a file, so trouble with one gets 10 seconds.
pub table Problem | patience: Duration | resolved: LogLine {
  silence         | 15m                | "no call is waiting for the distributor to come back"
  overdue         | 0s                 | "no notice is overdue"
  licenses        | 10s                | "the license file can be read again"
  save            | 10s                | "notices can be saved again"
  approvals       | 10s                | "no approval is waiting to be read"
  output          | 10s                | "standard output can be written again"
  faults          | 0s                 | "no license is faulty"
  holds           | 0s                 | "no listing is held"
}

fn Problem.describe(self, detail: LogLine) -> LogLine {
  match self {
    :silence => "the distributor isn't answering. {detail}"
    :overdue => "notices still open after a day: {detail}"
    :licenses => "no notices are being sent, since the license file can't be read: {detail}"
    :save => "new notices are on hold, since they can't be saved: {detail}"
    :approvals => "the approvals can't be read: {detail}"
    :output => "work is waiting, since standard output can't be written: {detail}"
    :faults => "licenses to mend: {detail}"
    :holds => "listings cut short, and held for approval: {detail}"
  }
}

pub type Alerts {
  outbox: Outbox,
  alarms: Map<Problem, Alarm> = Map.of(Problem.all, one => (one, Alarm.new(one.patience))),
  last_failure: LogLine? = none,          // how a call failed, if no later round has had an answer
  last_faults: LogLine? = none,           // what was last said of them
  held_batches: Map<Uuid, Int>,           // as of the last check, or as the last run left them
  asked_to_cancel: Set<Listing> = Set(),  // where this run may have asked to cancel the open notice
  last_cancel_alert: Map<Listing, MonotonicTime> = Map(),
}

pub fn Alerts.new(distributor: Str, ledger: Ledger) -> Alerts {
  var alerts = Alerts { outbox: Outbox { distributor }, held_batches: ledger.held_batches() }

  // The last run may have alerted about these, so their end has to be reported too.
  if not alerts.held_batches.is_empty() { alerts.alarms[:holds].hurry() }
  alerts
}

// Reports the problem or its end, if that's due. `detail` is none if the problem isn't there.
pub fn Alerts.check(edit self, problem: Problem, detail: LogLine?) {
  edit alarm = @alarms[problem]
  if detail is some(known) {
    if alarm.raise(Clock.monotonic()) { @outbox.add("ALERT", problem.describe(known)) }
  } else if alarm.clear() {
    @outbox.add("RESOLVED", problem.resolved)
  }
}

fn Alerts.check_count(edit self, problem: Problem, count: Int) {
  @check(problem, if count > 0 { "{count}" } else { none })
}

pub fn Alerts.check_licenses(edit self, reading: Reading) {
  @check(:licenses, if reading is :unreadable(refusal) { refusal.why } else { none })
}

pub fn Alerts.check_faults(edit self, reading: Reading) {
  summary = summarize(reading.faults())
  if summary is none and reading is :unreadable(_) { return }  // They may still be there.

  // A line that has changed doesn't wait for the hour.
  if summary is not none and summary != @last_faults { @alarms[:faults].hurry() }
  @check(:faults, summary)
  @last_faults = summary
}

fn summarize(faults: [Fault]) -> LogLine? {
  if faults.is_empty() { return none }
  var line: LogLine = "{faults.size}"
  for fault in faults.first_items(max_faults_shown) { line.add("; {fault}") }
  line
}

// An answer ends a silence, and a failed call begins one. A round can do both, and after a
// Retry-After there may be no other round for an hour.
pub fn Alerts.check_round(edit self, attempts: [Attempt], ledger: Ledger) {
  has_open_notice = ledger.by_listing.any((_, entry) => entry.notice is not none)
  if not has_open_notice or attempts.any(attempt => attempt.reply.outcome is :answered(_)) {
    @last_failure = none
    @check(:silence, none)
  }

  failed = attempts.last_where(attempt => attempt.reply.outcome is not :answered(_))
  if failed is some(attempt) {
    @last_failure = "The last call ended with {attempt.reply.detail}"
  }

  @check(:silence, @last_failure)
}

pub fn Alerts.check_overdue(edit self, ledger: Ledger) {
  now = Clock.now()
  late = ledger.by_listing.count(
    (_, entry) => entry.notice is some(notice) and now - notice.opened >= overdue_after
  )
  @check_count(:overdue, late)
}

pub fn Alerts.check_holds(edit self, ledger: Ledger) {
  earlier = replace(edit @held_batches, ledger.held_batches())
  count = @held_batches.values().sum()

  // Holds that replace all the earlier ones are news too, so they don't wait for the hour.
  if count > 0 and not @held_batches.any((batch, _) => earlier.has(batch)) {
    @alarms[:holds].hurry()
  }

  @check_count(:holds, count)
}

pub fn Alerts.rejected(edit self, action: Action, listing: Listing, reason: Str) {
  @outbox.add("ALERT", "the notice to {action} {listing} was rejected: {reason}")
}

// Call this with every attempt. It reports a notice that's canceled though this run never asked.
pub fn Alerts.check_canceled(edit self, action: Action, attempt: Attempt) {
  Attempt { listing, call, reply } = attempt
  if call is :cancel and reply.outcome is not :not_sent { @asked_to_cancel.add(listing) }
  :answered(status) = reply.outcome else return
  if not status.is_settled { return }

  was_asked = @asked_to_cancel.swap_remove(listing)
  if was_asked or status is not :canceled { return }

  now = Clock.monotonic()
  if @last_cancel_alert.get(listing) is some(last) and now - last < cancel_alert_interval { return }
  @last_cancel_alert[listing] = now
  @outbox.add(
    "ALERT",
    "the notice to {action} {listing} was canceled, though this run didn't ask for that",
  )
}

// Writes the lines that are waiting, as far as it can. Returns whether none is left.
pub fn Alerts.catch_up(edit self) -> Bool {
  claim result == @outbox.waiting.is_empty()

  @outbox.write_waiting()
  @outbox.waiting.is_empty()
}

// Each line waits here until it has been written whole. Unlike SettledLines, it doesn't make the
// work wait too, since a full log mustn't stop a takedown. So a restart loses the lines that are
// left.
type Outbox { distributor: Text, waiting: Deque<LogLine> = Deque() }
  claim every method {
    every line in old @waiting {
      @waiting.any(kept => kept == line) or outputs.log(line) returned true
    }
  }

fn Outbox.add(edit self, label: LogLine, message: LogLine) {
  @waiting.push_back("{Clock.now()} {label} {system.unquoted_line(@distributor)}: {message}")
  @write_waiting()
}

fn Outbox.write_waiting(edit self) {
  while @waiting.first() is some(line) and outputs.log(line) { _ = @waiting.pop_front() }
}
