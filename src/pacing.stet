// When to make each call to one distributor. None of this is saved, so a restart makes all calls
// due.
import backoff
import ./distributors { Reply }
import ./entries { Call }
import ./listings { Listing }

const first_delay = 5s
const longest_delay = 5m
const delay_after_rejection = 1h
const smallest_round = 16

pub data Attempt { listing: Listing, call: Call, reply: Reply }

// The last call about a listing, and how many times in a row it has been made.
data Pace { call: Call, repeats: Int, next_due: MonotonicTime }

pub type Pacer {
  paces: Map<Listing, Pace> = Map(),
  round_size: Int = smallest_round,
  paused_until: MonotonicTime = MonotonicTime.distant_past(),
}

pub fn Pacer.new() -> Pacer { Pacer {} }

// Picks the listings to call about in this round, from those that have a call to make. A new
// cancellation is racing a notice, so it goes first. Then come those that have waited longest.
pub fn Pacer.choose(self, waiting: [(Listing, Call)], now: MonotonicTime) -> List<Listing> {
  if now < @paused_until { return [] }

  var due = List<(Int, MonotonicTime, Int)>()
  for at, (listing, call) in waiting {
    pace = @paces.get(listing)
    next_due = pace?.next_due else MonotonicTime.distant_past()
    if call is :cancel and pace?.call != :cancel {
      due.push((0, next_due, at))
    } else if next_due <= now {
      due.push((1, next_due, at))
    }
  }

  due.sort()
  due.first_items(@round_size).map(((_, _, at)) => copy waiting[at].0)
}

pub fn Pacer.record_round(edit self, attempts: [Attempt], now: MonotonicTime) {
  if attempts.is_empty() { return }
  for attempt in attempts { @record(attempt, now) }

  // Rounds double while calls are answered, and shrink when they aren't. So a distributor that's
  // down gets a trickle of calls, however many are waiting.
  answered = attempts.count(attempt => attempt.reply.outcome is :answered(_))
  @round_size = max(smallest_round, 2 * answered)
}

fn Pacer.record(edit self, attempt: Attempt, now: MonotonicTime) {
  Attempt { listing, call, reply } = attempt
  @paused_until = max(@paused_until, now + reply.retry_after)
  if reply.outcome is :answered(:done) {
    @paces.swap_remove(listing)
    return
  }

  repeats = if @paces.get(listing) is some(pace) and pace.call == call {
    pace.repeats + 1
  } else {
    1
  }

  delay = if reply.outcome is :answered(:rejected) {
    delay_after_rejection
  } else {
    backoff.with_jitter(
      backoff.delay_after(repeats, first_delay, longest_delay),
      Random.below(1 << 30),
    )
  }

  @paces[listing] = Pace { call, repeats, next_due: now + delay }
}

// Forgets the listings that have no open notice, so that their next one isn't held back.
pub fn Pacer.retain(edit self, has_notice: fn(Listing) -> Bool) {
  @paces.retain((listing, _) => has_notice(listing))
}

// Whether any call of this round has been asked for a pause. The pacer only hears of that once the
// round is over, which is too late for the calls that are waiting their turn.
pub shared port Pause = PauseFlag { is_asked, ask }

pub type PauseFlag { is_set: Bool = false }

pub fn PauseFlag.new() -> PauseFlag { PauseFlag {} }
pub fn PauseFlag.is_asked(self) -> Bool { @is_set }
pub fn PauseFlag.ask(edit self) { @is_set = true }
