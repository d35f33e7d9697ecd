// Decides when a problem has lasted long enough to tell a person.

const reminder_interval = 1h

type State = quiet | watching(since: MonotonicTime) | raised(last: MonotonicTime) | has_news

pub type Alarm { patience: Duration, state: State = :quiet }

pub fn Alarm.new(patience: Duration) -> Alarm { Alarm { patience } }

// Notes that the problem is there. Returns whether to tell a person now.
pub fn Alarm.raise(edit self, now: MonotonicTime) -> Bool {
  if @state is :quiet { @state = :watching(now) }
  is_due = match @state {
    :quiet => false
    :watching(since) => now - since >= @patience
    :raised(last) => now - last >= reminder_interval
    :has_news => true
  }

  if is_due { @state = :raised(now) }
  is_due
}

// Notes that the problem isn't there. Returns whether to tell a person that it's over.
pub fn Alarm.clear(edit self) -> Bool { replace(edit @state, :quiet) is :raised(_) | :has_news }

// Has a person told of whatever is noted next, with no wait.
pub fn Alarm.hurry(edit self) { @state = :has_news }
