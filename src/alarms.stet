// Decides when a problem has lasted long enough to tell a person.

const reminder_interval = 1h

type State = quiet | watching(since: MonotonicTime) | raised(last: MonotonicTime)

pub type Alarm { patience: Duration, state: State = :quiet }

pub fn Alarm.new(patience: Duration) -> Alarm { Alarm { patience } }

// Notes that the problem is there. Returns whether to tell a person now.
pub fn Alarm.raise(edit self, now: MonotonicTime) -> Bool {
  if @state is :quiet { @state = :watching(now) }
  is_due = match @state {
    :quiet => false
    :watching(since) => now - since >= @patience
    :raised(last) => now - last >= reminder_interval
  }

  if is_due { @state = :raised(now) }
  is_due
}

// Notes that the problem isn't there. Returns whether to tell a person that it's over.
pub fn Alarm.clear(edit self) -> Bool { replace(edit @state, :quiet) is :raised(_) }
