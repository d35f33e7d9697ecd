// Decides when a problem has lasted long enough to tell a person.

const reminder_interval = 1h

type State = quiet | watching(since: MonotonicTime) | raised(last: MonotonicTime)

pub type Alarm { patience: Duration, state: State = :quiet }
pub type Report = alert | all_clear

pub fn Alarm.new(patience: Duration) -> Alarm { Alarm { patience } }

// Returns what to tell a person now, if anything.
pub fn Alarm.update(edit self, has_problem: Bool, now: MonotonicTime) -> Report? {
  if not has_problem {
    return if replace(edit @state, :quiet) is :raised(_) { :all_clear } else { none }
  }

  if @state is :quiet { @state = :watching(now) }
  is_due = match @state {
    :quiet => false
    :watching(since) => now - since >= @patience
    :raised(last) => now - last >= reminder_interval
  }

  if not is_due { return none }
  @state = :raised(now)
  :alert
}
