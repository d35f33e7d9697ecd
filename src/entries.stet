// What's known of one listing at one distributor, and the rules for what to do about it next.
//
// A listing has at most one open notice. Once that may have been sent, only the distributor's word
// that it's settled can close it. No timeout does, since a request can arrive however late.
import bytes { Bytes }
import uuid { Uuid }
import ./holds { Standing }

pub type Action = withdraw | reinstate

// What a distributor says of a notice. Once that's settled, it never changes (API.md).
pub table Status | is_settled: Bool {
  unknown        | false
  pending        | false
  done           | true
  canceled       | true
  rejected       | true
}

pub type Progress =
  | unsaved  // It can't be sent yet, since a restart would forget it.
  | unsent
  | maybe_sent  // It may have arrived, or may still arrive.
  | accepted    // The distributor has it, and is working on it.

// Ledgers keep the name that this case was first saved under.
pub Progress is Bytes { maybe_sent as "in_doubt" }

pub data Notice { id: Uuid, opened: Moment, progress: Progress }

// A listing starts out on sale, since the label delivers its recordings by other means.
pub type Entry {
  pub readonly is_on_sale: Bool = true,
  pub readonly notice: Notice? = none,
  pub readonly standing: Standing = :no_end,
}

pub Entry is Bytes

pub type Coverage =
  | covered
  | uncovered
  | in_doubt  // Only a faulty license may cover it, so it's left as it is.
  | unknown   // The file can't be read.

pub type Call = send | poll | cancel

// How a call ended. With `no_answer`, the request may have arrived, or may still arrive.
pub type Outcome = answered(Status) | not_sent | no_answer

// The claims spell this out for themselves, so that they would notice a slip in Status.
pub spec fn Outcome.settles(self) -> Bool { self is :answered(:done | :canceled | :rejected) }

pub fn Entry.new() -> Entry { Entry {} }

// Returns what a notice for this listing asks for.
pub fn Entry.action(self) -> Action {
  if @is_on_sale { :withdraw } else { :reinstate }
}

// Returns the id of the open notice, if that may have been sent.
pub spec fn Entry.awaited_id(self) -> Uuid? {
  if @notice is some(notice) and notice.progress is :maybe_sent | :accepted {
    notice.id
  } else {
    none
  }
}

pub fn Entry.is_held(self) -> Bool { @standing is :held(_) }

// Returns whether that's a change.
pub fn Entry.set_standing(edit self, standing: Standing) -> Bool {
  replace(edit @standing, standing) != standing
}

// A held listing stays as it is, whether or not it's on sale.
fn Entry.needs_change(self, belongs_on_sale: Bool) -> Bool {
  not @is_held() and belongs_on_sale != @is_on_sale
}

// Opens the notice that the licenses call for, or drops one that they no longer call for and that
// was never sent. Returns whether anything changed.
pub fn Entry.review(edit self, belongs_on_sale: Bool, now: Moment, new_id: fn() -> Uuid) -> Bool {
  claim @is_on_sale == old @is_on_sale and @standing == old @standing
  claim result == (self != old self)
  claim if old @notice is some(notice) {
    if notice.progress is :maybe_sent | :accepted { @notice == notice }
  }

  claim if old @notice is some(notice) {
    if notice.progress is :unsaved | :unsent and (belongs_on_sale == @is_on_sale or @is_held()) {
      @notice is none
    }
  }

  claim if belongs_on_sale != @is_on_sale and not @is_held() { @notice is not none }
  claim if @notice is some(notice) and notice.progress is :unsaved | :unsent {
    belongs_on_sale != @is_on_sale and not @is_held()
  }

  claim if @notice is some(notice) and @notice != old @notice {
    old @notice is none and notice.opened == now and notice.progress is :unsaved
  }

  is_needed = @needs_change(belongs_on_sale)
  match @notice {
    none if is_needed => @notice = Notice { id: new_id(), opened: now, progress: :unsaved }
    some(notice) if not is_needed and notice.progress is :unsaved | :unsent => @notice = none
    else => return false
  }

  true
}

pub fn Entry.mark_saved(edit self) {
  claim @notice?.progress != :unsaved

  if edit @notice is some(notice) and notice.progress is :unsaved { notice.progress = :unsent }
}

// Call this on an entry that was read back from the disk. Its notice may have been sent since.
pub fn Entry.recover(edit self) {
  if edit @notice is some(notice) and notice.progress is :unsaved | :unsent {
    notice.progress = :maybe_sent
  }
}

pub fn Entry.next_call(self, coverage: Coverage) -> Call? {
  claim if result is some(:send) and @action() is :withdraw { coverage is :uncovered }
  claim if result is some(:send) and @action() is :reinstate { coverage is :covered }
  claim if @notice is some(notice) and notice.progress is :unsaved { result is none }

  // A notice that may be on its way is always followed up.
  claim if @notice is some(notice) and notice.progress is :maybe_sent | :accepted {
    result is not none
  }

  // If it's held or in doubt, its notice is never sent, and is canceled if it may be on its way.
  claim if @standing is :held(_) or coverage is :in_doubt {
    if @awaited_id() is none { result is none } else { result == :cancel }
  }

  // Any other that's wanted is sent until the distributor has it, and one that isn't is canceled.
  claim if @notice is some(notice) and coverage is :covered | :uncovered and not @is_held() {
    if (coverage is :covered) != @is_on_sale {
      (result == :send) == (notice.progress is :unsent | :maybe_sent) and result != :cancel
    } else {
      (result == :cancel) == (notice.progress is :maybe_sent | :accepted)
    }
  }

  notice = try @notice
  call_for(notice.progress, @is_held(), @action(), coverage)
}

// A notice that may have been sent and is no longer wanted is canceled, and never sent again to
// find out, since that could deliver a withdrawal for a renewed recording. If it's too late to
// cancel, asking again does the work of a poll.
table call_for(progress: Progress, is_held: Bool, action: Action, coverage: Coverage) -> Call? {
  :unsaved               | _     | _          | _          => none
  :unsent or :maybe_sent | false | :withdraw  | :uncovered => :send
  :unsent or :maybe_sent | false | :reinstate | :covered   => :send
  :unsent                | _     | _          | _          => none
  _                      | true  | _          | _          => :cancel
  _                      | _     | _          | :in_doubt  => :cancel
  _                      | _     | :withdraw  | :covered   => :cancel
  _                      | _     | :reinstate | :uncovered => :cancel
  _                      | _     | _          | _          => :poll
}

// Takes in the outcome of a call about the open notice.
pub fn Entry.record(edit self, outcome: Outcome) {
  require @notice is not none
  claim @standing == old @standing
  claim (@notice is none) == outcome.settles()
  claim (@is_on_sale != old @is_on_sale) == (outcome is :answered(:done))
  claim if outcome is :no_answer {
    @notice is some(notice) and notice.progress is :maybe_sent | :accepted
  }

  edit notice = @notice else panic("a notice is open")
  match outcome {
    :not_sent => {}
    :no_answer => if notice.progress is not :accepted { notice.progress = :maybe_sent }
    // An earlier request may still be on its way, so this settles nothing.
    :answered(:unknown) => notice.progress = :maybe_sent
    :answered(:pending) => notice.progress = :accepted
    :answered(:canceled | :rejected) => @notice = none
    :answered(:done) => self = Entry { is_on_sale: not @is_on_sale, standing: @standing }
  }
}
