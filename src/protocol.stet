// A proof that no late request can do harm. The program doesn't run this module.
//
// It sets the real Entry against a model of a distributor, a network and a disk, for one listing.
// Each method is something that can happen, and they can happen in any order. So the licenses may
// change at any time, and a request may be lost, repeated, or carried out years after it was sent.
//
// The claims on Ledger and in worker.stet say that the real loop takes these steps. If you add a
// step to one side, add it to the other.
import uuid { Uuid }
import ./entries { Action, Coverage, Entry, Outcome, Status }
import ./holds { Standing }

pub type World {
  entry: Entry,
  // What a restart may find: the last save that succeeded, or one that has been tried since.
  on_disk: List<Entry>,
  has_saved: Bool = false,  // whether a save has succeeded since the last restart
  used_ids: Set<Uuid> = Set(),
  sent: Map<Uuid, Action> = Map(),     // every notice that has ever left
  settled: Map<Uuid, Status> = Map(),  // the distributor's final word on each
  is_in_stores: Bool = true,
}
  // When the worker has nothing open, it's right about the stores, and no request can change them.
  claim if @entry.notice is none {
    @is_in_stores == @entry.is_on_sale and every id, _ in @sent { @settled.has(id) }
  }

  // Whatever a restart finds, it hasn't lost a notice that could still take effect.
  claim every version in @on_disk {
    every id, _ in @sent { @settled.has(id) or is_open(version, id) }
  }

  // Once a reinstatement has even been opened, every withdrawal is settled, and the other way
  // round.
  claim if @entry.notice is not none {
    every id, action in @sent { action == @entry.action() or @settled.has(id) }
  }

  // The rest are what those three rest on.
  claim accounts_for(@entry, @sent, @settled, @is_in_stores)
  claim every version in @on_disk { accounts_for(version, @sent, @settled, @is_in_stores) }
  claim every id, _ in @sent { @used_ids.has(id) }
  claim every id, status in @settled { @used_ids.has(id) and settles(status) }
  claim every version in @on_disk {
    if version.notice is some(notice) { @used_ids.has(notice.id) }
  }
  claim if @entry.notice is some(notice) { @used_ids.has(notice.id) }
  claim if @entry.notice is some(notice) and notice.progress is :unsaved | :unsent {
    not @sent.has(notice.id) and not @settled.has(notice.id)
  }
  claim if @has_saved and @entry.notice is some(notice) and notice.progress is not :unsaved {
    every version in @on_disk {
      version.is_on_sale == @entry.is_on_sale and is_open(version, notice.id)
    }
  }

// The model has its own reading of API.md, so that it doesn't share a slip in Status.
fn settles(status: Status) -> Bool { status is :done | :canceled | :rejected }

spec fn is_open(entry: Entry, id: Uuid) -> Bool { entry.notice is some(notice) and notice.id == id }

// Only the entry's open notice can still take effect, or can have done so without its knowing.
spec fn accounts_for(
  entry: Entry,
  sent: Map<Uuid, Action>,
  settled: Map<Uuid, Status>,
  is_in_stores: Bool,
) -> Bool {
  took_effect = entry.notice is some(notice) and settled.get(notice.id) is some(:done)
  (is_in_stores != entry.is_on_sale) == took_effect and every id, action in sent {
    settled.has(id) or (is_open(entry, id) and action == entry.action())
  }
}

pub fn World.new() -> World { World { entry: Entry.new(), on_disk: [Entry.new()] } }

// ## What each step does to an entry
// The model takes its steps by these, and the real Ledger is proved to do the same to each listing.

pub fn with_standing(take entry: Entry, standing: Standing) -> Entry {
  _ = entry.set_standing(standing)
  entry
}

pub fn reviewed(take entry: Entry, belongs_on_sale: Bool, now: Moment, id: Uuid) -> Entry {
  _ = entry.review(belongs_on_sale, now, () => id)
  entry
}

pub fn saved(take entry: Entry) -> Entry {
  entry.mark_saved()
  entry
}

pub fn recovered(take entry: Entry) -> Entry {
  entry.recover()
  entry
}

pub fn recorded(take entry: Entry, outcome: Outcome) -> Entry {
  if entry.notice is not none { entry.record(outcome) }
  entry
}

// The worker records a call once, when it has ended. That comes to the same as a `call` and then a
// `hear`, or as no step at all if the request never left.
pub proof fn one_record_does_for_two(entry: Entry, outcome: Outcome) {
  claim recorded(entry, outcome)
    == if outcome is :not_sent { entry } else { recorded(recorded(entry, :no_answer), outcome) }
}

// ## The worker

// A listing may be held or released at any time.
pub fn World.set_standing(edit self, standing: Standing) {
  @entry = with_standing(@entry, standing)
}

pub fn World.review(edit self, belongs_on_sale: Bool, now: Moment, id: Uuid) {
  if @used_ids.has(id) { return }  // Random ids never repeat.
  @used_ids.add(id)
  @entry = reviewed(@entry, belongs_on_sale, now, id)
}

// A save that fails may still be read after a restart, and be gone after the next power cut.
pub fn World.save(edit self, is_confirmed: Bool) {
  if is_confirmed {
    @on_disk = [@entry]
    @has_saved = true
    @entry = saved(@entry)
  } else {
    @on_disk.push(@entry)
  }
}

pub fn World.restart(edit self, version: Size) {
  found = @on_disk.get(version) else return
  @entry = recovered(found)
  @has_saved = false
}

// A request leaves. Its answer, if it gets one, is a later `hear`.
pub fn World.call(edit self, coverage: Coverage) {
  if not @has_saved { return }
  call = @entry.next_call(coverage) else return
  notice = @entry.notice else panic("a call is about a notice")
  if call is :send { @sent[notice.id] = @entry.action() }
  @entry = recorded(@entry, :no_answer)
}

// An answer may be out of date, but the distributor never lies about having settled a notice.
pub fn World.hear(edit self, outcome: Outcome) {
  notice = @entry.notice else return
  if notice.progress is :unsaved { return }
  if outcome is :answered(status) and settles(status) {
    if @settled.get(notice.id) != status { return }
  }

  @entry = recorded(@entry, outcome)
}

// ## The distributor, which never acts on an id that it has settled

pub fn World.carry_out(edit self, id: Uuid) {
  action = @sent.get(id) else return
  if @settled.has(id) { return }
  @settled[id] = :done
  @is_in_stores = action is :reinstate
}

// It can cancel a notice that it hasn't received, but it can't guess an id that has never left.
pub fn World.turn_down(edit self, id: Uuid, is_rejected: Bool) {
  if @settled.has(id) or not @used_ids.has(id) { return }
  if @entry.notice is some(notice) and notice.id == id and notice.progress is :unsaved | :unsent {
    return
  }

  @settled[id] = if is_rejected { :rejected } else { :canceled }
}

// ## No dead ends

// Unless it's held or in doubt, two rounds make a listing match its licenses, if they stay as they
// are and the distributor settles what it's asked about. `can_cancel` says whether a cancellation
// is in time.
pub proof fn two_rounds_suffice(
  entry: Entry,
  is_covered: Bool,
  can_cancel: Bool,
  now: Moment,
  ids: [Uuid; 2],
) {
  spec first = after_good_round(entry, is_covered, can_cancel, now, ids[0])
  spec second = after_good_round(first, is_covered, can_cancel, now, ids[1])
  claim (second.is_on_sale == is_covered or entry.is_held()) and second.notice is none
}

fn after_good_round(
  entry: Entry,
  is_covered: Bool,
  can_cancel: Bool,
  now: Moment,
  id: Uuid,
) -> Entry {
  planned = saved(reviewed(entry, is_covered, now, id))
  call = planned.next_call(if is_covered { :covered } else { :uncovered }) else return planned
  recorded(planned, :answered(if call is :cancel and can_cancel { :canceled } else { :done }))
}
