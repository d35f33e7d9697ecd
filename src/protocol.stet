// A proof that no late request can do harm. The program doesn't run this module.
//
// It sets the real Entry against a model of a distributor, a network and a disk, for one listing.
// Each method is something that can happen, and they can happen in any order. So the licenses may
// change at any time, and a request may be lost, repeated, or carried out years after it was sent.
import uuid { Uuid }
import ./entries { Action, Coverage, Entry, Outcome, Status }

pub type World {
  entry: Entry,
  on_disk: Entry,
  used_ids: Set<Uuid> = Set(),
  sent: Map<Uuid, Action> = Map(),     // every notice that has ever left
  settled: Map<Uuid, Status> = Map(),  // the distributor's final word on each
  is_in_stores: Bool = true,
}
  // When the worker has nothing open, it's right about the stores, and no request can change them.
  claim if @entry.notice is none {
    @is_in_stores == @entry.is_on_sale and every id, _ in @sent { @settled.has(id) }
  }

  // Once a reinstatement has even been opened, every withdrawal is settled, and the other way
  // round.
  claim if @entry.notice is not none {
    every id, action in @sent { action == @entry.action() or @settled.has(id) }
  }

  // The rest are what those two rest on.
  claim accounts_for(@entry, @sent, @settled, @is_in_stores)
  claim accounts_for(@on_disk, @sent, @settled, @is_in_stores)
  claim every id, _ in @sent { @used_ids.has(id) }
  claim every id, status in @settled {
    @used_ids.has(id) and status is :done | :canceled | :rejected
  }
  claim if @on_disk.notice is some(notice) { @used_ids.has(notice.id) }
  claim if @entry.notice is some(notice) { @used_ids.has(notice.id) }
  claim if @entry.notice is some(notice) and notice.progress is :unsaved | :unsent {
    not @sent.has(notice.id) and not @settled.has(notice.id)
  }
  claim if @entry.notice is some(notice) and notice.progress is not :unsaved {
    @on_disk.is_on_sale == @entry.is_on_sale and is_open(@on_disk, notice.id)
  }

spec fn is_open(entry: Entry, id: Uuid) -> Bool { entry.notice is some(notice) and notice.id == id }

// Only the entry's open notice can still take effect, or can have done so without its knowing.
spec fn accounts_for(
  entry: Entry,
  sent: Map<Uuid, Action>,
  settled: Map<Uuid, Status>,
  is_in_stores: Bool,
) -> Bool {
  took_effect = entry.notice is some(notice) and settled.get(notice.id) is some(:done)
  (is_in_stores != entry.is_on_sale) == took_effect and every id, action in sent {
    settled.has(id) or (is_open(entry, id) and action == entry.action())
  }
}

pub fn World.new() -> World { World { entry: Entry.new(), on_disk: Entry.new() } }

// ## The worker

pub fn World.review(edit self, is_covered: Bool, now: Moment, id: Uuid) {
  if @used_ids.has(id) { return }  // Random ids never repeat.
  @used_ids.add(id)
  _ = @entry.review(is_covered, now, () => id)
}

// A save may reach the disk and still fail.
pub fn World.save(edit self, is_confirmed: Bool) {
  @on_disk = @entry
  if is_confirmed { @entry.mark_saved() }
}

pub fn World.restart(edit self) {
  @entry = @on_disk
  @entry.recover()
}

// A request leaves. Its answer, if it gets one, is a later `hear`.
pub fn World.call(edit self, coverage: Coverage) {
  call = @entry.next_call(coverage) else return
  notice = @entry.notice else panic("a call is about a notice")
  if call is :send { @sent[notice.id] = @entry.action() }
  @entry.record(:no_answer)
}

// An answer may be out of date, but the distributor never lies about having settled a notice.
pub fn World.hear(edit self, outcome: Outcome) {
  notice = @entry.notice else return
  if notice.progress is :unsaved { return }
  if outcome is :answered(status) and status is :done | :canceled | :rejected {
    if @settled.get(notice.id) != status { return }
  }

  @entry.record(outcome)
}

// ## The distributor, which never acts on an id that it has settled

pub fn World.carry_out(edit self, id: Uuid) {
  action = @sent.get(id) else return
  if @settled.has(id) { return }
  @settled[id] = :done
  @is_in_stores = action is :reinstate
}

// It can cancel a notice that it hasn't received, but it can't guess an id that has never left.
pub fn World.turn_down(edit self, id: Uuid, is_rejected: Bool) {
  if @settled.has(id) or not @used_ids.has(id) { return }
  if @entry.notice is some(notice) and notice.id == id and notice.progress is :unsaved | :unsent {
    return
  }

  @settled[id] = if is_rejected { :rejected } else { :canceled }
}
