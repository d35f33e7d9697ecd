// Every listing that's tracked at one distributor, and the file that keeps them.
import bytes { Bytes }
import error
import io
import time
import uuid
import ./entries { Entry, Outcome }
import ./licenses { Licenses }
import ./listings { Listing }

pub type Ledger { pub readonly by_listing: Map<Listing, Entry>, has_changes: Bool }
  // No change goes unmarked, and only a save clears the mark.
  claim every method except [save] {
    @has_changes or (not old @has_changes and @by_listing == old @by_listing)
  }

  // No new notice is left waiting for a save that would be skipped.
  claim @has_changes or every _, entry in @by_listing { entry.notice?.progress != :unsaved }

data Saved { by_listing: Map<Listing, Entry> }
Saved is Bytes { is_saved = true }

// Returns an empty ledger if there's no file yet. A damaged one is a failure, since starting afresh
// would forget the notices that are on their way.
pub fn load(path: Path) -> Ledger {
  claim if succeeds {
    every _, entry in result.by_listing {
      if entry.notice is some(notice) { notice.progress is :in_doubt | :accepted }
    }
  }

  // Only a missing file counts as an empty ledger.
  claim if succeeds {
    io.read(path) returned _ or io.read(path) failed io.Error { reason: :missing, .. }
  }

  claim if succeeds { result.has_changes }

  contents = io.read(path) catch io.Error { reason: :missing, .. } {
    return Ledger { by_listing: Map(), has_changes: true }
  }

  var saved = bytes.try_decode<Saved>(contents) else fail error.other("{path.display()} is damaged")
  for _, edit entry in saved.by_listing { entry.recover() }

  // The last run may have died before this file was synced, so it has to be saved again.
  Ledger { by_listing: take saved.by_listing, has_changes: true }
}

// Saves any changes, which frees the new notices to be sent.
pub fn Ledger.save(edit self, path: Path) {
  claim before Entry.mark_saved(_) { io.save returned _ }
  claim before io.save(to, contents, durable) {
    to == path and durable and contents == bytes.encode(Saved { by_listing: old @by_listing })
  }

  claim if succeeds and old @has_changes { io.save returned _ }
  claim if fails { identical(self, old self) }

  if not @has_changes { return }
  io.save(path, bytes.encode(Saved { by_listing: @by_listing }))
  for _, edit entry in @by_listing { entry.mark_saved() }
  @has_changes = false
}

// Starts to track the listings whose licenses have begun, and opens or drops notices to match
// what's covered now. A listing stays tracked even if its licenses are deleted.
pub fn Ledger.review(edit self, licenses: Licenses, now: Moment) {
  claim every listing: Listing {
    @by_listing.has(listing)
      == ((old @by_listing).has(listing) or licenses.has_begun(listing, time.date(now)))
  }

  // No tracked listing is overlooked.
  claim every listing, entry in @by_listing {
    entry.is_on_sale == licenses.covers(listing, time.date(now)) or entry.notice is not none
  }

  // No unsent notice outlives its reason.
  claim every listing, entry in @by_listing {
    if entry.notice is some(notice) and notice.progress is :unsaved | :unsent {
      entry.is_on_sale != licenses.covers(listing, time.date(now))
    }
  }

  today = time.date(now)
  tracked_before = @by_listing.size
  licenses.add_begun(today, edit @by_listing, Entry.new())
  if @by_listing.size != tracked_before { @has_changes = true }

  for listing, edit entry in @by_listing {
    is_covered = licenses.covers(listing, today)
    if entry.review(is_covered, now, () => uuid.v4(Random.bytes(16))) { @has_changes = true }
  }
}

pub fn Ledger.record(edit self, listing: Listing, outcome: Outcome) {
  edit entry = @by_listing.get(listing) else panic("calls are only made about tracked listings")
  before = copy entry
  entry.record(outcome)
  if entry != before { @has_changes = true }
}
