// Every listing that's tracked at one distributor, and the file that keeps them.
import bytes { Bytes }
import error
import io
import time { Date }
import uuid { Uuid }
import ./addresses { Address }
import ./checksums
import ./entries { Entry, Outcome }
import ./holds { Hold, HoldOver, Standing }
import ./licenses { Licenses }
import ./listings { Listing }
import ./protocol
import ./regular_files

// It can't be copied, so nothing can go back to an earlier one that lacks a notice.
pub unique type Ledger {
  pub readonly address: Address?,  // the distributor's, which a new ledger doesn't know yet
  pub readonly by_listing: Map<Listing, Entry>,
  pub readonly has_changes: Bool,
}
  // No change goes unmarked, and only a save clears the mark.
  claim every method except [save] {
    @has_changes
      or (not old @has_changes and @by_listing == old @by_listing and @address == old @address)
  }

  claim every method except [set_address] { @address == old @address }

  // No listing is forgotten, and only a call's outcome can close a notice that may be on its way.
  claim every method {
    every listing, _ in old @by_listing { @by_listing.has(listing) }
  }
  claim every method except [record] {
    every listing, entry in old @by_listing {
      @entry(listing).is_on_sale == entry.is_on_sale
        and if entry.awaited_id() is not none { @entry(listing).notice == entry.notice }
    }
  }

  // Nothing else begins or ends a hold.
  claim every method except [review, update_standings, hold_every_cut, release] {
    every listing, entry in old @by_listing { @entry(listing).standing == entry.standing }
  }

  // No new notice is left waiting for a save that would be skipped.
  claim @has_changes or every _, entry in @by_listing { entry.notice?.progress != :unsaved }

// A listing that isn't tracked yet is in the state that the model starts in.
pub spec fn Ledger.entry(self, listing: Listing) -> Entry {
  @by_listing.get(listing) else Entry.new()
}

data Saved { by_listing: Map<Listing, Entry>, address: Address? = none }
Saved is Bytes { is_saved = true }

fn encode(by_listing: Map<Listing, Entry>, address: Address?) -> List<u8> {
  claim decode(result) is some(saved)
    and saved.by_listing == by_listing
    and saved.address == address

  checksums.seal(bytes.encode(Saved { by_listing, address }))
}

fn decode(contents: [u8]) -> Saved? { bytes.try_decode<Saved>(try checksums.unseal(contents)) }

// Starts an empty ledger, and fails if the file exists.
pub fn create(path: Path) {
  claim never uses files except [io.save_new]

  io.save_new(path, encode(Map(), address: none))
}

// A missing or damaged file is a failure, since starting afresh would forget what's withdrawn and
// the notices that are on their way.
pub fn load(path: Path) -> Ledger {
  claim if succeeds {
    every _, entry in result.by_listing {
      if entry.notice is some(notice) { notice.progress is :maybe_sent | :accepted }
    }
  }

  // A ledger only ever comes from its file.
  claim if succeeds { io.read(path) returned _ }

  claim if succeeds { result.has_changes }

  // What was saved comes back, as after the model's restart.
  claim every io.read(_, _) returned contents {
    every by_listing: Map<Listing, Entry>, address: Address? {
      if contents == encode(by_listing, address) {
        succeeds and result.address == address and every listing: Listing {
          result.by_listing.get(listing)
            == by_listing.get(listing).map(entry => protocol.recovered(entry))
        }
      }
    }
  }

  (_, contents) = regular_files.read(path)
  var saved = decode(contents) else fail error.other("{path.display()} is damaged")
  spec decoded = saved.by_listing

  for _, edit entry in saved.by_listing { entry.recover() }
  prove every listing: Listing {
    saved.by_listing.get(listing) == decoded.get(listing).map(entry => protocol.recovered(entry))
  }

  // The last run may have died before this file was synced, so it has to be saved again.
  Ledger { address: saved.address, by_listing: take saved.by_listing, has_changes: true }
}

pub fn Ledger.set_address(edit self, address: Address) {
  claim @address == address and identical(@by_listing, old @by_listing)

  @address = address
  @has_changes = true
}

// Saves any changes, which frees the new notices to be sent.
pub fn Ledger.save(edit self, path: Path) {
  claim before Entry.mark_saved(_) { io.save returned _ }
  claim before io.save(to, contents, durable) {
    to == path and durable and contents == encode(old @by_listing, old @address)
  }

  claim if succeeds and old @has_changes { io.save returned _ }
  claim if succeeds { not @has_changes }
  claim if fails { identical(self, old self) }
  claim if succeeds {
    every listing: Listing {
      @by_listing.get(listing) == (old @by_listing).get(listing).map(entry => protocol.saved(entry))
    }
  }

  if not @has_changes { return }
  io.save(path, encode(@by_listing, @address))
  for _, edit entry in @by_listing { entry.mark_saved() }

  // Without this step, the type's last claim takes a long search.
  prove every _, entry in @by_listing { entry.notice?.progress != :unsaved }
  @has_changes = false
}

// Starts to track the listings whose licenses have begun, brings their ends and holds up to date,
// and opens or drops notices to match. A listing stays tracked even if its licenses are deleted.
pub fn Ledger.review(edit self, licenses: Licenses, now: Moment, hold_over: HoldOver) {
  claim every listing: Listing {
    @by_listing.has(listing)
      == ((old @by_listing).has(listing) or licenses.has_begun(listing, time.date(now)))
  }

  // Each of them takes the model's steps.
  claim every listing, entry in @by_listing {
    is_review(
      (old self).entry(listing),
      entry,
      licenses.belongs_on_sale(listing, entry.is_on_sale, time.date(now)),
      now,
    )
  }

  // No tracked listing is overlooked.
  claim every listing, entry in @by_listing {
    entry.is_on_sale == licenses.belongs_on_sale(listing, entry.is_on_sale, time.date(now))
      or entry.notice is not none
      or entry.is_held()
  }

  // No unsent notice outlives its reason.
  claim every listing, entry in @by_listing {
    if entry.notice is some(notice) and notice.progress is :unsaved | :unsent {
      entry.is_on_sale != licenses.covers(listing, time.date(now))
        and not entry.is_held()
        and not licenses.is_in_doubt(listing, time.date(now))
    }
  }

  claim follows_hold_rules(old @by_listing, @by_listing, licenses, time.date(now), hold_over)

  // No expiry is delayed: a listing with no end, or past it, gets its withdrawal whatever is held.
  claim every listing, entry in @by_listing {
    if entry.is_on_sale
        and not licenses.belongs_on_sale(listing, entry.is_on_sale, time.date(now)) {
      entry.notice is not none
        or ((old self).entry(listing).standing.end() is some(end) and time.date(now) <= end)
    }
  }

  // Nor is a renewal, whatever is held or faulty.
  claim every listing, entry in @by_listing {
    if not entry.is_on_sale and licenses.covers(listing, time.date(now)) {
      entry.notice is not none
    }
  }

  today = time.date(now)
  tracked_before = @by_listing.size
  licenses.add_begun(today, edit @by_listing, Entry.new())
  if @by_listing.size != tracked_before { @has_changes = true }

  // A listing that's newly tracked has no end, so it can't be cut short.
  spec added = @by_listing.entry_list()[tracked_before..]
  prove @by_listing.entry_list() == (old @by_listing).entry_list() + added
  prove count_newly_cut(added, licenses, today) == 0
  prove count_newly_cut(@by_listing.entry_list(), licenses, today)
    == count_newly_cut((old @by_listing).entry_list(), licenses, today)
  @update_standings(licenses, today, hold_over)
  prove follows_hold_rules(old @by_listing, @by_listing, licenses, today, hold_over)

  spec observed = @by_listing
  for listing, edit entry in @by_listing {
    invariant every other, value in @by_listing {
      value.standing == observed[other].standing
        and if _rest.has(other) {
          value == observed[other]
        } else {
          is_review(
            (old self).entry(other),
            value,
            licenses.belongs_on_sale(other, value.is_on_sale, today),
            now,
          )
        }
    }

    // A listing that's in doubt is taken to be just as it should be.
    belongs_on_sale = if licenses.is_in_doubt(listing, today) {
      entry.is_on_sale
    } else {
      entry.standing is :has_end(_)
    }

    prove belongs_on_sale == licenses.belongs_on_sale(listing, entry.is_on_sale, today)
    if entry.review(belongs_on_sale, now, () => uuid.v4(Random.bytes(16))) { @has_changes = true }
    prove is_review((old self).entry(listing), entry, belongs_on_sale, now)
  }
}

// Holding every cut, and then releasing them if they're few, saves looking each listing up twice.
fn Ledger.update_standings(edit self, licenses: Licenses, today: Date, hold_over: HoldOver) {
  claim every listing: Listing { @by_listing.has(listing) == (old @by_listing).has(listing) }
  claim every listing, entry in @by_listing {
    entry == protocol.with_standing((old self).entry(listing), entry.standing)
      and (licenses.is_in_doubt(listing, today)
        or (entry.standing is :has_end(_)) == licenses.covers(listing, today))
  }

  claim follows_hold_rules(old @by_listing, @by_listing, licenses, today, hold_over)

  batch = uuid.v4(Random.bytes(16))
  (newly_cut, has_older_hold) = @hold_every_cut(licenses, today, batch)
  prove every listing, before in old @by_listing {
    if is_cut_short(listing, before, licenses, today) and not before.is_held() { newly_cut > 0 }
  }

  prove every _, entry in @by_listing {
    if entry.standing is :held(hold) { has_older_hold or hold.batch == batch }
  }

  if has_older_hold or newly_cut == 0 or newly_cut > hold_over { return }
  spec observed = @by_listing
  new_batch = Set.of([batch])
  prove new_batch.has(batch)
  @release(new_batch, today)
  prove every listing, entry in observed {
    @by_listing.get(listing) is some(after)
      and if entry.is_held() { after.standing is :no_end } else { after.standing == entry.standing }
  }
}

// Returns how many listings are newly cut short, and whether any earlier hold goes on.
fn Ledger.hold_every_cut(edit self, licenses: Licenses, today: Date, batch: Uuid) -> (Int, Bool) {
  claim every listing: Listing { @by_listing.has(listing) == (old @by_listing).has(listing) }
  claim every listing, before in old @by_listing {
    is_observed(listing, before, @entry(listing), licenses, today, batch)
  }

  claim result.0 == count_newly_cut((old @by_listing).entry_list(), licenses, today)
  claim result.1 == any listing, before in old @by_listing {
    is_cut_short(listing, before, licenses, today) and before.is_held()
  }

  spec rows = @by_listing.entry_list()
  spec var done = 0
  var newly_cut = 0, has_older_hold = false
  for listing, edit entry in @by_listing {
    invariant every other, before in old @by_listing {
      if _rest.has(other) {
        @by_listing[other] == before
      } else {
        is_observed(other, before, @by_listing[other], licenses, today, batch)
      }
    }

    invariant 0 <= done and done + _rest.size() == rows.size
    invariant newly_cut == count_newly_cut(rows[..done], licenses, today)
    invariant has_older_hold == any other, before in old @by_listing {
      not _rest.has(other) and is_cut_short(other, before, licenses, today) and before.is_held()
    }

    spec before = entry
    prove rows[done].key == listing and rows[done].value == before
    standing = entry.standing.observed(
      licenses.end_of_cover(listing, today),
      licenses.end_of_doubt(listing, today),
      today,
      batch,
    )
    prove (standing is :held(_)) == is_cut_short(listing, before, licenses, today)
    if standing is :held(_) {
      if entry.is_held() { has_older_hold = true } else { newly_cut += 1 }
    }

    if entry.set_standing(standing) { @has_changes = true }
    prove is_observed(listing, before, entry, licenses, today, batch)
    proof count_one_more(rows, done, licenses, today)
    spec done += 1
  }

  (newly_cut, has_older_hold)
}

// No listing joins an earlier batch, so an approval can't reach a hold that came after it.
spec fn is_observed(
  listing: Listing,
  before: Entry,
  after: Entry,
  licenses: Licenses,
  today: Date,
  batch: Uuid,
) -> Bool {
  opaque
  after.is_on_sale == before.is_on_sale
    and after.notice == before.notice
    and if licenses.covers(listing, today) {
      after.standing is :has_end(end) and licenses.end_of_cover(listing, today) == end
    } else if not is_cut_short(listing, before, licenses, today) {
      after.standing == lapsed_standing(listing, before, licenses, today)
    } else if before.standing is :has_end(end) {
      after.standing == :held(Hold { end, batch })
    } else {
      after.standing == before.standing
    }
}

proof fn count_one_more(
  rows: [MapEntry<Listing, Entry>],
  at: Int,
  licenses: Licenses,
  today: Date,
) {
  require 0 <= at < rows.size
  claim count_newly_cut(rows[..at + 1], licenses, today)
    == count_newly_cut(rows[..at], licenses, today) + Int(
      is_cut_short(rows[at].key, rows[at].value, licenses, today) and not rows[at].value.is_held()
    )
}

spec fn is_cut_short(listing: Listing, entry: Entry, licenses: Licenses, today: Date) -> Bool {
  not licenses.covers(listing, today)
    and (entry.is_held() or not licenses.is_in_doubt(listing, today))
    and entry.standing.end() is some(end)
    and today <= end
}

// Of the listings that are neither covered nor held, only one that's in doubt keeps an end.
spec fn lapsed_standing(
  listing: Listing,
  entry: Entry,
  licenses: Licenses,
  today: Date,
) -> Standing {
  if entry.standing is :has_end(end)
      and today <= end
      and licenses.end_of_doubt(listing, today) is some(limit) {
    :has_end(min(end, limit))
  } else {
    :no_end
  }
}

spec fn count_newly_cut(rows: [MapEntry<Listing, Entry>], licenses: Licenses, today: Date) -> Int {
  rows.count(row => is_cut_short(row.key, row.value, licenses, today) and not row.value.is_held())
}

spec fn follows_hold_rules(
  was: Map<Listing, Entry>,
  now: Map<Listing, Entry>,
  licenses: Licenses,
  today: Date,
  hold_over: Int,
) -> Bool {
  newly_cut = count_newly_cut(was.entry_list(), licenses, today)
  has_older_hold = any listing, entry in was {
    is_cut_short(listing, entry, licenses, today) and entry.is_held()
  }

  every listing, before in was {
    now.get(listing) is some(after)
      and if licenses.covers(listing, today) {
        after.standing is :has_end(end) and licenses.end_of_cover(listing, today) == end
      } else if is_cut_short(listing, before, licenses, today)
          and (has_older_hold or newly_cut > hold_over) {
            after.is_held()
              and after.standing.end() == before.standing.end()
              and if before.is_held() { after.standing == before.standing }
          } else {
            after.standing == lapsed_standing(listing, before, licenses, today)
          }
  }
}

// Ends the holds that are over whatever the licenses say.
pub fn Ledger.release(edit self, approved: Set<Uuid>, today: Date) {
  claim every listing, entry in old @by_listing {
    @entry(listing)
      == if entry.standing is :held(hold) and (approved.has(hold.batch) or hold.end < today) {
        protocol.with_standing(entry, :no_end)
      } else {
        entry
      }
  }

  for _, edit entry in @by_listing {
    if entry.set_standing(entry.standing.released(approved, today)) { @has_changes = true }
  }
}

pub fn Ledger.hold_count(self) -> Int { @by_listing.count((_, entry) => entry.is_held()) }

// Returns how many listings each batch holds.
pub fn Ledger.held_batches(self) -> Map<Uuid, Int> {
  var batches = Map<Uuid, Int>()
  for _, entry in @by_listing {
    if entry.standing is :held(hold) { batches.increment(hold.batch) }
  }

  batches
}

spec fn is_review(before: Entry, after: Entry, belongs_on_sale: Bool, now: Moment) -> Bool {
  opaque
  id = after.notice?.id else Uuid { high: 0, low: 0 }  // Any id will do if none was needed.
  after
    == protocol.reviewed(protocol.with_standing(before, after.standing), belongs_on_sale, now, id)
}

pub fn Ledger.record(edit self, listing: Listing, outcome: Outcome) {
  claim @entry(listing) == protocol.recorded((old self).entry(listing), outcome)
  claim every other: Listing {
    other == listing or @by_listing.get(other) == (old @by_listing).get(other)
  }

  edit entry = @by_listing.get(listing) else panic("calls are only made about tracked listings")
  before = copy entry
  entry.record(outcome)
  if entry != before { @has_changes = true }
}
