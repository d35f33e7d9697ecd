// What's remembered of one listing's cover, and when losing that cover counts as being cut short.
import bytes { Bytes }
import time { Date }
import uuid { Uuid }

// The holds from one reading at one distributor share a random id, which no later hold is given.
pub data Hold { end: Date, batch: Uuid }

pub type Standing =
  | no_end              // It hasn't been seen covered, or the usual rules have applied since.
  | has_end(end: Date)  // It's covered, or has been in doubt since it last was.
  | held(Hold)

// Ledgers keep the name that this case was first saved under.
pub Standing is Bytes { has_end as "covered" }

pub spec fn Standing.end(self) -> Date? {
  match self {
    :no_end => none
    :has_end(end) => end
    :held(hold) => hold.end
  }
}

// The most listings that one reading can cut short without their being held.
pub type HoldOver = Int where it >= 0, "must be a whole number from 0"

pub const default_hold_over = 100

// Returns the standing without its hold, if that's approved or past its end.
pub fn Standing.released(self, approved: Set<Uuid>, today: Date) -> Standing {
  if self is :held(hold) and (approved.has(hold.batch) or hold.end < today) {
    :no_end
  } else {
    self
  }
}

// Returns the standing after a reading, given the end of today's cover or doubt, if there is any. A
// listing that's cut short is held, and it's for the ledger to release it if few others are.
pub fn Standing.observed(self, end: Date?, doubt_end: Date?, today: Date, batch: Uuid) -> Standing {
  if end is some(last) { return :has_end(last) }
  match self {
    // It keeps its end, so that it's cut short if the faulty license is deleted. But if that just
    // runs out, it's an ordinary expiry.
    :has_end(last) if today <= last and doubt_end is some(limit) => :has_end(min(last, limit))
    :has_end(last) if today <= last => :held(Hold { end: last, batch })
    :held(hold) if today <= hold.end => self
    else => :no_end
  }
}
