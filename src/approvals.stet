// The holds that wait for a person, the code that stands for them, and the file of approvals.
//
// Only `approve` writes that file, and it never writes a ledger, so it can run beside a worker.
import bytes { Bytes }
import codec
import error
import io
import sha256
import uuid { Uuid }
import ./checksums
import ./holds { Hold }
import ./ledgers { Ledger }
import ./listings { Listing }
import ./regular_files

const code_bytes = 8

pub data HeldListing { distributor: Text, listing: Listing, hold: Hold }

// Lists a ledger's holds, by recording and country.
pub fn held_in(distributor: Str, ledger: Ledger) -> List<HeldListing> {
  var held = ledger.by_listing.filter_map((listing, entry) => {
    :held(hold) = entry.standing else return none
    HeldListing { distributor, listing, hold }
  })

  held.sort_by(one => (one.listing.recording[..], one.listing.country[..]))
  held
}

// The batches are part of the code, so later holds of the same listings get another.
pub fn code_for(held: [HeldListing]) -> Text {
  var hash = sha256.Sha256.new()
  for one in held {
    hash.add("{one.distributor} {one.listing} {one.hold.batch}\n")
  }

  codec.hex(hash.digest()[..code_bytes])
}

// No batch is ever taken out, since a worker may not have saved its release yet.
data Approved { batches: Set<Uuid> }
Approved is Bytes { is_saved = true }

fn encode(batches: Set<Uuid>) -> List<u8> {
  claim decode(result) == batches

  checksums.seal(bytes.encode(Approved { batches }))
}

fn decode(contents: [u8]) -> Set<Uuid>? {
  (try bytes.try_decode<Approved>(try checksums.unseal(contents))).batches
}

fn batches_in(path: Path, contents: [u8]) -> Set<Uuid> {
  decode(contents) else fail error.other("{path.display()} is damaged")
}

// Returns every batch that has been approved. There's no file until the first approval.
pub fn load(path: Path) -> Set<Uuid> {
  (_, contents) = regular_files.read(path) catch io.Error { reason: :missing, .. } { return Set() }
  batches_in(path, contents)
}

fn no_such_holds() -> error.Error {
  error.other("no such holds. `status` shows the current ones")
}

// Approves these holds, if this is their code.
pub fn approve(path: Path, held: [HeldListing], code: Str) {
  claim before io.update(to) {
    to == path and not held.is_empty() and code == code_for(held)
  }

  claim never uses files except [io.update]
  claim if succeeds { io.update returned _ }

  if held.is_empty() or code != code_for(held) { fail no_such_holds() }
  io.update(path, had => {
    earlier = if had is some(contents) { batches_in(path, contents) } else { Set<Uuid>() }
    encode(with_batches_of(held, earlier))
  })
}

// Fails if another `approve` got there first.
fn with_batches_of(held: [HeldListing], take approved: Set<Uuid>) -> Set<Uuid> {
  claim if succeeds {
    every batch: Uuid {
      result.has(batch)
        == ((old approved).has(batch) or any one in held { one.hold.batch == batch })
    }
  }

  if held.any(one => approved.has(one.hold.batch)) { fail no_such_holds() }
  for one in held { approved.add(one.hold.batch) }
  approved
}
