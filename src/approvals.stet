// The holds that wait for a person, and the code that stands for them.
import codec
import sha256
import ./holds { Hold }
import ./ledgers { Ledger }
import ./listings { Listing }

const code_bytes = 8

pub data HeldListing { distributor: Text, listing: Listing, hold: Hold }

// Lists a ledger's holds, by recording and country.
pub fn held_in(distributor: Str, ledger: Ledger) -> List<HeldListing> {
  var held = ledger.by_listing.filter_map((listing, entry) => {
    :held(hold) = entry.standing else return none
    HeldListing { distributor, listing, hold }
  })

  held.sort_by(one => (one.listing.recording[..], one.listing.country[..]))
  held
}

// The batches are part of the code, so later holds of the same listings get another.
pub fn code_for(held: [HeldListing]) -> Text {
  var hash = sha256.Sha256.new()
  for one in held {
    hash.add("{one.distributor} {one.listing} {one.hold.batch}\n")
  }

  codec.hex(hash.digest()[..code_bytes])
}
