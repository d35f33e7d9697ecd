// Describes a ledger, for the person who has been alerted.
import ./approvals { HeldListing }
import ./ledgers { Ledger }

pub fn describe(distributor: Str, ledger: Ledger) -> Text {
  var on_sale = 0, withdrawn = 0, open = List<Text>()
  for listing, entry in ledger.by_listing {
    if entry.notice is some(notice) {
      open.push("  {entry.action()} {listing}: notice {notice.id}, opened {notice.opened}\n")
    } else if entry.is_on_sale {
      on_sale += 1
    } else {
      withdrawn += 1
    }
  }

  "{distributor}: {on_sale} on sale, {withdrawn} withdrawn, {open.size} open\n{open.join("")}"
}

pub fn describe_holds(held: [HeldListing]) -> Text {
  if held.is_empty() { return "" }
  var text = ""
  for one in held {
    text.add("held {one.distributor}: {one.listing}, was licensed through {one.hold.end}\n")
  }

  text + "approve with {approvals.code_for(held)}\n"
}
