// What a worker would do with these licenses, if nobody approved and each notice took effect at
// once. Today gets the worker's own review, and after that only the days of a change are visited.
import time { Date }
import ./entries { Entry }
import ./holds { Hold, HoldOver }
import ./ledgers { Ledger }
import ./licenses { Licenses }
import ./listings { Country, Listing, Recording }

type Step = hold | reinstate | withdraw  // in the order that they're printed

// What one line says, apart from its countries.
data Heading { day: Date, distributor: Text, recording: Recording, step: Step }

pub type Preview { now: Moment, until: Date, lines: Map<Heading, List<Country>> = Map() }

pub fn Preview.new(now: Moment, until: Date) -> Preview { Preview { now, until } }

pub fn Preview.add(
  edit self,
  distributor: Str,
  take ledger: Ledger,
  licenses: Licenses,
  hold_over: HoldOver,
) {
  today = time.date(@now)
  ledger.review(licenses, @now, hold_over)
  var tracked = copy ledger.by_listing
  licenses.add_begun(@until, edit tracked, Entry.new())

  for listing, entry in tracked {
    // This is the first day on which the usual rules apply. They then go on applying, since a file
    // that stays as it is cuts nothing short.
    var next: Date? = today
    if entry.standing is :held(hold) {
      @note(today, distributor, listing, :hold)
      next = day_of_release(hold, licenses.next_change(listing, today))
    } else if not ledger.by_listing.has(listing) {
      next = licenses.next_change(listing, today)
    }

    var is_on_sale = entry.is_on_sale
    while next is some(day) and day <= @until {
      doubt_end = licenses.end_of_doubt(listing, day)
      belongs_on_sale = if doubt_end is none { licenses.covers(listing, day) } else { is_on_sale }
      if belongs_on_sale != is_on_sale {
        @note(day, distributor, listing, if belongs_on_sale { :reinstate } else { :withdraw })
      }

      is_on_sale = belongs_on_sale
      next = licenses.next_change(listing, day)
      if doubt_end?.plus_days(1) is some(after) { next = min(after, next else after) }
    }
  }
}

fn day_of_release(hold: Hold, covered_again: Date?) -> Date? {
  if covered_again is some(day) and day <= hold.end { day } else { hold.end.plus_days(1) }
}

fn Preview.note(edit self, day: Date, distributor: Str, listing: Listing, step: Step) {
  heading = Heading { day, distributor, recording: listing.recording, step }
  @lines.get_or_insert(heading, []).push(listing.country)
}

pub fn Preview.describe(self) -> Text {
  today = time.date(@now)
  var headings = @lines.keys(), text = ""
  headings.sort_by(one => (one.day, one.distributor[..], one.recording[..], Int(one.step)))
  for heading in headings {
    day = if heading.day == today { "now" } else { "{heading.day}" }
    countries = @lines[heading].sorted().join(" ")
    text.add("{day} {heading.distributor}: {heading.step} {heading.recording} in {countries}\n")
  }

  text
}
