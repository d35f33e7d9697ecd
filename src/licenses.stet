// The label's licenses, and what they cover on a given day.
import json { Json }
import time { Date }
import ./listings { Country, Listing, Recording }

// A renewal is just another license. Both of its days are included.
pub data License { recording: Recording, countries: Set<Country>, first_day: Date, last_day: Date }
  where first_day <= last_day, "last_day is before first_day"

// The file is one JSON object, and not a license on each line, so that a half-written file can
// never pass for a whole one that lacks its renewals.
data Document { licenses: List<License> }
Document is Json

pub type Licenses { by_recording: Map<Recording, List<License>> }

pub fn Licenses.new(all: [License]) -> Licenses {
  claim every listing: Listing, day: Date {
    result.covers(listing, day) == any license in all { grants(license, listing, day) }
  }

  Licenses { by_recording: all.group_by(license => license.recording) }
}

spec fn grants(license: License, listing: Listing, day: Date) -> Bool {
  license.recording == listing.recording
    and license.countries.has(listing.country)
    and license.first_day <= day <= license.last_day
}

pub fn parse(contents: [u8]) -> Licenses {
  Licenses.new(json.decode_strict<Document>(contents).licenses)
}

pub fn Licenses.covers(self, listing: Listing, day: Date) -> Bool {
  licenses = @by_recording.get(listing.recording) else return false
  licenses.any(
    license => license.first_day <= day <= license.last_day
      and license.countries.has(listing.country)
  )
}

// Visits each listing that's licensed on this day, or was before it. It may visit one twice.
pub fn Licenses.each_begun(self, day: Date, visit: fn(take Listing)) {
  for recording, licenses in @by_recording {
    for license in licenses {
      if license.first_day > day { continue }
      for country in license.countries { visit(Listing { recording, country }) }
    }
  }
}
