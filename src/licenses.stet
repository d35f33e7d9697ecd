// The label's licenses, and what they cover on a given day.
import json { Json }
import time { Date }
import ./drafts { Draft, Fault }
import ./listings { Country, Listing, Recording }

// A renewal is just another license. Both of its days are included.
pub data License { recording: Recording, countries: Set<Country>, first_day: Date, last_day: Date }
  where first_day <= last_day, "last_day is before first_day"

// The file is one JSON object, and not a license on each line, so that a half-written file can
// never pass for a whole one that lacks its renewals.
data Document { licenses: List<Draft> }
Document is Json

pub type Licenses {
  by_recording: Map<Recording, List<License>>,  // the sound ones
  faults_by_recording: Map<Recording, List<Fault>>,
  pub readonly faults: List<Fault>,  // in the file's order
}
  claim every _, licenses in @by_recording { is_in_order(licenses) }

spec fn is_in_order(licenses: [License]) -> Bool {
  every later in 0..licenses.size {
    every earlier in 0..later { licenses[earlier].first_day <= licenses[later].first_day }
  }
}

pub fn Licenses.new(all: [License], take faults: List<Fault>) -> Licenses {
  claim every listing: Listing, day: Date {
    result.covers(listing, day) == any license in all { grants(license, listing, day) }
  }

  claim every listing: Listing, day: Date {
    result.has_begun(listing, day) == any license in all { starts_by(license, listing, day) }
  }

  claim if (any license in all { not license.countries.is_empty() }) { result.has_any() }

  claim identical(result.faults, faults)
  claim every listing: Listing, day: Date {
    result.may_cover(listing, day) == any fault in faults {
      fault.recording == listing.recording and fault.may_cover(listing.country, day)
    }
  }

  var by_recording = all.group_by(license => license.recording)
  prove is_grouping(by_recording, all)
  sort_each(edit by_recording)
  prove is_grouping(by_recording, all)
  Licenses { by_recording, faults_by_recording: faults.group_by(fault => fault.recording), faults }
}

spec fn is_grouping(by_recording: Map<Recording, List<License>>, all: [License]) -> Bool {
  (every license in all {
    by_recording.get(license.recording) is some(licenses) and is_among(license, licenses)
  })
    and every recording, licenses in by_recording {
      every license in licenses { license.recording == recording and is_among(license, all) }
    }
}

spec fn is_among(license: License, licenses: [License]) -> Bool {
  any other in licenses { identical(other, license) }
}

fn sort_each(edit by_recording: Map<Recording, List<License>>) {
  claim every _, licenses in by_recording { is_in_order(licenses) }
  claim every recording, licenses in by_recording {
    (old by_recording).get(recording) is some(unsorted)
      and every license in licenses { is_among(license, unsorted) }
  }

  claim every recording, unsorted in old by_recording {
    by_recording.get(recording) is some(licenses)
      and every license in unsorted { is_among(license, licenses) }
  }

  for _, edit licenses in by_recording { licenses.sort_by(license => license.first_day) }
}

spec fn grants(license: License, listing: Listing, day: Date) -> Bool {
  license.recording == listing.recording
    and license.countries.has(listing.country)
    and license.first_day <= day <= license.last_day
}

spec fn starts_by(license: License, listing: Listing, day: Date) -> Bool {
  license.recording == listing.recording
    and license.countries.has(listing.country)
    and license.first_day <= day
}

pub spec fn Licenses.has_any(self) -> Bool {
  any _, licenses in @by_recording {
    any license in licenses { not license.countries.is_empty() }
  }
}

// Says whether a faulty license may cover the listing.
pub spec fn Licenses.may_cover(self, listing: Listing, day: Date) -> Bool {
  @faults_by_recording.get(listing.recording) is some(faults)
    and any fault in faults { fault.may_cover(listing.country, day) }
}

// A listing belongs on sale if it's covered. One that's in doubt belongs wherever it is.
pub spec fn Licenses.belongs_on_sale(self, listing: Listing, is_on_sale: Bool, day: Date) -> Bool {
  @covers(listing, day) or (is_on_sale and @is_in_doubt(listing, day))
}

// Says whether the listing is licensed on this day, or was before it.
pub spec fn Licenses.has_begun(self, listing: Listing, day: Date) -> Bool {
  @by_recording.get(listing.recording) is some(licenses) and any license in licenses {
    license.first_day <= day and license.countries.has(listing.country)
  }
}

// Why a file is unreadable, and its faulty licenses if they could be told apart.
pub data Refusal { why: LogLine, faults: List<Fault> = [] }

// A file where no sound license lists a country is taken for an export that went wrong.
pub fn parse(contents: [u8]) -> Licenses {
  claim if succeeds { result.has_any() }

  document = json.decode_strict<Document>(contents) catch e { fail Refusal { why: "{e}" } }

  from_drafts(document.licenses)
}

fn from_drafts(written: [Draft]) -> Licenses {
  claim succeeds == any draft in written { draft.is_sound() and not draft.countries.is_empty() }
  claim if succeeds { result.has_any() }
  claim if succeeds {
    result.faults.is_empty() == every draft in written { draft.is_sound() }
  }

  // Only a sound license covers a listing, or starts to track it.
  claim if succeeds {
    every listing: Listing, day: Date {
      result.covers(listing, day)
        == any draft in written { draft.is_sound() and may_grant(draft, listing, day) }
    }
  }

  claim if succeeds {
    every listing: Listing, day: Date {
      if result.has_begun(listing, day) {
        any draft in written {
          draft.is_sound()
            and draft.recording == listing.recording
            and draft.countries.has(listing.country)
        }
      }
    }
  }

  // No mistake makes a licensed listing look uncovered, or casts doubt on another recording.
  claim if succeeds {
    every listing: Listing, day: Date {
      (result.covers(listing, day) or result.is_in_doubt(listing, day))
        == any draft in written { may_grant(draft, listing, day) }
    }
  }

  (sound, faults) = sort_out(written)
  prove if not faults.is_empty() {
    any draft in written { not draft.is_sound() and is_fault_of(draft, faults[0]) }
  }

  if sound.all(license => license.countries.is_empty()) {
    fail Refusal { why: "it has no licenses", faults }
  }

  Licenses.new(sound, faults)
}

fn sort_out(written: [Draft]) -> (List<License>, List<Fault>) {
  claim is_sorted_out(written, result.0, result.1)

  var sound = List<License>(), faults = List<Fault>()
  for place, draft in written {
    invariant is_sorted_out(written[..place], sound, faults)

    sound.push(draft.to_license() catch mistake {
      faults.push(draft.to_fault(place, mistake))
      continue
    })
  }

  (sound, faults)
}

spec fn is_sorted_out(written: [Draft], sound: [License], faults: [Fault]) -> Bool {
  (every license in sound {
    any draft in written { draft.is_sound() and draft.is_read_as(license) }
  })
    and (every fault in faults {
      any draft in written { not draft.is_sound() and is_fault_of(draft, fault) }
    })
    and every draft in written {
      if draft.is_sound() {
        any license in sound { draft.is_read_as(license) }
      } else {
        any fault in faults { is_fault_of(draft, fault) }
      }
    }
}

spec fn is_fault_of(draft: Draft, fault: Fault) -> Bool {
  fault.recording == draft.recording and every country: Country, day: Date {
    fault.may_cover(country, day) == draft.could_mean(country, day)
  }
}

spec fn may_grant(draft: Draft, listing: Listing, day: Date) -> Bool {
  draft.recording == listing.recording and draft.could_mean(listing.country, day)
}

pub fn Licenses.covers(self, listing: Listing, day: Date) -> Bool {
  licenses = @by_recording.get(listing.recording) else return false
  licenses.any(
    license => license.first_day <= day <= license.last_day
      and license.countries.has(listing.country)
  )
}

// A listing is in doubt if no sound license covers it, but a faulty one may. If so, this returns
// the last day of the longest of those.
pub fn Licenses.end_of_doubt(self, listing: Listing, day: Date) -> Date? {
  claim (result is not none) == (@may_cover(listing, day) and not @covers(listing, day))
  claim if result is some(end) { day <= end }

  faults = try @faults_by_recording.get(listing.recording)
  if @covers(listing, day) { return none }
  var end: Date? = none
  for at, fault in faults {
    invariant (end is not none)
      == any earlier in faults[..at] { earlier.may_cover(listing.country, day) }
    invariant if end is some(last) { day <= last }

    if fault.may_cover(listing.country, day) { end = max(fault.last_day, end else day) }
  }

  end
}

pub fn Licenses.is_in_doubt(self, listing: Listing, day: Date) -> Bool {
  @end_of_doubt(listing, day) is not none
}

// Returns the last day of the unbroken cover that this day is in, if it's covered.
pub fn Licenses.end_of_cover(self, listing: Listing, day: Date) -> Date? {
  claim (result is not none) == @covers(listing, day)
  claim if result is some(end) {
    day <= end and every other: Date {
      if day <= other <= end { @covers(listing, other) }
    }
  }

  claim if result is some(end) and end.plus_days(1) is some(next) { not @covers(listing, next) }

  licenses = try @by_recording.get(listing.recording)
  var end: Date? = none
  for at, license in licenses {
    invariant if end is some(last) {
      day <= last and every other: Date {
        if day <= other <= last { @covers(listing, other) }
      }
    }

    invariant every earlier in licenses[..at] {
      not earlier.countries.has(listing.country)
        or earlier.last_day < day
        or (end is some(last) and earlier.last_day <= last)
    }

    if license.last_day < day or (end is some(last) and license.last_day <= last) { continue }
    if not license.countries.has(listing.country) { continue }
    is_joined = if end is some(last) {
      license.first_day.day_number() <= last.day_number() + 1
    } else {
      license.first_day <= day
    }

    if not is_joined { break }
    end = license.last_day
  }

  end
}

// Returns the first later day on which the listing's cover begins or has ended.
pub fn Licenses.next_change(self, listing: Listing, day: Date) -> Date? {
  claim if result is some(next) {
    day < next and @covers(listing, next) != @covers(listing, day)
  }

  claim every other: Date {
    if day <= other and not (result is some(next) and next <= other) {
      @covers(listing, other) == @covers(listing, day)
    }
  }

  if @end_of_cover(listing, day) is some(end) { return end.plus_days(1) }
  licenses = try @by_recording.get(listing.recording)
  licenses.first_where(
    license => day < license.first_day and license.countries.has(listing.country)
  )?.first_day
}

// Adds each listing that's licensed on this day, or was before it, unless it's there already.
pub fn Licenses.add_begun<V: Owned + Copy>(self, day: Date, edit tracked: Map<Listing, V>, new: V) {
  claim every listing: Listing {
    tracked.has(listing) == ((old tracked).has(listing) or @has_begun(listing, day))
  }

  claim every listing, value in tracked { identical(value, (old tracked).get(listing) else new) }
  claim adds_at_end(old tracked, tracked, new)
  claim if tracked.size == (old tracked).size { identical(tracked, old tracked) }

  for recording, licenses in @by_recording {
    invariant every listing: Listing {
      tracked.has(listing)
        == ((old tracked).has(listing)
          or (@has_begun(listing, day) and not _rest.has(listing.recording)))
    }

    invariant adds_at_end(old tracked, tracked, new)

    spec before_recording = tracked
    for at, license in licenses {
      invariant every listing: Listing {
        tracked.has(listing)
          == (before_recording.has(listing)
            or (listing.recording == recording and any earlier in licenses[..at] {
              earlier.first_day <= day and earlier.countries.has(listing.country)
            }))
      }

      if license.first_day > day { continue }
      spec before_license = tracked
      for country in license.countries {
        invariant every listing: Listing {
          tracked.has(listing)
            == (before_license.has(listing)
              or (listing.recording == recording
                and license.countries.has(listing.country)
                and not _rest.has(listing.country)))
        }

        invariant adds_at_end(old tracked, tracked, new)

        listing = Listing { recording, country }
        if not tracked.has(listing) { tracked[listing] = new }
      }
    }
  }
}

spec fn adds_at_end<V: Owned + Copy>(was: Map<Listing, V>, now: Map<Listing, V>, new: V) -> Bool {
  was.size <= now.size
    and identical(now.entry_list()[..was.size], was.entry_list()[..])
    and every row in now.entry_list()[was.size..] { identical(row.value, new) }
}
