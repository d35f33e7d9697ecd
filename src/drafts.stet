// A license as it's written in the file, which is either sound or faulty.
import json { Json }
import time { Date }
import ./licenses { License }
import ./listings { Country, Recording }

const max_bytes_shown = 40
const earliest_day = Date { year: 0, month: 1, day: 1 }
const latest_day = Date { year: 9999, month: 12, day: 31 }

// Whatever doesn't fit this makes the whole file unreadable.
pub data Draft { recording: Recording, countries: List<Text>, first_day: Text, last_day: Text }
pub Draft is Json

pub type Mistake = not_a_country(Text) | listed_twice(Text) | not_a_date(Text) | days_reversed

// A faulty license, one of its mistakes, and the most that it could have been meant to cover.
pub data Fault {
  place: Int,  // its index in the file
  recording: Recording,
  mistake: Mistake,
  countries: Set<Country>?,  // none if they could be any
  first_day: Date,
  last_day: Date,
}

// Fails with one of its mistakes if it's faulty.
pub fn Draft.to_license(self) -> License {
  claim succeeds == @is_sound()
  claim if succeeds { @is_read_as(result) }

  countries = read_countries(@countries)
  (first_day, last_day) = (read_day(@first_day), read_day(@last_day))
  if last_day < first_day { fail Mistake.days_reversed }
  License { recording: @recording, countries, first_day, last_day }
}

// Nothing is corrected, so a part that has a mistake could mean anything.
pub fn Draft.to_fault(self, place: Int, mistake: Mistake) -> Fault {
  claim result.place == place and result.recording == @recording
  claim every country: Country, day: Date {
    result.may_cover(country, day) == @could_mean(country, day)
  }

  countries: Set<Country>? = read_countries(@countries) catch _ { none }
  var first_day = Date.parse(@first_day) else earliest_day
  var last_day = Date.parse(@last_day) else latest_day
  if last_day < first_day { (first_day, last_day) = (earliest_day, latest_day) }
  Fault { place, recording: @recording, mistake, countries, first_day, last_day }
}

pub fn Fault.may_cover(self, country: Country, day: Date) -> Bool {
  @first_day <= day <= @last_day and (@countries?.has(country) else true)
}

fn read_countries(codes: [Text]) -> Set<Country> {
  claim succeeds == are_countries(codes)
  claim if succeeds { result.size == codes.size }
  claim if succeeds {
    every country: Country { result.has(country) == codes.has(country) }
  }

  var countries = Set<Country>()
  for at, code in codes {
    invariant every country: Country { countries.has(country) == codes[..at].has(country) }

    country = Country.of(code) else fail Mistake.not_a_country(code)
    if not countries.add(country) { fail Mistake.listed_twice(code) }
  }

  countries
}

fn read_day(text: Str) -> Date { Date.parse(text) else fail Mistake.not_a_date(text) }

pub Fault is Shown {
  fn text(self) -> LogLine {
    mistake: LogLine = match @mistake {
      :not_a_country(text) => "{quote(text)} isn't a country code"
      :listed_twice(text) => "{quote(text)} is listed twice"
      :not_a_date(text) => "{quote(text)} isn't a date"
      :days_reversed => "its last day is before its first"
    }

    "faulty licenses[{@place}], {@recording}: {mistake}"
  }
}

fn quote(text: Str) -> LogLine {
  quoted_line(
    if text.size > max_bytes_shown { "{text.first_bytes(max_bytes_shown)}..." } else { text }
  )
}

// ## Terms for the claims

spec fn are_countries(codes: [Text]) -> Bool {
  every at, code in codes { Country.of(code) is not none and not codes[..at].has(code) }
}

pub spec fn Draft.is_sound(self) -> Bool {
  opaque
  are_countries(@countries)
    and Date.parse(@first_day) is some(first)
    and Date.parse(@last_day) is some(last)
    and first <= last
}

pub spec fn Draft.is_read_as(self, license: License) -> Bool {
  license.recording == @recording
    and license.countries.is_empty() == @countries.is_empty()
    and (every country: Country { license.countries.has(country) == @countries.has(country) })
    and every country: Country, day: Date {
      @could_mean(country, day)
        == (license.countries.has(country) and license.first_day <= day <= license.last_day)
    }
}

// Says that only a part with no mistake rules this out. For a sound license, it's what that covers.
pub spec fn Draft.could_mean(self, country: Country, day: Date) -> Bool {
  opaque
  (first, last) = (Date.parse(@first_day), Date.parse(@last_day))
  is_reversed = first is some(from) and last is some(to) and to < from
  is_outside = (first is some(from) and day < from) or (last is some(to) and to < day)
  (is_reversed or not is_outside) and (@countries.has(country) or not are_countries(@countries))
}
