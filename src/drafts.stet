// A license as it's written in the file, which is either sound or faulty.
import json { Json }
import time { Date }
import ./licenses { License }
import ./listings { Country, Recording }

const max_bytes_shown = 40

// Whatever doesn't fit this makes the whole file unreadable.
pub data Draft { recording: Recording, countries: List<Text>, first_day: Text, last_day: Text }
pub Draft is Json

pub type Mistake = not_a_country(Text) | listed_twice(Text) | not_a_date(Text) | days_reversed

// A faulty license, and one of its mistakes. `place` is its index in the file.
pub data Fault { place: Int, recording: Recording, mistake: Mistake }

// Fails with one of its mistakes if it's faulty.
pub fn Draft.to_license(self) -> License {
  countries = read_countries(@countries)
  (first_day, last_day) = (read_day(@first_day), read_day(@last_day))
  if last_day < first_day { fail Mistake.days_reversed }
  License { recording: @recording, countries, first_day, last_day }
}

fn read_countries(codes: [Text]) -> Set<Country> {
  var countries = Set<Country>()
  for code in codes {
    country = Country.of(code) else fail Mistake.not_a_country(code)
    if not countries.add(country) { fail Mistake.listed_twice(code) }
  }

  countries
}

fn read_day(text: Str) -> Date { Date.parse(text) else fail Mistake.not_a_date(text) }

pub Fault is Shown {
  fn text(self) -> LogLine {
    mistake: LogLine = match @mistake {
      :not_a_country(text) => "{quote(text)} isn't a country code"
      :listed_twice(text) => "{quote(text)} is listed twice"
      :not_a_date(text) => "{quote(text)} isn't a date"
      :days_reversed => "its last day is before its first"
    }

    "faulty licenses[{@place}], {@recording}: {mistake}"
  }
}

fn quote(text: Str) -> LogLine {
  quoted_line(
    if text.size > max_bytes_shown { "{text.first_bytes(max_bytes_shown)}..." } else { text }
  )
}
