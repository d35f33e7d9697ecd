// Sample data that the tests share.
import json
import time { Date }
import ./listings { Listing }

pub fn isrc(number: Int) -> Text { "GBAYE27{number.zero_pad(5)}" }

pub const song = "GBAYE2700001"        // isrc(1)
pub const other_song = "GBAYE2700002"  // isrc(2)

pub fn date(text: Str) -> Date { Date.parse(text) else panic("not a date") }

// Returns the day that's so many after 2027-03-01, when each scene begins.
pub fn march(day: Int) -> Text { "2027-03-{(1 + day).zero_pad(2)}" }

pub fn song_in(country: Str) -> Listing { Listing { recording: song, country } }

// Returns a license as JSON. `countries` has spaces between its codes.
pub fn license(recording: Str, countries: Str, first_day: Str, last_day: Str) -> Text {
  json.object()
    .put("recording", recording)
    .raw_list("countries", countries.words().map(code => json.quote(code)))
    .put("first_day", first_day)
    .put("last_day", last_day)
    .finish()
}

pub fn file_of(licenses: [Text]) -> Text { "\{\"licenses\":[{licenses.join(",")}]\}" }

pub fn expired(countries: Str) -> Text { license(song, countries, "2020-01-01", "2027-02-28") }
pub fn renewal(countries: Str) -> Text { license(song, countries, "2027-03-01", "2030-12-31") }

// A license in Germany for the recording with this number. The song is number 1.
pub fn numbered(number: Int, last_day: Str = "2090-12-31") -> Text {
  license(isrc(number), "DE", "2020-01-01", last_day)
}

pub fn misspelled(number: Int) -> Text {
  license(isrc(number), "UK DE", "2020-01-01", "2090-12-31")
}

// Returns what's said of a `misspelled` license at this place in the file.
pub fn fault_line(place: Int, number: Int) -> Text {
  "faulty licenses[{place}], {isrc(number)}: \"UK\" isn't a country code"
}

// Licenses for this many recordings, each in two countries.
pub fn catalog(size: Size, last_day: Str) -> List<Text> {
  List.filled_by(size, i => license(isrc(i), "DE FR", "2020-01-01", last_day))
}
