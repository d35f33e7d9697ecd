// Sample data that the tests share.
import json
import time { Date }
import ./listings { Listing }

pub fn isrc(number: Int) -> Text { "GBAYE27{number.zero_pad(5)}" }

pub const song = "GBAYE2700001"        // isrc(1)
pub const other_song = "GBAYE2700002"  // isrc(2)

pub fn date(text: Str) -> Date { Date.parse(text) else panic("not a date") }

pub fn song_in(country: Str) -> Listing { Listing { recording: song, country } }

// Returns a license as JSON. `countries` has spaces between its codes.
pub fn license(recording: Str, countries: Str, first_day: Str, last_day: Str) -> Text {
  json.object()
    .put("recording", recording)
    .raw_list("countries", countries.words().map(code => json.quote(code)))
    .put("first_day", first_day)
    .put("last_day", last_day)
    .finish()
}

pub fn file_of(licenses: [Text]) -> Text { "\{\"licenses\":[{licenses.join(",")}]\}" }
