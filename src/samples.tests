// Sample data that the tests share.
import codec
import json
import time { Date }
import ./listings { Listing }

pub fn isrc(number: Int) -> Text { "GBAYE27{number.zero_pad(5)}" }

pub const song = "GBAYE2700001"        // isrc(1)
pub const other_song = "GBAYE2700002"  // isrc(2)

pub fn date(text: Str) -> Date { Date.parse(text) else panic("not a date") }

// Returns the day that's so many after 2027-03-01, when each scene begins.
pub fn march(day: Int) -> Text { "2027-03-{(1 + day).zero_pad(2)}" }

pub fn song_in(country: Str) -> Listing { Listing { recording: song, country } }

// Returns a license as JSON. `countries` has spaces between its codes.
pub fn license(recording: Str, countries: Str, first_day: Str, last_day: Str) -> Text {
  json.object()
    .put("recording", recording)
    .raw_list("countries", countries.words().map(code => json.quote(code)))
    .put("first_day", first_day)
    .put("last_day", last_day)
    .finish()
}

pub fn file_of(licenses: [Text]) -> Text { "\{\"licenses\":[{licenses.join(",")}]\}" }

pub fn expired(countries: Str) -> Text { license(song, countries, "2020-01-01", "2027-02-28") }
pub fn renewal(countries: Str) -> Text { license(song, countries, "2027-03-01", "2030-12-31") }

// A license in Germany for the recording with this number. The song is number 1.
pub fn numbered(number: Int, last_day: Str = "2090-12-31") -> Text {
  license(isrc(number), "DE", "2020-01-01", last_day)
}

pub fn misspelled(number: Int) -> Text {
  license(isrc(number), "UK DE", "2020-01-01", "2090-12-31")
}

// Returns what's said of a `misspelled` license at this place in the file.
pub fn fault_line(place: Int, number: Int) -> Text {
  "faulty licenses[{place}], {isrc(number)}: \"UK\" isn't a country code"
}

// Licenses for this many recordings, each in two countries.
pub fn catalog(size: Size, last_day: Str) -> List<Text> {
  List.filled_by(size, i => license(isrc(i), "DE FR", "2020-01-01", last_day))
}

pub fn from_hex(hex: Str) -> List<u8> {
  codec.from_hex(hex.replace("\n", "")) else panic("not hex")
}

// A state folder that an earlier build saved. In both ledgers the song's withdrawal in DE may have
// been sent, it's covered in FR and it's held in US. The approvals release those holds.
pub const saved_a_ledger = """
  43524331fe4365a38239055dae5168747470733a2f2f612e6578616d706c656682fc1d40b04c47424159453237303030
  303142444583a2314f35d13d01c0d88083d85d4e8510a1621f304d9266740c86461f6158793b0fa6f585c0dc6f1ea93e
  5e0579640682fc1d40b04c47424159453237303030303142465283a2314f35d13d01c1b47019a2ace082fc1d40b04c47
  424159453237303030303142555383a2314f35d13d01c10fa082241ff8c519a2ac621f4e4f02da8d89d6621fb94623f1
  a4aa1e9ee0
  """

pub const saved_b_ledger = """
  43524331b6675dec8239055dae5168747470733a2f2f622e6578616d706c656682fc1d40b04c47424159453237303030
  303142444583a2314f35d13d01c0d88083d85d4e8510a1621fb7406938317115c41f37e0fe16988ab4bcc0dc6f1e613f
  5e0579640682fc1d40b04c47424159453237303030303142465283a2314f35d13d01c1b47019a2ace082fc1d40b04c47
  424159453237303030303142555383a2314f35d13d01c10fa082241ff8c519a2ac621f2248587b17f6f54d1f361d3a06
  e716ec92e0
  """

pub const saved_approvals = """
  435243318a0e89e2810fdd62621f4e4f02da8d89d6621fb94623f1a4aa1e9e621f2248587b17f6f54d1f361d3a06e716
  ec92
  """
