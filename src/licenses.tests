import ./samples { date, file_of, license, other_song, song, song_in }

fn problem(contents: Str) -> Text {
  _ = parse(contents) catch e { return "{e.why}" }
  "none"
}

fn described(listed: [Text]) -> List<Text> {
  faults = parse(file_of(listed)).faults catch e { e.faults }
  faults.map(fault => "{fault}")
}

test "a license covers its own countries, from its first day through its last" {
  licenses = parse(file_of([license(song, "DE FR", "2027-01-01", "2027-03-31")]))
  expect not licenses.covers(song_in("DE"), date("2026-12-31"))
  expect licenses.covers(song_in("DE"), date("2027-01-01"))
  expect licenses.covers(song_in("FR"), date("2027-03-31"))
  expect not licenses.covers(song_in("FR"), date("2027-04-01"))
  expect not licenses.covers(song_in("US"), date("2027-02-01"))
  expect not licenses.covers(Listing { recording: other_song, country: "DE" }, date("2027-02-01"))
}

test "renewals may overlap, leave a gap, run for ever and come in any order" {
  licenses = parse(file_of([
    license(song, "DE", "2027-04-02", "9999-12-31"),
    license(song, "FR", "2027-02-01", "2027-02-01"),
    license(song, "DE FR", "2027-01-01", "2027-03-31"),
  ]))
  expect licenses.covers(song_in("FR"), date("2027-03-01"))
  expect not licenses.covers(song_in("DE"), date("2027-04-01"))
  expect licenses.covers(song_in("DE"), date("9999-12-31"))
}

test "a listing has begun once any of its licenses has" {
  licenses = parse(file_of([
    license(song, "DE", "2020-01-01", "2020-12-31"),
    license(song, "FR", "2027-03-01", "2027-12-31"),
    license(song, "US", "2027-03-02", "2027-12-31"),
  ]))
  var begun = Map<Listing, Bool>()
  licenses.add_begun(date("2027-03-01"), edit begun, true)
  expect begun.keys() == [song_in("DE"), song_in("FR")]
}

const good = license(song, "GB", "2027-01-01", "2027-12-31")

test "a faulty license is described by its place, its recording and a mistake" {
  (right, wrong, mistake) = each(
    (`"GB"`, `"UK"`, `"UK" isn't a country code`),
    (`"GB"`, `"DE","gb"`, `"gb" isn't a country code`),
    (`"GB"`, `""`, `"" isn't a country code`),
    (`"GB"`, `"G\nB"`, `"G\x0aB" isn't a country code`),
    (`"GB"`, `"GB","DE","GB"`, `"GB" is listed twice`),
    ("2027-01-01", "01/01/2027", `"01/01/2027" isn't a date`),
    ("2027-12-31", "2027-02-30", `"2027-02-30" isn't a date`),
    ("2027-12-31", "2026-12-31", "its last day is before its first"),
  )
  expect described([good, good.replace(right, wrong)]) == ["faulty licenses[1], {song}: {mistake}"]
}

test "a long mistake is shown in part" {
  expect described([license(song, "x" + "é".repeat(5000), "2027-01-01", "2027-12-31")])
    == ["faulty licenses[0], {song}: \"x{"é".repeat(19)}...\" isn't a country code"]
}

test "any other mistake makes the file unreadable and is the reason, even after a faulty license's" {
  faulty = good.replace(`"GB"`, `"UK"`)
  (right, wrong, reason) = each(
    (song[..], "GB-AYE-27-00001", "ISRC"),
    (song[..], "gbaye2700001", "ISRC"),
    (`"last_day"`, `"renewed":true,"last_day"`, "isn't allowed"),
    (`,"last_day":"2027-12-31"`, "", "last_day"),
    (`"2027-12-31"`, "null", "last_day"),
    (`"2027-12-31"`, "20271231", "last_day"),
    (`"]`, `",null]`, "countries[1]"),
    (`"]`, `",44]`, "countries[1]"),
  )
  listed = [each(good, faulty), good, each(good, faulty).replace(right, wrong)]
  expect problem(file_of(listed)).contains(reason) and described(listed) == []
}

test "a file where no sound license lists a country has no licenses, and its faults are kept" {
  listed = [good.replace(`"GB"`, `"UK","DE"`), good.replace(`"GB"`, "")]
  expect problem(file_of(listed)).contains("no licenses") and described(listed).size == 1
}

test "an ISRC with a slip in it is refused" {
  recording = each("GBAYE270001", "GBAYE27000001", "GBAYE27O0001", "GBAYE2700001 ", "")
  expect problem(file_of([license(recording, "GB", "2027-01-01", "2027-12-31")])).contains("ISRC")
}

// Each of these would otherwise withdraw recordings that are licensed.
test "a list that's missing, null or given twice isn't taken for an empty one" {
  whole = file_of([good])
  expect problem("\{\}").contains("licenses")
  expect problem(`{"licenses":null}`).contains("licenses")
  expect problem(whole.replace(`}]}`, `}],"licenses":[]}`)).contains("twice")
  expect problem(whole.replace(`"countries":["GB"],`, "")).contains("countries")
}

test "a file that's cut off anywhere is refused" {
  whole = file_of([
    license(song, "DE", "2020-01-01", "2020-12-31"),
    license(song, "DE", "2021-01-01", "2030-12-31"),
  ])
  for size in 0..whole.size { expect problem(whole[..size]) != "none" }
}

test "a file whose licenses all list no countries has no licenses" {
  bare = license(song, "", "2020-01-01", "2090-12-31")
  expect problem(file_of([bare])).contains("no licenses")
  expect problem(file_of([bare, bare.replace(song, other_song)])).contains("no licenses")
  expect problem(file_of([bare, license(other_song, "DE", "2020-01-01", "2020-12-31")])) == "none"
}

test "a cover's end joins licenses that overlap or adjoin, in any order, and stops at a gap" {
  licenses = parse(file_of([
    license(song, "DE", "2029-01-02", "9999-12-31"),
    license(song, "DE", "2028-01-01", "2028-12-31"),
    license(song, "DE", "2027-03-01", "2027-12-31"),
    license(song, "DE FR", "2027-02-01", "2027-02-01"),
    license(song, "DE FR", "2027-01-01", "2027-03-31"),
  ]))
  expect licenses.end_of_cover(song_in("DE"), date("2027-01-01")) == date("2028-12-31")
  expect licenses.end_of_cover(song_in("FR"), date("2027-03-31")) == date("2027-03-31")
  expect licenses.end_of_cover(song_in("DE"), date("2029-01-01")) is none
  expect licenses.end_of_cover(song_in("DE"), date("2029-01-02")) == date("9999-12-31")
  expect licenses.end_of_cover(song_in("US"), date("2027-02-01")) is none
}

// Returns the licenses of a song that's soundly licensed in Japan, and has these faulty ones.
fn with_faulty(listed: [Text]) -> Licenses {
  parse(file_of(listed + [license(song, "JP", "2020-01-01", "2090-12-31")]))
}

test "a faulty license covers nothing, and leaves in doubt all that its mistakes could have meant" {
  // The last three are the countries in doubt before, during and after 2027.
  (countries, first_day, last_day, doubted) = each(
    ("UK DE", "2027-01-01", "2027-12-31", ["", "DE GB", ""]),
    ("DE DE", "2027-01-01", "2027-12-31", ["", "DE GB", ""]),
    ("DE", "01/01/2027", "2027-12-31", ["DE", "DE", ""]),
    ("DE JP", "2027-01-01", "2027-02-30", ["", "DE", "DE"]),
    ("DE", "2027-12-31", "2027-01-01", ["DE", "DE", "DE"]),
    ("UK", "", "", ["DE GB", "DE GB", "DE GB"]),
    ("", "", "", ["", "", ""]),
  )
  licenses = with_faulty([license(song, countries, first_day, last_day)])
  for (text, period) in [
    ("2026-12-31", 0),
    ("2027-01-01", 1),
    ("2027-12-31", 1),
    ("2028-01-01", 2),
  ] {
    day = date(text)
    for country in ["DE", "GB", "JP"] {
      expect licenses.is_in_doubt(song_in(country), day) == doubted[period].contains(country)
      expect licenses.covers(song_in(country), day) == (country == "JP")
      expect not licenses.is_in_doubt(Listing { recording: other_song, country }, day)
    }
  }
}

test "a doubt lasts as long as the longest faulty license that may cover the day" {
  licenses = with_faulty(
    ["2027-03-01", "2029-12-31", "2028-12-31"].map(last => license(song, "UK", "2027-01-01", last))
  )
  expect licenses.end_of_doubt(song_in("GB"), date("2027-03-01")) == date("2029-12-31")
}
