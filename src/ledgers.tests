import clock { FakeRandom }
import system { FakeDisk }
import ./samples { date, file_of, from_hex, license, saved_a_ledger, song, song_in }

with Fs, Disk, FileInfo, FileControl = FakeDisk.new(), Random = FakeRandom.new()

fn new_ledger() -> Ledger {
  create("ledger")
  load("ledger")
}

fn Ledger.review_on(edit self, day: Str, listed: [Text], hold_over: HoldOver = 100) {
  @review(licenses.parse(file_of(listed)), date(day).start_of_day(), hold_over)
}

fn Ledger.progress(self, country: Str) -> entries.Progress? {
  @by_listing[song_in(country)].notice?.progress
}

test "a withdrawal is opened where a license has expired, and not where none has begun" {
  var ledger = new_ledger()
  ledger.review_on("2027-03-01", [
    license(song, "DE", "2020-01-01", "2027-02-28"),
    license(song, "FR", "2020-01-01", "2027-03-01"),
    license(song, "US", "2027-03-02", "2027-12-31"),
  ])
  expect ledger.by_listing.keys() == [song_in("DE"), song_in("FR")]
  expect ledger.progress("DE") == :unsaved and ledger.progress("FR") is none
}

test "an expired license that's listed after a future one is withdrawn" {
  var ledger = new_ledger()
  ledger.review_on("2027-03-01", [
    license(song, "US", "2030-01-01", "2030-12-31"),
    license(song, "DE", "2020-01-01", "2020-12-31"),
  ])
  expect ledger.by_listing.keys() == [song_in("DE")] and ledger.progress("DE") == :unsaved
}

test "a license that was deleted while the worker was stopped is withdrawn" {
  var ledger = new_ledger()
  ledger.review_on("2027-03-01", [license(song, "DE", "2020-01-01", "2030-12-31")])
  ledger.save("ledger")

  ledger = load("ledger")
  ledger.review_on("2027-03-01", [license(song, "FR", "2020-01-01", "2030-12-31")])
  expect ledger.progress("DE") == :unsaved
}

test "a listing that's newly tracked is saved, though no notice has changed" {
  var ledger = new_ledger()
  ledger.save("ledger")
  ledger.review_on("2027-03-01", [license(song, "DE", "2020-01-01", "2030-12-31")])
  ledger.save("ledger")
  expect load("ledger").by_listing.keys() == [song_in("DE")]
}

test "a notice can be sent once it's saved, and comes back as maybe sent, with the same id" {
  var ledger = new_ledger()
  ledger.review_on("2027-03-01", [license(song, "DE", "2020-01-01", "2020-12-31")])
  expect ledger.save("no/such/folder") fails _
  expect ledger.progress("DE") == :unsaved
  ledger.save("ledger")
  expect ledger.progress("DE") == :unsent

  loaded = load("ledger")
  expect loaded.progress("DE") == :maybe_sent
  expect loaded.by_listing[song_in("DE")].notice?.id == ledger.by_listing[song_in("DE")].notice?.id
}

test "a ledger that's cut off anywhere isn't taken for a smaller one" {
  var ledger = new_ledger()
  ledger.review_on("2027-03-01", [license(song, "DE FR", "2020-01-01", "2020-12-31")])
  ledger.save("ledger")

  whole = io.read("ledger")
  for size in 0..whole.size {
    io.save("ledger", whole[..size])
    expect load("ledger") fails _
  }
}

test "a ledger with any one bit changed is refused" {
  var ledger = new_ledger()
  ledger.review_on("2027-03-01", [license(song, "DE", "2020-01-01", "2020-12-31")])
  ledger.save("ledger")

  whole = io.read("ledger")
  for at in 0..whole.size {
    for bit in 0..8 {
      var damaged = copy whole
      damaged[at] ^= u8(1 << bit)
      Fs.files["ledger"] = damaged
      expect load("ledger") fails _
    }
  }
}

test "a ledger from the first release, which has no checksum, is still read" {
  hex = "815dae6482fc1d40b04c47424159453237303030303142444582a231d13d0183d85d4e8510a1621f79428a8ee2"
    + "88fb031f6b4690e111fbef86c08c1c1e0040d7b299680682fc1d40b04c47424159453237303030303142465282"
    + "a231d13d01e0"
  io.save("ledger", from_hex(hex))

  var ledger = load("ledger")
  expect ledger.by_listing.keys() == [song_in("DE"), song_in("FR")]
  notice = ledger.by_listing[song_in("DE")].notice else panic("no notice")
  expect "{notice.id}" == "03fb88e2-8e8a-4279-86ef-fb11e190466b" and notice.progress == :maybe_sent
  expect ledger.by_listing[song_in("FR")] == Entry.new()

  // It has no ends, so nothing in it can be cut short.
  ledger.review_on("2027-03-01", through_march("US"), hold_over: 0)
  expect ledger.held() == "" and ledger.open() == "DE FR"
}

test "an earlier build's ledger is read as it was meant, and saved as the same bytes" {
  io.save("ledger", from_hex(saved_a_ledger))
  var ledger = load("ledger")
  expect ledger.progress("DE") == :maybe_sent and ledger.held() == "US"
  expect ledger.by_listing[song_in("FR")].standing == :has_end(date("2090-12-31"))

  ledger.save("again")
  expect io.read("again") == from_hex(saved_a_ledger)
}

test "a ledger that's there but can't be read isn't taken for an empty one" {
  var ledger = new_ledger()
  ledger.save("ledger")
  Fs.denied = ["ledger"]
  expect load("ledger") fails io.Error { reason: :denied, .. }

  io.make_folders("folder")
  expect load("folder") fails io.Error { reason: :is_folder, .. }
}

// ## Holds

fn through_march(countries: Str) -> List<Text> {
  [license(song, countries, "2020-01-01", "2027-03-31")]
}

fn Ledger.countries_where(self, matches: fn(Entry) -> Bool) -> Text {
  @by_listing.keys()
    .filter(listing => matches(@by_listing[listing]))
    .map(listing => "{listing.country}")
    .join(" ")
}

fn Ledger.held(self) -> Text { @countries_where(entry => entry.is_held()) }
fn Ledger.open(self) -> Text { @countries_where(entry => entry.notice is not none) }

test "a listing is cut short on its last day, and has just expired on the next" {
  var ledger = new_ledger()
  ledger.review_on("2027-03-01", through_march("DE FR"), hold_over: 0)
  if each(true, false) {
    ledger.review_on("2027-03-31", through_march("FR"), hold_over: 0)
    expect ledger.held() == "DE" and ledger.open() == ""
  }

  ledger.review_on("2027-04-01", through_march("FR"), hold_over: 0)
  expect ledger.held() == "" and ledger.open() == "DE FR"
}

test "a small cut waits with the holds that outlast its reading, and only with those" {
  var ledger = new_ledger()
  for countries in ["DE FR US JP NZ", "US JP NZ", "DE JP NZ"] {
    ledger.review_on("2027-03-01", through_march(countries), hold_over: 1)
  }

  expect ledger.held() == "FR US" and ledger.open() == ""
  ledger.review_on("2027-03-01", through_march("DE FR US NZ"), hold_over: 1)
  expect ledger.held() == "" and ledger.open() == "JP"
}

test "an end that has moved is saved, though no notice has changed" {
  var ledger = new_ledger()
  for last_day in ["2027-03-31", "2030-12-31", "2027-03-01"] {
    ledger.review_on("2027-03-01", [license(song, "DE", "2020-01-01", last_day)])
    ledger.save("ledger")
    expect load("ledger").by_listing[song_in("DE")].standing == :has_end(date(last_day))
  }
}
