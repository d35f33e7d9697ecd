// Watches the license file.
import io
import time
import ./drafts { Fault }
import ./entries { Coverage }
import ./licenses { Licenses, Refusal }
import ./listings { Listing }
import ./regular_files

// An older version never stands in for one that can't be read, which may hold a renewal.
pub type Reading = valid(Licenses) | unreadable(Refusal)

// Returns the faulty licenses that were found, in the file's order.
pub fn Reading.faults(self) -> [Fault] {
  match self {
    :valid(current) => current.faults
    :unreadable(refusal) => refusal.faults
  }
}

pub type LicenseFile {
  path: Path,
  stat: io.Stat? = none,
  contents: List<u8>? = none,
  pub readonly reading: Reading = :unreadable(Refusal { why: "it hasn't been read yet" }),
}
  claim if @contents is some(contents) {
    is_read_from(@reading, contents)
  } else {
    @reading is :unreadable(_)
  }
  claim if @reading is :valid(current) { current.has_any() }

spec fn is_read_from(reading: Reading, contents: [u8]) -> Bool {
  if licenses.parse(contents) returns parsed {
    reading is :valid(current) and identical(current, parsed)
  } else {
    reading is :unreadable(_)
  }
}

pub fn LicenseFile.new(path: Path) -> LicenseFile { LicenseFile { path } }

// This compares the bytes, since an edit can leave a file's size and time as they were.
pub fn LicenseFile.refresh(edit self) {
  // The reading is of the bytes that the file holds now, and never of older ones.
  claim @path == old @path
  claim io.stat(@path) called
  claim io.read(@path) called or every io.stat(_) returned stat { stat?.kind != :file }
  claim if @reading is :valid(_) { io.read(@path) returned _ }
  claim every io.read(_, _) returned contents { is_read_from(@reading, contents) }
  claim before io.stat(_) { io.read never called }

  // A file that was touched, or saved again with the same bytes, doesn't go on looking edited.
  claim if @reading is :valid(_) { last io.stat(@path) returned stat and stat == @stat }

  // Reading a pipe or a device may never end, and the polls and alerts would stop with it.
  claim before io.read(_, _) {
    last io.stat(old @path) returned some(stat) and stat.kind is :file
  }

  (stat, contents) = regular_files.read(@path) catch e {
    self = LicenseFile { path: @path, reading: :unreadable(Refusal { why: "{e}" }) }
    return
  }

  @stat = stat
  if @contents == contents { return }
  @reading = Reading.valid(licenses.parse(contents)) catch e { Reading.unreadable(e) }
  @contents = contents
}

// Says whether the listing is covered as of the last refresh.
pub fn LicenseFile.coverage(self, listing: Listing, now: Moment) -> Coverage {
  :valid(current) = @reading else return :unknown
  today = time.date(now)
  if current.covers(listing, today) { return :covered }
  if current.is_in_doubt(listing, today) { :in_doubt } else { :uncovered }
}

// Says whether it's covered at this very moment, which is unknown if the file has changed since the
// last refresh.
pub fn LicenseFile.coverage_now(self, listing: Listing) -> Coverage {
  claim io.stat(@path) called
  claim (result is not :unknown)
    == (@reading is :valid(_) and last io.stat(@path) returned stat and stat == @stat)
  claim if result is not :unknown {
    last Clock.now returned now
      and @reading is :valid(current)
      and (result is :covered) == current.covers(listing, time.date(now))
      and (result is :in_doubt) == current.is_in_doubt(listing, time.date(now))
  }

  // A withdrawal needs this answer, so a file with no licenses never causes one.
  claim if result is :uncovered { @reading is :valid(current) and current.has_any() }

  stat = io.stat(@path) catch _ { return :unknown }
  if stat == @stat { @coverage(listing, Clock.now()) } else { :unknown }
}
