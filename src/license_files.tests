import system { FakeDisk }
import ./samples { file_of, license, song, song_in }

with Fs, Disk, FileInfo, FileControl = FakeDisk.new()

fn file_until(last_day: Str) -> Text { file_of([license(song, "DE", "1900-01-01", last_day)]) }
fn save_license(last_day: Str) { io.save("licenses.json", file_until(last_day)) }

fn expired_file() -> LicenseFile {
  save_license("1900-12-31")
  var file = LicenseFile.new("licenses.json")
  file.refresh()
  expect file.coverage_now(song_in("DE")) == :uncovered
  file
}

test "once the file is edited, nothing is known until it has been read again" {
  var file = expired_file()
  save_license("9999-12-31")
  expect file.coverage_now(song_in("DE")) == :unknown
  file.refresh()
  expect file.coverage_now(song_in("DE")) == :covered
}

test "a renewal that changes neither the file's size nor its time is read" {
  Fs.files["licenses.json"] = copy file_until("1900-12-31").bytes
  var file = LicenseFile.new("licenses.json")
  file.refresh()
  expect file.coverage_now(song_in("DE")) == :uncovered

  stat = io.stat("licenses.json")
  Fs.files["licenses.json"] = copy file_until("9999-12-31").bytes
  expect io.stat("licenses.json") == stat
  file.refresh()
  expect file.coverage_now(song_in("DE")) == :covered
}

test "nothing is known while the file is damaged or missing" {
  var file = expired_file()
  if each(true, false) { io.save("licenses.json", "") } else { io.remove("licenses.json") }
  file.refresh()
  expect file.coverage_now(song_in("DE")) == :unknown

  save_license("1900-12-31")
  file.refresh()
  expect file.coverage_now(song_in("DE")) == :uncovered
}

test "a folder in place of the file is called a folder" {
  io.make_folders("licenses.json")
  var file = LicenseFile.new("licenses.json")
  file.refresh()
  expect file.reading is :unreadable(refusal) and "{refusal.why}".contains("it's a folder")
}
