// The steps and checks that scenes of several subjects share.
import io
import server/scenarios {
  Checkpoint, CommandResult, FakeResponse, Peers, becomes_true, checkpoint, consistently, main_host,
  run_command, start_command, wait, write_file,
}
import /src/fake_logs { FakeLogs, Logs }
import /src/fakes { FakeDistributors }
import /src/main { with_licenses }
import /src/samples { expired, file_of, isrc, numbered, renewal, song }

with scenarios, Peers = FakeDistributors {}, Logs = FakeLogs {}

// ## The license file

pub fn write_licenses(listed: [Text]) { write_file("licenses.json", file_of(listed)) }

pub fn renew_germany() { write_licenses([expired("DE"), renewal("DE")]) }

pub fn keep_only(numbers: [Int]) { write_licenses(numbers.map(number => numbered(number))) }

pub fn restore_all() { keep_only([1, 2, 3, 4, 5]) }

// ## The worker

pub const run_arguments = "run --licenses licenses.json --state state"

pub fn start_worker() { main_host().start_service(run_arguments) }

pub fn start_holding_over(limit: Int) {
  main_host().start_service("{run_arguments} --hold-over {limit}")
}

pub type Stop = sigterm | kill | power_loss

pub fn stop_worker(stop: Stop) {
  match stop {
    :sigterm => main_host().send_sigterm()
    :kill => main_host().kill()
    :power_loss => main_host().power_loss()
  }
}

pub fn stop_with_withdrawals_pending() {
  start_worker()
  wait(3s)
  main_host().send_sigterm()
  expect Peers.notices.size == 2 and Peers.history == []
}

// The story begins with a worker that holds cuts of over 2, and has seen recordings 1 to 5.
pub fn with_five_seen(story: fn(Checkpoint)) {
  with_licenses([], () => {
    since = checkpoint()
    restore_all()
    start_holding_over(2)
    wait(3s)
    story(since)
  })
}

pub fn with_three_held(story: fn(Checkpoint)) {
  with_five_seen(since => {
    keep_only([4, 5])
    wait(3s)
    story(since)
  })
}

pub fn last_sign_of_life(name: Str) -> Moment? {
  main_host()
    .run_function(() => io.stat("state/{name}.alive")?.modified.moment() catch e { panic("{e}") })
}

// ## The other commands

// Runs a command that has to exit with this code, and change, send and print nothing. Returns its
// message.
pub fn refusal_of(command: Str, exit_code: Int = 1) -> Text {
  before = main_host().edit_disk(disk => (copy disk.files, copy disk.folders))
  since = checkpoint()
  process = start_command(command)
  expect process.wait_for_exit(1m) == exit_code and process.stdout() == ""
  expect main_host().edit_disk(disk => (copy disk.files, copy disk.folders)) == before
  expect since.outgoing_calls("").is_empty()
  process.stderr()
}

pub fn status_text() -> Text { run_command("status --state state").stdout }

pub fn shown_code() -> Text {
  (status_text().cut_text("approve with ").1 else panic("no code")).trim()
}

pub fn approval(code: Str) -> Text { "approve --state state --code {code}" }

pub fn approve_shown() {
  expect run_command(approval(shown_code())) == CommandResult {}
}

pub fn is_refused(code: Str) -> Bool { refusal_of(approval(code)).contains("no such holds") }

pub fn preview_until(day: Str) -> Text {
  "preview --state state --licenses licenses.json --until {day}"
}

// Returns the lines of a preview, which has to change nothing, and to succeed unless it describes
// these faulty licenses.
pub fn previewed(day: Str, hold_over: Int? = none, faults: List<Text> = []) -> List<Text> {
  before = main_host().edit_disk(disk => copy disk.files)
  option = if hold_over is some(limit) { " --hold-over {limit}" } else { "" }
  result = run_command(preview_until(day) + option)
  expect result.exit_code == if faults.is_empty() { 0 } else { 1 }
  expect result.stderr == faults.map(fault => "{fault}\n").join("")
  expect main_host().edit_disk(disk => copy disk.files) == before
  result.stdout.lines().map(line => copy line)
}

pub fn at_both(day: Str, steps: [Str]) -> List<Text> {
  ["a", "b"].flat_map(name => steps.map(step => "{day} {name}: {step}"))
}

pub fn moved(name: Str, to: Str) -> Text { "moved --state state --distributor {name} --to '{to}'" }

// ## The distributors

pub fn asking_for_pause(status: Int, pause_seconds: Int) -> FakeResponse {
  FakeResponse { status, headers: [("retry-after", "{pause_seconds}")] }
}

// Returns the distributors and countries that the song is withdrawn from, as in "a DE, b DE".
pub fn withdrawn() -> Text {
  Peers.withdrawn.map(place => place.replace(" {song}", "")).sorted().join(", ")
}

pub fn changes_at(distributor: Str) -> List<Text> {
  Peers.history
    .filter(change => change.contains(" {distributor} "))
    .map(change => copy change.cut(' ').0)
}

pub fn is_all_settled() -> Bool { Peers.notices.all((_, notice) => notice.status != "pending") }

// Gives the worker a minute, and checks which recordings are then withdrawn at both distributors.
pub fn expect_withdrawn(numbers: [Int]) {
  wait(1m)
  places = ["a", "b"].flat_map(name => numbers.map(number => "{name} {isrc(number)} DE"))
  expect Peers.withdrawn.keys().sorted() == places and is_all_settled()
}

// Waits until the late requests have come and the worker has had time to act on them.
pub fn expect_to_end_with(expected: Str) {
  wait(40s)
  expect becomes_true(10m, () => withdrawn() == expected and is_all_settled())
  expect consistently(10s, () => withdrawn() == expected and is_all_settled())
}

// ## The logs

pub fn count_logged(since: Checkpoint, text: Str) -> Int {
  since.log_lines().count(line => line.contains(text))
}

pub fn held_alert(name: Str, count: Int) -> Text {
  "ALERT {name}: listings cut short, and held for approval: {count}"
}

// Returns the ALERT and RESOLVED lines of one distributor, without its name or any details.
pub fn alerts_of(name: Str) -> List<Text> {
  Logs.error.messages().filter_map(message => {
    (label, rest) = message.cut_text(" {name}: ")
    "{label} {(try rest).cut(':').0}"
  })
}

// Says that the output has a whole line for each notice that a distributor has settled.
pub fn is_record_complete() -> Bool {
  settled = Peers.notices.filter_map((_, notice) => {
    [name, recording, country] = notice.place.words().list() else return none
    "{name}: {notice.action} {recording} in {country}: {notice.status}"
  })

  printed = Logs.output.messages()
  settled.all(line => printed.count(one => one == line) >= settled.count(one => one == line))
}

// ## Parts of generated stories

pub type Day = Int where 0 <= it <= 2  // from 2027-03-01

// Each step is followed by a wait of so many seconds.
pub type Seconds = Int where 0 <= it <= 30

pub type Room = Int where 0 <= it <= 150  // in bytes, which is up to two lines
