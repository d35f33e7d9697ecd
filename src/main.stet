// takedown init --state FOLDER
// takedown run --licenses FILE --state FOLDER [--hold-over N]
// takedown status --state FOLDER
// takedown approve --state FOLDER --code CODE
// takedown preview --state FOLDER --licenses FILE --until DAY [--hold-over N]
// takedown moved --state FOLDER --distributor NAME --to URL
//
// Has two distributors withdraw recordings as their licenses expire, and reinstate them when
// they're renewed.
import cli
import client
import error
import io
import sockets
import tasks
import time { Date }
import ./addresses { Address }
import ./approvals { HeldListing }
import ./distributors { Distributor, DistributorId }
import ./holds { HoldOver }
import ./ledgers
import ./license_files { LicenseFile }
import ./previews { Preview }
import ./regular_files
import ./signs_of_life
import ./state_folders { StateFolder }
import ./status
import ./worker { Worker }

// Every notice goes through the function that checks the licenses first.
claim never uses Distributor.send except [worker.make_call]

// Nothing else reaches a distributor or changes the state, except by the steps that are proved.
claim never uses network except [Distributor.send, Distributor.poll, Distributor.cancel]
claim never uses Distributor.poll except [worker.make_call]
claim never uses Distributor.cancel except [worker.make_call]
claim never uses worker.make_call except [Worker.make_due_calls]
claim never uses ledgers.Ledger.record except [Worker.make_due_calls]

claim never uses files except [
  files.read,
  approvals.approve,
  ledgers.create,
  ledgers.Ledger.save,
  signs_of_life.give,
  io.make_folders,
  io.lock,
]

// No command can be left waiting on a pipe or a device that has taken a file's place.
claim never uses io.read except [regular_files.read]

claim before Worker.run(_, _, _, _) { io.lock returned _ }

// No other command starts an empty ledger.
claim never uses ledgers.create except [init]

// A ledger that has an address only gets another from `moved`.
claim never uses ledgers.Ledger.set_address except [Worker.load, move]

// Only a person approves a hold.
claim never uses approvals.approve except [approve]

claim never uses ledgers.Ledger.release except [
  ledgers.Ledger.review,
  worker.release_holds,
  current_ledger,
]

// A sign of life only comes from the loop that does the work.
claim never uses signs_of_life.give except [Worker.run]

// After this long, a stop's signal kills the worker. Nothing else ends a wait for standard error.
const time_to_stop = 5s

// Withdraws recordings from stores as their licenses expire, and reinstates them after a renewal.
data Options {
  state: cli.File,  // where pending work is kept
  command: Command,
}

type Command =
  | init                // make the state folder, before the first run
  | run(Run)            // watch the licenses and call the distributors, until stopped
  | status              // count the listings, and list the open notices and the holds
  | approve(Approve)    // release the holds that status showed with this code
  | preview(LookAhead)  // print what a worker would do with a file of licenses
  | moved(Moved)        // record that a distributor has a new address

data Run {
  licenses: cli.File,                             // the JSON file of licenses and renewals
  hold_over: HoldOver = holds.default_hold_over,  // hold listings if more than N are cut short
}

data Approve {
  code: Text,  // from the last line of status
}

data LookAhead {
  licenses: cli.File,                             // the JSON file to try
  until: Date,                                    // the last day to show
  hold_over: HoldOver = holds.default_hold_over,  // as for run
}

data Moved {
  distributor: DistributorId,  // the one that has moved
  to: cli.Setting,             // its new address
}

Options is cli.Cli { state as "--state FOLDER", command as "COMMAND" }
Run is cli.Cli { licenses as "--licenses FILE", hold_over as "--hold-over N" }
Approve is cli.Cli { code as "--code CODE" }

LookAhead is cli.Cli {
  licenses as "--licenses FILE", until as "--until DAY", hold_over as "--hold-over N"
}

Moved is cli.Cli { distributor as "--distributor", to as "--to URL" }

fn init(state: StateFolder) {
  for path in state.ledger_paths() {
    if io.exists(path) { fail error.other("{path.display()} already exists") }
  }

  state.make()
  _lock = state.lock()  // A worker whose files were removed still holds their work.
  for path in state.ledger_paths() { ledgers.create(path) }
}

fn run_workers(both: [Distributor], license_path: Path, state: StateFolder, hold_over: HoldOver) {
  state.check_ledgers_exist()
  _lock = state.lock()

  // Both ledgers are checked before either is saved, and saved before any call is made.
  var workers = both.map(
    distributor => Worker.load(distributor, license_path, state.ledger_path(distributor.name))
  )
  for edit loaded in workers { loaded.save() }

  // The workers report failed calls themselves, and not once for each.
  with Http = client.new_pool(quiet: true) {
    tasks.each(edit workers, (i, edit saved) => {
      saved.run(state.alive_path(both[i].name), state.approvals_path(), hold_over)
    })
  }
}

fn run(license_path: Path, state: StateFolder, hold_over: HoldOver) -> u8 {
  both = distributors.both_from_env() catch e { return io.report(2, "takedown: {e}") }
  run_until_stopped(both, license_path, state, hold_over) catch e {
    return io.report(1, "takedown: {e}")
  }

  0
}

// A stop needs no cleaning up, since each notice was saved before it was sent.
fn run_until_stopped(
  both: [Distributor],
  license_path: Path,
  state: StateFolder,
  hold_over: HoldOver,
) {
  until_stopped(() => run_workers(both, license_path, state, hold_over) catch e {
    // A stop also makes the file calls fail.
    if not tasks.is_canceled() { fail e }
  })
}

// The outer call sets the time limit. The inner one also hears a signal that was ignored when the
// program started, as Ctrl-C is after a script's `&`.
fn until_stopped<E>(work: fn() fails E) {
  _ = sockets.until_signal([:term, :int], time_to_stop, () => {
    sockets.receive_signals([:term, :int], signals => {
      tasks.cancel_when(() => work(), () => { _ = signals.next() })
    })
  })
}

// Returns a ledger without the holds that have ended since a worker last saved it.
fn current_ledger(state: StateFolder, id: DistributorId, today: Date) -> ledgers.Ledger {
  var ledger = ledgers.load(state.ledger_path(id.name))
  ledger.release(approvals.load(state.approvals_path()), today)
  ledger
}

// This takes no lock, so it works while a worker is running.
fn print_status(state: StateFolder) {
  state.check_ledgers_exist()
  today = time.date(Clock.now())
  var held = List<HeldListing>()
  for id in DistributorId.all {
    ledger = current_ledger(state, id, today)
    io.write_stdout(status.describe(id.name, ledger))
    held.append(approvals.held_in(id.name, ledger))
  }

  io.write_stdout(status.describe_holds(held))
}

fn approve(state: StateFolder, code: Str) {
  claim never uses network
  claim never uses files except [files.read, approvals.approve]

  state.check_ledgers_exist()
  today = time.date(Clock.now())
  held =
    DistributorId.all.flat_map(id => approvals.held_in(id.name, current_ledger(state, id, today)))
  approvals.approve(state.approvals_path(), held, code)
}

fn preview(state: StateFolder, options: LookAhead) -> u8 {
  claim never uses network
  claim never uses files except [files.read]

  // It only succeeds with a readable file that has no faulty license.
  claim if result == 0 {
    any LicenseFile.refresh(file) returned _ {
      file.reading is :valid(current) and current.faults.is_empty()
    }
  }

  now = Clock.now()
  if options.until < time.date(now) { return io.report(2, "takedown: --until is in the past") }
  print_preview(state, options, now) catch e { io.report(1, "takedown: {e}") }
}

// Returns the exit code, which is 1 for a file that's unreadable or has a faulty license.
fn print_preview(state: StateFolder, options: LookAhead, now: Moment) -> u8 {
  state.check_ledgers_exist()
  var file = LicenseFile.new(options.licenses.path()), both = Preview.new(now, options.until)
  file.refresh()
  match file.reading {
    :unreadable(refusal) => Log.line("takedown: the license file can't be read: {refusal.why}")
    :valid(licenses) => for id in DistributorId.all {
      both.add(id.name, current_ledger(state, id, time.date(now)), licenses, options.hold_over)
    }
  }

  io.write_stdout(both.describe())
  faults = file.reading.faults()
  for fault in faults { Log.line("{fault}") }
  if file.reading is :valid(_) and faults.is_empty() { 0 } else { 1 }
}

fn move(state: StateFolder, id: DistributorId, address: Address) {
  // What's saved is what was read from that file under the lock, apart from its address.
  claim before ledgers.load(_) { io.lock returned _ }
  claim before ledgers.Ledger.save(saved, to) {
    saved.address == address and any ledgers.load(from) returned loaded {
      from == to and loaded.by_listing == saved.by_listing
    }
  }

  claim if succeeds { io.save returned _ }
  claim never uses network

  state.check_ledgers_exist()
  _lock = state.lock()
  other: DistributorId = if id is :a { :b } else { :a }
  if ledgers.load(state.ledger_path(other.name)).address == address {
    fail error.other("{address} is the address of distributor {other.name}")
  }

  path = state.ledger_path(id.name)
  var ledger = ledgers.load(path)
  ledger.set_address(address)
  ledger.save(path)
}

fn main() -> u8 {
  options = cli.read<Options>("takedown") catch e { return cli.report(e) }
  state = StateFolder.new(options.state.path())
  match options.command {
    :init => init(state) catch e { return io.report(1, "takedown: {e}") }
    :run(Run { licenses, hold_over }) => return run(licenses.path(), state, hold_over)
    :status => print_status(state) catch e { return io.report(1, "takedown: {e}") }
    :approve(Approve { code }) => approve(state, code) catch e {
      return io.report(1, "takedown: {e}")
    }
    :preview(look_ahead) => return preview(state, look_ahead)
    :moved(Moved { distributor, to }) => {
      address = addresses.parse(to.setting()) else return io.report(
        2,
        "takedown: --to has to be a valid https address, or http on this machine",
      )

      move(state, distributor, address) catch e { return io.report(1, "takedown: {e}") }
    }
  }

  0
}
