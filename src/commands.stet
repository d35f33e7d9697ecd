// What each command does. main.stet reads the command line, and chooses the exit code.
import error
import io
import tasks
import time { Date }
import ./addresses { Address }
import ./approvals { HeldListing }
import ./distributors { Distributor, DistributorId }
import ./holds { HoldOver }
import ./ledgers
import ./license_files { LicenseFile }
import ./previews { Preview }
import ./state_folders { StateFolder }
import ./status
import ./worker { Worker }

pub fn init(state: StateFolder) {
  for path in state.ledger_paths() {
    if io.exists(path) { fail error.other("{path.display()} already exists") }
  }

  state.make()
  _lock = state.lock()  // A worker whose files were removed still holds their work.
  for path in state.ledger_paths() { ledgers.create(path) }
}

// Works until the task is canceled.
pub fn run(both: [Distributor], license_path: Path, state: StateFolder, hold_over: HoldOver) {
  state.check_ledgers_exist()
  _lock = state.lock()

  // Both ledgers are checked before either is saved, and saved before any call is made.
  var workers = both.map(
    distributor => Worker.load(distributor, license_path, state.ledger_path(distributor.name))
  )
  for edit loaded in workers { loaded.save() }

  tasks.each(edit workers, (i, edit saved) => {
    saved.run(state.alive_path(both[i].name), state.approvals_path(), hold_over)
  })
}

// Returns a ledger without the holds that have ended since a worker last saved it.
fn current_ledger(state: StateFolder, id: DistributorId, today: Date) -> ledgers.Ledger {
  var ledger = ledgers.load(state.ledger_path(id.name))
  ledger.release(approvals.load(state.approvals_path()), today)
  ledger
}

// This takes no lock, so it works while a worker is running.
pub fn print_status(state: StateFolder) {
  state.check_ledgers_exist()
  today = time.date(Clock.now())
  var held = List<HeldListing>()
  for id in DistributorId.all {
    ledger = current_ledger(state, id, today)
    io.write_stdout(status.describe(id.name, ledger))
    held.append(approvals.held_in(id.name, ledger))
  }

  io.write_stdout(status.describe_holds(held))
}

pub fn approve(state: StateFolder, code: Str) {
  claim never uses network
  claim never uses files except [files.read, approvals.approve]

  state.check_ledgers_exist()
  today = time.date(Clock.now())
  held =
    DistributorId.all.flat_map(id => approvals.held_in(id.name, current_ledger(state, id, today)))
  approvals.approve(state.approvals_path(), held, code)
}

// Returns the file as it was read, since that's where its mistakes are. If it's unreadable, the
// preview is empty.
pub fn print_preview(
  state: StateFolder,
  license_path: Path,
  now: Moment,
  until: Date,
  hold_over: HoldOver,
) -> LicenseFile {
  claim never uses network
  claim never uses files except [files.read]

  state.check_ledgers_exist()
  var file = LicenseFile.new(license_path), both = Preview.new(now, until)
  file.refresh()
  if file.reading is :valid(licenses) {
    for id in DistributorId.all {
      both.add(id.name, current_ledger(state, id, time.date(now)), licenses, hold_over)
    }

    io.write_stdout(both.describe())
  }

  file
}

pub fn move(state: StateFolder, id: DistributorId, address: Address) {
  // What's saved is what was read from that file under the lock, apart from its address.
  claim before ledgers.load(_) { io.lock returned _ }
  claim before ledgers.Ledger.save(saved, to) {
    saved.address == address and any ledgers.load(from) returned loaded {
      from == to and loaded.by_listing == saved.by_listing
    }
  }

  claim if succeeds { io.save returned _ }
  claim never uses network

  state.check_ledgers_exist()
  _lock = state.lock()
  other: DistributorId = if id is :a { :b } else { :a }
  if ledgers.load(state.ledger_path(other.name)).address == address {
    fail error.other("{address} is the address of distributor {other.name}")
  }

  path = state.ledger_path(id.name)
  var ledger = ledgers.load(path)
  ledger.set_address(address)
  ledger.save(path)
}
