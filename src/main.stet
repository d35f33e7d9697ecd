// takedown init --state FOLDER
// takedown run --licenses FILE --state FOLDER [--hold-over N]
// takedown status --state FOLDER
// takedown approve --state FOLDER --code CODE
// takedown preview --state FOLDER --licenses FILE --until DAY [--hold-over N]
// takedown moved --state FOLDER --distributor NAME --to URL
//
// Has two distributors withdraw recordings as their licenses expire, and reinstate them when
// they're renewed.
import cli
import client
import io
import sockets
import tasks
import time { Date }
import ./addresses
import ./approvals
import ./commands
import ./distributors { Distributor, DistributorId }
import ./holds { HoldOver }
import ./ledgers
import ./license_files { LicenseFile }
import ./regular_files
import ./signs_of_life
import ./state_folders { StateFolder }
import ./worker { Worker }

// Every notice goes through the function that checks the licenses first.
claim never uses Distributor.send except [worker.make_call]

// Nothing else reaches a distributor or changes the state, except by the steps that are proved.
claim never uses network except [Distributor.send, Distributor.poll, Distributor.cancel]
claim never uses Distributor.poll except [worker.make_call]
claim never uses Distributor.cancel except [worker.make_call]
claim never uses worker.make_call except [Worker.make_due_calls]
claim never uses ledgers.Ledger.record except [Worker.make_due_calls]

claim never uses files except [
  files.read,
  approvals.approve,
  ledgers.create,
  ledgers.Ledger.save,
  signs_of_life.give,
  io.make_folders,
  io.lock,
]

// No command can be left waiting on a pipe or a device that has taken a file's place.
claim never uses io.read except [regular_files.read]

claim before Worker.run(_, _, _, _) { io.lock returned _ }

// No other command starts an empty ledger.
claim never uses ledgers.create except [commands.init]

// A ledger that has an address only gets another from `moved`.
claim never uses ledgers.Ledger.set_address except [Worker.load, commands.move]

// Only a person approves a hold.
claim never uses approvals.approve except [commands.approve]

claim never uses ledgers.Ledger.release except [
  ledgers.Ledger.review,
  worker.release_holds,
  commands.current_ledger,
]

// A sign of life only comes from the loop that does the work.
claim never uses signs_of_life.give except [Worker.run]

// After this long, a stop's signal kills the worker. Nothing else ends a wait for standard error.
const time_to_stop = 5s

// Withdraws recordings from stores as their licenses expire, and reinstates them after a renewal.
data Options {
  state: cli.File,  // where pending work is kept
  command: Command,
}

type Command =
  | init                // make the state folder, before the first run
  | run(Run)            // watch the licenses and call the distributors, until stopped
  | status              // count the listings, and list the open notices and the holds
  | approve(Approve)    // release the holds that status showed with this code
  | preview(LookAhead)  // print what a worker would do with a file of licenses
  | moved(Moved)        // record that a distributor has a new address

data Run {
  licenses: cli.File,                             // the JSON file of licenses and renewals
  hold_over: HoldOver = holds.default_hold_over,  // hold listings if more than N are cut short
}

data Approve {
  code: Text,  // from the last line of status
}

data LookAhead {
  licenses: cli.File,                             // the JSON file to try
  until: Date,                                    // the last day to show
  hold_over: HoldOver = holds.default_hold_over,  // as for run
}

data Moved {
  distributor: DistributorId,  // the one that has moved
  to: cli.Setting,             // its new address
}

Options is cli.Cli { state as "--state FOLDER", command as "COMMAND" }
Run is cli.Cli { licenses as "--licenses FILE", hold_over as "--hold-over N" }
Approve is cli.Cli { code as "--code CODE" }

LookAhead is cli.Cli {
  licenses as "--licenses FILE", until as "--until DAY", hold_over as "--hold-over N"
}

Moved is cli.Cli { distributor as "--distributor", to as "--to URL" }

fn main() -> u8 {
  options = cli.read<Options>("takedown") catch e { return cli.report(e) }
  state = StateFolder.new(options.state.path())
  {
    match options.command {
      :init => commands.init(state)
      :run(Run { licenses, hold_over }) => {
        both = distributors.both_from_env() catch e { return report(2, "{e}") }

        // The workers report failed calls themselves, and not once for each.
        with Http = client.new_pool(quiet: true) {
          until_stopped(() => commands.run(both, licenses.path(), state, hold_over))
        }
      }
      :status => commands.print_status(state)
      :approve(Approve { code }) => commands.approve(state, code)
      :preview(look_ahead) => return preview(state, look_ahead)
      :moved(Moved { distributor, to }) => {
        address = addresses.parse(to.setting())
          else return report(2, "--to has to be a valid https address, or http on this machine")
        commands.move(state, distributor, address)
      }
    }

    0
  } catch e {
    report(1, "{e}")
  }
}

// Writes the reason to standard error, and returns the exit code.
fn report(code: u8, reason: LogLine) -> u8 { io.report(code, "takedown: {reason}") }

fn preview(state: StateFolder, options: LookAhead) -> u8 {
  claim never uses network
  claim never uses files except [files.read]

  // It only succeeds with a readable file that has no faulty license.
  claim if result == 0 {
    any LicenseFile.refresh(file) returned _ {
      file.reading is :valid(current) and current.faults.is_empty()
    }
  }

  LookAhead { licenses, until, hold_over } = options
  now = Clock.now()
  if until < time.date(now) { return report(2, "--until is in the past") }
  file = commands.print_preview(state, licenses.path(), now, until, hold_over) catch e {
    return report(1, "{e}")
  }

  code: u8 = match file.reading {
    :valid(current) => if current.faults.is_empty() { 0 } else { 1 }
    :unreadable(refusal) => report(1, "the license file can't be read: {refusal.why}")
  }

  for fault in file.reading.faults() { Log.line("{fault}") }
  code
}

// Runs the work until Ctrl-C or SIGTERM cancels it. That needs no cleaning up, since each notice
// was saved before it was sent.
fn until_stopped<E>(work: fn() fails E) {
  // The outer call sets the time limit. The inner one also hears a signal that was ignored when the
  // program started, as Ctrl-C is after a script's `&`.
  _ = sockets.until_signal([:term, :int], time_to_stop, () => {
    sockets.receive_signals([:term, :int], signals => {
      tasks.cancel_when(
        () => work() catch e {
          // A stop also makes the file calls fail.
          if not tasks.is_canceled() { fail e }
        },
        () => { _ = signals.next() },
      )
    })
  })
}
