// Only one worker at a time uses a state folder.
import io
import server/scenarios {
  CommandResult, Peers, main_host, remove_file, run_command, start_command, wait, write_file,
}
import /src/fakes { FakeDistributors }
import /src/main { with_licenses }
import /src/samples { expired, renewal }
import ./helpers {
  approve_shown, expect_withdrawn, moved, previewed, refusal_of, run_arguments, start_worker,
  with_three_held, write_licenses,
}

with scenarios, Peers = FakeDistributors {}

test "a second worker refuses to share the state" {
  with_licenses([], () => {
    start_worker()
    second = run_command(run_arguments)
    expect second.exit_code == 1 and second.stderr.contains("another worker is using")
  })
}

test "init is refused while a worker is running, even if its ledgers were removed" {
  with_licenses([renewal("DE")], () => {
    start_worker()
    wait(3s)
    expect refusal_of("init --state state").contains("already")
    for name in ["a", "b"] { remove_file("state/{name}.ledger") }
    expect refusal_of("init --state state").contains("another worker is using")
  })
}

test "moved is refused while a worker is running" {
  with_licenses([renewal("DE")], () => {
    start_worker()
    wait(3s)
    expect refusal_of(moved("a", "https://a2.example")).contains("another worker is using")
  })
}

test "removing the lock file doesn't let a second worker send its own withdrawal" {
  with_licenses([renewal("DE")], () => {
    start_worker()
    wait(3s)
    remove_file("state/lock")
    second = start_command(run_arguments)
    expect second.wait_for_exit(5s) == 1

    write_licenses([expired("DE")])
    expect_withdrawn([1])
    expect Peers.notices.size == 2
  })
}

type LockFate = left_alone | removed | replaced | made_a_folder

fn meet_fate(fate: LockFate) {
  if fate is :left_alone { return }
  main_host().run_function(() => io.remove("state/lock") catch e { panic("{e}") })
  if fate is :replaced { write_file("state/lock", "left behind") }
  if fate is :made_a_folder { write_file("state/lock/note", "") }
}

test "whatever becomes of the files in a worker's folder, no other command takes it over" {
  with_licenses([renewal("DE")], () => {
    start_worker()
    wait(3s)
    meet_fate(each(LockFate.all))
    state = each("state", "./state/")
    for command in [
      "run --licenses licenses.json",
      "moved --distributor a --to https://a2.example",
    ] {
      expect refusal_of("{command} --state {state}").contains("another worker is using")
    }

    expect refusal_of("init --state {state}").contains("already")
    for name in ["a", "b"] { remove_file("state/{name}.ledger") }
    expect refusal_of("init --state {state}").contains("another worker is using")
  })
}

test "whatever becomes of the lock file, holds can be previewed and approved beside the worker" {
  with_three_held(_ => {
    meet_fate(each(LockFate.all))
    expect previewed("2027-03-01").size == 6
    approve_shown()
    expect_withdrawn([1, 2, 3])
  })
}

test "a killed worker leaves nothing to clear, and nor does a lock file that's left behind" {
  with_licenses([expired("DE")], () => {
    worker = start_command(run_arguments)
    wait(3s)
    meet_fate(each(LockFate.left_alone, LockFate.removed, LockFate.replaced))
    worker.signal(:kill)
    start_worker()
    expect_withdrawn([1])

    write_file("other/lock", "left behind")
    expect run_command("init --state other") == CommandResult {}
  })
}

// This is all that a worker of an earlier release locks.
fn earlier_lock() -> io.Lock? {
  main_host().run_function(() => io.lock("state/lock", 0s) catch _ { none })
}

test "a worker and one of an earlier release keep each other out" {
  with_licenses([renewal("DE")], () => {
    earlier = earlier_lock() else panic("nobody has the lock")
    for command in [run_arguments, moved("a", "https://a2.example")] {
      expect refusal_of(command).contains("another worker is using")
    }

    _ = take earlier
    start_worker()
    wait(3s)
    expect earlier_lock() is none
  })
}
