// Starting the ledgers, showing them, and what happens when one is old, damaged or lost.
import server/scenarios {
  CommandResult, Peers, check_concurrent, checkpoint, main_host, read_file, read_file_bytes,
  remove_file, run_command, set_disk_fault, set_peer, start_command, wait, write_file,
}
import /src/fakes { FakeDistributors }
import /src/main { with_bare_machine, with_licenses }
import /src/samples {
  expired, from_hex, renewal, saved_a_ledger, saved_approvals, saved_b_ledger, song,
}
import ./helpers {
  approval, expect_to_end_with, refusal_of, renew_germany, run_arguments, start_worker, status_text,
  write_licenses,
}

with scenarios, Peers = FakeDistributors {}

// ## init and status

test "init makes the folder and two empty ledgers, with no settings" {
  with_bare_machine(() => {
    expect run_command("init --state new/state") == CommandResult {}
    main_host().power_loss()
    main_host().start()
    expect run_command("status --state new/state") == CommandResult {
      stdout: "a: 0 on sale, 0 withdrawn, 0 open\nb: 0 on sale, 0 withdrawn, 0 open\n",
    }

    expect refusal_of("init --state new/state").contains("already")
  })
}

test "init changes nothing if either ledger exists, even a damaged one" {
  with_bare_machine(() => {
    write_file("state/{each("a", "b")}.ledger", "damaged")
    expect refusal_of("init --state state").contains("already")
  })
}

test "of two inits at once, only one succeeds" {
  with_bare_machine(() => {
    check_concurrent("init --state state", "init --state state", busy: ["another worker"])
  })
}

test "status shows where each distributor stands" {
  with_licenses([expired("DE FR"), renewal("FR")], () => {
    expect run_command("status --state stat").exit_code == 1
    set_peer("b", :down)
    start_worker()
    wait(1m)

    lines = status_text().lines().map(line => copy line)
    expect lines.size == 3
    expect lines[0] == "a: 1 on sale, 1 withdrawn, 0 open"
    expect lines[1] == "b: 1 on sale, 0 withdrawn, 1 open"
    expect lines[2].starts_with("  withdraw {song} in DE: notice ")
  })
}

// ## Files that an earlier build saved

test "an earlier build's ledgers, approvals and approval code still work" {
  with_bare_machine(() => {
    write_file("state/a.ledger", from_hex(saved_a_ledger))
    write_file("state/b.ledger", from_hex(saved_b_ledger))
    expect status_text().ends_with("approve with d9a5de9122459204\n")

    if each(true, false) {
      write_file("state/approvals", from_hex(saved_approvals))
    } else {
      expect run_command(approval("d9a5de9122459204")) == CommandResult {}
    }

    expect status_text().count("2 on sale, 0 withdrawn, 1 open") == 2
    expect status_text().count("held") == 0
  })
}

// ## Ledgers that can't be used

test "status names a damaged ledger" {
  with_licenses([], () => {
    write_file("state/a.ledger", "rubbish")
    expect refusal_of("status --state state") == "takedown: \"state/a.ledger\" is damaged\n"
  })
}

test "a damaged ledger stops the worker, and is left as it is" {
  with_licenses([], () => {
    write_file("state/b.ledger", "rubbish")
    result = run_command(run_arguments)
    expect result.exit_code == 1 and result.stderr.contains(`"state/b.ledger" is damaged`)
    expect read_file("state/b.ledger") == "rubbish"
  })
}

test "a ledger that can't be read stops the worker, and is left as it is" {
  with_licenses([expired("DE")], () => {
    start_worker()
    wait(3s)
    main_host().kill()

    saved = read_file_bytes("state/b.ledger")
    main_host().edit_disk(disk => { disk.denied = ["state/b.ledger"] })
    expect start_command(run_arguments).wait_for_exit(1m) == 1
    main_host().edit_disk(disk => { disk.denied = [] })
    expect saved is not none and read_file_bytes("state/b.ledger") == saved
  })
}

test "a worker that can't save at the start exits with 1, and makes no call" {
  with_licenses([expired("DE")], () => {
    start_worker()
    wait(3s)
    main_host().kill()

    since = checkpoint()
    set_disk_fault(:full)
    worker = start_command(run_arguments)
    expect worker.wait_for_exit(1m) == 1 and worker.stderr().contains(".ledger")
    expect since.outgoing_calls("").is_empty()
  })
}

// ## Ledgers that are lost

test "a worker whose ledger was removed doesn't take a withdrawn recording to be on sale" {
  with_licenses([expired("DE")], () => {
    start_worker()
    wait(1m)
    main_host().send_sigterm()
    remove_file("state/a.ledger")
    renew_germany()

    worker = start_command(run_arguments)
    expect worker.wait_for_exit(1m) == 1 and worker.stderr().contains("state/a.ledger")
    expect run_command("status --state state").exit_code == 1
  })
}

test "whichever ledgers are missing, each command names just those, and creates and sends nothing" {
  with_licenses([expired("DE")], () => {
    start_worker()
    wait(3s)
    main_host().kill()
    missing = each("a", "b", "a b")
    for name in missing.words() { remove_file("state/{name}.ledger") }
    remove_file("state/lock")

    command = each(
      "run --licenses licenses.json",
      "status",
      "preview --licenses licenses.json --until 2091-01-01",
      "approve --code abc123",
      "moved --distributor a --to https://a2.example",
    )
    for name in ["a", "b"] {
      expect refusal_of("{command} --state state").contains("state/{name}.ledger")
        == missing.contains(name)
      expect refusal_of("{command} --state typo").contains("typo/{name}.ledger")
    }

    expect not main_host().edit_disk(disk => disk.is_folder("typo"))
  })
}

test "a ledger that's lost for good can be replaced as README.md says" {
  with_licenses([renewal("DE")], () => {
    start_worker()
    wait(3s)
    main_host().send_sigterm()
    remove_file("state/a.ledger")

    expect run_command("init --state spare") == CommandResult {}
    write_file("state/a.ledger", read_file_bytes("spare/a.ledger") else panic("init made it"))
    write_licenses([expired("DE")])
    main_host().start()
    expect_to_end_with("a DE, b DE")
  })
}
