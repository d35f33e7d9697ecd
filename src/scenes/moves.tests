// Each ledger keeps its distributor's address, until `moved` gives it another.
import server/scenarios {
  CommandResult, Peers, check_concurrent, checkpoint, main_host, peer_address, read_file_bytes,
  run_command, set_peer, start_command, wait, write_file,
}
import /src/fakes { FakeDistributors }
import /src/main { with_bare_machine, with_licenses }
import /src/samples { expired, from_hex, renewal, song }
import ./helpers {
  expect_to_end_with, moved, refusal_of, renew_germany, run_arguments, start_worker,
  stop_with_withdrawals_pending, withdrawn, write_licenses,
}

with scenarios, Peers = FakeDistributors {}

// Returns a `run` command with these two peers as A and B. `suffix` is added to B's address.
fn run_against(a: Str, b: Str, suffix: Str = "") -> Text {
  "DISTRIBUTOR_A_URL={peer_address(a)} DISTRIBUTOR_A_TOKEN=token-{a} "
    + "DISTRIBUTOR_B_URL={peer_address(b)}{suffix} DISTRIBUTOR_B_TOKEN=token-{b} {run_arguments}"
}

test "swapped settings don't send a cancellation to the wrong distributor" {
  with_licenses([expired("DE")], () => {
    stop_with_withdrawals_pending()
    renew_germany()
    message = refusal_of(run_against("b", "a"))
    expect message.contains("distributor a")
    expect message.contains(peer_address("a")) and message.contains(peer_address("b"))

    main_host().start()
    expect_to_end_with("")
  })
}

test "whichever addresses are set, the worker only runs with those of its first run" {
  with_licenses([expired("DE")], () => {
    // The first calls have only just left.
    start_worker()
    wait(1s)
    main_host().kill()

    (a, b, suffix) = (each("a", "b", "c"), each("b", "a", "c"), each("", "//", "/v2"))
    command = run_against(a, b, suffix)
    if a == b and suffix != "/v2" {
      expect refusal_of(command, exit_code: 2).contains("same address")
    } else if a != "a" or b != "b" or suffix == "/v2" {
      name = if a != "a" { "a" } else { "b" }
      setting = if a != "a" { peer_address(a) } else { peer_address(b) + suffix.trim_suffix("//") }
      message = refusal_of(command)
      expect message.contains("distributor {name}") and not message.contains("token-")
      expect message.contains(peer_address(name)) and message.contains(setting)
    } else {
      worker = start_command(command)
      expect worker.wait_for_exit(1m) is none and withdrawn() == "a DE, b DE"
      worker.signal(:kill)
    }
  })
}

test "a setting that ends in two slashes is called at its saved address" {
  with_licenses([expired("DE")], () => {
    since = checkpoint()
    worker = start_command(run_against("a", "b", "/v2//"))
    wait(1s)
    expect since.outgoing_calls("PUT /v2/notices/").size == 1
    worker.signal(:kill)
  })
}

test "a new ledger takes no address from a run that the other ledger refuses" {
  with_licenses([expired("DE")], () => {
    new = each("state/a.ledger", "state/b.ledger")
    empty = read_file_bytes(new) else panic("init made it")
    stop_with_withdrawals_pending()
    write_file(new, empty)
    expect refusal_of(run_against("b", "a")).contains("but its ledger is for")
  })
}

test "a ledger from the last release keeps its notice, and takes its address before any call" {
  with_licenses([expired("DE")], () => {
    hex = "43524331243a5ae9815dae6282fc1d40b04c47424159453237303030303142444582a231d13d0183d85d4e85"
      + "10a1621f204691015780cbe71fa381de422549259ac08c1c1efdfc0d1c656406"
    write_file("state/a.ledger", from_hex(hex))
    set_peer("a", :stall)
    since = checkpoint()
    start_worker()
    wait(1s)
    expect since.outgoing_calls("PUT /notices/e7cb8057-0191-4620-9a25-492542de81a3").size == 1

    main_host().kill()
    expect refusal_of(run_against("c", "b")).contains(peer_address("a"))
  })
}

test "tokens can change, and are never saved or printed" {
  with_licenses([expired("DE")], () => {
    since = checkpoint()
    stop_with_withdrawals_pending()
    Peers.token_prefix = "new-token"
    worker = start_command(
      "DISTRIBUTOR_A_TOKEN=new-token-a DISTRIBUTOR_B_TOKEN=new-token-b {run_arguments}"
    )
    expect worker.wait_for_exit(1m) is none and withdrawn() == "a DE, b DE"
    worker.signal(:kill)
    expect not since.was_logged("token-") and scenarios.count_writes_containing("token-") == 0
  })
}

// ## A distributor that moves

test "moved needs no settings, and refuses the other ledger's address or an unknown distributor" {
  with_bare_machine(() => {
    expect run_command("init --state state") == CommandResult {}
    for _ in 0..2 {
      expect run_command(moved("a", "https://a2.example")) == CommandResult {}
    }

    expect refusal_of(moved("b", "https://a2.example/"))
      == "takedown: \"https://a2.example\" is the address of distributor a\n"
    expect refusal_of(moved("c", "https://c.example"), exit_code: 2).contains("--distributor")
    expect run_command("status --state state") == CommandResult {
      stdout: "a: 0 on sale, 0 withdrawn, 0 open\nb: 0 on sale, 0 withdrawn, 0 open\n",
    }

    expect refusal_of("status --state stat").contains("a.ledger")
  })
}

test "a move's trailing slashes aren't part of the address" {
  with_licenses([], () => {
    expect run_command(moved("a", "https://a.example/v2///")) == CommandResult {}
    expect refusal_of(moved("b", "https://a.example/v2")).contains("a.example/v2")
  })
}

test "after a move, the listings are kept, and an open notice is followed up at the new address" {
  with_licenses([expired("DE FR US"), renewal("DE US")], () => {
    start_worker()
    wait(1m)
    write_licenses([expired("DE FR US"), renewal("US")])
    wait(5s)
    main_host().send_sigterm()
    before = run_command("status --state state")
    expect before.stdout.starts_with("a: 1 on sale, 1 withdrawn, 1 open")

    expect run_command(moved("a", peer_address("c") + "/")) == CommandResult {}
    expect run_command("status --state state") == before
    expect refusal_of(run_arguments).contains(peer_address("c"))

    // The distributor takes its notices with it.
    Peers.notices =
      Map.of_pairs(Peers.notices.map((key, notice) => (key.replace("a ", "c "), copy notice)))
    since = checkpoint()
    worker = start_command(run_against("c", "b"))
    wait(1m)
    expect worker.stdout().contains("a: withdraw {song} in DE: done")
    expect since.outgoing_calls("").all(call => call.peer != "a") and Peers.notices.size == 4
    worker.signal(:kill)
  })
}

test "two moves at once can't give both ledgers the same address" {
  with_licenses([], () => {
    check_concurrent(moved("a", "https://c.example"), moved("b", "https://c.example"), busy: [
      "another worker",
    ])
  })
}

test "a move that's cut short loses no pending work" {
  with_licenses([expired("DE")], () => {
    stop_with_withdrawals_pending()
    before = run_command("status --state state")
    main_host().edit_disk(disk => {
      for name in ["a", "b"] {
        disk.write_file("copy/{name}.ledger", copy disk.files["state/{name}.ledger"])
      }
    })

    simulate(() => {
      _ = run_command("moved --state copy --distributor a --to https://a2.example")
    })

    expect run_command("status --state copy") == before
  })
}

test "a URL that run refuses as a setting makes moved exit with 2 too" {
  with_licenses([], () => {
    url = each(
      "",
      "a.example",
      "http://a.example",
      "https://a.example/../x",
      "https://ann:pw@a.example",
    )
    message = refusal_of(moved("a", url), exit_code: 2)
    expect message.contains("https") and not message.contains("ann:pw")
    expect not refusal_of("DISTRIBUTOR_A_URL={url} {run_arguments}", exit_code: 2)
      .contains("ann:pw")
  })
}
