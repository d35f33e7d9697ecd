// Withdrawals and reinstatements, as licenses expire and are renewed.
import server/scenarios { Peers, becomes_true, checkpoint, main_host, move_clock, set_peer, wait }
import /src/fakes { FakeDistributors }
import /src/main { with_licenses }
import /src/samples { catalog, expired, license, renewal, song }
import ./helpers {
  Stop, changes_at, expect_to_end_with, is_all_settled, renew_germany, start_worker, stop_worker,
  withdrawn, write_licenses,
}

with scenarios, Peers = FakeDistributors {}

test "a recording is withdrawn when its last day ends, and only in those countries" {
  with_licenses([license(song, "DE FR", "2020-01-01", "2027-03-01"), renewal("FR")], () => {
    since = checkpoint()
    move_clock(14h + 59m)
    start_worker()
    wait(55s)
    expect since.outgoing_calls("PUT").is_empty()

    wait(20s)
    expect since.outgoing_calls("PUT").size == 2 and since.output() == ""
    expect becomes_true(2m, () => since.output().lines().size == 2)
    expect withdrawn() == "a DE, b DE"
    expect since.output().contains("Z a: withdraw {song} in DE: done\n")
    expect since.outgoing_calls("PUT").size == 2
  })
}

test "a renewal reinstates a withdrawn recording on its first day" {
  with_licenses([expired("DE FR US")], () => {
    start_worker()
    wait(1m)
    expect Peers.withdrawn.size == 6

    write_licenses([
      expired("DE FR US"),
      renewal("DE"),
      license(song, "FR", "2027-03-02", "2030-12-31"),
    ])
    wait(1m)
    expect withdrawn() == "a FR, a US, b FR, b US"
    move_clock(24h)
    wait(1m)
    expect withdrawn() == "a US, b US"
  })
}

// ## Renewals that race a withdrawal

test "a renewal cancels a withdrawal that couldn't be sent" {
  with_licenses([expired("DE")], () => {
    for name in ["a", "b"] { set_peer(name, :down) }
    start_worker()
    wait(30s)

    renew_germany()
    since = checkpoint()
    for name in ["a", "b"] { set_peer(name, :ok) }
    wait(6m)
    expect since.outgoing_calls("").is_empty() and Peers.notices.is_empty()
  })
}

test "a renewal in the middle of a round stops the withdrawals that are waiting their turn" {
  with_licenses(catalog(30, "2027-02-28"), () => {
    // The first round has 16 calls. The second has 32, and half of them wait for the others.
    for name in ["a", "b"] { set_peer(name, :slow(3s)) }
    since = checkpoint()
    start_worker()
    wait(6s)
    expect since.outgoing_calls("PUT").size == 2 * 32

    write_licenses(catalog(30, "2030-12-31"))
    wait(15s)
    expect since.outgoing_calls("PUT").size == 2 * 32
  })
}

test "a withdrawal on its way is canceled if it can be, and otherwise settles before the reinstatement" {
  with_licenses([expired("DE")], () => {
    since = checkpoint()
    start_worker()
    wait(3s)
    renew_germany()
    wait(2m)
    expect changes_at("a") == [] and since.was_logged("a: withdraw {song} in DE: canceled")
    expect changes_at("b") == ["withdraw", "reinstate"]
  })
}

test "a withdrawal that timed out after it arrived is undone" {
  with_licenses([expired("DE")], () => {
    set_peer("b", :slow(11s))
    start_worker()
    wait(12s)
    expect Peers.notices.any((_, notice) => notice.place == "b {song} DE")

    renew_germany()
    set_peer("b", :ok)
    wait(2m)
    expect changes_at("b") == ["withdraw", "reinstate"]
  })
}

test "a withdrawal that arrives long after the renewal, and a restart, does nothing" {
  with_licenses([expired("DE")], () => {
    set_peer("b", :late(8m))
    start_worker()
    wait(1s)
    main_host().power_loss()

    renew_germany()
    set_peer("b", :ok)
    main_host().start()
    wait(9m)
    expect Peers.notices.size == 2 and is_all_settled() and Peers.history == []
  })
}

test "a reinstatement on its way settles before the next withdrawal" {
  with_licenses([expired("DE")], () => {
    start_worker()
    wait(1m)
    renew_germany()
    expect becomes_true(5s, () => Peers.notices.size == 4)

    write_licenses([expired("DE")])
    wait(2m)
    expect changes_at("b") == ["withdraw", "reinstate", "withdraw"]
    expect withdrawn() == "a DE, b DE"
  })
}

// ## Stops and failures

test "work goes on after a stop at any stage, and no notice is filed twice" {
  with_licenses([expired("DE")], () => {
    start_worker()
    wait(each(0s, 1s, 10s, 1m))
    stop_worker(each(Stop.all))
    main_host().start()
    wait(1m)
    expect withdrawn() == "a DE, b DE" and Peers.notices.size == 2
  })
}

test "whatever fails as a renewal races a withdrawal, the stores end up matching the licenses" {
  with_licenses([], () => {
    start_worker()
    simulate(() => {
      write_licenses([expired("DE FR")])
      wait(3s)
      write_licenses([expired("DE FR"), renewal("DE")])
      wait(3s)
    })

    write_licenses([expired("DE FR"), renewal("DE")])
    expect_to_end_with("a FR, b FR")
  })
}

test "whatever fails as a renewal is made and taken back, the recording ends up withdrawn" {
  with_licenses([expired("DE")], () => {
    start_worker()
    expect becomes_true(1m, () => Peers.withdrawn.size == 2)
    simulate(() => {
      renew_germany()
      wait(5s)
      write_licenses([expired("DE")])
      wait(3s)
    })

    write_licenses([expired("DE")])
    expect_to_end_with("a DE, b DE")
  })
}

test "with flaky distributors, the stores follow the licenses through every change" {
  with_licenses([], () => {
    for name in ["a", "b"] { set_peer(name, :flaky(40)) }
    start_worker()
    for renewed in ["", "DE FR", "FR US", "", "DE US", "JP", "DE JP"] {
      write_licenses([expired("DE FR US JP"), renewal(renewed)])
      wait(25s)
    }

    for name in ["a", "b"] { set_peer(name, :ok) }
    expect_to_end_with("a FR, a US, b FR, b US")
  })
}
