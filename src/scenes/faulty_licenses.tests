// What a faulty license leaves in doubt. Its alert is in alerts/files.tests.
import server/scenarios { Peers, checkpoint, main_host, move_clock, set_peer, wait }
import /src/fakes { FakeDistributors }
import /src/main { with_licenses }
import /src/samples { expired, fault_line, license, misspelled, numbered, renewal, song }
import ./helpers {
  approve_shown, at_both, changes_at, expect_to_end_with, expect_withdrawn, keep_only, previewed,
  renew_germany, start_holding_over, start_worker, status_text, with_five_seen, with_three_held,
  write_licenses,
}

with scenarios, Peers = FakeDistributors {}

// A renewal in Germany, with each kind of mistake.
fn faulty_renewal() -> Text {
  each(
    renewal("DE UK"),
    renewal("de"),
    renewal("DE DE"),
    license(song, "DE", "01/03/2027", "2030-12-31"),
    license(song, "DE", "2027-03-01", "2030-02-30"),
    license(song, "DE", "2072-03-01", "2030-12-31"),
  )
}

test "a faulty renewal keeps its recording on sale until it's deleted, and then reinstates nothing" {
  listed = [expired("DE"), faulty_renewal()]
  with_licenses(listed, () => {
    since = checkpoint()
    start_worker()
    wait(1m)
    expect since.outgoing_calls("").is_empty() and status_text().count("0 open") == 2

    write_licenses([expired("DE")])
    expect_withdrawn([1])
    write_licenses(listed)
    expect_withdrawn([1])
    expect Peers.notices.size == 2

    write_licenses(listed + [renewal("DE")])
    expect_withdrawn([])
  })
}

test "a faulty renewal cancels a withdrawal, and doesn't undo it if that's too late" {
  with_licenses([expired("DE")], () => {
    is_sent = each(true, false)
    if not is_sent { set_peer("b", :down) }
    start_worker()
    wait(3s)
    write_licenses([expired("DE"), renewal("DE UK")])
    set_peer("b", :ok)
    expect_to_end_with(if is_sent { "b DE" } else { "" })
    expect changes_at("a") == [] and status_text().count("0 open") == 2
  })
}

test "a reinstatement is canceled if its license turns faulty" {
  with_licenses([expired("DE")], () => {
    start_worker()
    expect_withdrawn([1])
    Peers.is_stuck = true
    renew_germany()
    wait(3s)
    write_licenses([expired("DE"), renewal("DE UK")])
    wait(3s)
    Peers.is_stuck = false
    expect_to_end_with("a DE")
    expect changes_at("a") == ["withdraw"] and changes_at("b") == ["withdraw", "reinstate"]
  })
}

test "licenses that turn faulty hold nothing up, and are cut short if they're then deleted" {
  with_five_seen(_ => {
    write_licenses([misspelled(1), misspelled(2), misspelled(3), numbered(5)])
    expect_withdrawn([4])
    expect status_text().count("held") == 0

    main_host().power_loss()
    keep_only([5])
    main_host().start()
    expect_withdrawn([4])
    expect status_text().count("was licensed through 2090-12-31") == 6
  })
}

test "a faulty license doesn't end a hold, and an approval doesn't override it" {
  with_three_held(_ => {
    write_licenses([misspelled(1), numbered(4), numbered(5)])
    wait(3s)
    expect status_text().count("held") == 6
    approve_shown()
    expect_withdrawn([2, 3])
  })
}

test "a listing that's in doubt expires when its faulty license does, even before its saved end" {
  with_licenses([numbered(1), numbered(2)], () => {
    start_holding_over(0)
    wait(3s)
    write_licenses([license(song, "UK", "2020-01-01", "2027-03-01"), numbered(2)])
    expect_withdrawn([])
    main_host().kill()
    expect previewed("2090-12-31", hold_over: 0, faults: [fault_line(0, 1)])
      == at_both("2027-03-02", ["withdraw {song} in DE"])

    main_host().start()
    move_clock(24h)
    expect_withdrawn([1])
  })
}
