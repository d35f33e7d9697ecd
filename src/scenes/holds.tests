// Listings that are cut short, and held.
import server/scenarios {
  Peers, checkpoint, main_host, move_clock, set_peer, start_command, wait, write_file,
}
import /src/fakes { FakeDistributors }
import /src/main { with_licenses }
import /src/samples { catalog, date, license, numbered, renewal, song }
import ./helpers {
  changes_at, expect_to_end_with, expect_withdrawn, keep_only, restore_all, run_arguments,
  shown_code, start_holding_over, start_worker, status_text, with_five_seen, with_three_held,
  write_licenses,
}

with scenarios, Peers = FakeDistributors {}

test "small cuts are withdrawn with no alert, and aren't counted again" {
  with_five_seen(since => {
    keep_only([3, 4, 5])
    if each(true, false) { expect_withdrawn([1, 2]) } else { wait(3s) }
    keep_only([4, 5])
    expect_withdrawn([1, 2, 3])
    expect since.log_lines() == []
  })
}

test "unless told otherwise, the worker lets a cut of 100 pass, and holds one of 101" {
  cut = catalog(50, "2030-12-31") + [renewal("US")]
  with_licenses(cut + [renewal("JP")], () => {
    start_worker()
    wait(3s)
    kept = each("US JP", "JP")
    write_licenses([renewal(kept)])
    wait(15s)
    expect Peers.notices.size == if kept == "JP" { 0 } else { 200 }
  })
}

test "holds survive any stop, whatever the limit is then" {
  with_licenses([], () => {
    since = checkpoint()
    restore_all()
    worker = start_command("{run_arguments} --hold-over 2")
    wait(3s)
    keep_only([4, 5])
    wait(3s)
    if each(true, false) { worker.signal(:kill) } else { main_host().power_loss() }
    start_holding_over(100)
    expect_withdrawn([])
    expect since.outgoing_calls("").is_empty()
  })
}

fn move_clock_to(day: Str) {
  move_clock(date(day).start_of_day() - date("2027-03-01").start_of_day())
}

test "once their end has passed, held listings are withdrawn with no approval" {
  with_three_held(_ => {
    move_clock_to("2090-12-31")
    expect_withdrawn([])
    move_clock(24h)
    expect_withdrawn([1, 2, 3, 4, 5])
  })
}

test "expiries and reinstatements go on beside a hold" {
  with_three_held(_ => {
    write_licenses([4, 5, 6, 7].map(number => numbered(number, "2027-03-01")))
    wait(3s)
    move_clock(24h)
    expect_withdrawn([4, 5, 6, 7])
    keep_only([4, 5])
    expect_withdrawn([6, 7])
  })
}

test "a held listing's withdrawal that may be on its way is canceled, and never sent again" {
  with_five_seen(_ => {
    for name in ["a", "b"] { set_peer(name, :status(500)) }
    keep_only([2, 3, 4, 5])
    wait(3s)
    restore_all()
    wait(3s)
    keep_only([4, 5])
    wait(3s)

    since = checkpoint()
    if each(true, false) { write_file("licenses.json", "") }
    for name in ["a", "b"] { set_peer(name, :ok) }
    expect_withdrawn([])
    expect since.outgoing_calls("").size == 2 and since.outgoing_calls("POST").size == 2
  })
}

test "a held listing's reinstatement is canceled, and isn't undone if that's too late" {
  with_five_seen(_ => {
    keep_only([2, 3, 4, 5])
    expect_withdrawn([1])
    Peers.is_stuck = true
    restore_all()
    wait(3s)
    keep_only([4, 5])
    wait(3s)
    Peers.is_stuck = false
    expect_to_end_with("a DE")
    expect changes_at("a") == ["withdraw"] and changes_at("b") == ["withdraw", "reinstate"]
  })
}

test "any number of expiries on one day go out, with no hold" {
  with_licenses(catalog(20, "2027-03-01"), () => {
    since = checkpoint()
    start_holding_over(0)
    wait(3s)
    move_clock(15h)
    wait(1m)
    expect Peers.withdrawn.size == 80 and since.log_lines() == []
  })
}

test "status ends with the holds in order, and one code" {
  listed = [
    numbered(3),
    numbered(2, "2030-06-30"),
    license(song, "FR DE", "2020-01-01", "2090-12-31"),
  ]
  with_licenses(listed, () => {
    start_holding_over(2)
    wait(3s)
    keep_only([3])
    wait(3s)
    expect status_text() == """
      a: 4 on sale, 0 withdrawn, 0 open
      b: 4 on sale, 0 withdrawn, 0 open
      held a: GBAYE2700001 in DE, was licensed through 2090-12-31
      held a: GBAYE2700001 in FR, was licensed through 2090-12-31
      held a: GBAYE2700002 in DE, was licensed through 2030-06-30
      held b: GBAYE2700001 in DE, was licensed through 2090-12-31
      held b: GBAYE2700001 in FR, was licensed through 2090-12-31
      held b: GBAYE2700002 in DE, was licensed through 2030-06-30
      approve with {shown_code()}\n
      """
  })
}

test "a hold doesn't outlast its end, even with the worker stopped or the file unreadable" {
  with_three_held(since => {
    is_stopped = each(true, false)
    if is_stopped { main_host().kill() } else { write_file("licenses.json", "") }
    move_clock_to("2090-12-31")
    wait(3s)
    expect status_text().count("held") == 6
    move_clock(24h)
    wait(3s)
    expect status_text().lines().size == 2
    expect since.was_logged("RESOLVED a: no listing is held") == not is_stopped
  })
}

test "whatever fails as a large cut is read, nothing is sent" {
  with_five_seen(since => {
    keep_only([4, 5])
    simulate(() => wait(4s))
    wait(1m)
    expect status_text().count("held") == 6 and since.outgoing_calls("").is_empty()
  })
}
