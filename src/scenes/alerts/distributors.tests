// The alerts about a distributor that's silent, or that leaves a notice open or cancels it.
import server/scenarios {
  PeerResponse, Peers, becomes_true, checkpoint, main_host, move_clock, set_peer, wait,
}
import /src/fakes { FakeDistributors, Quota }
import /src/main { with_licenses }
import /src/samples { expired, renewal, song }
import ../helpers {
  asking_for_pause, count_logged, expect_to_end_with, renew_germany, start_worker, withdrawn,
  write_licenses,
}

with scenarios, Peers = FakeDistributors {}

// ## Silence

test "a person is told when a distributor hasn't answered for 15 minutes, and when it's back" {
  with_licenses([expired("DE")], () => {
    set_peer("a", each(PeerResponse.down, PeerResponse.stall, PeerResponse.status(401)))
    since = checkpoint()
    start_worker()
    wait(14m)
    expect since.log_lines() == [] and withdrawn() == "b DE"
    wait(2m)
    expect since.log_lines().size == 1
      and since.was_logged("ALERT a: the distributor isn't answering")

    set_peer("a", :ok)
    wait(7m)
    expect since.was_logged("RESOLVED a") and withdrawn() == "a DE, b DE"
    expect since.places_reached("token-a") == [:peer("a")]
  })
}

test "wherever a distributor stops answering, a person is told 15 minutes later, and no sooner" {
  with_licenses([expired("DE FR")], () => {
    Peers.is_stuck = true
    response = asking_for_pause(503, pause_seconds: each(0, 600, 3600))
    Peers.quota = Quota { answers: each(0..4), refusal: response, delay_ms: 0 }
    since = checkpoint()
    start_worker()
    expect becomes_true(1m, () => not Peers.refused_at.is_empty())

    wait(14m + 55s)
    expect since.log_lines() == []
    wait(10s)
    expect count_logged(since, "ALERT a: the distributor isn't answering") == 1
  })
}

test "a distributor that goes away for an hour during a round is reported after 15 minutes" {
  with_licenses([expired("DE FR")], () => {
    Peers.quota = Quota { answers: 1, refusal: asking_for_pause(503, 3600), delay_ms: 0 }
    since = checkpoint()
    start_worker()
    wait(14m)
    expect since.log_lines() == []
    wait(2m)
    expect count_logged(since, "ALERT a: the distributor isn't answering") == 1
  })
}

test "a distributor that's silent about a reinstatement is reported too" {
  with_licenses([expired("DE")], () => {
    since = checkpoint()
    start_worker()
    wait(1m)
    set_peer("a", :stall)
    renew_germany()
    wait(16m)
    expect count_logged(since, "ALERT a: the distributor isn't answering") == 1
  })
}

test "the alert about a silent distributor ends when a renewal leaves nothing to send" {
  with_licenses([expired("DE")], () => {
    set_peer("a", :down)
    since = checkpoint()
    start_worker()
    wait(16m)
    renew_germany()
    wait(5s)
    expect count_logged(since, "ALERT a") == 1 and count_logged(since, "RESOLVED a") == 1
  })
}

test "a distributor that answers one call before each pause isn't silent" {
  with_licenses([expired("DE FR US")], () => {
    Peers.is_stuck = true
    since = checkpoint()
    start_worker()
    for _ in 0..3 {
      Peers.quota = Quota { answers: 1, refusal: asking_for_pause(429, 600), delay_ms: 0 }
      wait(10m)
    }

    expect Peers.refused_at.size >= 3 and since.log_lines() == []
  })
}

test "a distributor that answers some calls isn't silent, even if nothing gets done" {
  with_licenses([expired("DE FR")], () => {
    Peers.is_stuck = true
    Peers.failing_country = "FR"
    since = checkpoint()
    start_worker()
    wait(40m)
    expect since.log_lines() == [] and Peers.notices.size == 2
  })
}

// ## Notices that are overdue

test "a notice that the distributor has left pending is reported after just a day" {
  with_licenses([expired("DE")], () => {
    Peers.is_stuck = true
    since = checkpoint()
    start_worker()
    wait(1s)
    move_clock(23h + 59m)
    wait(55s)
    expect since.log_lines() == []
    wait(10s)
    expect count_logged(since, "notices still open after a day: 1") == 2

    Peers.is_stuck = false
    wait(6m)
    expect count_logged(since, "no notice is overdue") == 2
  })
}

test "a person is told of a notice that's still open after a day" {
  with_licenses([expired("DE")], () => {
    set_peer("a", :down)
    since = checkpoint()
    start_worker()
    wait(1m)
    move_clock(23h)
    wait(5s)
    expect since.log_lines() == []
    move_clock(1h)
    wait(1m)
    expect count_logged(since, "ALERT a: notices still open after a day: 1") == 1
    expect count_logged(since, "ALERT b") == 0
  })
}

// ## Notices that are rejected

test "a rejected withdrawal is reported, and tried again an hour later" {
  with_licenses([expired("DE")], () => {
    Peers.rejects = true
    since = checkpoint()
    start_worker()
    wait(58m)
    expect since.was_logged(
      "ALERT a: the notice to withdraw {song} in DE was rejected: \"legal hold\""
    )
    expect Peers.notices.size == 2

    Peers.rejects = false
    wait(5m)
    expect withdrawn() == "a DE, b DE"
  })
}

// ## Notices that come back canceled

fn canceled_alert(name: Str, action: Str, country: Str) -> Text {
  "ALERT {name}: the notice to {action} {song} in {country} was canceled"
}

test "a distributor that cancels every withdrawal is reported hourly for each listing, and retried" {
  with_licenses([expired("DE FR")], () => {
    Peers.cancels_unasked = true
    since = checkpoint()
    start_worker()
    for (time, alerts) in [(1s, 1), (59m, 1), (7m, 2)] {
      wait(time)
      expect since.log_lines().size == 2 * alerts
      for country in ["DE", "FR"] {
        expect count_logged(since, canceled_alert("a", "withdraw", country)) == alerts
      }
    }

    // The waits are from half to all of 5, 10, 20, 40, 80 and 160 seconds, and then of 5 minutes.
    expect 19 <= Peers.notices.count((_, notice) => notice.place == "a {song} DE") <= 32
    Peers.cancels_unasked = false
    expect_to_end_with("a DE, a FR, b DE, b FR")
  })
}

// What became of the worker's last attempt to cancel a notice for the listing.
table Asking              | is_asked: Bool {
  not_tried               | false
  could_not_connect       | false
  about_an_earlier_notice | false
  before_a_restart        | false
  unanswered              | true
  too_late                | true
}

test "a notice that comes back canceled is reported just if this run didn't ask to cancel it" {
  with_licenses([expired("DE")], () => {
    (action, asking) = (each("withdraw", "reinstate"), each(Asking.all))
    (wanted, unwanted) = if action == "withdraw" {
      ([expired("DE")], [renewal("DE")])
    } else {
      ([renewal("DE")], [expired("DE")])
    }

    since = checkpoint()
    start_worker()
    if action == "reinstate" { wait(1m) }
    Peers.is_stuck = true
    write_licenses(wanted)
    wait(3s)

    name = if asking is :too_late { "b" } else { "a" }
    if asking is :could_not_connect { set_peer(name, :down) }
    if asking is :before_a_restart | :unanswered { set_peer(name, :status(500)) }
    if asking is not :not_tried { write_licenses(unwanted) }
    wait(3s)
    write_licenses(wanted)
    if asking is :before_a_restart {
      main_host().kill()
      main_host().start()
    }

    set_peer(name, :ok)
    wait(20s)
    expect since.log_lines() == []

    Peers.cancel_pending(name)
    Peers.is_stuck = false
    expect_to_end_with(if action == "withdraw" { "a DE, b DE" } else { "" })
    expected = if asking.is_asked { 0 } else { 1 }
    expect since.log_lines().size == expected
    expect count_logged(since, canceled_alert(name, action, "DE")) == expected
  })
}

test "the hour between alerts about a listing outlasts its notices, and is each distributor's own" {
  with_licenses([expired("DE")], () => {
    Peers.cancels_unasked = true
    since = checkpoint()
    start_worker()
    wait(1s)
    Peers.cancel_pending("b")
    for listed in [expired("DE"), renewal("DE"), expired("DE")] {
      write_licenses([listed])
      wait(1m)
    }

    for name in ["a", "b"] {
      expect count_logged(since, canceled_alert(name, "withdraw", "DE")) == 1
    }
  })
}
