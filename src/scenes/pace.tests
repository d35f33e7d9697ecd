// How many calls go to a distributor, and when.
import server/scenarios {
  Behavior, Peers, becomes_true, checkpoint, move_clock, remove_file, set_disk_fault, set_peer,
  set_peer_behavior, wait, write_file,
}
import /src/fakes { FakeDistributors, Quota }
import /src/main { with_licenses }
import /src/samples { catalog, expired, license, song }
import ./helpers {
  asking_for_pause, is_all_settled, renew_germany, start_worker, withdrawn, write_licenses,
}

with scenarios, Peers = FakeDistributors {}

test "many recordings are handled at once, and a distributor that hangs doesn't hold up the other" {
  with_licenses(catalog(20, "2027-02-28"), () => {
    set_peer("a", :stall)
    set_peer("b", :slow(3s))
    start_worker()

    // One at a time, the notices alone would take two minutes.
    wait(90s)
    expect Peers.withdrawn.size == 40

    set_peer("a", :ok)
    expect becomes_true(5m, () => Peers.withdrawn.size == 80)
  })
}

test "a call is given 10 seconds" {
  with_licenses([expired("DE")], () => {
    set_peer("a", :slow(9500ms))
    set_peer("b", :slow(10500ms))
    since = checkpoint()
    start_worker()
    wait(3m)
    expect since.output().lines().size == 1
    expect since.output().contains("a: withdraw {song} in DE: done")
  })
}

test "a round starts no call after 5 seconds, so a backlog can't hold up a cancellation" {
  with_licenses(
    catalog(120, "2027-02-28") + [license(song, "DE", "2027-03-02", "2030-12-31")],
    () => {
      since = checkpoint()
      start_worker()
      wait(5s)
      expect since.outgoing_calls("PUT").size == 2 * (16 + 32 + 64)

      // The next round has 128 calls and begins at 6 s. Two batches start in time, and end at 14 s.
      for name in ["a", "b"] { set_peer(name, :slow(4s)) }
      wait(6s)
      move_clock(24h)  // The renewal begins, with no edit to the file.
      wait(4500ms)
      expect since.outgoing_calls("").size == 2 * (16 + 32 + 64 + 32)
      wait(1s)
      expect since.outgoing_calls("POST").size == 2
    },
  )
}

test "a cancellation that came too late is repeated at the pace of a poll" {
  with_licenses([expired("DE")], () => {
    Peers.is_stuck = true
    start_worker()
    wait(3s)
    since = checkpoint()
    renew_germany()

    // The waits are from half to all of 5, 10, 20, 40 and 80 seconds.
    wait(1m)
    expect 4 <= since.outgoing_calls("POST").count(call => call.peer == "b") <= 5
  })
}

// ## Retry-After

test "a distributor that asks for a pause gets one" {
  with_licenses([expired("DE")], () => {
    set_peer_behavior("a", Behavior { response: :status(429), headers: [("retry-after", "120")] })
    since = checkpoint()
    start_worker()
    wait(115s)
    expect since.outgoing_calls("PUT").count(call => call.peer == "a") == 1

    set_peer_behavior("a", Behavior {})
    wait(1m)
    expect withdrawn() == "a DE, b DE"
  })
}

test "a pause that's asked for during a round holds the calls that are waiting their turn" {
  with_licenses(catalog(60, "2027-02-28"), () => {
    start_worker()
    wait(3s)

    // The next round has 64 calls, and 16 of them leave before the first response comes.
    busy = Behavior { response: :status(429), headers: [("retry-after", "120")], delay: 1s }
    set_peer_behavior("a", busy)
    since = checkpoint()
    wait(115s)
    expect since.outgoing_calls("").count(call => call.peer == "a") == 16

    set_peer_behavior("a", Behavior {})
    expect becomes_true(2m, () => Peers.withdrawn.size == 240)
  })
}

test "a distributor that asks for a week's pause is called again after an hour" {
  with_licenses([expired("DE")], () => {
    week = "{7 * 24 * 3600}"
    set_peer_behavior("a", Behavior { response: :status(503), headers: [("retry-after", week)] })
    since = checkpoint()
    start_worker()
    wait(1m)
    set_peer_behavior("a", Behavior {})
    wait(58m)
    expect withdrawn() == "b DE" and since.was_logged("ALERT a: the distributor isn't answering")

    wait(3m)
    expect withdrawn() == "a DE, b DE"
  })
}

// The first round's calls all leave at once, so these put the trouble in a later one. By then there
// may be sends, polls or cancellations waiting their turn.
type Answers = Int where 16 <= it <= 150

type Latency = Int where 1 <= it <= 2000  // in milliseconds

type Pause = Int where 1 <= it <= 120  // in seconds

test "whenever a distributor asks for a pause, no call leaves during it, and the work then goes on" (
  answers: Answers,
  latency: Latency,
  pause: Pause,
  is_renewed: Bool,
) {
  with_licenses(catalog(30, "2027-02-28"), () => {
    Peers.quota = Quota { answers, refusal: asking_for_pause(429, pause), delay_ms: latency }
    start_worker()
    wait(15s)
    if is_renewed { write_licenses(catalog(30, "2030-12-31")) }
    wait(45s)

    // A call that had left before the response came may take a moment to arrive.
    for refused in Peers.refused_at {
      heard = refused + Duration.from_ms(latency)
      expect not Peers.refused_at.any(at => heard + 5ms < at < heard + Duration.from_seconds(pause))
    }

    Peers.quota = none
    expected = if is_renewed { 0 } else { 120 }
    expect becomes_true(10m, () => Peers.withdrawn.size == expected and is_all_settled())
  })
}

// ## The hour after a rejection

test "a rejection that comes while the license file is unreadable is still followed by an hour's wait" {
  with_licenses([expired("DE")], () => {
    start_worker()
    wait(1s)
    write_file("licenses.json", "")
    for _, edit notice in Peers.notices { notice.status = "rejected" }
    wait(15s)
    write_licenses([expired("DE")])
    wait(1m)
    expect Peers.notices.size == 2
  })
}

type FileTrouble = no_trouble | full_disk | damaged | no_licenses | missing

test "whatever trouble with a file comes with a rejection or after it, the next try is an hour later" {
  with_licenses([expired("DE")], () => {
    start_worker()
    wait(1s)
    for _, edit notice in Peers.notices { notice.status = "rejected" }
    wait(each(0s, 15s))
    match each(FileTrouble.all) {
      :no_trouble => {}
      :full_disk => set_disk_fault(:full, optional: true)
      :damaged => write_file("licenses.json", "")
      :no_licenses => write_licenses([])
      :missing => remove_file("licenses.json")
    }

    wait(15s)
    set_disk_fault(:ok)
    write_licenses([expired("DE")])
    wait(59m)
    expect Peers.notices.size == 2
    wait(2m)
    expect withdrawn() == "a DE, b DE"
  })
}

test "a rejection doesn't hold back a withdrawal that's needed anew after a renewal" {
  with_licenses([expired("DE")], () => {
    Peers.rejects = true
    since = checkpoint()
    start_worker()
    wait(5s)
    expect since.output().contains("a: withdraw {song} in DE: rejected\n")

    Peers.rejects = false
    renew_germany()
    wait(5s)
    write_licenses([expired("DE")])
    wait(1m)
    expect withdrawn() == "a DE, b DE"
  })
}
