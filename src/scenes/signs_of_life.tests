// The .alive files. alerts/waiting.tests has how they stop while an alert is waiting.
import server/scenarios { Peers, main_host, set_disk_fault, set_peer, wait, write_file }
import /src/fakes { FakeDistributors, Quota }
import /src/main { with_licenses }
import /src/samples { catalog, expired, renewal }
import ./helpers { asking_for_pause, last_sign_of_life, start_worker, withdrawn, write_licenses }

with scenarios, Peers = FakeDistributors {}

type Hindrance = nothing_to_do | outage | hung_calls | long_pause | unreadable_file

test "whatever the work is waiting for, both signs of life change every minute" {
  with_licenses(catalog(20, "2027-02-28"), () => {
    match each(Hindrance.all) {
      :nothing_to_do => write_licenses([renewal("DE")])
      :outage => set_peer("a", :down)
      :hung_calls => set_peer("a", :stall)
      :long_pause => Peers.quota = Quota {
        answers: 0,
        refusal: asking_for_pause(429, 3600),
        delay_ms: 0,
      }
      :unreadable_file => write_file("licenses.json", "")
    }

    start_worker()
    for _ in 0..20 {
      (a, b) = (last_sign_of_life("a"), last_sign_of_life("b"))
      wait(30s)  // Any gap of over a minute holds one of these.
      expect last_sign_of_life("a") != a and last_sign_of_life("b") != b
    }
  })
}

test "wherever a hung disk stops the work, its sign of life stops too" {
  with_licenses([renewal("DE")], () => {
    start_worker()
    wait(3s)
    write_licenses([expired("DE")])
    stale = [last_sign_of_life("a"), last_sign_of_life("b")]
    set_disk_fault(:stalled(each("licenses.json", "state")))
    wait(3m)

    // The disk has to answer for the test to look, so the worker is held still meanwhile.
    main_host().pause(1s)
    set_disk_fault(:ok)
    expect Peers.notices.is_empty() and [last_sign_of_life("a"), last_sign_of_life("b")] == stale

    wait(1m)
    expect last_sign_of_life("a") != stale[0] and last_sign_of_life("b") != stale[1]
    expect withdrawn() == "a DE, b DE"
  })
}

test "a sign of life that can't be given stops no work" {
  with_licenses([expired("DE")], () => {
    if each(true, false) {
      write_file("state/a.alive/in-the-way", "")
    } else {
      main_host().edit_disk(disk => { disk.denied = ["state/a.alive"] })
    }

    start_worker()
    wait(1m)
    expect withdrawn() == "a DE, b DE" and last_sign_of_life("b") is not none
  })
}
