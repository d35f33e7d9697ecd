// These tests run the real main against the fake distributors, on a simulated disk, network and
// clock. Each begins on 2027-03-01 at 09:00 UTC.
import server/scenarios {
  Peers, becomes_true, checkpoint, main_host, move_clock, peer_address, read_file, run_command,
  wait, write_file,
}
import ./fakes { FakeDistributors }
import ./samples { file_of, license, song }

with scenarios, Peers = FakeDistributors {}

const run_arguments = "run --licenses licenses.json --state state"

fn expired(countries: Str) -> Text { license(song, countries, "2020-01-01", "2027-02-28") }
fn renewal(countries: Str) -> Text { license(song, countries, "2027-03-01", "2030-12-31") }
fn write_licenses(listed: [Text]) { write_file("licenses.json", file_of(listed)) }
fn start_worker() { main_host().start_service(run_arguments) }

fn with_licenses(listed: [Text], story: fn()) {
  variables: [Str] = [
    "DISTRIBUTOR_A_URL={peer_address("a")}",
    "DISTRIBUTOR_A_TOKEN=token-a",
    "DISTRIBUTOR_B_URL={peer_address("b")}",
    "DISTRIBUTOR_B_TOKEN=token-b",
  ]
  scenarios.run(main, autostart: false, settings: variables, () => {
    write_licenses(listed)
    story()
  })
}

// Returns the distributors and countries that the song is withdrawn from, as in "a DE, b DE".
fn withdrawn() -> Text {
  Peers.withdrawn.map(place => place.replace(" {song}", "")).sorted().join(", ")
}

test "a recording is withdrawn when its last day ends, and only in those countries" {
  with_licenses([license(song, "DE FR", "2020-01-01", "2027-03-01"), renewal("FR")], () => {
    since = checkpoint()
    move_clock(14h + 59m)
    start_worker()
    wait(55s)
    expect since.outgoing_calls("PUT").is_empty()

    wait(20s)
    expect since.outgoing_calls("PUT").size == 2 and since.output() == ""
    expect becomes_true(2m, () => since.output().lines().size == 2)
    expect withdrawn() == "a DE, b DE"
    expect since.output().contains("Z a: withdraw {song} in DE: done\n")
    expect since.outgoing_calls("PUT").size == 2
  })
}

test "a renewal reinstates a withdrawn recording on its first day" {
  with_licenses([expired("DE FR US")], () => {
    start_worker()
    wait(1m)
    expect Peers.withdrawn.size == 6

    write_licenses([
      expired("DE FR US"),
      renewal("DE"),
      license(song, "FR", "2027-03-02", "2030-12-31"),
    ])
    wait(1m)
    expect withdrawn() == "a FR, a US, b FR, b US"
    move_clock(24h)
    wait(1m)
    expect withdrawn() == "a US, b US"
  })
}

test "a second worker refuses to share the state" {
  with_licenses([], () => {
    start_worker()
    second = run_command(run_arguments)
    expect second.exit_code == 1 and second.stderr.contains("another worker is using")
  })
}

test "a damaged ledger stops the worker, and is left as it is" {
  with_licenses([], () => {
    write_file("state/b.ledger", "rubbish")
    result = run_command(run_arguments)
    expect result.exit_code == 1 and result.stderr.contains(`"state/b.ledger" is damaged`)
    expect read_file("state/b.ledger") == "rubbish"
  })
}
