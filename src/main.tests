// These tests run the real main against the fake distributors, on a simulated disk, network and
// clock. Each begins on 2027-03-01 at 09:00 UTC.
import server/scenarios {
  Behavior, Peers, becomes_true, checkpoint, main_host, move_clock, peer_address, read_file,
  run_command, set_peer, set_peer_behavior, wait, write_file,
}
import ./fakes { FakeDistributors }
import ./samples { file_of, license, song }

with scenarios, Peers = FakeDistributors {}

const run_arguments = "run --licenses licenses.json --state state"

fn expired(countries: Str) -> Text { license(song, countries, "2020-01-01", "2027-02-28") }
fn renewal(countries: Str) -> Text { license(song, countries, "2027-03-01", "2030-12-31") }
fn write_licenses(listed: [Text]) { write_file("licenses.json", file_of(listed)) }
fn start_worker() { main_host().start_service(run_arguments) }

fn with_licenses(listed: [Text], story: fn()) {
  variables: [Str] = [
    "DISTRIBUTOR_A_URL={peer_address("a")}",
    "DISTRIBUTOR_A_TOKEN=token-a",
    "DISTRIBUTOR_B_URL={peer_address("b")}",
    "DISTRIBUTOR_B_TOKEN=token-b",
  ]
  scenarios.run(main, autostart: false, settings: variables, () => {
    write_licenses(listed)
    story()
  })
}

// Returns the distributors and countries that the song is withdrawn from, as in "a DE, b DE".
fn withdrawn() -> Text {
  Peers.withdrawn.map(place => place.replace(" {song}", "")).sorted().join(", ")
}

test "a recording is withdrawn when its last day ends, and only in those countries" {
  with_licenses([license(song, "DE FR", "2020-01-01", "2027-03-01"), renewal("FR")], () => {
    since = checkpoint()
    move_clock(14h + 59m)
    start_worker()
    wait(55s)
    expect since.outgoing_calls("PUT").is_empty()

    wait(20s)
    expect since.outgoing_calls("PUT").size == 2 and since.output() == ""
    expect becomes_true(2m, () => since.output().lines().size == 2)
    expect withdrawn() == "a DE, b DE"
    expect since.output().contains("Z a: withdraw {song} in DE: done\n")
    expect since.outgoing_calls("PUT").size == 2
  })
}

test "a renewal reinstates a withdrawn recording on its first day" {
  with_licenses([expired("DE FR US")], () => {
    start_worker()
    wait(1m)
    expect Peers.withdrawn.size == 6

    write_licenses([
      expired("DE FR US"),
      renewal("DE"),
      license(song, "FR", "2027-03-02", "2030-12-31"),
    ])
    wait(1m)
    expect withdrawn() == "a FR, a US, b FR, b US"
    move_clock(24h)
    wait(1m)
    expect withdrawn() == "a US, b US"
  })
}

test "many recordings are handled at once, and a distributor that hangs doesn't hold up the other" {
  catalog =
    List.filled_by(20, i => license("GBAYE27{i.zero_pad(5)}", "DE FR", "2020-01-01", "2027-02-28"))
  with_licenses(catalog, () => {
    set_peer("a", :stall)
    set_peer("b", :slow(3s))
    start_worker()

    // One at a time, the notices alone would take two minutes.
    wait(90s)
    expect Peers.withdrawn.size == 40

    set_peer("a", :ok)
    expect becomes_true(5m, () => Peers.withdrawn.size == 80)
  })
}

test "a distributor that asks for a pause gets one" {
  with_licenses([expired("DE")], () => {
    set_peer_behavior("a", Behavior { response: :status(429), headers: [("retry-after", "120")] })
    since = checkpoint()
    start_worker()
    wait(115s)
    expect since.outgoing_calls("PUT").count(call => call.peer == "a") == 1

    set_peer_behavior("a", Behavior {})
    wait(1m)
    expect withdrawn() == "a DE, b DE"
  })
}

test "a second worker refuses to share the state" {
  with_licenses([], () => {
    start_worker()
    second = run_command(run_arguments)
    expect second.exit_code == 1 and second.stderr.contains("another worker is using")
  })
}

test "a damaged ledger stops the worker, and is left as it is" {
  with_licenses([], () => {
    write_file("state/b.ledger", "rubbish")
    result = run_command(run_arguments)
    expect result.exit_code == 1 and result.stderr.contains(`"state/b.ledger" is damaged`)
    expect read_file("state/b.ledger") == "rubbish"
  })
}
