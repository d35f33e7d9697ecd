// A scene runs the real main against the fake distributors, on a simulated disk, network and clock.
// Each begins on 2027-03-01 at 09:00 UTC. This file sets them up, and scenes/ has them by subject.
import unix { Stderr }
import server/scenarios { CommandResult, Peers, peer_address, run_command, start_command }
import ./fake_logs { FakeLogs, Logs, ToError, ToOutput }
import ./fakes { FakeDistributors }
import ./samples { renewal }
import ./scenes/helpers { refusal_of, run_arguments, write_licenses }

with scenarios, Peers = FakeDistributors {}, Logs = FakeLogs {}

// The story begins with no settings and no files.
pub fn with_bare_machine(story: fn()) { scenarios.run(main, autostart: false, story) }

// The story begins with both distributors set, a new state folder and these licenses, but no
// worker.
pub fn with_licenses(listed: [Text], story: fn()) { with_program(main, listed, story) }

fn with_program(program: concurrent fn() -> u8, listed: [Text], story: fn()) {
  variables: [Str] = [
    "DISTRIBUTOR_A_URL={peer_address("a")}",
    "DISTRIBUTOR_A_TOKEN=token-a",
    "DISTRIBUTOR_B_URL={peer_address("b")}",
    "DISTRIBUTOR_B_TOKEN=token-b",
  ]
  scenarios.run(program, autostart: false, settings: variables, () => {
    expect run_command("init --state state") == CommandResult {}
    write_licenses(listed)
    story()
  })
}

fn main_with_logs() -> u8 {
  with Console, Stdout = ToOutput {}, Log, Stderr = ToError {} { main() }
}

// What the program prints and logs goes to Logs, and not to the scene.
pub fn with_logs(listed: [Text], story: fn()) { with_program(main_with_logs, listed, story) }

// ## The command line

test "a bad option or setting is exit code 2" {
  with_licenses([], () => {
    expect run_command("run --state state").exit_code == 2
    setting = each("DISTRIBUTOR_A_URL=nonsense", "DISTRIBUTOR_B_TOKEN=")
    expect start_command("{setting} {run_arguments}").wait_for_exit(1m) == 2
  })
}

test "a limit that isn't a whole number from 0 is exit code 2" {
  with_licenses([renewal("DE")], () => {
    limit = each("-1", "1.5", "many", "''")
    expect refusal_of("{run_arguments} --hold-over {limit}", exit_code: 2).contains("--hold-over")
  })
}
