// A scene runs the real main against the fake distributors, on a simulated disk, network and clock.
// Each begins on 2027-03-01 at 09:00 UTC. This file sets them up.
import system { FakeEnv }
import unix { Stderr }
import uuid { Uuid }
import server/scenarios {
  CommandResult, Peers, checkpoint, main_host, peer_address, run_command, set_disk_fault, set_peer,
  start_command, wait, write_file,
}
import ./fake_logs { FakeLogs, Logs, ToError, ToOutput }
import ./fakes { FakeDistributors, Quota }
import ./samples { catalog, expired, numbered, renewal, song, song_in }
import ./scenes/helpers {
  Room, Seconds, Stop, asking_for_pause, is_all_settled, is_record_complete, last_sign_of_life,
  refusal_of, run_arguments, start_worker, stop_worker, withdrawn, write_licenses,
}

with scenarios, Peers = FakeDistributors {}, Logs = FakeLogs {}

// The story begins with no settings and no files.
pub fn with_bare_machine(story: fn()) { scenarios.run(main, autostart: false, story) }

// The story begins with both distributors set, a new state folder and these licenses, but no
// worker.
pub fn with_licenses(listed: [Text], story: fn()) { with_program(main, listed, story) }

fn with_program(program: concurrent fn() -> u8, listed: [Text], story: fn()) {
  variables: [Str] = [
    "DISTRIBUTOR_A_URL={peer_address("a")}",
    "DISTRIBUTOR_A_TOKEN=token-a",
    "DISTRIBUTOR_B_URL={peer_address("b")}",
    "DISTRIBUTOR_B_TOKEN=token-b",
  ]
  scenarios.run(program, autostart: false, settings: variables, () => {
    expect run_command("init --state state") == CommandResult {}
    write_licenses(listed)
    story()
  })
}

fn main_with_logs() -> u8 {
  with Console, Stdout = ToOutput {}, Log, Stderr = ToError {} { main() }
}

// What the program prints and logs goes to Logs, and not to the scene.
pub fn with_logs(listed: [Text], story: fn()) { with_program(main_with_logs, listed, story) }

test "a bad option or setting is exit code 2" {
  with_licenses([], () => {
    expect run_command("run --state state").exit_code == 2
    setting = each("DISTRIBUTOR_A_URL=nonsense", "DISTRIBUTOR_B_TOKEN=")
    expect start_command("{setting} {run_arguments}").wait_for_exit(1m) == 2
  })
}

// ## Addresses

test "however a setting is spelled, each call goes to the address that's saved" {
  base = each("https://a.example", "https://a.example:8443", "wss://a.example")
    + each("", "/v2", "//v2", "/api//v2", "/a%2Fb")
  query = each("", "?key=k")
  setting = base + query + "/".repeat(each(0..5))
  var http = web.FakeHttp {}
  with Env = FakeEnv { vars: Map.of_pairs([("URL", setting), ("TOKEN", "token")]) },
      Http = edit http {
    (distributor, id) = (connect_to("a", "URL", "TOKEN"), Uuid { high: 0, low: 1 })
    _ = distributor.send(id, :withdraw, song_in("DE"))
    _ = distributor.poll(id)
    _ = distributor.cancel(id)
    expect distributor.address() == base.replace("wss", "https") + query
  }

  notice = "{base.replace("wss", "https")}/notices/00000000-0000-0000-0000-000000000001"
  expect http.sent.map(request => copy request.url)
    == [notice + query, notice + query, notice + "/cancel" + query]
}

// ## Signs of life

type Hindrance = nothing_to_do | outage | hung_calls | long_pause | unreadable_file

test "whatever the work is waiting for, both signs of life change every minute" {
  with_licenses(catalog(20, "2027-02-28"), () => {
    match each(Hindrance.all) {
      :nothing_to_do => write_licenses([renewal("DE")])
      :outage => set_peer("a", :down)
      :hung_calls => set_peer("a", :stall)
      :long_pause => Peers.quota = Quota {
        answers: 0,
        refusal: asking_for_pause(429, 3600),
        delay_ms: 0,
      }
      :unreadable_file => write_file("licenses.json", "")
    }

    start_worker()
    for _ in 0..20 {
      (a, b) = (last_sign_of_life("a"), last_sign_of_life("b"))
      wait(30s)  // Any gap of over a minute holds one of these.
      expect last_sign_of_life("a") != a and last_sign_of_life("b") != b
    }
  })
}

test "wherever a hung disk stops the work, its sign of life stops too" {
  with_licenses([renewal("DE")], () => {
    start_worker()
    wait(3s)
    write_licenses([expired("DE")])
    stale = [last_sign_of_life("a"), last_sign_of_life("b")]
    set_disk_fault(:stalled(each("licenses.json", "state")))
    wait(3m)

    // The disk has to answer for the test to look, so the worker is held still meanwhile.
    main_host().pause(1s)
    set_disk_fault(:ok)
    expect Peers.notices.is_empty() and [last_sign_of_life("a"), last_sign_of_life("b")] == stale

    wait(1m)
    expect last_sign_of_life("a") != stale[0] and last_sign_of_life("b") != stale[1]
    expect withdrawn() == "a DE, b DE"
  })
}

test "a sign of life that can't be given stops no work" {
  with_licenses([expired("DE")], () => {
    if each(true, false) {
      write_file("state/a.alive/in-the-way", "")
    } else {
      main_host().edit_disk(disk => { disk.denied = ["state/a.alive"] })
    }

    start_worker()
    wait(1m)
    expect withdrawn() == "a DE, b DE" and last_sign_of_life("b") is not none
  })
}

// ## Holds

test "a limit that isn't a whole number from 0 is exit code 2" {
  with_licenses([renewal("DE")], () => {
    limit = each("-1", "1.5", "many", "''")
    expect refusal_of("{run_arguments} --hold-over {limit}", exit_code: 2).contains("--hold-over")
  })
}

// ## Output that can't be written

type OutputStep =
  | expire_another
  | renew_the_last
  | leave_room(Room)
  | let_grow
  | fill_disk
  | restart(Stop)

type OutputStory = List<(OutputStep, Seconds)> where it.size <= 8

test "however its writes fail, and whenever the worker is restarted, each settled notice gets its line" (
  first_room: Room,
  story: OutputStory,
) {
  with_logs([numbered(1, "2027-02-28")], () => {
    var listed: List<Text> = [numbered(1, "2027-02-28")], count = 1
    Logs.output.room = first_room
    start_worker()
    for (step, seconds) in story {
      wait(100ms + Duration.from_seconds(seconds))
      match step {
        :expire_another => {
          count += 1
          listed.push(numbered(count, "2027-02-28"))
        }
        :renew_the_last => listed.push(numbered(count))
        :leave_room(room) => Logs.output.room = room
        :let_grow => Logs.output.room = none
        :fill_disk => set_disk_fault(:full, optional: true)
        :restart(stop) => {
          stop_worker(stop)

          // Here a worker can't look at how its file ends, so test/full_output.py tries that.
          Logs.output.text.add("\n")
          set_disk_fault(:ok)
          main_host().start()
        }
      }

      if step is :expire_another | :renew_the_last { write_licenses(listed) }
    }

    wait(1m)
    Logs.output.room = none
    set_disk_fault(:ok)
    wait(2m)
    expect is_all_settled() and is_record_complete()
  })
}

test "a closed pipe ends the worker, and a restart prints the line" {
  with_licenses([expired("DE")], () => {
    worker = start_command(run_arguments)
    worker.close_output()
    expect worker.wait_for_exit(1m) == 141

    since = checkpoint()
    start_worker()
    wait(1m)
    expect since.output().count("withdraw {song} in DE: done\n") == 2
  })
}
