// A scene runs the real main against the fake distributors, on a simulated disk, network and clock.
// Each begins on 2027-03-01 at 09:00 UTC. This file sets them up.
import system { FakeEnv }
import unix { Stderr }
import uuid { Uuid }
import server/scenarios {
  CommandResult, Peers, checkpoint, main_host, move_clock, peer_address, run_command,
  set_disk_fault, set_peer, start_command, wait, write_file,
}
import ./fake_logs { FakeLogs, Logs, ToError, ToOutput }
import ./fakes { FakeDistributors, Quota }
import ./samples { catalog, expired, license, march, numbered, renewal, song, song_in }
import ./scenes/helpers {
  Day, Room, Seconds, Stop, approve_shown, asking_for_pause, is_all_settled, is_record_complete,
  last_sign_of_life, previewed, refusal_of, run_arguments, start_holding_over, start_worker,
  status_text, stop_worker, withdrawn, write_licenses,
}

with scenarios, Peers = FakeDistributors {}, Logs = FakeLogs {}

// The story begins with no settings and no files.
pub fn with_bare_machine(story: fn()) { scenarios.run(main, autostart: false, story) }

// The story begins with both distributors set, a new state folder and these licenses, but no
// worker.
pub fn with_licenses(listed: [Text], story: fn()) { with_program(main, listed, story) }

fn with_program(program: concurrent fn() -> u8, listed: [Text], story: fn()) {
  variables: [Str] = [
    "DISTRIBUTOR_A_URL={peer_address("a")}",
    "DISTRIBUTOR_A_TOKEN=token-a",
    "DISTRIBUTOR_B_URL={peer_address("b")}",
    "DISTRIBUTOR_B_TOKEN=token-b",
  ]
  scenarios.run(program, autostart: false, settings: variables, () => {
    expect run_command("init --state state") == CommandResult {}
    write_licenses(listed)
    story()
  })
}

fn main_with_logs() -> u8 {
  with Console, Stdout = ToOutput {}, Log, Stderr = ToError {} { main() }
}

// What the program prints and logs goes to Logs, and not to the scene.
pub fn with_logs(listed: [Text], story: fn()) { with_program(main_with_logs, listed, story) }

test "a bad option or setting is exit code 2" {
  with_licenses([], () => {
    expect run_command("run --state state").exit_code == 2
    setting = each("DISTRIBUTOR_A_URL=nonsense", "DISTRIBUTOR_B_TOKEN=")
    expect start_command("{setting} {run_arguments}").wait_for_exit(1m) == 2
  })
}

// ## Addresses

test "however a setting is spelled, each call goes to the address that's saved" {
  base = each("https://a.example", "https://a.example:8443", "wss://a.example")
    + each("", "/v2", "//v2", "/api//v2", "/a%2Fb")
  query = each("", "?key=k")
  setting = base + query + "/".repeat(each(0..5))
  var http = web.FakeHttp {}
  with Env = FakeEnv { vars: Map.of_pairs([("URL", setting), ("TOKEN", "token")]) },
      Http = edit http {
    (distributor, id) = (connect_to("a", "URL", "TOKEN"), Uuid { high: 0, low: 1 })
    _ = distributor.send(id, :withdraw, song_in("DE"))
    _ = distributor.poll(id)
    _ = distributor.cancel(id)
    expect distributor.address() == base.replace("wss", "https") + query
  }

  notice = "{base.replace("wss", "https")}/notices/00000000-0000-0000-0000-000000000001"
  expect http.sent.map(request => copy request.url)
    == [notice + query, notice + query, notice + "/cancel" + query]
}

// ## Signs of life

type Hindrance = nothing_to_do | outage | hung_calls | long_pause | unreadable_file

test "whatever the work is waiting for, both signs of life change every minute" {
  with_licenses(catalog(20, "2027-02-28"), () => {
    match each(Hindrance.all) {
      :nothing_to_do => write_licenses([renewal("DE")])
      :outage => set_peer("a", :down)
      :hung_calls => set_peer("a", :stall)
      :long_pause => Peers.quota = Quota {
        answers: 0,
        refusal: asking_for_pause(429, 3600),
        delay_ms: 0,
      }
      :unreadable_file => write_file("licenses.json", "")
    }

    start_worker()
    for _ in 0..20 {
      (a, b) = (last_sign_of_life("a"), last_sign_of_life("b"))
      wait(30s)  // Any gap of over a minute holds one of these.
      expect last_sign_of_life("a") != a and last_sign_of_life("b") != b
    }
  })
}

test "wherever a hung disk stops the work, its sign of life stops too" {
  with_licenses([renewal("DE")], () => {
    start_worker()
    wait(3s)
    write_licenses([expired("DE")])
    stale = [last_sign_of_life("a"), last_sign_of_life("b")]
    set_disk_fault(:stalled(each("licenses.json", "state")))
    wait(3m)

    // The disk has to answer for the test to look, so the worker is held still meanwhile.
    main_host().pause(1s)
    set_disk_fault(:ok)
    expect Peers.notices.is_empty() and [last_sign_of_life("a"), last_sign_of_life("b")] == stale

    wait(1m)
    expect last_sign_of_life("a") != stale[0] and last_sign_of_life("b") != stale[1]
    expect withdrawn() == "a DE, b DE"
  })
}

test "a sign of life that can't be given stops no work" {
  with_licenses([expired("DE")], () => {
    if each(true, false) {
      write_file("state/a.alive/in-the-way", "")
    } else {
      main_host().edit_disk(disk => { disk.denied = ["state/a.alive"] })
    }

    start_worker()
    wait(1m)
    expect withdrawn() == "a DE, b DE" and last_sign_of_life("b") is not none
  })
}

// ## Holds

test "a limit that isn't a whole number from 0 is exit code 2" {
  with_licenses([renewal("DE")], () => {
    limit = each("-1", "1.5", "many", "''")
    expect refusal_of("{run_arguments} --hold-over {limit}", exit_code: 2).contains("--hold-over")
  })
}

// ## Generated stories of holds, against a plain model that goes a day at a time

const markets: List<Text> = ["DE", "FR", "US"]

type MarketIndex = Int where 0 <= it <= 2

type Limit = Int where 0 <= it <= 1

type Slip = no_slip | bad_country | bad_last_day

data Grant { market: MarketIndex, first: Day, extra_days: Day, slip: Slip = :no_slip }

type Grants = List<Grant> where it.size <= 4

type Event = export(Grants) | export_while_stopped(Grants) | restore | midnight | approve

type Events = List<Event> where it.size <= 6

data Place {
  is_tracked: Bool = false,
  is_on_sale: Bool = true,
  is_held: Bool = false,
  end: Int? = none,
}

// What the worker should hold and withdraw in each market, as the exports come and the days pass.
data HoldModel {
  limit: Limit,
  has_slips: Bool,
  places: List<Place>,
  grants: Grants = [],
  today: Int = 0,
}

fn HoldModel.covers(self, market: Int, day: Int) -> Bool {
  @grants.any(
    grant => grant.slip is :no_slip
      and grant.market == market
      and grant.first <= day <= grant.first + grant.extra_days
  )
}

// Returns the last day of each faulty license that may cover the market today.
fn HoldModel.doubts(self, market: Int) -> List<Int> {
  @grants.filter_map(grant => {
    last = match grant.slip {
      :bad_country => grant.first + grant.extra_days
      :bad_last_day if grant.market == market => 1000
      else => return none
    }

    if grant.first <= @today <= last { last } else { none }
  })
}

fn HoldModel.faults(self) -> List<Text> {
  var faults = List<Text>()
  for place, grant in @grants {
    if grant.slip is :no_slip { continue }
    mistake = if grant.slip is :bad_country {
      `"UK" isn't a country code`
    } else {
      `"soon" isn't a date`
    }

    faults.push("faulty licenses[{place}], {song}: {mistake}")
  }

  faults
}

fn HoldModel.read_licenses(edit self) {
  var cut = List<Int>()
  for market in 0..markets.size {
    var end = @today - 1
    while @covers(market, end + 1) { end += 1 }
    doubt_end = @doubts(market).max()
    edit place = @places[market]
    if end >= @today {
      place = Place { is_tracked: true, end }
    } else if place.end is some(last) and @today <= last {
      if place.is_held { continue }
      if doubt_end is some(limit) { place.end = min(last, limit) } else { cut.push(market) }
    } else if place.is_tracked
        or @grants.any(
          grant => grant.slip is :no_slip and grant.market == market and grant.first <= @today
        ) {
      place = Place { is_tracked: true, is_on_sale: place.is_on_sale and doubt_end is not none }
    }
  }

  is_held = cut.size > @limit or @places.any(place => place.is_held)
  for market in cut {
    if is_held {
      @places[market].is_held = true
    } else {
      @places[market] = Place { is_tracked: true, is_on_sale: false }
    }
  }
}

fn HoldModel.export(edit self, grants: Grants) {
  @grants = if @has_slips { grants } else { grants.map(grant => Grant { ..grant, slip: :no_slip }) }
  listed = @grants.map(
    grant => license(
      song,
      markets[grant.market] + if grant.slip is :bad_country { " UK" } else { "" },
      march(grant.first),
      if grant.slip is :bad_last_day { "soon" } else { march(grant.first + grant.extra_days) },
    )
  )
  write_licenses(listed + [numbered(2)])
}

fn HoldModel.play(edit self, event: Event) {
  match event {
    :export(grants) => @export(grants)
    :export_while_stopped(grants) => {
      main_host().power_loss()
      @export(grants)
      main_host().start()
    }
    :restore => @export([0, 1].map(market => Grant { market, first: 0, extra_days: 2 }))
    :midnight => {
      @today += 1
      move_clock(24h)
    }
    :approve => {
      if @places.any(place => place.is_held) { approve_shown() }
      for edit place in @places {
        if place.is_held { place.end = none }
      }
    }
  }

  @read_licenses()
  wait(1m)
  shown = status_text()
  for market, place in @places {
    for name in ["a", "b"] {
      expect Peers.withdrawn.has("{name} {song} {markets[market]}") != place.is_on_sale
      expect shown.contains("held {name}: {song} in {markets[market]}") == place.is_held
    }
  }
}

// Describes the changes in the stores as a preview would.
fn lines_for(day: Str, changes: [Text]) -> List<Text> {
  ["a", "b"].flat_map(name => ["hold", "reinstate", "withdraw"].filter_map(action => {
    countries = markets.filter(country => changes.has("{action} {name} {song} {country}"))
    if countries.is_empty() { return none }
    "{day} {name}: {action} {song} in {countries.join(" ")}"
  }))
}

test "the worker holds what the model does, and then does just what a preview said" (
  limit: Limit,
  events: Events,
  last_export: Grants,
  has_slips: Bool,
) {
  with_licenses([numbered(2)], () => {
    var model = HoldModel { limit, has_slips, places: List.filled(markets.size, Place {}) }
    start_holding_over(limit)
    model.play(:restore)
    for event in events { model.play(event) }

    main_host().kill()
    model.export(last_export)
    foretold = previewed(march(6), hold_over: limit, faults: model.faults())

    var seen = Peers.history.size
    main_host().start()
    model.play(:export(last_export))
    var changes = copy Peers.history[seen..]
    for market, place in model.places {
      if place.is_held {
        changes.append(["a", "b"].map(name => "hold {name} {song} {markets[market]}"))
      }
    }

    var lines = lines_for("now", changes)
    while model.today < 6 {
      seen = Peers.history.size
      model.play(:midnight)
      lines.append(lines_for(march(model.today), Peers.history[seen..]))
    }

    expect lines == foretold
  })
}

// ## Output that can't be written

type OutputStep =
  | expire_another
  | renew_the_last
  | leave_room(Room)
  | let_grow
  | fill_disk
  | restart(Stop)

type OutputStory = List<(OutputStep, Seconds)> where it.size <= 8

test "however its writes fail, and whenever the worker is restarted, each settled notice gets its line" (
  first_room: Room,
  story: OutputStory,
) {
  with_logs([numbered(1, "2027-02-28")], () => {
    var listed: List<Text> = [numbered(1, "2027-02-28")], count = 1
    Logs.output.room = first_room
    start_worker()
    for (step, seconds) in story {
      wait(100ms + Duration.from_seconds(seconds))
      match step {
        :expire_another => {
          count += 1
          listed.push(numbered(count, "2027-02-28"))
        }
        :renew_the_last => listed.push(numbered(count))
        :leave_room(room) => Logs.output.room = room
        :let_grow => Logs.output.room = none
        :fill_disk => set_disk_fault(:full, optional: true)
        :restart(stop) => {
          stop_worker(stop)

          // Here a worker can't look at how its file ends, so test/full_output.py tries that.
          Logs.output.text.add("\n")
          set_disk_fault(:ok)
          main_host().start()
        }
      }

      if step is :expire_another | :renew_the_last { write_licenses(listed) }
    }

    wait(1m)
    Logs.output.room = none
    set_disk_fault(:ok)
    wait(2m)
    expect is_all_settled() and is_record_complete()
  })
}

test "a closed pipe ends the worker, and a restart prints the line" {
  with_licenses([expired("DE")], () => {
    worker = start_command(run_arguments)
    worker.close_output()
    expect worker.wait_for_exit(1m) == 141

    since = checkpoint()
    start_worker()
    wait(1m)
    expect since.output().count("withdraw {song} in DE: done\n") == 2
  })
}
