// Alerts that have to wait, since standard error can't be written.
import server/scenarios { Peers, becomes_true, set_disk_fault, wait }
import /src/fake_logs { FakeLogs, Logs }
import /src/fakes { FakeDistributors }
import /src/main { with_logs }
import /src/samples { catalog, expired, fault_line, isrc, misspelled, numbered, renewal }
import ../helpers {
  Room, alerts_of, expect_withdrawn, last_sign_of_life, start_holding_over, start_worker,
  write_licenses,
}

with scenarios, Peers = FakeDistributors {}, Logs = FakeLogs {}

// Waits for two rounds, and returns the distributors that gave a sign of life.
fn looking_healthy() -> List<Text> {
  before = ["a", "b"].map(name => (copy name, last_sign_of_life(name)))
  wait(5s)
  before.filter_map(((name, last)) => if last_sign_of_life(name) != last {
    copy name
  } else {
    none
  })
}

test "on a disk that's full for the state and the log, the worker doesn't look healthy" {
  with_logs([renewal("DE")], () => {
    start_worker()
    wait(3s)
    write_licenses([expired("DE")])
    set_disk_fault(:full)
    Logs.error.room = 0
    wait(15s)
    expect looking_healthy() == []

    set_disk_fault(:ok)
    Logs.error.room = none
    wait(25s)
    expect looking_healthy() == ["a", "b"]
    for name in ["a", "b"] {
      expect alerts_of(name) == [
        "ALERT new notices are on hold, since they can't be saved",
        "RESOLVED notices can be saved again",
      ]
    }
  })
}

test "an alert and its end both wait, while another recording is withdrawn" {
  with_logs([numbered(1), numbered(2)], () => {
    start_worker()
    wait(3s)
    Logs.error.room = 0
    write_licenses([numbered(1), misspelled(2)])
    wait(3s)
    write_licenses([numbered(1, "2027-02-28"), numbered(2)])
    expect_withdrawn([1])
    expect looking_healthy() == []

    Logs.error.room = none
    wait(25s)
    expect looking_healthy() == ["a", "b"]
    for name in ["a", "b"] {
      expect alerts_of(name) == ["ALERT licenses to mend", "RESOLVED no license is faulty"]
    }
  })
}

type LogStep = toggle_fault | toggle_cut | have_one_rejected | leave_room(Room) | let_grow

type LogStory = List<LogStep> where it.size <= 8

// What's wrong, and each label and message that this has called for at either distributor.
data AlertModel {
  is_faulty: Bool = false,
  is_cut: Bool = false,
  rejected: Int = 0,
  due: List<(Text, Text)> = [],
}

fn AlertModel.play(edit self, step: LogStep) {
  match step {
    :toggle_fault => {
      @is_faulty = not @is_faulty
      @due.push(
        if @is_faulty {
          ("ALERT", "licenses to mend: 1; {fault_line(0, 99)}")
        } else {
          ("RESOLVED", "no license is faulty")
        }
      )
    }
    :toggle_cut => {
      @is_cut = not @is_cut
      @due.push(
        if @is_cut {
          ("ALERT", "listings cut short, and held for approval: 1")
        } else {
          ("RESOLVED", "no listing is held")
        }
      )
    }
    :have_one_rejected => {
      @rejected += 1
      @due.push(
        (
          "ALERT",
          "the notice to withdraw {isrc(100 + @rejected)} in DE was rejected: \"legal hold\"",
        )
      )
    }
    :leave_room(room) => Logs.error.room = room
    :let_grow => Logs.error.room = none
  }

  var listed: List<Text> = if @is_faulty { [misspelled(99), numbered(1)] } else { [numbered(1)] }
  if not @is_cut { listed.push(numbered(2)) }
  for n in 1..=@rejected { listed.push(numbered(100 + n, "2020-12-31")) }
  write_licenses(listed)
}

test "however the log fails, each alert comes whole and in order, and nothing looks healthy until then" (
  first_room: Room,
  story: LogStory,
) {
  with_logs([numbered(1), numbered(2)], () => {
    var model = AlertModel {}
    Peers.rejects = true
    Logs.error.room = first_room
    start_holding_over(0)
    wait(3s)
    for step in story + [LogStep.let_grow] {
      model.play(step)
      wait(10s)
      healthy = looking_healthy()
      for name in ["a", "b"] {
        due = model.due.map(((label, message)) => "{label} {name}: {message}")
        var written = Logs.error.messages().filter(message => due.has(message))
        written.dedup()  // A line that only lacked its newline is written again.
        expect written == due.first_items(written.size)
        if Logs.error.room is none { expect written == due }
        if written != due { expect not healthy.has(name) }
        if Logs.error.room is none { expect healthy.has(name) }
      }
    }
  })
}

test "only the distributor that has an alert waiting stops giving signs of life" {
  with_logs([expired("DE")], () => {
    Peers.cancels_unasked = true
    Logs.error.room = 0
    start_worker()
    wait(10s)
    expect looking_healthy() == ["b"]
  })
}

test "an alert that's waiting doesn't also wait for standard output" {
  with_logs([expired("DE")], () => {
    Logs.output.room = 0
    Logs.error.room = 0
    start_worker()
    wait(2m)
    expect looking_healthy() == []

    Logs.error.room = none
    wait(30s)
    for name in ["a", "b"] {
      expect alerts_of(name) == ["ALERT work is waiting, since standard output can't be written"]
    }
  })
}

test "an alert that's waiting doesn't wait for a slow reader to take a round's lines" {
  with_logs(catalog(60, "2027-02-28"), () => {
    Peers.rejects = true
    Logs.delay = 1500ms
    Logs.error.room = 0
    start_worker()

    // The third round has 64 lines, which take 96 seconds.
    expect becomes_true(2m, () => Logs.output.messages().size > 2 * (16 + 32))
    Logs.error.room = none
    wait(30s)
    expect alerts_of("a").size == 16 + 32 + 64
  })
}
