// The alerts about the license file, its faulty licenses and its holds, and about the other files.
import server/scenarios {
  Checkpoint, Peers, checkpoint, main_host, move_clock, set_disk_fault, wait, write_file,
}
import /src/fake_logs { FakeLogs, Logs }
import /src/fakes { FakeDistributors }
import /src/main { with_licenses, with_logs }
import /src/samples { expired, fault_line, license, misspelled, numbered, renewal, song }
import ../helpers {
  alerts_of, count_logged, expect_withdrawn, held_alert, is_record_complete, keep_only, restore_all,
  start_worker, status_text, with_three_held, withdrawn, write_licenses,
}

with scenarios, Peers = FakeDistributors {}, Logs = FakeLogs {}

// ## Files that can't be read or written

test "trouble with either file is reported once it has lasted 10 seconds" {
  with_licenses([renewal("DE")], () => {
    since = checkpoint()
    start_worker()
    wait(1s)
    if each(true, false) {
      write_file("licenses.json", "")
    } else {
      write_licenses([expired("DE")])
      set_disk_fault(:full)
    }

    wait(10s)
    expect since.log_lines() == []
    wait(4s)
    expect count_logged(since, "ALERT") == 2
  })
}

test "while the license file is damaged, nothing new is sent, but polling goes on" {
  with_licenses([expired("DE"), license(song, "FR", "2020-01-01", "2027-03-01")], () => {
    since = checkpoint()
    start_worker()
    wait(3s)
    write_file("licenses.json", `{"licenses":[`)
    move_clock(15h)
    wait(2m)
    expect withdrawn() == "a DE, b DE" and Peers.notices.size == 2
    expect count_logged(since, "ALERT a: no notices are being sent") == 1

    write_licenses([expired("DE FR")])
    wait(1m)
    expect Peers.withdrawn.size == 4 and since.was_logged("RESOLVED a: the license file")
  })
}

test "a file with no licenses withdraws nothing and is reported, though deleting only some withdraws them" {
  with_licenses([renewal("DE"), renewal("FR")], () => {
    since = checkpoint()
    start_worker()
    wait(3s)
    write_licenses([])
    wait(1m)
    expect since.outgoing_calls("").is_empty()
    expect count_logged(since, "no notices are being sent") == 2
    expect count_logged(since, "no licenses") == 2

    write_licenses([renewal("FR")])
    wait(1m)
    expect withdrawn() == "a DE, b DE" and count_logged(since, "RESOLVED") == 2
  })
}

test "a notice that can't be saved isn't sent" {
  with_licenses([renewal("DE")], () => {
    since = checkpoint()
    start_worker()
    wait(3s)
    write_licenses([expired("DE")])
    set_disk_fault(:full)
    wait(1m)
    expect Peers.notices.is_empty() and since.was_logged("ALERT a: new notices are on hold")

    set_disk_fault(:ok)
    wait(1m)
    expect withdrawn() == "a DE, b DE"
      and since.was_logged("RESOLVED a: notices can be saved again")
  })
}

test "output that has failed for 10 seconds is reported, then hourly, and then resolved" {
  with_logs([expired("DE")], () => {
    Peers.rejects = true  // So each distributor settles its notice at once.
    Logs.output.room = each(0, 30)
    start_worker()

    var said: List<Text> = ["ALERT the notice to withdraw {song} in DE was rejected"]
    for (time, is_due) in [(9s, false), (3s, true), (59m, false), (1m, true)] {
      wait(time)
      if is_due {
        said.push("ALERT work is waiting, since standard output can't be written")
      }

      expect alerts_of("a") == said and alerts_of("b") == said
    }

    Peers.rejects = false
    Logs.output.room = none
    wait(1m)
    said.push("RESOLVED standard output can be written again")
    expect alerts_of("a") == said and alerts_of("b") == said
    expect withdrawn() == "a DE, b DE" and is_record_complete()
  })
}

// ## Faulty licenses

// Returns what each distributor has said of faulty licenses, which has to be the same.
fn said_of_faults(since: Checkpoint) -> List<Text> {
  said = ["a", "b"].map(name => since.log_lines().filter_map(line => {
    if line.ends_with(" RESOLVED {name}: no license is faulty") { return "RESOLVED" }
    copy try line.cut_text(" ALERT {name}: licenses to mend: ").1
  }))

  expect said[0] == said[1]
  said[0]
}

// Returns what's said in the 3 seconds after the file is replaced.
fn said_after(listed: [Text]) -> List<Text> {
  since = checkpoint()
  write_licenses(listed)
  wait(3s)
  said_of_faults(since)
}

test "faulty licenses are reported at once, hourly, and whenever the line would change" {
  twelve = List.filled_by(12, i => misspelled(30 - i))
  ten = List.filled_by(10, i => fault_line(i, 30 - i)).join("; ")
  with_licenses(twelve + [renewal("DE")], () => {
    since = checkpoint()
    start_worker()
    wait(1s)
    expect said_of_faults(since) == ["12; {ten}"]
    wait(59m)
    expect said_after(twelve[..11] + [misspelled(50), renewal("FR DE")]) == []
    wait(1m)
    expect said_of_faults(since) == ["12; {ten}", "12; {ten}"]

    expect said_after(twelve[..11] + [renewal("FR DE")]) == ["11; {ten}"]
    expect said_after([misspelled(9), renewal("FR DE")]) == ["1; {fault_line(0, 9)}"]
    expect said_after([renewal("FR DE"), misspelled(9)]) == ["1; {fault_line(1, 9)}"]
    expect said_after([renewal("FR DE")]) == ["RESOLVED"]
    expect said_after([renewal("FR DE"), misspelled(9)]) == ["1; {fault_line(1, 9)}"]
  })
}

test "an unreadable file neither resolves nor repeats the alert about faulty licenses" {
  listed = [misspelled(9), renewal("DE")]
  with_licenses(listed, () => {
    since = checkpoint()
    start_worker()
    wait(1s)
    write_file("licenses.json", each(`{"licenses":[`, `{"licenses":[]}`))
    wait(1m)
    expect said_after(listed) == [] and said_of_faults(since).size == 1
    expect said_after([renewal("DE")]) == ["RESOLVED"]
  })
}

test "the alert describes ten faulty licenses however long their mistakes, even with no sound one" {
  with_licenses([], () => {
    start_worker()
    garbled = license(song, "DE", "2020-01-01", "\n".repeat(2000))
    said = said_after(List.filled(10, garbled))
    expect said.size == 1 and said[0].count("isn't a date") == 10
  })
}

test "a faulty license is reported, and other recordings expire and are renewed beside it" {
  with_licenses([expired("DE"), misspelled(9)], () => {
    since = checkpoint()
    start_worker()
    expect_withdrawn([1])
    expect said_of_faults(since) == ["1; {fault_line(1, 9)}"]
    write_licenses([expired("DE"), misspelled(9), renewal("DE")])
    expect_withdrawn([])

    expect said_after([expired("DE"), misspelled(9), renewal("DE"), numbered(8, "2090-02-30")])
      == ["2; {fault_line(1, 9)}; faulty licenses[3], GBAYE2700008: \"2090-02-30\" isn't a date"]
    expect status_text().count("1 on sale, 0 withdrawn, 0 open") == 2

    mended = misspelled(9).replace("UK", "GB")
    expect said_after([expired("DE"), mended, renewal("DE"), numbered(8)]) == ["RESOLVED"]
    expect_withdrawn([])
    expect Peers.notices.size == 4 and since.log_lines().size == 6
  })
}

// ## Holds

test "holds are reported at once and hourly, until none is left" {
  with_three_held(since => {
    keep_only([5])
    wait(59m)
    expect since.log_lines().size == 2
    wait(2m)
    restore_all()
    wait(3s)
    expect since.log_lines().size == 6 and since.outgoing_calls("").is_empty()
    for name in ["a", "b"] {
      expect since.was_logged(held_alert(name, 3)) and since.was_logged(held_alert(name, 4))
      expect since.was_logged("RESOLVED {name}: no listing is held")
    }
  })
}

test "holds that follow or replace the earlier ones are reported at once" {
  with_three_held(since => {
    keep_only([4, 5, 6, 7])
    wait(3s)
    if each(true, false) {
      keep_only([1, 2, 3, 4, 5, 6, 7])
      wait(3s)
    }

    keep_only([1, 2, 3])
    wait(3s)
    expect since.was_logged(held_alert("a", 4))
  })
}

test "a restart repeats the alert about holds, or says that they have ended" {
  with_three_held(_ => {
    main_host().kill()
    is_restored = each(true, false)
    if is_restored { restore_all() }
    since = checkpoint()
    main_host().start()
    wait(5s)
    expect since.log_lines().size == 2
    expect count_logged(since, if is_restored { "RESOLVED" } else { "ALERT" }) == 2
  })
}
