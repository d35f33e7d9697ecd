// What `preview` prints.
import server/scenarios { CommandResult, Peers, main_host, remove_file, run_command, wait }
import /src/fakes { FakeDistributors }
import /src/main { with_bare_machine, with_licenses }
import /src/samples {
  expired, fault_line, isrc, license, misspelled, numbered, other_song, renewal, song,
}
import ./helpers {
  approve_shown, at_both, count_logged, expect_withdrawn, held_alert, is_refused, keep_only,
  preview_until, previewed, refusal_of, renew_germany, restore_all, start_holding_over, status_text,
  stop_with_withdrawals_pending, with_five_seen, with_three_held, write_licenses,
}

with scenarios, Peers = FakeDistributors {}

test "preview needs no settings, and shows each day's notices through any day" {
  with_bare_machine(() => {
    expect run_command("init --state state") == CommandResult {}
    write_licenses([
      license("GBAYE2700002", "US JP", "2020-01-01", "2021-12-31"),
      license("GBAYE2700002", "US", "2091-01-01", "9999-12-31"),
      license("GBAYE2700001", "GB FR DE", "2020-01-01", "2090-12-31"),
      license("GBAYE2700001", "GB", "2091-01-01", "2091-01-01"),
      license("GBAYE2700001", "FR", "2091-01-02", "9999-12-31"),
      license("GBAYE2700003", "NZ", "2090-06-01", "2095-06-30"),
    ])
    lines: List<Text> = [
      "now a: withdraw GBAYE2700002 in JP US",
      "now b: withdraw GBAYE2700002 in JP US",
      "2091-01-01 a: withdraw GBAYE2700001 in DE FR",
      "2091-01-01 a: reinstate GBAYE2700002 in US",
      "2091-01-01 b: withdraw GBAYE2700001 in DE FR",
      "2091-01-01 b: reinstate GBAYE2700002 in US",
      "2091-01-02 a: reinstate GBAYE2700001 in FR",
      "2091-01-02 a: withdraw GBAYE2700001 in GB",
      "2091-01-02 b: reinstate GBAYE2700001 in FR",
      "2091-01-02 b: withdraw GBAYE2700001 in GB",
      "2095-07-01 a: withdraw GBAYE2700003 in NZ",
      "2095-07-01 b: withdraw GBAYE2700003 in NZ",
    ]
    expect previewed("2090-12-31", hold_over: 0) == lines[..2]
    expect previewed("2091-01-01") == lines[..6]
    expect previewed("9999-12-31") == lines

    write_licenses([license(song, "", "2020-01-01", "2090-12-31")])
    expect refusal_of(preview_until("2091-01-01")).contains("no licenses")
    expect refusal_of(preview_until("2020-01-01"), exit_code: 2).contains("--until")
    expect is_refused("abc123")
    expect status_text() == "a: 0 on sale, 0 withdrawn, 0 open\nb: 0 on sale, 0 withdrawn, 0 open\n"
  })
}

test "preview takes today, and refuses a past or bad day, a bad limit or a missing file" {
  with_licenses([renewal("DE")], () => {
    expect previewed("2027-03-01") == []
    for day in ["2027-02-28", "2091-02-30", "soon", "2091-01-01 --hold-over -1"] {
      _ = refusal_of(preview_until(day), exit_code: 2)
    }

    remove_file("licenses.json")
    expect refusal_of(preview_until("2091-01-01")).contains("no such file")
  })
}

test "preview finds a gap on February 29, and none in a year that has no such day" {
  listed = [
    license(song, "XK DE", "2020-01-01", "2092-02-28"),
    license(song, "DE XK", "2092-03-01", "9999-12-31"),
    license(other_song, "FR", "2100-03-01", "9999-12-31"),
    license(other_song, "FR", "2020-01-01", "2100-02-28"),
  ]
  with_licenses(listed, () => {
    expect previewed("9999-12-31")
      == at_both("2092-02-29", ["withdraw {song} in DE XK"])
        + at_both("2092-03-01", ["reinstate {song} in DE XK"])
  })
}

test "preview ignores an open notice" {
  with_licenses([expired("DE")], () => {
    stop_with_withdrawals_pending()
    expect previewed("2027-03-01") == ["a", "b"].map(name => "now {name}: withdraw {song} in DE")
    renew_germany()
    expect previewed("2027-03-01") == []
  })
}

// ## Holds

test "a cut that's made while the worker is stopped is previewed, held, and undone with no call" {
  with_five_seen(since => {
    main_host().send_sigterm()
    write_licenses([numbered(3, "2027-02-28"), numbered(4), numbered(5)])
    starts = ["now a: hold", "now b: hold", "2091-01-01 a: withdraw", "2091-01-01 b: withdraw"]
    expect previewed("2091-01-01", hold_over: 2) == starts.flat_map(
      start => List.filled_by(
        if start.starts_with("now") { 3 } else { 5 },
        i => "{start} {isrc(i + 1)} in DE",
      )
    )
    expect previewed("2027-03-01")[0] == "now a: withdraw GBAYE2700001 in DE"

    main_host().start()
    expect_withdrawn([])
    expect since.was_logged(held_alert("a", 3)) and since.was_logged(held_alert("b", 3))
    expect status_text().count("5 on sale") == 2 and status_text().count("held") == 6

    restore_all()
    wait(3s)
    expect count_logged(since, "RESOLVED") == 2 and since.outgoing_calls("").is_empty()
  })
}

test "preview starts from the saved holds and approvals, whatever its limit" {
  with_three_held(_ => {
    expect previewed("2027-03-01").count(line => line.contains("hold")) == 6
    main_host().kill()
    approve_shown()
    lines = previewed("2027-03-01", hold_over: 0)
    expect lines.size == 6 and lines.all(line => line.contains("withdraw"))
  })
}

test "in a preview, a hold ends when its listing is covered again, and may otherwise never end" {
  with_licenses([license(song, "DE FR", "2020-01-01", "9999-12-31")], () => {
    start_holding_over(0)
    wait(3s)
    main_host().kill()
    write_licenses([license(song, "DE", "2030-01-01", "2030-12-31")])
    expect previewed("9999-12-31", hold_over: 0) == [
      "now a: hold {song} in DE FR",
      "now b: hold {song} in DE FR",
      "2031-01-01 a: withdraw {song} in DE",
      "2031-01-01 b: withdraw {song} in DE",
    ]
  })
}

test "in a preview, a held listing that's off sale is reinstated when it's covered again" {
  with_five_seen(_ => {
    keep_only([2, 3, 4, 5])
    expect_withdrawn([1])
    Peers.is_stuck = true
    restore_all()
    wait(3s)
    main_host().kill()

    day = each("2030-01-01", "2090-12-31", "2091-01-01", "2091-01-02")
    write_licenses([license(song, "DE", day, "9999-12-31")])
    expect previewed("9999-12-31", hold_over: 2)
        .filter(line => line.contains("a: ") and line.contains(song))
      == ["now a: hold {song} in DE", "{day} a: reinstate {song} in DE"]
  })
}

// ## Faulty licenses

test "preview gives the reason that a file is unreadable, and its faulty licenses if it has no others" {
  with_licenses([misspelled(9), license(song, "", "2020-01-01", "2021-12-31")], () => {
    expect refusal_of(preview_until("2091-01-01"))
      == "takedown: the license file can't be read: it has no licenses\n{fault_line(0, 9)}\n"

    (worse, reason) = each(
      (license("GB-AYE-27-00002", "US", "2020-01-01", "2090-12-31"), "ISRC"),
      (misspelled(8).replace(`"2090-12-31"`, "null"), "last_day"),
      (numbered(2).replace(`"last_day"`, `"title":"Song","last_day"`), "isn't allowed"),
    )
    write_licenses([expired("FR DE"), misspelled(9), worse])
    message = refusal_of(preview_until("2091-01-01"))
    expect message.contains("can't be read") and message.contains(reason)
    expect message.lines().size == 1
  })
}

test "preview prints its usual lines beside a faulty license, and succeeds once that's mended" {
  listed = [
    license(song, "FR DE", "2020-01-01", "2021-12-31"),
    license("GBAYE2700009", "UK DE", "2020-01-01", "2021-12-31"),
    license(song, "FR", "2091-01-01", "9999-12-31"),
    license("GBAYE2700002", "US", "2020-01-01", "2090-12-31"),
  ]
  with_licenses(listed, () => {
    expect previewed("2091-01-01", faults: [fault_line(1, 9)])
      == at_both("now", ["withdraw {song} in DE FR"])
        + at_both("2091-01-01", ["reinstate {song} in FR", "withdraw GBAYE2700002 in US"])

    write_licenses(listed.map(one => one.replace("UK", "GB")))
    expect previewed("2090-12-31")
      == at_both("now", ["withdraw {song} in DE FR", "withdraw GBAYE2700009 in DE GB"])
  })
}

test "preview describes every faulty license, in the file's order" {
  listed = [
    license("GBAYE2700005", "JP JP", "2020-01-01", "2021-12-31"),
    license("GBAYE2700006", "NZ", "2020-01-01", "2090-02-30"),
    license(song, "FR DE", "2020-01-01", "2021-12-31"),
    license("GBAYE2700007", "US", "2021-01-02", "2021-01-01"),
    license("GBAYE2700008", "de", "01/01/2020", "2021-12-31"),
  ]
  with_licenses(listed, () => {
    faults: List<Text> = [
      `faulty licenses[0], GBAYE2700005: "JP" is listed twice`,
      `faulty licenses[1], GBAYE2700006: "2090-02-30" isn't a date`,
      `faulty licenses[3], GBAYE2700007: its last day is before its first`,
      `faulty licenses[4], GBAYE2700008: "de" isn't a country code`,
    ]
    expect previewed("9999-12-31", faults: faults) == at_both("now", ["withdraw {song} in DE FR"])

    write_licenses(List.filled_by(12, i => misspelled(30 - i)) + [renewal("DE")])
    expect previewed("2027-03-01", faults: List.filled_by(12, i => fault_line(i, 30 - i))) == []
  })
}

test "a faulty license for one country keeps its recording on sale in another, and no other recording" {
  listed = [
    numbered(1, "2021-12-31"),
    license(song, "JP JP", "2020-01-01", "2090-12-31"),
    numbered(2, "2021-12-31"),
  ]
  with_licenses(listed, () => {
    expect previewed("2091-01-01", faults: [
      `faulty licenses[1], GBAYE2700001: "JP" is listed twice`,
    ])
      == at_both("now", ["withdraw GBAYE2700002 in DE"])
        + at_both("2091-01-01", ["withdraw {song} in DE"])
  })
}

test "in a preview, a bad first day keeps a listing on sale through its last, and reversed days for ever" {
  listed = [
    license(song, "DE FR", "2020-01-01", "2021-12-31"),
    license(song, "DE", "01/01/2022", "2090-12-31"),
    license(other_song, "JP US", "2020-01-01", "2021-12-31"),
    license(other_song, "US", "2021-01-02", "2021-01-01"),
  ]
  with_licenses(listed, () => {
    faults: List<Text> = [
      `faulty licenses[1], GBAYE2700001: "01/01/2022" isn't a date`,
      `faulty licenses[3], GBAYE2700002: its last day is before its first`,
    ]
    expect previewed("9999-12-31", faults: faults)
      == at_both("now", ["withdraw {song} in FR", "withdraw {other_song} in JP"])
        + at_both("2091-01-01", ["withdraw {song} in DE"])
  })
}

test "in a preview, a listing that's in doubt stays off sale until it's covered, and then stays on" {
  listed = [
    license("GBAYE2700003", "GB US", "2020-01-01", "2021-12-31"),
    license("GBAYE2700003", "US", "2090-01-01", "soon"),
    license("GBAYE2700003", "GB US", "2091-01-01", "2091-12-31"),
  ]
  with_licenses(listed, () => {
    expect previewed("9999-12-31", faults: [
      `faulty licenses[1], GBAYE2700003: "soon" isn't a date`,
    ])
      == at_both("now", ["withdraw GBAYE2700003 in GB US"])
        + at_both("2091-01-01", ["reinstate GBAYE2700003 in GB US"])
        + at_both("2092-01-01", ["withdraw GBAYE2700003 in GB"])
  })
}
