// Releasing holds with `approve`.
import server/scenarios {
  Peers, becomes_true, check_all_or_nothing, check_concurrent, main_host, read_file_bytes,
  remove_file, start_command, wait, write_file,
}
import /src/approvals
import /src/fakes { FakeDistributors }
import /src/main { with_licenses }
import /src/samples { expired, numbered }
import ./helpers {
  approval, approve_shown, count_logged, expect_withdrawn, is_refused, keep_only, preview_until,
  refusal_of, restore_all, run_arguments, shown_code, status_text, with_five_seen, with_three_held,
  write_licenses,
}

with scenarios, Peers = FakeDistributors {}

test "a code releases just the holds that it was shown with, and never later ones" {
  with_three_held(since => {
    first = shown_code()
    keep_only([5])
    expect_withdrawn([])
    expect is_refused(first)

    second = shown_code()
    approve_shown()
    expect_withdrawn([1, 2, 3, 4])
    expect count_logged(since, "RESOLVED") == 2
    restore_all()
    expect_withdrawn([])

    keep_only([5])
    expect_withdrawn([])
    expect status_text().count("held") == 8 and is_refused(first) and is_refused(second)
  })
}

test "a stopped worker acts on an approval at its next start, by the licenses as they are then" {
  with_three_held(_ => {
    main_host().send_sigterm()
    code = shown_code()
    approve_shown()
    expect status_text().lines().size == 2 and is_refused(code)
    main_host().power_loss()
    keep_only([1, 4, 5])
    main_host().start()
    expect_withdrawn([2, 3])
    expect Peers.notices.size == 4
  })
}

test "with no holds, even their code is refused" {
  with_five_seen(_ => { expect is_refused(approvals.code_for([])) })
}

// The story gets an approval of 1 to 3, which hasn't reached the disk by the time that 4 is held.
fn with_late_approval(story: fn([u8])) {
  with_three_held(_ => {
    main_host().kill()
    approve_shown()
    late = read_file_bytes("state/approvals") else panic("approve made it")
    remove_file("state/approvals")
    keep_only([5])
    main_host().start()
    wait(3s)
    story(late)
  })
}

test "a hold that's added as an approval is being saved stays held" {
  with_late_approval(late => {
    write_file("state/approvals", late)
    expect_withdrawn([1, 2, 3])
    expect status_text().count("held") == 2
  })
}

test "a second approval keeps one that the worker hasn't acted on yet" {
  with_late_approval(late => {
    main_host().kill()
    write_file("state/approvals", late)
    approve_shown()
    main_host().start()
    expect_withdrawn([1, 2, 3, 4])
  })
}

// No worker is running, or will be restarted.
fn with_holds_left(story: fn()) {
  with_licenses([numbered(1)], () => {
    worker = start_command("{run_arguments} --hold-over 0")
    wait(1s)
    keep_only([2])
    wait(2s)
    worker.signal(:kill)
    story()
  })
}

test "an approval that's cut short releases all of its holds or none" {
  with_holds_left(() => check_all_or_nothing(approval(shown_code()), reads: [
    "status --state state",
  ]))
}

test "of two approvals at once, only one succeeds" {
  with_holds_left(() => {
    command = approval(shown_code())
    check_concurrent(command, command, reads: ["status --state state"])
  })
}

test "whatever fails as the worker acts on an approval, its listings end up withdrawn" {
  with_three_held(_ => {
    approve_shown()
    simulate(() => wait(2s))
    expect becomes_true(10m, () => Peers.withdrawn.size == 6)
    expect_withdrawn([1, 2, 3])
  })
}

test "damaged approvals release nothing and delay no expiry, and can be removed" {
  with_three_held(since => {
    code = shown_code()
    write_file("state/approvals", "rubbish")
    write_licenses([numbered(4), numbered(5), numbered(6, "2027-02-28")])
    expect_withdrawn([6])
    expect count_logged(since, "the approvals can't be read") == 2
    for command in ["status --state state", approval(code), preview_until("2091-01-01")] {
      expect refusal_of(command).contains(`"state/approvals" is damaged`)
    }

    remove_file("state/approvals")
    approve_shown()
    expect_withdrawn([1, 2, 3, 6])
  })
}

test "a folder in place of the approvals is named, even with nothing held" {
  with_licenses([expired("DE")], () => {
    write_file("state/approvals/note", "approvals is a folder")
    for command in ["status --state state", approval("abc123"), preview_until("2091-01-01")] {
      expect refusal_of(command).contains("state/approvals")
    }
  })
}
