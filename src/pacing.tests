import clock { FakeRandom }
import ./entries { Outcome }
import ./samples { isrc, song_in }

with Random = FakeRandom.new()

const start = MonotonicTime.distant_past() + 24h

fn Pacer.record_one(edit self, call: Call, outcome: Outcome) {
  @record_round([Attempt { listing: song_in("DE"), call, reply: Reply { outcome } }], start)
}

fn Pacer.is_due(self, call: Call, after: Duration) -> Bool {
  not @choose([(song_in("DE"), call)], start + after).is_empty()
}

test "polls slow down from every five seconds to every five minutes" {
  var pacer = Pacer.new()
  expect pacer.is_due(:poll, 0s)
  for delay in [5s, 10s, 20s, 40s, 80s, 160s, 5m, 5m] {
    pacer.record_one(:poll, :answered(:pending))
    expect not pacer.is_due(:poll, delay / 2 - 1ms) and pacer.is_due(:poll, delay)
  }
}

test "a new cancellation doesn't wait, and goes before the other calls" {
  var pacer = Pacer.new()
  pacer.record_one(:poll, :answered(:pending))
  expect pacer.choose([(song_in("FR"), :send), (song_in("DE"), :cancel)], start)
    == [song_in("DE"), song_in("FR")]

  pacer.record_one(:cancel, :no_answer)
  expect not pacer.is_due(:cancel, 1s)
}

test "the next notice goes at once after one that's done, and an hour after a rejection" {
  var pacer = Pacer.new()
  pacer.record_one(:send, :answered(:rejected))
  expect not pacer.is_due(:send, 59m) and pacer.is_due(:send, 1h)
  pacer.record_one(:poll, :answered(:done))
  expect pacer.is_due(:send, 0s)
}

test "Retry-After holds every call" {
  var pacer = Pacer.new()
  reply = Reply { outcome: :no_answer, retry_after: 2m }
  pacer.record_round([Attempt { listing: song_in("FR"), call: :send, reply }], start)
  expect not pacer.is_due(:send, 119s) and pacer.is_due(:send, 2m)
}

test "a Retry-After isn't cut short by a later reply, or by a cancellation" {
  var pacer = Pacer.new()
  reply = Reply { outcome: :no_answer, retry_after: 2m }
  pacer.record_round([Attempt { listing: song_in("FR"), call: :send, reply }], start)
  pacer.record_one(:poll, :answered(:pending))
  expect not pacer.is_due(each(Call.poll, Call.cancel), 119s)
}

test "the waits start short again when the kind of call changes" {
  var pacer = Pacer.new()
  for _ in 0..8 { pacer.record_one(:send, :no_answer) }
  pacer.record_one(:poll, :answered(:pending))
  expect pacer.is_due(:poll, 5s)
}

test "those that have waited longest go first, so no listing is starved" {
  var pacer = Pacer.new()
  pacer.record_one(:send, :no_answer)
  expect pacer.choose([(song_in("DE"), :send), (song_in("FR"), :send)], start + 1h)
    == [song_in("FR"), song_in("DE")]
}

test "rounds grow while calls are answered, and shrink when they aren't" {
  waiting = List.filled_by(500, i => (Listing { recording: isrc(i), country: "DE" }, Call.send))
  var pacer = Pacer.new(), sizes = List<Int>()
  for is_answered in [true, true, false, false, true, true] {
    reply = Reply { outcome: if is_answered { :answered(:pending) } else { :no_answer } }
    round = pacer.choose(waiting, start)
    sizes.push(round.size)
    pacer.record_round(round.map(listing => Attempt { listing, call: :send, reply }), start)
    pacer.record_round([], start)  // A round with nothing due changes nothing.
  }

  expect sizes == [16, 32, 64, 16, 16, 32]
}
