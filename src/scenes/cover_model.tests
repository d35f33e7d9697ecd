// Generated stories of renewals and failures, against a plain list of licenses.
import server/scenarios {
  OutgoingCall, PeerResponse, Peers, checkpoint, main_host, move_clock, set_disk_fault, set_peer,
  wait, write_file,
}
import /src/fakes { FakeDistributors }
import /src/main { with_licenses }
import /src/samples { expired, license, march, song }
import ./helpers {
  Day, Seconds, Stop, expect_to_end_with, start_worker, stop_worker, write_licenses,
}

with scenarios, Peers = FakeDistributors {}

type Market = de | fr

data Term { market: Market, first: Day, extra_days: Day }

type Terms = List<Term> where it.size <= 3

type PeerTrouble = healthy | down | stalls | slow | acts_late | flaky

type CoverStep =
  | renew(Terms)  // These replace the earlier renewals.
  | damage_file
  | empty_file
  | next_day
  | restart(Stop)
  | set_trouble(PeerTrouble)
  | fill_disk(Bool)

type CoverStory = List<(CoverStep, Seconds)> where it.size <= 10

// What the licenses cover today, which is all that a notice has to fit.
data CoverModel { terms: Terms = [], today: Int = 0, is_readable: Bool = true }

fn CoverModel.covers(self, country: Str) -> Bool {
  @terms.any(
    term => term.market.name.upper_ascii() == country
      and term.first <= @today <= term.first + term.extra_days
  )
}

fn CoverModel.write(self) {
  renewals = @terms.map(
    term => license(
      song,
      term.market.name.upper_ascii(),
      march(term.first),
      march(term.first + term.extra_days),
    )
  )
  write_licenses(renewals + [expired("DE FR")])
}

fn set_both(trouble: PeerTrouble) {
  response: PeerResponse = match trouble {
    :healthy => :ok
    :down => :down
    :stalls => :stall
    :slow => :slow(11s)
    :acts_late => :late(35s)
    :flaky => :flaky(50)
  }

  for name in ["a", "b"] { set_peer(name, response, optional: true) }
}

fn CoverModel.play(edit self, step: CoverStep) {
  match step {
    :renew(terms) => {
      (@terms, @is_readable) = (terms, true)
      @write()
    }
    :damage_file => {
      @is_readable = false
      write_file("licenses.json", `{"licenses":[`)
    }
    :empty_file => {
      @is_readable = false
      write_licenses([])
    }
    :next_day => {
      @today += 1
      move_clock(24h)
    }
    :restart(stop) => {
      stop_worker(stop)
      set_disk_fault(:ok)  // The worker refuses to start on a full disk.
      main_host().start()
    }
    :set_trouble(trouble) => set_both(trouble)
    :fill_disk(is_full) => {
      wait(100ms)  // One that has only just started would exit, which has a test of its own.
      set_disk_fault(if is_full { :full } else { :ok }, optional: true)
    }
  }
}

fn CoverModel.allows(self, notice: OutgoingCall) -> Bool {
  country = if notice.contains(`"DE"`) { "DE" } else { "FR" }
  @is_readable and notice.contains("reinstate") == @covers(country)
}

test "whatever happens, each notice fits the licenses, and the stores end up matching them" (
  story: CoverStory,
) {
  with_licenses([expired("DE FR")], () => {
    var model = CoverModel {}
    start_worker()
    for (step, seconds) in story {
      // A request may be on the wire at the very moment of a step.
      earlier = copy model
      during = checkpoint()
      model.play(step)
      wait(2ms)
      expect during.outgoing_calls("PUT").all(put => earlier.allows(put) or model.allows(put))

      since = checkpoint()
      wait(Duration.from_seconds(seconds))
      expect since.outgoing_calls("PUT").all(put => model.allows(put))
    }

    for step in [CoverStep.fill_disk(false), :set_trouble(:healthy), :renew(model.terms)] {
      model.play(step)
    }

    uncovered = ["DE", "FR"].filter(country => not model.covers(country))
    places = ["a", "b"].flat_map(name => uncovered.map(country => "{name} {country}"))
    expect_to_end_with(places.join(", "))
  })
}
