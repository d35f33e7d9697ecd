// Generated stories of holds, approvals and faulty licenses, against a plain model that goes a day
// at a time.
import server/scenarios { Peers, main_host, move_clock, wait }
import /src/fakes { FakeDistributors }
import /src/main { with_licenses }
import /src/samples { license, march, numbered, song }
import ./helpers { Day, approve_shown, previewed, start_holding_over, status_text, write_licenses }

with scenarios, Peers = FakeDistributors {}

const markets: List<Text> = ["DE", "FR", "US"]

type MarketIndex = Int where 0 <= it <= 2

type Limit = Int where 0 <= it <= 1

type Slip = no_slip | bad_country | bad_last_day

data Grant { market: MarketIndex, first: Day, extra_days: Day, slip: Slip = :no_slip }

type Grants = List<Grant> where it.size <= 4

type Event = export(Grants) | export_while_stopped(Grants) | restore | midnight | approve

type Events = List<Event> where it.size <= 6

data Place {
  is_tracked: Bool = false,
  is_on_sale: Bool = true,
  is_held: Bool = false,
  end: Int? = none,
}

// What the worker should hold and withdraw in each market, as the exports come and the days pass.
data HoldModel {
  limit: Limit,
  has_slips: Bool,
  places: List<Place>,
  grants: Grants = [],
  today: Int = 0,
}

fn HoldModel.covers(self, market: Int, day: Int) -> Bool {
  @grants.any(
    grant => grant.slip is :no_slip
      and grant.market == market
      and grant.first <= day <= grant.first + grant.extra_days
  )
}

// Returns the last day of each faulty license that may cover the market today.
fn HoldModel.doubts(self, market: Int) -> List<Int> {
  @grants.filter_map(grant => {
    last = match grant.slip {
      :bad_country => grant.first + grant.extra_days
      :bad_last_day if grant.market == market => 1000
      else => return none
    }

    if grant.first <= @today <= last { last } else { none }
  })
}

fn HoldModel.faults(self) -> List<Text> {
  var faults = List<Text>()
  for place, grant in @grants {
    if grant.slip is :no_slip { continue }
    mistake = if grant.slip is :bad_country {
      `"UK" isn't a country code`
    } else {
      `"soon" isn't a date`
    }

    faults.push("faulty licenses[{place}], {song}: {mistake}")
  }

  faults
}

fn HoldModel.read_licenses(edit self) {
  var cut = List<Int>()
  for market in 0..markets.size {
    var end = @today - 1
    while @covers(market, end + 1) { end += 1 }
    doubt_end = @doubts(market).max()
    edit place = @places[market]
    if end >= @today {
      place = Place { is_tracked: true, end }
    } else if place.end is some(last) and @today <= last {
      if place.is_held { continue }
      if doubt_end is some(limit) { place.end = min(last, limit) } else { cut.push(market) }
    } else if place.is_tracked
        or @grants.any(
          grant => grant.slip is :no_slip and grant.market == market and grant.first <= @today
        ) {
      place = Place { is_tracked: true, is_on_sale: place.is_on_sale and doubt_end is not none }
    }
  }

  is_held = cut.size > @limit or @places.any(place => place.is_held)
  for market in cut {
    if is_held {
      @places[market].is_held = true
    } else {
      @places[market] = Place { is_tracked: true, is_on_sale: false }
    }
  }
}

fn HoldModel.export(edit self, grants: Grants) {
  @grants = if @has_slips { grants } else { grants.map(grant => Grant { ..grant, slip: :no_slip }) }
  listed = @grants.map(
    grant => license(
      song,
      markets[grant.market] + if grant.slip is :bad_country { " UK" } else { "" },
      march(grant.first),
      if grant.slip is :bad_last_day { "soon" } else { march(grant.first + grant.extra_days) },
    )
  )
  write_licenses(listed + [numbered(2)])
}

fn HoldModel.play(edit self, event: Event) {
  match event {
    :export(grants) => @export(grants)
    :export_while_stopped(grants) => {
      main_host().power_loss()
      @export(grants)
      main_host().start()
    }
    :restore => @export([0, 1].map(market => Grant { market, first: 0, extra_days: 2 }))
    :midnight => {
      @today += 1
      move_clock(24h)
    }
    :approve => {
      if @places.any(place => place.is_held) { approve_shown() }
      for edit place in @places {
        if place.is_held { place.end = none }
      }
    }
  }

  @read_licenses()
  wait(1m)
  shown = status_text()
  for market, place in @places {
    for name in ["a", "b"] {
      expect Peers.withdrawn.has("{name} {song} {markets[market]}") != place.is_on_sale
      expect shown.contains("held {name}: {song} in {markets[market]}") == place.is_held
    }
  }
}

// Describes the changes in the stores as a preview would.
fn lines_for(day: Str, changes: [Text]) -> List<Text> {
  ["a", "b"].flat_map(name => ["hold", "reinstate", "withdraw"].filter_map(action => {
    countries = markets.filter(country => changes.has("{action} {name} {song} {country}"))
    if countries.is_empty() { return none }
    "{day} {name}: {action} {song} in {countries.join(" ")}"
  }))
}

test "the worker holds what the model does, and then does just what a preview said" (
  limit: Limit,
  events: Events,
  last_export: Grants,
  has_slips: Bool,
) {
  with_licenses([numbered(2)], () => {
    var model = HoldModel { limit, has_slips, places: List.filled(markets.size, Place {}) }
    start_holding_over(limit)
    model.play(:restore)
    for event in events { model.play(event) }

    main_host().kill()
    model.export(last_export)
    foretold = previewed(march(6), hold_over: limit, faults: model.faults())

    var seen = Peers.history.size
    main_host().start()
    model.play(:export(last_export))
    var changes = copy Peers.history[seen..]
    for market, place in model.places {
      if place.is_held {
        changes.append(["a", "b"].map(name => "hold {name} {song} {markets[market]}"))
      }
    }

    var lines = lines_for("now", changes)
    while model.today < 6 {
      seen = Peers.history.size
      model.play(:midnight)
      lines.append(lines_for(march(model.today), Peers.history[seen..]))
    }

    expect lines == foretold
  })
}
