// Both distributors, written from API.md. They check the rules that they can see at every call.
import json
import server/scenarios { FakeResponse, PeerRequest, Peers }

// A reinstatement is much the quicker, so one that didn't wait would be overtaken.
const time_to_withdraw = 20s
const time_to_reinstate = 2s

// `place` is a distributor, a recording and a country, as in "a GBAYE2700001 DE".
pub data FakeNotice { place: Text, action: Text, status: Text, ready: Moment }

// Distributor a answers so many calls, and gives `refusal` to the rest. Both take `delay_ms`.
pub data Quota { answers: Size, refusal: FakeResponse, delay_ms: Int }

pub shared data FakeDistributors {
  notices: Map<Text, FakeNotice> = Map(),  // by distributor and id
  withdrawn: Set<Text> = Set(),
  history: List<Text> = [],  // each change in the stores
  token_prefix: Text = "token",
  rejects: Bool = false,
  cancels_unasked: Bool = false,  // Distributor a cancels every new notice.
  is_stuck: Bool = false,         // Notices stay pending.
  failing_country: Text? = none,  // Its notices get a 500.
  quota: Quota? = none,
  refused_at: List<Moment> = [],  // when each call that was over the quota came
}

pub FakeDistributors is Peers {
  fn respond(edit self, request: PeerRequest) -> FakeResponse {
    expect request.header("authorization") == "Bearer {@token_prefix}-{request.peer}"
    @finish_notices(request.at)

    var delay_ms = 0
    if request.peer == "a" and edit @quota is some(quota) {
      delay_ms = quota.delay_ms
      if quota.answers == 0 {
        @refused_at.push(request.at)
        return FakeResponse { ..quota.refusal, delay_ms }
      }

      quota.answers -= 1
    }

    if @failing_country is some(country) and request.body.contains(`"country":"` + country) {
      return FakeResponse { status: 500 }
    }

    id = request.route.get(2) else return FakeResponse { status: 404 }
    key = "{request.peer} {id}"
    match request.route {
      ["PUT", "notices", _] => if not @notices.has(key) { @file(key, request) }
      ["POST", "notices", _, "cancel"] => @cancel(key, request)
      ["GET", "notices", _] => {}
      else => return FakeResponse { status: 404 }
    }

    status = @notices.get(key)?.status else "unknown"
    reason = if status == "rejected" { "legal hold" } else { "" }
    FakeResponse {
      body: json.object().put("id", id).put("status", status).put("reason", reason).finish(),
      delay_ms,
    }
  }
}

fn FakeDistributors.file(edit self, key: Str, request: PeerRequest) {
  place = "{request.peer} {request.text_at("recording")} {request.text_at("country")}"
  action = request.text_at("action")

  // No notice comes before the last one is settled, or asks for what's already so.
  expect not @notices.any((_, notice) => notice.place == place and notice.status == "pending")
  expect action == if @withdrawn.has(place) { "reinstate" } else { "withdraw" }

  ready = request.at + if action == "withdraw" { time_to_withdraw } else { time_to_reinstate }
  status = if @rejects {
    "rejected"
  } else if @cancels_unasked and request.peer == "a" {
    "canceled"
  } else {
    "pending"
  }

  @notices[key] = FakeNotice { place, action, status, ready }
}

// Distributor a can stop a notice until it's done. With b it's too late once it has arrived.
fn FakeDistributors.cancel(edit self, key: Str, request: PeerRequest) {
  if edit @notices.get(key) is some(notice) {
    if request.peer == "a" and notice.status == "pending" { notice.status = "canceled" }
  } else {
    @notices[key] = FakeNotice { place: "", action: "", status: "canceled", ready: request.at }
  }
}

pub fn FakeDistributors.cancel_pending(edit self, distributor: Str) {
  for key, edit notice in @notices {
    if key.starts_with(distributor) and notice.status == "pending" { notice.status = "canceled" }
  }
}

fn FakeDistributors.finish_notices(edit self, now: Moment) {
  if @is_stuck { return }
  for _, edit notice in @notices {
    if notice.status != "pending" or notice.ready > now { continue }
    notice.status = "done"
    @history.push("{notice.action} {notice.place}")
    if notice.action == "withdraw" {
      @withdrawn.add(notice.place)
    } else {
      @withdrawn.swap_remove(notice.place)
    }
  }
}
