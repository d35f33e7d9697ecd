// The distributors' web service, which API.md describes.
import json { Json }
import settings
import uuid { Uuid }
import web
import ./addresses { Address }
import ./entries { Action, Outcome, Status }
import ./listings { Listing }

const call_timeout = 10s
const longest_retry_after = 1h

pub type DistributorId = a | b

pub type Distributor { pub readonly name: Text, url: Url, api: web.Client }
  claim @api.retry is none
  claim @api.site.is_at(@url)
  claim not @url.ends_with("/")

// The client has no `retry`, because the licenses have to be checked again before each attempt.
pub fn Distributor.new(name: Str, url: Url, take auth: web.Auth?) -> Distributor {
  require not url.ends_with("/")

  Distributor { name, url, api: web.Client { site: web.site(url), auth, timeout: call_timeout } }
}

pub fn from_env(name: Str, url_setting: Literal, token_setting: Literal) -> Distributor {
  url = addresses.from_env(url_setting)
  Distributor.new(name, url, web.bearer_from_env(token_setting, url))
}

// Fails if a setting is missing or bad. It calls nobody.
pub fn both_from_env() -> List<Distributor> {
  a = from_env("a", "DISTRIBUTOR_A_URL", "DISTRIBUTOR_A_TOKEN")
  b = from_env("b", "DISTRIBUTOR_B_URL", "DISTRIBUTOR_B_TOKEN")
  if a.address() == b.address() {
    fail settings.invalid("DISTRIBUTOR_B_URL", "it's the same address as DISTRIBUTOR_A_URL")
  }

  [a, b]
}

pub fn Distributor.address(self) -> Address { Str(@url) }

pub data Reply {
  outcome: Outcome,
  detail: Text = "",           // why the call failed, or the notice was rejected
  retry_after: Duration = 0s,  // how long the distributor asked to be left alone
}

data NewNotice is Json { action: Action, recording: Text, country: Text }
data Answer is Json { id: Uuid, status: Status, reason: Text? = none }

fn notice_path(id: Uuid) -> Url { "/notices/{id}" }
fn cancel_path(id: Uuid) -> Url { "/notices/{id}/cancel" }

pub fn Distributor.send(self, id: Uuid, action: Action, listing: Listing) -> Reply {
  claim before web.Client.send(api, path, request) {
    api.site.is_at(@url)
      and path == notice_path(id)
      and request.method == "PUT"
      and request.body is :json(body)
      and json.spells(body, NewNotice {
        action,
        recording: listing.recording,
        country: listing.country,
      })
  }

  claim is_reply_about(id, result)
  claim loses_no_pause(result)

  body = json.encode(NewNotice { action, recording: listing.recording, country: listing.country })
  call = web.Request { method: "PUT", body: :json(body), truncate_body: true }
  read_reply(id, @api.send(notice_path(id), call))
}

pub fn Distributor.poll(self, id: Uuid) -> Reply {
  claim before web.Client.send(api, path, request) {
    api.site.is_at(@url) and path == notice_path(id) and request.method == "GET"
  }

  claim is_reply_about(id, result)
  claim loses_no_pause(result)

  read_reply(id, @api.send(notice_path(id), web.Request { truncate_body: true }))
}

pub fn Distributor.cancel(self, id: Uuid) -> Reply {
  claim before web.Client.send(api, path, request) {
    api.site.is_at(@url) and path == cancel_path(id) and request.method == "POST"
  }

  claim is_reply_about(id, result)
  claim loses_no_pause(result)

  read_reply(id, @api.send(cancel_path(id), web.Request { method: "POST", truncate_body: true }))
}

// One request was made, and the reply says no more than came of it.
spec fn is_reply_about(id: Uuid, reply: Reply) -> Bool {
  web.Client.send.calls.size == 1
    and every web.Client.send(_, _, _) returned sent { shows(sent, id, reply.outcome) }
}

// Without `truncate_body`, the client drops the headers of an error whose body it can't read.
spec fn loses_no_pause(reply: Reply) -> Bool {
  read_reply returned reply
    and every web.Client.send(_, _, request) returned _ { request.truncate_body }
}

spec fn shows(sent: web.SendResult, id: Uuid, outcome: Outcome) -> Bool {
  match outcome {
    :not_sent => sent is :not_sent(_)
    :answered(status) => status_in(sent, id) == status
    :no_answer => sent is not :not_sent(_) and status_in(sent, id) is none
  }
}

// Returns the status that a 2xx response gives for this notice.
spec fn status_in(sent: web.SendResult, id: Uuid) -> Status? {
  :response(response) = sent else return none
  answer = try json.try_decode<Answer>(try response.body.utf8())
  if 200 <= response.status <= 299 and answer.id == id { answer.status } else { none }
}

// Only a well-formed answer about this very notice counts. An error status may come from a proxy
// that has passed the request on, so it shows nothing.
fn read_reply(id: Uuid, sent: web.SendResult) -> Reply {
  claim (result.outcome is :not_sent) == (sent is :not_sent(_))
  claim if result.outcome is :answered(_) { sent is :response(response) and response.ok() }
  claim shows(sent, id, result.outcome)

  // Whatever its status and body, a response that's no answer gets the pause that it asks for.
  claim if sent is :response(response) and result.outcome is :no_answer {
    last Clock.now returned now and result.retry_after == (response.retry_after(now, 1h) else 0s)
  } else {
    result.retry_after == 0s
  }

  :response(response) = sent else {
    outcome: Outcome = if sent is :not_sent(_) { :not_sent } else { :no_answer }
    return Reply { outcome, detail: sent.describe() }
  }

  if response.ok()
      and response.body.utf8() is some(text)
      and json.try_decode<Answer>(text) is some(answer)
      and answer.id == id {
    return Reply { outcome: :answered(answer.status), detail: answer.reason else "" }
  }

  detail = if response.ok() {
    "a reply that isn't this notice's status"
  } else {
    "status {response.status}"
  }

  retry_after = response.retry_after(Clock.now(), longest_retry_after) else 0s
  Reply { outcome: :no_answer, detail, retry_after }
}
