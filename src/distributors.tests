import ./samples { song_in }

const id = Uuid { high: 0, low: 1 }
const pending = `{"id":"00000000-0000-0000-0000-000000000001","status":"pending"}`

fn distributor() -> Distributor {
  Distributor.new("a", "https://distributor.example", auth: none)
}

fn outcome_of_send(response: web.SendResult) -> Outcome {
  var http = web.FakeHttp { replies: [response] }
  with Http = edit http { distributor().send(id, :withdraw, song_in("DE")).outcome }
}

test "each call goes to its own route" {
  var http = web.FakeHttp { replies: List.filled(3, web.reply(200, pending)) }
  with Http = edit http {
    expect distributor().send(id, :withdraw, song_in("DE")).outcome == :answered(:pending)
    expect distributor().poll(id).outcome == :answered(:pending)
    expect distributor().cancel(id).outcome == :answered(:pending)
  }

  expect http.sent.map(request => "{request.method} {request.url}") == [
    "PUT https://distributor.example/notices/{id}",
    "GET https://distributor.example/notices/{id}",
    "POST https://distributor.example/notices/{id}/cancel",
  ]
  expect http.sent[0].body == `{"action":"withdraw","recording":"GBAYE2700001","country":"DE"}`
}

test "after a timeout, an error or a strange reply, the request may have arrived" {
  done = pending.replace("pending", "done")
  expect outcome_of_send(web.reply(200, done)) == :answered(:done)

  expect outcome_of_send(:timed_out) == :no_answer
  for status in [302, 400, 404, 429, 500, 503] {
    expect outcome_of_send(web.reply(u16(status), done)) == :no_answer
  }

  expect outcome_of_send(web.reply(200, "<html>")) == :no_answer
  expect outcome_of_send(web.reply(200, done.replace("done", "finished"))) == :no_answer
  expect outcome_of_send(web.reply(200, done.replace("0001", "0002"))) == :no_answer
}

test "an answer counts even if its reason is null, or it has other fields" {
  answer = pending.replace(`"status"`, each(`"reason":null,"status"`, `"stores":[1],"status"`))
  expect outcome_of_send(web.reply(200, answer)) == :answered(:pending)
}

fn pause_after(retry_after: Str) -> Duration {
  var http = web.FakeHttp { replies: [web.reply(429, "", headers: [("retry-after", retry_after)])] }
  with Http = edit http { distributor().poll(id).retry_after }
}

test pause_after {
  "120"                           => 2m
  "3600"                          => 1h
  "3601"                          => 1h
  "Fri, 31 Dec 9999 23:59:59 GMT" => 1h
  "Thu, 01 Jan 1970 00:00:00 GMT" => 0s
  "soon"                          => 0s
}

test "a maintenance page with a Retry-After gets its pause, even if its status is 200" {
  page = web.reply(200, "<html>Back soon", headers: [("retry-after", "600")])
  var http = web.FakeHttp { replies: [page] }
  with Http = edit http { expect distributor().poll(id).retry_after == 10m }
}

test "an error with a Retry-After gets its pause, even if its body is too large to read" {
  page = web.reply(503, "x".repeat(17 << 20), headers: [("retry-after", "600")])
  var http = web.FakeHttp { replies: [page] }
  with Http = edit http { expect distributor().poll(id).retry_after == 10m }
}
