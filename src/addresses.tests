import system { FakeEnv }
import uuid { Uuid }
import web
import ./distributors
import ./samples { song_in }

fn expect_same_as_run(text: Str) {
  with Env = FakeEnv {
    vars: Map.of_pairs([("URL", text), ("TOKEN", "token")]),
    arguments: [text],
  } {
    expect (text, parse(Env.args()[0])) == (text, address_for_run() catch _ { none })
  }
}

fn address_for_run() -> Address? { distributors.from_env("a", "URL", "TOKEN").address() }

test "a URL gives the same address as it does in a setting, or is refused by both" {
  hosts = " a.example A.Example a.example. a..b a_b -a.example web.1 *.example ü.example"
    + " ann:secret@a.example @a.example localhost LOCALHOST localhost. x.localhost [localhost]"
    + " 10.0.0.1 0.0.0.0 010.0.0.1 1.2.3.256 127.0.0.2 127.1 [127.0.0.1] ::1 [::1]"
    + " [0:0:0:0:0:0:0:1] [::ffff:127.0.0.1] [fe80::1%25eth0] {"a".repeat(64)} {"a.".repeat(130)}b"
  endings = " // : :0 :80 :443/ :0443 :65536 ?q # /v1/ /../x /%252e /%00 /ü"
  for scheme in [
    "https://", "http://", "HTTPS://", "Http://", "wss://", "WS://", "ftp://", "https:/", "//",
    " https://", "",
  ] {
    for host in hosts.split(' ') {
      for rest in endings.split(' ') { expect_same_as_run(scheme + host + rest) }
    }
  }
}

test "however a setting is spelled, each call goes to the address that's saved" {
  base = each("https://a.example", "https://a.example:8443", "wss://a.example")
    + each("", "/v2", "//v2", "/api//v2", "/a%2Fb")
  query = each("", "?key=k")
  setting = base + query + "/".repeat(each(0..5))
  var http = web.FakeHttp {}
  with Env = FakeEnv { vars: Map.of_pairs([("URL", setting), ("TOKEN", "token")]) },
      Http = edit http {
    (distributor, id) = (distributors.from_env("a", "URL", "TOKEN"), Uuid { high: 0, low: 1 })
    _ = distributor.send(id, :withdraw, song_in("DE"))
    _ = distributor.poll(id)
    _ = distributor.cancel(id)
    expect distributor.address() == base.replace("wss", "https") + query
  }

  notice = "{base.replace("wss", "https")}/notices/00000000-0000-0000-0000-000000000001"
  expect http.sent.map(request => copy request.url)
    == [notice + query, notice + query, notice + "/cancel" + query]
}
