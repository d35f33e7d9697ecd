import system { FakeEnv }
import web
import ./distributors { Distributor }

fn expect_same_as_run(text: Str) {
  with Env = FakeEnv {
    vars: Map.of_pairs([("URL", text), ("TOKEN", "token")]),
    arguments: [text],
  } {
    expect (text, parse(Env.args()[0])) == (text, address_for_run() catch _ { none })
  }
}

fn address_for_run() -> Address? {
  url = from_env("URL")
  Distributor.new("a", url, web.bearer_from_env("TOKEN", url)).address()
}

test "a URL gives the same address as it does in a setting, or is refused by both" {
  hosts = " a.example A.Example a.example. a..b a_b -a.example web.1 *.example ü.example"
    + " ann:secret@a.example @a.example localhost LOCALHOST localhost. x.localhost [localhost]"
    + " 10.0.0.1 0.0.0.0 010.0.0.1 1.2.3.256 127.0.0.2 127.1 [127.0.0.1] ::1 [::1]"
    + " [0:0:0:0:0:0:0:1] [::ffff:127.0.0.1] [fe80::1%25eth0] {"a".repeat(64)} {"a.".repeat(130)}b"
  endings = " // : :0 :80 :443/ :0443 :65536 ?q # /v1/ /../x /%252e /%00 /ü"
  for scheme in [
    "https://", "http://", "HTTPS://", "Http://", "wss://", "WS://", "ftp://", "https:/", "//",
    " https://", "",
  ] {
    for host in hosts.split(' ') {
      for rest in endings.split(' ') { expect_same_as_run(scheme + host + rest) }
    }
  }
}
