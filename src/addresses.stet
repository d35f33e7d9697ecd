// A distributor's address, in the form that's saved and compared.
import net
import settings
import system
import web

pub type Address = Text where not it.ends_with("/")

pub fn of(url: Url) -> Address {
  var text: Str = url
  while text.strip_suffix("/") is some(shorter) { text = shorter }
  text
}

// Returns the address that `run` would take from this setting, or none if it would refuse it.
pub fn parse(setting: system.Setting) -> Address? {
  claim never uses network

  url = try settings.parse_url(setting)
  _ = web.site(url) catch _ { return none }
  if url.starts_with("https:") or is_on_this_machine(url) { of(url) } else { none }
}

// The library only lets a token go unencrypted to this machine, but can't be asked without a token.
fn is_on_this_machine(url: Url) -> Bool {
  Url.raw_parts(url)?.host is some(host)
    and net.is_loopback(host.trim_prefix("[").trim_suffix("]").lower_ascii())
}
