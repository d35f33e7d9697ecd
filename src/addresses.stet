// A distributor's address, in the form that's saved and compared.
import net
import settings
import system
import web

pub type Address = Text where not it.ends_with("/")

// Returns the URL to call, which has no trailing slash. Fails if the variable isn't set to a URL.
pub fn from_env(name: Literal) -> Url {
  _ = settings.url(name)  // If it's malformed, this says how.
  setting = settings.text(name) else fail settings.invalid(name, "it isn't set")
  base_url(setting) else fail settings.invalid(name, "it isn't a URL")
}

// Returns the address that `run` would take from this setting, or none if it would refuse it.
pub fn parse(setting: system.Setting) -> Address? {
  claim never uses network

  url = try base_url(setting)
  _ = web.site(url) catch _ { return none }
  if url.starts_with("https:") or is_on_this_machine(url) { Str(url) } else { none }
}

// The slashes come off the setting, since a Url that's made from plain text can't be called.
fn base_url(setting: system.Setting) -> Url? {
  parts = setting.split_settings("/")
  last = try parts.find_last_where(part => not part.is_empty())
  var trimmed = copy parts[0]
  for part in parts[1..last + 1] { trimmed = "{trimmed}/{part}" }
  settings.parse_url(trimmed)
}

// The library only lets a token go unencrypted to this machine, but can't be asked without a token.
fn is_on_this_machine(url: Url) -> Bool {
  Url.raw_parts(url)?.host is some(host)
    and net.is_loopback(host.trim_prefix("[").trim_suffix("]").lower_ascii())
}
