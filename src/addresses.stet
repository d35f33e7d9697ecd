// A distributor's address, in the form that's saved and compared.

pub type Address = Text where not it.ends_with("/")

pub fn of(url: Url) -> Address {
  var text: Str = url
  while text.strip_suffix("/") is some(shorter) { text = shorter }
  text
}
