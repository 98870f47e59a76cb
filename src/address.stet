// A fetched address. It's kept as the crawler spelled it, apart from its #fragment, because that
// spelling is what the crawler will test against a saved exclusion.

// Each of these begins a new part of an address.
pub const separators = ascii_set("/?&=;")

pub type Address { pub readonly text: Text, origin_size: Size }
  claim @text.is_boundary(@origin_size)

// Returns none unless this is an absolute address, such as https://example.org/a?b=c.
pub fn Address.parse(written: Str) -> Address? {
  // An address ends up in the exclusions file, where a line break would begin another rule.
  if written.chars.any(is_control) { return none }

  (text, _) = written.cut('#')
  (scheme, some(after_scheme)) = text.cut_text("://") else return none
  host_size = after_scheme.find_in(separators) else after_scheme.size
  if scheme.is_empty() or not scheme.bytes.all(byte => byte.is_letter()) { return none }
  if host_size == 0 { return none }

  Address { text, origin_size: text.size - after_scheme.size + host_size }
}

fn is_control(char: Char) -> Bool {
  char is '\u{0}'..='\u{1f}' | '\u{7f}'..='\u{9f}' | '\u{2028}' | '\u{2029}'
}

// The scheme and the host, such as https://example.org.
pub fn Address.origin(self) -> Str { @text[..@origin_size] }

// The path and the query.
pub fn Address.tail(self) -> Str { @text[@origin_size..] }

// The tail without its query.
pub fn Address.path(self) -> Str { @tail().cut('?').0 }

// A path segment, a query's name or a query's value, with the separator that comes before it.
pub data Part { separator: Ascii, value: Str }

// Returns the part that a tail begins with, or none if it's empty.
pub fn first_part(tail: Str) -> Part? {
  separator = try tail.get(0)
  rest = tail[1..]
  Part { separator: Ascii(separator), value: rest[..rest.find_in(separators) else rest.size] }
}

pub fn Part.size(self) -> Size { 1 + @value.size }

expect first_part("/shop?sort=up") == Part { separator: '/', value: "shop" }
expect first_part("?&") == Part { separator: '?', value: "" } and first_part("") is none

test "an address is split at the end of its host, and loses its fragment" {
  address = Address.parse("https://example.org:8080/é?b=c#top") else panic("it's valid")
  expect address.origin() == "https://example.org:8080" and address.tail() == "/é?b=c"
  expect Address.parse("http://example.org")?.tail() == ""
}

test "only an absolute address on one line is accepted" {
  written =
    each("", "/a", "://a", "https:///a", "/a?to=https://b", "https://a/\n.*", "https://a/\u{85}")
  expect Address.parse(written) is none
}
