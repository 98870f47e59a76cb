// One line of the crawler's log: {"url": "https://…", "text": "…", "status": 200}.
import json { Json, RawJson }
import ./address { Address }

// The server was throttling the crawler, or had a fault of its own.
pub type FailedStatus = Int where it == 429 or 500 <= it <= 599

// A failed fetch has no text, since an apology isn't the page that was asked for.
pub data Entry { address: Address, text: Text, failure: FailedStatus? = none }
  where failure is none or text.is_empty()

pub data Unreadable { reason: Text }

// A null text is a page with no text. A missing one is refused, since a log that calls the field
// something else would otherwise make every branch look exhausted.
data Fields is Json { url: Text, text: Text??, status: RawJson? }
data WithoutStatus is Json { url: Text, text: Text?? }

pub fn Entry.parse(line: [u8]) -> Entry {
  fields = fields_in(line.strip_prefix("\u{feff}") else line) catch e {
    fail Unreadable { reason: "{e}" }
  }

  text = fields.text else fail Unreadable { reason: `"text": is needed` }
  address = Address.parse(fields.url)
    else fail Unreadable { reason: `"url": isn't an absolute address` }
  if fields.status is some(status) and failure_in(status) is some(failure) {
    return Entry { address, text: "", failure }
  }

  Entry { address, text: text else "" }
}

// No status makes a line unreadable. If there are several, normalizing keeps the last.
fn fields_in(line: [u8]) -> Fields {
  json.decode<Fields>(line) catch json.Error { path: "status", .. } {
    WithoutStatus { url, text } = json.decode<WithoutStatus>(line)
    Fields { url, text, status: json.decode<Fields>(json.normalize(line)).status }
  }
}

// A whole number may be written as 503.0 or 5.03e2, but not in quotes.
fn failure_in(status: RawJson) -> FailedStatus? {
  written = json.parse(status.text()) catch _ { return none }
  if written.root().value() is not :number(_) { return none }
  FailedStatus.of(written.root().decimal(0, 999, places: 0) catch _ { return none })
}

test "other fields are ignored, and a null text is empty" {
  expect Entry.parse(`{"url":"https://a/b","status":200,"text":"Hi."}`).text == "Hi."
  expect Entry.parse(`{"url":"https://a/b","text":null}`).text == ""
  expect Entry.parse("\u{feff}" + `{"url":"https://a/b","text":""}`).address.text == "https://a/b"
}

test "a line needs an address and a text" {
  line =
    each(`{"url":"https://a/b","body":"Hi."}`, `{"url":"b","text":""}`, `{"text":""}`, "[]", `{`)
  expect Entry.parse(line) fails Unreadable { .. }
}

fn parse_with_status(status: Str) -> Entry {
  Entry.parse(`{"url":"https://a/b","status":` + status + `,"text":"Sorry."}`)
}

test "a fetch has failed, and has no text, just if its status is 429 or from 500 to 599" {
  failures = [429] + List.filled_by(100, i => 500 + i)
  for status in -600..1600 {
    read = parse_with_status("{status}")
    expect (read.failure, read.text)
      == if failures.has(status) { (FailedStatus(status), "") } else { (none, "Sorry.") }
  }
}

test "a status goes by its value, and the last of several counts" {
  expect parse_with_status(each("503.0", "5.03e2", "50300E-2", " 503 ", `200,"status":503`)).failure
    == 503
}

test "any other status, of any type, is ignored" {
  status = each(
    `"503"`,
    `"503.00000000000000000000"`,
    "503.5",
    "503.00000000000000000001",
    "1e999",
    "18446744073709552119",
    "null",
    "true",
    "[503]",
    `{"status":503,"status":503}`,
    `"\ud800"`,
    "[".repeat(200) + "]".repeat(200),
    `503,"status":200`,
  )
  expect parse_with_status(status) == Entry.parse(`{"url":"https://a/b","text":"Sorry."}`)
}

test "a failed fetch still needs one address and one text" {
  fields = each(
    `"url":"https://a/b"`,
    `"text":""`,
    `"url":"b","text":""`,
    `"url":"https://a/b","text":5`,
    `"url":"https://a/b","text":"","text":""`,
  )
  statuses = each(`"status":503`, `"status":503,"status":503`)
  expect Entry.parse("\{{statuses},{fields}}") fails Unreadable { .. }
}
