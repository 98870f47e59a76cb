// One line of the crawler's log: {"url": "https://…", "text": "…"}.
import json { Json }
import ./address { Address }

pub data Entry { address: Address, text: Text }
pub data Unreadable { reason: Text }

// A null text is a page with no text. A missing one is refused, since a log that calls the field
// something else would otherwise make every branch look exhausted.
data Fields is Json { url: Text, text: Text?? }

pub fn Entry.parse(line: [u8]) -> Entry {
  fields = json.decode<Fields>(line.strip_prefix("\u{feff}") else line) catch e {
    fail Unreadable { reason: "{e}" }
  }

  text = fields.text else fail Unreadable { reason: `"text": is needed` }
  address = Address.parse(fields.url)
    else fail Unreadable { reason: `"url": isn't an absolute address` }
  Entry { address, text: text else "" }
}

test "other fields are ignored, and a null text is empty" {
  expect Entry.parse(`{"url":"https://a/b","status":200,"text":"Hi."}`).text == "Hi."
  expect Entry.parse(`{"url":"https://a/b","text":null}`).text == ""
  expect Entry.parse("\u{feff}" + `{"url":"https://a/b","text":""}`).address.text == "https://a/b"
}

test "a line needs an address and a text" {
  line =
    each(`{"url":"https://a/b","body":"Hi."}`, `{"url":"b","text":""}`, `{"text":""}`, "[]", `{`)
  expect Entry.parse(line) fails Unreadable { .. }
}
