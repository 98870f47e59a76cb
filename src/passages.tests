import random

fn texts(page: Str) -> List<Text> {
  split(page)
    .flat_map(sentence => sentence.passages)
    .map(passage => "{unicode.trim(page[passage.start..passage.end])}")
}

fn fingerprints(page: Str) -> List<Fingerprint> {
  split(page).map(sentence => sentence.fingerprint)
}

expect texts("One. Two!  Three") == ["One.", "Two!", "Three"]
expect texts("今日は晴れ。明日は雨。") == ["今日は晴れ。", "明日は雨。"]
expect texts("") == [] and texts(" \n... 1 2 3\n4 5 6.") == []

test "a heading is a passage, but a wrapped line isn't" {
  expect texts("Title\r\nThe tide came\r\nin early.") == ["Title", "The tide came\r\nin early."]
  expect texts("one item\n\nanother item") == ["one item", "another item"]
}

test "a bullet or the last sentence's quote isn't part of a passage" {
  expect fingerprints(`"Go." She went.`)[1] == fingerprints("* She went.")[0]
}

test "an ending keeps the punctuation and numbers of its later lines" {
  endings = split("Home\n* She said\n\"Go\" in\n1999.")[0].passages.map(passage => passage.ending)
  expect endings
    == fingerprints(`Home * She said "Go" in 1999. She said "Go" in 1999. Go" in 1999.`)
}

test "letters, digits and case tell passages apart" {
  expect fingerprints("Page 1.") != fingerprints(each("Page 2.", "page 1.", "Page 1!", "2 Page 1."))
}

expect split("Il  a été\tlà.")[0].passages[0].characters == 9

table Token   | written: Str {
  word        | "word"
  name        | "Name"
  number      | "12"
  period      | "."
  quote       | "\""
  ideograph   | "雨"
  wide_period | "。"
}

const gaps = ["", " ", "\t", "\n", "\r\n", "\n\n", "\u{a0}", "\u{3000}", "\u{200b}"]

test "no change of spacing changes a page's sentences" (tokens: List<(Token, u8, u8)>) {
  var first = Text(), second = Text()
  for (token, one, other) in tokens {
    first.add("{token.written}{gaps[one % gaps.size]}")
    second.add("{gaps[other % gaps.size]}{token.written}")
  }

  expect fingerprints(first) == fingerprints(second)
}

test "every letter of any page is in exactly one passage" (page: Text) {
  letters = page.char_list().filter(char => unicode.is_letter(char))
  expect texts(page).join("").char_list().filter(char => unicode.is_letter(char)) == letters
}

// Unicode's mandatory line breaks, and some spacing that isn't one.
const line_breaks = ["\n", "\r\n", "\r", "\u{b}", "\u{c}", "\u{85}", "\u{2028}", "\u{2029}"]
const indents = ["", " ", "\t", "\u{a0}", "\u{3000}", "\u{200b}", "\u{2060}", "\u{feff}"]

fn cut_fingerprints(page: Str) -> List<Fingerprint> {
  split(page).flat_map(sentence => sentence.passages).map(passage => passage.fingerprint)
}

test "a page has the same passages however its lines are ended and indented" (
  lines: List<(Token?, u8)>,
) {
  line_break = line_breaks[each(0..line_breaks.size)]
  var plain = Text(), other = Text()
  for (token, indent) in lines {
    plain.add("{token?.written else ""}\n")
    other.add("{indents[indent % indents.size]}{token?.written else ""}{line_break}")
  }

  expect cut_fingerprints(other) == cut_fingerprints(plain)
}

// Where a sentence's passages lie, worked out from its whole lines.
fn plain_texts(sentence: Str, has_mark: Bool) -> List<Text> {
  lines = sentence.split('\n').list()
  var joined = List<Text>()
  for at, line in lines {
    if line.is_blank() { continue }
    chars = line.trim().char_list()
    is_number = not chars.any(unicode.is_letter) and chars.count(unicode.is_digit) >= 4
    goes_on = unicode.is_lower(chars[0]) or (is_number and has_mark and at == lines.size - 1)
    if goes_on and at > 0 and not lines[at - 1].is_blank() {
      joined[joined.size - 1].add("\n{line}")
    } else {
      joined.push(line)
    }
  }

  joined.filter(text => text.chars.any(unicode.is_letter)).map(text => "{text.trim()}")
}

const pieces = [
  "Name", "word", "雨", "7", "19", "300", "2005", "٢٠", "½", ",", " ", "\n", "\n", "\n",
]

const marks = [".", "!", "。"]

test "which line breaks begin a passage matches a plain model" (seed: u64) {
  var rng = random.new(seed), page = Text(), expected = List<Text>()
  for at in 0..20 {
    var sentence = List.filled_by(rng.below(10), _ => pieces[rng.below(pieces.size)]).join("")
    has_mark = at < 19
    if has_mark { sentence.add(marks[rng.below(marks.size)]) }
    page.add(sentence)
    expected.append(plain_texts(sentence, has_mark))
  }

  line_break = line_breaks[each(0..line_breaks.size)]
  expect texts(page.replace("\n", line_break))
    == expected.map(text => text.replace("\n", line_break))
}
