import random
import system { FakeDisk }
import ./helpers { Page, log_text, pages, with_status }
import ./monitor { Monitor }
import ./verdict { Policy }

with Fs, Disk, FileInfo, FileControl = FakeDisk.new()

fn crawl_in_log(log: [Page]) -> Crawl {
  io.save("log", log_text(log))
  var watcher = Monitor.new("log", Policy {})
  while not watcher.follower.is_caught_up() { _ = watcher.read_log() }
  watcher.crawl
}

test "the richest page comes first, with its new text marked, and none comes twice" {
  crawl = crawl_in_log(
    pages(1, "/a", "Old.") + pages(1, "/b", "Old. Fresh words. Old.") + pages(1, "/c", "Old.")
  )
  samples = choose("log", crawl, [0, 1, 2])
  expect samples.map(sample => (sample.pick, sample.line))
    == [(:richest, 2), (:latest, 3), (:first, 1)]
  expect samples[0].content == :pieces([
    Piece { text: "Old.", kind: :repeated },
    Piece { text: " Fresh words.", kind: :new },
    Piece { text: " Old.", kind: :repeated },
  ])
}

test "a repeated ending is dimmed" {
  crawl = crawl_in_log(
    pages(1, "/a", "We met John there.") + pages(1, "/b", "Print view\n\nWe met\nJohn there.")
  )
  expect choose("log", crawl, [1])[0].content == :pieces([
    Piece { text: "Print view\n\n", kind: :new },
    Piece { text: "We met\nJohn there.", kind: :repeated },
  ])
}

test "a long page is shown from its new text" {
  filler = "Déjà vu. ".repeat(3000)
  crawl = crawl_in_log(pages(1, "/a", filler) + pages(1, "/b", "{filler}Fresh. {filler}"))
  :pieces(pieces) = choose("log", crawl, [1])[0].content else panic("it's in the log")
  expect pieces.size == 4 and pieces[1] == Piece { text: "Fresh.", kind: :new }
  expect pieces[0].text == "[…] " and pieces[3].text == " […]"
}

test "another page is never shown in a sample's place" {
  crawl = crawl_in_log(pages(1, "/a", "One."))
  io.save("log", each("", log_text(pages(1, "/b", "Two."))))
  expect choose("log", crawl, [0])[0].content == :unavailable("This page is no longer in the log.")
}

test "filler is marked apart, and doesn't make a page the richest" {
  crawl = crawl_in_log(
    pages(1, "/a", "Made at 1.")
      + pages(1, "/b", "Made at 2. Made at 3. Made at 4.")
      + pages(1, "/c", "Made at 1. Made at 5. Fresh words.")
  )
  samples = choose("log", crawl, [0, 1, 2])
  expect samples.map(sample => (sample.line, sample.new_passages, sample.filler_passages))
    == [(3, 2, 1), (2, 3, 3), (1, 1, 0)]
  expect samples[0].content == :pieces([
    Piece { text: "Made at 1.", kind: :repeated },
    Piece { text: " Made at 5.", kind: :filler },
    Piece { text: " Fresh words.", kind: :new },
  ])
}

test "a long page is shown from its first new text that isn't filler, or else from its filler" {
  padding = "Déjà vu. ".repeat(3000)
  (ending, first) = each(
    ("Fresh.", Piece { text: "Fresh.", kind: :new }),
    ("", Piece { text: "Made at 2.", kind: :filler }),
  )

  crawl = crawl_in_log(
    pages(1, "/a", "{padding}Made at 1.") + pages(1, "/b", "{padding}Made at 2. {padding}{ending}")
  )
  :pieces(pieces) = choose("log", crawl, [1])[0].content else panic("it's in the log")
  expect pieces[..2] == [Piece { text: "[…] ", kind: :repeated }, first]
}

fn quoted(crawl: Crawl, members: [Size], earlier: Quote? = none) -> (Int, QuotedLine)? {
  found = try quote("log", crawl, members, earlier)
  (found.frame.filler_passages, found.line)
}

test "the branch's commonest frame is quoted by its earliest filler, and the earlier wins a tie" {
  texts = ["Ash 0. Elm 0.", "Fresh. Elm 1. Ash 1.", "Ash 2. Elm 2.", "Ash 3."]
  crawl = crawl_in_log(texts.flat_map(text => pages(1, "/", text)))
  expect quoted(crawl, [0]) is none
  expect quoted(crawl, [0, 1, 2]) == (2, :text("Elm 1."))
  expect quoted(crawl, [0, 1, 2, 3]) == (3, :text("Ash 1."))
  expect quoted(crawl, [2, 3]) == (2, :text("Ash 2."))
}

test "a wrapped passage is quoted on one line" {
  crawl = crawl_in_log(pages(2, "/#", "Old.\n  Made\r\nat\t#\u{2028}by  hand\n"))
  expect quoted(crawl, [0, 1]) == (1, :text("Made at 1 by hand"))
}

test "other text is never quoted in a passage's place, and one that's been read is kept" {
  crawl = crawl_in_log(pages(3, "/#", "Elm #."))
  earlier = quote("log", crawl, [0, 1])
  io.save("log", each("", log_text(pages(3, "/#", "Ash #."))))
  expect quoted(crawl, [0, 1, 2]) == (2, :unavailable("This page is no longer in the log."))
  expect quoted(crawl, [0, 1, 2], earlier) == (2, :text("Elm 1."))
}

test "a page with nothing new is still richer than a failure" {
  down = with_status(pages(4, "/down/#", "Sorry."))
  crawl = crawl_in_log(pages(1, "/a", "Old.") + down[..1] + pages(1, "/b", "Old.") + down[1..])
  samples = choose("log", crawl, [1, 2, 3, 4, 5])
  expect samples[0].content == :pieces([Piece { text: "Old.", kind: :repeated }])
  expect samples[1..].map(sample => sample.content) == List.filled(4, Content.failed(503))
}

const spacing = [" ", "\t", "\u{a0}", "\u{200b}", "\n", "\n", "\r\n", "\r", "\u{c}", "\u{2028}"]

fn drawn_gap(edit rng: random.Rng) -> Text {
  var gap = Text()
  for _ in 0..rng.below(4) {
    gap.add(spacing[rng.below(spacing.size)].repeat([1, 1, 2, 150, excerpt_bytes][rng.below(5)]))
  }

  gap
}

// Has a \n for each line break, and no other spacing.
fn plain_lines(text: Str) -> Text {
  var plain = text.replace("\r\n", "\n")
  for line_break in ["\r", "\u{c}", "\u{2028}"] { plain = plain.replace(line_break, "\n") }
  for space in spacing[..4] { plain = plain.replace(space, "") }
  plain
}

test "however a page is spaced, its sample begins with text and has its first new passage" (
  seed: u64,
) {
  set_time_limit(120s)
  var rng = random.new(seed), text = drawn_gap(edit rng)
  for word in ["Old.", "Fresh.", "Old.", "More."][rng.below(2)..] {
    text.add(word + drawn_gap(edit rng))
  }

  crawl = crawl_in_log(pages(1, "/a", "Old.") + [Page { tail: "/b", text }])
  :pieces(pieces) = choose("log", crawl, [1])[0].content else panic("it's in the log")

  shown = pieces.map(piece => piece.text).join("")
  expect shown.trim_prefix("[…] ")[0].is_letter() and not plain_lines(shown).contains("\n\n\n")
  new = pieces.filter(piece => piece.kind is :new).map(piece => plain_lines(piece.text))
  expect new[0].trim() == "Fresh." and new.all(each => not each.contains("Old"))

  // Nothing else is lost, so lines that were apart still are.
  var whole = "{plain_lines(text).trim_start()}"
  while whole.contains("\n\n\n") { whole = whole.replace("\n\n\n", "\n\n") }
  expect whole.contains(plain_lines(shown).replace("[…]", ""))
}

// What identifies each of a text's passages, wherever it is.
fn identities(text: Str) -> List<List<(Fingerprint, Fingerprint, Size)>> {
  passages.split(text).map(
    sentence => sentence.passages.map(each => (each.fingerprint, each.ending, each.characters))
  )
}

test "a text that's been tidied has the same passages" (choices: List<u8>) {
  scraps = ["We", "met", "2005", ".", " ", "\u{200b}", "\n", "\n", "\r", "\r\n", "\u{2028}"]
  text = choices.map(choice => scraps[choice % scraps.size]).join("")
  expect identities(tidied(text)) == identities(text)
}

expect tidied(" \n\u{feff}One  two\r\n  three \r\n \r\n\r\n  Four\n")
  == "One  two\r\n  three\n\n  Four\n"
