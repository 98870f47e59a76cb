import ./passages

fn new_per_page(pages: [Str]) -> List<Int> {
  var corpus = Corpus.new(), counts = List<Int>()
  for page in pages {
    counts.push(corpus.add_page(passages.split(page)).new.passages)
  }

  counts
}

expect new_per_page(["One. Two. One.", "Two. Three.", "Three.  One."]) == [2, 1, 0]

test "a passage isn't new under another heading" {
  expect new_per_page(["By price\nA red shoe.", "By size\nA  red\nshoe.", "A red shoe."])
    == [2, 1, 0]
}

test "joining or breaking lines makes nothing new" {
  expect new_per_page(["Tides\n\nIt rose.", "Tides It rose.", "Ti\n\ndes It\n\nrose."]) == [2, 0, 0]
  expect new_per_page(["Tides It rose.", "Tides\n\nIt rose.", "It rose."]) == [1, 0, 0]
}

test "a rewrapped sentence isn't new under another heading, whichever comes first" {
  (plain, printed) = ("We met John there.", "Print view\n\nWe met\nJohn there.")
  expect new_per_page([plain, printed]) == [1, 1] and new_per_page([printed, plain]) == [3, 0]
  expect new_per_page(["Home\nWe met\nJohn Smith there.", "Print view\nWe met John\nSmith there."])
    == [3, 1]
}

test "an ending may begin with a heading" {
  pages = [
    "Home\nSpring Tides\nIt rose.",
    "Print view\nSpring\nTides\nIt rose.",
    "Spring Tides It rose.",
  ]
  expect new_per_page(pages) == [3, 1, 0]
}

test "an ending may be wrapped inside Japanese, or before a number" {
  pages = [
    "今日は晴れです。It opened in 1999.",
    "印刷\n今日は\n晴れです。",
    "Share\nIt opened in\n1999.",
  ]
  expect new_per_page(pages) == [2, 1, 1]
}

test "a patchwork of earlier sentences is new" {
  expect new_per_page(["We met\nAnn there.", "You saw\nJohn here.", "We met John here."])
    == [2, 2, 1]
}

test "a page holds its passages however they're cut, and only its new ones are measured" {
  var corpus = Corpus.new()
  first = corpus.add_page(passages.split("Tides\n\nIt rose."))
  second = corpus.add_page(passages.split("Tides It rose. It fell."))
  expect first
    == Harvest { new: Amount { passages: 2, characters: 12 }, first_new: 0, held: [0, 1] }
  expect second.new == Amount { passages: 1, characters: 7 } and second.held == [0, 1, 2]
}

test "a page's new passages can be found again later" {
  var corpus = Corpus.new()
  _ = corpus.add_page(passages.split("One."))
  page = passages.split("Two.One.Two.Six.")
  harvest = corpus.add_page(page)
  _ = corpus.add_page(passages.split("Ten."))
  expect corpus.new_passages(page, harvest).map(passage => passage.start) == [0, 12]
}

test "the counts match a plain set of sentences" (pages: List<List<(u8, u8)>>) {
  gaps = ["", " ", "  ", "\t", "\n", "\u{a0}"]
  var corpus = Corpus.new(), seen = Set<Int>()
  for page in pages {
    var text = Text(), expected = 0
    for (number, spacing) in page {
      gap = gaps[spacing % gaps.size]
      text.add("Sentence{gap}number {number % 12}.{gap}")
      if seen.add(number % 12) { expected += 1 }
    }

    expect corpus.add_page(passages.split(text)).new.passages == expected
  }
}
