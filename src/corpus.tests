import random
import ./passages

// Returns each page's new passages and characters.
fn amounts_per_page(pages: [Str]) -> List<(Int, Int)> {
  var corpus = Corpus.new(), amounts = List<(Int, Int)>()
  for page in pages {
    new = corpus.add_page(passages.split(page)).new
    amounts.push((new.passages, new.characters))
  }

  amounts
}

fn new_per_page(pages: [Str]) -> List<Int> { amounts_per_page(pages).map(amount => amount.0) }

expect new_per_page(["One. Two. One.", "Two. Three.", "Three.  One."]) == [2, 1, 0]

test "a passage isn't new under another heading" {
  expect new_per_page(["By price\nA red shoe.", "By size\nA  red\nshoe.", "A red shoe."])
    == [2, 1, 0]
}

test "joining or breaking lines makes nothing new" {
  expect new_per_page(["Tides\n\nIt rose.", "Tides It rose.", "Ti\n\ndes It\n\nrose."]) == [2, 0, 0]
  expect new_per_page(["Tides It rose.", "Tides\n\nIt rose.", "It rose."]) == [1, 0, 0]
}

test "a rewrapped sentence isn't new under another heading, whichever comes first" {
  (plain, printed) = ("We met John there.", "Print view\n\nWe met\nJohn there.")
  expect new_per_page([plain, printed]) == [1, 1] and new_per_page([printed, plain]) == [3, 0]
  expect new_per_page(["Home\nWe met\nJohn Smith there.", "Print view\nWe met John\nSmith there."])
    == [3, 1]
}

test "an ending may begin with a heading" {
  pages = [
    "Home\nSpring Tides\nIt rose.",
    "Print view\nSpring\nTides\nIt rose.",
    "Spring Tides It rose.",
  ]
  expect new_per_page(pages) == [3, 1, 0]
}

test "an ending may be wrapped inside Japanese, or before a number" {
  pages = [
    "今日は晴れです。It opened in 1999.",
    "印刷\n今日は\n晴れです。",
    "Share\nIt opened in\n1999.",
  ]
  expect new_per_page(pages) == [2, 1, 1]
}

test "a patchwork of earlier sentences is new" {
  expect new_per_page(["We met\nAnn there.", "You saw\nJohn here.", "We met John here."])
    == [2, 2, 1]
}

test "an ending needs no sentence mark, and may repeat on its own page" {
  expect new_per_page(["Home\nSpring Tides", "Print view\nSpring\nTides"]) == [2, 1]
  expect new_per_page(["We met John there.\nAgain\nWe met\nJohn there."]) == [2]
}

test "a page is a source for the passages in every earlier cut of its ending" {
  var corpus = Corpus.new()
  for page in ["We\nMet John.", "John.", "Home\nWe Met\nJohn."] {
    _ = corpus.add_page(passages.split(page))
  }

  expect corpus.add_page(passages.split("We Met John.")).held.sorted() == [0, 1, 2]
}

test "old text counts as new in the ways that README.md gives as the limit" {
  for heading in ["Print view ", "Print view\n"] {
    expect new_per_page(["we met John.", "{heading}we met John."]) == [1, 1]
  }

  expect new_per_page(["Spring Tides\nIt rose.", "Spring\nTides\nIt fell."]) == [2, 3]
  expect new_per_page(["1999 Was dry.", "Print view\n1999\nWas dry."]) == [1, 2]
  expect new_per_page(["1000. Tides\n1001. Rain", "1001. Rain\n1000. Tides"]) == [2, 2]
}

test "a wrapped year or amount is a part of its sentence" {
  years = ["It opened in\n1999.", "It opened in\n2005. It rained.", "It opened in 2005."]
  expect amounts_per_page(years) == [(1, 15), (2, 24), (0, 0)]
  prices = ["It cost\n1,500!", "It cost\n2,500!", "Print view\nIt cost 1,500!"]
  expect amounts_per_page(prices) == [(1, 12), (1, 12), (1, 9)]
}

test "any other number on a line of its own makes nothing new" {
  expect new_per_page(["1. Intro\n2. Tides\n3. Maps", "1. Tides\n2. Intro\n3. Maps"]) == [3, 0]
  expect new_per_page(["1. Tides\n2. Rain\n300. Wind", "1. Wind\n2. Tides\n300. Rain"]) == [3, 0]
  expect new_per_page(["Views\n1234\nHome\n\n1999.", "Views\n5678\nHome\n\n2005."]) == [2, 0]
  expect new_per_page(["It rose by\n12.", "It rose by\n15."]) == [1, 0]
  expect new_per_page(["Views\n1234", "Views\n5678"]) == [1, 0]
}

test "a page holds its passages however they're cut, and only its new ones are measured" {
  var corpus = Corpus.new()
  first = corpus.add_page(passages.split("Tides\n\nIt rose."))
  second = corpus.add_page(passages.split("Tides It rose. It fell."))
  expect first
    == Harvest { new: Amount { passages: 2, characters: 12 }, first_new: 0, held: [0, 1] }
  expect second.new == Amount { passages: 1, characters: 7 } and second.held == [0, 1, 2]
}

test "a page's new passages can be found again later" {
  var corpus = Corpus.new()
  _ = corpus.add_page(passages.split("One."))
  page = passages.split("Two.One.Two.Six.")
  harvest = corpus.add_page(page)
  _ = corpus.add_page(passages.split("Ten."))
  expect corpus.new_passages(page, harvest).map(passage => passage.start) == [0, 12]
}

test "the counts match a plain set of sentences" (pages: List<List<(u8, u8)>>) {
  gaps = ["", " ", "  ", "\t", "\n", "\u{a0}"]
  var corpus = Corpus.new(), seen = Set<Int>()
  for page in pages {
    var text = Text(), expected = 0
    for (number, spacing) in page {
      gap = gaps[spacing % gaps.size]
      text.add("Sentence{gap}number {number % 12}.{gap}")
      if seen.add(number % 12) { expected += 1 }
    }

    expect corpus.add_page(passages.split(text)).new.passages == expected
  }
}

// Some of these begin a passage at the start of a line, and some don't.
const words = ["Ann", "Bo", "雨", "met", "19", "2005", "\"", "-"]
const spacings = ["", " ", "\u{a0}", "\n", "\n", "\r\n", "\n\n"]

fn draw_words(edit rng: random.Rng, count: Size) -> List<Text> {
  List.filled_by(count, _ => "{words[rng.below(words.size)]}")
}

fn spaced(edit rng: random.Rng, prose: [Text]) -> Text {
  prose.map(word => "{word}{spacings[rng.below(spacings.size)]}").join("")
}

// The pages keep reusing the ends of a few sentences, with other words above them.
fn random_pages(seed: u64) -> List<Text> {
  var rng = random.new(seed), pages = List<Text>()
  stock = List.filled_by(3, _ => draw_words(edit rng, 5))
  for _ in 0..30 {
    var page = Text()
    for _ in 0..1 + rng.below(3) {
      above = rng.below(3)
      prose = draw_words(edit rng, above) + stock[rng.below(stock.size)][rng.below(5)..]
      page.add(spaced(edit rng, prose))
      if rng.below(3) > 0 { page.add(".") }
    }

    pages.push(page)
  }

  pages
}

fn unspaced(text: Str) -> Text {
  text.char_list().filter(char => not char.is_space()).map(char => "{char}").join("")
}

// How a text reads, without its spacing or the punctuation at its start.
fn reading(text: Str) -> Text {
  var rest = unspaced(text)
  while rest.starts_with("\"") or rest.starts_with("-") { rest = "{rest[1..]}" }
  rest
}

// The rule on plain text. It takes nothing from the real code but where the passages lie.
type Model {
  counted: List<Text> = [],
  // Passages and whole sentences.
  seen: Set<Text> = Set(),
  // Each ending or sentence, and all the passages and endings that it has been seen to include.
  endings: Map<Text, Set<Text>> = Map(),
}

// Returns the page's new passages, and the counted passages that it's a source for.
fn Model.add_page(edit self, page: Str) -> (List<Text>, Set<Text>) {
  first_new = @counted.size
  var held = Set<Text>()
  for sentence in page.replace(".", ".|").split('|') {
    cut = passages.split(sentence).flat_map(each => each.passages)
    if cut.is_empty() { continue }
    whole = reading(sentence)
    texts = cut.map(passage => reading(sentence[passage.start..passage.end]))
    endings = cut.map(passage => reading(sentence[passage.start..]))
    is_repeat = List.filled_by(cut.size, at => {
      ([whole] + endings[..at + 1]).any(text => @endings.has(text) or @seen.has(text))
    })

    for at, text in texts {
      if @seen.add(text) and not is_repeat[at] { @counted.push(text) }
      @endings.get_or_insert(endings[at], Set()).extend(texts[at..] + endings[at..])
    }

    @seen.add(whole)
    @endings.get_or_insert(whole, Set()).extend(endings)
    held.add(whole)
  }

  loop {
    size = held.size
    for ending, included in @endings {
      if held.has(ending) { held.add_all(included) }
    }

    if held.size == size { break }
  }

  (copy @counted[first_new..], held.intersection(Set.of(@counted)))
}

test "what's new, and what a page is a source for, match a plain model" (seed: u64) {
  var corpus = Corpus.new(), model = Model {}
  for page in random_pages(seed) {
    (new, held) = model.add_page(page)
    sentences = passages.split(page)
    harvest = corpus.add_page(sentences)
    marked = corpus.new_passages(sentences, harvest)
    expect marked.map(passage => reading(page[passage.start..passage.end])) == new
    expect harvest.new
      == Amount { passages: new.size, characters: new.sum(text => text.char_count()) }
    expect Set.of(harvest.held.map(id => model.counted[id])) == held

    // Whatever the rule says, a page can't be a source for text that it doesn't have.
    expect harvest.held.all(id => unspaced(page).contains(model.counted[id]))
  }
}

test "a copy adds only its heading and is a source for the rest, but a changed word is new" (
  seed: u64,
) {
  var rng = random.new(seed), corpus = Corpus.new()
  size = rng.below(12)
  var prose = ["We"] + draw_words(edit rng, size)
  original = corpus.add_page(passages.split("Home\n{spaced(edit rng, prose)}."))
  printed = corpus.add_page(passages.split("Print view\n{spaced(edit rng, prose)}."))
  expect printed.new == Amount { passages: 1, characters: "Printview".size }
  expect original.held.filter(id => not printed.held.has(id)) == [0]

  prose[rng.below(prose.size)] = "Zoe"
  changed = "Print view\n{spaced(edit rng, prose)}."
  page = passages.split(changed)
  harvest = corpus.add_page(page)
  expect corpus.new_passages(page, harvest).any(new => changed[new.start..new.end].contains("Zoe"))
}

test "a sentence isn't new under another heading, whatever the line break" {
  newline = each("\r", "\u{c}", "\u{85}", "\u{2028}")
  expect new_per_page(["Home{newline}It rose.", "Print view{newline}It rose."]) == [2, 1]
}

test "sentences that end in different long numbers each count in full, and once, if wrapped" (
  lines: List<(u16, Bool)>,
) {
  (unit, mark) = each(("", "."), ("$", "!"), ("(", ")?"), ("", "。"))
  wrap = each("\n", "\r\n", " \n\t", "\u{2028}")
  var pages = List<Text>(), expected = List<(Int, Int)>(), seen = Set<Text>()
  for (choice, is_wrapped) in lines {
    number = ["1999", "2005", "1,500", "12 345", "١٩٩٩"][choice % 5]
    page = "It came to{if is_wrapped { wrap } else { " " }}{unit}{number}{mark}"
    pages.push(page)
    expected.push(if seen.add(number) { (1, unspaced(page).char_count()) } else { (0, 0) })
  }

  expect amounts_per_page(pages.map(page => page[..])) == expected
}
