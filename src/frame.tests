import ./helpers { address_at }

fn frame_at(tail: Str, passage: Str) -> Fingerprint? {
  frame_of(passage, AddressWords(address_at(tail)))
}

// The fingerprint of a frame that has just these words.
fn frame_with(words: Str) -> Fingerprint {
  fingerprint(words.words().map(word => "{word} ").join(""))
}

test "a frame leaves out case, punctuation, words with a digit and its own address's words" {
  expect frame_at("/find?q=red+cedar", "RESULTS for Red\nCedar!") == frame_with("results for")
  expect frame_at("/find", "Results for 9f3a, ٣ or f4") == frame_with("results for or")
  expect frame_at("/find?q=birch", "Results for aspen") == frame_with("results for aspen")
  expect frame_at("/tag/elm", "Elm") == frame_with("")
}

test "a frame keeps its words apart, and in order" {
  expect frame_at("/", "The rapist") != frame_at("/", "Therapist")
  expect frame_at("/", "Dog bites man") != frame_at("/", "Man bites dog")
}

test "only whole words of the path and the query are the address's" {
  expect frame_at("/maples/elm2#oak", "https a org maple elm oak")
    == frame_with("https a org maple elm oak")
}

test "a passage with more than four of its address's words is a title, counting repeats" {
  tail = "/one/two?red=oak+trees+7"
  expect frame_at(tail, "See one two red oak 7 7") == frame_with("see")
  expect frame_at(tail, each("See one two red oak trees", "Oak oak oak oak oak")) is none
}

test "escapes are read once as UTF-8, and a broken one spoils no other word" {
  expect frame_at("/s?q=%D0%BA%d0%bb%D1%91%D0%BD%20x", "Ищем КЛЁН") == frame_with("ищем")
  expect frame_at("/s?q=100%+caf%C3%A9%FFelm%", "Café elm ash") == frame_with("ash")
  expect frame_at("/s?q=%2565lm", "Elm") == frame_with("elm")
}

test "case is ignored in any script, but spelling isn't" {
  expect frame_at("/οδος/izmir", "ΟΔΟΣ İzmir") == frame_with("")
  expect frame_at("/", "Maße") != frame_at("/", "Masse")
  expect frame_at("/क/म/cafe", "काम cafe\u{301}") == frame_with("काम cafe\u{301}")
}

test "in any script, a word is letters and digits with their marks" {
  for point in 0..0x3100 {
    char = Char.of(u32(point)) else panic("it's below the surrogates")
    category = unicode.category(char).label
    folded = unicode.fold_char(unicode.lower_char(char))
    (inside, alone) = match category[..1] {
      "L" => ("x{folded}x", "{folded}")
      "M" => ("x{folded}x", "")
      else => (if category == "Nd" { "" } else { "x x" }, "")
    }

    expect frame_at("/", "x{char}x") == frame_with(inside)
    expect frame_at("/", "{char}") == frame_with(alone)
  }
}

table Word | written: Str | plain: Str? {
  elm      | "elm"        | "elm"
  loud     | "ELM"        | "elm"
  longer   | "elms"       | "elms"
  accented | "Élm"        | "élm"
  late     | "elmÉ"       | "elmé"
  russian  | "Клён"       | "клён"
  hindi    | "काम"        | "काम"
  number   | "12"         | none
  code     | "elm7"       | none
  arabic   | "elm٣"       | none
  marked   | "7\u{301}a"  | none
}

test "a frame is a plain model's" (text: List<Word>, query: List<Word>, choice: u8) {
  gap = [" ", "-", ", ", "\n", "_", "’", " ❤\u{fe0f}"][choice % 7]
  without_digits = text.filter_map(word => word.plain)
  kept = without_digits.filter(word => not query.any(own => own.plain == word))

  escaped = query.map(word => word.written).join(gap).percent_encode()
  expect frame_at("/?{escaped}", text.map(word => word.written).join(gap))
    == if without_digits.size - kept.size > 4 { none } else { some(frame_with(kept.join(" "))) }
}
