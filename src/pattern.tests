fn word(separator: Ascii, text: Str) -> Step { Step { separator, values: :one(:word(text)) } }

fn matches_tail(pattern: Pattern, tail: Str) -> Bool {
  pattern.matches(Address.parse("https://a.org{tail}") else panic("it's valid"))
}

const days = Pattern {
  origin: "https://a.org",
  steps: [
    Step { separator: '/', values: :others([:word("news"), :numbered("#")]) },
    Step { separator: '/', values: :one(:numbered("#-#.html")) },
  ],
}

expect days.label() == `https://a.org/*/{n}-{n}.html`
expect skeleton("é2031-03.html7") == "é#-#.html#"

test "a pattern matches each part in turn" {
  expect matches_tail(days, each("/events/2031-03.html", "/newsy/1-2.html#top", "/7a/1-2.html"))
}

test "a pattern leaves out its exceptions, and anything longer or shorter" {
  tail = each(
    "/news/1-2.html",
    "/77/1-2.html",
    "//1-2.html",
    "/a/1-.html",
    "/a?1-2.html",
    "/a",
    "/a/1-2.html?b",
  )
  expect not matches_tail(days, tail)
}

test "an open pattern matches what's below it, but not a longer word or host" {
  shop = Pattern { origin: "https://a.org", steps: [word('/', "shop")], is_open: true }
  expect matches_tail(shop, each("/shop", "/shop/", "/shop?sort=up", "/shop;id=1"))
  expect not matches_tail(shop, each("/shopping", "/", ".uk/shop"))
}

test "has_skeleton agrees with skeleton" (one: List<u8>, other: List<u8>) {
  value = one.map(choice => "a12-".bytes[choice % 4]).utf8_lossy()
  wanted = skeleton(other.map(choice => "a12-".bytes[choice % 4]).utf8_lossy())
  expect has_skeleton(value, skeleton(value))
  expect has_skeleton(value, wanted) == (skeleton(value) == wanted)
}

const shapes: List<Shape> = [:word(""), :word("a"), :word("7"), :numbered("#"), :numbered("a#")]

fn one_step(choice: Size, is_open: Bool) -> Pattern {
  shape = shapes[choice % shapes.size]
  values: Values = if choice < shapes.size { :one(shape) } else { :others([shape]) }
  Pattern { origin: "https://a.org", steps: [Step { separator: '/', values }], is_open }
}

test "a pattern that covers another matches all that it does" {
  wide = one_step(each(0..10), each(false, true))
  narrow = one_step(each(0..10), each(false, true))
  expect wide.covers(wide) and Pattern { origin: "https://a.org", is_open: true }.covers(narrow)
  for tail in ["/", "/a", "/7", "/8", "/a1", "/b", "//b", "/a/b", "/7/b", "/a1/b", "/b/b"] {
    if wide.covers(narrow) and matches_tail(narrow, tail) { expect matches_tail(wide, tail) }
  }
}
