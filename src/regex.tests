test "a pattern is anchored, escaped and keeps its exceptions" {
  rule = Pattern {
    origin: "https://a.org",
    steps: [
      Step { separator: '/', values: :others([:word("a|b"), :numbered("p#")]) },
      Step { separator: '?', values: :one(:numbered("#.#")) },
    ],
  }

  line = `^https://a\.org/(?!(a\|b|p[0-9]+)([/?&=;#]|$))[^/?&=;#]+\?[0-9]+\.[0-9]+(#.*)?$`
  expect write(rule) == line and read(line) == rule
}

const pieces = ["a", "é", "ü", " ", `\`, "|", "(", ")", "!", "[0-9]+", "$", "*", ".", "7"]

fn shape_from(choices: [u8], is_numbered: Bool) -> Shape {
  text = choices.map(choice => pieces[choice % pieces.size]).join("")
  if is_numbered { :numbered(skeleton(text + "1")) } else { :word(text) }
}

test "what's written reads back" (drawn: List<(u8, List<(List<u8>, Bool)>)>, is_open: Bool) {
  steps = drawn.map(((choice, parts)) => {
    shapes = parts.map(((choices, is_numbered)) => shape_from(choices, is_numbered))
    values: Values = if choice % 2 == 0 and shapes.size > 0 {
      :one(shapes[0])
    } else {
      :others(shapes)
    }

    Step { separator: Ascii("/?&=;".bytes[choice % 5]), values }
  })

  rule = Pattern { origin: "http://[::1]:80", steps, is_open }
  expect read(write(rule)) == rule
}

test "someone else's expression isn't mistaken for a pattern" {
  line = each(
    "",
    `\.jpg$`,
    `^https://a.org/b(#.*)?$`,
    `^https://a\.org/b|c(#.*)?$`,
    `^https://a\.org/[0-9]+1(#.*)?$`,
    `^https://www[0-9]+\.org/b(#.*)?$`,
  )
  expect read(line) is none
}

test "any line can be tried" (middle: Text) { _ = read("^https://a{middle}{closed_end}") }
