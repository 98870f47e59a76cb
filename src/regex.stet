// Writes a pattern as a regular expression that matches the same addresses, and reads one back.
import ./address { first_part, separators }
import ./pattern { Pattern, Shape, Step, Values, skeleton }

const special = ascii_set(`\.^$*+?()[]{}|`)

const any_digits = "[0-9]+"
const any_value = "[^/?&=;#]+"
const except_start = "(?!("
const except_end = ")([/?&=;#]|$))"
const open_end = "([/?&=;#].*)?$"
const closed_end = "(#.*)?$"

pub fn write(rule: Pattern) -> Text {
  claim result.starts_with("^")

  var line = "^{escape(rule.origin)}"
  for step in rule.steps {
    line.add(escape("{Char(step.separator)}"))
    line.add(match step.values {
      :one(shape) => write_shape(shape)
      :others([]) => any_value
      :others(except) => except_start + except.map(write_shape).join("|") + except_end + any_value
    })
  }

  line + if rule.is_open { open_end } else { closed_end }
}

fn write_shape(shape: Shape) -> Text {
  match shape {
    :word(word) => escape(word)
    :numbered(outline) => escape(outline).replace("#", any_digits)
  }
}

fn escape(literal: Str) -> Text {
  var escaped = Text()
  for char in literal.chars {
    if u8.of(Int(char)) is some(byte) and special.has(byte) { escaped.push('\\') }
    escaped.push_char(char)
  }

  escaped
}

// While a line is read, these stand for its syntax. No address has a control character.
const wildcard_mark = "\x01"
const except_mark = '\x02'

// Returns none for any line that `write` wouldn't have written.
pub fn read(line: Str) -> Pattern? {
  is_open = line.ends_with(open_end)
  body = try (try line.strip_prefix("^")).strip_suffix(if is_open { open_end } else { closed_end })

  // This reads as an address in which a wildcard is its mark, followed by its exceptions.
  plain = unescape(
    body
      .replace(except_end + any_value, "")
      .replace(except_start, wildcard_mark + "|")
      .replace(any_value, wildcard_mark)
      .replace(any_digits, "#")
  )
  (_, some(after_scheme)) = plain.cut_text("://") else return none
  var tail = after_scheme[after_scheme.find_in(separators) else after_scheme.size..]
  var rule = Pattern { origin: plain[..plain.size - tail.size], is_open }
  while first_part(tail) is some(part) {
    rule.steps.push(Step { separator: part.separator, values: try read_values(part.value) })
    tail = tail[part.size()..]
  }

  if write(rule) == line { rule } else { none }
}

fn read_values(text: Str) -> Values? {
  if not text.starts_with(wildcard_mark) { return Values.one(try read_shape(text)) }
  var except = List<Shape>()
  for each in text.split(except_mark).list()[1..] { except.push(try read_shape(each)) }
  Values.others(except)
}

fn read_shape(text: Str) -> Shape? {
  if not text.has('#') { return Shape.word(text) }
  if skeleton(text.replace("#", "0")) == text { Shape.numbered(text) } else { none }
}

fn unescape(escaped: Str) -> Text {
  var plain = Text(), is_escaped = false
  for char in escaped.chars {
    if is_escaped or char is not '\\' | '|' {
      plain.push_char(char)
    } else if char == '|' {
      plain.push(except_mark)
    }

    is_escaped = not is_escaped and char == '\\'
  }

  plain
}
