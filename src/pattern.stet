// Address patterns, and which addresses they match.
import ./address { Address, Part, first_part }

pub const digits = ascii_set("0123456789")

pub type Shape =
  | word(Text)
  // A skeleton, such as "page-#", in which each # stands for a run of digits. No address has a #.
  | numbered(Text)

pub type Values =
  | one(Shape)
  // Any value that isn't empty, and isn't one of the shapes that have their own branch beside it.
  | others(except: List<Shape>)

pub data Step { separator: Ascii, values: Values }

// An open pattern also matches any address that continues past its steps.
pub data Pattern { origin: Text, steps: List<Step> = [], is_open: Bool = false }

// Replaces each run of digits with a #.
pub fn skeleton(value: Str) -> Text {
  var outline = Text(), rest = value
  while rest.find_in(digits) is some(at) {
    outline.add("{rest[..at]}#")
    rest = rest[rest.skip(at, digits)..]
  }

  outline + rest
}

// This is `skeleton(value) == wanted`, without building a text.
fn has_skeleton(value: [u8], wanted: [u8]) -> Bool {
  var at = 0
  for byte in wanted {
    next = value.get(at) else return false
    if not (if byte == '#' { next.is_digit() } else { next == byte }) { return false }
    at = if byte == '#' { value.skip(at, digits) } else { at + 1 }
  }

  at == value.size
}

pub fn Shape.matches(self, value: Str) -> Bool {
  match self {
    :word(word) => value == word
    :numbered(wanted) => has_skeleton(value, wanted)
  }
}

pub fn Step.matches(self, part: Part) -> Bool {
  part.separator == @separator and match @values {
    :one(shape) => shape.matches(part.value)
    :others(except) =>
      not part.value.is_empty() and not except.any(shape => shape.matches(part.value))
  }
}

// Returns what follows a tail's first part, or none if this step doesn't match that part.
pub fn Step.strip(self, tail: Str) -> Str? {
  from tail
  require tail.is_empty() or tail[0] < 128
  claim never panics

  part = try first_part(tail)
  if @matches(part) { tail[part.size()..] } else { none }
}

// This is `strip` for any text, even one that can't be a tail.
pub spec fn Step.rest_of(self, tail: Str) -> Str? {
  claim if result is some(rest) { rest.size < tail.size }

  if tail.get(0) == @separator and tail.size <= Size.max_items() { @strip(tail) } else { none }
}

// What's left of an address after this origin and these steps, or none if it doesn't begin so.
pub spec fn rest_after(origin: Str, steps: [Step], fetched: Address) -> Str? {
  last = steps.last() else return if fetched.origin() == origin { fetched.tail() } else { none }
  last.rest_of(try rest_after(origin, steps[..steps.size - 1], fetched))
}

pub spec fn Pattern.takes_in(self, fetched: Address) -> Bool {
  rest_after(@origin, @steps, fetched) is some(rest) and (@is_open or rest.is_empty())
}

pub proof fn no_match_goes_on(origin: Str, steps: [Step], count: Int, fetched: Address) {
  require 0 <= count <= steps.size
  claim if rest_after(origin, steps[..count], fetched) is none {
    rest_after(origin, steps, fetched) is none
  }

  if count < steps.size {
    no_match_goes_on(origin, steps[..steps.size - 1], count, fetched)
  }
}

pub fn Pattern.matches(self, fetched: Address) -> Bool {
  claim result == @takes_in(fetched)

  proof no_match_goes_on(@origin, @steps, 0, fetched)
  if fetched.origin() != @origin { return false }

  var tail = fetched.tail()
  for at, step in @steps {
    invariant rest_after(@origin, @steps[..at], fetched) == tail

    proof no_match_goes_on(@origin, @steps, at + 1, fetched)
    tail = step.strip(tail) else return false
  }

  @is_open or tail.is_empty()
}

// Returns true only if this pattern matches every address that the other does.
pub fn Pattern.covers(self, other: Pattern) -> Bool {
  if @origin != other.origin or @steps.size > other.steps.size { return false }
  if not @is_open and (other.is_open or @steps.size < other.steps.size) { return false }
  for at, step in @steps {
    if not step.covers(other.steps[at]) { return false }
  }

  true
}

pub fn Pattern.is_covered_by(self, rules: [Pattern]) -> Bool {
  rules.any(rule => rule.covers(self))
}

fn Step.covers(self, other: Step) -> Bool {
  other.separator == @separator and match (@values, other.values) {
    (_, :one(:word(value))) => @matches(Part { separator: @separator, value })
    (:one(mine), :one(theirs)) => mine == theirs
    (:one(_), :others(_)) => false
    (:others(except), :one(theirs)) => not except.any(shape => theirs.covers(shape))
    (:others(mine), :others(theirs)) => mine.all(shape => theirs.any(each => each.covers(shape)))
  }
}

fn Shape.covers(self, other: Shape) -> Bool {
  self == other or (other is :word(value) and @matches(value))
}

// The pattern without its exceptions, which change as the crawl goes on. It identifies a branch
// from one drawing of the tree to the next.
pub fn Pattern.outline(self) -> Pattern {
  steps = @steps.map(step => if step.values is :others(_) {
    Step { ..step, values: :others([]) }
  } else {
    step
  })

  Pattern { origin: @origin, steps, is_open: @is_open }
}

// The pattern as a curator sees it, such as https://example.org/events/{n}/*….
pub fn Pattern.label(self) -> Text { @origin + @label_from(0) }

// The label without the origin and the steps before `first_step`.
pub fn Pattern.label_from(self, first_step: Size) -> Text {
  var label = Text()
  for step in @steps[first_step..] {
    label.push(step.separator)
    label.add(match step.values {
      :one(:word(word)) => word
      :one(:numbered(shape)) => shape.replace("#", `{n}`)
      :others(_) => "*"
    })
  }

  if @is_open { label.add("…") }
  label
}
