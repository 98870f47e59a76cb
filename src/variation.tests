import ./address { Part }
import ./pattern { Pattern, Step }

fn learned(counts: [(Text, Size)]) -> List<Values> {
  var addresses_by_value = Map<Str, Size>()
  for (value, addresses) in counts { addresses_by_value[value] = addresses }
  learn(addresses_by_value)
}

// Distinct words with no digits.
fn titles(count: Size, addresses: Size) -> List<(Text, Size)> {
  List.filled_by(count, i => ("x".repeat(i + 1), addresses))
}

test "three values that differ only in their digits are one shape" {
  expect learned([("p-1", 1), ("p-2", 1)]) == [:one(:word("p-1")), :one(:word("p-2"))]
  expect learned([("p-1", 1), ("p-2", 1), ("p-30", 1)]) == [:one(:numbered("p-#"))]
}

expect learned([("2027", 365), ("2028", 9)]) == [:one(:numbered("#"))]

test "five rare words become a wildcard, which leaves out the sections" {
  expect learned(titles(4, 1)).size == 4
  news = Shape.word("news")
  expect learned(titles(5, 4) + [("news", 5)]) == [:one(news), :others([news])]
}

test "too many sections are titles, apart from one that stands out" {
  expect learned(titles(30, 6)).size == 30
  expect learned(titles(31, 6)) == [:others([])]
  expect learned(titles(31, 6) + [("search", 60)])[0] == :one(:word("search"))
}

test "session ids are a wildcard, even if they're busy or look alike" {
  ids = List.filled_by(6, i => ("{1000 + i}a{777 + i}", Size(50)))
  expect learned(ids) == [:others([])]
}

test "each value belongs to exactly one branch" (drawn: List<(List<u8>, u8)>) {
  counts = drawn.map(((choices, addresses)) => {
    (
      choices.first_items(3).map(choice => "ax12".bytes[choice % 4]).utf8_lossy(),
      Size(addresses % 9),
    )
  })

  steps = learned(counts).map(values => Step { separator: '/', values })
  for (value, _) in counts {
    expect steps.count(step => step.matches(Part { separator: '/', value })) == 1
  }
}

fn counts_of(drawn: [(List<u8>, u8)]) -> List<(Text, Size)> {
  drawn.map(((choices, addresses)) => {
    value = choices.first_items(3).map(choice => "ax12".bytes[choice % 4]).utf8_lossy()
    (value, Size(1 + addresses % 9))
  })
}

test "failures give each value one branch, and only ever narrow that of one that answered" (
  first: List<(List<u8>, u8)>,
  second: List<(List<u8>, u8)>,
) {
  (answered, failed) = (counts_of(first), counts_of(second))
  both = failed + answered
  var all = Map<Str, Size>(), answers = Map<Str, Size>()
  for (value, addresses) in both { all.get_or_insert(value, 0) += addresses }
  for (value, addresses) in answered { answers.get_or_insert(value, 0) += addresses }

  steps = learn_with_failures(all, answers).branches.map(values => Step { separator: '/', values })
  answered_steps = learn(answers).map(values => Step { separator: '/', values })
  for (value, _) in both {
    expect steps.count(step => step.matches(Part { separator: '/', value })) == 1
  }

  for (value, _) in answered {
    part = Part { separator: '/', value }
    own = Pattern { origin: "", steps: steps.filter(step => step.matches(part)) }
    expect Pattern { origin: "", steps: answered_steps.filter(step => step.matches(part)) }.covers(
      own
    )
  }
}
