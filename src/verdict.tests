import ./helpers { Page, counting, crawl_of, failures, pages, stamped, stories, with_status }

fn judged(log: [Page], parts: [Judged] = [], policy: Policy = Policy {}) -> Judged {
  tally = measure(crawl_of(log).fetches, List.filled_by(log.size, i => Size(i)), policy)
  Judged { tally, verdict: judge(tally, parts, policy, FailureEffects {}) }
}

fn fresh(count: Size) -> List<Page> { pages(count, "/fresh/#", "Story $.") }

// Each of these repeats the first of the fresh pages.
fn reprints(count: Size) -> List<Page> { pages(count, "/copy/#", "Story g.") }

test "a branch is judged once it has its minimum sample" {
  expect judged(reprints(19)).verdict == :sampling and judged(fresh(19)).verdict == :sampling
  expect judged(reprints(20)).verdict == :exhausted(:maze)
  expect judged(fresh(20)).verdict == :productive
}

test "fetching the same addresses again neither fills the sample nor exhausts a branch" {
  expect judged(pages(100, "/", "Home.")).verdict == :sampling
  recrawled = judged(fresh(20) + fresh(20) + fresh(20))
  expect recrawled.verdict == :productive
  expect recrawled.tally.fetches == 60 and recrawled.tally.sample == 20
}

test "dated posts that are fetched again with only a fresh timestamp stay productive" {
  posts = stories("/2024/03/14/#")
  recrawled = judged(stamped(posts + posts), policy: each(Policy {}, counting))
  expect recrawled.verdict == :productive and recrawled.tally.new.passages == 500
  expect recrawled.tally.recent == Rate { passages: 75, fetches: 25 }
  expect recrawled.tally.overall == Rate { passages: 301, fetches: 100 }
}

test "a revisit that finds new text counts" {
  expect judged(reprints(20) + pages(10, "/copy/0", "Update $.")).verdict == :productive
}

test "a yield that's exactly the minimum is productive" {
  expect judged(fresh(10) + reprints(10)).verdict == :productive
  expect judged(fresh(10) + reprints(11)).verdict == :exhausted(:dried_up)
}

test "a large branch needs a long dry spell" {
  expect judged(fresh(400) + reprints(50)).verdict == :productive
  expect judged(fresh(400) + reprints(60)).verdict == :exhausted(:dried_up)
}

test "a branch recovers when it yields again" {
  expect judged(reprints(40) + fresh(20)).verdict == :productive
}

expect judged(pages(20, "/#.png", "")).verdict == :exhausted(:no_text)

test "pages that have only a piece of a rewrapped sentence are a maze, and not empty" {
  earlier = pages(1, "/a", "We met John there.") + pages(1, "/b", "Print\nWe met\nJohn there.")
  expect judged(earlier + pages(20, "/quote/#", "John there.")).verdict == :exhausted(:maze)
}

test "a page counts as having text just if it has a letter, whatever came before it" (
  choices: List<List<u8>>,
) {
  pieces = ["We", "Met", "John.", "\n", "12", "."]
  texts = ["We Met John.", "We\nMet\nJohn."]
    + choices.map(page => page.map(choice => pieces[choice % pieces.size]).join(""))
  crawl = crawl_of(List.filled_by(texts.size, i => Page { tail: "/{i}", text: texts[i] }))
  for index, text in texts {
    has_letter = text.bytes.any(byte => byte.is_letter())
    expect measure(crawl.fetches, [index], Policy {}).for_name.recent_with_text == Int(has_letter)
  }
}

test "a part that yields text protects the branch above it, even if it's small" {
  maze = judged(reprints(100))
  expect judged(reprints(100), [maze, judged(fresh(each(1, 20)))]).verdict == :mixed
  expect judged(reprints(100), [maze, judged(reprints(5))]).verdict == :exhausted(:maze)
}

test "a calendar is spotted though each page names its date, and its count stays exact" {
  log = pages(20, "/events/2031/01/#", "No events on # January.")
  empty_months = judged(log)
  expect empty_months.verdict == :exhausted(:calendar)
  expect empty_months.tally.new.passages == 20
  expect crawl_of(log).fetches.sum(fetch => fetch.redated) == 19
}

test "dated pages with their own words are productive" {
  diary = List.filled_by(20, i => Page { tail: "/2031/01/{i}", text: "I saw {"x".repeat(i)}." })
  expect judged(diary).verdict == :productive
}

test "a candidate isn't a date, so election results are productive if filler is counted" {
  results = pages(20, "/results?candidate=#", "Candidate # won # votes.")
  expect judged(results, policy: counting).verdict == :productive
  expect judged(results).verdict == :exhausted(:template)
}

test "dated pages whose words differ in their vowel signs are productive" {
  signs = ["", "\u{93e}", "\u{93f}", "\u{940}", "\u{941}"]
  diary =
    List.filled_by(20, i => Page { tail: "/2031/01/{i}", text: "क{signs[i / 5]}म{signs[i % 5]}।" })
  expect judged(diary).verdict == :productive
}

test "empty days are a calendar under any run-together name for a date, but not a near miss" (
  letters: List<u8>,
  is_upper: Bool,
  is_alone: Bool,
) {
  lead = each("start", "end", "cal", "event", "from", "to")
  unit = each("year", "month", "week", "day", "date")
  front = letters.map(choice => u8('a' + choice % 26)).utf8_lossy()
  calendar = Verdict.exhausted(:calendar)
  names = [
    ("{front}{lead}{unit}", calendar),
    ("{front}{lead}x{unit}", :productive),
    ("{front}{lead}{unit}x", :productive),
    ("{front}x{lead[1..]}{unit}", :productive),
  ]

  for (name, verdict) in names {
    written = if is_upper { name.upper_ascii() } else { name }
    tail = if is_alone { "/e?{written}=#" } else { "/e?view=list&{written}=#&lang=en" }
    is_hinted = ["calend", "kalend"].any(hint => name.contains(hint))
    log = pages(20, tail, "No events on # January.")
    expect judged(log, policy: counting).verdict == if is_hinted { calendar } else { verdict }
    expect judged(log).verdict
      == if is_hinted or verdict == calendar { calendar } else { :exhausted(:template) }
  }
}

const dates = ["2024/03/14", "2024/03", "14.03.2024", "20240314", "9999/3/14", "on-2024-03.html"]

table LaterPart | written: Str   | has_letter: Bool {
  empty         | ""             | false
  number        | "7"            | false
  dash          | "-"            | false
  word          | "post"         | true
  ideograph     | "雨"           | true
  numbered      | "10-tips.html" | true
  dated         | "v2031-05"     | true
}

// Of 20 pages, the first `days_named` each name another day, and the rest are copies.
test "copies make a calendar only if no word follows their path's date, and yield the same" (
  later: List<LaterPart>,
  has_section: Bool,
  choice: u8,
) {
  date = dates[each(0..dates.size)]
  query = each("", "view=list&", "next=/2031/01/list&")
  section = if has_section { "/blog" } else { "" }
  tail = "{section}/{date}{later.map(part => "/{part.written}").join("")}?{query}"
  days_named = 1 + choice % 20
  found = judged(
    pages(days_named, "{tail}day=#", "No events on # January.")
      + pages(20 - days_named, "{tail}copy=#", "No events on 0 January.")
  )

  is_calendar = days_named > 10 or not later.any(part => part.has_letter)
  name: Cause = if is_calendar { :calendar } else if days_named > 5 { :dried_up } else { :maze }
  expect found.verdict == :exhausted(name)
  expect found.tally.new.passages == days_named
  expect found.tally.recent == Rate { passages: 1, fetches: 20 }
}

test "copies still make a calendar if the date isn't all in the path, or isn't in numbers" {
  tail = each(
    "/e/list?d=/2024/03/list&n=#",
    "?d=/2024/03/list&n=#",
    "/2024/list?m=03&n=#",
    "/calendar/#/list",
    "/2024/03;session=a#",
  )
  expect judged(pages(20, tail, "No events.")).verdict == :exhausted(:calendar)
}

test "empty pages below a date have no text" {
  expect judged(pages(20, "/2024/03/photo-#.png", "")).verdict == :exhausted(:no_text)
}

fn figures(count: Size) -> List<Page> { pages(count, "/figures/#", "It rose by #.") }

test "a template maze's latest fetches reach the minimum yield with their filler" {
  expect judged(reprints(20) + figures(10)).verdict == :exhausted(:template)
  expect judged(reprints(20) + figures(9)).verdict == :exhausted(:maze)
  expect judged(reprints(20) + fresh(6) + figures(5)).verdict == :exhausted(:template)

  // Filler that's counted isn't counted again for the name.
  expect judged(reprints(40) + figures(9), policy: counting).verdict == :exhausted(:maze)
}

test "a fetch that found only filler hasn't dried up, unless filler is counted" {
  expect judged(figures(20) + reprints(20)).verdict == :exhausted(:maze)
  expect judged(figures(20) + reprints(20), policy: counting).verdict == :exhausted(:dried_up)
  expect judged(stamped(fresh(20)) + reprints(20)).verdict == :exhausted(:dried_up)
}

test "small parts that yield only filler protect the branch above them only if it's counted" {
  for (policy, verdict) in [(Policy {}, Verdict.exhausted(:maze)), (counting, Verdict.mixed)] {
    expect judged(reprints(100), [judged(figures(5), policy: policy)], policy).verdict == verdict
  }
}

test "stories that are fetched again with only a fresh timestamp stay productive" {
  log = stamped(stories("/news/#") + stories("/news/#"))
  expect judged(log).verdict == :productive
  expect judged(log).tally.recent == Rate { passages: 75, fetches: 25 }
  expect judged(log, policy: counting).tally.recent == Rate { passages: 50, fetches: 50 }
}

test "an address that has only failed doesn't fill the sample" {
  expect judged(failures(1, 100, "/down/#")).verdict == :sampling
  expect judged(reprints(19) + failures(1, 100, "/down/#")).verdict == :sampling
  expect judged(with_status(reprints(20)) + reprints(20)).verdict == :exhausted(:maze)
}

test "an address's first fetch that doesn't fail is judged as its first, and no later one is" {
  failed = with_status(reprints(1))
  tally = judged(fresh(1) + failed + failed + reprints(1) + failed + reprints(1)).tally
  expect tally.recent == Rate { passages: 1, fetches: 2 } and tally.sample == 2
}

test "failed fetches don't change a branch's name" {
  policy = each(Policy {}, counting)
  dated = with_status(pages(100, "/events/2031/01/#", "Sorry."))
  for (log, name) in [
    (fresh(20) + reprints(20), Cause.dried_up),
    (reprints(20), Cause.maze),
    (pages(20, "/#.png", ""), Cause.no_text),
  ] {
    expect judged(log + dated, policy: policy).verdict == :exhausted(name)
  }

  expect judged(
    pages(20, "/events/2031/01/#", "None.") + failures(1, 100, "/down/#"),
    policy: policy,
  ).verdict == :exhausted(:calendar)
}

test "failed fetches neither lower nor raise the joint yield of small parts" {
  policy = each(Policy {}, counting)
  down = judged(failures(1, 10, "/down/#"), policy: policy)
  expect judged(reprints(100), [judged(fresh(1), policy: policy), down], policy).verdict == :mixed
  expect judged(reprints(100), [judged(reprints(5)), down], policy).verdict == :exhausted(:maze)
  expect judged(reprints(100), [down], policy).verdict == :exhausted(:maze)
}

test "a part that failures have kept from being judged protects the branch above it" {
  expect judged(reprints(100), [judged(reprints(each(0, 19)) + failures(1, 20, "/down/#"))]).verdict
    == :mixed

  // Retries aren't more addresses, and a part that has its sample is judged by that.
  for log in [
    reprints(19) + failures(1, 19, "/down/#"),
    failures(1, 19, "/down/#") + failures(1, 19, "/down/#"),
    reprints(20) + failures(1, 100, "/down/#"),
  ] {
    expect judged(reprints(100), [judged(log)]).verdict == :exhausted(:maze)
  }
}

// Judges a maze that has this small part, and enough small mazes to outvote it.
fn outvoted(part: [Page], policy: Policy = Policy {}) -> Verdict {
  parts = [judged(part, policy: policy)] + List.filled(6, judged(reprints(19), policy: policy))
  judged(reprints(100), parts, policy).verdict
}

test "a small part protects by itself just if five fetches found text, and it reaches the minimum" {
  expect outvoted(each(fresh(5), fresh(5) + reprints(5), fresh(5) + failures(1, 19, "/down/#")))
    == :mixed
  expect outvoted(each(fresh(4), fresh(5) + reprints(6), fresh(4) + fresh(4))) == :exhausted(:maze)

  // They're fetches, and needn't be of different addresses.
  expect outvoted(pages(5, "/", "Update $.")) == :mixed
}

test "a small part's fetches are counted only if they found text that counts toward its yield" {
  expect outvoted(fresh(3) + figures(5)) == :exhausted(:maze)
  expect outvoted(fresh(3) + figures(5), counting) == :mixed

  days = pages(5, "/events/2031/01/#", "No events on # January.")
  expect outvoted(fresh(3) + days, each(Policy {}, counting)) == :exhausted(:maze)
}
