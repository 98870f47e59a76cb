import random
import /test/branches { flattened }
import ./helpers { Page, crawl_of, numbered, origin, pages, random_log, with_status }

// Describes each branch below the site's root.
fn drawn(log: [Page]) -> List<Text> {
  flattened(learn_site(crawl_of(log), origin, Policy {}))[1..].map(each => {
    "{each.pattern.label_from(0)} {each.tally.fetches} {each.verdict}"
  })
}

fn with_titles(log: [Page]) -> List<Page> {
  List.filled_by(log.size, i => Page {
    ..log[i],
    tail: log[i].tail.replace("TITLE", "x".repeat(i + 1)),
  })
}

test "articles and their printable copies get their own branches" {
  log = pages(30, "/news/#", "Story $.")
    + pages(25, "/news/#?print=1", "Story  $.")
    + pages(1, "/about", "About us.")
  expect drawn(log) == [
    `/news/{n}… 55 mixed`,
    `/news/{n} 30 productive`,
    `/news/{n}?print=1 25 exhausted(maze)`,
    "/about 1 sampling",
  ]
}

test "titles become a wildcard, beside a section that keeps its name" {
  log = with_titles(pages(30, "/wiki/TITLE", "Entry $."))
    + pages(20, "/wiki/search?q=#", "No results.")
  expect drawn(log)[1..] == ["/wiki/* 30 productive", `/wiki/search?q={n} 20 exhausted(maze)`]
}

test "filters that come in any order add up to one maze" {
  var log = List<Page>()
  for first in ["color", "size", "brand", "sort"] {
    for second in ["color", "size", "brand", "sort"] {
      log.append(pages(2, "/shop?{first}=#&{second}=#", "A red shoe."))
    }
  }

  expect drawn(log)[0] == "/shop… 32 exhausted(maze)"
}

test "a path that repeats for ever is one maze below its first page" {
  log = List.filled_by(200, i => Page { tail: "/a/b".repeat(i + 1), text: "Same." })
  branches = drawn(log)
  expect branches[..2] == ["/a/b… 200 mixed", "/a/b/a/b… 199 exhausted(maze)"]
  expect branches.size <= max_steps
}

test "a productive branch protects all that lie above it" {
  log = pages(20, "/a/b/c/news/#", "Story $.")
    + ["/a/b/c/copy/#", "/a/b/copy/#", "/a/copy/#"].flat_map(tail => pages(40, tail, "Story g."))
  expect drawn(log).filter(line => not line.contains("copy"))
    == ["/a… 140 mixed", "/a/b… 100 mixed", "/a/b/c… 60 mixed", `/a/b/c/news/{n} 20 productive`]
}

test "every branch counts what its pattern matches, and is judged safely" (seed: u64, size: u8) {
  crawl = crawl_of(random_log(seed))
  if crawl.fetches.is_empty() { return }
  policy = Policy { min_sample: 1 + size % 8 }
  branches = flattened(learn_site(crawl, origin, policy))
  expect Set.of(branches.map(each => each.pattern.outline())).size == branches.size

  for each in branches {
    matched = crawl.fetches.filter(fetch => each.pattern.matches(fetch.address))
    expect each.tally.fetches == matched.size
    expect each.tally.addresses == Set.of(matched.map(fetch => fetch.address.text)).size
    expect each.tally.sample == each.tally.addresses
    expect each.tally.new.passages == matched.sum(fetch => fetch.harvest.new.passages)
    expect each.children.is_empty()
      or each.children.sum(child => child.tally.fetches) == matched.size
    if each.verdict is :exhausted(_) {
      expect each.tally.sample >= policy.min_sample
      expect flattened(each).all(below => below.verdict is not :productive)
    }
  }
}

test "a section that has only failed keeps its own branch" {
  log = ["a", "b", "c", "d", "e"].flat_map(name => pages(1, "/{name}", ""))
    + with_status(pages(30, "/news/#", "Sorry."))
  expect drawn(log) == [`/news/{n} 30 sampling`, "/* 5 sampling"]
}

test "every branch is measured as if its failed fetches weren't in the log" (seed: u64, size: u8) {
  var rng = random.new(seed), log = List<Page>(), answers = List<Page>()
  for page in random_log(seed) + random_log(seed) {
    has_failed = rng.below(3) == 0
    log.append(with_status([page], if has_failed { "503" } else { "404" }))
    if not has_failed { answers.push(page) }
  }

  if log.is_empty() { return }
  policy = Policy { min_sample: 1 + size % 8, counts_filler: each(false, true) }
  plain = crawl_of(answers).fetches
  for each in flattened(learn_site(crawl_of(log), origin, policy)) {
    members = List
      .filled_by(plain.size, i => Size(i))
      .filter(member => each.pattern.matches(plain[member].address))
    tails =
      log.map(page => page.tail).filter(tail => each.pattern.matches(helpers.address_at(tail)))
    without_failures = measure(plain, members, policy)
    expect each.tally
      == Tally { ..without_failures, fetches: tails.size, addresses: Set.of(tails).size }
  }
}

// The ways in which the site's branches group the addresses that have answered.
fn groupings(log: [Page], policy: Policy) -> Set<List<Text>> {
  answered = log.filter(page => page.status is none).map(page => page.tail)
  branches = flattened(learn_site(crawl_of(log), origin, policy))
  groups =
    branches.map(each => answered.filter(tail => each.pattern.matches(helpers.address_at(tail))))
  Set.of(groups.filter(group => not group.is_empty()))
}

test "failed fetches regroup no address that has answered, and each has one branch" (
  seed: u64,
  size: u8,
) {
  set_time_limit(120s)
  for round in 0..8 {
    log = helpers.log_with_outages(seed +% u64(round))
    answers = log.filter(page => page.status is none)
    if answers.is_empty() { continue }
    policy = Policy { min_sample: 1 + size % 8 }
    expect groupings(log, policy) == groupings(answers, policy)

    branches = flattened(learn_site(crawl_of(log), origin, policy))
    expect Set.of(branches.map(each => each.pattern.outline())).size == branches.size
    for page in log {
      address = helpers.address_at(page.tail)
      expect branches.count(each => each.children.is_empty() and each.pattern.matches(address)) == 1
    }
  }
}

test "a section with a whole sample of failed addresses is spared, though it's in a wildcard" {
  maze = pages(40, "/docs/z$/1", "Same.") + pages(30, "/print/#", "Same.")
  (few, many) = (numbered(1, 19, "/docs/guide/#", ""), numbered(1, 20, "/docs/guide/#", ""))
  expect drawn(maze + with_status(many))[..3]
    == ["/docs… 60 mixed", "/docs/*/1 40 exhausted(maze)", `/docs/guide/{n} 20 sampling`]

  // One of its addresses has answered, so it stays where that one belongs.
  answer = pages(1, "/docs/guide/99", "Same.")
  numbered_maze = maze + pages(3, "/docs/zg/2#", "Same.") + answer
  expect drawn(numbered_maze + with_status(few))[0] == `/docs/*/{n} 63 exhausted(maze)`
  expect drawn(numbered_maze + with_status(many))
    == [`/docs/*/{n} 64 mixed`, `/print/{n} 30 exhausted(maze)`]
  expect drawn(numbered_maze + with_status(many) + many).all(line => line.contains("exhausted"))
}

test "a branch that only failures have widened gives way to its parts, if it's exhausted" {
  failed = with_status(pages(1, "/docs/guide/#", ""))
  expect drawn(pages(30, "/docs/print/#", "Same.") + failed)
    == [`/docs/print/{n} 30 exhausted(maze)`, "/docs/guide/0 1 sampling"]
  expect drawn(pages(30, "/docs/print/#", "Story $.") + failed)[0] == "/docs… 31 productive"
}

test "stray failures inside a maze don't break its proposal up" {
  maze = pages(30, "/shop?a=#", "Same.") + pages(30, "/shop?b=#", "Same.")
  failed = with_status(pages(1, each("/shop?a=#&b=1", "/shop?a", "/shop?c=#"), ""))
  expect drawn(maze + failed)[0] == "/shop… 61 exhausted(maze)"
}

test "a failure below the last part that's given a branch holds a proposal back" {
  deepest = "/d".repeat(max_steps - 1) + "/#"
  maze = pages(20, deepest, "Same.")
  expect drawn(maze).map(line => line.ends_with(`/{n} 20 exhausted(maze)`)) == [true]
  expect drawn(maze + with_status(pages(1, "{deepest}/more", "")))
      .map(line => line.ends_with(`/{n}… 21 mixed`))
    == [true]
}
