import /test/branches { flattened }
import ./helpers { Page, counting, crawl_of, empty_months, news_site, origin, pages, random_log }
import ./pattern
import ./tree

fn branch_at(crawl: Crawl, label: Str, policy: Policy = Policy {}) -> Branch {
  flattened(tree.learn_site(crawl, origin, policy))
      .first_where(each => each.pattern.label_from(0) == label)
    else panic("no branch is {label}")
}

test "a proposal counts the text that was first found on its pages" {
  crawl = crawl_of(news_site())
  copies =
    propose(crawl, branch_at(crawl, `/news/{n}?print=1`), Policy {}, []) else panic("it's a maze")
  expect copies.impact.members.size == 31
  expect copies.impact.lost == Amount { passages: 1, characters: "Storyjg.".size }
  expect copies.impact.nowhere_else == copies.impact.lost
  expect propose(crawl, branch_at(crawl, `/news/{n}`), Policy {}, []) is none
}

test "text that turns up elsewhere later is still lost, but isn't counted as nowhere else" {
  crawl = crawl_of(news_site() + pages(1, "/news/30", "Story jg."))
  impact = assess(crawl, branch_at(crawl, `/news/{n}?print=1`).pattern, [])
  expect impact.lost.passages == 1 and impact.nowhere_else.passages == 0
}

test "the second of two mirrors has text that's nowhere else, once the first is excluded" {
  crawl = crawl_of(pages(20, "/one/#", "Same.") + pages(20, "/two/#", "Same."))
  (one, two) = (branch_at(crawl, `/one/{n}`).pattern, branch_at(crawl, `/two/{n}`).pattern)
  expect assess(crawl, two, []).nowhere_else.passages == 0
  expect assess(crawl, two, [one]).nowhere_else.passages == 1
}

fn losses_of_first(first: Str, second: Str) -> (Amount, Amount) {
  crawl = crawl_of(pages(1, "/a", first) + pages(1, "/b", second))
  rule = Pattern { origin, steps: [pattern.Step { separator: '/', values: :one(:word("a")) }] }
  impact = assess(crawl, rule, [])
  (impact.lost, impact.nowhere_else)
}

test "a page that repeats an ending is another source for it" {
  (plain, printed) = ("We met John there.", "Print view\n\nWe met\nJohn there.")
  expect losses_of_first(plain, printed) == (Amount { passages: 1, characters: 15 }, Amount {})
  expect losses_of_first(printed, plain)
    == (Amount { passages: 3, characters: 24 }, Amount { passages: 1, characters: 9 })
}

// The model crawls again without the blocked pages, and compares the sentences that it gets.
fn sentences_in(page: Page) -> List<Text> {
  page.text.split('.')
    .map(each => each.replace(" ", ""))
    .filter(each => each != "")
    .map(each => each + ".")
}

fn collected_without(log: [Page], blocked: [Pattern]) -> Set<Text> {
  allowed = log.filter(page => not blocked.any(rule => rule.matches(helpers.address_at(page.tail))))
  Set.of(allowed.flat_map(sentences_in))
}

fn amount_of(sentences: [Text]) -> Amount {
  Amount { passages: sentences.size, characters: sentences.sum(each => each.size) }
}

test "both losses, and the filler that's lost, match a plain model's" (
  seed: u64,
  first: u8,
  second: u8,
) {
  log = random_log(seed)
  if log.is_empty() { return }
  crawl = crawl_of(log)
  branches = flattened(tree.learn_site(crawl, origin, Policy { min_sample: 2 }))
  (rule, accepted) =
    (branches[first % branches.size].pattern, branches[second % branches.size].pattern)

  var seen = Set<Text>(), first_found = List<Text>(), frames = Set<Text>(), filler = List<Text>()
  for page in log {
    for sentence in sentences_in(page) {
      if not seen.add(sentence) { continue }
      is_filler = not frames.add(pattern.skeleton(sentence))
      if not rule.matches(helpers.address_at(page.tail)) { continue }
      first_found.push(sentence)
      if is_filler { filler.push(sentence) }
    }
  }

  own = log.filter(page => rule.matches(helpers.address_at(page.tail))).flat_map(sentences_in)
  missing = Set.of(own).difference(collected_without(log, [accepted, rule]))
  impact = assess(crawl, rule, [accepted])
  expect impact.lost == amount_of(first_found) and impact.nowhere_else == amount_of(missing.keys())
  expect impact.filler == amount_of(filler)
}

test "accepting any rule never lowers the text that a branch has and no other page does" (
  seed: u64,
  choices: List<u8>,
) {
  crawl = crawl_of(random_log(seed))
  if crawl.fetches.is_empty() { return }
  rules =
    flattened(tree.learn_site(crawl, origin, Policy { min_sample: 2 })).map(each => each.pattern)
  rule = rules[Int(seed % u64(rules.size))]
  var accepted = List<Pattern>()
  for next in choices.first_items(4).map(choice => rules[choice % rules.size]) + [rule] {
    before = assess(crawl, rule, accepted).nowhere_else
    accepted.push(next)
    after = assess(crawl, rule, accepted).nowhere_else
    expect after.passages >= before.passages and after.characters >= before.characters
    if rule.covers(next) { expect after == before }
  }
}

fn proposed(log: [Page]) -> List<Text> {
  site = tree.learn_site(crawl_of(log), origin, Policy {})
  candidates(site).map(branch => branch.pattern.label_from(0))
}

test "the widest exhausted branch is proposed, but a whole site only if no part of it can be" {
  expect proposed(pages(20, "/shop?a=#", "") + pages(20, "/shop?b=#", "")) == ["/shop…"]
  expect proposed(pages(10, "/a/#", "") + pages(10, "/b/#", "")) == ["…"]
  expect proposed(pages(10, "/a/#", "") + pages(9, "/b/#", "")) == []
}

// Describes each proposal as its review would.
fn reviewed(log: [Page], policy: Policy = Policy {}) -> List<Text> {
  crawl = crawl_of(log)
  candidates(tree.learn_site(crawl, origin, policy)).map(branch => {
    proposal = propose(crawl, branch, policy, []) else panic("a candidate is proposed")
    figures = "{proposal.impact.members.size} fetches, {proposal.impact.lost.passages} lost"
    "{proposal.pattern.label_from(0)} {proposal.cause.label}, {figures}"
  })
}

test "a calendar whose date has a run-together name is proposed" {
  name = each("calmonth", "eventdate", "fromdate", "todate")
  expect reviewed(empty_months("/e?{name}=#"))
    == ["/e?{name}=\{n} endless calendar, 100 fetches, 101 lost"]
}

test "a word that only happens to end like a date doesn't make a calendar" {
  name = each("candidate", "update", "holiday")
  log = empty_months("/e?{name}=#")
  expect branch_at(crawl_of(log), "/e?{name}=\{n}", counting).verdict == :productive
  expect reviewed(log, counting) == []
  expect reviewed(log) == ["/e?{name}=\{n} template maze, 100 fetches, 101 lost"]
}

test "a calendar is still one if a word follows its date, or if it has nothing new" {
  expect reviewed(empty_months("/events/DATE/list"), each(Policy {}, counting))
    == [`/events/{n}/{n}/list endless calendar, 100 fetches, 101 lost`]

  headless = empty_months("/events/DATE?view=list").map(page => Page { ..page, text: "No events." })
  expect reviewed(headless) == [`/events/{n}/{n}?view=list endless calendar, 100 fetches, 1 lost`]
}

// Sixty posts of 2024, each followed by three copies whose address has this name in its query.
fn blog(tail: Str, name: Str) -> List<Page> {
  var log = List<Page>()
  for post in 0..60 {
    word = "{Char(u8('g' + post / 10))}{Char(u8('g' + post % 10))}"
    own = tail
      .replace("MONTH", (1 + post / 5).zero_pad(2))
      .replace("DAY", (1 + post % 28).zero_pad(2))
      .replace("TITLE", "post-about{word}")
    text = "We saw {word}. Then {word} left. Nobody missed {word}."
    log.push(Page { tail: own, text })
    for reply in 0..3 {
      log.push(Page { tail: "{own}?{name}={post * 3 + reply}", text })
    }
  }

  log
}

test "copies of dated posts are a duplicate maze" {
  expect reviewed(blog("/2024/MONTH/DAY/TITLE/", "replytocom"))
    == [`/2024/{n}/{n}/*/?replytocom={n} duplicate maze, 180 fetches, 0 lost`]
  expect reviewed(blog("/2024/MONTH/TITLE.html", "showComment"))
    == [`/2024/{n}/*?showComment={n} duplicate maze, 180 fetches, 0 lost`]
}

// The rules in the Proposals list, and all those that can be accepted from the tree.
fn offers(log: [Page], policy: Policy) -> (List<Pattern>, List<Pattern>) {
  site = tree.learn_site(crawl_of(log), origin, policy)
  exhausted = flattened(site).filter(each => each.verdict is :exhausted(_))
  (candidates(site).map(each => each.pattern), exhausted.map(each => each.pattern))
}

test "whatever is proposed would also be blocked without the failed lines" (seed: u64, size: u8) {
  set_time_limit(120s)
  for round in 0..8 {
    log = helpers.log_with_outages(seed +% u64(round))
    answers = log.filter(page => page.status is none)
    if answers.is_empty() { continue }
    policy = Policy { min_sample: 1 + size % 8 }
    (listed, acceptable) = offers(log, policy)
    (listed_anyway, acceptable_anyway) = offers(answers, policy)

    // A rule blocks addresses that were never fetched too.
    for page in log {
      for more in ["", "7", "q", "/new", "?new"] {
        address = helpers.address_at(page.tail + more)
        for (rules, anyway) in [
          (listed[..], listed_anyway[..]),
          (acceptable[..], acceptable_anyway[..]),
        ] {
          if rules.any(rule => rule.matches(address)) {
            expect anyway.any(rule => rule.matches(address))
          }
        }
      }
    }

    // Nor can a curator accept at once what would have taken several rules.
    expect acceptable.all(rule => rule.is_covered_by(acceptable_anyway))
  }
}
