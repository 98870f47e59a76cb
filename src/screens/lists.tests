// The tree and the list of proposals: what they show, and which branches are proposed.
import io
import random
import system { FakeDisk }
import ../helpers {
  Page, about_text, address_at, copies, log_text, news_and_prints, news_site, numbered, pages,
  random_log, sections, spelled, story_text,
}
import ../pattern { Pattern }
import ../verdict { Policy }
import ../view { Screen, down, escape, left, right }

with Fs, Disk, FileInfo, FileControl = FakeDisk.new()

test "the tree shows each pattern's yield and state" {
  var screen = Screen.new(news_site())
  expect screen.press("").lines()[..8] == [
    "86 fetches, 56 new passages following the log",
    "[1] Tree [2] Proposals (2) [3] Accepted (0)",
    "Pattern Fetches New /fetch Lately State",
    "▾ https://a.org 86 56 0.65 0.00 mixed",
    `├▾ /news/{n}… 61 31 0.50 0.05 mixed`,
    "│ ├─ ?print=1 31 1 0.03 0.05 duplicate maze",
    "│ └─ (itself) 30 30 1.00 1.00 productive",
    `└─ /events/2031/01/{n} 25 25 1.00 0.00 endless calendar`,
  ]
}

test "an empty log has nothing in any list, and makes no exclusions file" {
  var screen = Screen.new([])
  tree = screen.press("")
  expect tree.starts_with("0 fetches, 0 new passages ")
  expect tree.contains("No fetches have been read yet.")
  expect screen.press("\t").contains("Nothing to review.")
  expect screen.press("\t").contains("No exclusions have been accepted.")
  expect screen.press("\t") == tree and not io.exists("out")
}

test "Left closes a branch or goes to its parent, and Right opens it" {
  var screen = Screen.new(news_site())
  expect not screen.press("{down}{down}{left}{left}").contains("?print=1")
  expect screen.selection().contains("/news/")
  expect screen.press(right).contains("?print=1")
}

test "the selection follows its branch as the tree is redrawn" {
  var screen = Screen.new(news_site())
  _ = screen.press(down)
  screen.append(pages(100, "/forum/#", "Post $."))
  expect screen.press("").lines()[4].contains("/forum/") and screen.selection().contains("/news/")
}

test "the proposals are listed with their losses, until they're dismissed" {
  var screen = Screen.new(news_site())
  expect screen.press(each("2", "\t")).lines()[2..5] == [
    "Pattern Fetches Passages lost Reason",
    `https://a.org/news/{n}?print=1 31 1 duplicate maze`,
    `https://a.org/events/2031/01/{n} 25 25 endless calendar`,
  ]
  expect screen.press("\rd").contains("Proposals (1)") and screen.selection().contains("/events/")
  screen.append(pages(1, "/news/77?print=1", ""))
  expect screen.press("").contains("Proposals (1)")
}

test "a proposal appears with the last address of its minimum sample" {
  maze = pages(20, "/maze/#", "Same.")
  var screen = Screen.new(maze[..19] + maze[..19])
  expect screen.press("2").contains("Nothing to review")
  screen.append(maze[19..])
  expect screen.press("").contains("Proposals (1)")
}

test "nothing is proposed while part of the log is unread" {
  var screen = Screen.new(pages(20, "/maze/#", "Same.") + pages(1, "/long", " ".repeat(1 << 20)))
  expect screen.press("{down}\r").contains("Nothing is proposed until")
  expect screen.press(escape).contains("Proposals (0)")
  screen.wait()
  expect screen.press("").contains("Proposals (1)")
}

test "rewrapped print copies are proposed as a maze" {
  var screen = Screen.new(List.filled_by(20, i => i + 1).flat_map(n => [
    Page { tail: "/news/{n}", text: "Home\n\nReport {spelled(n)} reached Mayor {n} today." },
    Page {
      tail: "/print/{n}",
      text: "Print view\n\nReport {spelled(n)} reached\nMayor {n} today.",
    },
  ]))
  shown = screen.press("")
  expect shown.contains(`/news/{n} 20 21 1.05 1.05 productive`)
  expect shown.contains(`/print/{n} 20 1 0.05 0.05 duplicate maze`)
  expect screen.press("2\r").contains("Would have lost 1 passage (9 characters)")
}

fn docs_with(guide: [Page]) -> List<Page> { news_and_prints() + guide + sections(6, "/docs", 19) }

test "small mazes don't outvote a small section of stories" {
  var screen = Screen.new(docs_with(numbered(1, each(19, 5), "/docs/guide/#", about_text)))
  expect screen.press("{down}\r").contains("/docs… mixed")
  _ = screen.press(escape)
  expect screen.review_only_proposal().contains(`/docs/print/{n} duplicate maze`)
}

test "four stories, or one long page, are too few to protect a maze" {
  long = Page {
    tail: "/docs/guide/1",
    text: pages(30, "", "Turn to $. ").map(page => page.text).join(""),
  }

  var screen = Screen.new(docs_with(each(numbered(1, 4, "/docs/guide/#", about_text), [long])))
  expect screen.review_only_proposal().contains("/docs… duplicate maze")
}

// The guide has three stories and 16 copies. Then this many of its pages each get another story.
fn docs_with_updated_guide(updates: Size) -> List<Page> {
  copies(1, 100, "/docs/print/#")
    + numbered(1, 3, "/docs/guide/#", story_text)
    + copies(4, 19, "/docs/guide/#")
    + numbered(1, updates, "/docs/guide/#", about_text)
    + sections(6, "/docs", 19)
}

test "a small section's five fetches with text needn't be among those that Lately covers" {
  var screen = Screen.new(docs_with_updated_guide(2))
  expect screen.press("").contains(`/guide/{n} 21 15 0.71 0.60 sampling 19/20`)
  expect screen.press("{down}\r").contains("/docs… mixed")
  _ = screen.press(escape)
  expect screen.review_only_proposal().contains(`/docs/print/{n} duplicate maze`)

  screen = Screen.new(docs_with_updated_guide(1))
  shown = screen.review_only_proposal()
  expect shown.contains("https://a.org/docs… ") and shown.contains("Sample 234 fetches of")
  expect shown.contains("Would have lost 13 passages")
}

test "a loss that's behind the totals says how far it goes" {
  var screen = Screen.new(news_site())
  _ = screen.press(each("2", "2\r"))
  screen.append(pages(1, "/news/77?print=1", "More.") + pages(1, "/long", " ".repeat(1 << 20)))
  shown = screen.press("")
  expect shown.starts_with("87 fetches") and shown.contains("as of fetch 86")
  screen.wait()
  expect not screen.press("").contains("as of")
}

// The fetches, different addresses and first-found sentences on the pages that a pattern matches.
fn plain_figures(log: [Page], rule: Pattern) -> (Int, Int, Int) {
  var seen = Set<Text>(), addresses = Set<Text>(), fetches = 0, lost = 0
  for page in log {
    known = seen.size
    for sentence in page.text.replace(" ", "").split('.') {
      if not sentence.is_empty() { seen.add(sentence) }
    }

    if not rule.matches(address_at(page.tail)) { continue }
    fetches += 1
    addresses.add(page.tail)
    lost += seen.size - known
  }

  (fetches, addresses.size, lost)
}

test "the list draws a plain model's figures, as two sites' fetches arrive in pieces" (seed: u64) {
  var rng = random.new(seed)
  policy = Policy { min_sample: 1 + rng.below(6) }
  log = random_log(seed)
    .map(page => Page { ..page, tail: "{[".uk", ""][rng.below(2)]}{page.tail}" })
  whole = log_text(log).into_bytes()
  var screen = Screen.new([], policy), written = 0
  _ = screen.press("2")
  while written < whole.size {
    written = min(written + 1 + rng.below(2000), whole.size)
    Fs.files["log"] = copy whole[..written]
    screen.wait()
    fetched = log[..whole[..written].count(byte => byte == '}')]
    shown = screen.press("").lines().map(line => "{line}")
    expect shown[0].starts_with("{fetched.size} fetch")
    for at, row in screen.app.proposals.rows.first_items(15) {
      (fetches, addresses, lost) = plain_figures(fetched, row.pattern)
      expect shown[3 + at].contains(" {fetches} {lost} ") and addresses >= policy.min_sample
    }

    // The list leaves nothing out, apart from a whole site.
    for row in screen.app.tree.rows {
      if row.depth > 0 and row.verdict is :exhausted(_) {
        expect screen.app.proposals.rows.any(listed => listed.pattern.covers(row.pattern))
      }
    }
  }
}

test "a stated loss is always exact for as many fetches as the screen says" (seed: u64) {
  set_time_limit(120s)
  var rng = random.new(seed), log = pages(20, "/maze/#", "Same.")
  var screen = Screen.new(log)
  is_review = each(false, true)
  _ = screen.press(if is_review { "2\r" } else { "2" })
  rule = copy screen.app.proposals.rows[0].pattern
  for round in 0..4 {
    more = pages(1, "/maze/{20 + round}", "Fresh {round}.")
      + pages(1, "/long", " ".repeat(rng.below(2) << 20))
    log.append(more)
    screen.append(more)
    shown = screen.press("")
    stated = (shown.cut_text("as of fetch ").1 else shown).words().first()?.to_int()
    (fetches, _, lost) = plain_figures(log[..stated else panic("it's a number")], rule)
    expect shown.contains(if is_review { "lost {lost} passage" } else { " {fetches} {lost} dup" })
  }
}
