// Runs the view with no terminal, for the tests in screens/, which has a file for each subject.
import io
import random
import system { FakeDisk }
import ./exclusions { Exclusions }
import ./helpers {
  Page, copies, counting, empty_months, empty_searches, failures, interrupted_news, log_text,
  news_and_prints, news_site, numbered, pages, random_log, sections, stamped, stories, story_text,
  with_status,
}

with Fs, Disk, FileInfo, FileControl = FakeDisk.new()

pub const up = "\x1b[A"
pub const down = "\x1b[B"
pub const right = "\x1b[C"
pub const escape = "\x1b"
pub const left = "\x1b[D"

pub type Screen { pub app: App, pub session: ui.Session }

pub fn Screen.new(log: [Page], policy: Policy = Policy {}) -> Screen {
  io.save("log", log_text(log))
  var screen = Screen {
    app: App.new(Monitor.new("log", policy), Exclusions.open("out")),
    session: ui.Session.new((80, 24)),
  }

  _ = screen.render()
  screen.wait()
  screen
}

pub fn Screen.render(edit self) -> tui.Frame {
  @session.render((edit provider) => with ui.View = edit provider { show(edit @app) })
}

pub fn Screen.wait(edit self) {
  @session.advance(poll_interval)
  _ = @render()
}

pub fn Screen.append(edit self, log: [Page]) {
  io.append_lines("log", log_text(log))
  @wait()
}

// Returns the screen's text after these keys, with each run of spaces cut to one.
pub fn Screen.press(edit self, keys: Str) -> Text {
  @session.send_keys(keys)
  @render().text().lines().map(line => line.words().list().join(" ")).join("\n")
}

pub fn Screen.selection(edit self) -> Text { ui.highlighted_text(@render()) }

// Opens the review of the one proposal, and returns the screen.
pub fn Screen.review_only_proposal(edit self) -> Text {
  expect @press("2").contains("Proposals (1)")
  @press("\r")
}

fn losses(lost: Str, filler: Str) -> Text {
  "Would have lost {lost} of new text\nFiller {filler} of that\n"
}

test "a session maze that stamps its pages is a template maze, once it has its minimum sample" {
  log = stamped(pages(101, "/forum;sid=#", "Please sign in.")[1..])
  var screen = Screen.new(log[..19])
  expect screen.press("").contains("Proposals (0)")
  screen.append(log[19..20])
  expect screen.press("").contains(`/forum;sid={n} 20 21 1.05 0.10 template maze`)
  expect screen.press("").contains("Proposals (1)")
  screen.append(log[20..])
  expect screen.press("").contains(`/forum;sid={n} 100 101 1.01 0.00 template maze`)

  shown = screen.review_only_proposal()
  expect shown.contains("These pages fill in a template, and little else changes.")
  expect shown.contains(losses("101 passages (1,813 characters)", "99 passages (1,782 characters)"))
  expect shown.contains("Nowhere else 101 passages (1,813 characters)")
}

fn russian_searches() -> List<Page> {
  letters = "абвгдежзик".char_list()
  List.filled_by(100, i => {
    word = "щёл{letters[i / 10]}{letters[i % 10]}"
    Page {
      tail: "/search?q={word.percent_encode()}",
      text: "Results for {word}\nNothing was found.",
    }
  })
}

test "searches that echo their address are a template maze, in any script" {
  // Escapes have digits, so they fall into numbered branches below the one that's proposed.
  (log, label) = each((empty_searches(), "/search?q=*"), (russian_searches(), "/search?q…"))
  var screen = Screen.new(log)
  shown = screen.review_only_proposal()
  expect shown.contains("https://a.org{label} template maze")
  expect shown.contains(losses("101 passages (1,516 characters)", "99 passages (1,485 characters)"))
}

test "stamped stories stay productive, and their stamped copies are a template maze" {
  var screen = Screen.new(stamped(stories("/news/#")
    .flat_map(story => { [story, Page { ..story, tail: "{story.tail}?print=1" }] })))
  expect screen.press("").contains("(itself) 100 400 4.00 3.00 productive")

  shown = screen.review_only_proposal()
  expect shown.contains(`https://a.org/news/{n}?print=1 template maze`)
  all_of_it = "100 passages (1,800 characters)"
  expect shown.contains(losses(all_of_it, all_of_it))
}

test "stories that are fetched again with fresh stamps aren't proposed" {
  (tail, counts_filler) =
    each(("/news/#", false), ("/2024/03/14/#", false), ("/2024/03/14/#", true))
  var screen = Screen.new(stamped(stories(tail) + stories(tail)), Policy { counts_filler })
  shown = screen.press("")
  expect shown.contains(`/{n} 200 500 2.50 3.00 productive`) and shown.contains("Proposals (0)")
}

test "a calendar has no filler, in either setting" {
  policy = Policy { counts_filler: each(false, true) }
  var screen = Screen.new(empty_months("/events/DATE/list"), policy)
  shown = screen.review_only_proposal()
  expect shown.contains("endless calendar") and shown.contains("Would have lost 101 passages")
  expect screen.app.review?.finding.impact().filler.passages == 0 and not shown.contains("\nFiller")
}

test "a calendar whose addresses name their months is a template maze" {
  var screen = Screen.new(empty_months("/e/NAME"))
  shown = screen.review_only_proposal()
  expect shown.contains("template maze")
  expect shown.contains(losses("101 passages (1,026 characters)", "99 passages (1,006 characters)"))
}

// The 10th page has a sentence of its own, and the 20th has more filler than that.
fn uneven_searches() -> List<Page> {
  var log = empty_searches()
  log[9].text.add("\nMaps of the old harbor are kept upstairs.")
  log[19].text.add("\nResults for 1001\nResults for 1002\nResults for 1003")
  log
}

// The style of the last text on the screen that has these words.
fn Screen.style_of(edit self, words: Str) -> Style? {
  @render().runs().flat_map(row => row).last_where(run => run.text.contains(words))?.style
}

test "a review begins with the most new text that isn't filler, and shows filler apart" {
  var screen = Screen.new(uneven_searches())
  shown = screen.review_only_proposal()
  expect shown.contains("template maze")
  expect shown.contains(
    losses("105 passages (1,592 characters)", "102 passages (1,527 characters)")
  )
  expect shown.contains("Sample page 1 of 5: the most new text that isn't filler")
  expect shown.contains("Line 10 of the log, with 2 new passages, 1 of them filler.")

  explained = screen.style_of("Filler is in yellow italics.")
  expect explained == Style { color: :yellow, italic: true }
  expect screen.style_of("Results for zahgp") == explained
  expect screen.style_of("Nothing was found.") == dim
  expect screen.style_of("Maps of the old harbor") == Style { color: :green }
}

test "a review quotes its commonest filler, and keeps up with the log" {
  var screen = Screen.new(uneven_searches())
  expect screen.review_only_proposal().contains("\nCommonest 102 like “Results for zahgh”\n")
  screen.append(pages(1, "/search?q=oak", "Results for oak"))
  expect screen.press("").contains("\nCommonest 103 like “Results for zahgh”\n")
  screen.append(pages(105, "/search?q=elm$", "Busy since #."))
  expect screen.press("").contains("\nCommonest 104 like “Busy since 1.”\n")
}

test "f switches between leaving filler out and counting it, at once and in any list" {
  var screen = Screen.new(empty_searches())
  io.remove("log")  // So it can't be read again.
  tab = each("1", "2", "3")
  expect screen.press(tab).contains("f count filler")

  counted = screen.press("f")
  expect counted.contains("Proposals (0)") and counted.contains("filler counted")
  expect screen.press("1").contains("/search?q=* 100 101 1.01 1.00 productive")

  left_out = screen.press("{tab}f")
  expect left_out.contains("Proposals (1)") and not left_out.contains("filler counted")
  expect screen.press("1").contains("/search?q=* 100 101 1.01 0.00 template maze")
}

test "a review says when filler is counted, shows it either way, and doesn't switch" {
  var screen = Screen.new(uneven_searches())
  shown = screen.press("f{down}\rf")
  expect shown.contains("filler counted") and shown.contains("/search?q=* productive")
  expect shown.contains("Filler 102 passages") and shown.contains("102 like “Results for zahgh”")
  expect shown.contains("Line 10 of the log, with 2 new passages, 1 of them filler.")
}

test "switching changes no exclusion" {
  var screen = Screen.new(empty_searches())
  expect screen.press("2ff\ra").contains("Accepted (1)")
  saved = io.read_text("out")
  shown = screen.press("1f")
  expect shown.contains("/search?q=* 100 101 1.01 1.00 excluded") and shown.contains("Accepted (1)")
  expect io.read_text("out") == saved
}

test "switching changes no dismissal" {
  var screen = Screen.new(empty_searches())
  expect screen.press("2\rd").contains("Dismissed")
  expect screen.press("ff").contains("Proposals (0)")
}

test "filler is still counted after the log is replaced" {
  var screen = Screen.new(news_site())
  _ = screen.press("f")
  io.save("log", log_text(empty_searches()))
  screen.wait()
  expect screen.press("").contains("/search?q=* 100 101 1.01 1.00 productive")
}

test "switching during a burst of fetches proposes nothing until they've all been read" {
  var screen = Screen.new(empty_searches(), counting)
  screen.append(pages(1, "/long", " ".repeat(1 << 20)))
  shown = screen.press("f")
  expect shown.contains("0.00 template maze") and shown.contains("Proposals (0)")
  screen.wait()
  expect screen.press("").contains("Proposals (1)")
}

test "after any switching, the lists are those of a program that started so" (seed: u64) {
  var rng = random.new(seed)
  var policy = Policy { min_sample: 1 + rng.below(6), counts_filler: rng.below(2) == 0 }
  log = stamped(random_log(seed))
    .map(page => Page { ..page, tail: "{[".uk", ""][rng.below(2)]}{page.tail}" })
  var screen = Screen.new([], policy)
  for more in log.chunks(20) {
    screen.append(more)
    for _ in 0..rng.below(3) {
      _ = screen.press("{1 + rng.below(3)}f")
      policy.counts_filler = not policy.counts_filler
    }
  }

  fresh = Screen.new(log, policy).app
  expect screen.app.monitor.trees == fresh.monitor.trees
  expect screen.app.tree.rows == fresh.tree.rows
  expect screen.app.proposals.rows == fresh.proposals.rows
}

test "stories stay productive through an outage" {
  policy = Policy { counts_filler: each(false, true) }
  var screen = Screen.new(interrupted_news(each("503", "429", "500", "599")), policy)
  shown = screen.press("")
  expect shown.contains(`/news/{n} 400 900 2.25 3.00 productive`)
    and shown.contains("Proposals (0)")
  review = screen.press("{down}\r")
  expect review.contains("Sample 400 fetches (100 failed) of 400 addresses")
  expect review.contains("Lately 3.00 per fetch in the last 75,")
}

test "apologies with any other status, or none, are taken for pages" {
  statuses: List<Str?> = ["404", "499", "600", `"503"`, "null", none]
  var screen = Screen.new(interrupted_news(statuses[each(0..statuses.size)]))
  shown = screen.review_only_proposal()
  expect shown.contains(`/news/{n} dried up`) and shown.contains("Lately 0.01 ")
  expect shown.contains("Would have lost 901 passages")
  expect not shown.contains("Skipped") and not shown.contains("fail")
}

test "the text of a failed fetch doesn't save a maze" {
  var screen = Screen.new(
    numbered(1, 100, "/shop?p=#", "Nothing here.")
      + with_status(numbered(101, 110, "/shop?p=#", story_text))
  )
  shown = screen.review_only_proposal()
  expect shown.contains(`/shop?p={n} duplicate maze`) and shown.contains("110 fetches (10 failed)")
  expect shown.contains("Lately 0.00 per fetch in the last 25,")
  expect shown.contains("Would have lost 1 passage (12 characters)")
}

test "the text of a failed fetch is still new on a later page, and is nowhere else" {
  ferry = "The ferry is late."
  var screen = Screen.new(with_status(pages(1, "/a", ferry), "500") + pages(1, "/b", ferry))
  expect screen.press("").starts_with("2 fetches, 1 new passage ")
  shown = screen.press("{down}{down}\r")
  expect shown.contains("https://a.org/b sampling 1/20")
  expect shown.contains("Would have lost 1 passage (15 characters)")
  expect shown.contains("Nowhere else 1 passage (15 characters)") and not shown.contains("fail")

  _ = screen.press(escape)
  failed = screen.press("{up}\r")
  expect failed.contains("│https://a.org/a ") and failed.contains("1 fetch (1 failed) of 1 address")
  expect failed.contains("│(This fetch failed with status 500.) ") and not failed.contains("ferry")
}

// Appends these pages with a null for each empty text.
fn Screen.append_with_nulls(edit self, log: [Page]) {
  io.append_lines("log", log_text(log).replace(`"text":""`, `"text":null`))
  @wait()
}

test "retries that find only old text dry a branch up" {
  news = stories("/news/#")
  var screen = Screen.new(news)
  screen.append_with_nulls(with_status(numbered(101, 200, "/news/#", "")))
  expect screen.press("").contains("Proposals (0)")
  screen.append(numbered(101, 200, "/news/#", news[0].text))
  shown = screen.review_only_proposal()
  expect shown.contains(`/news/{n} dried up`)
  expect shown.contains("Sample 300 fetches (100 failed) of 200 addresses")
  expect shown.contains("Lately 0.00 per fetch in the last 50,")
  expect shown.contains("Would have lost 300 passages")
}

test "apologies don't give text to a branch that has none" {
  var screen = Screen.new([])
  screen.append_with_nulls(
    numbered(1, 100, "/img/#", "") + with_status(numbered(101, 130, "/img/#", "Try later."))
  )
  shown = screen.review_only_proposal()
  expect shown.contains(`/img/{n} no text`) and shown.contains("Sample 130 fetches")
  expect shown.contains("Would have lost 0 passages (0 characters)")
}

test "a branch whose fetches have all failed has no recent yield, and can't be accepted" {
  var screen = Screen.new(with_status(pages(30, "/news/#", "Sorry.")))
  shown = screen.press("")
  expect shown.contains(`/news/{n} 30 0 0.00 – sampling 0/20`) and shown.contains("Proposals (0)")
  expect screen.press("{down}\ra").contains("Lately nothing to go by, since every fetch failed")
  expect not io.exists("out")
}

test "a section that has only failed isn't proposed along with the maze beside it" {
  guides = numbered(1, 50, "/docs/guide/#", "")
  var screen = Screen.new(pages(30, "/docs/print/#", "Same.") + with_status(guides))
  expect screen.review_only_proposal().contains(`/docs/print/{n} duplicate maze`)
  _ = screen.press(escape)
  shown = screen.press("1{down}\r")
  expect shown.contains("/docs… mixed") and shown.contains("or has been failing.\n")

  screen.append(guides)
  expect screen.press("").contains("/docs… no text")
}

test "an open review keeps up with failures, and a retried page shows its own text" {
  var screen = Screen.new(pages(20, "/maze/#", "Same."))
  _ = screen.press("2\r")
  retried = pages(1, "/maze/77", "At last.")
  screen.append(with_status(retried, "429") + with_status(retried) + retried)
  expect screen.press("").contains("23 fetches (2 failed) of 21 addresses")
  expect screen.press(right).contains("│At last. ")
}

test "a failure doesn't merge a productive section with a maze" {
  var screen = Screen.new(
    numbered(1, 40, "/forum/1/#", story_text)
      + copies(1, 100, "/forum/2/#")
      + failures(1, 1, "/forum/3/#")
  )
  tree = screen.press("")
  expect tree.starts_with("141 fetches") and tree.contains(`/1/{n} 40 120 3.00 3.00 productive`)
  shown = screen.review_only_proposal()
  expect shown.contains(`/forum/2/{n} duplicate maze`) and shown.contains("Sample 100 fetches of")
  expect shown.contains("Would have lost 1 passage (12 characters)")
}

test "many failed sections don't turn those that answered into a wildcard" {
  var screen = Screen.new(
    numbered(1, 40, "/s/essays/#", story_text)
      + copies(1, 45, "/s/tags/#")
      + with_status(sections(40, "/s", 6))
  )
  expect screen.press("").contains(`/essays/{n} 40 120 3.00 3.00 productive`)
  shown = screen.review_only_proposal()
  expect shown.contains(`/s/tags/{n} duplicate maze`) and shown.contains("Sample 45 fetches of")
}

test "failures don't take a good page out of the wildcard that it keeps productive" {
  ferry = Page {
    tail: "/wiki/ferry",
    text: pages(15, "", "We saw $. ").map(page => page.text).join(""),
  }

  var screen = Screen.new(copies(1, 30, "/wiki/z$") + [ferry] + failures(1, 4, "/wiki/ferry?rev=#"))
  expect screen.press("").contains("Proposals (0)")
}

test "failures beside a maze don't widen its proposal" {
  failed = each(
    failures(1, 1, "/docs/guide/#"),
    failures(1, 19, "/docs/guide/#"),
    with_status(sections(20, "/docs", 15)),
  )
  (more, fetches) = each((100, "100 fetches"), (110, "110 fetches (10 failed)"))
  var screen = Screen.new(news_and_prints() + failed + failures(101, more, "/docs/print/#"))
  shown = screen.review_only_proposal()
  expect shown.contains(`/docs/print/{n} duplicate maze`) and shown.contains("Sample {fetches} of")
  _ = screen.press("a")
  expect io.read_text("out") == `^https://a\.org/docs/print/[0-9]+(#.*)?$` + "\n"
}
