// Template mazes, how a review shows filler, and switching whether it's counted.
import io
import random
import system { FakeDisk }
import extra/tui { Style }
import ../helpers {
  Page, counting, empty_months, empty_searches, log_text, news_site, pages, random_log, stamped,
  stories,
}
import ../verdict { Policy }
import ../view { Screen, down }
import ../wording { dim }

with Fs, Disk, FileInfo, FileControl = FakeDisk.new()

fn losses(lost: Str, filler: Str) -> Text {
  "Would have lost {lost} of new text\nFiller {filler} of that\n"
}

test "a session maze that stamps its pages is a template maze, once it has its minimum sample" {
  log = stamped(pages(101, "/forum;sid=#", "Please sign in.")[1..])
  var screen = Screen.new(log[..19])
  expect screen.press("").contains("Proposals (0)")
  screen.append(log[19..20])
  expect screen.press("").contains(`/forum;sid={n} 20 21 1.05 0.10 template maze`)
  expect screen.press("").contains("Proposals (1)")
  screen.append(log[20..])
  expect screen.press("").contains(`/forum;sid={n} 100 101 1.01 0.00 template maze`)

  shown = screen.review_only_proposal()
  expect shown.contains("These pages fill in a template, and little else changes.")
  expect shown.contains(losses("101 passages (1,813 characters)", "99 passages (1,782 characters)"))
  expect shown.contains("Nowhere else 101 passages (1,813 characters)")
}

fn russian_searches() -> List<Page> {
  letters = "абвгдежзик".char_list()
  List.filled_by(100, i => {
    word = "щёл{letters[i / 10]}{letters[i % 10]}"
    Page {
      tail: "/search?q={word.percent_encode()}",
      text: "Results for {word}\nNothing was found.",
    }
  })
}

test "searches that echo their address are a template maze, in any script" {
  // Escapes have digits, so they fall into numbered branches below the one that's proposed.
  (log, label) = each((empty_searches(), "/search?q=*"), (russian_searches(), "/search?q…"))
  var screen = Screen.new(log)
  shown = screen.review_only_proposal()
  expect shown.contains("https://a.org{label} template maze")
  expect shown.contains(losses("101 passages (1,516 characters)", "99 passages (1,485 characters)"))
}

test "stamped stories stay productive, and their stamped copies are a template maze" {
  var screen = Screen.new(stamped(stories("/news/#")
    .flat_map(story => { [story, Page { ..story, tail: "{story.tail}?print=1" }] })))
  expect screen.press("").contains("(itself) 100 400 4.00 3.00 productive")

  shown = screen.review_only_proposal()
  expect shown.contains(`https://a.org/news/{n}?print=1 template maze`)
  all_of_it = "100 passages (1,800 characters)"
  expect shown.contains(losses(all_of_it, all_of_it))
}

test "stories that are fetched again with fresh stamps aren't proposed" {
  (tail, counts_filler) =
    each(("/news/#", false), ("/2024/03/14/#", false), ("/2024/03/14/#", true))
  var screen = Screen.new(stamped(stories(tail) + stories(tail)), Policy { counts_filler })
  shown = screen.press("")
  expect shown.contains(`/{n} 200 500 2.50 3.00 productive`) and shown.contains("Proposals (0)")
}

test "a calendar has no filler, in either setting" {
  policy = Policy { counts_filler: each(false, true) }
  var screen = Screen.new(empty_months("/events/DATE/list"), policy)
  shown = screen.review_only_proposal()
  expect shown.contains("endless calendar") and shown.contains("Would have lost 101 passages")
  expect screen.app.review?.finding.impact().filler.passages == 0 and not shown.contains("\nFiller")
}

test "a calendar whose addresses name their months is a template maze" {
  var screen = Screen.new(empty_months("/e/NAME"))
  shown = screen.review_only_proposal()
  expect shown.contains("template maze")
  expect shown.contains(losses("101 passages (1,026 characters)", "99 passages (1,006 characters)"))
}

// The 10th page has a sentence of its own, and the 20th has more filler than that.
fn uneven_searches() -> List<Page> {
  var log = empty_searches()
  log[9].text.add("\nMaps of the old harbor are kept upstairs.")
  log[19].text.add("\nResults for 1001\nResults for 1002\nResults for 1003")
  log
}

// The style of the last text on the screen that has these words.
fn Screen.style_of(edit self, words: Str) -> Style? {
  @render().runs().flat_map(row => row).last_where(run => run.text.contains(words))?.style
}

test "a review begins with the most new text that isn't filler, and shows filler apart" {
  var screen = Screen.new(uneven_searches())
  shown = screen.review_only_proposal()
  expect shown.contains("template maze")
  expect shown.contains(
    losses("105 passages (1,592 characters)", "102 passages (1,527 characters)")
  )
  expect shown.contains("Sample page 1 of 5: the most new text that isn't filler")
  expect shown.contains("Line 10 of the log, with 2 new passages, 1 of them filler.")

  explained = screen.style_of("Filler is in yellow italics.")
  expect explained == Style { color: :yellow, italic: true }
  expect screen.style_of("Results for zahgp") == explained
  expect screen.style_of("Nothing was found.") == dim
  expect screen.style_of("Maps of the old harbor") == Style { color: :green }
}

test "a review quotes its commonest filler, and keeps up with the log" {
  var screen = Screen.new(uneven_searches())
  expect screen.review_only_proposal().contains("\nCommonest 102 like “Results for zahgh”\n")
  screen.append(pages(1, "/search?q=oak", "Results for oak"))
  expect screen.press("").contains("\nCommonest 103 like “Results for zahgh”\n")
  screen.append(pages(105, "/search?q=elm$", "Busy since #."))
  expect screen.press("").contains("\nCommonest 104 like “Busy since 1.”\n")
}

test "f switches between leaving filler out and counting it, at once and in any list" {
  var screen = Screen.new(empty_searches())
  io.remove("log")  // So it can't be read again.
  tab = each("1", "2", "3")
  expect screen.press(tab).contains("f count filler")

  counted = screen.press("f")
  expect counted.contains("Proposals (0)") and counted.contains("filler counted")
  expect screen.press("1").contains("/search?q=* 100 101 1.01 1.00 productive")

  left_out = screen.press("{tab}f")
  expect left_out.contains("Proposals (1)") and not left_out.contains("filler counted")
  expect screen.press("1").contains("/search?q=* 100 101 1.01 0.00 template maze")
}

test "a review says when filler is counted, shows it either way, and doesn't switch" {
  var screen = Screen.new(uneven_searches())
  shown = screen.press("f{down}\rf")
  expect shown.contains("filler counted") and shown.contains("/search?q=* productive")
  expect shown.contains("Filler 102 passages") and shown.contains("102 like “Results for zahgh”")
  expect shown.contains("Line 10 of the log, with 2 new passages, 1 of them filler.")
}

test "switching changes no exclusion" {
  var screen = Screen.new(empty_searches())
  expect screen.press("2ff\ra").contains("Accepted (1)")
  saved = io.read_text("out")
  shown = screen.press("1f")
  expect shown.contains("/search?q=* 100 101 1.01 1.00 excluded") and shown.contains("Accepted (1)")
  expect io.read_text("out") == saved
}

test "switching changes no dismissal" {
  var screen = Screen.new(empty_searches())
  expect screen.press("2\rd").contains("Dismissed")
  expect screen.press("ff").contains("Proposals (0)")
}

test "filler is still counted after the log is replaced" {
  var screen = Screen.new(news_site())
  _ = screen.press("f")
  io.save("log", log_text(empty_searches()))
  screen.wait()
  expect screen.press("").contains("/search?q=* 100 101 1.01 1.00 productive")
}

test "switching during a burst of fetches proposes nothing until they've all been read" {
  var screen = Screen.new(empty_searches(), counting)
  screen.append(pages(1, "/long", " ".repeat(1 << 20)))
  shown = screen.press("f")
  expect shown.contains("0.00 template maze") and shown.contains("Proposals (0)")
  screen.wait()
  expect screen.press("").contains("Proposals (1)")
}

test "after any switching, the lists are those of a program that started so" (seed: u64) {
  var rng = random.new(seed)
  var policy = Policy { min_sample: 1 + rng.below(6), counts_filler: rng.below(2) == 0 }
  log = stamped(random_log(seed))
    .map(page => Page { ..page, tail: "{[".uk", ""][rng.below(2)]}{page.tail}" })
  var screen = Screen.new([], policy)
  for more in log.chunks(20) {
    screen.append(more)
    for _ in 0..rng.below(3) {
      _ = screen.press("{1 + rng.below(3)}f")
      policy.counts_filler = not policy.counts_filler
    }
  }

  fresh = Screen.new(log, policy).app
  expect screen.app.monitor.trees == fresh.monitor.trees
  expect screen.app.tree.rows == fresh.tree.rows
  expect screen.app.proposals.rows == fresh.proposals.rows
}
