// Failed fetches: how they're shown, and that they never get good pages proposed.
import io
import system { FakeDisk }
import ../helpers {
  Page, copies, failures, interrupted_news, log_text, news_and_prints, numbered, pages, sections,
  stories, story_text, with_status,
}
import ../verdict { Policy }
import ../view { Screen, down, escape, right, up }

with Fs, Disk, FileInfo, FileControl = FakeDisk.new()

test "stories stay productive through an outage" {
  policy = Policy { counts_filler: each(false, true) }
  var screen = Screen.new(interrupted_news(each("503", "429", "500", "599")), policy)
  shown = screen.press("")
  expect shown.contains(`/news/{n} 400 900 2.25 3.00 productive`)
    and shown.contains("Proposals (0)")
  review = screen.press("{down}\r")
  expect review.contains("Sample 400 fetches (100 failed) of 400 addresses")
  expect review.contains("Lately 3.00 per fetch in the last 75,")
}

test "apologies with any other status, or none, are taken for pages" {
  statuses: List<Str?> = ["404", "499", "600", `"503"`, "null", none]
  var screen = Screen.new(interrupted_news(statuses[each(0..statuses.size)]))
  shown = screen.review_only_proposal()
  expect shown.contains(`/news/{n} dried up`) and shown.contains("Lately 0.01 ")
  expect shown.contains("Would have lost 901 passages")
  expect not shown.contains("Skipped") and not shown.contains("fail")
}

test "the text of a failed fetch doesn't save a maze" {
  var screen = Screen.new(
    numbered(1, 100, "/shop?p=#", "Nothing here.")
      + with_status(numbered(101, 110, "/shop?p=#", story_text))
  )
  shown = screen.review_only_proposal()
  expect shown.contains(`/shop?p={n} duplicate maze`) and shown.contains("110 fetches (10 failed)")
  expect shown.contains("Lately 0.00 per fetch in the last 25,")
  expect shown.contains("Would have lost 1 passage (12 characters)")
}

test "the text of a failed fetch is still new on a later page, and is nowhere else" {
  ferry = "The ferry is late."
  var screen = Screen.new(with_status(pages(1, "/a", ferry), "500") + pages(1, "/b", ferry))
  expect screen.press("").starts_with("2 fetches, 1 new passage ")
  shown = screen.press("{down}{down}\r")
  expect shown.contains("https://a.org/b sampling 1/20")
  expect shown.contains("Would have lost 1 passage (15 characters)")
  expect shown.contains("Nowhere else 1 passage (15 characters)") and not shown.contains("fail")

  _ = screen.press(escape)
  failed = screen.press("{up}\r")
  expect failed.contains("│https://a.org/a ") and failed.contains("1 fetch (1 failed) of 1 address")
  expect failed.contains("│(This fetch failed with status 500.) ") and not failed.contains("ferry")
}

test "retries that find only old text dry a branch up" {
  news = stories("/news/#")
  var screen = Screen.new(news)
  screen.append_with_nulls(with_status(numbered(101, 200, "/news/#", "")))
  expect screen.press("").contains("Proposals (0)")
  screen.append(numbered(101, 200, "/news/#", news[0].text))
  shown = screen.review_only_proposal()
  expect shown.contains(`/news/{n} dried up`)
  expect shown.contains("Sample 300 fetches (100 failed) of 200 addresses")
  expect shown.contains("Lately 0.00 per fetch in the last 50,")
  expect shown.contains("Would have lost 300 passages")
}

test "apologies don't give text to a branch that has none" {
  var screen = Screen.new([])
  screen.append_with_nulls(
    numbered(1, 100, "/img/#", "") + with_status(numbered(101, 130, "/img/#", "Try later."))
  )
  shown = screen.review_only_proposal()
  expect shown.contains(`/img/{n} no text`) and shown.contains("Sample 130 fetches")
  expect shown.contains("Would have lost 0 passages (0 characters)")
}

test "a branch whose fetches have all failed has no recent yield, and can't be accepted" {
  var screen = Screen.new(with_status(pages(30, "/news/#", "Sorry.")))
  shown = screen.press("")
  expect shown.contains(`/news/{n} 30 0 0.00 – sampling 0/20`) and shown.contains("Proposals (0)")
  expect screen.press("{down}\ra").contains("Lately nothing to go by, since every fetch failed")
  expect not io.exists("out")
}

test "a section that has only failed isn't proposed along with the maze beside it" {
  guides = numbered(1, 50, "/docs/guide/#", "")
  var screen = Screen.new(pages(30, "/docs/print/#", "Same.") + with_status(guides))
  expect screen.review_only_proposal().contains(`/docs/print/{n} duplicate maze`)
  _ = screen.press(escape)
  shown = screen.press("1{down}\r")
  expect shown.contains("/docs… mixed") and shown.contains("or has been failing.\n")

  screen.append(guides)
  expect screen.press("").contains("/docs… no text")
}

test "an open review keeps up with failures, and a retried page shows its own text" {
  var screen = Screen.new(pages(20, "/maze/#", "Same."))
  _ = screen.press("2\r")
  retried = pages(1, "/maze/77", "At last.")
  screen.append(with_status(retried, "429") + with_status(retried) + retried)
  expect screen.press("").contains("23 fetches (2 failed) of 21 addresses")
  expect screen.press(right).contains("│At last. ")
}

test "a failure doesn't merge a productive section with a maze" {
  var screen = Screen.new(
    numbered(1, 40, "/forum/1/#", story_text)
      + copies(1, 100, "/forum/2/#")
      + failures(1, 1, "/forum/3/#")
  )
  tree = screen.press("")
  expect tree.starts_with("141 fetches") and tree.contains(`/1/{n} 40 120 3.00 3.00 productive`)
  shown = screen.review_only_proposal()
  expect shown.contains(`/forum/2/{n} duplicate maze`) and shown.contains("Sample 100 fetches of")
  expect shown.contains("Would have lost 1 passage (12 characters)")
}

test "many failed sections don't turn those that answered into a wildcard" {
  var screen = Screen.new(
    numbered(1, 40, "/s/essays/#", story_text)
      + copies(1, 45, "/s/tags/#")
      + with_status(sections(40, "/s", 6))
  )
  expect screen.press("").contains(`/essays/{n} 40 120 3.00 3.00 productive`)
  shown = screen.review_only_proposal()
  expect shown.contains(`/s/tags/{n} duplicate maze`) and shown.contains("Sample 45 fetches of")
}

test "failures don't take a good page out of the wildcard that it keeps productive" {
  ferry = Page {
    tail: "/wiki/ferry",
    text: pages(15, "", "We saw $. ").map(page => page.text).join(""),
  }

  var screen = Screen.new(copies(1, 30, "/wiki/z$") + [ferry] + failures(1, 4, "/wiki/ferry?rev=#"))
  expect screen.press("").contains("Proposals (0)")
}

test "failures beside a maze don't widen its proposal" {
  failed = each(
    failures(1, 1, "/docs/guide/#"),
    failures(1, 19, "/docs/guide/#"),
    with_status(sections(20, "/docs", 15)),
  )
  (more, fetches) = each((100, "100 fetches"), (110, "110 fetches (10 failed)"))
  var screen = Screen.new(news_and_prints() + failed + failures(101, more, "/docs/print/#"))
  shown = screen.review_only_proposal()
  expect shown.contains(`/docs/print/{n} duplicate maze`) and shown.contains("Sample {fetches} of")
  _ = screen.press("a")
  expect io.read_text("out") == `^https://a\.org/docs/print/[0-9]+(#.*)?$` + "\n"
}
