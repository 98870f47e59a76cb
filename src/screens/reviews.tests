// A review: the figures that it states, and how they keep up with the log.
import io
import system { FakeDisk }
import ../helpers {
  copies, failures, log_text, news_and_about, news_site, numbered, pages, story_text,
}
import ../verdict { Policy }
import ../view { Screen, down, escape, left, right }

with Fs, Disk, FileInfo, FileControl = FakeDisk.new()

test "a review states the loss, and shows sample pages" {
  var screen = Screen.new(news_site())
  shown = screen.press("{down}{down}\r")
  expect shown.contains(`https://a.org/news/{n}?print=1 duplicate maze`)
  expect shown.contains("Sample 31 fetches of 31 addresses")
  expect shown.contains("Would have lost 1 passage (8 characters) of new text")
  expect shown.contains("the most new text") and shown.contains("Story jg.")
  expect screen.press(left).contains("Story g.")
  expect screen.press(escape).contains("(itself)")
}

test "an open review's figures keep up with the log" {
  var screen = Screen.new(news_site())
  _ = screen.press("{down}{down}\r")
  screen.append(pages(1, "/news/77?print=1", "More. Yet more."))
  expect screen.press("").contains("Would have lost 3 passages (21 characters)")
}

test "a review closes if its branch is regrouped" {
  var screen = Screen.new(news_site())
  expect screen.press("{down.repeat(4)}\r").contains("24 of them only changing another's date")
  screen.append(pages(3, "/events/2031/1#/1", "Closed."))
  expect screen.press("").contains("regrouped")
}

test "a branch's text is still nowhere else once it's excluded" {
  var screen = Screen.new(news_and_about("200"))
  expect screen.review_only_proposal().contains("Nowhere else 901 passages")
  shown = screen.press("a1{down}\r")
  expect shown.contains("An accepted exclusion covers this branch.")
  expect shown.contains("Nowhere else 901 passages")
}

test "two mirrors' text is nowhere else once both are excluded, and not before" {
  var screen = Screen.new(copies(1, 30, "/shop/#") + copies(1, 30, "/tags/#"))
  for keys in ["2\r", "a1{down}\r"] {
    shown = screen.press(keys)
    expect shown.contains(`/shop/{n} duplicate maze`) and shown.contains("Nowhere else 0 passages")
  }

  _ = screen.press(escape)
  expect screen.press("2\ra").contains("Accepted (2)")
  for (keys, label) in [("1\r", `/shop/{n} dup`), ("{down}\r", `/tags/{n} dup`)] {
    shown = screen.press(keys)
    expect shown.contains(label) and shown.contains("Nowhere else 1 passage (12 characters)")
    _ = screen.press(escape)
  }
}

test "a whole site with no text is proposed, and its pages under http are another site" {
  var screen = Screen.new([])
  screen.append_with_nulls(numbered(1, 10, "/a/#", "") + numbered(1, 10, "/b/#", ""))
  io.append_lines("log", log_text(numbered(1, 19, "/a/#", story_text)).replace("https:", "http:"))
  screen.wait()
  shown = screen.review_only_proposal()
  expect shown.contains("https://a.org… no text") and shown.contains("Sample 20 fetches of")
  expect shown.contains("(This page has no text.)")
  _ = screen.press("a")
  expect io.read_text("out") == `^https://a\.org([/?&=;#].*)?$` + "\n"

  other = screen.press("1{down.repeat(3)}\r")
  expect other.contains("http://a.org… sampling 19/20")
  expect other.contains("Not proposed: it hasn't reached the minimum sample.")
}

test "a long pattern leaves room for a sample, whose control characters are harmless" {
  var screen = Screen.new(pages(20, "/{"long".repeat(200)}/#", "One\r\nTwo\x1b[2J."))
  shown = screen.press("2\r")
  expect shown.contains(`long/{n}`) and shown.contains("/[0-9]+(#.*)?$")
  expect shown.contains("│One │\n│Two?[2J. │")
}

test "the fullest review has room for its sample at 80 by 24, even with failures or a backlog" {
  (has_failures, is_behind) = each((false, false), (true, false), (true, true))
  tail = "/{"long".repeat(200)}/2024/03/za$"
  text = "Closed on day #.\nResults for {"more ".repeat(30)}za$\n\nThe end."
  log = pages(30, tail, text) + if has_failures { failures(30, 1029, tail) } else { [] }
  var screen = Screen.new(log, Policy { counts_filler: true, min_yield: 5 })
  io.append_lines("log", "oops\n")
  screen.wait()
  _ = screen.press("2\r")
  if is_behind {
    screen.append(pages(1, "/a", "") + pages(1, "/long", " ".repeat(1 << 20)))
  }

  shown = screen.press("")
  expect shown.contains("addresses as of fetch\n1,030\n") == is_behind
  for wanted in [
    "another's date",
    "29 like “Results for more",
    "Rule",
    "│Closed on day 0.",
    "filler counted",
    "Skipped",
    "a accept",
  ] {
    expect shown.contains(wanted)
  }

  if has_failures {
    expect shown.contains("1,030 fetches (1,000 failed) of 1,030 addresses")
    expect screen.press(right).contains("│(This fetch failed with status 503.) ")
  } else {
    expect shown.lines().count(line => line.contains("more more")) == 2
  }
}
