// A review's sample pages: which are picked, and how they're laid out.
import random
import system { FakeDisk }
import ../helpers { Page, news_site, pages, random_log }
import ../verdict { Policy }
import ../view { Screen, down, left, right }

with Fs, Disk, FileInfo, FileControl = FakeDisk.new()

test "a page that the rule no longer blocks stops being a sample" {
  titles = List.filled_by(30, i => Page { tail: "/wiki/{"x".repeat(i + 1)}", text: "Same." })
  var screen = Screen.new(pages(1, "/wiki/search", "Same.") + titles)
  expect screen.press("2\r").contains("│https://a.org/wiki/search ")
  screen.append(pages(5, "/wiki/search?q=#", "Result $."))
  shown = screen.press("")
  expect shown.contains("(?!(search)") and not shown.contains("│https://a.org/wiki/search ")
}

test "the sample with the most new text keeps up with the log" {
  var screen = Screen.new(news_site())
  _ = screen.press("2\r")
  screen.append(pages(1, "/news/77?print=1", "A much longer story."))
  shown = screen.press("")
  expect shown.contains("the most new text") and shown.contains("A much longer story.")
}

test "the sample that's being read stays, if it can, as the log grows" {
  var screen = Screen.new(news_site())
  expect screen.press("2\r{left}").contains("Story g.")
  screen.append(pages(1, "/news/77?print=1", each("", "A much longer story.")))
  expect screen.press("").contains("Story g.")
}

test "a review that's opened while the log is loading gets samples from all of it" {
  maze = pages(40, "/maze/#", "Same.")
  var screen = Screen.new(maze[..20] + pages(1, "/long", " ".repeat(1 << 20)) + maze[20..])
  _ = screen.press("{down}\r")
  screen.wait()
  expect screen.press(right).contains("/maze/39")
}

test "as the log grows, a review's samples are its own pages, and begin with its richest" (
  seed: u64,
) {
  var rng = random.new(seed)
  log = random_log(seed)
  start = min(log.size, 15)
  var screen = Screen.new(log[..start], Policy { min_sample: 2 })
  _ = screen.press("{down.repeat(rng.below(6))}\r")
  for more in log[start..].chunks(10) {
    screen.append(more)
    review = screen.app.review else return
    matched =
      screen.app.monitor.crawl.fetches.filter(fetch => review.pattern.matches(fetch.address))
    lines = matched.map(fetch => fetch.place.line)
    expect review.samples.all(sample => lines.has(sample.line))
    expect review.samples[0].line
      == matched.max_by(
        fetch => fetch.harvest.new.characters - fetch.filler.amount.characters
      )?.place.line
    _ = screen.press(right.repeat(rng.below(3)))
  }
}

// Returns the review of a site's one page, and the first lines of its sample.
fn only_sample(text: Str) -> (Text, List<Text>) {
  var screen = Screen.new([Page { tail: "/a", text }])
  shown = screen.press("{down}\r")
  (_, some(sample)) = shown.cut_text("is dimmed. │\n") else panic("a sample is shown")
  (shown, sample.lines()[..4].map(line => "{line.replace("│", "").trim()}"))
}

test "a sample begins with its text, however much spacing is above that" {
  (shown, lines) = only_sample(each("\n".repeat(120), " ".repeat(22_000)) + "The ferry is late.")
  expect lines == ["The ferry is late.", "", "", ""]
  expect shown.contains("Would have lost 1 passage (15 characters)")
}

test "a sample shows a run of blank lines as one" {
  gap = each("\n".repeat(120), " \t\r\n".repeat(22_000), "\r\u{c}\u{200b}\u{2028}")
  (_, lines) = only_sample("Harbour News{gap}The ferry is late.")
  expect lines == ["Harbour News", "", "The ferry is late.", ""]
}
