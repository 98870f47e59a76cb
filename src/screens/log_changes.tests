// A log that's written oddly, replaced or rewritten while it's being followed.
import file_details
import io
import random
import system { FakeDisk }
import tasks
import ../helpers {
  Page, about_text, copies, log_text, news_and_about, news_site, numbered, pages, shop,
}
import ../monitor { Monitor }
import ../verdict { Policy }
import ../view { Screen }

with Fs, Disk, FileInfo, FileControl = FakeDisk.new()

test "two fetches with no line break between them both count" {
  var screen = Screen.new([])
  io.save("log", log_text(pages(2, "/#", "Story $.")).replace("\n", "") + each("", "\n"))
  screen.wait()
  screen.wait()
  shown = screen.press("")
  expect shown.contains("2 fetches, 2 new passages") and not shown.contains("Skipped")
}

test "a log that's renamed for a while keeps its count, and is picked up where it was" {
  var screen = Screen.new(shop())
  io.rename("log", "away")
  screen.wait()
  away = screen.press("")
  expect away.contains("Can't read the log:")
  expect away.starts_with("30 fetches") and away.contains("Proposals (1)")

  io.append_lines("away", log_text(copies(31, 31, "/shop/#")))
  io.rename("away", "log")
  screen.wait()
  back = screen.press("")
  expect back.starts_with("31 fetches")
  expect not back.contains("Can't read") and not back.contains("replaced")
}

test "a log that's replaced is counted from its start" {
  var screen = Screen.new(news_site())
  io.save("log", log_text(pages(1, "/news/#", "Story $.")))
  screen.wait()
  shown = screen.press("")
  expect shown.contains("1 fetch, 1 new passage") and shown.contains("The log was replaced")
  expect shown.contains("sampling 1/20") and not shown.contains("/events")
}

test "nothing is saved if the log has just been replaced, even by one with the same proposal" {
  var screen = Screen.new(shop())
  _ = screen.review_only_proposal()
  io.save("log", log_text(shop()))
  expect screen.press("a").contains("Not saved. The log was replaced") and not io.exists("out")
}

// Changes the log in place, a moment after it was last written.
fn overwrite(log: [u8]) {
  _ = tasks.sleep(10ms)
  file = io.open_to_write("log")
  file.write_at(0, log)
  file.resize(log.size)
}

test "a log that's overwritten by a corrected one of the same size is counted again" {
  var screen = Screen.new(news_and_about("200"))
  expect screen.press("").contains(`/news/{n} 400 901 2.25 0.01 dried up`)
  overwrite(log_text(news_and_about("503")))
  screen.wait()
  shown = screen.press("")
  expect shown.starts_with("405 fetches, 915 new passages") and shown.contains("Proposals (0)")
  expect shown.contains(`/news/{n} 400 900 2.25 3.00 productive`)
}

test "nothing is saved if the log has just been corrected, even if it has grown too" {
  var screen = Screen.new(news_and_about("200"))
  _ = screen.review_only_proposal()
  overwrite(log_text(news_and_about("503") + numbered(6, 6, "/about/#", about_text)))
  shown = screen.press("a")
  expect shown.contains("Not saved. The log was replaced") and not io.exists("out")
  expect shown.starts_with("406 fetches, 918 new passages")
}

// Returns the log as it was, or with a byte changed, two lines swapped or its end cut off.
fn altered(log: [Page], edit rng: random.Rng) -> List<u8> {
  var lines = copy log
  if rng.below(4) == 0 { lines.swap(rng.below(log.size), rng.below(log.size)) }
  var bytes = log_text(lines).into_bytes()
  if rng.below(2) == 0 { bytes[rng.below(bytes.size)] = 'x' }
  if rng.below(8) == 0 { bytes.truncate(rng.below(bytes.size)) }
  bytes
}

fn Screen.expect_a_fresh_count(edit self) {
  var fresh = Monitor.new("log", Policy {})
  _ = fresh.read_log()
  expect @app.monitor.crawl.fetches == fresh.crawl.fetches
}

test "however a log is changed without growing, the count becomes that of a fresh start" (
  seed: u64,
  keeps_its_time: Bool,
) {
  var rng = random.new(seed), screen = Screen.new(news_site())
  before = io.open("log").stat().modified
  overwrite(altered(news_site(), edit rng))
  if keeps_its_time { file_details.set_times("log", before, before) }
  screen.wait()
  screen.expect_a_fresh_count()
}

test "however a log is changed, a rule is saved just if it still has all that was read" (
  seed: u64,
  has_grown: Bool,
  is_polled: Bool,
) {
  var rng = random.new(seed), screen = Screen.new(news_site())
  _ = screen.press("2\r")
  more = if has_grown { log_text(pages(1, "/about", "About us.")) } else { "" }
  log = concat([altered(news_site(), edit rng), more])
  overwrite(log)
  if is_polled { screen.wait() }

  _ = screen.press("a")
  expect io.exists("out") == log.starts_with(log_text(news_site()))
  screen.expect_a_fresh_count()
}
