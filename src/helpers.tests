// Builds crawls for the other modules' tests.
import json
import random
import ./address { Address }
import ./crawl { Crawl }
import ./entry { Entry }
import ./follower { Place }
import ./verdict { Policy }

pub const origin = "https://a.org"
pub const counting = Policy { counts_filler: true }

// `tail` is the part of the address after `origin`, and `status` is any JSON.
pub data Page { tail: Text, text: Text, status: Text? = none }

pub fn address_at(tail: Str) -> Address {
  Address.parse("{origin}{tail}") else panic("a test's address is valid")
}

// A number as a word, with a letter from g to p for each digit. Sentences that differ in such a
// word aren't filler, as they would be if they differed only in a number.
pub fn spelled(number: Int) -> Text {
  "{number}".bytes.map(digit => u8(digit - '0' + 'g')).utf8_lossy()
}

// Makes `count` pages. In the tail and the text, each # is replaced by the page's number, and each
// $ by that number as a word.
pub fn pages(count: Size, tail: Str, text: Str) -> List<Page> {
  List.filled_by(count, i => Page {
    tail: tail.replace("#", "{i}").replace("$", spelled(i)),
    text: text.replace("#", "{i}").replace("$", spelled(i)),
  })
}

// Ends each page with a line that has another time of day.
pub fn stamped(log: [Page]) -> List<Page> {
  List.filled_by(log.size, i => {
    time = "08:{((i + 1) / 60).zero_pad(2)}:{((i + 1) % 60).zero_pad(2)}"
    Page { ..log[i], text: "{log[i].text}\nPage made at {time}" }
  })
}

pub const story_text = "We saw $. Then $ left. Nobody missed $."

// A hundred pages, numbered from 1, that each have three sentences of their own.
pub fn stories(tail: Str) -> List<Page> { numbered(1, 100, tail, story_text) }

// A hundred searches that find nothing, each for its own word of five letters.
pub fn empty_searches() -> List<Page> {
  pages(200, "/search?q=za$", "Results for za$\nNothing was found.")[100..]
}

pub fn with_status(log: [Page], status: Str? = "503") -> List<Page> {
  log.map(page => Page { ..page, status })
}

// The pages that are numbered from `first` to `last`, as `pages` makes them.
pub fn numbered(first: Size, last: Size, tail: Str, text: Str) -> List<Page> {
  pages(last + 1, tail, text)[first..]
}

// Numbered pages that all have the same sentence.
pub fn copies(first: Size, last: Size, tail: Str) -> List<Page> {
  numbered(first, last, tail, "Nothing here.")
}

// Numbered fetches that failed, each with an apology of its own.
pub fn failures(first: Size, last: Size, tail: Str) -> List<Page> {
  with_status(numbered(first, last, tail, "Sorry, $."))
}

// Makes sections below a folder, which have names of letters alone and pages that are copies.
pub fn sections(count: Size, folder: Str, size: Size) -> List<Page> {
  List.filled_by(count, i => copies(1, size, "{folder}/z{spelled(i)}/#")).flat_map(each => each)
}

pub fn crawl_of(log: [Page]) -> Crawl {
  var crawl = Crawl.new()
  for index, page in log {
    place = Place { line: index + 1, offset: 0, size: 0 }
    crawl.add(Entry.parse(log_line(page)) catch e { panic("{e.reason}") }, place)
  }

  crawl
}

// There are few of each thing, so that they often meet.
const separators = ["/", "/", "/", "/", "?", "=", "&", ";"]
const values = ["", "a", "news", "shop", "x.y", "*", "é", "1", "22", "333", "p1", "p2", "p3"]

// Generated lists are too short to fill a sample, so this draws a long crawl from a seed. Some
// sections of its site yield fresh text, and the rest share a few sentences, up to half of
// which are filler.
pub fn random_log(seed: u64) -> List<Page> {
  var rng = random.new(seed), log = List<Page>()
  for number in 0..rng.below(150) {
    var tail = Text(), text = Text()
    for _ in 0..rng.below(4) {
      tail.add("{separators[rng.below(separators.size)]}{values[rng.below(values.size)]}")
    }

    for _ in 0..rng.below(3) {
      shared = rng.below(30)
      text.add("Sentence {spelled(shared / 2)} {shared % 2}. ")
    }

    if tail.contains("news") { text.add("Story {spelled(number)}.") }
    log.push(Page { tail, text })
  }

  log
}

const folders = [
  "", "/a", "/a", "/a/1", "/a/2", "/a/3", "/a/b", "/a/zh", "/a/2024", "/a/2025", "/c",
]

const endings = ["", "/#", "/#", "/z$", "/z$/1", "/#/x", "?p=#", "/z$?p=1", "/p#", "/"]

// Draws a site whose sections overlap, and have sizes near those at which patterns change. Each
// has stories or copies, and none, some or all of its fetches fail. A few sites are so deep that
// their addresses end near the last part that's given a branch.
pub fn log_with_outages(seed: u64) -> List<Page> {
  var rng = random.new(seed), log = List<Page>()
  top = if rng.below(8) == 0 { "/d".repeat(28 + rng.below(4)) } else { "" }
  for section in 0..1 + rng.below(9) {
    tail = top + folders[rng.below(folders.size)] + endings[rng.below(endings.size)]
    text = if rng.below(4) == 0 { "Story {spelled(section)} $." } else { "Same." }
    first = 1 + rng.below(2) * rng.below(12)
    failures_in_four = [0, 0, 1, 4, 4][rng.below(5)]
    for page in numbered(first, first + [0, 1, 3, 4, 7, 11][rng.below(6)], tail, text) {
      log.push(Page { ..page, status: if rng.below(4) < failures_in_four { "503" } else { none } })
    }
  }

  if rng.below(2) == 0 { rng.shuffle(edit log) }
  log
}

fn log_line(page: Page) -> Text {
  fields = `"url":` + json.quote(origin + page.tail) + `,"text":` + json.quote(page.text)
  if page.status is some(status) { "\{{fields},\"status\":{status}}\n" } else { "\{{fields}}\n" }
}

pub fn log_text(log: [Page]) -> Text { log.map(log_line).join("") }

// Articles, their printable copies and a calendar. The last printable copy is of a story whose own
// page hasn't been fetched.
pub fn news_site() -> List<Page> {
  pages(30, "/news/#", "Story $.")
    + pages(31, "/news/#?print=1", "Story  $.")
    + pages(25, "/events/2031/01/#", "No events on # January.")
}

// A maze, and the line that's saved to exclude it.
pub fn shop() -> List<Page> { copies(1, 30, "/shop/#") }
pub const shop_rule = `^https://a\.org/shop/[0-9]+(#.*)?$` + "\n"

pub fn news_and_prints() -> List<Page> {
  numbered(1, 50, "/news/#", story_text) + copies(1, 100, "/docs/print/#")
}

// The last hundred pages are apologies with this status.
pub fn interrupted_news(status: Str?) -> List<Page> {
  with_status(numbered(1, 300, "/news/#", story_text), "200")
    + with_status(numbered(301, 400, "/news/#", "Service unavailable."), status)
}

pub const about_text = "About $. Ask for $. Write to $."

pub fn news_and_about(status: Str) -> List<Page> {
  interrupted_news(status) + numbered(1, 5, "/about/#", about_text)
}

const months =
  ("January February March April May June July August September October November December").words()
    .map(name => "{name}")

// A hundred months from January 2024 on. In the tail, # stands for the page's number, DATE for
// its year and month, and NAME for its year and its month's name.
pub fn empty_months(tail: Str) -> List<Page> {
  List.filled_by(100, i => {
    (year, month) = (2024 + i / 12, i % 12)
    date = "{year}/{(month + 1).zero_pad(2)}"
    Page {
      tail: tail
        .replace("#", "{i + 1}")
        .replace("DATE", date)
        .replace("NAME", "{year}/{months[month].lower_ascii()}"),
      text: "{months[month]} {year}\nNo events.",
    }
  })
}
