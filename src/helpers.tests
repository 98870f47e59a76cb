// Builds crawls for the other modules' tests.
import ./address { Address }
import ./crawl { Crawl }
import ./entry { Entry }
import ./follower { Place }

pub const origin = "https://a.org"

// `tail` is the part of the address after `origin`.
pub data Page { tail: Text, text: Text }

pub fn address_at(tail: Str) -> Address {
  Address.parse("{origin}{tail}") else panic("a test's address is valid")
}

// Makes `count` pages, with each # in the tail and the text replaced by the page's number.
pub fn pages(count: Size, tail: Str, text: Str) -> List<Page> {
  List.filled_by(count, i => Page {
    tail: tail.replace("#", "{i}"),
    text: text.replace("#", "{i}"),
  })
}

pub fn crawl_of(log: [Page]) -> Crawl {
  var crawl = Crawl.new()
  for index, page in log {
    place = Place { line: index + 1, offset: 0, size: 0 }
    crawl.add(Entry { address: address_at(page.tail), text: page.text }, place)
  }

  crawl
}
