// Every fetch in the log so far, and what it yielded.
import ./address { Address }
import ./calendar
import ./corpus { Corpus, Harvest }
import ./entry { Entry }
import ./follower { Place }
import ./passages { Fingerprint }

pub data Fetch {
  address: Address,
  place: Place,
  // The same address was fetched earlier.
  is_revisit: Bool,
  // The page has a passage. Its harvest may still hold none, if it has only a part of an earlier
  // one.
  has_text: Bool,
  harvest: Harvest,
  // The address has a date in it.
  is_dated: Bool,
  // If so, this many of the new passages are an earlier dated page's with another date.
  redated: Size,
}

pub type Crawl {
  pub readonly corpus: Corpus = Corpus.new(),
  pub readonly fetches: List<Fetch> = [],
  // The positions in `fetches` for each origin.
  pub readonly sites: Map<Text, List<Size>> = Map(),
  visited: Set<Text> = Set(),
  undated_passages: Set<Fingerprint> = Set(),
}
  claim @corpus.is_faithful()
  claim every fetch in @fetches { @sites.has(fetch.address.origin()) }
  claim every origin, members in @sites {
    (every member in members { member < @fetches.size })
      and members.map(member => @fetches[member])
        == @fetches.filter(fetch => fetch.address.origin() == origin)
  }
  claim every fetch in @fetches { @visited.has(fetch.address.text) }
  // So the fetches that aren't revisits all have different addresses.
  claim every later in 0..@fetches.size {
    every earlier in 0..later {
      @fetches[later].is_revisit or @fetches[later].address.text != @fetches[earlier].address.text
    }
  }

pub fn Crawl.new() -> Crawl { Crawl {} }

pub fn Crawl.add(edit self, entry: Entry, place: Place) {
  claim @fetches.size == (old @fetches).size + 1 and (old @fetches).is_prefix_of(@fetches)

  page = passages.split(entry.text)
  harvest = @corpus.add_page(page)
  is_dated = calendar.has_date(entry.address)
  var redated = 0
  if is_dated {
    for passage in @corpus.new_passages(page, harvest) {
      text = entry.text[passage.start..passage.end]
      if not @undated_passages.add(calendar.undated(text)) { redated += 1 }
    }
  }

  is_revisit = not @visited.add(entry.address.text)
  @sites.get_or_insert(entry.address.origin(), []).push(@fetches.size)
  @fetches.push(Fetch {
    address: entry.address,
    place,
    is_revisit,
    has_text: not page.is_empty(),
    harvest,
    is_dated,
    redated,
  })
}
