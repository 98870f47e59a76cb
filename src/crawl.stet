// Every fetch in the log so far, and what it yielded.
import ./address { Address }
import ./corpus { Corpus, Harvest }
import ./entry { Entry }
import ./follower { Place }
import ./passages

// `is_revisit` says that the same address was fetched earlier.
pub data Fetch { address: Address, place: Place, is_revisit: Bool, harvest: Harvest }

pub type Crawl {
  pub readonly corpus: Corpus = Corpus.new(),
  pub readonly fetches: List<Fetch> = [],
  // The positions in `fetches` for each origin.
  pub readonly sites: Map<Text, List<Size>> = Map(),
  visited: Set<Text> = Set(),
}
  claim every fetch in @fetches { @visited.has(fetch.address.text) }
  // So the fetches that aren't revisits all have different addresses.
  claim every later in 0..@fetches.size {
    every earlier in 0..later {
      @fetches[later].is_revisit or @fetches[later].address.text != @fetches[earlier].address.text
    }
  }

pub fn Crawl.new() -> Crawl { Crawl {} }

pub fn Crawl.add(edit self, entry: Entry, place: Place) {
  harvest = @corpus.add_page(passages.split(entry.text))
  is_revisit = not @visited.add(entry.address.text)
  @sites.get_or_insert(entry.address.origin(), []).push(@fetches.size)
  @fetches.push(Fetch { address: entry.address, place, is_revisit, harvest })
}
