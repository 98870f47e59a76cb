// Picks some of a pattern's pages for a curator to read, and fetches their text from the log.
import io
import ./crawl { Crawl, Fetch }
import ./entry { Entry }
import ./passages { Passage }

// No more of a page than this is shown, since it's laid out again for every frame.
const excerpt_bytes = 20_000

pub table Pick | description: Str {
  richest      | "the most new text"
  latest       | "the latest"
  late         | "a late one"
  middle       | "a middle one"
  first        | "the first"
}

pub data Piece { text: Text, is_new: Bool }
pub type Content = pieces(List<Piece>) | unavailable(reason: Text)

pub data Sample {
  pick: Pick,
  // The fetch's position in the crawl.
  member: Size,
  address: Text,
  line: Size,
  new_passages: Int,
  content: Content,
}

// `members` are positions in the crawl. The richest page comes first, because it's the best
// argument against an exclusion.
pub fn choose(log: Path, crawl: Crawl, members: [Size]) -> List<Sample> {
  claim every sample in result { members.has(sample.member) }

  richest = find_richest(crawl, members) else return []
  var samples = List<Sample>()
  for pick in Pick.all {
    member = members[
      match pick {
        :richest => richest
        :latest => members.size - 1
        :late => members.size * 3 / 4
        :middle => members.size / 2
        :first => 0
      }
    ]
    if samples.any(sample => sample.member == member) { continue }
    fetch = crawl.fetches[member]
    samples.push(Sample {
      pick,
      member,
      address: fetch.address.text,
      line: fetch.place.line,
      new_passages: fetch.harvest.new.passages,
      content: load(log, crawl, fetch),
    })
  }

  samples
}

// Whether samples that were chosen earlier are all among these members, and begin with the richest.
pub fn still_represent(chosen: [Sample], crawl: Crawl, members: [Size]) -> Bool {
  richest = find_richest(crawl, members) else return false
  chosen.first()?.member == members[richest] and chosen.all(sample => members.has(sample.member))
}

fn find_richest(crawl: Crawl, members: [Size]) -> Size? {
  members.find_max_by(member => crawl.fetches[member].harvest.new.characters)
}

fn load(log: Path, crawl: Crawl, fetch: Fetch) -> Content {
  gone = Content.unavailable("This page is no longer in the log.")
  line = io.open(log).read_exact(fetch.place.offset, fetch.place.size) catch e {
    return :unavailable("Can't read the log: {e}")
  }

  page = Entry.parse(line else return gone) catch _ { return gone }
  if page.address != fetch.address { return gone }
  :pieces(excerpt(page.text, crawl.corpus.new_passages(passages.split(page.text), fetch.harvest)))
}

// A long page's excerpt is moved along, if that's needed to show some of its new text.
fn excerpt(text: Str, new: [Passage]) -> List<Piece> {
  start = if new.first() is some(first)
      and first.start > excerpt_bytes / 2
      and text.size > excerpt_bytes {
    first.start
  } else {
    0
  }

  end = start + text[start..].first_bytes(excerpt_bytes).size
  var pieces = List<Piece>(), at = start
  if start > 0 { pieces.push(Piece { text: "[…] ", is_new: false }) }
  for passage in new {
    if passage.start >= end { break }
    pieces.push(Piece { text: text[at..passage.start], is_new: false })
    at = min(passage.end, end)
    pieces.push(Piece { text: text[passage.start..at], is_new: true })
  }

  pieces.push(Piece { text: text[at..end], is_new: false })
  if end < text.size { pieces.push(Piece { text: " […]", is_new: false }) }
  pieces.filter(piece => not piece.text.is_empty())
}
