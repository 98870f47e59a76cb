// Picks some of a pattern's pages for a curator to read, and fetches their text from the log.
import io
import ./crawl { Crawl, Fetch }
import ./entry { Entry }
import ./passages { Passage }

// No more of a page than this is shown, since it's laid out again for every frame.
const excerpt_bytes = 20_000

pub table Pick | description: Str {
  richest      | "the most new text"
  latest       | "the latest"
  late         | "a late one"
  middle       | "a middle one"
  first        | "the first"
}

pub type Kind = repeated | new | filler
pub data Piece { text: Text, kind: Kind }
pub type Content = pieces(List<Piece>) | unavailable(reason: Text)

pub data Sample {
  pick: Pick,
  // The fetch's position in the crawl.
  member: Size,
  address: Text,
  line: Size,
  new_passages: Int,
  // How many of those are filler.
  filler_passages: Int,
  content: Content,
}

// `members` are positions in the crawl. The richest page comes first, because it's the best
// argument against an exclusion.
pub fn choose(log: Path, crawl: Crawl, members: [Size]) -> List<Sample> {
  claim every sample in result { members.has(sample.member) }

  richest = find_richest(crawl, members) else return []
  var samples = List<Sample>()
  for pick in Pick.all {
    member = members[
      match pick {
        :richest => richest
        :latest => members.size - 1
        :late => members.size * 3 / 4
        :middle => members.size / 2
        :first => 0
      }
    ]
    if samples.any(sample => sample.member == member) { continue }
    fetch = crawl.fetches[member]
    samples.push(Sample {
      pick,
      member,
      address: fetch.address.text,
      line: fetch.place.line,
      new_passages: fetch.harvest.new.passages,
      filler_passages: fetch.filler.amount.passages,
      content: load(log, crawl, fetch),
    })
  }

  samples
}

// Whether samples that were chosen earlier are all among these members, and begin with the richest.
pub fn still_represent(chosen: [Sample], crawl: Crawl, members: [Size]) -> Bool {
  richest = find_richest(crawl, members) else return false
  chosen.first()?.member == members[richest] and chosen.all(sample => members.has(sample.member))
}

// The richest page has the most new characters that aren't filler.
fn find_richest(crawl: Crawl, members: [Size]) -> Size? {
  members.find_max_by(member => {
    fetch = crawl.fetches[member]
    fetch.harvest.new.characters - fetch.filler.amount.characters
  })
}

fn load(log: Path, crawl: Crawl, fetch: Fetch) -> Content {
  gone = Content.unavailable("This page is no longer in the log.")
  line = io.open(log).read_exact(fetch.place.offset, fetch.place.size) catch e {
    return :unavailable("Can't read the log: {e}")
  }

  page = Entry.parse(line else return gone) catch _ { return gone }
  if page.address != fetch.address { return gone }
  new = crawl.corpus.new_passages(passages.split(page.text), fetch.harvest)
  :pieces(excerpt(page.text, new, Set.of(fetch.filler.passages.map(each => Int(each.position)))))
}

// A long page's excerpt is moved along, if that's needed to show some of its new text, and for
// choice some that isn't filler. `filler` has positions in `new`.
fn excerpt(text: Str, new: [Passage], filler: Set<Int>) -> List<Piece> {
  var best = 0
  while filler.has(best) { best += 1 }
  start = if (new.get(best) else new.first()) is some(first)
      and first.start > excerpt_bytes / 2
      and text.size > excerpt_bytes {
    first.start
  } else {
    0
  }

  end = start + text[start..].first_bytes(excerpt_bytes).size
  var pieces = List<Piece>(), at = start
  if start > 0 { pieces.push(Piece { text: "[…] ", kind: :repeated }) }
  for position, passage in new {
    if passage.start < start { continue }
    if passage.start >= end { break }
    pieces.push(Piece { text: text[at..passage.start], kind: :repeated })
    at = min(passage.end, end)
    pieces.push(Piece {
      text: text[passage.start..at],
      kind: if filler.has(position) { :filler } else { :new },
    })
  }

  pieces.push(Piece { text: text[at..end], kind: :repeated })
  if end < text.size { pieces.push(Piece { text: " […]", kind: :repeated }) }
  pieces.filter(piece => not piece.text.is_empty())
}
