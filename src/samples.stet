// Picks some of a pattern's pages for a curator to read, and fetches their text from the log.
import io
import unicode
import ./crawl { Crawl, Fetch }
import ./entry { Entry, FailedStatus }
import ./passages { Fingerprint, Passage, is_line_break, is_spacing }

// No more of a page than this is shown, since it's laid out again for every frame.
const excerpt_bytes = 20_000

pub table Pick | description: Str {
  richest      | "the most new text"
  latest       | "the latest"
  late         | "a late one"
  middle       | "a middle one"
  first        | "the first"
}

pub type Kind = repeated | new | filler
pub data Piece { text: Text, kind: Kind }
pub type Content = pieces(List<Piece>) | failed(FailedStatus) | unavailable(reason: Text)

pub data Sample {
  pick: Pick,
  // The fetch's position in the crawl.
  member: Size,
  address: Text,
  line: Size,
  new_passages: Int,
  // How many of those are filler.
  filler_passages: Int,
  content: Content,
}

// How much filler a frame has among some fetches. The earliest is given by its fetch's position in
// the crawl, and its own among that page's new passages.
pub data FrameCount { earliest: (Size, u32), filler_passages: Int }

// The earliest filler passage of the frame that has the most.
pub data Quote { frame: FrameCount, line: QuotedLine }
pub type QuotedLine = text(Text) | unavailable(reason: Text)

// `members` are positions in the crawl. The richest page comes first, because it's the best
// argument against an exclusion.
pub fn choose(log: Path, crawl: Crawl, members: [Size]) -> List<Sample> {
  claim every sample in result { members.has(sample.member) }

  richest = find_richest(crawl, members) else return []
  var samples = List<Sample>()
  for pick in Pick.all {
    member = members[
      match pick {
        :richest => richest
        :latest => members.size - 1
        :late => members.size * 3 / 4
        :middle => members.size / 2
        :first => 0
      }
    ]
    if samples.any(sample => sample.member == member) { continue }
    fetch = crawl.fetches[member]
    samples.push(Sample {
      pick,
      member,
      address: fetch.address.text,
      line: fetch.place.line,
      new_passages: fetch.harvest.new.passages,
      filler_passages: fetch.filler.amount.passages,
      content: load(log, crawl, fetch),
    })
  }

  samples
}

// Whether samples that were chosen earlier are all among these members, and begin with the richest.
pub fn still_represent(chosen: [Sample], crawl: Crawl, members: [Size]) -> Bool {
  richest = find_richest(crawl, members) else return false
  chosen.first()?.member == members[richest] and chosen.all(sample => members.has(sample.member))
}

// The richest page has the most new characters that aren't filler. Any page beats a failure, so
// that a curator always has one to read.
fn find_richest(crawl: Crawl, members: [Size]) -> Size? {
  members.find_max_by(member => {
    fetch = crawl.fetches[member]
    (fetch.harvest.new.characters - fetch.filler.amount.characters, fetch.failure is none)
  })
}

// Returns none if the members have no filler. The log isn't read if `earlier` has the same passage.
pub fn quote(log: Path, crawl: Crawl, members: [Size], earlier: Quote? = none) -> Quote? {
  frame = try commonest_frame(crawl, members)
  if earlier is some(known) and known.frame.earliest == frame.earliest {
    return Quote { ..known, frame }
  }

  (member, position) = frame.earliest
  text = reread(log, crawl, crawl.fetches[member]).one_line(position) catch e {
    return Quote { frame, line: :unavailable(e.reason) }
  }

  Quote { frame, line: :text(text) }
}

// The frames stay in the order of their earliest filler, so that one wins a tie.
fn commonest_frame(crawl: Crawl, members: [Size]) -> FrameCount? {
  var frames = Map<Fingerprint, FrameCount>()
  for member in members {
    for passage in crawl.fetches[member].filler.passages {
      first = FrameCount { earliest: (member, passage.position), filler_passages: 0 }
      frames.get_or_insert(passage.frame, first).filler_passages += 1
    }
  }

  frames.values().max_by(frame => frame.filler_passages)
}

fn load(log: Path, crawl: Crawl, fetch: Fetch) -> Content {
  if fetch.failure is some(status) { return :failed(status) }
  page = reread(log, crawl, fetch) catch e { return :unavailable(e.reason) }
  filler = Set.of(fetch.filler.passages.map(each => Int(each.position)))
  :pieces(excerpt(page.text, page.new, filler))
}

// A page's tidied text, and the passages that were new when it was fetched.
data Reread { text: Text, new: List<Passage> }
data Unavailable { reason: Text }

const gone = Unavailable { reason: "This page is no longer in the log." }

fn reread(log: Path, crawl: Crawl, fetch: Fetch) -> Reread {
  line = io.open(log).read_exact(fetch.place.offset, fetch.place.size) catch e {
    fail Unavailable { reason: "Can't read the log: {e}" }
  }

  page = Entry.parse(line else fail gone) catch _ { fail gone }
  if page.address != fetch.address { fail gone }
  text = tidied(page.text)
  Reread { new: crawl.corpus.new_passages(passages.split(text), fetch.harvest), text }
}

// Leaves out the spacing at a text's start, and makes each run of blank lines one. The result has
// the same passages.
fn tidied(text: Str) -> Text {
  var tidy = Text(), gap = Text(), breaks = 0
  for char in text[spacing_at_start(text)..].chars {
    if not is_spacing(char) {
      tidy.add(gap)
      tidy.push_char(char)
      gap.clear()
      breaks = 0
      continue
    }

    if is_line_break(char) and not (char == '\n' and gap.ends_with("\r")) { breaks += 1 }
    if is_line_break(char) and breaks > 1 { gap = "\n\n" } else { gap.push_char(char) }
  }

  tidy + gap
}

// The number of bytes of spacing that a text begins with.
fn spacing_at_start(text: Str) -> Size {
  var size = 0
  for char in text.chars {
    if not is_spacing(char) { break }
    size += char.utf8_size()
  }

  size
}

// One of the new passages, with a single space for each run of spaces and line breaks.
fn Reread.one_line(self, position: Size) -> Text {
  passage = @new.get(position) else fail gone
  unicode.words(unicode.trim(@text[passage.start..passage.end]).first_bytes(excerpt_bytes))
    .join(" ")
}

// A long page's excerpt is moved along, if that's needed to show some of its new text, and for
// choice some that isn't filler. `filler` has positions in `new`.
fn excerpt(text: Str, new: [Passage], filler: Set<Int>) -> List<Piece> {
  var best = 0
  while filler.has(best) { best += 1 }
  above = (new.get(best) else new.first())?.start else 0
  wanted = above + spacing_at_start(text[above..])
  start = if wanted > excerpt_bytes / 2 and text.size > excerpt_bytes { wanted } else { 0 }

  end = start + text[start..].first_bytes(excerpt_bytes).size
  var pieces = List<Piece>(), at = start
  if start > 0 { pieces.push(Piece { text: "[…] ", kind: :repeated }) }
  for position, passage in new {
    if passage.end <= start { continue }
    if passage.start >= end { break }
    from = max(passage.start, start)
    pieces.push(Piece { text: text[at..from], kind: :repeated })
    at = min(passage.end, end)
    pieces.push(Piece {
      text: text[from..at],
      kind: if filler.has(position) { :filler } else { :new },
    })
  }

  pieces.push(Piece { text: text[at..end], kind: :repeated })
  if end < text.size { pieces.push(Piece { text: " […]", kind: :repeated }) }
  pieces.filter(piece => not piece.text.is_empty())
}
