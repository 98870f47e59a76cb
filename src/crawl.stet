// Every fetch in the log so far, and what it yielded.
part proofs/crawl

import ./address { Address }
import ./calendar
import ./corpus { Corpus, Harvest }
import ./entry { Entry, FailedStatus }
import ./filler { Filler, Framed, Frames }
import ./follower { Place }
import ./frame { AddressWords, frame_of }
import ./novelty { new_on_page, was_seen }
import ./passages { Fingerprint, Passage, Sentence, fingerprints_in }
import ./reading { sentence_fingerprints, without_spacing }

pub data Fetch {
  address: Address,
  place: Place,
  failure: FailedStatus?,
  // The same address was fetched earlier.
  is_revisit: Bool,
  // This is the address's first fetch that didn't fail.
  is_first_answer: Bool,
  // The page has a passage. Its harvest may still hold none, if it has only a part of an earlier
  // one.
  has_text: Bool,
  harvest: Harvest,
  // The address has a date, and the page doesn't look like a copy of a dated post. This only goes
  // toward a branch's name.
  is_like_calendar: Bool,
  // If the address has a date, this many new passages are an earlier dated page's with another
  // date.
  redated: Size,
  filler: Filler,
}

pub type Crawl {
  pub readonly corpus: Corpus = Corpus.new(),
  pub readonly fetches: List<Fetch> = [],
  // The positions in `fetches` for each origin.
  pub readonly sites: Map<Text, List<Size>> = Map(),
  // The addresses that have had a fetch that didn't fail, and those that have had one that did.
  answered: Set<Text> = Set(),
  failed: Set<Text> = Set(),
  undated_passages: Set<Fingerprint> = Set(),
  frames: Frames = Frames.new(),
  // Each fetch's text, and the sentences that it was split into.
  texts: ProofOnly<List<Text>> = proof_only([]),
  pages: ProofOnly<List<List<Sentence>>> = proof_only([]),
  // Each fetch's new passages, with their frames.
  framed_pages: ProofOnly<List<List<Framed>>> = proof_only([]),
}
  claim @pages.size == @fetches.size and have_their_yields(@fetches, @pages)
  claim @corpus.is_faithful() and @corpus.history == @pages.flat_map(page => page)
  claim have_their_filler(@fetches, @framed_pages)
  claim @frames.history == @framed_pages.flat_map(page => page)
  claim @texts.size == @pages.size and every at, text in @texts {
    fingerprints_in(@pages[at]) == sentence_fingerprints(without_spacing(text))
  }
  // The figures add up to the total that's shown.
  claim @corpus.lengths.size == @fetches.sum(fetch => fetch.harvest.new.passages)
  claim every fetch in @fetches { @sites.has(fetch.address.origin()) }
  claim every origin, members in @sites { lists_site(members, @fetches, origin) }
  claim every fetch in @fetches {
    if fetch.failure is none {
      @answered.has(fetch.address.text)
    } else {
      @failed.has(fetch.address.text)
    }
  }
  claim every text in @answered { has_answered(@fetches, text) }
  claim every text in @failed {
    any fetch in @fetches { fetch.address.text == text }
  }
  // So the fetches that aren't revisits all have different addresses.
  claim every later in 0..@fetches.size {
    every earlier in 0..later {
      @fetches[later].is_revisit or @fetches[later].address.text != @fetches[earlier].address.text
    }
  }
  // Just one fetch of an address counts toward a sample, which is the first that didn't fail.
  claim every later in 0..@fetches.size {
    @fetches[later].is_first_answer
      == (@fetches[later].failure is none
        and not has_answered(@fetches[..later], @fetches[later].address.text))
  }

spec fn has_answered(fetches: [Fetch], address: Str) -> Bool {
  any fetch in fetches { fetch.address.text == address and fetch.failure is none }
}

// Each fetch's figures are those of the text that's new on its page, after all the pages before it.
spec fn have_their_yields(fetches: [Fetch], pages: [List<Sentence>]) -> Bool {
  opaque

  pages.size == fetches.size and every at, fetch in fetches {
    fetch.harvest.new.measures(new_on_page(pages[..at].flat_map(page => page), pages[at]))
  }
}

// Each fetch's filler is that of its new passages, after those of all the pages before it.
spec fn have_their_filler(fetches: [Fetch], pages: [List<Framed>]) -> Bool {
  opaque

  pages.size == fetches.size and every at, fetch in fetches {
    fetch.filler.is_exact(pages[..at].flat_map(page => page), pages[at])
  }
}

// These are the positions of just the fetches that have this origin, in order.
spec fn lists_site(members: [Size], fetches: [Fetch], origin: Str) -> Bool {
  (every member in members { member < fetches.size })
    and members.map(member => fetches[member])
      == fetches.filter(fetch => fetch.address.origin() == origin)
}

pub fn Crawl.new() -> Crawl { Crawl {} }

pub fn Crawl.add(edit self, entry: Entry, place: Place) {
  claim @fetches.size == (old @fetches).size + 1 and (old @fetches).is_prefix_of(@fetches)
  claim @fetches.last() is some(added)
    and added.address == entry.address
    and added.place == place
    and added.failure == entry.failure
    and added.is_revisit
      == any earlier in old @fetches { earlier.address.text == entry.address.text }
  claim @pages == old @pages + [passages.split(entry.text)] and @texts == old @texts + [entry.text]

  // A copy of an earlier page adds nothing, however it's spaced and wherever its lines are broken.
  claim if any earlier in old @texts { without_spacing(earlier) == without_spacing(entry.text) } {
    @fetches.last() is some(added)
      and added.harvest.new.passages == 0
      and added.harvest.new.characters == 0
  }

  // A failed fetch finds nothing, and changes nothing that decides which later text is new.
  claim if entry.failure is not none {
    @corpus.history == old @corpus.history
      and @frames.history == old @frames.history
      and @fetches.last() is some(added)
      and added.harvest.new.passages == 0
      and added.harvest.new.characters == 0
  }

  page = passages.split(entry.text)
  prove every at, earlier in @texts {
    if without_spacing(earlier) == without_spacing(entry.text) {
      every sentence in page { was_seen(@corpus.history, sentence.fingerprint) }
    }
  } by {
    novelty.copy_was_seen(@pages, at, page)
  }

  harvest = @corpus.add_page(page)
  is_dated = calendar.has_date(entry.address)
  new = framed(entry, @corpus.new_passages(page, harvest), is_dated, edit @undated_passages)
  prove if entry.failure is not none { page.is_empty() and new.is_empty() }
  filler = @frames.add_page(new)

  is_post_copy = is_dated and harvest.new.passages == 0 and calendar.is_below_date(entry.address)

  // An earlier fetch of the address has put it in at least one of these sets.
  had_answered = @answered.has(entry.address.text)
  is_revisit = had_answered or @failed.has(entry.address.text)
  is_first_answer = entry.failure is none and not had_answered
  if is_first_answer { @answered.add(entry.address.text) }
  if entry.failure is not none { @failed.add(entry.address.text) }

  @texts = proof_only(@texts + [entry.text])
  @pages = proof_only(@pages + [page])
  @framed_pages = proof_only(@framed_pages + [new])
  @sites.get_or_insert(entry.address.origin(), []).push(@fetches.size)
  @fetches.push(Fetch {
    address: entry.address,
    place,
    failure: entry.failure,
    is_revisit,
    is_first_answer,
    has_text: not page.is_empty(),
    harvest,
    is_like_calendar: is_dated and not is_post_copy,
    redated: new.count(passage => passage.is_redated),
    filler,
  })

  // The earlier fetches keep their figures, since the pages before them are the same.
  proof one_more_page(old @fetches, old @pages, @fetches[@fetches.size - 1], page)
  proof one_more_filler(old @fetches, old @framed_pages, @fetches[@fetches.size - 1], new)

  // Only the fetch's own site has another member.
  prove @fetches == old @fetches + [@fetches[@fetches.size - 1]]
  prove every origin, _ in @sites {
    lists_site((old @sites).get(origin) else [], old @fetches, origin)
  }

  prove every origin, members in @sites { lists_site(members, @fetches, origin) } by {
    one_more_fetch(
      (old @sites).get(origin) else [],
      members,
      old @fetches,
      @fetches[@fetches.size - 1],
      origin,
    )
  }
}

// Gives each of a page's new passages its frame, and notes whether it only changes another's date.
fn framed(
  entry: Entry,
  new: [Passage],
  is_dated: Bool,
  edit undated_passages: Set<Fingerprint>,
) -> List<Framed> {
  if new.is_empty() { return [] }
  own = AddressWords(entry.address)
  new.map(passage => {
    text = entry.text[passage.start..passage.end]
    is_redated = is_dated and not undated_passages.add(calendar.undated(text))
    Framed { frame: frame_of(text, own), is_redated, characters: passage.characters }
  })
}
