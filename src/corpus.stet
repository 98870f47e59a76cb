// Remembers every passage that the crawl has collected, and decides which are new.
import ./novelty { appears_in, ends_with, new_among, new_on_page, repeats, was_seen }
import ./passages { Fingerprint, Passage, Sentence }

// Passages are numbered from 0 in the order that they first appeared.
pub type PassageId = u32

pub data Amount { passages: Int = 0, characters: Int = 0 }

pub fn Amount.add(edit self, other: Amount) {
  @passages += other.passages
  @characters += other.characters
}

pub spec fn Amount.measures(self, text: [Passage]) -> Bool {
  @passages == text.size and @characters == text.sum(passage => passage.characters)
}

// What one page adds to the corpus.
pub data Harvest {
  // The new passages have consecutive ids, starting from `first_new`.
  new: Amount,
  first_new: Size,
  // The passages that the page is a source for, new or not.
  held: List<PassageId>,
}

// One way that an ending has been divided: its first passage, and the ending of the next.
data Cut { first: Fingerprint, rest: Fingerprint? }

pub type Corpus {
  // The passages that have counted as new.
  ids: Map<Fingerprint, PassageId> = Map(),
  // The other passages and whole sentences, which are collected text with other line breaks.
  recut: Set<Fingerprint> = Set(),
  // How each ending that's more than one passage was first cut. They link to each other, since
  // listing every ending's passages would take the square of a sentence's lines.
  endings: Map<Fingerprint, Cut> = Map(),
  // The few that have since been cut in other ways too.
  later_cuts: Map<Fingerprint, List<Cut>> = Map(),
  // The number of characters in each passage, by its id.
  pub readonly lengths: List<Size> = [],
  // Every sentence that's been added, in order.
  pub readonly history: ProofOnly<List<Sentence>> = proof_only([]),
}
  claim @lengths.size == @ids.size

pub fn Corpus.new() -> Corpus { Corpus {} }

// Returns the passages that were new when this page was added and gave this harvest.
pub fn Corpus.new_passages(self, page: [Sentence], harvest: Harvest) -> List<Passage> {
  var found = List<Passage>()
  for sentence in page {
    for passage in sentence.passages {
      id = @ids.get(passage.fingerprint) else continue
      is_next = id == harvest.first_new + found.size
      if is_next and found.size < harvest.new.passages { found.push(passage) }
    }
  }

  found
}

fn Corpus.has_seen(self, text: Fingerprint) -> Bool { @ids.has(text) or @recut.has(text) }

// An ending that reads the same as an earlier passage or sentence is a repeat too.
fn Corpus.is_repeat(self, ending: Fingerprint) -> Bool { @has_seen(ending) or @endings.has(ending) }

// The corpus has seen just what's in its history.
pub spec fn Corpus.is_faithful(self) -> Bool {
  every text: Fingerprint {
    @has_seen(text) == was_seen(@history, text) and @is_repeat(text) == repeats(@history, text)
  }
}

// The passage at `at` is a part of a repeated sentence or ending.
spec fn is_in_repeat(corpus: Corpus, sentence: Sentence, at: Int) -> Bool {
  corpus.is_repeat(sentence.fingerprint)
    or any start, passage in sentence.passages { start <= at and corpus.is_repeat(passage.ending) }
}

pub fn Corpus.add_page(edit self, page: [Sentence]) -> Harvest {
  proved require @is_faithful()

  // What's been seen, and what's a repeat, stay just what the pages so far have had.
  claim @is_faithful() and @history == old @history + page

  // The figures are exactly those of the page's new passages, neither more nor fewer.
  claim result.new.measures(new_on_page(old @history, page))

  // Each new passage gets an id, and text that had been seen neither gains one nor changes its own.
  claim result.new.passages == @ids.size - (old @ids).size
  claim every text: Fingerprint {
    if (old self).has_seen(text) { @ids.get(text) == (old @ids).get(text) }
  }

  // A page whose sentences have all been seen adds nothing, wherever its lines are broken.
  claim if every each in page { (old self).has_seen(each.fingerprint) } { result.new.passages == 0 }

  first_new = @lengths.size
  for at, sentence in page {
    invariant @is_faithful() and @history == old @history + page[..at]
    invariant @lengths
      == old @lengths + new_on_page(old @history, page[..at]).map(passage => passage.characters)

    @add_sentence(sentence)
  }

  held = @held_by(page)
  added = @lengths[first_new..]
  Harvest { new: Amount { passages: added.size, characters: added.sum() }, first_new, held }
}

fn Corpus.add_sentence(edit self, sentence: Sentence) {
  proved require @is_faithful()

  // Nothing in a repeated sentence or ending gets an id. Above it, each passage that's unseen does.
  claim every text: Fingerprint {
    if not (old self).has_seen(text) {
      @ids.has(text) == any at, passage in sentence.passages {
        passage.fingerprint == text and not is_in_repeat(old self, sentence, at)
      }
    }
  }

  // The rest are only steps in the proof of `add_page`, which claims the same of a whole page.
  claim @is_faithful() and @history == old @history + [sentence]
  claim @lengths
    == old @lengths
      + new_among(old @history, sentence, sentence.passages.size).map(passage => passage.characters)

  claim every text: Fingerprint {
    if (old self).has_seen(text) { @ids.get(text) == (old @ids).get(text) }
  }

  claim if (old self).has_seen(sentence.fingerprint) { @ids.size == (old @ids).size }

  repeat_start = @repeat_start(sentence)
  for at, passage in sentence.passages {
    invariant every text: Fingerprint {
      @has_seen(text)
        == ((old self).has_seen(text)
          or any each in sentence.passages[..at] { each.fingerprint == text })
    }

    invariant every text: Fingerprint {
      if not (old self).has_seen(text) {
        @ids.has(text)
          == any above in 0..min(at, repeat_start) { sentence.passages[above].fingerprint == text }
      }
    }

    invariant @lengths
      == old @lengths + new_among(old @history, sentence, at).map(each => each.characters)

    prove novelty.is_new(old @history, sentence, at)
      == (at < repeat_start and not @has_seen(passage.fingerprint))
    if @has_seen(passage.fingerprint) { continue }
    if at < repeat_start { @count_as_new(passage) } else { @recut.add(passage.fingerprint) }
  }

  if not @has_seen(sentence.fingerprint) { @recut.add(sentence.fingerprint) }
  @add_endings(sentence)
  @history = proof_only(@history + [sentence])
}

// Returns the number of passages above the sentence's longest repeated ending, or all of them if it
// has none.
fn Corpus.repeat_start(self, sentence: Sentence) -> Size {
  if @is_repeat(sentence.fingerprint) { return 0 }
  sentence.passages.find_where(passage => @is_repeat(passage.ending)) else sentence.passages.size
}

fn Corpus.count_as_new(edit self, passage: Passage) {
  proved require not @has_seen(passage.fingerprint)

  @ids[passage.fingerprint] = u32(@lengths.size)
  @lengths.push(passage.characters)
}

fn Corpus.add_endings(edit self, sentence: Sentence) {
  // These claims are only steps in the proof that `add_sentence` keeps the corpus faithful. An
  // ending that's just one passage needs no entry, since that passage has been seen.
  claim every passage in sentence.passages {
    passage.ending == passage.fingerprint or @endings.has(passage.ending)
  }

  claim every text: Fingerprint {
    if text != sentence.fingerprint and not ends_with(sentence, text) {
      @endings.has(text) == (old @endings).has(text)
    }
  }

  claim every text: Fingerprint {
    if (old @endings).has(text) { @endings.has(text) }
  }

  var rest: Fingerprint? = none
  for at, passage in reverse sentence.passages {
    invariant every each in sentence.passages[at..] {
      each.ending == each.fingerprint or @endings.has(each.ending)
    }

    if passage.ending != passage.fingerprint {
      @add_cut(passage.ending, Cut { first: passage.fingerprint, rest })
    }

    rest = passage.ending
  }

  // A sentence may begin with a line of numbers, which is in none of its passages' endings.
  if rest is some(longest) and longest != sentence.fingerprint {
    @add_cut(sentence.fingerprint, Cut { first: longest, rest: none })
  }
}

fn Corpus.add_cut(edit self, ending: Fingerprint, cut: Cut) {
  if @endings.get_or_insert(ending, cut) != cut {
    @later_cuts.get_or_insert(ending, []).push_unique(cut)
  }
}

// Returns the counted passages in a page that's been added, under any of the cuts seen so far.
fn Corpus.held_by(self, page: [Sentence]) -> List<PassageId> {
  var held = List<PassageId>(), visited = Set<Fingerprint>()
  var waiting = page.map(sentence => sentence.fingerprint).reversed()
  while waiting.pop() is some(text) {
    if not visited.add(text) { continue }
    if @ids.get(text) is some(id) { held.push(id) }
    if @endings.get(text) is some(cut) { cut.add_parts(edit waiting) }
    if @later_cuts.get(text) is some(cuts) {
      for cut in cuts { cut.add_parts(edit waiting) }
    }
  }

  held
}

fn Cut.add_parts(self, edit texts: List<Fingerprint>) {
  if @rest is some(rest) { texts.push(rest) }
  texts.push(@first)
}
