// Remembers every passage that the crawl has collected, and decides which are new.
import ./passages { Fingerprint, Passage, Sentence }

// Passages are numbered from 0 in the order that they first appeared.
pub type PassageId = u32

pub data Amount { passages: Int = 0, characters: Int = 0 }

pub fn Amount.add(edit self, other: Amount) {
  @passages += other.passages
  @characters += other.characters
}

// What one page adds to the corpus.
pub data Harvest {
  // The new passages have consecutive ids, starting from `first_new`.
  new: Amount,
  first_new: Size,
  // All of the page's passages, new or not.
  held: List<PassageId>,
}

pub type Corpus {
  // The passages that have counted as new.
  ids: Map<Fingerprint, PassageId> = Map(),
  // Collected text that has also been seen with other line breaks, and the passages that it
  // includes. That's none of them if it's only a part of one.
  recut: Map<Fingerprint, List<PassageId>> = Map(),
  // The number of characters in each passage, by its id.
  pub readonly lengths: List<Size> = [],
}
  claim @lengths.size == @ids.size

pub fn Corpus.new() -> Corpus { Corpus {} }

// Returns the passages that were new when this page was added and gave this harvest.
pub fn Corpus.new_passages(self, page: [Sentence], harvest: Harvest) -> List<Passage> {
  var found = List<Passage>()
  for sentence in page {
    for passage in sentence.passages {
      id = @ids.get(passage.fingerprint) else continue
      is_next = id == harvest.first_new + found.size
      if is_next and found.size < harvest.new.passages { found.push(passage) }
    }
  }

  found
}

fn Corpus.has_seen(self, text: Fingerprint) -> Bool { @ids.has(text) or @recut.has(text) }

spec fn appears_in(sentence: Sentence, text: Fingerprint) -> Bool {
  sentence.fingerprint == text or any passage in sentence.passages { passage.fingerprint == text }
}

pub fn Corpus.add_page(edit self, page: [Sentence]) -> Harvest {
  // The corpus has seen just what's been on its pages.
  claim every text: Fingerprint {
    @has_seen(text) == ((old self).has_seen(text) or any each in page { appears_in(each, text) })
  }

  // The count is of different passages, and none of them had been seen before.
  claim result.new.passages == @ids.size - (old @ids).size
  claim every text: Fingerprint {
    if (old self).has_seen(text) { @ids.get(text) == (old @ids).get(text) }
  }

  // A page whose sentences have all been seen adds nothing, wherever its lines are broken.
  claim if every each in page { (old self).has_seen(each.fingerprint) } { result.new.passages == 0 }

  first_new = @lengths.size
  var held = List<PassageId>()
  for sentence in page { held.append(@add_sentence(sentence)) }

  added = @lengths[first_new..]
  Harvest { new: Amount { passages: added.size, characters: added.sum() }, first_new, held }
}

// Returns the passages that the sentence includes.
fn Corpus.add_sentence(edit self, sentence: Sentence) -> List<PassageId> {
  claim every text: Fingerprint {
    @has_seen(text) == ((old self).has_seen(text) or appears_in(sentence, text))
  }

  claim every text: Fingerprint {
    if (old self).has_seen(text) { @ids.get(text) == (old @ids).get(text) }
  }

  // Nothing in a repeated sentence is new. In any other, each passage that's unseen is.
  claim if (old self).has_seen(sentence.fingerprint) {
    @ids.size == (old @ids).size
  } else {
    every each in sentence.passages {
      (old self).has_seen(each.fingerprint) or @ids.has(each.fingerprint)
    }
  }

  is_repeat = @has_seen(sentence.fingerprint)
  var held = List<PassageId>()
  for at, passage in sentence.passages {
    invariant every text: Fingerprint {
      @has_seen(text)
        == ((old self).has_seen(text)
          or any each in sentence.passages[..at] { each.fingerprint == text })
    }

    if not @has_seen(passage.fingerprint) {
      if is_repeat { @recut[passage.fingerprint] = [] } else { @count_as_new(passage) }
    }

    @add_ids(passage.fingerprint, edit held)
  }

  if not @has_seen(sentence.fingerprint) {
    @recut[sentence.fingerprint] = held
  } else if sentence.passages.all(passage => passage.fingerprint != sentence.fingerprint) {
    @add_ids(sentence.fingerprint, edit held)
  }

  held
}

fn Corpus.count_as_new(edit self, passage: Passage) {
  proved require not @has_seen(passage.fingerprint)

  @ids[passage.fingerprint] = u32(@lengths.size)
  @lengths.push(passage.characters)
}

fn Corpus.add_ids(self, text: Fingerprint, edit held: List<PassageId>) {
  if @ids.get(text) is some(id) { held.push(id) } else { held.extend(@recut[text]) }
}
