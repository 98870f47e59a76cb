// Which of a page's passages are new, given all the sentences that came before it. Only claims use
// this. It's slow and plain, and must stay apart from the corpus, which is proved against it.
import ./passages { Fingerprint, Passage, Sentence, fingerprints_in }

pub spec fn appears_in(sentence: Sentence, text: Fingerprint) -> Bool {
  sentence.fingerprint == text or any passage in sentence.passages { passage.fingerprint == text }
}

pub spec fn ends_with(sentence: Sentence, text: Fingerprint) -> Bool {
  any passage in sentence.passages { passage.ending == text }
}

pub spec fn was_seen(earlier: [Sentence], text: Fingerprint) -> Bool {
  any each in earlier { appears_in(each, text) }
}

pub spec fn repeats(earlier: [Sentence], ending: Fingerprint) -> Bool {
  any each in earlier { appears_in(each, ending) or ends_with(each, ending) }
}

// A passage is new on its first appearance, unless it's a part of a repeated sentence or ending.
pub spec fn is_new(earlier: [Sentence], sentence: Sentence, at: Int) -> Bool {
  require 0 <= at < sentence.passages.size

  passages = sentence.passages
  not was_seen(earlier, passages[at].fingerprint)
    and (every above in 0..at { passages[above].fingerprint != passages[at].fingerprint })
    and not repeats(earlier, sentence.fingerprint)
    and every start in 0..at + 1 { not repeats(earlier, passages[start].ending) }
}

// The new ones among a sentence's first `count` passages.
pub spec fn new_among(earlier: [Sentence], sentence: Sentence, count: Int) -> List<Passage> {
  require 0 <= count <= sentence.passages.size

  if count == 0 { return [] }
  above = new_among(earlier, sentence, count - 1)
  if is_new(earlier, sentence, count - 1) { above + [sentence.passages[count - 1]] } else { above }
}

// The page's own sentences count as earlier too, so a page that repeats itself adds its text once.
pub spec fn new_on_page(earlier: [Sentence], page: [Sentence]) -> List<Passage> {
  last = page.last() else return []
  above = page[..page.size - 1]
  new_on_page(earlier, above) + new_among(earlier + above, last, last.passages.size)
}

pub proof fn copy_was_seen(pages: [List<Sentence>], at: Int, page: [Sentence]) {
  require 0 <= at < pages.size, fingerprints_in(pages[at]) == fingerprints_in(page)
  claim every sentence in page { was_seen(pages.flat_map(each => each), sentence.fingerprint) }
}
