// Splits a page's text into passages, and gives each a fingerprint that ignores its spacing.
//
// A passage is a sentence, or a heading or list item on a line of its own. Line breaks are spacing
// too, so they can't be all that tells two texts apart. Text is therefore cut twice: at sentence
// marks, which no change of spacing can move, and then at line breaks inside each sentence.
//
// A line break can't always tell a heading from wrapped prose, so each passage also has an ending:
// the text from its start to the end of its sentence.
part proofs/passages

import sha256 { Sha256 }
import unicode
import ./reading { encoded, fingerprint_of, from_first_word, letters_between, without_spacing }

// 128 bits of a SHA-256 hash, so that a crawl's text needn't be kept in memory. A page's text is
// hashed backward, so that one pass over a sentence gives the fingerprints of all its endings.
pub type Fingerprint = [u8; 16]

// `start` and `end` are byte offsets in the page's text. `characters` doesn't count spacing.
pub data Passage {
  start: Size,
  end: Size,
  fingerprint: Fingerprint,
  ending: Fingerprint,
  characters: Size,
}

// The text from one sentence mark to the next, which includes any headings before the sentence.
pub data Sentence { fingerprint: Fingerprint, passages: List<Passage> }

// The passage's fingerprints and length come from how it reads, so its spacing can't change them.
pub spec fn Passage.reads_as_in(self, text: Str, sentence_end: Int) -> Bool {
  if not @start <= @end <= sentence_end <= text.size { return false }
  own = without_spacing(text.bytes[@start..@end])
  @fingerprint[..] == fingerprint_of(own)
    and @ending[..] == fingerprint_of(without_spacing(text.bytes[@start..sentence_end]))
    and @characters == from_first_word(own).size
}

spec fn letters_in(passages: [Passage], text: Str) -> Int {
  passages.sum(passage => letters_between(text, passage.start, passage.end))
}

spec fn letters_on(page: [Sentence], text: Str) -> Int {
  page.sum(sentence => letters_in(sentence.passages, text))
}

spec fn Sentence.reads_as_in(self, text: Str) -> Bool {
  any end in 0..text.size + 1 {
    every passage in @passages { passage.reads_as_in(text, end) }
  }
}

pub fn fingerprint(bytes: [u8]) -> Fingerprint { first_half(sha256.sha256(bytes)) }

fn first_half(hash: [u8; 32]) -> Fingerprint {
  var half = [u8(0); 16]
  half.copy_from(hash[..16])
  half
}

pub fn split(text: Str) -> List<Sentence> {
  // No change of spacing can change a page's sentences.
  claim fingerprints_in(result) == reading.sentence_fingerprints(without_spacing(text))
  claim every sentence in result { sentence.reads_as_in(text) }

  // The passages have as many letters as the page, so no prose is dropped.
  claim letters_on(result, text) == letters_between(text, 0, text.size)

  var sentences = List<Sentence>(), start = 0, end = 0
  proof nothing_read(text)
  for char in text.chars {
    invariant 0 <= start <= end <= text.size and _rest == text.bytes[end..]
    invariant is_split(sentences, text, start, end)

    spec at = end
    end += char.utf8_size()
    prove utf8_chars(text.bytes[at..end]) == [Int(char)] and text.is_boundary(end)
    if is_sentence_mark(char) or end == text.size {
      found = sentence_in(text, start, end)
      proof ending_a_sentence(sentences, text, start, at, end, char, found)
      if found is some(sentence) { sentences.push(sentence) }
      start = end
    } else {
      proof reading_on(sentences, text, start, at, end, char)
    }
  }

  proof all_read(sentences, text, start)
  sentences
}

pub spec fn fingerprints_in(page: [Sentence]) -> List<List<u8>> {
  page.map(sentence => sentence.fingerprint[..])
}

// Returns none if there's no letter here, since a row of numbers isn't prose.
fn sentence_in(text: Str, start: Size, end: Size) -> Sentence? {
  proved require start <= end <= text.size
  claim is_sentence_in(result, text, start, end)

  var passages = List<Passage>(), below = Sha256.new(), whole: Fingerprint? = none, to = end
  starts = [start] + line_cuts(text, start, end)
  for at, from in reverse starts {
    invariant to == (starts.get(at) else end) and start <= to <= end

    spec done = without_spacing(text.bytes[to..end])

    invariant to == start or below.has_input(encoded(done).reversed())
    invariant if whole is some(known) { known[..] == fingerprint_of(done) }
    invariant passages.is_empty() == not done.any(reading.is_letter)
    invariant letters_in(passages, text) == done.count(reading.is_letter)
    invariant every passage in passages { passage.reads_as_in(text, end) }

    line = unspaced(text[from..to])
    spec own_points = without_spacing(text.bytes[from..to])
    proof neighbors(text, from, to, end)
    proof words_join(own_points, done)
    proof backward_join(own_points, done)
    proof backward_join(from_first_word(own_points), done)
    proof encoded_size(done)
    proof points_size(text.bytes[to..end])
    words = line.backward[..line.backward.size - line.leading_bytes]
    if not words.is_empty() {
      proof below.digest_after_matches_spec(encoded(done).reversed(), words)
      ending = first_half(below.digest_with(words))
      whole = ending
      if line.has_letter {
        own = if to == end { ending } else { fingerprint(words) }
        passages.push(Passage {
          start: from,
          end: to,
          fingerprint: own,
          ending,
          characters: line.characters,
        })
      }
    }

    // This line's leading punctuation is in the middle of the endings above it.
    if from > start { below.add(line.backward) }

    to = from
  }

  if passages.is_empty() { return none }
  passages.reverse()
  Sentence { fingerprint: whole else panic("a passage has words"), passages }
}

// Returns where the lines that begin another passage start. A line that begins in lower case,
// or is a wrapped number, continues the line directly above it, as wrapped prose does.
fn line_cuts(text: Str, start: Size, end: Size) -> List<Size> {
  claim every cut in result { cut >= start }

  bytes = text.bytes[..end]
  var cuts = List<Size>(), at = start, line_start = start, has_text = false, breaks = 0
  while bytes.decode_char(at) is some((char, size)) {
    at += size
    if is_line_break(char) {
      if char == '\r' and bytes.get(at) == '\n' { at += 1 }
      breaks += 1
      line_start = at
    } else if not is_spacing(char) {
      is_cut = breaks > 1
        or (breaks == 1 and not unicode.is_lower(char) and not is_wrapped_number(bytes, line_start))
      if has_text and is_cut { cuts.push(line_start) }
      (has_text, breaks) = (true, 0)
      at = bytes.skip(at, inside_line)
    }
  }

  cuts
}

// Fewer digits than this are taken for a list's number.
const min_wrapped_digits = 4

// The line ends its sentence with just a long number, such as a year, and a sentence mark.
fn is_wrapped_number(bytes: [u8], line_start: Size) -> Bool {
  var at = line_start, digits = 0
  while bytes.decode_char(at) is some((char, size)) {
    if unicode.is_letter(char) or is_line_break(char) { return false }
    if is_sentence_mark(char) { return digits >= min_wrapped_digits }
    digits += Int(unicode.is_digit(char))
    at += size
  }

  false
}

// Runs of these are skipped at once, for speed.
const inside_line = ascii_set_where(byte => byte >= ' ')

// Unicode's mandatory breaks, which begin with LF, VT, FF and CR.
pub fn is_line_break(char: Char) -> Bool {
  char is '\n'..='\r' | '\u{85}' | '\u{2028}' | '\u{2029}'
}

// A text's bytes without its spacing, in reverse order. Punctuation at its start isn't part of a
// passage, because it may be a bullet or the last sentence's closing quote. That takes up
// `leading_bytes`, and isn't counted in `characters`.
data Unspaced { backward: List<u8>, leading_bytes: Size, characters: Size, has_letter: Bool }

fn unspaced(text: Str) -> Unspaced {
  spec points = without_spacing(text)
  claim result.backward == encoded(points).reversed()
  claim result.leading_bytes <= result.backward.size
    and result.backward[..result.backward.size - result.leading_bytes]
      == encoded(from_first_word(points)).reversed()
  claim result.characters == from_first_word(points).size
  claim result.has_letter == points.any(reading.is_letter)
  claim if result.has_letter { result.characters > 0 }

  var kept = Text(), leading_bytes = 0, characters = 0, has_letter = false
  spec var done = List<Int>()
  for char in text.chars {
    invariant points == done + without_spacing(_rest)
    invariant kept.bytes == encoded(done)
    invariant 0 <= leading_bytes <= kept.size
      and kept.bytes[leading_bytes..] == encoded(from_first_word(done))
    invariant characters == from_first_word(done).size
    invariant has_letter == done.any(reading.is_letter) and (characters > 0 or not has_letter)

    if is_spacing(char) { continue }
    spec done = done + [Int(char)]
    kept.push_char(char)
    has_letter = has_letter or unicode.is_letter(char)
    if has_letter or characters > 0 or unicode.is_digit(char) {
      characters += 1
    } else {
      leading_bytes = kept.size
    }
  }

  var backward = kept.into_bytes()
  backward.reverse()
  Unspaced { backward, leading_bytes, characters, has_letter }
}

// Whitespace, and the spaces that have no width.
pub fn is_spacing(char: Char) -> Bool {
  claim result == reading.is_space(Int(char))

  char.is_space() or char is '\u{200b}' | '\u{2060}' | '\u{feff}'
}

pub table is_sentence_mark(char: Char) -> Bool {
  '.' or '!' or '?'               => true
  '。' or '！' or '？' or '｡'     => true  // Chinese and Japanese
  '।' or '॥'                      => true  // Indic scripts
  '\u{61f}' or '\u{6d4}'          => true  // Arabic and Urdu
  '։' or '።' or '။' or '។' or '།' => true  // Armenian, Ethiopic, Burmese, Khmer and Tibetan
  else                            => false
}
