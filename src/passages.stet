// Splits a page's text into passages, and gives each a fingerprint that ignores its spacing.
//
// A passage is a sentence, or a heading or list item on a line of its own. Line breaks are spacing
// too, so they can't be all that tells two texts apart. Text is therefore cut twice: at sentence
// marks, which no change of spacing can move, and then at line breaks inside each sentence.
//
// A line break can't always tell a heading from wrapped prose, so each passage also has an ending:
// the text from its start to the end of its sentence.
import sha256 { Sha256 }
import unicode

// 128 bits of a SHA-256 hash, so that a crawl's text needn't be kept in memory. A page's text is
// hashed backward, so that one pass over a sentence gives the fingerprints of all its endings.
pub type Fingerprint = [u8; 16]

// `start` and `end` are byte offsets in the page's text. `characters` doesn't count spacing.
pub data Passage {
  start: Size,
  end: Size,
  fingerprint: Fingerprint,
  ending: Fingerprint,
  characters: Size,
}

// The text from one sentence mark to the next, which includes any headings before the sentence.
pub data Sentence { fingerprint: Fingerprint, passages: List<Passage> }

pub fn fingerprint(bytes: [u8]) -> Fingerprint { first_half(sha256.sha256(bytes)) }

fn first_half(hash: [u8; 32]) -> Fingerprint {
  var half = [u8(0); 16]
  half.copy_from(hash[..16])
  half
}

pub fn split(text: Str) -> List<Sentence> {
  var sentences = List<Sentence>(), start = 0, end = 0
  for char in text.chars {
    end += char.utf8_size()
    if is_sentence_mark(char) or end == text.size {
      if sentence_in(text, start, end) is some(sentence) { sentences.push(sentence) }
      start = end
    }
  }

  sentences
}

// Returns none if there's no letter here, since a row of numbers isn't prose.
fn sentence_in(text: Str, start: Size, end: Size) -> Sentence? {
  var passages = List<Passage>(), below = Sha256.new(), whole: Fingerprint? = none, to = end
  for from in reverse [start] + line_cuts(text, start, end) {
    line = unspaced(text[from..to])
    words = line.backward[..line.backward.size - line.leading_bytes]
    if not words.is_empty() {
      ending = first_half(below.digest_with(words))
      whole = ending
      if line.has_letter {
        own = if to == end { ending } else { fingerprint(words) }
        passages.push(Passage {
          start: from,
          end: to,
          fingerprint: own,
          ending,
          characters: line.characters,
        })
      }
    }

    // This line's leading punctuation is in the middle of the endings above it.
    if from > start { below.add(line.backward) }
    to = from
  }

  if passages.is_empty() { return none }
  passages.reverse()
  Sentence { fingerprint: whole else panic("a passage has words"), passages }
}

// Returns where the lines that begin another passage start. A line that begins in lower case
// continues the line directly above it, as wrapped prose does.
fn line_cuts(text: Str, start: Size, end: Size) -> List<Size> {
  var cuts = List<Size>(), at = start, has_text = false, follows_blank = false
  for line in text[start..end].split('\n') {
    first = unicode.trim(line).decode_char(0)
    if first is some((char, _)) {
      if has_text and (follows_blank or not unicode.is_lower(char)) { cuts.push(at) }
      has_text = true
    }

    follows_blank = first is none
    at += line.size + 1
  }

  cuts
}

// A text's bytes without its spacing, in reverse order. Punctuation at its start isn't part of a
// passage, because it may be a bullet or the last sentence's closing quote. That takes up
// `leading_bytes`, and isn't counted in `characters`.
data Unspaced { backward: List<u8>, leading_bytes: Size, characters: Size, has_letter: Bool }

fn unspaced(text: Str) -> Unspaced {
  var kept = Text(), leading_bytes = 0, characters = 0, has_letter = false
  for char in text.chars {
    if is_spacing(char) { continue }
    kept.push_char(char)
    has_letter = has_letter or unicode.is_letter(char)
    if has_letter or characters > 0 or unicode.is_digit(char) {
      characters += 1
    } else {
      leading_bytes = kept.size
    }
  }

  var backward = kept.into_bytes()
  backward.reverse()
  Unspaced { backward, leading_bytes, characters, has_letter }
}

// Whitespace, and the spaces that have no width.
fn is_spacing(char: Char) -> Bool {
  char.is_space() or char is '\u{200b}' | '\u{2060}' | '\u{feff}'
}

table is_sentence_mark(char: Char) -> Bool {
  '.' or '!' or '?'               => true
  '。' or '！' or '？' or '｡'     => true  // Chinese and Japanese
  '।' or '॥'                      => true  // Indic scripts
  '\u{61f}' or '\u{6d4}'          => true  // Arabic and Urdu
  '։' or '።' or '။' or '។' or '།' => true  // Armenian, Ethiopic, Burmese, Khmer and Tibetan
  else                            => false
}
