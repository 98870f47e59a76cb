// Splits a page's text into passages, and gives each a fingerprint that ignores its spacing.
//
// A passage is a sentence, or a heading or list item on a line of its own. Line breaks are spacing
// too, so they can't be all that tells two texts apart. Text is therefore cut twice: at sentence
// marks, which no change of spacing can move, and then at line breaks inside each sentence.
import sha256
import unicode

// 128 bits of a SHA-256 hash, so that a crawl's text needn't be kept in memory.
pub type Fingerprint = [u8; 16]

// `start` and `end` are byte offsets in the page's text. `characters` doesn't count spacing.
pub data Passage { start: Size, end: Size, fingerprint: Fingerprint, characters: Size }

// The text from one sentence mark to the next, which includes any headings before the sentence.
pub data Sentence { fingerprint: Fingerprint, passages: List<Passage> }

pub fn fingerprint(bytes: [u8]) -> Fingerprint {
  hash = sha256.sha256(bytes)
  var half = [u8(0); 16]
  half.copy_from(hash[..16])
  half
}

pub fn split(text: Str) -> List<Sentence> {
  var sentences = List<Sentence>(), start = 0, end = 0
  for char in text.chars {
    end += char.utf8_size()
    if is_sentence_mark(char) or end == text.size {
      if sentence_in(text, start, end) is some(sentence) { sentences.push(sentence) }
      start = end
    }
  }

  sentences
}

fn sentence_in(text: Str, start: Size, end: Size) -> Sentence? {
  whole = try passage_in(text, start, end)
  cuts = line_cuts(text, start, end)
  if cuts.is_empty() {
    return Sentence { fingerprint: whole.fingerprint, passages: [whole] }
  }

  var passages = List<Passage>(), from = start
  for cut in cuts + [end] {
    if passage_in(text, from, cut) is some(passage) { passages.push(passage) }
    from = cut
  }

  Sentence { fingerprint: whole.fingerprint, passages }
}

// Returns where the lines that begin another passage start. A line that begins in lower case
// continues the line directly above it, as wrapped prose does.
fn line_cuts(text: Str, start: Size, end: Size) -> List<Size> {
  var cuts = List<Size>(), at = start, has_text = false, follows_blank = false
  for line in text[start..end].split('\n') {
    first = unicode.trim(line).decode_char(0)
    if first is some((char, _)) {
      if has_text and (follows_blank or not unicode.is_lower(char)) { cuts.push(at) }
      has_text = true
    }

    follows_blank = first is none
    at += line.size + 1
  }

  cuts
}

// Returns none if there's no letter here, since a row of numbers isn't prose. Punctuation at the
// start is left out, because it may be a bullet or the last sentence's closing quote.
fn passage_in(text: Str, start: Size, end: Size) -> Passage? {
  var unspaced = Text(), characters = 0, has_letter = false
  for char in text[start..end].chars {
    if is_spacing(char) { continue }
    has_letter = has_letter or unicode.is_letter(char)
    if has_letter or characters > 0 or unicode.is_digit(char) {
      unspaced.push_char(char)
      characters += 1
    }
  }

  if not has_letter { return none }
  Passage { start, end, fingerprint: fingerprint(unspaced), characters }
}

// Whitespace, and the spaces that have no width.
fn is_spacing(char: Char) -> Bool {
  char.is_space() or char is '\u{200b}' | '\u{2060}' | '\u{feff}'
}

table is_sentence_mark(char: Char) -> Bool {
  '.' or '!' or '?'               => true
  '。' or '！' or '？' or '｡'     => true  // Chinese and Japanese
  '।' or '॥'                      => true  // Indic scripts
  '\u{61f}' or '\u{6d4}'          => true  // Arabic and Urdu
  '։' or '።' or '။' or '។' or '།' => true  // Armenian, Ethiopic, Burmese, Khmer and Tibetan
  else                            => false
}
