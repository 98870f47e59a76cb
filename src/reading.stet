// How a text reads, as a list of code points with no spacing. Only claims use this. It's slow and
// plain, and must stay apart from the code in passages, which is proved against it.
import sha256 { sha256_of }
import unicode
import ./passages { is_sentence_mark }

spec fn char_of(point: Int) -> Char? { Char.of(try u32.of(point)) }

pub spec fn is_space(point: Int) -> Bool {
  point is 0x200b | 0x2060 | 0xfeff or (char_of(point) is some(char) and char.is_space())
}

pub spec fn is_letter(point: Int) -> Bool {
  char_of(point) is some(char) and unicode.is_letter(char)
}

pub spec fn begins_word(point: Int) -> Bool {
  is_letter(point) or (char_of(point) is some(char) and unicode.is_digit(char))
}

pub spec fn without_spacing(text: [u8]) -> List<Int> {
  utf8_chars(text).filter(point => not is_space(point))
}

pub spec fn letters_between(text: [u8], start: Int, end: Int) -> Int {
  if 0 <= start <= end <= text.size {
    without_spacing(text[start..end]).count(is_letter)
  } else {
    0
  }
}

// Leaves out the punctuation at the start.
pub spec fn from_first_word(points: [Int]) -> List<Int> {
  last = points.last() else return []
  before = from_first_word(points[..points.size - 1])
  if before.is_empty() and not begins_word(last) { [] } else { before + [last] }
}

pub spec fn encoded(points: [Int]) -> List<u8> {
  claim result.is_empty() == points.is_empty()

  last = points.last() else return []
  encoded(points[..points.size - 1]) + utf8_of(last.clamp(0, 0x10_ffff))
}

// The fingerprint of any text that's these code points once its spacing is left out.
pub spec fn fingerprint_of(points: [Int]) -> List<u8> {
  sha256_of(encoded(from_first_word(points)).reversed())[..16]
}

spec fn ends_sentence(point: Int) -> Bool {
  char_of(point) is some(char) and is_sentence_mark(char)
}

// What follows the last sentence mark.
pub spec fn unfinished(points: [Int]) -> List<Int> {
  last = points.last() else return []
  if ends_sentence(last) { [] } else { unfinished(points[..points.size - 1]) + [last] }
}

// A sentence's fingerprint, or nothing if it has no letter.
pub spec fn if_prose(sentence: [Int]) -> List<List<u8>> {
  if sentence.any(is_letter) { [fingerprint_of(sentence)] } else { [] }
}

// The fingerprints of the sentences that end in a mark.
pub spec fn finished(points: [Int]) -> List<List<u8>> {
  last = points.last() else return []
  before = points[..points.size - 1]
  finished(before) + if ends_sentence(last) { if_prose(unfinished(before) + [last]) } else { [] }
}

// The fingerprints of all of a page's sentences. They depend on nothing but how it reads.
pub spec fn sentence_fingerprints(points: [Int]) -> List<List<u8>> {
  finished(points) + if_prose(unfinished(points))
}
