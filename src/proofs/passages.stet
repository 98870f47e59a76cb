// Why splitting a page gives fingerprints that depend only on how it reads.
part of passages

spec fn is_sentence_in(found: Sentence?, text: Str, start: Int, end: Int) -> Bool {
  require 0 <= start <= end <= text.size

  points = without_spacing(text.bytes[start..end])
  sentence = found else return not points.any(reading.is_letter)
  points.any(reading.is_letter)
    and sentence.fingerprint[..] == fingerprint_of(points)
    and letters_in(sentence.passages, text) == points.count(reading.is_letter)
    and every passage in sentence.passages { passage.reads_as_in(text, end) }
}

// The text has been read up to `end`, and these are its sentences before `start`.
spec fn is_split(sentences: [Sentence], text: Str, start: Int, end: Int) -> Bool {
  opaque

  require 0 <= start <= end <= text.size

  done = without_spacing(text.bytes[..end])
  text.is_boundary(start)
    and text.is_boundary(end)
    and (every sentence in sentences { sentence.reads_as_in(text) })
    and letters_on(sentences, text) == letters_between(text, 0, start)
    and if end == text.size {
      start == end and fingerprints_in(sentences) == reading.sentence_fingerprints(done)
    } else {
      fingerprints_in(sentences) == reading.finished(done)
        and without_spacing(text.bytes[start..end]) == reading.unfinished(done)
    }
}

proof fn nothing_read(text: Str) { claim is_split([], text, 0, 0) }

proof fn all_read(sentences: [Sentence], text: Str, start: Int) {
  require 0 <= start <= text.size, is_split(sentences, text, start, text.size)
  claim fingerprints_in(sentences) == reading.sentence_fingerprints(without_spacing(text))
  claim every sentence in sentences { sentence.reads_as_in(text) }
  claim letters_on(sentences, text) == letters_between(text, 0, text.size)
}

proof fn reading_on(sentences: [Sentence], text: Str, start: Int, at: Int, end: Int, char: Char) {
  require 0 <= start <= at < end < text.size, is_split(sentences, text, start, at)
  require utf8_chars(text.bytes[at..end]) == [Int(char)], text.is_boundary(end)
  require not is_sentence_mark(char)
  claim is_split(sentences, text, start, end)

  neighbors(text, 0, at, end)
  neighbors(text, start, at, end)
}

proof fn ending_a_sentence(
  sentences: [Sentence],
  text: Str,
  start: Int,
  at: Int,
  end: Int,
  char: Char,
  found: Sentence?,
) {
  require 0 <= start <= at < end <= text.size, is_split(sentences, text, start, at)
  require utf8_chars(text.bytes[at..end]) == [Int(char)], text.is_boundary(end)
  require is_sentence_mark(char) or end == text.size, is_sentence_in(found, text, start, end)
  claim is_split(
    if found is some(sentence) { sentences + [sentence] } else { sentences },
    text,
    end,
    end,
  )

  neighbors(text, 0, at, end)
  neighbors(text, start, at, end)
  neighbors(text, 0, start, end)
  prove if is_sentence_mark(char) { not reading.is_space(Int(char)) }
  more = if found is some(sentence) { sentences + [sentence] } else { sentences }
  points = without_spacing(text.bytes[start..end])
  prove letters_between(text, 0, end)
    == letters_between(text, 0, start) + points.count(reading.is_letter)
  prove letters_on(more, text) == letters_between(text, 0, end)
  prove every sentence in more { sentence.reads_as_in(text) }
  prove fingerprints_in(more) == fingerprints_in(sentences) + reading.if_prose(points)
  prove fingerprints_in(more) == reading.sentence_fingerprints(without_spacing(text.bytes[..end]))
}

proof fn neighbors(text: Str, from: Int, middle: Int, to: Int) {
  require 0 <= from <= middle <= to <= text.size
  require text.is_boundary(from), text.is_boundary(middle)
  claim without_spacing(text.bytes[from..to])
    == without_spacing(text.bytes[from..middle]) + without_spacing(text.bytes[middle..to])

  utf8_chars_join(text.bytes[from..middle], text.bytes[middle..to])
}

proof fn words_join(first: [Int], second: [Int]) {
  claim from_first_word(first + second)
    == if from_first_word(first).is_empty() {
      from_first_word(second)
    } else {
      from_first_word(first) + second
    }

  if second.size > 0 { words_join(first, second[..second.size - 1]) }
}

proof fn backward_join(first: [Int], second: [Int]) {
  claim encoded(first + second).reversed() == encoded(second).reversed() + encoded(first).reversed()
}

proof fn encoded_size(points: [Int]) { claim encoded(points).size <= 4 * points.size }

proof fn points_size(text: [u8]) { claim utf8_chars(text).size <= text.size }
