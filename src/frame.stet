// A passage's frame is what's left of its words without those that a template might have filled in:
// the ones with a digit, and the ones that its own address has.
import unicode
import ./address { Address }
import ./passages { Fingerprint, fingerprint }

// A passage that has more of its address's words than this is taken for a title.
const max_echoed_words = 4

// The words of an address's path and query. Those with a digit are in no frame anyway.
pub type AddressWords { words: Set<Text> }

pub fn AddressWords.new(page: Address) -> AddressWords {
  var words = Set<Text>()
  each_plain_word(page.tail().percent_decode_lenient().utf8_lossy(), word => { words.add(word) })
  AddressWords { words }
}

// Returns the frame's fingerprint, or none for a title.
pub fn frame_of(passage: Str, own: AddressWords) -> Fingerprint? {
  var kept = Text(), echoed = 0
  each_plain_word(passage, word => if own.words.has(word) {
    echoed += 1
  } else {
    kept.add(word)
    kept.push(' ')
  })

  if echoed > max_echoed_words { none } else { fingerprint(kept) }
}

// Passes on each word that has no digit, without its case.
fn each_plain_word(text: Str, handle: fn(Str)) {
  lowered = text.lower_ascii()
  var word = Text(), has_digit = false, at = 0
  while at <= lowered.size {
    // The end of the text ends a word, as a space does.
    (char, size) = lowered.bytes.decode_char(at) else (' ', 1)
    var end = at + size
    if char is 'a'..='z' {
      end = lowered.skip(end, plain_letters)
      word.add(lowered[at..end])
    } else if Int(char) >= 128
        and (unicode.is_letter(char) or (not word.is_empty() and is_accent_or_vowel_sign(char))) {
      word.push_char(without_case(char))
    } else if unicode.is_digit(char) {
      word.push_char(char)
      has_digit = true
    } else {
      if not word.is_empty() and not has_digit { handle(word) }
      word.clear()
      has_digit = false
    }

    at = end
  }
}

// Runs of these are taken at once, for speed.
const plain_letters = ascii_set_where(byte => byte is 'a'..='z')

// Folding joins forms that lowering doesn't, such as σ and ς, but it leaves out Turkish's İ.
fn without_case(char: Char) -> Char {
  if char == 'İ' { 'i' } else { unicode.fold_char(char) }
}

// Unicode's combining marks, such as Hindi's vowel signs.
pub fn is_accent_or_vowel_sign(char: Char) -> Bool {
  unicode.category(char) is :nonspacing_mark | :spacing_mark | :enclosing_mark
}
