// How the readings of two neighboring pieces of text make up the reading of both.
part of passages

proof fn neighbors(text: Str, from: Int, middle: Int, to: Int) {
  require 0 <= from <= middle <= to <= text.size
  require text.is_boundary(from), text.is_boundary(middle)
  claim without_spacing(text.bytes[from..to])
    == without_spacing(text.bytes[from..middle]) + without_spacing(text.bytes[middle..to])

  utf8_chars_join(text.bytes[from..middle], text.bytes[middle..to])
}

proof fn words_join(first: [Int], second: [Int]) {
  claim from_first_word(first + second)
    == if from_first_word(first).is_empty() {
      from_first_word(second)
    } else {
      from_first_word(first) + second
    }

  if second.size > 0 { words_join(first, second[..second.size - 1]) }
}

proof fn backward_join(first: [Int], second: [Int]) {
  claim encoded(first + second).reversed() == encoded(second).reversed() + encoded(first).reversed()

  encoded_join(first, second)
}

proof fn encoded_join(first: [Int], second: [Int]) {
  claim encoded(first + second) == encoded(first) + encoded(second)

  if second.size > 0 { encoded_join(first, second[..second.size - 1]) }
}

proof fn encoded_size(points: [Int]) { claim encoded(points).size <= 4 * points.size }

proof fn points_size(text: [u8]) { claim utf8_chars(text).size <= text.size }
