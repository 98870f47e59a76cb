import json

// Returns the size of each start of the line that ends an object.
fn ends_in(line: [u8]) -> List<Int> {
  var nesting = Nesting.blank, ends = List<Int>()
  for at, byte in line {
    nesting = nesting.after(byte)
    if nesting is :closed { ends.push(at + 1) }
  }

  ends
}

expect ends_in("\u{feff} " + `{}`) == [6] and ends_in(`got {}`) == [] and ends_in(`[{}]`) == []

test "an object ends at its last byte, whatever its strings hold" (levels: List<List<u8>>) {
  var object = `{}`.repeat(1)
  for choices in levels {
    text = json.quote(choices.map(choice => `{}"\a`.bytes[choice % 5]).utf8_lossy())
    object = "\{{text}: [{object}, \{}], \"b\": {text}}"
  }

  expect ends_in(object + `{}`) == [object.size]
}
