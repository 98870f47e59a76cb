import system { FakeDisk }
import ./entry { Entry }

with Fs, Disk, FileInfo, FileControl = FakeDisk.new()

pub fn write_log(bytes: [u8]) { Fs.files["log"] = copy bytes }

pub fn lines_in(batch: Batch) -> List<Text> { batch.lines.map(line => line.bytes.utf8_lossy()) }

test "half a line waits for its end" {
  var follower = Follower.new()
  write_log("one\ntw")
  expect lines_in(follower.poll("log")) == ["one"]
  expect lines_in(follower.poll("log")) == []
  write_log("one\ntwo\n")
  expect lines_in(follower.poll("log")) == ["two"]
}

test "each line arrives once, however the writes and reads are cut" (cuts: List<u8>, batch: u8) {
  first = `{"a":{"b":"é}"}}`
  last = `{"c":1}`
  log = "{first}\n\n  \nbroken\n{last}"
  var follower = Follower.new(), lines = List<Line>()
  for end in cuts.map(cut => Int(cut) % log.size).sorted() + [log.size] {
    write_log(log.bytes[..end])
    loop {
      polled = follower.poll("log", Int(batch) + 1)
      expect not polled.is_restart
      lines.append(polled.lines)
      if follower.is_caught_up() { break }
    }
  }

  expect lines.map(line => line.bytes.utf8_lossy()) == [first, "broken", last]
  expect lines.map(line => line.place.line) == [1, 4, 5]
  expect lines.all(line => log.bytes[line.place.offset..][..line.place.size] == line.bytes)
}

test "a log that's missing for a while is picked up where it was" {
  var follower = Follower.new()
  write_log("one\n")
  _ = follower.poll("log")
  io.rename("log", "away")
  expect follower.poll("log") fails io.Error { reason: :missing, .. }
  io.rename("away", "log")
  write_log("one\ntwo\n")
  expect lines_in(follower.poll("log")) == ["two"]
}

test "a last line that can be read doesn't wait for its line break" {
  line = each(
    "\u{feff}" + `{"url":"https://a/","text":""}`,
    `{"url":"https://a/","text":"","headers":{"Link":"a","Link":"b"}}`,
    `{"url":"https://a/","text":"","size":1e999,"title":"\ud800"}`,
    `{"url":"https://a/","text":"","a":` + "[".repeat(200) + "]".repeat(200) + "}",
  )
  expect Entry.parse(line) succeeds
  var follower = Follower.new()
  write_log(line)
  expect lines_in(follower.poll("log")) == [line]
}

// Writes the log up to each of these sizes in turn, and reads it to its end each time.
fn lines_read(log: [u8], sizes: [Int], batch_bytes: Size) -> List<Line> {
  var follower = Follower.new(), lines = List<Line>()
  for size in sizes {
    write_log(log[..size])
    lines.append(follower.poll("log", batch_bytes).lines)
    while not follower.is_caught_up() { lines.append(follower.poll("log", batch_bytes).lines) }
  }

  lines
}

const scraps = [
  `{"a":{"b":"é}\""}}`,
  `{}`,
  "\n",
  "\n",
  "\r",
  " ",
  "\u{feff}",
  `{`,
  `}`,
  `"`,
  `\`,
  "x",
]

test "a monitor that watched any log grow reads the same as one that's started later" (
  choices: List<u8>,
  cuts: List<u8>,
  batch: u8,
) {
  log = choices.map(choice => scraps[choice % scraps.size]).join("").into_bytes()
  sizes = cuts.map(cut => Int(cut) % (log.size + 1)).sorted() + [log.size]
  at_once = lines_read(log, [log.size], log.size)
  expect lines_read(log, sizes, Int(batch) + 1) == at_once
  expect lines_read(log, List.filled_by(log.size, at => at + 1), 1) == at_once
}
