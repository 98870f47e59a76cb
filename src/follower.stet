// Reads the lines of a log that's still being written.
import io
import json

// One poll reads at most this much, so that keys are answered while a long log is loading.
const default_batch_bytes = 1 << 20

// This many of the bytes that were last read are compared, to notice a log that was rewritten.
const anchor_bytes = 256

// Where a line is in the log. Lines count from 1.
pub data Place { line: Size, offset: Size, size: Size }
pub data Line { place: Place, bytes: List<u8> }

// If `is_restart`, the log was replaced or cut short, and these lines begin the new one.
pub data Batch { is_restart: Bool, lines: List<Line> }

pub type Follower {
  pub readonly bytes_read: Size = 0,
  // The log's size at the last poll.
  pub readonly log_size: Size = 0,
  file: io.Stat? = none,
  anchor: List<u8> = [],
  // The start of a line whose end hasn't been written yet.
  pending: List<u8> = [],
  line_number: Size = 1,
}
  claim not @pending.has('\n')

pub fn Follower.new() -> Follower { Follower {} }

pub fn Follower.is_caught_up(self) -> Bool { @file is not none and @bytes_read == @log_size }

// Returns the lines that have been completed since the last poll, apart from blank ones.
pub fn Follower.poll(edit self, path: Path, batch_bytes: Size = default_batch_bytes) -> Batch {
  file = io.open(path)
  stat = file.stat()
  is_restart = not @continues_in(file, stat)
  offset = if is_restart { 0 } else { @bytes_read }
  chunk =
    file.read_exact(offset, min(stat.size - offset, batch_bytes)) else fail file.error(:changed)

  // Nothing can fail from here on, so a poll that fails has changed nothing.
  if is_restart { self = Follower.new() }
  @file = stat
  @log_size = stat.size
  Batch { is_restart, lines: @split(chunk) }
}

fn Follower.continues_in(self, file: io.File, stat: io.Stat) -> Bool {
  earlier = @file else return true
  if not earlier.is_same_file(stat) or stat.size < @bytes_read { return false }
  file.read_exact(@bytes_read - @anchor.size, @anchor.size) == @anchor
}

// The lines that have had their line break, apart from blank ones.
spec fn ended_lines(bytes: [u8]) -> List<List<u8>> {
  lines = bytes.parts('\n')
  lines[..lines.size - 1].filter(line => not line.trim().is_empty())
}

spec fn unended_line(bytes: [u8]) -> List<u8> {
  lines = bytes.parts('\n')
  lines[lines.size - 1]
}

fn Follower.split(edit self, chunk: [u8]) -> List<Line> {
  claim @bytes_read == old @bytes_read + chunk.size

  // Wherever a read ends, each line is either returned once or kept for the next read. Only the
  // log's very last line can be returned without its line break.
  spec unread = old @pending + chunk
  claim (result.map(line => line.bytes) == ended_lines(unread) and @pending == unended_line(unread))
    or (result.map(line => line.bytes) == ended_lines(unread + "\n")
      and @pending.is_empty()
      and @is_caught_up())

  var lines = List<Line>(), rest = chunk
  while not rest.is_empty() {
    invariant @bytes_read + rest.size == old @bytes_read + chunk.size
    invariant (lines.map(line => line.bytes) + ended_lines(@pending + rest) == ended_lines(unread)
        and unended_line(@pending + rest) == unended_line(unread)
        and lines.map(line => line.bytes) + ended_lines(@pending + rest + "\n")
          == ended_lines(unread + "\n"))
      or (rest.is_empty()
        and lines.map(line => line.bytes) == ended_lines(unread + "\n")
        and @pending.is_empty()
        and @is_caught_up())

    (piece, after) = rest.cut('\n')
    @pending.extend(piece)
    @bytes_read += piece.size
    rest = after else []
    proof first_line(@pending, rest)
    proof first_line(@pending, rest + "\n")
    if after is not none {
      @end_line(edit lines)
      @bytes_read += 1
      @line_number += 1
    } else if @is_caught_up() and is_whole_object(@pending) {
      // The last line of a log may never get its line break.
      @end_line(edit lines)
    }
  }

  @anchor = copy (@anchor + chunk.last_items(anchor_bytes)).last_items(anchor_bytes)
  lines
}

proof fn first_line(line: [u8], rest: [u8]) {
  require not line.has('\n')
  claim ended_lines(line + "\n" + rest)
    == (if line.trim().is_empty() { [] } else { [line] }) + ended_lines(rest)
  claim unended_line(line + "\n" + rest) == unended_line(rest)
  claim ended_lines(line).is_empty() and unended_line(line) == line

  others = rest.parts('\n')
  prove ([line] + others)[..others.size] == [line] + others[..others.size - 1]
}

fn Follower.end_line(edit self, edit lines: List<Line>) {
  bytes = replace(edit @pending, [])
  place = Place { line: @line_number, offset: @bytes_read - bytes.size, size: bytes.size }
  if not bytes.trim().is_empty() { lines.push(Line { place, bytes }) }
}

fn is_whole_object(bytes: [u8]) -> Bool {
  if not bytes.trim().ends_with("}") { return false }

  // An entry's other fields are ignored, even if they repeat a name or are deeply nested.
  lenient = json.Options { allow_duplicates: true, keep_deeper_raw: true }
  _ = json.parse_with(bytes, lenient) catch _ { return false }
  true
}
