// Reads the lines of a log that's still being written.
import io
import json

// One poll reads at most this much, so that keys are answered while a long log is loading.
const default_batch_bytes = 1 << 20

// This many of the bytes that were last read are compared, to notice a log that was rewritten.
const anchor_bytes = 256

// Where a line is in the log. Lines count from 1.
pub data Place { line: Size, offset: Size, size: Size }
pub data Line { place: Place, bytes: List<u8> }

// If `is_restart`, the log was replaced or cut short, and these lines begin the new one.
pub data Batch { is_restart: Bool, lines: List<Line> }

pub type Follower {
  pub readonly bytes_read: Size = 0,
  // The log's size at the last poll.
  pub readonly log_size: Size = 0,
  file: io.Stat? = none,
  anchor: List<u8> = [],
  // The start of a line whose end hasn't been written yet.
  pending: List<u8> = [],
  line_number: Size = 1,
}

pub fn Follower.new() -> Follower { Follower {} }

pub fn Follower.is_caught_up(self) -> Bool { @file is not none and @bytes_read == @log_size }

// Returns the lines that have been completed since the last poll, apart from blank ones.
pub fn Follower.poll(edit self, path: Path, batch_bytes: Size = default_batch_bytes) -> Batch {
  file = io.open(path)
  stat = file.stat()
  is_restart = not @continues_in(file, stat)
  offset = if is_restart { 0 } else { @bytes_read }
  chunk =
    file.read_exact(offset, min(stat.size - offset, batch_bytes)) else fail file.error(:changed)

  // Nothing can fail from here on, so a poll that fails has changed nothing.
  if is_restart { self = Follower.new() }
  @file = stat
  @log_size = stat.size
  Batch { is_restart, lines: @split(chunk) }
}

fn Follower.continues_in(self, file: io.File, stat: io.Stat) -> Bool {
  earlier = @file else return true
  if not earlier.is_same_file(stat) or stat.size < @bytes_read { return false }
  file.read_exact(@bytes_read - @anchor.size, @anchor.size) == @anchor
}

fn Follower.split(edit self, chunk: [u8]) -> List<Line> {
  var lines = List<Line>(), rest = chunk
  while not rest.is_empty() {
    (piece, after) = rest.cut('\n')
    @pending.extend(piece)
    @bytes_read += piece.size
    rest = after else []
    if after is not none {
      @end_line(edit lines)
      @bytes_read += 1
      @line_number += 1
    } else if @is_caught_up() and is_whole_object(@pending) {
      // The last line of a log may never get its line break.
      @end_line(edit lines)
    }
  }

  @anchor = copy (@anchor + chunk.last_items(anchor_bytes)).last_items(anchor_bytes)
  lines
}

fn Follower.end_line(edit self, edit lines: List<Line>) {
  bytes = replace(edit @pending, [])
  place = Place { line: @line_number, offset: @bytes_read - bytes.size, size: bytes.size }
  if not bytes.trim().is_empty() { lines.push(Line { place, bytes }) }
}

fn is_whole_object(bytes: [u8]) -> Bool {
  if not bytes.trim().ends_with("}") { return false }

  // An entry's other fields are ignored, even if they repeat a name or are deeply nested.
  lenient = json.Options { allow_duplicates: true, keep_deeper_raw: true }
  _ = json.parse_with(bytes, lenient) catch _ { return false }
  true
}
