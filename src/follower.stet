// Reads the lines of a log that's still being written.
//
// A line ends at a line break, or sooner if its JSON object does. A crawler that's stopped may
// never write the break, and may add its next fetch right there.
import io
import ./log_changes { ChangeDetector }
import ./nesting { Nesting }

// One poll reads at most this much, so that keys are answered while a long log is loading.
const default_batch_bytes = 1 << 20

// Where a line is in the log. Lines count from 1.
pub data Place { line: Size, offset: Size, size: Size }
pub data Line { place: Place, bytes: List<u8> }

// If `is_restart`, the log was replaced, rewritten or cut short, and these lines begin the new one.
pub data Batch { is_restart: Bool, lines: List<Line> }

pub type Follower {
  pub readonly bytes_read: Size = 0,
  // The log's size at the last poll.
  pub readonly log_size: Size = 0,
  changes: ChangeDetector = ChangeDetector.new(),
  // The start of a line whose end hasn't been written yet.
  pending: List<u8> = [],
  nesting: Nesting = :blank,
  line_number: Size = 1,
  // All that's been read, and the lines that have been returned for it.
  taken: ProofOnly<List<u8>> = proof_only([]),
  pub readonly returned: ProofOnly<List<List<u8>>> = proof_only([]),
}
  // The lines depend only on the log's bytes, and not on where the reads of it ended.
  claim @returned == ended_lines(@taken) and @pending == unended_line(@taken)
  claim @nesting == nesting_of(@pending) and @bytes_read == @taken.size

pub fn Follower.new() -> Follower { Follower {} }

pub fn Follower.is_caught_up(self) -> Bool { @changes.has_seen_log() and @bytes_read == @log_size }

// Returns the lines that have been completed since the last poll, apart from blank ones.
pub fn Follower.poll(edit self, path: Path, batch_bytes: Size = default_batch_bytes) -> Batch {
  claim if fails { @returned == old @returned }
  claim if succeeds {
    @returned
      == (if result.is_restart { [] } else { old @returned }) + result.lines.map(line => line.bytes)
  }

  log = io.open(path)
  inspection = @changes.inspect(log, @bytes_read)
  (is_restart, size) = (inspection.has_changed, inspection.metadata.size)
  offset = if is_restart { 0 } else { @bytes_read }
  chunk = log.read_exact(offset, min(size - offset, batch_bytes)) else fail log.error(:changed)

  // Nothing can fail from here on, so a poll that fails has changed nothing.
  if is_restart { self = Follower.new() }
  @changes.record(inspection, chunk)
  @log_size = size
  Batch { is_restart, lines: @split(chunk) }
}

// Returns whether the log still has all that's been read. If not, the next poll starts again.
pub fn Follower.confirm(edit self, path: Path) -> Bool {
  @changes.confirm(io.open(path), @bytes_read)
}

spec fn nesting_of(line: [u8]) -> Nesting {
  last = line.last() else return :blank
  nesting_of(line[..line.size - 1]).after(last)
}

// What follows the end of the last line.
spec fn unended_line(log: [u8]) -> List<u8> {
  last = log.last() else return []
  line = unended_line(log[..log.size - 1]) + [last]
  if last == '\n' or nesting_of(line) is :closed { [] } else { line }
}

// The lines that have ended, apart from blank ones.
spec fn ended_lines(log: [u8]) -> List<List<u8>> {
  last = log.last() else return []
  before = log[..log.size - 1]
  line = unended_line(before) + if last == '\n' { [] } else { [last] }
  has_ended = last == '\n' or nesting_of(line) is :closed
  ended_lines(before) + if has_ended and not line.trim().is_empty() { [line] } else { [] }
}

fn Follower.split(edit self, chunk: [u8]) -> List<Line> {
  claim @taken == old @taken + chunk
  claim @returned == old @returned + result.map(line => line.bytes)

  var lines = List<Line>(), start = 0, nesting = @nesting
  for at, byte in chunk {
    spec done = @taken + chunk[..at]

    invariant 0 <= start <= at and @pending + chunk[start..at] == unended_line(done)
    invariant nesting == nesting_of(unended_line(done))
    invariant @returned + lines.map(line => line.bytes) == ended_lines(done)

    nesting = nesting.after(byte)
    if byte != '\n' and nesting is not :closed { continue }

    end = if byte == '\n' { at } else { at + 1 }
    @pending.extend(chunk[start..end])
    bytes = replace(edit @pending, [])
    place = Place { line: @line_number, offset: @bytes_read + end - bytes.size, size: bytes.size }
    if not bytes.trim().is_empty() { lines.push(Line { place, bytes }) }
    if byte == '\n' { @line_number += 1 }
    (start, nesting) = (at + 1, :blank)
  }

  @pending.extend(chunk[start..])
  @nesting = nesting
  @bytes_read += chunk.size
  @taken = proof_only(@taken + chunk)
  @returned = proof_only(@returned + lines.map(line => line.bytes))
  lines
}
