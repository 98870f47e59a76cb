// Notices when a log no longer has the bytes that were read from it. Reading them all again is the
// only sure way, and that's too slow for every poll, so each of these catches a kind of change:
// - The file's identity and size, at every poll, catch a log that's been replaced or cut short.
// - The anchor, at every poll, catches a rewrite that moves or changes the last bytes that were
//   read, even if the log has grown.
// - The checksum catches any other rewrite. A poll only checks it if the log has been touched,
//   which means that it has changed without growing.
// - The second check, a little later, catches a rewrite that was still going on at the first.
// - `confirm` always checks the checksum. So it catches what the polls miss, which is a rewrite
//   that also made the log grow, or that left its size and times as they were.
import file_details
import io
import unix { Metadata }
import xxh { Xxh64 }

const anchor_bytes = 256

// A file's time changes as a write begins, and the write should have ended after this long.
const second_check_delay = 2s

pub type ChangeDetector {
  // What the log was like at the last poll.
  last_seen: Metadata? = none,
  // The last bytes that were read, and the hash of all of them.
  anchor: List<u8> = [],
  checksum: Xxh64 = Xxh64.new(),
  second_check_due: MonotonicTime? = none,
  // `confirm` has found a change, which the next poll is to report.
  has_failed_to_confirm: Bool = false,
}

// What a poll found. The detector isn't told until the poll has succeeded.
pub type Inspection {
  pub readonly has_changed: Bool,
  pub readonly metadata: Metadata,
  second_check_due: MonotonicTime?,
}

pub fn ChangeDetector.new() -> ChangeDetector { ChangeDetector {} }

pub fn ChangeDetector.has_seen_log(self) -> Bool { @last_seen is not none }

pub fn ChangeDetector.inspect(self, log: io.File, bytes_read: Size) -> Inspection {
  (metadata, now) = (file_details.metadata_of(log), Clock.monotonic())
  earlier = @last_seen
    else return Inspection { has_changed: false, metadata, second_check_due: none }
  is_touched = has_changed_without_growing(earlier, metadata)
  needs_checksum = is_touched or (@second_check_due is some(due) and due <= now)
  has_changed = @has_failed_to_confirm
    or not is_same_file(earlier, metadata)
    or metadata.size < bytes_read
    or not @has_anchor(log, bytes_read)
    or (needs_checksum and not @has_checksum(log, bytes_read))

  second_check_due: MonotonicTime? = if is_touched {
    now + second_check_delay
  } else if needs_checksum or has_changed {
    none
  } else {
    @second_check_due
  }

  Inspection { has_changed, metadata, second_check_due }
}

// Takes note of a poll that succeeded, and of the bytes that it went on to read.
pub fn ChangeDetector.record(edit self, inspection: Inspection, chunk: [u8]) {
  if inspection.has_changed { self = ChangeDetector.new() }
  @last_seen = inspection.metadata
  @second_check_due = inspection.second_check_due
  @anchor = copy (@anchor + chunk.last_items(anchor_bytes)).last_items(anchor_bytes)
  @checksum.add(chunk)
}

// Returns whether the log still has all that's been read. If not, the next poll finds it changed.
pub fn ChangeDetector.confirm(edit self, log: io.File, bytes_read: Size) -> Bool {
  if not @has_checksum(log, bytes_read) { @has_failed_to_confirm = true }
  not @has_failed_to_confirm
}

fn is_same_file(earlier: Metadata, later: Metadata) -> Bool {
  earlier.device == later.device and earlier.inode == later.inode
}

// A writer can put a file's `modified` time back, but not its `changed` time.
fn has_changed_without_growing(earlier: Metadata, later: Metadata) -> Bool {
  later.size < earlier.size
    or (later.size == earlier.size
      and (later.modified, later.changed) != (earlier.modified, earlier.changed))
}

fn ChangeDetector.has_anchor(self, log: io.File, bytes_read: Size) -> Bool {
  log.read_exact(bytes_read - @anchor.size, @anchor.size) == @anchor
}

fn ChangeDetector.has_checksum(self, log: io.File, bytes_read: Size) -> Bool {
  var found = Xxh64.new()
  log.read_with(max_bytes: bytes_read, chunk => found.add(chunk))
  found.digest() == @checksum.digest()
}
