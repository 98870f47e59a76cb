// The monitor's state, and what a curator can do to it. This module knows nothing about the screen.
import ./entry { Entry }
import ./follower { Follower, Line }

// The lines of the log that couldn't be read.
pub data Skipped { count: Size, last_line: Size, last_reason: Text }

pub type App {
  log: Path,
  pub readonly follower: Follower = Follower.new(),
  pub readonly fetches: Size = 0,
  pub readonly skipped: Skipped? = none,
  // Why the log can't be read just now.
  pub readonly log_problem: Text? = none,
}

pub fn App.new(log: Path) -> App { App { log } }

// Reads what the crawler has added to the log, or the next batch of it.
pub fn App.read_log(edit self) {
  batch = @follower.poll(@log) catch e {
    @log_problem = "Can't read the log: {e}"
    return
  }

  @log_problem = none
  if batch.is_restart { (@fetches, @skipped) = (0, none) }
  for line in batch.lines { @add_line(line) }
}

fn App.add_line(edit self, line: Line) {
  _ = Entry.parse(line.bytes) catch e {
    count = (@skipped?.count else 0) + 1
    @skipped = Skipped { count, last_line: line.place.line, last_reason: e.reason }
    return
  }

  @fetches += 1
}
