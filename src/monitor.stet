// Follows the log, and keeps the crawl and its trees up to date.
import ./crawl { Crawl }
import ./entry { Entry }
import ./follower { Follower, Line }
import ./tree { Branch }
import ./verdict { Policy }

// The lines of the log that couldn't be read.
pub data Skipped { count: Size, last_line: Size, last_reason: Text }

pub type Monitor {
  pub readonly log: Path,
  pub readonly policy: Policy,
  pub readonly follower: Follower = Follower.new(),
  pub readonly crawl: Crawl = Crawl.new(),
  // Each origin's tree, as of the last `learn`.
  pub readonly trees: Map<Text, Branch> = Map(),
  // Whether the trees took in all that the log had at the time.
  pub readonly is_complete: Bool = false,
  // Whether the log has been read further since then.
  pub readonly is_stale: Bool = false,
  pub readonly skipped: Skipped? = none,
  // Why the log can't be read just now.
  pub readonly log_problem: Text? = none,
}

pub fn Monitor.new(log: Path, policy: Policy) -> Monitor { Monitor { log, policy } }

// Reads what the crawler has added to the log, or the next batch of it. Returns true if the log had
// been replaced, in which case the count has started again.
pub fn Monitor.read_log(edit self) -> Bool {
  batch = @follower.poll(@log) catch e {
    @log_problem = "Can't read the log: {e}"
    return false
  }

  if batch.is_restart {
    self = Monitor { log: @log, policy: @policy, follower: @follower }
  }

  @log_problem = none
  for line in batch.lines { @add_line(line) }
  if not batch.lines.is_empty() or not @is_complete or not @follower.is_caught_up() {
    @is_stale = true
  }

  batch.is_restart
}

fn Monitor.add_line(edit self, line: Line) {
  parsed = Entry.parse(line.bytes) catch e {
    count = (@skipped?.count else 0) + 1
    @skipped = Skipped { count, last_line: line.place.line, last_reason: e.reason }
    return
  }

  @crawl.add(parsed, line.place)
}

// Learns the tree of each site that has had new fetches.
pub fn Monitor.learn(edit self) {
  for origin, members in @crawl.sites {
    if @trees.get(origin)?.tally.fetches != members.size {
      @trees[origin] = tree.learn_site(@crawl, origin, @policy)
    }
  }

  @is_complete = @follower.is_caught_up()
  @is_stale = false
}
