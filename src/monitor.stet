// Follows the log, and keeps the crawl and its trees up to date.
import ./crawl { Crawl, Fetch }
import ./entry { Entry }
import ./follower { Follower, Line }
import ./tree { Branch }
import ./verdict { Policy }

// The lines of the log that couldn't be read.
pub data Skipped { count: Size, last_line: Size, last_reason: Text }

pub type Monitor {
  pub readonly log: Path,
  pub readonly policy: Policy,
  pub readonly follower: Follower = Follower.new(),
  pub readonly crawl: Crawl = Crawl.new(),
  // Each origin's tree, as of the last `learn`.
  pub readonly trees: Map<Text, Branch> = Map(),
  // The fetches that had been read by then.
  pub readonly learned: ProofOnly<List<Fetch>> = proof_only([]),
  pub readonly learned_count: Size = 0,
  // Whether the trees took in all that the log had at the time.
  pub readonly is_complete: Bool = false,
  // Whether the log has been read further since then.
  pub readonly is_stale: Bool = false,
  pub readonly skipped: Skipped? = none,
  // Why the log can't be read just now.
  pub readonly log_problem: Text? = none,
}
  claim every origin, site in @trees { site.is_exact(@learned, origin, @policy) }
  claim @learned.is_prefix_of(@crawl.fetches) and @learned_count == @learned.size
  claim @is_stale or @learned == @crawl.fetches

spec fn Monitor.lines_counted(self) -> Int { @crawl.fetches.size + (@skipped?.count else 0) }
spec fn Monitor.has_counted_every_line(self) -> Bool { @lines_counted() == @follower.returned.size }

pub fn Monitor.new(log: Path, policy: Policy) -> Monitor {
  claim result.has_counted_every_line()

  Monitor { log, policy }
}

// Reads what the crawler has added to the log, or the next batch of it. Returns true if the log had
// been replaced, in which case the count has started again.
pub fn Monitor.read_log(edit self) -> Bool {
  // Each line that the follower returns is counted once, either as a fetch or as unreadable.
  claim if (old self).has_counted_every_line() { @has_counted_every_line() }

  batch = @follower.poll(@log) catch e {
    @log_problem = "Can't read the log: {e}"
    return false
  }

  if batch.is_restart {
    self = Monitor { log: @log, policy: @policy, follower: @follower }
  }

  @log_problem = none
  if not batch.lines.is_empty() or not @is_complete or not @follower.is_caught_up() {
    @is_stale = true
  }

  spec counted = @lines_counted()
  for at, line in batch.lines {
    invariant @lines_counted() == counted + at

    @add_line(line)
  }

  batch.is_restart
}

// Returns true if the log still has all that's been read. Otherwise either it can't be read, or the
// next `read_log` starts the count again.
pub fn Monitor.confirm_log(edit self) -> Bool {
  claim if (old self).has_counted_every_line() { @has_counted_every_line() }

  @follower.confirm(@log) catch e {
    @log_problem = "Can't read the log: {e}"
    false
  }
}

fn Monitor.add_line(edit self, line: Line) {
  proved require @is_stale

  claim @lines_counted() == (old self).lines_counted() + 1

  parsed = Entry.parse(line.bytes) catch e {
    count = (@skipped?.count else 0) + 1
    @skipped = Skipped { count, last_line: line.place.line, last_reason: e.reason }
    return
  }

  @crawl.add(parsed, line.place)
}

// Learns the tree of each site that has had new fetches.
pub fn Monitor.learn(edit self) {
  claim not @is_stale

  // A site that has had no new fetches keeps its tree, which is still exact.
  prove every origin, site in @trees {
    if not @crawl.sites.has(origin) or @crawl.sites[origin].size == site.tally.fetches {
      site.is_exact(@crawl.fetches, origin, @policy)
    }
  } by {
    tree.stays_exact(site, @learned, @crawl.fetches, origin, @policy)
  }

  for origin, members in @crawl.sites {
    invariant every each, site in @trees {
      site.is_exact(@crawl.fetches, each, @policy)
        or (_rest.has(each) and @crawl.sites[each].size != site.tally.fetches)
    }

    if @trees.get(origin)?.tally.fetches != members.size {
      @trees[origin] = tree.learn_site(@crawl, origin, @policy)
    }
  }

  @learned = proof_only(@crawl.fetches)
  @learned_count = @crawl.fetches.size
  @is_complete = @follower.is_caught_up()
  @is_stale = false
}

// Switches between leaving filler out and counting it, and learns every site's tree afresh.
pub fn Monitor.switch_filler(edit self) {
  claim @policy == Policy { ..old @policy, counts_filler: not (old @policy).counts_filler }

  // The trees are those of a monitor that had started with this setting.
  claim every origin, _ in @crawl.sites {
    @trees.get(origin) == tree.learn_site(@crawl, origin, @policy)
  }

  @policy.counts_filler = not @policy.counts_filler
  @trees.clear()
  @learn()
}
