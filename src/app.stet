// The interface's state, and what a curator can do to it. This module doesn't draw.
import ./exclusions { Exclusions }
import ./monitor { Monitor }
import ./pattern { Pattern }
import ./proposal { Proposal }
import ./review { Review }
import ./rows { Folds, Listing, Row }
import ./wording { amount, shortened }

// Learning a large crawl takes a while, so it rests this many times as long in between.
const rest_factor = 5

const replaced_notice = "The log was replaced, so it's being read from its start."
const regrouped_notice = "New fetches have regrouped that branch."

pub table Tab | title: Str {
  tree        | "Tree"
  proposals   | "Proposals"
  accepted    | "Accepted"
}

pub type App {
  pub readonly monitor: Monitor,
  pub readonly exclusions: Exclusions,
  pub readonly exclusions_problem: Text? = none,
  pub tab: Tab = :tree,
  pub tree: Listing = Listing {},
  pub readonly proposals: Listing = Listing {},
  pub selected_exclusion: Size = 0,
  pub readonly review: Review? = none,
  pub notice: Text? = none,
  folds: Folds = Map(),
  // The outlines of the proposals that the curator has turned down.
  dismissed: Set<Pattern> = Set(),
  next_learning: MonotonicTime? = none,
}
  // Whatever has happened, the Proposals list is right for the fetches that the trees took in.
  claim every row in @proposals.rows {
    row.is_fair_proposal(@monitor.trees, @monitor.learned, @monitor.policy)
  }
  claim @monitor.is_complete or @proposals.rows.is_empty()

pub fn App.new(take monitor: Monitor, take exclusions: Exclusions) -> App {
  App { monitor, exclusions }
}

pub fn App.tick(edit self) {
  @reload_exclusions()
  _ = @follow_log()
}

// Reads more of the log, and redraws the tree if that's due. Returns true if the log had been
// replaced, in which case the count has started again.
fn App.follow_log(edit self) -> Bool {
  was_replaced = @monitor.read_log()
  if was_replaced {
    @notice = replaced_notice
    @next_learning = none
    @review = none
  }

  // After a burst of fetches, the last tree stays up until all of them have been read.
  is_in_burst = @monitor.is_complete and not @monitor.follower.is_caught_up()
  start = Clock.monotonic()
  is_resting = @next_learning is some(due) and start < due
  if is_in_burst or is_resting or not @monitor.is_stale { return was_replaced }

  @monitor.learn()
  @proposals.redraw(undecided(@monitor, @exclusions.patterns, @dismissed))  // See `undecided`.
  @refresh_tree()
  @refresh_review()
  end = Clock.monotonic()
  @next_learning = end + (end - start) * rest_factor
  was_replaced
}

// This is for the lists, so there's no review to refresh.
pub fn App.switch_filler(edit self) {
  @monitor.switch_filler()
  @proposals.redraw(undecided(@monitor, @exclusions.patterns, @dismissed))  // See `undecided`.
  @refresh_tree()
}

fn App.reload_exclusions(edit self) {
  selected = copy @exclusions.patterns.get(@selected_exclusion)
  has_changed = @exclusions.reload() catch e {
    @exclusions_problem = "Can't read the exclusions: {e}"
    return
  }

  @exclusions_problem = none
  if has_changed {
    // The selection follows its rule, wherever that has moved.
    if @exclusions.patterns.find_where(rule => rule == selected) is some(row) {
      @selected_exclusion = row
    }

    @refresh_proposals()
    @refresh_review()
  }
}

fn App.refresh_tree(edit self) { @tree.redraw(rows.tree_rows(@monitor.trees, @folds)) }

fn App.refresh_proposals(edit self) {
  @proposals.redraw(undecided(@monitor, @exclusions.patterns, @dismissed))
}

// Returns the rows of the Proposals list. New trees leave App's claims false until that's redrawn,
// and no method of App may be called meanwhile. So code that has changed the trees calls this
// itself, and not `refresh_proposals`.
fn undecided(watcher: Monitor, accepted: [Pattern], dismissed: Set<Pattern>) -> List<Row> {
  // Until the whole log has been read, a proposal couldn't say what it would lose.
  if not watcher.is_complete { return [] }
  rows.proposal_rows(watcher, proposed => {
    proposed.is_covered_by(accepted) or dismissed.has(proposed.outline())
  })
}

pub fn App.select_proposal(edit self, index: Size) { @proposals.selected = index }

fn App.refresh_review(edit self) {
  current = @review else return
  @review = current.refreshed(@monitor, @exclusions.patterns)
  if @review is none { @notice = regrouped_notice }
}

pub fn App.open_review(edit self) {
  listing = if @tab is :tree { @tree } else { @proposals }
  row = listing.selected_row() else return
  @review = Review.open(@monitor, row.pattern, @exclusions.patterns)
}

pub fn App.close_review(edit self) { @review = none }

pub fn App.turn_sample(edit self, step: Int) {
  if edit @review is some(current) { current.turn_sample(step) }
}

// Why the proposal under review can't be saved after all.
table Refusal | notice: Text {
  unreadable  | "Not saved: the latest fetches couldn't be read."
  replaced    | "Not saved. {replaced_notice}"
  regrouped   | "Not saved. {regrouped_notice}"
  changed     | "Not saved. This proposal has just changed."
}

// Saves the proposal under review, if it passes one more check against the log.
pub fn App.accept(edit self) {
  accepted = @recheck_proposal() catch refusal {
    @notice = refusal.notice
    return
  }

  @exclusions.accept(accepted) catch e {
    @notice = "Not saved: {e}"
    return
  }

  @notice = "Saved {shortened(accepted.pattern.label())}, which would have lost {amount(accepted.impact.lost)}."
  @review = none
  @reload_exclusions()
}

// Returns the proposal under review with its latest figures. It fails if the latest fetches have
// overturned it, or if the log no longer has the earlier ones.
fn App.recheck_proposal(edit self) -> Proposal {
  shown = copy @review?.pattern
  was_replaced = @catch_up()
  if not @monitor.confirm_log() {
    // If the log can be read, it has been rewritten, and its new count should be shown at once.
    has_restarted = @monitor.log_problem is none and @follow_log()
    fail if has_restarted { Refusal.replaced } else { Refusal.unreadable }
  }

  if @monitor.log_problem is not none { fail Refusal.unreadable }
  if was_replaced { fail Refusal.replaced }
  current = @review else fail Refusal.regrouped
  match current.finding {
    :proposed(offer) if offer.pattern == shown => offer
    :still_reading(_) => fail Refusal.unreadable
    else => fail Refusal.changed
  }
}

// Reads the rest of the log for the review's sake, unless it can't be read or the crawler outruns
// it. Returns true if the log had been replaced, which closes the review.
fn App.catch_up(edit self) -> Bool {
  var unread = Int.max_value()
  while @review is not none {
    @reload_exclusions()
    @next_learning = none
    if @follow_log() { return true }
    still_unread = @monitor.follower.log_size - @monitor.follower.bytes_read
    if not 0 < still_unread < unread { break }
    unread = still_unread
  }

  @refresh_review()
  false
}

pub fn App.withdraw(edit self) {
  withdrawn = @exclusions.patterns.get(@selected_exclusion) else return
  @exclusions.withdraw(withdrawn) catch e {
    @notice = "Not withdrawn: {e}"
    return
  }

  @notice = "Withdrew {shortened(withdrawn.label())}"
  @reload_exclusions()
}

pub fn App.dismiss(edit self) {
  current = @review else return
  @dismissed.add(current.pattern.outline())
  @notice = "Dismissed {shortened(current.pattern.label())}"
  @review = none
  @refresh_proposals()
}

pub fn App.unfold(edit self) {
  row = @tree.selected_row() else return
  @folds[row.pattern.outline()] = true
  @refresh_tree()
}

// Closes the selected branch, or else moves to its parent.
pub fn App.fold(edit self) {
  row = @tree.selected_row() else return
  if row.fold is :open {
    @folds[row.pattern.outline()] = false
    @refresh_tree()
  } else if @tree.rows[..@tree.selected].find_last_where(above => above.depth < row.depth)
      is some(parent) {
    @tree.selected = parent
  }
}
