// The interface's state, and what a curator can do to it. This module doesn't draw.
import ./exclusions { Exclusions }
import ./monitor { Monitor }
import ./pattern { Pattern }
import ./review { Review }
import ./rows { Folds, Listing, Row }
import ./wording { amount, shortened }

// Learning a large crawl takes a while, so it rests this many times as long in between.
const rest_factor = 5

pub table Tab | title: Str {
  tree        | "Tree"
  proposals   | "Proposals"
  accepted    | "Accepted"
}

pub type App {
  pub readonly monitor: Monitor,
  pub readonly exclusions: Exclusions,
  pub readonly exclusions_problem: Text? = none,
  pub tab: Tab = :tree,
  pub tree: Listing = Listing {},
  pub readonly proposals: Listing = Listing {},
  pub selected_exclusion: Size = 0,
  pub readonly review: Review? = none,
  pub notice: Text? = none,
  folds: Folds = Map(),
  // The outlines of the proposals that the curator has turned down.
  dismissed: Set<Pattern> = Set(),
  next_learning: MonotonicTime? = none,
}
  // Whatever has happened, the Proposals list is right for the fetches that the trees took in.
  claim every row in @proposals.rows {
    row.is_fair_proposal(@monitor.trees, @monitor.learned, @monitor.policy)
  }
  claim @monitor.is_complete or @proposals.rows.is_empty()

pub fn App.new(take monitor: Monitor, take exclusions: Exclusions) -> App {
  App { monitor, exclusions }
}

// Reads more of the log, and redraws the tree if that's due.
pub fn App.tick(edit self) {
  @reload_exclusions()
  if @monitor.read_log() {
    @notice = "The log was replaced, so it's being read from its start."
    @next_learning = none
    @review = none
  }

  // After a burst of fetches, the last tree stays up until all of them have been read.
  if @monitor.is_complete and not @monitor.follower.is_caught_up() { return }

  start = Clock.monotonic()
  if not @monitor.is_stale or (@next_learning is some(due) and start < due) { return }
  @monitor.learn()
  @proposals.redraw(undecided(@monitor, @exclusions.patterns, @dismissed))
  @refresh_tree()
  @refresh_review()
  end = Clock.monotonic()
  @next_learning = end + (end - start) * rest_factor
}

// This is for the lists, so there's no review to refresh.
pub fn App.switch_filler(edit self) {
  @monitor.switch_filler()
  @proposals.redraw(undecided(@monitor, @exclusions.patterns, @dismissed))
  @refresh_tree()
}

fn App.reload_exclusions(edit self) {
  selected = copy @exclusions.patterns.get(@selected_exclusion)
  has_changed = @exclusions.reload() catch e {
    @exclusions_problem = "Can't read the exclusions: {e}"
    return
  }

  @exclusions_problem = none
  if has_changed {
    // The selection follows its rule, wherever that has moved.
    if @exclusions.patterns.find_where(rule => rule == selected) is some(row) {
      @selected_exclusion = row
    }

    @refresh_proposals()
    @refresh_review()
  }
}

fn App.refresh_tree(edit self) { @tree.redraw(rows.tree_rows(@monitor.trees, @folds)) }

fn App.refresh_proposals(edit self) {
  @proposals.redraw(undecided(@monitor, @exclusions.patterns, @dismissed))
}

fn undecided(watcher: Monitor, accepted: [Pattern], dismissed: Set<Pattern>) -> List<Row> {
  // Until the whole log has been read, a proposal couldn't say what it would lose.
  if not watcher.is_complete { return [] }
  rows.proposal_rows(watcher, proposed => {
    proposed.is_covered_by(accepted) or dismissed.has(proposed.outline())
  })
}

pub fn App.select_proposal(edit self, index: Size) { @proposals.selected = index }

fn App.refresh_review(edit self) {
  current = @review else return
  @review = current.refreshed(@monitor, @exclusions.patterns)
  if @review is none { @notice = "New fetches have regrouped that branch." }
}

pub fn App.open_review(edit self) {
  listing = if @tab is :tree { @tree } else { @proposals }
  row = listing.selected_row() else return
  @review = Review.open(@monitor, row.pattern, @exclusions.patterns)
}

pub fn App.close_review(edit self) { @review = none }

pub fn App.turn_sample(edit self, step: Int) {
  if edit @review is some(current) { current.turn_sample(step) }
}

// Reads the rest of the log for the review's sake, unless it can't be read or the crawler outruns
// it.
fn App.catch_up(edit self) {
  var unread = Int.max_value()
  while @review is not none {
    @next_learning = none
    @tick()
    still_unread = @monitor.follower.log_size - @monitor.follower.bytes_read
    if not 0 < still_unread < unread { break }
    unread = still_unread
  }

  @refresh_review()
}

// Saves the proposal under review, unless the latest fetches have overturned it, or the log no
// longer has the earlier ones.
pub fn App.accept(edit self) {
  shown = copy @review?.pattern
  @catch_up()
  is_confirmed = @monitor.confirm_log()
  if not is_confirmed and @monitor.log_problem is none { @tick() }  // The count starts again.

  finding = @review?.finding
  if @monitor.log_problem is not none or finding is some(:still_reading(_)) {
    @notice = "Not saved: the latest fetches couldn't be read."
  } else if is_confirmed and finding is some(:proposed(accepted)) and shown == accepted.pattern {
    @exclusions.accept(accepted) catch e {
      @notice = "Not saved: {e}"
      return
    }

    @notice = "Saved {shortened(accepted.pattern.label())}, which would have lost {amount(accepted.impact.lost)}."
    @review = none
    @reload_exclusions()
  } else {
    // If catching up has closed the review, its notice says why.
    @notice = "Not saved. {@notice else "This proposal has just changed."}"
  }
}

pub fn App.withdraw(edit self) {
  withdrawn = @exclusions.patterns.get(@selected_exclusion) else return
  @exclusions.withdraw(withdrawn) catch e {
    @notice = "Not withdrawn: {e}"
    return
  }

  @notice = "Withdrew {shortened(withdrawn.label())}"
  @reload_exclusions()
}

pub fn App.dismiss(edit self) {
  current = @review else return
  @dismissed.add(current.pattern.outline())
  @notice = "Dismissed {shortened(current.pattern.label())}"
  @review = none
  @refresh_proposals()
}

pub fn App.unfold(edit self) {
  row = @tree.selected_row() else return
  @folds[row.pattern.outline()] = true
  @refresh_tree()
}

// Closes the selected branch, or else moves to its parent.
pub fn App.fold(edit self) {
  row = @tree.selected_row() else return
  if row.fold is :open {
    @folds[row.pattern.outline()] = false
    @refresh_tree()
  } else if @tree.rows[..@tree.selected].find_last_where(above => above.depth < row.depth)
      is some(parent) {
    @tree.selected = parent
  }
}
