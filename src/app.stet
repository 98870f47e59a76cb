// The interface's state, and what a curator can do to it. This module doesn't draw.
import ./monitor { Monitor }
import ./pattern { Pattern }
import ./review { Review }
import ./rows { Folds, Listing }

// Learning a large crawl takes a while, so it rests this many times as long in between.
const rest_factor = 5

pub table Tab | title: Str {
  tree        | "Tree"
  proposals   | "Proposals"
}

pub type App {
  pub readonly monitor: Monitor,
  pub tab: Tab = :tree,
  pub tree: Listing = Listing {},
  pub proposals: Listing = Listing {},
  pub readonly review: Review? = none,
  pub notice: Text? = none,
  folds: Folds = Map(),
  // The outlines of the proposals that the curator has turned down.
  dismissed: Set<Pattern> = Set(),
  next_learning: MonotonicTime? = none,
}

pub fn App.new(take monitor: Monitor) -> App { App { monitor } }

// Reads more of the log, and redraws the tree if that's due.
pub fn App.tick(edit self) {
  if @monitor.read_log() {
    @notice = "The log was replaced, so it's being read from its start."
    @next_learning = none
    @review = none
  }

  // After a burst of fetches, the last tree stays up until all of them have been read.
  if @monitor.is_complete and not @monitor.follower.is_caught_up() { return }

  start = Clock.monotonic()
  if not @monitor.is_stale or (@next_learning is some(due) and start < due) { return }
  @monitor.learn()
  @refresh_rows()
  @refresh_review()
  end = Clock.monotonic()
  @next_learning = end + (end - start) * rest_factor
}

fn App.refresh_rows(edit self) {
  @tree.redraw(rows.tree_rows(@monitor.trees, @folds))

  // Until the whole log has been read, a proposal couldn't say what it would lose.
  @proposals.redraw(
    if @monitor.is_complete {
      rows.proposal_rows(@monitor.trees, proposed => @dismissed.has(proposed.outline()))
    } else {
      []
    }
  )
}

fn App.refresh_review(edit self) {
  current = @review else return
  @review = current.refreshed(@monitor, [])
  if @review is none { @notice = "New fetches have regrouped that branch." }
}

pub fn App.open_review(edit self) {
  listing = if @tab is :tree { @tree } else { @proposals }
  row = listing.selected_row() else return
  @review = Review.open(@monitor, row.pattern, [])
}

pub fn App.close_review(edit self) { @review = none }

pub fn App.turn_sample(edit self, step: Int) {
  if edit @review is some(current) { current.turn_sample(step) }
}

pub fn App.dismiss(edit self) {
  current = @review else return
  @dismissed.add(current.pattern.outline())
  @notice = "Dismissed {current.pattern.label()}"
  @review = none
  @refresh_rows()
}

pub fn App.unfold(edit self) {
  row = @tree.selected_row() else return
  @folds[row.pattern.outline()] = true
  @refresh_rows()
}

// Closes the selected branch, or else moves to its parent.
pub fn App.fold(edit self) {
  row = @tree.selected_row() else return
  if row.fold is :open {
    @folds[row.pattern.outline()] = false
    @refresh_rows()
  } else if @tree.rows[..@tree.selected].find_last_where(above => above.depth < row.depth)
      is some(parent) {
    @tree.selected = parent
  }
}
