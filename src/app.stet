// The interface's state, and what a curator can do to it. This module doesn't draw.
import ./monitor { Monitor }
import ./review { Review }
import ./rows { Folds, Row }

// Learning a large crawl takes a while, so it rests this many times as long in between.
const rest_factor = 5

pub type App {
  pub readonly monitor: Monitor,
  pub readonly rows: List<Row> = [],
  pub readonly selected: Size = 0,
  pub readonly review: Review? = none,
  pub notice: Text? = none,
  folds: Folds = Map(),
  next_learning: MonotonicTime? = none,
}

pub fn App.new(take monitor: Monitor) -> App { App { monitor } }

// Reads more of the log, and redraws the tree if that's due.
pub fn App.tick(edit self) {
  if @monitor.read_log() {
    @notice = "The log was replaced, so it's being read from its start."
    @next_learning = none
    @review = none
  }

  // After a burst of fetches, the last tree stays up until all of them have been read.
  if @monitor.is_complete and not @monitor.follower.is_caught_up() { return }

  start = Clock.monotonic()
  if not @monitor.is_stale or (@next_learning is some(due) and start < due) { return }
  @monitor.learn()
  @refresh_rows()
  @refresh_review()
  end = Clock.monotonic()
  @next_learning = end + (end - start) * rest_factor
}

// The selection follows its branch, wherever that has moved.
fn App.refresh_rows(edit self) {
  followed = @rows.get(@selected)?.pattern.outline()
  @rows = rows.tree_rows(@monitor.trees, @folds)
  @selected = @rows.find_where(row => row.pattern.outline() == followed)
    else min(@selected, max(@rows.size - 1, 0))
}

fn App.refresh_review(edit self) {
  current = @review else return
  @review = current.refreshed(@monitor, [])
  if @review is none { @notice = "New fetches have regrouped that branch." }
}

pub fn App.open_review(edit self) {
  row = @rows.get(@selected) else return
  @review = Review.open(@monitor, row.pattern, [])
}

pub fn App.close_review(edit self) { @review = none }

pub fn App.turn_sample(edit self, step: Int) {
  if edit @review is some(current) { current.turn_sample(step) }
}

pub fn App.select(edit self, row: Size) { @selected = row }

pub fn App.unfold(edit self) {
  row = @rows.get(@selected) else return
  @folds[row.pattern.outline()] = true
  @refresh_rows()
}

// Closes the selected branch, or else moves to its parent.
pub fn App.fold(edit self) {
  row = @rows.get(@selected) else return
  if row.fold is :open {
    @folds[row.pattern.outline()] = false
    @refresh_rows()
  } else if @rows[..@selected].find_last_where(above => above.depth < row.depth) is some(parent) {
    @selected = parent
  }
}
