// Lays the trees out as rows.
import ./crawl { Fetch }
import ./monitor { Monitor }
import ./pattern { Pattern }
import ./proposal
import ./tree { Branch }
import ./verdict { Policy, Tally, Verdict }

pub type Fold = leaf | open | closed

pub data Row {
  pattern: Pattern,
  tally: Tally,
  verdict: Verdict,
  // The lines that join this row to the ones above it.
  guide: Text,
  // The part of the pattern that the row above doesn't show.
  label: Text,
  depth: Size,
  fold: Fold,
}

// Rows that are redrawn as the crawl goes on, of which one is selected.
pub data Listing { rows: List<Row> = [], selected: Size = 0 }

pub fn Listing.selected_row(self) -> read Row? { @rows.get(@selected) }

// The selection follows its branch, wherever that has moved.
pub fn Listing.redraw(edit self, take rows: List<Row>) {
  followed = @selected_row()?.pattern.outline()
  @selected = rows.find_where(row => row.pattern.outline() == followed)
    else min(@selected, max(rows.size - 1, 0))
  @rows = rows
}

// Whether each branch that the curator has opened or closed is open, by its pattern's outline.
pub type Folds = Map<Pattern, Bool>

pub fn tree_rows(trees: Map<Text, Branch>, folds: Folds) -> List<Row> {
  var rows = List<Row>()
  for origin, site in trees {
    rows.push(row_for(site, "", origin, 0, folds))
    add_children(edit rows, site, "", folds)
  }

  rows
}

// The row has exactly the sample and the loss of the fetches that its pattern matches. That sample
// is at least the minimum, and nothing in its branch is productive.
pub spec fn Row.is_fair_proposal(
  self,
  trees: Map<Text, Branch>,
  fetches: [Fetch],
  policy: Policy,
) -> Bool {
  @tally.counts(fetches.filter(fetch => @pattern.takes_in(fetch.address)))
    and @tally.sample >= policy.min_sample
    and any _, site in trees { site.has_exhausted(@pattern, @tally) }
}

// Returns the proposals that `is_decided` leaves, the most wasteful first.
pub fn proposal_rows(watcher: Monitor, is_decided: fn(Pattern) -> Bool) -> List<Row> {
  claim every row in result {
    row.is_fair_proposal(watcher.trees, watcher.learned, watcher.policy)
  }

  var rows = List<Row>()
  for origin, site in watcher.trees {
    for branch in proposal.candidates(site) {
      if is_decided(branch.pattern) { continue }
      proof tree.exhausted_is_exact(
        site, watcher.learned, origin, watcher.policy, branch.pattern, branch.tally,
      )
      Branch { pattern, tally, verdict, .. } = branch
      rows.push(Row {
        pattern,
        tally,
        verdict,
        guide: "",
        label: pattern.label(),
        depth: 0,
        fold: :leaf,
      })
    }
  }

  rows.sort_by(row => -row.tally.fetches)
  rows
}

// The last of `rows` is the parent's.
fn add_children(edit rows: List<Row>, parent: Branch, indent: Str, folds: Folds) {
  Row { fold: :open, depth, .. } = rows[rows.size - 1] else return
  for index, child in parent.children {
    is_last = index == parent.children.size - 1
    own = child.pattern.label_from(parent.pattern.steps.size)
    label = if own.is_empty() { "(itself)" } else { own }
    rows.push(row_for(child, indent + if is_last { "└" } else { "├" }, label, depth + 1, folds))
    add_children(edit rows, child, indent + if is_last { "  " } else { "│ " }, folds)
  }
}

fn row_for(branch: Branch, guide: Str, label: Str, depth: Size, folds: Folds) -> Row {
  // A maze's insides would fill the screen, so they start out hidden.
  is_open =
    folds.get(branch.pattern.outline()) else (depth == 0 or branch.verdict is not :exhausted(_))
  fold: Fold = if branch.children.is_empty() { :leaf } else if is_open { :open } else { :closed }
  Row {
    pattern: branch.pattern,
    tally: branch.tally,
    verdict: branch.verdict,
    guide,
    label,
    depth,
    fold,
  }
}
