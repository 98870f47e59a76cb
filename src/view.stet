// What the screen shows, and what each key does.
import extra/term_ui as ui
import extra/tui { Run, Style }
import ./app { App, Tab }
import ./monitor { Monitor }
import ./regex
import ./review_view
import ./rows { Row }
import ./verdict { Policy, Rate }
import ./wording { as_of, bad, bold, caution, counted, dim, per_fetch, state_of }

const poll_interval = 250ms

const branch_columns = [
  ui.TableColumn { title: "Pattern" },
  ui.TableColumn { title: "Fetches", width: :fit, align: :right },
  ui.TableColumn { title: "New", width: :fit, align: :right },
  ui.TableColumn { title: "/fetch", width: :fit, align: :right },
  ui.TableColumn { title: "Lately", width: :fit, align: :right },
  ui.TableColumn { title: "State", width: :fixed(16) },
]

const proposal_columns = [
  ui.TableColumn { title: "Pattern" },
  ui.TableColumn { title: "Fetches", width: :fit, align: :right },
  ui.TableColumn { title: "Passages lost", width: :fit, align: :right },
  ui.TableColumn { title: "Reason", width: :fixed(16) },
]

pub fn show(edit app: App) {
  is_waiting = app.monitor.follower.is_caught_up() or app.monitor.log_problem is not none
  if ui.every("poll", if is_waiting { poll_interval } else { 1ms }) { app.tick() }

  ui.intercept_keys(event => {
    app.notice = none  // A notice stays until the next key.
    is_next_tab = event is :key(:tab, :plain) and app.review is none
    if is_next_tab { app.tab = Tab.all[(Int(app.tab) + 1) % Tab.all.size] }
    is_next_tab
  })

  totals(app.monitor)
  if app.review is some(review) {
    review_view.show(review, app.monitor.policy, app.monitor.crawl.fetches.size)
    review_keys(edit app)
  } else {
    tab_bar(edit app)
    match app.tab {
      :tree => tree_tab(edit app)
      :proposals => proposals_tab(edit app)
      :accepted => accepted_tab(edit app)
    }

    help = if app.monitor.policy.counts_filler { "leave filler out" } else { "count filler" }
    if ui.is_pressed(:char('f'), help: help) { app.switch_filler() }
  }

  if ui.is_pressed(:char('q'), help: "quit") { ui.quit() }
  messages(app)
  ui.key_help()
}

fn review_keys(edit app: App) {
  is_proposed = app.review?.finding is some(:proposed(_))
  if is_proposed and ui.is_pressed(:char('a'), help: "accept and save") { app.accept() }
  if is_proposed and ui.is_pressed(:char('d'), help: "dismiss") { app.dismiss() }
  if ui.is_pressed(:right, help: "next page") { app.turn_sample(1) }
  if ui.is_pressed(:left) { app.turn_sample(-1) }
  if ui.is_pressed(:escape, help: "back") { app.close_review() }
}

fn totals(monitor: Monitor) {
  log = monitor.follower
  is_following = monitor.is_complete and log.is_caught_up()
  progress = if is_following {
    "following the log"
  } else {
    "reading the log, {log.bytes_read * 100 / max(log.log_size, 1)}%"
  }

  fetches = counted(monitor.crawl.fetches.size, "fetch", "fetches")
  passages = counted(monitor.crawl.corpus.lengths.size, "new passage", "new passages")
  ui.row(gap: 1, () => {
    ui.label("{fetches}, {passages}", style: bold)
    ui.spacer()
    if monitor.policy.counts_filler { ui.label("filler counted,", style: caution) }
    ui.label(progress, style: if is_following { dim } else { caution })
  })
}

fn tab_bar(edit app: App) {
  ui.row(gap: 1, () => {
    for index, tab in Tab.all {
      count = match tab {
        :tree => ""
        :proposals => " ({app.proposals.rows.size})"
        :accepted => " ({app.exclusions.patterns.size})"
      }

      style = if tab == app.tab { Style { color: :cyan, bold: true, underline: true } } else { dim }
      ui.label("[{index + 1}] {tab.title}{count}", style: style)
      if ui.is_pressed(:char(Char(u8('1' + index)))) { app.tab = tab }
    }

    ui.spacer()
    ui.label(as_of(app.monitor.learned_count, app.monitor.crawl.fetches.size), style: caution)
  })
}

fn tree_tab(edit app: App) {
  rows = app.tree.rows
  if rows.is_empty() { return nothing_yet("No fetches have been read yet.") }
  app.tree.selected = ui.table_list(
    "tree",
    branch_columns,
    rows.size,
    app.tree.selected,
    (row, column) => { branch_cell(rows[row], column, app) },
  )

  if ui.is_pressed(:enter, help: "review") { app.open_review() }
  if ui.is_pressed(:right, help: "open") { app.unfold() }
  if ui.is_pressed(:left, help: "close") { app.fold() }
}

fn proposals_tab(edit app: App) {
  rows = app.proposals.rows
  policy = app.monitor.policy
  if not app.monitor.is_complete {
    return nothing_yet("Nothing is proposed until the log has been read.")
  }

  if rows.is_empty() {
    return nothing_yet(
      "Nothing to review. A pattern is proposed once it has {policy.min_sample} addresses and "
        + "yields under {policy.min_yield} new passages per fetch."
    )
  }

  selected = ui.table_list(
    "proposals",
    proposal_columns,
    rows.size,
    app.proposals.selected,
    (row, column) => { proposal_cell(rows[row], column, policy) },
  )

  app.select_proposal(selected)
  if ui.is_pressed(:enter, help: "review") { app.open_review() }
}

fn proposal_cell(row: Row, column: Size, policy: Policy) {
  match column {
    0 => ui.label(row.label)
    1 => ui.label(row.tally.fetches.with_commas(), align: :right)
    2 => ui.label(row.tally.new.passages.with_commas(), align: :right)
    else => ui.label(state_of(row.verdict, row.tally, policy).0, style: bad)
  }
}

fn accepted_tab(edit app: App) {
  patterns = app.exclusions.patterns
  foreign = app.exclusions.foreign_rules
  ui.label("Saved in {app.exclusions.path.display()}", style: bold)
  if foreign > 0 {
    rules = counted(foreign, "rule", "rules")
    ui.label("The figures don't allow for {rules} that someone else wrote there.", style: caution)
  }

  if patterns.is_empty() { return nothing_yet("No exclusions have been accepted.") }
  app.selected_exclusion = ui.list("accepted", patterns.size, app.selected_exclusion, index => {
    ui.label(patterns[index].label())
    ui.label("  {regex.write(patterns[index])}", style: dim)
  })

  if ui.is_pressed(:char('w'), help: "withdraw") { app.withdraw() }
}

fn nothing_yet(explanation: Str) {
  ui.column(height: :fill, padding: (2, 1), () => ui.text(explanation, style: dim))
}

fn branch_cell(row: Row, column: Size, app: App) {
  (state, style) = if row.pattern.is_covered_by(app.exclusions.patterns) {
    ("excluded", Style { color: :magenta })
  } else {
    state_of(row.verdict, row.tally, app.monitor.policy)
  }

  tally = row.tally
  match column {
    0 => {
      mark = match row.fold {
        :leaf => "─"
        :open => "▾"
        :closed => "▸"
      }

      runs = [Run { text: "{row.guide}{mark} ", style: dim }, Run { text: row.label, style }]
      ui.styled_text(runs, wraps: false)
    }
    1 => ui.label(tally.fetches.with_commas(), align: :right)
    2 => ui.label(tally.new.passages.with_commas(), align: :right)
    3 => ui.label(
      per_fetch(Rate { passages: tally.new.passages, fetches: tally.fetches }),
      align: :right,
    )
    4 => ui.label(per_fetch(tally.recent), align: :right)
    else => ui.label(state, style: style)
  }
}

fn messages(app: App) {
  if app.monitor.skipped is some(skipped) {
    lines = counted(skipped.count, "unreadable line", "unreadable lines")
    ui.label("Skipped {lines}. Line {skipped.last_line}: {skipped.last_reason}", style: caution)
  }

  if app.monitor.log_problem is some(problem) { ui.label(problem, style: bad) }
  if app.exclusions_problem is some(problem) { ui.label(problem, style: bad) }
  if app.notice is some(notice) { ui.text(notice, style: bold) }
}
