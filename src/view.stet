// What the screen shows, and what each key does.
import extra/term_ui as ui
import extra/tui { Style }
import ./app { App }

const poll_interval = 250ms

pub fn show(edit app: App) {
  is_waiting = app.follower.is_caught_up() or app.log_problem is not none
  if ui.every("poll", if is_waiting { poll_interval } else { 1ms }) { app.read_log() }

  ui.label(app.fetches.with_noun("fetch", "fetches"), style: Style { bold: true })
  ui.spacer()
  warnings(app)
  if ui.is_pressed(:char('q'), help: "quit") { ui.quit() }
  ui.key_help()
}

fn warnings(app: App) {
  if app.skipped is some(skipped) {
    lines = skipped.count.with_noun("unreadable line", "unreadable lines")
    ui.label("Skipped {lines}. Line {skipped.last_line}: {skipped.last_reason}", style: Style {
      color: :yellow,
    })
  }

  if app.log_problem is some(problem) { ui.label(problem, style: Style { color: :red }) }
}
