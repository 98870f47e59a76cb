// Runs the view with no terminal, for the tests in screens/, which has a file for each subject.
import io
import ./exclusions { Exclusions }
import ./helpers { Page, log_text }

pub const up = "\x1b[A"
pub const down = "\x1b[B"
pub const right = "\x1b[C"
pub const escape = "\x1b"
pub const left = "\x1b[D"

pub type Screen { pub app: App, pub session: ui.Session }

pub fn Screen.new(log: [Page], policy: Policy = Policy {}) -> Screen {
  io.save("log", log_text(log))
  var screen = Screen {
    app: App.new(Monitor.new("log", policy), Exclusions.open("out")),
    session: ui.Session.new((80, 24)),
  }

  _ = screen.render()
  screen.wait()
  screen
}

pub fn Screen.render(edit self) -> tui.Frame {
  @session.render((edit provider) => with ui.View = edit provider { show(edit @app) })
}

pub fn Screen.wait(edit self) {
  @session.advance(poll_interval)
  _ = @render()
}

pub fn Screen.append(edit self, log: [Page]) {
  io.append_lines("log", log_text(log))
  @wait()
}

// Appends these pages with a null for each empty text.
pub fn Screen.append_with_nulls(edit self, log: [Page]) {
  io.append_lines("log", log_text(log).replace(`"text":""`, `"text":null`))
  @wait()
}

// Returns the screen's text after these keys, with each run of spaces cut to one.
pub fn Screen.press(edit self, keys: Str) -> Text {
  @session.send_keys(keys)
  @render().text().lines().map(line => line.words().list().join(" ")).join("\n")
}

pub fn Screen.selection(edit self) -> Text { ui.highlighted_text(@render()) }

// Opens the review of the one proposal, and returns the screen.
pub fn Screen.review_only_proposal(edit self) -> Text {
  expect @press("2").contains("Proposals (1)")
  @press("\r")
}
