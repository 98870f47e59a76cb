// crawl-yield LOG [--out FILE]
//
// Follows a crawler's log on the terminal until the curator quits.
import cli
import error
import io
import screen_io { ScreenIo }
import terminal
import extra/term_ui as ui
import ./app { App }
import ./exclusions { Exclusions }
import ./monitor { Monitor }
import ./verdict { MinSample, MinYield, Policy, default_min_sample, default_min_yield }
import ./view

// Follows a crawler's LOG, which has a line of JSON with a "url" and a "text" for each fetch, and
// shows how much new text each address pattern yields.
data Options {
  log: cli.File,
  out: cli.File?,  // save accepted exclusions in FILE (default: exclusions.txt)
  min_sample: MinSample = default_min_sample,  // judge a pattern after N different addresses
  min_yield: MinYield = default_min_yield,  // a pattern is exhausted below N new passages per fetch
  count_filler: Bool,  // start with filler counted, and not left out of the judging
}

Options is cli.Cli {
  log as "LOG", out as "-o --out FILE", min_sample as "--min-sample N", min_yield as "--min-yield N"
}

// A file is only changed by accepting or withdrawing a rule, each in answer to its own key.
claim never uses files except [files.read, Exclusions.accept, Exclusions.withdraw]

claim before Exclusions.accept(_, _) inside view.show {
  last ui.is_pressed(key, _, _) returned true and key is :char('a')
}

// The log has just been found to have all that was read from it.
claim before Exclusions.accept(_, _) inside view.show { last Monitor.confirm_log returned true }

claim before Exclusions.withdraw(_, _) inside view.show {
  last ui.is_pressed(key, _, _) returned true and key is :char('w')
}

// How long the program has to finish after a signal such as SIGTERM.
const time_to_stop = 5s

fn open(options: Options, out: Path) -> App {
  log = io.open(options.log.path())
  kind = log.stat().kind
  if kind is not :file {
    fail log.error(if kind is :folder { :is_folder } else { :not_file })
  }

  if io.is_same_file(options.log.path(), out) { fail error.other("--out can't be the log") }
  policy = Policy {
    min_sample: options.min_sample,
    min_yield: options.min_yield,
    counts_filler: options.count_filler,
  }

  App.new(Monitor.new(options.log.path(), policy), Exclusions.open(out))
}

// `ui.run` would copy the whole crawl for each key, so this runs without its undo.
fn run_on_screen(edit app: App) -> ui.Ending {
  (ending, received) = terminal.full_screen(time_to_stop, screen => with ScreenIo = screen.io() {
    ui.run_without_undo(view: (edit provider) => with ui.View = edit provider {
      view.show(edit app)
    })
  })

  // If a signal stopped the program, it exits by that signal once main has returned.
  if received is some(signal) { Signals.exit_with_signal(signal) }
  ending
}

fn main() -> u8 {
  options = cli.read<Options>("crawl-yield") catch e { return cli.report(e) }
  out: Path = if options.out is some(file) { file.path() } else { "exclusions.txt" }
  var app = open(options, out) catch e { return io.report(1, "crawl-yield: {e}") }
  ending = run_on_screen(edit app) catch e {
    return io.report(1, "crawl-yield: can't use the terminal: {e}")
  }

  match ending {
    :quit => 0
    :interrupted => 130  // as a shell reports Ctrl-C
  }
}
