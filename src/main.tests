// These tests run the real main on a simulated machine, where waiting takes no time.
import extra/tui
import server/scenarios { HostProcess, becomes_true, run_command, start_command, write_file }

const one_fetch = `{"url":"https://a.org/","text":"Hello."}` + "\n"

fn screen(monitor: HostProcess) -> Text {
  var pane = tui.Pane.new(80, 24, 0)
  _ = pane.push(monitor.terminal_output().bytes)
  pane.frame(0).text()
}

// Types the keys, and waits for the screen to show the text.
fn press(monitor: HostProcess, keys: Str, expected: Str) {
  monitor.type_text(keys)
  _ = becomes_true(5s, () => screen(monitor).contains(expected))
  expect screen(monitor).contains(expected)
}

test "it follows the log as it grows, and says what it skipped" with scenarios {
  scenarios.run(main, autostart: false, files: [("log", one_fetch)], () => {
    monitor = start_command("log", has_terminal: true)
    press(monitor, "", "1 fetch")
    write_file("log", "{one_fetch}oops\n{one_fetch}")
    press(monitor, "", "2 fetches")
    press(monitor, "", "Skipped 1 unreadable line. Line 2:")
    monitor.type_text("q")
    expect monitor.wait_for_exit(1s) == 0
  })
}

test "Ctrl-C isn't a success" with scenarios {
  scenarios.run(main, autostart: false, files: [("log", one_fetch)], () => {
    monitor = start_command("log", has_terminal: true)
    press(monitor, "", "1 fetch")
    monitor.type_text("\x03")
    expect monitor.wait_for_exit(1s) == 130
  })
}

test "it says so if there's no log or no terminal" with scenarios {
  scenarios.run(main, autostart: false, files: [("log", one_fetch)], () => {
    missing = run_command("nothing", has_terminal: false)
    expect missing.exit_code == 1 and missing.stderr.contains("no such file")
    piped = run_command("log")
    expect piped.exit_code == 1 and piped.stderr.contains("can't use the terminal")
  })
}
