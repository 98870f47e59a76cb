// These tests run the real main on a simulated machine, where waiting takes no time.
import extra/tui
import server/scenarios {
  HostProcess, becomes_true, read_file, run_command, start_command, write_file,
}
import ./helpers { empty_searches, log_text, news_site, shop, shop_rule }

const one_fetch = `{"url":"https://a.org/","text":"Hello."}` + "\n"

fn screen(monitor: HostProcess) -> Text {
  var pane = tui.Pane.new(80, 24, 0)
  _ = pane.push(monitor.terminal_output().bytes)
  pane.frame(0).text()
}

// Types the keys, and waits for the screen to show the text.
fn press(monitor: HostProcess, keys: Str, expected: Str) {
  monitor.type_text(keys)
  _ = becomes_true(5s, () => screen(monitor).contains(expected))
  expect screen(monitor).contains(expected)
}

test "it follows the log as it grows, and says what it skipped" with scenarios {
  scenarios.run(main, autostart: false, files: [("log", one_fetch)], () => {
    monitor = start_command("log", has_terminal: true)
    press(monitor, "", "1 fetch")
    write_file("log", "{one_fetch}oops\n{one_fetch}")
    press(monitor, "", "2 fetches")
    press(monitor, "", "Skipped 1 unreadable line. Line 2:")
    monitor.type_text("q")
    expect monitor.wait_for_exit(1s) == 0
  })
}

test "Ctrl-C isn't a success" with scenarios {
  scenarios.run(main, autostart: false, files: [("log", one_fetch)], () => {
    monitor = start_command("log", has_terminal: true)
    press(monitor, "", "1 fetch")
    monitor.type_text("\x03")
    expect monitor.wait_for_exit(1s) == 130
  })
}

test "it says so if there's no log or no terminal" with scenarios {
  scenarios.run(main, autostart: false, files: [("log", one_fetch)], () => {
    missing = run_command("nothing", has_terminal: false)
    expect missing.exit_code == 1 and missing.stderr.contains("no such file")
    piped = run_command("log")
    expect piped.exit_code == 1 and piped.stderr.contains("can't use the terminal")
  })
}

test "two curators share one exclusions file, which a later run picks up" with scenarios {
  scenarios.run(main, autostart: false, files: [("log", log_text(news_site()))], () => {
    first = start_command("log", has_terminal: true)
    second = start_command("log", has_terminal: true)
    press(first, "", "Proposals (2)")
    press(second, "", "Proposals (2)")
    press(first, "2\r", "?print=1")
    press(second, "2\x1b[B\r", "step through dates")
    first.type_text("a")
    second.type_text("a")
    press(first, "", "Accepted (2)")
    first.signal(:kill)
    second.signal(:kill)
    expect read_file("exclusions.txt")?.lines().size == 2

    later = start_command("log", has_terminal: true)
    press(later, "", "excluded")
    press(later, "", "Proposals (0)")
    later.type_text("q")
    expect later.wait_for_exit(1s) == 0
  })
}

test "other people's lines in the file that -o names are counted and kept" with scenarios {
  theirs = "# mine\n\\.jpg$\n/shop/\n"
  scenarios.run(main, autostart: false, files: [("log", log_text(shop()))], () => {
    write_file("rules.txt", theirs)
    monitor = start_command("log -o rules.txt", has_terminal: true)
    press(monitor, "", "Proposals (1) [3] Accepted (0)")
    press(monitor, "3", "Saved in rules.txt")
    press(monitor, "", "The figures don't allow for 2 rules that someone else wrote there.")
    press(monitor, "2\ra", "Accepted (1)")
    expect read_file("rules.txt") == theirs + shop_rule

    press(monitor, "3w", `Withdrew https://a.org/shop/{n}`)
    press(monitor, "", "Proposals (1) [3] Accepted (0)")
    expect read_file("rules.txt") == theirs
    monitor.signal(:kill)
  })
}

test "the options set the sample and the yield, and bad ones are refused" with scenarios {
  scenarios.run(main, autostart: false, files: [("log", log_text(news_site()))], () => {
    monitor = start_command("log --min-sample 31 --min-yield 2.5", has_terminal: true)
    press(monitor, "", "sampling 25/31")
    press(monitor, "2", "/news/\{n}…")
    monitor.signal(:kill)
    expect run_command("log --min-sample 0").exit_code == 2
    expect run_command("log --min-yield 0").exit_code == 2
    expect run_command("log --out log").stderr.contains("--out can't be the log")
  })
}

test "filler is left out of the judging, unless an option says to count it" with scenarios {
  scenarios.run(main, autostart: false, files: [("log", log_text(empty_searches()))], () => {
    usual = start_command("log", has_terminal: true)
    press(usual, "", "0.00 template maze")
    press(usual, "", "Proposals (1)")
    usual.signal(:kill)

    counting = start_command("log --count-filler", has_terminal: true)
    press(counting, "", "1.00 productive")
    press(counting, "", "Proposals (0)")
    counting.signal(:kill)
  })
}
