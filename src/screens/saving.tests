// Accepting and withdrawing rules. log_changes.tests has those for a log that's been rewritten.
import io
import random
import system { FakeDisk }
import ../exclusions { Exclusions }
import ../helpers { log_text, news_site, pages, random_log, shop, shop_rule }
import ../monitor { Monitor }
import ../review { Review }
import ../verdict { Policy }
import ../view { Screen, down }

with Fs, Disk, FileInfo, FileControl = FakeDisk.new()

test "an accepted proposal is saved at once, and comes back if it's withdrawn" {
  var screen = Screen.new(news_site())
  expect screen.press("2\ra").contains("Proposals (1) [3] Accepted (1)")
  expect io.read_text("out") == `^https://a\.org/news/[0-9]+\?print=1(#.*)?$` + "\n"
  expect screen.press("1").contains("?print=1 31 1 0.03 0.05 excluded")
  expect screen.press("3w").contains("Proposals (2) [3] Accepted (0)") and io.read_text("out") == ""
}

test "a dismissed proposal can still be accepted from the tree" {
  var screen = Screen.new(shop())
  expect screen.press("2\rd").contains("Proposals (0)")
  expect screen.press("1{down}\r").contains("a accept")
  expect screen.press("a")
    .contains(`Saved https://a.org/shop/{n}, which would have lost 1 passage (12 characters).`)
  expect io.read_text("out") == shop_rule
}

test "a branch that isn't proposed can't be accepted" {
  var screen = Screen.new(news_site() + pages(19, "/maze/#", ""))
  expect screen.press("{down.repeat(each(0, 1, 3, 5))}\ra").contains("Not proposed")
  expect not io.exists("out")
}

test "a proposal that the latest fetches overturn isn't saved" {
  var screen = Screen.new(news_site())
  _ = screen.press("2\r")
  io.append_lines("log", log_text(pages(20, "/news/9#9?print=1", "Scoop $.")))
  expect screen.press("a").contains("Not saved. This proposal has just changed.")
  expect not io.exists("out")
}

test "a proposal that the latest fetches regroup isn't saved" {
  var screen = Screen.new(news_site())
  _ = screen.press("2{down}\r")
  io.append_lines("log", log_text(pages(3, "/events/2031/1#/1", "Closed.")))
  expect screen.press("a").contains("Not saved. New fetches have regrouped that branch.")
  expect not io.exists("out")
}

test "a proposal is saved though more than a batch of the log has just been written" {
  var screen = Screen.new(news_site())
  _ = screen.press("2\r")
  io.append_lines("log", log_text(pages(1, "/long", " ".repeat(1 << 20))))
  expect screen.press("a").contains("Accepted (1)")
}

test "a proposal isn't saved while the latest fetches can't be read" {
  var screen = Screen.new(news_site())
  _ = screen.press("2\r")
  io.append_lines("log", log_text(pages(20, "/news/9#9?print=1", "Scoop $.")))
  io.rename("log", "away")
  expect screen.press("a").contains("Not saved: the latest fetches couldn't be read.")
  expect not io.exists("out")
}

test "accepting saves a rule just if a monitor that's started then would offer it" (seed: u64) {
  set_time_limit(120s)
  var rng = random.new(seed), screen = Screen.new(news_site())
  _ = screen.press("2\r")
  shown = copy screen.app.review?.pattern else panic("a review is open")

  // These may overturn the proposal, regroup its branch or just take a while to read.
  late = [
    pages(1 + rng.below(15), "/news/9#9?print=1", "Scoop $."),
    pages(6, "/news/#?print=#", ""),
    pages(1, "/long", " ".repeat(rng.below(3 << 19))),
  ]
  for _ in 0..rng.below(4) { io.append_lines("log", log_text(late[rng.below(late.size)])) }
  if rng.below(5) == 0 { io.remove("log") }

  var later = Monitor.new("log", Policy {})
  while not later.follower.is_caught_up() and later.log_problem is none { _ = later.read_log() }
  later.learn()
  is_offered = Review.open(later, shown, [])?.finding is some(:proposed(_))

  expect screen.press("a").contains(if is_offered { "Saved" } else { "Not saved" })
  expect Exclusions.open("out").patterns == if is_offered { [shown] } else { [] }
}

test "a save that fails is reported, and can be tried again" {
  var screen = Screen.new(news_site())
  Fs.free_bytes = 0
  expect screen.press("2\ra").contains("Not saved")
  Fs.free_bytes = 1_000_000
  expect screen.press("a").contains("Accepted (1)")
}

test "any keys are safe at any size, and save only exhausted patterns" (
  seed: u64,
  choices: List<u8>,
) {
  var screen = Screen.new(news_site() + random_log(seed).first_items(30))
  _ = screen.press(each("", "2\r"))  // Random keys seldom find their own way to a proposal.
  screen.session.resize((1 + Int(seed % 100), 1 + Int(seed % 31)))
  for choice in choices.first_items(20) {
    events = screen.session.active_events()
    screen.session.send_event(events[choice % events.size])
    _ = screen.render()
  }

  for saved in Exclusions.open("out").patterns {
    expect screen.app.monitor.trees[saved.origin].find(saved.outline())?.verdict
      is some(:exhausted(_))
  }
}

fn rules_for(names: [Text]) -> Text {
  names.map(name => `^https://a\.org/` + "{name}(#.*)?$\n").join("")
}

test "the selected rule is withdrawn, though someone else has just removed one above it" {
  io.save("out", rules_for(["a", "b", "c"]))
  var screen = Screen.new([])
  _ = screen.press("3{down}")
  io.save("out", rules_for(["b", "c"]))
  screen.wait()
  _ = screen.press("w")
  expect io.read_text("out") == rules_for(["c"])
}

test "whatever others do to the rest of the file, w withdraws the rule that was selected" (
  seed: u64,
) {
  var rng = random.new(seed), names = List.filled_by(8, i => "r{i}")
  io.save("out", rules_for(names[..5]))
  var screen = Screen.new([])
  row = rng.below(5)
  chosen = copy names[row]
  _ = screen.press("3{down.repeat(row)}")
  for _ in 0..3 {
    rng.shuffle(edit names)
    names.retain(name => name == chosen or rng.below(5) > 0)
    io.save("out", rules_for(names))
    screen.wait()
  }

  _ = screen.press("w")
  expect io.read_text("out") == rules_for(names.filter(name => name != chosen))
}
