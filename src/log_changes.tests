import system { FakeDisk }
import tasks
import ./follower { Batch, Follower, lines_in, write_log }

with Fs, Disk, FileInfo, FileControl = FakeDisk.new()

test "a log that's cut short or rewritten is read from its start" {
  var follower = Follower.new()
  write_log("one\ntwo\n")
  _ = follower.poll("log")
  replacement = each("new\n", "a longer line than before\n")
  write_log(replacement)
  batch = follower.poll("log")
  expect batch.is_restart and lines_in(batch) == [replacement.trim()]
}

fn long_log(first_line: Str) -> Text { "{first_line}\n" + "more\n".repeat(anchor_bytes) }

test "a log that's touched but not changed isn't read from its start" {
  var follower = Follower.new()
  write_log(long_log("one"))
  _ = follower.poll("log")
  _ = tasks.sleep(1s)
  Fs.write_file("log", long_log("one"))
  expect follower.poll("log") == Batch { is_restart: false, lines: [] } and follower.confirm("log")
}

test "a rewrite that was still going on when the log was checked is noticed soon after" {
  var follower = Follower.new()
  write_log(long_log("one"))
  _ = follower.poll("log")
  _ = tasks.sleep(1s)
  Fs.write_file("log", long_log("one"))
  expect not follower.poll("log").is_restart

  Fs.files["log"][0] = 'O'  // This leaves the file's times as they are.
  expect not follower.poll("log").is_restart
  _ = tasks.sleep(second_check_delay)
  expect follower.poll("log").is_restart
}

test "a rewrite is noticed while the log is still being read, even if it's shorter" {
  var follower = Follower.new()
  write_log(long_log("one") + "last\n")
  _ = follower.poll("log", 2 * anchor_bytes)
  write_log(long_log("two"))
  batch = follower.poll("log")
  expect batch.is_restart and lines_in(batch)[0] == "two"
}
