import sim
import system { FakeDisk }
import tasks
import ./helpers { crawl_of, origin, pages }
import ./tree
import ./verdict { Policy }

with Fs, Disk, FileInfo, FileControl = FakeDisk.new()

const maze_rule = `^https://a\.org/maze/[0-9]+(#.*)?$`

fn proposal_for(section: Str) -> Proposal {
  crawl = crawl_of(pages(20, "/{section}/#", "Same."))
  maze = tree.learn_site(crawl, origin, Policy {}).children[0]
  proposal.propose(crawl, maze, Policy {}, []) else panic("it's a maze")
}

test "an accepted rule is saved once, and is there next time" {
  exclusions = Exclusions.open("out")
  maze = proposal_for("maze")
  exclusions.accept(maze)
  exclusions.accept(maze)
  expect io.read_text("out") == maze_rule + "\n"
  expect Exclusions.open("out").patterns == [maze.pattern]
}

test "other people's lines are kept as they are" {
  theirs = concat(["# mine\r\n\n\\.jpg$\n", [u8(0xff)]])
  var exclusions = Exclusions.open("out")
  io.save("out", theirs)
  exclusions.accept(proposal_for("maze"))
  expect io.read("out") == concat([theirs, "\n{maze_rule}\n"])
  expect exclusions.reload() and exclusions.patterns.size == 1 and exclusions.foreign_rules == 2

  exclusions.withdraw(exclusions.patterns[0])
  expect io.read("out") == concat([theirs, "\n"])
}

test "withdrawing takes out each copy of the rule, and nothing that only looks like it" (
  choices: List<u8>,
) {
  copies: List<Text> = [maze_rule, " {maze_rule}\r"]
  stock = copies + ["", "\r", "# {maze_rule}", "{maze_rule}|x", maze_rule.replace("maze", "haze")]
  lines = choices.map(choice => copy stock[choice % stock.size])
  io.save("out", lines.join("\n"))
  Exclusions.open("out").withdraw(regex.read(maze_rule) else panic("it's one of ours"))
  expect io.read_text("out") == lines.filter(line => not copies.has(line)).join("\n")
}

test "curators who accept and withdraw at the same time lose nothing" {
  proposals = ["old", "one", "two"].map(section => proposal_for(section))
  Exclusions.open("out").accept(proposals[0])
  _ = tasks.map_index(3, curator => {
    exclusions = Exclusions.open("out")
    if curator == 0 {
      exclusions.withdraw(proposals[0].pattern)
    } else {
      exclusions.accept(proposals[curator])
    }
  })

  expect Set.of(Exclusions.open("out").patterns)
    == Set.of([proposals[1].pattern, proposals[2].pattern])
}

test "a failure or a power cut leaves the old file or the new one" {
  io.save("out", "theirs\n")
  exclusions = Exclusions.open("out")
  maze = proposal_for("maze")
  is_saved = simulate(() => sim.with_crashes(() => {
    exclusions.accept(maze) catch _ { return false }
    true
  }))

  Disk.restart(Sim.below(9))
  saved = Fs.files["out"]
  expect saved == "theirs\n{maze_rule}\n" or (saved == "theirs\n" and not is_saved)
}
