// The file of accepted exclusions, which has a regular expression on each line. People and other
// monitors may change it too, so each change is made to what it holds at that moment.
import io
import ./pattern { Pattern }
import ./proposal { Proposal }
import ./regex

pub type Exclusions {
  pub readonly path: Path,
  pub readonly patterns: List<Pattern> = [],
  // The number of rules that this program didn't write, and so can't take into account.
  pub readonly foreign_rules: Size = 0,
  contents: List<u8> = [],
}

pub fn Exclusions.open(path: Path) -> Exclusions {
  var exclusions = Exclusions { path }
  _ = exclusions.reload()
  exclusions
}

// Returns true if the file has changed.
pub fn Exclusions.reload(edit self) -> Bool {
  // Reading a pipe or a terminal would wait for ever.
  if io.stat(@path)?.kind is some(kind) and kind is not :file | :folder {
    fail io.error(@path, :not_file)
  }

  contents = io.read(@path) catch io.Error { reason: :missing, .. } { [] }
  if contents == @contents { return false }

  rules = contents.split('\n').filter_map(rule_on)
  @patterns = rules.filter_map(rule => regex.read(try rule.utf8()))
  @foreign_rules = rules.size - @patterns.size
  @contents = contents
  true
}

// Returns none for a blank line or a comment.
fn rule_on(line: [u8]) -> [u8]? {
  rule = line.trim()
  if rule.is_empty() or rule.starts_with("#") { none } else { rule }
}

pub fn Exclusions.accept(self, accepted: Proposal) {
  claim never uses files except [io.update]

  io.update(@path, contents => with_rule(contents else [], regex.write(accepted.pattern)))
}

pub fn Exclusions.withdraw(self, withdrawn: Pattern) {
  claim never uses files except [io.update]

  io.update(@path, contents => without_rule(contents else [], regex.write(withdrawn)))
}

spec fn filled_lines(contents: [u8]) -> List<List<u8>> {
  contents.parts('\n').filter(line => line.size > 0)
}

fn with_rule(contents: [u8], rule: [u8]) -> List<u8> {
  claim result.starts_with(contents)

  // The rule gets a line of its own unless it has one, even if the last line had no line break.
  claim if rule.starts_with("^") and not rule.has('\n') {
    is_there = contents.parts('\n').any(line => line.trim() == rule)
    filled_lines(result) == filled_lines(contents) + if is_there { [] } else { [rule] }
  }

  prove if rule.starts_with("^") {
    every line in contents.parts('\n') { (rule_on(line) == rule) == (line.trim() == rule) }
  }

  var changed = copy contents
  if contents.split('\n').any(line => rule_on(line) == rule) { return changed }
  if not contents.is_empty() and not contents.ends_with("\n") { changed.push('\n') }
  proof adding_a_line(contents, changed, rule)
  spec ended = changed
  changed.extend(rule)
  changed.push('\n')
  prove changed == ended + rule + "\n"
  prove if rule.starts_with("^") { not contents.parts('\n').any(line => line.trim() == rule) }
  changed
}

fn without_rule(contents: [u8], rule: [u8]) -> List<u8> {
  // The rule's own lines go. All the others stay, byte for byte and in order.
  claim if rule.starts_with("^") {
    others = contents.parts('\n').filter(line => line.trim() != rule)
    if others.is_empty() { result.is_empty() } else { result.parts('\n') == others }
  }

  lines = contents.split('\n').list()
  kept = lines.filter(line => rule_on(line) != rule).map(line => copy line)
  prove lines == contents.parts('\n')
  prove kept == lines.filter(line => rule_on(line) != rule)
  prove if rule.starts_with("^") {
    kept == contents.parts('\n').filter(line => line.trim() != rule)
  }

  kept.join("\n")
}

proof fn adding_a_line(contents: [u8], ended: [u8], line: [u8]) {
  require ended == contents + "\n"
    or (ended == contents and (ended.size == 0 or ended.ends_with("\n")))
  claim if line.size > 0 and not line.has('\n') {
    filled_lines(ended + line + "\n") == filled_lines(contents) + [line]
  }

  parts_join(line, '\n', [])
  if ended.size > 0 {
    parts_join(ended[..ended.size - 1], '\n', line + "\n")
    parts_join(ended[..ended.size - 1], '\n', [])
  }
}
