// The file of accepted exclusions, which has a regular expression on each line. People and other
// monitors may change it too, so each change is made to what it holds at that moment.
import io
import ./pattern { Pattern }
import ./proposal { Proposal }
import ./regex

pub type Exclusions {
  pub readonly path: Path,
  pub readonly patterns: List<Pattern> = [],
  // The number of rules that this program didn't write, and so can't take into account.
  pub readonly foreign_rules: Size = 0,
  contents: List<u8> = [],
}

pub fn Exclusions.open(path: Path) -> Exclusions {
  var exclusions = Exclusions { path }
  _ = exclusions.reload()
  exclusions
}

// Returns true if the file has changed.
pub fn Exclusions.reload(edit self) -> Bool {
  contents = io.read(@path) catch io.Error { reason: :missing, .. } { [] }
  if contents == @contents { return false }

  rules = contents.split('\n').filter_map(rule_on)
  @patterns = rules.filter_map(rule => regex.read(try rule.utf8()))
  @foreign_rules = rules.size - @patterns.size
  @contents = contents
  true
}

// Returns none for a blank line or a comment.
fn rule_on(line: [u8]) -> [u8]? {
  rule = line.trim()
  if rule.is_empty() or rule.starts_with("#") { none } else { rule }
}

pub fn Exclusions.accept(self, accepted: Proposal) {
  io.update(@path, contents => with_rule(contents else [], regex.write(accepted.pattern)))
}

pub fn Exclusions.withdraw(self, withdrawn: Pattern) {
  io.update(@path, contents => without_rule(contents else [], regex.write(withdrawn)))
}

fn with_rule(contents: [u8], rule: [u8]) -> List<u8> {
  claim result.starts_with(contents)

  var changed = copy contents
  if contents.split('\n').any(line => rule_on(line) == rule) { return changed }
  if not contents.is_empty() and not contents.ends_with("\n") { changed.push('\n') }
  changed.extend(rule)
  changed.push('\n')
  changed
}

fn without_rule(contents: [u8], rule: [u8]) -> List<u8> {
  contents.split('\n').filter(line => rule_on(line) != rule).map(line => copy line).join("\n")
}
