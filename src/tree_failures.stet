// What failed fetches do to a tree. They may narrow a proposal or hold it back, but never cause or
// widen one. That takes three rules:
// - The addresses that have answered are grouped as if there were no others. `learn_steps` leaves
//   that to `variation.learn_with_failures`.
// - That grouping can leave a section that's mostly failed with no branch to protect it. So
//   `mark_if_cut_off` marks its addresses, and no branch that has one is exhausted.
// - A failed address can give a branch a wider pattern than its answers would have. `is_widened`
//   notices that, and such a branch is never proposed.
part of tree

// If failures have kept the section at this step from being judged, marks the fetches of its
// addresses that have only failed.
fn mark_if_cut_off(edit members: List<Member>, step: Step, fetches: [Fetch], policy: Policy) {
  claim are_same_but_for_marks(members, old members)

  var positions = List<Size>()
  for at, member in members {
    if step.strip(member.tail) is not none { positions.push(at) }
  }

  section = positions.map(at => members[at].index)
  if not is_cut_off(measure(fetches, section, policy), policy) { return }

  answers = section.filter(index => fetches[index].is_first_answer)
  answered = Set.of(answers.map(index => fetches[index].address.text[..]))
  for at in positions {
    if not answered.has(fetches[members[at].index].address.text) { members[at].is_cut_off = true }
  }
}

// What `judge` needs to know about the branch that has these members.
fn Division.failure_effects(self, fetches: [Fetch]) -> FailureEffects {
  has_cut_off_address = @ended.any(member => member.is_cut_off)
    or @groups.any(group => group.members.any(member => member.is_cut_off))
  FailureEffects { has_cut_off_address, is_widened: @is_widened(fetches) }
}

// Without its failed fetches, the branch would have ended here, or else gone on to a longer stem if
// there was room for one.
fn Division.is_widened(self, fetches: [Fetch]) -> Bool {
  if @stem.steps.is_empty() { return false }  // A whole site always has the same pattern.

  ways_on = @groups.count(group => has_answer(fetches, group.members))
  if has_answer(fetches, @ended) {
    ways_on == 0 and not @groups.is_empty()
  } else {
    ways_on == 1 and has_room(@stem)
  }
}

fn has_answer(fetches: [Fetch], members: [Member]) -> Bool {
  members.any(member => fetches[member.index].is_first_answer)
}
