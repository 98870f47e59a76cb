// Learns a site's tree of address patterns. Each branch counts exactly the fetches that its pattern
// matches, and its children divide those among them.
part tree_failures, proofs/tree

import ./address { first_part }
import ./crawl { Crawl, Fetch }
import ./pattern { Pattern, Step, no_match_goes_on, rest_after }
import ./variation { Learned }
import ./verdict { FailureEffects, Judged, Policy, Tally, Verdict, is_cut_off, judge, measure }

// An address can be endless, so whatever follows this many parts stays in one open branch.
const max_steps = 32

pub type Branch {
  pub readonly pattern: Pattern,
  pub readonly tally: Tally,
  pub readonly verdict: Verdict,
  pub readonly children: List<Branch>,
}
  claim if @verdict is :exhausted(_) {
    every child in @children {
      child.verdict is :exhausted(_) or (child.verdict is :sampling and child.children.is_empty())
    }
  }

// Excluding an exhausted branch takes no productive one with it, however far below.
pub proof fn exhausted_all_the_way_down(top: Branch) {
  claim if top.verdict is :exhausted(_) { top.has_nothing_productive() }

  prove every child in top.children {
    if child.verdict is :exhausted(_) { child.has_nothing_productive() }
  } by {
    exhausted_all_the_way_down(child)
  }
}

pub spec fn Branch.has_nothing_productive(self) -> Bool {
  @verdict is :sampling | :exhausted(_)
    and every child in @children { child.has_nothing_productive() }
}

// A branch that's too small to judge can't be hiding a productive one.
spec fn Branch.is_judged_or_leaf(self) -> Bool { @verdict is not :sampling or @children.is_empty() }

// A fetch's position in the crawl, and the parts of its address that have no step yet.
data Member {
  index: Size,
  tail: Str,
  // Its address has only failed, in a section that has no branch and that failures have kept from
  // being judged. The mark goes down the tree with it.
  is_cut_off: Bool = false,
}

// The members whose addresses begin with the stem, divided by their next part.
data Division { stem: Pattern, ended: List<Member>, groups: List<Group> }
data Group { step: Step, members: List<Member> }

pub fn Branch.find(self, outline: Pattern) -> read Branch? {
  if @pattern.outline() == outline { return self }
  for child in @children {
    if child.find(outline) is some(found) { return found }
  }

  none
}

// This branch and all those below it count exactly the fetches that their patterns match, and are
// judged only if those have the minimum sample. Their yields are those of this policy, and none is
// exhausted if it reaches the minimum, or if it has a part of any size that shows good text.
pub spec fn Branch.is_exact(self, fetches: [Fetch], origin: Str, policy: Policy) -> Bool {
  @pattern.origin == origin
    and @tally.counts(fetches.filter(fetch => @pattern.takes_in(fetch.address)))
    and @tally.has_yields(fetches.filter(fetch => @pattern.takes_in(fetch.address)), policy)
    and (@verdict is :sampling) == (@tally.sample < policy.min_sample)
    and (@verdict is not :exhausted(_)
      or @tally.recent.passages * 100 < policy.min_yield.units * @tally.recent.fetches)
    and (@verdict is not :exhausted(_)
      or every child in @children { not child.tally.shows_good_text(policy) })
    and every child in @children { child.is_exact(fetches, origin, policy) }
}

// This branch, or one below it, has this pattern and this tally, and is exhausted throughout.
pub spec fn Branch.has_exhausted(self, pattern: Pattern, tally: Tally) -> Bool {
  (@pattern == pattern
      and @tally == tally
      and @verdict is :exhausted(_)
      and @has_nothing_productive())
    or any child in @children { child.has_exhausted(pattern, tally) }
}

pub fn learn_site(crawl: Crawl, origin: Str, policy: Policy) -> Branch {
  claim result.is_exact(crawl.fetches, origin, policy)

  fetches = crawl.fetches
  members = crawl.sites[origin].map(index => Member { index, tail: fetches[index].address.tail() })
  tally = measure(fetches, crawl.sites[origin], policy)
  proof whole_site(fetches, origin)
  division = divide(fetches, Pattern { origin }, members, policy)
  failures = division.failure_effects(fetches)
  children = grow_children(fetches, division, policy)
  branch(Pattern { origin, is_open: true }, tally, children, policy, failures)
}

// Returns the group's branch. If only failures have made that so wide, it mustn't be proposed, so
// when it's exhausted its parts take its place.
fn grow(fetches: [Fetch], parent: Pattern, take group: Group, policy: Policy) -> List<Branch> {
  proved require are_members(group.members, fetches, parent.origin, parent.steps + [group.step])
  claim every each in result { each.is_exact(fetches, parent.origin, policy) }
  claim every each in result { each.is_judged_or_leaf() }

  proof measuring(
    group.members,
    fetches,
    matched(fetches, parent.origin, parent.steps + [group.step], true),
  )
  tally = measure(fetches, group.members.map(member => member.index), policy)
  division = divide_at_fork(fetches, parent, group, policy)
  pattern = Pattern { ..division.stem, is_open: not division.groups.is_empty() }
  failures = division.failure_effects(fetches)
  is_divided = pattern.is_open and tally.sample >= policy.min_sample and has_room(pattern)
  children = if is_divided { grow_children(fetches, division, policy) } else { [] }
  grown = branch(pattern, tally, children, policy, failures)
  if failures.is_widened and grown.verdict is :exhausted(_) { grown.children } else { [grown] }
}

fn has_room(pattern: Pattern) -> Bool { pattern.steps.size < max_steps }

// Returns the busiest first.
fn grow_children(fetches: [Fetch], take division: Division, policy: Policy) -> List<Branch> {
  proved require division.is_exact(fetches)
  claim every child in result { child.is_exact(fetches, division.stem.origin, policy) }
  claim every child in result { child.is_judged_or_leaf() }

  Division { stem, ended, groups } = take division
  var children = List<Branch>()
  if not ended.is_empty() {
    tally = measure(fetches, ended.map(member => member.index), policy)
    proof measuring(ended, fetches, matched(fetches, stem.origin, stem.steps, false))
    itself = Division { stem, ended, groups: [] }
    failures = itself.failure_effects(fetches)
    children.push(branch(take itself.stem, tally, [], policy, failures))
  }

  for group in take groups { children.append(grow(fetches, stem, group, policy)) }
  children.sort_by(child => -child.tally.fetches)
  children
}

fn branch(
  take pattern: Pattern,
  tally: Tally,
  take children: List<Branch>,
  policy: Policy,
  failures: FailureEffects,
) -> Branch {
  proved require every child in children { child.is_judged_or_leaf() }

  parts = children.map(child => Judged { tally: child.tally, verdict: child.verdict })
  Branch { pattern, tally, verdict: judge(tally, parts, policy, failures), children }
}

// Parts that all a group's members share belong to its branch's own pattern. So this lengthens the
// stem by those, and divides the members where they first differ or end.
fn divide_at_fork(
  fetches: [Fetch],
  parent: Pattern,
  take group: Group,
  policy: Policy,
) -> Division {
  from group
  proved require are_members(group.members, fetches, parent.origin, parent.steps + [group.step])

  spec counted = matched(fetches, parent.origin, parent.steps + [(old group).step], true)
  claim result.is_exact(fetches) and result.stem.origin == parent.origin
  claim matched(fetches, parent.origin, result.stem.steps, true) == counted

  start = Pattern { origin: parent.origin, steps: parent.steps + [group.step] }
  var division = divide(fetches, start, group.members, policy)
  while division.ended.is_empty() and division.groups.size == 1 and has_room(division.stem) {
    // The longer stem still matches the same fetches.
    invariant matched(fetches, parent.origin, division.stem.steps, true) == counted

    only = division.groups.remove(0)
    division.stem.steps.push(only.step)
    division = divide(fetches, take division.stem, only.members, policy)
  }

  division
}

fn divide(
  fetches: [Fetch],
  take stem: Pattern,
  take members: List<Member>,
  policy: Policy,
) -> Division {
  from members
  proved require not stem.is_open and are_members(members, fetches, stem.origin, stem.steps)
  claim result.stem == stem and result.is_exact(fetches)

  steps = learn_steps(fetches, members)
  for section in steps.without_branch { mark_if_cut_off(edit members, section, fetches, policy) }

  var ended = List<Member>(), groups = steps.with_branch.map(step => Group { step, members: [] })
  for at, member in members {
    invariant Division { stem, ended, groups }.divides(members[..at])

    if member.tail.is_empty() { ended.push(member) } else { join_group(edit groups, member) }
  }

  proof dividing(Division { stem, ended, groups }, members, fetches)
  Division { stem, ended, groups }
}

// The steps that some members go on by, and the sections that failures have left without one.
data NextSteps { with_branch: List<Step> = [], without_branch: List<Step> = [] }

fn learn_steps(fetches: [Fetch], members: [Member]) -> NextSteps {
  // With no failures, the answers are all the addresses. Counting and learning them a second time
  // would double the work, and only reorder the branches.
  has_failures = members.any(member => fetches[member.index].failure is not none)
  answered = if has_failures {
    count_parts(members, index => fetches[index].is_first_answer)
  } else {
    Map()
  }

  var steps = NextSteps {}
  for separator, by_value in count_parts(members, index => not fetches[index].is_revisit) {
    learned = if has_failures {
      variation.learn_with_failures(by_value, answered.get(separator) else Map())
    } else {
      Learned { branches: variation.learn(by_value) }
    }

    for values in learned.branches { steps.with_branch.push(Step { separator, values }) }
    for values in learned.without_branch { steps.without_branch.push(Step { separator, values }) }
  }

  steps
}

// Counts the members that have each separator and value next.
fn count_parts(members: [Member], is_counted: fn(Size) -> Bool) -> Map<Ascii, Map<Str, Size>> {
  from members

  var counts = Map<Ascii, Map<Str, Size>>()
  for member in members {
    if is_counted(member.index) and first_part(member.tail) is some(part) {
      counts.get_or_insert(part.separator, Map()).get_or_insert(part.value, 0) += 1
    }
  }

  counts
}

// Only one group should match. Trying them all keeps the tallies exact even if two did.
fn join_group(edit groups: List<Group>, member: Member) {
  from member

  claim groups.size == (old groups).size
  claim any group in groups { group.step.rest_of(member.tail) is not none }
  claim every at, group in groups {
    group.step == (old groups)[at].step
      and group.members == (old groups)[at].members + advanced([member], group.step)
  }

  part = first_part(member.tail) else panic("the member hasn't ended")
  var is_placed = false
  for edit group in groups {
    if group.step.matches(part) {
      group.members.push(Member { ..member, tail: member.tail[part.size()..] })
      is_placed = true
    }
  }

  if not is_placed {
    panic("each value matches one of the steps that were learned from it")
  }
}
