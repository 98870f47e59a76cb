// Learns a site's tree of address patterns. Each branch counts exactly the fetches that its pattern
// matches, and its children divide those among them.
part proofs/tree

import ./address { first_part }
import ./crawl { Crawl, Fetch }
import ./pattern { Pattern, Step, no_match_goes_on, rest_after }
import ./variation { Learned }
import ./verdict { Judged, Policy, Tally, Verdict, is_cut_off, judge, measure }

// An address can be endless, so whatever follows this many parts stays in one open branch.
const max_steps = 32

pub type Branch {
  pub readonly pattern: Pattern,
  pub readonly tally: Tally,
  pub readonly verdict: Verdict,
  pub readonly children: List<Branch>,
}
  claim if @verdict is :exhausted(_) {
    every child in @children {
      child.verdict is :exhausted(_) or (child.verdict is :sampling and child.children.is_empty())
    }
  }

// Excluding an exhausted branch takes no productive one with it, however far below.
pub proof fn exhausted_all_the_way_down(top: Branch) {
  claim if top.verdict is :exhausted(_) { top.has_nothing_productive() }

  prove every child in top.children {
    if child.verdict is :exhausted(_) { child.has_nothing_productive() }
  } by {
    exhausted_all_the_way_down(child)
  }
}

pub spec fn Branch.has_nothing_productive(self) -> Bool {
  @verdict is :sampling | :exhausted(_)
    and every child in @children { child.has_nothing_productive() }
}

// A branch that's too small to judge can't be hiding a productive one.
spec fn Branch.is_judged_or_leaf(self) -> Bool { @verdict is not :sampling or @children.is_empty() }

// A fetch's position in the crawl, and the parts of its address that have no step yet.
data Member { index: Size, tail: Str }

// The members of a branch, divided by their next part.
data Division { ended: List<Member>, groups: List<Group> }
data Group { step: Step, members: List<Member> }

// The positions in the crawl of the failed fetches in sections that failures have kept from being
// judged, and that have no branch of their own. No branch that has one of them is exhausted.
type Unread = Set<Size>

pub fn Branch.find(self, outline: Pattern) -> read Branch? {
  if @pattern.outline() == outline { return self }
  for child in @children {
    if child.find(outline) is some(found) { return found }
  }

  none
}

// This branch and all those below it count exactly the fetches that their patterns match, and are
// judged only if those have the minimum sample. Their yields are those of this policy, and none is
// exhausted if it reaches the minimum, or if it has a part of any size that shows good text.
pub spec fn Branch.is_exact(self, fetches: [Fetch], origin: Str, policy: Policy) -> Bool {
  @pattern.origin == origin
    and @tally.counts(fetches.filter(fetch => @pattern.takes_in(fetch.address)))
    and @tally.has_yields(fetches.filter(fetch => @pattern.takes_in(fetch.address)), policy)
    and (@verdict is :sampling) == (@tally.sample < policy.min_sample)
    and (@verdict is not :exhausted(_)
      or @tally.recent.passages * 100 < policy.min_yield.units * @tally.recent.fetches)
    and (@verdict is not :exhausted(_)
      or every child in @children { not child.tally.shows_good_text(policy) })
    and every child in @children { child.is_exact(fetches, origin, policy) }
}

// This branch, or one below it, has this pattern and this tally, and is exhausted throughout.
pub spec fn Branch.has_exhausted(self, pattern: Pattern, tally: Tally) -> Bool {
  (@pattern == pattern
      and @tally == tally
      and @verdict is :exhausted(_)
      and @has_nothing_productive())
    or any child in @children { child.has_exhausted(pattern, tally) }
}

pub fn learn_site(crawl: Crawl, origin: Str, policy: Policy) -> Branch {
  claim result.is_exact(crawl.fetches, origin, policy)

  fetches = crawl.fetches
  members = crawl.sites[origin].map(index => Member { index, tail: fetches[index].address.tail() })
  tally = measure(fetches, crawl.sites[origin], policy)
  var unread = Unread()
  division = divide(fetches, members, policy, edit unread)
  proof whole_site(fetches, origin)
  proof dividing(division, members, fetches, origin, [])
  children = grow_children(fetches, Pattern { origin }, division, policy, edit unread)
  branch(Pattern { origin, is_open: true }, tally, children, policy, not unread.is_empty())
}

// Returns the group's branch. If only failures have made that so wide, it mustn't be proposed, so
// when it's exhausted its parts take its place.
fn grow(
  fetches: [Fetch],
  parent: Pattern,
  take group: Group,
  policy: Policy,
  edit unread: Unread,
) -> List<Branch> {
  proved require are_members(group.members, fetches, parent.origin, parent.steps + [group.step])
  claim every each in result { each.is_exact(fetches, parent.origin, policy) }
  claim every each in result { each.is_judged_or_leaf() }

  spec members = group.members
  indexes = group.members.map(member => member.index)
  tally = measure(fetches, indexes, policy)
  var stem = Pattern { origin: parent.origin, steps: parent.steps + [group.step] }
  var division = divide(fetches, group.members, policy, edit unread)
  spec counted = matched(fetches, stem.origin, stem.steps, true)
  proof measuring(members, fetches, counted)
  proof dividing(division, members, fetches, stem.origin, stem.steps)

  // Parts that all the members share belong to this branch's own pattern.
  while division.ended.is_empty() and division.groups.size == 1 and stem.steps.size < max_steps {
    invariant matched(fetches, stem.origin, stem.steps, true) == counted
    invariant division.lies_at(fetches, stem.origin, stem.steps)

    only = division.groups.remove(0)
    spec remaining = only.members
    stem.steps.push(only.step)
    division = divide(fetches, only.members, policy, edit unread)

    // The longer stem still matches the fetches that were measured.
    proof dividing(division, remaining, fetches, stem.origin, stem.steps)
  }

  is_open = not division.groups.is_empty()
  has_room = stem.steps.size < max_steps
  is_divided = is_open and tally.sample >= policy.min_sample and has_room
  is_widened = division.is_only_due_to_failures(fetches, has_room)
  is_held_back = (is_widened and not is_divided) or indexes.any(index => unread.has(index))
  children = if is_divided {
    grow_children(fetches, stem, division, policy, edit unread)
  } else {
    []
  }

  grown = branch(Pattern { ..stem, is_open }, tally, children, policy, is_held_back)
  if is_widened and grown.verdict is :exhausted(_) { grown.children } else { [grown] }
}

// Without its failed fetches, the branch would have ended here, or else gone on to a longer stem if
// there was room for one.
fn Division.is_only_due_to_failures(self, fetches: [Fetch], has_room: Bool) -> Bool {
  ways_on = @groups.count(group => has_answer(fetches, group.members))
  if has_answer(fetches, @ended) {
    ways_on == 0 and not @groups.is_empty()
  } else {
    ways_on == 1 and has_room
  }
}

fn has_answer(fetches: [Fetch], members: [Member]) -> Bool {
  members.any(member => fetches[member.index].is_first_answer)
}

// Returns the busiest first.
fn grow_children(
  fetches: [Fetch],
  stem: Pattern,
  take division: Division,
  policy: Policy,
  edit unread: Unread,
) -> List<Branch> {
  proved require not stem.is_open and division.lies_at(fetches, stem.origin, stem.steps)
  claim every child in result { child.is_exact(fetches, stem.origin, policy) }
  claim every child in result { child.is_judged_or_leaf() }

  var children = List<Branch>()
  if not division.ended.is_empty() {
    tally = measure(fetches, division.ended.map(member => member.index), policy)
    proof measuring(division.ended, fetches, matched(fetches, stem.origin, stem.steps, false))
    is_held_back = division.ended.any(member => unread.has(member.index))
    children.push(branch(stem, tally, [], policy, is_held_back))
  }

  for group in take division.groups {
    children.append(grow(fetches, stem, group, policy, edit unread))
  }

  children.sort_by(child => -child.tally.fetches)
  children
}

fn branch(
  take pattern: Pattern,
  tally: Tally,
  take children: List<Branch>,
  policy: Policy,
  is_held_back: Bool,
) -> Branch {
  proved require every child in children { child.is_judged_or_leaf() }

  parts = children.map(child => Judged { tally: child.tally, verdict: child.verdict })
  var verdict = judge(tally, parts, policy)
  if is_held_back and verdict is :exhausted(_) { verdict = :mixed }
  Branch { pattern, tally, verdict, children }
}

fn divide(fetches: [Fetch], members: [Member], policy: Policy, edit unread: Unread) -> Division {
  from members
  claim result.divides(members)

  var ended = List<Member>()
  var groups =
    learn_steps(fetches, members, policy, edit unread).map(step => Group { step, members: [] })
  for at, member in members {
    invariant Division { ended, groups }.divides(members[..at])

    if member.tail.is_empty() { ended.push(member) } else { join_group(edit groups, member) }
  }

  Division { ended, groups }
}

fn learn_steps(
  fetches: [Fetch],
  members: [Member],
  policy: Policy,
  edit unread: Unread,
) -> List<Step> {
  has_failures = members.any(member => fetches[member.index].failure is not none)
  answered = count_parts(members, index => has_failures and fetches[index].is_first_answer)
  var steps = List<Step>()
  for separator, by_value in count_parts(members, index => not fetches[index].is_revisit) {
    learned = if has_failures {
      variation.learn_with_failures(by_value, answered.get(separator) else Map())
    } else {
      Learned { branches: variation.learn(by_value) }
    }

    for values in learned.branches { steps.push(Step { separator, values }) }
    for values in learned.without_branch {
      unread.extend(unread_at(Step { separator, values }, fetches, members, policy))
    }
  }

  steps
}

// Counts the members that have each separator and value next.
fn count_parts(members: [Member], is_counted: fn(Size) -> Bool) -> Map<Ascii, Map<Str, Size>> {
  from members

  var counts = Map<Ascii, Map<Str, Size>>()
  for member in members {
    if is_counted(member.index) and first_part(member.tail) is some(part) {
      counts.get_or_insert(part.separator, Map()).get_or_insert(part.value, 0) += 1
    }
  }

  counts
}

// If failures have kept the section at this step from being judged, returns the fetches of its
// addresses that have only failed.
fn unread_at(step: Step, fetches: [Fetch], members: [Member], policy: Policy) -> List<Size> {
  section =
    members.filter(member => step.strip(member.tail) is not none).map(member => member.index)
  if not is_cut_off(measure(fetches, section, policy), policy) { return [] }

  answers = section.filter(index => fetches[index].is_first_answer)
  answered = Set.of(answers.map(index => fetches[index].address.text[..]))
  section.filter(index => not answered.has(fetches[index].address.text))
}

// Only one group should match. Trying them all keeps the tallies exact even if two did.
fn join_group(edit groups: List<Group>, member: Member) {
  from member

  claim groups.size == (old groups).size
  claim any group in groups { group.step.rest_of(member.tail) is not none }
  claim every at, group in groups {
    group.step == (old groups)[at].step
      and group.members == (old groups)[at].members + advanced([member], group.step)
  }

  part = first_part(member.tail) else panic("the member hasn't ended")
  var is_placed = false
  for edit group in groups {
    if group.step.matches(part) {
      group.members.push(Member { index: member.index, tail: member.tail[part.size()..] })
      is_placed = true
    }
  }

  if not is_placed {
    panic("each value matches one of the steps that were learned from it")
  }
}
