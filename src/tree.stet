// Learns a site's tree of address patterns. Each branch counts exactly the fetches that its pattern
// matches, and its children divide those among them.
import ./address { first_part }
import ./crawl { Crawl, Fetch }
import ./pattern { Pattern, Step }
import ./variation
import ./verdict { Judged, Policy, Tally, Verdict, judge, measure }

// An address can be endless, so whatever follows this many parts stays in one open branch.
const max_steps = 32

pub type Branch {
  pub readonly pattern: Pattern,
  pub readonly tally: Tally,
  pub readonly verdict: Verdict,
  pub readonly children: List<Branch>,
}
  claim if @verdict is :exhausted(_) {
    every child in @children {
      child.verdict is :exhausted(_) or (child.verdict is :sampling and child.children.is_empty())
    }
  }

// Excluding an exhausted branch takes no productive one with it, however far below.
pub proof fn exhausted_all_the_way_down(top: Branch) {
  claim if top.verdict is :exhausted(_) { top.has_nothing_productive() }

  prove every child in top.children {
    if child.verdict is :exhausted(_) { child.has_nothing_productive() }
  } by {
    exhausted_all_the_way_down(child)
  }
}

pub spec fn Branch.has_nothing_productive(self) -> Bool {
  @verdict is :sampling | :exhausted(_)
    and every child in @children { child.has_nothing_productive() }
}

// A branch that's too small to judge can't be hiding a productive one.
spec fn Branch.is_judged_or_leaf(self) -> Bool { @verdict is not :sampling or @children.is_empty() }

// A fetch's position in the crawl, and the parts of its address that have no step yet.
data Member { index: Size, tail: Str }

// The members of a branch, divided by their next part.
data Division { ended: List<Member>, groups: List<Group> }
data Group { step: Step, members: List<Member> }

pub fn Branch.find(self, outline: Pattern) -> read Branch? {
  if @pattern.outline() == outline { return self }
  for child in @children {
    if child.find(outline) is some(found) { return found }
  }

  none
}

pub fn learn_site(crawl: Crawl, origin: Str, policy: Policy) -> Branch {
  fetches = crawl.fetches
  members = crawl.sites[origin].map(index => Member { index, tail: fetches[index].address.tail() })
  tally = measure(fetches, crawl.sites[origin], policy)
  children = grow_children(fetches, Pattern { origin }, divide(fetches, members), policy)
  branch(Pattern { origin, is_open: true }, tally, children, policy)
}

fn grow(fetches: [Fetch], parent: Pattern, take group: Group, policy: Policy) -> Branch {
  claim result.is_judged_or_leaf()

  tally = measure(fetches, group.members.map(member => member.index), policy)
  var stem = Pattern { origin: parent.origin, steps: parent.steps + [group.step] }
  var division = divide(fetches, group.members)

  // Parts that all the members share belong to this branch's own pattern.
  while division.ended.is_empty() and division.groups.size == 1 and stem.steps.size < max_steps {
    only = division.groups.remove(0)
    stem.steps.push(only.step)
    division = divide(fetches, only.members)
  }

  is_open = not division.groups.is_empty()
  is_divided = is_open and tally.addresses >= policy.min_sample and stem.steps.size < max_steps
  children = if is_divided { grow_children(fetches, stem, division, policy) } else { [] }
  branch(Pattern { ..stem, is_open }, tally, children, policy)
}

// Returns the busiest first.
fn grow_children(
  fetches: [Fetch],
  stem: Pattern,
  take division: Division,
  policy: Policy,
) -> List<Branch> {
  claim every child in result { child.is_judged_or_leaf() }

  var children = List<Branch>()
  if not division.ended.is_empty() {
    tally = measure(fetches, division.ended.map(member => member.index), policy)
    children.push(branch(stem, tally, [], policy))
  }

  for group in take division.groups { children.push(grow(fetches, stem, group, policy)) }

  children.sort_by(child => -child.tally.fetches)
  children
}

fn branch(
  take pattern: Pattern,
  tally: Tally,
  take children: List<Branch>,
  policy: Policy,
) -> Branch {
  proved require every child in children { child.is_judged_or_leaf() }

  parts = children.map(child => Judged { tally: child.tally, verdict: child.verdict })
  Branch { pattern, tally, verdict: judge(tally, parts, policy), children }
}

fn divide(fetches: [Fetch], members: [Member]) -> Division {
  from members

  var addresses = Map<Ascii, Map<Str, Size>>()
  for member in members {
    part = first_part(member.tail) else continue
    edit by_value = addresses.get_or_insert(part.separator, Map())
    by_value.get_or_insert(part.value, 0) += Int(not fetches[member.index].is_revisit)
  }

  var ended = List<Member>(), groups = List<Group>()
  for separator, by_value in addresses {
    for values in variation.learn(by_value) {
      groups.push(Group { step: Step { separator, values }, members: [] })
    }
  }

  for member in members {
    part = first_part(member.tail) else {
      ended.push(member)
      continue
    }

    edit group = groups.first_where(each => each.step.matches(part))
      else panic("each value matches one of the steps that were learned from it")
    group.members.push(Member { index: member.index, tail: member.tail[part.size()..] })
  }

  Division { ended, groups }
}
