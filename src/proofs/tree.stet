// Why each branch counts just what its pattern matches: a branch's members are the fetches that its
// steps match, and dividing them by one more step keeps that true.
part of tree

// The fetches that a pattern made of these parts matches.
spec fn matched(fetches: [Fetch], origin: Str, steps: [Step], is_open: Bool) -> List<Fetch> {
  fetches.filter(fetch => {
    rest_after(origin, steps, fetch.address) is some(rest) and (is_open or rest.is_empty())
  })
}

// The members stand for just these fetches, in order.
spec fn stand_for(members: [Member], fetches: [Fetch], wanted: [Fetch]) -> Bool {
  (every member in members { member.index < fetches.size })
    and members.map(member => fetches[member.index]) == wanted
}

spec fn have_tails(members: [Member], fetches: [Fetch], origin: Str, steps: [Step]) -> Bool {
  every member in members {
    member.index < fetches.size
      and rest_after(origin, steps, fetches[member.index].address) == member.tail
  }
}

spec fn are_members(members: [Member], fetches: [Fetch], origin: Str, steps: [Step]) -> Bool {
  have_tails(members, fetches, origin, steps)
    and stand_for(members, fetches, matched(fetches, origin, steps, true))
}

spec fn are_same_but_for_marks(members: [Member], others: [Member]) -> Bool {
  members.size == others.size and every at, member in members {
    member.index == others[at].index and member.tail == others[at].tail
  }
}

// The members whose next part the step matches, without that part.
spec fn advanced(members: [Member], step: Step) -> List<Member> {
  last = members.last() else return []
  earlier = advanced(members[..members.size - 1], step)
  rest = step.rest_of(last.tail) else return earlier
  earlier + [Member { ..last, tail: rest }]
}

spec fn Division.divides(self, members: [Member]) -> Bool {
  @ended == members.filter(member => member.tail.is_empty())
    and (every group in @groups { group.members == advanced(members, group.step) })
    and every member in members {
      member.tail.is_empty() or any group in @groups { group.step.rest_of(member.tail) is not none }
    }
}

// This is the division of all the fetches that begin with its stem.
spec fn Division.is_exact(self, fetches: [Fetch]) -> Bool {
  Pattern { origin, steps, is_open } = @stem
  not is_open
    and stand_for(@ended, fetches, matched(fetches, origin, steps, false))
    and (every group in @groups {
      are_members(group.members, fetches, origin, steps + [group.step])
    })
    // If they all go one way, that way matches them all.
    and (not @groups.is_empty()
      or matched(fetches, origin, steps, false) == matched(fetches, origin, steps, true))
    and (not @ended.is_empty()
      or @groups.size != 1
      or matched(fetches, origin, steps + [@groups[0].step], true)
        == matched(fetches, origin, steps, true))
}

proof fn whole_site(fetches: [Fetch], origin: Str) {
  claim fetches.filter(fetch => fetch.address.origin() == origin)
    == matched(fetches, origin, [], true)
}

proof fn dividing(division: Division, members: [Member], fetches: [Fetch]) {
  require not division.stem.is_open, division.divides(members)
  require are_members(members, fetches, division.stem.origin, division.stem.steps)
  claim division.is_exact(fetches)

  (origin, steps) = (division.stem.origin, division.stem.steps)
  narrowing_to_ended(fetches, origin, steps)
  prove every group in division.groups {
    are_members(group.members, fetches, origin, steps + [group.step])
  } by {
    advancing(members, fetches, origin, steps, group.step)
    narrowing(fetches, origin, steps, group.step)
  }

  if division.ended.is_empty() and division.groups.size == 1 {
    step = division.groups[0].step
    all_advance(members, fetches, step)
  }
}

proof fn advancing(members: [Member], fetches: [Fetch], origin: Str, steps: [Step], step: Step) {
  require have_tails(members, fetches, origin, steps)
  claim have_tails(advanced(members, step), fetches, origin, steps + [step])
  claim stand_for(
    advanced(members, step),
    fetches,
    matched(members.map(member => fetches[member.index]), origin, steps + [step], true),
  )

  if members.last() is some(last) {
    earlier = members[..members.size - 1]
    advancing(earlier, fetches, origin, steps, step)
    prove rest_after(origin, steps + [step], fetches[last.index].address) == step.rest_of(last.tail)
  }
}

proof fn narrowing(fetches: [Fetch], origin: Str, steps: [Step], step: Step) {
  claim matched(matched(fetches, origin, steps, true), origin, steps + [step], true)
    == matched(fetches, origin, steps + [step], true)
}

proof fn narrowing_to_ended(fetches: [Fetch], origin: Str, steps: [Step]) {
  claim matched(matched(fetches, origin, steps, true), origin, steps, false)
    == matched(fetches, origin, steps, false)
}

proof fn all_advance(members: [Member], fetches: [Fetch], step: Step) {
  require every member in members {
    member.index < fetches.size and step.rest_of(member.tail) is not none
  }

  claim stand_for(advanced(members, step), fetches, members.map(member => fetches[member.index]))

  if members.last() is some(last) { all_advance(members[..members.size - 1], fetches, step) }
}

// Gives a branch's tally and its pattern the same fetches.
proof fn measuring(members: [Member], fetches: [Fetch], wanted: [Fetch]) {
  require stand_for(members, fetches, wanted)

  indexes = members.map(member => member.index)
  claim (every index in indexes { index < fetches.size })
    and indexes.map(index => fetches[index]) == wanted
}

// A tree stays exact as the crawl goes on, for as long as its site has no more fetches than it
// counts.
pub proof fn stays_exact(
  site: Branch,
  earlier: [Fetch],
  fetches: [Fetch],
  origin: Str,
  policy: Policy,
) {
  require earlier.is_prefix_of(fetches), site.is_exact(earlier, origin, policy)
  claim if fetches.filter(fetch => fetch.address.origin() == origin).size <= site.tally.fetches {
    site.is_exact(fetches, origin, policy)
  }

  later = fetches[earlier.size..]
  prove every fetch in earlier {
    if site.pattern.takes_in(fetch.address) { fetch.address.origin() == origin }
  } by {
    no_match_goes_on(origin, site.pattern.steps, 0, fetch.address)
  }

  prove site.tally.fetches <= earlier.count(fetch => fetch.address.origin() == origin)
  if fetches.filter(fetch => fetch.address.origin() == origin).size <= site.tally.fetches {
    ignores_other_sites(site, earlier, later, origin, policy)
  }
}

proof fn ignores_other_sites(
  top: Branch,
  earlier: [Fetch],
  later: [Fetch],
  origin: Str,
  policy: Policy,
) {
  require top.is_exact(earlier, origin, policy)
  require every fetch in later { fetch.address.origin() != origin }
  claim top.is_exact(earlier + later, origin, policy)

  prove every fetch in later { not top.pattern.takes_in(fetch.address) } by {
    no_match_goes_on(origin, top.pattern.steps, 0, fetch.address)
  }

  prove every child in top.children { child.is_exact(earlier + later, origin, policy) } by {
    ignores_other_sites(child, earlier, later, origin, policy)
  }
}

pub proof fn exhausted_is_exact(
  top: Branch,
  fetches: [Fetch],
  origin: Str,
  policy: Policy,
  pattern: Pattern,
  tally: Tally,
) {
  require top.is_exact(fetches, origin, policy)
  claim if top.has_exhausted(pattern, tally) {
    tally.counts(fetches.filter(fetch => pattern.takes_in(fetch.address)))
      and tally.sample >= policy.min_sample
  }

  if top.children.first_where(child => child.has_exhausted(pattern, tally)) is some(child) {
    exhausted_is_exact(child, fetches, origin, policy, pattern, tally)
  }
}
