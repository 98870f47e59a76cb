// Chooses the branches to propose for exclusion, and works out what each would have cost.
//
// The tree only suggests a pattern. The figures that a curator is shown come from testing every
// fetch against that pattern, as the crawler would.
import ./corpus { Amount }
import ./crawl { Crawl, Fetch }
import ./pattern { Pattern }
import ./tree { Branch }
import ./verdict { Cause, Policy }

pub data Impact {
  // The positions in the crawl of the fetches that the pattern matches.
  members: List<Size>,
  // How many of those fetches failed.
  failed: Int,
  addresses: Int,
  // How many of those addresses have had a fetch that didn't fail.
  sample: Int,
  // The text that was new when those fetches collected it.
  lost: Amount,
  // How many of those passages only change an earlier one's date.
  redated: Int,
  // The part of the lost text that's filler.
  filler: Amount,
  // The text on those pages that no other allowed page has.
  nowhere_else: Amount,
}

pub type Proposal {
  pub readonly pattern: Pattern,
  pub readonly cause: Cause,
  pub readonly impact: Impact,
}

// Returns a site's widest exhausted branches. The whole site is a last resort, since it may have
// sections that the crawler hasn't found yet.
pub fn candidates(site: Branch) -> List<read Branch> {
  from site
  claim every each in result {
    site.has_exhausted(each.pattern, each.tally) and each.verdict is :exhausted(_)
  }

  if site.verdict is :exhausted(_) and site.children.all(child => child.verdict is :sampling) {
    return [site]
  }

  exhausted_below(site)
}

fn exhausted_below(parent: Branch) -> List<read Branch> {
  from parent
  claim every each in result {
    parent.has_exhausted(each.pattern, each.tally) and each.verdict is :exhausted(_)
  }

  var found = List<read Branch>()
  for child in parent.children {
    proof tree.exhausted_all_the_way_down(child)
    if child.verdict is :exhausted(_) {
      found.push(child)
    } else {
      found.append(exhausted_below(child))
    }
  }

  found
}

pub fn propose(crawl: Crawl, branch: Branch, policy: Policy, accepted: [Pattern]) -> Proposal? {
  claim (result is not none)
    == (branch.verdict is :exhausted(_)
      and sample(crawl.fetches, branch.pattern) >= policy.min_sample)
  claim if result is not none { branch.has_nothing_productive() }
  claim if result is some(proposal) {
    proposal.pattern == branch.pattern
      and is_exact(proposal.impact.lost, crawl.fetches, branch.pattern)
      and is_exact_filler(proposal.impact.filler, crawl.fetches, branch.pattern)
      and proposal.impact.failed == failures(crawl.fetches, branch.pattern)
  }

  proof tree.exhausted_all_the_way_down(branch)
  :exhausted(cause) = branch.verdict else return none
  impact = assess(crawl, branch.pattern, accepted)
  if impact.sample < policy.min_sample { return none }
  Proposal { pattern: branch.pattern, cause, impact }
}

pub spec fn sample(fetches: [Fetch], rule: Pattern) -> Int {
  fetches.count(fetch => rule.takes_in(fetch.address) and fetch.is_first_answer)
}

pub spec fn failures(fetches: [Fetch], rule: Pattern) -> Int {
  fetches.count(fetch => rule.takes_in(fetch.address) and fetch.failure is not none)
}

pub spec fn is_exact(lost: Amount, fetches: [Fetch], rule: Pattern) -> Bool {
  lost.passages == fetches.sum(fetch => if rule.takes_in(fetch.address) {
    fetch.harvest.new.passages
  } else {
    0
  })
    and lost.characters == fetches.sum(fetch => if rule.takes_in(fetch.address) {
      fetch.harvest.new.characters
    } else {
      0
    })
}

pub spec fn is_exact_filler(filler: Amount, fetches: [Fetch], rule: Pattern) -> Bool {
  matched = fetches.filter(fetch => rule.takes_in(fetch.address))
  filler.passages == matched.sum(fetch => fetch.filler.amount.passages)
    and filler.characters == matched.sum(fetch => fetch.filler.amount.characters)
}

pub fn assess(crawl: Crawl, rule: Pattern, accepted: [Pattern]) -> Impact {
  claim result.members.size == crawl.fetches.count(fetch => rule.takes_in(fetch.address))
  claim every member in result.members {
    member < crawl.fetches.size and rule.takes_in(crawl.fetches[member].address)
  }

  claim result.failed == failures(crawl.fetches, rule)
  claim result.addresses
    == crawl.fetches.count(fetch => rule.takes_in(fetch.address) and not fetch.is_revisit)
  claim result.sample == sample(crawl.fetches, rule)
  claim is_exact(result.lost, crawl.fetches, rule)
  claim is_exact_filler(result.filler, crawl.fetches, rule)

  var members = List<Size>(), failed = 0, addresses = 0, answered = 0
  var lost = Amount {}, filler = Amount {}
  for index, fetch in crawl.fetches {
    if rule.matches(fetch.address) {
      members.push(index)
      failed += Int(fetch.failure is not none)
      addresses += Int(not fetch.is_revisit)
      answered += Int(fetch.is_first_answer)
      lost.add(fetch.harvest.new)
      filler.add(fetch.filler.amount)
    }
  }

  redated = members.sum(member => crawl.fetches[member].redated)
  Impact {
    members,
    failed,
    addresses,
    sample: answered,
    lost,
    redated,
    filler,
    nowhere_else: text_nowhere_else(crawl, rule, accepted),
  }
}

// Two mirrors can each be excluded for nothing, but not both, so a page outside the rule only
// counts as a source if no accepted exclusion blocks it. The rule's own pages count either way.
fn text_nowhere_else(crawl: Crawl, rule: Pattern, accepted: [Pattern]) -> Amount {
  lengths = crawl.corpus.lengths
  var is_inside = List.filled(lengths.size, false), is_outside = List.filled(lengths.size, false)
  by_origin = accepted.group_by(each => each.origin[..])
  for fetch in crawl.fetches {
    is_own = rule.matches(fetch.address)
    rules = by_origin.get(fetch.address.origin())
    if not is_own and rules is some(site) and site.any(each => each.matches(fetch.address)) {
      continue
    }

    edit is_held = if is_own { is_inside } else { is_outside }
    for id in fetch.harvest.held { is_held[id] = true }
  }

  var total = Amount {}
  for id, characters in lengths {
    if is_inside[id] and not is_outside[id] { total.add(Amount { passages: 1, characters }) }
  }

  total
}
