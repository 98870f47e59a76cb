// A close look at one branch: what excluding it would cost, and some of its pages.
import ./crawl { Fetch }
import ./monitor { Monitor }
import ./pattern { Pattern }
import ./proposal { Impact, Proposal }
import ./samples { Quote, Sample }
import ./verdict { Tally, Verdict }

pub type Finding =
  | proposed(Proposal)
  | not_proposed(Impact)
  | already_excluded(Impact)
  // Some of the log hasn't been read, so any loss might be understated.
  | still_reading(Impact)

pub fn Finding.impact(self) -> read Impact {
  match self {
    :proposed(offer) => offer.impact
    :not_proposed(impact) | :already_excluded(impact) | :still_reading(impact) => impact
  }
}

pub type Review {
  pub readonly pattern: Pattern,
  pub readonly tally: Tally,
  pub readonly verdict: Verdict,
  pub readonly finding: Finding,
  // How many fetches had been read when the finding was made.
  pub readonly fetches_read: Size,
  pub readonly samples: List<Sample> = [],
  pub readonly shown_sample: Size = 0,
  // This is none if the branch has no filler.
  pub readonly quote: Quote? = none,
}

// The review's loss, filler, failures and samples are those of its own pattern, over all the
// fetches that have been read. It offers that pattern only if it has the minimum sample, and the
// log has been read to its end.
pub spec fn Review.is_fair(self, watcher: Monitor) -> Bool {
  fetches = watcher.crawl.fetches
  if @fetches_read != fetches.size { return false }
  if not proposal.is_exact(@finding.impact().lost, fetches, @pattern) { return false }
  if not proposal.is_exact_filler(@finding.impact().filler, fetches, @pattern) { return false }
  if @finding.impact().failed != proposal.failures(fetches, @pattern) { return false }
  if not @has_own_samples(fetches) { return false }
  :proposed(offer) = @finding else return true
  offer.pattern == @pattern
    and proposal.sample(fetches, @pattern) >= watcher.policy.min_sample
    and watcher.follower.is_caught_up()
}

spec fn Review.has_own_samples(self, fetches: [Fetch]) -> Bool {
  every page in @samples {
    page.member < fetches.size and @pattern.takes_in(fetches[page.member].address)
  }
}

// Returns none if the tree has no such branch.
pub fn Review.open(watcher: Monitor, wanted: Pattern, accepted: [Pattern]) -> Review? {
  claim if result is some(review) { review.is_fair(watcher) }

  review = try without_samples(watcher, wanted, accepted)
  members = review.finding.impact().members
  pages = samples.choose(watcher.log, watcher.crawl, members)
  quote = samples.quote(watcher.log, watcher.crawl, members)
  Review { ..review, samples: pages, quote }
}

// Brings the figures up to date. The curator may be reading a sample, so those are only picked
// again if they'd mislead.
pub fn Review.refreshed(self, watcher: Monitor, accepted: [Pattern]) -> Review? {
  claim if result is some(review) { review.is_fair(watcher) }

  review = try without_samples(watcher, @pattern, accepted)
  members = review.finding.impact().members
  quote = samples.quote(watcher.log, watcher.crawl, members, @quote)
  has_finished_reading = @finding is :still_reading(_) and review.finding is not :still_reading(_)
  if not has_finished_reading and samples.still_represent(@samples, watcher.crawl, members) {
    return Review { ..review, samples: @samples, shown_sample: @shown_sample, quote }
  }

  pages = samples.choose(watcher.log, watcher.crawl, members)
  shown_sample = pages.find_where(page => page.member == @samples[@shown_sample].member) else 0
  Review { ..review, samples: pages, shown_sample, quote }
}

fn without_samples(watcher: Monitor, wanted: Pattern, accepted: [Pattern]) -> Review? {
  branch = try (try watcher.trees.get(wanted.origin)).find(wanted.outline())
  crawl = watcher.crawl
  finding: Finding = if not (watcher.is_complete and watcher.follower.is_caught_up()) {
    :still_reading(proposal.assess(crawl, branch.pattern, accepted))
  } else if branch.pattern.is_covered_by(accepted) {
    :already_excluded(proposal.assess(crawl, branch.pattern, accepted))
  } else if proposal.propose(crawl, branch, watcher.policy, accepted) is some(offer) {
    :proposed(offer)
  } else {
    :not_proposed(proposal.assess(crawl, branch.pattern, accepted))
  }

  Review {
    pattern: branch.pattern,
    tally: branch.tally,
    verdict: branch.verdict,
    finding,
    fetches_read: crawl.fetches.size,
  }
}

pub fn Review.turn_sample(edit self, step: Int) {
  @shown_sample = (@shown_sample + step).floor_mod(@samples.size)
}
