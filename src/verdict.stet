// Measures a branch's yield, and judges whether it's exhausted.
part proofs/verdict

import ./corpus { Amount }
import ./crawl { Fetch }

pub type MinSample = Int where it >= 1, "must be at least 1"
pub type MinYield = Decimal(2) where it > 0, "must be more than 0"

pub const default_min_sample: MinSample = 20
pub const default_min_yield: MinYield = 0.5

// A branch that's too small to judge can protect those above it, once this many of its fetches have
// found text.
const min_fetches_with_good_text = 5

pub data Policy {
  // The number of different addresses that have to answer before a branch is judged.
  min_sample: MinSample = default_min_sample,
  // A branch that yields fewer new passages than this per fetch is exhausted.
  min_yield: MinYield = default_min_yield,
  // Whether filler counts toward a yield, as other new text does.
  counts_filler: Bool = false,
}

pub data Rate { passages: Int = 0, fetches: Int = 0 }

pub fn Rate.is_below(self, minimum: MinYield) -> Bool {
  i128(@passages) * 100 < i128(minimum.units) * i128(@fetches)
}

pub data Tally {
  fetches: Int = 0,
  addresses: Int = 0,
  // How many of those have had a fetch that didn't fail.
  sample: Int = 0,
  new: Amount = Amount {},
  // The fetches that added to a yield, which neither a changed date nor left-out filler does.
  // Enough of them let a branch that's too small to judge protect those above it.
  fetches_with_good_text: Int = 0,
  // The yield over the whole crawl and over its latest part, leaving out redated passages, filler
  // unless it's counted, revisits that found nothing else, and failed fetches.
  overall: Rate = Rate {},
  recent: Rate = Rate {},
  for_name: NameClues = NameClues {},
}

// The figures that choose an exhausted branch's name, and decide nothing else.
pub data NameClues {
  // The fetches that had any new passage, even a changed date, apart from filler that's left out.
  // A branch that has had many has dried up, and wasn't always a maze.
  fetches_with_any_new_text: Int = 0,
  // The filler passages that were left out of the recent yield.
  recent_filler: Int = 0,
  // How many of the fetches in that yield had a passage, and how many looked like a calendar's.
  recent_with_text: Int = 0,
  recent_like_calendar: Int = 0,
}

// The tally's sample and its new text are exactly those of these fetches.
pub spec fn Tally.counts(self, counted: [Fetch]) -> Bool {
  @fetches == counted.size
    and @addresses == counted.count(fetch => not fetch.is_revisit)
    and @sample == counted.count(fetch => fetch.is_first_answer)
    and @new.passages == counted.sum(fetch => fetch.harvest.new.passages)
    and @new.characters == counted.sum(fetch => fetch.harvest.new.characters)
}

// The tally's yields are those of these fetches, under the policy's setting for filler.
pub spec fn Tally.has_yields(self, counted: [Fetch], policy: Policy) -> Bool {
  opaque

  evidence = evidence_in(counted, policy)
  window = min(evidence.size, max(policy.min_sample, evidence.size / 4))
  @fetches_with_good_text == evidence.count(fetch => worth(fetch, policy) > 0)
    and @overall.is_yield_of(evidence, policy)
    and @recent.is_yield_of(evidence[evidence.size - window..], policy)
}

// Five fetches or more found text, and the latest reach the minimum yield.
pub spec fn Tally.shows_good_text(self, policy: Policy) -> Bool {
  @fetches_with_good_text >= 5
    and @recent.passages * 100 >= policy.min_yield.units * @recent.fetches
}

// A branch's yields are just what they'd be without its failed fetches.
pub proof fn failures_change_no_yield(tally: Tally, counted: [Fetch], policy: Policy) {
  spec answers = counted.filter(fetch => fetch.failure is none)
  claim tally.has_yields(counted, policy) == tally.has_yields(answers, policy)

  prove evidence_in(counted, policy) == evidence_in(answers, policy)
}

spec fn evidence_in(fetches: [Fetch], policy: Policy) -> List<Fetch> {
  fetches.filter(fetch => {
    fetch.failure is none and (fetch.is_first_answer or worth(fetch, policy) > 0)
  })
}

spec fn Rate.is_yield_of(self, fetches: [Fetch], policy: Policy) -> Bool {
  @fetches == fetches.size and @passages == fetches.sum(fetch => worth(fetch, policy))
}

// What a fetch adds to a yield. This must stay apart from `yield_of`, which is proved against it.
spec fn worth(fetch: Fetch, policy: Policy) -> Int {
  with_filler = fetch.harvest.new.passages - fetch.redated
  if policy.counts_filler { with_filler } else { with_filler - fetch.filler.amount.passages }
}

pub table Cause | label: Str         | explanation: Str {
  calendar      | "endless calendar" | "These addresses step through dates, and little else changes."
  template      | "template maze"    | "These pages fill in a template, and little else changes."
  maze          | "duplicate maze"   | "These addresses keep serving text that's already been collected."
  dried_up      | "dried up"         | "These addresses used to yield new text, but have stopped."
  no_text       | "no text"          | "The latest of these pages have no text at all."
}

pub type Verdict =
  | sampling
  | productive
  // Its recent yield is low, but some part of it is still worth fetching, or may be.
  | mixed
  | exhausted(Cause)

pub data Judged { tally: Tally, verdict: Verdict }

// What failed fetches have done to a branch that neither its tally nor its parts show.
pub data FailureEffects {
  // It has an address of a section that failures have kept from being judged, and that has no
  // branch of its own.
  has_cut_off_address: Bool = false,
  // Its pattern would be narrower without its failed addresses.
  is_widened: Bool = false,
}

fn filler_left_out(fetch: Fetch, policy: Policy) -> Int {
  if policy.counts_filler { 0 } else { fetch.filler.amount.passages }
}

// The number of a fetch's new passages that count toward a yield.
fn yield_of(fetch: Fetch, policy: Policy) -> Int {
  fetch.harvest.new.passages - fetch.redated - filler_left_out(fetch, policy)
}

// Neither a failure, nor fetching a page again for nothing, says anything about the addresses that
// haven't been tried.
fn is_evidence(fetch: Fetch, policy: Policy) -> Bool {
  fetch.failure is none and (fetch.is_first_answer or yield_of(fetch, policy) > 0)
}

// `members` are the branch's positions in `fetches`, in order.
pub fn measure(fetches: [Fetch], members: [Size], policy: Policy) -> Tally {
  claim if every member in members { member < fetches.size } {
    result.counts(members.map(member => fetches[member]))
      and result.has_yields(members.map(member => fetches[member]), policy)
  }

  var tally = Tally { fetches: members.size }
  for at, member in members {
    invariant every each in members[..at] { each < fetches.size }

    spec done = members[..at].map(each => fetches[each])

    invariant Tally { ..tally, fetches: at }.counts(done)
    invariant tally.overall.is_yield_of(evidence_in(done, policy), policy)
    invariant tally.fetches_with_good_text
      == evidence_in(done, policy).count(each => worth(each, policy) > 0)

    fetch = fetches[member]
    tally.addresses += Int(not fetch.is_revisit)
    tally.sample += Int(fetch.is_first_answer)
    tally.new.add(fetch.harvest.new)
    has_any_new_text = fetch.harvest.new.passages > filler_left_out(fetch, policy)
    tally.for_name.fetches_with_any_new_text += Int(has_any_new_text)
    if is_evidence(fetch, policy) {
      tally.overall.add(fetch, policy)
      tally.fetches_with_good_text += Int(yield_of(fetch, policy) > 0)
    }
  }

  // The window grows with the branch, so that a short dry spell doesn't condemn a large one.
  window = max(policy.min_sample, tally.overall.fetches / 4)
  spec counted = members.map(member => fetches[member])
  for at, member in reverse members {
    invariant tally.recent.fetches <= window
    invariant tally.recent.is_yield_of(evidence_in(counted[at..], policy), policy)

    if tally.recent.fetches == window {
      proof latest_evidence(counted, at + 1, policy)
      break
    }

    fetch = fetches[member]
    if not is_evidence(fetch, policy) { continue }
    tally.recent.add(fetch, policy)
    tally.for_name.recent_filler += filler_left_out(fetch, policy)
    tally.for_name.recent_like_calendar += Int(fetch.is_like_calendar)
    tally.for_name.recent_with_text += Int(fetch.has_text)
  }

  tally
}

fn Rate.add(edit self, fetch: Fetch, policy: Policy) {
  @fetches += 1
  @passages += yield_of(fetch, policy)
}

// `parts` are the branches directly below this one.
pub fn judge(tally: Tally, parts: [Judged], policy: Policy, failures: FailureEffects) -> Verdict {
  claim (result is :sampling) == (tally.sample < policy.min_sample)
  claim if result is :exhausted(_) {
    tally.recent.passages * 100 < policy.min_yield.units * tally.recent.fetches
  }

  // Excluding an exhausted branch never takes a productive one with it.
  claim if result is :exhausted(_) {
    every part in parts { part.verdict is :sampling | :exhausted(_) }
  }

  // Nor does it take one that has good text but is too small to judge, whatever is beside that.
  claim if result is :exhausted(_) {
    every part in parts {
      part.verdict is not :sampling or not part.tally.shows_good_text(policy)
    }
  }

  // Nor does it take a section that failures have kept from being judged.
  claim if result is :exhausted(_) {
    every part in parts {
      part.tally.sample >= policy.min_sample
        or part.tally.addresses < part.tally.sample + policy.min_sample
    }
  }

  if tally.sample < policy.min_sample { return :sampling }
  if not tally.recent.is_below(policy.min_yield) { return :productive }
  if has_part_worth_fetching(parts, policy) { return :mixed }
  if is_held_back_by_failures(parts, policy, failures) { return :mixed }
  :exhausted(cause(tally, policy))
}

fn has_part_worth_fetching(parts: [Judged], policy: Policy) -> Bool {
  parts.any(part => part.verdict is :productive | :mixed or is_promising(part, policy))
    or small_parts_yield_text(parts, policy)
}

// A widened branch that has parts isn't held back, since the tree shows those in its place.
fn is_held_back_by_failures(parts: [Judged], policy: Policy, failures: FailureEffects) -> Bool {
  parts.any(part => is_cut_off(part.tally, policy))
    or failures.has_cut_off_address
    or (failures.is_widened and parts.is_empty())
}

fn is_promising(part: Judged, policy: Policy) -> Bool {
  part.verdict is :sampling
    and part.tally.fetches_with_good_text >= min_fetches_with_good_text
    and not part.tally.recent.is_below(policy.min_yield)
}

// Too few of its addresses have answered for it to be judged, and a whole sample has only failed.
pub fn is_cut_off(tally: Tally, policy: Policy) -> Bool {
  tally.sample < policy.min_sample <= tally.addresses - tally.sample
}

// Only the sample, the yields and the failures decide whether a branch is exhausted. So neither its
// own name nor its parts' names can, and nor can the figures that are kept to choose a name.
pub proof fn names_decide_nothing(
  tally: Tally,
  parts: [Judged],
  other: Tally,
  other_parts: [Judged],
  policy: Policy,
  failures: FailureEffects,
) {
  require tally.sample == other.sample and tally.recent == other.recent
  require parts.size == other_parts.size and every at, part in parts {
    part.tally.addresses == other_parts[at].tally.addresses
      and part.tally.sample == other_parts[at].tally.sample
      and part.tally.fetches_with_good_text == other_parts[at].tally.fetches_with_good_text
      and part.tally.overall == other_parts[at].tally.overall
      and part.tally.recent == other_parts[at].tally.recent
      and differ_only_in_name(part.verdict, other_parts[at].verdict)
  }

  claim differ_only_in_name(
    judge(tally, parts, policy, failures),
    judge(other, other_parts, policy, failures),
  )

  same_small_parts(parts, other_parts)
}

spec fn differ_only_in_name(one: Verdict, other: Verdict) -> Bool {
  one == other or (one is :exhausted(_) and other is :exhausted(_))
}

// Parts that are too small to judge one by one are judged together.
fn small_parts_yield_text(parts: [Judged], policy: Policy) -> Bool {
  small = parts.filter(part => part.verdict is :sampling)
  pooled = Rate {
    passages: small.sum(part => part.tally.overall.passages),
    fetches: small.sum(part => part.tally.overall.fetches),
  }

  pooled.fetches > 0 and not pooled.is_below(policy.min_yield)
}

fn cause(tally: Tally, policy: Policy) -> Cause {
  clues = tally.for_name
  if clues.recent_like_calendar * 2 > tally.recent.fetches { return :calendar }
  with_filler = Rate { ..tally.recent, passages: tally.recent.passages + clues.recent_filler }
  if not with_filler.is_below(policy.min_yield) { return :template }
  if clues.recent_with_text == 0 { return :no_text }
  if clues.fetches_with_any_new_text * 4 > tally.sample { :dried_up } else { :maze }
}
