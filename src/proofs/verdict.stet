// Why the parts that are too small to judge have the same yield, whatever the others are named, and
// why the recent yield is that of the latest fetches.
part of verdict

proof fn same_small_parts(parts: [Judged], others: [Judged]) {
  require parts.size == others.size and every at, part in parts {
    part.tally.overall == others[at].tally.overall
      and (part.verdict is :sampling) == (others[at].verdict is :sampling)
  }

  spec small = parts.filter(part => part.verdict is :sampling)
  spec other_small = others.filter(part => part.verdict is :sampling)
  claim small.size == other_small.size
    and small.sum(part => part.tally.overall.passages)
      == other_small.sum(part => part.tally.overall.passages)
    and small.sum(part => part.tally.overall.fetches)
      == other_small.sum(part => part.tally.overall.fetches)

  if parts.size > 0 {
    same_small_parts(parts[..parts.size - 1], others[..parts.size - 1])
  }
}

// The evidence among the latest fetches is the latest of the evidence.
proof fn latest_evidence(fetches: [Fetch], start: Int, policy: Policy) {
  require 0 <= start <= fetches.size

  spec all = evidence_in(fetches, policy)
  spec latest = evidence_in(fetches[start..], policy)
  claim latest.size <= all.size and all[all.size - latest.size..] == latest
}
