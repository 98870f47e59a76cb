// Why the parts that are too small to judge have the same yield, whatever the others are named.
part of verdict

proof fn same_small_parts(parts: [Judged], others: [Judged]) {
  require parts.size == others.size and every at, part in parts {
    part.tally.overall == others[at].tally.overall
      and (part.verdict is :sampling) == (others[at].verdict is :sampling)
  }

  spec small = parts.filter(part => part.verdict is :sampling)
  spec other_small = others.filter(part => part.verdict is :sampling)
  claim small.size == other_small.size
    and small.sum(part => part.tally.overall.passages)
      == other_small.sum(part => part.tally.overall.passages)
    and small.sum(part => part.tally.overall.fetches)
      == other_small.sum(part => part.tally.overall.fetches)

  if parts.size > 0 {
    same_small_parts(parts[..parts.size - 1], others[..parts.size - 1])
  }
}
