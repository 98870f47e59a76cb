// Why one more fetch leaves the crawl's records right.
part of crawl

proof fn one_more_fetch(
  before: [Size],
  after: [Size],
  fetches: [Fetch],
  added: Fetch,
  origin: Str,
) {
  require lists_site(before, fetches, origin)
  require if added.address.origin() == origin {
    after.size == before.size + 1
      and before.is_prefix_of(after)
      and after[before.size] == fetches.size
  } else {
    after == before
  }

  claim lists_site(after, fetches + [added], origin)
}

proof fn one_more_page(
  fetches: [Fetch],
  pages: [List<Sentence>],
  added: Fetch,
  page: List<Sentence>,
) {
  require have_their_yields(fetches, pages)
  require added.harvest.new.measures(new_on_page(pages.flat_map(each => each), page))
  claim have_their_yields(fetches + [added], pages + [page])

  prove every at in 0..pages.size + 1 { (pages + [page])[..at] == pages[..at] }
}

proof fn one_more_filler(
  fetches: [Fetch],
  pages: [List<Framed>],
  added: Fetch,
  page: List<Framed>,
) {
  require have_their_filler(fetches, pages)
  require added.filler.is_exact(pages.flat_map(each => each), page)
  claim have_their_filler(fetches + [added], pages + [page])

  prove every at in 0..pages.size + 1 { (pages + [page])[..at] == pages[..at] }
}
