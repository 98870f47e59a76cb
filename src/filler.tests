import ./helpers { Page, crawl_of, pages }

// The positions of each page's filler among its new passages.
fn filler_in(log: [Page]) -> List<List<Int>> {
  crawl_of(log).fetches.map(fetch => fetch.filler.passages.map(passage => Int(passage.position)))
}

test "a passage is filler if an earlier one had its frame, even an empty one" {
  log = [
    Page { tail: "/find?q=maple", text: "Results for maple" },
    Page { tail: "/find?q=red+cedar", text: "RESULTS for Red Cedar!" },
    Page { tail: "/find?q=birch", text: "Results for aspen" },
    Page { tail: "/find?q=one+two+red+oak+trees", text: "Results for one two red oak trees" },
    Page { tail: "/find", text: "Results for 9f3a" },
    Page { tail: "/tag/elm", text: "Elm" },
    Page { tail: "/tag/ash", text: "Ash" },
  ]

  expect crawl_of(log).fetches.all(fetch => fetch.harvest.new.passages == 1)
  expect filler_in(log) == [[], [0], [], [], [0], [], [0]]
}

test "the earlier passage may be on the same page, or on another site" {
  expect filler_in(pages(1, "/", "Row 1. Total 1. Row 2.") + pages(1, ".uk/", "Row 1. Total 2."))
    == [[2], [0]]
}

test "titles aren't filler for one another" {
  titles = pages(2, "/a-b-c-d-e", "A b c d e #.")
  expect filler_in(titles + pages(1, "/elm", "Elm")) == [[], [], []]
}

test "a repeat leaves no frame, though its address would give it another" {
  log = pages(1, "/a", "Results for elm")
    + pages(1, "/elm", "Results for elm")
    + pages(1, "/ash", "Results for ash")
  expect filler_in(log) == [[], [], []]
}

test "a passage that only changes another's date isn't filler, but its frame has been seen" {
  log = pages(1, "/2024/01", "Closed in May 2024.")
    + pages(2, "/2024/02", "Closed in June 202#.")
    + pages(1, "/hours", "Closed in June 2030.")
  expect crawl_of(log).fetches.map(fetch => fetch.redated) == [0, 1, 1, 0]
  expect filler_in(log) == [[], [], [], [0]]
}

table Word | written: Str {
  elm      | "elm"
  loud     | "ELM"
  ash      | "ash"
  may      | "May"
  one      | "1"
  two      | "2"
}

// `own` are the address's words.
data Visit { is_dated: Bool, own: List<Word>, sentences: List<List<Word>> }

fn written_out(words: [Word], gap: Str) -> Text { words.map(word => word.written).join(gap) }

fn plain(words: [Word]) -> List<Text> {
  words.filter(word => word is not :one | :two).map(word => word.written.lower_ascii())
}

test "each fetch's filler is a plain model's" (visits: List<Visit>) {
  var log = List<Page>(), expected = List<(List<Int>, Amount)>()
  var seen = List<Text>(), frames = List<List<Text>>(), undated = List<List<Text>>()
  for visit in visits {
    var text = Text(), positions = List<Int>(), amount = Amount {}, position = -1
    for sentence in visit.sentences {
      text.add("{written_out(sentence, " ")}. ")
      (unspaced, words) = ("{written_out(sentence, "")}.", plain(sentence))
      if words.is_empty() or seen.has(unspaced) { continue }
      seen.push(unspaced)
      position += 1

      dateless = words.filter(word => word != "may")
      is_redated = visit.is_dated and undated.has(dateless)
      if visit.is_dated { undated.push(dateless) }

      frame = words.filter(word => not plain(visit.own).has(word))
      if words.size - frame.size > 4 { continue }
      if frames.has(frame) and not is_redated {
        positions.push(position)
        amount.add(Amount { passages: 1, characters: unspaced.size })
      }

      frames.push(frame)
    }

    date = if visit.is_dated { "/2024/03" } else { "" }
    log.push(Page { tail: "{date}/?{written_out(visit.own, "+")}", text })
    expected.push((positions, amount))
  }

  expect filler_in(log) == expected.map(page => page.0)
  expect crawl_of(log).fetches.map(fetch => fetch.filler.amount) == expected.map(page => page.1)
}
