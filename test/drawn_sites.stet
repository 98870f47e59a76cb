// Draws awkward sites, and has Python's own regular expressions run the rule for each branch, as a
// crawler would. A rule has to block just the fetches that its proposal counted.
import exec { any_argument }
import io
import json { Json }
import random
import /src/address { Address }
import /src/crawl { Crawl }
import /src/entry { Entry }
import /src/follower { Place }
import /src/proposal { Proposal }
import /src/regex
import /src/tree
import /src/verdict { Policy }
import ./branches { flattened }

const sites = 200

// Each site has this many addresses, of which the last haven't been fetched yet.
const url_count = 160
const fetch_count = 120

const origins = ["https://a.org", "https://a.org.uk", "https://aXorg", "http://[::1]:80"]
const separators = ["/", "/", "/", "?", "=", "&", ";"]

// These mean something in an expression, or in the way that one is read back, or look like digits.
const pieces = [
  "a",
  "p",
  "é",
  "٣",
  " ",
  "-",
  ":",
  "%2F",
  ".",
  "*",
  "+",
  "^",
  "$",
  "|",
  `\`,
  `\d`,
  "(",
  ")",
  "(!",
  "[",
  "]",
  "[0-9]+",
  `{`,
  `{2}`,
]

fn one_of(edit rng: random.Rng, choices: [Str]) -> Text { "{choices[rng.below(choices.size)]}" }

// Each @ in a value stands for a number.
fn draw_value(edit rng: random.Rng) -> Text {
  var value = Text()
  for _ in 0..rng.below(4) {
    value.add(if rng.below(4) == 0 { "@" } else { one_of(edit rng, pieces) })
  }

  value
}

// A few sections have most of the addresses. The other parts are rare, and often begin as a
// section does, so they become wildcards whose exceptions have to end in the right place.
fn draw_urls(edit rng: random.Rng, count: Size) -> List<Text> {
  var sections = List<Text>(), urls = List<Text>()
  for _ in 0..3 {
    sections.push(one_of(edit rng, separators) + draw_value(edit rng))
  }

  for _ in 0..count {
    var url = one_of(edit rng, if rng.below(4) == 0 { origins } else { origins[..1] })
    for _ in 0..rng.below(4) {
      url.add(sections[rng.below(sections.size)].replace("@", "{rng.below(120)}"))
      if rng.below(3) == 0 { url.add(draw_value(edit rng).replace("@", "7")) }
    }

    urls.push(url + one_of(edit rng, ["", "", "", "#", "#top/1?a"]))
  }

  urls
}

// No page has text, so each branch that has its sample can be proposed.
fn proposals_for(fetched: [Address], policy: Policy) -> List<Proposal> {
  var crawl = Crawl.new(), offers = List<Proposal>()
  for address in fetched {
    crawl.add(Entry { address, text: "" }, Place { line: 1, offset: 0, size: 0 })
  }

  for origin, _ in crawl.sites {
    for branch in flattened(tree.learn_site(crawl, origin, policy)) {
      if proposal.propose(crawl, branch, policy, []) is some(offer) { offers.push(offer) }
    }
  }

  offers
}

data Question is Json { rules: List<Text>, urls: List<Text> }

const crawler: Str = embed "crawler.py"

// Returns the positions of the addresses that each rule blocks.
fn blocked_by_python(question: Question) -> List<List<Size>> {
  io.save("question.json", json.encode(question), durable: false)
  json.decode<List<List<Size>>>(exec.output("python3 -c {any_argument(crawler)}", timeout: 60s))
}

fn main() {
  var with_exceptions = 0
  for seed in 0..sites {
    var rng = random.new(u64(seed))
    urls = draw_urls(edit rng, url_count)
    addresses = urls.map(url => Address.parse(url) else panic("a drawn address is valid"))
    offers = proposals_for(addresses[..fetch_count], Policy { min_sample: 1 + rng.below(8) })
    rules = offers.map(offer => regex.write(offer.pattern))
    answers = blocked_by_python(Question { rules, urls })
    for at, offer in offers {
      (rule, blocked) = (rules[at], answers[at])
      if regex.read(rule) != offer.pattern { panic("site {seed}: {rule} doesn't read back") }
      if blocked.filter(index => index < fetch_count) != offer.impact.members {
        panic(
          "site {seed}: {rule} blocks {blocked}, but its proposal counted {offer.impact.members}"
        )
      }

      for index, address in addresses {
        if blocked.has(index) != offer.pattern.matches(address) {
          panic("site {seed}: {rule} and its pattern disagree on {urls[index]}")
        }
      }

      with_exceptions += Int(rule.contains("(?!"))
    }
  }

  if with_exceptions < sites { panic("only {with_exceptions} rules had exceptions") }
}
