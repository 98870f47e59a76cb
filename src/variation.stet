// Notices how one part of an address varies, from the values that it has taken.
import ./pattern { Shape, Values, skeleton }

// This many values that differ only in their digits make a numbered shape. Two will do if they're
// years, or else the only pattern for a calendar's two years would be all of /events…
const min_numbered_values = 3

// A shape with this many addresses is a section of the site, and keeps its own branch.
const min_section_addresses = 5

// If there are more would-be sections than this, they're really titles or session ids. Then only
// those that are many times the usual size keep their own branches.
const max_sections = 30
const standout_factor = 10

// This many shapes that aren't sections are merged into a wildcard.
const min_wildcard_shapes = 5

const hex_characters = ascii_set("0123456789abcdefABCDEF-#")

data Candidate { shape: Shape, addresses: Size }

pub data Learned {
  // Each value matches exactly one of these.
  branches: List<Values>,
  // The sections that would have had a branch if every address had answered, and don't.
  without_branch: List<Values> = [],
}

// Takes the number of addresses that have each value, and the number of those that have answered.
// The latter are grouped as if there were no others. A value that has only failed joins one of
// their branches, unless it can have its own without taking any of them along.
pub fn learn_with_failures(all: Map<Str, Size>, answered: Map<Str, Size>) -> Learned {
  if_all_answered = learn(all)
  shapes_of_answers = shapes_in(learn(answered))
  var shapes = shapes_in(if_all_answered).filter(shape => {
    shapes_of_answers.has(shape) or not answered.any((value, _) => shape.matches(value))
  })

  for shape in shapes_of_answers { shapes.push_unique(shape) }
  var branches = shapes.map(shape => Values.one(shape))
  if all.any((value, _) => not shapes.any(shape => shape.matches(value))) {
    branches.push(:others(shapes.filter(shape => not shape.matches(""))))
  }

  Learned { without_branch: if_all_answered.filter(values => not branches.has(values)), branches }
}

fn shapes_in(branches: [Values]) -> List<Shape> {
  branches.filter_map(values => if values is :one(shape) { shape } else { none })
}

// Takes the number of addresses that have each value. Each of those values matches exactly one of
// the results.
pub fn learn(addresses_by_value: Map<Str, Size>) -> List<Values> {
  candidates = candidates_in(addresses_by_value)
  sections = sections_among(candidates)
  var learned: List<Values> = if candidates.size - sections.size >= min_wildcard_shapes {
    sections.map(shape => Values.one(shape)) + [Values.others(sections)]
  } else {
    candidates.map(candidate => Values.one(candidate.shape))
  }

  // A wildcard never matches an empty part, so that /news/ stays apart from /news/*.
  if addresses_by_value.has("") { learned.push(:one(:word(""))) }
  learned
}

fn candidates_in(addresses_by_value: Map<Str, Size>) -> List<Candidate> {
  var candidates = List<Candidate>(), families = Map<Text, List<(Str, Size)>>()
  for value, addresses in addresses_by_value {
    if not value.is_empty() {
      families.get_or_insert(skeleton(value), []).push((value, addresses))
    }
  }

  for outline, family in families {
    is_years = family.size > 1 and family.all(member => is_year(member.0))
    if (family.size >= min_numbered_values or is_years) and not is_hexadecimal(outline) {
      addresses = family.sum(member => member.1)
      candidates.push(Candidate { shape: :numbered(outline), addresses })
    } else {
      for (value, addresses) in family {
        candidates.push(Candidate { shape: :word(value), addresses })
      }
    }
  }

  candidates
}

fn sections_among(candidates: [Candidate]) -> List<Shape> {
  var large = candidates.filter(candidate => {
    candidate.addresses >= min_section_addresses and not is_random_id(candidate.shape)
  })

  if large.size > max_sections {
    large.sort_by_int(candidate => -candidate.addresses)
    median = large[large.size / 2].addresses
    large.truncate(max_sections)
    large.retain(candidate => candidate.addresses >= standout_factor * median)
  }

  large.map(candidate => candidate.shape)
}

fn is_year(value: Str) -> Bool {
  value.size == 4 and value.parse_digits(10) is some(1900..=2199)
}

// Random ids share skeletons such as "#a#" by chance, which says nothing about the site.
fn is_hexadecimal(text: Str) -> Bool {
  text.skip(0, hex_characters) == text.size and text.bytes.any(byte => byte.is_letter())
}

fn is_random_id(shape: Shape) -> Bool {
  shape is :word(word) and word.size >= 8 and is_hexadecimal(word)
}
