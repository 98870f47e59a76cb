// Recognizes a calendar's pages. Each names its own date, so some of its text is strictly new,
// though it's of no more use than a copy.
import unicode
import ./address { Address }
import ./frame { is_accent_or_vowel_sign }
import ./passages { Fingerprint, fingerprint }
import ./pattern { digits }

// An address that has a number, and one of these or a name that ends in a unit, has a date.
const calendar_hints = ["calend", "kalend"]
const date_units = ["year", "month", "week", "day", "date"]

// A unit may be run together with a word that ends in one of these.
const unit_prefixes = ["start", "end", "cal", "event", "from", "to"]

// In other languages, the names all get seen within a year or so of pages.
const date_names = Set.of(
  (
    "january february march april may june july august september october november december "
      + "jan feb mar apr jun jul aug sep sept oct nov dec "
      + "monday tuesday wednesday thursday friday saturday sunday mon tue wed thu fri sat sun "
      + "st nd rd th"
  ).words().map(name => "{name}")
)

pub fn has_date(page: Address) -> Bool {
  tail = page.tail().lower_ascii()
  numbers = digit_runs(tail)
  if read_as_date(numbers) { return true }
  if numbers.is_empty() { return false }
  names = page.tail().split('=').list()
  calendar_hints.any(hint => tail.contains(hint)) or names[..names.size - 1].any(ends_in_date_unit)
}

// The path has a date's numbers, and then a part with a letter, as in /2024/03/14/some-post/.
pub fn is_below_date(page: Address) -> Bool {
  var path = page.path()
  while path.cut_last('/') is (above, some(last)) {
    if last.chars.any(unicode.is_letter) { return read_as_date(digit_runs(above)) }
    path = above
  }

  false
}

fn read_as_date(numbers: [Str]) -> Bool {
  for at, number in numbers {
    if is_compact_date(number) or is_year_at(numbers, at) { return true }
  }

  false
}

// Such as date, eventDate or startdate, but not candidate.
fn ends_in_date_unit(name: Str) -> Bool {
  lowered = name.lower_ascii()
  date_units.any(unit => {
    before = lowered.strip_suffix(unit) else return false
    if before.bytes.last() is not some('a'..='z') { return true }
    is_camel_case = name[before.size - 1] is 'a'..='z' and name[before.size] is 'A'..='Z'
    is_camel_case or unit_prefixes.any(prefix => before.ends_with(prefix))
  })
}

// An endless calendar reaches any year, but /thread/4821/3 is more likely a page number. So a
// far-off year needs a day too, or a month with a leading zero.
fn is_year_at(numbers: [Str], at: Size) -> Bool {
  numbers[at].size == 4 and [-1, 1].any(direction => {
    month = numbers.get(at + direction) else return false
    has_day = numbers.get(at + 2 * direction) is some(day) and day.size <= 2
    is_month(month) and (is_near_century(numbers[at]) or has_day or month.starts_with("0"))
  })
}

fn is_near_century(number: Str) -> Bool { number[..2] is "19" | "20" | "21" }

fn digit_runs(text: Str) -> List<Str> {
  var runs = List<Str>(), rest = text
  while rest.find_in(digits) is some(start) {
    end = rest.skip(start, digits)
    runs.push(rest[start..end])
    rest = rest[end..]
  }

  runs
}

fn is_month(number: Str) -> Bool { number.size <= 2 and number.to_int() is some(1..=12) }

// Such as 203103 or 20310314.
fn is_compact_date(number: Str) -> Bool {
  number.size is 6 | 8 and is_near_century(number) and is_month(number[4..6])
}

// The fingerprint of a passage without its numbers, or the names of its months and days.
pub fn undated(passage: Str) -> Fingerprint {
  var kept = Text(), word = Text()
  for char in "{passage} ".chars {
    if unicode.is_letter(char) or is_accent_or_vowel_sign(char) {
      word.push_char(unicode.lower_char(char))
    } else {
      if not date_names.has(word) { kept.add(word) }
      word.clear()
    }
  }

  fingerprint(kept)
}
