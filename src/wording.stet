// The colors and wording that the screens share.
import unicode
import extra/tui { Style }
import ./corpus { Amount }
import ./verdict { Policy, Rate, Tally, Verdict }

// How much of each end of a long pattern is shown.
const kept_columns = 64

pub const bold = Style { bold: true }
pub const dim = Style { dim: true }
pub const good = Style { color: :green }
pub const caution = Style { color: :yellow }
pub const bad = Style { color: :red }

pub fn state_of(verdict: Verdict, tally: Tally, policy: Policy) -> (Text, Style) {
  match verdict {
    :sampling => ("sampling {tally.sample}/{policy.min_sample}", dim)
    :productive => ("productive", good)
    :mixed => ("mixed", caution)
    :exhausted(cause) => (cause.label, bad)
  }
}

// This rounds down, so that a rate below the minimum is never shown as reaching it.
pub fn per_fetch(rate: Rate) -> Text {
  if rate.fetches == 0 { return "–" }  // All of them failed.
  hundredths = rate.passages * 100 / rate.fetches
  "{hundredths / 100}.{(hundredths % 100).zero_pad(2)}"
}

pub fn counted(count: Int, one: Str, many: Str) -> Text {
  "{count.with_commas()} {if count == 1 { one } else { many }}"
}

pub fn amount(text: Amount) -> Text {
  passages = counted(text.passages, "passage", "passages")
  characters = counted(text.characters, "character", "characters")
  "{passages} ({characters})"
}

// Leaves out the middle of a text that would crowd the rest off the screen.
pub fn shortened(text: Str) -> Text {
  if unicode.display_width(text) <= 2 * kept_columns { return text }
  unicode.truncate(text, kept_columns) + unicode.truncate_start(text, kept_columns, "")
}

// Says how far some figures go, if more fetches have been read since they were worked out.
pub fn as_of(counted_fetches: Size, fetches_read: Size) -> Text {
  if counted_fetches < fetches_read { "as of fetch {counted_fetches.with_commas()}" } else { "" }
}
