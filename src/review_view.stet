// The screen on which a curator reviews one branch.
import extra/term_ui as ui
import extra/tui { Run, Style }
import ./regex
import ./review { Review }
import ./samples { Kind, Quote, Sample }
import ./verdict { Policy }
import ./wording {
  amount, as_of, bold, caution, counted, dim, good, per_fetch, shortened, state_of,
}

// Italics set filler apart on a terminal that has no colors too.
const filler_style = Style { color: :yellow, italic: true }

pub fn show(review: Review, policy: Policy, fetches_read: Size) {
  (state, style) = state_of(review.verdict, review.tally, policy)
  impact = review.finding.impact()
  has_filler = impact.filler.passages > 0
  ui.separator()
  ui.styled_text([
    Run { text: "{shortened(review.pattern.label())}  ", style: bold },
    Run { text: state, style },
  ])
  ui.text(advice(review))

  fetches = counted(impact.members.size, "fetch", "fetches")
  failed = if impact.failed > 0 { " ({impact.failed.with_commas()} failed)" } else { "" }
  addresses = counted(impact.addresses, "address", "addresses")
  fact("Sample", "{fetches}{failed} of {addresses} {as_of(review.fetches_read, fetches_read)}")
  recent = review.tally.recent
  if recent.fetches == 0 {
    fact("Lately", "nothing to go by, since every fetch failed")
  } else {
    lately = "{per_fetch(recent)} per fetch in the last {recent.fetches.with_commas()}"
    fact("Lately", "{lately}, against a minimum of {policy.min_yield}")
  }

  fact("Would have lost", "{amount(impact.lost)} of new text", bold)
  if impact.redated > 0 {
    fact("", "{impact.redated.with_commas()} of them only changing another's date")
  }

  if has_filler { fact("Filler", "{amount(impact.filler)} of that") }
  if review.quote is some(quote) { commonest_filler(quote) }
  fact("Nowhere else", "{amount(impact.nowhere_else)} on no other allowed page")
  fact("Rule", shortened(regex.write(review.pattern)))

  title = "Sample page {review.shown_sample + 1} of {review.samples.size}"
  sample = review.samples[review.shown_sample]
  aside = if has_filler and sample.pick is :richest { " that isn't filler" } else { "" }
  ui.panel(
    "{title}: {sample.pick.description}{aside}",
    height: :fill,
    () => sample_page(sample, has_filler),
  )
}

fn advice(review: Review) -> Text {
  if review.finding is :still_reading(_) {
    return "Nothing is proposed until the log has been read."
  }

  if review.finding is :already_excluded(_) { return "An accepted exclusion covers this branch." }
  match review.verdict {
    :exhausted(cause) => cause.explanation
    :sampling => "Not proposed: it hasn't reached the minimum sample."
    :productive => "Not proposed: it's still yielding new text."
    :mixed if review.tally.addresses > review.tally.sample =>
      "Not proposed: part of it is still yielding new text, or has been failing."
    :mixed => "Not proposed: part of it is still yielding new text."
  }
}

fn fact(name: Str, value: Str, style: Style = Style {}) {
  named(name, () => ui.text(value, style: style, width: :fill))
}

fn named(name: Str, value: fn()) {
  ui.row(gap: 1, () => {
    ui.label(name, style: dim, width: :fixed(15))
    value()
  })
}

// The count comes first, since a long quotation is cut off at the edge of the screen.
fn commonest_filler(quote: Quote) {
  example = match quote.line {
    :text(text) => "“{text}”"
    :unavailable(reason) => "one that can't be shown. {reason}"
  }

  count = quote.frame.filler_passages.with_commas()
  named("Commonest", () => ui.label("{count} like {example}", width: :fill))
}

fn sample_page(sample: Sample, branch_has_filler: Bool) {
  ui.label(sample.address, style: Style { underline: true })
  new = counted(sample.new_passages, "new passage", "new passages")
  source = "Line {sample.line} of the log, with {new}"
  if branch_has_filler {
    ui.label("{source}, {sample.filler_passages.with_commas()} of them filler.", style: dim)
    ui.styled_text([
      Run { text: "Repeated text is dimmed. ", style: dim },
      Run { text: "Filler is in yellow italics.", style: filler_style },
    ])
  } else {
    ui.label("{source}. Repeated text is dimmed.", style: dim)
  }

  ui.scroll("sample {sample.member}", () => match sample.content {
    :pieces([]) => ui.text("(This page has no text.)", style: dim)
    :pieces(pieces) =>
      ui.styled_text(pieces.map(piece => { Run { text: piece.text, style: style_of(piece.kind) } }))
    :failed(status) => ui.text("(This fetch failed with status {status}.)", style: caution)
    :unavailable(reason) => ui.text(reason, style: caution)
  })
}

table style_of(kind: Kind) -> Style {
  :repeated => dim
  :new      => good
  :filler   => filler_style
}
