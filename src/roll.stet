// Rolls the text of a draft forward, rewriting as few of its words as it can.
import ./ambiguity
import ./draft { Draft, PeriodWord, Problem, read_draft }
import ./forecast { Forecast }
import ./layout { Span, Wording }
import ./times { Stamp, Time, minutes_per_month }

pub data Rolled { text: Text, summary: Text }

pub fn roll_text(text: Str, stamp: Stamp) -> Rolled {
  draft = read_draft(text)
  start = start_time(draft, stamp)
  ambiguity.refuse_if_fm_is_crossed(draft, start)
  rolled = draft.forecast.rolled(start)
  ambiguity.refuse_if_month_matters(draft, start, rolled.opening)
  new_text = rewrite(draft, rolled, stamp)

  // The old draft is about to be overwritten, so a slip in writing the new one has to stop the run.
  if not is_faithful(new_text, rolled, draft.layout.remarks()) {
    panic("the rewritten draft doesn't say what was worked out")
  }

  Rolled { text: new_text, summary: summary(draft, start, stamp) }
}

// Whether the text reads back as this forecast, with these remarks.
fn is_faithful(text: Str, wanted: Forecast, remarks: [Str]) -> Bool {
  written = read_draft(text) catch _ { return false }

  // Times count from the month in which a draft starts, and the roll may have left a month behind.
  shift = if wanted.validity.start >= minutes_per_month { minutes_per_month } else { 0 }
  wanted.earlier_by(shift) == written.forecast and written.layout.remarks() == remarks
}

fn start_time(draft: Draft, stamp: Stamp) -> Time {
  start = stamp.time(draft.validity.start.day)
  if not draft.forecast.validity.has(start) {
    validity = draft.layout.words[draft.validity.at]
    fail Problem {
      line_number: validity.line_number,
      message: "the new start, {stamp.day_and_hour()}, isn't within the validity {validity.text}",
    }
  }

  start
}

fn period_text(start: Stamp, end: Stamp) -> Text { "{start.day_and_hour()}/{end.day_and_hour()}" }

fn clip(edit wording: Wording, period: PeriodWord, start: Stamp) {
  wording.replace(Span { from: period.at, to: period.at + 1 }, period_text(start, period.end))
}

fn rewrite(draft: Draft, rolled: Forecast, stamp: Stamp) -> Text {
  start = rolled.validity.start
  var wording = draft.layout.wording()
  clip(edit wording, draft.validity, stamp)
  if rolled.opening != draft.forecast.opening {
    wording.replace(draft.opening_words, rolled.opening.text())
  }

  for group in draft.groups {
    if group.change.has_passed(start) {
      wording.remove(group.words)
    } else if group.change.start() < start and group.period is some(period) {
      clip(edit wording, period, stamp)
    }
  }

  draft.layout.text(wording)
}

fn summary(draft: Draft, start: Time, stamp: Stamp) -> Text {
  changes = draft.forecast.changes
  folded = changes.count(change => change.has_passed(start) and change is not :spell(_, _, _))
  dropped = changes.count(change => change.has_passed(start) and change is :spell(_, _, _))
  clipped = changes.count(change => change.start() < start < change.end())
  counts = [
    "{folded.with_noun("change", "changes")} folded in",
    "{dropped.with_noun("spell", "spells")} dropped",
    "{clipped.with_noun("period", "periods")} clipped",
  ]

  "{draft.station} {period_text(stamp, draft.validity.end)}: {counts.join(", ")}"
}
