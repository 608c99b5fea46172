// Rolls the text of a draft forward, rewriting as few of its words as it can.
import ./ambiguity
import ./conditions { Conditions }
import ./draft { Draft, PeriodWord, Problem, as_written, read_draft }
import ./forecast { Forecast }
import ./layout { Layout, Span, Wording }
import ./meaning {
  all_prevail, are_moved, could_matter, crosses_folded_fm, ends_at, prevailing, says_the_same,
  starts_at, temperatures_from,
}
import ./remark_spec { are_warning_lines, has_no_rmk_in_a_group, hides_a_line_break }
import ./remarks
import ./starts { Hours, Start, stands_for }
import ./times { Stamp, Time, longest_month, minutes_per_month }

// `warning_lines` has the number of each line of `text` whose remark gets a warning.
pub data Rolled { text: Text, summary: Text, warning_lines: List<Int> }

spec fn suits_every_month(opening: Conditions, draft: Draft, start: Int) -> Bool {
  every days in draft.shortest_month..=longest_month {
    all_prevail(opening, draft.forecast.opening, as_written(draft.change_groups), start, days)
  }
}

spec fn can_be_rolled(draft: Draft, start: Int) -> Bool {
  Forecast { validity, opening, changes, temperatures: _ } = draft.forecast
  written = as_written(draft.change_groups)
  validity.start <= start < validity.end
    and suits_every_month(prevailing(opening, changes, start), draft, start)
    and not any at in 0..written.size {
      crosses_folded_fm(written, at, start) and could_matter(written, at, start)
    }
}

// The new draft counts its times from its own month, which is `shift` minutes after the old one's.
spec fn is_rolled(before: Draft, after: Draft, start: Int) -> Bool {
  shift = if start >= minutes_per_month { minutes_per_month } else { 0 }
  new_start = start - shift
  after.forecast.validity.start == new_start
    and after.forecast.validity.end == before.forecast.validity.end - shift
    and suits_every_month(after.forecast.opening, before, start)
    and are_moved(temperatures_from(before.forecast, start), after.forecast.temperatures, shift)
    and (every change in after.forecast.changes {
      starts_at(change) >= new_start and ends_at(change) > new_start
    })
    and every time: Int {
      time < start or says_the_same(before.forecast, time, after.forecast, time - shift)
    }
}

pub fn roll_text(text: Str, given: Start) -> Rolled {
  // A draft that can be read is only refused for a start that isn't one time within it, or for
  // being ambiguous.
  claim if read_draft(text) returns before {
    succeeds == any stamp: Stamp {
      stands_for(given, before, stamp)
        and can_be_rolled(before, stamp.time(before.validity.start.day))
    }
  }

  // This holds because the new text is read back below, and not because `rewrite` is proved.
  claim if succeeds {
    before = read_draft(text)
    after = read_draft(result.text)
    (any stamp: Stamp {
      stands_for(given, before, stamp)
        and is_rolled(before, after, stamp.time(before.validity.start.day))
    })
      and after.layout.remark_texts() == before.layout.remark_texts()
      and has_no_rmk_in_a_group(before)
      and has_no_rmk_in_a_group(after)
  }

  // So what an editor shows on the line below a remark is never rolled as part of that remark.
  claim if succeeds { not hides_a_line_break(Layout.new(text)) }

  // There's one warning for each remark that could now mislead, and none for any other.
  claim if succeeds {
    before = read_draft(text)
    after = read_draft(result.text)
    every stamp: Stamp {
      if stands_for(given, before, stamp) {
        start = stamp.time(before.validity.start.day)
        are_warning_lines(result.warning_lines, before, after, start)
      }
    }
  }

  draft = read_draft(text)
  stamp = given.stamp_in(draft)
  start = stamp.time(draft.validity.start.day)
  ambiguity.refuse_if_fm_is_crossed(draft, start)
  rolled = draft.forecast.rolled(start)
  ambiguity.refuse_if_month_matters(draft, start, rolled.opening)
  new_text = rewrite(draft, rolled, stamp)

  // The old draft is about to be overwritten, so a slip in writing the new one has to stop the run.
  written = read_back(new_text, rolled, draft.layout.remark_texts())
    else panic("the rewritten draft doesn't say what was worked out")
  prove is_rolled(draft, written, start)

  warning_lines = remarks.warning_lines(draft, written, start)
  Rolled { text: new_text, summary: summary(draft, start, stamp), warning_lines }
}

// A roll by hours gives the same draft and summary as typing the day and hour that they come to.
pub proof fn hours_roll_as_if_typed(text: Str, hours: Hours, stamp: Stamp) {
  require read_draft(text) returns draft and stands_for(:hours_on(hours), draft, stamp)

  claim if roll_text(text, :hours_on(hours)) returns counted
      and roll_text(text, :at(stamp)) returns typed {
    counted == typed
  }

  // Both forms of start come to this one stamp, and the rest of a roll depends only on that.
  prove Start.hours_on(hours).stamp_in(read_draft(text)) == stamp
    and Start.at(stamp).stamp_in(read_draft(text)) == stamp
}

// Returns none unless the text reads back as this forecast, with these remarks.
fn read_back(text: Str, wanted: Forecast, wanted_remarks: [Str]) -> Draft? {
  written = read_draft(text) catch _ { return none }

  // Times count from the month in which a draft starts, and the roll may have left a month behind.
  shift = if wanted.validity.start >= minutes_per_month { minutes_per_month } else { 0 }
  is_faithful =
    wanted.earlier_by(shift) == written.forecast and written.layout.remark_texts() == wanted_remarks
  if is_faithful { written } else { none }
}

fn period_text(start: Stamp, end: Stamp) -> Text { "{start.day_and_hour()}/{end.day_and_hour()}" }

fn clip(edit wording: Wording, period: PeriodWord, start: Stamp) {
  wording.replace(Span { from: period.at, to: period.at + 1 }, period_text(start, period.end))
}

fn rewrite(draft: Draft, rolled: Forecast, stamp: Stamp) -> Text {
  start = rolled.validity.start
  var wording = draft.layout.wording()
  clip(edit wording, draft.validity, stamp)
  if rolled.opening != draft.forecast.opening {
    wording.replace(draft.opening_words, rolled.opening.text())
  }

  for group in draft.change_groups {
    if group.change.has_passed(start) {
      wording.remove(group.words)
    } else if group.change.start() < start and group.period is some(period) {
      clip(edit wording, period, stamp)
    }
  }

  for word in draft.temperature_words {
    if word.temperature.has_passed(start) {
      wording.remove(Span { from: word.at, to: word.at + 1 })
    }
  }

  draft.layout.text(wording)
}

fn summary(draft: Draft, start: Time, stamp: Stamp) -> Text {
  changes = draft.forecast.changes
  folded = changes.count(change => change.has_passed(start) and change is not :spell(_, _, _))
  dropped = changes.count(change => change.has_passed(start) and change is :spell(_, _, _))
  clipped = changes.count(change => change.start() < start < change.end())
  var counts: List<Text> = [
    "{folded.with_noun("change", "changes")} folded in",
    "{dropped.with_noun("spell", "spells")} dropped",
    "{clipped.with_noun("period", "periods")} clipped",
  ]

  passed = draft.forecast.temperatures.count(temperature => temperature.has_passed(start))
  if passed > 0 {
    counts.push("{passed.with_noun("temperature", "temperatures")} dropped")
  }

  "{draft.station} {period_text(stamp, draft.validity.end)}: {counts.join(", ")}"
}
