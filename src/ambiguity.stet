// Refuses a roll that would settle something that the draft leaves open.
import ./codes { Element }
import ./conditions { Conditions }
import ./draft { ChangeGroup, Draft, Problem, as_written, fit_month }
import ./forecast { Change }
import ./meaning {
  all_prevail, could_matter, crosses_folded_fm, decides, ends_at, has_set, is_fm_by, starts_at,
}
import ./times { MonthLength, Time, longest_month, minutes_per_month }

data FoldedFm { time: Time, line_number: Int }

fn is_folded_fm(change: Change, start: Time) -> Bool {
  change is :replacement(_, _) and change.has_passed(start)
}

// Some read an FM as cutting short the periods written above it, and some don't. Folding the FM in
// would settle that for them, unless the period makes no difference from `start` on.
pub fn refuse_if_fm_is_crossed(draft: Draft, start: Time) {
  spec written = as_written(draft.change_groups)
  proved require is_permutation(draft.forecast.changes, written)

  claim fails == any at in 0..written.size {
    crosses_folded_fm(written, at, start) and could_matter(written, at, start)
  }

  // In a draft that's accepted, such a period is never again under way, and nothing that it set
  // ever prevails again. So cutting it short would alter nothing.
  claim every at in 0..written.size {
    if succeeds and crosses_folded_fm(written, at, start) {
      ends_at(written[at]) <= start and every time: Int {
        every element: Element {
          time < start or not decides(written, at, element, time, longest_month)
        }
      }
    }
  }

  last_fm = draft.forecast.changes.last_where(change => is_folded_fm(change, start)) else return
  prove every change in written {
    if is_fm_by(change, start) { ends_at(change) <= ends_at(last_fm) }
  }

  prove written.has(last_fm)

  // The latest FM that's folded in, if there's one below the current change.
  var fm_below: FoldedFm? = none
  for at, group in reverse draft.change_groups {
    invariant every below in at..written.size {
      if is_fm_by(written[below], start) {
        fm_below is some(fm) and starts_at(written[below]) <= fm.time
      }
    }

    invariant if fm_below is some(fm) {
      any below in at..written.size {
        is_fm_by(written[below], start) and starts_at(written[below]) == fm.time
      }
    }

    invariant every below in at..written.size {
      not (crosses_folded_fm(written, below, start) and could_matter(written, below, start))
    }

    change = group.change
    if fm_below is some(fm) and change.start() < fm.time {
      matters_after = if change is :spell(_, _, _) { start } else { last_fm.end() }
      if change.end() > matters_after { fail crossing_problem(group, fm) }
    } else if is_folded_fm(change, start) {
      fm_below = FoldedFm { time: change.start(), line_number: group.line_number }
    }
  }
}

fn crossing_problem(group: ChangeGroup, fm: FoldedFm) -> Problem {
  Problem {
    line_number: group.line_number,
    message: "this period runs across the FM on line {fm.line_number}; remove it if the FM ends it,"
      + " or else move it below the FM",
  }
}

// Returns the position of the change that has set the element last, as of `start`.
fn find_deciding_change(
  change_groups: [ChangeGroup],
  element: Element,
  start: Time,
  month_length: MonthLength,
) -> Size? {
  proved require fit_month(change_groups, month_length)

  claim match result {
    some(at) => decides(as_written(change_groups), at, element, start, month_length)
    none => every group in change_groups { not has_set(group.change, element, start) }
  }

  var last: Size? = none, last_rank = 0
  for at, group in change_groups {
    invariant match last {
      some(found) => decides(as_written(change_groups)[..at], found, element, start, month_length)
        and last_rank == change_groups[found].change.rank(month_length)
      none => last_rank == 0
        and every seen in change_groups[..at] { not has_set(seen.change, element, start) }
    }

    change = group.change
    if change.has_passed(start)
        and change.lasting(element) is not none
        and change.rank(month_length) >= last_rank {
      last = at
      last_rank = change.rank(month_length)
    }
  }

  last
}

// Changes that end at 3024 and at 0100 are tied if the month has 30 days, and a day apart if it has
// 31. `opening` is the new opening line for a long month, and has to suit the shortest one too.
pub fn refuse_if_month_matters(draft: Draft, start: Time, opening: Conditions) {
  spec written = as_written(draft.change_groups)
  proved require fit_month(draft.change_groups, draft.shortest_month)
  proved require all_prevail(opening, draft.forecast.opening, written, start, longest_month)

  // It's refused just when that line is wrong for some month that the draft could be in.
  claim succeeds == every length in draft.shortest_month..=longest_month {
    all_prevail(opening, draft.forecast.opening, written, start, length)
  }

  // This saves a search for each element, in all but a few drafts.
  if not draft.change_groups.any(group => group.change.end() == minutes_per_month) { return }

  days = draft.shortest_month
  for element in Element.all {
    at = find_deciding_change(draft.change_groups, element, start, days) else continue
    if draft.change_groups[at].change.lasting(element) == opening.get(element) { continue }

    rival = find_deciding_change(draft.change_groups, element, start, longest_month)
      else panic("a change has set the element")
    rival_line = draft.change_groups[rival].line_number
    fail Problem {
      line_number: draft.change_groups[at].line_number,
      message: "whether this {element.label} or the one on line {rival_line} prevails depends on"
        + " the month; end this change at 0100 if it has {days} days, or else at {days + 1}00",
    }
  }
}
