// Refuses a roll that would settle something that the draft leaves open.
import ./codes { Element }
import ./conditions { Conditions }
import ./draft { Draft, Group, Problem, as_written, fit_month }
import ./meaning { all_prevail, decides, has_set, prevails }
import ./times { MonthLength, Time }

// Returns the position of the group that has set the element last, as of `start`.
fn last_to_set(groups: [Group], element: Element, start: Time, month_length: MonthLength) -> Size? {
  proved require fit_month(groups, month_length)

  claim match result {
    some(at) => decides(as_written(groups), at, element, start, month_length)
    none => every group in groups { not has_set(group.change, element, start) }
  }

  var last: Size? = none, last_rank = 0
  for at, group in groups {
    invariant match last {
      some(found) => decides(as_written(groups)[..at], found, element, start, month_length)
        and last_rank == groups[found].change.rank(month_length)
      none => last_rank == 0
        and every seen in groups[..at] { not has_set(seen.change, element, start) }
    }

    change = group.change
    if change.has_passed(start)
        and change.lasting(element) is not none
        and change.rank(month_length) >= last_rank {
      last = at
      last_rank = change.rank(month_length)
    }
  }

  last
}

// Changes that end at 3024 and at 0100 are tied if the month has 30 days, and a day apart if it has
// 31. `opening` is the new opening line for a long month, and has to suit the shortest one too.
pub fn refuse_if_month_matters(draft: Draft, start: Time, opening: Conditions) {
  spec written = as_written(draft.groups)
  proved require fit_month(draft.groups, draft.shortest_month)
  proved require all_prevail(opening, draft.forecast.opening, written, start, 31)

  // It's refused just when that line is wrong for some month that the draft could be in.
  claim succeeds == every length in draft.shortest_month..=31 {
    all_prevail(opening, draft.forecast.opening, written, start, length)
  }

  days = draft.shortest_month
  for element in Element.all {
    at = last_to_set(draft.groups, element, start, days) else continue
    if draft.groups[at].change.lasting(element) == opening.get(element) { continue }

    rival = last_to_set(draft.groups, element, start, 31) else panic("a change has set the element")
    fail Problem {
      line_number: draft.groups[at].line_number,
      message: "whether this {element.label} or the one on line {draft.groups[rival].line_number} prevails"
        + " depends on the month; end this change at 0100 if it has {days} days, or else at {days + 1}00",
    }
  }
}
