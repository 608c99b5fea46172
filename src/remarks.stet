// Which remarks the forecaster has to check after a roll. Nobody can tell what a remark is about,
// so it goes with the last change that begins before it, or else with the opening conditions.
import ./draft { Draft, Group }
import ./meaning { ends_at, prevailing }

// Whether the roll drops a temperature among the words from one position up to another.
spec fn drops_temperature(draft: Draft, start: Int, from: Int, to: Int) -> Bool {
  any word in draft.temperature_words { from <= word.at < to and word.temperature.time < start }
}

spec fn is_last_before(groups: [Group], group: Group, at: Int) -> Bool {
  group.words.from < at and not any other in groups { group.words.from < other.words.from < at }
}

// Whether what a remark followed has changed or gone. It stands after `at` of the draft's words.
spec fn could_mislead(draft: Draft, start: Int, at: Int) -> Bool {
  if at == 0 { return false }
  if every group in draft.groups { group.words.from >= at } {
    opening = draft.forecast.opening
    return prevailing(opening, draft.forecast.changes, start) != opening
      or drops_temperature(draft, start, 0, at)
  }

  any group in draft.groups {
    is_last_before(draft.groups, group, at)
      and (ends_at(group.change) <= start or drops_temperature(draft, start, group.words.from, at))
  }
}

// Whether these are the lines, in the rolled draft, of just the remarks that could mislead.
pub spec fn are_misleading_lines(lines: [Int], before: Draft, after: Draft, start: Int) -> Bool {
  (was, now) = (before.layout.remark_places(), after.layout.remark_places())
  misleading =
    range_list(0, was.size).filter(index => could_mislead(before, start, was[index].words_before))
  was.size == now.size and lines == misleading.map(index => now[index].line_number)
}
