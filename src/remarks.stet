// Which remarks the forecaster has to check after a roll. Nobody can tell what a remark is about,
// so it goes with the last change that begins before it, or else with the opening conditions.
import ./draft { Draft, Group, TemperatureWord }
import ./meaning { ends_at, prevailing }
import ./reading { is_in_written_order }
import ./times { Time }

// Whether the roll drops a temperature among the words from one position up to another.
spec fn drops_temperature(draft: Draft, start: Int, from: Int, to: Int) -> Bool {
  any word in draft.temperature_words { from <= word.at < to and word.temperature.time < start }
}

spec fn is_last_before(groups: [Group], group: Group, at: Int) -> Bool {
  group.words.from < at and not any other in groups { group.words.from < other.words.from < at }
}

// Whether what a remark followed has changed or gone. It stands after `at` of the draft's words.
spec fn could_mislead(draft: Draft, start: Int, at: Int) -> Bool {
  if at == 0 { return false }
  if every group in draft.groups { group.words.from >= at } {
    opening = draft.forecast.opening
    return prevailing(opening, draft.forecast.changes, start) != opening
      or drops_temperature(draft, start, 0, at)
  }

  any group in draft.groups {
    is_last_before(draft.groups, group, at)
      and (ends_at(group.change) <= start or drops_temperature(draft, start, group.words.from, at))
  }
}

// Whether these are the lines, in the rolled draft, of just the remarks that could mislead.
pub spec fn are_misleading_lines(lines: [Int], before: Draft, after: Draft, start: Int) -> Bool {
  (was, now) = (before.layout.remark_places(), after.layout.remark_places())
  misleading =
    range_list(0, was.size).filter(index => could_mislead(before, start, was[index].words_before))
  was.size == now.size and lines == misleading.map(index => now[index].line_number)
}

fn needs_checking(
  draft: Draft,
  dropped: [TemperatureWord],
  is_opening_rewritten: Bool,
  start: Time,
  at: Size,
) -> Bool {
  spec opening = draft.forecast.opening
  proved require is_in_written_order(draft)
  proved require dropped == draft.temperature_words.filter(word => word.temperature.time < start)
  proved require is_opening_rewritten
    == (prevailing(opening, draft.forecast.changes, start) != opening)

  claim result == could_mislead(draft, start, at)

  if at == 0 { return false }
  group = draft.groups[..draft.groups.partition_point(one => one.words.from < at)].last()
  temperature = dropped[..dropped.partition_point(one => one.at < at)].last()
  (from, has_changed) = match group {
    some(own) => (own.words.from, own.change.has_passed(start))
    none => (0, is_opening_rewritten)
  }

  has_changed or (temperature is some(word) and word.at >= from)
}

// Returns the lines of the rolled draft whose remarks get a warning.
pub fn lines_to_check(before: Draft, after: Draft, start: Time) -> List<Int> {
  proved require is_in_written_order(before)
  proved require after.layout.remarks().size == before.layout.remarks().size
  proved require after.forecast.opening
    == prevailing(before.forecast.opening, before.forecast.changes, start)

  claim are_misleading_lines(result, before, after, start)

  (was, now) = (before.layout.remark_places(), after.layout.remark_places())
  dropped = before.temperature_words.filter(word => word.temperature.has_passed(start))
  is_opening_rewritten = after.forecast.opening != before.forecast.opening
  var lines = List<Int>()
  for index, place in was {
    if needs_checking(before, dropped, is_opening_rewritten, start, place.words_before) {
      lines.push(now[index].line_number)
    }
  }

  lines
}
