// What the rules for remarks ask. The claims on src/remarks.stet are stated in these terms, which
// call none of its code.
import ./draft { ChangeGroup, Draft }
import ./layout { Layout }
import ./meaning { ends_at, prevailing }

// Whether no RMK remark is between two words of one group. The heading and the opening conditions
// count as one.
pub spec fn has_no_rmk_in_a_group(draft: Draft) -> Bool {
  (every at in 1..draft.opening_words.to { not draft.layout.has_rmk_before(at) })
    and every group in draft.change_groups {
      every at in group.words.from + 1..group.words.to { not draft.layout.has_rmk_before(at) }
    }
}

// Whether a remark has a character that an editor may show as a line break, though it ends no line.
pub spec fn has_hidden_break(remark: Str) -> Bool {
  any char in remark.chars.remaining() { Int(char) is 0x000b | 0x000c | 0x0085 | 0x2028 | 0x2029 }
}

pub spec fn hides_a_line_break(layout: Layout) -> Bool {
  any remark in layout.remarks().remaining() { has_hidden_break(remark.text) }
}

// Whether the roll drops a temperature among the words from one position up to another.
spec fn drops_temperature(draft: Draft, start: Int, from: Int, to: Int) -> Bool {
  any word in draft.temperature_words { from <= word.at < to and word.temperature.time < start }
}

spec fn is_last_before(change_groups: [ChangeGroup], group: ChangeGroup, at: Int) -> Bool {
  group.words.from < at
    and not any other in change_groups { group.words.from < other.words.from < at }
}

// Whether what a remark followed has changed or gone. It stands after `at` of the draft's words.
// One that's above the heading follows nothing.
pub spec fn should_get_warning(draft: Draft, start: Int, at: Int) -> Bool {
  if at == 0 { return false }
  if every group in draft.change_groups { group.words.from >= at } {
    opening = draft.forecast.opening
    return prevailing(opening, draft.forecast.changes, start) != opening
      or drops_temperature(draft, start, 0, at)
  }

  any group in draft.change_groups {
    is_last_before(draft.change_groups, group, at)
      and (ends_at(group.change) <= start or drops_temperature(draft, start, group.words.from, at))
  }
}

// Whether these are the lines, in the rolled draft, of just the remarks that should get a warning.
pub spec fn are_warning_lines(lines: [Int], before: Draft, after: Draft, start: Int) -> Bool {
  (was, now) = (before.layout.remarks().remaining(), after.layout.remarks().remaining())
  warned = range_list(0, was.size)
    .filter(index => should_get_warning(before, start, was[index].words_before))
  was.size == now.size and lines == warned.map(index => now[index].line_number)
}
