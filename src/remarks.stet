// The rules for remarks: which of them get a draft refused, and which get a warning after a roll.
import ./draft { Draft, Problem, TemperatureWord, may_follow_rmk }
import ./layout { Layout, Remark, Word }
import ./meaning { prevailing }
import ./reading { is_in_written_order }
import ./remark_spec { are_misleading_lines, could_mislead, has_hidden_break, hides_a_line_break }
import ./times { Time }

// A remark ends with its line. This refuses a draft in which one seems to end sooner, or may have
// been meant to end later. It needs no word to be understood, so its advice is the same whatever
// they are.
pub fn refuse_if_end_is_unclear(layout: Layout) {
  claim succeeds
    == (not hides_a_line_break(layout) and every at in 0..layout.words.size {
      if layout.has_rmk_before(at) { may_follow_rmk(layout.words, at) }
    })

  // A hidden line break can cause any other mistake, so it's reported first, wherever it is.
  remarks = layout.remarks()
  for remark in remarks { refuse_if_line_break_is_hidden(remark) }
  for remark in remarks { refuse_if_group_goes_on(remark, layout.words) }
}

// An editor may show one of these as a line break, though it ends no line.
fn looks_like_line_break(char: Char) -> Bool {
  char is '\u{b}' | '\u{c}' | '\u{85}' | '\u{2028}' | '\u{2029}'
}

// What seems to be on the next line would be lost in the remark.
fn refuse_if_line_break_is_hidden(remark: Remark) {
  claim fails == has_hidden_break(remark.text)

  char = remark.text.chars.first_where(looks_like_line_break) else return
  fail Problem {
    line_number: remark.line_number,
    message: "this remark holds U+{Int(char).hex(4).upper_ascii()}, which may look like a line break;"
      + " put an ordinary line break or a space in its place",
  }
}

// The line below an RMK remark may be the rest of that remark, and so can't be trusted as weather.
fn refuse_if_group_goes_on(remark: Remark, words: [Word]) {
  next = remark.words_before
  if remark.text.starts_with("RMK") and next < words.size and not may_follow_rmk(words, next) {
    fail Problem {
      line_number: words[next].line_number,
      message: "\"{words[next].text}\" goes on below an RMK remark; begin this line with RMK if it's"
        + " part of the remark, or else move the remark below the end of the group",
    }
  }
}

fn needs_checking(
  draft: Draft,
  dropped: [TemperatureWord],
  is_opening_rewritten: Bool,
  start: Time,
  at: Size,
) -> Bool {
  spec opening = draft.forecast.opening
  proved require is_in_written_order(draft)
  proved require dropped == draft.temperature_words.filter(word => word.temperature.time < start)
  proved require is_opening_rewritten
    == (prevailing(opening, draft.forecast.changes, start) != opening)

  claim result == could_mislead(draft, start, at)

  if at == 0 { return false }
  group = draft.groups[..draft.groups.partition_point(one => one.words.from < at)].last()
  temperature = dropped[..dropped.partition_point(one => one.at < at)].last()
  (from, has_changed) = match group {
    some(own) => (own.words.from, own.change.has_passed(start))
    none => (0, is_opening_rewritten)
  }

  has_changed or (temperature is some(word) and word.at >= from)
}

// Returns the lines of the rolled draft whose remarks get a warning.
pub fn lines_to_check(before: Draft, after: Draft, start: Time) -> List<Int> {
  proved require is_in_written_order(before)
  proved require after.layout.remarks().size == before.layout.remarks().size
  proved require after.forecast.opening
    == prevailing(before.forecast.opening, before.forecast.changes, start)

  claim are_misleading_lines(result, before, after, start)

  (was, now) = (before.layout.remarks(), after.layout.remarks())
  dropped = before.temperature_words.filter(word => word.temperature.has_passed(start))
  is_opening_rewritten = after.forecast.opening != before.forecast.opening
  var lines = List<Int>()
  for index, place in was {
    if needs_checking(before, dropped, is_opening_rewritten, start, place.words_before) {
      lines.push(now[index].line_number)
    }
  }

  lines
}
