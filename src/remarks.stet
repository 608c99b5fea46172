// The rules for remarks: which of them get a draft refused, and which get a warning after a roll.
import ./draft { ChangeGroup, Draft, Problem, TemperatureWord, continues_group }
import ./layout { Layout, Remark, Word }
import ./meaning { prevailing }
import ./reading { is_in_written_order }
import ./remark_spec { are_warning_lines, has_hidden_break, hides_a_line_break, should_get_warning }
import ./times { Time }

// A remark ends with its line. This refuses a draft in which one seems to end sooner, or may have
// been meant to end later. It needs no word to be understood, so its advice is the same whatever
// they are.
pub fn refuse_if_end_is_unclear(layout: Layout) {
  claim succeeds
    == (not hides_a_line_break(layout) and every at in 0..layout.words.size {
      if layout.has_rmk_before(at) { not continues_group(layout.words, at) }
    })

  // A hidden line break can cause any other mistake, so it's reported first, wherever it is.
  for remark in layout.remarks() { refuse_if_line_break_is_hidden(remark) }
  for remark in layout.remarks() { refuse_if_group_goes_on(remark, layout.words) }
}

// An editor may show one of these as a line break, though it ends no line.
fn looks_like_line_break(char: Char) -> Bool {
  char is '\u{b}' | '\u{c}' | '\u{85}' | '\u{2028}' | '\u{2029}'
}

// What seems to be on the next line would be lost in the remark.
fn refuse_if_line_break_is_hidden(remark: Remark) {
  claim fails == has_hidden_break(remark.text)

  char = remark.text.chars.first_where(looks_like_line_break) else return
  fail Problem {
    line_number: remark.line_number,
    message: "this remark holds U+{Int(char).hex(4).upper_ascii()}, which may look like a line break;"
      + " put an ordinary line break or a space in its place",
  }
}

// The line below an RMK remark may be the rest of that remark, and so can't be trusted as weather.
fn refuse_if_group_goes_on(remark: Remark, words: [Word]) {
  next = remark.words_before
  if remark.text.starts_with("RMK") and next < words.size and continues_group(words, next) {
    fail Problem {
      line_number: words[next].line_number,
      message: "\"{words[next].text}\" goes on below an RMK remark; begin this line with RMK if it's"
        + " part of the remark, or else move the remark below the end of the group",
    }
  }
}

// A roll of a draft, with what's worked out once for all of its remarks. Both lists are in their
// written order, so that each remark needs only a binary search of them, and not a scan.
type Roll {
  draft: read Draft,
  start: Time,
  rewrites_opening: Bool,
  first_words: List<Size>,         // the position at which each change begins
  dropped: List<TemperatureWord>,  // the temperatures that have passed
}
  claim is_in_written_order(@draft)
  claim @rewrites_opening
    == (prevailing(@draft.forecast.opening, @draft.forecast.changes, @start)
      != @draft.forecast.opening)
  claim @first_words == @draft.change_groups.map(group => group.words.from)
  claim @dropped == @draft.temperature_words.filter(word => word.temperature.time < @start)

fn Roll.last_change_before(self, remark: Remark) -> read ChangeGroup? {
  changes_begun = @first_words.partition_point(at => at < remark.words_before)
  @draft.change_groups[..changes_begun].last()
}

// If any dropped temperature is between the word at `from` and the remark, the last one before the
// remark is. So a binary search for that one is enough.
fn Roll.drops_temperature_between(self, from: Size, remark: Remark) -> Bool {
  last = @dropped[..@dropped.partition_point(word => word.at < remark.words_before)].last()
  last is some(word) and word.at >= from
}

// Nobody can tell what a remark is about, so it goes with the last change that begins before it, or
// else with the opening conditions. One that's above the heading goes with nothing.
fn gets_warning(remark: Remark, roll: Roll) -> Bool {
  claim result == should_get_warning(roll.draft, roll.start, remark.words_before)

  is_above_heading = remark.words_before == 0
  if is_above_heading { return false }
  match roll.last_change_before(remark) {
    some(group) => group.change.has_passed(roll.start)
      or roll.drops_temperature_between(group.words.from, remark)
    none => roll.rewrites_opening or roll.drops_temperature_between(0, remark)
  }
}

// Returns the lines of the rolled draft whose remarks get a warning.
pub fn warning_lines(before: Draft, after: Draft, start: Time) -> List<Int> {
  proved require is_in_written_order(before)
  proved require after.layout.remarks().remaining().size == before.layout.remarks().remaining().size
  proved require after.forecast.opening
    == prevailing(before.forecast.opening, before.forecast.changes, start)

  claim are_warning_lines(result, before, after, start)

  roll = Roll {
    draft: before,
    start,
    rewrites_opening: after.forecast.opening != before.forecast.opening,
    first_words: before.change_groups.map(group => group.words.from),
    dropped: before.temperature_words.filter(word => word.temperature.has_passed(start)),
  }

  // The roll keeps every remark in its order, so each has the same index in both drafts.
  is_warned = before.layout.remarks().map(remark => gets_warning(remark, roll))
  new_lines = after.layout.remarks().map(remark => remark.line_number)
  spec was = before.layout.remarks().remaining()
  spec now = after.layout.remarks().remaining()

  var lines = List<Int>()
  for index, line in new_lines {
    invariant lines
      == range_list(0, index)
        .filter(at => should_get_warning(before, start, was[at].words_before))
        .map(at => now[at].line_number)

    prove line == now[index].line_number
    prove is_warned[index] == should_get_warning(before, start, was[index].words_before)
    if is_warned[index] { lines.push(line) }
  }

  lines
}
