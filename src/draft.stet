// Reads a draft, and keeps track of which of its words say what. A draft is a run of groups: first
// the heading with the opening conditions, and then one for each change and each temperature.
import ./codes
import ./conditions { Conditions, Elements, Mistake }
import ./forecast { Change, Forecast }
import ./layout { Layout, Span, Word, end_sign }
import ./meaning { ends_at, falls_within, lies_within }
import ./reading {
  day_of, finds_all, follow_on, has_its_changes, has_its_temperatures, is_kind_from, is_period_from,
  is_read_from, is_read_rightly, is_shortest_month, is_temperature_from, keeps_within_validity,
  names_day, names_no_day_after, spell_out, spell_out_whole,
}
import ./remark_spec { has_no_rmk_in_a_group, hides_a_line_break }
import ./remarks
import ./temperatures { Temperature }
import ./times { Day, MonthLength, Period, Stamp, is_in_gap }

// Why a draft can't be read or rolled.
pub data Problem { line_number: Int, message: Text }

// A period as it's written, and its position in the draft's words.
pub data PeriodWord { at: Size, start: Stamp, end: Stamp }

// A change as it's written. An FM has no period.
pub data ChangeGroup { change: Change, line_number: Int, words: Span, period: PeriodWord? }

// A temperature, and its position in the draft's words.
pub data TemperatureWord { at: Size, temperature: Temperature }

// A draft names no month, but its month has at least `shortest_month` days.
pub data Draft {
  layout: Layout,
  station: Text,
  validity: PeriodWord,
  opening_words: Span,
  change_groups: List<ChangeGroup>,
  temperature_words: List<TemperatureWord>,
  forecast: Forecast,
  shortest_month: MonthLength,
}

// The first group. `words` are those of its conditions.
data OpeningGroup {
  station: Text,
  validity_word: PeriodWord,
  validity: Period,
  conditions: Conditions,
  words: Span,
}

// The groups that follow the opening one.
data Body { change_groups: List<ChangeGroup>, temperature_words: List<TemperatureWord> }

// `at` is the position of the next word to read.
type Reader { words: [Word], at: Size = 0, shortest_month: MonthLength = 28 }
  claim @at <= @words.size

pub spec fn as_written(change_groups: [ChangeGroup]) -> [Change] {
  change_groups.map(group => group.change)
}

pub spec fn fit_month(change_groups: [ChangeGroup], days: Int) -> Bool {
  every group in change_groups { not is_in_gap(ends_at(group.change), days) }
}

pub fn read_draft(text: Str) -> Draft {
  claim if succeeds {
    result.layout == Layout.new(text) and is_read_rightly(result)
  }

  claim if succeeds { has_its_changes(result) }
  claim if succeeds { has_its_temperatures(result) }
  claim if succeeds { keeps_within_validity(result) }
  claim if succeeds {
    (words, days) = (result.layout.words, result.shortest_month)
    is_shortest_month(words, result.validity, result.change_groups, result.temperature_words, days)
      and fit_month(result.change_groups, days)
  }

  // So a line on to which an RMK remark has wrapped never adds to the weather of the group above.
  claim if succeeds { has_no_rmk_in_a_group(result) }

  claim if succeeds { not hides_a_line_break(result.layout) }

  layout = Layout.new(text)
  remarks.refuse_if_end_is_unclear(layout)

  var reader = Reader { words: layout.words }
  opening = reader.opening_group()
  body = reader.body(opening.validity_word)
  reader.ending()

  // This has to wait until every day is read, since any of them can show that the month is longer.
  reader.refuse_if_outside(body, opening.validity)

  forecast = forecast_of(opening, body)
  Draft {
    layout,
    station: opening.station,
    validity: opening.validity_word,
    opening_words: opening.words,
    change_groups: body.change_groups,
    temperature_words: body.temperature_words,
    forecast,
    shortest_month: reader.shortest_month,
  }
}

fn Reader.opening_group(edit self) -> OpeningGroup {
  proved require @at == 0 and @shortest_month == 28

  claim @words == old @words
  claim if succeeds {
    (word, from) = (result.validity_word, result.words.from)
    is_period_from(@words, word, word.start.day, result.validity)
      and from == word.at + 1
      and result.words.to == @at
      and spell_out_whole(@words, from, @at, result.conditions)
      and is_shortest_month(@words, word, [], [], @shortest_month)
  }

  // The heading, the validity and the opening conditions make one unbroken group.
  claim if succeeds {
    all_continue_group(@words, 1, @at) and finds_all(@words, @at, [])
  }

  station = @station()
  validity_word = @period_word()
  validity = @period(validity_word, validity_word.start.day)
  from = @at
  conditions = @conditions()
  OpeningGroup { station, validity_word, validity, conditions, words: Span { from, to: @at } }
}

// Whether `body` says just what the words do, from the one at `from` up to the next to read.
spec fn Reader.has_read(self, body: Body, from: Int, validity: PeriodWord) -> Bool {
  (change_groups, found) = (body.change_groups, body.temperature_words)
  first_day = validity.start.day
  follow_on(@words, change_groups, from, @at)
    and (every group in change_groups { is_read_from(@words, first_day, group) })
    and finds_all(@words, @at, found)
    and (every word in found { is_temperature_from(@words, first_day, word) })
    and is_shortest_month(@words, validity, change_groups, found, @shortest_month)
    and fit_month(change_groups, @shortest_month)
    // Only a group's first word may follow an RMK remark, so this shows that none is inside a
    // group.
    and every group in change_groups {
      all_continue_group(@words, group.words.from + 1, group.words.to)
    }
}

// Reads the changes and the temperatures, up to an = or the end of the draft.
fn Reader.body(edit self, validity: PeriodWord) -> Body {
  proved require is_shortest_month(@words, validity, [], [], @shortest_month)
  proved require finds_all(@words, @at, [])

  claim @words == old @words
  claim if succeeds { @is_at_end() and @has_read(result, old @at, validity) }

  var body = Body { change_groups: [], temperature_words: [] }
  while not @is_at_end() {
    invariant @has_read(body, old @at, validity)

    if temperatures.has_keyword(@next_word()) {
      body.temperature_words.push(@temperature(validity.start.day))
    } else {
      body.change_groups.push(@change_group(validity.start.day))
    }
  }

  body
}

// Reads the final =, if there is one.
fn Reader.ending(edit self) {
  if @accept(end_sign) and @at < @words.size { fail @expected("only remarks after the =") }
}

// A change that's outside the validity is reported before a temperature, wherever they're written.
fn Reader.refuse_if_outside(self, body: Body, validity: Period) {
  spec days = @shortest_month
  proved require fit_month(body.change_groups, days) and not is_in_gap(validity.end, days)
  proved require every word in body.temperature_words { not is_in_gap(word.temperature.time, days) }

  claim if succeeds {
    (every group in body.change_groups { lies_within(group.change, validity, days) })
      and every word in body.temperature_words { falls_within(word.temperature, validity, days) }
  }

  for group in body.change_groups {
    if not group.change.is_within(validity, @shortest_month) {
      fail @outside_validity(group.period?.at else group.words.from)
    }
  }

  for word in body.temperature_words {
    if not word.temperature.is_within(validity, @shortest_month) { fail @outside_validity(word.at) }
  }
}

fn forecast_of(opening: OpeningGroup, body: Body) -> Forecast {
  Forecast.new(
    opening.validity,
    opening.conditions,
    body.change_groups.map(group => group.change),
    body.temperature_words.map(word => word.temperature),
  )
}

// Whether this word really begins the forecast or a change, or is a temperature.
fn begins_group(words: [Word], at: Size) -> Bool {
  if at == 0 { return true }
  word = words[at].text
  if word is "TEMPO" | "INTER" { return not codes.fits(words[at - 1].text, "PROB##") }
  if temperatures.stamp_of(word) is not none { return true }
  word == "BECMG" or codes.fits(word, "PROB##") or codes.fits(word, "FM######")
}

// Any other word goes on with the group before it, apart from the final =.
pub fn continues_group(words: [Word], at: Size) -> Bool {
  is_final_sign = at == words.size - 1 and words[at].text == end_sign
  not is_final_sign and not begins_group(words, at)
}

// Whether the words from one position up to another all go on with a group that has begun.
spec fn all_continue_group(words: [Word], from: Int, to: Int) -> Bool {
  0 <= from and to <= words.size and every at in from..to { continues_group(words, at) }
}

// This is empty after the last word.
fn Reader.next_word(self) -> Str {
  if @at < @words.size { @words[@at].text } else { "" }
}

fn Reader.is_at_end(self) -> Bool { @at == @words.size or @next_word() == end_sign }

fn Reader.accept(edit self, word: Str) -> Bool {
  proved require not word.is_empty()

  found = @next_word() == word
  if found { @at += 1 }
  found
}

// A problem that's past the last word is reported on that word's line.
fn Reader.problem(self, at: Int, message: Str) -> Problem {
  word = @words.get(at) else @words.last()
  Problem { line_number: word?.line_number else 1, message }
}

fn Reader.expected(self, wanted: Str) -> Problem {
  found = if @at < @words.size { "\"{@next_word()}\"" } else { "the end of the draft" }
  @problem(@at, "expected {wanted}, but found {found}")
}

fn Reader.outside_validity(self, at: Size) -> Problem {
  @problem(at, "{@words[at].text} isn't within the forecast's validity")
}

// A group that isn't whole may have been cut short by a temperature, which is then what to look at.
fn Reader.unfinished(self, problem: Problem) -> Problem {
  if not temperatures.has_keyword(@next_word()) { return problem }
  @problem(@at, "\"{@next_word()}\" ends the group before it too soon: {problem.message}")
}

fn Reader.mistake(self, at: Int, mistake: Mistake) -> Problem {
  message = match mistake {
    :unknown(word) if word.starts_with("WS") =>
      "expected wind shear such as WS020/27045KT, but found \"{word}\""
    :unknown(word) =>
      "\"{word}\" isn't wind, visibility, weather or cloud; a remark begins with RMK or #"
    :conflict(element, word) => "\"{word}\" conflicts with the {element.label} given before it"
    :missing(element) => "the opening line and each FM have to give the {element.label}"
  }

  @problem(at, message)
}

fn is_station(word: Str) -> Bool {
  3 <= word.size <= 4 and word.bytes.all(byte => byte is 'A'..='Z' | '0'..='9')
}

// Reads the heading, up to the validity.
fn Reader.station(edit self) -> Text {
  proved require @at == 0

  claim @words == old @words and @shortest_month == old @shortest_month
  claim if succeeds { @at > 0 and all_continue_group(@words, 1, @at) }

  _ = @accept("TAF")
  _ = @accept("AMD") or @accept("COR")
  station = copy @next_word()
  if not is_station(station) { fail @expected("an airport such as EGLL") }
  @at += 1
  if codes.fits(@next_word(), "######Z") { @at += 1 }
  station
}

fn Reader.period_word(edit self) -> PeriodWord {
  claim if succeeds {
    result.at == old @at
      and @at == result.at + 1
      and times.parse_period(@words[result.at].text) == (result.start, result.end)
  }

  claim if succeeds and old @at > 0 { all_continue_group(@words, old @at, @at) }

  (start, end) = times.parse_period(@next_word()) else fail @expected("a period such as 3018/0106")
  @shortest_month = max(@shortest_month, max(start.day, end.day))
  @at += 1
  PeriodWord { at: @at - 1, start, end }
}

fn Reader.period(self, word: PeriodWord, first_day: Day) -> Period {
  start = word.start.time(first_day)
  end = word.end.time(first_day)
  if end <= start {
    fail @problem(word.at, "{@words[word.at].text} doesn't end after it starts")
  }

  Period { start, end }
}

// The reader stops at a word such as PROBABLY too, so that it's reported as a mistyped keyword.
fn looks_like_keyword(word: Str) -> Bool {
  word is "BECMG" | "TEMPO" | "INTER"
    or word.starts_with("PROB")
    or word.starts_with("FM")
    or temperatures.has_keyword(word)
}

// Reads the rest of a group.
fn Reader.elements(edit self) -> Elements {
  claim if succeeds { spell_out(@words, old @at, @at, result) }
  claim if succeeds and old @at > 0 { all_continue_group(@words, old @at, @at) }

  var elements = Elements {}
  while not @is_at_end() and not looks_like_keyword(@next_word()) {
    elements.add(@next_word()) catch mistake { fail @mistake(@at, mistake) }
    @at += 1
  }

  if elements == Elements {} {
    fail @unfinished(@problem(@at - 1, "no conditions follow this time"))
  }

  elements
}

fn Reader.conditions(edit self) -> Conditions {
  claim if succeeds { spell_out_whole(@words, old @at, @at, result) }
  claim if succeeds and old @at > 0 { all_continue_group(@words, old @at, @at) }

  from = @at
  elements = @elements()
  elements.complete() catch mistake { fail @unfinished(@mistake(from, mistake)) }
}

fn Reader.change_group(edit self, first_day: Day) -> ChangeGroup {
  claim if succeeds {
    is_read_from(@words, first_day, result)
      and result.words.from == old @at
      and result.words.to == @at
  }

  claim if succeeds { all_continue_group(@words, old @at + 1, @at) }
  claim @shortest_month >= old @shortest_month
  claim if succeeds {
    @shortest_month == old @shortest_month or names_day(@words, result, @shortest_month)
  }

  claim if succeeds { names_no_day_after(@words, result, @shortest_month) }
  claim if succeeds { not is_in_gap(ends_at(result.change), @shortest_month) }

  from = @at
  (change, period) = if @next_word().starts_with("FM") {
    (@replacement(first_day), none)
  } else {
    @change_with_period(first_day)
  }

  ChangeGroup {
    change,
    line_number: @words[from].line_number,
    words: Span { from, to: @at },
    period,
  }
}

// A temperature is a group of its own, so the group before it can't go on.
fn Reader.temperature(edit self, first_day: Day) -> TemperatureWord {
  claim if succeeds {
    is_temperature_from(@words, first_day, result)
      and result.at == old @at
      and @at == result.at + 1
      and @shortest_month == max(old @shortest_month, day_of(result))
  }

  word = copy @next_word()
  stamp = temperatures.stamp_of(word) else fail @expected("a temperature such as TX14/1515Z")
  @shortest_month = max(@shortest_month, stamp.day)
  @at += 1
  if not @is_at_end() and not looks_like_keyword(@next_word()) {
    fail @expected("a temperature, a change or the final = after {word}")
  }

  TemperatureWord { at: @at - 1, temperature: Temperature { word, time: stamp.time(first_day) } }
}

fn Reader.replacement(edit self, first_day: Day) -> Change {
  digits = @next_word().trim_prefix("FM")
  stamp = times.parse_with_minutes(digits) else fail @expected("a time such as FM301830")
  @shortest_month = max(@shortest_month, stamp.day)
  @at += 1
  :replacement(stamp.time(first_day), @conditions())
}

fn Reader.change_with_period(edit self, first_day: Day) -> (Change, PeriodWord?) {
  spell_kind: Text? = if @accept("BECMG") { none } else { @spell_kind() }
  word = @period_word()
  period = @period(word, first_day)
  elements = @elements()
  match spell_kind {
    some(kind) => (:spell(period, kind, elements), word)
    none => (:gradual(period, elements), word)
  }
}

// Reads TEMPO, INTER, a chance such as PROB30, or a chance and then one of the others.
fn Reader.spell_kind(edit self) -> Text {
  claim if succeeds { is_kind_from(@words, old @at, @at, result) }

  from = @at
  if codes.fits(@next_word(), "PROB##") { @at += 1 }
  _ = @accept("TEMPO") or @accept("INTER")
  if @at == from { fail @expected("a chance such as PROB30") }
  @words[from..@at].map(word => word.text).join(" ")
}
