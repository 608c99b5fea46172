// Rolls generated drafts, and compares what they say before and after. The model has its own reader
// and a real calendar, and calls nothing of the program's but `roll_text`.
import ./draft { Problem }
import ./roll { Rolled, roll_text }
import ./samples { Calendar, Kind, Sample, Step, steps_valid }
import ./starts { Hours, Start }
import ./times { Stamp }

// A month in which a draft can be read.
data Month { first_day: Int, length: Int }

// Reads DDHH or DDHHMM as minutes.
fn Month.minutes(self, text: Str) -> Int {
  number = text.pad_end(6, '0').to_int() else panic("a time isn't a number")
  day = number / 10000 + if number / 10000 < @first_day { @length } else { 0 }
  (day * 24 + number / 100 % 100) * 60 + number % 100
}

// A draft doesn't name its month, so it has to be right in each that has all of its days.
fn months_of(text: Str, first_day: Int) -> List<Month> {
  var months = List<Month>()
  for length in reverse 28..32 {
    months.push(Month { first_day, length })
    if names_day(text, length) { break }
  }

  months
}

fn names_day(text: Str, day: Int) -> Bool {
  code_in(text).replace("=", "").words().any(word => {
    word.starts_with("FM{day}")
      or (is_temperature(word) and word.contains("/{day}"))
      or (is_period(word) and (word.starts_with("{day}") or word.contains("/{day}")))
  })
}

// The words for each element. The opening line is read as an FM at the start of the validity.
data Said { kind: Kind, start: Int, end: Int, elements: Map<Text, Text> }

fn lines_in(text: Str) -> List<Text> {
  text.replace("\r\n", "\n").replace("\r", "\n").lines().map(line => "{line}")
}

fn remark_at(line: Str) -> Int {
  min(line.find_bytes("RMK") else line.size, line.find('#') else line.size)
}

fn remarks_in(text: Str) -> List<Text> {
  lines_in(text).map(line => "{line[remark_at(line)..]}").filter(remark => not remark.is_empty())
}

fn code_in(text: Str) -> Text {
  lines_in(text).map(line => line[..remark_at(line)]).join(" ")
}

fn is_period(word: Str) -> Bool { word.size == 9 and word[4] == '/' }

fn is_temperature(word: Str) -> Bool { word.has('/') and word.ends_with("Z") }

// Returns the temperatures for `start` or later, in their order.
fn temperatures_from(month: Month, text: Str, start: Int) -> List<Text> {
  code = code_in(text).replace("=", "")
  code.words().filter_map(word => {
    is_wanted = is_temperature(word) and month.minutes(word.last_bytes(5).first_bytes(4)) >= start
    if is_wanted { "{word}" } else { none }
  })
}

// The whole miles of 1 1/2SM are a number, and so are taken for visibility too.
fn element_name(word: Str) -> Str {
  if word.starts_with("WS") { return "shear" }
  if ["KT", "MPS", "KMH"].any(unit => word.ends_with(unit)) { return "wind" }
  if word.to_int() is not none or word.ends_with("SM") { return "visibility" }
  is_cloud = ["FEW", "SCT", "BKN", "OVC", "VV", "NSC", "SKC"].any(start => word.starts_with(start))
  if is_cloud { "cloud" } else { "weather" }
}

fn read_groups(month: Month, text: Str) -> List<Said> {
  code = code_in(text).replace("CAVOK", "9999 NSW NSC").replace("=", "")
  var groups = List<Said>(), keywords = List<Text>()
  for word in code.words() {
    if word.starts_with("FM") or (groups.is_empty() and is_period(word)) {
      time = month.minutes(word.trim_prefix("FM").cut('/').0)
      groups.push(Said { kind: :from, start: time, end: time, elements: Map() })
    } else if is_period(word) {
      keyword = keywords.join(" ")
      kind =
        Kind.all.first_where(kind => kind.keyword == keyword) else panic("a period has no kind")
      groups.push(Said {
        kind,
        start: month.minutes(word[..4]),
        end: month.minutes(word[5..]),
        elements: Map(),
      })

      keywords.clear()
    } else if word is "BECMG" | "TEMPO" | "INTER" | "PROB30" | "PROB40" {
      keywords.push(word)
    } else if not groups.is_empty() and not is_temperature(word) {
      groups[groups.size - 1].elements.get_or_insert(element_name(word), "").add(" {word}")
    }
  }

  groups
}

fn overlaid(base: Map<Text, Text>, elements: Map<Text, Text>) -> Map<Text, Text> {
  var result = copy base
  for name, words in elements { result[name] = words }
  result.retain((_, words) => words != " NSW")
  result
}

// Whether an FM that's written after the period at this position begins during it, by `time`.
fn is_cut_short(groups: [Said], at: Size, time: Int) -> Bool {
  period = groups[at]
  groups[at + 1..].any(later => {
    later.kind is :from and period.start < later.start < period.end and later.start <= time
  })
}

// The other reading of a period that runs across an FM, in which it counts for nothing from then.
fn cut_short(written: [Said], time: Int) -> List<Said> {
  var groups = List<Said>()
  for at, group in written {
    if not is_cut_short(written, at, time) { groups.push(group) }
  }

  groups
}

// The weather can only differ from one of these times to the next.
fn turning_points(groups: [Said]) -> List<Int> {
  var times = groups.map(group => group.start) + groups.map(group => group.end)
  times.sort()
  times.dedup()
  times
}

fn prevailing_at(groups: [Said], now: Int) -> Map<Text, Text> {
  var prevailing = Map<Text, Text>()
  for time in turning_points(groups).filter(time => time <= now) {
    for group in groups {
      if group.kind is :becoming and group.end == time {
        prevailing = overlaid(prevailing, group.elements)
      }
    }

    for group in groups {
      if group.kind is :from and group.start == time {
        prevailing = overlaid(Map(), group.elements)
      }
    }
  }

  prevailing
}

// Returns what prevails, and then all that's possible.
fn weather_at(groups: [Said], now: Int) -> List<(Kind, Map<Text, Text>)> {
  prevailing = prevailing_at(groups, now)
  var weather: List<(Kind, Map<Text, Text>)> = [(:from, prevailing)]
  for group in groups {
    if group.start <= now < group.end {
      weather.push((group.kind, overlaid(prevailing, group.elements)))
    }
  }

  weather
}

// Whether the two readings could differ from `start` on. Each change is given an element of its
// own, so that it shows whatever its words are.
fn could_cutting_matter(written: [Said], start: Int) -> Bool {
  var marked = copy written
  for at, edit group in marked { group.elements["change {at}"] = "here" }
  cut = cut_short(marked, start)
  times = [start] + turning_points(marked).filter(time => time > start)
  times.any(now => weather_at(marked, now) != weather_at(cut, now))
}

fn does_month_matter(text: Str, months: [Month], start: Str) -> Bool {
  openings = months.map(month => prevailing_at(read_groups(month, text), month.minutes(start)))
  openings.any(opening => opening != openings[0])
}

// Reads down the draft, and says of each remark whether the roll disturbs what it follows.
fn remarks_in_doubt(month: Month, text: Str, start: Int) -> List<Bool> {
  groups = read_groups(month, text)
  var doubts = List<Bool>(), is_disturbed = false, changes_begun = 0, previous = ""
  for line in lines_in(text) {
    code = code_in(line)
    for word in code.words() {
      has_keyword = ["FM", "BECMG", "TEMPO", "INTER", "PROB"].any(key => word.starts_with(key))
      if previous.is_empty() {
        is_disturbed = prevailing_at(groups, start) != overlaid(Map(), groups[0].elements)
      } else if has_keyword and not previous.starts_with("PROB") {
        changes_begun += 1
        is_disturbed = groups[changes_begun].end <= start
      } else if temperatures_from(month, word, start) != temperatures_from(month, word, 0) {
        is_disturbed = true
      }

      previous = word
    }

    if remark_at(line) < line.size { doubts.push(is_disturbed) }
  }

  doubts
}

fn lines_in_doubt(rolled_text: Str, doubts: [Bool]) -> List<Int> {
  var line_numbers = List<Int>(), remarks_seen = 0
  for at, line in lines_in(rolled_text) {
    if remark_at(line) == line.size { continue }
    if doubts[remarks_seen] { line_numbers.push(at + 1) }
    remarks_seen += 1
  }

  line_numbers
}

// Expects the roll to be refused just when the draft is ambiguous, and otherwise to be faithful.
fn check_roll(calendar: Calendar, text: Str, step: Step) {
  start = calendar.start_text(step)

  // A day that's typed as the new start is taken on trust, so it too rules out the months that lack
  // it.
  start_day = calendar.stamp(step).day
  months = months_of(text, calendar.first_day()).filter(month => month.length >= start_day)

  is_crossed = could_cutting_matter(read_groups(months[0], text), months[0].minutes(start))
  needs_month = does_month_matter(text, months, start)
  rolled = roll_text(text, :at(calendar.stamp(step))) catch Problem(problem) {
    expect is_crossed or needs_month
    expect problem.message.contains(
      if is_crossed { "runs across the FM" } else { "depends on the month" }
    )
    return
  }

  expect not is_crossed and not needs_month
  for month in months {
    expect_same_weather(
      read_groups(month, text),
      read_groups(month, rolled.text),
      month.minutes(start),
    )

    doubts = remarks_in_doubt(month, text, month.minutes(start))
    expect rolled.warning_lines == lines_in_doubt(rolled.text, doubts)

    kept = temperatures_from(month, text, month.minutes(start))
    expect temperatures_from(month, rolled.text, 0) == kept

    dropped = temperatures_from(month, text, 0).size - kept.size
    expect rolled.summary.ends_with(match dropped {
      0 => " clipped"
      1 => " clipped, 1 temperature dropped"
      else => " clipped, {dropped} temperatures dropped"
    })
  }

  // All that's above the validity is kept, and so is the = if there is one.
  end = calendar.end_text(steps_valid)
  above = text.cut_text("{calendar.start_text(0)}/{end}").0
  expect rolled.text.starts_with("{above}{start}/{end}")
  expect code_in(rolled.text).trim().cut('=').1 == code_in(text).trim().cut('=').1
  expect remarks_in(rolled.text) == remarks_in(text)
}

fn expect_same_weather(before: [Said], after: [Said], start: Int) {
  expect after[0].start == start
  expect after[1..].all(group => group.start >= start and group.end > start)
  for now in turning_points(before + after).filter(time => time >= start) {
    expect weather_at(after, now) == weather_at(before, now)
    expect weather_at(cut_short(after, now), now) == weather_at(cut_short(before, now), now)
  }
}

test "every remaining hour has the same weather as before, unless the draft is ambiguous" (
  sample: Sample,
  step: Step,
) {
  check_roll(sample.calendar, sample.written().text, step)
}

// Generated drafts seldom have three changes that touch or tie, so this tries them all.
test "every draft of three changes around a month's last midnight rolls as the model says" {
  calendar = Calendar { month_length: 30, days_left: 0, is_long: false }
  changes = [
    "FM302300", "FM010000", "FM010030", "FM010100",
    "BECMG 3023/3024", "BECMG 3023/0100", "BECMG 3023/0101", "BECMG 0100/0101", "BECMG 0100/0102",
    "TEMPO 3023/3024", "TEMPO 3023/0101", "TEMPO 0100/0102",
  ]
  step = each(5..=8)
  first = each(changes)
  for second in changes {
    for third in changes {
      text = "EGLL 3018/0106 24010KT 9999"
        + "\n{first} 01001KT 1000\n{second} 02002KT 2000\n{third} 03003KT 3000"
      check_roll(calendar, text, step)
    }
  }
}

test "two changes with temperatures around a month's last midnight roll as the model says" {
  calendar = Calendar { month_length: 30, days_left: 0, is_long: false }
  (step, upper_time, lower_time) = (each(5..=7), each("3023", "0100", "0106"), each("0100", "3106"))
  changes = ["FM010000", "BECMG 3023/3024", "BECMG 3023/0100", "TEMPO 3023/0101"]
  for upper in changes {
    for lower in changes {
      text = "EGLL 3018/0106 24010KT 9999"
        + "\n{upper} 01001KT 1000 WS010/01031KT TX01/{upper_time}Z"
        + "\n{lower} 01001KT 1000 TNM02/{lower_time}Z="
      check_roll(calendar, text, step)
      check_roll(calendar, text.replace("TNM02", "WS020/02032KT TNM02"), step)
    }
  }
}

test "rolling in two steps says the same as rolling in one" (sample: Sample, steps: (Step, Step)) {
  calendar = sample.calendar
  text = sample.written().text
  early = calendar.stamp(min(steps.0, steps.1))
  late = calendar.stamp(max(steps.0, steps.1))
  month = Month { first_day: calendar.first_day(), length: calendar.month_length }

  // The tests above cover the drafts that are refused.
  halfway = roll_text(text, :at(early)) catch Problem(_) { return }
  direct = roll_text(text, :at(late)) catch Problem(_) { return }
  twice = roll_text(halfway.text, :at(late))
  expect read_groups(month, twice.text) == read_groups(month, direct.text)
  expect temperatures_from(month, twice.text, 0) == temperatures_from(month, direct.text, 0)
  expect roll_text(direct.text, :at(late)).text == direct.text
}

// Counts the hours one by one from the draft's start. Returns none on reaching its end.
fn counted_on(month: Month, calendar: Calendar, hours: Int) -> Stamp? {
  var day = month.first_day, hour = calendar.stamp(0).hour
  for _ in 0..hours {
    hour = (hour + 1) % 24
    if hour == 0 { day = day % month.length + 1 }
    if (Stamp { day, hour }) == calendar.stamp(steps_valid) { return none }
  }

  Stamp { day, hour }
}

type Outcome = rolled(Rolled) | refused(Problem)

fn outcome(text: Str, start: Start) -> Outcome {
  :rolled(roll_text(text, start) catch Problem(problem) { return :refused(problem) })
}

test "a roll by hours is the roll to the day and hour that they come to in every month" (
  sample: Sample,
  step: Step,
  any_hours: Hours,
) {
  calendar = sample.calendar
  text = sample.written().text
  months = months_of(text, calendar.first_day())

  // Few numbers up to 999 are within a sample's validity, so these try its steps too.
  for hours in [step, step * 6, step * 6 + 6, any_hours] {
    stamps = months.map(month => counted_on(month, calendar, hours))
    if stamps[0] is some(stamp) and stamps.all(other => other == stamp) {
      expect outcome(text, :hours_on(hours)) == outcome(text, :at(stamp))
    } else {
      is_past_end = stamps.all(stamp => stamp is none)
      reason = if is_past_end {
        "isn't within the validity"
      } else {
        "depends on whether the month"
      }

      expect outcome(text, :hours_on(hours)) is :refused(problem)
        and problem.message.contains(reason)
    }
  }
}

test "a damaged draft is rolled or refused, and never crashes the program" (
  sample: Sample,
  position: u16,
  new_byte: u8?,
  step: Step,
) {
  var bytes = sample.written().text.into_bytes()
  at = Int(position) % bytes.size
  if new_byte is some(byte) { bytes[at] = byte } else { bytes.truncate(at) }
  _ = outcome(bytes.utf8_lossy(), :at(sample.calendar.stamp(step)))
  _ = outcome(bytes.utf8_lossy(), :hours_on(step * 6))
}
