// Rolls generated drafts, and compares what they say before and after. The model has its own reader
// and a real calendar, and calls nothing of the program's but `roll_text`.
import ./draft { Problem }
import ./roll { roll_text }
import ./times { Stamp }

const steps_valid = 12

type Step = Int where 0 <= it < steps_valid
type MonthLength = Int where 28 <= it <= 31
type DaysLeft = Int where 0 <= it <= 2

// The forecast starts at 18:00, on the month's last day or just before. Its times are an hour
// apart, or six hours if it's long.
data Calendar { month_length: MonthLength, days_left: DaysLeft, is_long: Bool }

fn Calendar.first_day(self) -> Int { @month_length - @days_left }

fn Calendar.stamp(self, step: Int) -> Stamp {
  hours = 18 + step * if @is_long { 6 } else { 1 }
  day = @first_day() + hours / 24
  Stamp { day: if day > @month_length { day - @month_length } else { day }, hour: hours % 24 }
}

fn Calendar.start_text(self, step: Int) -> Text {
  stamp = @stamp(step)
  "{stamp.day.zero_pad(2)}{stamp.hour.zero_pad(2)}"
}

fn Calendar.end_text(self, step: Int, uses_hour_24: Bool = false) -> Text {
  if uses_hour_24 and @stamp(step).hour == 0 {
    "{@stamp(step - 1).day.zero_pad(2)}24"
  } else {
    @start_text(step)
  }
}

// A month in which a draft can be read.
data Month { first_day: Int, length: Int }

// Reads DDHH or DDHHMM as minutes.
fn Month.minutes(self, text: Str) -> Int {
  number = text.pad_end(6, '0').to_int() else panic("a time isn't a number")
  day = number / 10000 + if number / 10000 < @first_day { @length } else { 0 }
  (day * 24 + number / 100 % 100) * 60 + number % 100
}

// A draft doesn't name its month, so it has to be right in each that has all of its days.
fn months_of(text: Str, first_day: Int) -> List<Month> {
  var months = List<Month>()
  for length in reverse 28..32 {
    months.push(Month { first_day, length })
    if names_day(text, length) { break }
  }

  months
}

fn names_day(text: Str, day: Int) -> Bool {
  code_in(text).words().any(word => {
    word.starts_with("FM{day}")
      or (is_period(word) and (word.starts_with("{day}") or word.contains("/{day}")))
  })
}

table Kind | keyword: Str {
  from     | "FM"
  becoming | "BECMG"
  tempo    | "TEMPO"
  chance   | "PROB30"
}

table Whole | text: Str {
  fair      | "24010KT 9999 SCT030"
  clear     | "VRB02KT CAVOK"
  wet       | "18020KT 4000 -RA BR SCT008 BKN015"
  fog       | "00000KT 0200 FG"
}

table Part | text: Str {
  gale     | "30035KT"
  calm     | "00000KT"
  murk     | "1500"
  snow     | "SN"
  clearing | "9999 NSW"
  lowering | "OVC004"
  clear    | "CAVOK"
  storm    | "VRB30KT 0800 +TSRA BKN010CB"
}

table Separator | text: Str {
  same_line     | " "
  new_line      | "\n  "
  remark        | " RMK TEMPO as before\r\n"
  comment       | "\n# checked\n"
}

data Drawn {
  kind: Kind,
  steps: (Step, Step),
  uses_hour_24: Bool,
  half_past: Bool,
  whole: Whole,
  part: Part,
  separator: Separator,
}

fn draft_text(calendar: Calendar, opening: Whole, groups: [Drawn]) -> Text {
  var text = "EGLL {calendar.start_text(0)}/{calendar.end_text(steps_valid)} {opening.text}"
  for group in groups {
    (one, other) = group.steps
    start = calendar.start_text(min(one, other))
    end = calendar.end_text(max(one, other) + 1, group.uses_hour_24)
    text.add(group.separator.text)
    text.add(
      if group.kind is :from {
        "FM{start}{if group.half_past { "30" } else { "00" }} {group.whole.text}"
      } else {
        "{group.kind.keyword} {start}/{end} {group.part.text}"
      }
    )
  }

  text
}

// The words for each element. The opening line is read as an FM at the start of the validity.
data Said { kind: Kind, start: Int, end: Int, elements: Map<Text, Text> }

fn remark_at(line: Str) -> Int { line.find_bytes("RMK") else line.find('#') else line.size }

fn remarks_in(text: Str) -> List<Text> {
  text.lines().map(line => "{line[remark_at(line)..]}").filter(remark => not remark.is_empty())
}

fn element_name(word: Str) -> Str {
  if word.ends_with("KT") { return "wind" }
  if word.to_int() is not none { return "visibility" }
  if word.first_bytes(3) is "SCT" | "BKN" | "OVC" | "NSC" { "cloud" } else { "weather" }
}

fn code_in(text: Str) -> Text { text.lines().map(line => line[..remark_at(line)]).join(" ") }

fn is_period(word: Str) -> Bool { word.size == 9 and word[4] == '/' }

fn read_groups(month: Month, text: Str) -> List<Said> {
  code = code_in(text).replace("CAVOK", "9999 NSW NSC")
  var groups = List<Said>()
  for word in code.words() {
    if word == "EGLL" or word.starts_with("FM") {
      time = if word == "EGLL" { 0 } else { month.minutes(word[2..]) }
      groups.push(Said { kind: :from, start: time, end: time, elements: Map() })
    } else if Kind.all.first_where(kind => kind.keyword == word) is some(kind) {
      groups.push(Said { kind, start: 0, end: 0, elements: Map() })
    } else {
      edit group = groups[groups.size - 1]
      if word.cut('/') is (start, some(end)) {
        group.start = month.minutes(start)
        group.end = if group.kind is :from { group.start } else { month.minutes(end) }
      } else {
        group.elements.get_or_insert(element_name(word), "").add(" {word}")
      }
    }
  }

  groups
}

fn overlaid(base: Map<Text, Text>, elements: Map<Text, Text>) -> Map<Text, Text> {
  var result = copy base
  for name, words in elements { result[name] = words }
  result.retain((_, words) => words != " NSW")
  result
}

// Whether an FM that's written after the period at this position begins during it, by `time`.
fn is_cut_short(groups: [Said], at: Size, time: Int) -> Bool {
  period = groups[at]
  groups[at + 1..].any(later => {
    later.kind is :from and period.start < later.start < period.end and later.start <= time
  })
}

// The other reading of a period that runs across an FM, in which it counts for nothing from then.
fn cut_short(written: [Said], time: Int) -> List<Said> {
  var groups = List<Said>()
  for at, group in written {
    if not is_cut_short(written, at, time) { groups.push(group) }
  }

  groups
}

// The weather can only differ from one of these times to the next.
fn turning_points(groups: [Said]) -> List<Int> {
  var times = groups.map(group => group.start) + groups.map(group => group.end)
  times.sort()
  times.dedup()
  times
}

fn prevailing_at(groups: [Said], now: Int) -> Map<Text, Text> {
  var prevailing = Map<Text, Text>()
  for time in turning_points(groups).filter(time => time <= now) {
    for group in groups {
      if group.kind is :becoming and group.end == time {
        prevailing = overlaid(prevailing, group.elements)
      }
    }

    for group in groups {
      if group.kind is :from and group.start == time {
        prevailing = overlaid(Map(), group.elements)
      }
    }
  }

  prevailing
}

// Returns what prevails, and then all that's possible.
fn weather_at(groups: [Said], now: Int) -> List<(Kind, Map<Text, Text>)> {
  prevailing = prevailing_at(groups, now)
  var weather: List<(Kind, Map<Text, Text>)> = [(:from, prevailing)]
  for group in groups {
    if group.start <= now < group.end {
      weather.push((group.kind, overlaid(prevailing, group.elements)))
    }
  }

  weather
}

// Whether the two readings could differ from `start` on. Each change is given an element of its
// own, so that it shows whatever its words are.
fn could_cutting_matter(written: [Said], start: Int) -> Bool {
  var marked = copy written
  for at, edit group in marked { group.elements["change {at}"] = "here" }
  cut = cut_short(marked, start)
  times = [start] + turning_points(marked).filter(time => time > start)
  times.any(now => weather_at(marked, now) != weather_at(cut, now))
}

fn does_month_matter(text: Str, months: [Month], start: Str) -> Bool {
  openings = months.map(month => prevailing_at(read_groups(month, text), month.minutes(start)))
  openings.any(opening => opening != openings[0])
}

// Expects the roll to be refused just when the draft is ambiguous, and otherwise to be faithful.
fn check_roll(calendar: Calendar, text: Str, step: Step) {
  start = calendar.start_text(step)
  months = months_of("{text}\nFM{start}", calendar.first_day())
  is_crossed = could_cutting_matter(read_groups(months[0], text), months[0].minutes(start))
  needs_month = does_month_matter(text, months, start)
  rolled = roll_text(text, calendar.stamp(step)) catch Problem(problem) {
    expect is_crossed or needs_month
    expect problem.message.contains(
      if is_crossed { "runs across the FM" } else { "depends on the month" }
    )
    return
  }

  expect not is_crossed and not needs_month
  for month in months {
    expect_same_weather(
      read_groups(month, text),
      read_groups(month, rolled.text),
      month.minutes(start),
    )
  }

  expect rolled.text.starts_with("EGLL {start}/{calendar.end_text(steps_valid)} ")
  expect remarks_in(rolled.text) == remarks_in(text)
}

fn expect_same_weather(before: [Said], after: [Said], start: Int) {
  expect after[0].start == start
  expect after[1..].all(group => group.start >= start and group.end > start)
  for now in turning_points(before + after).filter(time => time >= start) {
    expect weather_at(after, now) == weather_at(before, now)
    expect weather_at(cut_short(after, now), now) == weather_at(cut_short(before, now), now)
  }
}

test "every remaining hour has the same weather as before, unless the draft is ambiguous" (
  calendar: Calendar,
  opening: Whole,
  drawn: List<Drawn>,
  step: Step,
) {
  check_roll(calendar, draft_text(calendar, opening, drawn), step)
}

// Generated drafts seldom have three changes that touch or tie, so this tries them all.
test "so does every draft of three changes around a month's last midnight" {
  calendar = Calendar { month_length: 30, days_left: 0, is_long: false }
  changes = [
    "FM302300", "FM010000", "FM010030", "FM010100",
    "BECMG 3023/3024", "BECMG 3023/0100", "BECMG 3023/0101", "BECMG 0100/0101", "BECMG 0100/0102",
    "TEMPO 3023/3024", "TEMPO 3023/0101", "TEMPO 0100/0102",
  ]
  step = each(5..=8)
  first = each(changes)
  for second in changes {
    for third in changes {
      text = "EGLL 3018/0106 24010KT 9999\n{first} 01001KT 1000\n{second} 02002KT 2000\n{third} 03003KT 3000"
      check_roll(calendar, text, step)
    }
  }
}

test "rolling in two steps says the same as rolling in one" (
  calendar: Calendar,
  opening: Whole,
  drawn: List<Drawn>,
  steps: (Step, Step),
) {
  text = draft_text(calendar, opening, drawn)
  early = calendar.stamp(min(steps.0, steps.1))
  late = calendar.stamp(max(steps.0, steps.1))
  month = Month { first_day: calendar.first_day(), length: calendar.month_length }

  // The tests above cover the drafts that are refused.
  halfway = roll_text(text, early) catch Problem(_) { return }
  direct = roll_text(text, late) catch Problem(_) { return }
  expect read_groups(month, roll_text(halfway.text, late).text) == read_groups(month, direct.text)
  expect roll_text(direct.text, late).text == direct.text
}

test "a damaged draft is rolled or refused, and never crashes the program" (
  drawn: List<Drawn>,
  position: u16,
  new_byte: u8?,
  step: Step,
) {
  calendar = Calendar { month_length: 30, days_left: 0, is_long: false }
  var bytes = draft_text(calendar, :wet, drawn).into_bytes()
  at = Int(position) % bytes.size
  if new_byte is some(byte) { bytes[at] = byte } else { bytes.truncate(at) }
  _ = roll_text(bytes.utf8_lossy(), calendar.stamp(step)) catch Problem(_) { return }
}
