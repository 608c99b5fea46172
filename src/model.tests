// Rolls generated drafts, and compares what they say before and after, half an hour at a time. The
// model has its own reader and a real calendar, and calls nothing of the program's but `roll_text`.
import ./draft { Problem }
import ./roll { roll_text }
import ./times { Stamp }

const hours_valid = 12

type Hour = Int where 0 <= it < hours_valid
type MonthLength = Int where 28 <= it <= 31

// The forecast starts at 18:00 on the month's last day, or on the day before it.
data Calendar { month_length: MonthLength, starts_on_last_day: Bool, uses_hour_24: Bool }

fn Calendar.first_day(self) -> Int {
  if @starts_on_last_day { @month_length } else { @month_length - 1 }
}

fn Calendar.stamp(self, hours: Int) -> Stamp {
  day = @first_day() + (18 + hours) / 24
  Stamp { day: if day > @month_length { 1 } else { day }, hour: (18 + hours) % 24 }
}

fn Calendar.start_text(self, hours: Int) -> Text {
  stamp = @stamp(hours)
  "{stamp.day.zero_pad(2)}{stamp.hour.zero_pad(2)}"
}

fn Calendar.end_text(self, hours: Int) -> Text {
  if hours == 6 and @uses_hour_24 { "{@first_day()}24" } else { @start_text(hours) }
}

// Reads DDHH or DDHHMM as minutes since the forecast's first start.
fn Calendar.minutes(self, text: Str) -> Int {
  number = text.pad_end(6, '0').to_int() else panic("a time isn't a number")
  day = if number / 10000 == 1 { @month_length + 1 } else { number / 10000 }
  ((day - @first_day()) * 24 + number / 100 % 100 - 18) * 60 + number % 100
}

table Kind | keyword: Str {
  from     | "FM"
  becoming | "BECMG"
  tempo    | "TEMPO"
  chance   | "PROB30"
}

table Whole | text: Str {
  fair      | "24010KT 9999 SCT030"
  clear     | "VRB02KT CAVOK"
  wet       | "18020KT 4000 -RA BR SCT008 BKN015"
  fog       | "00000KT 0200 FG"
}

table Part | text: Str {
  gale     | "30035KT"
  calm     | "00000KT"
  murk     | "1500"
  snow     | "SN"
  clearing | "9999 NSW"
  lowering | "OVC004"
  clear    | "CAVOK"
  storm    | "VRB30KT 0800 +TSRA BKN010CB"
}

table Separator | text: Str {
  same_line     | " "
  new_line      | "\n  "
  remark        | " RMK TEMPO as before\r\n"
  comment       | "\n# checked\n"
}

data Drawn {
  kind: Kind,
  hours: (Hour, Hour),
  half_past: Bool,
  whole: Whole,
  part: Part,
  separator: Separator,
}

fn draft_text(calendar: Calendar, opening: Whole, groups: [Drawn]) -> Text {
  var text = "EGLL {calendar.start_text(0)}/{calendar.end_text(hours_valid)} {opening.text}"
  for group in groups {
    (one, other) = group.hours
    start = calendar.start_text(min(one, other))
    end = calendar.end_text(max(one, other) + 1)
    text.add(group.separator.text)
    text.add(
      if group.kind is :from {
        "FM{start}{if group.half_past { "30" } else { "00" }} {group.whole.text}"
      } else {
        "{group.kind.keyword} {start}/{end} {group.part.text}"
      }
    )
  }

  text
}

// The words for each element. The opening line is read as an FM at the start of the validity.
data Said { kind: Kind, start: Int, end: Int, elements: Map<Text, Text> }

fn remark_at(line: Str) -> Int { line.find_bytes("RMK") else line.find('#') else line.size }

fn remarks_in(text: Str) -> List<Text> {
  text.lines().map(line => "{line[remark_at(line)..]}").filter(remark => not remark.is_empty())
}

fn element_name(word: Str) -> Str {
  if word.ends_with("KT") { return "wind" }
  if word.to_int() is not none { return "visibility" }
  if word.first_bytes(3) is "SCT" | "BKN" | "OVC" | "NSC" { "cloud" } else { "weather" }
}

fn read_groups(calendar: Calendar, text: Str) -> List<Said> {
  code =
    text.lines().map(line => line[..remark_at(line)]).join(" ").replace("CAVOK", "9999 NSW NSC")
  var groups = List<Said>()
  for word in code.words() {
    if word == "EGLL" or word.starts_with("FM") {
      time = if word == "EGLL" { 0 } else { calendar.minutes(word[2..]) }
      groups.push(Said { kind: :from, start: time, end: time, elements: Map() })
    } else if Kind.all.first_where(kind => kind.keyword == word) is some(kind) {
      groups.push(Said { kind, start: 0, end: 0, elements: Map() })
    } else {
      edit group = groups[groups.size - 1]
      if word.cut('/') is (start, some(end)) {
        group.start = calendar.minutes(start)
        group.end = if group.kind is :from { group.start } else { calendar.minutes(end) }
      } else {
        group.elements.get_or_insert(element_name(word), "").add(" {word}")
      }
    }
  }

  groups
}

fn overlaid(base: Map<Text, Text>, elements: Map<Text, Text>) -> Map<Text, Text> {
  var result = copy base
  for name, words in elements { result[name] = words }
  result.retain((_, words) => words != " NSW")
  result
}

// Whether an FM that's written after the period at this position begins during it, by `now`.
fn is_cut_short(groups: [Said], at: Size, now: Int) -> Bool {
  period = groups[at]
  groups[at + 1..].any(later => {
    later.kind is :from and period.start < later.start < period.end and later.start <= now
  })
}

// Returns what prevails, and then all that's possible. `fm_cuts` chooses between the two readings
// of a period that runs across an FM.
fn weather_at(written: [Said], now: Int, fm_cuts: Bool) -> List<(Kind, Map<Text, Text>)> {
  var groups = List<Said>()
  for at, group in written {
    if not (fm_cuts and is_cut_short(written, at, now)) { groups.push(group) }
  }

  var prevailing = Map<Text, Text>()
  for time in 0..=now by 30 {
    for group in groups {
      if group.kind is :becoming and group.end == time {
        prevailing = overlaid(prevailing, group.elements)
      }
    }

    for group in groups {
      if group.kind is :from and group.start == time {
        prevailing = overlaid(Map(), group.elements)
      }
    }
  }

  var weather: List<(Kind, Map<Text, Text>)> = [(:from, prevailing)]
  for group in groups {
    if group.start <= now < group.end {
      weather.push((group.kind, overlaid(prevailing, group.elements)))
    }
  }

  weather
}

test "every remaining hour has the same weather as before" (
  calendar: Calendar,
  opening: Whole,
  drawn: List<Drawn>,
  hour: Hour,
) {
  text = draft_text(calendar, opening, drawn)
  before = read_groups(calendar, text)
  start = hour * 60
  rolled = roll_text(text, calendar.stamp(hour)) catch Problem(problem) {
    expect problem.message.starts_with("this period runs across the FM")
    expect List.filled_by(before.size, at => is_cut_short(before, at, start)).has(true)
    return
  }

  after = read_groups(calendar, rolled.text)
  for now in start..hours_valid * 60 by 30 {
    for fm_cuts in [false, true] {
      expect weather_at(after, now, fm_cuts) == weather_at(before, now, fm_cuts)
    }
  }

  expect rolled.text.starts_with(
    "EGLL {calendar.start_text(hour)}/{calendar.end_text(hours_valid)} "
  )
  expect after[1..].all(group => group.start >= start and group.end > start)
  expect remarks_in(rolled.text) == remarks_in(text)
}

test "rolling in two steps says the same as rolling in one" (
  calendar: Calendar,
  opening: Whole,
  drawn: List<Drawn>,
  hours: (Hour, Hour),
) {
  text = draft_text(calendar, opening, drawn)
  early = calendar.stamp(min(hours.0, hours.1))
  late = calendar.stamp(max(hours.0, hours.1))

  // The test above covers the drafts that are refused.
  halfway = roll_text(text, early) catch Problem(_) { return }
  direct = roll_text(text, late) catch Problem(_) { return }
  expect read_groups(calendar, roll_text(halfway.text, late).text)
    == read_groups(calendar, direct.text)
  expect roll_text(direct.text, late).text == direct.text
}

test "a damaged draft is rolled or refused, and never crashes the program" (
  drawn: List<Drawn>,
  position: u16,
  new_byte: u8?,
  hour: Hour,
) {
  calendar = Calendar { month_length: 30, starts_on_last_day: true, uses_hour_24: true }
  var bytes = draft_text(calendar, :wet, drawn).into_bytes()
  at = Int(position) % bytes.size
  if new_byte is some(byte) { bytes[at] = byte } else { bytes.truncate(at) }
  _ = roll_text(bytes.utf8_lossy(), calendar.stamp(hour)) catch Problem(_) { return }
}
