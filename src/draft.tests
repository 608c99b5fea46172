import ./samples { Calendar, DrawnChange, Sample, Whole }

const heading = "TAF EGLL 301700Z 3018/0124 24010KT 9999 SCT030\n"

// Reads a draft that has a mistake, and returns what the forecaster is told.
fn complaint(text: Str) -> Text {
  _ = read_draft(text) catch problem { return "{problem.line_number}: {problem.message}" }
  "no complaint"
}

fn hour(day: Int, hour_of_day: Int) -> times.Time { ((day - 1) * 24 + hour_of_day) * 60 }

test "every kind of change is read, across a month's end" {
  draft = read_draft(
    heading + """
      BECMG 3020/3022 30015KT
      PROB30 TEMPO 3023/0102 4000
        RA BR
      FM010630 VRB02KT CAVOK=
      """
  )
  expect draft.station == "EGLL"
  expect draft.forecast.validity == Period { start: hour(30, 18), end: hour(32, 24) }
  expect draft.forecast.opening.text() == "24010KT 9999 SCT030"
  expect draft.change_groups.map(group => group.line_number) == [2, 3, 5]

  [gradual, spell, replacement] = draft.forecast.changes else panic("expected three changes")
  expect gradual
    == :gradual(Period { start: hour(30, 20), end: hour(30, 22) }, Elements { wind: "30015KT" })
  rain = Elements { visibility: "4000", weather: "RA BR" }
  expect spell == :spell(Period { start: hour(30, 23), end: hour(32, 2) }, "PROB30 TEMPO", rain)
  calm = Conditions { wind: "VRB02KT", visibility: "9999", weather: "NSW", cloud: "NSC", shear: "" }
  expect replacement == :replacement(hour(32, 6) + 30, calm)
}

test "the heading needs only an airport and a validity" {
  start = each("LHR", "TAF LHR", "TAF AMD LHR", "TAF COR LHR 301700Z", "# note\nTAF\nLHR")
  expect read_draft("{start} 3018/0124 24010KT CAVOK").station == "LHR"
}

test "a mistake in the heading is named, with its line" {
  expect complaint("") == "1: expected an airport such as EGLL, but found the end of the draft"
  expect complaint("TAF 3018/0124") == `1: expected an airport such as EGLL, but found "3018/0124"`
  expect complaint("EGLL\n3018-0124")
    == `2: expected a period such as 3018/0106, but found "3018-0124"`
  expect complaint("EGLL 3018/3018") == "1: 3018/3018 doesn't end after it starts"
  expect complaint("EGLL 3018/0124") == "1: no conditions follow this time"
  expect complaint("EGLL 3018/0124 9999") == "1: the opening line and each FM have to give the wind"
}

table BadChange | text: Str                                        | message: Str {
  unknown       | "TEMP0 3020/3022 RA"                             | `"TEMP0" isn't wind, visibility, weather or cloud; a remark begins with RMK or #`
  conflict      | "BECMG 3020/3022 4000 3000"                      | `"3000" conflicts with the visibility given before it`
  partial       | "FM302000 24010KT"                               | "the opening line and each FM have to give the visibility"
  empty         | "BECMG 3020/3022\nTEMPO 3020/3022 RA"            | "no conditions follow this time"
  no_period     | "TEMPO RA"                                       | `expected a period such as 3018/0106, but found "RA"`
  no_minutes    | "FM3020 24010KT CAVOK"                           | `expected a time such as FM301830, but found "FM3020"`
  bad_chance    | "PROB3 3020/3022 RA"                             | `expected a chance such as PROB30, but found "PROB3"`
  chance_becmg  | "PROB30 BECMG 3020/3022 RA"                      | `expected a period such as 3018/0106, but found "BECMG"`
  backward      | "TEMPO 0102/3022 RA"                             | "0102/3022 doesn't end after it starts"
  early         | "TEMPO 3017/3022 RA"                             | "3017/3022 isn't within the forecast's validity"
  late          | "BECMG 0122/0201 RA"                             | "0122/0201 isn't within the forecast's validity"
  day_before    | "FM292000 24010KT CAVOK"                         | "FM292000 isn't within the forecast's validity"
  bad_shear     | "TEMPO 3020/3022 WS20/27045KT"                   | `expected wind shear such as WS020/27045KT, but found "WS20/27045KT"`
  second_shear  | "TEMPO 3020/3022 WS020/27045KT RA WS020/27045KT" | `"WS020/27045KT" conflicts with the wind shear given before it`
  hour_24       | "TX14/3024Z"                                     | `expected a temperature such as TX14/1515Z, but found "TX14/3024Z"`
  early_minimum | "TN05/3017Z"                                     | "TN05/3017Z isn't within the forecast's validity"
  late_maximum  | "TX14/0201Z"                                     | "TX14/0201Z isn't within the forecast's validity"
  goes_on       | "TX14/3020Z RA"                                  | `expected a temperature, a change or the final = after TX14/3020Z, but found "RA"`
  before_period | "TEMPO TX14/3020Z 3020/3022 RA"                  | `expected a period such as 3018/0106, but found "TX14/3020Z"`
  after_sign    | "= TX14/3020Z"                                   | `expected only remarks after the =, but found "TX14/3020Z"`
  second_draft  | "= TAF EGKK"                                     | `expected only remarks after the =, but found "TAF"`
}

test "a mistake in a change or a temperature is named, with its line" {
  bad = each(BadChange.all)
  expect complaint(heading + bad.text) == "2: {bad.message}"
}

test "icing, turbulence and pressure are refused" {
  word = each("620304", "530005", "QNH2992INS", "Q1013")
  expect complaint(heading + word).starts_with("2: \"{word}\" isn't wind")
}

test "a change can't end at 0100 if the draft names a day after its validity's last" {
  day = each(28..=30)
  late = "\nTEMPO {day}22/0100 RA\n"
  outside = "2: {day}22/0100 isn't within the forecast's validity"
  expect complaint("EGLL {day}18/{day}24 24010KT CAVOK{late}") == "no complaint"
  expect complaint("EGLL {day}18/{day + 1}00 24010KT CAVOK{late}") == outside
  expect complaint("EGLL {day}18/{day}24 24010KT CAVOK{late}TEMPO {day}20/{day + 1}00 SN")
    == outside
}

test "a temperature that comes before its group is whole is named, with its line" {
  too_soon = `"TX14/3020Z" ends the group before it too soon`
  expect complaint(heading + "BECMG 3020/3022\nTX14/3020Z\n30015KT")
    == "3: {too_soon}: no conditions follow this time"
  expect complaint("EGLL 3018/0124 24010KT\nTX14/3020Z\n9999")
    == "2: {too_soon}: the opening line and each FM have to give the visibility"
}

expect complaint(heading + "TN05/3018Z TX14/0200Z") == "no complaint"

test "a temperature can't be at 0100 if the draft names a day after its validity's last" {
  day = each(28..=30)
  text = "EGLL {day}18/{day}24 24010KT CAVOK\nTN05/0100Z\n"
  outside = "2: TN05/0100Z isn't within the forecast's validity"
  expect complaint(text) == "no complaint"
  expect complaint(text.replace("0100Z", "0101Z")) == outside.replace("0100Z", "0101Z")
  expect complaint(text + each("TEMPO {day}20/{day + 1}00 SN", "TX09/{day + 1}00Z")) == outside
}

test "a temperature's day can put a change outside the validity" {
  expect complaint("EGLL 3018/3024 24010KT CAVOK\nTEMPO 3022/0100 RA\nTN05/3100Z")
    == "2: 3022/0100 isn't within the forecast's validity"
}

test "a change outside the validity is reported before a temperature that's above it" {
  expect complaint(heading + "TN05/3017Z\nTEMPO 3017/3022 RA")
    == "3: 3017/3022 isn't within the forecast's validity"
}

fn conditions_of(whole: Whole) -> Conditions {
  Conditions {
    wind: whole.wind,
    visibility: whole.visibility,
    weather: whole.weather,
    cloud: whole.cloud,
    shear: whole.shear,
  }
}

// A day before the first is in the next month, which begins on the 32nd.
fn time_of(calendar: Calendar, step: Int, uses_hour_24: Bool = false) -> times.Time {
  digits = calendar.end_text(step, uses_hour_24).to_int() else panic("a time isn't a number")
  day = digits / 100
  hour(if day < calendar.first_day() { day + 31 } else { day }, digits % 100)
}

fn change_of(drawn: DrawnChange, calendar: Calendar) -> Change {
  start = time_of(calendar, drawn.first_step())
  period = Period { start, end: time_of(calendar, drawn.end_step(), drawn.uses_hour_24) }
  match drawn.kind {
    :from => :replacement(start + if drawn.half_past { 30 } else { 0 }, conditions_of(drawn.whole))
    :becoming => :gradual(period, drawn.part.elements())
    else => :spell(period, drawn.kind.keyword, drawn.part.elements())
  }
}

// The check before saving relies on this reader, so it can't notice a slip in it.
test "a draft is read as exactly what it was written from" (sample: Sample) {
  calendar = sample.calendar
  written = sample.written()
  draft = read_draft(written.text)
  expect draft.station == "EGLL"
  expect draft.forecast.validity
    == Period { start: time_of(calendar, 0), end: time_of(calendar, samples.steps_valid) }
  expect draft.forecast.opening == conditions_of(sample.opening)
  expect draft.change_groups.map(group => group.change)
    == sample.changes.map(drawn => change_of(drawn, calendar))
  expect draft.forecast.temperatures == sample.temperatures().map(temperature => {
    Temperature { word: temperature.word(calendar), time: time_of(calendar, temperature.step) }
  })

  expect draft.layout.remark_texts().map(remark => "{remark}") == written.remarks
}
