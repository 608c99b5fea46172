// Writes drafts from generated values, in every form that README.md allows. What each word means is
// given here beside it, so no reader is needed to know what a sample says.
import ./conditions { Elements }
import ./times { Stamp }

pub const steps_valid = 12

pub type Step = Int where 0 <= it < steps_valid
type StepOrEnd = Int where 0 <= it <= steps_valid
type MonthLength = Int where 28 <= it <= 31
type DaysLeft = Int where 0 <= it <= 2

// The forecast starts at 18:00, on the month's last day or just before. Its times are an hour
// apart, or six hours if it's long.
pub data Calendar { month_length: MonthLength, days_left: DaysLeft, is_long: Bool }

pub fn Calendar.first_day(self) -> Int { @month_length - @days_left }

pub fn Calendar.stamp(self, step: Int) -> Stamp {
  hours = 18 + step * if @is_long { 6 } else { 1 }
  day = @first_day() + hours / 24
  Stamp { day: if day > @month_length { day - @month_length } else { day }, hour: hours % 24 }
}

pub fn Calendar.start_text(self, step: Int) -> Text {
  stamp = @stamp(step)
  "{stamp.day.zero_pad(2)}{stamp.hour.zero_pad(2)}"
}

pub fn Calendar.end_text(self, step: Int, uses_hour_24: Bool = false) -> Text {
  if uses_hour_24 and @stamp(step).hour == 0 {
    "{@stamp(step - 1).day.zero_pad(2)}24"
  } else {
    @start_text(step)
  }
}

pub table Heading | text: Str                   | remark: Str {
  bare            | "EGLL"                      | ""
  plain           | "TAF EGLL"                  | ""
  amended         | "TAF AMD EGLL 271700Z"      | ""
  corrected       | "COR\n  EGLL 271700Z"       | ""
  marked          | "\u{feff}EGLL"              | ""
  noted           | "RMK night shift\nTAF EGLL" | "RMK night shift"
}

pub table Kind | keyword: Str {
  from         | "FM"
  becoming     | "BECMG"
  tempo        | "TEMPO"
  inter        | "INTER"
  chance       | "PROB30"
  chance_tempo | "PROB30 TEMPO"
  chance_inter | "PROB40 INTER"
}

// All of the weather, as the opening line or an FM gives it.
pub table Whole | text: Str                           | wind: Str    | visibility: Str | weather: Str | cloud: Str      | shear: Str {
  fair          | "24010KT 9999 SCT030"               | "24010KT"    | "9999"          | "NSW"        | "SCT030"        | ""
  clear         | "VRB02KT CAVOK"                     | "VRB02KT"    | "9999"          | "NSW"        | "NSC"           | ""
  wet           | "18020KT 4000 -RA BR SCT008 BKN015" | "18020KT"    | "4000"          | "-RA BR"     | "SCT008 BKN015" | ""
  fog           | "00000KT 0200 FG"                   | "00000KT"    | "0200"          | "FG"         | ""              | ""
  miles         | "27015G25KT P6SM SKC"               | "27015G25KT" | "P6SM"          | "NSW"        | "SKC"           | ""
  shuffled      | "VV/// 1_1/2SM FZFG 09004MPS"       | "09004MPS"   | "1 1/2SM"       | "FZFG"       | "VV///"         | ""
  sheared       | "18012KT WS020/22055KT 5SM OVC025"  | "18012KT"    | "5SM"           | "NSW"        | "OVC025"        | "WS020/22055KT"
  clear_sheared | "VRB02KT CAVOK WS015/19045KT"       | "VRB02KT"    | "9999"          | "NSW"        | "NSC"           | "WS015/19045KT"
}

// Some of the weather. An element that isn't named is empty.
pub table Part | text: Str                     | wind: Str  | visibility: Str | weather: Str | cloud: Str         | shear: Str {
  gale         | "30035KT"                     | "30035KT"  | ""              | ""           | ""                 | ""
  calm         | "00000KMH"                    | "00000KMH" | ""              | ""           | ""                 | ""
  murk         | "1500"                        | ""         | "1500"          | ""           | ""                 | ""
  snow         | "SN"                          | ""         | ""              | "SN"         | ""                 | ""
  clearing     | "9999 NSW"                    | ""         | "9999"          | "NSW"        | ""                 | ""
  lowering     | "OVC004"                      | ""         | ""              | ""           | "OVC004"           | ""
  clear        | "CAVOK"                       | ""         | "9999"          | "NSW"        | "NSC"              | ""
  storm        | "VRB30KT 0800 +TSRA BKN010CB" | "VRB30KT"  | "0800"          | "+TSRA"      | "BKN010CB"         | ""
  haze         | "2_1/4SM HZ"                  | ""         | "2 1/4SM"       | "HZ"         | ""                 | ""
  dense        | "M1/4SM VV001"                | ""         | "M1/4SM"        | ""           | "VV001"            | ""
  showers      | "FEW020TCU VCSH BKN100 10SM"  | ""         | "10SM"          | "VCSH"       | "FEW020TCU BKN100" | ""
  lifting      | "NSC"                         | ""         | ""              | ""           | "NSC"              | ""
  aloft        | "WS005/20060KT"               | ""         | ""              | ""           | ""                 | "WS005/20060KT"
  squall       | "WS010/VRB20G30MPS 27012MPS"  | "27012MPS" | ""              | ""           | ""                 | "WS010/VRB20G30MPS"
}

fn if_named(words: Str) -> Text? {
  if words.is_empty() { none } else { words }
}

pub fn Part.elements(self) -> Elements {
  Elements {
    wind: if_named(@wind),
    visibility: if_named(@visibility),
    weather: if_named(@weather),
    cloud: if_named(@cloud),
    shear: if_named(@shear),
  }
}

// What comes between two words, and the remarks that are in it, one on each line.
pub table Gap | text: Str                             | remark: Str {
  space       | " "                                   | ""
  tab         | " \t"                                 | ""
  new_line    | "\n  "                                | ""
  blank_line  | "\r\n \r\n"                           | ""
  carriage    | "\r\t"                                | ""
  noted       | " RMK TEMPO as before\r\n"            | "RMK TEMPO as before"
  coded       | "\tRMK FM010600 3018/0124 SN= # é \n" | "RMK FM010600 3018/0124 SN= # é "
  bare        | "  RMK\n"                             | "RMK"
  comment     | "\n# checked\n"                       | "# checked"
  hashed      | " #BECMG RMK\r"                       | "#BECMG RMK"
  stacked     | "\nRMK as low as\n\n # ask\n"         | "RMK as low as\n# ask"
}

fn Gap.has_rmk(self) -> Bool { @remark.starts_with("RMK") }

pub table Ending | text: Str           | remark: Str {
  bare           | ""                  | ""
  line           | "\n"                | ""
  sign           | "=\n"               | ""
  spaced         | " ="                | ""
  own_line       | "\r\n=\r\n"         | ""
  noted          | "= RMK next at 06Z" | "RMK next at 06Z"
  touching       | "=#end\n"           | "#end"
  below          | " RMK last\n="      | "RMK last"
}

pub table Extreme | text: Str {
  warm            | "TX14"
  cool            | "TN05"
  frozen          | "TXM01"
  bitter          | "TNM12"
}

// A temperature, with the gap that comes before it.
pub data DrawnTemperature { extreme: Extreme, step: StepOrEnd, gap: Gap }

pub fn DrawnTemperature.word(self, calendar: Calendar) -> Text {
  "{@extreme.text}/{calendar.start_text(@step)}Z"
}

// `gaps` come before a group's words in turn, so it can wrap anywhere. Once they run out, it's
// spaces.
pub data DrawnChange {
  kind: Kind,
  steps: (Step, Step),
  uses_hour_24: Bool,
  half_past: Bool,
  whole: Whole,
  part: Part,
  gaps: List<Gap>,
  temperatures: List<DrawnTemperature>,
}

pub fn DrawnChange.first_step(self) -> Int { min(@steps.0, @steps.1) }

pub fn DrawnChange.end_step(self) -> Int { max(@steps.0, @steps.1) + 1 }

fn DrawnChange.words(self, calendar: Calendar) -> Text {
  start = calendar.start_text(@first_step())
  if @kind is :from {
    return "FM{start}{if @half_past { "30" } else { "00" }} {@whole.text}"
  }

  "{@kind.keyword} {start}/{calendar.end_text(@end_step(), @uses_hour_24)} {@part.text}"
}

pub data Sample {
  calendar: Calendar,
  heading: Heading,
  opening: Whole,
  opening_gaps: List<Gap>,
  opening_temperatures: List<DrawnTemperature>,
  changes: List<DrawnChange>,
  ending: Ending,
}

pub fn Sample.temperatures(self) -> List<DrawnTemperature> {
  @opening_temperatures + @changes.flat_map(change => change.temperatures)
}

// A word with which a group goes on below an RMK remark.
pub data Stray { line_number: Int, word: Text }

pub data Written { text: Text = "", remarks: List<Text> = [], strays: List<Stray> = [] }

fn Written.add(edit self, text: Str, remarks: Str) {
  @text.add(text)
  for remark in remarks.lines() { @remarks.push(remark) }
}

// Returns the number of the line on which the text ends.
pub fn last_line_number(text: Str) -> Int {
  1 + text.count("\r") + text.count("\n") - text.count("\r\n")
}

// Adds a group, or the rest of one that has begun. An underscore stands for the space inside a word
// such as 1 1/2SM.
fn Written.add_group(edit self, words: Str, gaps: [Gap], has_begun: Bool, moves_rmk: Bool) {
  var moved = List<Gap>()
  for at, code in words.words().list() {
    word = code.replace("_", " ")
    gap = gaps.get(at) else :space
    is_stray = gap.has_rmk() and (has_begun or at > 0)
    if is_stray and moves_rmk {
      moved.push(gap)
      @add("\n{word}", "")
    } else {
      @add(gap.text + word, gap.remark)
      if is_stray {
        @strays.push(Stray { line_number: last_line_number(@text), word })
      }
    }
  }

  for gap in moved { @add(gap.text, gap.remark) }
}

fn Written.add_temperatures(edit self, temperatures: [DrawnTemperature], calendar: Calendar) {
  for temperature in temperatures {
    @add(temperature.gap.text + temperature.word(calendar), temperature.gap.remark)
  }
}

// An RMK remark that's drawn inside a group is moved below its end, unless `moves_rmk` is false.
pub fn Sample.written(self, moves_rmk: Bool = true) -> Written {
  var written = Written {}
  written.add(@heading.text, @heading.remark)
  validity = "{@calendar.start_text(0)}/{@calendar.end_text(steps_valid)}"
  written.add_group("{validity} {@opening.text}", @opening_gaps, has_begun: true, moves_rmk)
  written.add_temperatures(@opening_temperatures, @calendar)
  for change in @changes {
    written.add_group(change.words(@calendar), change.gaps, has_begun: false, moves_rmk)
    written.add_temperatures(change.temperatures, @calendar)
  }

  written.add(@ending.text, @ending.remark)
  written
}
