import ./rolling { rolled, stamp }
import ./samples { Sample, Step }

const outlook = """
  # Night shift: the front is slower than the models have it.
  TAF EGLL 301700Z 3018/0124 24010KT 9999 SCT030
    BECMG 3019/3021 20015G25KT  RMK ahead of the front
    TEMPO 3020/3023 6000 -RA
    TEMPO 3022/0104 3000 RA BKN008
    BECMG 3023/0102 7000
    FM010630 30012KT CAVOK
    PROB30 0118/0124 0800 FG=
  """

test "a roll across a month's end" {
  result = roll_text(outlook, :at(stamp("0100")))
  expect result.summary == "EGLL 0100/0124: 1 change folded in, 1 spell dropped, 2 periods clipped"
  expect result.text == """
    # Night shift: the front is slower than the models have it.
    TAF EGLL 301700Z 0100/0124 20015G25KT 9999 SCT030
      RMK ahead of the front
      TEMPO 0100/0104 3000 RA BKN008
      BECMG 0100/0102 7000
      FM010630 30012KT CAVOK
      PROB30 0118/0124 0800 FG=
    """
}

test "an FM at half past is folded in only by the next hour" {
  expect rolled(outlook, "0106").contains("0106/0124 20015G25KT 7000 SCT030\n")
  expect rolled(outlook, "0106").contains("FM010630")
  expect rolled(outlook, "0107") == """
    # Night shift: the front is slower than the models have it.
    TAF EGLL 301700Z 0107/0124 30012KT CAVOK
      RMK ahead of the front
      PROB30 0118/0124 0800 FG=
    """
}

expect rolled(outlook, "3018") == outlook

test "the month may have any length" {
  day = each(28..=31)
  expect rolled(
    "LHR {day}18/0106 24010KT CAVOK TEMPO {day}20/{day}24 RA INTER {day}22/0102 SN",
    "0100",
  ) == "LHR 0100/0106 24010KT CAVOK INTER 0100/0102 SN"
}

test "an opening line that still holds keeps its wording" {
  expect rolled("LHR 1506/1524 NSC  9999\n 24010KT\n TEMPO 1506/1508 RA\n", "1508")
    == "LHR 1508/1524 NSC  9999\n 24010KT\n"
}

test "a wrapped group goes whole, and line endings are kept" {
  text = "KJFK 1506/1524 24010KT P6SM\r\n SKC\r\nFM150800 18005KT\r\n 1 1/2SM BR OVC004=\r\n"
  expect rolled(text, "1509") == "KJFK 1509/1524 18005KT 1 1/2SM BR OVC004=\r\n"
}

const opening_line = "TAF EGLL 150500Z 1506/1612 24010KT 9999 SCT030\n"
const last_fm = "  FM160000 30012KT CAVOK=\n"

fn goes_on(line_number: Int, word: Str) -> Problem {
  message = "\"{word}\" goes on below an RMK remark; begin this line with RMK if it's part of the"
    + " remark, or else move the remark below the end of the group"
  Problem { line_number, message }
}

test "no group may go on below an RMK remark" {
  spell = "  TEMPO 1520/1524 BKN004\n  RMK MODELS DISAGREE, COULD BE AS LOW AS\n"
  (text, problem) = each(
    ("{opening_line}{spell}\n  # ask the day shift\n  0400 FG\n", goes_on(6, "0400")),
    ("TAF EGLL 150500Z RMK LATE ISSUE\n  1506/1612 24010KT 9999 SCT030\n", goes_on(2, "1506/1612")),
    ("{opening_line}  PROB30 RMK MAYBE 40\n  TEMPO 1510/1516 4000 SHRA\n", goes_on(3, "TEMPO")),
  )
  expect rolled(text + last_fm, each("1506", "1512")) fails problem
}

// The other tests of samples roll the same drafts, with those remarks moved as the message says.
test "a draft is refused at the first word that goes on below an RMK" (sample: Sample, step: Step) {
  written = sample.written(moves_rmk: false)
  stray = written.strays.first() else return
  problem = goes_on(stray.line_number, stray.word)
  expect roll_text(written.text, :at(sample.calendar.stamp(step))) fails problem
}

test "an RMK remark may come before a word only if that begins a group" {
  groups = [
    "TAF AMD FMEE 150500Z 1506/1612 24010KT 9999",
    "PROB40 INTER 1506/1508 RA",
    "PROB30 1506/1508 RA",
    "TEMPO 1506/1508 RA BR",
    "INTER 1506/1508 RA",
    "BECMG 1508/1510 20015KT WS020/27045KT",
    "TX14/1515Z",
    "TNM02/1507Z",
    "FM160000 30012KT CAVOK",
    "=",
  ]
  at = each(0..groups.size)
  words = groups[at].words().list()
  for cut, word in words {
    above = "{groups[..at].join(" ")} {words[..cut].join(" ")}"
    text = "{above} RMK note\n{words[cut..].join(" ")} {groups[at + 1..].join(" ")}"
    if cut == 0 {
      expect rolled(text, "1506") == text
    } else {
      expect rolled(text, "1506") fails goes_on(2, word)
    }
  }
}

test "a wrapped line gets the same advice if it isn't weather, or is below the =" {
  word = each("THUNDER", "PROBABLY", "FM", "FM1600", "TEMPORARY", "TX14", "TSRA", "=")
  sign = each("", "=")
  text = "LHR 1506/1524 24010KT CAVOK{sign} RMK RISK\n{word} LATER"
  expect rolled(text, "1512") fails goes_on(2, word)
}

test "a remark may wrap if each of its lines begins with RMK" {
  expect rolled(
    "{opening_line}  BECMG 1508/1510 20015KT RMK SMALL RISK OF\n  RMK TSRA\n{last_fm}",
    "1512",
  ) == "TAF EGLL 150500Z 1512/1612 20015KT 9999 SCT030\n  RMK SMALL RISK OF\n  RMK TSRA\n{last_fm}"
}

test "a group may go on below a # remark" {
  remark = "# sea breeze, not an RMK\n"
  expect rolled("{opening_line}  BECMG 1508/1510 20015KT {remark}  6000 -RA\n{last_fm}", "1512")
    == "TAF EGLL 150500Z 1512/1612 20015KT 6000 -RA SCT030\n  {remark}{last_fm}"
}

test "RMK remarks may be above the heading, between groups and after the last" {
  text = """
    RMK NIGHT SHIFT
    TAF EGLL 150500Z 1506/1612 24010KT 9999 SCT030
      BECMG 1508/1510 20015KT RMK WAS BECMG 1507/1509 20020KT
      PROB30 TEMPO 1510/1516 4000 SHRA RMK LATE
    =
    RMK NXT FCST BY 151200Z\n
    """
  expect rolled(text, "1512") == """
    RMK NIGHT SHIFT
    TAF EGLL 150500Z 1512/1612 20015KT 9999 SCT030
      RMK WAS BECMG 1507/1509 20020KT
      PROB30 TEMPO 1512/1516 4000 SHRA RMK LATE
    =
    RMK NXT FCST BY 151200Z\n
    """
}

table HiddenBreak     | text: Str  | code: Str {
  vertical_tab        | "\u{b}"    | "U+000B"
  form_feed           | "\u{c}"    | "U+000C"
  next_line           | "\u{85}"   | "U+0085"
  line_separator      | "\u{2028}" | "U+2028"
  paragraph_separator | "\u{2029}" | "U+2029"
}

fn holds(line_number: Int, hidden: HiddenBreak) -> Problem {
  message =
    "this remark holds {hidden.code}, which may look like a line break; put an ordinary line"
      + " break or a space in its place"
  Problem { line_number, message }
}

// The remark may cut a word in two, and the sample may go on below an RMK.
test "the first line break that a remark hides is reported, ahead of any other mistake" (
  sample: Sample,
  position: u16,
  first: HiddenBreak,
  second: HiddenBreak,
  start: Start,
) {
  text = sample.written(moves_rmk: false).text
  above = text.first_bytes(Int(position) % (text.size + 1))
  below = text.trim_prefix(above)
  line_number = 1 + above.count("\r") + above.count("\n") - above.count("\r\n")
  for keyword in ["RMK é", "#"] {
    for rest in ["", "\n", second.text, "\n# {second.text}\n"] {
      pasted = "{above} {keyword}{first.text}{rest}{below}"
      expect roll_text(pasted, start) fails holds(line_number, first)
    }
  }
}

test "such a character outside a remark is part of a word that isn't understood" {
  word = "{each("RMK", "BR")}{each(HiddenBreak.all).text}#"
  message = "\"{word}\" isn't wind, visibility, weather or cloud; a remark begins with RMK or #"
  expect rolled(opening_line + word, "1512") fails Problem { line_number: 2, message }
}

test "any other character in a remark is kept" {
  var remark = "RMK Ålesund\tradar… 5\u{a0}km"
  for code in 0..=0x10ffff {
    if code is 0x0a..=0x0d | 0x85 | 0x2028 | 0x2029 { continue }
    if Char.of(u32(code)) is some(char) { remark.push_char(char) }
  }

  expect rolled("ENAL 1506/1612 24010KT 9999 SCT030\n  TEMPO 1510/1516 4000 RA {remark}\n", "1512")
    == "ENAL 1512/1612 24010KT 9999 SCT030\n  TEMPO 1512/1516 4000 RA {remark}\n"
}

test "the new start has to be within the validity" {
  start = each("3017", "2918", "0200", "1512")
  message = "the new start, {start}, isn't within the validity 3018/0124"
  expect rolled(outlook, start) fails Problem { line_number: 2, message }
}

const toronto = """
  TAF CYYZ 150540Z 1506/1612 09012KT WS015/19045KT 3SM -SN OVC012
    TEMPO 1506/1510 WS005/20060KT
    BECMG 1509/1511 12015KT CAVOK
    BECMG 1511/1514 WS020/22040KT
    FM151800 24015G25KT P6SM BKN025=\n
  """

test "wind shear in a spell or in a BECMG that's under way doesn't prevail" {
  expect rolled(toronto, "1512") == """
    TAF CYYZ 150540Z 1512/1612 12015KT CAVOK WS015/19045KT
      BECMG 1512/1514 WS020/22040KT
      FM151800 24015G25KT P6SM BKN025=\n
    """
}

test "a BECMG replaces wind shear, and an FM that leaves it out ends it" {
  expect rolled(toronto, "1510").contains(" 1510/1612 09012KT WS015/19045KT 3SM -SN OVC012\n")
  expect rolled(toronto, "1514").contains(" 1514/1612 12015KT CAVOK WS020/22040KT\n")
  expect rolled(toronto, "1518") == "TAF CYYZ 150540Z 1518/1612 24015G25KT P6SM BKN025=\n"
}

test "the opening line is rewritten if only its wind shear changes" {
  expect rolled("LHR 1506/1524 WS015/19045KT 24010KT CAVOK FM150800 24010KT CAVOK", "1508")
    == "LHR 1508/1524 24010KT CAVOK"
}

const madrid = """
  TAF LEMD 150500Z 1506/1612 VRB03KT CAVOK TX14/1515Z TNM02/1507Z
    BECMG 1510/1512 22010KT
    PROB40 1603/1609 2000 BCFG=\n
  """

test "a temperature is dropped once its time is before the new start" {
  expect rolled(madrid, "1507") == madrid.replace("1506/", "1507/")
  expect rolled(madrid, "1512") == """
    TAF LEMD 150500Z 1512/1612 22010KT CAVOK TX14/1515Z
      PROB40 1603/1609 2000 BCFG=\n
    """
}

test "the summary counts temperatures only if some are dropped" {
  expect roll_text(madrid, :at(stamp("1507"))).summary.ends_with(", 0 periods clipped")
  expect roll_text(madrid, :at(stamp("1516"))).summary.ends_with(" clipped, 2 temperatures dropped")
}

test "a temperature stays where it was when the change before it goes" {
  text = """
    TAF KJFK 150530Z 1506/1612 18012KT P6SM OVC025 WS020/22055KT TX09/1520Z
      FM151000 19015G24KT 4SM -RA OVC009 WS015/23060KT TNM01/1611Z
      FM151700 29018G30KT P6SM SCT040=\n
    """
  expect rolled(text, "1518") == """
    TAF KJFK 150530Z 1518/1612 29018G30KT P6SM SCT040 TX09/1520Z
      TNM01/1611Z=\n
    """
}

test "the final = and the remarks are kept when the last temperature goes" {
  expect rolled("LHR 1506/1524 24010KT CAVOK RMK dry\n  TN05/1507Z= # cold\n", "1508")
    == "LHR 1508/1524 24010KT CAVOK= RMK dry\n  # cold\n"
}

test "reading back notices a slip in the new text" {
  draft = read_draft(outlook)
  wanted = draft.forecast.rolled(stamp("0100").time(30))
  text = rolled(outlook, "0100")
  expect read_back(text, wanted, draft.layout.remark_texts()) is not none

  (right, wrong) = each(
    ("0100/0124", "3023/0124"),
    ("20015G25KT", "24010KT"),
    ("TEMPO", "BECMG"),
    ("0100/0102", "0100/0103"),
    ("PROB30", "PROB40"),
    ("RMK ahead of the front", ""),
    ("CAVOK", "CAVOC"),
  )
  expect read_back(text.replace(right, wrong), wanted, draft.layout.remark_texts()) is none
}

test "reading back notices a slip in the temperatures" {
  draft = read_draft(madrid)
  wanted = draft.forecast.rolled(stamp("1507").time(15))
  text = rolled(madrid, "1507")
  expect read_back(text, wanted, []) is not none

  wrong = each("TX14/1515Z", "TNM02/1507Z TX14/1515Z", "TX14/1515Z TN02/1507Z")
  expect read_back(text.replace("TX14/1515Z TNM02/1507Z", wrong), wanted, []) is none
}
