import ./roll { roll_text }
import ./rolling { rolled }
import ./samples { Sample, Step, last_line_number }
import ./starts { Start }

const taf_opening = "TAF EGLL 150500Z 1506/1612 24010KT 9999 SCT030\n"
const last_fm = "  FM160000 30012KT CAVOK=\n"

fn goes_on(line_number: Int, word: Str) -> Problem {
  message = "\"{word}\" goes on below an RMK remark; begin this line with RMK if it's part of the"
    + " remark, or else move the remark below the end of the group"
  Problem { line_number, message }
}

test "no group may go on below an RMK remark" {
  spell = "  TEMPO 1520/1524 BKN004\n  RMK MODELS DISAGREE, COULD BE AS LOW AS\n"
  (text, problem) = each(
    ("{taf_opening}{spell}\n  # ask the day shift\n  0400 FG\n", goes_on(6, "0400")),
    ("TAF EGLL 150500Z RMK LATE ISSUE\n  1506/1612 24010KT 9999 SCT030\n", goes_on(2, "1506/1612")),
    ("{taf_opening}  PROB30 RMK MAYBE 40\n  TEMPO 1510/1516 4000 SHRA\n", goes_on(3, "TEMPO")),
  )
  expect rolled(text + last_fm, each("1506", "1512")) fails problem
}

// The other tests of samples roll the same drafts, with those remarks moved as the message says.
test "a draft is refused at the first word that goes on below an RMK" (sample: Sample, step: Step) {
  written = sample.written(moves_rmk: false)
  stray = written.strays.first() else return
  problem = goes_on(stray.line_number, stray.word)
  expect roll_text(written.text, :at(sample.calendar.stamp(step))) fails problem
}

test "an RMK remark may come before a word only if that begins a group" {
  groups = [
    "TAF AMD FMEE 150500Z 1506/1612 24010KT 9999",
    "PROB40 INTER 1506/1508 RA",
    "PROB30 1506/1508 RA",
    "TEMPO 1506/1508 RA BR",
    "INTER 1506/1508 RA",
    "BECMG 1508/1510 20015KT WS020/27045KT",
    "TX14/1515Z",
    "TNM02/1507Z",
    "FM160000 30012KT CAVOK",
    "=",
  ]
  at = each(0..groups.size)
  words = groups[at].words().list()
  for cut, word in words {
    above = "{groups[..at].join(" ")} {words[..cut].join(" ")}"
    text = "{above} RMK note\n{words[cut..].join(" ")} {groups[at + 1..].join(" ")}"
    if cut == 0 {
      expect rolled(text, "1506") == text
    } else {
      expect rolled(text, "1506") fails goes_on(2, word)
    }
  }
}

test "a word that goes on below an RMK is refused even if it isn't weather, or is below the =" {
  word = each("THUNDER", "PROBABLY", "FM", "FM1600", "TEMPORARY", "TX14", "TSRA", "=")
  sign = each("", "=")
  text = "LHR 1506/1524 24010KT CAVOK{sign} RMK RISK\n{word} LATER"
  expect rolled(text, "1512") fails goes_on(2, word)
}

test "a remark may wrap if each of its lines begins with RMK" {
  expect rolled(
    "{taf_opening}  BECMG 1508/1510 20015KT RMK SMALL RISK OF\n  RMK TSRA\n{last_fm}",
    "1512",
  ) == "TAF EGLL 150500Z 1512/1612 20015KT 9999 SCT030\n  RMK SMALL RISK OF\n  RMK TSRA\n{last_fm}"
}

test "a group may go on below a # remark" {
  remark = "# sea breeze, not an RMK\n"
  expect rolled("{taf_opening}  BECMG 1508/1510 20015KT {remark}  6000 -RA\n{last_fm}", "1512")
    == "TAF EGLL 150500Z 1512/1612 20015KT 6000 -RA SCT030\n  {remark}{last_fm}"
}

test "RMK remarks may be above the heading, between groups and after the last" {
  text = """
    RMK NIGHT SHIFT
    TAF EGLL 150500Z 1506/1612 24010KT 9999 SCT030
      BECMG 1508/1510 20015KT RMK WAS BECMG 1507/1509 20020KT
      PROB30 TEMPO 1510/1516 4000 SHRA RMK LATE
    =
    RMK NXT FCST BY 151200Z\n
    """
  expect rolled(text, "1512") == """
    RMK NIGHT SHIFT
    TAF EGLL 150500Z 1512/1612 20015KT 9999 SCT030
      RMK WAS BECMG 1507/1509 20020KT
      PROB30 TEMPO 1512/1516 4000 SHRA RMK LATE
    =
    RMK NXT FCST BY 151200Z\n
    """
}

table HiddenBreak     | text: Str  | code: Str {
  vertical_tab        | "\u{b}"    | "U+000B"
  form_feed           | "\u{c}"    | "U+000C"
  next_line           | "\u{85}"   | "U+0085"
  line_separator      | "\u{2028}" | "U+2028"
  paragraph_separator | "\u{2029}" | "U+2029"
}

fn holds(line_number: Int, hidden: HiddenBreak) -> Problem {
  message =
    "this remark holds {hidden.code}, which may look like a line break; put an ordinary line"
      + " break or a space in its place"
  Problem { line_number, message }
}

// The remark may cut a word in two, and the sample may go on below an RMK.
test "the first line break that a remark hides is reported, ahead of any other mistake" (
  sample: Sample,
  position: u16,
  first: HiddenBreak,
  second: HiddenBreak,
  start: Start,
) {
  text = sample.written(moves_rmk: false).text
  above = text.first_bytes(Int(position) % (text.size + 1))
  below = text.trim_prefix(above)
  line_number = last_line_number(above)
  for keyword in ["RMK é", "#"] {
    for rest in ["", "\n", second.text, "\n# {second.text}\n"] {
      pasted = "{above} {keyword}{first.text}{rest}{below}"
      expect roll_text(pasted, start) fails holds(line_number, first)
    }
  }
}

test "a hidden line break outside a remark is part of a word that isn't understood" {
  word = "{each("RMK", "BR")}{each(HiddenBreak.all).text}#"
  message = "\"{word}\" isn't wind, visibility, weather or cloud; a remark begins with RMK or #"
  expect rolled(taf_opening + word, "1512") fails Problem { line_number: 2, message }
}

test "a remark keeps every character that can't be taken for a line break" {
  var remark = "RMK Ålesund\tradar… 5\u{a0}km"
  for code in 0..=0x10ffff {
    if code is 0x0a..=0x0d | 0x85 | 0x2028 | 0x2029 { continue }
    if Char.of(u32(code)) is some(char) { remark.push_char(char) }
  }

  expect rolled("ENAL 1506/1612 24010KT 9999 SCT030\n  TEMPO 1510/1516 4000 RA {remark}\n", "1512")
    == "ENAL 1512/1612 24010KT 9999 SCT030\n  TEMPO 1512/1516 4000 RA {remark}\n"
}

const opening_line = "EGLL 1506/1612 24010KT 9999 SCT030"
const fog = "FM151000 30030KT 0200 FG"

fn warned(text: Str) -> List<Int> { roll_text(text, :hours_on(6)).warning_lines }

test "a remark inside a change that's folded in gets a warning, at its new line" {
  text = """
    # Night shift
    TAF EGLL 150500Z 1506/1612 24010KT 9999 SCT030
      TEMPO 1506/1508 4000 BR
      BECMG 1508/1510 20015KT # sea breeze
        6000 -RA
      TEMPO 1510/1516 3000 RA RMK on the front
      FM160000 30012KT CAVOK=\n
    """
  result = roll_text(text, :hours_on(6))
  expect result.warning_lines == [3]
  expect result.text == """
    # Night shift
    TAF EGLL 150500Z 1512/1612 20015KT 6000 -RA SCT030
      # sea breeze
      TEMPO 1512/1516 3000 RA RMK on the front
      FM160000 30012KT CAVOK=\n
    """

  // Only the roll that makes the change warns.
  expect roll_text(result.text, :hours_on(1)).warning_lines == []
}

test "a remark after a dropped temperature gets a warning, even past a kept one and the final =" {
  text = """
    TAF LEMD 150500Z 1506/1612 VRB03KT CAVOK
      PROB40 1603/1609 2000 BCFG
      TNM02/1507Z
      TX14/1515Z=
    RMK frost on the stands\n
    """
  result = roll_text(text, :hours_on(6))
  expect result.warning_lines == [4]
  expect result.text == text.replace("1506/", "1512/").replace("  TNM02/1507Z\n", "")
}

test "a dropped temperature only gives a warning if it's between a remark and what it goes with" {
  expect warned("{opening_line} # a\nTN02/1507Z # b\nTEMPO 1510/1516 RA # c\nTX09/1508Z") == [2]
  expect warned("{opening_line} TN02/1512Z # still to come") == []
}

test "a remark in the heading goes with the opening conditions, and one above it with nothing" {
  mark = each("", "\u{feff}")
  expect warned("{mark}RMK above\nTAF # inside\n{opening_line} # after\n{fog}") == [2, 3]
}

test "a remark after a change's first word goes with that change" {
  expect warned("{opening_line} # a\nPROB30 # b\nTEMPO 1507/1509 BR\nPROB40 # c\n1510/1516 RA")
    == [2]
}

test "a remark on opening conditions that a change leaves as they were gets no warning" {
  change = each("FM151000 24010KT SCT030 9999", "BECMG 1508/1512 24010KT")
  expect warned("{opening_line} RMK a\n{change} RMK b") == [2]
}

test "remarks with the same words are told apart, and none gets two warnings" {
  expect warned("{opening_line} # x\nTEMPO 1513/1516 RA # x\n{fog} TN02/1507Z= # x") == [1, 3]
}

test "a CR and an LF that a dropped line leaves together are one line break" {
  expect warned("{opening_line}\rTEMPO 1507/1509 BR\n\n# mist") == [2]
}
