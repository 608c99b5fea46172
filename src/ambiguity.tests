// src/advice.tests also follows these refusals' advice on generated drafts.
import ./rolling { rolled }

fn across_fm(kind: Str) -> Text {
  "LHR 1506/1524 24010KT CAVOK\n{kind} 1510/1514 4000 RA\nFM151200 30015KT CAVOK\n"
}

const runs_across = Problem {
  line_number: 2,
  message: "this period runs across the FM on line 3; remove it if the FM ends it, or else move it below the FM",
}

test "an FM isn't folded in while a period that runs across it still matters" {
  expect rolled(across_fm("TEMPO"), each("1512", "1513")) fails runs_across
  expect rolled(across_fm("BECMG"), each("1512", "1514", "1520")) fails runs_across
}

// A period is in whole hours, so this one has no end that's after its start and clear of the FM.
test "the forecaster isn't asked to end a period at half past" {
  (top, period, fm) =
    ("LHR 1506/1524 24010KT CAVOK\n", "BECMG 1512/1513 4000\n", "FM151230 30015KT CAVOK\n")
  expect rolled("{top}{period}{fm}", "1515") fails runs_across

  // Each way of taking the advice gives one of the two readings.
  expect rolled("{top}{fm}", "1515") == "LHR 1515/1524 30015KT CAVOK\n"
  expect rolled("{top}{fm}{period}", "1515") == "LHR 1515/1524 30015KT 4000 NSC\n"
}

test "a period that runs across an FM is no obstacle when both readings agree" {
  kind = each("TEMPO", "BECMG")
  expect rolled(across_fm(kind), "1511")
    == "LHR 1511/1524 24010KT CAVOK\n{kind} 1511/1514 4000 RA\nFM151200 30015KT CAVOK\n"
  expect rolled(across_fm("TEMPO"), "1514") == "LHR 1514/1524 30015KT CAVOK\n"
  expect rolled(across_fm(kind) + "FM151400 VRB02KT CAVOK\n", "1514")
    == "LHR 1514/1524 VRB02KT CAVOK\n"
}

test "a period that's written after an FM may begin in the same hour" {
  expect rolled("LHR 1506/1524 24010KT CAVOK FM151230 30015KT CAVOK TEMPO 1512/1516 RA", "1513")
    == "LHR 1513/1524 30015KT CAVOK TEMPO 1513/1516 RA"
}

test "a period runs across the FM below it, even if one above it is as late" {
  above = each("1200", "1300")
  text = across_fm("FM15{above} VRB02KT CAVOK BECMG")
  expect rolled(text, "1513") fails runs_across
}

// Two winds that are complete at midnight, with `more` below them.
fn two_winds(day: Int, upper_end: Str, lower_end: Str, more: Str = "") -> Text {
  """
    EGLL {day}18/0124 24010KT 9999 SCT030
    BECMG {day}22/{upper_end} 18005KT
    BECMG {day}22/{lower_end} 30020KT
    {more}
    """
}

test "a roll is refused if the new opening line depends on the month's length" {
  day = each(28..=30)
  message = "whether this wind or the one on line 2 prevails depends on the month;"
    + " end this change at 0100 if it has {day} days, or else at {day + 1}00"
  expect rolled(two_winds(day, "0100", "{day}24"), each("0100", "0101")) fails Problem {
    line_number: 3,
    message,
  }

  // Either way of taking that advice settles it.
  expect rolled(two_winds(day, "0100", "0100"), "0101") == "EGLL 0101/0124 30020KT 9999 SCT030\n"
  expect rolled(two_winds(day, "0100", "{day + 1}00"), "0101")
    == "EGLL 0101/0124 18005KT 9999 SCT030\n"
}

test "a month's last midnight is no obstacle when every month agrees" {
  (text, opening) = each(
    (two_winds(30, "3024", "0100"), "30020KT 9999 SCT030"),
    (two_winds(31, "0100", "3124"), "30020KT 9999 SCT030"),
    (two_winds(30, "0100", "3024", "TEMPO 3102/3104 RA"), "18005KT 9999 SCT030"),
    (two_winds(30, "0100", "3024", "TEMPO 3102/0101 RA"), "18005KT 9999 SCT030"),
    (two_winds(30, "0100", "3024").replace("SCT030", "FM310200 VRB02KT CAVOK"), "18005KT CAVOK"),
    (two_winds(30, "0100", "3024", "FM010000 VRB02KT CAVOK"), "VRB02KT CAVOK"),
    (two_winds(30, "0100", "3024", "BECMG 0100/0101 VRB02KT"), "VRB02KT 9999 SCT030"),
    (two_winds(30, "0100", "3024").replace("18005KT", "30020KT"), "30020KT 9999 SCT030"),
    (two_winds(30, "0100", "3024").replace("18005KT", "4000"), "30020KT 4000 SCT030"),
  )
  expect rolled(text, "0101") == "EGLL 0101/0124 {opening}\n"
}

test "changes that end at a month's last midnight keep their order until then" {
  expect rolled(two_winds(30, "0100", "3024"), "3023")
    == "EGLL 3023/0124 24010KT 9999 SCT030\nBECMG 3023/0100 18005KT\nBECMG 3023/3024 30020KT\n"
}

test "a roll is refused if the wind shear depends on the month's length" {
  text = "LHR 3018/0124 24010KT CAVOK\nBECMG 3022/0100 WS010/18040KT\nBECMG 3022/3024 WS020/27045KT"
  message = "whether this wind shear or the one on line 2 prevails depends on the month;"
    + " end this change at 0100 if it has 30 days, or else at 3100"
  expect rolled(text, "0100") fails Problem { line_number: 3, message }
}

test "a temperature's day can settle the month's length" {
  text = """
    TAF ZBAA 301703Z 3018/0124 34004MPS CAVOK TNM08/3022Z TX03/3106Z TNM09/0100Z TX04/0106Z
      BECMG 3023/0100 18002MPS
      BECMG 3022/3024 27003MPS\n
    """
  expect rolled(text, "0100")
    == "TAF ZBAA 301703Z 0100/0124 18002MPS CAVOK TNM09/0100Z TX04/0106Z\n"
  expect rolled(text.replace(" TX03/3106Z", ""), "0100") fails Problem { line_number: 3, .. }
}
