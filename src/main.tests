// These tests run the real main on a simulated machine.
import server/scenarios {
  CommandResult, check_all_or_nothing, check_concurrent, read_file, read_file_bytes, run_command,
  set_disk_fault, write_file,
}

const before = """
  EGLL 3018/0124 24010KT 9999 SCT030
    BECMG 3019/3021 20015G25KT  RMK ahead of the front
    TEMPO 3022/0104 3000 RA
  """

const after = """
  EGLL 0100/0124 20015G25KT 9999 SCT030
    RMK ahead of the front
    TEMPO 0100/0104 3000 RA
  """

const day_shift = """
  # Day shift
  TAF EGLL 150455Z 1506/1612 24010KT 9999 SCT030
    BECMG 1508/1510 20015G25KT RMK ahead of the front
    TEMPO 1510/1516 4000 RA
    BECMG 1511/1514 BKN012
    FM151830 30012KT CAVOK=\n
  """

const month_end = "TAF EGLL 301700Z 3018/0124 24010KT 9999 SCT030\n  TEMPO 3022/0104 3000 RA=\n"

fn with_draft(scene: fn()) {
  scenarios.run(main, autostart: false, files: [("draft", before)], scene)
}

fn warnings(line_numbers: [Int]) -> Text {
  advice = "check this remark, since what it followed has changed or gone"
  line_numbers.map(line_number => "rollforward: draft:{line_number}: {advice}\n").join("")
}

test "the draft is edited in place" with scenarios {
  with_draft(() => {
    summary = "EGLL 0100/0124: 1 change folded in, 0 spells dropped, 1 period clipped\n"
    expect run_command("draft 0100") == CommandResult { stdout: summary, stderr: warnings([2]) }
    expect read_file("draft") == after
  })
}

test "a dry run prints the rolled draft, and leaves the file alone" with scenarios {
  with_draft(() => {
    expect run_command("--dry-run draft 0100")
      == CommandResult { stdout: after, stderr: warnings([2]) }
    expect read_file("draft") == before
  })
}

test "a day and an hour cross a month's end that hours can't" with scenarios {
  summary = "EGLL 0100/0124: 0 changes folded in, 0 spells dropped, 1 period clipped\n"
  rolled = "TAF EGLL 301700Z 0100/0124 24010KT 9999 SCT030\n  TEMPO 0100/0104 3000 RA=\n"

  with_draft(() => {
    write_file("draft", month_end)
    expect run_command("draft 0100") == CommandResult { stdout: summary }
    expect read_file("draft") == rolled
  })
}

test "changes that are written out of order are folded in by their times" with scenarios {
  sydney = """
    YSSY 1506/1612 18010KT CAVOK
      BECMG 1510/1512 3000 BR
      BECMG 1507/1509 20015KT 8000
      INTER 1511/1515 1000 +SHRA
      FM151230 25010KT 9999 SCT020=\n
    """
  rolled = """
    YSSY 1512/1612 20015KT 3000 BR NSC
      INTER 1512/1515 1000 +SHRA
      FM151230 25010KT 9999 SCT020=\n
    """

  with_draft(() => {
    write_file("draft", sydney)
    expect run_command("--dry-run draft 1512") == CommandResult { stdout: rolled }
  })
}

test "a byte-order mark, CR LF and the final = outlast every change" with scenarios {
  new_york = "\u{feff}KJFK 1506/1524 24010KT P6SM SKC\r\n"
    + "  FM150800 18005KT 1 1/2SM BR OVC004\r\n"
    + "  BECMG 1506/1508 27020KT=\r\n"
  rolled = "\u{feff}KJFK 1509/1524 18005KT 1 1/2SM BR OVC004=\r\n"

  with_draft(() => {
    write_file("draft", new_york)
    expect run_command("--dry-run draft 1509") == CommandResult { stdout: rolled }
  })
}

test "temperatures outlast their spell, and the summary counts the one that's dropped"
    with scenarios {
  mexico = """
    TAF MMMX 150450Z 1506/1612 00000KT 5SM HZ SKC RMK SMOG
      TEMPO 1508/1511 3SM BR TN06/1512Z TX22/1521Z TN05/1612Z TX12/1506Z=\n
    """
  rolled = """
    TAF MMMX 150450Z 1512/1612 00000KT 5SM HZ SKC RMK SMOG
      TN06/1512Z TX22/1521Z TN05/1612Z=\n
    """
  summary = "MMMX 1512/1612: 0 changes folded in, 1 spell dropped, 0 periods clipped,"
    + " 1 temperature dropped\n"

  with_draft(() => {
    write_file("draft", mexico)
    expect run_command("draft 1512") == CommandResult { stdout: summary }
    expect read_file("draft") == rolled
    expect run_command("--dry-run draft 1512") == CommandResult { stdout: rolled }
  })
}

// Expects both a roll and a dry run to refuse the draft, and to leave it as it was. The message
// begins with its line number.
fn expect_refusal(text: Str, new_starts: [Str], message: Str) {
  stderr = "rollforward: draft:{message}\n"
  with_draft(() => {
    write_file("draft", text)
    for start in new_starts {
      for flag in ["", "--dry-run "] {
        expect run_command("{flag}draft {start}") == CommandResult { exit_code: 1, stderr }
        expect read_file("draft") == text
      }
    }
  })
}

test "a draft is left as it was if the new start is outside its validity" with scenarios {
  expect_refusal(before, ["3017"], "1: the new start, 3017, isn't within the validity 3018/0124")
}

test "a draft that can't be rolled by that many hours is left as it was" with scenarios {
  expect_refusal(day_shift, ["+30"], "2: the new start, +30, isn't within the validity 1506/1612")
  expect_refusal(day_shift, ["+744"], "2: the new start, +744, isn't within the validity 1506/1612")

  message = "1: the new start, +6, depends on whether the month has more than 30 days;"
    + " give it as a day and an hour"
  expect_refusal(before, ["+6"], message)
  expect_refusal(month_end, ["+6"], message)
}

test "a draft whose remark may have wrapped is left as it was" with scenarios {
  wrapped = """
    TAF EGLL 150500Z 1506/1612 24010KT 9999 SCT030
      {each("BECMG", "TEMPO")} 1508/1510 20015KT RMK SMALL RISK OF
      TSRA
      FM160000 30012KT CAVOK=
    """
  message = `3: "TSRA" goes on below an RMK remark; begin this line with RMK if it's part of the`
    + " remark, or else move the remark below the end of the group"
  expect_refusal(wrapped, ["1506", "1509", "1512", "1600"], message)
}

test "a draft whose remark hides a line break is left as it was" with scenarios {
  (opening, fog) = ("EGLL 1506/1612 24010KT 9999 SCT030", "FM151000 30030KT 0800 FG")
  (text, line_number, name) = each(
    ("{opening} RMK dry\u{b}{fog}\n", 1, "U+000B"),
    ("# Night shift\r\n# pasted\u{2028}TAF {opening}\r\n  {fog} RMK thick\u{c}\r\n", 2, "U+2028"),
  )
  message = "{line_number}: this remark holds {name}, which may look like a line break;"
    + " put an ordinary line break or a space in its place"
  expect_refusal(text, ["+6", "+0", "1509", "+999"], message)
}

test "a draft with a temperature out of place or time is left as it was" with scenarios {
  (rest, message) = each(
    (
      "BKN015\n  BECMG 1520/1522 VRB02KT\n  TX09/1514Z TN03/1613Z=\n",
      "3: TN03/1613Z isn't within the forecast's validity",
    ),
    (
      "TX09/1514Z\n  BKN015\n  BECMG 1520/1522 VRB02KT=\n",
      `2: expected a temperature, a change or the final = after TX09/1514Z, but found "BKN015"`,
    ),
  )
  paris = "TAF LFPG 150500Z 1506/1612 21008KT 9999 {rest}"
  expect_refusal(paris, ["1506", "1512", "1611"], message)
}

test "a draft with a word that isn't understood is left as it was" with scenarios {
  text = "EGLL 1506/1612 24010KT 9999 SCT030\n  TEMPO 1507/1509 4000 BR Q1013\n"
  message = `2: "Q1013" isn't wind, visibility, weather or cloud; a remark begins with RMK or #`
  expect_refusal(text, ["1512"], message)
}

test "a draft whose spell runs across an FM that has passed is left as it was" with scenarios {
  text = """
    TAF EGLL 150500Z 1506/1612 24010KT 9999 SCT030
      TEMPO 1508/1516 4000 RA
      FM151000 30015KT CAVOK=\n
    """
  message = "2: this period runs across the FM on line 3; remove it if the FM ends it,"
    + " or else move it below the FM"
  expect_refusal(text, ["+6"], message)
}

test "a draft whose new opening line depends on the month is left as it was" with scenarios {
  text = """
    EGLL 3018/0124 24010KT 9999 SCT030
      BECMG 3022/0100 18005KT
      BECMG 3022/3024 30020KT\n
    """
  message = "3: whether this wind or the one on line 2 prevails depends on the month;"
    + " end this change at 0100 if it has 30 days, or else at 3100"
  expect_refusal(text, ["0100"], message)
}

test "a file that's missing or isn't text exits with 2, and isn't written" with scenarios {
  flag = each("", "--dry-run ")
  with_draft(() => {
    stderr = "rollforward: \"other\": no such file or folder\n"
    for start in ["0100", "+6"] {
      expect run_command("{flag}other {start}") == CommandResult { exit_code: 2, stderr }
      expect read_file("other") is none
    }

    latin_1 = concat([before, " # 5", [0xb0]])
    write_file("draft", latin_1)
    expect run_command("{flag}draft 0100")
      == CommandResult { exit_code: 2, stderr: "rollforward: \"draft\": it isn't UTF-8 text\n" }
    expect read_file_bytes("draft") == latin_1
  })
}

test "a malformed start is refused" with scenarios {
  start = each("3024", "100", "noon", "6", "+", "+6h", "+1.5", "+1512")
  with_draft(() => {
    result = run_command("draft {start}")
    expect result.exit_code == 2
    expect result.stderr.contains("must be a day and an hour from 00 to 23, such as 0106")
    expect result.stderr.contains("or hours on from +0 to +999, such as +6")
    expect read_file("draft") == before
  })
}

test "the help gives both forms of start" with scenarios {
  with_draft(() => {
    expect run_command("--help").stdout.contains("as DDHH, or as +N for N hours after")
  })
}

test "each roll by hours counts from the start that's in the file" with scenarios {
  noon = """
    # Day shift
    TAF EGLL 150455Z 1512/1612 20015G25KT 9999 SCT030
      RMK ahead of the front
      TEMPO 1512/1516 4000 RA
      BECMG 1512/1514 BKN012
      FM151830 30012KT CAVOK=\n
    """
  unmoved = "EGLL 1506/1612: 0 changes folded in, 0 spells dropped, 0 periods clipped\n"

  with_draft(() => {
    write_file("draft", day_shift)
    expect run_command("--dry-run draft +6")
      == CommandResult { stdout: noon, stderr: warnings([3]) }
    expect run_command("draft +0") == CommandResult { stdout: unmoved }
    expect read_file("draft") == day_shift

    expect run_command("draft +6").stdout.starts_with("EGLL 1512/1612: ")
    expect read_file("draft") == noon
    expect run_command("draft +6").stdout.starts_with("EGLL 1518/1612: ")
  })
}

test "hours that come to midnight give hour 00" with scenarios {
  madrid = """
    TAF LEMD 151700Z 1518/1624 22010KT CAVOK TX14/1615Z TN03/1606Z TX11/1518Z
      BECMG 1520/1522 VRB03KT
      TEMPO 1521/1524 6000 HZ
      PROB40 1523/1609 2000 BCFG=\n
    """
  summary = "LEMD 1600/1624: 1 change folded in, 1 spell dropped, 1 period clipped,"
    + " 1 temperature dropped\n"
  later = "TAF LEMD 151700Z 1607/1624 VRB03KT CAVOK TX14/1615Z\n  PROB40 1607/1609 2000 BCFG=\n"

  with_draft(() => {
    write_file("draft", madrid)
    expect run_command("draft +06") == CommandResult { stdout: summary }
    expect run_command("-n draft +7") == CommandResult { stdout: later }
  })
}

test "hours may run to several days" with scenarios {
  outlook = """
    KJFK 0912/1412 18012KT P6SM OVC025 WS020/22055KT
      FM111500 29018G30KT P6SM SCT040
      TEMPO 1310/1316 3SM -SN
      FM131630 32010KT 5SM -SN OVC015\n
    """
  rolled = "KJFK 1316/1412 29018G30KT P6SM SCT040\n  FM131630 32010KT 5SM -SN OVC015\n"

  with_draft(() => {
    write_file("draft", outlook)
    expect run_command("--dry-run draft +100") == CommandResult { stdout: rolled }
  })
}

test "a remark about fine weather that ends up on fog gets a warning" with scenarios {
  remark = "RMK high confidence, no alternate needed\n"
  summary = "EGLL 1512/1612: 1 change folded in, 0 spells dropped, 0 periods clipped\n"

  with_draft(() => {
    write_file("draft", "EGLL 1506/1612 24010KT 9999 SCT030 {remark}  FM151000 30030KT 0200 FG\n")
    expect run_command("draft +6") == CommandResult { stdout: summary, stderr: warnings([1]) }
    expect read_file("draft") == "EGLL 1512/1612 30030KT 0200 FG {remark}"
  })
}

test "a dropped spell's remark that ends up under another gets a warning" with scenarios {
  misty = """
    EGLL 1506/1612 24010KT 9999 SCT030
      TEMPO 1506/1518 TSRA
      TEMPO 1507/1509 BR
      RMK unlikely, ignore for planning\n
    """
  rolled = """
    EGLL 1512/1612 24010KT 9999 SCT030
      TEMPO 1512/1518 TSRA
      RMK unlikely, ignore for planning\n
    """

  with_draft(() => {
    write_file("draft", misty)
    expect run_command("-n draft +6") == CommandResult { stdout: rolled, stderr: warnings([3]) }
  })
}

test "each warning has a line of its own, in the draft's order" with scenarios {
  flag = each("", "--dry-run ")
  with_draft(() => {
    write_file("draft", "{before} # stays\n  TEMPO 3019/3020 BR\n  # goes\n")
    result = run_command("{flag}draft 0100")
    expect result.exit_code == 0
    expect result.stderr == warnings([2, 4])
  })
}

test "a roll that isn't saved gives no warnings" with scenarios {
  stderr = "rollforward: \"draft\": the disk is full\n"
  with_draft(() => {
    set_disk_fault(:full)
    expect run_command("draft 0100") == CommandResult { exit_code: 2, stderr }
    expect read_file("draft") == before
  })
}

test "whatever fails, the draft is the old one or the new one" with scenarios {
  with_draft(() => check_all_or_nothing("draft {each("0100", "+2")}"))
}

test "two rolls at once act as if one ran after the other" with scenarios {
  first = each("draft 3022", "draft 0100", "draft +2")
  second = each("draft 3022", "draft 0100", "draft +3", "--dry-run draft 0102")
  with_draft(() => check_concurrent(first, second))
}
