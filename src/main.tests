// These tests run the real main on a simulated machine.
import server/scenarios {
  CommandResult, check_all_or_nothing, check_concurrent, read_file, read_file_bytes, run_command,
  write_file,
}

const before = """
  EGLL 3018/0124 24010KT 9999 SCT030
    BECMG 3019/3021 20015G25KT  RMK ahead of the front
    TEMPO 3022/0104 3000 RA
  """

const after = """
  EGLL 0100/0124 20015G25KT 9999 SCT030
    RMK ahead of the front
    TEMPO 0100/0104 3000 RA
  """

fn with_draft(scene: fn()) {
  scenarios.run(main, autostart: false, files: [("draft", before)], scene)
}

test "the draft is edited in place" with scenarios {
  with_draft(() => {
    summary = "EGLL 0100/0124: 1 change folded in, 0 spells dropped, 1 period clipped\n"
    expect run_command("draft 0100") == CommandResult { stdout: summary }
    expect read_file("draft") == after
  })
}

test "a dry run prints the rolled draft, and leaves the file alone" with scenarios {
  with_draft(() => {
    expect run_command("--dry-run draft 0100") == CommandResult { stdout: after }
    expect read_file("draft") == before
  })
}

test "temperatures outlast their spell, and the summary counts the one that's dropped"
    with scenarios {
  mexico = """
    TAF MMMX 150450Z 1506/1612 00000KT 5SM HZ SKC RMK SMOG
      TEMPO 1508/1511 3SM BR TN06/1512Z TX22/1521Z TN05/1612Z TX12/1506Z=\n
    """
  rolled = """
    TAF MMMX 150450Z 1512/1612 00000KT 5SM HZ SKC RMK SMOG
      TN06/1512Z TX22/1521Z TN05/1612Z=\n
    """
  summary = "MMMX 1512/1612: 0 changes folded in, 1 spell dropped, 0 periods clipped,"
    + " 1 temperature dropped\n"

  with_draft(() => {
    write_file("draft", mexico)
    expect run_command("draft 1512") == CommandResult { stdout: summary }
    expect read_file("draft") == rolled
    expect run_command("--dry-run draft 1512") == CommandResult { stdout: rolled }
  })
}

test "a draft that can't be rolled is left as it was" with scenarios {
  with_draft(() => {
    stderr = "rollforward: draft:1: the new start, 3017, isn't within the validity 3018/0124\n"
    expect run_command("draft 3017") == CommandResult { exit_code: 1, stderr }
    expect read_file("draft") == before
  })
}

test "a draft whose remark may have wrapped is left as it was" with scenarios {
  flag = each("", "--dry-run ")
  wrapped = """
    TAF EGLL 150500Z 1506/1612 24010KT 9999 SCT030
      {each("BECMG", "TEMPO")} 1508/1510 20015KT RMK SMALL RISK OF
      TSRA
      FM160000 30012KT CAVOK=
    """
  stderr = `rollforward: draft:3: "TSRA" goes on below an RMK remark; begin this line with RMK if`
    + " it's part of the remark, or else move the remark below the end of the group\n"

  with_draft(() => {
    write_file("draft", wrapped)
    for start in ["1506", "1509", "1512", "1600"] {
      expect run_command("{flag}draft {start}") == CommandResult { exit_code: 1, stderr }
      expect read_file("draft") == wrapped
    }
  })
}

test "a draft with a temperature out of place or time is left as it was" with scenarios {
  (text, message) = each(
    (
      "BKN015\n  BECMG 1520/1522 VRB02KT\n  TX09/1514Z TN03/1613Z=\n",
      "3: TN03/1613Z isn't within the forecast's validity",
    ),
    (
      "TX09/1514Z\n  BKN015\n  BECMG 1520/1522 VRB02KT=\n",
      `2: expected a temperature, a change or the final = after TX09/1514Z, but found "BKN015"`,
    ),
  )
  paris = "TAF LFPG 150500Z 1506/1612 21008KT 9999 {text}"
  stderr = "rollforward: draft:{message}\n"

  with_draft(() => {
    write_file("draft", paris)
    for start in ["1506", "1512", "1611"] {
      expect run_command("draft {start}") == CommandResult { exit_code: 1, stderr }
      expect read_file("draft") == paris
    }
  })
}

test "a file that's missing or isn't text" with scenarios {
  flag = each("", "--dry-run ")
  with_draft(() => {
    expect run_command("{flag}other 0100")
      == CommandResult { exit_code: 2, stderr: "rollforward: \"other\": no such file or folder\n" }
    expect read_file("other") is none

    latin_1 = concat([before, " # 5", [0xb0]])
    write_file("draft", latin_1)
    expect run_command("{flag}draft 0100")
      == CommandResult { exit_code: 2, stderr: "rollforward: \"draft\": it isn't UTF-8 text\n" }
    expect read_file_bytes("draft") == latin_1
  })
}

test "a malformed start is refused" with scenarios {
  start = each("3024", "100", "noon")
  with_draft(() => {
    result = run_command("draft {start}")
    expect result.exit_code == 2
    expect result.stderr.contains("must be a day and an hour from 00 to 23, such as 0106")
    expect read_file("draft") == before
  })
}

test "whatever fails, the draft is the old one or the new one" with scenarios {
  with_draft(() => check_all_or_nothing("draft 0100"))
}

test "two rolls at once act as if one ran after the other" with scenarios {
  first = each("draft 3022", "draft 0100")
  second = each("draft 3022", "draft 0100", "--dry-run draft 0102")
  with_draft(() => check_concurrent(first, second))
}
