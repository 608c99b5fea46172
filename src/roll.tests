import ./rolling { rolled, stamp }

const outlook = """
  # Night shift: the front is slower than the models have it.
  TAF EGLL 301700Z 3018/0124 24010KT 9999 SCT030
    BECMG 3019/3021 20015G25KT  RMK ahead of the front
    TEMPO 3020/3023 6000 -RA
    TEMPO 3022/0104 3000 RA BKN008
    BECMG 3023/0102 7000
    FM010630 30012KT CAVOK
    PROB30 0118/0124 0800 FG=
  """

test "a roll across a month's end folds, drops and clips, and its summary counts each" {
  result = roll_text(outlook, :at(stamp("0100")))
  expect result.summary == "EGLL 0100/0124: 1 change folded in, 1 spell dropped, 2 periods clipped"
  expect result.text == """
    # Night shift: the front is slower than the models have it.
    TAF EGLL 301700Z 0100/0124 20015G25KT 9999 SCT030
      RMK ahead of the front
      TEMPO 0100/0104 3000 RA BKN008
      BECMG 0100/0102 7000
      FM010630 30012KT CAVOK
      PROB30 0118/0124 0800 FG=
    """
}

test "an FM at half past is folded in only by the next hour" {
  expect rolled(outlook, "0106").contains("0106/0124 20015G25KT 7000 SCT030\n")
  expect rolled(outlook, "0106").contains("FM010630")
  expect rolled(outlook, "0107") == """
    # Night shift: the front is slower than the models have it.
    TAF EGLL 301700Z 0107/0124 30012KT CAVOK
      RMK ahead of the front
      PROB30 0118/0124 0800 FG=
    """
}

expect rolled(outlook, "3018") == outlook

test "a roll crosses the end of a month of any length" {
  day = each(28..=31)
  expect rolled(
    "LHR {day}18/0106 24010KT CAVOK TEMPO {day}20/{day}24 RA INTER {day}22/0102 SN",
    "0100",
  ) == "LHR 0100/0106 24010KT CAVOK INTER 0100/0102 SN"
}

test "an opening line that still holds keeps its wording" {
  expect rolled("LHR 1506/1524 NSC  9999\n 24010KT\n TEMPO 1506/1508 RA\n", "1508")
    == "LHR 1508/1524 NSC  9999\n 24010KT\n"
}

test "a wrapped group goes whole, and line endings are kept" {
  text = "KJFK 1506/1524 24010KT P6SM\r\n SKC\r\nFM150800 18005KT\r\n 1 1/2SM BR OVC004=\r\n"
  expect rolled(text, "1509") == "KJFK 1509/1524 18005KT 1 1/2SM BR OVC004=\r\n"
}

test "the new start has to be within the validity" {
  start = each("3017", "2918", "0200", "1512")
  message = "the new start, {start}, isn't within the validity 3018/0124"
  expect rolled(outlook, start) fails Problem { line_number: 2, message }
}

const toronto = """
  TAF CYYZ 150540Z 1506/1612 09012KT WS015/19045KT 3SM -SN OVC012
    TEMPO 1506/1510 WS005/20060KT
    BECMG 1509/1511 12015KT CAVOK
    BECMG 1511/1514 WS020/22040KT
    FM151800 24015G25KT P6SM BKN025=\n
  """

test "wind shear in a spell or in a BECMG that's under way doesn't prevail" {
  expect rolled(toronto, "1512") == """
    TAF CYYZ 150540Z 1512/1612 12015KT CAVOK WS015/19045KT
      BECMG 1512/1514 WS020/22040KT
      FM151800 24015G25KT P6SM BKN025=\n
    """
}

test "a BECMG replaces wind shear, and an FM that leaves it out ends it" {
  expect rolled(toronto, "1510").contains(" 1510/1612 09012KT WS015/19045KT 3SM -SN OVC012\n")
  expect rolled(toronto, "1514").contains(" 1514/1612 12015KT CAVOK WS020/22040KT\n")
  expect rolled(toronto, "1518") == "TAF CYYZ 150540Z 1518/1612 24015G25KT P6SM BKN025=\n"
}

test "the opening line is rewritten if only its wind shear changes" {
  expect rolled("LHR 1506/1524 WS015/19045KT 24010KT CAVOK FM150800 24010KT CAVOK", "1508")
    == "LHR 1508/1524 24010KT CAVOK"
}

const madrid = """
  TAF LEMD 150500Z 1506/1612 VRB03KT CAVOK TX14/1515Z TNM02/1507Z
    BECMG 1510/1512 22010KT
    PROB40 1603/1609 2000 BCFG=\n
  """

test "a temperature is dropped once its time is before the new start" {
  expect rolled(madrid, "1507") == madrid.replace("1506/", "1507/")
  expect rolled(madrid, "1512") == """
    TAF LEMD 150500Z 1512/1612 22010KT CAVOK TX14/1515Z
      PROB40 1603/1609 2000 BCFG=\n
    """
}

test "the summary counts temperatures only if some are dropped" {
  expect roll_text(madrid, :at(stamp("1507"))).summary.ends_with(", 0 periods clipped")
  expect roll_text(madrid, :at(stamp("1516"))).summary.ends_with(" clipped, 2 temperatures dropped")
}

test "a temperature stays where it was when the change before it goes" {
  text = """
    TAF KJFK 150530Z 1506/1612 18012KT P6SM OVC025 WS020/22055KT TX09/1520Z
      FM151000 19015G24KT 4SM -RA OVC009 WS015/23060KT TNM01/1611Z
      FM151700 29018G30KT P6SM SCT040=\n
    """
  expect rolled(text, "1518") == """
    TAF KJFK 150530Z 1518/1612 29018G30KT P6SM SCT040 TX09/1520Z
      TNM01/1611Z=\n
    """
}

test "the final = and the remarks are kept when the last temperature goes" {
  expect rolled("LHR 1506/1524 24010KT CAVOK RMK dry\n  TN05/1507Z= # cold\n", "1508")
    == "LHR 1508/1524 24010KT CAVOK= RMK dry\n  # cold\n"
}

test "reading back notices a slip in the new text" {
  draft = read_draft(outlook)
  wanted = draft.forecast.rolled(stamp("0100").time(30))
  text = rolled(outlook, "0100")
  expect read_back(text, wanted, draft.layout.remark_texts()) is not none

  (right, wrong) = each(
    ("0100/0124", "3023/0124"),
    ("20015G25KT", "24010KT"),
    ("TEMPO", "BECMG"),
    ("0100/0102", "0100/0103"),
    ("PROB30", "PROB40"),
    ("RMK ahead of the front", ""),
    ("CAVOK", "CAVOC"),
  )
  expect read_back(text.replace(right, wrong), wanted, draft.layout.remark_texts()) is none
}

test "reading back notices a slip in the temperatures" {
  draft = read_draft(madrid)
  wanted = draft.forecast.rolled(stamp("1507").time(15))
  text = rolled(madrid, "1507")
  expect read_back(text, wanted, []) is not none

  wrong = each("TX14/1515Z", "TNM02/1507Z TX14/1515Z", "TX14/1515Z TN02/1507Z")
  expect read_back(text.replace("TX14/1515Z TNM02/1507Z", wrong), wanted, []) is none
}
