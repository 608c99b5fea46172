import ./roll { roll_text }

const opening_line = "EGLL 1506/1612 24010KT 9999 SCT030"
const fog = "FM151000 30030KT 0200 FG"

fn warned(text: Str) -> List<Int> { roll_text(text, :hours_on(6)).warning_lines }

test "a remark inside a change that's folded in gets a warning, at its new line" {
  text = """
    # Night shift
    TAF EGLL 150500Z 1506/1612 24010KT 9999 SCT030
      TEMPO 1506/1508 4000 BR
      BECMG 1508/1510 20015KT # sea breeze
        6000 -RA
      TEMPO 1510/1516 3000 RA RMK on the front
      FM160000 30012KT CAVOK=\n
    """
  rolled = roll_text(text, :hours_on(6))
  expect rolled.warning_lines == [3]
  expect rolled.text == """
    # Night shift
    TAF EGLL 150500Z 1512/1612 20015KT 6000 -RA SCT030
      # sea breeze
      TEMPO 1512/1516 3000 RA RMK on the front
      FM160000 30012KT CAVOK=\n
    """

  // Only the roll that makes the change warns.
  expect roll_text(rolled.text, :hours_on(1)).warning_lines == []
}

test "a dropped temperature counts, even past one that's kept and the final =" {
  text = """
    TAF LEMD 150500Z 1506/1612 VRB03KT CAVOK
      PROB40 1603/1609 2000 BCFG
      TNM02/1507Z
      TX14/1515Z=
    RMK frost on the stands\n
    """
  rolled = roll_text(text, :hours_on(6))
  expect rolled.warning_lines == [4]
  expect rolled.text == text.replace("1506/", "1512/").replace("  TNM02/1507Z\n", "")
}

test "a dropped temperature only counts between a remark and what it goes with" {
  expect warned("{opening_line} # a\nTN02/1507Z # b\nTEMPO 1510/1516 RA # c\nTX09/1508Z") == [2]
  expect warned("{opening_line} TN02/1512Z # still to come") == []
}

test "a remark in the heading goes with the opening conditions, and one above it with nothing" {
  mark = each("", "\u{feff}")
  expect warned("{mark}RMK above\nTAF # inside\n{opening_line} # after\n{fog}") == [2, 3]
}

test "a change begins with its first word" {
  expect warned("{opening_line} # a\nPROB30 # b\nTEMPO 1507/1509 BR\nPROB40 # c\n1510/1516 RA")
    == [2]
}

test "opening conditions that a change leaves as they were aren't rewritten" {
  change = each("FM151000 24010KT SCT030 9999", "BECMG 1508/1512 24010KT")
  expect warned("{opening_line} RMK a\n{change} RMK b") == [2]
}

test "remarks with the same words are told apart, and none gets two warnings" {
  expect warned("{opening_line} # x\nTEMPO 1513/1516 RA # x\n{fog} TN02/1507Z= # x") == [1, 3]
}

test "a CR and an LF that a dropped line leaves together are one line break" {
  expect warned("{opening_line}\rTEMPO 1507/1509 BR\n\n# mist") == [2]
}
