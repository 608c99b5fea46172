fn elements(text: Str) -> Elements {
  var found = Elements {}
  for word in text.words() { found.add(word) }
  found
}

fn altered(before: Str, change: Str) -> Text {
  elements(before).complete().altered_by(elements(change)).text()
}

test "a change alters only the elements that it names" {
  before = "24010KT 4000 -RA BR SCT008 BKN015"
  expect altered(before, "30015G25KT") == "30015G25KT 4000 -RA BR SCT008 BKN015"
  expect altered(before, "1500") == "24010KT 1500 -RA BR SCT008 BKN015"
  expect altered(before, "SN") == "24010KT 4000 SN SCT008 BKN015"
  expect altered(before, "OVC004") == "24010KT 4000 -RA BR OVC004"
}

test "NSW ends the weather, and isn't written in the result" {
  expect altered("24010KT 4000 RA BKN015", "9999 NSW") == "24010KT 9999 BKN015"
}

test "CAVOK stands for visibility, weather and cloud" {
  expect altered("24010KT 4000 RA BKN015", "CAVOK") == "24010KT CAVOK"
  expect altered("24010KT CAVOK", "VRB02KT") == "VRB02KT CAVOK"
  expect altered("24010KT CAVOK", "3000 BR") == "24010KT 3000 BR NSC"
  expect altered("24010KT CAVOK", "BKN020") == "24010KT 9999 BKN020"
  expect altered("24010KT 3000 BR NSC", "9999 NSW") == "24010KT CAVOK"
}

test "cloud that wasn't given isn't made up" {
  expect altered("00000KT 0100 FG", "9999 NSW") == "00000KT 9999"
}

test "wind shear lasts until a change gives another, and is written last" {
  before = "WS015/19045KT 09012KT 4000 BR OVC012"
  expect altered(before, "12015KT") == "12015KT 4000 BR OVC012 WS015/19045KT"
  expect altered(before, "CAVOK") == "09012KT CAVOK WS015/19045KT"
  expect altered(before, "WS020/22040KT") == "09012KT 4000 BR OVC012 WS020/22040KT"
}

test "a group can't contradict itself" {
  expect elements("24010KT 30015KT") fails Mistake.conflict(:wind, "30015KT")
  expect elements("4000 9999") fails Mistake.conflict(:visibility, "9999")
  expect elements("RA NSW") fails Mistake.conflict(:weather, "NSW")
  expect elements("SKC BKN010") fails Mistake.conflict(:cloud, "BKN010")
  expect elements("CAVOK RA") fails Mistake.conflict(:weather, "RA")
  expect elements("4000 CAVOK") fails Mistake.conflict(:visibility, "CAVOK")
  expect elements("RA CAVOK") fails Mistake.conflict(:weather, "CAVOK")
  expect elements("BKN010 CAVOK") fails Mistake.conflict(:cloud, "CAVOK")
}

expect elements("24010KT DRIZZLE") fails Mistake.unknown("DRIZZLE")
expect elements("9999 SCT030").complete() fails Mistake.missing(:wind)
expect elements("WS020/27045KT 9999").complete() fails Mistake.missing(:wind)
expect elements("24010KT SCT030").complete() fails Mistake.missing(:visibility)
