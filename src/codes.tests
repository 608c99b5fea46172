test "winds" {
  word =
    each("24010KT", "00000KT", "VRB02MPS", "30015G25KT", "270105G120KT", "180P99KT", "09020KMH")
  expect element_of(word) == :wind
}

test "visibilities" {
  word = each("9999", "0050", "3SM", "10SM", "P6SM", "1/2SM", "1/16SM", "M1/4SM", "1 1/2SM")
  expect element_of(word) == :visibility
}

test "weather" {
  expect element_of(each("BR", "-SHRA", "+TSRAGR", "VCSH", "FZFG", "TS", "NSW")) == :weather
}

test "cloud" {
  word = each("FEW005", "SCT030TCU", "BKN015CB", "OVC100", "VV001", "VV///", "NSC", "SKC")
  expect element_of(word) == :cloud
}

test "a near miss is nothing" {
  word = each(
    "",
    "KT",
    "2401KT",
    "24010",
    "24010GKT",
    "24010kt",
    "999",
    "SM",
    "-",
    "VC",
    "RAIN",
    "-NSW",
    "BKN30",
    "BKN0300",
    "OVC010C",
    "TEMP0",
    "BECOMING",
    "3018/3020",
    "2é010KT",
    "BKN0é",
  )
  expect element_of(word) is none
}
