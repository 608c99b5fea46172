expect parse("1512") == :at(Stamp { day: 15, hour: 12 })

test "hours are a + and one to three digits" {
  for hours in 0..=999 {
    for width in 1..=3 { expect parse("+{hours.zero_pad(width)}") == :hours_on(hours) }
  }

  expect parse(
    each(
      "+",
      "+6h",
      "+1.5",
      "+1512",
      "+0006",
      "++6",
      "+-6",
      "+ 6",
      "+6 ",
      "+1_0",
      "+1e1",
      "+٦",
      "6",
      "06",
      "006",
      "-6",
      " +6",
      "6+",
    )
  ) is none
}

// The validity is on the second line, and `more` follows the opening conditions.
fn comes_to(validity: Str, hours: Hours, more: Str = "") -> Text {
  text = "TAF EGLL 311700Z\n{validity} 24010KT CAVOK {more}"
  Start.hours_on(hours).stamp_in(draft.read_draft(text)).day_and_hour()
}

expect comes_to("1506/1612", 0) == "1506"
expect comes_to("1506/1612", 6) == "1512"
expect comes_to("1506/1612", 29) == "1611"
expect comes_to("1518/1624", 6) == "1600"
expect comes_to("0100/3124", 743) == "3123"

test "hours that reach the end of the validity are refused, however far they go" {
  (validity, first_refused) = each(
    ("1506/1612", 30),
    ("1518/1624", 30),
    ("3018/3024", 6),
    ("3018/0124", 54),
    ("3118/0124", 30),
    ("1518/1424", 726),
    ("3123/3024", 721),
    ("0100/3124", 744),
  )
  for hours in first_refused..=999 {
    message = "the new start, +{hours}, isn't within the validity {validity}"
    expect comes_to(validity, hours) fails Problem { line_number: 2, message }
  }
}

test "hours aren't counted past a day that may be the month's last" {
  day = each(28..=30)
  validity = "{day}18/{each("0100", "0124")}"
  expect comes_to(validity, 5) == "{day}23"

  hours = each(6, 29)
  message = "the new start, +{hours}, depends on whether the month has more than {day} days;"
    + " give it as a day and an hour"
  expect comes_to(validity, hours) fails Problem { line_number: 2, message }
  expect comes_to(validity, hours, "RMK FM310600") fails Problem { line_number: 2, message }
}

test "a draft that names the 31st can be counted across its month's end" {
  expect comes_to("3118/0124", 6) == "0100"
  expect comes_to("3123/3024", 720) == "3023"

  more = each("TX03/3106Z", "TEMPO 3022/3102 RA", "FM310630 30012KT CAVOK")
  expect comes_to("3018/0124", 6, more) == "3100"
  expect comes_to("3018/0124", 30, more) == "0100"
}

test "a draft that names the 30th can be counted only that far" {
  expect comes_to("2818/0124", 53, "TX03/3006Z") == "3023"
  expect comes_to("2818/0124", 54, "TX03/3006Z") fails Problem { line_number: 2, .. }
}
