fn time_of(text: Str, first_day: Day) -> Time {
  (parse_end(text) else panic("a test has a bad time")).time(first_day)
}

fn period_of(start: Str, end: Str, first_day: Day) -> Period {
  Period { start: time_of(start, first_day), end: time_of(end, first_day) }
}

expect parse_start("3118") == Stamp { day: 31, hour: 18 }
expect parse_with_minutes("010630") == Stamp { day: 1, hour: 6, minute: 30 }
expect parse_period("3018/0124") == (Stamp { day: 30, hour: 18 }, Stamp { day: 1, hour: 24 })
expect Stamp { day: 1, hour: 6 }.day_and_hour() == "0106"

test "a malformed time is refused" {
  expect parse_start(each("", "118", "01180", "0018", "3218", "0124", "0125", "+118", "é18"))
    is none
  expect parse_with_minutes(each("0106", "010660", "012400", "0106000", "010é0")) is none
  expect parse_period(each("0106", "0106/", "0124/0206", "0106/0125", "0106/0112/")) is none
}

test "the first of the month follows the last, whatever the month's length" {
  last_day = each(28..=31)
  expect time_of("{last_day}23", last_day) < time_of("0100", last_day)
  expect time_of("{last_day}24", last_day) <= time_of("0100", last_day)
}

expect time_of("1524", 15) == time_of("1600", 15)
expect time_of("3124", 31) == time_of("0100", 31)

test "a period covers those that lie within it" {
  validity = period_of("1506", "1612", 15)
  expect validity.covers(validity, 28)
  expect not validity.covers(period_of("1505", "1508", 15), 28)
  expect not validity.covers(period_of("1610", "1613", 15), 28)
  expect not validity.covers(period_of("1610", "0100", 15), 28)
}

test "the midnight that ends a month can be written either way" {
  day = each(28..=31)
  expect period_of("{day}06", "{day}24", day).covers(period_of("{day}20", "0100", day), day)
  expect period_of("{day}06", "0100", day).covers(period_of("{day}20", "{day}24", day), day)
  expect not period_of("{day}06", "{day}24", day).covers(period_of("{day}20", "0101", day), day)
  expect not period_of("{day}06", "{day}23", day).covers(period_of("{day}20", "0100", day), day)
}

test "a midnight doesn't end a month that has another day" {
  day = each(28..=30)
  expect not period_of("{day}06", "{day}24", day).covers(period_of("{day}20", "0100", day), day + 1)
}
