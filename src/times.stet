// A forecast's times give a day of the month, but no month. This module puts them in order.
//
// A roll mostly just compares times, so each month can be laid out with room for 31 days. A shorter
// one leaves a gap that nothing falls in. The month's length only matters to two ends that are on
// either side of that gap (`in_month`), and to hours that are counted across it (src/starts.stet).

// In days. Times are laid out for a month this long, so it's the one that leaves no gap.
pub const longest_month = 31

pub const minutes_per_day = 24 * 60
pub const minutes_per_month = longest_month * minutes_per_day

pub type Day = Int where 1 <= it <= longest_month
pub type MonthLength = Int where 28 <= it <= longest_month
type Hour = Int where 0 <= it <= 24
type Minute = Int where 0 <= it <= 59

// A time as it's written. Hour 24 is the midnight that ends the day.
pub data Stamp { day: Day, hour: Hour, minute: Minute = 0 } where hour < 24 or minute == 0

// Minutes since the beginning of the month in which the forecast starts.
pub type Time = Int where 0 <= it <= 2 * minutes_per_month

// It includes its start, but not its end.
pub data Period { start: Time, end: Time } where start < end

// A day before the forecast's first day is in the next month.
pub fn Stamp.time(self, first_day: Day) -> Time {
  month = if @day < first_day { minutes_per_month } else { 0 }
  month + (@day - 1) * minutes_per_day + @hour * 60 + @minute
}

// Midnight is hour 00 of the day that it begins.
pub fn stamp_at(time: Time) -> Stamp {
  Stamp { day: time / minutes_per_day % longest_month + 1, hour: time / 60 % 24, minute: time % 60 }
}

// Writes DDHH.
pub fn Stamp.day_and_hour(self) -> Text { "{@day.zero_pad(2)}{@hour.zero_pad(2)}" }

fn two_digits(text: Str, at: Int) -> Int? {
  digits = try text.bytes.slice(at, at + 2)
  Int(try digits.parse_digits(10))
}

// Reads DDHH, where the hour may be 24.
fn parse_end(text: Str) -> Stamp? {
  if text.size != 4 { return none }
  Stamp { day: try Day.of(try two_digits(text, 0)), hour: try Hour.of(try two_digits(text, 2)) }
}

// Reads DDHH. Nothing starts at hour 24, since only a calendar could say which day that is.
pub fn parse_start(text: Str) -> Stamp? {
  stamp = try parse_end(text)
  if stamp.hour == 24 { none } else { stamp }
}

// Reads DDHHMM.
pub fn parse_with_minutes(text: Str) -> Stamp? {
  if text.size != 6 { return none }
  stamp = try parse_start(text.first_bytes(4))
  Stamp { ..stamp, minute: try Minute.of(try two_digits(text, 4)) }
}

// Reads DDHH/DDHH.
pub fn parse_period(text: Str) -> (Stamp, Stamp)? {
  (start, end) = text.cut('/')
  (try parse_start(start), try parse_end(try end))
}

pub fn Period.has(self, time: Time) -> Bool { @start <= time < @end }

// The midnight that ends a month can be written two ways, such as 3024 and 0100 if it has 30 days.
// This gives both the same time, and leaves every other time as it is.
pub fn in_month(time: Time, month_length: MonthLength) -> Time {
  if time == month_length * minutes_per_day { minutes_per_month } else { time }
}

pub fn Period.covers(self, inner: Period, month_length: MonthLength) -> Bool {
  @has(inner.start) and inner.end <= in_month(@end, month_length)
}

// Unlike `has`, this counts the very end, however it's written.
pub fn Period.reaches(self, time: Time, month_length: MonthLength) -> Bool {
  @start <= time <= in_month(@end, month_length)
}

pub fn Period.earlier_by(self, minutes: Int) -> Period {
  Period { start: @start - minutes, end: @end - minutes }
}

// Reading a rolled draft counts from its new first day. That moves all of its remaining times
// alike.
pub proof fn rolling_keeps_times_apart(first_day: Day, start: Stamp, later: Stamp) {
  require start.hour < 24 and start.time(first_day) < later.time(first_day)

  claim later.time(start.day) - start.time(start.day)
    == later.time(first_day) - start.time(first_day)
}

// From here on, the real calendar's 31 days are written out, so that a slip in `longest_month`
// can't alter the calendar that it's checked against.

pub spec fn real_minutes(stamp: Stamp, first_day: Day, month_length: Int) -> Int {
  days = if stamp.day >= first_day { stamp.day } else { month_length + stamp.day }
  (days * 24 + stamp.hour) * 60 + stamp.minute
}

// Whatever the month's length, a time is after a start just when it is on the real calendar.
pub proof fn order_is_the_calendars(first_day: Day, month_length: Int, start: Stamp, other: Stamp) {
  require 28 <= month_length <= 31 and start.hour < 24
  require start.day <= month_length and other.day <= month_length

  claim (start.time(first_day) < other.time(first_day))
    == (real_minutes(start, first_day, month_length) < real_minutes(other, first_day, month_length))
}

// Where a time falls once the gap after a short month is closed.
pub spec fn on_calendar(time: Int, month_length: Int) -> Int {
  if time >= minutes_per_month { time - (31 - month_length) * minutes_per_day } else { time }
}

pub spec fn is_in_gap(time: Int, month_length: Int) -> Bool {
  month_length * minutes_per_day < time < minutes_per_month
}

// Any two times that the month has, even two ends, are as far apart as on the real calendar once
// the gap is closed, and `in_month` puts them in that order.
pub proof fn ends_follow_the_calendar(
  first_day: Day,
  month_length: MonthLength,
  one: Stamp,
  other: Stamp,
) {
  require one.day <= month_length and other.day <= month_length

  spec distance =
    real_minutes(other, first_day, month_length) - real_minutes(one, first_day, month_length)
  claim on_calendar(other.time(first_day), month_length)
      - on_calendar(one.time(first_day), month_length)
    == distance
  claim (in_month(one.time(first_day), month_length)
      < in_month(other.time(first_day), month_length))
    == (distance > 0)
}

// A period covers another just when it does on the real calendar.
pub proof fn covering_is_the_calendars(
  first_day: Day,
  month_length: MonthLength,
  outer: (Stamp, Stamp),
  inner: (Stamp, Stamp),
) {
  require outer.0.hour < 24 and inner.0.hour < 24
  require every stamp in [outer.0, outer.1, inner.0, inner.1] { stamp.day <= month_length }
  require outer.0.time(first_day) < outer.1.time(first_day)
  require inner.0.time(first_day) < inner.1.time(first_day)

  claim Period { start: outer.0.time(first_day), end: outer.1.time(first_day) }.covers(
    Period { start: inner.0.time(first_day), end: inner.1.time(first_day) },
    month_length,
  )
    == (real_minutes(outer.0, first_day, month_length)
        <= real_minutes(inner.0, first_day, month_length)
      and real_minutes(inner.1, first_day, month_length)
        <= real_minutes(outer.1, first_day, month_length))
}

// A period reaches a temperature's time just when it does on the real calendar.
pub proof fn reaching_is_the_calendars(
  first_day: Day,
  month_length: MonthLength,
  period: (Stamp, Stamp),
  at: Stamp,
) {
  require period.0.hour < 24 and at.hour < 24
  require every stamp in [period.0, period.1, at] { stamp.day <= month_length }
  require period.0.time(first_day) < period.1.time(first_day)

  claim Period { start: period.0.time(first_day), end: period.1.time(first_day) }.reaches(
    at.time(first_day),
    month_length,
  )
    == (real_minutes(period.0, first_day, month_length)
      <= real_minutes(at, first_day, month_length)
      <= real_minutes(period.1, first_day, month_length))
}
