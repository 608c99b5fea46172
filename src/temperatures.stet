// A maximum or a minimum temperature. A roll keeps it or drops it, and never needs its value.
import ./codes
import ./times { MonthLength, Period, Stamp, Time }

// It belongs to the whole forecast, and not to the change that it's written after.
pub data Temperature { word: Text, time: Time }

// Unlike a period that ends now, a temperature for this very time is still to come.
pub fn Temperature.has_passed(self, now: Time) -> Bool { @time < now }

pub fn Temperature.is_within(self, validity: Period, month_length: MonthLength) -> Bool {
  validity.reaches(@time, month_length)
}

// Whether a word is meant for a temperature, though it may be mistyped.
pub fn has_keyword(word: Str) -> Bool { word.starts_with("TX") or word.starts_with("TN") }

// Returns the time of a word such as TX14/1515Z or TNM02/1507Z.
pub fn stamp_of(word: Str) -> Stamp? {
  if not has_keyword(word) { return none }
  rest = word[2..].trim_prefix("M")
  if not codes.fits(rest, "##/####Z") { return none }
  times.parse_start(rest[3..7])
}
