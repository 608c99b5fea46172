// Helpers for the tests that roll a draft to a day and an hour.
import ./roll { roll_text }
import ./times { Stamp }

pub fn stamp(text: Str) -> Stamp { times.parse_start(text) else panic("a test has a bad time") }

pub fn rolled(text: Str, start: Str) -> Text { roll_text(text, :at(stamp(start))).text }
