// The two ways to give a new start, and the day and hour that each comes to.
import ./draft { Draft, Problem }
import ./times { Stamp, Time, minutes_per_day }

pub type Hours = Int where 0 <= it <= 999

pub type Start =
  | at(Stamp)        // a day and an hour
  | hours_on(Hours)  // counted from the start of the draft's validity

// Reads DDHH, or a + and one to three digits.
pub fn parse(text: Str) -> Start? {
  digits = text.strip_prefix("+") else return :at(try times.parse_start(text))
  if digits.size > 3 { return none }
  :hours_on(try Hours.of(try digits.parse_digits(10)))
}

// Fails unless the start is within the draft's validity.
pub fn Start.stamp_in(self, draft: Draft) -> Stamp {
  match self {
    :at(stamp) => {
      if not draft.forecast.validity.has(stamp.time(draft.validity.start.day)) {
        fail outside_validity(draft, stamp.day_and_hour())
      }

      stamp
    }
    :hours_on(hours) => stamp_after(draft, hours)
  }
}

fn stamp_after(draft: Draft, hours: Hours) -> Stamp {
  // This counts through a month of 31 days. The end would come no later in a shorter one.
  time = draft.forecast.validity.start + hours * 60
  if time >= draft.forecast.validity.end { fail outside_validity(draft, "+{hours}") }

  days = draft.shortest_month
  if days < 31 and time >= days * minutes_per_day {
    fail Problem {
      line_number: draft.layout.words[draft.validity.at].line_number,
      message: "the new start, +{hours}, depends on whether the month has more than {days} days;"
        + " give it as a day and an hour",
    }
  }

  times.stamp_at(time)
}

fn outside_validity(draft: Draft, start: Str) -> Problem {
  validity = draft.layout.words[draft.validity.at]
  Problem {
    line_number: validity.line_number,
    message: "the new start, {start}, isn't within the validity {validity.text}",
  }
}
