// The two ways to give a new start, and the day and hour that each comes to.
import ./draft { Draft, Problem }
import ./times { Stamp, Time, longest_month, minutes_per_day, real_minutes }

pub type Hours = Int where 0 <= it <= 999

pub type Start =
  | at(Stamp)        // a day and an hour
  | hours_on(Hours)  // counted from the start of the draft's validity

// Reads DDHH, or a + and one to three digits.
pub fn parse(text: Str) -> Start? {
  digits = text.strip_prefix("+") else return :at(try times.parse_start(text))
  if digits.size > 3 { return none }
  :hours_on(try Hours.of(try digits.parse_digits(10)))
}

// Whether the stamp is that many hours after the draft's start on the real calendar, in every month
// that the draft could be in.
spec fn is_hours_on(draft: Draft, hours: Int, stamp: Stamp) -> Bool {
  from = draft.validity.start
  stamp.hour < 24 and every days in draft.shortest_month..=longest_month {
    stamp.day <= days
      and real_minutes(stamp, from.day, days) == real_minutes(from, from.day, days) + hours * 60
  }
}

// Whether the start means this day and hour, which is within the draft's validity.
pub spec fn stands_for(start: Start, draft: Draft, stamp: Stamp) -> Bool {
  draft.forecast.validity.has(stamp.time(draft.validity.start.day)) and match start {
    :at(typed) => stamp == typed
    :hours_on(hours) => is_hours_on(draft, hours, stamp)
  }
}

pub fn Start.stamp_in(self, draft: Draft) -> Stamp {
  spec from = draft.validity.start
  proved require from.hour < 24 and from.day <= draft.shortest_month
  proved require draft.forecast.validity.start == from.time(from.day)
  proved require draft.forecast.validity.end == draft.validity.end.time(from.day)

  claim if succeeds { stands_for(self, draft, result) }

  // It's only refused if there's no such day and hour, and there are never two.
  claim every stamp: Stamp {
    if stands_for(self, draft, stamp) { succeeds and result == stamp }
  }

  match self {
    :at(stamp) => {
      if not draft.forecast.validity.has(stamp.time(draft.validity.start.day)) {
        fail outside_validity(draft, stamp.day_and_hour())
      }

      stamp
    }
    :hours_on(hours) => stamp_after(draft, hours)
  }
}

fn stamp_after(draft: Draft, hours: Hours) -> Stamp {
  // This counts through a month of 31 days. The end would come no later in a shorter one.
  time = draft.forecast.validity.start + hours * 60
  if time >= draft.forecast.validity.end { fail outside_validity(draft, "+{hours}") }

  days = draft.shortest_month
  if days < longest_month and time >= days * minutes_per_day {
    fail Problem {
      line_number: draft.layout.words[draft.validity.at].line_number,
      message: "the new start, +{hours}, depends on whether the month has more than {days} days;"
        + " give it as a day and an hour",
    }
  }

  times.stamp_at(time)
}

fn outside_validity(draft: Draft, start: Str) -> Problem {
  validity = draft.layout.words[draft.validity.at]
  Problem {
    line_number: validity.line_number,
    message: "the new start, {start}, isn't within the validity {validity.text}",
  }
}
