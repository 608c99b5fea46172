// What a forecast says, apart from how it's written, and how it rolls forward.
part proofs/forecast

import ./codes { Element }
import ./conditions { Conditions, Elements }
import ./meaning {
  all_prevail, are_moved, ends_at, has_set, is_in_order, is_moved, is_overridden_by, lasting_words,
  may_precede, possible, prevailing, prevails, says_the_same, starts_at, temperatures_from, words,
}
import ./temperatures { Temperature }
import ./times { MonthLength, Period, Time, longest_month }

pub type Change =
  | replacement(Time, Conditions)  // FM
  | gradual(Period, Elements)      // BECMG
  | spell(Period, Text, Elements)  // TEMPO, INTER or PROB, with the words that say which

pub fn Change.start(self) -> Time {
  match self {
    :replacement(at, _) => at
    :gradual(period, _) | :spell(period, _, _) => period.start
  }
}

pub fn Change.end(self) -> Time {
  match self {
    :replacement(at, _) => at
    :gradual(period, _) | :spell(period, _, _) => period.end
  }
}

pub fn Change.has_passed(self, now: Time) -> Bool { @end() <= now }

pub fn Change.is_within(self, validity: Period, month_length: MonthLength) -> Bool {
  match self {
    :replacement(at, _) => validity.has(at)
    :gradual(period, _) | :spell(period, _, _) => validity.covers(period, month_length)
  }
}

// Changes take effect in the order in which they end. A replacement overrides a gradual change that
// ends as it begins.
pub fn Change.rank(self, month_length: MonthLength) -> Int {
  2 * times.in_month(@end(), month_length) + if self is :replacement(_, _) { 1 } else { 0 }
}

// What the change sets an element to for good, if anything.
pub fn Change.lasting(self, element: Element) -> Str? {
  match self {
    :replacement(_, after) => after.get(element)
    :gradual(_, elements) => elements.get(element)
    :spell(_, _, _) => none
  }
}

// Cuts off the part of a period that's before `start`.
fn Change.clipped(self, start: Time) -> Change {
  match self {
    :gradual(period, elements) if period.has(start) =>
      :gradual(Period { ..period, start }, elements)
    :spell(period, kind, elements) if period.has(start) => {
      :spell(Period { ..period, start }, kind, elements)
    }
    else => self
  }
}

// The conditions that prevail once this change has passed.
fn Change.outcome(self, before: Conditions) -> Conditions {
  match self {
    :replacement(_, after) => after
    :gradual(_, elements) => before.altered_by(elements)
    :spell(_, _, _) => before
  }
}

pub type Forecast {
  pub readonly validity: Period,
  pub readonly opening: Conditions,
  pub readonly changes: List<Change>,
  pub readonly temperatures: List<Temperature>,
}
  claim is_in_order(@changes)

// Returns the position of each change, in the order in which they take effect.
fn order_of_effect(changes: [Change]) -> List<Int> {
  claim is_order_of_effect(result, changes)

  List.filled_by(changes.size, at => at).sorted_by(at => changes[at].rank(longest_month))
}

// The changes can come in any order. Of two that take effect together, the later in the list wins.
pub fn Forecast.new(
  validity: Period,
  take opening: Conditions,
  changes: [Change],
  take temperatures: List<Temperature>,
) -> Forecast {
  claim result.validity == validity and result.opening == old opening
  claim is_permutation(result.changes, changes)
  claim result.temperatures == old temperatures

  // What prevails once they're sorted is what prevails as they're written, ties included, in a
  // month of 31 days. src/ambiguity.stet deals with shorter ones.
  claim every time: Int {
    all_prevail(
      prevailing(result.opening, result.changes, time),
      result.opening,
      changes,
      time,
      longest_month,
    )
  }

  order = order_of_effect(changes)
  sorted = order.map(at => changes[at])
  proof sorting_keeps_what_prevails(opening, changes, order, sorted)
  Forecast { validity, opening, changes: sorted, temperatures }
}

pub fn Forecast.rolled(self, start: Time) -> Forecast {
  require @validity.start <= start < @validity.end

  claim never panics
  claim result.validity.start == start and result.validity.end == @validity.end

  // Every remaining time has the same prevailing and possible conditions as before.
  claim every time: Int {
    if time >= start {
      prevailing(result.opening, result.changes, time) == prevailing(@opening, @changes, time)
        and possible(result.changes, time) == possible(@changes, time)
    }
  }

  // The new opening line is what prevails at the new start, and nothing that has passed is left.
  claim result.opening == prevailing(@opening, @changes, start)
  claim every change in result.changes { starts_at(change) >= start and ends_at(change) > start }

  // Each element of the new opening line is from the old one, or from a lasting change that's over.
  // So a spell never supplies one.
  claim every element: Element {
    words(result.opening, element) == words(@opening, element) or any change in @changes {
      ends_at(change) <= start and lasting_words(change, element) == words(result.opening, element)
    }
  }

  // A gradual change that isn't complete is still a gradual change, and ends when it did.
  claim every change in @changes {
    if change is :gradual(period, elements) and period.end > start {
      result.changes.has(
        :gradual(Period { start: max(period.start, start), end: period.end }, elements)
      )
    }
  }

  // The temperatures from the new start on are kept, unaltered and in their order.
  claim result.temperatures == temperatures_from(self, start)

  // So dispatch never loses one that's still to come, nor sees one that's stale or made up.
  claim every one in @temperatures { one.time < start or result.temperatures.has(one) }
  claim every one in result.temperatures { one.time >= start and @temperatures.has(one) }

  var opening = @opening, remaining = List<Change>()
  for at, change in @changes {
    // The changes that have passed come first, so folding them in doesn't reorder anything.
    invariant remaining.is_empty() or (at > 0 and ends_at(@changes[at - 1]) > start)
    invariant every kept in remaining {
      every later in @changes[at..] { may_precede(kept, later) }
    }

    // What has been built so far says the same as the changes that have been seen.
    invariant every time: Int {
      if time >= start {
        prevailing(opening, remaining, time) == prevailing(@opening, @changes[..at], time)
      }
    }

    if change.has_passed(start) {
      opening = change.outcome(opening)
    } else {
      remaining.push(change.clipped(start))
    }
  }

  temperatures = @temperatures.filter(temperature => not temperature.has_passed(start))
  Forecast {
    validity: Period { start, end: @validity.end },
    opening,
    changes: remaining,
    temperatures,
  }
}

// Returns the same forecast, with its times counted from a later origin.
pub fn Forecast.earlier_by(self, minutes: Int) -> Forecast {
  claim result.opening == @opening
  claim result.validity.start == @validity.start - minutes
    and result.validity.end == @validity.end - minutes
  claim are_moved(@temperatures, result.temperatures, minutes)
  claim every time: Int { says_the_same(self, time, result, time - minutes) }
  claim every at, change in result.changes {
    at < @changes.size and is_moved(@changes[at], change, minutes)
  }

  changes = @changes.map(change => match change {
    :replacement(at, after) => Change.replacement(at - minutes, after)
    :gradual(period, elements) => :gradual(period.earlier_by(minutes), elements)
    :spell(period, kind, elements) => :spell(period.earlier_by(minutes), kind, elements)
  })

  prove every time: Int {
    prevailing(@opening, changes, time - minutes) == prevailing(@opening, @changes, time)
      and possible(changes, time - minutes) == possible(@changes, time)
  } by {
    moving_keeps_the_weather(@opening, @changes, changes, minutes, time)
  }

  temperatures = @temperatures.map(one => Temperature { ..one, time: one.time - minutes })
  Forecast { validity: @validity.earlier_by(minutes), opening: @opening, changes, temperatures }
}
