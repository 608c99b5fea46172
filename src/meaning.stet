// What a forecast says about a given time. The claims on a roll are stated in these terms, which
// share no code with it.
import ./codes { Element }
import ./conditions { Conditions, Elements }
import ./forecast { Change, Forecast }
import ./temperatures { Temperature }
import ./times { Period, on_calendar }

pub spec fn starts_at(change: Change) -> Int {
  match change {
    :replacement(at, _) => at
    :gradual(period, _) | :spell(period, _, _) => period.start
  }
}

pub spec fn ends_at(change: Change) -> Int {
  match change {
    :replacement(at, _) => at
    :gradual(period, _) | :spell(period, _, _) => period.end
  }
}

// Changes take effect as they end, and a replacement comes after the periods that end with it.
pub spec fn may_precede(first: Change, second: Change) -> Bool {
  ends_at(first) < ends_at(second)
    or (ends_at(first) == ends_at(second)
      and (first is not :replacement(_, _) or second is :replacement(_, _)))
}

pub spec fn is_in_order(changes: [Change]) -> Bool {
  every j in 0..changes.size {
    every i in 0..j { may_precede(changes[i], changes[j]) }
  }
}

spec fn overlaid(base: Conditions, elements: Elements) -> Conditions {
  Conditions {
    wind: elements.wind else base.wind,
    visibility: elements.visibility else base.visibility,
    weather: elements.weather else base.weather,
    cloud: elements.cloud else base.cloud,
    shear: elements.shear else base.shear,
  }
}

// The opening conditions, as replacements and completed gradual changes have left them. Spells play
// no part.
pub spec fn prevailing(opening: Conditions, changes: [Change], time: Int) -> Conditions {
  last = changes.last() else return opening
  before = prevailing(opening, changes[..changes.size - 1], time)
  match last {
    :replacement(at, after) if at <= time => after
    :gradual(period, elements) if period.end <= time => overlaid(before, elements)
    else => before
  }
}

pub type Possibility = becoming(Elements) | temporary(Text, Elements)

// The gradual changes and spells that are under way. Each may alter the prevailing conditions.
pub spec fn possible(changes: [Change], time: Int) -> [Possibility] {
  last = changes.last() else return []
  before = possible(changes[..changes.size - 1], time)
  match last {
    :gradual(period, elements) if period.start <= time < period.end =>
      before + [:becoming(elements)]
    :spell(period, kind, elements) if period.start <= time < period.end =>
      before + [:temporary(kind, elements)]
    else => before
  }
}

// Whether one forecast gives the same prevailing and possible conditions for one time as the other
// does for another.
pub spec fn says_the_same(one: Forecast, time: Int, other: Forecast, other_time: Int) -> Bool {
  prevailing(one.opening, one.changes, time) == prevailing(other.opening, other.changes, other_time)
    and possible(one.changes, time) == possible(other.changes, other_time)
}

// Whether `moved` is the same change, counted from an origin that's this many minutes later.
pub spec fn is_moved(change: Change, moved: Change, minutes: Int) -> Bool {
  starts_at(moved) == starts_at(change) - minutes
    and ends_at(moved) == ends_at(change) - minutes
    and match change {
      :replacement(_, after) => moved is :replacement(_, same) and same == after
      :gradual(_, elements) => moved is :gradual(_, same) and same == elements
      :spell(_, kind, elements) =>
        moved is :spell(_, same_kind, same) and same_kind == kind and same == elements
    }
}

pub spec fn words(conditions: Conditions, element: Element) -> Text {
  match element {
    :wind => conditions.wind
    :visibility => conditions.visibility
    :weather => conditions.weather
    :cloud => conditions.cloud
    :shear => conditions.shear
  }
}

// What a change sets an element to for good, if anything.
pub spec fn lasting_words(change: Change, element: Element) -> Text? {
  match change {
    :replacement(_, after) => words(after, element)
    :gradual(_, elements) => match element {
      :wind => elements.wind
      :visibility => elements.visibility
      :weather => elements.weather
      :cloud => elements.cloud
      :shear => elements.shear
    }
    :spell(_, _, _) => none
  }
}

// Whether the change at `first` takes effect before the one at `second`, in a month of this many
// days. Of two that end together, a replacement comes after a gradual change, and otherwise the
// lower one comes last.
pub spec fn is_overridden_by(written: [Change], first: Int, second: Int, days: Int) -> Bool {
  (one, other) = (written[first], written[second])
  (one_ends, other_ends) = (on_calendar(ends_at(one), days), on_calendar(ends_at(other), days))
  if one_ends != other_ends { return one_ends < other_ends }
  if (one is :replacement(_, _)) == (other is :replacement(_, _)) { return first < second }
  other is :replacement(_, _)
}

pub spec fn has_set(change: Change, element: Element, time: Int) -> Bool {
  ends_at(change) <= time and lasting_words(change, element) is not none
}

// Whether the change at `at` is the last to have set the element by this time.
pub spec fn decides(written: [Change], at: Int, element: Element, time: Int, days: Int) -> Bool {
  0 <= at < written.size
    and has_set(written[at], element, time)
    and every other in 0..written.size {
      if other != at and has_set(written[other], element, time) {
        is_overridden_by(written, other, at, days)
      }
    }
}

// Whether `now` has the element's prevailing words at this time, in a month of this many days.
// Unlike `prevailing`, this takes the changes in the order in which they're written.
pub spec fn prevails(
  now: Conditions,
  element: Element,
  opening: Conditions,
  written: [Change],
  time: Int,
  days: Int,
) -> Bool {
  if every change in written { not has_set(change, element, time) } {
    return words(now, element) == words(opening, element)
  }

  any at in 0..written.size {
    decides(written, at, element, time, days)
      and lasting_words(written[at], element) == words(now, element)
  }
}

pub spec fn all_prevail(
  now: Conditions,
  opening: Conditions,
  written: [Change],
  time: Int,
  days: Int,
) -> Bool {
  every element: Element { prevails(now, element, opening, written, time, days) }
}

pub spec fn is_fm_by(change: Change, time: Int) -> Bool {
  change is :replacement(at, _) and at <= time
}

// Whether an FM that's written below the period at `at` falls inside it, and no later than `start`.
pub spec fn crosses_folded_fm(written: [Change], at: Int, start: Int) -> Bool {
  any below in at + 1..written.size {
    is_fm_by(written[below], start)
      and starts_at(written[at]) < starts_at(written[below]) < ends_at(written[at])
  }
}

// A spell matters until it ends, and a gradual change until an FM has replaced it.
pub spec fn could_matter(written: [Change], at: Int, start: Int) -> Bool {
  end = ends_at(written[at])
  if written[at] is :spell(_, _, _) { return end > start }
  not any fm in written { is_fm_by(fm, start) and starts_at(fm) >= end }
}

pub spec fn lies_within(change: Change, validity: Period, days: Int) -> Bool {
  validity.start <= starts_at(change) < validity.end
    and on_calendar(ends_at(change), days) <= on_calendar(validity.end, days)
}

pub spec fn falls_within(temperature: Temperature, validity: Period, days: Int) -> Bool {
  validity.start <= temperature.time
    and on_calendar(temperature.time, days) <= on_calendar(validity.end, days)
}

// Whether `moved` has the same temperatures in the same order, counted from an origin that's this
// many minutes later.
pub spec fn are_moved(temperatures: [Temperature], moved: [Temperature], minutes: Int) -> Bool {
  moved.size == temperatures.size and every at, one in temperatures {
    moved[at].word == one.word and moved[at].time == one.time - minutes
  }
}

pub spec fn temperatures_from(forecast: Forecast, time: Int) -> [Temperature] {
  forecast.temperatures.filter(temperature => temperature.time >= time)
}
