// What a forecast says, apart from how it's written, and how it rolls forward.
import ./conditions { Conditions, Elements }
import ./times { Period, Time }

pub type Change =
  | replacement(Time, Conditions)  // FM
  | gradual(Period, Elements)      // BECMG
  | spell(Period, Text, Elements)  // TEMPO, INTER or PROB, with the words that say which

pub fn Change.start(self) -> Time {
  match self {
    :replacement(at, _) => at
    :gradual(period, _) | :spell(period, _, _) => period.start
  }
}

pub fn Change.end(self) -> Time {
  match self {
    :replacement(at, _) => at
    :gradual(period, _) | :spell(period, _, _) => period.end
  }
}

pub fn Change.has_passed(self, now: Time) -> Bool { @end() <= now }

// Changes take effect in the order in which they end. A replacement overrides a gradual change that
// ends as it begins.
fn Change.rank(self) -> Int {
  2 * @end() + if self is :replacement(_, _) { 1 } else { 0 }
}

// Cuts off the part of a period that's before `start`.
fn Change.clipped(self, start: Time) -> Change {
  match self {
    :gradual(period, elements) if period.has(start) =>
      :gradual(Period { ..period, start }, elements)
    :spell(period, kind, elements) if period.has(start) => {
      :spell(Period { ..period, start }, kind, elements)
    }
    else => self
  }
}

// The conditions that prevail once this change has passed.
fn Change.outcome(self, before: Conditions) -> Conditions {
  match self {
    :replacement(_, after) => after
    :gradual(_, elements) => before.altered_by(elements)
    :spell(_, _, _) => before
  }
}

pub type Forecast {
  pub readonly validity: Period,
  pub readonly opening: Conditions,
  pub readonly changes: List<Change>,  // in the order in which they take effect
}

// The changes can come in any order. Of two that take effect together, the later in the list wins.
pub fn Forecast.new(validity: Period, take opening: Conditions, changes: [Change]) -> Forecast {
  Forecast { validity, opening, changes: changes.sorted_by(change => change.rank()) }
}

pub fn Forecast.rolled(self, start: Time) -> Forecast {
  require @validity.has(start)

  var opening = @opening, remaining = List<Change>()
  for change in @changes {
    if change.has_passed(start) {
      opening = change.outcome(opening)
    } else {
      remaining.push(change.clipped(start))
    }
  }

  Forecast { validity: Period { start, end: @validity.end }, opening, changes: remaining }
}

// Returns the same forecast, with its times counted from a later origin.
pub fn Forecast.earlier_by(self, minutes: Int) -> Forecast {
  changes = @changes.map(change => match change {
    :replacement(at, after) => Change.replacement(at - minutes, after)
    :gradual(period, elements) => :gradual(period.earlier_by(minutes), elements)
    :spell(period, kind, elements) => :spell(period.earlier_by(minutes), kind, elements)
  })

  Forecast.new(@validity.earlier_by(minutes), @opening, changes)
}
