// What a draft's words say. The claims on the reader are stated in these terms. They rely on
// `codes.element_of`, `temperatures.stamp_of` and the parsers in src/times.stet, which are only
// tested.
import ./codes { Element }
import ./conditions { Conditions, Elements }
import ./draft { ChangeGroup, Draft, PeriodWord, TemperatureWord, as_written }
import ./layout { Layout, Word }
import ./meaning { all_prevail, falls_within, lies_within, prevailing }
import ./temperatures { stamp_of }
import ./times { Day, Period, longest_month }

pub spec fn is_understood(word: Str) -> Bool {
  word == "CAVOK" or codes.element_of(word) is not none
}

// What one word says of an element, which is empty if it's about another.
pub spec fn gives(word: Str, element: Element) -> [u8] {
  if word != "CAVOK" {
    return if codes.element_of(word) == element { word } else { "" }
  }

  match element {
    :wind | :shear => ""
    :visibility => "9999"
    :weather => "NSW"
    :cloud => "NSC"
  }
}

pub spec fn joined(earlier: [u8]?, word: [u8]) -> [u8]? {
  if word.size == 0 { return earlier }
  if earlier is some(words) { words + " " + word } else { word }
}

pub spec fn named(elements: Elements, element: Element) -> [u8]? {
  text = match element {
    :wind => elements.wind
    :visibility => elements.visibility
    :weather => elements.weather
    :cloud => elements.cloud
    :shear => elements.shear
  }

  if text is some(words) { words.bytes } else { none }
}

// All that the words from one position up to another say of an element, in their order.
pub spec fn said(words: [Word], from: Int, to: Int, element: Element) -> [u8]? {
  decreases to - from

  if not (0 <= from < to <= words.size) { return none }
  joined(said(words, from, to - 1, element), gives(words[to - 1].text, element))
}

pub spec fn are_understood(words: [Word], from: Int, to: Int) -> Bool {
  0 <= from <= to <= words.size and every at in from..to { is_understood(words[at].text) }
}

pub spec fn spell_out(words: [Word], from: Int, to: Int, elements: Elements) -> Bool {
  are_understood(words, from, to)
    and every element: Element { named(elements, element) == said(words, from, to, element) }
}

// Weather, cloud and wind shear that are left out aren't inherited.
pub spec fn spell_out_whole(words: [Word], from: Int, to: Int, whole: Conditions) -> Bool {
  are_understood(words, from, to)
    and said(words, from, to, :wind) == whole.wind.bytes
    and said(words, from, to, :visibility) == whole.visibility.bytes
    and (said(words, from, to, :weather) else "NSW") == whole.weather.bytes
    and (said(words, from, to, :cloud) else "") == whole.cloud.bytes
    and (said(words, from, to, :shear) else "") == whole.shear.bytes
}

pub spec fn is_period_from(
  words: [Word],
  word: PeriodWord,
  first_day: Day,
  period: Period,
) -> Bool {
  word.at < words.size
    and times.parse_period(words[word.at].text) == (word.start, word.end)
    and period.start == word.start.time(first_day)
    and period.end == word.end.time(first_day)
}

// TEMPO, INTER, a chance, or a chance and then one of the others.
pub spec fn is_kind_from(words: [Word], from: Int, to: Int, kind: Str) -> Bool {
  if not (0 <= from < to <= words.size) { return false }
  (first, last) = (words[from].text, words[to - 1].text)
  is_chance = codes.fits(first, "PROB##")
  is_temporary = last == "TEMPO" or last == "INTER"
  (to == from + 1 and (is_chance or is_temporary) and kind == first)
    or (to == from + 2
      and is_chance
      and is_temporary
      and kind.bytes == first.bytes + " " + last.bytes)
}

// Whether the group's words, all of them, give its change's kind, times and elements.
pub spec fn is_read_from(words: [Word], first_day: Day, group: ChangeGroup) -> Bool {
  (from, to) = (group.words.from, group.words.to)
  if not (from < to <= words.size) { return false }
  keyword = words[from].text
  match group.change {
    :replacement(at, after) => keyword.starts_with("FM")
      and times.parse_with_minutes(keyword.trim_prefix("FM")) is some(stamp)
      and at == stamp.time(first_day)
      and spell_out_whole(words, from + 1, to, after)
    :gradual(period, elements) => group.period is some(word)
      and keyword == "BECMG"
      and word.at == from + 1
      and is_period_from(words, word, first_day, period)
      and spell_out(words, word.at + 1, to, elements)
    :spell(period, kind, elements) => group.period is some(word)
      and is_kind_from(words, from, word.at, kind)
      and is_period_from(words, word, first_day, period)
      and spell_out(words, word.at + 1, to, elements)
  }
}

spec fn are_temperatures(words: [Word], from: Int, to: Int) -> Bool {
  0 <= from <= to <= words.size and every at in from..to { stamp_of(words[at].text) is not none }
}

// Whether there are only temperatures between one change and the next, so that no word is skipped.
pub spec fn follow_on(words: [Word], change_groups: [ChangeGroup], from: Int, to: Int) -> Bool {
  last = change_groups.last() else return are_temperatures(words, from, to)
  are_temperatures(words, from, change_groups[0].words.from)
    and are_temperatures(words, last.words.to, to)
    and every at in 1..change_groups.size {
      are_temperatures(words, change_groups[at - 1].words.to, change_groups[at].words.from)
    }
}

pub spec fn is_temperature_from(words: [Word], first_day: Day, word: TemperatureWord) -> Bool {
  word.at < words.size
    and word.temperature.word == words[word.at].text
    and stamp_of(word.temperature.word) is some(stamp)
    and word.temperature.time == stamp.time(first_day)
}

// Whether `found` has each temperature that's written before this position, once and in its order.
pub spec fn finds_all(words: [Word], to: Int, found: [TemperatureWord]) -> Bool {
  to <= words.size
    and (every word in found { word.at < to })
    and (every next in 1..found.size { found[next - 1].at < found[next].at })
    and every at in 0..to {
      stamp_of(words[at].text) is none or any word in found { word.at == at }
    }
}

// Whether the forecast has just the draft's temperatures, wherever they're written.
pub spec fn has_its_temperatures(draft: Draft) -> Bool {
  (words, found) = (draft.layout.words, draft.temperature_words)
  finds_all(words, words.size, found)
    and (every word in found { is_temperature_from(words, draft.validity.start.day, word) })
    and draft.forecast.temperatures == found.map(word => word.temperature)
}

// Whether every word from the validity on is accounted for, apart from a final =.
pub spec fn is_read_rightly(draft: Draft) -> Bool {
  words = draft.layout.words
  first_day = draft.validity.start.day
  opening = draft.opening_words
  is_period_from(words, draft.validity, first_day, draft.forecast.validity)
    and opening.from == draft.validity.at + 1
    and spell_out_whole(words, opening.from, opening.to, draft.forecast.opening)
    and (every group in draft.change_groups { is_read_from(words, first_day, group) })
    and (follow_on(words, draft.change_groups, opening.to, words.size)
      or (words[words.size - 1].text == "="
        and follow_on(words, draft.change_groups, opening.to, words.size - 1)))
}

// Whether the draft lists its changes, and its temperatures, in the order in which they're written.
pub spec fn is_in_written_order(draft: Draft) -> Bool {
  (change_groups, found) = (draft.change_groups, draft.temperature_words)
  (every lower in 0..change_groups.size {
    every upper in 0..lower {
      change_groups[upper].words.from < change_groups[lower].words.from
    }
  })
    and every lower in 0..found.size {
      every upper in 0..lower { found[upper].at < found[lower].at }
    }
}

spec fn has_day(word: PeriodWord, day: Int) -> Bool { word.start.day == day or word.end.day == day }

pub spec fn names_day(words: [Word], group: ChangeGroup, day: Int) -> Bool {
  if group.period is some(word) { return has_day(word, day) }
  group.words.from < words.size
    and times.parse_with_minutes(words[group.words.from].text.trim_prefix("FM")) is some(stamp)
    and stamp.day == day
}

pub spec fn day_of(word: TemperatureWord) -> Int { stamp_of(word.temperature.word)?.day else 0 }

pub spec fn names_no_day_after(words: [Word], group: ChangeGroup, days: Int) -> Bool {
  every day in days + 1..=longest_month { not names_day(words, group, day) }
}

// Whether this is the length of the shortest month that has every day that the draft names.
pub spec fn is_shortest_month(
  words: [Word],
  validity: PeriodWord,
  change_groups: [ChangeGroup],
  found: [TemperatureWord],
  days: Int,
) -> Bool {
  is_long_enough = validity.start.day <= days
    and validity.end.day <= days
    and (every word in found { day_of(word) <= days })
    and every group in change_groups { names_no_day_after(words, group, days) }
  can_be_no_shorter = days == 28
    or has_day(validity, days)
    or (any group in change_groups { names_day(words, group, days) })
    or any word in found { day_of(word) == days }
  is_long_enough and can_be_no_shorter
}

// Whether each change and each temperature is within the validity, in the shortest month.
pub spec fn keeps_within_validity(draft: Draft) -> Bool {
  (validity, days) = (draft.forecast.validity, draft.shortest_month)
  (every group in draft.change_groups { lies_within(group.change, validity, days) })
    and every one in draft.forecast.temperatures { falls_within(one, validity, days) }
}

// Whether the forecast has just the changes that are written, and says what they do.
pub spec fn has_its_changes(draft: Draft) -> Bool {
  (opening, changes) = (draft.forecast.opening, draft.forecast.changes)
  written = as_written(draft.change_groups)
  is_permutation(changes, written) and every time: Int {
    all_prevail(prevailing(opening, changes, time), opening, written, time, longest_month)
  }
}
